import ./intake { taken_last, texts_held_after }
import ./layouts {
  Count, Footer, Header, Newsletter, Position, Style, news_of_week, notice, put_in, running_on,
}
import ./samples { daily, sample_issue }

test "a story that comes back at the other end after a week off is a repeat" {
  frame = each(running_on, "# Times|STORIES|thanks.|---|box 12.")
  water = "{notice}{each("", "|read more.")}"
  (fox, dog) = ("## Fox|fox.|read more.", "## Dog|dog.|read more.")
  (first, last) = each(("{water}|{fox}", "{dog}|{water}"), ("{fox}|{water}", "{water}|{dog}"))
  expect taken_last(daily(frame, [first, "## Owl|owl.|read more.", last])).map(text => text[..3])
    == ["Dog"]
}

test "a story that comes back is a repeat, though a running story hides the footer it had" {
  frame = each("# Times|STORIES|unsubscribe.", "STORIES|unsubscribe.|---|box 12.")
  weeks = [
    "{notice}|## Fox|fox.",
    "{notice}|## Owl|owl.",
    "## Cat|cat.|{notice}",
    "## Bat|bat.|## Roads|1 cm.",
    "## Dog|dog.|{notice}|## Roads|2 cm.",
  ]

  expect taken_last(daily(frame, weeks)).map(text => text[..3]) == ["Dog", "Roa"]
}

test "a story that comes back is a repeat, though the footer that it had is gone" {
  at_bottom = ["## Cat|cat.|{notice}|box 12.", "## Bat|bat.|{notice}|box 12."]
  weeks = ["{notice}|## Fox|fox.|box 12.", "{notice}|## Owl|owl.|box 12."]
    + at_bottom[..each(1, 2)]
    + ["## Jay|jay.|goodbye.", "## Ram|ram.|{notice}|## Dog|dog.|goodbye."]

  expect taken_last(daily("# Times|STORIES", weeks)).map(text => text[..3]) == ["Ram", "Dog"]
}

test "a story that loses its last line is new, though that line was once taken for the footer" {
  (klondike, dempster) = ("## Klondike|gravel.", "## Dempster|paved.|closed.")
  weeks = [
    "{klondike}|closed.|## Dempster|icy.|closed.",
    "{klondike}|closed.|{dempster}",
    "{klondike}|{dempster}",
  ]

  expect taken_last(daily("STORIES", weeks)) == ["Klondike\ngravel."]
}

test "a column that lost its last line with the footer is a repeat when it moves up" {
  (one, two, three) = ("## Jo|one.|by jo.", "## Jo|two.|by jo.", "## Jo|three.|by jo.")
  expect taken_last(daily(running_on, [one, two, three, "{three}|## Dog|dog."])) == ["Dog\ndog."]
}

test "a story that changes as it moves is new" {
  changed = each("## Water|boil it.|and strain it.", "## Water|drink it.", "## Milk|boil it.")
  weeks = ["{notice}|## Fox|fox.", "{notice}|## Owl|owl.", "## Dog|dog.|{changed}"]
  expect taken_last(daily(running_on, weeks)).size == 2
}

test "a line that passes from one story to the last isn't taken for the footer" {
  usual = "## Klondike|gravel.|closed.|## Dempster|paved."
  expect taken_last(daily(running_on, [
    usual,
    usual,
    "## Klondike|gravel.|## Dempster|paved.|closed.",
  ])).size == 2
}

test "two roads that swap their headlines are new" {
  (open, closed) = ("### Open|drive on.", "### Closed|stay home.")
  usual = "## Klondike|{open}|## Dempster|{closed}"
  swapped = "## Klondike|{closed}|## Dempster|{open}"
  expect taken_last(daily("STORIES", [usual, usual, swapped]))
    == ["Klondike\nClosed\nstay home.", "Dempster\nOpen\ndrive on."]
}

test "one road's closure doesn't hide another's in the same words" {
  (open, closed) = ("### Open|drive on.", "### Closed|stay home.")
  weeks = [(open, open), (open, open), (closed, open), (open, closed)].map(
    ((one, other)) => "## Dempster|{one}|## Klondike|{other}"
  )
  expect taken_last(daily("STORIES", weeks)).has("Klondike\nClosed\nstay home.")
}

test "a story is a repeat when it comes back to the top of its department" {
  weeks = ["### Fox|fox.|### Water|boil it.", "### Owl|owl.", "### Water|boil it.|### Dog|dog."]
  issues = List.filled_by(
    3,
    at => sample_issue(10 + at, "## News|{"n".repeat(at + 1)}.|## Local|{weeks[at]}"),
  )
  expect texts_held_after(issues).count(text => text.contains("boil")) == 1
}

// An issue has some news, and then the two running stories are put in at these positions. One with
// no position takes the week off.
data Week { news: Count, notice_at: Position?, report_at: Position? }
type Weeks = List<Week> where 1 <= it.size <= 6

// Says which weeks have just one story. One that's in its third week may have become boilerplate.
fn alert_weeks(weeks: [List<Text>]) -> List<Bool> {
  List.filled_by(weeks.size, number => {
    earlier = weeks[..number]
    regulars = weeks[number].count(story => {
      earlier.last()?.has(story) == true
        and earlier.count(week => week.has(story)) >= min(number, 2)
    })

    weeks[number].size - regulars <= 1
  })
}

// Counts the times that README.md lets a story be sent again after a gap. It has no headline, and
// so runs into the header, or is an alert with the same subject as the others.
fn Newsletter.doubtful_returns(self, story: Str, weeks: [List<Text>]) -> Int {
  if @style is not :rules { return 0 }
  is_alert = alert_weeks(weeks)
  var count = 0, last_seen: (Int, Int)? = none
  for number, stories in weeks {
    at = stories.find(story) else continue
    if last_seen is some((last_week, before)) and last_week < number - 1 {
      runs_on = @header is not :bare and (at == 0 or before == 0)
      has_changed_back = is_alert[number] and is_alert[last_week + 1..number].has(true)
      if runs_on or has_changed_back { count += 1 }
    }

    last_seen = (number, at)
  }

  count
}

// Returns the stories that are lost, or are taken too often.
fn mistaken_stories(newsletter: Newsletter, weeks: [Week]) -> List<Text> {
  var issues = newsletter.past()

  // The report's numbers change once, before the reader leaves. Without a rule or a paragraph about
  // subscribing, a footer is part of a report, so there its place is taken by a second notice.
  has_report = newsletter.footer is :bare | :unsubscribe | :ruled_off
  report = if has_report { "snow 15 cm" } else { "fuel" }
  if has_report and newsletter.past_issues > 0 { issues[0] = newsletter.issue(1, ["snow 4 cm"]) }

  var by_week = List<List<Text>>()
  for number, week in weeks {
    is_quiet = week.notice_at is none and week.report_at is none
    var stories = news_of_week(number, if is_quiet { max(week.news, 1) } else { week.news })
    put_in(edit stories, "water", week.notice_at)
    put_in(edit stories, report, week.report_at)
    issues.push(newsletter.issue(10 + number, stories))
    by_week.push(stories)
  }

  held = texts_held_after(issues)
  Set.of(by_week.flat_map(stories => stories)).keys().filter(story => {
    taken = held.count(text => text.contains("about {story}."))
    not (1 <= taken <= 1 + newsletter.doubtful_returns(story, by_week))
  })
}

type FullWeeks = List<(Count, Position, Position)> where 1 <= it.size <= 6

test "a story is taken once, wherever it moves and whatever is around it" (
  newsletter: Newsletter,
  full_weeks: FullWeeks,
) {
  weeks = full_weeks.map(((news, notice_at, report_at)) => Week { news, notice_at, report_at })
  expect mistaken_stories(newsletter, weeks) == []
}

test "a story is taken once, whatever weeks it takes off" (newsletter: Newsletter, weeks: Weeks) {
  expect mistaken_stories(newsletter, weeks) == []
}

// Drawn weeks seldom have the other story stay at the bottom just as this one comes back.
test "a story that takes a week off is taken once, in every layout" {
  newsletter = Newsletter {
    header: each(Header.all),
    footer: each(Footer.all),
    style: each(Style.all),
    signs_off: each(false, true),
    past_issues: each(0, 1, 2),
  }

  // The notice leaves from the bottom and comes back to the middle, and the report does so at the
  // top.
  cases: List<List<(Position?, Position?)>> = [
    [(1, 0), (none, 1), (1, 2)],
    [(1, 0), (1, none), (1, 0)],
  ]
  for places in cases {
    weeks = places.map(((notice_at, report_at)) => Week { news: 1, notice_at, report_at })
    expect mistaken_stories(newsletter, weeks) == []
  }
}

data RoadWeek { is_open: Bool, news: Count, road_at: Position }
type RoadWeeks = List<RoadWeek> where it.size <= 8

test "each time that a road opens or closes is taken once, wherever it moves" (
  newsletter: Newsletter,
  weeks: RoadWeeks,
) {
  var issues = newsletter.past(), changes = List<Bool>()
  for number, week in weeks {
    var stories = news_of_week(number, week.news)
    road = if week.is_open { "road is open" } else { "road is closed" }
    stories.insert(week.road_at % (stories.size + 1), road)
    issues.push(newsletter.issue(10 + number, stories))
    if changes.last() != week.is_open { changes.push(week.is_open) }
  }

  about_road = texts_held_after(issues).filter(text => text.contains("about road"))
  expect about_road.map(text => text.contains("open")) == changes
}

type CreditedWeeks = List<(RoadWeek, Count)> where it.size <= 8

test "each time that a road opens or closes is taken, whatever its omitted credit says" (
  newsletter: Newsletter,
  weeks: CreditedWeeks,
) {
  var issues = newsletter.past()
  for number, (week, credit) in weeks {
    var stories = news_of_week(number, week.news)
    state = if week.is_open { "open" } else { "closed" }
    put_in(edit stories, "road is {state}.|photo by {["al", "bo", "cy"][credit]}", week.road_at)
    issues.push(newsletter.issue(10 + number, stories))
  }

  about_road = texts_held_after(issues, ["photo by"]).filter(text => text.contains("about road"))
  var taken = about_road.map(text => text.contains("open"))
  var changes = weeks.map(((week, _)) => week.is_open)
  taken.dedup()
  changes.dedup()
  expect taken == changes
}

type GappedWeeks = List<RoadWeek?> where it.size <= 8

test "each time that a road opens or closes is taken, whatever weeks it takes off" (
  newsletter: Newsletter,
  weeks: GappedWeeks,
) {
  var issues = newsletter.past(), changes = List<Bool>(), by_week = List<List<Text>>()
  for number, week in weeks {
    var stories = news_of_week(number, week?.news else 1)
    put_in(edit stories, "road", week?.road_at)
    by_week.push(stories)
    road = if week?.is_open == true { "road is open" } else { "road is closed" }
    issues.push(newsletter.issue(10 + number, stories.map(story => story.replace("road", road))))
    if week?.is_open is some(is_open) and changes.last() != is_open { changes.push(is_open) }
  }

  about_road = texts_held_after(issues).filter(text => text.contains("about road"))
  var taken = about_road.map(text => text.contains("open"))
  expect taken.size <= changes.size + newsletter.doubtful_returns("road", by_week)
  taken.dedup()
  expect taken == changes
}
