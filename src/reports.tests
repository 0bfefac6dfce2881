// A report is sent whole each time that it changes. Several modules see to that, so these tests
// read their issues into a ledger.
import ./intake { take_in, taken_last, texts_added, texts_held_after }
import ./layouts { Count, Footer, Header, Newsletter, Position, news_of_week, put_in }
import ./ledger { Ledger }
import ./samples { daily, sample_issue }

test "a report isn't boilerplate if its numbers come straight after a link" {
  line = each("Klondike (https://511.example/k):NUMcm.", "see https://511.example/k—NUM cm.")
  reports = ["4", "4", "15"].map(cm => "## Roads|{line.replace("NUM", cm)}")
  issues = List.filled_by(3, at => sample_issue(8 + at, reports[at]))
  expect texts_held_after(issues) is [report] and report.contains("15")
}

test "an unchanged report isn't sent again once its header and footer have been learned" {
  issues = [(10, 4), (11, 15), (12, 15), (13, 15)].map(
    ((day, cm)) => sample_issue(day, "# Times|## Roads|{cm} cm.|unsubscribe.")
  )
  expect texts_held_after(issues).size == 2
}

type Depth = Int where -1 <= it <= 1
type Place = top | middle | bottom

test "the reader's newest road report is always the sender's newest, with no repeats" (
  depths: List<Depth>,
  place: Place,
) {
  var ledger = Ledger.new(), expected = List<Text>()
  for day, depth in depths.first_items(20) {
    report = "## Roads|low {depth} C.|---"
    word = "w".repeat(day + 1)
    (one, two) = ("## On {word}|{word} came.|---", "## Of {word}|{word} left.|---")
    body = match place {
      :top => "{report}|{one}|{two}"
      :middle => "{one}|{report}|{two}"
      :bottom => "{one}|{two}|{report}"
    }

    _ = take_in(edit ledger, [sample_issue(10 + day, "hello.|{body}|box 12.")])
    if day == 0 or depth != depths[day - 1] { expected.push("Roads\nlow {depth} C.") }
  }

  expect ledger.held.values().filter(story => story.title.text == "Roads").map(story => story.text)
    == expected
}

test "a report that was sent with the masthead is a repeat when it comes back without it" {
  roads = "### Roads|15 cm."
  weeks = [(9, "### Roads|4 cm."), (10, "{roads}|### Fox|fox."), (11, "### Owl|owl."), (12, roads)]
  issues =
    weeks.map(((day, stories)) => sample_issue(day, "# Times|## Local|{stories}|unsubscribe."))
  expect texts_held_after(issues).count(text => text.contains("15 cm.")) == 1
}

test "a footer is part of a report when it's compared, unless it's about subscribing" {
  (footer, count) = each(("box 12.", 2), ("unsubscribe.|box 12.", 1))
  (dog, roads) = ("## Dog|dog.", "## Roads|15 cm.")
  (before, after) =
    each(("{roads}|## Owl|owl.", "{dog}|{roads}"), ("## Owl|owl.|{roads}", "{roads}|{dog}"))
  expect taken_last(daily("# Times|STORIES|{footer}", ["## Roads|4 cm.", before, after])).size
    == count
}

test "a report is whole when its wording changes" {
  report = "## Roads|the Dempster is closed.|the Klondike STATE.|the Canol is closed."
  issues = [(1, "has 2 cm"), (2, "has 4 cm"), (10, "is closed")].map(
    ((day, state)) => sample_issue(day, report.replace("STATE", state))
  )

  expect texts_held_after(issues)
    == ["Roads\nthe Dempster is closed.\n\nthe Klondike is closed.\n\nthe Canol is closed."]
}

table Condition | text: Str {
  shallow       | "expect 4 cm."
  deep          | "expect 15 cm."
  wet           | "expect 15 cm of slush."
  closed        | "it is closed."
  longer        | "it is closed.|### Detour|go by Faro."
}

table Headline | text: Str {
  usual        | "Road report"
  capitals     | "ROAD REPORT"
  numbered     | "Road report 12"
}

data ReportWeek { condition: Condition, headline: Headline, news: Count, report_at: Position }
type ReportWeeks = List<ReportWeek> where it.size <= 8

// Only the past issues show that its numbers change.
test "a report is taken whole each time that it changes, however it's worded" (
  weeks: ReportWeeks,
  header: Header,
  footer: Footer,
) {
  lines = "the Dempster is shut.|CONDITION|the Canol is shut."
  frame =
    "{header.text}{if header is :bare | :greeting { "# Times|" } else { "" }}STORIES{footer.text}"
  var ledger = Ledger.new()
  for day in 1..=2 {
    report = "## Road report|{lines.replace("CONDITION", "expect {day} cm.")}"
    _ = take_in(edit ledger, [sample_issue(day, frame.replace("STORIES", report))])
  }

  for number, week in weeks {
    body = lines.replace("CONDITION", week.condition.text)
    var stories = news_of_week(number, week.news).map(news => "## {news}|about {news}.")
    put_in(edit stories, "## {week.headline.text}|{body}", week.report_at)
    issue = sample_issue(10 + number, frame.replace("STORIES", stories.join("|")))

    whole = "{week.headline.text}\n{body.replace("### Detour|", "Detour\n").replace("|", "\n\n")}"
    taken = texts_added(edit ledger, [issue]).filter(text => not text.contains("about n"))
    expect taken.all(text => text.contains(whole))
    if weeks[..number].last()?.condition != week.condition { expect taken.size == 1 }
  }
}

test "neither another sender's headline nor a report's masthead makes a story a report" {
  past = [1, 2].map(day => sample_issue(day, "# Times|## Roads|{day} cm.|box 12."))
  (sender, headline) = each(("Post", "Roads"), ("Times", "Ferry"))
  later = [(3, "icy"), (4, "bare"), (10, "shut")].map(
    ((day, state)) => sample_issue(day, "# Times|## {headline}|{state}.|box 12.", sender)
  )

  expect texts_held_after(past + later) == ["{headline}\nshut."]
}

test "a report that was reworded before the reader left is still sent once" {
  issues = [(1, "2 cm"), (2, "4 cm"), (3, "shut"), (4, "shut"), (10, "shut"), (11, "shut")].map(
    ((day, state)) => sample_issue(day, "# Times|## Roads|{state}.|the Canol is shut.|unsubscribe.")
  )

  // With no new line, nothing shows where the report ends.
  expect texts_held_after(issues) == ["Roads\nshut.\n\nthe Canol is shut.\n\nunsubscribe."]
}

const mayo = "### Mayo|low of -30."

test "an unchanged report is a repeat when it swaps places with a changed one like it" {
  frame = each("# Times|STORIES|unsubscribe.", "# Times|## Weather|STORIES")
  weeks = [
    (1, "### Ice|ice."),
    (2, "### Elk|elk."),
    (10, "### Dawson|low of -20.|{mayo}"),
    (11, "{mayo}|### Dawson|low of -25."),
  ]

  issues = weeks[each(0, 2)..].map(
    ((day, stories)) => sample_issue(day, frame.replace("STORIES", stories))
  )
  expect texts_held_after(issues).map(text => text.contains("Mayo")) == [false, true, false]
}

test "an unchanged report is a repeat when one like it leaves" {
  expect taken_last(daily("STORIES", ["### Dawson|low of -20.|{mayo}", mayo])) == []
}

// Two reports have the same words, and numbers that often change back.
data SnowWeek { north: Depth, south: Depth, news: Count, north_at: Position, south_at: Position }
type SnowWeeks = List<SnowWeek> where it.size <= 8

test "each change in two reports that look alike is taken, wherever they move" (
  newsletter: Newsletter,
  weeks: SnowWeeks,
) {
  var issues = newsletter.past()
  for number, week in weeks {
    var stories = news_of_week(number, week.news)
    put_in(edit stories, "{week.north} cm at km 72", week.north_at)
    put_in(edit stories, "{week.south} cm at km 90", week.south_at)
    issues.push(newsletter.issue(10 + number, stories))
  }

  lines = texts_held_after(issues).flat_map(text => text.lines().map(line => line + ""))
  var taken = lines.filter(line => line.ends_with("km 72."))
  var changes = weeks.map(week => "about {week.north} cm at km 72.")
  taken.dedup()
  changes.dedup()
  expect taken == changes
}

// A town with no reading takes the week off.
data TownWeek { dawson: (Depth, Position)?, mayo: (Depth, Position)?, news: Count }
type TownWeeks = List<TownWeek> where it.size <= 8

test "each of two reports that look alike is taken just when it changes, wherever they move" (
  newsletter: Newsletter,
  weeks: TownWeeks,
) {
  // Any other footer is part of a report (README.md).
  footer = if newsletter.footer is :running_on | :both { :unsubscribe } else { newsletter.footer }
  paper = Newsletter { ..newsletter, footer }
  var ledger = Ledger.new(), by_week = List<List<Text>>(), last_lows = Map<Text, Depth>()
  _ = take_in(edit ledger, paper.past() + [paper.issue(3, ["faro tonight.|low of 9"])])
  for number, week in weeks {
    towns = [("dawson", week.dawson), ("mayo", week.mayo)]
    var stories = news_of_week(number, week.news)
    for (town, reading) in towns {
      if reading is some((low, at)) { put_in(edit stories, "{town} tonight.|low of {low}", at) }
    }

    added = texts_added(edit ledger, [paper.issue(10 + number, stories)])
    for (town, reading) in towns {
      (low, _) = reading else continue
      story = "{town} tonight.|low of {low}"
      taken = added.count(text => text.contains(story.replace("|", "\n\n")))
      if last_lows.get(town) != low {
        expect taken == 1
      } else if by_week[number - 1].has(story)
          or (paper.style is not :rules and towns.all(((_, other)) => other is not none)) {
        expect taken == 0
      }

      last_lows[town] = low
    }

    by_week.push(stories)
  }
}

test "a report changes back, though one like it that shared its headline has moved" {
  weeks = [
    "### 1|1 cm at km 90.|### 1|1 cm at km 72.",
    "### Fox|fox.|### 1|1 cm at km 90.|### 1|1 cm at km 72.",
    "### 0|0 cm at km 72.|### 1|1 cm at km 90.",
    "### 0|0 cm at km 90.|### 1|1 cm at km 72.",
  ]

  issues =
    List.filled_by(4, at => sample_issue(10 + at, "# Times|since 1900.|## Local|{weeks[at]}"))
  expect texts_held_after(issues).last() == "1\n1 cm at km 72."
}

test "a town that takes another's reading has changed, and not moved" {
  (before, after, changed) = each(
    ("north:|-20|---|-30", "north:|-30|---|-25", "north:\n\n-30"),
    (
      "# Times|## Dawson|### Today|-20|### Tonight|-25|## Mayo|### Today|-30|### Tonight|-35",
      "# Times|## Dawson|### Tonight|-22|## Mayo|### Tonight|-25",
      "Mayo\nTonight\n-25",
    ),
    (
      "## Mayo|cold.|## Dawson|mild.|subscribe.|-20|-25",
      "## Dawson|mild.|## Mayo|cold.|subscribe.|-30|-35",
      "Mayo\ncold.\n\nsubscribe.\n\n-30\n\n-35",
    ),
  )

  expect taken_last(daily("STORIES", [before, after])).has(changed)
}

test "a report with no headline doesn't pass for one that has moved when its numbers come back" {
  weeks: List<Text> = [
    "faro:|low 3.|---|mayo:|low 2.",
    "mayo:|low 1.|---|faro:|shut.|---|fox.",
    "owl.|---|mayo:|low 4.|---|faro:|low 3.",
  ]

  expect taken_last(daily("# Times|STORIES", weeks)).last() == "faro:\n\nlow 3."
}
