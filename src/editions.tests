import ./blocks { Block }
import ./intake { take_in }
import ./ledger { Ledger }
import ./newsletters { Issue, Posted }
import ./samples { daily, january, letter, sample_issue }

test "an entry matches whole words in a row, whatever their case and punctuation" {
  found = each("Road report for Dec 15", "ROAD-REPORT", "Local / The road\nreport: icy")
  expect entry_of(Title { text: found }, [each("road report", " Road, report!")]) == 0

  missed = each("Road reports", "Railroad report", "Road and ice report", "Report: road", "")
  expect entry_of(Title { text: missed }, ["road report"]) is none
  expect entry_of(Title { text: "Highway 25" }, ["highway 2"]) is none
    and entry_of(Title { text: "CAFÉ 2" }, ["café 2"]) == 0
}

test "the first entry that matches counts" {
  expect entry_of(Title { text: "Forecast and road report" }, ["ice", "road report", "forecast"])
    == 1
}

test "two peers count for the first entry that each of them matches" {
  title = Title { text: "Ice road / Report on ice", peers: ("Ice road", "Report on ice") }
  expect entry_of(title, ["road report", "road", "report", "ice"]) == 3
}

test "an entry needs a letter or a digit" {
  expect Entry.of(each("", " ", "--")) is none and Entry.of(each("2", "é", "from:")) is not none
}

const entries: List<Entry> = ["road report", "forecast"]

fn ledger_after(runs: [List<Issue>]) -> Ledger {
  var ledger = Ledger.new()
  for issues in runs {
    _ = take_in(edit ledger, issues)
    ledger.judge_editions(entries)
  }

  ledger
}

fn outdated_in(ledger: Ledger) -> List<Text> {
  outdated = ledger.held.values().filter(story => story.currency is :outdated)
  outdated.map(story => story.text.replace("\n", " "))
}

// Each issue is read in a run of its own.
fn outdated_after(issues: [Issue]) -> List<Text> {
  outdated_in(ledger_after(issues.map(issue => [issue])))
}

fn roads(day: Int, snow: Int, sender: Str = "Times") -> Issue {
  sample_issue(day, "## Road report|{snow} cm.", sender)
}

fn timed(issue: Issue, day: Int, time: Duration) -> Issue {
  Issue { ..issue, posted: Posted { at: january(day).start_of_day() + time, day: january(day) } }
}

test "an edition is outdated by a newer one, whichever arrived first" {
  (older, newer) = each((roads(11, 1), roads(12, 2)), (roads(11, 1), timed(roads(11, 2), 11, 1s)))
  expect outdated_after(each([older, newer], [newer, older])) == ["Road report 1 cm."]
}

test "an edition isn't outdated by another series, or by an issue that has no edition" {
  others = [roads(12, 2, "Post"), sample_issue(13, "## Forecast|sun."), sample_issue(14, "hello.")]
  expect outdated_after([roads(11, 1)] + others) == []
}

test "issues that tie are all newest" {
  expect outdated_after([roads(11, 1), roads(12, 2), roads(12, 3)]) == ["Road report 1 cm."]
}

test "an issue is the newest of a series though its edition was dropped as a repeat" {
  expect outdated_after([roads(11, 1), roads(11, 2, "Post"), roads(12, 2)]) == ["Road report 1 cm."]
}

test "a letter is an edition by its subject" {
  letters = [letter(11, "Forecast", "snow."), letter(12, "Forecast", "sun.")]
  expect outdated_after(letters) == ["Forecast snow."]
}

test "a warning isn't outdated with the bare headline above it" {
  issues = [
    sample_issue(11, "## Forecast|## Boil your water|it's bad.|## Road report|### Dempster|open."),
    sample_issue(12, "## Forecast|## Bake sale|on Friday.|## Road report|### Dempster|closed."),
  ]

  expect outdated_after(issues) == ["Road report Dempster open."]
}

test "an issue that's dated in the future counts as dated when it was read" {
  var ledger = ledger_after([[roads(19, 1), roads(31, 2)]])
  expect outdated_in(ledger) == ["Road report 1 cm."]

  _ = take_in(edit ledger, [roads(21, 3)], today: 22)
  ledger.judge_editions(entries)
  expect outdated_in(ledger) == ["Road report 1 cm.", "Road report 2 cm."]
}

test "an issue that was only learned from outdates nothing" {
  // It's still the 9th where this was sent.
  expect outdated_after([roads(10, 1), timed(roads(9, 2), 9, 30h)]) == []
}

test "the entries apply afresh, to all the mail that has been read" {
  var ledger = ledger_after([[roads(11, 1), roads(12, 2)]])
  ledger.judge_editions([])
  expect outdated_in(ledger) == []

  ledger.judge_editions(["report"])
  expect outdated_in(ledger) == ["Road report 1 cm."]
}

const mayo = "## Mayo forecast|clear."

fn dawson(wind: Int) -> Text { "## Dawson forecast|wind {wind}." }

test "an unchanged edition stays current, though it moves or has become boilerplate" {
  frame = each("STORIES", "# Times|STORIES|unsubscribe.", "hello.|STORIES|---|box 12.")
  days = List.filled_by(5, at => {
    if each(true, false) { "{mayo}|{dawson(at)}" } else { "{dawson(at)}|{mayo}" }
  })

  ledger = ledger_after([daily(frame, days)])
  current = ledger.held.values().filter(story => story.currency is not :outdated)
  expect current.count(story => story.title.text == "Mayo forecast") == 1
  expect outdated_in(ledger).size == 4 and outdated_in(ledger).all(text => text.contains("Dawson"))
}

test "an edition that was held with its department's name stays current without it" {
  (first, second) = ("#{mayo}|#{dawson(1)}", "#{dawson(1)}|#{mayo}")
  issues = daily("# Times|## Fox|fox.|## North|STORIES", [first, second, second, second])
  expect outdated_after(issues) == []
}

test "an edition stays current while another sender's newest issue repeats it" {
  issues = [roads(11, 1), roads(12, 1, "Post"), roads(13, 2)]
  expect outdated_after(issues) == []
  expect outdated_after(issues + [roads(14, 2, "Post")]) == ["Road report 1 cm."]
}

test "the newest issue of any series keeps what it repeats current" {
  issues = daily("STORIES", [dawson(1), "{dawson(1)}|## Road report|icy.", dawson(2)])
  expect outdated_after(issues) == []
}

test "only the last copy of an edition that changed back is current" {
  ledger = ledger_after([[roads(11, 1), roads(12, 2), roads(13, 1), roads(14, 1)]])
  expect ledger.held.values().map(story => story.currency) == [:outdated, :outdated, :current]
}

test "the last copy is current, though the newest issue has an earlier one's very words" {
  (calm, windy) = ("### Forecast|calm.", "### Forecast|windy.")
  days = ["{calm}|### Fox|fox.", "### Owl|owl.|{windy}", "### Cat|cat.|{calm}"]
  issues = daily("# Times|## Bat|bat.|## North|STORIES", days + ["{calm}|### Dog|dog."])
  expect outdated_after(issues) == ["North Forecast calm.", "Forecast windy."]
}

test "a letter that was news for its subject stays current while it's repeated, and no longer" {
  frame = each("TEXT", "hello.|---|TEXT|---|box 12.")
  issues = [
    (8, "News", "ice."),
    (9, "News", "elk."),
    (11, "Dempster road report", "closed."),
    (12, "Canol road report", "closed."),
    (13, "Canol road report", "closed."),
    (14, "Canol road report", "open."),
  ]

  letters = issues.map(((day, subject, text)) => letter(day, subject, frame.replace("TEXT", text)))
  expect outdated_after(letters[..5]) == ["Dempster road report closed."]
  expect outdated_after(letters).size == 2
}

test "a late issue doesn't outdate an edition that has run on as boilerplate" {
  days = ["fox", "owl", "cat", "dog"].map(word => "{mayo}|## On {word}|{word}.")
  late = timed(sample_issue(12, "## Mayo forecast|snow."), 12, 1h)
  expect outdated_after(daily("STORIES", days) + [late]) == []
}

test "an edition that has run on as boilerplate keeps another sender's last copy current" {
  running: List<Issue> = [roads(10, 1), roads(11, 1), roads(12, 1)]
  later = [roads(12, 2, "Post"), roads(11, 1, "Post"), sample_issue(12, "## Road report too|icy.")]
  ledger = ledger_after((running + later).map(issue => [issue]))
  expect ledger.held.get(3)?.text == "Road report\n1 cm." and ledger.current_numbers().has(3)
}

test "a footer that mentions an entry doesn't make its issue the newest" {
  days: List<Text> = ["## Road report|icy.", "## Fox|fox."]
  expect outdated_after(daily("STORIES|---|call for the road report.", days)) == []
}

test "a late edition only stops saying that it's not the latest if it has been outdated" {
  (late, repeat) = (sample_issue(11, mayo), sample_issue(13, mayo))
  (newer, is_behind) = each(("## Fox|fox.", true), ("## Dawson forecast|calm.", false))
  first = sample_issue(12, "{newer}|## Owl|owl.")
  var ledger = ledger_after(each([[first], [late], [repeat]], [[first], [late, repeat]]))
  expect ledger.held.get(3)?.is_behind() == is_behind

  ledger.judge_editions([])
  expect ledger.held.get(3)?.is_behind() == true
}

table Topic | headline: Str     | entry: Int? {
  mayo      | "Mayo forecast"   | 1
  dawson    | "Dawson forecast" | 1
  roads     | "Road report"     | 0
  hockey    | "Hockey"          | none
}

table Outlook | text: Str {
  clear       | "clear."
  cold        | "low -30."
  colder      | "low -40."
}

type Small = Int where 5 <= it <= 6
data Heading { topic: Topic, level: Small, is_guessed: Bool }

fn Heading.block(self) -> Block {
  Block { kind: :heading(@level), text: @topic.headline, is_guessed: @is_guessed }
}

test "two marked headings of one size only outdate, or are outdated, by an entry of both" (
  upper: Heading,
  lower: Heading,
) {
  are_peers = upper.level == lower.level and not upper.is_guessed and not lower.is_guessed
  entry = if are_peers and upper.topic.entry != lower.topic.entry {
    none
  } else {
    [upper, lower].filter_map(heading => heading.topic.entry).min()
  }

  (other, (day, other_day)) = (each(Topic.all), each((11, 12), (12, 11)))
  story: List<Block> = [upper.block(), lower.block(), Block { kind: :paragraph, text: "one." }]
  outdated = outdated_after([
    Issue { ..sample_issue(day, ""), parts: [:html(story)] },
    sample_issue(other_day, "## {other.headline}|two."),
  ])

  expect outdated.size == if entry is not none and entry == other.entry { 1 } else { 0 }
}

type Item = (Topic, Outlook)
type Items = List<Item> where it.size <= 3
type Day = Int where 10 <= it <= 15
type Paper = post | star
data Drawn { paper: Paper, day: Day, items: Items }
type Mail = List<Drawn> where it.size <= 8

fn text_of(item: Item) -> Text { "{item.0.headline}\n{item.1.text}" }

// Each issue is read in a run of its own. In `frame`, ITEMS stands for its items, and WORD for a
// word that no other issue has.
fn ledger_of(mail: [Drawn], frame: Str) -> Ledger {
  ledger_after(List.filled_by(mail.size, at => {
    items = mail[at].items.map(item => "### {text_of(item).replace("\n", "|")}").join("|")
    word = "w".repeat(at + 1)
    text = frame.replace("ITEMS", items).replace("WORD", word)
    issue = sample_issue(mail[at].day, text, mail[at].paper.name)
    [Issue { ..issue, id: word }]
  }))
}

fn Drawn.is_newest_of(self, entry: Int, mail: [Drawn]) -> Bool {
  series = mail.filter(
    other => other.paper == @paper and other.items.any(((topic, _)) => topic.entry == entry)
  )

  series.has(self) and series.all(other => other.day <= @day)
}

// An issue's number is its place in the mail, from 1.
fn is_outdated(story: Story, held: [Story], mail: [Drawn]) -> Bool {
  entry =
    Topic.all.first_where(topic => topic.headline == story.title.text)?.entry else return false
  if mail[story.issue - 1].is_newest_of(entry, mail) { return false }

  copies = held.filter(other => other.text == story.text)
  if copies.last() != story { return true }

  for at, issue in mail {
    has_story = issue.items.any(item => text_of(item) == story.text)
    is_newest = issue.is_newest_of(0, mail) or issue.is_newest_of(1, mail)
    if has_story and is_newest and not copies.any(other => other.issue == at + 1) { return false }
  }

  true
}

// With news at both ends of an issue, no item becomes boilerplate.
test "an edition is outdated just when a plain model says so" (mail: Mail) {
  held = ledger_of(mail, "### On WORD|WORD came.|ITEMS|### Of WORD|WORD left.").held.values()
  for story in held {
    expect (story.currency is :outdated) == is_outdated(story, held, mail)
  }
}

table Frame       | text: Str {
  bare            | "ITEMS"
  running_on      | "# Times|ITEMS|unsubscribe."
  ruled_off       | "hello.|ITEMS|---|box 12."
  in_a_department | "# Times|## On WORD|WORD came.|## North|ITEMS|---|box 12."
}

test "what a series' newest issue says has a copy that isn't outdated" (mail: Mail, frame: Frame) {
  held = ledger_of(mail, frame.text).held.values()
  for issue in mail {
    for item in issue.items {
      if item.0.entry is some(entry) and issue.is_newest_of(entry, mail) {
        expect held.any(
          story => story.text.contains(text_of(item)) and story.currency is not :outdated
        )
      }
    }
  }
}

// This has listed the Times's road reports of the 10th and the 11th.
const before_editions: [u8] = embed "../testdata/before_editions.ledger"

test "a ledger from before editions opens, and only the stories that it held stay current" {
  var ledger = bytes.try_decode<Ledger>(before_editions) else panic("it has to open")
  issues = [roads(12, 3, "news@times.example"), roads(13, 4, "news@times.example")]
  _ = take_in(edit ledger, issues)
  ledger.judge_editions(entries)
  expect ledger.held.size == 4 and outdated_in(ledger) == ["Road report 3 cm."]
}

// Titles only gained their peers after `omit` came, so the ledger from before that serves here too.
// It has listed the Times's story of the 10th on the ferry. That was read on the 8th, and so counts
// as dated then.
const before_omit: [u8] = embed "../testdata/before_omit.ledger"

test "a ledger whose titles were just texts opens, and they still count as editions" {
  var ledger = bytes.try_decode<Ledger>(before_omit) else panic("it has to open")
  (day, current) = each((7, 1), (11, 2))
  issue = sample_issue(day, "## Ferry|it runs.", "news@times.example")
  _ = take_in(edit ledger, [issue], since: 1)
  ledger.judge_editions(["ferry"])
  expect ledger.held.size == 2 and ledger.current_numbers().keys() == [current]
}
