import bytes
import ./intake { take_in }
import ./ledger { Ledger }
import ./newsletters { Issue }
import ./samples { letter, sample_issue }
import ./story { Story }

const entries: List<Entry> = ["photo by", "read more"]

test "a line is named if it starts with an entry's whole words, in any case and punctuation" {
  named = each("(Photo by Ann Lee)", "Photo: by Cy.", "- PHOTO-BY", "READ MORE: https://t.example")
  expect is_named(named, entries) and is_named(named, [" Photo, by!", "Read more..."])
  expect not is_named(named, [])

  other = each("A photo by Ann won", "Photo bylaw talks", "Photoby", "Photo", "1. Read more", "*")
  expect not is_named(other, entries)
  expect is_named("CAFÉ 2.", ["café 2"]) and not is_named("Café 25", ["café 2"])
}

// Returns an issue whose stories have a rule above and below them.
fn ruled_off(day: Int, stories: Str) -> Issue {
  sample_issue(day, "# Times|hello.|---|{stories}|---|box 12.")
}

// Two past issues come first.
fn read(edit ledger: Ledger, issues: [Issue], omit: [Entry] = entries) {
  past = [ruled_off(1, "## Ice|ice."), ruled_off(2, "## Elk|elk.")]
  _ = take_in(edit ledger, past + issues, omit)
}

fn held_after(issues: [Issue], omit: [Entry] = entries) -> List<Story> {
  var ledger = Ledger.new()
  read(edit ledger, issues, omit)
  ledger.held.values()
}

// In each text, "|" stands for a blank line.
fn texts_after(issues: [Issue], omit: [Entry] = entries) -> List<Text> {
  held_after(issues, omit).map(story => story.text.replace("\n\n", "|"))
}

test "a named line is left out, and so is a paragraph that has no other" {
  (story, left) = each(
    ("## Ferry|it froze.\n(photo by Ann)\nIt waits.", "Ferry\nit froze.\nIt waits."),
    ("## Ferry|it froze.|photo by Ann.\nRead more.|it waits.", "Ferry\nit froze.|it waits."),
    ("## Ferry|photo by Ann.|it froze.|read more.", "Ferry\nit froze."),
    ("## Read more|it froze.|### Photo by Ann|read more.", "Read more\nit froze.|Photo by Ann"),
    ("photo by Ann.|it froze.", "News\nit froze."),
  )

  expect texts_after([ruled_off(10, story)]) == [left]
}

test "a story keeps its lines if it would have nothing left but headings" {
  lines = "photo by Ann.|read more."
  expect texts_after([ruled_off(10, "## Ferry|{lines}|---|{lines}")]) == ["Ferry\n{lines}", lines]
  expect texts_after([letter(10, "Ferry", lines)]) == ["Ferry\n{lines}"]
}

test "a letter's subject is a heading, even if it's all that's new" {
  letters = [(10, "Dempster"), (11, "Read more")].map(
    ((day, subject)) => letter(day, subject, "closed.|photo by Ann.")
  )
  expect texts_after(letters) == ["Dempster\nclosed.", "Read more\nclosed."]
}

test "a report keeps its lines when its numbers or its wording change" {
  (headline, state) = each(("Roads", "15 cm"), ("Highways", "4 cm"), ("Roads", "closed"))
  issues = [
    ruled_off(3, "## Roads|2 cm."),
    ruled_off(4, "## Roads|4 cm."),
    ruled_off(10, "## {headline}|{state}.|photo by Ann.|## Ferry|it froze.|photo by Ann."),
  ]

  expect texts_after(issues) == ["{headline}\n{state}.|photo by Ann.", "Ferry\nit froze."]
}

test "a named line whose numbers have changed is kept" {
  issues = [
    ruled_off(10, "## Fox|fox.|read more, p. 4."),
    ruled_off(11, "## Owl|owl.|read more, p. 7."),
  ]
  expect texts_after(issues) == ["Fox\nfox.", "Owl\nowl.|read more, p. 7."]
}

test "a report whose numbers are in its subject keeps its lines" {
  letters = [10, 11].map(day => letter(day, "{day} cm", "go slow.|read more."))
  expect texts_after(letters) == ["10 cm\ngo slow.", "11 cm\ngo slow.|read more."]
}

test "a report in a letter's subject keeps its lines when it changes back" {
  letters =
    [(10, 4), (11, 15), (12, 4)].map(((day, cm)) => letter(day, "{cm} cm", "go slow.|read more."))
  expect texts_after(letters).last() == "4 cm\ngo slow.|read more."
}

test "an alert that changes back isn't a report for a number in its headline" {
  (closed, open) = ("## Highway 5 closed|it snows.|read more.", "## Highway 5 open|drive on.")
  issues = [
    sample_issue(10, closed, "Depot"),
    sample_issue(11, open, "Depot"),
    sample_issue(12, closed, "Depot"),
  ]
  expect texts_after(issues).last() == "Highway 5 closed\nit snows."
}

test "a change in a line's punctuation or in its link's path doesn't keep it" {
  (before, after) = each((".", "..."), (": https://t.example/1", " (https://t.example/2)"))
  issues = [
    ruled_off(10, "## Fox|fox.|read more{before}"),
    ruled_off(11, "## Owl|owl.|read more{after}"),
  ]
  expect texts_after(issues) == ["Fox\nfox.", "Owl\nowl."]
}

test "a wrapped sentence and a wrapped credit keep all of their lines" {
  wrapped = "The children should\nread more books, and so it will not close after\nall.|"
    + "Photo by Ann Lee, who took it on the\nmorning of the solstice."
  expect texts_after([ruled_off(10, "## Library|{wrapped}|read more: https://t.example")])
    == ["Library\n{wrapped}"]
}

test "a guessed heading goes, but stays in its story's title" {
  expect held_after([ruled_off(10, "## Choir|Photo by Bo Chan|It meets.")]) is [story]
    and (story.title.text, story.text) == ("Choir / Photo by Bo Chan", "Choir\nIt meets.")

  expect texts_after([ruled_off(10, "## Choir|Photo by Bo Chan|Read more.")])
    == ["Choir\nPhoto by Bo Chan\nRead more."]
}

table Line | text: Str               | is_named: Bool | runs_on: Bool {
  prose    | "It froze"              | false          | false
  tail     | "it froze"              | false          | true
  accented | "été"                   | false          | true
  struck   | "[struck out: it runs]" | false          | true
  mention  | "A photo by Ann won"    | false          | false
  bylaw    | "Photo bylaw talks"     | false          | false
  credit   | "(photo by Ann)"        | true           | false
  teaser   | "Read more"             | true           | false
  link     | "read MORE: t.example"  | true           | true
}

type Paragraph = List<Line> where 1 <= it.size <= 3
type Paragraphs = List<Paragraph> where 1 <= it.size <= 3
type Drawn = List<(Bool, Paragraphs)> where 2 <= it.size <= 4

// The lines of each story end in a word of its own.
fn written(paragraphs: [List<Line>], story: Int) -> Text {
  word = "w".repeat(story + 1)
  paragraphs.map(lines => lines.map(line => "{line.text} {word}.").join("\n")).join("|")
}

// A line and those that run on from it stay together, so only a named line that's alone goes.
fn without_credits(paragraph: [Line]) -> List<Line> {
  var sentences = List<List<Line>>()
  for line in paragraph {
    if sentences.is_empty() or not line.runs_on { sentences.push([]) }
    sentences[sentences.size - 1].push(line)
  }

  sentences.filter(lines => not (lines is [only] and only.is_named)).flat_map(lines => lines)
}

test "stories lose just their named lines, and are otherwise as with no entries" (drawn: Drawn) {
  var stories = List<Text>(), expected = List<Text>()
  for at, (has_headline, paragraphs) in drawn {
    (markup, headline) = if has_headline { ("## Read more|", "Read more\n") } else { ("", "") }
    whole = paragraphs.map(lines => lines.map(line => line))
    left = whole.map(lines => without_credits(lines)).filter(lines => lines.size > 0)
    stories.push(markup + written(whole, at))
    expected.push(headline + written(if left.is_empty() { whole } else { left }, at))
  }

  issues = [ruled_off(10, stories.join("|---|"))]
  expect texts_after(issues) == expected
  expect held_after(issues).map(story => Story { ..story, text: "" })
    == held_after(issues, []).map(story => Story { ..story, text: "" })
}

table Credit | text: Str {
  missing    | ""
  ann        | "|photo by Ann."
  bo         | "|photo by Bo."
}

fn ferry(credit: Credit) -> Text { "## Ferry|it froze.{credit.text}" }

fn ferries_in(stories: [Story]) -> Int { stories.count(story => story.text.contains("it froze.")) }

test "changing the entries neither changes a held story nor makes news of it" {
  settings: List<List<Entry>> = [[], entries, ["read more"]]
  story = "{ferry(:ann)}|read more."
  var ledger = Ledger.new()
  read(edit ledger, [ruled_off(10, story)], settings[each(0..3)])
  before = ledger.held.values()

  later = each(
    [ruled_off(11, story), ruled_off(12, "## Owl|owl.")],
    [ruled_off(11, "## Owl|owl."), ruled_off(12, story)],
    [ruled_off(11, "## Owl|owl."), sample_issue(12, story, "Post")],
  )

  read(edit ledger, later, settings[each(0..3)])
  expect ledger.held.values().filter(held => held.title.text != "Owl") == before
}

test "a running story is a repeat though its omitted lines change" {
  is_alert = each(false, true)
  credits = [each(Credit.all), each(Credit.all), each(Credit.all)]
  issues = List.filled_by(3, at => {
    word = "n".repeat(at + 1)
    ruled_off(10 + at, ferry(credits[at]) + if is_alert { "" } else { "|## On {word}|{word}." })
  })

  expect ferries_in(held_after(issues)) == 1
}

test "another sender's copy is a repeat though it has other omitted lines" {
  issues = [
    ruled_off(10, ferry(each(Credit.all))),
    sample_issue(11, ferry(each(Credit.all)), "Post"),
  ]
  expect texts_after(issues) == ["Ferry\nit froze."]
}

test "the entries don't cost a second closure that only its credit tells from the first" {
  beside = each("", "|## Sale|bring cash.")
  weeks = [ferry(:ann), "## {each("Ferry", "Thaw")}|it runs.", ferry(each(:missing, :bo))]
  expect ferries_in(held_after(List.filled_by(3, at => ruled_off(10 + at, weeks[at] + beside))))
    == 2
}

test "a letter with other omitted lines is news under another subject" {
  (subject, count) = each(("Dempster", 1), ("Klondike", 2))
  letters = [
    letter(10, "Dempster", "shut.|photo by Ann."),
    letter(11, subject, "shut.|photo by Bo."),
  ]
  expect texts_after(letters).size == count
}

test "an edition stays current while it's repeated with other omitted lines" {
  (first, later) = (each(Credit.all), each(Credit.all))
  var ledger = Ledger.new()
  for at, credit in [first, later, later, later, first] {
    read(edit ledger, [ruled_off(10 + at, "{ferry(credit)}|## Ferry ramp|{at} cm.")])
    ledger.judge_editions(["ferry"])
    expect ferries_in(ledger.candidates()) == 1
  }
}

// This has listed the Times's story of the 10th on the ferry, with Ann's credit.
const before_omit: [u8] = embed "../testdata/before_omit.ledger"

test "a ledger from before omit opens, and its story keeps its lines and stays told" {
  var ledger = bytes.try_decode<Ledger>(before_omit) else panic("it has to open")
  text = "{"it froze. ".repeat(20).trim()}|photo by Ann."
  read(edit ledger, [
    sample_issue(11, "## Ferry|{text}|## Owl|owl.|read more.", "news@times.example"),
  ])
  expect ledger.held.values().map(story => story.text.replace("\n\n", "|"))
    == ["Ferry\n{text}", "Owl\nowl."]
}
