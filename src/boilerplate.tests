import ./habits { Habits }
import ./samples { blocks_of }

// Returns the stories of the last of these issues.
fn last_issue(issues: [Text]) -> List<Text> {
  var habits = Habits.new(), stories = List<TrackedSection>()
  for issue in issues {
    stories = strip(habits.read(sections.divide(blocks_of(issue))))
  }

  stories.map(story => story.blocks.map(tracked => tracked.block.text).join("|"))
}

// Reads three issues that follow a pattern, and returns the stories of the last. In the pattern,
// NEWS is a word and NUM is a number that's different in each issue.
fn third_issue(pattern: Str) -> List<Text> {
  weeks = [("ice", "10"), ("snow", "11"), ("wolves", "12")]
  last_issue(weeks.map(((news, number)) => pattern.replace("NEWS", news).replace("NUM", number)))
}

test "a header and a footer go, whether or not rules set them off" {
  pattern = each(
    "view online.|# Times|since 1900.|## On NEWS|NEWS came.|---|box 12.|---|unsubscribe.",
    "view online.|# Times|## On NEWS|NEWS came.",
    "# Times|## On NEWS|NEWS came.|box 12.|unsubscribe.",
    "## On NEWS|NEWS came.|thanks for reading.|---|box 12.",
  )

  expect third_issue(pattern) == ["On wolves|wolves came."]
}

test "a story with no headline keeps the masthead, and loses the footer unless it's a report" {
  expect third_issue("TIMES|since 1900.|NEWS came.|box 12.") == ["TIMES|since 1900.|wolves came."]
  expect third_issue("TIMES|since 1900.|NEWS came.|roads: NUM cm.|box 12.")
    == ["TIMES|since 1900.|wolves came.|roads: 12 cm.|box 12."]
}

test "a report keeps its headline and its unchanged lines, wherever it is" {
  report = "## Roads|from the depot.|Klondike: NUM cm.|Dempster: closed."
  whole = "Roads|from the depot.|Klondike: 12 cm.|Dempster: closed."
  news = "## On NEWS|NEWS came."
  expect third_issue("{each("", "# Times|")}{report}|{news}|box 12.")[0] == whole
  expect third_issue("{news}|{report}|{each("---|stop", "unsubscribe")}: https://t.example/u")[1]
    == whole
  expect third_issue("{news}|{report}|drive with care.|---|box 12.")[1]
    == "{whole}|drive with care."
}

test "a report's footer goes from its first paragraph about subscribing" {
  (footer, kept) = each(
    ("stop: https://t.example/u", "|stop: https://t.example/u"),
    ("https://t.example/Unsubscribe|box 12.", ""),
    ("thanks.|for subscribers.|box 12.|unsubscribe.", "|thanks."),
    ("### Subscribe|box 12.", "|Subscribe|box 12."),
    ("subscribe.|NEWS too.|box 12.", "|subscribe.|wolves too.|box 12."),
    ("unsubscribe.|---|box 12.", "|unsubscribe."),
  )

  expect third_issue("# Times|## Roads|subscribe for alerts.|NUM cm.|{footer}")
    == ["Roads|subscribe for alerts.|12 cm.{kept}"]
}

test "the top heading is a report's headline, unless it has its own" {
  expect third_issue("view online.|# Roads|closed.|NUM cm.") == ["Roads|closed.|12 cm."]
  expect third_issue("{each("# Times|# Roads", "Times|Roads")}|closed.|NUM cm.")
    == ["Roads|closed.|12 cm."]
  expect third_issue("# Times|## Roads|### Klondike|NUM cm.") == ["Roads|Klondike|12 cm."]
  expect third_issue("# Day NUM|## Roads|closed.") == ["Day 12|Roads|closed."]
  expect third_issue("# Times|hello.|---|closed.|NUM cm.") == ["closed.|12 cm."]
}

test "a report in words keeps its headline at the top of an issue" {
  expect third_issue(
    "view online.|## Roads|from the depot.|NEWS on the pass.|## On NEWS|NEWS came."
  )[0] == "Roads|from the depot.|wolves on the pass."
}

test "readings with no headline stay together" {
  expect third_issue("hello.|Mayo: -30.|Dawson: NEWS.|Faro: -25.|box 12.")
    == ["hello.|Mayo: -30.|Dawson: wolves.|Faro: -25."]
  expect third_issue("hello.|Mayo: -30.|Dawson: NUM.|Faro: -25.|box 12.")
    == ["hello.|Mayo: -30.|Dawson: 12.|Faro: -25.|box 12."]
}

test "a block whose numbers change stays, even in the header or the footer" {
  expect third_issue("issue NUM.|## On NEWS|NEWS came.|---|low NUM.|---|box 12.")
    == ["issue 12.", "On wolves|wolves came.", "low 12."]
}

test "a new headline keeps its usual text" {
  expect third_issue("## Warning of NEWS|stay in.") == ["Warning of wolves|stay in."]
}

test "a recurring section between two stories isn't a header or a footer" {
  expect third_issue("NEWS came.|---|buy fuel.|---|NEWS left.").size == 3
}

test "an issue that's all boilerplate has no stories" { expect third_issue("a.|---|b.") == [] }

test "standing blocks that swap sections are kept" {
  var habits = Habits.new()
  usual = "## Klondike|open.|## Dempster|closed."
  for _ in 0..2 { _ = habits.read(sections.divide(blocks_of(usual))) }
  swapped = "## Klondike|closed.|## Dempster|open."
  expect strip(habits.read(sections.divide(blocks_of(swapped)))).map(story => story.blocks.size)
    == [2, 2]
}

type Line = sentence | label | subheading

data Layout {
  has_masthead: Bool,
  has_news_above: Bool,
  has_headline: Bool,
  above: List<Line>,  // These are the report's unchanging lines, above and below its numbers.
  below: List<Line>,
  has_news_below: Bool,
  has_rule: Bool,  // A rule sets off the footer.
  can_unsubscribe: Bool,
}

fn written(lines: [Line], word: Str, has_headline: Bool) -> List<Text> {
  List.filled_by(lines.size, at => {
    name = word.repeat(at + 1)
    match lines[at] {
      :label => "{name}: closed."
      :subheading if has_headline => "### Road {name}|{name} is icy."
      :subheading | :sentence => "{name} is closed."
    }
  })
}

test "a report is whole, whatever its lines and whatever is around it" (layout: Layout) {
  report = ["from the depot."]
    + written(layout.above, "a", layout.has_headline)
    + ["expect NUM cm."]
    + written(layout.below, "b", layout.has_headline)

  var issue = List<Text>(), expected = copy report
  if layout.has_masthead { issue.push("# Times") }
  if layout.has_news_above { issue.push("## On NEWS|NEWS came.|---") }
  if layout.has_headline {
    issue.push("## Roads")
    expected.insert(0, "Roads")
  } else if layout.has_masthead and not layout.has_news_above {
    expected.insert(0, "Times")
  }

  issue.extend(report)
  if layout.has_news_below { issue.push("## Of NEWS|NEWS left.") }
  if layout.has_rule { issue.push("---") }
  issue.push(if layout.can_unsubscribe { "thanks.|UNSUBSCRIBE here.|box 12." } else { "box 12." })
  if not layout.has_news_below and not layout.has_rule {
    expected.push(if layout.can_unsubscribe { "thanks." } else { "box 12." })
  }

  // A top heading with no other of its size has stories below it, and not subheadings (README.md).
  is_alone = not (layout.has_masthead or layout.has_news_above or layout.has_news_below)
  if is_alone and layout.has_headline and (layout.above + layout.below).has(:subheading) {
    issue.insert(0, "# Highways")
  }

  expect third_issue(issue.join("|")).filter(story => story.contains("expect"))
    == [expected.join("|").replace("NUM", "12").replace("### ", "")]
}

test "a top story keeps its road's name" {
  expect third_issue("the Dempster:|NEWS.|box 12.") == ["the Dempster:|wolves."]
  expect third_issue("view online.|# Canol|from the depot.|NEWS.|box 12.")
    == ["Canol|from the depot.|wolves."]
}

// These are ways to start an issue, and how much of each belongs to the top story.
table Opening     | text: Str                                 | kept: Str {
  bare            | ""                                        | ""
  top_heading     | "# Canol|"                                | "Canol|"
  below_a_link    | "view online.|# Canol|"                   | "Canol|"
  headline        | "# Times|## Canol|"                       | "Canol|"
  department      | "view online.|# Times|## Roads|## Canol|" | "Roads|Canol|"
  below_a_tagline | "# Times|since 1900.|## Canol|"           | "Canol|"
  below_a_rule    | "# Times|since 1900.|---|"                | ""
}

test "a top story is whole from its start to its news, whatever lines are between" (
  opening: Opening,
  above: List<Line>,
  news: Line,
  has_news_below: Bool,
) {
  has_headline = opening.text.contains("##")
  lines =
    ["from the depot."] + written(above, "a", has_headline) + written([news], "NEWS", has_headline)
  below = if has_news_below { "|## Of NEWS|NEWS left." } else { "" }
  expect third_issue("{opening.text}{lines.join("|")}{below}|box 12.")[0]
    == opening.kept + lines.join("|").replace("NEWS", "wolves").replace("### ", "")
}

test "a road that has just closed doesn't go with the footer" {
  usual = "# Times|## Roads|Dempster:|Closed.|Klondike:|Open.|Unsubscribe here."
  today = "# Times|## Roads|Dempster:|Icy.|Klondike:|Closed.|Unsubscribe here."
  expect last_issue([usual, usual, today]) == ["Roads|Dempster:|Icy.|Klondike:|Closed."]
}

test "a line that has moved keeps the text below its heading, and the readings beside it" {
  (before, after, footer) = each(
    ("### Klondike|open.|### Canol|closed.", "### Klondike|closed.", "|box 12."),
    ("Mayo: icy.|go slow.|Faro: shut.", "Mayo: icy.|Faro: shut.", ""),
  )

  usual = "# Times|## Roads|{before}|box 12."
  expect last_issue([usual, usual, "# Times|## Roads|it snows.|{after}|box 12."])
    == ["Roads|it snows.|{after.replace("### ", "")}{footer}"]
}

test "a report loses its footer, though the last issue ended another way" {
  usual = "## Roads|4 cm.|unsubscribe.|box 12."
  expect last_issue([usual, usual, "## Roads|15 cm.|unsubscribe."]) == ["Roads|15 cm."]
}

table Usual | text: Str {
  road      | "the Klondike:"
  open      | "open."
  closed    | "closed."
}

type Usuals = List<Usual> where it.size <= 5

test "a story loses just the standing lines that also ended the last issue" (weeks: [Usuals; 3]) {
  endings = weeks.map(lines => lines.map(line => line.text) + ["box 12."])
  issues = List.filled_by(3, at => "## Roads|{"n".repeat(at + 1)}.|{endings[at].join("|")}")

  var kept = copy endings[2], before = copy endings[1]
  while kept.last() is some(line) and before.pop() == line and endings[0].has(line) {
    _ = kept.pop()
  }

  expect last_issue(issues) == [(["Roads", "nnn."] + kept).join("|")]
}
