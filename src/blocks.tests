import ./samples { outline_of }

fn outline(text: Str) -> List<Text> {
  with_guessed_headings(from_plain_text(text)).map(block => outline_of(block))
}

expect tidy_line(" \u{a0}It’s\t “−30”\u{200b}…\0é ") == `It's "-30"... é`
expect tidy_line("1\u{202f}000\u{2028}m") == "1 000 m"

test "an HTML block with nothing to show goes, and one that's a line of stars is a rule" {
  kind: Kind = each(:paragraph, :heading(2))
  expect Block { kind, text: "\u{a0}\n\u{200b}" }.tidied() is none
  expect Block { kind, text: " * * * " }.tidied() == Block { kind: :divider, text: "" }

  // A table may show a missing reading like this.
  expect Block { kind, text: "--" }.tidied() == Block { kind, text: "--" }
}

test "blank lines and rules separate paragraphs" {
  expect outline("one\r\ntwo\r\n \r\nthree.\n* * *\nfour\n-- \nfive")
    == ["one/two", "three.", "---", "four", "---", "five"]
  expect outline(each("", "\n \n")) == []
}

test "a heading may be underlined or marked" {
  expect outline("Times\n=====\nroads\n---\ntext\n### Mail 2\n#hashtag")
    == ["h1 Times", "h2 roads", "text", "h3 Mail 2", "#hashtag"]
}

test "a short line above prose is a headline" {
  expect outline("Ferry stops\n\nIt froze in.\n\nROADS\nThe Dempster has 12 cm.")
    == ["h7 Ferry stops", "It froze in.", "h5 ROADS", "The Dempster has 12 cm."]
  expect outline("Ferry stops\n\nBy Jo\n\nIt froze in.")
    == ["h7 Ferry stops", "h7 By Jo", "It froze in."]
}

test "readings, lists, greetings and wrapped sentences aren't headlines" {
  text = each(
    "Dawson -30\n\nIt will be cold.",
    "Dempster: closed\n\nIt will be cold.",
    "Dear Sam,\n\nIt will be cold.",
    "Flour\nSugar\nLamp oil\nTea",
    "The council met on Monday and\nvoted to plow the road.",
    "It will be cold.\n\nYours truly",
  )

  expect with_guessed_headings(from_plain_text(text)).all(block => block.kind is :paragraph)
}

table Line | text: Str {
  blank    | ""
  headline | "Ferry stops"
  prose    | "It froze in on Monday."
  reading  | "Dawson -30"
  marked   | "## Roads"
  rule     | "-----"
  quotes   | "\"\""
}

test "no word is lost or moved" (lines: List<Line>) {
  blocks = with_guessed_headings(from_plain_text(lines.map(line => line.text).join("\n")))
  written =
    lines.filter(line => line is not :blank | :rule).map(line => line.text.trim_prefix("## "))
  expect blocks.flat_map(block => block.text.lines()) == written
}

test "any text can be split" (text: Text) { _ = outline(text) }

test "a report's last line isn't underlined by the rule below it" {
  expect outline("Klondike: 4 cm.\n\nDempster: closed\n-----\nBox 12.")
    == ["Klondike: 4 cm.", "Dempster: closed", "---", "Box 12."]
}

table Short  | text: Str                                | is_labeled: Bool {
  words      | "ferry stops"                            | false
  time       | "ferry at 10:30"                         | false
  name       | "the Dempster:"                          | false
  state      | "Dempster: closed"                       | true
  long_label | "Top of the World from Dawson to the border: closed" | true
  with_link  | "Canol: closed, see https://511.example" | true
}

test "a short line above a rule is a heading, unless it and the line before it have labels" {
  (previous, last) = (each(Short.all), each(Short.all))
  above = each("", "it snows.\n", "it snows.\n\n")
  gap = each("\n\n", "\r\n \r\n\r\n")
  rule = each("-----", "===", "* * *")
  found = outline("{above}{previous.text}{gap}{last.text}\n{rule}\nbox 12.")
  if previous.is_labeled and last.is_labeled {
    expect found.last_items(3) == [last.text, "---", "box 12."]
  } else {
    expect found.last_items(2) == ["h{if rule == "===" { 1 } else { 2 }} {last.text}", "box 12."]
  }
}

test "a line with a label is a heading at the top, or after a rule or another line" {
  above = each("", "Mayo: -30.\n---\n", "Mayo: -30.\nit snows.\n\n", "Mayo: -30.\n# Times\n")
  expect outline("{above}Review: a book\n---").last() == "h2 Review: a book"
}
