// These tests call the real Python, in its sandbox.
import ./samples { january, outline_of }

fn plain_issues(known_ids: [Text] = []) -> List<Issue> {
  Newsletters.read(grants.readable("testdata/plain.mbox"), known_ids)
}

fn texts(issue: Issue) -> List<Text> { issue.blocks().map(block => block.text) }

test "headers and text are decoded, and the day is the sender's" {
  issue = plain_issues()[0]
  expect issue.sender == "news@aurore.example" and issue.source == "L'Aurore boréale"
  expect issue.subject == "Dégel"
  expect issue.posted == Posted { at: january(5).start_of_day() + 390m, day: january(4) }
  expect texts(issue) == [`Le café "Chez Jo" a rouvert.`, "From Dawson, with love."]
}

test "a list's issue is read despite a bad date and charset, and without its attachment" {
  issue = plain_issues()[1]
  expect issue.sender == "mushers.lists.example" and issue.source == "Tr’ondëk Club"
  expect issue.posted is none
  expect texts(issue) == ["The race is on.", "Bring booties."]
}

test "an issue with no text has no parts" { expect plain_issues()[2].parts == [] }

test "a second copy is left out, and so is an issue that's known" {
  issues = plain_issues()
  expect issues.map(issue => issue.subject) == ["Dégel", "Race", "Minutes"]
  expect plain_issues([issues[1].id]) == [issues[0], issues[2]]
}

test "a Maildir is read" {
  issues = Newsletters.read(grants.readable("testdata/maildir"), [])
  expect issues.map(issue => texts(issue)) == [["One."], ["Two."]]
}

test "a file or a folder that isn't a mailbox is refused" {
  expect Newsletters.read(grants.readable("testdata/maildir/new/2"), []) fails glue.LibraryError {
    ..,
  }

  expect Newsletters.read(grants.readable("testdata/maildir/new"), []) fails glue.LibraryError {
    ..,
  }
}

fn html_outline(index: Int) -> List<Text> {
  issues = Newsletters.read(grants.readable("testdata/html.mbox"), [])
  issues[index].blocks().map(block => outline_of(block))
}

test "HTML is preferred, and gives the text that a reader would see" {
  expect html_outline(0) == [
    "h1 The Times",
    "It's -40 in Mayo./Stay in.",
    "Really.",
    "h6 Road report for 5 January",
    "- Klondike: 12 cm/- Dempster: closed",
    "| Low | High/Dawson | | -30",
    "---",
    "1. One/2. Two",
    "---",
    "Unsubscribe here.",
  ]
}

test "the plain version is used if the HTML has no text" {
  expect html_outline(1) == ["The ferry has stopped."]
}

test "broken HTML is read as a browser would read it" {
  expect html_outline(2) == ["One, two.", "a 1/b 2", "---", "Three.", "By Jo.", "---", "Four."]
}
