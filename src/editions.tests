import ./ledger { Ledger }
import ./newsletters { Issue, Posted }
import ./samples { january, sample_issue }

test "an entry matches whole words in a row, whatever their case and punctuation" {
  found = each("Road report for Dec 15", "ROAD-REPORT", "Local / The road\nreport: icy")
  expect entry_of(found, [each("road report", " Road, report!")]) == 0

  missed = each("Road reports", "Railroad report", "Road and ice report", "Report: road", "")
  expect entry_of(missed, ["road report"]) is none
  expect entry_of("Highway 25", ["highway 2"]) is none and entry_of("CAFÉ 2", ["café 2"]) == 0
}

test "the first entry that matches counts" {
  expect entry_of("Forecast and road report", ["ice", "road report", "forecast"]) == 1
}

test "an entry needs a letter or a digit" {
  expect Entry.of(each("", " ", "--")) is none and Entry.of(each("2", "é", "from:")) is not none
}

const entries: List<Entry> = ["road report", "forecast"]

// The reader leaves on the 10th, and today is the 20th.
fn ledger_after(runs: [List<Issue>]) -> Ledger {
  var ledger = Ledger.new()
  for issues in runs {
    _ = ledger.take_in(issues, january(10), january(20).start_of_day())
    ledger.judge_editions(entries)
  }

  ledger
}

fn outdated_in(ledger: Ledger) -> List<Text> {
  outdated = ledger.held.values().filter(story => story.currency is :outdated)
  outdated.map(story => story.text.replace("\n", " "))
}

// Each issue is read in a run of its own.
fn outdated_after(issues: [Issue]) -> List<Text> {
  outdated_in(ledger_after(issues.map(issue => [issue])))
}

fn roads(day: Int, snow: Int, sender: Str = "Times") -> Issue {
  sample_issue(day, "## Road report|{snow} cm.", sender)
}

fn timed(issue: Issue, day: Int, time: Duration) -> Issue {
  Issue { ..issue, posted: Posted { at: january(day).start_of_day() + time, day: january(day) } }
}

test "an edition is outdated by a newer one, whichever arrived first" {
  (older, newer) = each((roads(11, 1), roads(12, 2)), (roads(11, 1), timed(roads(11, 2), 11, 1s)))
  expect outdated_after(each([older, newer], [newer, older])) == ["Road report 1 cm."]
}

test "an edition isn't outdated by another series, or by an issue that has no edition" {
  others = [roads(12, 2, "Post"), sample_issue(13, "## Forecast|sun."), sample_issue(14, "hello.")]
  expect outdated_after([roads(11, 1)] + others) == []
}

test "issues that tie are all newest" {
  expect outdated_after([roads(11, 1), roads(12, 2), roads(12, 3)]) == ["Road report 1 cm."]
}

test "an issue is the newest of a series though its edition was dropped as a repeat" {
  expect outdated_after([roads(11, 1), roads(11, 2, "Post"), roads(12, 2)]) == ["Road report 1 cm."]
}

test "a letter is an edition by its subject" {
  letters = [(11, "snow."), (12, "sun.")].map(((day, text)) => Issue {
    ..sample_issue(day, text),
    subject: "Forecast",
  })

  expect outdated_after(letters) == ["Forecast snow."]
}

test "an issue that's dated in the future counts as dated when it was read" {
  var ledger = ledger_after([[roads(19, 1), roads(31, 2)]])
  expect outdated_in(ledger) == ["Road report 1 cm."]

  _ = ledger.take_in([roads(21, 3)], january(10), january(22).start_of_day())
  ledger.judge_editions(entries)
  expect outdated_in(ledger) == ["Road report 1 cm.", "Road report 2 cm."]
}

test "an issue that was only learned from outdates nothing" {
  // It's still the 9th where this was sent.
  expect outdated_after([roads(10, 1), timed(roads(9, 2), 9, 30h)]) == []
}

test "the entries apply afresh, to all the mail that has been read" {
  var ledger = ledger_after([[roads(11, 1), roads(12, 2)]])
  ledger.judge_editions([])
  expect outdated_in(ledger) == []

  ledger.judge_editions(["report"])
  expect outdated_in(ledger) == ["Road report 1 cm."]
}
