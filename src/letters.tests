import ./ledger { Ledger }
import ./newsletters { Issue }
import ./samples { january, sample_issue }

// Each letter is a subject and a text. Returns the stories that are taken from the last one.
fn taken_last(letters: [(Text, Text)]) -> List<Text> {
  var ledger = Ledger.new(), earlier = 0
  for at, (subject, text) in letters {
    earlier = ledger.held.size
    issue = Issue { ..sample_issue(1 + at, text), subject }
    _ = ledger.take_in([issue], january(1), january(20).start_of_day())
  }

  ledger.held.values()[earlier..].map(story => story.text.replace("\n\n", "|"))
}

test "a signed letter about another road is news" {
  signed = "|Jo Smith|Yukon Highways, Dawson."
  letters: List<(Text, Text)> = [
    ("Ice", "About ice.{signed}"),
    ("Elk", "About elk.{signed}"),
    ("Dempster", "Closed.{signed}"),
    ("Klondike", "Closed.{signed}"),
  ]

  expect taken_last(letters) == ["Klondike\nClosed.|Jo Smith\nYukon Highways, Dawson."]
}
