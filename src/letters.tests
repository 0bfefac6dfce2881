import ./ledger { Ledger }
import ./newsletters { Issue }
import ./samples { january, sample_issue }

// Each letter is a subject and a text. Returns the stories that are taken from the last one.
fn taken_last(letters: [(Text, Text)]) -> List<Text> {
  var ledger = Ledger.new(), earlier = 0
  for at, (subject, text) in letters {
    earlier = ledger.held.size
    issue = Issue { ..sample_issue(1 + at, text), subject }
    _ = ledger.take_in([issue], january(1), january(20).start_of_day())
  }

  ledger.held.values()[earlier..].map(story => story.text.replace("\n\n", "|"))
}

test "a signed letter about another road is news" {
  signed = "|Jo Smith|Yukon Highways, Dawson."
  letters: List<(Text, Text)> = [
    ("Ice", "About ice.{signed}"),
    ("Elk", "About elk.{signed}"),
    ("Dempster", "Closed.{signed}"),
    ("Klondike", "Closed.{signed}"),
  ]

  expect taken_last(letters) == ["Klondike\nClosed.|Jo Smith\nYukon Highways, Dawson."]
}

test "a letter is one story under its subject, though its signature has lost a line" {
  letters: List<(Text, Text)> = [
    ("Dempster", "closed.|JO SMITH|Box 12."),
    ("Klondike", "open.|JO SMITH|Box 12.|happy new year."),
    ("Dempster", "open.|JO SMITH|Box 12."),
  ]

  expect taken_last(letters) == ["Dempster\nopen.|JO SMITH\nBox 12."]
}

test "running stories with guessed headlines aren't taken for a new signature when they move" {
  (water, fuel) = ("Water notice|Boil it.", "Fuel sale|Bring cash.")
  weeks = ["{water}|{fuel}", "{water}|{fuel}", "{fuel}|{water}"]
  expect taken_last(weeks.map(stories => ("News", "hello.|{stories}|box 12."))) == []
}

table Signature | text: Str {
  sentences     | "Jo Smith.|Yukon Highways, Dawson."
  name          | "Jo Smith|Yukon Highways, Dawson."
  capitals      | "JO SMITH|Box 12."
  one_paragraph | "Jo Smith\nYukon Highways, Box 12, Dawson."
  with_job      | "Regards,|Jo Smith|Road Foreman|Box 12."
  ruled_off     | "--|Jo Smith|Box 12.|---|Contact us|Call the depot."
}

type Road = dempster | klondike | alaska
type State = open | closed
type Notices = List<(Road, State)> where 3 <= it.size <= 7

// The signature is boilerplate from the third letter on.
test "a change in a road arrives under its subject, however the letters are signed" (
  notices: Notices,
  signature: Signature,
  had_postscript: Bool,
) {
  var letters: List<(Text, Text)> =
    notices.map(((road, state)) => ("{road.name}", "{state.name}.|{signature.text}"))
  if had_postscript { letters[letters.size - 2].1.add("|happy new year.") }

  (earlier, (road, state)) = (notices[..notices.size - 1], notices[notices.size - 1])
  taken = taken_last(letters)
  if earlier.last_where(((other, _)) => other == road) != (road, state) {
    expect taken.first()?.starts_with("{road.name}\n{state.name}.") == true
  } else if earlier.last() == (road, state) and not had_postscript {
    expect taken == []
  }
}

test "an issue with a headline is a repeat under any subject, however long it runs" {
  text = each(
    "Water notice|Boil it.",
    "Water notice|Boil it.|Jo Smith|Box 12.",
    "Boil it.|##### Jo Smith|Box 12.",
    "Boil it.|Jo Smith\n-----|Box 12.",
  )

  expect taken_last(List.filled_by(each(2..6), week => ("Week {week}", "{text}"))) == []
}
