import ./intake { take_in, taken_last, texts_added, texts_held_after }
import ./layouts { Footer, Road, State, notice }
import ./ledger { Ledger }
import ./samples { letter, sample_issue }

test "a letter with another subject is another story" {
  roads = ["Dempster", "Klondike", "Top of the World"]
  issues = List.filled_by(3, at => letter(10 + at, roads[at], "closed until further notice."))
  expect texts_held_after(issues) == roads.map(road => "{road}\nclosed until further notice.")
}

test "a report whose numbers are in its subject isn't boilerplate" {
  issues = [(8, 4), (9, 4), (10, 15), (11, 15)].map(
    ((day, cm)) => letter(day, "Klondike: {cm} cm", "call the depot.")
  )
  expect texts_held_after(issues) == ["Klondike: 15 cm\ncall the depot."]
}

type RoadStates = List<(Road, State)> where it.size <= 12

// A letter names its road in its subject. Its state is in the text, or else in the subject too.
test "each change in a sender's letters is taken, and one that only repeats the last isn't" (
  drawn: RoadStates,
  footer: Footer,
  is_all_in_subject: Bool,
) {
  var ledger = Ledger.new(), last_said = Map<Road, State>()
  _ = take_in(edit ledger, [
    letter(1, "Welcome", "hello.{footer.text}"),
    letter(2, "Fall", "hi.{footer.text}"),
  ])
  for at, (road, state) in drawn {
    (subject, text) = if is_all_in_subject {
      ("{road.name} {state.name}", "call the depot.")
    } else {
      ("{road.name}", "{state.name}.")
    }

    taken = texts_added(edit ledger, [letter(10 + at, subject, "{text}{footer.text}")])
    if last_said.get(road) != state {
      expect taken is [story] and story.starts_with("{subject}\n{text}")
    } else if drawn[at - 1] == (road, state) {
      expect taken == []
    }

    last_said[road] = state
  }
}

test "a letter that comes again under its own subject is a repeat" {
  issues = [
    letter(10, "Race", "it is on."),
    letter(11, "Sale", "bring cash."),
    letter(12, "Race", "it is on."),
  ]
  expect texts_held_after(issues) == ["Race\nit is on.", "Sale\nbring cash."]
}

test "an issue that has headlines is a repeat under any subject" {
  issues = [1, 2].map(week => sample_issue(9 + week, notice, subject: "Week {week}"))
  expect texts_held_after(issues).size == 1
}

test "a signed letter about another road is news" {
  signed = "|Jo Smith|Yukon Highways, Dawson."
  letters = [
    letter(10, "Ice", "About ice.{signed}"),
    letter(11, "Elk", "About elk.{signed}"),
    letter(12, "Dempster", "Closed.{signed}"),
    letter(13, "Klondike", "Closed.{signed}"),
  ]

  expect taken_last(letters) == ["Klondike\nClosed.\n\nJo Smith\nYukon Highways, Dawson."]
}

test "a letter is one story under its subject, though its signature has lost a line" {
  letters = [
    letter(10, "Dempster", "closed.|JO SMITH|Box 12."),
    letter(11, "Klondike", "open.|JO SMITH|Box 12.|happy new year."),
    letter(12, "Dempster", "open.|JO SMITH|Box 12."),
  ]

  expect taken_last(letters) == ["Dempster\nopen.\n\nJO SMITH\nBox 12."]
}

test "running stories with guessed headlines aren't taken for a new signature when they move" {
  (water, fuel) = ("Water notice|Boil it.", "Fuel sale|Bring cash.")
  weeks = ["{water}|{fuel}", "{water}|{fuel}", "{fuel}|{water}"]
  issues = List.filled_by(3, at => sample_issue(10 + at, "hello.|{weeks[at]}|box 12."))
  expect taken_last(issues) == []
}

table Signature | text: Str {
  sentences     | "Jo Smith.|Yukon Highways, Dawson."
  name          | "Jo Smith|Yukon Highways, Dawson."
  capitals      | "JO SMITH|Box 12."
  one_paragraph | "Jo Smith\nYukon Highways, Box 12, Dawson."
  with_job      | "Regards,|Jo Smith|Road Foreman|Box 12."
  ruled_off     | "--|Jo Smith|Box 12.|---|Contact us|Call the depot."
}

type Access = open | closed
type Notices = List<(Road, Access)> where 3 <= it.size <= 7

// The signature is boilerplate from the third letter on.
test "a change in a road arrives under its subject, however the letters are signed" (
  notices: Notices,
  signature: Signature,
  had_postscript: Bool,
) {
  letters = List.filled_by(notices.size, at => {
    (road, state) = notices[at]
    postscript = if had_postscript and at == notices.size - 2 { "|happy new year." } else { "" }
    letter(10 + at, road.name, "{state.name}.|{signature.text}{postscript}")
  })

  (earlier, (road, state)) = (notices[..notices.size - 1], notices[notices.size - 1])
  taken = taken_last(letters)
  if earlier.last_where(((other, _)) => other == road) != (road, state) {
    expect taken.first()?.starts_with("{road.name}\n{state.name}.") == true
  } else if earlier.last() == (road, state) and not had_postscript {
    expect taken == []
  }
}

test "an issue with a headline is a repeat under any subject, however long it runs" {
  text = each(
    "Water notice|Boil it.",
    "Water notice|Boil it.|Jo Smith|Box 12.",
    "Boil it.|##### Jo Smith|Box 12.",
    "Boil it.|Jo Smith\n-----|Box 12.",
  )

  issues = List.filled_by(each(2..6), week => sample_issue(10 + week, text, subject: "Week {week}"))
  expect taken_last(issues) == []
}
