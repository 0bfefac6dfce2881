import ./intake { take_in, taken_last, texts_added, texts_held_after }
import ./layouts { Count, Footer, Header, Road, State, notice }
import ./ledger { Ledger }
import ./samples { daily, sample_issue }

test "an alert that changes back is news" {
  (closed, open) =
    each(("## Dempster closed|it snows.", "## Dempster open|drive on."), ("closed.", "open."))
  expect taken_last(daily("STORIES", [closed, open, closed])).size == 1
}

type Spelling = plain | capitals | labeled | dashed | possessive

data Bulletin { road: Road, state: State, spelling: Spelling }
type Bulletins = List<(Count, Bool)> where it.size <= 12

fn Bulletin.headline(self) -> Text {
  (road, state) = (@road.name, @state.name)
  match @spelling {
    :plain => "{road} {state}"
    :capitals => "{road.upper_ascii()} {state.upper_ascii()}!"
    :labeled => "\"{road}\": {state}"
    :dashed => "{road}—{state}"
    :possessive => "{road}'s {state}"
  }
}

// Each issue has one of three bulletins, and may have another story too, so that it isn't an alert.
test "a bulletin is taken again just when it's an alert that has changed back" (
  bulletins: [Bulletin; 3],
  drawn: Bulletins,
  header: Header,
  footer: Footer,
  is_in_subject: Bool,
) {
  frame = "{if is_in_subject { "" } else { header.text }}STORIES{footer.text}"
  var ledger = Ledger.new(), sent = List<(Bulletin, Bool)>()
  for day, word in ["ice", "elk"] {
    story = if is_in_subject { "{word}." } else { "## {word}|{word} came." }
    _ = take_in(edit ledger, [
      sample_issue(1 + day, frame.replace("STORIES", story), subject: word),
    ])
  }

  for at, (choice, is_alert) in drawn {
    // A headline keeps one spelling, since a change in just its punctuation counts as a new number.
    bulletin = bulletins.filter(
      other => other.road == bulletins[choice].road and other.state == bulletins[choice].state
    )[0]
    text = "{bulletin.road.name}{bulletin.state.name}{bulletin.spelling.name} today."
    story = if is_in_subject { text + "" } else { "## {bulletin.headline()}|{text}" }
    stories = if is_alert {
      story
    } else {
      "{story}|## On {"n".repeat(at + 1)}|{"w".repeat(at + 1)}."
    }

    subject = if is_in_subject { bulletin.headline() } else { "News" }
    issue = sample_issue(10 + at, frame.replace("STORIES", stories), subject: subject)
    taken = texts_added(edit ledger, [issue])

    is_news = sent
        .find_last_where(((earlier, _)) => earlier == bulletin)
        .map(last => sent[last + 1..].any(((other, was_alert)) => {
          was_alert and is_alert and (other.road == bulletin.road or other.state == bulletin.state)
        }))
      else true

    expect taken.any(held => held.contains(text)) == is_news
    sent.push((bulletin, is_alert))
  }
}

test "an alert changes back, though its last copy turned up after the one in between" {
  (closed, open) = ("## Dempster closed|it snows.", "## Dempster open|drive on.")
  var ledger = Ledger.new()
  _ = take_in(edit ledger, [sample_issue(10, each(closed, notice)), sample_issue(12, open)])
  _ = take_in(edit ledger, [sample_issue(11, closed)])
  expect take_in(edit ledger, [sample_issue(13, closed)]).stories == 1
  expect take_in(edit ledger, [sample_issue(14, closed)]).stories == 0
}

test "an alert that changes back is a repeat if another sender's copy has just been taken" {
  (closed, open) = ("## Dempster closed|it snows.", "## Dempster open|drive on.")
  issues = [(10, closed), (12, open), (14, closed)].flat_map(((day, text)) => [
    sample_issue(day, text),
    sample_issue(day + 1, text, "Post"),
  ])

  expect texts_held_after(issues).map(text => text.contains("open")) == [false, true, false]
}
