// Reads sample issues into a ledger, for the tests of several modules.
import ./ledger { Intake, Ledger }
import ./newsletters { Issue }
import ./samples { january }
import ./wording { Entry }

// The reader leaves on January 10, and today is the 20th, unless a test gives other days.
pub fn take_in(
  edit ledger: Ledger,
  issues: [Issue],
  omit: [Entry] = [],
  since: Int = 10,
  today: Int = 20,
) -> Intake {
  ledger.take_in(issues, january(since), january(today).start_of_day(), omit)
}

// Returns the texts of the stories that these issues add to a ledger.
pub fn texts_added(edit ledger: Ledger, issues: [Issue], omit: [Entry] = []) -> List<Text> {
  earlier = ledger.held.size
  _ = take_in(edit ledger, issues, omit)
  ledger.held.values()[earlier..].map(story => story.text)
}

pub fn texts_held_after(issues: [Issue], omit: [Entry] = []) -> List<Text> {
  var ledger = Ledger.new()
  texts_added(edit ledger, issues, omit)
}

// Returns the texts that are taken from the last of these issues.
pub fn taken_last(issues: [Issue]) -> List<Text> {
  var ledger = Ledger.new(), taken = List<Text>()
  for issue in issues { taken = texts_added(edit ledger, [issue]) }
  taken
}
