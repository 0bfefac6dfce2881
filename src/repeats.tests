import ./habits { Habits }
import ./samples { blocks_of }

// Reads issues, each a sender and its text, and returns how many stories each of them adds.
fn new_counts(issues: [(Str, Str)]) -> List<Int> {
  var told = Told.new(), senders = Map<Text, Habits>(), counts = List<Int>()
  for number, (sender, text) in issues {
    tracked = senders.get_or_insert(sender, Habits.new()).read(sections.divide(blocks_of(text)))
    counts.push(told.keep_new(sender, number, tracked).size)
  }

  counts
}

fn from_one_sender(issues: [Str]) -> List<Int> { new_counts(issues.map(text => ("a", text))) }

test "a story is dropped the second time, from any sender and however it's laid out" {
  again = "FERRY STOPS\nIt’s frozen in\nat the landing."
  story = "## Ferry stops|It's frozen in at the landing."
  expect new_counts([("a", story), (each("a", "b"), again)]) == [1, 0]
  expect from_one_sender([story, "other news.", story]) == [1, 1, 0]
  expect from_one_sender(["{story}|{story}"]) == [1]
}

test "the same text under another headline is another story" {
  expect from_one_sender(["## Dempster|closed.", "## Klondike|closed."]) == [1, 1]
}

test "a report is new each time that its numbers change, even back" {
  expect from_one_sender(["snow 12 cm.", "snow 15 cm.", "snow 15 cm.", "snow 12 cm."])
    == [1, 1, 0, 1]
  expect from_one_sender(["## Monday|12 cm.", "## Friday|15 cm.", "## Monday|12 cm."]) == [1, 1, 1]
}

test "a report that starts with its numbers is new when they change back, though a line is like it" {
  (pattern, first_count) = each(
    ("NUM cm at km 72.|5 cm at km 90.", 1),
    ("NUM cm at km 72.|---|5 cm at km 90.", 2),
    ("## Km NUM|closed.|## Km 90|icy.", 2),
    ("lows:|-NUM|-25", 1),
  )

  issues = ["15", "20", "15", "15"].map(number => pattern.replace("NUM", number))
  expect from_one_sender(issues.map(text => text[..])) == [first_count, 1, 1, 0]
}

test "a road that closes again is news" {
  lead = each("## Dempster|", "Dempster Highway: ")
  expect from_one_sender(["{lead}closed.", "{lead}open.", "{lead}closed."]) == [1, 1, 1]
}

test "a report that two senders carry is taken once for each change" {
  counts = new_counts([("a", "12 cm."), ("b", "12 cm."), ("a", "15 cm."), ("b", "15 cm.")])
  expect counts == [1, 0, 1, 0]
}

test "a line that every story has doesn't make an old story new" {
  old_story = "## Ferry|3 min read.|it froze."
  issues = [
    "{old_story}|## Dogs|4 min read.|they ran.",
    "{old_story}|## Elk|9 min read.|they left.",
  ]
  expect from_one_sender(issues.map(text => text[..])) == [2, 1]
}
