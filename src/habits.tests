import ./samples { blocks_of }

// Returns the history of each block in the last of these issues.
fn last_histories(issues: [Str]) -> List<History> {
  var habits = Habits.new(), tracked = List<TrackedSection>()
  for issue in issues { tracked = habits.read(sections.divide(blocks_of(issue))) }
  tracked.flat_map(section => section.blocks.map(block => block.history))
}

test "a block is standing once two issues have had it" {
  expect last_histories(["box 12."]) == [:new]
  expect last_histories(["box 12.", "box 12."]) == [:familiar]
  expect last_histories(["box 12.", "BOX\n12.", "news.|box 12."]) == [:new, :standing]
}

test "a block that the last issue didn't have isn't standing" {
  expect last_histories(["open.", "open.", "closed.", "open."]) == [:familiar]
}

test "a tracking code in a link isn't a change" {
  issues = [
    "stop: https://t.example/u/1",
    "stop: https://t.example/u/2",
    "stop: https://t.example/3",
  ]
  expect last_histories(issues) == [:standing]
}

test "a change of numbers is noticed, even if it's a sign or a change back" {
  expect last_histories(["low 12.", "low 12.", each("low 15.", "low -12.", "low 1.2.")])
    == [:changed]
  expect last_histories(["low 12.", "low 12.", "low 15.", "low 12."]) == [:changed]
  expect last_histories(["low 12.", "low 15.", "low 15.", "low 15.", "low 15."]) == [:variable]
}

test "two readings that swap places have changed" {
  expect last_histories(["-30|-25", "-30|-25", "-25|-30"]) == [:changed, :changed]
}

test "a line may appear any number of times" {
  expect last_histories(["more.", "more.|more.", "more."]) == [:standing]
}

// An issue has a reading of 0, 1 or 2 cm, or none.
type Depth = Int where 0 <= it <= 2

test "a reading is standing just when a plain model says so" (earlier: List<Depth?>, last: Depth) {
  texts = earlier.map(depth => if depth is some(cm) { "snow {cm} cm." } else { "no report." })
  readings = earlier.filter_map(depth => depth)
  is_standing =
    readings.size >= 2 and readings.all(cm => cm == last) and earlier[earlier.size - 1] is not none

  all_texts = texts + ["snow {last} cm."]
  expect (last_histories(all_texts.map(text => text[..])) == [:standing]) == is_standing
}

// Returns a reading in one of the ways that a number is written.
fn written(number: Int, decimals: u8?) -> Text {
  if decimals is some(places) { "{number}.{places}" } else { "{number}" }
}

test "a change of numbers is noticed, whatever text is around them" (
  before: Text,
  after: Text,
  one: (Int, u8?),
  other: (Int, u8?),
) {
  var habits = Habits.new(), tracked = List<TrackedSection>()
  for (number, decimals) in [one, one, other] {
    text = "{before} {written(number, decimals)}{after}"
    tracked = habits.read([[Block { kind: :paragraph, text }]])
  }

  expect tracked[0].blocks[0].history == if one == other { :standing } else { :changed }
}

// These are ways to write a link that show where it ends.
table Link | text: Str {
  spaced   | "URL "
  angled   | "<URL>"
  in_aside | "(URL):"
  squared  | "[URL]"
  quoted   | "“URL”"
  markdown | "[URL](URL)"
  in_cell  | "|URL|"
  dashed   | "URL—"
}

table LinkPath | text: Str {
  bare         | ""
  tracked      | "/c/CODE"
  with_query   | "?u=CODE&e=a--CODE"
}

test "numbers after a link always count, and its tracking code never does" (
  links: List<(Link, LinkPath)>,
  one: Int,
  other: Int,
) {
  var habits = Habits.new(), tracked = List<TrackedSection>()
  written_links =
    links.map(((link, path)) => link.text.replace("URL", "https://t.example{path.text}"))
  for code, number in [one, one, other] {
    text = "{written_links.join("").replace("CODE", "{code}")}{number}cm."
    tracked = habits.read([blocks.from_plain_text(text)])
  }

  expect tracked[0].blocks[0].history == if one == other { :standing } else { :changed }
}
