import ./intake { take_in, texts_held_after }
import ./samples { january, sample_issue }

fn weekly(day: Int, snow: Int) -> Issue {
  sample_issue(day, "# Times|## Roads|snow {snow} cm.|---|box 12.")
}

test "past issues teach the boilerplate, in whatever order the mailbox has them" {
  expect texts_held_after([weekly(10, 15), weekly(2, 12), weekly(9, 12)]) == ["Roads\nsnow 15 cm."]
}

test "a report that changed before the reader left is still sent once" {
  issues = [weekly(1, 12), weekly(2, 15), weekly(3, 15), weekly(10, 15), weekly(11, 15)]
  expect texts_held_after(issues) == ["Roads\nsnow 15 cm."]
}

test "an old issue that turns up late doesn't hide a change" {
  var ledger = Ledger.new()
  _ = take_in(edit ledger, [weekly(1, 9), weekly(2, 9), weekly(10, 12), weekly(11, 15)])
  expect take_in(edit ledger, [weekly(3, 12)]) == Intake {}
  expect take_in(edit ledger, [weekly(12, 12)]).stories == 1
}

test "one sender's footer is another's story" {
  issues = [weekly(1, 9), weekly(2, 9), sample_issue(10, "box 12.", "Post")]
  expect texts_held_after(issues) == ["News\nbox 12."]
}

test "an issue is only read once" {
  var ledger = Ledger.new()
  expect take_in(edit ledger, [weekly(10, 1), weekly(10, 1)]) == Intake { issues: 1, stories: 2 }
  expect take_in(edit ledger, [weekly(10, 1)]) == Intake {}
}

test "an issue with no date is today's, and one with no text is reported" {
  var ledger = Ledger.new()
  issues = [Issue { ..sample_issue(1, "hello."), posted: none }, sample_issue(12, "---")]
  expect take_in(edit ledger, issues).without_text == ["Times: News"]
  expect ledger.held.values().map(story => story.day) == [january(20)]
}

test "a listed story waits for a request, and one that wasn't listed doesn't" {
  var ledger = Ledger.new()
  _ = take_in(edit ledger, [sample_issue(10, "## A|a.|## B|b.|## C|c.")])
  ledger.record(Digest { message: "", sent: [1], listed: [2] })
  expect ledger.candidates().map(story => story.number) == [3]
  expect ledger.request(each(1, 4)) fails NotHeld { .. }

  ledger.request(2)
  ledger.record(Digest { message: "", sent: [], listed: [2, 3] })
  expect ledger.candidates().map(story => story.number) == [2]
}

// This has read four issues of the Times. The last two had the water notice as their top story.
const first_format: [u8] = embed "../testdata/first_format.ledger"

test "a ledger in the first format opens, and knows a story that has moved" {
  var ledger = bytes.try_decode<Ledger>(first_format) else panic("it has to open")
  (water, dog) = ("## Water notice|Boil your water until we say.", "## On dog|The dog came.")
  stories = each("{dog}|{water}", "{dog}|{water}|## On cat|The cat came.")
  intake =
    take_in(edit ledger, [sample_issue(10, "# Times|{stories}|Box 12.", "news@times.example")])
  expect intake.repeats == 1 and ledger.digest_count == 1
  expect not ledger.held.any((_, story) => story.text.contains("Boil"))
}

// This has sent the Times's closure, learned the Post's report, and holds the Star's of the 12th.
const before_alerts: [u8] = embed "../testdata/before_alerts.ledger"

test "a ledger from before alerts opens, and learns about alerts, reports and late issues" {
  var ledger = bytes.try_decode<Ledger>(before_alerts) else panic("it has to open")
  _ = take_in(edit ledger, [
    sample_issue(11, "## Curling|they swept.", "news@star.example"),
    sample_issue(12, "## Dempster open|drive on.", "news@times.example"),
    sample_issue(13, "## Dempster closed|it snows.", "news@times.example"),
    sample_issue(14, "## Roads|4 cm.|the Canol is shut.", "news@post.example"),
    sample_issue(15, "## Roads|closed.|the Canol is shut.", "news@post.example"),
  ])

  expect ledger.held.values().map(story => (story.title.text, story.is_late)) == [
    ("Hockey", false),
    ("Curling", true),
    ("Dempster open", false),
    ("Dempster closed", false),
    ("Roads", false),
    ("Roads", false),
  ]

  expect ledger.held.values().last()?.text == "Roads\nclosed.\n\nthe Canol is shut."
}
