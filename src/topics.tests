import ./intake { taken_last, texts_held_after }
import ./layouts { Count, Footer, Header, running_on }
import ./samples { daily, letter, sample_issue }

test "a road that closes again is news, though it was under the masthead while it was open" {
  (closed, open) = ("## Fox|fox.|## Dempster|closed.", "## Dempster|open.|## Owl|owl.")
  issues = [
    sample_issue(10, "# Times|{closed}"),
    sample_issue(11, "# Times|{open}"),
    sample_issue(12, "# Times|{closed}"),
  ]

  expect texts_held_after(issues).last() == "Dempster\nclosed."
}

test "a road that closes again is news, though its name looked like part of the header" {
  (closed, open) = ("the Dempster:|closed.", "the Dempster:|open.")
  second = each("{closed}|---|owl.", "owl.|---|{closed}")
  weeks = ["fox.|---|{closed}", second, "{open}|---|cat.", "dog.|---|{closed}"]
  frame = "{each("# Times", "hello.")}|STORIES|---|box 12."
  expect taken_last(daily(frame, weeks)).last() == "the Dempster:\n\nclosed."
}

test "another story under the same byline doesn't make an old one news" {
  (ferry, dogs) = ("## Ferry|### By Jo|it froze.", "## Dogs|### By Jo|they ran.")
  weeks = [ferry, dogs, ferry].map(story => "## Hello|hello.|{story}")
  expect taken_last(daily(running_on, weeks)) == []
}

test "a greeting doesn't make a story news when it comes back after an unrelated one" {
  frame = each("hello.|STORY", "dear reader,|STORY", "dear reader,|STORY|---|NEWS.")
  weeks = [(1, "ice"), (2, "elk"), (10, "water"), (11, "sale"), (12, "water")]
  issues = weeks.map(((day, word)) => {
    letter(
      day,
      word,
      frame.replace("STORY", "the {word} is here.").replace("NEWS", "n".repeat(day)),
    )
  })

  expect texts_held_after(issues).count(text => text.contains("water")) == 1
}

test "a top story that changes back below its road's name is news" {
  name = each("the Dempster:", "about the Dempster.", "# Dempster|from the depot.")
  weeks: List<Text> = [
    "closed.|---|fox.", "icy.|---|owl.", "closed.|---|cat.", "open.|---|bat.", "closed.|---|dog.",
  ]
  expect taken_last(daily("{name}|STORIES", weeks)) is [road, _] and road.contains("Dempster")
}

// A road closes and opens in these words. `is_known` says whether they show that it's one road
// wherever they are, and `in_alerts` whether they do in alerts, which here all have one subject.
table Wording    | closure: Str               | opening: Str            | is_known: Bool | in_alerts: Bool {
  same_headline  | "## Mayo|closed."          | "## Mayo|open."         | true           | true
  shared_word    | "## Mayo closed|snow."     | "## Mayo open|sun."     | false          | true
  other_headline | "## Mayo closed|snow."     | "## Reopened|sun."      | false          | false
  two_headings   | "## Mayo|### closed|snow." | "## Mayo|### open|sun." | false          | false
  other_numbers  | "## Mayo closed|15 cm."    | "## Reopened|2 cm."     | true           | true
  same_words     | "the road is closed."      | "the road is open."     | true           | true
  other_words    | "the road is closed."      | "crews cleared it."     | false          | true
}

type Place = alone | above_other_news | below_other_news

fn Place.stories(self, story: Str, news: Str) -> Text {
  match self {
    :alone => copy story
    :above_other_news => "{story}|## {news}|{news} came."
    :below_other_news => "## {news}|{news} came.|---|{story}"
  }
}

// This is the rule in README.md's "Stories that change back".
test "a second closure is taken just when the program can tell that the road opened" (
  words: Wording,
  places: [Place; 3],
  header: Header,
  footer: Footer,
  past_issues: Count,
  is_one_sender: Bool,
) {
  days = ["## Ice|ice.", "## Elk|elk."][..past_issues].map(story => copy story) + [
    places[0].stories(words.closure, "Fox"),
    places[1].stories(words.opening, "Owl"),
    places[2].stories(words.closure, "Cat"),
  ]

  issues = List.filled_by(days.size, at => {
    day = 10 - past_issues + at
    sender = if day == 11 and not is_one_sender { "Post" } else { "Times" }
    sample_issue(day, header.text + days[at] + footer.text, sender)
  })

  are_alerts = places[1] is :alone and places[2] is :alone
  can_tell = is_one_sender and if are_alerts { words.in_alerts } else { words.is_known }

  // README.md also lets these be sent twice if a header runs into them.
  may_repeat = header is not :bare and words is :two_headings | :same_words | :other_words

  is_taken = taken_last(issues).any(text => text.contains("closed"))
  if can_tell or not may_repeat { expect is_taken == can_tell }
}

test "a second closure is dropped if the opening's issue still had the first" {
  (closed, open) = ("## Dempster|closed.", "## Dempster|open.")
  expect taken_last(daily("STORIES", [closed, "{open}|{closed}", closed])) == []
}

test "a second closure is dropped if a footer that keeps changing passes for another story" {
  (closed, open) = ("## Dempster closed|it snows.", "## Dempster open|drive on.")
  days: List<Text> = ["{closed}|---|day 1.", "{open}|---|day 2.", "{closed}|---|day 3."]
  expect taken_last(daily("STORIES", days)) == ["day 3."]
}

test "numbers don't show that a story has changed back if another block is like theirs" {
  (closed, open) = ("## Dempster closed|15 cm.", "## Dempster open|2 cm.")
  expect taken_last(daily("STORIES|## Klondike|4 cm.", [closed, open, closed])) == []
}

test "a second closure is dropped if another sender's copy has just been taken" {
  (closed, open) = ("## Dempster|closed.", "## Dempster|open.")
  issues = [
    sample_issue(10, closed),
    sample_issue(11, "## Dempster|icy.", "Post"),
    sample_issue(12, open),
    sample_issue(13, closed, "Post"),
    sample_issue(14, "## Dempster|open again.", "Post"),
    sample_issue(15, closed),
  ]

  expect texts_held_after(issues).last_items(2) == ["Dempster\nclosed.", "Dempster\nopen again."]
}
