import ./intake { taken_last, texts_held_after }
import ./layouts { running_on }
import ./samples { daily, letter, sample_issue }

test "a road that closes again is news, though it was under the masthead while it was open" {
  (closed, open) = ("## Fox|fox.|## Dempster|closed.", "## Dempster|open.|## Owl|owl.")
  issues = [
    sample_issue(10, "# Times|{closed}"),
    sample_issue(11, "# Times|{open}"),
    sample_issue(12, "# Times|{closed}"),
  ]

  expect texts_held_after(issues).last() == "Dempster\nclosed."
}

test "a road that closes again is news, though its name looked like part of the header" {
  (closed, open) = ("the Dempster:|closed.", "the Dempster:|open.")
  second = each("{closed}|---|owl.", "owl.|---|{closed}")
  weeks = ["fox.|---|{closed}", second, "{open}|---|cat.", "dog.|---|{closed}"]
  frame = "{each("# Times", "hello.")}|STORIES|---|box 12."
  expect taken_last(daily(frame, weeks)).last() == "the Dempster:\n\nclosed."
}

test "another story under the same byline doesn't make an old one news" {
  (ferry, dogs) = ("## Ferry|### By Jo|it froze.", "## Dogs|### By Jo|they ran.")
  weeks = [ferry, dogs, ferry].map(story => "## Hello|hello.|{story}")
  expect taken_last(daily(running_on, weeks)) == []
}

test "a greeting doesn't make a story news when it comes back after an unrelated one" {
  frame = each("hello.|STORY", "dear reader,|STORY", "dear reader,|STORY|---|NEWS.")
  weeks = [(1, "ice"), (2, "elk"), (10, "water"), (11, "sale"), (12, "water")]
  issues = weeks.map(((day, word)) => {
    letter(
      day,
      word,
      frame.replace("STORY", "the {word} is here.").replace("NEWS", "n".repeat(day)),
    )
  })

  expect texts_held_after(issues).count(text => text.contains("water")) == 1
}

test "a top story that changes back below its road's name is news" {
  name = each("the Dempster:", "about the Dempster.", "# Dempster|from the depot.")
  weeks: List<Text> = [
    "closed.|---|fox.", "icy.|---|owl.", "closed.|---|cat.", "open.|---|bat.", "closed.|---|dog.",
  ]
  expect taken_last(daily("{name}|STORIES", weeks)) is [road, _] and road.contains("Dempster")
}
