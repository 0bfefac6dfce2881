import ./samples { blocks_of }

fn divided(issue: Str) -> List<Text> {
  divide(blocks_of(issue)).map(section => section.map(block => block.text).join("|"))
}

test "a headline or a rule starts a story" {
  expect divided("Hello.|## Ferry|one.|two.|## Roads|three.|---|four.")
    == ["Hello.", "Ferry|one.|two.", "Roads|three.", "four."]
}

test "a story keeps its subheadings" {
  expect divided("# Times|## Ferry|one.|### Fares|two.|Next year|three.|## Roads|four.")
    == ["Times|Ferry|one.|Fares|two.|Next year|three.", "Roads|four."]
}

test "a guessed headline in capitals has subheadings, and a byline doesn't take a headline's" {
  expect divided("FERRY|one.|Next year|two.|ROADS|three.")
    == ["FERRY|one.|Next year|two.", "ROADS|three."]
  expect divided("## Ferry|By Jo|one.|### Fares|two.|## Roads|three.")
    == ["Ferry|By Jo|one.|Fares|two.", "Roads|three."]
}

test "the stories below a masthead or a department's name are separate" {
  expect divided("# Times|hello.|## Local|### Ferry|one.|### Roads|two.")
    == ["Times|hello.", "Local|Ferry|one.", "Roads|two."]
}

test "a rule doesn't part a headline from its story" {
  expect divided("## Ferry|---|one.|---|---") == ["Ferry|one."]
}

test "a headline with nothing below it is a story" {
  expect divided("## Ferry|one.|## Dempster closed") == ["Ferry|one.", "Dempster closed"]
  expect title(blocks_of("## Dempster closed")).text == "Dempster closed"
}

test "an issue with no headlines is one story" { expect divided("one.|two.") == ["one.|two."] }

expect title(blocks_of("# Times|## Local|### Ferry|one.|### Fares|two.")).text == "Local / Ferry"
expect title(blocks_of("It has\nfrozen.|Come soon.")).text == "It has frozen. Come soon."
expect text(blocks_of("## Ferry|one.|two.")) == "Ferry\none.\n\ntwo."

test "every block with text is in exactly one section, in order" (issue: List<Block>) {
  sections = divide(issue)
  expect sections.all(section => not section.is_empty())
  expect sections.flat_map(section => section) == issue.filter(block => block.kind is not :divider)
}
