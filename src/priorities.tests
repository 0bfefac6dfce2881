import ./samples { sample_story }

fn stories_of(texts: [Str]) -> List<Story> {
  List.filled_by(texts.size, at => sample_story(at + 1, texts[at]))
}

fn order(stories: [Story], priorities: [Priority]) -> List<Int> {
  rank(stories, priorities).map(story => story.number)
}

test "earlier priorities come first, and stories that match none come last" {
  stories = stories_of(["Hockey", "Weather, and roads", "The weather", "Dogs"])
  expect order(stories, ["road", "weather"]) == [2, 3, 1, 4]
  expect order(stories, []) == [1, 2, 3, 4]
}

test "a priority matches the start of a word, in any case and across lines" {
  expect order(stories_of(["police", "abroad", "ICE-\nROADS"]), [each("ice", "road", "Ice road")])
    == [3, 1, 2]
  expect order(stories_of(["cafe", "CAFÉ"]), ["café"]) == [2, 1]
}

test "a priority may name a sender" {
  var stories = stories_of(["mushers", "other"])
  stories[1].sender = "list@mushers.example"
  stories[1].source = "Dog Club"
  expect order(stories, [each("from:mushers", "from: dog club", "from:list@mushers.example")])
    == [2, 1]
}

test "a match in the title beats one in the text, and then a newer issue does" {
  var stories = stories_of(["a road", "a road", "Roads"])
  stories[1].issue = 1
  stories[2].title.text = "Roads"
  expect order(stories, ["road"]) == [3, 2, 1]
}

test "a request beats every priority" {
  var stories = stories_of(["roads", "hockey"])
  stories[1].status = :requested
  expect order(stories, ["road"]) == [2, 1]
}

test "a priority with no word in it is refused" {
  expect Priority.of(each("", " - ", "from:")) is none
}
