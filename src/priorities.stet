// Puts stories in the order that the reader wants them.
import unicode
import ./story { Story, has_distinct_numbers }

const sender_prefix = "from:"

// A priority is a word or a phrase, or "from:" and the start of a sender's name or address.
pub type Priority = Text
  where searchable(it.trim_prefix(sender_prefix)) != "", "needs a letter or a digit"

// Puts a space before each word, so that "road" is found in "Roads:" and not in "abroad".
fn searchable(text: Str) -> Text {
  var words = "", is_in_word = false
  for char in unicode.fold_full(text).chars {
    is_word_char = unicode.is_letter(char) or unicode.is_digit(char)
    if is_word_char and not is_in_word { words.push(' ') }
    if is_word_char { words.push_char(char) }
    is_in_word = is_word_char
  }

  words
}

// Returns the position of the first priority that a story matches, or their count if there's none.
// The second number is lower if the match is in the title.
fn best_match(story: Story, priorities: [Priority]) -> (Int, Int) {
  title = searchable(story.title)
  text = searchable(story.text)
  origins = [searchable(story.sender), searchable(story.source), searchable(story.address)]
  for at, priority in priorities {
    if priority.strip_prefix(sender_prefix) is some(name) {
      if origins.any(origin => origin.contains(searchable(name))) { return (at, 0) }
    } else if text.contains(searchable(priority)) {
      return (at, if title.contains(searchable(priority)) { 0 } else { 1 })
    }
  }

  (priorities.size, 0)
}

// Requested stories come first. Among stories of equal priority, those of the newest issue do.
pub fn rank(stories: [Story], priorities: [Priority]) -> List<Story> {
  claim is_permutation(result, stories)
  claim if has_distinct_numbers(stories) { has_distinct_numbers(result) }
  claim every later, story in result {
    if story.status is :requested {
      every earlier in result[..later] { earlier.status is :requested }
    }
  }

  var keyed = stories.map(story => {
    ((story.status is not :requested, best_match(story, priorities), -story.issue), story)
  })

  keyed.sort_by(((key, _)) => key)
  keyed.map(((_, story)) => story)
}
