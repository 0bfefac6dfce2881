// Puts stories in the order that the reader wants them.
import ./story { Story, has_distinct_numbers }
import ./wording { searchable }

const sender_prefix = "from:"

// A priority is a word or a phrase, or "from:" and the start of a sender's name or address.
pub type Priority = Text
  where searchable(it.trim_prefix(sender_prefix)) != "", "needs a letter or a digit"

// Returns the position of the first priority that a story matches, or their count if there's none.
// The second number is lower if the match is in the title.
fn best_match(story: Story, priorities: [Priority]) -> (Int, Int) {
  title = searchable(story.title.text)
  text = searchable(story.text)
  origins = [searchable(story.sender), searchable(story.source), searchable(story.address)]
  for at, priority in priorities {
    if priority.strip_prefix(sender_prefix) is some(name) {
      if origins.any(origin => origin.contains(searchable(name))) { return (at, 0) }
    } else if title.contains(searchable(priority)) {
      return (at, 0)
    } else if text.contains(searchable(priority)) {
      return (at, 1)
    }
  }

  (priorities.size, 0)
}

// Requested stories come first. Among stories of equal priority, those of the newest issue do.
pub fn rank(stories: [Story], priorities: [Priority]) -> List<Story> {
  claim is_permutation(result, stories)
  claim if has_distinct_numbers(stories) { has_distinct_numbers(result) }
  claim every later, story in result {
    if story.status is :requested {
      every earlier in result[..later] { earlier.status is :requested }
    }
  }

  var keyed = stories.map(story => {
    ((story.status is not :requested, best_match(story, priorities), -story.issue), story)
  })

  keyed.sort_by(((key, _)) => key)
  keyed.map(((_, story)) => story)
}
