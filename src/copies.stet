// Says which of the told stories an issue has. One that has moved may have been told in other
// words, such as without the footer, and one that has run for long may have become boilerplate.
import bytes { Bytes }
import ./habits { TrackedSection }
import ./letters
import ./repeats { Told, key_of }
import ./wording { Fingerprint }

pub type Copies {
  key_by_section: Map<Fingerprint, Fingerprint> = Map(),  // Each was told in these other words.
  last_keys: Set<Fingerprint> = Set(),                    // The sender's last issue had these.
}

pub Copies is Bytes

pub fn Copies.new() -> Copies { Copies {} }

fn Copies.told_as(self, form: Fingerprint) -> Fingerprint { @key_by_section.get(form) else form }

// A story that has changed back may have been told in several forms. If the sender's last issue had
// one, that's the copy that stands, and any in this issue's very words is an earlier one.
fn Copies.repeated_by(self, story: TrackedSection, key: Fingerprint, told: Told) -> Fingerprint? {
  forms = [key] + story.trace.forms.map(form => @told_as(form))
  forms
    .filter(form => told.taken_from(form) is not none)
    .max_by(form => (@last_keys.has(form), form == key, told.taken_from(form) else 0))
}

// Learns from an issue whose new stories have just been told, and returns the keys of the earlier
// ones that it repeats. `stories` has both kinds.
pub fn Copies.read(
  edit self,
  number: Size,
  subject: Str,
  issue: [TrackedSection],
  stories: [TrackedSection],
  told: Told,
) -> List<Fingerprint> {
  letter = letters.with_subject(subject, issue).map(story => key_of(story))
  for story in stories {
    own_key = key_of(story)
    if own_key == letter { continue }
    key = told.last_copy(own_key, story.remainder)
    is_new = told.taken_from(key) == number
    original = if is_new { key } else { @repeated_by(story, key, told) else key }
    if original != @told_as(story.trace.whole) { @key_by_section[story.trace.whole] = original }
  }

  var keys = issue.map(section => @told_as(section.trace.whole))
  keys.retain(key => told.taken_from(key) is not none)

  // A letter that was news for its subject is a later copy of all of its sections.
  if letter is some(whole) and told.taken_from(whole) is some(taken) {
    if keys.all(key => told.taken_from(key) is some(part) and part < taken) { keys = [whole] }
  }

  @last_keys = Set.of(keys)
  @last_keys.keys().filter(key => told.taken_from(key) != number)
}
