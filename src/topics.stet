// Says what a story is about, so that it can be compared with its sender's last word on that.
import ./habits { Tracked }
import ./moves
import ./wording { Fingerprint, fingerprint }

// With no headline, this many words say what a story is about, as in "Dempster Highway: open".
const topic_words = 2

// Returns the words that say what a story is about, and the whole of the blocks that they're from.
fn lead_of(story: [Tracked]) -> (Text, Text) {
  text_start = story.find_where(tracked => tracked.block.kind is :paragraph) else story.size
  if text_start > 0 {
    headlines = wording.of(story[..text_start].map(tracked => tracked.block.text).join(" "))
    return (headlines, headlines)
  }

  var words = List<Text>()
  for tracked in story {
    if words.size >= topic_words { break }
    for word in wording.of(tracked.block.text).words() { words.push(word) }
  }

  (words.first_items(topic_words).join(" "), words.join(" "))
}

pub fn topic_of(story: [Tracked]) -> Fingerprint { fingerprint(lead_of(story).0) }

// A topic such as "15 cm" changes with its report, so that's also known without its numbers. A
// report's headline is the same even if it gains or loses one.
fn lead_topics(story: [Tracked]) -> List<Fingerprint> {
  (topic, lead) = lead_of(story)
  var found: List<Fingerprint> = [fingerprint(topic)]
  if wording.shape(topic).has('#') { found.push(fingerprint(wording.shape(lead))) }
  if story.any(tracked => tracked.heads_report) {
    found.push(fingerprint(wording.letters_of(lead)))
  }

  found
}

// A story has other topics where it doesn't have the header, the masthead, or the first `above` of
// its headings.
pub fn topics_of(story: [Tracked], above: Int) -> List<Fingerprint> {
  header_end = story.find_where(tracked => not tracked.is_in_header) else 0
  Set.of([0, header_end, min(above, 1), above])
    .keys()
    .flat_map(start => lead_topics(story[start..]))
}

// A story's usual first lines can look like part of the header, so it may really start at any
// paragraph there.
pub fn in_header(section: [Tracked]) -> List<Fingerprint> {
  var topics = List<Fingerprint>()
  for start, tracked in section {
    if not (tracked.is_in_header or tracked.history is :standing) { break }
    if tracked.block.kind is :paragraph { topics.extend(lead_topics(section[start..])) }
  }

  topics
}

// Returns the topics that a section has if it comes first in its department, and keeps that name.
// `department` has the last headings that were above a headline, earlier in the issue.
pub fn in_department(section: [Tracked], department: [Tracked]) -> List<Fingerprint> {
  own = moves.above_headline(section)
  above = if own.is_empty() { department } else { own }
  headline = section.get(own.size) else return []
  if above.is_empty() or headline.block.kind is :paragraph { return [] }
  topics_of(above + [headline], above.size)
}
