// Recognizes a story that the reader already has, or that's already held.
import bytes { Bytes }
import ./habits { Marked, MarkedSection }
import ./moves { Trace }
import ./sections
import ./wording { Fingerprint, fingerprint }

// With no headline, this many words say what a story is about, as in "Dempster Highway: open".
const topic_words = 2

data SenderRecord {
  last_issue: Size? = none,
  by_topic: Map<Fingerprint, List<Fingerprint>> = Map(),  // What it last said on each topic.

  // Stories came from these sections, but were told with other text, as when a footer was taken
  // off.
  sections: Set<Fingerprint> = Set(),
}

pub type Told {
  issue_by_story: Map<Fingerprint, Size> = Map(),  // The last issue that each was taken from.
  senders: Map<Text, SenderRecord> = Map(),
}

pub Told is Bytes

pub fn Told.new() -> Told { Told {} }

fn topic_of(story: [Marked]) -> Fingerprint {
  blocks = story.map(marked => marked.block)
  headlines = sections.headlines(blocks)
  if not headlines.is_empty() { return fingerprint(wording.of(headlines.join(" "))) }
  fingerprint(wording.of(sections.text(blocks)).words().list().first_items(topic_words).join(" "))
}

// A line such as "3 min read", which many stories in an issue have, says nothing about this one.
fn has_new_numbers(story: [Marked]) -> Bool {
  story.any(marked => marked.history is :changed and marked.is_only_one)
}

// A report that has changed back, as when a road closes a second time, is news although its text is
// old. It's only a repeat if it has been taken from some issue since the sender's last one.
fn is_repeat(told_in: Size?, is_update: Bool, senders_last_issue: Size?) -> Bool {
  // A story that was never told isn't a repeat, and one that was is, unless it's an update.
  claim if told_in is none { not result }
  claim if told_in is not none and not is_update { result }

  // An update isn't dropped because of what this sender said before.
  claim if is_update
      and told_in is some(told)
      and senders_last_issue is some(last)
      and told <= last {
    not result
  }

  told = told_in else return false
  not (is_update and senders_last_issue is some(last) and told <= last)
}

// A story has only moved if it has been told, and is in the sender's last issue in some form, or
// else is what the sender last `said` on its topic.
fn has_only_moved(
  trace: Trace,
  said: [Fingerprint],
  told: Map<Fingerprint, Size>,
  told_sections: Set<Fingerprint>,
) -> Bool {
  was_told = trace.forms.any(form => told.has(form) or told_sections.has(form))
  was_told and (trace.is_carried_over or said.any(form => trace.forms.has(form)))
}

// Returns the stories that aren't repeats, and remembers them. `issue` rises with each call.
pub fn Told.keep_new(
  edit self,
  sender: Str,
  issue: Size,
  stories: [MarkedSection],
) -> List<MarkedSection> {
  edit record = @senders.get_or_insert(sender, SenderRecord {})
  var kept = List<MarkedSection>(), by_topic = Map<Fingerprint, List<Fingerprint>>()
  for story in stories {
    key = fingerprint(wording.of(sections.text(story.blocks.map(marked => marked.block))))
    topic = topic_of(story.blocks)
    said: [Fingerprint] = record.by_topic.get(topic) else []
    is_update = has_new_numbers(story.blocks) or not (said.is_empty() or said.has(key))
    if not has_only_moved(story.trace, said, @issue_by_story, record.sections)
        and not is_repeat(@issue_by_story.get(key), is_update, record.last_issue) {
      @issue_by_story[key] = issue
      kept.push(story)
    }

    whole = story.trace.whole
    by_topic.get_or_insert(topic, []).push(key)
    if whole != key { by_topic.get_or_insert(topic, []).push(whole) }
    if not @issue_by_story.has(whole) { record.sections.add(whole) }
  }

  for topic, said in by_topic { record.by_topic[topic] = said }
  record.last_issue = issue
  kept
}
