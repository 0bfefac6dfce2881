// Recognizes a story that the reader already has, or that's already held.
import bytes { Bytes }
import ./habits { Marked, MarkedSection }
import ./moves
import ./sections
import ./topics { topic_of, topics_of }
import ./wording { Fingerprint, fingerprint }

data SenderRecord {
  last_issue: Size? = none,
  by_topic: Map<Fingerprint, List<Fingerprint>> = Map(),  // What it last said on each topic.

  // Each of these had a story that was told in another form, such as without the footer.
  sections: Set<Fingerprint> = Set(),
}

pub type Told {
  issue_by_story: Map<Fingerprint, Size> = Map(),  // The last issue that each was taken from.
  senders: Map<Text, SenderRecord> = Map(),
}

pub Told is Bytes

pub fn Told.new() -> Told { Told {} }

// Returns how many of a story's headings are the newsletter's own. If they don't recur, they may
// be its real headline, above a byline that other stories share.
fn regular_headings(story: [Marked]) -> Int {
  above = moves.above_headline(story)
  if above.all(marked => marked.history is :standing) { above.size } else { 0 }
}

// A line such as "3 min read", which many stories in an issue have, says nothing about this one.
fn has_new_numbers(story: [Marked]) -> Bool {
  story.any(marked => marked.history is :changed and marked.is_only_one)
}

// A report that has changed back, as when a road closes a second time, is news although its text is
// old. It's only a repeat if it has been taken from some issue since the sender's last one.
fn is_repeat(told_in: Size?, is_update: Bool, senders_last_issue: Size?) -> Bool {
  // A story that was never told isn't a repeat, and one that was is, unless it's an update.
  claim if told_in is none { not result }
  claim if told_in is not none and not is_update { result }

  // An update isn't dropped because of what this sender said before.
  claim if is_update
      and told_in is some(told)
      and senders_last_issue is some(last)
      and told <= last {
    not result
  }

  told = told_in else return false
  not (is_update and senders_last_issue is some(last) and told <= last)
}

// How a story compares with what its sender last said.
type LastWord = nothing | same | different

// Two roads may both say "Closed". So another topic than a story's own only shows that it's the
// same if that has its whole section.
fn SenderRecord.last_word(self, story: MarkedSection, key: Fingerprint) -> LastWord {
  var is_same = @by_topic.has(topic_of(story.blocks))
  for topic in topics_of(story.blocks, regular_headings(story.blocks)) {
    said = @by_topic.get(topic) else continue
    if not said.any(form => form == key or story.trace.forms.has(form)) { return :different }
    if said.has(story.trace.whole) { is_same = true }
  }

  if is_same { :same } else { :nothing }
}

// Returns the form in which a story that has moved was told, if it was alone on its topic. The
// topic has to keep that, since a form with the footer is no use once the footer has changed.
fn told_form(
  story: MarkedSection,
  said: [Fingerprint],
  told: Map<Fingerprint, Size>,
) -> Fingerprint? {
  [form] = said.filter(form => told.has(form)) else return none
  if said.any(other => story.trace.forms.has(other)) { form } else { none }
}

// Returns the stories that aren't repeats, and remembers them. `issue` rises with each call.
pub fn Told.keep_new(
  edit self,
  sender: Str,
  issue: Size,
  stories: [MarkedSection],
) -> List<MarkedSection> {
  edit record = @senders.get_or_insert(sender, SenderRecord {})
  var kept = List<MarkedSection>(), by_topic = Map<Fingerprint, List<Fingerprint>>()
  for story in stories {
    key = fingerprint(wording.of(sections.text(story.blocks.map(marked => marked.block))))
    last_word = record.last_word(story, key)
    has_only_moved = (story.trace.is_carried_over or last_word is :same)
      and story.trace.forms.any(form => @issue_by_story.has(form) or record.sections.has(form))
    is_update = has_new_numbers(story.blocks) or last_word is :different
    if not (has_only_moved or is_repeat(@issue_by_story.get(key), is_update, record.last_issue)) {
      @issue_by_story[key] = issue
      kept.push(story)
    }

    whole = story.trace.whole
    if not @issue_by_story.has(whole) { record.sections.add(whole) }
    own_topics = topics_of(story.blocks, moves.above_headline(story.blocks).size)
    for topic in Set.of(own_topics + story.trace.header_topics) {
      edit said = by_topic.get_or_insert(topic, [])
      said.push(key)
      if whole != key { said.push(whole) }
      if has_only_moved and record.by_topic.get(topic) is some(before) {
        if told_form(story, before, @issue_by_story) is some(form) { said.push_unique(form) }
      }
    }
  }

  for topic, said in by_topic { record.by_topic[topic] = said }
  record.last_issue = issue
  kept
}
