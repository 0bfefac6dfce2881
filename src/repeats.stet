// Recognizes a story that the reader already has, or that's already held.
import bytes { Bytes }
import ./habits { Tracked, TrackedSection }
import ./moves
import ./sections
import ./topics { topic_of, topics_of }
import ./wording { Fingerprint, fingerprint }

data SenderRecord {
  last_issue: Size? = none,
  by_topic: Map<Fingerprint, List<Fingerprint>> = Map(),  // What it last said on each topic.

  // Each of these had a story that was told in another form, such as without the footer.
  sections: Set<Fingerprint> = Set(),

  last_remainders: Set<Fingerprint> = Set(),  // The stories of its last issue had these.
}

pub type Told {
  issue_by_story: Map<Fingerprint, Size> = Map(),  // The last issue that each was taken from.
  senders: Map<Text, SenderRecord> = Map(),
  story_by_remainder: Map<Fingerprint, Fingerprint> = Map(),  // The last one taken with each.
}

pub Told is Bytes

pub fn Told.new() -> Told { Told {} }

// Returns how many of a story's headings are the newsletter's own. If they don't recur, they may
// be its real headline, above a byline that other stories share.
fn regular_headings(story: [Tracked]) -> Int {
  above = moves.above_headline(story)
  if above.all(tracked => tracked.history is :standing) { above.size } else { 0 }
}

// A line such as "3 min read", which many stories in an issue have, says nothing about this one.
fn has_new_numbers(story: [Tracked]) -> Bool {
  story.any(tracked => tracked.history is :changed and tracked.is_only_one)
}

// With no headline, a report's topic may change with its wording. So its sender may have said
// something else in between, under another topic.
fn may_have_changed_back(story: [Tracked]) -> Bool {
  has_new_numbers(story)
    or (story.any(tracked => tracked.history is :changed) and story[0].block.kind is :paragraph)
}

// A report that has changed back, as when a road closes a second time, is news although its text is
// old. It's only a repeat if it has been taken from some issue since the sender's last one.
fn is_repeat(told_in: Size?, is_update: Bool, senders_last_issue: Size?) -> Bool {
  // A story that was never told isn't a repeat, and one that was is, unless it's an update.
  claim if told_in is none { not result }
  claim if told_in is not none and not is_update { result }

  // An update isn't dropped because of what this sender said before.
  claim if is_update
      and told_in is some(told)
      and senders_last_issue is some(last)
      and told <= last {
    not result
  }

  told = told_in else return false
  not (is_update and senders_last_issue is some(last) and told <= last)
}

// Says whether the reader has all that's left of a story once its named lines are omitted. Unless
// its sender's last issue said the same, it may have changed back unnoticed, so it's an update.
fn repeats_remainder(
  story: TrackedSection,
  record: SenderRecord,
  story_by_remainder: Map<Fingerprint, Fingerprint>,
  told: Map<Fingerprint, Size>,
) -> Bool {
  remainder = story.remainder else return false
  key = story_by_remainder.get(remainder) else return false
  is_repeat(told.get(key), not record.last_remainders.has(remainder), record.last_issue)
}

// How a story compares with what its sender last said.
type LastWord = nothing | same | different

// Two roads may both say "Closed". So another topic than a story's own only shows that it's the
// same if that has its whole section.
fn last_word(
  by_topic: Map<Fingerprint, List<Fingerprint>>,
  story: TrackedSection,
  key: Fingerprint,
) -> LastWord {
  // A sender that has said nothing on a story's topics hasn't said something else.
  claim if result is :different {
    any topic in topics_of(story.body(), regular_headings(story.blocks)) {
      by_topic.get(topic) is some(said) and not said.has(key)
    }
  }

  var is_same = by_topic.has(topic_of(story.body()))
  for topic in topics_of(story.body(), regular_headings(story.blocks)) {
    said = by_topic.get(topic) else continue
    if not said.any(form => form == key or story.trace.forms.has(form)) { return :different }
    if said.has(story.trace.whole) { is_same = true }
  }

  if is_same { :same } else { :nothing }
}

// Says whether a story is as it was the last time, apart from a header or a footer.
fn has_only_moved(
  story: TrackedSection,
  word: LastWord,
  record: SenderRecord,
  told: Map<Fingerprint, Size>,
) -> Bool {
  is_as_last_time =
    story.trace.is_carried_over or (word is :same and not may_have_changed_back(story.blocks))
  is_as_last_time and story.trace.forms.any(form => told.has(form) or record.sections.has(form))
}

// Why a story is kept or dropped. The first one that applies counts.
table Verdict      | is_kept: Bool {
  only_moved       | false
  just_taken       | false  // The same words have been taken since its sender's last issue.
  has_news_reason  | true
  new_numbers      | true
  same_remainder   | false  // Only its omitted lines differ from those of a story that's been told.
  never_told       | true
  new_on_its_topic | true  // It's been told, but its sender has said something else since.
  already_told     | false
}

fn judge(
  story: TrackedSection,
  key: Fingerprint,
  record: SenderRecord,
  story_by_remainder: Map<Fingerprint, Fingerprint>,
  told: Map<Fingerprint, Size>,
) -> Verdict {
  word = last_word(record.by_topic, story, key)
  if has_only_moved(story, word, record, told) { return :only_moved }
  if is_repeat(told.get(key), is_update: true, record.last_issue) { return :just_taken }
  if story.trace.news_reason is not none { return :has_news_reason }
  if has_new_numbers(story.blocks) { return :new_numbers }
  if repeats_remainder(story, record, story_by_remainder, told) { return :same_remainder }
  if not told.has(key) { return :never_told }
  if word is :different { :new_on_its_topic } else { :already_told }
}

// Returns the form in which a story that has moved was told, if it was alone on its topic. The
// topic has to keep that, since a form with the footer is no use once the footer has changed.
fn told_form(
  story: TrackedSection,
  said: [Fingerprint],
  told: Map<Fingerprint, Size>,
) -> Fingerprint? {
  [form] = said.filter(form => told.has(form)) else return none

  // A report may have shared its topic with one like it, whose old numbers mustn't be kept.
  is_in_doubt = story.blocks.any(tracked => tracked.history is :changed)
  if is_in_doubt and not story.trace.forms.has(form) { return none }
  if said.any(other => story.trace.forms.has(other)) { form } else { none }
}

// A story is known by what the reader would be sent.
pub fn key_of(story: TrackedSection) -> Fingerprint {
  fingerprint(wording.of(sections.text(story.blocks.map(tracked => tracked.block))))
}

// Returns the issue that a story's last copy came in.
pub fn Told.taken_from(self, key: Fingerprint) -> Size? { @issue_by_story.get(key) }

// Returns the key of a story's last copy, which may have had other omitted lines.
pub fn Told.last_copy(self, key: Fingerprint, remainder: Fingerprint?) -> Fingerprint {
  left = remainder else return key
  other = @story_by_remainder.get(left) else return key
  if (@taken_from(other) else 0) > (@taken_from(key) else 0) { other } else { key }
}

pub spec fn Told.has(self, key: Fingerprint) -> Bool { @issue_by_story.has(key) }

pub spec fn Told.has_remainder(self, remainder: Fingerprint?) -> Bool {
  remainder is some(left) and @story_by_remainder.has(left)
}

// Says whether a story was told in this form, or had it in one of this sender's issues.
spec fn Told.has_form(self, sender: Str, form: Fingerprint) -> Bool {
  @has(form) or (@senders.get(sender) is some(record) and record.sections.has(form))
}

// Says whether a story has been taken from someone else since this sender's last issue.
pub spec fn Told.has_just_had(self, sender: Str, key: Fingerprint) -> Bool {
  @issue_by_story.get(key) is some(told)
    and not (@senders.get(sender)?.last_issue is some(last) and told <= last)
}

// Says whether a story came before in another form, in an earlier issue or higher up in its own.
pub spec fn Told.had_other_form(
  self,
  sender: Str,
  story: TrackedSection,
  above: [TrackedSection],
) -> Bool {
  any form in story.trace.forms {
    @has_form(sender, form)
      or any earlier in above { form == earlier.trace.whole or form == key_of(earlier) }
  }
}

// This covers an alert or a letter that has a news reason, and a report whose numbers have changed.
// They may only seem to have, if the last issue had the same report and another like it.
pub spec fn has_changed(story: TrackedSection) -> Bool {
  story.trace.news_reason is not none or any tracked in story.blocks {
    tracked.history is :changed
      and tracked.is_only_one
      and not (tracked.had_look_alike and story.trace.is_carried_over)
  }
}

spec fn Told.said_by(self, sender: Str) -> Map<Fingerprint, List<Fingerprint>> {
  @senders.get(sender)?.by_topic else Map()
}

// A story that has been told is only told again if its sender has said something else since.
pub spec fn Told.may_tell(self, sender: Str, story: TrackedSection) -> Bool {
  not @has(key_of(story))
    or story.trace.news_reason is not none
    or (any tracked in story.blocks { tracked.history is :changed and tracked.is_only_one })
    or last_word(@said_by(sender), story, key_of(story)) is :different
}

// Adds a story to what its issue says on each topic. `before` is what its sender last said.
fn add_to_topics(
  edit by_topic: Map<Fingerprint, List<Fingerprint>>,
  story: TrackedSection,
  key: Fingerprint,
  verdict: Verdict,
  before: Map<Fingerprint, List<Fingerprint>>,
  told: Map<Fingerprint, Size>,
) {
  own_topics = topics_of(story.body(), moves.above_headline(story.blocks).size)
  for topic in Set.of(own_topics + story.trace.header_topics) {
    edit said = by_topic.get_or_insert(topic, [])
    said.push(key)
    if story.trace.whole != key { said.push(story.trace.whole) }
    if verdict is :only_moved and before.get(topic) is some(said_before) {
      if told_form(story, said_before, told) is some(form) { said.push_unique(form) }
    }
  }
}

// Returns the stories that aren't repeats, and remembers them. `issue` rises with each call.
pub fn Told.keep_new(
  edit self,
  sender: Str,
  issue: Size,
  stories: [TrackedSection],
) -> List<TrackedSection> {
  proved require every story in stories { moves.is_safe_for(story.trace, story.blocks) }
  claim every story in result {
    any given in stories { identical(given, story) }
  }

  // A story counts as told just when it has been kept.
  claim every key: Fingerprint {
    is_kept = any story in result { key_of(story) == key }
    @issue_by_story.get(key) == if is_kept { issue } else { (old @issue_by_story).get(key) }
  }

  claim every left, _ in @story_by_remainder {
    (old @story_by_remainder).has(left) or any story in result { story.remainder == left }
  }

  claim @senders.get(sender)?.last_issue == issue
  claim every form in @senders.get(sender)?.sections else Set() {
    (old self).has_form(sender, form) or any story in stories { form == story.trace.whole }
  }

  // A story is only dropped if its words have been told, with or without its omitted lines, or it
  // has come before in another form.
  claim every at, story in stories {
    @has(key_of(story))
      or @has_remainder(story.remainder)
      or (old self).had_other_form(sender, story, stories[..at])
  }

  // A report whose numbers have changed is kept, even if they've changed back. So is an alert or a
  // letter that has a news reason.
  claim every story in stories {
    if has_changed(story)
        and key_of(story) returns key
        and not (old self).has_just_had(sender, key) {
      any other in result { key_of(other) == key }
    }
  }

  claim every story in result { (old self).may_tell(sender, story) }

  // A story that has only moved since the last issue isn't kept again.
  claim every story in result {
    not (story.trace.is_carried_over
      and any form in story.trace.forms { (old self).has_form(sender, form) })
  }

  edit record = @senders.get_or_insert(sender, SenderRecord {})
  var kept = List<TrackedSection>(), by_topic = Map<Fingerprint, List<Fingerprint>>()
  for at, story in stories {
    invariant identical(record.by_topic, (old self).said_by(sender))
    invariant every other in kept {
      any given in stories[..at] { identical(given, other) }
    }

    invariant every form: Fingerprint {
      is_kept = any other in kept { key_of(other) == form }
      @issue_by_story.get(form) == if is_kept { issue } else { (old @issue_by_story).get(form) }
    }

    invariant every left, _ in @story_by_remainder {
      (old @story_by_remainder).has(left) or any other in kept { other.remainder == left }
    }

    invariant every form in (old @senders).get(sender)?.sections else Set() {
      record.sections.has(form)
    }

    invariant every form in record.sections {
      (old self).has_form(sender, form) or any done in stories[..at] { form == done.trace.whole }
    }

    invariant every done in 0..at {
      @issue_by_story.has(key_of(stories[done]))
        or (stories[done].remainder is some(left) and @story_by_remainder.has(left))
        or (old self).had_other_form(sender, stories[done], stories[..done])
    }

    invariant every done in stories[..at] {
      if has_changed(done)
          and key_of(done) returns form
          and not (old self).has_just_had(sender, form) {
        any other in kept { key_of(other) == form }
      }
    }

    key = key_of(story)
    verdict = judge(story, key, record, @story_by_remainder, @issue_by_story)
    if verdict.is_kept {
      @issue_by_story[key] = issue
      if story.remainder is some(remainder) { @story_by_remainder[remainder] = key }
      kept.push(story)
    }

    if not @issue_by_story.has(story.trace.whole) { record.sections.add(story.trace.whole) }
    add_to_topics(edit by_topic, story, key, verdict, record.by_topic, @issue_by_story)
  }

  for topic, said in by_topic { record.by_topic[topic] = said }
  record.last_issue = issue
  record.last_remainders = Set.of(stories.filter_map(story => story.remainder))
  kept
}
