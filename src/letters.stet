// A letter is an issue with no headline. Its subject may be all that's new in it, as when the same
// notice of a closure comes under "Dempster" and then under "Klondike".
import bytes { Bytes }
import ./blocks { Block }
import ./habits { Tracked, TrackedSection }
import ./moves { NewsReason, Trace }
import ./sections
import ./topics
import ./wording { Fingerprint, fingerprint }

// Each of a sender's texts has the subject that it last came with, and each subject its last text.
pub type Letters {
  subject_by_text: Map<Fingerprint, Fingerprint> = Map(),
  text_by_subject: Map<Fingerprint, Fingerprint> = Map(),
}

pub Letters is Bytes

pub fn Letters.new() -> Letters { Letters {} }

// Says whether a letter's old text is news under this subject, and remembers it.
fn Letters.note(edit self, subject_line: Str, issue: [Tracked]) -> Bool {
  subject = fingerprint(wording.of(subject_line))
  text = fingerprint(wording.of(sections.text(issue.map(tracked => tracked.block))))

  // If a sender only has one subject, that doesn't say what a letter is about.
  has_topics = @text_by_subject.size > 1
  is_news = @subject_by_text.get(text) is some(last_subject)
    and (last_subject != subject or (has_topics and @text_by_subject.get(subject) != text))

  @subject_by_text[text] = subject
  @text_by_subject[subject] = text
  is_news
}

// Learns from an issue. If it's a letter that's news for its subject or its signature, returns it
// as one story.
pub fn Letters.read(edit self, subject: Str, issue: [TrackedSection]) -> TrackedSection? {
  claim if issue.is_empty() { result is none }
  claim if result is some(story) {
    moves.is_safe_for(story.trace, story.blocks)
      and story.trace.news_reason is some(:new_subject | :new_signature)
      and story.blocks.size > 0
      and story.blocks[1..] == issue.flat_map(section => section.blocks)
  }

  letter = try with_subject(subject, issue)
  body = letter.blocks[1..]

  // It's noted in any case, since its guessed headings may yet turn out to be a signature.
  has_new_subject = @note(letter.blocks[0].block.text, body)
  if has_heading_above_ending(body) { return none }

  if not (has_new_subject or has_new_signature(issue)) { return none }
  reason: NewsReason = if has_new_subject { :new_subject } else { :new_signature }
  TrackedSection { ..letter, trace: letter.trace.as_news(reason) }
}

// A signature that has lost a line would pass for a second story, and cost the first its subject.
fn has_new_signature(issue: [TrackedSection]) -> Bool {
  issue.any(
    section => section.blocks.first()?.block.is_guessed == true
      and not section.trace.is_carried_over
  )
}

// A guessed heading in the boilerplate that ends an issue is a signature, such as "Jo Smith".
fn has_heading_above_ending(issue: [Tracked]) -> Bool {
  last = issue.find_last_where(tracked => tracked.history is not :standing) else return false
  issue[..last + 1].any(tracked => tracked.block.kind is :heading(_))
}

// Returns an issue that may be a letter as one story, with its subject as its headline. There's no
// telling what's boilerplate, so all of it stays.
pub fn with_subject(subject: Str, issue: [TrackedSection]) -> TrackedSection? {
  top = try issue.first()
  subject_line = blocks.tidy_line(subject)
  body = issue.flat_map(section => section.blocks)
  has_headline = body.first()?.block.kind is some(:heading(_))
    or body.any(tracked => tracked.block.is_marked_heading())
  if subject_line.is_empty() or has_headline { return none }

  headline = Tracked.unseen(Block { kind: :heading(1), text: subject_line })
  trace = Trace {
    whole: top.trace.whole,
    forms: Set(),
    is_carried_over: false,
    header_topics: topics.topics_of(top.blocks, 0),
  }

  TrackedSection { blocks: [headline] + body, was_in_last_issue: false, trace }
}
