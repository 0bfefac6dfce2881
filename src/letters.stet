// A letter is an issue with no headline. Its subject may be all that's new in it, as when the same
// notice of a closure comes under "Dempster" and then under "Klondike".
import bytes { Bytes }
import ./blocks { Block }
import ./habits { Marked, MarkedSection }
import ./moves { Trace }
import ./sections
import ./topics
import ./wording { Fingerprint, fingerprint }

// Each of a sender's texts has the subject that it last came with, and each subject its last text.
pub type Letters {
  subject_by_text: Map<Fingerprint, Fingerprint> = Map(),
  text_by_subject: Map<Fingerprint, Fingerprint> = Map(),
}

pub Letters is Bytes

pub fn Letters.new() -> Letters { Letters {} }

// Says whether a letter's old text is news under this subject, and remembers it.
fn Letters.note(edit self, subject_line: Str, issue: [Marked]) -> Bool {
  subject = fingerprint(wording.of(subject_line))
  text = fingerprint(wording.of(sections.text(issue.map(marked => marked.block))))

  // If a sender only has one subject, that doesn't say what a letter is about.
  has_topics = @text_by_subject.size > 1
  is_news = @subject_by_text.get(text) is some(last_subject)
    and (last_subject != subject or (has_topics and @text_by_subject.get(subject) != text))

  @subject_by_text[text] = subject
  @text_by_subject[subject] = text
  is_news
}

// Learns from an issue. If only its subject makes it news, returns it as one story.
pub fn Letters.read(edit self, subject: Str, issue: [MarkedSection]) -> MarkedSection? {
  claim if issue.is_empty() { result is none }
  claim if result is some(story) {
    moves.is_safe_for(story.trace, story.blocks)
      and story.blocks.size > 0
      and story.blocks[0].history is :changed
      and story.blocks[0].is_only_one
      and story.blocks[1..] == issue.flat_map(section => section.blocks)
  }

  letter = try with_subject(subject, issue)
  if @note(letter.blocks[0].block.text, letter.blocks[1..]) { letter } else { none }
}

// Returns a letter as one story, whose headline has changed as a report's numbers do. There's no
// telling what's boilerplate, so all of it stays.
pub fn with_subject(subject: Str, issue: [MarkedSection]) -> MarkedSection? {
  top = try issue.first()
  subject_line = blocks.tidy_line(subject)
  body = issue.flat_map(section => section.blocks)
  if subject_line.is_empty() or body.any(marked => marked.block.kind is :heading(_)) { return none }

  headline = Marked {
    block: Block { kind: :heading(1), text: subject_line },
    history: :changed,
    is_only_one: true,
    had_look_alike: false,
    is_in_header: false,
    is_in_footer: false,
    has_started_footer: false,
    heads_report: false,
  }

  trace = Trace {
    whole: top.trace.whole,
    forms: Set(),
    is_carried_over: false,
    header_topics: topics.topics_of(top.blocks, 0),
  }

  MarkedSection { blocks: [headline] + body, was_in_last_issue: false, trace }
}
