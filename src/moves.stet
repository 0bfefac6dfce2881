// Works out how a story would have read at another place in its issue.
//
// The header runs into the top story, the footer into the last, and a department's name into its
// first. They can't always be taken off, so a story's text depends on where it is.
import ./boilerplate { is_about_subscribing, is_report }
import ./habits { Tracked }
import ./topics
import ./wording { Fingerprint }

// These make a story news though its words are old, which none of its blocks can show.
pub type NewsReason =
  | changed_back   // It's an alert, and a related one has come since it last did.
  | new_subject    // It's a letter whose subject makes it say something else.
  | new_signature  // It's a letter whose signature isn't as it was in the last issue.

// This is what a section is recognized by when it has moved.
pub data Trace {
  whole: Fingerprint,       // This is the section as it stands, with any header and footer.
  forms: Set<Fingerprint>,  // These are the section with and without them.
  is_carried_over: Bool,    // The sender's last issue had one of those forms.

  // Its story may be about one of these, though the header or its department's name isn't in it.
  header_topics: List<Fingerprint>,

  news_reason: NewsReason? = none,
}

// A story that's news has no other forms, so it can't pass for one that has only moved.
pub fn Trace.as_news(self, reason: NewsReason) -> Trace {
  Trace { ..self, forms: Set(), is_carried_over: false, news_reason: reason }
}

// A section hasn't only moved if it has a news reason, a new block or new numbers. But blocks of
// one shape are compared together, so if there were several, the new numbers may be another's.
pub spec fn is_safe_for(trace: Trace, section: [Tracked]) -> Bool {
  if trace.news_reason is not none or any tracked in section {
    tracked.history is :new
      or (tracked.history is :changed and tracked.is_only_one and not tracked.had_look_alike)
  } {
    trace.forms.is_empty() and not trace.is_carried_over
  }
}

fn is_changed(tracked: Tracked) -> Bool { tracked.history is :changed }
fn is_unique(tracked: Tracked) -> Bool { tracked.is_only_one and not tracked.had_look_alike }

// These blocks share a section with the story that's at that end of the issue.
data Frame {
  header: List<Tracked>,
  footer: List<Tracked>,

  // A story that ends two issues running hides where the footer starts. Earlier issues showed that.
  earlier_footers: List<List<Tracked>>,
}

// Returns each end of a section that has been a footer before.
fn footers_in(section: [Tracked]) -> List<List<Tracked>> {
  var footers = List<List<Tracked>>()
  for at in 1..section.size {
    if section[at].is_in_footer and section[at].has_started_footer {
      footers.push(copy section[at..])
    }
  }

  footers
}

fn frame_of(issue: [List<Tracked>]) -> Frame {
  top = issue.first_where(section => not section.all(tracked => tracked.is_in_header))
  bottom = issue.last_where(section => not section.all(tracked => tracked.is_in_footer))
  footer = bottom?.filter(tracked => tracked.is_in_footer) else []
  last_story = issue.last_where(section => not footers_in(section).is_empty())
  footers = last_story.map(section => footers_in(section)) else []
  Frame {
    header: top?.filter(tracked => tracked.is_in_header) else [],
    earlier_footers: footers.filter(earlier => earlier != footer),
    footer,
  }
}

// Returns the headings above a section's headline, such as a masthead or a department's name.
pub fn above_headline(section: [Tracked]) -> [Tracked] {
  text_start = section.find_where(tracked => tracked.block.kind is :paragraph) else 0
  section[..max(text_start - 1, 0)]
}

// Returns where the blocks start that a story may gain or lose by moving. A report's footer counts
// as part of it, as far as a paragraph about subscribing.
fn detachable_from(blocks: [Tracked], ends_report: Bool) -> Size {
  blocks.find_where(
    tracked => tracked.is_in_footer and (is_about_subscribing(tracked) or not ends_report)
  ) else blocks.size
}

// Leaves out what can't be a report's footer. A table whose numbers change looks like many footers,
// and trying each of those on each of an issue's reports would take minutes.
fn Frame.for_reports(self) -> Frame {
  var earlier_footers = @earlier_footers.map(footer => copy footer[detachable_from(footer, true)..])
  earlier_footers.dedup()
  Frame { header: @header, footer: copy @footer[detachable_from(@footer, true)..], earlier_footers }
}

fn texts(blocks: [Tracked]) -> List<Text> { blocks.map(tracked => tracked.block.text) }

// Returns a story's fingerprints with none, some and all of a footer added. The footer's first
// lines may really be a sign-off, such as "Read more", which the story has wherever it is.
fn with_footer(story: [Tracked], footer: [Tracked]) -> List<Fingerprint> {
  if not story.any(tracked => tracked.block.kind is :paragraph) { return [] }
  last = story[story.size - 1]
  sign_off = footer.find_where(tracked => tracked.block == last.block).map(at => at + 1) else 0
  start = max(detachable_from(footer, is_report(story)), sign_off)
  wording.with_each_ending(texts(story), texts(footer[start..]))
}

// Does the same for a story that may run into the footer already.
fn with_endings(story: [Tracked], footer: [Tracked]) -> List<Fingerprint> {
  text_start = story.find_where(tracked => tracked.block.kind is :paragraph) else return []
  if not story[story.size - 1].is_in_footer { return with_footer(story, footer) }
  news_end = story.find_last_where(tracked => is_changed(tracked)).map(at => at + 1) else 0
  end = max(news_end + detachable_from(story[news_end..], is_report(story)), text_start + 1)
  wording.with_each_ending(texts(story[..end]), texts(story[end..]))
}

// Returns a section with and without the header and the headings above its headline.
fn beginnings_of(
  section: [Tracked],
  header: [Tracked],
  department: [Tracked],
) -> List<List<Tracked>> {
  shorter = [
    section.filter(tracked => not tracked.is_in_header),
    copy section[above_headline(section).size..],
  ]
  longer: List<List<Tracked>> = [header + section, department + section]
  changes = section.count(tracked => is_changed(tracked))
  if changes == 0 { return [copy section] + shorter + longer }

  // Two towns may have swapped readings. So a report keeps its numbers, and is only known apart
  // from what's above it if its first block tells it from the others.
  named = shorter.filter(
    story => story.count(tracked => is_changed(tracked)) == changes and is_unique(story[0])
  )
  [copy section] + named + if is_unique(section[0]) { longer } else { [] }
}

fn forms_of(
  section: [Tracked],
  frame: Frame,
  department: [Tracked],
  last_sections: Set<Fingerprint>,
) -> Set<Fingerprint> {
  beginnings = beginnings_of(section, frame.header, department)
  var forms = Set.of(beginnings.flat_map(story => with_endings(story, frame.footer)))
  for footer in frame.earlier_footers {
    // If the story had ended the last issue, the footer wouldn't be hidden now. So if it had such
    // an ending there, it has lost a line of its own.
    endings = beginnings.flat_map(story => with_footer(story, footer))
    forms.extend(endings.filter(form => not last_sections.has(form)))
  }

  forms
}

// `department` has the last headings that were above a headline, earlier in the issue.
fn trace_of(
  section: [Tracked],
  frame: Frame,
  department: [Tracked],
  last_sections: Set<Fingerprint>,
) -> Trace {
  claim is_safe_for(result, section)

  whole = wording.fingerprint(wording.of(texts(section).join(" ")))
  header_topics = topics.in_header(section) + topics.in_department(section, department)
  if section.any(
    tracked => tracked.history is :new or (is_changed(tracked) and is_unique(tracked))
  ) {
    return Trace { whole, forms: Set(), is_carried_over: false, header_topics }
  }

  forms = if last_sections.has(whole) {
    Set.of([whole])
  } else {
    forms_of(section, frame, department, last_sections)
  }

  Trace { whole, is_carried_over: forms.has_any(last_sections), forms, header_topics }
}

// `last_sections` has the `whole` of each section in the sender's last issue.
pub fn traces(issue: [List<Tracked>], last_sections: Set<Fingerprint>) -> List<Trace> {
  claim result.size == issue.size
  claim every at, section in issue { is_safe_for(result[at], section) }

  frame = frame_of(issue)
  report_frame = frame.for_reports()
  var traces = List<Trace>(), department = List<Tracked>()
  for section in issue {
    has_changed = section.any(tracked => is_changed(tracked))
    traces.push(
      trace_of(section, if has_changed { report_frame } else { frame }, department, last_sections)
    )
    if not above_headline(section).is_empty() { department = copy above_headline(section) }
  }

  traces
}
