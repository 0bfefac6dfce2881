// Takes the header and the footer off an issue.
//
// Only standing blocks at either end go. One that's further in is part of a story. A report is kept
// whole, since its unchanged lines can't be told from a header or a footer.
import ./blocks { without_strike_notes }
import ./habits { Tracked, TrackedSection }
import ./moves
import ./sections

// A longer text before a colon is a sentence and not a label.
const max_label_bytes = 40

fn is_standing(tracked: Tracked) -> Bool { tracked.history is :standing }
fn is_heading(tracked: Tracked) -> Bool { tracked.block.kind is :heading(_) }

// A report has a block whose numbers have changed, in this issue or an earlier one. Or it has the
// headline of an earlier report, whatever its wording is now.
pub fn is_report(section: [Tracked]) -> Bool {
  section.any(tracked => tracked.heads_report or tracked.history is :changed | :variable)
}

// Only such a paragraph shows where a report ends and a footer starts.
pub fn is_about_subscribing(tracked: Tracked) -> Bool {
  tracked.block.kind is :paragraph and tracked.block.text.lower_ascii().contains("subscribe")
}

// Standing blocks that have been rearranged may say something new.
fn is_all_boilerplate(section: TrackedSection) -> Bool {
  section.was_in_last_issue
    and section.blocks.all(tracked => is_standing(tracked) and not tracked.heads_report)
}

// A reading is a line such as "Dempster: closed". A run of them stays together.
fn is_reading(tracked: Tracked) -> Bool {
  text = without_strike_notes(tracked.block.text)
  (label, some(value)) = text.cut_text(": ") else return false
  label.size <= max_label_bytes and not value.contains("://") and not value.has('@')
}

// Returns where the header ends in an issue's first story. Unless the story has a new headline, its
// unchanging first lines may say which road it's about, so it only loses the issue's top heading.
fn header_end(section: [Tracked], has_masthead: Bool) -> Size {
  claim result <= section.size
  claim every at in 0..result { section[at].history is :standing }

  // A story never loses a paragraph from its top, or the last heading above its text.
  claim if result > 0 {
    every tracked in section[..result + 1] { tracked.block.kind is :heading(_) }
  }

  if not is_report(section) {
    match section.find_where(tracked => not is_standing(tracked)) {
      some(first) => if section[..first + 1].all(tracked => is_heading(tracked)) { return first }

      // Two roads may have swapped their headlines, and then the top heading is the news.
      none => if not has_masthead { return 0 }
    }
  }

  has_own_headline =
    section is [top, next, ..] and is_standing(top) and is_heading(top) and is_heading(next)
  if has_own_headline { 1 } else { 0 }
}

// Counts the unchanging paragraphs that start a top story, if they don't say what it's about. In an
// alert the subject says that. Elsewhere only a comma, as in "Dear reader,", shows a greeting.
fn greeting_size(story: [Tracked], is_alert: Bool) -> Size {
  size = story.find_where(tracked => not is_standing(tracked)) else return 0
  last = story[..size].last() else return 0
  has_label = story[..size].any(
    tracked => is_heading(tracked) or is_reading(tracked) or tracked.block.text.ends_with(":")
  )

  is_greeting =
    not has_label and not is_report(story) and (is_alert or last.block.text.ends_with(","))
  if is_greeting { size } else { 0 }
}

// Returns where the block at `last` ends, along with any run of readings that it's in.
fn end_of_readings(section: [Tracked], last: Size) -> Size {
  var end = last + 1
  while end < section.size and is_reading(section[end - 1]) and is_reading(section[end]) {
    end += 1
  }

  end
}

// A report runs on past its last change, as far as a paragraph about subscribing.
fn report_end(section: [Tracked], last_change: Size) -> Size {
  end = end_of_readings(section, last_change)
  found =
    section[end..].find_where(tracked => is_about_subscribing(tracked)) else return section.size
  end + found
}

// Any other story runs on as far as the ending that the last issue had too. A standing line is news
// in another place, as "Closed." is under another road. It never ends at a heading.
fn story_end(section: [Tracked], last_change: Size) -> Size {
  last_unshared = section.find_last_where(tracked => not tracked.is_in_footer) else last_change
  last = max(last_change, last_unshared)
  if is_heading(section[last]) { section.size } else { end_of_readings(section, last) }
}

// Returns where the footer starts in an issue's last story. If its last change is a heading,
// there's no telling where the story ends, so all of it stays.
fn footer_start(section: [Tracked]) -> Size {
  claim result <= section.size
  claim every at in result..section.size { section[at].history is :standing }
  claim result == section.size or any at in 0..result { section[at].history is not :standing }
  claim is_report(section) or every tracked in section[result..] { tracked.is_in_footer }

  last_change =
    section.find_last_where(tracked => not is_standing(tracked)) else return section.size
  if is_heading(section[last_change]) { return section.size }
  if is_report(section) {
    report_end(section, last_change)
  } else {
    story_end(section, last_change)
  }
}

// A regular feature may end with lines of its own that never change.
fn is_regular_feature(section: [Tracked]) -> Bool {
  section.first()?.history != :new or is_report(section)
}

// Says whether a story has all of these blocks, or all those above a paragraph about subscribing.
spec fn runs_to_the_end(story: [Tracked], blocks: [Tracked]) -> Bool {
  story.size <= blocks.size
    and story == blocks[..story.size]
    and if blocks.get(story.size) is some(next) {
      next.block.kind is :paragraph and next.block.text.lower_ascii().contains("subscribe")
    }
}

// Says whether a section starts with the issue's top heading, and has a headline below that.
spec fn starts_with_masthead(issue: [TrackedSection], at: Int) -> Bool {
  0 <= at < issue.size
    and issue[at].blocks.size >= 2
    and issue[at].blocks[0].block.kind is :heading(_)
    and issue[at].blocks[1].block.kind is :heading(_)
    and every above in issue[..at] {
      every tracked in above.blocks { tracked.block.kind is :paragraph }
    }
}

spec fn is_whole_report(story: [Tracked], issue: [TrackedSection], at: Int) -> Bool {
  0 <= at < issue.size
    and (runs_to_the_end(story, issue[at].blocks)
      or (starts_with_masthead(issue, at) and runs_to_the_end(story, issue[at].blocks[1..])))
}

// Returns the sections that are stories, with just the blocks that belong to them.
pub fn strip(issue: [TrackedSection]) -> List<TrackedSection> {
  // Every block that isn't standing is in a story.
  claim every section in issue {
    every tracked in section.blocks {
      tracked.history is :standing or any story in result { story.blocks.has(tracked) }
    }
  }

  // If any of a section's numbers have ever changed, or it has a report's headline, its unchanged
  // lines are kept too.
  claim every at in 0..issue.size {
    if any tracked in issue[at].blocks {
      tracked.heads_report or tracked.history is :changed | :variable
    } {
      any story in result { is_whole_report(story.blocks, issue, at) }
    }
  }

  // Any other story only loses a paragraph if the last issue ended the same way from there on.
  claim every section in issue {
    if not is_report(section.blocks) and not is_all_boilerplate(section) {
      every tracked in section.blocks {
        if tracked.block.kind is :paragraph and not tracked.is_in_footer {
          any story in result { story.blocks.has(tracked) }
        }
      }
    }
  }

  claim result.size <= issue.size
  claim if every section in issue { moves.is_safe_for(section.trace, section.blocks) } {
    every story in result { moves.is_safe_for(story.trace, story.blocks) }
  }

  first = issue.find_where(section => not is_all_boilerplate(section)) else return []
  last =
    issue.find_last_where(section => not is_all_boilerplate(section)) else panic("there's a first")
  all_blocks = issue.flat_map(section => section.blocks.map(tracked => tracked.block))
  has_masthead = sections.find_masthead(all_blocks) is not none

  // A line such as "View online" may come above the masthead, as a section of its own.
  is_at_top =
    issue[..first].all(section => section.blocks.all(tracked => tracked.block.kind is :paragraph))

  var stories = List<TrackedSection>()
  for at in first..last + 1 {
    invariant stories.size == at - first

    section = issue[at].blocks
    has_footer = at == last and (at == issue.size - 1 or not is_regular_feature(section))
    has_header = at == first and is_at_top
    start = if has_header { header_end(section, has_masthead) } else { 0 }
    end = if has_footer { footer_start(section) } else { section.size }
    prove start <= end
    greeting = if has_header { greeting_size(section[start..end], first == last) } else { 0 }
    stories.push(TrackedSection { ..issue[at], blocks: copy section[start..end], greeting })
  }

  stories
}
