// Divides an issue into sections. Once the boilerplate is gone, each of them is a story.
//
// If in doubt it keeps blocks together, since that only costs bytes, while a wrong cut would send
// half a story.
import ./blocks { Block, Level }
import ./story { Title }

// A section has no dividers in it.
pub type Section = List<Block>

// The first heading is the newsletter's own name, if no other is of its size.
pub fn find_masthead(issue: [Block]) -> Int? {
  at = try issue.find_where(block => block.kind is :heading(_))
  if issue.count(block => block.kind == issue[at].kind) == 1 { at } else { none }
}

// This goes by size, and not by whether a heading was guessed. A line in capitals or in bold stands
// out above the plain ones in its story. But a plain one, such as a byline, mustn't take the place
// of the headline above it, or that headline's subheadings would start stories.
fn can_have_subheadings(level: Level) -> Bool { level != blocks.plain_line_level }

// A section ends at a divider, or at a heading that isn't one of its own subheadings. Headings
// that have no text below them yet stay with what follows.
pub fn divide(issue: [Block]) -> List<Section> {
  // Every block with text is in exactly one section, in order.
  claim result.flat_map(section => section) == issue.filter(block => block.kind is not :divider)

  masthead = find_masthead(issue)
  var sections = List<Section>(), section = List<Block>(), has_text = false
  var headline_level: Level? = none
  for at, block in issue {
    invariant sections.flat_map(done => done) + section
      == issue[..at].filter(done => done.kind is not :divider)

    ends_section = match block.kind {
      :paragraph => false
      :divider => true
      :heading(level) => not (headline_level is some(above) and above < level)
    }

    if ends_section and has_text {
      sections.push(replace(edit section, []))
      has_text = false
      headline_level = none
    }

    if block.kind is :heading(level) and not has_text {
      if at != masthead and can_have_subheadings(level) { headline_level = level }
    }

    if block.kind is :paragraph { has_text = true }
    if block.kind is not :divider { section.push(block) }
  }

  if not section.is_empty() { sections.push(section) }
  sections
}

// Returns the headings that a section starts with, such as a department's name and a headline.
pub fn headlines(section: [Block]) -> List<Text> {
  section[..section.find_where(block => block.kind is :paragraph) else section.size].map(
    block => block.text
  )
}

// A story with no headline is listed by its first words.
pub fn title(section: [Block]) -> Title {
  found = headlines(section)
  if found.is_empty() {
    return Title { text: text(section).words().list().first_items(20).join(" ") }
  }

  Title { text: found.last_items(2).join(" / "), peers: last_peers(section[..found.size]) }
}

fn last_peers(headings: [Block]) -> (Text, Text)? {
  [upper, lower] = headings.last_items(2) else return none
  are_peers = upper.is_marked_heading() and lower.is_marked_heading() and upper.kind == lower.kind
  if are_peers { (upper.text, lower.text) } else { none }
}

// There's a blank line between paragraphs, and none below a heading.
pub spec fn laid_out(section: [Block]) -> [u8] {
  claim every block in section { result.contains(block.text) }

  last = section.last() else return []
  above = section[..section.size - 1]
  before = above.last() else return last.text.bytes
  laid_out(above)
    + (if before.kind is :paragraph { ['\n', '\n'] } else { ['\n'] })
    + last.text.bytes
}

pub proof fn heading_keeps_text(heading: Block, section: [Block]) {
  claim laid_out([heading] + section).ends_with(laid_out(section))

  if not section.is_empty() { heading_keeps_text(heading, section[..section.size - 1]) }
}

pub fn text(section: [Block]) -> Text {
  claim result == laid_out(section)

  var joined = ""
  for at, block in section {
    if at > 0 {
      joined.add(if section[at - 1].kind is :paragraph { "\n\n" } else { "\n" })
    }

    joined.add(block.text)
  }

  joined
}
