// Learns which blocks a sender repeats from one issue to the next.
import bytes { Bytes }
import ./blocks { Block }
import ./moves { Trace }
import ./sections { Section }
import ./wording { Fingerprint, fingerprint }

// A block is boilerplate once this many earlier issues have had it.
const issues_to_learn = 2

// What's known of the blocks that have one shape, which is their words without their numbers.
data Sighting {
  content: Fingerprint,  // This covers their numbers too, as they were in `last_issue`.
  last_issue: Size,
  issue_count: Size,
  has_varied: Bool,
}

pub type Habits {
  issue_count: Size = 0,
  sightings: Map<Fingerprint, Sighting> = Map(),
  last_sections: Set<Fingerprint> = Set(),
  last_shapes: List<Fingerprint> = [],      // The last issue's blocks had these, in this order.
  footer_starts: Set<Fingerprint> = Set(),  // Some issue's footer began with each of these shapes.
}

pub Habits is Bytes

pub fn Habits.new() -> Habits { Habits {} }

pub type History =
  | new
  | familiar  // It has been seen, but not often enough, or not in the last issue.
  | standing  // It's always the same. No other kind of block can be discarded.
  | changed   // Its numbers differ from the last time.
  | variable  // They're as they were the last time, but have changed before.

fn history(sighting: Sighting?, content: Fingerprint, issue: Size) -> History {
  // A block whose numbers have changed, now or at any time, is never boilerplate.
  claim if result is :standing {
    sighting is some(seen) and seen.content == content and not seen.has_varied
  }

  // One that hasn't is boilerplate if two earlier issues had it, and one of them was the last.
  claim if sighting is some(seen) and seen.content == content and not seen.has_varied {
    (result is :standing) == (seen.issue_count >= 2 and seen.last_issue + 1 == issue)
  }

  seen = sighting else return :new
  if seen.content != content { return :changed }
  if seen.has_varied { return :variable }
  is_regular = seen.issue_count >= issues_to_learn and seen.last_issue == issue - 1
  if is_regular { :standing } else { :familiar }
}

fn seen_again(sighting: Sighting?, content: Fingerprint, issue: Size) -> Sighting {
  // A change of numbers is never forgotten.
  claim result.content == content
  claim if sighting is some(seen) and (seen.has_varied or seen.content != content) {
    result.has_varied
  }

  seen = sighting
    else return Sighting { content, last_issue: issue, issue_count: 1, has_varied: false }

  has_varied = seen.has_varied or seen.content != content
  Sighting { content, last_issue: issue, issue_count: seen.issue_count + 1, has_varied }
}

// Blocks of one shape are compared as a list, in order. Otherwise two towns could swap their
// temperatures unnoticed. A line such as "Read more" is the same however often it appears.
fn content_of(wordings: [Text]) -> Fingerprint {
  are_same = wordings.all(other => other == wordings[0])
  if are_same { fingerprint(wordings[0]) } else { fingerprint(wordings.join("\n")) }
}

fn shape_of(block: Block) -> Fingerprint { fingerprint(wording.shape(wording.of(block.text))) }

pub data Marked {
  block: Block,
  history: History,
  is_only_one: Bool,         // No other block in the issue has its shape.
  is_in_header: Bool,        // The last issue began the same way, as far as this block.
  is_in_footer: Bool,        // It ended the same way, from this block on.
  has_started_footer: Bool,  // An earlier issue's footer began with it.
}

pub data MarkedSection { blocks: List<Marked>, was_in_last_issue: Bool, trace: Trace }

fn common_start(one: [Fingerprint], other: [Fingerprint]) -> Size {
  var size: Size = 0
  while size < min(one.size, other.size) and one[size] == other[size] { size += 1 }
  size
}

// Compares an issue with the sender's earlier ones, and then learns from it.
pub fn Habits.read(edit self, issue: [Section]) -> List<MarkedSection> {
  var by_shape = Map<Fingerprint, List<Text>>(), shapes = List<Fingerprint>()
  for section in issue {
    for block in section {
      shape = shape_of(block)
      shapes.push(shape)
      by_shape.get_or_insert(shape, []).push(wording.of(block.text))
    }
  }

  var histories = Map<Fingerprint, (History, Bool)>()
  for shape, wordings in by_shape {
    content = content_of(wordings)
    sighting = @sightings.get(shape)
    histories[shape] = (history(sighting, content, @issue_count), wordings.size == 1)
    @sightings[shape] = seen_again(sighting, content, @issue_count)
  }

  found = shapes.map(shape => histories.get(shape) else panic("every shape has a history"))
  header_end = common_start(shapes, @last_shapes)

  // An older ledger doesn't have the last issue's order, so any standing blocks may be the footer.
  footer_start = if @last_shapes.is_empty() {
    found.find_last_where(((seen, _)) => seen is not :standing).map(at => at + 1) else 0
  } else {
    shapes.size - common_start(shapes.reversed(), @last_shapes.reversed())
  }

  var marked = List<List<Marked>>(), start = 0
  for section in issue {
    marked.push(List.filled_by(section.size, offset => {
      at = start + offset
      Marked {
        block: section[offset],
        history: found[at].0,
        is_only_one: found[at].1,
        is_in_header: at < header_end,
        is_in_footer: at >= footer_start,
        has_started_footer: @footer_starts.has(shapes[at]),
      }
    }))

    start += section.size
  }

  traces = moves.traces(marked, @last_sections)
  marked_sections = List.filled_by(issue.size, at => MarkedSection {
    blocks: marked[at],
    was_in_last_issue: @last_sections.has(traces[at].whole),
    trace: traces[at],
  })

  @last_sections = Set.of(traces.map(trace => trace.whole))
  if shapes.get(footer_start) is some(shape) { @footer_starts.add(shape) }
  @last_shapes = shapes
  @issue_count += 1
  marked_sections
}
