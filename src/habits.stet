// Learns which blocks a sender repeats from one issue to the next.
import bytes { Bytes }
import ./blocks { Block }
import ./moves { Trace }
import ./sections { Section }
import ./wording { Fingerprint, fingerprint }

// A block is boilerplate once this many earlier issues have had it.
const issues_to_learn = 2

// What's known of the blocks that have one shape, which is their words without their numbers.
data Sighting {
  content: Fingerprint,  // This covers their numbers too, as they were in `last_issue`.
  last_issue: Size,
  issue_count: Size,
  has_varied: Bool,
}

pub type Habits {
  issue_count: Size = 0,
  sightings: Map<Fingerprint, Sighting> = Map(),
  last_sections: Set<Fingerprint> = Set(),
  last_shapes: List<Fingerprint> = [],      // The last issue's blocks had these, in this order.
  footer_starts: Set<Fingerprint> = Set(),  // Some issue's footer began with each of these shapes.
  report_headlines: Set<Fingerprint> = Set(),
}

pub Habits is Bytes

pub fn Habits.new() -> Habits { Habits {} }

pub type History =
  | new
  | familiar  // It has been seen, but not often enough, or not in the last issue.
  | standing  // It's always the same. No other kind of block can be discarded.
  | changed   // Its numbers differ from the last time.
  | variable  // They're as they were the last time, but have changed before.

fn history(sighting: Sighting?, content: Fingerprint, issue: Size) -> History {
  // A block whose numbers have changed, now or at any time, is never boilerplate.
  claim if result is :standing {
    sighting is some(seen) and seen.content == content and not seen.has_varied
  }

  // One that hasn't is boilerplate if two earlier issues had it, and one of them was the last.
  claim if sighting is some(seen) and seen.content == content and not seen.has_varied {
    (result is :standing) == (seen.issue_count >= 2 and seen.last_issue + 1 == issue)
  }

  claim (result is :changed) == (sighting is some(seen) and seen.content != content)

  seen = sighting else return :new
  if seen.content != content { return :changed }
  if seen.has_varied { return :variable }
  is_regular = seen.issue_count >= issues_to_learn and seen.last_issue == issue - 1
  if is_regular { :standing } else { :familiar }
}

fn seen_again(sighting: Sighting?, content: Fingerprint, issue: Size) -> Sighting {
  // A change of numbers is never forgotten.
  claim result.content == content
  claim if sighting is some(seen) and (seen.has_varied or seen.content != content) {
    result.has_varied
  }

  seen = sighting
    else return Sighting { content, last_issue: issue, issue_count: 1, has_varied: false }

  has_varied = seen.has_varied or seen.content != content
  Sighting { content, last_issue: issue, issue_count: seen.issue_count + 1, has_varied }
}

// Blocks of one shape are compared as a list, in order. Otherwise two towns could swap their
// temperatures unnoticed. A line such as "Read more" is the same however often it appears.
fn content_of(wordings: [Text]) -> Fingerprint {
  claim if wordings is [only] { result == fingerprint(only) }

  are_same = wordings.all(other => other == wordings[0])
  if are_same { fingerprint(wordings[0]) } else { fingerprint(wordings.join("\n")) }
}

fn shape_of(block: Block) -> Fingerprint { fingerprint(wording.shape(wording.of(block.text))) }

// Returns a fingerprint for each block that's a headline, without its case or its numbers. Any
// heading that starts a section may be one, apart from the issue's top heading above another.
fn headlines_of(issue: [Section]) -> List<Fingerprint?> {
  var headlines = List<Fingerprint?>(), is_at_top = true
  for section in issue {
    end = sections.headlines(section).size
    start = if is_at_top and end > 1 { 1 } else { 0 }
    for at, block in section {
      headlines.push(
        if start <= at < end { fingerprint(wording.letters_of(block.text)) } else { none }
      )
    }

    if end > 0 { is_at_top = false }
  }

  headlines
}

// Returns the headlines of the sections whose numbers have ever changed.
fn report_headlines(issue: [TrackedSection], headlines: [Fingerprint?]) -> List<Fingerprint> {
  var found = List<Fingerprint>(), start = 0
  for section in issue {
    end = start + section.blocks.size
    if section.blocks.any(tracked => tracked.history is :changed | :variable) {
      found.extend(headlines[start..end].filter_map(headline => headline))
    }

    start = end
  }

  found
}

pub data Tracked {
  block: Block,
  history: History,
  is_only_one: Bool,         // No other block in the issue has its shape.
  had_look_alike: Bool,      // Several blocks in the last issue had its shape.
  is_in_header: Bool,        // The last issue began the same way, as far as this block.
  is_in_footer: Bool,        // It ended the same way, from this block on.
  has_started_footer: Bool,  // An earlier issue's footer began with it.
  heads_report: Bool,        // It's a headline that an earlier issue's report had.
}

// Returns a block that isn't from an issue's text, and so has no past.
pub fn Tracked.unseen(take block: Block) -> Tracked {
  Tracked {
    block,
    history: :new,
    is_only_one: true,
    had_look_alike: false,
    is_in_header: false,
    is_in_footer: false,
    has_started_footer: false,
    heads_report: false,
  }
}

pub data TrackedSection {
  blocks: List<Tracked>,
  was_in_last_issue: Bool,
  trace: Trace,
  greeting: Size = 0,  // This many of its first blocks don't say what it's about.

  // This covers the text that it would be held with, if the reader has named any lines to omit.
  remainder: Fingerprint? = none,
}

pub fn TrackedSection.body(self) -> [Tracked] { @blocks[@greeting..] }

fn common_start(one: [Fingerprint], other: [Fingerprint]) -> Size {
  var size: Size = 0
  while size < min(one.size, other.size) and one[size] == other[size] { size += 1 }
  size
}

fn repeated(shapes: [Fingerprint]) -> Set<Fingerprint> {
  claim every shape: Fingerprint {
    result.has(shape) == (shapes.count(other => other == shape) > 1)
  }

  var seen = Set<Fingerprint>(), again = Set<Fingerprint>()
  for at, shape in shapes {
    invariant every one: Fingerprint {
      count = shapes[..at].count(other => other == one)
      seen.has(one) == (count > 0) and again.has(one) == (count > 1)
    }

    if seen.has(shape) { again.add(shape) } else { seen.add(shape) }
  }

  again
}

// These are the wordings of all the blocks that have one shape.
spec fn alike(blocks: [Block], shape: Fingerprint) -> [Text] {
  blocks.filter(block => shape_of(block) == shape).map(block => wording.of(block.text))
}

// Returns each block's shape, and the wordings that have each shape.
fn group(blocks: [Block]) -> (List<Fingerprint>, Map<Fingerprint, List<Text>>) {
  claim result.0.size == blocks.size
  claim every at, block in blocks { result.0[at] == shape_of(block) }
  claim every shape: Fingerprint { result.1.has(shape) == result.0.has(shape) }
  claim every shape, wordings in result.1 { wordings == alike(blocks, shape) }

  var shapes = List<Fingerprint>(), by_shape = Map<Fingerprint, List<Text>>()
  for at, block in blocks {
    invariant shapes.size == at
    invariant every done in 0..at { shapes[done] == shape_of(blocks[done]) }
    invariant every other: Fingerprint { by_shape.has(other) == shapes.has(other) }
    invariant every other: Fingerprint {
      (by_shape.get(other) else []) == alike(blocks[..at], other)
    }

    shape = shape_of(block)
    shapes.push(shape)
    by_shape.get_or_insert(shape, []).push(wording.of(block.text))
  }

  (shapes, by_shape)
}

// This has the history of each shape in an issue, and whether just one block has that shape.
type Histories = Map<Fingerprint, (History, Bool)>

// Returns each shape's history, and notes that it has been seen.
fn compare(
  edit sightings: Map<Fingerprint, Sighting>,
  by_shape: Map<Fingerprint, List<Text>>,
  issue: Size,
) -> Histories {
  claim every shape, wordings in by_shape {
    result.get(shape)
        == (history((old sightings).get(shape), content_of(wordings), issue), wordings.size == 1)
      and sightings.get(shape)
        == seen_again((old sightings).get(shape), content_of(wordings), issue)
  }

  claim every shape: Fingerprint {
    by_shape.has(shape) or sightings.get(shape) == (old sightings).get(shape)
  }

  claim every shape, seen in old sightings {
    if seen.has_varied { sightings.get(shape)?.has_varied == true }
  }

  var histories: Histories = Map()
  for shape, wordings in by_shape {
    content = content_of(wordings)
    sighting = sightings.get(shape)
    histories[shape] = (history(sighting, content, issue), wordings.size == 1)
    sightings[shape] = seen_again(sighting, content, issue)
  }

  histories
}

// An outline goes by an issue's blocks in order, across all of its sections.
data Outline {
  shapes: List<Fingerprint>,
  headlines: List<Fingerprint?>,
  header_size: Size,  // The sender's last issue began with this many of the same shapes.
  footer_size: Size,  // It ended with this many of them.
}

// Counts the blocks that end both an issue and the sender's last one.
fn Habits.shared_ending(self, shapes: [Fingerprint], histories: Histories) -> Size {
  if not @last_shapes.is_empty() {
    return common_start(shapes.reversed(), @last_shapes.reversed())
  }

  // An older ledger doesn't have the last issue's order, so any standing blocks may be the footer.
  shapes.reversed().find_where(shape => histories.get(shape) is not some((:standing, _)))
    else shapes.size
}

// Gives each block what the sender's earlier issues show about it.
fn Habits.track(
  self,
  issue: [Section],
  outline: Outline,
  histories: Histories,
) -> List<List<Tracked>> {
  spec blocks = issue.flat_map(section => section)
  proved require outline.shapes.size == blocks.size
  proved require every at, block in blocks {
    if shape_of(block) returns shape { outline.shapes[at] == shape }
  }

  claim result.size == issue.size
  claim every at, section in result { section.map(one => one.block) == issue[at] }

  look_alikes = repeated(@last_shapes)
  var tracked = List<List<Tracked>>(), start = 0
  for done, section in issue {
    invariant start == issue[..done].flat_map(earlier => earlier).size and tracked.size == done
    invariant every at, earlier in tracked { earlier.map(one => one.block) == issue[at] }
    invariant every earlier in tracked {
      every one in earlier {
        if shape_of(one.block) returns shape {
          outline.shapes.has(shape)
            and histories.get(shape) == (one.history, one.is_only_one)
            and one.had_look_alike == look_alikes.has(shape)
        }
      }
    }

    prove blocks[start..start + section.size] == section
    tracked.push(List.filled_by(section.size, offset => {
      at = start + offset
      shape = outline.shapes[at]
      (seen, is_only_one) = histories.get(shape) else panic("every shape has a history")
      Tracked {
        block: section[offset],
        history: seen,
        is_only_one,
        had_look_alike: look_alikes.has(shape),
        is_in_header: at < outline.header_size,
        is_in_footer: at >= outline.shapes.size - outline.footer_size,
        has_started_footer: @footer_starts.has(shape),
        heads_report: outline.headlines[at] is some(headline) and @report_headlines.has(headline),
      }
    }))

    start += section.size
  }

  tracked
}

// Adds what each section would be known by if it had moved.
fn Habits.with_traces(self, issue: [List<Tracked>]) -> List<TrackedSection> {
  traces = moves.traces(issue, @last_sections)
  List.filled_by(issue.size, at => TrackedSection {
    blocks: issue[at],
    was_in_last_issue: @last_sections.has(traces[at].whole),
    trace: traces[at],
  })
}

// Makes an issue the sender's last one. `compare` has noted its sightings already.
fn Habits.learn(edit self, issue: [TrackedSection], take outline: Outline) {
  if outline.shapes.last_items(outline.footer_size).first() is some(shape) {
    @footer_starts.add(shape)
  }

  @report_headlines.extend(report_headlines(issue, outline.headlines))
  @last_sections = Set.of(issue.map(section => section.trace.whole))
  @last_shapes = take outline.shapes
  @issue_count += 1
}

// Compares an issue with the sender's earlier ones, and then learns from it.
pub fn Habits.read(edit self, issue: [Section]) -> List<TrackedSection> {
  spec blocks = issue.flat_map(section => section)
  claim result.size == issue.size and @issue_count == old @issue_count + 1
  claim every at, section in result { section.blocks.map(tracked => tracked.block) == issue[at] }

  // Each block is judged by the sighting of its own shape, and is then that shape's last sighting.
  claim every section in result {
    every tracked in section.blocks {
      if shape_of(tracked.block) returns shape
          and content_of(alike(blocks, shape)) returns content
          and seen_again((old @sightings).get(shape), content, old @issue_count) returns sighting {
        tracked.history == history((old @sightings).get(shape), content, old @issue_count)
          and tracked.is_only_one == (alike(blocks, shape).size == 1)
          and @sightings.get(shape) == sighting
      }
    }
  }

  claim every section in result {
    every tracked in section.blocks {
      if shape_of(tracked.block) returns shape {
        tracked.had_look_alike == ((old @last_shapes).count(other => other == shape) > 1)
      }
    }
  }

  claim @last_shapes.size == blocks.size
  claim every at, block in blocks { @last_shapes[at] == shape_of(block) }

  // A change of numbers is never forgotten.
  claim every shape, seen in old @sightings {
    if seen.has_varied { @sightings.get(shape)?.has_varied == true }
  }

  // A block isn't forgotten while it's away.
  claim every shape: Fingerprint {
    (any block in blocks { shape_of(block) == shape })
      or @sightings.get(shape) == (old @sightings).get(shape)
  }

  claim every section in result { moves.is_safe_for(section.trace, section.blocks) }

  (shapes, by_shape) = group(issue.flat_map(section => section))
  histories = compare(edit @sightings, by_shape, @issue_count)
  outline = Outline {
    headlines: headlines_of(issue),
    header_size: common_start(shapes, @last_shapes),
    footer_size: @shared_ending(shapes, histories),
    shapes,
  }

  tracked_sections = @with_traces(@track(issue, outline, histories))
  @learn(tracked_sections, outline)
  tracked_sections
}
