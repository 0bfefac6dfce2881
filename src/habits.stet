// Learns which blocks a sender repeats from one issue to the next.
import bytes { Bytes }
import ./blocks { Block }
import ./sections { Section }
import ./wording { Fingerprint, fingerprint }

// A block is boilerplate once this many earlier issues have had it.
const issues_to_learn = 2

// What's known of the blocks that have one shape, which is their words without their numbers.
data Sighting {
  content: Fingerprint,  // This covers their numbers too, as they were in `last_issue`.
  last_issue: Size,
  issue_count: Size,
  has_varied: Bool,
}

pub type Habits {
  issue_count: Size = 0,
  sightings: Map<Fingerprint, Sighting> = Map(),
  last_sections: Set<Fingerprint> = Set(),
}

pub Habits is Bytes

pub fn Habits.new() -> Habits { Habits {} }

pub type History =
  | new
  | familiar  // It has been seen, but not often enough, or not in the last issue.
  | standing  // It's always the same. No other kind of block can be discarded.
  | changed   // Its numbers differ from the last time.
  | variable  // They're as they were the last time, but have changed before.

fn history(sighting: Sighting?, content: Fingerprint, issue: Size) -> History {
  // A block whose numbers have changed, now or at any time, is never boilerplate.
  claim if result is :standing {
    sighting is some(seen) and seen.content == content and not seen.has_varied
  }

  // One that hasn't is boilerplate if two earlier issues had it, and one of them was the last.
  claim if sighting is some(seen) and seen.content == content and not seen.has_varied {
    (result is :standing) == (seen.issue_count >= 2 and seen.last_issue + 1 == issue)
  }

  seen = sighting else return :new
  if seen.content != content { return :changed }
  if seen.has_varied { return :variable }
  is_regular = seen.issue_count >= issues_to_learn and seen.last_issue == issue - 1
  if is_regular { :standing } else { :familiar }
}

fn seen_again(sighting: Sighting?, content: Fingerprint, issue: Size) -> Sighting {
  // A change of numbers is never forgotten.
  claim result.content == content
  claim if sighting is some(seen) and (seen.has_varied or seen.content != content) {
    result.has_varied
  }

  seen = sighting
    else return Sighting { content, last_issue: issue, issue_count: 1, has_varied: false }

  has_varied = seen.has_varied or seen.content != content
  Sighting { content, last_issue: issue, issue_count: seen.issue_count + 1, has_varied }
}

// Blocks of one shape are compared as a list, in order. Otherwise two towns could swap their
// temperatures unnoticed. A line such as "Read more" is the same however often it appears.
fn content_of(wordings: [Text]) -> Fingerprint {
  are_same = wordings.all(other => other == wordings[0])
  if are_same { fingerprint(wordings[0]) } else { fingerprint(wordings.join("\n")) }
}

fn shape_of(block: Block) -> Fingerprint { fingerprint(wording.shape(wording.of(block.text))) }

pub data Marked {
  block: Block,
  history: History,
  is_only_one: Bool,  // No other block in the issue has its shape.
}

pub data MarkedSection { blocks: List<Marked>, was_in_last_issue: Bool }

// Compares an issue with the sender's earlier ones, and then learns from it.
pub fn Habits.read(edit self, issue: [Section]) -> List<MarkedSection> {
  var by_shape = Map<Fingerprint, List<Text>>()
  for section in issue {
    for block in section {
      by_shape.get_or_insert(shape_of(block), []).push(wording.of(block.text))
    }
  }

  var histories = Map<Fingerprint, (History, Bool)>()
  for shape, wordings in by_shape {
    content = content_of(wordings)
    sighting = @sightings.get(shape)
    histories[shape] = (history(sighting, content, @issue_count), wordings.size == 1)
    @sightings[shape] = seen_again(sighting, content, @issue_count)
  }

  wholes = issue.map(section => fingerprint(wording.of(sections.text(section))))
  marked = List.filled_by(issue.size, at => MarkedSection {
    blocks: issue[at].map(block => {
      (found, is_only_one) = histories.get(shape_of(block)) else panic("every shape has a history")
      Marked { block, history: found, is_only_one }
    }),
    was_in_last_issue: @last_sections.has(wholes[at]),
  })

  @last_sections = Set.of(wholes)
  @issue_count += 1
  marked
}
