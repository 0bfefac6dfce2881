// Leaves out the lines that the reader names by their first words, such as photo credits.
import unicode
import ./blocks { Block }
import ./habits { Tracked, TrackedSection }
import ./wording { Entry, searchable }

// Says whether a line starts with an entry's whole words, in a row.
fn is_named(line: Str, entries: [Entry]) -> Bool {
  words = "{searchable(line)} "
  entries.any(entry => words.starts_with("{searchable(entry)} "))
}

fn starts_in_lower_case(line: Str) -> Bool {
  blocks.without_strike_notes(line).chars.first() is some(first) and unicode.is_lower(first)
}

// Says whether a paragraph has a line at `at` that continues the one above it.
fn runs_on(lines: [Str], at: Int) -> Bool {
  0 < at < lines.size and starts_in_lower_case(lines[at])
}

fn has_several_cells(row: Str) -> Bool {
  row.split('|').list().count(cell => not cell.is_blank()) > 1
}

// A named line may be part of a wrapped sentence, or have news beside it in a table.
fn is_left_out(block: Block, lines: [Str], at: Int, entries: [Entry]) -> Bool {
  line = lines.get(at) else return false
  is_named(line, entries)
    and not (runs_on(lines, at) or runs_on(lines, at + 1))
    and not (block.is_table and has_several_cells(line))
}

spec fn other_lines(block: Block, entries: [Entry]) -> [Str] {
  lines = block.text.lines()
  range_list(0, lines.size)
    .filter_map(at => if is_left_out(block, lines, at, entries) { none } else { lines.get(at) })
}

spec fn has_other_line(block: Block, entries: [Entry]) -> Bool {
  block.kind is :paragraph and not other_lines(block, entries).is_empty()
}

// Returns none if the block has no other lines. A marked heading always stays.
fn without_named_lines(block: Block, entries: [Entry]) -> Block? {
  claim if block.kind is :paragraph or block.is_guessed {
    (result is none) == other_lines(block, entries).is_empty()
      and if result is some(kept) {
        kept.kind == block.kind
          and kept.is_guessed == block.is_guessed
          and kept.text == other_lines(block, entries).join("\n")
      }
  } else {
    result == block
  }

  claim every at, line in block.text.lines() {
    is_left_out(block, block.text.lines(), at, entries)
      or (result is some(kept) and kept.text.contains(line))
  }

  if not (block.kind is :paragraph or block.is_guessed) { return block }
  lines = block.text.lines()
  var others = List<Str>()
  for at, line in lines {
    if not is_left_out(block, lines, at, entries) { others.push(line) }
  }

  proof joined_has_each(others)
  if others.is_empty() { none } else { Block { ..block, text: others.join("\n") } }
}

proof fn joined_has_each(lines: [Str]) {
  claim every line in lines { lines.join("\n").contains(line) }

  if not lines.is_empty() { joined_has_each(lines[..lines.size - 1]) }
}

// A block also counts as changed if only its punctuation has. But "Read more..." in place of
// "Read more" mustn't keep that line in every story from then on.
fn makes_a_report(tracked: Tracked) -> Bool {
  tracked.heads_report
    or (tracked.history is :changed | :variable and wording.has_number(tracked.block.text))
}

// A letter's numbers may be in its subject, as in "Klondike: 15 cm". One that has a news reason has
// that subject as its first block.
fn reports_in_subject(story: TrackedSection) -> Bool {
  story.trace.news_reason is some(:new_subject | :new_signature)
    and story.blocks.first() is some(subject)
    and wording.has_number(subject.block.text)
}

fn keeps_every_line(story: TrackedSection) -> Bool {
  reports_in_subject(story) or story.blocks.any(tracked => makes_a_report(tracked))
}

// A heading that starts a story is its headline, and stays even if it was guessed.
spec fn shortened(story: [Block], entries: [Entry]) -> [Block] {
  start = if story.first()?.kind is some(:heading(_)) { 1 } else { 0 }
  story[..start] + story[start..].filter_map(block => without_named_lines(block, entries))
}

// Returns the blocks that the reader gets of a story. A report stays whole.
pub fn left_of(story: TrackedSection, entries: [Entry]) -> List<Block> {
  spec given = story.blocks.map(tracked => tracked.block)

  // The entries never cost a marked heading, a headline that starts its story, or a line that
  // starts with none of them.
  claim result.filter(block => block.is_marked_heading())
    == given.filter(block => block.is_marked_heading())

  claim if given.first() is some(top) and top.kind is :heading(_) { result.first() == top }

  claim every block in given {
    every line in block.text.lines() {
      is_named(line, entries) or any kept in result { kept.text.contains(line) }
    }
  }

  // Nor do they cost a row with several filled cells, or either of two lines that run together.
  claim every block in given {
    every at, line in block.text.lines() {
      if (block.is_table and has_several_cells(line))
          or runs_on(block.text.lines(), at)
          or runs_on(block.text.lines(), at + 1) {
        any kept in result { kept.text.contains(line) }
      }
    }
  }

  // Nothing goes if there are no entries, or from a story whose numbers have ever changed, or from
  // one under a report's headline, or from a letter that's news under a subject with a number.
  spec is_report = (any tracked in story.blocks {
    tracked.heads_report
      or (tracked.history is :changed | :variable and wording.has_number(tracked.block.text))
  })
    or (story.trace.news_reason is some(:new_subject | :new_signature)
      and given.first() is some(subject)
      and wording.has_number(subject.text))

  claim if entries.is_empty() or is_report { result == given }

  // Any other story loses the rest of its named lines, unless it would have no paragraph left.
  claim if not entries.is_empty() and not is_report {
    result
      == if given.any(block => has_other_line(block, entries)) {
        shortened(given, entries)
      } else {
        given
      }
  }

  whole = story.blocks.map(tracked => tracked.block)
  if entries.is_empty() or keeps_every_line(story) { return whole }

  var left = List<Block>()
  for at, block in whole {
    invariant left == shortened(whole[..at], entries)
    invariant left.filter(done => done.is_marked_heading())
      == whole[..at].filter(done => done.is_marked_heading())

    invariant left.any(done => done.kind is :paragraph)
      == any done in whole[..at] { has_other_line(done, entries) }

    invariant if at > 0 and whole[0].kind is :heading(_) { left.first() == whole[0] }
    invariant every done in whole[..at] {
      every number, line in done.text.lines() {
        is_left_out(done, done.text.lines(), number, entries)
          or any kept in left { kept.text.contains(line) }
      }
    }

    if at == 0 and block.kind is :heading(_) {
      left.push(block)
    } else if without_named_lines(block, entries) is some(kept) {
      left.push(kept)
    }
  }

  if left.any(block => block.kind is :paragraph) { left } else { whole }
}
