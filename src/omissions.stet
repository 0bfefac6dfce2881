// Leaves out the lines that the reader names by their first words, such as photo credits.
import ./blocks { Block }
import ./habits { Marked }
import ./wording { Entry, searchable }

// Says whether a line starts with an entry's whole words, in a row.
fn is_named(line: Str, entries: [Entry]) -> Bool {
  words = "{searchable(line)} "
  entries.any(entry => words.starts_with("{searchable(entry)} "))
}

spec fn has_other_line(block: Block, entries: [Entry]) -> Bool {
  block.kind is :paragraph and any line in block.text.lines() { not is_named(line, entries) }
}

// Returns none if the block is a paragraph with no other lines.
fn without_named_lines(block: Block, entries: [Entry]) -> Block? {
  claim if block.kind is :paragraph {
    (result is not none) == has_other_line(block, entries)
      and if result is some(kept) {
        kept.kind is :paragraph
          and kept.text == block.text.lines().filter(line => not is_named(line, entries)).join("\n")
      }
  } else {
    result == block
  }

  claim every line in block.text.lines() {
    is_named(line, entries) or (result is some(kept) and kept.text.contains(line))
  }

  if block.kind is not :paragraph { return block }
  lines = block.text.lines().filter(line => not is_named(line, entries))
  proof joined_has_each(lines)
  if lines.is_empty() { none } else { Block { kind: :paragraph, text: lines.join("\n") } }
}

proof fn joined_has_each(lines: [Str]) {
  claim every line in lines { lines.join("\n").contains(line) }

  if not lines.is_empty() { joined_has_each(lines[..lines.size - 1]) }
}

// A block also counts as changed if only its punctuation has. But "Read more..." in place of
// "Read more" mustn't keep that line in every story from then on.
fn makes_a_report(marked: Marked) -> Bool {
  marked.heads_report
    or (marked.history is :changed | :variable and wording.has_number(marked.block.text))
}

// Returns the blocks that the reader gets of a story. A report stays whole.
pub fn left_of(story: [Marked], entries: [Entry]) -> List<Block> {
  spec given = story.map(marked => marked.block)

  // The entries never cost a heading, or a line that starts with none of them.
  claim result.filter(block => block.kind is :heading(_))
    == given.filter(block => block.kind is :heading(_))

  claim every block in given {
    every line in block.text.lines() {
      is_named(line, entries) or any kept in result { kept.text.contains(line) }
    }
  }

  // Nothing goes if there are no entries, or from a story whose numbers have ever changed, or from
  // one under a report's headline.
  spec is_report = any marked in story {
    marked.heads_report
      or (marked.history is :changed | :variable and wording.has_number(marked.block.text))
  }

  claim if entries.is_empty() or is_report { result == given }

  // Any other story loses all of its named lines, unless it has no others below its headings.
  claim if not entries.is_empty() and not is_report {
    result
      == if given.any(block => has_other_line(block, entries)) {
        given.filter_map(block => without_named_lines(block, entries))
      } else {
        given
      }
  }

  whole = story.map(marked => marked.block)
  if entries.is_empty() or story.any(marked => makes_a_report(marked)) { return whole }

  var left = List<Block>()
  for at, block in whole {
    invariant left == whole[..at].filter_map(done => without_named_lines(done, entries))
    invariant left.filter(done => done.kind is :heading(_))
      == whole[..at].filter(done => done.kind is :heading(_))

    invariant left.any(done => done.kind is :paragraph)
      == any done in whole[..at] { has_other_line(done, entries) }

    if without_named_lines(block, entries) is some(kept) { left.push(kept) }
  }

  if left.any(block => block.kind is :paragraph) { left } else { whole }
}
