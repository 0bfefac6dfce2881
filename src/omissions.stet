// Leaves out the lines that the reader names by their first words, such as photo credits.
import ./blocks { Block }
import ./habits { Marked }
import ./wording { Entry, searchable }

// Says whether a line starts with an entry's whole words, in a row.
fn is_named(line: Str, entries: [Entry]) -> Bool {
  words = "{searchable(line)} "
  entries.any(entry => words.starts_with("{searchable(entry)} "))
}

// Returns none if the block is a paragraph with no other lines.
fn without_named_lines(block: Block, entries: [Entry]) -> Block? {
  if block.kind is not :paragraph { return block }
  lines = block.text.lines().filter(line => not is_named(line, entries))
  if lines.is_empty() { none } else { Block { kind: :paragraph, text: lines.join("\n") } }
}

// A block also counts as changed if only its punctuation has. But "Read more..." in place of
// "Read more" mustn't keep that line in every story from then on.
fn makes_a_report(marked: Marked) -> Bool {
  marked.heads_report
    or (marked.history is :changed | :variable and wording.has_number(marked.block.text))
}

// Returns the blocks that the reader gets of a story. A report stays whole.
pub fn left_of(story: [Marked], entries: [Entry]) -> List<Block> {
  whole = story.map(marked => marked.block)
  if entries.is_empty() or story.any(marked => makes_a_report(marked)) { return whole }

  left = whole.filter_map(block => without_named_lines(block, entries))
  if left.any(block => block.kind is :paragraph) { left } else { whole }
}
