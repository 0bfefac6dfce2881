// Leaves out the lines that the reader names by their first words, such as photo credits.
import ./wording { Entry, searchable }

// Says whether a line starts with an entry's whole words, in a row.
pub fn is_named(line: Str, entries: [Entry]) -> Bool {
  words = "{searchable(line)} "
  entries.any(entry => words.starts_with("{searchable(entry)} "))
}
