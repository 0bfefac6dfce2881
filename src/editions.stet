// An edition is a story that a later one replaces, such as a daily road report. The reader says
// which stories those are, by some words of their titles.
import ./wording { searchable }

pub type Entry = Text where searchable(it) != "", "needs a letter or a digit"

// Returns the position of the first entry whose whole words are in a title, in a row.
pub fn entry_of(title: Str, entries: [Entry]) -> Int? {
  entries.find_where(entry => "{searchable(title)} ".contains("{searchable(entry)} "))
}
