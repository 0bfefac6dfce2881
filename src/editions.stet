// An edition is a story that a later one replaces, such as a daily road report. The reader says
// which stories those are, by some words of their titles.
import bytes { Bytes }
import ./story { Currency, Story }
import ./wording { searchable }

pub type Entry = Text where searchable(it) != "", "needs a letter or a digit"

// Returns the position of the first entry whose whole words are in a title, in a row.
pub fn entry_of(title: Str, entries: [Entry]) -> Int? {
  entries.find_where(entry => "{searchable(title)} ".contains("{searchable(entry)} "))
}

// This has the title of each of an issue's stories, even one that was dropped as a repeat.
pub data Contents { sender: Text, date: Moment, titles: List<Text> }

// The entries may change, so this keeps what any of them would need to know of the mail.
pub type Catalog { issues: Map<Size, Contents> = Map() }

pub Catalog is Bytes

pub fn Catalog.new() -> Catalog { Catalog {} }

pub fn Catalog.add(edit self, issue: Size, take contents: Contents) { @issues[issue] = contents }

// A series is a sender and the position of an entry.
type Series = (Text, Int)

// An issue had an edition of each of these entries.
data Surveyed { sender: Text, date: Moment, entries: List<Int> }

// This is the catalog as some entries see it, with the date of each series' newest issue.
pub type Survey { issues: Map<Size, Surveyed>, newest: Map<Series, Moment> }

pub fn Catalog.survey(self, entries: [Entry]) -> Survey {
  var issues = Map<Size, Surveyed>()
  for number, issue in @issues {
    found = issue.titles.filter_map(title => entry_of(title, entries))
    issues[number] = Surveyed { sender: issue.sender, date: issue.date, entries: found }
  }

  Survey { newest: newest_dates(issues), issues }
}

fn newest_dates(issues: Map<Size, Surveyed>) -> Map<Series, Moment> {
  var newest = Map<Series, Moment>()
  for _, issue in issues {
    for entry in issue.entries {
      edit date = newest.get_or_insert((issue.sender, entry), issue.date)
      if issue.date > date { date = issue.date }
    }
  }

  newest
}

// Says whether an issue has an edition of a series that's dated after this.
fn Survey.has_newer(self, sender: Str, entry: Int, date: Moment) -> Bool {
  @newest.get((sender, entry)) is some(newest) and newest > date
}

// Judges a story that's an edition of this entry.
pub fn Survey.currency_of(self, story: Story, entry: Int) -> Currency {
  // An older ledger didn't keep its issues' times.
  own = @issues.get(story.issue) else return :current
  if @has_newer(story.sender, entry, own.date) { :outdated } else { :current }
}
