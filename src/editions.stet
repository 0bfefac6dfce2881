// An edition is a story that a later one replaces, such as a daily road report. The reader says
// which stories those are, by some words of their titles.
import bytes { Bytes }
import ./repeats { Told }
import ./story { Currency, Story, Title }
import ./wording { Entry, Fingerprint, searchable }

// Says whether a text has an entry's whole words, in a row.
fn matches(text: Str, entry: Entry) -> Bool {
  "{searchable(text)} ".contains("{searchable(entry)} ")
}

// Returns the position of the first entry that a title matches.
pub fn entry_of(title: Title, entries: [Entry]) -> Int? {
  entries.find_where(entry => match title.peers {
    some((upper, lower)) => matches(upper, entry) and matches(lower, entry)
    none => matches(title.text, entry)
  })
}

// This has the title of each of an issue's stories, even one that was dropped as a repeat.
pub data Contents { sender: Text, date: Moment, titles: List<Title> }

pub Contents is Bytes {
  version = 2
  fn upgrade(take old: ContentsV1) -> Contents {
    Contents { sender: old.sender, date: old.date, titles: old.titles.map(text => Title { text }) }
  }
}

data ContentsV1 { sender: Text, date: Moment, titles: List<Text> }
pub ContentsV1 is Bytes

// The entries may change, so this keeps what any of them would need to know of the mail.
pub type Catalog {
  issues: Map<Size, Contents> = Map(),
  repeats: Map<Fingerprint, List<Size>> = Map(),  // These issues repeated each story.
}

pub Catalog is Bytes

pub fn Catalog.new() -> Catalog { Catalog {} }

pub fn Catalog.add(edit self, issue: Size, take contents: Contents, repeated: [Fingerprint]) {
  @issues[issue] = contents
  for key in repeated { @repeats.get_or_insert(key, []).push(issue) }
}

// Returns the issues that repeat a story, if this is its last copy.
pub fn Catalog.repeats_of(self, story: Story, told: Told) -> List<Size> {
  key = story.key else return []
  if told.taken_from(key) == story.issue { @repeats.get(key) else [] } else { [] }
}

// A series is a sender and the position of an entry.
type Series = (Text, Int)

// An issue had an edition of each of these entries.
data Surveyed { sender: Text, date: Moment, entries: List<Int> }

// This is the catalog as some entries see it, with the date of each series' newest issue.
pub type Survey { issues: Map<Size, Surveyed>, newest: Map<Series, Moment> }
  claim are_newest(@newest, @issues)

spec fn are_newest(dates: Map<Series, Moment>, issues: Map<Size, Surveyed>) -> Bool {
  (every _, issue in issues {
    every entry in issue.entries {
      dates.get((issue.sender, entry)) is some(date) and issue.date <= date
    }
  })
    and every (sender, entry), date in dates {
      any _, issue in issues {
        issue.sender == sender and issue.entries.has(entry) and issue.date == date
      }
    }
}

// Says whether no issue of a series is later than this date.
spec fn Survey.ends_by(self, sender: Str, entry: Int, date: Moment) -> Bool {
  every _, issue in @issues {
    if issue.sender == sender and issue.entries.has(entry) { issue.date <= date }
  }
}

spec fn Survey.has_series(self, sender: Str, entry: Int) -> Bool {
  any _, issue in @issues { issue.sender == sender and issue.entries.has(entry) }
}

spec fn Survey.is_a_newest(self, issue: Surveyed) -> Bool {
  any entry in issue.entries { @ends_by(issue.sender, entry, issue.date) }
}

pub fn Catalog.survey(self, entries: [Entry]) -> Survey {
  claim every number: Size { result.issues.has(number) == @issues.has(number) }
  claim every number, issue in @issues {
    result.issues.get(number) is some(seen)
      and seen.sender == issue.sender
      and seen.date == issue.date
      and seen.entries == issue.titles.filter_map(title => entry_of(title, entries))
  }

  var issues = Map<Size, Surveyed>()
  for number, issue in @issues {
    found = issue.titles.filter_map(title => entry_of(title, entries))
    issues[number] = Surveyed { sender: issue.sender, date: issue.date, entries: found }
  }

  Survey { newest: newest_dates(issues), issues }
}

fn newest_dates(issues: Map<Size, Surveyed>) -> Map<Series, Moment> {
  claim are_newest(result, issues)

  var newest = Map<Series, Moment>()
  for _, issue in issues {
    for entry in issue.entries {
      edit date = newest.get_or_insert((issue.sender, entry), issue.date)
      if issue.date > date { date = issue.date }
    }
  }

  newest
}

// Says whether an issue has an edition of a series that's dated after this.
fn Survey.has_newer(self, sender: Str, entry: Int, date: Moment) -> Bool {
  claim result == not @ends_by(sender, entry, date)

  @newest.get((sender, entry)) is some(newest) and newest > date
}

// Says whether a repeat in this issue keeps an edition of this entry current. One that has become
// boilerplate isn't among its issue's entries, so the issue only has to be as new as the newest.
fn Survey.confirms(self, issue: Surveyed, entry: Int) -> Bool {
  issue.entries.any(own => not @has_newer(issue.sender, own, issue.date))
    or (@newest.has((issue.sender, entry)) and not @has_newer(issue.sender, entry, issue.date))
}

// Judges a story that's an edition of this entry, and that these issues repeat.
pub fn Survey.currency_of(self, story: Story, entry: Int, repeats: [Size]) -> Currency {
  // An edition isn't outdated if it came in its series' newest issue, or a newest one repeats it.
  claim if @issues.get(story.issue) is some(own) and @ends_by(story.sender, entry, own.date) {
    result is :current
  }

  claim every number in repeats {
    if @issues.get(number) is some(issue) and @is_a_newest(issue) { result is not :outdated }
  }

  // Any other is, unless a sender has repeated it since their newest issue of its entry.
  claim if @issues.get(story.issue) is some(own) and not @ends_by(story.sender, entry, own.date) {
    (result is not :outdated) == any number in repeats {
      @issues.get(number) is some(issue)
        and (@is_a_newest(issue)
          or (@has_series(issue.sender, entry) and @ends_by(issue.sender, entry, issue.date)))
    }
  }

  // An older ledger didn't keep its issues' times.
  own = @issues.get(story.issue) else return :current
  if not @has_newer(story.sender, entry, own.date) { return :current }

  is_confirmed =
    repeats.any(number => @issues.get(number) is some(issue) and @confirms(issue, entry))

  if not is_confirmed { return :outdated }

  // It's never been outdated if each later issue of its series has repeated it.
  repeating = Set.of(repeats)
  had_lapsed = @issues.any((number, issue) => {
    is_in_series = issue.sender == story.sender and issue.entries.has(entry)
    is_in_series and issue.date > own.date and not repeating.has(number)
  })

  if had_lapsed { :restored } else { :current }
}
