// An alert is the only story of its issue. Its headline may change with its news, as when "Dempster
// closed" gives way to "Dempster open", so two alerts are related if their headlines share a word.
import bytes { Bytes }
import ./blocks
import ./habits { Tracked, TrackedSection }
import ./moves
import ./repeats { key_of }
import ./sections
import ./wording { Fingerprint, fingerprint }

// The last of some issues, in the order that they were read and by date. A late one parts the two.
data Latest { issue: Size, date: Moment }

fn Latest.note(edit self, next: Latest) {
  @issue = next.issue
  if next.date > @date { @date = next.date }
}

fn Latest.is_between(self, earlier: Latest, now: Latest) -> Bool {
  earlier.issue < @issue or earlier.date < @date <= now.date
}

pub type Alerts {
  issue_count: Size = 0,
  by_story: Map<Fingerprint, Latest> = Map(),  // The sender sent each then, as an alert or not.
  by_word: Map<Fingerprint, Latest> = Map(),   // An alert's headline had each then.

  // Each of the last issue's sections has been in every issue since this one.
  run_starts: Map<Fingerprint, Size> = Map(),
}

pub Alerts is Bytes

pub fn Alerts.new() -> Alerts { Alerts {} }

// Leaves out a masthead, which all of a sender's alerts would share.
fn headline_words(alert: [Tracked], subject: Str) -> List<Fingerprint> {
  masthead = moves.above_headline(alert).count(tracked => tracked.is_in_header)
  headlines = sections.headlines(alert[masthead..].map(tracked => tracked.block))
  headline = if headlines.is_empty() { blocks.tidy_line(subject) } else { headlines.join(" ") }
  wording.words(blocks.without_strike_notes(headline)).map(word => fingerprint(word))
}

fn Alerts.alert_in(self, issue: [TrackedSection], stories: [TrackedSection]) -> TrackedSection? {
  claim if stories is [only] { result is some(alert) and identical(alert, only) }

  candidates = match stories {
    // An alert that has run for three issues is taken for boilerplate, but is the newest of that.
    [] => {
      newest = @run_starts.values().max()
      issue.filter(section => @run_starts.get(section.trace.whole) == newest)
    }
    [only] => return only

    // In a sender's second issue, the header and the footer still pass for stories.
    else => stories.filter(story => not (@issue_count == 1 and story.was_in_last_issue))
  }

  if candidates is [only] { only } else { none }
}

// Says whether a related alert has come since the sender last sent this one.
fn Alerts.has_changed_back(self, alert: TrackedSection, words: [Fingerprint], now: Latest) -> Bool {
  var forms = alert.trace.forms.keys() + [key_of(alert), alert.trace.whole]
  if alert.remainder is some(remainder) { forms.push(remainder) }
  sendings = forms.filter_map(form => @by_story.get(form))

  // An older ledger doesn't say when a story was sent, but it knows the story's blocks.
  was_sent =
    not sendings.is_empty() or alert.blocks.all(tracked => tracked.history is not :new | :changed)

  was_sent
    and words
      .filter_map(word => @by_word.get(word))
      .any(related => sendings.all(sending => related.is_between(sending, now)))
}

// Learns from an issue and returns its stories, in which an alert that has changed back says so.
pub fn Alerts.read(
  edit self,
  subject: Str,
  date: Moment,
  issue: [TrackedSection],
  take stories: List<TrackedSection>,
) -> List<TrackedSection> {
  claim if every story in old stories { moves.is_safe_for(story.trace, story.blocks) } {
    every story in result { moves.is_safe_for(story.trace, story.blocks) }
  }

  claim if issue.is_empty() and (old stories).is_empty() { result.is_empty() }

  // No story is lost or cut.
  claim every at, story in old stories { result.get(at)?.blocks == story.blocks }

  // One that's news already keeps its own reason.
  claim every at, story in old stories {
    if story.trace.news_reason is some(reason) { result.get(at)?.trace.news_reason == reason }
  }

  now = Latest { issue: @issue_count, date }
  wholes = issue.map(section => section.trace.whole)
  @run_starts = Map.of(wholes, whole => (whole, @run_starts.get(whole) else now.issue))

  var changed_back: TrackedSection? = none
  if @alert_in(issue, stories) is some(alert) {
    words = headline_words(alert.blocks, subject)
    needs_reason = stories.size <= 1 and alert.trace.news_reason is none
    if needs_reason and @has_changed_back(alert, words, now) { changed_back = alert }
    for word in words { @by_word.get_or_insert(word, now).note(now) }
  }

  if changed_back is some(alert) {
    stories = [TrackedSection { ..alert, trace: alert.trace.as_news(:changed_back) }]
  }

  // Only the stories at either end can be less than their whole sections.
  ends = (stories.first_items(1) + stories.last_items(1)).map(story => key_of(story))
  for form in wholes + ends + stories.filter_map(story => story.remainder) {
    @by_story.get_or_insert(form, now).note(now)
  }

  @issue_count += 1
  stories
}
