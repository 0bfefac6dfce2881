// All that's remembered from one digest to the next.
import bytes { Bytes }
import time
import ./blocks { Block }
import ./boilerplate
import ./habits { Habits }
import ./message { Digest }
import ./newsletters { Issue, Posted }
import ./repeats { Told }
import ./sections
import ./story { Number, Story, has_distinct_numbers }

data Sender { habits: Habits, newest: Moment }

pub type Ledger {
  pub readonly held: Map<Number, Story> = Map(),
  pub readonly story_count: Size = 0,
  pub readonly digest_count: Size = 0,
  issue_ids: Set<Text> = Set(),
  senders: Map<Text, Sender> = Map(),
  told: Told,
}
  // No two stories have the same number, and no number is given out again.
  claim every number, story in @held { story.number == number and number <= @story_count }

pub Ledger is Bytes { is_saved = true }

pub fn Ledger.new() -> Ledger { Ledger { told: Told.new() } }

pub fn Ledger.known_ids(self) -> List<Text> { @issue_ids.keys() }

// This tells the person who runs the command what became of the mail.
pub data Intake {
  past_issues: Size = 0,
  issues: Size = 0,
  stories: Size = 0,
  repeats: Size = 0,
  without_text: List<Text> = [],  // Each is an issue's sender and subject.
}

// Learns from the issues that are new, and holds their stories. One that's dated before `since` is
// only learned from.
pub fn Ledger.take_in(edit self, issues: [Issue], since: time.Date, now: Moment) -> Intake {
  // What was held stays held, under the same numbers.
  claim every number, story in old @held { @held.get(number) == story }

  undated = Posted { at: now, day: time.date(now) }
  var intake = Intake {}
  for issue in issues.sorted_by(issue => (issue.posted else undated).at) {
    if @issue_ids.has(issue.id) { continue }
    @issue_ids.add(issue.id)

    posted = issue.posted else undated
    divided = sections.divide(issue.blocks())
    if divided.is_empty() {
      intake.without_text.push("{issue.source}: {issue.subject}")
      continue
    }

    // If an old issue turned up late and were taken for the last one, a report could seem
    // unchanged.
    is_past = posted.day.is_before(since)
    edit sender =
      @senders.get_or_insert(issue.sender, Sender { habits: Habits.new(), newest: posted.at })
    if is_past and posted.at < sender.newest { continue }

    if posted.at > sender.newest { sender.newest = posted.at }
    marked = sender.habits.read(divided)
    if is_past {
      intake.past_issues += 1
      continue
    }

    found = boilerplate.strip(marked)
    fresh = @told.keep_new(issue.sender, @issue_ids.size, found)
    intake.issues += 1
    intake.stories += fresh.size
    intake.repeats += found.size - fresh.size
    for story in fresh {
      story_blocks = story.blocks.map(kept => kept.block)
      @hold(
        issue,
        posted.day,
        if found.size == 1 { headed(story_blocks, issue) } else { story_blocks },
      )
    }
  }

  intake
}

// A letter's subject is its headline, if it has no other.
fn headed(letter: [Block], issue: Issue) -> List<Block> {
  subject = blocks.tidy_line(issue.subject)
  if subject.is_empty() or not sections.headlines(letter).is_empty() { return copy letter }
  [Block { kind: :heading(1), text: subject }] + letter
}

fn Ledger.hold(edit self, issue: Issue, day: time.Date, section: [Block]) {
  @story_count += 1
  @held[@story_count] = Story {
    number: @story_count,
    issue: @issue_ids.size,
    sender: issue.sender,
    source: blocks.tidy_line(issue.source),
    day,
    title: sections.title(section),
    text: sections.text(section),
  }
}

pub data NotHeld { number: Number }

// A request lasts until its story has been sent.
pub fn Ledger.request(edit self, number: Number) {
  claim succeeds == (old @held).has(number)
  claim every other, story in old @held {
    @held.get(other) == if other == number { Story { ..story, status: :requested } } else { story }
  }

  edit story = @held.get(number) else fail NotHeld { number }
  story.status = :requested
}

// Returns the stories for the next digest. One that has been listed waits until it's requested.
pub fn Ledger.candidates(self) -> List<Story> {
  claim every _, story in @held { result.has(story) == (story.status is not :listed) }
  claim every story in result { @held.get(story.number) == story }
  claim has_distinct_numbers(result)

  @held.values().filter(story => story.status is not :listed)
}

pub fn Ledger.record(edit self, digest: Digest) {
  // Every story that wasn't sent is still held, whole, and none that was sent is.
  claim every number, story in old @held {
    digest.sent.has(number) or (@held.get(number) is some(kept) and kept.text == story.text)
  }

  claim every number in digest.sent { not @held.has(number) }

  @digest_count += 1
  sent = Set.of(digest.sent)
  @held.retain((number, _) => not sent.has(number))
  for number in digest.listed {
    if edit @held.get(number) is some(story) and story.status is :unlisted {
      story.status = :listed
    }
  }
}
