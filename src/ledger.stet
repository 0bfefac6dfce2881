// All that's remembered from one digest to the next.
import bytes { Bytes }
import time
import ./alerts { Alerts }
import ./blocks { Block }
import ./boilerplate
import ./copies { Copies }
import ./editions { Catalog, Contents }
import ./habits { Habits, TrackedSection }
import ./letters { Letters }
import ./message { Digest }
import ./newsletters { Issue, Posted }
import ./omissions
import ./repeats { Told, has_changed, key_of }
import ./sections
import ./story { Number, Story, Title, has_distinct_numbers }
import ./wording { Entry, Fingerprint }

data Sender {
  habits: Habits,
  newest: Moment,
  letters: Letters = Letters.new(),
  alerts: Alerts = Alerts.new(),
  copies: Copies = Copies.new(),
}

pub type Ledger {
  pub readonly held: Map<Number, Story> = Map(),
  pub readonly story_count: Size = 0,
  pub readonly digest_count: Size = 0,
  issue_ids: Set<Text> = Set(),
  senders: Map<Text, Sender> = Map(),
  told: Told,
  catalog: Catalog = Catalog.new(),
}
  // No two stories have the same number, and no number is given out again.
  claim every number, story in @held { story.number == number and number <= @story_count }

pub Ledger is Bytes { is_saved = true }

pub fn Ledger.new() -> Ledger { Ledger { told: Told.new() } }

pub fn Ledger.known_ids(self) -> List<Text> { @issue_ids.keys() }

// This tells the person who runs the command what became of the mail.
pub data Intake {
  past_issues: Size = 0,
  issues: Size = 0,
  stories: Size = 0,
  repeats: Size = 0,
  without_text: List<Text> = [],  // Each is an issue's sender and subject.
}

spec fn Ledger.adds_to(self, before: Ledger) -> Bool {
  @story_count >= before.story_count
    and (every number, story in before.held { @held.get(number) == story })
    and every number, _ in @held { before.held.has(number) or number > before.story_count }
}

// Learns from the issues that are new, and holds their stories without the lines that `omit` names.
// One that's dated before `since` is only learned from.
pub fn Ledger.take_in(
  edit self,
  issues: [Issue],
  since: time.Date,
  now: Moment,
  omit: [Entry] = [],
) -> Intake {
  // What was held stays held, under the same numbers, and the other stories get new ones.
  claim @adds_to(old self)

  // Each issue gets its turn, and no other counts as read. `take_issue` says what's held of it.
  claim every id in @issue_ids {
    (old @issue_ids).has(id) or any issue in issues { issue.id == id }
  }

  claim every issue in issues {
    any Ledger.take_issue(_, taken, posted, first_day, _, entries, _) returned _ {
      taken == issue
        and first_day == since
        and entries == omit
        and posted.day == (issue.posted?.day else time.date(now))
    }
  }

  undated = Posted { at: now, day: time.date(now) }
  var intake = Intake {}
  for issue in issues.sorted_by(issue => (issue.posted else undated).at) {
    @take_issue(issue, issue.posted else undated, since, now, omit, edit intake)
  }

  intake
}

// Returns what reading an issue next would teach, and the stories that it would find. This is only
// for claims.
fn Ledger.preview(
  self,
  issue: Issue,
  posted: Posted,
  omit: [Entry],
) -> (Habits, List<TrackedSection>) {
  var habits = @senders.get(issue.sender)?.habits else Habits.new()
  var past_letters = @senders.get(issue.sender)?.letters else Letters.new()
  var past_alerts = @senders.get(issue.sender)?.alerts else Alerts.new()
  tracked = habits.read(sections.divide(issue.blocks()))
  update = past_letters.read(issue.subject, tracked)
  stories = if update is some(letter) { [letter] } else { boilerplate.strip(tracked) }
  (
    habits,
    past_alerts.read(issue.subject, posted.at, tracked, with_remainders(stories, issue, omit)),
  )
}

// The claims on `left_of` say which lines a story may lose, and with no entries it loses none.
spec fn has_all_of(held: Story, story: TrackedSection, omit: [Entry]) -> Bool {
  held.text.bytes.ends_with(sections.laid_out(omissions.left_of(story, omit)))
}

// Says whether a story is held for the next digest, under a higher number than `last`.
spec fn Ledger.holds_after(self, last: Size, story: TrackedSection, omit: [Entry]) -> Bool {
  any number, held in @held {
    number > last and held.status is :unlisted and has_all_of(held, story, omit)
  }
}

fn Ledger.take_issue(
  edit self,
  issue: Issue,
  posted: Posted,
  since: time.Date,
  now: Moment,
  omit: [Entry],
  edit intake: Intake,
) {
  claim @adds_to(old self)
  claim every id: Text {
    @issue_ids.has(id) == ((old @issue_ids).has(id) or id == issue.id)
  }

  // An issue teaches its own sender's habits, and no one else's.
  claim every other: Text {
    other == issue.sender or identical(@senders.get(other), (old @senders).get(other))
  }

  spec is_unread = not (old @issue_ids).has(issue.id)
  spec is_wanted = is_unread and not posted.day.is_before(since)
  spec has_newer = (old @senders).get(issue.sender) is some(before) and posted.at < before.newest
  claim if (old self).preview(issue, posted, omit) returns (learned, _) {
    if (is_wanted or (is_unread and not has_newer))
        and not sections.divide(issue.blocks()).is_empty() {
      @senders.get(issue.sender) is some(known) and identical(known.habits, learned)
    } else {
      identical(@senders.get(issue.sender), (old @senders).get(issue.sender))
    }
  }

  // Only its stories are added, and none of them that's a plain repeat.
  claim if (old self).preview(issue, posted, omit) returns (_, found) {
    every number, added in @held {
      (old @held).has(number)
        or (is_wanted and any story in found {
          has_all_of(added, story, omit) and (old @told).may_tell(issue.sender, story)
        })
    }
  }

  // They count as late just when a newer issue came first.
  claim every number, added in @held { (old @held).has(number) or added.is_late == has_newer }

  // Each of its stories has come before in another form, or else counts as told from now on.
  claim if is_wanted and (old self).preview(issue, posted, omit) returns (_, found) {
    every at, story in found {
      @told.has(key_of(story))
        or @told.has_remainder(story.remainder)
        or (old @told).had_other_form(issue.sender, story, found[..at])
    }
  }

  // A story doesn't count as told until it's held.
  claim if (old self).preview(issue, posted, omit) returns (_, found) {
    every key: Fingerprint {
      if @told.has(key) and not (old @told).has(key) {
        any story in found {
          key_of(story) == key and @holds_after(old @story_count, story, omit)
        }
      }
    }
  }

  claim if (old self).preview(issue, posted, omit) returns (_, found) {
    every left: Fingerprint {
      if @told.has_remainder(left) and not (old @told).has_remainder(left) {
        any story in found {
          story.remainder == left and @holds_after(old @story_count, story, omit)
        }
      }
    }
  }

  // A report whose numbers have changed is held, even if it was told before. So is an alert or a
  // letter that has a news reason.
  claim if is_wanted and (old self).preview(issue, posted, omit) returns (_, found) {
    every changed in found {
      if has_changed(changed)
          and key_of(changed) returns key
          and not (old @told).has_just_had(issue.sender, key) {
        any story in found {
          key_of(story) == key and @holds_after(old @story_count, story, omit)
        }
      }
    }
  }

  if @issue_ids.has(issue.id) { return }
  @issue_ids.add(issue.id)

  divided = sections.divide(issue.blocks())
  if divided.is_empty() {
    return intake.without_text.push("{issue.source}: {issue.subject}")
  }

  // If an old issue turned up late and were taken for the last one, a report could seem unchanged.
  is_past = posted.day.is_before(since)
  edit sender =
    @senders.get_or_insert(issue.sender, Sender { habits: Habits.new(), newest: posted.at })
  is_late = posted.at < sender.newest
  if is_past and is_late { return }

  if not is_late { sender.newest = posted.at }
  tracked = sender.habits.read(divided)
  update = sender.letters.read(issue.subject, tracked)
  stories = if update is some(letter) { [letter] } else { boilerplate.strip(tracked) }
  found =
    sender.alerts.read(issue.subject, posted.at, tracked, with_remainders(stories, issue, omit))
  if is_past {
    intake.past_issues += 1
    return
  }

  fresh = @told.keep_new(issue.sender, @issue_ids.size, found)
  intake.issues += 1
  intake.stories += fresh.size
  intake.repeats += found.size - fresh.size
  repeated = sender.copies.read(@issue_ids.size, issue.subject, tracked, found, @told)
  is_alert = found.size == 1
  @hold_all(fresh, issue, posted.day, is_late, is_alert, omit)

  // An issue that's dated in the future would outdate all that its sender has yet to send.
  date = min(posted.at, now)
  titles = found.map(story => title_of(story, issue, is_alert))
  @catalog.add(@issue_ids.size, Contents { sender: issue.sender, date, titles }, repeated)
}

// Two stories that only differ in their omitted lines would read the same in a digest.
fn with_remainders(
  take stories: List<TrackedSection>,
  issue: Issue,
  omit: [Entry],
) -> List<TrackedSection> {
  if omit.is_empty() { return stories }

  is_alert = stories.size == 1
  for edit story in stories {
    text = sections.text(as_held(story, issue, is_alert, omit))
    story.remainder = wording.fingerprint(wording.of(text))
  }

  stories
}

fn Ledger.hold_all(
  edit self,
  stories: [TrackedSection],
  issue: Issue,
  day: time.Date,
  is_late: Bool,
  is_alert: Bool,
  omit: [Entry],
) {
  claim @adds_to(old self)
  claim every story in stories { @holds_after(old @story_count, story, omit) }
  claim every number, added in @held {
    (old @held).has(number) or any story in stories { has_all_of(added, story, omit) }
  }

  claim every number, added in @held { (old @held).has(number) or added.is_late == is_late }
  claim identical(@told, old @told)

  for story in stories {
    text = sections.text(as_held(story, issue, is_alert, omit))
    @hold(issue, day, is_late, key_of(story), title_of(story, issue, is_alert), text)
  }
}

// A story with no headline keeps its first words as its title, even if their line is left out.
fn title_of(story: TrackedSection, issue: Issue, is_alert: Bool) -> Title {
  sections.title(as_held(story, issue, is_alert, []))
}

fn as_held(story: TrackedSection, issue: Issue, is_alert: Bool, omit: [Entry]) -> List<Block> {
  claim sections.laid_out(result).ends_with(sections.laid_out(omissions.left_of(story, omit)))

  story_blocks = omissions.left_of(story, omit)
  if is_alert { headed(story_blocks, issue) } else { story_blocks }
}

// An alert is the only story of its issue, so the subject is its headline if it has no other.
fn headed(alert: [Block], issue: Issue) -> List<Block> {
  claim sections.text(result).ends_with(sections.text(alert))

  subject = blocks.tidy_line(issue.subject)
  if subject.is_empty() or not sections.headlines(alert).is_empty() { return copy alert }
  headline = Block { kind: :heading(1), text: subject }
  proof sections.heading_keeps_text(headline, alert)
  [headline] + alert
}

fn Ledger.hold(
  edit self,
  issue: Issue,
  day: time.Date,
  is_late: Bool,
  key: Fingerprint,
  take title: Title,
  take text: Text,
) {
  @story_count += 1
  @held[@story_count] = Story {
    number: @story_count,
    issue: @issue_ids.size,
    sender: issue.sender,
    source: blocks.tidy_line(issue.source),
    address: issue.address,
    day,
    is_late,
    key,
    title,
    text,
  }
}

// Works out which of the held stories are outdated editions of these entries.
pub fn Ledger.judge_editions(edit self, entries: [Entry]) {
  claim identical(self, Ledger { ..old self, held: @held })
  claim every number, story in old @held {
    @held.get(number) is some(judged) and judged == Story { ..story, currency: judged.currency }
  }

  // The answer doesn't depend on the last one, and with no entries every story is current.
  claim if @catalog.survey(entries) returns survey {
    every number, story in old @held {
      @held.get(number)?.currency == match editions.entry_of(story.title, entries) {
        some(entry) => survey.currency_of(story, entry, @catalog.repeats_of(story, @told))
        none => :current
      }
    }
  }

  survey = @catalog.survey(entries)
  for _, edit story in @held {
    story.currency = match editions.entry_of(story.title, entries) {
      some(entry) => survey.currency_of(story, entry, @catalog.repeats_of(story, @told))
      none => :current
    }
  }
}

// Returns the numbers of the held stories that aren't outdated.
pub fn Ledger.current_numbers(self) -> Set<Number> {
  Set.of(@held.filter_map((number, story) => if story.currency is :outdated {
    none
  } else {
    number
  }))
}

// The reader may have been told that a listed story was outdated, so one that's current again can't
// go on waiting for a request.
pub fn Ledger.offer_again(edit self, numbers: Set<Number>) {
  claim identical(self, Ledger { ..old self, held: @held })
  claim every number, story in old @held {
    is_offered = numbers.has(number) and story.status is :listed
    @held.get(number) == if is_offered { Story { ..story, status: :unlisted } } else { story }
  }

  for number, edit story in @held {
    if numbers.has(number) and story.status is :listed { story.status = :unlisted }
  }
}

pub data NotHeld { number: Number }

// A request lasts until its story has been sent.
pub fn Ledger.request(edit self, number: Number) {
  claim succeeds == (old @held).has(number)
  claim identical(self, Ledger { ..old self, held: @held })
  claim every other, story in old @held {
    @held.get(other) == if other == number { Story { ..story, status: :requested } } else { story }
  }

  edit story = @held.get(number) else fail NotHeld { number }
  story.status = :requested
}

// Returns the stories for the next digest. One that has been listed, or is outdated, waits until
// it's requested.
pub fn Ledger.candidates(self) -> List<Story> {
  claim every _, story in @held {
    result.has(story)
      == (story.status is :requested or (story.status is :unlisted and story.currency != :outdated))
  }

  claim every story in result { @held.get(story.number) == story }
  claim has_distinct_numbers(result)

  @held.values().filter(story => story.status is not :listed and not story.is_withheld())
}

// Returns the outdated editions that the reader hasn't asked for or been told of, in rising order.
pub fn Ledger.unnamed(self) -> List<Number> {
  claim result.is_sorted()
  claim every number: Number {
    result.has(number)
      == (@held.get(number) is some(story)
        and story.currency is :outdated
        and story.status is not :requested
        and not story.was_named)
  }

  stories = @held.values().filter(story => story.is_withheld() and not story.was_named)
  stories.map(story => story.number).sorted()
}

pub fn Ledger.record(edit self, digest: Digest) {
  // Every story that wasn't sent is still held, whole, and none that was sent is.
  claim every number, story in old @held {
    digest.sent.has(number) or (@held.get(number) is some(kept) and kept.text == story.text)
  }

  claim every number in digest.sent { not @held.has(number) }

  // A story isn't left to wait for a request unless the reader has been shown its number. Nor does
  // it count as named until then.
  claim every number, story in @held {
    (old @held).get(number) is some(before)
      and story == Story { ..before, status: story.status, was_named: story.was_named }
  }

  claim every number, story in @held {
    if (old @held).get(number) is some(before) {
      is_newly_listed = before.status is :unlisted and digest.listed.has(number)
      story.status == if is_newly_listed { :listed } else { before.status }
    }
  }

  claim every number, story in @held {
    story.was_named == ((old @held).get(number)?.was_named == true or digest.named.has(number))
  }

  // A sent story is still known as told, and its number isn't free again.
  claim identical(self, Ledger { ..old self, held: @held, digest_count: old @digest_count + 1 })

  @digest_count += 1
  sent = Set.of(digest.sent)
  @held.retain((number, _) => not sent.has(number))
  for number in digest.listed {
    if edit @held.get(number) is some(story) and story.status is :unlisted {
      story.status = :listed
    }
  }

  for number in digest.named {
    if edit @held.get(number) is some(story) { story.was_named = true }
  }
}
