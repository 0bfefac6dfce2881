// Writes the digest: one plain-text email that fits the byte budget.
//
// Quoted-printable encodes each line by itself. So every piece of the message is encoded before
// it's measured, and what's measured is exactly what's sent.
import smtp
import time
import unicode
import ./quoted_printable { decoded }
import ./story { Number, Story, has_distinct_numbers }

pub type Budget = Int where it >= 1

pub data Envelope { sender: smtp.Address, reader: smtp.Address, number: Number, now: Moment }

pub data Digest {
  message: Text,
  sent: List<Number>,        // These stories are in the message.
  listed: List<Number>,      // These are in its list of held stories.
  named: List<Number> = [],  // These are in its line of outdated editions.
}

pub data BudgetTooSmall {}

const title_columns = 60
const source_columns = 24
const list_heading = "Held. Reply with the numbers you want:\r\n"

// A long list mustn't crowd out the stories, so only a third of the room is set aside for it.
const list_share = 3

// A relay adds a Date and a Message-ID that are missing, so leaving them out would save nothing.
fn headers(envelope: Envelope) -> Text {
  (_, domain) = envelope.sender.as_str().cut_last('@')
  id = "{envelope.number}.{envelope.now.seconds()}@{domain else panic("an address has a domain")}"
  "From: {envelope.sender.smtp_text()}\r\n"
    + "To: {envelope.reader.smtp_text()}\r\n"
    + "Subject: Digest {envelope.number}\r\n"
    + "Date: {time.format_http(envelope.now).replace("GMT", "+0000")}\r\n"
    + "Message-ID: <{id}>\r\n"
    + "MIME-Version: 1.0\r\n"
    + "Content-Type: text/plain; charset=utf-8\r\n"
    + "Content-Transfer-Encoding: quoted-printable\r\n\r\n"
}

fn byline(story: Story) -> Text {
  month = time.month_names[story.day.month - 1].first_bytes(3)
  warning = if story.is_behind() { ", not the latest" } else { "" }
  "{unicode.truncate(story.source, source_columns, "...")}, {month} {story.day.day}{warning}"
}

// Returns the bytes that carry a story in the message.
pub fn in_full(story: Story) -> Text {
  // The reader sees the byline and then the whole story, whatever follows it.
  claim every rest: List<u8> {
    decoded(result.bytes + rest) == "# {byline(story)}\n{story.text}\n\n".bytes + decoded(rest)
  }

  quoted_printable.encode("# {byline(story)}\n{story.text}\n\n")
}

// Returns a story's line in the list, which tells the reader what it would cost.
pub fn summary(story: Story) -> Text {
  title = unicode.truncate(story.title.text, title_columns, "...")
  "{story.number}. {title} ({byline(story)}, {in_full(story).size} B)"
}

fn list_entry(story: Story) -> Text { quoted_printable.encode("{summary(story)}\n") }

fn list_ending(unlisted: Int) -> Text { "And {unlisted} more. Reply MORE to see them.\r\n" }

// Takes rising numbers, and writes each run of two or more as a range.
fn outdated_line(numbers: [Number]) -> Text {
  var ranges = List<Text>(), start = 0
  for at, last in numbers {
    if numbers.get(at + 1) == last + 1 { continue }
    ranges.push(if start == at { "{last}" } else { "{numbers[start]}-{last}" })
    start = at + 1
  }

  quoted_printable.encode("Outdated: {ranges.join(", ")}.\n")
}

spec fn numbered(stories: [Story], numbers: [Number]) -> [Story] {
  stories.filter(story => numbers.has(story.number))
}

spec fn stories_text(sent: [Story]) -> [u8] { sent.flat_map(story => in_full(story).bytes) }

spec fn entries_text(listed: [Story]) -> [u8] { listed.flat_map(story => list_entry(story).bytes) }

// The list has a line for each held story with one of these numbers, and counts all the others.
spec fn list_text(held: [Story], numbers: [Number]) -> [u8] {
  if held.is_empty() { return [] }
  listed = numbered(held, numbers)
  list_heading.bytes
    + entries_text(listed)
    + if listed.size < held.size { list_ending(held.size - listed.size).bytes } else { [] }
}

type Draft { text: Text, budget: Budget }
  claim @text.size <= @budget

fn Draft.room(self) -> Int { @budget - @text.size }

// Adds all of the piece if that leaves `spare` bytes, and otherwise none of it.
fn Draft.add(edit self, piece: Str, spare: Int = 0) -> Bool {
  require spare >= 0

  if piece.size > @room() - spare { return false }
  @text.add(piece)
  true
}

// Adds each story that fits, and leaves room to list the others. A requested story may use that
// room too. Returns the numbers of those that were added.
fn Draft.add_stories(edit self, ranked: [Story]) -> List<Number> {
  proved require has_distinct_numbers(ranked)
  claim @budget == old @budget
  claim @text == (old @text).bytes + stories_text(numbered(ranked, result))
  claim every number in result {
    any story in ranked { story.number == number and @text.contains(in_full(story)) }
  }

  claim if (old @text).size + ranked.sum(story => in_full(story).size) <= @budget {
    every story in ranked { result.has(story.number) }
  } else if result.is_empty() {
    @text == old @text
  } else {
    @text.size + list_heading.size + list_ending(ranked.size).size <= @budget
  }

  fits_without_list = ranked.sum(story => in_full(story).size) <= @room()
  list_frame = list_heading.size + list_ending(ranked.size).size
  list_limit = @room() / list_share
  var list_size = ranked.sum(story => list_entry(story).size), sent = List<Number>()
  for at, story in ranked {
    invariant every number in sent {
      any earlier in 0..at { ranked[earlier].number == number }
    }

    invariant @text == (old @text).bytes + stories_text(numbered(ranked[..at], sent))
    invariant list_size >= ranked[at..].sum(next => list_entry(next).size)
    invariant if fits_without_list {
      @text.size + ranked[at..].sum(next => in_full(next).size) <= @budget
        and every earlier in 0..at { sent.has(ranked[earlier].number) }
    } else if sent.is_empty() {
      @text == old @text
    } else {
      @text.size + list_frame <= @budget
    }

    proof numbered_step(ranked, at, sent)
    list_without = list_size - list_entry(story).size
    prove list_without >= ranked[at + 1..].sum(next => list_entry(next).size)
    prove list_without >= 0
    spare = if fits_without_list {
      0
    } else if story.status is :requested {
      list_frame
    } else {
      list_frame + min(list_without, list_limit)
    }

    if @add(in_full(story), spare) {
      sent.push(story.number)
      list_size = list_without
    }
  }

  sent
}

// Lists the held stories that there's room for, and counts the rest. Returns the listed numbers.
fn Draft.add_list(edit self, held: [Story]) -> List<Number> {
  proved require has_distinct_numbers(held)
  claim @budget == old @budget
  claim if succeeds { @text == (old @text).bytes + list_text(held, result) }
  claim if succeeds {
    every number in result {
      any story in held { story.number == number }
    }
  }

  spec room = (old @budget) - (old @text).size - list_heading.size - list_ending(held.size).size
  claim if held.is_empty() or room >= 0 { succeeds }
  claim if succeeds and held.first() is some(first) and list_entry(first).size <= room {
    not result.is_empty()
  }

  if held.is_empty() { return [] }
  if not @add(list_heading) { fail BudgetTooSmall {} }

  all_fit = held.sum(story => list_entry(story).size) <= @room()
  spare = if all_fit { 0 } else { list_ending(held.size).size }
  var listed = List<Number>()
  for at, story in held {
    invariant every number in listed {
      any earlier in 0..at { held[earlier].number == number }
    }

    invariant listed.size == numbered(held[..at], listed).size
    invariant @text
      == (old @text).bytes + list_heading.bytes + entries_text(numbered(held[..at], listed))
    invariant if room >= 0 { @text.size + spare <= @budget }
    invariant if at == 0 { @text.size == (old @text).size + list_heading.size }
    invariant if at > 0 and list_entry(held[0]).size <= room { not listed.is_empty() }
    invariant listed.size <= at
    invariant if all_fit { listed.size == at }
    invariant if listed.size == at {
      all_fit == (held[at..].sum(next => list_entry(next).size) <= @room())
    }

    proof numbered_step(held, at, listed)
    if @add(list_entry(story), spare) { listed.push(story.number) }
  }

  proof fewer_take_less_room(held.size - listed.size, held.size)
  if not all_fit and not @add(list_ending(held.size - listed.size)) { fail BudgetTooSmall {} }
  listed
}

// Takes the stories in the order that the reader wants them. It fails if the message could neither
// carry nor list any of them. It names the `outdated` editions if there's room left for that.
pub fn compose(
  envelope: Envelope,
  ranked: [Story],
  budget: Budget,
  outdated: [Number] = [],
) -> Digest {
  proved require has_distinct_numbers(ranked)

  // The finished message, with its headers and encoding, fits the budget.
  claim if succeeds { result.message.size <= budget }

  // A story only counts as sent if all of it is in the message.
  claim if succeeds {
    every number in result.sent {
      any story in ranked {
        story.number == number and result.message.contains(in_full(story))
      }
    }
  }

  // The message is just its headers, the sent stories, a line for each listed one, a count of the
  // rest and the outdated line. So each story is sent, listed or counted, and no more of a held one
  // is sent.
  claim if succeeds {
    spec held = ranked.filter(story => not result.sent.has(story.number))
    result.message
      == headers(envelope)
        + stories_text(numbered(ranked, result.sent))
        + list_text(held, result.listed)
        + if result.named.is_empty() { [] } else { outdated_line(result.named).bytes }
  }

  // It names all of the outdated editions, or none if their line doesn't fit.
  claim if succeeds {
    result.named == outdated
      or (result.named.is_empty() and result.message.size + outdated_line(outdated).size > budget)
  }

  // A listed story waits for a request, so it only counts as listed if it's in that list.
  claim if succeeds {
    every number in result.listed {
      not result.sent.has(number) and any story in ranked { story.number == number }
    }
  }

  // If there's room for all of the stories, they're all sent.
  claim if not ranked.is_empty()
      and headers(envelope).size + ranked.sum(story => in_full(story).size) <= budget {
    succeeds and every story in ranked { result.sent.has(story.number) }
  }

  // A budget with room to list the first story and count the rest isn't refused.
  claim if ranked.first() is some(first)
      and headers(envelope).size
          + list_heading.size
          + list_entry(first).size
          + list_ending(ranked.size).size
        <= budget {
    succeeds
  }

  var draft = Draft { text: "", budget }
  if not draft.add(headers(envelope)) { fail BudgetTooSmall {} }

  sent = draft.add_stories(ranked)
  is_sent = Set.of(sent)
  unsent = ranked.filter(story => not is_sent.has(story.number))
  prove unsent == ranked.filter(story => not sent.has(story.number))
  prove if sent.is_empty() { unsent == ranked }
  proof fewer_take_less_room(unsent.size, ranked.size)
  listed = draft.add_list(unsent)
  if sent.is_empty() and listed.is_empty() { fail BudgetTooSmall {} }
  has_line = not outdated.is_empty() and draft.add(outdated_line(outdated))
  Digest { message: draft.text, sent, listed, named: if has_line { copy outdated } else { [] } }
}

// A loop that picks stories by their numbers doesn't pick any other by mistake.
proof fn numbered_step(stories: [Story], at: Int, numbers: [Number]) {
  require has_distinct_numbers(stories), 0 <= at < stories.size
  require every number in numbers {
    any earlier in 0..at { stories[earlier].number == number }
  }

  claim numbered(stories[..at + 1], numbers) == numbered(stories[..at], numbers)
  claim numbered(stories[..at + 1], numbers + [stories[at].number])
    == numbered(stories[..at], numbers) + [stories[at]]

  prove numbered(stories[..at], numbers + [stories[at].number]) == numbered(stories[..at], numbers)
}

proof fn fewer_take_less_room(fewer: Size, more: Size) {
  require fewer <= more
  claim list_ending(fewer).size <= list_ending(more).size
}
