// Writes the digest: one plain-text email that fits the byte budget.
//
// Quoted-printable encodes each line by itself. So every piece of the message is encoded before
// it's measured, and what's measured is exactly what's sent.
import smtp
import time
import unicode
import ./quoted_printable { decoded }
import ./story { Number, Story }

pub type Budget = Int where it >= 1

pub data Envelope { sender: smtp.Address, reader: smtp.Address, number: Number, now: Moment }

pub data Digest {
  message: Text,
  sent: List<Number>,    // These stories are in the message.
  listed: List<Number>,  // These are in its list of held stories.
}

pub data BudgetTooSmall {}

const title_columns = 60
const source_columns = 24
const list_heading = "Held. Reply with the numbers you want:\r\n"

// A long list mustn't crowd out the stories, so only a third of the room is set aside for it.
const list_share = 3

// A relay adds a Date and a Message-ID that are missing, so leaving them out would save nothing.
fn headers(envelope: Envelope) -> Text {
  (_, domain) = envelope.sender.as_str().cut_last('@')
  id = "{envelope.number}.{envelope.now.seconds()}@{domain else panic("an address has a domain")}"
  "From: {envelope.sender.smtp_text()}\r\n"
    + "To: {envelope.reader.smtp_text()}\r\n"
    + "Subject: Digest {envelope.number}\r\n"
    + "Date: {time.format_http(envelope.now).replace("GMT", "+0000")}\r\n"
    + "Message-ID: <{id}>\r\n"
    + "MIME-Version: 1.0\r\n"
    + "Content-Type: text/plain; charset=utf-8\r\n"
    + "Content-Transfer-Encoding: quoted-printable\r\n\r\n"
}

fn byline(story: Story) -> Text {
  month = time.month_names[story.day.month - 1].first_bytes(3)
  "{unicode.truncate(story.source, source_columns, "...")}, {month} {story.day.day}"
}

// Returns the bytes that carry a story in the message.
pub fn in_full(story: Story) -> Text {
  // The reader sees the byline and then the whole story, whatever follows it.
  claim every rest: List<u8> {
    decoded(result.bytes + rest) == "# {byline(story)}\n{story.text}\n\n".bytes + decoded(rest)
  }

  quoted_printable.encode("# {byline(story)}\n{story.text}\n\n")
}

// Returns a story's line in the list, which tells the reader what it would cost.
pub fn summary(story: Story) -> Text {
  title = unicode.truncate(story.title, title_columns, "...")
  "{story.number}. {title} ({byline(story)}, {in_full(story).size} B)"
}

fn list_entry(story: Story) -> Text { quoted_printable.encode("{summary(story)}\n") }

fn list_ending(unlisted: Int) -> Text { "And {unlisted} more. Reply MORE to see them.\r\n" }

type Draft { text: Text, budget: Budget }
  claim @text.size <= @budget

fn Draft.room(self) -> Int { @budget - @text.size }

// Adds all of the piece if that leaves `spare` bytes, and otherwise none of it.
fn Draft.add(edit self, piece: Str, spare: Int = 0) -> Bool {
  require spare >= 0

  if piece.size > @room() - spare { return false }
  @text.add(piece)
  true
}

// Adds each story that fits, and leaves room to list the others. A requested story may use that
// room too. Returns the numbers of those that were added.
fn Draft.add_stories(edit self, ranked: [Story]) -> List<Number> {
  fits_without_list = ranked.sum(story => in_full(story).size) <= @room()
  list_frame = list_heading.size + list_ending(ranked.size).size
  list_limit = @room() / list_share
  var list_size = ranked.sum(story => list_entry(story).size), sent = List<Number>()
  for story in ranked {
    list_without = list_size - list_entry(story).size
    spare = if fits_without_list {
      0
    } else if story.status is :requested {
      list_frame
    } else {
      list_frame + min(list_without, list_limit)
    }

    if @add(in_full(story), spare) {
      sent.push(story.number)
      list_size = list_without
    }
  }

  sent
}

// Lists the held stories that there's room for, and counts the rest. Returns the listed numbers.
fn Draft.add_list(edit self, held: [Story]) -> List<Number> {
  if held.is_empty() { return [] }
  if not @add(list_heading) { fail BudgetTooSmall {} }

  all_fit = held.sum(story => list_entry(story).size) <= @room()
  spare = if all_fit { 0 } else { list_ending(held.size).size }
  var listed = List<Number>()
  for story in held {
    if @add(list_entry(story), spare) { listed.push(story.number) }
  }

  if not all_fit and not @add(list_ending(held.size - listed.size)) { fail BudgetTooSmall {} }
  listed
}

// Takes the stories in the order that the reader wants them. It fails if the message could neither
// carry nor list any of them.
pub fn compose(envelope: Envelope, ranked: [Story], budget: Budget) -> Digest {
  // The finished message, with its headers and encoding, fits the budget.
  claim if succeeds { result.message.size <= budget }

  // A story only counts as sent if all of it is in the message.
  claim if succeeds {
    every number in result.sent {
      any story in ranked {
        story.number == number and result.message.contains(in_full(story))
      }
    }
  }

  var draft = Draft { text: "", budget }
  if not draft.add(headers(envelope)) { fail BudgetTooSmall {} }

  sent = draft.add_stories(ranked)
  is_sent = Set.of(sent)
  listed = draft.add_list(ranked.filter(story => not is_sent.has(story.number)))
  if sent.is_empty() and listed.is_empty() { fail BudgetTooSmall {} }
  Digest { message: draft.text, sent, listed }
}
