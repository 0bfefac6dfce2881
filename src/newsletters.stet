// Reads newsletters with Python's mailbox, email and html.parser. newsletters.py answers the port.
import glue
import grants
import time
import ./blocks { Block }

// `day` is the date where the sender is.
pub data Posted { at: Moment, day: time.Date }

pub type Part = plain(Text) | html(List<Block>)

pub data Issue {
  id: Text,       // Two copies of one issue have the same id.
  sender: Text,   // This is its List-Id, or else the address that it's from, in lower case.
  source: Text,   // This is the sender's name.
  address: Text,  // This is the address that it's from, even if it has a List-Id.
  subject: Text,
  posted: Posted?,    // This is none if the Date header is missing or invalid.
  parts: List<Part>,  // This leaves out attachments, and is empty if there's no text.
}

pub port Newsletters {
  // Returns the issues in an mbox file or a Maildir folder, apart from those that have these ids.
  read(mailbox: grants.Readable, known_ids: [Text]) readonly -> List<Issue> fails glue.LibraryError
}

pub fn Issue.blocks(self) -> List<Block> {
  found = @parts.flat_map(part => match part {
    :plain(text) => blocks.from_plain_text(text)
    :html(parsed) => parsed.filter_map(block => block.tidied())
  })

  blocks.with_guessed_headings(found)
}
