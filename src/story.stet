// A story is the unit that's sent or held. It's never cut up.
import bytes { Bytes }
import time
import ./wording { Fingerprint }

pub type Number = Int where it >= 1

pub data Title {
  text: Text,

  // It joins these two marked headings of the same size, which may be about different things.
  peers: (Text, Text)? = none,
}

pub Title is Bytes {
  version = 2
  fn upgrade(take text: Text) -> Title { Title { text } }
}

pub data Story {
  number: Number,  // The reader asks for it by this.
  issue: Size,     // A story from a later issue has a higher one.
  sender: Text,    // This identifies the newsletter.
  source: Text,    // The reader knows the newsletter by this name.
  day: time.Date,
  title: Title,
  text: Text,  // This has all of the story, including its headline.
  status: Status = :unlisted,
  address: Text = "",  // It came from this. An older ledger's stories have none.
  is_late: Bool = false,  // A newer issue from its sender was read before its own.
  key: Fingerprint? = none,  // It was told in these words. An older ledger's stories have none.
  currency: Currency = :current,  // This depends on the settings, so each run works it out afresh.
  was_named: Bool = false,  // A digest has told the reader that it's outdated.
}

// What the reader knows of a story that hasn't been sent yet.
pub type Status = unlisted | listed | requested

pub type Currency =
  | current   // A story that isn't an edition always is.
  | outdated  // Its series has a newer issue, and no newest one repeats it.
  | restored  // It's current again, since a newest issue repeats it.

// Says whether a story is shown as "not the latest".
pub fn Story.is_behind(self) -> Bool {
  match @currency {
    :current => @is_late
    :outdated => true
    :restored => false
  }
}

// The reader only pays for an outdated edition if they ask for it.
pub fn Story.is_withheld(self) -> Bool { @currency is :outdated and @status is not :requested }

pub spec fn has_distinct_numbers(stories: [Story]) -> Bool {
  every later in 0..stories.size {
    every earlier in 0..later { stories[earlier].number != stories[later].number }
  }
}
