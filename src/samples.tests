// Values that the tests of several modules share.
import smtp
import time
import ./blocks { Block }
import ./message { Envelope }
import ./newsletters { Issue, Posted }
import ./story { Number, Story, Title }

pub fn january(day: Int) -> time.Date { time.Date.of(2027, 1, day) else panic("no such day") }

fn address(text: Str) -> smtp.Address { smtp.Address.parse(text) else panic("not an address") }

pub fn envelope() -> Envelope {
  Envelope {
    sender: address("jo@town.example"),
    reader: address("sam@cabin.example"),
    number: 1,
    now: january(7).start_of_day(),
  }
}

pub fn sample_story(number: Number, text: Str) -> Story {
  Story {
    number,
    issue: 0,
    sender: "news@times.example",
    source: "Times",
    day: january(5),
    title: Title { text: "Story {number}" },
    text,
  }
}

// Writes a block on one line, after its heading level if it has one.
pub fn outline_of(block: Block) -> Text {
  match block.kind {
    :heading(level) => "h{level} {block.text}"
    :paragraph => block.text.replace("\n", "/")
    :divider => "---"
  }
}

// Reads plain text in which "|" stands for a blank line.
pub fn blocks_of(text: Str) -> List<Block> {
  blocks.with_guessed_headings(blocks.from_plain_text(text.replace("|", "\n\n")))
}

// Returns an issue from a day in January. In its text, "|" stands for a blank line.
pub fn sample_issue(day: Int, text: Str, sender: Str = "Times", subject: Str = "News") -> Issue {
  Issue {
    id: "{sender} {day} {text}",
    sender,
    source: sender,
    address: "news@times.example",
    subject,
    posted: Posted { at: january(day).start_of_day(), day: january(day) },
    parts: [:plain(text.replace("|", "\n\n"))],
  }
}

// A letter has no headline in its text.
pub fn letter(day: Int, subject: Str, text: Str) -> Issue {
  sample_issue(day, text, "Depot", subject)
}

// Returns issues of the Times from the 10th on, after two past ones with other news. In each,
// STORIES stands for its stories in `frame`.
pub fn daily(frame: Str, days: [Text]) -> List<Issue> {
  all_days: List<Text> = ["## Ice|ice.", "## Elk|elk."] + days
  List.filled_by(all_days.size, at => sample_issue(8 + at, frame.replace("STORIES", all_days[at])))
}
