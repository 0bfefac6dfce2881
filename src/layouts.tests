// The layouts and stories that the tests of several modules draw their issues from.
import ./newsletters { Issue }
import ./samples { sample_issue }

// The header and the footer of this frame run into its stories.
pub const running_on = "# Times|STORIES|box 12."

pub const notice = "## Water|boil it."

pub type Road = dempster | klondike | alaska
pub type State = open | icy | closed

pub table Header | text: Str {
  bare           | ""
  masthead       | "# Times|"
  tagline        | "view online.|# Times|since 1900.|"
  greeting       | "hello.|"
}

pub table Footer | text: Str {
  bare           | ""
  running_on     | "|box 12."
  unsubscribe    | "|unsubscribe here.|box 12."
  ruled_off      | "|---|box 12."
  both           | "|thanks.|---|box 12."
}

pub type Style = rules | headlines | below_a_teaser | in_a_department
pub type Count = Int where 0 <= it <= 2
pub type Position = Int where 0 <= it <= 4

pub data Newsletter {
  header: Header,
  footer: Footer,
  style: Style,
  signs_off: Bool,  // Every story ends with the same line.
  past_issues: Count,
}

// A story's first word is its headline.
pub fn Newsletter.issue(self, day: Int, stories: [Text]) -> Issue {
  written = stories.map(story => {
    headline = if @style is :rules { "" } else { "### {story.cut(' ').0.upper_ascii()}|" }
    "{headline}about {story}.{if @signs_off { "|read more." } else { "" }}"
  })

  top = match @style {
    :rules | :headlines => @header.text + ""
    :below_a_teaser => "in this issue, {"t".repeat(day)}.|{@header.text}"
    :in_a_department => "{@header.text}## Local|"
  }

  sample_issue(day, top + written.join(if @style is :rules { "|---|" } else { "|" }) + @footer.text)
}

pub fn Newsletter.past(self) -> List<Issue> {
  List.filled_by(@past_issues, at => @issue(1 + at, ["p".repeat(at + 1), "q".repeat(at + 1)]))
}

pub fn news_of_week(number: Int, count: Count) -> List<Text> {
  List.filled_by(count, at => "n".repeat(number + 1) + "w".repeat(at + 1))
}

pub fn put_in(edit stories: List<Text>, story: Str, position: Position?) {
  if position is some(at) { stories.insert(at % (stories.size + 1), story) }
}
