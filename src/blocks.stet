// An issue's text is a list of blocks, whether it came as HTML or as plain text.
import unicode

// As in HTML, 1 is the largest heading. Only a guessed one can be smaller than HTML's 6.
pub type Level = Int where 1 <= it <= 7

// A paragraph may have several lines, as a list or a table does. A divider has no text.
pub type Kind = heading(Level) | paragraph | divider

pub data Block {
  kind: Kind,
  text: Text,
  is_guessed: Bool = false,  // It's only a heading by its looks, such as being short or bold.
  is_table: Bool = false,    // It's from an HTML table, so "|" parts the cells in its lines.
}

// The sender has marked such a heading as one, by a tag, a "#" or an underline.
pub fn Block.is_marked_heading(self) -> Bool { @kind is :heading(_) and not @is_guessed }

// A guessed heading's level goes by its looks. html_text.py puts a bold one between these two.
const capitals_level = 5
pub const plain_line_level = 7
const max_headline_chars = 70

// A longer first line may just be a sentence that was wrapped.
const max_lead_line_chars = 50

// Each of these would take six or nine bytes in the message.
table plain_form(char: Char) -> Str? {
  '‘' or '’'        => "'"
  '“' or '”'        => "\""
  '‐' or '‑' or '–' => "-"
  '−'               => "-"
  '—'               => "--"
  '…'               => "..."
  '•'               => "*"
  else              => none
}

// Returns a line with plain punctuation, single spaces and no invisible characters.
pub fn tidy_line(line: Str) -> Text {
  var tidied = "", has_gap = false, is_in_link = false
  for char in line.chars {
    if char.is_space() or char is '\0'..='\x1f' | '\x7f'..='\u{a0}' {
      has_gap = not tidied.is_empty()
    } else if not unicode.is_default_ignorable(char) {
      // A dash ends a link, but "--" could be more of its path.
      if has_gap or (is_in_link and char == '—') {
        tidied.push(' ')
        is_in_link = false
      }

      has_gap = false
      if plain_form(char) is some(plain) { tidied.add(plain) } else { tidied.push_char(char) }
      if tidied.ends_with("://") { is_in_link = true }
    }
  }

  tidied
}

// Returns none if the block has nothing to show.
pub fn Block.tidied(self) -> Block? {
  lines = @text.lines().map(line => tidy_line(line)).filter(line => not line.is_empty())
  if lines.is_empty() and @kind is not :divider { return none }
  if lines is [line] and is_rule(line) and line != "--" {
    return Block { kind: :divider, text: "" }
  }

  Block { ..self, text: lines.join(if @kind is :paragraph { "\n" } else { " " }) }
}

// A rule is a line such as "-----" or "* * *". A signature starts with "--".
fn is_rule(line: Str) -> Bool {
  line == "--" or (line.size >= 3 and line.bytes.all(byte => "-=_*~# ".has(byte)))
}

fn markdown_heading(line: Str) -> Block? {
  (hashes, title) = line.cut(' ')
  if hashes.size > 6 or not hashes.bytes.all(byte => byte == '#') { return none }
  Block { kind: :heading(try Level.of(hashes.size)), text: try title }
}

fn end_paragraph(edit blocks: List<Block>, edit lines: List<Text>) {
  if not lines.is_empty() {
    blocks.push(Block { kind: :paragraph, text: lines.join("\n") })
  }

  lines.clear()
}

fn has_label(line: Str) -> Bool {
  line.cut_text(": ") is (label, some(_)) and not label.is_empty()
}

// A line such as "Dempster: closed" belongs with one like it above, even if a rule follows.
fn continues_readings(above: [Block], line: Str) -> Bool {
  has_label(line) and above.last()?.text.lines().last() is some(previous) and has_label(previous)
}

// Splits plain text at its blank lines and rules, and finds the headings that it marks.
pub fn from_plain_text(text: Str) -> List<Block> {
  var blocks = List<Block>(), lines = List<Text>()
  for line in text.lines().map(line => tidy_line(line)) {
    if line.is_empty() {
      end_paragraph(edit blocks, edit lines)
    } else if not is_rule(line) {
      if markdown_heading(line) is some(heading) {
        end_paragraph(edit blocks, edit lines)
        blocks.push(heading)
      } else {
        lines.push(line)
      }
    } else if lines is [title]
        and line != "--"
        and is_short(title)
        and not continues_readings(blocks, title) {
      blocks.push(Block { kind: :heading(if line.starts_with("=") { 1 } else { 2 }), text: title })
      lines.clear()
    } else {
      end_paragraph(edit blocks, edit lines)
      blocks.push(Block { kind: :divider, text: "" })
    }
  }

  end_paragraph(edit blocks, edit lines)
  blocks
}

// Says whether a text is one short line that doesn't end as a sentence does.
fn is_short(text: Str) -> Bool {
  last = text.trim_chars("\"").bytes.last() else return false
  not ".,;!".has(last) and not text.has('\n') and text.char_count() <= max_headline_chars
}

// Takes out the notes that html_text.py puts around struck-out text. They aren't the sender's, so
// they mustn't decide what kind of line it is.
pub fn without_strike_notes(text: Str) -> Text {
  var plain = "", rest = text
  while rest.cut_text("[struck out: ") is (before, some(note))
      and note.cut(']') is (struck, some(after)) {
    plain.add("{before}{struck}")
    rest = after
  }

  plain + rest
}

// A reading such as "Dawson -30" or "Dempster: closed" is short too, but belongs to its report.
fn looks_like_headline(line: Str) -> Bool {
  text = without_strike_notes(line)
  if not is_short(text) or text.has(':') { return false }
  first = text.char_list()[0]
  ending = text.words().list().last_items(2).join(" ")
  unicode.is_upper(first) and not ending.bytes.any(byte => byte.is_digit())
}

fn guessed_heading(line: Block) -> Block {
  text = without_strike_notes(line.text)
  is_in_capitals = text == unicode.upper(text)
  level: Level = if is_in_capitals { capitals_level } else { plain_line_level }
  Block { ..line, kind: :heading(level), is_guessed: true }
}

// Returns the headline and the rest, if there's no blank line between them.
fn split_lead_line(text: Str) -> (Str, Str)? {
  (lead, some(rest)) = text.cut('\n') else return none
  next_line = without_strike_notes(rest.cut('\n').0)
  is_headline = looks_like_headline(lead)
    and without_strike_notes(lead).char_count() <= max_lead_line_chars
    and not looks_like_headline(next_line)
    and not unicode.is_lower(try next_line.char_list().first())
    and without_strike_notes(rest).words().count() >= 4

  if is_headline { (lead, rest) } else { none }
}

// Says whether the block at `at` is ordinary text, which a headline could introduce.
fn is_prose(blocks: [Block], at: Int) -> Bool {
  block = blocks.get(at) else return false
  block.kind is :paragraph
    and not looks_like_headline(block.text)
    and split_lead_line(block.text) is none
}

// Turns the lines that look like headlines into headings. A byline may come before the prose.
pub fn with_guessed_headings(blocks: [Block]) -> List<Block> {
  var guessed = List<Block>()
  for at, block in blocks {
    has_byline = blocks.get(at + 1) is some(next)
      and next.kind is :paragraph
      and looks_like_headline(next.text)
    leads_to_prose = is_prose(blocks, if has_byline { at + 2 } else { at + 1 })

    if block.kind is not :paragraph {
      guessed.push(block)
    } else if leads_to_prose and looks_like_headline(block.text) {
      guessed.push(guessed_heading(block))
    } else if split_lead_line(block.text) is some((lead, rest)) {
      guessed.push(guessed_heading(Block { ..block, text: lead }))
      guessed.push(Block { ..block, text: rest })
    } else {
      guessed.push(block)
    }
  }

  guessed
}
