"""Turns an HTML newsletter into blocks, which have the text that a reader would see."""
import re
from collections import Counter
from dataclasses import dataclass, field, replace
from html.parser import HTMLParser
from itertools import groupby

from html_grid import Grid
from stet import Block, Kind

HEADING_LEVELS = {f"h{level}": level for level in range(1, 7)}
BOLD_LEVEL = 6
MAX_BOLD_HEADLINE_CHARS = 100

EMPTY_TAGS = set("area base br col embed hr img input link meta source track wbr".split())
HIDDEN_TAGS = {"script", "style", "template", "title"}
BLOCK_TAGS = set(HEADING_LEVELS) | set(
    "address article aside blockquote body caption center dd details div dl dt fieldset figcaption"
    " figure footer form header hr legend li main nav ol p pre section summary table tr ul".split()
)
CELL_TAGS = {"td", "th"}
ROW_GROUP_TAGS = {"thead", "tbody", "tfoot"}
STRIKE_TAGS = {"s", "del", "strike"}

# A row that has one of these in a cell, or a divider, only lays out the page.
LAYOUT_TAGS = set(HEADING_LEVELS) | {"dl", "li", "ol", "table", "ul"}

# A footer inside one of these is its own, and not the issue's.
TAGS_WITH_FOOTERS = ("article", "blockquote", "figure")

# Mail often leaves out end tags. A start tag closes these, if they're the innermost blocks or cells.
IMPLIED_ENDS = {tag: {"p"} for tag in BLOCK_TAGS} | {
    "li": {"p", "li"},
    "dd": {"p", "dd", "dt"},
    "dt": {"p", "dd", "dt"},
    "td": {"p", "td", "th"},
    "th": {"p", "td", "th"},
    "tr": {"p", "td", "th", "tr"},
}

HIDDEN_STYLE = re.compile(r"(?<![\w-])display\s*:\s*none", re.IGNORECASE)
BLOCK_STYLE = re.compile(r"(?<![\w-])display\s*:\s*(block|flex|grid|list-item|table)", re.IGNORECASE)
BOLD_STYLE = re.compile(r"font-weight\s*:\s*(bold|[6-9]00)", re.IGNORECASE)

# This is any character that blocks.tidy_line keeps: not a space, a control or a default ignorable.
VISIBLE = (
    r"[^\s\x00-\x1f\x7f-\xa0\xad\u034f\u061c\u115f\u1160\u17b4\u17b5\u180b-\u180f\u200b-\u200f\u202a-\u202e"
    r"\u2060-\u206f\u3164\ufe00-\ufe0f\ufeff\uffa0\ufff0-\ufff8\U0001bca0-\U0001bca3\U0001d173-\U0001d17a"
    r"\U000e0000-\U000e0fff]"
)
TRIMMED_LINE = re.compile(f"{VISIBLE}(.*{VISIBLE})?")


@dataclass
class Run:
    text: str
    strike: int = 0  # This numbers the outermost element that strikes it out, if there is one.


@dataclass
class Row:
    # Each cell is its column, and the runs of each of its paragraphs. Some of those may be blank.
    cells: list = field(default_factory=list)
    is_layout: bool = False
    first_block: int = 0  # Its cells gave the blocks from this one on.
    group_above: str | None = None


@dataclass
class Table:
    grid: Grid = field(default_factory=Grid)
    row: Row | None = None


@dataclass
class Element:
    """An open element, with what it inherits from those around it."""

    tag: str = ""
    container: str = ""  # The tag of the innermost block or cell, which may be this element.
    has_own_line: bool = False  # Only its style makes it a block.
    is_hidden: bool = False
    is_bold: bool = False
    keeps_lines: bool = False
    strike: int = 0
    level: int = 0
    next_item: int = 1
    table: Table = field(default_factory=Table)


class BlockParser(HTMLParser):
    def __init__(self):
        super().__init__()
        self.blocks = []  # Each is a block, and whether it goes on with the list or the table above.
        self.stack = [Element()]
        self.open_tags = Counter()
        self.cells = [[]]  # The runs since the last block ended, which are split where a cell starts.
        self.is_all_bold = True
        self.bullet = ""
        self.digit_gap = ""  # This parts the next text from the last, if two digits would meet.
        self.last_group = None
        self.strike_count = 0

    def handle_starttag(self, tag, attrs):
        while self.stack[-1].container in IMPLIED_ENDS.get(tag, ()):
            self.close_element()

        attributes = {name: value or "" for name, value in attrs}
        parent, style = self.stack[-1], attributes.get("style", "")
        element = replace(parent, tag=tag, level=HEADING_LEVELS.get(tag, parent.level), next_item=1)
        is_container = tag in BLOCK_TAGS or tag in CELL_TAGS
        element.container = tag if is_container else parent.container
        element.has_own_line = not is_container and tag not in EMPTY_TAGS and bool(BLOCK_STYLE.search(style))
        element.is_hidden |= tag in HIDDEN_TAGS or "hidden" in attributes or bool(HIDDEN_STYLE.search(style))
        element.is_bold |= tag in ("b", "strong") or bool(BOLD_STYLE.search(style))
        element.keeps_lines |= tag == "pre"
        if tag in STRIKE_TAGS and not element.strike:
            self.strike_count += 1
            element.strike = self.strike_count
        if not element.is_hidden:
            self.start_visible(element, attributes, parent)
        if tag not in EMPTY_TAGS:
            self.stack.append(element)
            self.open_tags[tag] += 1

    def start_visible(self, element, attributes, parent):
        tag, table = element.tag, element.table
        if tag == "tr" or tag in ROW_GROUP_TAGS:
            self.end_row(tag)
        elif tag in LAYOUT_TAGS:
            self.count_as_layout()

        names = f"{tag} {attributes.get('id', '')} {attributes.get('class', '')}".lower()
        is_footer = "footer" in names and not any(self.open_tags[outer] for outer in TAGS_WITH_FOOTERS)
        if tag in ("hr", "article") or (is_footer and (tag in BLOCK_TAGS or tag == "td")):
            self.add_divider()
        elif tag in BLOCK_TAGS:
            self.end_block()

        if tag == "br" or element.has_own_line:
            self.cells[-1].append(Run("\n"))
        elif tag == "table":
            element.table = Table()
        elif tag == "tr":
            table.row = Row()
        elif tag in CELL_TAGS:
            self.start_cell(element, attributes)
        elif tag == "sup":
            self.digit_gap = "^"
        elif tag == "ol":
            element.next_item = item_number(attributes.get("start", ""), 1)
        elif tag == "li":
            number = item_number(attributes.get("value", ""), parent.next_item)
            self.bullet = f"{number}. " if parent.tag == "ol" else "- "
            parent.next_item = number + 1

    def start_cell(self, element, attributes):
        table = element.table
        row = table.row = table.row or Row()
        if not row.cells:
            self.end_block()
            row.first_block, row.group_above = len(self.blocks), self.last_group
            row.is_layout = bool(element.level)
        self.cells.append([])
        row.cells.append((table.grid.place(attributes), [self.cells[-1]]))

    def count_as_layout(self):
        if row := self.stack[-1].table.row:
            row.is_layout = True

    def end_row(self, tag):
        """Only a row's end shows that it's one line, which then replaces the blocks that its cells gave."""
        table = self.stack[-1].table
        if row := table.row:
            self.end_block()
            table.row = None
            if line := as_one_line(row, table.grid.end_row()):
                del self.blocks[row.first_block :]
                self.last_group = row.group_above
                self.add(Kind.paragraph, line, group="table")
        if tag in ROW_GROUP_TAGS:
            table.grid = Grid()

    def handle_startendtag(self, tag, attrs):
        self.handle_starttag(tag, attrs)
        if tag not in EMPTY_TAGS:
            self.handle_endtag(tag)

    def handle_endtag(self, tag):
        """As in a browser, a stray </br> or </p> has its start tag too, and </h3> ends an <h2>."""
        if tag in ("br", "p") and not self.open_tags[tag]:
            self.handle_starttag(tag, [])
        if tag in HEADING_LEVELS and not self.open_tags[tag] and self.stack[-1].level:
            tag = f"h{self.stack[-1].level}"
        if self.open_tags[tag]:
            while self.close_element() != tag:
                pass

    def close_element(self):
        element = self.stack[-1]
        if not element.is_hidden:
            if element.tag in ("tr", "table") or element.tag in ROW_GROUP_TAGS:
                self.end_row(element.tag)
            if element.tag == "article":
                self.add_divider()
            elif element.tag in BLOCK_TAGS:
                self.end_block()
            elif element.has_own_line:
                self.cells[-1].append(Run("\n"))
            elif element.tag == "sup":
                self.digit_gap = " "
            if element.tag == "li":
                self.bullet = ""
            elif element.tag == "table" and self.last_group == "table":
                self.last_group = None
        self.open_tags[element.tag] -= 1
        return self.stack.pop().tag

    def handle_data(self, data):
        element = self.stack[-1]
        if not element.is_hidden:
            if data[:1].isdigit() and self.cells[-1] and self.cells[-1][-1].text[-1:].isdigit():
                self.cells[-1].append(Run(self.digit_gap, element.strike))
            self.digit_gap = ""
            self.cells[-1].append(Run(data if element.keeps_lines else re.sub(r"\s+", " ", data), element.strike))
            self.is_all_bold &= element.is_bold or data.isspace()

    def parse_marked_section(self, start, report=1):
        """Skips a tag such as Outlook's <![if !mso]>. The parser raises on any it doesn't know."""
        return self.parse_bogus_comment(start, report)

    def add_divider(self):
        self.end_block()
        self.count_as_layout()
        self.add(Kind.divider, "")

    def end_block(self):
        cells = [with_strike_notes(cell).strip() for cell in self.cells]
        runs, is_bold, level = self.cells, self.is_all_bold, self.stack[-1].level
        self.cells, self.is_all_bold = [[]], True
        if (row := self.stack[-1].table.row) and row.cells:
            row.cells[-1][1].append(self.cells[-1])
        filled = [cell for cell in cells if cell]
        if not filled:
            return

        text = " ".join(filled)
        if level:
            self.add(Kind.heading(level), text)
        elif len(filled) > 1:
            # Empty cells stay, so that each reading is still in its column.
            self.add(Kind.paragraph, " | ".join(cells if cells[0] else cells[1:]), group="table")
        elif self.bullet:
            self.add(Kind.paragraph, self.bullet + text, group="list")
        elif is_bold and could_be_headline("".join(run.text for cell in runs for run in cell).strip()):
            self.add(Kind.heading(BOLD_LEVEL), text, is_guessed=True)
        else:
            for paragraph in re.split(r"\n\s*\n", text):
                self.add(Kind.paragraph, paragraph)
        self.bullet = ""

    def add(self, kind, text, group=None, is_guessed=False):
        """Keeps a list or a table in one block, so that its unchanged lines stay with the others."""
        self.blocks.append((Block(kind, text, is_guessed, group == "table"), bool(group) and group == self.last_group))
        self.last_group = group


def as_one_line(row, width):
    """Returns None unless several of a row's cells are filled, each with just one paragraph."""
    if row.is_layout:
        return None
    filled = {}
    for column, paragraphs in row.cells:
        texts = [text for runs in paragraphs if TRIMMED_LINE.search(text := with_strike_notes(runs))]
        if len(texts) > 1:
            return None
        if texts:
            filled[column] = "; ".join(line[0] for line in TRIMMED_LINE.finditer(texts[0]))
    return " | ".join(filled.get(column, "") for column in range(width)) if len(filled) > 1 else None


def joined(blocks):
    groups = []
    for block, goes_on in blocks:
        if not goes_on:
            groups.append([])
        groups[-1].append(block)
    return [group[0]._replace(text="\n".join(block.text for block in group)) for group in groups]


def with_strike_notes(runs):
    """Joins some runs, and puts a note around each line of those that are struck out."""
    pieces = []
    for strike, group in groupby(runs, key=lambda run: run.strike):
        text = "".join(run.text for run in group)
        pieces.append(TRIMMED_LINE.sub(r"[struck out: \g<0>]", text) if strike else text)
    return "".join(pieces)


def item_number(attribute, default):
    return int(attribute) if re.fullmatch(r"\s*-?[0-9]{1,9}\s*", attribute, re.ASCII) else default


def could_be_headline(text):
    is_one_short_line = len(text) <= MAX_BOLD_HEADLINE_CHARS and "\n" not in text
    return is_one_short_line and text[0].isalpha() and not text.endswith((".", ",", ":"))


def blocks_of(html):
    parser = BlockParser()
    # int() refuses a character reference that has thousands of digits.
    html = re.sub(r"&#\d{20,};?", "\ufffd", html)
    # A browser ends a comment at each of these, but the parser would read on.
    html = re.sub(r"<!---?>", "<!---->", html).replace("--!>", "-->")
    # The <br> flushes the last text. A tag that never ends is dropped, as it is in a browser, since
    # close() would search all the rest of the page again from each "<" in it.
    parser.feed(html + "<br>")
    parser.end_row("table")
    parser.end_block()
    return joined(parser.blocks)
