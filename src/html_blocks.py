"""Turns an HTML newsletter into blocks, which have the text that a reader would see."""
import re
from collections import Counter
from dataclasses import dataclass
from html.parser import HTMLParser

from html_tables import Table
from html_text import Draft, Page

HEADING_LEVELS = {f"h{level}": level for level in range(1, 7)}

EMPTY_TAGS = set("area base br col embed hr img input link meta source track wbr".split())
HIDDEN_TAGS = {"script", "style", "template", "title"}
BLOCK_TAGS = set(HEADING_LEVELS) | set(
    "address article aside blockquote body caption center dd details div dl dt fieldset figcaption"
    " figure footer form header hr legend li main nav ol p pre section summary table tr ul".split()
)
CELL_TAGS = {"td", "th"}
ROW_GROUP_TAGS = {"thead", "tbody", "tfoot"}
STRIKE_TAGS = {"s", "del", "strike"}

# A row that has one of these in a cell, or a divider, only lays out the page.
LAYOUT_TAGS = set(HEADING_LEVELS) | {"dl", "li", "ol", "table", "ul"}

# A footer inside one of these is its own, and not the issue's.
TAGS_WITH_FOOTERS = ("article", "blockquote", "figure")

# Mail often leaves out end tags. A start tag closes these, if they're the innermost blocks or cells.
IMPLIED_ENDS = {tag: {"p"} for tag in BLOCK_TAGS} | {
    "li": {"p", "li"},
    "dd": {"p", "dd", "dt"},
    "dt": {"p", "dd", "dt"},
    "td": {"p", "td", "th"},
    "th": {"p", "td", "th"},
    "tr": {"p", "td", "th", "tr"},
}

HIDDEN_STYLE = re.compile(r"(?<![\w-])display\s*:\s*none", re.IGNORECASE)
BLOCK_STYLE = re.compile(r"(?<![\w-])display\s*:\s*(block|flex|grid|list-item|table)", re.IGNORECASE)
BOLD_STYLE = re.compile(r"font-weight\s*:\s*(bold|[6-9]00)", re.IGNORECASE)


@dataclass
class Element:
    """An open element, with what it inherits from those around it."""

    table: Table  # This is the innermost one. The page itself counts as one, for cells that are in no other.
    tag: str = ""
    container: str = ""  # The tag of the innermost block or cell, which may be this element.
    has_own_line: bool = False  # Only its style makes it a block.
    is_hidden: bool = False
    is_bold: bool = False
    keeps_lines: bool = False
    strike: int = 0
    level: int = 0
    next_item: int = 1


class BlockParser(HTMLParser):
    """Follows the tags as a browser does, to find where each passage, row and cell starts and ends."""

    def __init__(self):
        super().__init__()
        self.page = Page()
        self.draft = Draft()
        self.stack = [Element(Table(self.page))]
        self.open_tags = Counter()
        self.strike_count = 0

    def handle_starttag(self, tag, attrs):
        while self.stack[-1].container in IMPLIED_ENDS.get(tag, ()):
            self.close_element()

        attributes = {name: value or "" for name, value in attrs}
        parent, style = self.stack[-1], attributes.get("style", "")
        is_container = tag in BLOCK_TAGS or tag in CELL_TAGS
        hides = tag in HIDDEN_TAGS or "hidden" in attributes or bool(HIDDEN_STYLE.search(style))
        element = Element(
            table=parent.table,
            tag=tag,
            container=tag if is_container else parent.container,
            has_own_line=not is_container and tag not in EMPTY_TAGS and bool(BLOCK_STYLE.search(style)),
            is_hidden=parent.is_hidden or hides,
            is_bold=parent.is_bold or tag in ("b", "strong") or bool(BOLD_STYLE.search(style)),
            keeps_lines=parent.keeps_lines or tag == "pre",
            strike=parent.strike,
            level=HEADING_LEVELS.get(tag, parent.level),
        )
        if tag in STRIKE_TAGS and not element.strike:
            self.strike_count += 1
            element.strike = self.strike_count
        if not element.is_hidden:
            self.start_visible(element, attributes, parent)
        if tag not in EMPTY_TAGS:
            self.stack.append(element)
            self.open_tags[tag] += 1

    def start_visible(self, element, attributes, parent):
        tag, table = element.tag, element.table
        if tag == "tr" or tag in ROW_GROUP_TAGS:
            self.end_row(tag)
        elif tag in LAYOUT_TAGS:
            table.rule_out_one_line()

        names = f"{tag} {attributes.get('id', '')} {attributes.get('class', '')}".lower()
        is_footer = "footer" in names and not any(self.open_tags[outer] for outer in TAGS_WITH_FOOTERS)
        if tag in ("hr", "article") or (is_footer and (tag in BLOCK_TAGS or tag == "td")):
            self.add_divider()
        elif tag in BLOCK_TAGS:
            self.end_passage()

        if tag == "br" or element.has_own_line:
            self.draft.break_line()
        elif tag == "table":
            element.table = Table(self.page)
        elif tag == "tr":
            table.start_row()
        elif tag in CELL_TAGS:
            self.start_cell(element, attributes)
        elif tag == "sup":
            self.draft.digit_gap = "^"
        elif tag == "ol":
            element.next_item = item_number(attributes.get("start", ""), 1)
        elif tag == "li":
            number = item_number(attributes.get("value", ""), parent.next_item)
            self.draft.bullet = f"{number}. " if parent.tag == "ol" else "- "
            parent.next_item = number + 1

    def start_cell(self, element, attributes):
        # Stray text before a row's first cell goes above the row.
        if element.table.is_before_first_cell():
            self.end_passage()
        element.table.start_cell(attributes, is_in_heading=bool(element.level))
        self.draft.start_cell()

    def end_row(self, tag):
        table = self.stack[-1].table
        if table.row:
            self.end_passage()
            table.end_row()
        if tag in ROW_GROUP_TAGS:
            table.end_row_group()

    def handle_startendtag(self, tag, attrs):
        self.handle_starttag(tag, attrs)
        if tag not in EMPTY_TAGS:
            self.handle_endtag(tag)

    def handle_endtag(self, tag):
        """As in a browser, a stray </br> or </p> has its start tag too, and </h3> ends an <h2>."""
        if tag in ("br", "p") and not self.open_tags[tag]:
            self.handle_starttag(tag, [])
        if tag in HEADING_LEVELS and not self.open_tags[tag] and self.stack[-1].level:
            tag = f"h{self.stack[-1].level}"
        if self.open_tags[tag]:
            while self.close_element() != tag:
                pass

    def close_element(self):
        element = self.stack[-1]
        if not element.is_hidden:
            if element.tag in ("tr", "table") or element.tag in ROW_GROUP_TAGS:
                self.end_row(element.tag)
            if element.tag == "article":
                self.add_divider()
            elif element.tag in BLOCK_TAGS:
                self.end_passage()
            elif element.has_own_line:
                self.draft.break_line()
            elif element.tag == "sup":
                self.draft.digit_gap = " "
            if element.tag == "li":
                self.draft.bullet = ""
            elif element.tag == "table":
                self.page.end_table()
        self.open_tags[element.tag] -= 1
        return self.stack.pop().tag

    def handle_data(self, data):
        element = self.stack[-1]
        if not element.is_hidden:
            text = data if element.keeps_lines else re.sub(r"\s+", " ", data)
            self.draft.add(text, element.strike, element.is_bold)

    def parse_marked_section(self, start, report=1):
        """Skips a tag such as Outlook's <![if !mso]>. The parser raises on any it doesn't know."""
        return self.parse_bogus_comment(start, report)

    def add_divider(self):
        self.end_passage()
        self.stack[-1].table.rule_out_one_line()
        self.page.add_divider()

    def end_passage(self):
        element = self.stack[-1]
        if passage := self.draft.finish(element.level):
            element.table.add(passage)


def item_number(attribute, default):
    return int(attribute) if re.fullmatch(r"\s*-?[0-9]{1,9}\s*", attribute, re.ASCII) else default


def blocks_of(html):
    parser = BlockParser()
    # int() refuses a character reference that has thousands of digits.
    html = re.sub(r"&#\d{20,};?", "\ufffd", html)
    # A browser ends a comment at each of these, but the parser would read on.
    html = re.sub(r"<!---?>", "<!---->", html).replace("--!>", "-->")
    # The <br> flushes the last text. A tag that never ends is dropped, as it is in a browser, since
    # close() would search all the rest of the page again from each "<" in it.
    parser.feed(html + "<br>")
    parser.end_row("table")
    parser.end_passage()
    return parser.page.blocks()
