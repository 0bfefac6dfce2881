"""Turns an HTML newsletter into blocks, which have the text that a reader would see."""
import re
from collections import Counter
from dataclasses import dataclass, replace
from html.parser import HTMLParser

from stet import Block, Kind

HEADING_LEVELS = {f"h{level}": level for level in range(1, 7)}
BOLD_LEVEL = 6
MAX_BOLD_HEADLINE_CHARS = 100

EMPTY_TAGS = set("area base br col embed hr img input link meta source track wbr".split())
HIDDEN_TAGS = {"script", "style", "template", "title"}
BLOCK_TAGS = set(HEADING_LEVELS) | set(
    "address article aside blockquote body caption center dd div dl dt figcaption figure footer"
    " header hr li main nav ol p pre section table tr ul".split()
)

# Mail often leaves out end tags. A start tag closes these, if they're the innermost open ones.
IMPLIED_ENDS = {tag: {"p"} for tag in BLOCK_TAGS} | {
    "li": {"p", "li"},
    "td": {"p", "td", "th"},
    "th": {"p", "td", "th"},
    "tr": {"p", "td", "th", "tr"},
}

HIDDEN_STYLE = re.compile(r"(?<![\w-])display\s*:\s*none", re.IGNORECASE)
BOLD_STYLE = re.compile(r"font-weight\s*:\s*(bold|[6-9]00)", re.IGNORECASE)


@dataclass
class Element:
    """An open element, with what it inherits from those around it."""

    tag: str = ""
    is_hidden: bool = False
    is_bold: bool = False
    keeps_lines: bool = False
    level: int = 0
    next_item: int = 1


class BlockParser(HTMLParser):
    def __init__(self):
        super().__init__()
        self.blocks = []
        self.stack = [Element()]
        self.open_tags = Counter()
        self.cells = [[]]  # The text since the last block ended, which is split where a cell starts.
        self.is_all_bold = True
        self.bullet = ""
        self.last_group = None

    def handle_starttag(self, tag, attrs):
        while self.stack[-1].tag in IMPLIED_ENDS.get(tag, ()):
            self.close_element()

        attributes = {name: value or "" for name, value in attrs}
        parent, style = self.stack[-1], attributes.get("style", "")
        element = replace(parent, tag=tag, level=HEADING_LEVELS.get(tag, parent.level), next_item=1)
        element.is_hidden |= tag in HIDDEN_TAGS or "hidden" in attributes or bool(HIDDEN_STYLE.search(style))
        element.is_bold |= tag in ("b", "strong") or bool(BOLD_STYLE.search(style))
        element.keeps_lines |= tag == "pre"
        if not element.is_hidden:
            self.start_visible(tag, attributes, parent)
        if tag not in EMPTY_TAGS:
            self.stack.append(element)
            self.open_tags[tag] += 1

    def start_visible(self, tag, attributes, parent):
        names = f"{tag} {attributes.get('id', '')} {attributes.get('class', '')}".lower()
        is_footer = "footer" in names and not self.open_tags["article"]
        if tag in ("hr", "article") or (is_footer and (tag in BLOCK_TAGS or tag == "td")):
            self.add_divider()
        elif tag in BLOCK_TAGS:
            self.end_block()

        if tag == "br":
            self.cells[-1].append("\n")
        elif tag in ("td", "th"):
            self.cells.append([])
        elif tag == "li":
            self.bullet = f"{parent.next_item}. " if parent.tag == "ol" else "- "
            parent.next_item += 1

    def handle_endtag(self, tag):
        if self.open_tags[tag]:
            while self.close_element() != tag:
                pass

    def close_element(self):
        element = self.stack[-1]
        if not element.is_hidden:
            if element.tag == "article":
                self.add_divider()
            elif element.tag in BLOCK_TAGS:
                self.end_block()
            if element.tag == "li":
                self.bullet = ""
            elif element.tag == "table" and self.last_group == "table":
                self.last_group = None
        self.open_tags[element.tag] -= 1
        return self.stack.pop().tag

    def handle_data(self, data):
        element = self.stack[-1]
        if not element.is_hidden:
            self.cells[-1].append(data if element.keeps_lines else re.sub(r"\s+", " ", data))
            self.is_all_bold &= element.is_bold or data.isspace()

    def parse_marked_section(self, start, report=1):
        """Skips a tag such as Outlook's <![if !mso]>. The parser raises on any it doesn't know."""
        return self.parse_bogus_comment(start, report)

    def add_divider(self):
        self.end_block()
        self.blocks.append((Kind.divider, []))
        self.last_group = None

    def end_block(self):
        cells = ["".join(cell).strip() for cell in self.cells]
        is_bold, level = self.is_all_bold, self.stack[-1].level
        self.cells, self.is_all_bold = [[]], True
        filled = [cell for cell in cells if cell]
        if not filled:
            return

        text = " ".join(filled)
        if level:
            self.add(Kind.heading(level), text)
        elif len(filled) > 1:
            # Empty cells stay, so that each reading is still in its column.
            self.add(Kind.paragraph, " | ".join(cells if cells[0] else cells[1:]), group="table")
        elif self.bullet:
            self.add(Kind.paragraph, self.bullet + text, group="list")
        elif is_bold and could_be_headline(text):
            self.add(Kind.heading(BOLD_LEVEL), text)
        else:
            for paragraph in re.split(r"\n\s*\n", text):
                self.add(Kind.paragraph, paragraph)
        self.bullet = ""

    def add(self, kind, text, group=None):
        """Keeps a list or a table in one block, so that its unchanged lines stay with the others."""
        if group and group == self.last_group:
            self.blocks[-1][1].append(text)
        else:
            self.blocks.append((kind, [text]))
        self.last_group = group


def could_be_headline(text):
    is_one_short_line = len(text) <= MAX_BOLD_HEADLINE_CHARS and "\n" not in text
    return is_one_short_line and text[0].isalpha() and not text.endswith((".", ",", ":"))


def blocks_of(html):
    parser = BlockParser()
    # int() refuses a character reference that has thousands of digits.
    parser.feed(re.sub(r"&#\d{20,};?", "\ufffd", html))
    parser.close()
    parser.end_block()
    return [Block(kind, "\n".join(lines)) for kind, lines in parser.blocks]
