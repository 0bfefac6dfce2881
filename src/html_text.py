"""Turns a page's text into blocks. A Draft gathers runs of it into a Passage, which a Page lays out."""
import re
from dataclasses import dataclass
from itertools import groupby

from stet import Block, Kind

BOLD_LEVEL = 6  # blocks.stet has the other levels of a guessed heading.
MAX_BOLD_HEADLINE_CHARS = 100

# This is any character that blocks.tidy_line keeps: not a space, a control or a default ignorable.
VISIBLE = (
    r"[^\s\x00-\x1f\x7f-\xa0\xad\u034f\u061c\u115f\u1160\u17b4\u17b5\u180b-\u180f\u200b-\u200f\u202a-\u202e"
    r"\u2060-\u206f\u3164\ufe00-\ufe0f\ufeff\uffa0\ufff0-\ufff8\U0001bca0-\U0001bca3\U0001d173-\U0001d17a"
    r"\U000e0000-\U000e0fff]"
)
TRIMMED_LINE = re.compile(f"{VISIBLE}(.*{VISIBLE})?")


@dataclass
class Run:
    text: str
    strike: int = 0  # This numbers the outermost element that strikes it out, if there is one.


@dataclass
class Passage:
    """The text between two edges of block elements. A cell isn't one of those, so it may cover several."""

    pieces: list  # It has one for each cell that it covers, even an empty one, or else just one.
    level: int = 0
    bullet: str = ""
    is_bold_headline: bool = False


class Draft:
    """The passage that's being read."""

    def __init__(self):
        self.pieces = [[]]  # Each is a list of runs.
        self.is_all_bold = True
        self.bullet = ""  # This waits for a passage that isn't blank.
        self.digit_gap = ""  # This parts the next text from the last, if two digits would meet.

    def add(self, text, strike, is_bold):
        runs = self.pieces[-1]
        if text[:1].isdigit() and runs and runs[-1].text[-1:].isdigit():
            runs.append(Run(self.digit_gap, strike))
        self.digit_gap = ""
        runs.append(Run(text, strike))
        self.is_all_bold &= is_bold or text.isspace()

    def break_line(self):
        self.pieces[-1].append(Run("\n"))

    def start_cell(self):
        self.pieces.append([])

    def finish(self, level):
        """Starts afresh, and returns the passage, or None if it's blank."""
        pieces, is_bold = self.pieces, self.is_all_bold
        self.pieces, self.is_all_bold = [[]], True
        texts = [with_strike_notes(runs).strip() for runs in pieces]
        if not any(texts):
            return None

        bullet, self.bullet = self.bullet, ""
        is_headline = is_bold and could_be_headline("".join(run.text for runs in pieces for run in runs).strip())

        # No cell starts with the first piece, so if that's blank, it isn't an empty cell.
        return Passage(texts if texts[0] else texts[1:], level, bullet, is_headline)


class Page:
    """The blocks so far. A list or a table is one block, so that its unchanged lines stay with the others."""

    def __init__(self):
        self.groups = []  # Each has the lines of a list or a table, or else one block.
        self.open_group = None

    def add(self, passage):
        filled = [piece for piece in passage.pieces if piece]
        if passage.level:
            self.add_block(Kind.heading(passage.level), " ".join(filled))
        elif len(filled) > 1:
            # Empty cells stay, so that each reading is still in its column.
            self.add_block(Kind.paragraph, " | ".join(passage.pieces), group="table")
        elif passage.bullet:
            self.add_block(Kind.paragraph, passage.bullet + filled[0], group="list")
        elif passage.is_bold_headline:
            self.add_block(Kind.heading(BOLD_LEVEL), filled[0], is_guessed=True)
        else:
            for paragraph in re.split(r"\n\s*\n", filled[0]):
                self.add_block(Kind.paragraph, paragraph)

    def add_divider(self):
        self.add_block(Kind.divider, "")

    def add_block(self, kind, text, group=None, is_guessed=False):
        if not group or group != self.open_group:
            self.groups.append([])
        self.groups[-1].append(Block(kind, text, is_guessed, group == "table"))
        self.open_group = group

    def end_table(self):
        if self.open_group == "table":
            self.open_group = None

    def blocks(self):
        return [group[0]._replace(text="\n".join(block.text for block in group)) for group in self.groups]


def with_strike_notes(runs):
    """Joins some runs, and puts a note around each line of those that are struck out."""
    texts = []
    for strike, group in groupby(runs, key=lambda run: run.strike):
        text = "".join(run.text for run in group)
        texts.append(TRIMMED_LINE.sub(r"[struck out: \g<0>]", text) if strike else text)
    return "".join(texts)


def could_be_headline(text):
    is_one_short_line = len(text) <= MAX_BOLD_HEADLINE_CHARS and "\n" not in text
    return is_one_short_line and text[0].isalpha() and not text.endswith((".", ",", ":"))
