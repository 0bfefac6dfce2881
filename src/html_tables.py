"""Decides which of a table's rows are one line.

A row is if several of its cells are filled, each with just one paragraph, and it doesn't only lay
out the page. Its passages are then merged into one, which has a piece for each column.

Any other row's passages go to the page as they are. So neighboring cells with no block element's
edge between them still share a line there, but nothing keeps them in their columns.
"""
from dataclasses import dataclass, field

from html_grid import Grid
from html_text import TRIMMED_LINE, Passage


@dataclass
class Row:
    columns: list = field(default_factory=list)  # Each cell so far starts in one of these.
    may_be_one_line: bool = False

    # While it may, its passages wait here, each with the index of the first cell that it covers.
    waiting: list = field(default_factory=list)

    def as_one_passage(self, width):
        """Returns None unless several cells are filled, each with just one paragraph."""
        filled = {}
        for first_cell, passage in self.waiting:
            for cell, piece in enumerate(passage.pieces, first_cell):
                if text := "; ".join(line[0] for line in TRIMMED_LINE.finditer(piece)):
                    if self.columns[cell] in filled:
                        return None
                    filled[self.columns[cell]] = text
        return Passage([filled.get(column, "") for column in range(width)]) if len(filled) > 1 else None


class Table:
    """Takes the passages that are in a table, and passes them on to the page."""

    def __init__(self, page):
        self.page = page
        self.grid = Grid()
        self.row = None

    def start_row(self):
        self.row = Row()

    def is_before_first_cell(self):
        return not (self.row and self.row.columns)

    def start_cell(self, attributes, is_in_heading):
        # Careless markup may leave out the <tr>.
        if self.is_before_first_cell():
            self.row = Row(may_be_one_line=not is_in_heading)
        self.row.columns.append(self.grid.place(attributes))

    def add(self, passage):
        if self.row and self.row.may_be_one_line:
            self.row.waiting.append((len(self.row.columns) - len(passage.pieces), passage))
        else:
            self.page.add(passage)

    def rule_out_one_line(self):
        """Lets the current row's passages go to the page as they are."""
        if self.row:
            for _, passage in self.row.waiting:
                self.page.add(passage)
            self.row.waiting, self.row.may_be_one_line = [], False

    def end_row(self):
        if line := self.row.as_one_passage(self.grid.end_row()):
            self.page.add(line)
        else:
            self.rule_out_one_line()
        self.row = None

    def end_row_group(self):
        self.grid = Grid()
