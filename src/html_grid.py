"""Works out which column each of a table's cells is in, as a browser does."""
import math
import re

# Spans stop here, or a few bytes of mail could ask for gigabytes of empty cells.
MAX_SPANNED_COLUMNS = 1000


class Grid:
    """The places in one group of rows, such as a tbody. No cell spans past the end of that."""

    def __init__(self):
        self.row = 0
        self.column = 0
        self.free_from = []  # Each column is covered until this row.

    def place(self, attributes):
        """Adds a cell to the current row, and returns its column."""
        while self.column < len(self.free_from) and self.free_from[self.column] > self.row:
            self.column += 1

        start, width, height = self.column, 1, 1
        if start < MAX_SPANNED_COLUMNS:
            width = min(span(attributes.get("colspan", "")) or 1, MAX_SPANNED_COLUMNS - start)
            height = span(attributes.get("rowspan", "")) or math.inf
        self.column += width
        self.free_from += [0] * (self.column - len(self.free_from))
        for column in range(start, self.column):
            self.free_from[column] = max(self.free_from[column], self.row + height)
        return start

    def end_row(self):
        """Returns how many places the row had, including those that are covered from above."""
        width = len(self.free_from)
        self.row, self.column = self.row + 1, 0
        while self.free_from and self.free_from[-1] <= self.row:
            self.free_from.pop()
        return width


def span(attribute):
    digits = re.match(r"\s*\+?0*([0-9]{1,9})", attribute)
    return int(digits[1]) if digits else 1
