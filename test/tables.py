#!/usr/bin/env python3
"""Checks that the built program keeps each cell of a table in its own column."""
import random
from itertools import count, product

from harness import check_texts, check_times, issue, message, texts_sent

rng = random.Random(1)
numbers = count(1)

# A browser shows each of these as a cell with just one paragraph, or with nothing.
FILLED = [
    "{}",
    "<p>{}",
    "<p>{}</p>",
    "\n<div>\n<p><b>{}</b></p>\n</div>\n",
    "<center><font>{}</font></center>",
    "<p>&nbsp;</p><div><img></div><p>{}</p><p>&zwnj;</p>",
    "<h2 hidden>0</h2><div>{}</div><p hidden>0</p>",
]
EMPTY = ["", "&nbsp;", "<p>&zwnj;</p>", "<p></p>", "<div><img></div>"]

# It starts a new line at each of these, perhaps after a blank one.
BREAKS = ["<br>", " <br/>\n", "</br>", "<br><br>", "<br>&nbsp;&zwnj;<br>", '<span style="display:block"></span>']


def drawn_cell():
    """Returns a cell's markup and its text."""
    if rng.random() < 0.2:
        return rng.choice(EMPTY), ""
    lines = [str(next(numbers)) for _ in range(rng.choice([1, 1, 2, 3]))]
    margin = rng.choice(["", rng.choice(BREAKS)])
    return rng.choice(FILLED).format(margin + rng.choice(BREAKS).join(lines) + margin), "; ".join(lines)


def drawn_group():
    """Cuts a grid into rectangles. Returns its rows' markup, and the text that each place shows."""
    height, width = rng.randint(1, 4), rng.randint(2, 5)
    rows, grid = ["<tr>"] * height, [[None] * width for _ in range(height)]
    for top, left in product(range(height), range(width)):
        if grid[top][left] is not None:
            continue
        right, bottom = left + 1, rng.choice([top + 1, rng.randint(top + 1, height)])
        while right < width and grid[top][right] is None and rng.random() < 0.2:
            right += 1
        for row, column in product(range(top, bottom), range(left, right)):
            grid[row][column] = ""
        html, grid[top][left] = drawn_cell()
        rowspan = rng.choice([bottom - top, 0, 99]) if bottom == height else bottom - top
        tag = rng.choice(["td", "th"])
        rows[top] += f"<{tag} colspan={right - left} rowspan={rowspan}>{html}"
        rows[top] += rng.choice(["", f"</{tag}>\n", "<td hidden rowspan=2>0"])
    return "".join(row + rng.choice(["", "</tr>\n", "<tr hidden><td>0</tr>"]) for row in rows), grid


def drawn_table():
    """Returns a table's markup, and the lines that it should be sent as."""
    html, lines = "", []
    for tag in rng.choice([["tbody"], ["thead", "tbody"], ["tbody", "tbody", "tfoot"]]):
        rows, grid = drawn_group()
        html += f"<{tag}>{rows}</{tag}>"
        for row in grid:
            filled = [text for text in row if text]
            if len(filled) > 1:
                lines.append(" ".join(" | ".join(row).split()))
            elif filled:
                lines += filled[0].split("; ")
    end = f"{next(numbers)}."
    return f"<table>{html}</table>{end}", lines + [end]


# In a row with several filled cells, each arrives in the column where a browser shows it.
tables = [drawn_table() for _ in range(1000)]
stories, errors = texts_sent([issue(15, html, subject="") for html, _ in tables])
found = [[line for line in story.split("\n") if line] for story in stories]
wrong = [html for html, lines in tables if lines not in found]
assert not wrong and len(stories) == len(tables) and not errors, (len(wrong), min(wrong, key=len, default=errors))

# No entry in omit takes such a row, though it names the first of its cells. With a sender each, none is a report.
rows = {line for _, lines in tables[:100] for line in lines if "|" in line}
mail = [message(html, "Content-Type: text/html\n", f"{next(numbers)}@town.example") for html, _ in tables[:100]]
stories, _ = texts_sent(mail, omit=[row.strip("| ").split()[0] for row in rows])
lost = rows - set("\n".join(stories).split("\n"))
assert not lost, (len(lost), len(rows))

# A number that moves to the next column is news, however the cells are written.
check_times(
    [
        "<h2>Forecast</h2><table><tr><td><p>Town</p></td><td><p>Rain</p></td><td><p>Snow</p></td></tr>"
        "<tr><td><p>Mayo</p></td><td><p>30</p></td><td><p></p></td></tr></table>",
        "<h2>Forecast</h2><table><tr><td><div>Town</div></td><td><div>Rain</div></td><td><div>Snow</div></td></tr>"
        "<tr><td><div>Mayo</div></td><td><div></div></td><td><div>30</div></td></tr></table>",
    ],
    ["Forecast\nTown | Rain | Snow\nMayo | | 30", "Forecast\nTown | Rain | Snow\nMayo | 30 |"],
)

SNOW = "<h2>Snow</h2><table><tr><th>Town<th>Mon<th>Tue<th>Wed<tr><td rowspan=2>Mayo{}<tr><td>1<td>2<td>3</table>"
check_times(
    [SNOW.format("<td>0<td colspan=2>30"), SNOW.format("<td colspan=2>0<td>30")],
    [f"Snow\nTown | Mon | Tue | Wed\nMayo | {row}\n| 1 | 2 | 3" for row in ("0 | | 30", "0 | 30 |")],
)

# A line break in a cell doesn't put a closed road under "Open".
check_times(
    ["<h2>Roads</h2><table><tr><th>Open<th>Closed<tr><td>Klondike<br>Alaska<td>Dempster<br>Campbell</table>"],
    ["Roads\nOpen | Closed\nKlondike; Alaska | Dempster; Campbell"],
)


def check_table(rows, *stories):
    check_texts([issue(15, f"<table>{rows}", subject="")], list(stories))


# A row that lays out the page, or has just one filled cell, isn't one line.
check_table("<tr><td><h2>Choir</h2><td><p>it meets.", "Choir\nit meets.")
check_table("<tr><td><ul><li>tea</ul><td><p>oil", "- tea\n\noil")
check_table("<tr><td><table><tr><td><p>tea<td><p>1</table><td><p>oil", "tea | 1\n\noil")
check_table("<tr><td><p>tea<td><hr><p>oil", "tea", "oil")
check_table("<tr><td><p>tea<td>oil<p>fuel", "tea\n\noil\n\nfuel")
check_table("<tr><td><p>&zwnj;<td colspan=2><p>tea", "tea")

# Bare cells that are side by side in it still share a line, but without their spans.
check_table("<tr><td colspan=2>tea<td>1<br>2<td>oil<p>fuel", "tea | 1\n2 | oil\n\nfuel")

# Its cells still cover the places below them.
check_table("<tr><td rowspan=2><h2>Mayo</h2><td>low<tr><td>1<td>2", "Mayo\nlow\n\n| 1 | 2")

# Bold text isn't a marked heading, and careless markup is read as a browser reads it.
check_table("<tr><td><p><b>Rain</b><td><p><b>Snow</b>", "Rain | Snow")
check_table("<td><div>a<td><div>b<tr><td><div>c<td><div>d", "a | b\nc | d")
check_table("<tr>stray<td>a<td>b", "stray\n\na | b")
check_table("<tr><td colspan=0>a<td colspan=-2>b<td colspan=x>c<td colspan=' 2px'>d<td>e", "a | b | c | d | | e")
check_table("<tr><td>a<td rowspan=3>b<tr><td colspan=2>c<td>d<tr><td>e<td>f", "a | b\nc | | d\ne | | f")

# Each of a cell's lines has its own note if it's struck out.
check_table("<tr><td><s>a<br>b</s><td><pre>c\n\n d </pre>", "[struck out: a]; [struck out: b] | c; d")

# Huge spans don't hold up the run.
check_table(f"<tr><td colspan={'9' * 5000}>a" + "<td colspan=1000 rowspan=0>b" * 2, "a" + " |" * 1000 + " b | b")
HUGE = "<table>" + "<td colspan=1000 rowspan=0>" * 3000 + "<tr><td>a<td>b" * 3000
assert "Icy." in texts_sent([issue(15, f"<p>Icy.<hr>{HUGE}")])[0]
