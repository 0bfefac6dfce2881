#!/usr/bin/env python3
"""Checks that the built program keeps each cell of a table in its own column."""
from harness import check_times

# A number that moves to the next column is news, however the cells are written.
check_times(
    [
        "<h2>Forecast</h2><table><tr><td><p>Town</p></td><td><p>Rain</p></td><td><p>Snow</p></td></tr>"
        "<tr><td><p>Mayo</p></td><td><p>30</p></td><td><p></p></td></tr></table>",
        "<h2>Forecast</h2><table><tr><td><div>Town</div></td><td><div>Rain</div></td><td><div>Snow</div></td></tr>"
        "<tr><td><div>Mayo</div></td><td><div></div></td><td><div>30</div></td></tr></table>",
    ],
    ["Forecast\nTown | Rain | Snow\nMayo | | 30", "Forecast\nTown | Rain | Snow\nMayo | 30 |"],
)

SNOW = "<h2>Snow</h2><table><tr><th>Town<th>Mon<th>Tue<th>Wed<tr><td rowspan=2>Mayo{}<tr><td>1<td>2<td>3</table>"
check_times(
    [SNOW.format("<td>0<td colspan=2>30"), SNOW.format("<td colspan=2>0<td>30")],
    [f"Snow\nTown | Mon | Tue | Wed\nMayo | {row}\n| 1 | 2 | 3" for row in ("0 | | 30", "0 | 30 |")],
)
