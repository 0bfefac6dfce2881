#!/usr/bin/env python3
"""Runs mail in which a closed road could look open through the built program, and checks all that it sends."""
import json
import os
import subprocess
import tempfile
from pathlib import Path

SETTINGS = {"from": "jo@town.example", "to": "sam@cabin.example", "budget": 2000, "since": "2026-12-15"}


def weekly(sender, first_day, texts, subject="Your update"):
    """Returns issues a week apart in December. In their texts, "|" stands for a blank line."""
    return "".join(
        f"From x\nFrom: {sender} <news@{sender.lower()}.example>\nSubject: {subject}\n"
        + f"Date: {first_day + 7 * week:02} Dec 2026 08:00 -0700\n"
        + ("Content-Type: text/html\n" if text.startswith("<") else "")
        + f"\n{text}|".replace("|", "\n\n")
        for week, text in enumerate(texts)
    )


def check(mail, read, size, stories, folder=None):
    """Each story is its byline and its text. Returns the reader's folder, for a later run."""
    folder = folder or Path(tempfile.mkdtemp(dir="."))
    (folder / "reader.json").write_text(json.dumps(SETTINGS))
    (folder / "mail").write_text(mail)
    name = f"outbox/{len(list(folder.glob('outbox/*'))) + 1}.eml"
    command = [os.environ["PROGRAM"], "digest", folder, "--mail", folder / "mail"]
    printed = subprocess.run(command, check=True, capture_output=True, text=True).stdout

    body = (folder / name).read_text().partition("\n\n")[2].replace("\n\n", "|")
    assert body == "".join(f"# {byline}\n{text}|" for byline, text in stories), body
    wrote = f"Wrote {name}: {size} of 2000 bytes, {len(stories)} sent, 0 listed, 0 held in all."
    assert printed == f"Read {read} dropped.\n{wrote}\n", printed
    return folder


# A second closure arrives, whether it's in a headline or is all of a letter.
CLOSED, OPEN = ("Dempster closed", "Snow is blowing."), ("Dempster open", "The wind has dropped.")
ALERTS = [("Grading", "Crews are out."), ("Caribou", "Watch for herds."), CLOSED, OPEN, CLOSED]
check(
    weekly("Highways", 1, ["<h1>Yukon 511</h1><h2>{}</h2><p>{}</p><hr><p>Unsubscribe</p>".format(*alert) for alert in ALERTS])
    + weekly("Ferry", 2, ["Slow.", "Busy.", "Closed.", "Open.", "Closed."], "Crossing"),
    "6 new issues and 4 past ones: 6 stories, and 0 repeats",
    538,
    [
        ("Ferry, Dec 30", "Crossing\nClosed."),
        ("Highways, Dec 29", "\n".join(CLOSED)),
        ("Ferry, Dec 23", "Crossing\nOpen."),
        ("Highways, Dec 22", "\n".join(OPEN)),
        ("Ferry, Dec 16", "Crossing\nClosed."),
        ("Highways, Dec 15", "\n".join(CLOSED)),
    ],
)

# A report stays whole when its wording changes.
ROADS = "The Dempster is closed at km 72.|The Klondike {}.|The Canol is closed."
KLONDIKE = ["has 2 cm of snow", "has 4 cm of snow", "has 15 cm of wet snow", "is closed", "is closed"]
check(
    weekly("Highways", 1, ["Road report|" + ROADS.format(state) for state in KLONDIKE]),
    "3 new issues and 2 past ones: 2 stories, and 1 repeat",
    504,
    [
        ("Highways, Dec 22", "Road report\n" + ROADS.format("is closed")),
        ("Highways, Dec 15", "Road report\n" + ROADS.format("has 15 cm of wet snow")),
    ],
)

# A top story keeps its road's name.
STOP = "To unsubscribe, reply STOP."
check(
    weekly("North", 1, [f"The Dempster:|{state}.|{STOP}" for state in ("Open", "Rough", "Closed")], "Alert")
    + weekly("South", 2, [f"The Klondike:|{state}.|{STOP}" for state in ("Icy", "Bare", "Closed")], "Alert")
    + weekly("Depot", 3, [f"View online.|# Canol|From the depot.|It's {state}.|{STOP}" for state in ("fine", "soft", "shut")]),
    "3 new issues and 6 past ones: 3 stories, and 0 repeats",
    413,
    [
        ("Depot, Dec 17", "Canol\nFrom the depot.|It's shut."),
        ("South, Dec 16", "Alert\nThe Klondike:|Closed."),
        ("North, Dec 15", "Alert\nThe Dempster:|Closed."),
    ],
)

# A report's last line is straight above a rule.
check(
    weekly("Highways", 1, [f"Road report|Klondike: {cm} cm of snow.|Dempster: closed\n-----\nBox 12." for cm in (4, 4, 15)]),
    "1 new issue and 2 past ones: 1 story, and 0 repeats",
    333,
    [("Highways, Dec 15", "Road report\nKlondike: 15 cm of snow.|Dempster: closed")],
)

# Struck-out text is marked, and striking it out is news.
BRIDGE = ["Crews are flooding it.", "Tests are under way.", "It takes cars and trucks."]
BRIDGE += ["It takes cars <s>and trucks</s>.", "It is <del>open</del> closed."]
check(
    weekly("Highways", 1, [f"<h1>Highways</h1><h2>Ice bridge</h2><p>{text}</p>" for text in BRIDGE]),
    "3 new issues and 2 past ones: 3 stories, and 0 repeats",
    456,
    [
        ("Highways, Dec 29", "Ice bridge\nIt is [struck out: open] closed."),
        ("Highways, Dec 22", "Ice bridge\nIt takes cars [struck out: and trucks]."),
        ("Highways, Dec 15", "Ice bridge\nIt takes cars and trucks."),
    ],
)

# An issue turns up after a newer one has been read.
DEMPSTER = "# Highways|## Dempster|It is {}."
sam = check(
    weekly("Highways", 1, map(DEMPSTER.format, ["icy", "rough", "closed"])) + weekly("Highways", 29, [DEMPSTER.format("closed")]),
    "2 new issues and 2 past ones: 1 story, and 1 repeat",
    299,
    [("Highways, Dec 15", "Dempster\nIt is closed.")],
)
check(
    weekly("Highways", 22, [DEMPSTER.format("open")]),
    "1 new issue and 0 past ones: 1 story, and 0 repeats",
    313,
    [("Highways, Dec 22, not the latest", "Dempster\nIt is open.")],
    sam,
)

# Mayo's report isn't sent again for swapping with Dawson's, nor a notice for an unrelated alert.
MAYO, WATER = "## Mayo|Low of -30 tonight.", "## Water notice|Boil it."
TIMES = ["## On ice|The ice came.", "## On elk|The elk came."]
TIMES += [f"## Dawson|Low of -20 tonight.|{MAYO}", f"{MAYO}|## Dawson|Low of -25 tonight."]
VILLAGE = ["## Rink|Bring skates.", "## Dump|Shut the gate.", WATER, "## Bake sale|Come early.", WATER]
check(
    weekly("Times", 1, [f"# Times|{stories}|{STOP}" for stories in TIMES])
    + weekly("Village", 2, [f"# Village|{story}" for story in VILLAGE]),
    "5 new issues and 4 past ones: 5 stories, and 2 repeats",
    484,
    [
        ("Village, Dec 23", "Bake sale\nCome early."),
        ("Times, Dec 22", "Dawson\nLow of -25 tonight."),
        ("Village, Dec 16", "Water notice\nBoil it."),
        ("Times, Dec 15", "Dawson\nLow of -20 tonight."),
        ("Times, Dec 15", "Mayo\nLow of -30 tonight."),
    ],
)
