#!/usr/bin/env python3
"""Runs a few weeks of one newsletter through the built program, and checks all that it sends."""
import json
import os
import subprocess
import tempfile
from datetime import date, timedelta
from pathlib import Path

SETTINGS = {"from": "jo@town.example", "to": "sam@cabin.example", "budget": 2000, "since": "2026-12-15"}


def december(day):
    """Day 32 is January 1."""
    return date(2026, 11, 30) + timedelta(days=day)


def mail(sender, week, text):
    """Week 0 is December 1. In the text, "|" stands for a blank line."""
    return (
        f"From x\nFrom: {sender} <news@{sender.lower()}.example>\nSubject: Your update\n"
        + f"Date: {december(1 + 7 * week):%d %b %Y} 08:00 -0700\n"
        + ("Content-Type: text/html\n" if text.startswith("<") else "")
        + f"\n{text}|".replace("|", "\n\n")
    )


def check(sender, issues, read, size, stories):
    """Each story is its day and its text, in which "|" stands for a blank line too."""
    folder = Path(tempfile.mkdtemp(dir="."))
    (folder / "reader.json").write_text(json.dumps(SETTINGS))
    (folder / "mail").write_text("".join(mail(sender, week, text) for week, text in enumerate(issues)))
    command = [os.environ["PROGRAM"], "digest", folder, "--mail", folder / "mail"]
    printed = subprocess.run(command, check=True, capture_output=True, text=True).stdout

    body = (folder / "outbox/1.eml").read_text().partition("\n\n")[2].replace("\n\n", "|")
    assert body == "".join(f"# {sender}, {december(day):%b} {december(day).day}\n{text}|" for day, text in stories), body
    wrote = f"Wrote outbox/1.eml: {size} of 2000 bytes, {len(stories)} sent, 0 listed, 0 held in all."
    assert printed == f"Read {read} dropped.\n{wrote}\n", printed


def news(animal):
    return f"## On {animal}|The {animal} came to town."


def sent_news(day, animal):
    return day, f"On {animal}\nThe {animal} came to town."


def roads(depth):
    return f"The Dempster is closed at km 72.|The Klondike has {depth} cm of new snow.|The Top of the World is closed."


WEEKS = [("ice", 4), ("elk", 4), ("fox", 15)]
REPORT = f"Road report\n{roads(15)}"

# A report is all of an issue.
check(
    "Highways",
    [f"Road report|{roads(depth)}" for depth in (4, 4, 15)],
    "1 new issue and 2 past ones: 1 story, and 0 repeats",
    395,
    [(15, REPORT)],
)

# In HTML, a rule sets off the footer, and the last week's report hasn't changed.
check(
    "Highways",
    [f"<h1>Road report</h1><p>{roads(depth).replace('|', '</p><p>')}</p><hr><p>Box 12.</p>" for depth in (4, 4, 15, 15)],
    "2 new issues and 2 past ones: 1 story, and 1 repeat",
    395,
    [(15, REPORT)],
)

# A report ends a newsletter, and its footer only goes if it has "subscribe" in it.
for footer, kept, size in [("Unsubscribe by replying.|Box 12.", "", 442), ("Box 12.", "|Box 12.", 453)]:
    check(
        "Times",
        [f"# Times|{news(animal)}|## Road report|{roads(depth)}|{footer}" for animal, depth in WEEKS],
        "1 new issue and 2 past ones: 2 stories, and 0 repeats",
        size,
        [sent_news(15, "fox"), (15, REPORT + kept)],
    )

# A report with subheadings starts a newsletter.
DEPOT = "## Roads|Sent by the depot.|### Dempster|It is closed at km 72.|### Klondike"
check(
    "Times",
    [f"# Times|{DEPOT}|Expect {depth} cm of snow.|{news(animal)}|Box 12." for animal, depth in WEEKS],
    "1 new issue and 2 past ones: 2 stories, and 0 repeats",
    419,
    [
        (15, "Roads\nSent by the depot.|Dempster\nIt is closed at km 72.|Klondike\nExpect 15 cm of snow."),
        sent_news(15, "fox"),
    ],
)

# A notice runs for three weeks, and in the third it moves to the top or to the bottom.
NOTICE = "## Water notice|Boil your water until we say."
SENT_NOTICE = (15, "Water notice\nBoil your water until we say.")
PAST = [news("ice"), news("elk")]
for footer, weeks, first_week in [
    (
        "-----|Box 12.",
        [f"{news('fox')}|{NOTICE}", f"{news('owl')}|{NOTICE}", f"{NOTICE}|{news('dog')}"],
        [sent_news(15, "fox"), SENT_NOTICE],
    ),
    (
        "Box 12.",
        [f"{NOTICE}|{news('fox')}", f"{NOTICE}|{news('owl')}", f"{news('dog')}|{NOTICE}"],
        [SENT_NOTICE, sent_news(15, "fox")],
    ),
]:
    check(
        "Times",
        [f"# Times|{stories}|{footer}" for stories in PAST + weeks],
        "3 new issues and 2 past ones: 4 stories, and 2 repeats",
        466,
        [sent_news(29, "dog"), sent_news(22, "owl"), *first_week],
    )

# In HTML, a notice moves to the bottom, takes a week off, and comes back above a road report.
WATER = ("Water notice", "Boil your water.")
ICE, ELK, FOX, OWL, CAT, BAT, DOG = [(f"On {name}", f"The {name} came.") for name in "ice elk fox owl cat bat dog".split()]
ONE_CM, TWO_CM = [("Road report", f"There is {depth} cm of snow.") for depth in (1, 2)]
ISSUES = [[ICE], [ELK], [WATER, FOX], [WATER, OWL], [CAT, WATER], [BAT, ONE_CM], [DOG, WATER, TWO_CM]]
SENT = [(43, DOG), (43, TWO_CM), (36, BAT), (36, ONE_CM), (29, CAT), (22, OWL), (15, WATER), (15, FOX)]
check(
    "Times",
    [
        "<h1>Times</h1>" + "".join(f"<h2>{headline}</h2><p>{text}</p>" for headline, text in stories) + "<p>Unsubscribe here.</p>"
        for stories in ISSUES
    ],
    "5 new issues and 2 past ones: 8 stories, and 3 repeats",
    623,
    [(day, "\n".join(story)) for day, story in SENT],
)
