#!/usr/bin/env python3
"""Runs a few weeks of one newsletter through the built program, and checks all that it sends."""
import random
from itertools import product

from harness import Reader, as_html, texts_sent, weekly

rng = random.Random(1)


def news(animal):
    return f"## On {animal}\n\nThe {animal} came to town."


def sent_news(day, animal):
    return f"Times, Dec {day}", f"On {animal}\nThe {animal} came to town."


def roads(depth, gap="\n\n"):
    klondike = f"The Klondike has {depth} cm of new snow."
    return gap.join(["The Dempster is closed at km 72.", klondike, "The Top of the World is closed."])


WEEKS = [("ice", 4), ("elk", 4), ("fox", 15)]
REPORT = f"Road report\n{roads(15)}"

# A report is all of an issue.
mail = weekly("Highways", 1, [f"Road report\n\n{roads(depth)}" for depth in (4, 4, 15)])
Reader(mail).check(
    "1 new issue and 2 past ones: 1 story, and 0 repeats",
    395,
    [("Highways, Dec 15", REPORT)],
)

# In HTML, a rule sets off the footer, and the last week's report hasn't changed.
PAGE = "<h1>Road report</h1><p>{}</p><hr><p>Box 12.</p>"
mail = weekly("Highways", 1, [PAGE.format(roads(depth, "</p><p>")) for depth in (4, 4, 15, 15)])
Reader(mail).check(
    "2 new issues and 2 past ones: 1 story, and 1 repeat",
    395,
    [("Highways, Dec 15", REPORT)],
)

# A report ends a newsletter, and its footer only goes if it has "subscribe" in it.
for footer, kept, size in [("Unsubscribe by replying.\n\nBox 12.", "", 442), ("Box 12.", "\n\nBox 12.", 453)]:
    texts = [f"# Times\n\n{news(animal)}\n\n## Road report\n\n{roads(depth)}\n\n{footer}" for animal, depth in WEEKS]
    Reader(weekly("Times", 1, texts)).check(
        "1 new issue and 2 past ones: 2 stories, and 0 repeats",
        size,
        [sent_news(15, "fox"), ("Times, Dec 15", REPORT + kept)],
    )

# A report with subheadings starts a newsletter.
DEPOT = "## Roads\n\nSent by the depot.\n\n### Dempster\n\nIt is closed at km 72.\n\n### Klondike"
texts = [f"# Times\n\n{DEPOT}\n\nExpect {depth} cm of snow.\n\n{news(animal)}\n\nBox 12." for animal, depth in WEEKS]
Reader(weekly("Times", 1, texts)).check(
    "1 new issue and 2 past ones: 2 stories, and 0 repeats",
    419,
    [
        ("Times, Dec 15", "Roads\nSent by the depot.\n\nDempster\nIt is closed at km 72.\n\nKlondike\nExpect 15 cm of snow."),
        sent_news(15, "fox"),
    ],
)

# A notice runs for three weeks, and in the third it moves to the top or to the bottom.
NOTICE = "## Water notice\n\nBoil your water until we say."
SENT_NOTICE = ("Times, Dec 15", "Water notice\nBoil your water until we say.")
PAST = [news("ice"), news("elk")]
for footer, weeks, first_week in [
    (
        "-----\n\nBox 12.",
        [f"{news('fox')}\n\n{NOTICE}", f"{news('owl')}\n\n{NOTICE}", f"{NOTICE}\n\n{news('dog')}"],
        [sent_news(15, "fox"), SENT_NOTICE],
    ),
    (
        "Box 12.",
        [f"{NOTICE}\n\n{news('fox')}", f"{NOTICE}\n\n{news('owl')}", f"{news('dog')}\n\n{NOTICE}"],
        [SENT_NOTICE, sent_news(15, "fox")],
    ),
]:
    mail = weekly("Times", 1, [f"# Times\n\n{stories}\n\n{footer}" for stories in PAST + weeks])
    Reader(mail).check(
        "3 new issues and 2 past ones: 4 stories, and 2 repeats",
        466,
        [sent_news(29, "dog"), sent_news(22, "owl"), *first_week],
    )

# In HTML, a notice moves to the bottom, takes a week off, and comes back above a road report.
WATER = ("Water notice", "Boil your water.")
ICE, ELK, FOX, OWL, CAT, BAT, DOG = [(f"On {name}", f"The {name} came.") for name in "ice elk fox owl cat bat dog".split()]
ONE_CM, TWO_CM = [("Road report", f"There is {depth} cm of snow.") for depth in (1, 2)]
ISSUES = [[ICE], [ELK], [WATER, FOX], [WATER, OWL], [CAT, WATER], [BAT, ONE_CM], [DOG, WATER, TWO_CM]]
SENT = {"Jan 12": [DOG, TWO_CM], "Jan 5": [BAT, ONE_CM], "Dec 29": [CAT], "Dec 22": [OWL], "Dec 15": [WATER, FOX]}
mail = weekly("Times", 1, [f"<h1>Times</h1>{as_html(stories)}<p>Unsubscribe here.</p>" for stories in ISSUES])
Reader(mail).check(
    "5 new issues and 2 past ones: 8 stories, and 3 repeats",
    623,
    [(f"Times, {day}", "\n".join(story)) for day, stories in SENT.items() for story in stories],
)


def forecast(week):
    towns = "".join(f"<h2>{''.join(name)}</h2><p>Low {rng.randint(0, 99)}." for name in product("abcdefghij", repeat=3))
    return f"<h1>Times</h1>{towns}<h2>Depths</h2><p>Week {week}." + "".join(f"<p>{rng.randint(0, 99)}" for _ in range(1000))


# A thousand reports that look alike, above a table of as many numbers, don't hold up the run.
assert len(texts_sent(weekly("Times", 1, map(forecast, "abcde")), since="2026-12-01")[0]) > 4000
