#!/usr/bin/env python3
"""Runs mail in which a closed road could look open through the built program, and checks all that it sends."""
from harness import Reader, as_html, check_texts, framed, issue, weekly

# A second closure arrives, whether it's in a headline or is all of a letter.
CLOSED, OPEN = ("Dempster closed", "Snow is blowing."), ("Dempster open", "The wind has dropped.")
ALERTS = [("Grading", "Crews are out."), ("Caribou", "Watch for herds."), CLOSED, OPEN, CLOSED]
mail = weekly("Highways", 1, [framed(as_html([alert]), "Yukon 511") for alert in ALERTS])
mail += weekly("Ferry", 2, ["Slow.", "Busy.", "Closed.", "Open.", "Closed."], "Crossing")
Reader(mail).check(
    "6 new issues and 4 past ones: 6 stories, and 0 repeats",
    538,
    [
        ("Ferry, Dec 30", "Crossing\nClosed."),
        ("Highways, Dec 29", "\n".join(CLOSED)),
        ("Ferry, Dec 23", "Crossing\nOpen."),
        ("Highways, Dec 22", "\n".join(OPEN)),
        ("Ferry, Dec 16", "Crossing\nClosed."),
        ("Highways, Dec 15", "\n".join(CLOSED)),
    ],
)

# A report stays whole when its wording changes.
ROADS = "The Dempster is closed at km 72.\n\nThe Klondike {}.\n\nThe Canol is closed."
KLONDIKE = ["has 2 cm of snow", "has 4 cm of snow", "has 15 cm of wet snow", "is closed", "is closed"]
mail = weekly("Highways", 1, ["Road report\n\n" + ROADS.format(state) for state in KLONDIKE])
Reader(mail).check(
    "3 new issues and 2 past ones: 2 stories, and 1 repeat",
    504,
    [
        ("Highways, Dec 22", "Road report\n" + ROADS.format("is closed")),
        ("Highways, Dec 15", "Road report\n" + ROADS.format("has 15 cm of wet snow")),
    ],
)

# A top story keeps its road's name.
STOP = "To unsubscribe, reply STOP."
mail = weekly("North", 1, [f"The Dempster:\n\n{state}.\n\n{STOP}" for state in ("Open", "Rough", "Closed")], "Alert")
mail += weekly("South", 2, [f"The Klondike:\n\n{state}.\n\n{STOP}" for state in ("Icy", "Bare", "Closed")], "Alert")
CANOL = "View online.\n\n# Canol\n\nFrom the depot."
mail += weekly("Depot", 3, [f"{CANOL}\n\nIt's {state}.\n\n{STOP}" for state in ("fine", "soft", "shut")])
Reader(mail).check(
    "3 new issues and 6 past ones: 3 stories, and 0 repeats",
    413,
    [
        ("Depot, Dec 17", "Canol\nFrom the depot.\n\nIt's shut."),
        ("South, Dec 16", "Alert\nThe Klondike:\n\nClosed."),
        ("North, Dec 15", "Alert\nThe Dempster:\n\nClosed."),
    ],
)

# A bold signature is only a guessed heading, so the letter's subject counts. One in h6 is marked.
for name, count in [("<p><b>Jo Smith</b>", 2), ("<h6>Jo Smith</h6>", 1)]:
    letters = [("Ice", "Ice."), ("Elk", "Elk."), ("Dempster", "Closed."), ("Klondike", "Closed.")]
    mail = [issue(day, f"<p>{text}{name}<p>Box 12.", subject) for day, (subject, text) in enumerate(letters, 13)]
    check_texts(mail, ["Klondike\nClosed.\n\nJo Smith\nBox 12.", "Dempster\nClosed."][-count:])

# A report's last line is straight above a rule.
READINGS = "Road report\n\nKlondike: {} cm of snow.\n\nDempster: closed\n-----\nBox 12."
Reader(weekly("Highways", 1, map(READINGS.format, (4, 4, 15)))).check(
    "1 new issue and 2 past ones: 1 story, and 0 repeats",
    333,
    [("Highways, Dec 15", "Road report\nKlondike: 15 cm of snow.\n\nDempster: closed")],
)

# Struck-out text says so, and striking it out is news.
BRIDGE = ["Crews are flooding it.", "Tests are under way.", "It takes cars and trucks."]
BRIDGE += ["It takes cars <s>and trucks</s>.", "It is <del>open</del> closed."]
mail = weekly("Highways", 1, [f"<h1>Highways</h1><h2>Ice bridge</h2><p>{text}</p>" for text in BRIDGE])
Reader(mail).check(
    "3 new issues and 2 past ones: 3 stories, and 0 repeats",
    456,
    [
        ("Highways, Dec 29", "Ice bridge\nIt is [struck out: open] closed."),
        ("Highways, Dec 22", "Ice bridge\nIt takes cars [struck out: and trucks]."),
        ("Highways, Dec 15", "Ice bridge\nIt takes cars and trucks."),
    ],
)

# An issue turns up after a newer one has been read.
DEMPSTER = "# Highways\n\n## Dempster\n\nIt is {}."
mail = weekly("Highways", 1, map(DEMPSTER.format, ["icy", "rough", "closed"]))
sam = Reader(mail + weekly("Highways", 29, [DEMPSTER.format("closed")]))
sam.check(
    "2 new issues and 2 past ones: 1 story, and 1 repeat",
    299,
    [("Highways, Dec 15", "Dempster\nIt is closed.")],
)
sam.set_mail(weekly("Highways", 22, [DEMPSTER.format("open")]))
sam.check(
    "1 new issue and 0 past ones: 1 story, and 0 repeats",
    313,
    [("Highways, Dec 22, not the latest", "Dempster\nIt is open.")],
)

# Mayo's report isn't sent again for swapping with Dawson's, nor a notice for an unrelated alert.
MAYO, WATER = "## Mayo\n\nLow of -30 tonight.", "## Water notice\n\nBoil it."
TIMES = ["## On ice\n\nThe ice came.", "## On elk\n\nThe elk came."]
TIMES += [f"## Dawson\n\nLow of -20 tonight.\n\n{MAYO}", f"{MAYO}\n\n## Dawson\n\nLow of -25 tonight."]
VILLAGE = ["## Rink\n\nBring skates.", "## Dump\n\nShut the gate.", WATER, "## Bake sale\n\nCome early.", WATER]
mail = weekly("Times", 1, [f"# Times\n\n{stories}\n\n{STOP}" for stories in TIMES])
mail += weekly("Village", 2, [f"# Village\n\n{story}" for story in VILLAGE])
Reader(mail).check(
    "5 new issues and 4 past ones: 5 stories, and 2 repeats",
    484,
    [
        ("Village, Dec 23", "Bake sale\nCome early."),
        ("Times, Dec 22", "Dawson\nLow of -25 tonight."),
        ("Village, Dec 16", "Water notice\nBoil it."),
        ("Times, Dec 15", "Dawson\nLow of -20 tonight."),
        ("Times, Dec 15", "Mayo\nLow of -30 tonight."),
    ],
)
