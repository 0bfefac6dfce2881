#!/usr/bin/env python3
"""Runs a road that closes, opens and closes again through the built program. Where the second closure is
dropped, README.md's limits have to warn of it."""
from pathlib import Path

from harness import Reader, issue

README = (Path(__file__).parent.parent / "README.md").read_text(encoding="utf-8")
LIMITS = " ".join(README.partition("\n## Limits\n")[2].partition("\n## ")[0].split())

OTHER_NEWS = ["## Bake sale\n\nIt is on Friday.", "## Choir\n\nIt meets on Monday.", "## Elk\n\nElk were seen."]
SNOW, CLEARED = "Blowing snow at Eagle Plains.", "Crews have cleared it."


def as_sent(story):
    return story.removeprefix("## ").replace("\n\n", "\n")


def check(closure, opening, size, *, are_alerts, is_sent):
    """Checks the whole digest, and that nothing is held."""
    days = [[story] if are_alerts else [story, other] for story, other in zip([closure, opening, closure], OTHER_NEWS)]
    sam = Reader([issue(day, "\n\n".join(stories)) for day, stories in enumerate(days, 15)])
    if not is_sent:
        days[2].remove(closure)

    sent = [(f"Times, Dec {day}", as_sent(story)) for day in (17, 16, 15) for story in days[day - 15]]
    repeats = "0 repeats" if is_sent else "1 repeat"
    sam.check(f"3 new issues and 0 past ones: {len(sent)} stories, and {repeats}", size, sent)

    if not is_sent:
        for story in (closure, opening):
            first_line = as_sent(story).splitlines()[0]
            assert f'"{first_line}"' in LIMITS, f'The limits in README.md have no example with "{first_line}"'


CLOSED, OPEN = f"## Dempster closed\n\n{SNOW}", f"## Dempster open\n\n{CLEARED}"

# The opening has the same headline or first two words, or is an alert whose headline shares a word.
check(f"## Dempster\n\n{SNOW}", f"## Dempster\n\n{CLEARED}", 560, are_alerts=False, is_sent=True)
check("The Dempster is closed.", "The Dempster is open.", 517, are_alerts=False, is_sent=True)
check(CLOSED, OPEN, 444, are_alerts=True, is_sent=True)

# Nothing shows that the opening is about the same road.
check(CLOSED, OPEN, 512, are_alerts=False, is_sent=False)
check("The Dempster is closed.", "Crews have cleared the Dempster.", 484, are_alerts=False, is_sent=False)
check(CLOSED, f"## Highway reopens\n\n{CLEARED}", 379, are_alerts=True, is_sent=False)
