#!/usr/bin/env python3
"""Runs daily road reports and forecasts through the built program, and checks all that it sends."""
import json
import os
import subprocess
import tempfile
from pathlib import Path

SETTINGS = {"from": "jo@town.example", "to": "sam@cabin.example", "budget": 2000, "since": "2026-12-15"}


def issue(sender, day, *stories):
    """Each story is its headline and its text."""
    body = "".join("<h2>{}</h2><p>{}</p>".format(*story) for story in stories)
    return (
        f"From x\nFrom: {sender} <news@{sender.lower()}.example>\nSubject: Your update\n"
        + f"Date: {day:02} Dec 2026 08:00 -0700\nContent-Type: text/html\n\n"
        + f"<h1>{sender}</h1>{body}<hr><p>Unsubscribe</p>\n\n"
    )


def set_up(editions, mail, folder=None):
    folder = folder or Path(tempfile.mkdtemp(dir="."))
    (folder / "reader.json").write_text(json.dumps(SETTINGS | {"editions": editions}))
    (folder / "mail").write_text(mail)
    return folder


def run(*arguments):
    return subprocess.run([os.environ["PROGRAM"], *arguments], capture_output=True, text=True)


def check(folder, options, read, wrote, body):
    """In the body, "|" stands for a line break. With none, no message may be written."""
    name = f"outbox/{len(list(folder.glob('outbox/*'))) + 1}.eml"
    result = run("digest", folder, "--mail", folder / "mail", *options)
    outcome = f"Wrote {name}: {wrote} held in all." if body else "There's nothing to send."
    assert (result.returncode, result.stdout) == (0, f"Read {read} dropped.\n{outcome}\n"), result
    path = folder / name
    written = path.read_text().partition("\n\n")[2].replace("\n", "|") if path.exists() else None
    assert written == body, written


def road(day):
    return f"Road report for Dec {day}", f"The Klondike has {day - 10} cm of snow."


def sent(byline, story):
    return "# {}|{}|{}||".format(byline, *story)


# Only the newest of Highways' reports is sent. The Times's is another series.
ICY, FREIGHT = ("Road report", "Front Street is icy."), ("Railroad reports", "Freight is up.")
MAIL = "".join(issue("Highways", day, road(day)) for day in (13, 14, 15, 16))
MAIL += issue("Times", 2, ("On ice", "The ice came to town.")) + issue("Times", 9, ("On elk", "The elk came to town."))
MAIL += issue("Times", 16, ICY, FREIGHT) + issue("Highways", 17, road(17)) + issue("Highways", 18, road(18))
sam = set_up(["road report"], MAIL)
check(
    sam,
    [],
    "5 new issues and 4 past ones: 6 stories, and 0 repeats",
    "456 of 2000 bytes, 3 sent, 0 listed, 3",
    sent("Highways, Dec 18", road(18)) + sent("Times, Dec 16", ICY) + sent("Times, Dec 16", FREIGHT) + "Outdated: 1-2, 5.|",
)
assert run("held", sam).stdout == "".join(
    f"{number}. Road report for Dec {day} (Highways, Dec {day}, not the latest, 94 B) outdated\n"
    for number, day in [(1, 15), (2, 16), (5, 17)]
)

# An outdated one is sent if it's requested, or once it's no longer an edition.
NO_MAIL = "0 new issues and 0 past ones: 0 stories, and 0 repeats"
check(
    sam,
    ["--request", "2"],
    NO_MAIL,
    "346 of 2000 bytes, 1 sent, 0 listed, 2",
    sent("Highways, Dec 16, not the latest", road(16)),
)
check(
    set_up([], MAIL, sam),
    ["--more"],
    NO_MAIL,
    "408 of 2000 bytes, 2 sent, 0 listed, 0",
    sent("Highways, Dec 17", road(17)) + sent("Highways, Dec 15", road(15)),
)


def mayo(low):
    return "Mayo forecast", f"Low of {low} tonight."


def dawson(wind):
    return "Dawson forecast", f"Wind of {wind} km/h."


# Mayo's unchanged forecast stays current, and there's no room to name Dawson's old one.
DAYS = [(13, -10, 5), (14, -20, 10), (15, -30, 15), (20, -30, 20)]
MAIL = "".join(issue("Weather", day, mayo(low), dawson(wind)) for day, low, wind in DAYS)
sam = set_up(["forecast"], MAIL)
check(
    sam,
    ["--budget", "378"],
    "2 new issues and 2 past ones: 3 stories, and 1 repeat",
    "365 of 378 bytes, 2 sent, 0 listed, 1",
    sent("Weather, Dec 20", dawson(20)) + sent("Weather, Dec 15", mayo(-30)),
)

# A late forecast is no reason for a message, until the newest issue repeats it.
set_up(["forecast"], issue("Weather", 17, mayo(-30), dawson(60)), sam)
check(sam, [], "1 new issue and 0 past ones: 1 story, and 1 repeat", None, None)
check(
    set_up(["forecast"], issue("Weather", 21, mayo(-30), dawson(60)), sam),
    [],
    "1 new issue and 0 past ones: 0 stories, and 2 repeats",
    "322 of 2000 bytes, 1 sent, 0 listed, 1",
    sent("Weather, Dec 17", dawson(60)) + "Outdated: 2.|",
)

sam = set_up(["forecast", "--"], MAIL)
refused = run("digest", sam, "--mail", sam / "mail")
assert refused.returncode == 1 and refused.stdout == "" and "letter" in refused.stderr, refused
