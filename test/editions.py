#!/usr/bin/env python3
"""Runs daily road reports and forecasts through the built program, and checks all that it sends."""
from harness import NO_NEW_MAIL, Reader, as_html, framed, issue


def paper(sender, day, *stories):
    return issue(day, framed(as_html(stories), sender), sender=sender)


def road(day):
    return f"Road report for Dec {day}", f"The Klondike has {day - 10} cm of snow."


def sent(byline, story):
    return byline, "\n".join(story)


# Only the newest of Highways' reports is sent. The Times's is another series.
ICY, FREIGHT = ("Road report", "Front Street is icy."), ("Railroad reports", "Freight is up.")
mail = [paper("Highways", day, road(day)) for day in (13, 14, 15, 16)]
mail += [paper("Times", 2, ("On ice", "The ice came to town.")), paper("Times", 9, ("On elk", "The elk came to town."))]
mail += [paper("Times", 16, ICY, FREIGHT), paper("Highways", 17, road(17)), paper("Highways", 18, road(18))]
sam = Reader(mail, editions=["road report"])
sam.check(
    "5 new issues and 4 past ones: 6 stories, and 0 repeats",
    456,
    [sent("Highways, Dec 18", road(18)), sent("Times, Dec 16", ICY), sent("Times, Dec 16", FREIGHT)],
    held=3,
    ending="Outdated: 1-2, 5.\n",
)
assert sam.held() == "".join(
    f"{number}. Road report for Dec {day} (Highways, Dec {day}, not the latest, 94 B) outdated\n"
    for number, day in [(1, 15), (2, 16), (5, 17)]
)

# An outdated one is sent if it's requested, or once it's no longer an edition.
sam.check(NO_NEW_MAIL, 346, [sent("Highways, Dec 16, not the latest", road(16))], options=["--request", "2"], held=2)
sam.set_settings(editions=[])
sam.check(NO_NEW_MAIL, 408, [sent("Highways, Dec 17", road(17)), sent("Highways, Dec 15", road(15))], options=["--more"])


def mayo(low):
    return "Mayo forecast", f"Low of {low} tonight."


def dawson(wind):
    return "Dawson forecast", f"Wind of {wind} km/h."


# Mayo's unchanged forecast stays current, and there's no room to name Dawson's old one.
DAYS = [(13, -10, 5), (14, -20, 10), (15, -30, 15), (20, -30, 20)]
mail = [paper("Weather", day, mayo(low), dawson(wind)) for day, low, wind in DAYS]
sam = Reader(mail, editions=["forecast"])
sam.check(
    "2 new issues and 2 past ones: 3 stories, and 1 repeat",
    365,
    [sent("Weather, Dec 20", dawson(20)), sent("Weather, Dec 15", mayo(-30))],
    budget=378,
    held=1,
)

# A late forecast is no reason for a message, until the newest issue repeats it.
sam.set_mail([paper("Weather", 17, mayo(-30), dawson(60))])
sam.check_nothing_sent("1 new issue and 0 past ones: 1 story, and 1 repeat")
sam.set_mail([paper("Weather", 21, mayo(-30), dawson(60))])
sam.check(
    "1 new issue and 0 past ones: 0 stories, and 2 repeats",
    322,
    [sent("Weather, Dec 17", dawson(60))],
    held=1,
    ending="Outdated: 2.\n",
)

# An entry has to have a word in it.
Reader(mail, editions=["forecast", "--"]).check_refused("needs a letter or a digit")
