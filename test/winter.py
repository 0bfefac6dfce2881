#!/usr/bin/env python3
"""Runs a winter of mail through the built program, and reads each digest back with Python's email."""
import email.policy
import mailbox
import random
import re
from datetime import datetime, timedelta, timezone
from email.message import EmailMessage

from harness import Reader

SENDERS, WEEKS, PAST_WEEKS, STORIES_PER_ISSUE, BUDGET = 12, 26, 2, 8, 20_000
START = datetime(2026, 10, 5, 8, tzinfo=timezone.utc)
WORDS = "snow river dog wolf café ferry stove lamp ice = 🐺 council north cabin trail".split()
rng = random.Random(1)


def new_story():
    headline = "Story " + "".join(rng.choices("abcdefghijklmnopqrstuvwxyz", k=12))
    paragraphs = [" ".join(rng.choices(WORDS, k=rng.randint(20, 90))) + "." for _ in range(rng.randint(1, 4))]
    return headline, paragraphs


def issue(sender, week, stories):
    """Even senders write HTML, with as much markup as real ones have, and odd ones plain text."""
    message = EmailMessage()
    message["From"] = f"Sender {sender} <news{sender}@example.com>"
    message["Subject"] = f"Week {week}"
    message["Date"] = START + timedelta(weeks=week, minutes=sender)
    footer = f"Unsubscribe at https://example.com/{rng.getrandbits(60)} or write to Box 12."
    if sender % 2:
        body = "".join(f"{headline}\n\n" + "\n\n".join(text) + "\n\n" for headline, text in stories)
        message.set_content(f"MASTHEAD\n\n{body}{footer}\n")
    else:
        cell = '<table><tr><td style="' + "padding: 0; " * 60 + '"></td><td>{}</td></tr></table>\n'
        body = "".join(
            cell.format(f"<h2>{headline}</h2>") + "".join(map(cell.format, text)) for headline, text in stories
        )
        message.set_content(f"<p>View online.</p><h1>MASTHEAD</h1>{body}<p>{footer}</p>", subtype="html")
    return message


def text_of(story):
    return story[0] + "\n" + "\n\n".join(story[1])


def digest(budget, *options):
    """Returns the texts of the stories in the next digest, and the numbers in its list."""
    result, path = sam.digest("--budget", str(budget), *options)
    assert result.returncode == 0 and f"outbox/{path.name}" in result.stdout, result
    raw = path.read_bytes()
    assert len(raw) <= budget and raw.isascii()
    message = email.message_from_bytes(raw, policy=email.policy.strict)
    assert message.get_content_type() == "text/plain" and message["Date"].datetime
    stories, _, held = message.get_content().replace("\r\n", "\n").partition("Held. Reply with")
    texts = [text.strip() for text in re.split(r"(?m)^# Sender .*\n", stories)[1:]]
    return texts, re.findall(r"(?m)^(\d+)\. ", held)


since = (START + timedelta(weeks=PAST_WEEKS)).date().isoformat()
sam = Reader([], budget=1, since=since, priorities=["road"])

box = mailbox.mbox(sam.mailbox)
expected, received, listed, last_report, shared = [], [], [], None, new_story()
for week in range(WEEKS):
    report = ("Road report", [f"Klondike: {rng.choice([0, 5, -5])} C.", "Dempster: closed."])
    last_shared, shared = shared, new_story()
    fresh = [shared] + ([report] if report != last_report else [])
    for sender in range(SENDERS):
        own = [new_story() for _ in range(STORIES_PER_ISSUE)]
        stories = own + [shared] + ([last_shared] if week > PAST_WEEKS else []) + ([report] if sender == 0 else [])
        rng.shuffle(stories)
        box.add(issue(sender, week, stories))
        fresh += own
    box.flush()
    if week < PAST_WEEKS:
        continue

    texts, listed = digest(BUDGET, *(f"--request={number}" for number in listed[:2]))
    assert (text_of(report) in texts) == (report != last_report), f"the road report is wrong in week {week}"
    assert listed
    expected += map(text_of, fresh)
    received += texts
    last_report = report

# In spring, the reader asks for all the rest.
numbers = re.findall(r"(?m)^\d+", sam.held())
received += digest(100_000_000, *(f"--request={number}" for number in numbers))[0]
assert sorted(received) == sorted(expected), "each story has to arrive once, whole, and with no boilerplate"
assert sam.held() == ""
