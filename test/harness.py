"""Runs a mailbox through the built program, for the scripts beside this file."""
import email
import email.policy
import json
import os
import re
import subprocess
import tempfile
from pathlib import Path

SETTINGS = {"from": "jo@town.example", "to": "sam@cabin.example", "budget": 10**7, "since": "2027-01-01"}


def message(text, headers="", sender="Times <news@times.example>"):
    """Each of the extra headers ends with a line break."""
    return f"From: {sender}\nDate: 5 Jan 2027 08:00 -0700\n{headers}\n{text}\n"


def issue(day, text, subject="Your update"):
    """Returns an issue from a day in December, which is HTML if it starts with a tag."""
    headers = f"From: Times <news@times.example>\nSubject: {subject}\nDate: {day} Dec 2026 08:00 -0700\n"
    return headers + ("Content-Type: text/html\n" if text.startswith("<") else "") + f"\n{text}\n"


def digest(mail, **settings):
    """Returns the texts of the stories that are sent, and what's printed to standard error.

    The mail is a list of messages for an mbox, or the files of a Maildir by their paths.
    """
    folder = Path(tempfile.mkdtemp(dir="."))
    (folder / "reader.json").write_text(json.dumps(SETTINGS | settings))
    files = mail if isinstance(mail, dict) else {"": "".join(f"From x\n{text}\n" for text in mail)}
    for name, text in files.items():
        path = folder / "mail" / name
        path.parent.mkdir(parents=True, exist_ok=True)
        path.write_text(text, encoding="utf-8")

    command = [os.environ["PROGRAM"], "digest", folder, "--mail", folder / "mail"]
    result = subprocess.run(command, capture_output=True, text=True, timeout=30)
    assert result.returncode == 0, result.stderr
    sent = email.message_from_bytes((folder / "outbox/1.eml").read_bytes(), policy=email.policy.strict)
    texts = re.split(r"(?m)^# .*\n", sent.get_content().replace("\r\n", "\n"))[1:]
    return [text.strip() for text in texts], result.stderr


def check(mail, stories, **settings):
    found = digest(mail, **settings)
    assert found == (stories, ""), found


def check_times(pages, stories, **settings):
    """Each page is a day's issue of the Times, whose masthead and footer two past issues have taught."""
    past = [f"<h2>On {word}</h2><p>The {word} came to town.</p>" for word in ("ice", "elk")]
    mail = [issue(day, f"<h1>Times</h1>{page}<hr><p>Unsubscribe</p>") for day, page in enumerate(past + pages, 13)]
    check(mail, stories, since="2026-12-15", **settings)
