"""Builds mail and runs it through the built program, for the scripts beside this file."""
import email
import email.policy
import json
import os
import re
import subprocess
import tempfile
from datetime import date, timedelta
from pathlib import Path

SETTINGS = {"from": "jo@town.example", "to": "sam@cabin.example", "budget": 2000, "since": "2026-12-15"}
NO_NEW_MAIL = "0 new issues and 0 past ones: 0 stories, and 0 repeats"


def december(day):
    """Day 32 is January 1."""
    return date(2026, 11, 30) + timedelta(days=day)


def message(text, headers="", sender="Times <news@times.example>", sent_on=date(2027, 1, 5)):
    """Each of the extra headers ends with a line break."""
    return f"From: {sender}\nDate: {sent_on:%d %b %Y} 08:00 -0700\n{headers}\n{text}\n"


def issue(day, text, subject="Your update", sender="Times"):
    """Returns an issue from a day in December, which is HTML if it starts with a tag."""
    headers = f"Subject: {subject}\n" + ("Content-Type: text/html\n" if text.startswith("<") else "")
    return message(text, headers, f"{sender} <news@{sender.lower()}.example>", december(day))


def weekly(sender, first_day, texts, subject="Your update"):
    return [issue(first_day + 7 * week, text, subject, sender) for week, text in enumerate(texts)]


def as_html(stories):
    """Each story is its headline and then its paragraphs."""
    return "".join(f"<h2>{headline}</h2><p>{'</p><p>'.join(text)}</p>" for headline, *text in stories)


def framed(html, masthead="Times"):
    return f"<h1>{masthead}</h1>{html}<hr><p>Unsubscribe</p>"


class Reader:
    """A new reader's folder, with a mailbox in it."""

    def __init__(self, mail, **settings):
        self.folder = Path(tempfile.mkdtemp(dir="."))
        self.mailbox = self.folder / "mail"
        self.set_mail(mail)
        self.set_settings(**settings)

    def set_mail(self, mail):
        """The mail is a list of messages for an mbox, or the files of a Maildir by their paths."""
        files = mail if isinstance(mail, dict) else {"": "".join(f"From x\n{text}\n" for text in mail)}
        for name, text in files.items():
            path = self.mailbox / name
            path.parent.mkdir(parents=True, exist_ok=True)
            path.write_text(text, encoding="utf-8")

    def set_settings(self, **settings):
        self.settings = SETTINGS | settings
        (self.folder / "reader.json").write_text(json.dumps(self.settings))

    def run(self, command, *options):
        arguments = [os.environ["PROGRAM"], command, self.folder, *options]
        return subprocess.run(arguments, capture_output=True, text=True, timeout=30)

    def held(self):
        result = self.run("held")
        assert result.returncode == 0, result
        return result.stdout

    def digest(self, *options):
        """Returns the run's result, and the path of the digest that it should have written, if any."""
        path = self.folder / f"outbox/{len(list(self.folder.glob('outbox/*'))) + 1}.eml"
        return self.run("digest", "--mail", self.mailbox, *options), path

    def check(self, read, size, stories, *, options=(), budget=None, listed=0, held=0, ending="", warning=""):
        """Checks all that a run prints and sends. Each story is its byline and its text, and `ending` follows them."""
        result, path = self.digest(*options, *(["--budget", str(budget)] if budget else []))
        counts = f"{len(stories)} sent, {listed} listed, {held} held in all"
        wrote = f"Wrote outbox/{path.name}: {size} of {budget or self.settings['budget']} bytes, {counts}."
        printed = f"Read {read} dropped.\n{wrote}\n"
        assert (result.returncode, result.stdout, result.stderr) == (0, printed, warning), result
        body = path.read_text().partition("\n\n")[2]
        assert body == "".join(f"# {byline}\n{text}\n\n" for byline, text in stories) + ending, body

    def check_nothing_sent(self, read):
        result, path = self.digest()
        assert (result.returncode, result.stdout) == (0, f"Read {read} dropped.\nThere's nothing to send.\n"), result
        assert not path.exists()

    def check_refused(self, reason, *options):
        """A run that's refused writes no digest, and leaves the ledger as it was."""
        before = self.files()
        result, _ = self.digest(*options)
        assert result.returncode == 1 and result.stdout == "" and reason in result.stderr, result
        assert self.files() == before

    def files(self):
        return {path: path.read_bytes() for path in self.folder.rglob("*") if path.is_file()}


def texts_sent(mail, **settings):
    """Returns the stories' texts in a first digest that has room for all, and what's printed to standard error."""
    result, path = Reader(mail, budget=10**7, **settings).digest()
    assert result.returncode == 0, result.stderr
    sent = email.message_from_bytes(path.read_bytes(), policy=email.policy.strict)
    texts = re.split(r"(?m)^# .*\n", sent.get_content().replace("\r\n", "\n"))[1:]
    return [text.strip() for text in texts], result.stderr


def check_texts(mail, texts, **settings):
    found = texts_sent(mail, **settings)
    assert found == (texts, ""), found


def check_times(pages, texts, **settings):
    """Each page is a day's issue of the Times, whose masthead and footer two past issues have taught."""
    past = [as_html([(f"On {word}", f"The {word} came to town.")]) for word in ("ice", "elk")]
    check_texts([issue(day, framed(page)) for day, page in enumerate(past + pages, 13)], texts, **settings)
