"""Reads the issues in a mailbox, for newsletters.stet."""
import email
import email.parser
import email.policy
import email.utils
import hashlib
import mailbox
import os
import re
from contextlib import closing
from datetime import timezone

from html_blocks import blocks_of
from stet import Issue, Part, Posted


def read(path, known_ids):
    known, issues = set(known_ids), []
    for raw in raw_messages(path):
        try:
            issue = read_issue(raw, known)
        except Exception:
            # email raises all sorts on malformed mail, and one message mustn't stop the others.
            issue = unreadable(raw)
        if issue and issue.id not in known:
            known.add(issue.id)
            issues.append(issue)
    return issues


def read_issue(raw, known):
    """Returns None if it's known, so that its HTML isn't parsed again."""
    # This uses email's older policy, since the default one raises on more malformed headers.
    message = email.message_from_bytes(raw)
    issue_id = identify(message)
    if issue_id in known:
        return None
    sender, source, address = sender_of(message)
    subject = decode_header(header(message, "subject"))
    return Issue(issue_id, sender, source, address, subject, posted(message), parts_of(message))


def unreadable(raw):
    """Returns an issue with no text. Its id isn't the usual one, so a later version may yet read it."""
    headers = email.parser.BytesHeaderParser().parsebytes(raw)
    issue_id = hashlib.sha256(raw).hexdigest()[:32]
    return Issue(issue_id, "", header(headers, "from"), "", header(headers, "subject"), None, [])


def raw_messages(path):
    if os.path.isdir(path):
        if not all(os.path.isdir(os.path.join(path, name)) for name in ("cur", "new")):
            raise ValueError("it isn't a Maildir folder")
        box = mailbox.Maildir(path, create=False)
        for key in sorted(box.keys()):
            if not key.startswith("."):
                yield box.get_bytes(key)
        return

    # mailbox.mbox would take any other file for an empty mailbox.
    with open(path, "rb") as file:
        start = file.read(1024).lstrip()
    if start and not start.startswith(b"From "):
        raise ValueError("it isn't an mbox file")
    with closing(mailbox.mbox(path, create=False)) as box:
        for raw in rejoined(box.get_bytes(key, from_=True) for key in box.keys()):
            yield re.sub(rb"\n>(>*From )", rb"\n\1", raw.partition(b"\n")[2])


def rejoined(pieces):
    """mailbox.mbox also cuts at a line such as "From the editor", which some programs don't escape."""
    message = []
    for piece in pieces:
        headers = re.split(rb"\n\r?\n", piece, maxsplit=1)[0]
        if message and re.search(rb"(?im)^(from|message-id|received):", headers):
            yield b"".join(message)
            message = []
        # It drops a blank line above each cut, unless that ends with CRLF.
        message += [piece] if not message or message[-1].endswith(b"\r\n") else [b"\n", piece]
    if message:
        yield b"".join(message)


def identify(message):
    """Hashes what an issue says. Senders reuse Message-IDs, and give a resent issue a new one."""
    when = header(message, "date") or header(message, "message-id")
    fields = [header(message, "from"), header(message, "subject"), when]
    texts = [text_of(part) for part in message.walk() if is_text(part)]
    return hashlib.sha256(" ".join(" ".join(fields + texts).split()).encode()).hexdigest()[:32]


def header(message, name):
    value = next((value for key, value in message.raw_items() if key.lower() == name), "")
    return " ".join(decode(value.encode("ascii", "surrogateescape"), None).split())


def decode_header(value):
    """Decodes the words that look like =?utf-8?q?caf=C3=A9?=."""
    try:
        return valid(str(email.policy.default.header_factory("subject", value)))
    except ValueError:
        return value


def sender_of(message):
    """Prefers the List-Id, since one address may send several newsletters."""
    name, address = email.utils.parseaddr(header(message, "from"))
    list_id = re.search(r"<([^<>]+)>", header(message, "list-id"))
    sender = (list_id[1] if list_id else address).lower()
    return sender, decode_header(name) or address or "unknown", address


def posted(message):
    try:
        local = email.utils.parsedate_to_datetime(header(message, "date"))
        zoned = local if local.tzinfo else local.replace(tzinfo=timezone.utc)
        return Posted(zoned.astimezone(timezone.utc), local.date())
    except (ValueError, OverflowError):
        return None


def is_text(part):
    return part.get_content_maintype() == "text" and not part.is_multipart()


def parts_of(part):
    if part.get_content_disposition() == "attachment":
        return []
    if part.is_multipart():
        children = [found for child in part.get_payload() if (found := parts_of(child))]
        if part.get_content_subtype() == "alternative":
            # The richest version comes last.
            children = children[-1:]
        return [found for child in children for found in child]
    if part.get_content_type() == "text/plain" and (text := text_of(part)).strip():
        return [Part.plain(text)]
    if part.get_content_type() == "text/html":
        blocks = blocks_of(text_of(part))
        if any(char.isalnum() for block in blocks for char in block.text):
            return [Part.html(blocks)]
    return []


def text_of(part):
    # email doesn't know an encoding that has so much as a space beside its name.
    if encoding := re.match(r"[\w-]+", header(part, "content-transfer-encoding"), re.ASCII):
        part.replace_header("content-transfer-encoding", encoding[0])
    return decode(part.get_payload(decode=True), part.get_content_charset())


def decode(data, charset):
    """Mail that's labeled ASCII or Latin-1, or not at all, is often in UTF-8 or Windows-1252."""
    if charset in (None, "us-ascii", "iso-8859-1"):
        try:
            return data.decode("utf-8")
        except UnicodeDecodeError:
            return data.decode("windows-1252", "replace")
    try:
        return valid(data.decode(charset, "replace"))
    except (LookupError, ValueError):
        return decode(data, None)


def valid(text):
    """Replaces any lone surrogates, which Stet's Text can't hold."""
    return text.encode("utf-8", "replace").decode("utf-8")
