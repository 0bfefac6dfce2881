#!/usr/bin/env python3
"""Checks how the built program reads mailboxes, and the headers and encodings of their messages."""
import base64
import quopri
import random

from harness import check_texts, message, texts_sent

rng = random.Random(1)
HOCKEY = message("We won.", sender="Post <sports@post.example>")

# A priority finds a newsletter by its address, though it has a List-Id too.
check_texts(
    [message("It's icy.", "List-Id: <4f2.81.list-id.mailer.example>\n"), HOCKEY],
    ["It's icy.", "We won."],
    priorities=["from:news@times.example"],
)

# Whatever headers a newsletter has, each way to name it finds it, and finds no other.
for sender, names in [("news@times.example", []), ("Dawson Daily <News@Times.example>", ["dawson daily"])]:
    for header, list_names in [("", []), ("List-Id: 4f2\n", []), ("List-Id: Ours <roads.mailer.example>\n", ["roads"])]:
        for name in ["news@times.example", "times.example", *names, *list_names]:
            mail = [HOCKEY, message("It's icy.", header, sender), message("Elk.", sender="jo@town.example")]
            check_texts(mail, ["It's icy.", "Elk.", "We won."], priorities=[f"from:{name}"])


def nested(depth):
    parts = "".join(f"--{at}\nContent-Type: multipart/mixed; boundary={at + 1}\n\n" for at in range(depth))
    return message(f"{parts}--{depth}\n\nBuy now.", "Content-Type: multipart/mixed; boundary=0\n")


# A message that can't be read is reported, and doesn't stop the others.
for broken in [
    message("Buy now.", "Content-Type: text/plain; charset*=a; charset*0=b\n"),
    message("Buy now.", sender="(" * 2000),
    nested(600),
    nested(2000),
]:
    stories, errors = texts_sent([broken, HOCKEY])
    assert stories == ["We won."] and errors.count("no text could be read") == 1, (stories, errors)

# Whatever a message's headers hold, its text arrives or it's reported.
STARTS = {
    "From": ["", "Jo <jo@town.example>", "("],
    "Subject": ["No. {} ", "No. {} =?utf-8?q?", "No. {} =?x?b?"],
    "Date": ["5 Jan 2027 08:00 ", "31 Dec 9999 23:59 ", "31 Feb 2027 "],
    "List-Id": ["", "<"],
    "Content-Type": ["text/plain", "text/html", "multipart/mixed", "message/rfc822"],
    "Content-Disposition": ["inline", "attachment"],
}
PIECES = "; charset=|; charset*=|; charset*0=|; boundary*=|; boundary*0=|idna|utf-8|''|%00|\0|?=|=FF|é|\"|-2359".split("|")


def damaged(number):
    headers = ""
    for name, starts in STARTS.items():
        start = rng.choice(starts).format(number)
        pieces = rng.choices(PIECES + ["(" * 1000, "9" * 5000], k=rng.randint(0, 3))
        headers += f"{name}: {start}{''.join(pieces)}\n"
    return f"{headers}\nThis is number {number}.\n"


stories, errors = texts_sent([damaged(number) for number in range(2000)] + [HOCKEY])
assert "We won." in stories and len(stories) + errors.count("no text could be read") == 2001

# Some mail programs don't escape a line that starts with "From " in an mbox.
EDITORIAL = "It's icy.\n\nFrom km 12 on, it's worse.\nDempster: closed\n\nStay home."
check_texts([HOCKEY, message(EDITORIAL)], [EDITORIAL, "We won."])

# A header may have spaces or a line break around its value.
check_texts([message("SXQncyBpY3ku", "Content-Transfer-Encoding: base64 \n")], ["It's icy."])

# A file in a Maildir whose name starts with a dot isn't mail.
check_texts({"new/1": HOCKEY, "cur/.DS_Store": "\0\0\0\1Bud1"}, ["We won."])

# Each text arrives as it was written, however it's encoded and stored.
ENCODERS = {"8bit": bytes, "base64": base64.encodebytes, "quoted-printable": quopri.encodestring}
PARAGRAPHS = ["From the editor.", "From 10:00 on,\nDate: to be set.", "From: Jo.", "The café = shut.", "--b."]


def encoded(text):
    name, encode = rng.choice(list(ENCODERS.items()))
    value = rng.choice([" {}", "{}", " {} \t", "\n {}", " {} (as usual)"]).format(rng.choice([name, name.upper()]))
    headers, body = f"Content-Transfer-Encoding:{value}\n", encode(text.encode()).decode()
    if rng.random() < 0.5:
        headers, body = "Content-Type: multipart/mixed; boundary=b\n", f"--b\n{headers}\n{body}\n--b--"
    return message(body, headers).replace("\n", rng.choice(["\n", "\r\n"]))


texts = ["\n\n".join([f"It's {number} C."] + rng.choices(PARAGRAPHS, k=rng.randint(0, 4))) for number in range(300)]
messages = [encoded(text) for text in texts]
for mail in [
    messages,
    [text.replace("\nFrom ", "\n>From ") for text in messages],
    {f"{rng.choice(['cur', 'new'])}/{at:03}": text for at, text in enumerate(messages)} | {"new/._001": "Junk."},
]:
    check_texts(mail, texts[::-1])
