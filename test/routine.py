#!/usr/bin/env python3
"""Goes through the weekly routine with the built program: digests, requests and runs that are refused."""
import base64

from harness import NO_NEW_MAIL, Reader, december, issue, message

# The stories in a Maildir are sent by priority, and one that's too long is listed.
CHEERS = "\n".join(["The Nuggets scored again, and the crowd stood up to cheer them on."] * 8)
ROADS = "## Roads\n\nThey are icy."
LIST_HEADERS = "List-Id: <mushers.lists.example>\nSubject: Your update\n"
maildir = {
    "cur/1": issue(15, f"## Hockey\n{CHEERS}\n\n## Choir\n\nIt sang abroad.\n\n{ROADS}"),
    "cur/2": message(f"## Race\n\nIt is on.\n\n{ROADS}", LIST_HEADERS, "Club <news@club.example>", december(16)),
    "new/3": issue(17, "## Bake sale\n\nCome early.\n\n## Ferry\n\nTake the ice road.", sender="Post"),
}
HOCKEY = "1. Hockey (Times, Dec 15, 571 B)"
HELD_LIST = f"Held. Reply with the numbers you want:\n{HOCKEY}\n"
sam = Reader(maildir, budget=600, priorities=["hockey", "from:mushers", "road"])
sam.check(
    "3 new issues and 0 past ones: 6 stories, and 1 repeat",
    532,
    [
        ("Club, Dec 16", "Race\nIt is on."),
        ("Times, Dec 15", "Roads\nThey are icy."),
        ("Post, Dec 17", "Ferry\nTake the ice road."),
        ("Post, Dec 17", "Bake sale\nCome early."),
        ("Times, Dec 15", "Choir\nIt sang abroad."),
    ],
    listed=1,
    held=1,
    ending=HELD_LIST,
)

# A request for a story that isn't held is refused, along with the others of its run.
sam.check_refused("story 2 isn't held", "--request", "1", "--request", "2")
assert sam.held() == f"{HOCKEY} listed\n"

# A request that doesn't fit stands until there's room for it.
WARNING = "thinlink: story 1 (571 bytes) didn't fit, and is still requested\n"
sam.check(NO_NEW_MAIL, 326, [], options=["--request", "1"], listed=1, held=1, ending=HELD_LIST, warning=WARNING)
sam.check(NO_NEW_MAIL, 823, [("Times, Dec 15", f"Hockey\n{CHEERS}")], options=["--more"], budget=2000)

CAFE = "<h2>The café’s hours</h2><p>It opens at “ten” – see <a href='https://times.example/c'>the sign</a>."
CAFE += "<img src=x></p><p>Tea = coffee.</p>"
PARTS = f"""\
--a
Content-Type: multipart/alternative; boundary=b

--b

Read this online.
--b
Content-Type: text/html; charset=utf-8
Content-Transfer-Encoding: base64

{base64.encodebytes(CAFE.encode()).decode()}--b--
--a
Content-Disposition: attachment

This is the menu.
--a--"""
HEADERS = "Subject: Your update\nContent-Type: multipart/mixed; boundary=a\n"
sam = Reader([message(PARTS, HEADERS, sent_on=december(15)), issue(16, "<img src=poster.png>", sender="Post")])

# A budget that's too small is refused, so the next run reads the same mail. It reports the issue with no text.
sam.check_refused("260 bytes is too few", "--budget", "260")
sam.check(
    "1 new issue and 0 past ones: 1 story, and 0 repeats",
    348,
    [("Times, Dec 15", "The caf=C3=A9's hours\nIt opens at \"ten\" - see the sign.\n\nTea =3D coffee.")],
    warning='thinlink: no text could be read in "Post: Your update"\n',
)

# A damaged ledger isn't replaced.
(sam.folder / "ledger").write_text("junk")
sam.check_refused("the ledger is damaged")
