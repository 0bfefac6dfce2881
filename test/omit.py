#!/usr/bin/env python3
"""Runs stories with photo credits and links through the built program, with those lines omitted."""
import json
import os
import subprocess
import tempfile
from itertools import product
from pathlib import Path

import harness

SETTINGS = harness.SETTINGS | {"budget": 2000, "since": "2026-12-15"}
OMIT = ["photo by", "read more"]


def issue(day, stories, is_html):
    """Each story is its headline and then its paragraphs."""
    if is_html:
        body = "".join(f"<h2>{title}</h2><p>{'</p><p>'.join(text)}</p>" for title, *text in stories)
        rest = f"Content-Type: text/html\n\n<h1>Times</h1>{body}<hr><p>Unsubscribe</p>"
    else:
        body = "".join("## " + "\n\n".join(story) + "\n\n" for story in stories)
        rest = f"\n# Times\n\n{body}-----\nUnsubscribe"
    return (
        "From x\nFrom: Times <news@times.example>\nSubject: Your update\n"
        + f"Date: {day:02} Dec 2026 08:00 -0700\n{rest}\n\n"
    )


def set_up(stories, is_html=False):
    folder = Path(tempfile.mkdtemp(dir="."))
    past = [(day, [(f"On {word}", f"The {word} came to town.")]) for day, word in [(2, "ice"), (9, "elk")]]
    (folder / "mail").write_text("".join(issue(*dated, is_html) for dated in past + [(16, stories)]))
    return folder


def run(command, folder, *options, **settings):
    (folder / "reader.json").write_text(json.dumps(SETTINGS | settings))
    return subprocess.run([os.environ["PROGRAM"], command, folder, *options], capture_output=True, text=True)


def check(folder, options, read, wrote, body, **settings):
    """In the body, "|" stands for a line break."""
    name = f"outbox/{len(list(folder.glob('outbox/*'))) + 1}.eml"
    result = run("digest", folder, "--mail", folder / "mail", *options, **settings)
    printed = f"Read {read}, and 0 repeats dropped.\nWrote {name}: {wrote} held in all.\n"
    assert (result.returncode, result.stdout) == (0, printed), result
    written = (folder / name).read_text().partition("\n\n")[2].replace("\n", "|")
    assert written == body, written


FERRY = (
    "Ferry gets a new engine",
    "The work will take all winter.\n(Photo by Ann Lee)\nThe crew hopes to launch in May.",
    "READ MORE: https://times.example/ferry",
    "The old engine goes to the museum.",
)
CHOIR = ("Choir seeks tenors", "Photo by Bo Chan.", "It meets on Sundays at the hall.")
SENT_CHOIR = "# Times, Dec 16|Choir seeks tenors|It meets on Sundays at the hall.||"
check(
    set_up([FERRY, CHOIR]),
    [],
    "1 new issue and 2 past ones: 2 stories",
    "473 of 2000 bytes, 2 sent, 0 listed, 0",
    "# Times, Dec 16|Ferry gets a new engine|The work will take all winter.|The crew hopes to launch in May.||"
    + f"The old engine goes to the museum.||{SENT_CHOIR}",
    omit=OMIT,
)

# A heading never matches, and a story with no other lines keeps them.
LIBRARY = (
    "Read more, says the library",
    "A photo by Ann won its prize.<br>Photo bylaw talks go on upstairs.<br>Photo: by Cy Roy.",
)
AURORA = ("Aurora over the river", "Photo by Di Fox.", "Read more at the gallery.")
check(
    set_up([LIBRARY, AURORA, CHOIR], is_html=True),
    [],
    "1 new issue and 2 past ones: 3 stories",
    "528 of 2000 bytes, 3 sent, 0 listed, 0",
    "# Times, Dec 16|Read more, says the library|A photo by Ann won its prize.|Photo bylaw talks go on upstairs.||"
    + f"# Times, Dec 16|Aurora over the river|Photo by Di Fox.||Read more at the gallery.||{SENT_CHOIR}",
    omit=OMIT,
)

# A story is held as it was read, whatever the entries are when it's sent.
VOTE = "The council voted on Monday to buy a second plow for the town."
WAIT = "It should come up the highway before the end of the winter."
LINK = "Read more: https://times.example/plow"
for first, later, size, options, wrote, text in [
    ({"omit": OMIT}, {}, 167, ["--budget", "419"], "419 of 419", f"{VOTE}||{WAIT}"),
    ({}, {"omit": OMIT}, 226, [], "478 of 2000", f"{VOTE}||Photo by Ed Orr.||{WAIT}|{LINK}"),
]:
    sam = set_up([("Council buys a plow", VOTE, "Photo by Ed Orr.", f"{WAIT}\n{LINK}")])
    summary = f"1. Council buys a plow (Times, Dec 16, {size} B)"
    check(
        sam,
        ["--budget", "380"],
        "1 new issue and 2 past ones: 1 story",
        "339 of 380 bytes, 0 sent, 1 listed, 1",
        f"Held. Reply with the numbers you want:|{summary}|",
        **first,
    )
    assert run("held", sam, **later).stdout == f"{summary} listed\n"
    check(
        sam,
        ["--request", "1", *options],
        "0 new issues and 0 past ones: 0 stories",
        f"{wrote} bytes, 1 sent, 0 listed, 0",
        f"# Times, Dec 16|Council buys a plow|{text}||",
        **later,
    )

sam = set_up([CHOIR])
refused = run("digest", sam, "--mail", sam / "mail", omit=["photo by", "--"])
assert refused.returncode == 1 and refused.stdout == "" and "letter" in refused.stderr, refused

# In HTML, the lines are those that the digest shows, and not those of the source.
HTML = (
    "<h1>Prizes</h1><p>The best was a\nphoto by Ann.<p><a href=x>Read <i>more</i></a>\nabout it."
    + "<ul><li>One.<li>Photo by Bo.</ul><table><tr><td>Photo<td>by Cy<tr><td>Poem<td>by Di</table>"
    + "<p>Read more | Share.<table><tr><td>&zwnj;<td><td>Photo by Ed.</table>"
)
harness.check_texts(
    [harness.message(HTML, "Content-Type: text/html\n")],
    ["Prizes\nThe best was a photo by Ann.\n\n- One.\n\nPhoto | by Cy\nPoem | by Di"],
    omit=OMIT,
)

# News may stand beside a credit in a table's row.
harness.check_times(
    [
        "<table><tr><td><h2>Choir</h2><p>It meets.</p></td><td><h2>Bake sale</h2><p>It is on Friday.</p></td></tr></table>"
        "<h2>Ferry</h2><p>The river has frozen.</p><table><tr><td><p>Photo by Ann.<td><p>It is closed until May.</table>"
    ],
    [
        "Choir\nIt meets.",
        "Bake sale\nIt is on Friday.",
        "Ferry\nThe river has frozen.\n\nPhoto by Ann. | It is closed until May.",
    ],
    omit=OMIT,
)

# A credit with no full stop goes too, though it looks like a heading. A story's headline stays.
harness.check_times(
    [
        "<h2>Choir</h2><figure><img src=x><figcaption>Photo by Bo Chan</figcaption></figure><p>It meets.</p>"
        "<p>PHOTO BY ANN LEE</p><p>It needs tenors.</p><h3>Read more music</h3><p>Lessons are free.</p>"
        "<hr><p>Read more books, says mayor</p><p>She spoke on Monday.</p>"
    ],
    [
        "Choir\nIt meets.\n\nIt needs tenors.\n\nRead more music\nLessons are free.",
        "Read more books, says mayor\nShe spoke on Monday.",
    ],
    omit=OMIT,
)

# Each is a way to write a named line that's taken for a heading, its text, and whether it may go.
HEADINGS = [
    ("<p>Photo by Ann<p>", "Photo by Ann", True),
    ("<p>PHOTO BY ANN<p>", "PHOTO BY ANN", True),
    ("<p><b>Photo by Ann</b><p>", "Photo by Ann", True),
    ("<p>Photo by Ann<br>", "Photo by Ann", True),
    ("<h5>PHOTO BY ANN</h5>", "PHOTO BY ANN", False),
    ("<h6>Photo by Ann</h6>", "Photo by Ann", False),
    ("<table><tr><td>Photo by Ann<td>Ferry closed</table>", "Photo by Ann | Ferry closed", False),
]
ABOVE = [("", ""), ("<h2>Choir</h2>", "Choir\n"), ("<h2>Choir</h2><p>It meets.", "Choir\nIt meets.\n\n")]

# Just the guessed ones go, unless they start their stories or are rows.
pages, stories = [], []
for number, ((html, line, may_go), (html_above, above)) in enumerate(product(HEADINGS, ABOVE)):
    text = f"It needs {number} tenors."
    pages.append(html_above + html + text)
    stories.append(above + ("" if may_go and above else f"{line}\n") + text)
harness.check_times(["<hr>".join(pages)], stories, omit=OMIT)
