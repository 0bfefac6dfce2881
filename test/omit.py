#!/usr/bin/env python3
"""Runs stories with photo credits and links through the built program, with those lines omitted."""
from itertools import product

from harness import NO_NEW_MAIL, Reader, as_html, check_texts, check_times, framed, message, weekly

OMIT = ["photo by", "read more"]


def third_week(stories, is_html=False):
    """Returns two past issues, and then one with these stories. Each is its headline and then its paragraphs."""
    weeks = [[(f"On {word}", f"The {word} came to town.")] for word in ("ice", "elk")] + [stories]
    if is_html:
        return weekly("Times", 2, [framed(as_html(week)) for week in weeks])
    bodies = ["".join("## " + "\n\n".join(story) + "\n\n" for story in week) for week in weeks]
    return weekly("Times", 2, [f"# Times\n\n{body}-----\nUnsubscribe" for body in bodies])


# A named line goes, wherever it is in its story.
FERRY = (
    "Ferry gets a new engine",
    "The work will take all winter.\n(Photo by Ann Lee)\nThe crew hopes to launch in May.",
    "READ MORE: https://times.example/ferry",
    "The old engine goes to the museum.",
)
CHOIR = ("Choir seeks tenors", "Photo by Bo Chan.", "It meets on Sundays at the hall.")
SENT_FERRY = (
    "Times, Dec 16",
    "Ferry gets a new engine\nThe work will take all winter.\nThe crew hopes to launch in May.\n\n"
    "The old engine goes to the museum.",
)
SENT_CHOIR = ("Times, Dec 16", "Choir seeks tenors\nIt meets on Sundays at the hall.")
Reader(third_week([FERRY, CHOIR]), omit=OMIT).check(
    "1 new issue and 2 past ones: 2 stories, and 0 repeats",
    473,
    [SENT_FERRY, SENT_CHOIR],
)

# A marked heading stays, and a story with no other lines keeps them.
LIBRARY = (
    "Read more, says the library",
    "A photo by Ann won its prize.<br>Photo bylaw talks go on upstairs.<br>Photo: by Cy Roy.",
)
AURORA = ("Aurora over the river", "Photo by Di Fox.", "Read more at the gallery.")
Reader(third_week([LIBRARY, AURORA, CHOIR], is_html=True), omit=OMIT).check(
    "1 new issue and 2 past ones: 3 stories, and 0 repeats",
    528,
    [
        ("Times, Dec 16", "Read more, says the library\nA photo by Ann won its prize.\nPhoto bylaw talks go on upstairs."),
        ("Times, Dec 16", "Aurora over the river\nPhoto by Di Fox.\n\nRead more at the gallery."),
        SENT_CHOIR,
    ],
)

# A story is held as it was read, whatever the entries are when it's sent.
VOTE = "The council voted on Monday to buy a second plow for the town."
WAIT = "It should come up the highway before the end of the winter."
LINK = "Read more: https://times.example/plow"
for first, later, story_size, budget, size, text in [
    ({"omit": OMIT}, {}, 167, 419, 419, f"{VOTE}\n\n{WAIT}"),
    ({}, {"omit": OMIT}, 226, None, 478, f"{VOTE}\n\nPhoto by Ed Orr.\n\n{WAIT}\n{LINK}"),
]:
    sam = Reader(third_week([("Council buys a plow", VOTE, "Photo by Ed Orr.", f"{WAIT}\n{LINK}")]), **first)
    summary = f"1. Council buys a plow (Times, Dec 16, {story_size} B)"
    sam.check(
        "1 new issue and 2 past ones: 1 story, and 0 repeats",
        339,
        [],
        budget=380,
        listed=1,
        held=1,
        ending=f"Held. Reply with the numbers you want:\n{summary}\n",
    )
    sam.set_settings(**later)
    assert sam.held() == f"{summary} listed\n"
    plow = ("Times, Dec 16", f"Council buys a plow\n{text}")
    sam.check(NO_NEW_MAIL, size, [plow], options=["--request", "1"], budget=budget)

# An entry has to have a word in it.
Reader(third_week([CHOIR]), omit=["photo by", "--"]).check_refused("needs a letter or a digit")

# In HTML, the lines are those that the digest shows, and not those of the source.
HTML = (
    "<h1>Prizes</h1><p>The best was a\nphoto by Ann.<p><a href=x>Read <i>more</i></a>\nabout it."
    + "<ul><li>One.<li>Photo by Bo.</ul><table><tr><td>Photo<td>by Cy<tr><td>Poem<td>by Di</table>"
    + "<p>Read more | Share.<table><tr><td>&zwnj;<td><td>Photo by Ed.</table>"
)
check_texts(
    [message(HTML, "Content-Type: text/html\n")],
    ["Prizes\nThe best was a photo by Ann.\n\n- One.\n\nPhoto | by Cy\nPoem | by Di"],
    omit=OMIT,
)

# News may stand beside a credit in a table's row.
check_times(
    [
        "<table><tr><td><h2>Choir</h2><p>It meets.</p></td><td><h2>Bake sale</h2><p>It is on Friday.</p></td></tr></table>"
        "<h2>Ferry</h2><p>The river has frozen.</p><table><tr><td><p>Photo by Ann.<td><p>It is closed until May.</table>"
    ],
    [
        "Choir\nIt meets.",
        "Bake sale\nIt is on Friday.",
        "Ferry\nThe river has frozen.\n\nPhoto by Ann. | It is closed until May.",
    ],
    omit=OMIT,
)

# A credit with no full stop goes too, though it looks like a heading. A story's headline stays.
check_times(
    [
        "<h2>Choir</h2><figure><img src=x><figcaption>Photo by Bo Chan</figcaption></figure><p>It meets.</p>"
        "<p>PHOTO BY ANN LEE</p><p>It needs tenors.</p><h3>Read more music</h3><p>Lessons are free.</p>"
        "<hr><p>Read more books, says mayor</p><p>She spoke on Monday.</p>"
    ],
    [
        "Choir\nIt meets.\n\nIt needs tenors.\n\nRead more music\nLessons are free.",
        "Read more books, says mayor\nShe spoke on Monday.",
    ],
    omit=OMIT,
)

# Each is a way to write a named line that's taken for a heading, its text, and whether it may go.
HEADINGS = [
    ("<p>Photo by Ann<p>", "Photo by Ann", True),
    ("<p>PHOTO BY ANN<p>", "PHOTO BY ANN", True),
    ("<p><b>Photo by Ann</b><p>", "Photo by Ann", True),
    ("<p>Photo by Ann<br>", "Photo by Ann", True),
    ("<h5>PHOTO BY ANN</h5>", "PHOTO BY ANN", False),
    ("<h6>Photo by Ann</h6>", "Photo by Ann", False),
    ("<table><tr><td>Photo by Ann<td>Ferry closed</table>", "Photo by Ann | Ferry closed", False),
]
ABOVE = [("", ""), ("<h2>Choir</h2>", "Choir\n"), ("<h2>Choir</h2><p>It meets.", "Choir\nIt meets.\n\n")]

# Just the guessed ones go, unless they start their stories or are rows.
pages, stories = [], []
for number, ((html, line, may_go), (html_above, above)) in enumerate(product(HEADINGS, ABOVE)):
    text = f"It needs {number} tenors."
    pages.append(html_above + html + text)
    stories.append(above + ("" if may_go and above else f"{line}\n") + text)
check_times(["<hr>".join(pages)], stories, omit=OMIT)
