#!/usr/bin/env python3
"""Checks that the built program reads HTML as a browser shows it."""
import random
import re

from harness import check_texts, message, texts_sent

rng = random.Random(1)


def page(html):
    return message(html, "Content-Type: text/html\n")


for html, text in [
    # Numbers that are shown apart stay apart.
    ("<p>It's shut at km 12</br>5 cm fell.", "It's shut at km 12\n5 cm fell."),
    ("<div>It's shut at km 12</p>5 cm fell.</div>", "It's shut at km 12\n\n5 cm fell."),
    ('<span style="display: block">Km 12</span>5 cm fell.', "Km 12\n5 cm fell."),
    ("<details><summary>Km 12</summary>5 cm fell.</details>", "Km 12\n\n5 cm fell."),
    ("<p>Take 12<sup>1</sup> on the 5<sup>th</sup>.", "Take 12^1 on the 5th."),
    # A picture or a link that's styled as a block doesn't break up a table's row.
    ('<table><tr><td><img style="display:block">Mayo<td><a style="display:block">-30</a></table>', "Mayo | -30"),
    # A list has the numbers that its sender gave it.
    ('<ol start="4"><li>Fuel<li value="9">Tea<li>Oil</ol>', "4. Fuel\n9. Tea\n10. Oil"),
    # What's hidden ends where a browser ends it.
    ("<p>Icy.<table><tr><td hidden><font>Preview<td>Stay home.</table>", "Icy.\n\nStay home."),
    ("<p>Icy.<!--><p>Stay home.<!-- end -->", "Icy.\n\nStay home."),
    # A heading ends at any heading's end tag, and a quotation's footer doesn't end its story.
    ("<h2>Roads</h3><p>Icy.<p>Stay home.", "Roads\nIcy.\n\nStay home."),
    ("<h1>Times<h2>Roads</h1><p>Icy.<p>Stay home.", "Times\nRoads\nIcy.\n\nStay home."),
    ("<blockquote>No.<footer>The mayor.</footer></blockquote>She left.", "No.\n\nThe mayor.\n\nShe left."),
]:
    check_texts([page(html)], [text])

# A browser shows each of these apart from its neighbors. N is a number to show, and 0 is hidden.
APART = [
    *(f"<{tag}>N</{tag}>" for tag in "p div center pre address fieldset form details summary legend".split()),
    *(f'<span style="display:{value}">N</span>' for value in "block flex table-row list-item".split()),
    *(f"{end}N{end}" for end in ["<br>", "<br/>", "</br>", "</p>"]),
    "<table><tr><td>N<td hidden><font>0<td>N<tr hidden><td><i>0<tr><td>N</table>",
    "<ul><li hidden><span>0<li>N</ul>",
    "<dl><dt hidden>0<dd>N<dd hidden>0<dt>N</dl>",
    '<p style="display: none"><span>0<p>N</p>',
    "<div>N<sup>N</sup></div>",
    "<div><!-->N<!-- 0 --></div>",
    "<div><!-- 0 --!>N<!-- 0 --></div>",
    "<blockquote>N<footer>N</footer></blockquote>",
    '<figure>N<figcaption class="photo-footer">N</figcaption></figure>',
]


def drawn(numbers):
    """Returns one story, with no headline or rule in it, and the numbers that it shows."""
    pieces = ["N"] + [rng.choice(APART) + rng.choice(["", "N"]) for _ in range(rng.randint(1, 5))]
    html = "".join(pieces)
    shown = [str(next(numbers)) for _ in range(html.count("N"))]
    return html.replace("N", "{}").format(*shown), shown


# Each story arrives in one piece, with just the numbers that a browser shows, in their order.
numbers = iter(range(1, 10**6))
pages = [drawn(numbers) for _ in range(500)]
stories, errors = texts_sent([page(html) for html, _ in pages])
found = [re.findall(r"\d+", story) for story in stories]
wrong = [html for html, shown in pages if shown not in found]
assert not wrong and len(stories) == len(pages) and not errors, (len(wrong), min(wrong, key=len, default=errors))

for html, text in [
    # Each line of struck-out text has its own note, and so has each cell.
    ("<pre>it's <s>open\n\n all day</s>.</pre>", "it's [open]\n\n[all day]."),
    ("<del><ol><li>Fuel<li>Tea</ol></del>", "1. [Fuel]\n2. [Tea]"),
    ("<s><table><tr><td>Mayo<td><td>-30</table></s>", "[Mayo] | | [-30]"),
    ("<p>Take <s>12<sup>1</sup></s> or <s>12</s><sup>1</sup>.", "Take [12^1] or [12]^1."),
    # A note doesn't make or unmake a headline.
    ("<p><b><s>Open</s> closed</b><p>Stay home.", "[Open] closed\nStay home."),
    ("<p><b>It is <s>open.</s></b><p>Stay home.", "It is [open.]\n\nStay home."),
    ("<p>Dempster <s>open</s> closed<p>Stay home.", "Dempster [open] closed\nStay home."),
    ("<p>It is <s>open.</s><p>Stay home.", "It is [open.]\n\nStay home."),
]:
    check_texts([page(html)], [text.replace("[", "[struck out: ")])


def struck(depth, is_struck=False):
    """Returns some markup, and its text with "{" and "}" around each outermost struck-out element."""
    html, text = "", ""
    for _ in range(rng.randint(0, 4)):
        if depth and rng.random() < 0.5:
            tag = rng.choice(["s", "del", "strike", "STRIKE", "i", "ins"])
            starts_mark = not is_struck and tag not in ("i", "ins")
            inner_html, inner_text = struck(depth - 1, is_struck or starts_mark)
            piece = f"<{tag}>{inner_html}</{tag}>", "{" + inner_text + "}" if starts_mark else inner_text
        else:
            piece = rng.choice([("open", "open"), (" ", " "), ("&nbsp;", " "), ("&zwnj;", ""), ("<br>shut", "\nshut")])
        html, text = html + piece[0], text + piece[1]
    return html, text


def as_sent(text):
    text = re.sub(r"\{([^}]*)\}", lambda run: re.sub(r"\w+( +\w+)*", r"[struck out: \g<0>]", run[1]), text)
    return "\n".join(" ".join(line.split()) for line in text.split("\n"))


# Just the words that a browser strikes out are in notes, however the tags are nested.
pages = [[f"at km {number} {part}." for part in struck(3)] for number in range(500)]
stories, errors = texts_sent([page(html) for html, _ in pages])
wrong = [html for html, text in pages if as_sent(text) not in stories]
assert not wrong and len(stories) == len(pages) and not errors, (len(wrong), min(wrong, key=len, default=errors))

# A page that ends in unfinished tags doesn't hold up the run. The harness allows 30 seconds.
check_texts([page("<p>Icy." + "<a " * 40_000)], ["Icy."])

# Nor does a long run of any other piece of markup.
PIECES = "<|<a|<a |</|</a |<!|<!--|<![|<?|<a b='>' |<a b=\"|&#|&a|<b>|<p>|</p>|<td>|<ol><li>|<h1>|</h2>|<sup>1|<s>|<s>a</s>|<s>a&zwnj;|<pre>\n ".split("|")
for first in PIECES:
    run = first + rng.choice(PIECES)
    stories, _ = texts_sent([page("<p>Icy.<hr>" + piece * (200_000 // len(piece))) for piece in (first, run)])
    assert "Icy." in stories, run
