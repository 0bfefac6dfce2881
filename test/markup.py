#!/usr/bin/env python3
"""Checks that the built program reads HTML as a browser shows it."""
from harness import check, message


def page(html):
    return message(html, "Content-Type: text/html\n")


for html, text in [
    # Numbers that are shown apart stay apart.
    ("<p>It's shut at km 12</br>5 cm fell.", "It's shut at km 12\n5 cm fell."),
    ("<div>It's shut at km 12</p>5 cm fell.</div>", "It's shut at km 12\n\n5 cm fell."),
    ('<span style="display: block">Km 12</span>5 cm fell.', "Km 12\n\n5 cm fell."),
    ("<details><summary>Km 12</summary>5 cm fell.</details>", "Km 12\n\n5 cm fell."),
    ("<p>Take 12<sup>1</sup> on the 5<sup>th</sup>.", "Take 12^1 on the 5th."),
    # A list has the numbers that its sender gave it.
    ('<ol start="4"><li>Fuel<li value="9">Tea<li>Oil</ol>', "4. Fuel\n9. Tea\n10. Oil"),
    # What's hidden ends where a browser ends it.
    ("<p>Icy.<table><tr><td hidden><font>Preview<td>Stay home.</table>", "Icy.\n\nStay home."),
    ("<p>Icy.<!--><p>Stay home.<!-- end -->", "Icy.\n\nStay home."),
    # A heading ends at any heading's end tag, and a quotation's footer doesn't end its story.
    ("<h2>Roads</h3><p>Icy.<p>Stay home.", "Roads\nIcy.\n\nStay home."),
    ("<blockquote>No.<footer>The mayor.</footer></blockquote>She left.", "No.\n\nThe mayor.\n\nShe left."),
]:
    check([page(html)], [text])
