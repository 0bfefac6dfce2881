#!/usr/bin/env python3
"""Checks how the built program reads mailboxes, and the headers and encodings of their messages."""
from harness import check, message

HOCKEY = message("We won.", sender="Post <sports@post.example>")

# A priority finds a newsletter by its address, though it has a List-Id too.
check(
    [message("It's icy.", "List-Id: <4f2.81.list-id.mailer.example>\n"), HOCKEY],
    ["It's icy.", "We won."],
    priorities=["from:news@times.example"],
)
