# Thin Link Newsletter Digest

Condenses a week of newsletters into one small plain-text email, for a reader who pays for every
byte. It learns each sender's header and footer, drops the stories that the reader already has, and
fills a byte budget by their priorities. The rest are held, in a numbered list to request from.

## Try it

Build it with `stet build`. It needs Python 3, and nothing outside its standard library.

    mkdir tmp/sam
    cp demo/reader.json tmp/sam
    tmp/main digest tmp/sam --mail demo/newsletters.mbox

That writes `tmp/sam/outbox/1.eml`, for you to send with your own mail program. It has five stories
in 1,156 bytes, and ends:

    Held. Reply with the numbers you want:
    3. Nuggets win in overtime (Klondike Times, Jan 5, 272 B)

When the reader replies, pass on each number that they ask for:

    tmp/main held tmp/sam
    tmp/main digest tmp/sam --mail demo/newsletters.mbox --request 3

| Option of `digest` | What it does |
|-|-|
| `--mail MAILBOX` | Reads this mbox file or Maildir folder. Issues that were read before are skipped. |
| `--request NUMBER` | Sends this held story first. It can be repeated. |
| `--more` | Goes on with the stories that there was no room to list, if the reader replies MORE. |
| `--budget BYTES` | Uses this budget, this time only. |
| `--dry-run` | Prints the message, and saves nothing. |

## The reader's folder

It has the digests in `outbox/`, a `ledger` of what's been learned, held and sent, and `reader.json`,
which you write:

    {
      "from": "jo@town.example",
      "to": "sam@cabin.example",
      "budget": 1200,
      "since": "2027-01-01",
      "priorities": ["road", "forecast", "from:mushers"]
    }

- `budget` is the most bytes that a message may have.
- `since` is the first day whose issues the reader wants. Earlier ones only teach the boilerplate,
  so keep at least two from each sender in the mailbox.
- `priorities` has the most wanted first. Each is a word or a phrase to find in a story, or `from:`
  and a sender's name or address.

## Reports

A story with a recurring block whose numbers have changed, such as a road report, is sent whole,
with the lines that didn't change. A footer can't always be told from its last line. So one that
runs straight on from a report only goes from its first paragraph that has "subscribe" in it. With
no such paragraph, the footer is sent with the report, and is part of it when stories are compared.

## What's proved, and what's tested

**Proved**
- The finished message, with its headers and encoding, is never over the budget.
- A story only counts as sent if its encoded text is in the message in one piece. The encoding
  itself is only tested, as is that no part of a held story is sent, apart from its title.
- Reading mail, making a request and recording a digest leave every unsent story held, whole and
  under its number. Recording a digest takes its sent stories out. No two held stories share a number.
- A digest's stories aren't saved as sent until its message has been written.
- A block isn't called boilerplate if it differs from its last sighting or has ever been seen to
  change, and taking off a header and a footer drops no other kind of block. Matching a block with
  its earlier sightings, whatever its numbers, is only tested.
- Taking off a header and a footer leaves a report in one piece. It can only lose the issue's top
  heading, if another comes straight after, and an end that starts at a paragraph with "subscribe"
  in it. Finding where a report starts and ends is only tested.

**Only tested**
- Reading mail and HTML in Python, and dividing an issue into stories. The dividing goes by
  headlines and rules, so an unusual layout can be cut in the wrong place.
- Finding repeats, including stories that have moved, the order of priorities, which stories are
  chosen and listed, and that a usable budget isn't refused.
- That crashes, failing disks and two commands at once lose no story, in simulation.
- That over a winter of mail from twelve senders, each story arrives once, whole and with no
  boilerplate, and the road report arrives whenever it has changed (`test/winter.py`).

[NOTES.md](NOTES.md) has the open questions and the finer rules.
