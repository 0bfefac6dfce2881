# Thin Link Newsletter Digest

Condenses a week of newsletters into one small plain-text email, for a reader who pays for every
byte. It learns each sender's header and footer, drops the stories that the reader already has, and
fills a byte budget by their priorities. The rest are held, in a numbered list to request from.

## Try it

Build it with `stet build`. It needs Python 3, and nothing outside its standard library.

    mkdir tmp/sam
    cp demo/reader.json tmp/sam
    tmp/main digest tmp/sam --mail demo/newsletters.mbox

That writes `tmp/sam/outbox/1.eml`, for you to send with your own mail program. It has five stories
in 1,156 bytes, and ends:

    Held. Reply with the numbers you want:
    3. Nuggets win in overtime (Klondike Times, Jan 5, 272 B)

When the reader replies, pass on each number that they ask for:

    tmp/main held tmp/sam
    tmp/main digest tmp/sam --mail demo/newsletters.mbox --request 3

| Option of `digest` | What it does |
|-|-|
| `--mail MAILBOX` | Reads this mbox file or Maildir folder. Issues that were read before are skipped. |
| `--request NUMBER` | Sends this held story first. It can be repeated. |
| `--more` | Goes on with the stories that there was no room to list, if the reader replies MORE. |
| `--budget BYTES` | Uses this budget, this time only. |
| `--dry-run` | Prints the message, and saves nothing. |

## The reader's folder

It has the digests in `outbox/`, a `ledger` of what's been learned, held and sent, and
`reader.json`, which you write:

    {
      "from": "jo@town.example",
      "to": "sam@cabin.example",
      "budget": 1200,
      "since": "2027-01-01",
      "priorities": ["road", "forecast", "from:mushers"],
      "editions": ["road report", "forecast"],
      "omit": ["photo by", "read more"]
    }

- `budget` is the most bytes that a message may have.
- `since` is the first day whose issues the reader wants. Earlier ones only teach the boilerplate,
  so keep at least two from each sender in the mailbox.
- `priorities` has the most wanted first. Each is a word or a phrase to find in a story, or `from:`
  and a sender's name, address or `List-Id`.
- `editions` is optional, and names the stories that only matter until the next one comes. Each
  entry is some whole words of a title, so "road report" finds "Road report for Dec 15" and not
  "Road reports". If a title joins two marked headings of the same size, the entry has to be in
  both, so "Forecast / Boil your water" isn't a forecast.
- `omit` is optional, and names the lines to leave out by their first whole words. So "photo by"
  finds "(Photo by Ann Lee)", and not "A photo by Ann won" or "Photo bylaw talks".

## Omitted lines

A line that `omit` names is left out wherever it is in a story, and sizes go by what's left. These
stay:
- A marked heading, which is one that's in `h1` to `h6`, follows "#" or is underlined. Any other
  heading is guessed, and goes as a line does unless it's the story's first line.
- Both parts of a wrapped line. A line that starts with a lowercase letter continues the one above
  it in its paragraph.
- An HTML table's row with several filled cells.
- All of a report, and all of a story that would have nothing left but headings.

The entries apply when an issue is read, so changing them doesn't change a story that's already
held.

## Tables

In HTML, a row with several filled cells is one line, unless a cell has a marked heading, a list, a
table, a rule or several paragraphs. A cell's own lines are joined with "; ", and one that spans
columns or rows leaves an empty cell in each further place:

    Open | Icy | Closed
    Klondike; Alaska | | Dempster; Campbell

## Editions

One sender's editions of one entry are a series, and only what its newest issue says is sent. That
includes a story that it repeats, so Mayo's unchanged forecast stays current beside Dawson's new
one. Any other edition is outdated. It stays held, says "not the latest", and isn't sent or listed
unless it's requested. The first digest that has room to spare names it, in a last line:

    Outdated: 1-2, 5.

If a newest issue repeats an outdated edition, that's offered again as a new story is, even if it
was listed. You can change the entries at any time, and they apply to the stories that are already
held.

## Reports

A story with a recurring block whose numbers have changed, such as a road report, is sent whole,
with the lines that didn't change. So is any later story from that sender under the same headline,
however it's worded. A footer can't always be told from a report's last line. So one that runs
straight on from a report only goes from its first paragraph that has "subscribe" in it. With no
such paragraph, the footer is sent with the report, and is part of it when stories are compared.

## Limits

These can lose news:
- A second closure is dropped if the opening in between had another headline, or other first two
  words, unless both are alerts whose headlines share a word. An alert is the only story of its
  issue, so "Dempster closed" beside a bake sale isn't one.
- A reworded report with no headline, a new one, or numbers that have never changed is trimmed as
  any story is. A subject doesn't stand in for a report's headline.
- A story's last lines go with the footer if they're boilerplate and the last issue ended with them
  too. So a third road in a row can lose "Closed until further notice." and arrive as just its
  headline and credit. Such a stub can outdate a whole edition.
- A rule ends even a report, and so does a row or a block with "footer" in its class. The unchanging
  lines beyond it can be lost.
- A signature such as "Jo Smith" counts as a headline if it's marked, or until it and all that's
  below it are boilerplate. A dateline below it never is. The letter can lose its subject, and the
  same text about another road is a repeat. So it is under a masthead.
- A story below a bare headline is still outdated with it if the two differ in size, or one is
  guessed. A title only has the last two headings, so a third above them goes with the edition.
- Unchanging headings above a top story's new headline go with the header, so "Dempster / Closed"
  can arrive as "Closed". A department's name is only sent or compared with its first story, so one
  town's "Tomorrow" can be dropped as a repeat of another's, or arrive with no town.
- If no other heading is of the top one's size, each smaller one starts a story. An unchanging one
  at either end of the issue is then boilerplate, even if it was meant as part of a report.
- A subject is only sent above an issue's only story, if that has no headline or masthead. Another
  sender's same text is a repeat under any subject, even if the road has opened in between. The
  posts in a list's digest lose their subjects.
- In plain text, a short last line straight above a rule is taken for a heading, unless it and the
  line before are both "label: value". Runs of spaces become one, so a table's empty cells don't
  show.
- Text that's only struck out by a style isn't marked, nor is any past the end of an unclosed tag's
  paragraph.
- A late issue is marked "not the latest", but the newer story that was dropped isn't sent after it.
  The next issue is compared with the late one, so only an alert is sent if it says the same.
- A held story that isn't an edition doesn't gain "not the latest" when a newer issue is read.
- An outdated edition stays so if it's repeated in an issue that has no edition, such as another
  sender's letter under another subject.
- An older ledger learns alerts, signed letters, issues' endings and reports' headlines from now on,
  so it can miss the first change. Either heading of a title that it has makes an edition.
- `omit` can take part of a sentence that wraps before a capital, a digit or a quote. It takes news
  that shares a line with a credit, even in a plain-text table, and a guessed headline that's below
  a masthead or a department's name. A combining accent parts a word, so "photo de" can take "Photo
  dévoilée".
- A report loses its named lines until its numbers have been seen to change. If one sender's copy
  has lost them, another's is still a repeat.
- If the HTML is a picture with any text at all, the plain version isn't read.
- In an mbox that doesn't escape "From ", a paragraph that starts so and has a "From:" line is lost.
- If the ledger is missing, the next run starts afresh, and replaces `outbox/1.eml`.

These can mislead:
- A row that isn't one line loses its columns. So a row's only filled cell has none, and its move to
  another column is a repeat. A "|" in a cell's own text looks like another column, and spans stop
  at the 1,000th.
- Two short stories side by side are taken for a row, and become one line.
- Text that only a style or a picture sets apart can be joined, so "Km 12" and "5 cm" become "Km 125
  cm", and a change in them can be dropped.
- "PM" in a `Date` header is ignored, and an invalid date is today's. So an older edition can
  outdate a newer one.
- A late issue's story can take the room of a newer one that's still waiting.
- A mailbox that's still being written can give a story that's cut short.

These cost bytes:
- A top story with no new headline keeps its greeting or its masthead.
- "Issue 42" in a masthead, or a copyright line from the new year on, makes a report of the lines
  around it. A department's name or a byline that has headed a report makes reports of later
  stories.
- After an issue that's dated in the future, its sender's others all say "not the latest".
- An edition stays current while any series' newest issue repeats it, even that of a sender who has
  stopped writing. So a forecast that was repeated beside the last road report is still sent after a
  newer forecast has come.
- A story that has become boilerplate doesn't outdate other editions.
- The stories that an older ledger holds stay current, and the issues that it has read outdate none.
- If the list of held stories doesn't fit, the rest are only counted, and wait for later digests.
- `omit` doesn't apply to a report, and "Read more on page 7" makes a report of its story once that
  number has changed. So does a dateline.
- A named line stays if it only looks wrapped, as "Read more:" does above "https://...". A credit
  with no full stop can start a story if the real headlines aren't marked, and then it stays too.
- A story that a changed footer runs into keeps the footer's lines as far as the change.
- A story whose title joins two marked headings of one size outdates nothing by just one of them.

## When a story is sent twice

A story is paid for once, wherever it moves, unless its sender has changed it and then changed it
back. These are the exceptions. Each looks just like some news, and losing a closure is worse.

- **An alert** comes back after another whose headline shares any word with its own, even "the".
  With no headline of its own, sharing a subject or a masthead is enough.
- **A story comes back** after another with the same headline, or with none, the same first two
  words. Or it has a line whose numbers were different in between, even under another headline.
- **A story with no headline** is the top one just before or after a gap, and the header runs into
  it. "Times / notice" looks like "Dempster / closed". So it's also sent again below another
  greeting or masthead, such as another sender's.
- **A story changes departments,** and is first in one of them. "Local / Ferry" looks like
  "Dempster / Closed".
- **A story gains or loses a header or a footer** that runs into it, and whose text has changed,
  such as "Issue 42". A footer that loses a line looks like a story that has lost "Closed." Or
  another sender's copy has one that hasn't been learned yet.
- **A report gains or loses a footer** with no "subscribe" in it, as above.
- **A report gains or loses what's above it** as one like it moves or changes, if their first lines
  only differ in numbers. "Hello. / -30" looks like "Mayo: / -30". One with no headline is also sent
  again if it comes back after a gap, beside one like it, with another header or footer.
- **An issue with no headline** comes under a new subject, with its header and footer. "Week 2"
  looks like "Klondike". So it is after other text under its own subject, if its sender has several.
  Running stories with guessed headlines, below a greeting, can pass for such a letter's signature.
- **A report that an earlier version sent with lines missing** is sent once more, whole. So is a
  table that it sent without its columns.
- **A story comes with other omitted lines** after a gap, or from a sender who has written since the
  first copy was taken, or when either copy is read with other entries. So it is if only the
  punctuation of those lines changes, which looks like a change of numbers.

## What's proved, and what's tested

The proofs cover the runs that finish. They compare texts by 128-bit fingerprints, so below, "the
same words" means the same fingerprint. What a fingerprint ignores, such as case and the paths of
links, is only tested.

A "block" is a heading or a paragraph. Two blocks have the same "shape" if only their numbers or
punctuation differ. A story is "told" once it's held or has been sent.

A "story" here is what's left once an issue has been divided, and its header and footer taken off.
It's "whole" if it has all of that but the lines that `omit` leaves out. Where those cuts fall is
only tested. So what the sender wrote as one story can still be cut in two, or lose its end with the
footer, as [REVIEWS.md](REVIEWS.md) shows.

**Proved of reading mail**
- Dividing an issue into sections loses no heading or paragraph, and a story's text has all of its
  blocks.
- A block is compared with its own sender's last one of the same shape, however long ago that was.
  It isn't called boilerplate if it differs from that or has ever been seen to change, and taking
  off a header and a footer drops no other kind of block. That two blocks have the same shape when
  only their numbers differ is only tested.
- Taking off a header and a footer leaves a report in one piece. It can only lose the issue's top
  heading, if another comes straight after, and an end that starts at a paragraph with "subscribe"
  in it. Finding where a report starts and ends, and knowing it by its headline, is only tested.
- Any other story, unless it's all boilerplate, only loses a paragraph that was found to be in the
  ending that its issue shares with the sender's last one. Finding that ending is only tested.
- The header that's cut from a top story has only headings, and leaves one above the story's text.
- Each story in an unread issue from `since` on is held whole, unless it's a repeat. A story doesn't
  count as told until it's held.
- A story is only a repeat if the same words have been told, with or without omitted lines, or if
  another form of it has been told or has come from that sender before. Working out its forms, such
  as the story without the footer, is only tested.
- A story with a new block is never dropped for having one of those other forms.
- A report whose changed block is the only one of its shape in the issue is held, even if it has
  changed back. That's unless the same words were taken since its sender's last issue, or that issue
  had a form of this very report and a second block of that shape.
- An alert that's found to have changed back is held, unless the same words were taken since its
  sender's last issue. Finding that it has is only tested.
- A story is marked as late just when it's older than the newest date that's kept for its sender.
  Keeping that date, and showing the mark, is only tested.
- A story that was told before this issue, with the same omitted lines too, is only held again if
  its numbers have changed, its subject or signature makes it news, it's an alert that has changed
  back, or its sender last said something else on its topic. Changed numbers only count in a block
  that's the only one of its shape in the issue. When a subject or a signature makes news, and
  finding a topic from a headline or first words, are only tested.

**Proved of omitted lines**
- A story that's held keeps every marked heading, a headline that starts it, and every line that
  matches no entry. Telling whether a heading is marked, or a line matches, is only tested.
- It keeps both parts of a wrapped line, and each row with several filled cells. Recognizing a
  lowercase start or such a row is only tested.
- A story keeps all of its lines if there are no entries, or if it's known as a report by its
  changed numbers or its headline. Telling whether a block has a number is only tested.
- Any other story loses the rest of its matching lines, unless it would have no paragraph left.
- Comparing stories without their omitted lines is only tested. So with entries, it isn't proved
  that no story is lost in that step, or wrongly taken for a repeat.

**Proved of the digest**
- The message that's written, with its headers and encoding, is never over the budget in `--budget`
  or else in `reader.json`.
- It has just its headers, the sent stories, a line for each listed one, a count of the rest of
  those that it was offered, and perhaps the "Outdated" line. It's offered all of the held stories
  but the listed and outdated ones that wait for a request, with the requested ones first. What the
  headers and those lines say is only tested.
- A story only counts as sent if its encoded text is in the message in one piece, and that decodes
  to its byline and its whole text. The decoder is a model of quoted-printable, written for the
  proof. That Python's decoder reads the digests too is only tested.
- If there's room for all of the stories, they're all sent. A budget with room to list the first
  and count the rest isn't refused.

**Proved of editions**
- A story that's been judged outdated is neither sent nor listed unless it's requested. That the
  stories are judged after the mail is read, and before each digest, is only tested.
- An edition isn't judged outdated if no issue of its series is later than its own, or if a series'
  newest issue repeats it. Any other is, unless it's from an older ledger, or a sender has repeated
  it since their newest issue of its entry. A story that matches no entry never is. Matching a
  title, keeping each issue's date and titles, and finding which copy of a story it repeats are only
  tested.
- An edition only counts as named if it's among the numbers that a digest's line was written from.
  That line is only left out if it doesn't fit. That it takes no room from a story is only tested.

**Proved of the ledger**
- Reading mail, judging editions, making a request and recording a digest leave every unsent story
  held, whole and under its number. No number is given to two stories.
- Recording a digest takes its sent stories out, and they stay told. A story that isn't
  outdated only waits for a request once it has been listed.
- A digest's stories aren't saved as sent until its message has been written.

**Checked at run time**
- The settings in `reader.json`, and that the saved ledger's held stories have valid numbers.

**Only tested**
- That nothing but its issue's subject is added above a story's text when it's held.
- Reading mail and HTML in Python, turning them into blocks, and where an issue is divided. The
  dividing goes by headlines and rules, so an unusual layout can be cut in the wrong place.
- That in a row that's one line, every cell arrives in its own column (`test/tables.py`).
- That a story isn't sent again when it moves, comes back after a gap or is beside a report like it,
  or sent twice if an issue has it twice. That a story which changes back is sent if it has no
  numbers, and that a changed report is sent if another line has the same shape as its own.
- That `omit` doesn't change a story's title or where it starts and ends, that changing the entries
  doesn't make news of a repeat, and that they don't hide a story that changes back.
- The order of priorities, and which stories are sent and listed when they don't all fit.
- That a digest is written just when there's a new story that isn't outdated, an edition that's
  current again, a request or `--more`. When an edition says "not the latest".
- That the ledger is read back as it was saved, and that crashes, failing disks and two commands at
  once lose no story, in simulation.
- That over a winter of mail from twelve senders, each story arrives once, whole and with no
  boilerplate, and the road report arrives whenever it has changed (`test/winter.py`).

[NOTES.md](NOTES.md) has the open questions and the finer rules.
