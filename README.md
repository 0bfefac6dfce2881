# Thin Link Newsletter Digest

This command condenses a week of newsletters into one small plain-text email. You run it for a
reader who pays for every byte of mail, such as a friend who's wintering in a Yukon cabin.

It takes off each newsletter's header and footer, and drops the stories that the reader already has.
Then it fills a budget of bytes with the stories that they want most. The rest are held, and the
digest lists them by number so that the reader can ask for them.

## Try it

You need Stet and Python 3, but no Python packages. From the top of this project, run:

    stet build
    mkdir tmp/sam
    cp demo/reader.json tmp/sam
    tmp/main digest tmp/sam --mail demo/newsletters.mbox

The last command prints:

    Read 2 new issues and 4 past ones: 6 stories, and 1 repeat dropped.
    Wrote outbox/1.eml: 1156 of 1200 bytes, 5 sent, 1 listed, 1 held in all.

The digest is in `tmp/sam/outbox/1.eml`. The first of its five stories is:

    # Klondike Times, Jan 5
    Road report
    - Klondike Highway: 15 cm of new snow
    - Top of the World: closed for the season

The sixth story didn't fit, so the digest ends:

    Held. Reply with the numbers you want:
    3. Nuggets win in overtime (Klondike Times, Jan 5, 272 B)

If Sam replies "3", this writes a second digest with that story in it:

    tmp/main digest tmp/sam --mail demo/newsletters.mbox --request 3

## The weekly routine

1. Save the week's newsletters in an mbox file or a Maildir folder. The old ones can stay there,
   since no issue is read twice.
2. Run `tmp/main digest FOLDER --mail MAILBOX`, with `--request` for each number in the reader's
   last reply. If there's nothing new and no request, it writes no digest.
3. Send the new file in `FOLDER/outbox` with your own mail program.

| Option of `digest` | What it does |
|-|-|
| `--mail MAILBOX` | Reads this mbox file or Maildir folder. |
| `--request NUMBER` | Sends this held story first. You can give it several times. |
| `--more` | Goes on with the stories that there was no room to list, if the reader replies MORE. |
| `--budget BYTES` | Uses this budget, this time only. |
| `--dry-run` | Prints the message, and saves nothing. |

To see every story that's held, run `tmp/main held FOLDER`. One that has been listed waits until
it's requested. If a request doesn't fit, you're told so, and it stands for later digests.

A run is refused if it requests a story that isn't held, if the budget has no room for the headers
and one story or its title, or if the settings, the mailbox or the ledger can't be read. It then
writes no digest, and leaves the ledger as it was.

## The reader's folder

Each reader has a folder. The program keeps their digests there in `outbox/`, and a file called
`ledger` that records what it has learned, held and sent. You only have to write `reader.json`:

    {
      "from": "jo@town.example",
      "to": "sam@cabin.example",
      "budget": 1200,
      "since": "2027-01-01",
      "priorities": ["road", "forecast", "from:mushers"],
      "editions": ["road report", "forecast"],
      "omit": ["photo by", "read more"]
    }

- `from` is your address, and `to` is the reader's.
- `budget` is the most bytes that a digest's file may have, with its headers and CRLF line ends.
  Mail servers add more headers on the way, so leave room for those.
- `since` is the first day whose issues the reader wants. The program only learns from earlier ones,
  so keep at least two of them from each sender in the mailbox.
- `priorities` says what the reader wants, with the most wanted first. Each is a word or a phrase to
  find in a story, or `from:` and a sender's name, address or `List-Id`.
- `editions` names the stories that only matter until the next one comes. See [Editions](#editions).
- `omit` names the lines to leave out, such as photo credits. See [Omitted lines](#omitted-lines).

The last three are optional.

## How it reads a newsletter

In these examples the Dempster and the Klondike are roads, and Mayo and Dawson are towns.

### Stories

An **issue** is one email from a newsletter. It's divided into **stories**, each of which starts at
a headline or a **rule**, which is a line across the page. A story is sent whole or held. Its
**title** is its headline, or its last two headings if it starts with several, as in "Local /
Ferry". With no headline, its first words are its title.

A heading is **marked** if it's in `h1` to `h6`, follows "#" or is underlined. Any other is
**guessed** from its looks, such as being short or bold. Two kinds of heading aren't a story's own.
The **masthead** is the newsletter's name at the top of an issue. A **department** is a group of
stories under a name such as "Local".

An **alert** is a story that's alone in its issue. If it has no headline, the email's subject is
sent as one. A **letter** is an issue that has no headline at all.

### Boilerplate

A **block** is a heading or a paragraph. It becomes **boilerplate** once two of its sender's earlier
issues have had it unchanged, including the last one. Boilerplate is only taken off the top of an
issue, where it's the **header**, and the bottom, where it's the **footer**. If no headline or rule
sets them apart, they **run into** the first or the last story, and can't always be told from it.

### Repeats

A story is a **repeat** if it has the same words as one that was sent or is held, from any sender.
Repeats are dropped, even if they've moved within the newsletter or come back after a **gap**, which
is one or more issues without them. A reworded story is news.

An issue is **late** if a newer one from its sender was read in an earlier run. Its stories say "not
the latest" after their date.

### Stories that change back

A story **changes back** when its sender says something else and then runs it again, as when a road
closes, opens and then closes again in the same words. That second closure is news, wherever it has
moved, but the program can't always tell it from a repeat. It can tell if one sender ran all three,
the opening came in a later issue than their last copy of the closure, and one of these is true:
- The opening has the same headline as the closure. If either starts with several headings, all of
  those have to be the same.
- Neither has a headline, and they have the same first two words, with the same punctuation. An
  unchanging greeting doesn't count.
- The opening and the second closure are both alerts, and their headlines share a word. The subject
  stands in if an alert has no headline or masthead.
- One of the closure's blocks had other numbers when its sender last ran it, as when "Snow: 15 cm."
  was "Snow: 2 cm." in the opening. It has to be the only block in its issue with that wording.

Otherwise the second closure can be dropped, which is the first of the [limits](#limits). Even when
the program can tell, it drops the closure if another sender's copy has been taken into the ledger
since this sender's last issue. A late issue can [cost a closure](#rarer-ways-to-lose-news) too.

### Reports

A **report** is a story with a recurring block whose numbers have changed, such as a road report.
It's sent with all of its lines, even those that didn't change. So is any later story from that
sender under the same headline, however it's worded.

A footer that runs into a report could be the report's own last lines. So it's only taken off from
its first paragraph that has "subscribe" in it. With no such paragraph, the footer is sent with the
report, and is part of it when stories are compared.

### Editions

An **edition** is a story that the next one replaces, such as a daily forecast. Each entry in
`editions` is some whole words of a title, so "road report" finds "Road report for Dec 15" and not
"Road reports". If a title joins two marked headings of the same size, the entry has to be in both,
so "Forecast / Boil your water" isn't a forecast.

One sender's editions of one entry are a **series**, and only what its newest issue says is sent.
That includes a story that it repeats, so Mayo's unchanged forecast stays current beside Dawson's
new one. Any other edition is **outdated**. It stays held, says "not the latest", and isn't sent or
listed unless it's requested. The first digest that has room to spare names it, in a last line:

    Outdated: 1-2, 5.

If a newest issue repeats an outdated edition, that's offered again as a new story is, even if it
was listed. But one that has been sent is only sent again if the program can tell that it has
[changed back](#stories-that-change-back), and being in one series doesn't show that. You can change
the entries at any time, and they apply to the stories that are already held.

### Omitted lines

Each entry in `omit` is the first whole words of a line. So "photo by" finds "(Photo by Ann Lee)",
and not "A photo by Ann won" or "Photo bylaw talks". Such a line is left out wherever it is in a
story, and sizes go by what's left. But there are four exceptions:
- A marked heading stays. A guessed one only stays if it's the story's first line.
- Both parts of a wrapped line stay. A line that starts with a lowercase letter continues the one
  above it in its paragraph.
- An HTML table's row stays if it has several filled cells.
- A report keeps all of its lines, and so does a story that would have nothing left but headings.

The entries apply when an issue is read, so changing them doesn't change a story that's already
held.

### Tables

In HTML, a row with several filled cells is sent as one line, unless a cell has a marked heading, a
list, a table, a rule or several paragraphs. A cell's own lines are joined with "; ". One that spans
columns or rows leaves an empty cell in each further place:

    Open | Icy | Closed
    Klondike; Alaska | | Dempster; Campbell

## Limits

### Those that you're likeliest to meet

These can lose news or mislead:
- A road's second closure can be dropped as a repeat, and then it's neither sent nor held. Say that
  a paper runs "Dempster closed", then "Dempster open", and then the first story again, each beside
  other news. The reader last hears that the road is open, and the digest gives no warning. So if a
  road matters, check the newsletter yourself.

  This can happen whenever the opening in between had another headline. With no headline, it can
  happen when the opening had other first two words, as when "Crews have cleared the Dempster."
  follows "The Dempster is closed."

  The closure is still sent if both it and the opening are alerts whose headlines share a word. But
  "Dempster closed" isn't an alert beside a bake sale, or above a rule and a footer that keeps
  changing. An alert that's headed "Highway reopens" shares no word with it. A road's name above the
  headings "Open" and "Closed" isn't a shared word either, since it's taken for a masthead.

  Whatever the headlines are, a second closure can also be dropped if the opening came from another
  sender, or if the opening's issue still had the first closure in it.
  [Stories that change back](#stories-that-change-back) says when one is sent.
- A story's last lines go with the footer if they're boilerplate and the last issue ended with them
  too. So if three issues running close a road with "Closed until further notice.", the third story
  can arrive as just its headline and photo credit. Such a stub can outdate a whole edition.
- A reworded report loses its unchanging lines as any story can, if it has no headline, has a new
  one, or has numbers that have never changed. A subject doesn't stand in for a report's headline.
- A rule ends even a report, and so does an HTML row or block with "footer" in its class. The
  unchanging lines beyond it can be lost.
- A department's name is only sent or compared with its first story. If each town has a forecast
  headed "Tomorrow", one can be dropped as a repeat of another's, or arrive without its town.
- Unchanging headings above the top story's new headline go with the header. So a new "Closed" below
  the usual "Dempster" can arrive without the road's name.
- A subject is only sent above an alert that has no headline or masthead. The same text from another
  sender is a repeat under any subject, even if the road has opened in between. The posts in a
  mailing list's digest lose their subjects.
- A signature such as "Jo Smith" counts as a headline if it's marked, or until it and all that's
  below it are boilerplate. A line with the day's date never is. The letter can then lose its
  subject, and the same text under another road's subject is a repeat. A masthead has that effect
  too.
- `omit` can take part of a sentence that wraps before a capital, a digit or a quote. It takes news
  that shares a line with a credit, even in a plain-text table. It also takes a guessed headline
  that's below a masthead or a department's name.
- If an issue's HTML is a picture with any text at all beside it, its plain version isn't read.
- A table's row that isn't sent as one line loses its columns. So a row's only filled cell has none,
  and if it moves to another column, the story is a repeat.
- Two short stories that are side by side in a table are taken for a row, and become one line.

These cost bytes or time:
- A top story with no new headline keeps the greeting or the masthead above it.
- Any number that changes makes a report of the lines around it. "Issue 42" in a masthead does, and
  so does a copyright line from the new year on. A department's name or a byline that has headed a
  report makes reports of later stories.
- `omit` doesn't apply to a report. "Read more on page 7" makes a report of its story once that
  number has changed, and so does a line with the day's date.
- If a footer has changed and runs into a story, the story keeps its lines as far as the change.
- A line that `omit` names stays if it only looks wrapped, as "Read more:" does above "https://...".
  A credit with no full stop can start a story if the real headlines aren't marked, and then it
  stays too.
- If the list of held stories doesn't fit, the rest are only counted, and wait for later digests.

### Rarer ways to lose news

- If no other heading is the size of an issue's top one, each smaller heading starts a story. An
  unchanging story at either end is then boilerplate, even if it was meant as part of a report.
- In plain text, a short last line straight above a rule is taken for a heading, unless it and the
  line before both have the form "label: value". Runs of spaces become one, so a table's empty cells
  don't show.
- Struck-out text is sent as "[struck out: open]". But it reads as ordinary text if only a style
  strikes it out, or if it's past the end of the paragraph that has an unclosed tag.
- A report loses the lines that `omit` names until its numbers have been seen to change. If one
  sender's copy has lost them, another's is still a repeat.
- A headline with no text of its own joins the story below it. If it's an edition's, that story is
  outdated with it, unless both headings are marked and of one size. A third heading above them
  isn't in the title, and so is outdated with the edition too.
- If an issue is late, a newer story that was dropped as a repeat isn't sent after it. The sender's
  next issue is compared with the late one, so if it says the same, only an alert is sent.
- A held story that isn't an edition doesn't gain "not the latest" when a newer issue is read.
- An outdated edition stays so if it's repeated in an issue that has no edition, such as another
  sender's letter under another subject.
- An accent that's written as a separate, combining character parts a word. So "photo de" in `omit`
  can take a line that starts "Photo dévoilée".
- In an mbox that doesn't escape "From ", a paragraph that starts so and has a "From:" line is lost.
- If the ledger is missing, the next run starts afresh, and replaces `outbox/1.eml`.

### Rarer ways to mislead

- Text that only a style or a picture sets apart can be joined, so "Km 12" and "5 cm" become "Km 125
  cm", and a change in them can be dropped.
- A "|" in a cell's own text looks like another column, and spans stop at the 1,000th column.
- "PM" in a `Date` header is ignored, and an invalid date is today's. So an older edition can
  outdate a newer one.
- A late issue's story can take the room of a newer one that's still waiting.
- A mailbox that's still being written can give a story that's cut short.

### Rarer ways to waste bytes

- An edition stays current while any series' newest issue repeats it, even that of a sender who has
  stopped writing. So a forecast that was repeated beside the last road report is still sent after a
  newer forecast has come.
- A story that has become boilerplate doesn't outdate other editions.
- Nor does one whose title joins two marked headings of one size, if only one of them matches.
- After an issue that's dated in the future, its sender's others all say "not the latest".

### With a ledger from an older version

- It only learns about alerts, signed letters, issues' endings and reports' headlines from now on,
  so it can miss the first change. Either heading of a title that it has makes an edition.
- If it's from before editions, the stories that it holds stay current, and the issues that it has
  read outdate none.

## When a story is sent twice

The reader pays for a story once, wherever it moves, unless the program can tell that it has
[changed back](#stories-that-change-back). That's rule 6 in [NOTES.md](NOTES.md), and these are its
exceptions. In each, the mail looks just as real news would, and it's better to send a repeat than
to lose a road's closure. Even so, a second closure can be lost, as the first [limit](#limits) says.

- **An alert comes back** after another from its sender whose headline shares any word with its own,
  even "the". If it has no headline of its own, sharing a subject or a masthead is enough.
- **A story comes back** after another from its sender that has the same headline or, with no
  headline, the same first two words. It can also be sent again if one of its blocks had other
  numbers in between, even under another headline.
- **A letter comes under a new subject,** and is then sent with its header and footer. The program
  can't tell a subject that only counts the weeks from one that names another road. If its sender
  uses several subjects, a letter is also sent again after other text under its own. Running stories
  with guessed headlines, below a greeting, can pass for a letter's signature.
- **A story gains or loses a header or a footer** that runs into it and whose text has changed, as
  "Issue 42" does. A footer that loses a line can't be told from a story that has lost its last
  line, "Closed." It's the same if another sender's copy has one that hasn't been learned yet.
- **A report gains or loses a footer** that has no "subscribe" in it, since that's part of the
  report.
- **A story changes departments,** and is first in one of them. A department's name above a headline
  can't be told from a road's name above the heading "Closed".
- **A story with no headline** is the top one just before or after a gap, and the header runs into
  it. A masthead above a notice can't be told from a road's name above the word "closed". So the
  story is also sent again below another greeting or masthead, such as another sender's.
- **A story comes with other omitted lines,** such as a new photo credit. It's sent again if that's
  after a gap, if its sender has written since the first copy was taken, or if the two copies are
  read with different entries. It's also sent again if only the punctuation of those lines changes,
  since that counts as a change of numbers.
- **A report gains or loses what's above it** when one like it moves or changes, if their first
  lines only differ in numbers. A greeting above "-30" can't be told from a town's name above it. A
  report with no headline is also sent again if it comes back after a gap, beside one like it, with
  another header or footer.
- **An earlier version sent it incomplete.** A report that had lines missing, or a table that had
  lost its columns, is sent once more, whole.

## What's proved, and what's tested

Stet's prover checks the program's claims for every input, while a test only tries some. In short,
it's proved that a digest fits its budget, that a held story stays held until it's sent whole, and
that a block which is seen to have changed isn't boilerplate. Reading the mail, and finding where
each story starts and ends, are only tested. To run both kinds of check:

    stet prove --thorough
    stet test --thorough --scripts

The proofs cover the runs that finish. They compare texts by 128-bit fingerprints, so below, "the
same words" means the same fingerprint. What a fingerprint ignores, such as case and the paths of
links, is only tested.

Two blocks have the same "shape" if only their numbers or punctuation differ. A story is "told" once
it's held or has been sent.

A "story" here is what's left once an issue has been divided, and its header and footer taken off.
It's "whole" if it has all of that but the lines that `omit` leaves out. Where those cuts fall is
only tested. So what the sender wrote as one story can still be cut in two, or lose its end with the
footer, as the [limits](#limits) say.

**Proved of reading mail**
- Dividing an issue into sections loses no heading or paragraph, and a story's text has all of its
  blocks.
- A block is compared with its own sender's last one of the same shape, however long ago that was.
  It isn't called boilerplate if it differs from that or has ever been seen to change, and taking
  off a header and a footer drops no other kind of block. That two blocks have the same shape when
  only their numbers differ is only tested.
- Taking off a header and a footer leaves a report in one piece. It can only lose the issue's top
  heading, if another comes straight after, and an end that starts at a paragraph with "subscribe"
  in it. Finding where a report starts and ends, and knowing it by its headline, is only tested.
- Any other story, unless it's all boilerplate, only loses a paragraph that was found to be in the
  ending that its issue shares with the sender's last one. Finding that ending is only tested.
- The header that's cut from a top story has only headings, and leaves one above the story's text.
- Each story in an unread issue from `since` on is held whole, unless it's a repeat. A story doesn't
  count as told until it's held.
- A story is only a repeat if the same words have been told, with or without omitted lines, or if
  another form of it has been told or has come from that sender before. Working out its forms, such
  as the story without the footer, is only tested.
- A story with a new block is never dropped for having one of those other forms.
- A report whose changed block is the only one of its shape in the issue is held, even if it has
  changed back. That's unless the same words were taken since its sender's last issue, or that issue
  had a form of this very report and a second block of that shape.
- An alert that's found to have changed back is held, and so is a letter that's found to be news for
  its subject or signature. That's unless the same words were taken since its sender's last issue.
  Finding those is only tested, and not every second closure is found (see the [limits](#limits)).
- A story counts as late just when it's older than the newest date that's kept for its sender.
  Keeping that date, and showing "not the latest", are only tested.
- A story that was told before this issue, with the same omitted lines too, is only held again if
  its numbers have changed, its subject or signature makes it news, it's an alert that has changed
  back, or its sender last said something else on its topic. Changed numbers only count in a block
  that's the only one of its shape in the issue. When a subject or a signature makes news, and
  finding a topic from a headline or first words, are only tested.

**Proved of omitted lines**
- A story that's held keeps every marked heading, a headline that starts it, and every line that
  matches no entry. Telling whether a heading is marked, or a line matches, is only tested.
- It keeps both parts of a wrapped line, and each row with several filled cells. Recognizing a
  lowercase start or such a row is only tested.
- A story keeps all of its lines if there are no entries, or if it's known as a report by its
  changed numbers or its headline. Telling whether a block has a number is only tested.
- Any other story loses the rest of its matching lines, unless it would have no paragraph left.
- Comparing stories without their omitted lines is only tested. So with entries, it isn't proved
  that no story is lost in that step, or wrongly taken for a repeat.

**Proved of the digest**
- The message that's written, with its headers and encoding, is never over the budget in `--budget`
  or else in `reader.json`.
- It has just its headers, the sent stories, a line for each listed one, a count of the rest of
  those that it was offered, and perhaps the "Outdated" line. It's offered all of the held stories
  but the listed and outdated ones that wait for a request, with the requested ones first. What the
  headers and those lines say is only tested.
- A story only counts as sent if its encoded text is in the message in one piece, and that decodes
  to its byline and its whole text. The decoder is a model of quoted-printable, written for the
  proof. That Python's decoder reads the digests too is only tested.
- If there's room for all of the stories, they're all sent. A budget with room to list the first
  and count the rest isn't refused.

**Proved of editions**
- A story that's been judged outdated is neither sent nor listed unless it's requested. That the
  stories are judged after the mail is read, and before each digest, is only tested.
- An edition isn't judged outdated if no issue of its series is later than its own, or if a series'
  newest issue repeats it. Any other is, unless it's from an older ledger, or a sender has repeated
  it since their newest issue of its entry. A story that matches no entry never is. Matching a
  title, keeping each issue's date and titles, and finding which copy of a story it repeats are only
  tested.
- An edition only counts as named if it's among the numbers that a digest's line was written from.
  That line is only left out if it doesn't fit. That it takes no room from a story is only tested.

**Proved of the ledger**
- Reading mail, judging editions, making a request and recording a digest leave every unsent story
  held, whole and under its number. No number is given to two stories.
- Recording a digest takes its sent stories out, and they stay told. A story that isn't
  outdated only waits for a request once it has been listed.
- A digest's stories aren't saved as sent until its message has been written.

**Checked at run time**
- Each run checks the settings in `reader.json`, and that the ledger's held stories have valid
  numbers.

**Only tested**
- Nothing but its issue's subject is added above a story's text when it's held.
- Mail and HTML are read in Python, and then turned into blocks and stories. The dividing goes by
  headlines and rules, so an unusual layout can be cut in the wrong place.
- In a row that's one line, every cell arrives in its own column (`test/tables.py`).
- A story isn't sent again when it moves, comes back after a gap or is beside a report like it, or
  sent twice if an issue has it twice.
- A story that changes back is sent when the program [can tell](#stories-that-change-back) that it
  has, even if it has no numbers. A changed report is sent though another line has the same shape as
  its own, unless it has changed back and only those numbers show that.
- The second closures in the first [limit](#limits) are dropped (`test/second_closures.py` and
  `src/topics.tests`).
- `omit` doesn't change a story's title or where it starts and ends. Changing the entries doesn't
  make news of a repeat, and they don't keep the program from telling that a story has changed back.
- Stories are ranked by the priorities, which decide what's sent and listed when they don't all fit.
- A digest is written just when there's a new story that isn't outdated, an edition that's current
  again, a request or `--more`. An edition says "not the latest" when it should.
- A run that's refused changes no file (`test/routine.py`).
- The ledger is read back as it was saved. In simulation, crashes, failing disks and two commands at
  once lose no story.
- Over a winter of mail from twelve senders, each story arrives once, whole and with no boilerplate,
  and the road report arrives whenever it has changed (`test/winter.py`).

[NOTES.md](NOTES.md) has the rules that must always hold, and the finer ones that aren't here.
