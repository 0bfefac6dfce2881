# Notes

## Rules that must always hold
1. I'm never sent more bytes than my budget, counting the headers and the encoding.
2. I get a story whole, or not at all.
3. No story is lost. One that I'm not sent is held, under a number that never changes.
4. A recurring block whose numbers have changed, such as a road report, is never discarded as
   boilerplate, even if they've changed back to what they once were.
5. When a report's numbers have changed, I get all of it, including the lines that didn't change.
6. I don't pay for the same story twice, or again just because it moved within the newsletter,
   wherever the mail tells a repeat from news. README.md lists each exception.
7. A story only counts as delivered once the message that has it is safely written.
8. An alert that has changed back reaches me or is held.
9. A report stays whole when its wording changes.
10. I never pay for an outdated edition unless I ask for it.
11. What a series' newest issue says is never kept from me as outdated.
12. My entries in `omit` never cost me a marked heading, a headline that starts its story, or a line
    that starts with none of them.
13. In a row that's one line, every cell reaches me in its own column.

## Other rules

### Mail
- A sender is a `List-Id`, or else a `From` address.
- An issue with no valid date is today's. One with no text, or that's too malformed to read, is
  reported once, and then skipped.
- In an mbox, a line that starts with "From " only starts a message if a `From`, `Message-ID` or
  `Received` header follows it.
- An issue is read once, so moving `since` back doesn't bring back those that were only learned
  from.
- An issue from before `since` is ignored if it turns up after a newer one from its sender.
- If a newer issue from its sender was read in an earlier run than its own, a story's date is
  followed by ", not the latest" wherever it's shown, unless it's an edition that has become
  current again. It's still taken for the sender's last word when stories are compared.
- HTML is preferred to plain text. Its pictures and its links' addresses are left out, as are
  attachments.
- Text in HTML's `s`, `del` or `strike` is marked, as in "It is [struck out: open] closed." Each
  line or table cell has its own mark, nested ones make one, and blank ones make none. The mark
  counts when stories are compared, but not when a headline is looked for.
- A heading is marked if it's in `h1` to `h6`, follows "#" or is underlined. Any other is guessed.
- An HTML table's row with several filled cells is one line, as in "Mayo | | 30", unless a cell has
  a marked heading, a list, a table, a rule or several paragraphs. An `article` or a footer counts
  as a rule, as it does between stories.
- In such a line, a cell that spans columns or rows leaves an empty cell in each further place that
  it covers. As in a browser, that ends with its `thead`, `tbody` or `tfoot`. Spans stop at the
  1,000th column.
- A cell's nonblank lines are joined there with "; ". Only an element such as `p` or `div` starts
  another paragraph in a cell, and two `br`s in a row don't. Stray text before a row's first cell is
  a paragraph above the row.
- A raised number that follows another has a `^` before it, so that a footnote can't pass for a
  digit.
- Curly quotes, dashes and the like become ASCII, and invisible characters are dropped.

### Boilerplate
- A block is boilerplate once two earlier issues have had it, one of them being the sender's last.
- It's only taken from the top or the bottom of an issue. A section that recurs between two stories
  is sent once, and is a repeat after that.
- Once a block's numbers have changed, it's never boilerplate again. So a copyright line is kept
  from the new year on, and makes a report of the story that it's in.
- A top story with no new headline starts where a report would, so a letter may keep its greeting or
  its masthead. A new subheading isn't a new headline. If nothing in the story is new, the issue's
  top heading is only left off if no other heading is of its size.
- A story that isn't a report only loses its last lines to the footer if they're boilerplate, and
  part of the ending that its issue shares with the sender's last one. Lines such as "Dempster:
  closed" stay with their neighbors, and a story that would end at a heading keeps all of its lines.
- Case, line breaks and the paths of links don't count when texts are compared. A link ends at a
  space, an em dash, a closing bracket, a double quote or a `|`.

### Reports
- A report is a story with a recurring block whose numbers have changed, in this issue or an earlier
  one. So is a story under the headline of one of its sender's earlier reports, even one that was
  only learned from. Case and numbers in the headline don't count.
- If a report starts with several headings, each counts as its headline for that, apart from the
  issue's top one.
- It's kept whole, with its subheadings, from its headline to the next story, a rule or the end of
  the issue. With no headline, it starts at the rule above it, or at the top of the issue.
- The issue's top heading is its headline, unless it has another below that. Then the top heading
  is left off, if it's boilerplate and no other story comes before it.
- If it runs to the end of the issue, its footer goes from the first paragraph that has "subscribe"
  in it, in any case and even inside a word. Only the boilerplate that ends the issue is searched.
  If all of the report's own paragraphs look like boilerplate too, the footer stays.

### Omitted lines
- A line matches if it starts with the whole words of an entry in `omit`, in a row. Case doesn't
  count, and punctuation only parts words.
- A marked heading never goes. A guessed one goes as any line does, unless it's its story's first.
- Lines are those that the digest would show, so a list item's number and "struck out" are words.
- A matching line is boilerplate, wherever it is, and a story is whole without it. A paragraph with
  no lines left goes. A story that would have no paragraph left keeps its lines.
- A line that starts with a lowercase letter, struck out or not, continues any line above it in its
  paragraph, and neither is left out. Nor is an HTML table's row with several filled cells.
- A report keeps its lines. So does a letter that's only news for a subject with a number in it.
- A story starts and ends where it would with no entries, and has the same title, in which a
  priority can still match. Sizes, and matches in the text, go by what's left.
- The entries apply when an issue is read. Changing them doesn't change a held story, or make news
  of a repeat.
- A story is also a repeat if what's left of it has the same words as what was left of one that was
  sent or is held. Those words must have been in its sender's last issue, or have been taken since.

### Stories and repeats
- A story starts at a headline or a rule. An issue with neither is one story, headed by its subject.
- In plain text, a short line straight above a rule is a heading. But one of the form "label: value"
  isn't, if the previous nonblank line has that form too. The rule then ends the story.
- A repeat has the same words as a story that was sent or is held, from any sender. A reworded
  story is new.
- A story that has moved is a repeat, even if it has gained or lost the header, the footer or its
  department's name. Here the header and the footer are what the issue begins and ends with in
  common with the sender's last one.
- An unchanged report is a repeat, though one like it has changed, moved or gone.
- An issue has no headline if its only headings are guessed ones in the boilerplate that ends it.
  One that starts the issue is still a headline when all of the issue has become boilerplate.
- Such a signed letter is sent whole if the lines below its signature are fewer or in another order
  than in its sender's last issue.
- An issue with no headline is news if its sender last sent that text under another subject. If
  they use several subjects, it's also news if their last text under this one was different.
- A story that changes back to what it once said is news, and is sent again, wherever it has moved.
  It's only a repeat if another sender's copy has been taken since this sender's last issue.
- A story is known to have changed back by its headline, or else by its first two words. Those come
  after any unchanging first lines that start an alert or end with a comma, unless one of the lines
  is a label, such as "The Dempster:".
- An alert is the only story of its issue. In a sender's second issue, whose boilerplate isn't known
  yet, the sections that the first one had too aren't counted. One that has run for so long that
  it's boilerplate is still an alert, if its issue has no story.
- An alert has changed back if, since its sender last sent it, they've sent a different alert whose
  headline shares a word with its own. Case and punctuation don't count, and the subject stands in
  for a missing headline. The other alert may have come between by its date, or by when it was read.

### Editions
- A story is an edition if its title, before it's shortened for the list, has the whole words of an
  entry in `editions`, in a row. Case doesn't count, and punctuation only parts words. The first
  entry that matches counts, and one sender's editions of one entry are a series.
- If a title joins two marked headings of the same size, an entry has to match each of them.
- A series' newest issue is the latest, by date and time, that had an edition of it, even one that
  was dropped as a repeat. Issues that tie are all newest. One that's dated in the future counts as
  dated when it was read, and one that was only learned from doesn't count.
- An edition is current if it came in its series' newest issue, or is the last copy of a story that
  any series' newest issue repeats. The last copy is the one that was read last. Any other edition
  is outdated.
- Boilerplate doesn't make an issue a series' newest. But a story that has run for so long that it's
  boilerplate still counts as repeated. It's also current if a sender has repeated it since their
  newest issue of its entry.
- An outdated edition stays held, and says ", not the latest". Unless it's requested, it isn't sent,
  listed or counted in "And 3 more", and `held` calls it "outdated".
- One that a newest issue repeats is current again, and is offered as a new story is, even if it was
  listed. It loses ", not the latest", even if it came late. A late edition that every later issue
  of its series has repeated was never outdated, so it keeps that, as any late story does.
- A digest's last line names each outdated edition once, unless it's requested. The line only uses
  room that's left over. If it doesn't fit whole, its numbers wait for a later digest.
- The entries apply afresh at each run, to all the mail that has been read. A story that stops being
  an edition is as it would otherwise have been.

### The digest
- Requests come first, and then the priorities in order. Within one, a match in the title beats a
  match in the text, and then the newer issue wins.
- A priority matches the start of a word, so "road" finds "Roads" and not "abroad".
- A story that's too long is passed over for shorter ones, even of lower priority.
- Up to a third of the room is set aside for the list. A requested story may use that too.
- A listed story waits until it's requested. One that was only counted competes again next time.
- A request that doesn't fit is reported, and stands for later digests. One for a story that isn't
  held is refused, and nothing is written.
- No message is written without a request, `--more`, a new story that isn't outdated, or an edition
  that this run's mail has made current again. Changing `editions` is no reason for one.
- A budget with no room for the headers and a story or its title is refused, and nothing is saved.
- The budget counts the file as it's written, with CRLF line ends. It can't count the headers that
  a relay adds later, so leave room for those.
- If a run stops after writing a digest and before saving the ledger, the next run replaces that
  digest, under the same number.
