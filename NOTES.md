# Notes

## Rules that must always hold
1. I'm never sent more bytes than my budget, counting the headers and the encoding.
2. I get a story whole, or not at all.
3. No story is lost. One that I'm not sent is held, under a number that never changes.
4. A recurring block whose numbers have changed, such as a road report, is never discarded as
   boilerplate, even if they've changed back to what they once were.
5. When a report's numbers have changed, I get all of it, including the lines that didn't change.
6. I don't pay for the same story twice, or again just because it moved within the newsletter,
   wherever the mail tells a repeat from news. README.md lists each exception.
7. A story only counts as delivered once the message that has it is safely written.
8. An alert that has changed back reaches me or is held. Here it has changed back if, since its
   sender last sent it, they've sent a different alert whose headline shares a word with its own.
9. A report stays whole when its wording changes.
10. I never pay for an outdated edition unless I ask for it.
11. What a series' newest issue says is never kept from me as outdated.
12. My entries in `omit` never cost me a marked heading, a headline that starts its story, or a line
    that starts with none of them.
13. In a row that's one line, every cell reaches me in its own column.

A story that's taken for a repeat is neither sent nor held, and rules 3, 4, 5 and 11 don't save it.
That can happen to a road's second closure, as the first of README.md's [limits](README.md#limits)
says.

## Other rules

README.md explains the terms, and has the rules and limits that aren't here.

### Mail
- A sender is a `List-Id`, or else a `From` address.
- An issue with no date is today's. One with no text, or that's too malformed to read, is reported
  once, and then skipped.
- In an mbox, a line that starts with "From " only starts a message if a `From`, `Message-ID` or
  `Received` header follows it.
- Moving `since` back doesn't bring back the issues that were only learned from. One from before
  `since` is ignored if it turns up after a newer one from its sender.
- HTML is preferred to plain text. Its pictures and its links' addresses are left out, as are
  attachments.
- Each line or table cell in HTML's `s`, `del` or `strike` has its own "[struck out: ...]" note.
  Nested ones make one, and blank ones make none. The note counts when stories are compared, but not
  when a headline or a wrapped line is looked for.
- A raised number that follows another has a `^` before it, so that a footnote can't pass for a
  digit.
- Curly quotes, dashes and the like become ASCII, and invisible characters are dropped.

### Tables
- An `article` or a footer in a cell counts as a rule, as it does between stories.
- Only an element such as `p` or `div` starts another paragraph in a cell, and two `br`s in a row
  don't. In a row that's one line, a cell's blank lines are dropped.
- As in a browser, a span ends with its `thead`, `tbody` or `tfoot`.
- Stray text before a row's first cell is a paragraph above the row.

### Boilerplate
- A section that recurs between two stories isn't taken off. It's sent once, and is a repeat after
  that.
- Case, line breaks and the paths of links don't count when texts are compared. A link ends at a
  space, an em dash, a closing bracket, a double quote or a `|`.
- A top story with no new headline starts where a report would. A new subheading isn't a new
  headline. If nothing in the story is new, the issue's top heading is only left off if no other
  heading is of its size.
- When a footer is taken off, lines such as "Dempster: closed" stay with their neighbors, and a
  story that would end at a heading keeps all of its lines.

### Reports
- A block whose numbers have once changed makes a report for good, and so does that report's
  headline, even if its issue was only learned from. Case and numbers in the headline don't count.
- Each heading that starts a report counts as its headline. But the issue's top heading doesn't if
  it has another below it. It's then left off, if it's boilerplate and no story comes before it.
- A report runs from its headline to the next story, a rule or the end of the issue, and has its
  subheadings. With no headline, it starts at the rule above it, or at the top of the issue.
- "Subscribe" starts a report's footer in any case, and even inside a word. It's only looked for if
  the report runs to the end of the issue, in the boilerplate there. If all of the report's own
  paragraphs look like boilerplate too, the footer stays.

### Repeats
- A story that has moved is a repeat, even if it has gained or lost the header, the footer or its
  department's name. Here the header and the footer are what the issue begins and ends with in
  common with the sender's last one.
- An unchanged report is a repeat, though one like it has changed, moved or gone.
- README.md says when the program can tell that a story has changed back. The first two words that
  it goes by come after any unchanging first lines that start an alert or end with a comma, unless
  one of the lines is a label, such as "The Dempster:".

### Alerts and letters
- In a sender's second issue, whose boilerplate isn't known yet, a story is an alert if the first
  issue had all of the other sections. One that has run for so long that it's boilerplate is still
  an alert, if its issue has no story.
- When two alerts' headlines are searched for a shared word, case and punctuation don't count. A
  heading above the headline isn't searched if the sender's last issue began with it too. The other
  alert may have come in between by its date, or by when it was read.
- An issue is a letter if its only headings are guessed ones in the boilerplate that ends it. One
  that starts the issue is a headline even when all of the issue is boilerplate, or a running notice
  would be sent again under each new subject.
- A signed letter is sent whole if the lines below its signature are fewer or in another order than
  in its sender's last issue.

### Entries in `omit` and `editions`
- An entry's words have to come in a row. Case doesn't count, and punctuation only parts words.
- `omit` goes by the lines that the digest would show, so a list item's number and "struck out" are
  words. `editions` goes by a title before it's shortened for the list, and the first entry that
  matches counts.
- Changing the entries doesn't make news of a repeat, and is no reason for a message.
- Each run applies `editions` to all the mail that has been read. A story that stops being an
  edition is as it would otherwise have been.

### Omitted lines
- A paragraph with no lines left goes.
- A letter keeps its lines if it's only news for its subject or its signature, and the subject has a
  number in it.
- A story starts and ends where it would with no entries, and has the same title, in which a
  priority can still match. Matches in the text go by what's left.
- A story is also a repeat if what's left of it has the same words as what was left of one that was
  sent or is held. Those words must have been in its sender's last issue, or have been taken since.

### Editions
- A series' newest issue is the latest, by date and time, that had an edition of it, even one that
  was dropped as a repeat. Issues that tie are all newest. One that's dated in the future counts as
  dated when it was read, and one that was only learned from doesn't count.
- If a story has several copies, a repeat only keeps the one that was read last current.
- Boilerplate doesn't make an issue a series' newest. But a story that has run for so long that it's
  boilerplate still counts as repeated. It's also current if a sender has repeated it since their
  newest issue of its entry.
- Unless an outdated edition is requested, `held` calls it "outdated", and it isn't counted in "And
  3 more". If it's requested, it isn't named in the "Outdated" line.
- That line is sent whole, or else all of its numbers wait for a later digest.
- An edition that's current again loses ", not the latest", even if it came late. A late one that
  every later issue of its series has repeated was never outdated, so it keeps those words.

### The digest
- Requests come first, and then the priorities in order. Within one, a match in the title beats a
  match in the text, and then the newer issue wins.
- A priority matches the start of a word, so "road" finds "Roads" and not "abroad".
- A story that's too long is passed over for shorter ones, even of lower priority.
- Up to a third of the room is set aside for the list. A requested story may use that too.
- No message is written without a request, `--more`, a new story that isn't outdated, or an edition
  that this run's mail has made current again.
- If a run stops after writing a digest and before saving the ledger, the next run replaces that
  digest, under the same number.
