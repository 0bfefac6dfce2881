# Reviews

Bugs 1, 3, 6, 7 and 8 have since been fixed, and `omit` now takes captions and spares rows and
wrapped lines. The owner has left the other findings as they are. README.md gives the limits.

## 2027-01-08, of 4ae0aea

I ran the built program on `omit` beside footers, reports, editions and repeats, and on HTML tables,
captions, accents, forwarded mail and a digest fed back in. I also tried a mailbox and a ledger that
were cut short or linked, four commands at once, and 12 MB of mail (8 s). In 4,000 random histories
of stories that move, change back and change their credits, the newest word always arrived if there
was one sender. With two, see the first question below. Nothing panicked.

### Bugs, worst first

Each case has one sender and one subject, `since` 2026-12-01 and a large budget. The issues are
dated Dec 1, Dec 2 and so on, and are plain text unless they have tags. " / " is a blank line. "Two
past issues" are `# Times / ## On ice / About ice. / Unsubscribe here.` and the same with "elk", from
November.

**1. A road that has just closed is cut off as the footer.**

    Dec 1, 2: # Times / ## Roads / Dempster: / Closed. / Klondike: / Open. / Unsubscribe here.
    Dec 3:    # Times / ## Roads / Dempster: / Icy. / Klondike: / Closed. / Unsubscribe here.

- Right: Dec 3's story says that the Klondike is closed, since a story arrives whole (SPEC.md, rule
  2). README.md lets "unchanging lines" go with the footer, but the Klondike's line has changed.
- Seen: it ends at "Icy." Nothing is held or reported, and the last that the reader hears of the
  Klondike is "Open."

**2. A story arrives as just its headline and photo credit.** After two past issues, with
`"omit": ["photo by", "read more"]`:

    Dec 1: # Times / ## Dempster / Photo by Ann. / Closed until further notice. / Unsubscribe here.
    Dec 2: # Times / ## Klondike / Photo by Bob. / Closed until further notice. / Unsubscribe here.
    Dec 3: # Times / ## Campbell / Photo by Cy. / Closed until further notice. / Unsubscribe here.

- Right: "Campbell" and "Closed until further notice.", by rule 2. Both arrive if there are no
  credits, and the ticket says that a matching line counts as boilerplate.
- Seen: "Campbell" and "Photo by Cy.", and no more. It's the same with no entries.
- If all three say "Dempster", Dec 3 should be a repeat. But the same stub is sent, and with
  `"editions": ["dempster"]` it outdates the only copy that says "Closed".

**3. A table whose cells hold `<p>` or `<div>` loses its columns, and a changed one is dropped.**

    Dec 1: <h2>Forecast</h2><table>
           <tr><td><p>Town</p></td><td><p>Rain</p></td><td><p>Snow</p></td></tr>
           <tr><td><p>Mayo</p></td><td><p>30</p></td><td><p></p></td></tr></table>
    Dec 2: the same, with Rain empty and the 30 under Snow

- Right: two whole forecasts, with "Mayo | 30 |" and "Mayo | | 30", as there are with no `<p>`.
  SPEC.md says that a block whose numbers have changed is never discarded.
- Seen: Dec 1 is two stories, "Forecast, Town, Rain" and "Snow, Mayo, 30", so its rain reads as snow.
  Dec 2 is dropped as two repeats.
- Bare cells also lose their columns if the row has only one that's filled, or has a `colspan`. So
  `<td>Mayo<td>0<td colspan=2>30` is dropped as a repeat of `<td>Mayo<td colspan=2>0<td>30`.

**4. An entry takes a line that doesn't start with its whole words, if accents are combining marks.**
With `"omit": ["photo de", "crédit photo"]`, and each "é" of the mail written as "e" and U+0301:

    ## Avis
    La GRC cherche un homme.
    Photo dévoilée hier: il est armé.
    Photo de Ann Lee.
    Crédit photo: Ann.

- Right: the last two lines go, and "Photo dévoilée" stays (rule 12), as happens with U+00E9.
- Seen: "Photo dévoilée hier: il est armé." is left out, and "Crédit photo: Ann." stays.

**5. A running story is sent twice, word for word, if its credit changes after three issues.** After
two past issues, with the entries of bug 2:

    Dec 1-3: # Times / ## Ferry / It stops for the winter. / Photo by Ann. / Unsubscribe here.
    Dec 4:   # Times / ## Ferry / It stops for the winter. / Photo by Bob. / Unsubscribe here.

- Right: one copy. Its words were in the sender's last issue, so NOTES.md makes it a repeat. It is
  one if the credit changes on Dec 3.
- Seen: "Ferry" and "It stops for the winter." under both Dec 1 and Dec 4.

### For the owner to decide

I saw each of these. The notes allow them, or they may be deliberate, but they could hurt a reader.

- **Should another sender's second closure be sent?** The Times says "closed" and then "open". The
  radio then runs the Times's "closed" story for the first time. It's a repeat, so the reader's last
  word is "open". With `omit`, that's so even if the radio's copy has its own credit.
- **Should a caption be taken for a headline?** "Photo by Ann Lee" or "Read more" with no full stop,
  between two paragraphs or in a `<figcaption>`, is a heading, so `omit` leaves it. If the real
  headlines aren't marked either, it also cuts the story: "The ice bridge is open." was sent, and
  "But only to walkers." was listed as "Photo by Ann Lee".
- **Should a dateline turn `omit` off?** If each story has a paragraph such as "Posted Dec 3.",
  they're all reports from the second issue on, and keep every named line.
- **Should `omit` take news that shares a line with a credit?** A photo's cell beside a cell of text
  becomes "Photo by Ann | The ferry is closed until May.", and all of it goes. So does a wrapped
  line that starts "read more in winter", even in `format=flowed` mail, which marks the wrap.
- **Should plain text be used when the HTML is a picture?** If that has so much as "Unsubscribe" in
  it, the plain part's "The Dempster is closed." is lost with no warning.
- **Should a mailbox that's still being written be read?** "The road is open to km 120 and closed
  past it." was sent as "The road is open to km 1". The next digest had all of it.
- **Should `--mail` follow a link into another folder?** It's refused with exit code 2, and advice
  about package.stet. Nothing is lost.

## 2027-01-08, of 8318a58

The code is as it was above, so I looked elsewhere: signed letters, headlines with no text,
subheadings, line breaks and styles in HTML, odd dates and charsets, late mail under a small budget,
a list's digest, piped mail and a missing ledger. In 840 runs with random budgets, requests and
`--more`, each message fitted, and each story arrived once and whole. 20,000 issues took 4 s, and
400 MB of attachments 10 s. Nothing panicked.

### Bugs, worst first

The cases are written as above, and the numbers go on from there.

**6. A signed letter is dropped, though its subject names another road.** The subjects are in
brackets, and each letter ends with ` / Jo Smith / Yukon Highways, Dawson.`

    Nov 27 [Ice]:     About ice.
    Nov 28 [Elk]:     About elk.
    Dec 1 [Dempster]: Closed until further notice.
    Dec 2 [Klondike]: Closed until further notice.

- Right: both closures. NOTES.md makes an issue with no headline news under another subject, and
  both arrive if "Jo Smith" has a full stop.
- Seen: only the Dempster's, headed by its subject. The Klondike's is a repeat, and isn't held.

**7. A story is outdated with the edition beside it, if the upper one is just a headline.** With
`"editions": ["forecast"]`:

    Dec 1: <article><h2>Forecast</h2><img src=map.png></article>
           <article><h2>Boil your water</h2><p>The well is bad.</p></article>
    Dec 2: the same, with "Bake sale" and "It is on Friday."

- Right: the warning is sent. It's an article of its own, and its headline matches no entry.
- Seen: the bake sale, and "Outdated: 1." The warning is held as "Forecast / Boil your water", but
  the reader sees no word of it.
- It's the same the other way up, even across a rule. After two past issues, Dec 2's forecast
  outdates all of `# Times / ## Boil your water / --- / ## Forecast / Low -20. / Unsubscribe here.`

**8. A `<br>` in a table's cells puts a closed road under "Open".** Unlike bug 3, this needs no
`<p>`, `colspan` or empty cell.

    <h2>Roads</h2><table><tr><th>Open<th>Closed
    <tr><td>Klondike<br>Alaska<td>Dempster<br>Campbell</table>

- Right: the Campbell reads as closed, as it does in a browser.
- Seen: the four lines "Open | Closed", "Klondike", "Alaska | Dempster" and "Campbell".
- A row below a `rowspan` also moves one column to the left.

**9. A report loses its end from a row whose class has "footer" in it.** N is 20 on Nov 27, 22 on
Nov 28 and 8 on Dec 1:

    <h1>Times</h1><h2>Ice</h2><table><tr><td>Yukon<td>N in
    <tr class="table-footer"><td>Safe from<td>10 in</table><p>Unsubscribe here.

- Right: both rows, by rule 5, as with no class. No rule or headline comes between them.
- Seen: "Ice" and "Yukon | 8 in". "Safe from | 10 in" is neither sent nor held.
- A `<div class="card-footer">` cuts a story in two as well.

**10. Two numbers that a browser shows apart become one, and a change in them is dropped.**

    Dec 1: <h2>Snow</h2><div style="display:flex;gap:1em"><span>Km 12</span><span>5 cm</span></div>
    Dec 2: the same, with "Km 1" and "25 cm"

- Right: two reports, each with its two numbers apart.
- Seen: "Km 125 cm" on Dec 1, and Dec 2 is a repeat.
- Spans with `display:inline-block` and a width are joined too, and `Jan 1<img src=a>5 cm` becomes
  "Jan 15 cm".

**11. The morning's edition outdates the afternoon's, if the date has "PM".** With
`"editions": ["road report"]`:

    Date: Thu, 3 Dec 2026 9:00 AM -0700    ## Road report / Open.
    Date: Thu, 3 Dec 2026 3:00 PM -0700    ## Road report / Closed.

- Right: "Closed." is sent, by rule 11. Such a date isn't standard, but if it counts as invalid then
  both issues are today's, and tie.
- Seen: just "Open." and "Outdated: 1."

**12. A late issue takes the room of a newer one.** With `"priorities": ["elk", "road"]`, where
"(x 30)" repeats the sentence before it:

    Run 1, --budget 370, Dec 8: ## Elk / Elk seen. (x 30) /
        ## Road report for the Dempster / The Dempster is closed. Stay home. (x 20)
    Run 2, --budget 750, Dec 2:
        ## Road report for the Dempster / The Dempster is open. Come along. (x 20)

- Right: run 2 sends "closed". Run 1 only counted it, so it competes again, and NOTES.md says that
  the newer issue wins. It does win if both reports are read in one run.
- Seen: "open" is sent, with "not the latest", and "closed" is listed to wait for a request.

**13. A week of mail, 392 KB in all, takes over three minutes.** Each issue from Dec 1 to Dec 7 has
`<h1>Times</h1>` and ten stories such as `<h2>Notice a</h2><p>About a.</p>`, which are k to t on odd
days and a to j on even ones. It ends with `<h2>Tides</h2><p>New chart.</p>` ("Old" on Dec 1) and an
unchanging table of 365 rows, each with eight numbers such as `<td><p>42</p></td>`.

- Right: a few seconds. The first four issues take 1.5 s if they all have the same ten notices.
- Seen: 203 s. The first four take 80 s and 4 GB. Twice the numbers take four times as long.

### For the owner to decide

I saw each of these too. The notes allow them, or the input is at fault, but they could hurt.

- **Should two towns' subheadings be compared without the towns?** "## Mayo" and "## Dawson" each
  have "### Today" and "### Tomorrow". When both of tomorrow's lows changed to -45, Dawson's was
  dropped as a repeat. Next day its new -10 came with no town, straight below Mayo's "Today".
- **Should a rule end a report?** If a plain-text table has "------" above and below it, only its
  rows arrive. The headline "Ice", "Thickness in inches." and "Stay off under ten." never did.
- **Should a masthead hide a new subject?** With the same "# Yukon Alerts / See our site for
  details." in each issue, "Dempster closed" and "Klondike closed" gave "There's nothing to send."
- **Should a letter lose its subject when its footer counts as a story?** With "Sent Dec 1." and so
  on added to bug 6's signature, "Closed until further notice." and "Open again." named no road.
- **Should a list's digest keep its posts' subjects?** In `multipart/digest`, "Dempster" and
  "Klondike" are left out, and the one story is "Closed until Friday. / Open again."
- **Should an issue with an invalid date outdate others?** An "Open." that was dated
  `2026-11-02T08:00:00-07:00` was sent as today's, and Dec 5's "Closed." was outdated.
- **Should a "From:" line be enough to start a message?** In an mbox that doesn't escape "From ", a
  paragraph of "From Monday the bus is cancelled.", "From: Dawson" and "To: Mayo" is lost with no
  warning. The rest of the issue comes from "Dawson", dated today.
- **Should `charset=latin1` be read as `iso-8859-1` is?** With Windows' dash, byte 0x96, for a minus
  sign, "Tonight -30." arrives as "Tonight 30." So it does with `ISO8859-1` and `iso-8859-15`.
- **Should a missing ledger be refused if the outbox has digests?** The next run replaces
  `outbox/1.eml` with no warning, even if it hasn't been mailed yet.
