# Reviews

## 2027-01-08, of 4ae0aea

I ran the built program on `omit` beside footers, reports, editions and repeats, and on HTML tables,
captions, accents, forwarded mail and a digest fed back in. I also tried a mailbox and a ledger that
were cut short or linked, four commands at once, and 12 MB of mail (8 s). In 4,000 random histories
of stories that move, change back and change their credits, the newest word always arrived if there
was one sender. With two, see the first question below. Nothing panicked.

### Bugs, worst first

Each case has one sender and one subject, `since` 2026-12-01 and a large budget. The issues are
dated Dec 1, Dec 2 and so on, and are plain text unless they have tags. " / " is a blank line. "Two
past issues" are `# Times / ## On ice / About ice. / Unsubscribe here.` and the same with "elk", from
November.

**1. A road that has just closed is cut off as the footer.**

    Dec 1, 2: # Times / ## Roads / Dempster: / Closed. / Klondike: / Open. / Unsubscribe here.
    Dec 3:    # Times / ## Roads / Dempster: / Icy. / Klondike: / Closed. / Unsubscribe here.

- Right: Dec 3's story says that the Klondike is closed, since a story arrives whole (SPEC.md, rule
  2). README.md lets "unchanging lines" go with the footer, but the Klondike's line has changed.
- Seen: it ends at "Icy." Nothing is held or reported, and the last that the reader hears of the
  Klondike is "Open."

**2. A story arrives as just its headline and photo credit.** After two past issues, with
`"omit": ["photo by", "read more"]`:

    Dec 1: # Times / ## Dempster / Photo by Ann. / Closed until further notice. / Unsubscribe here.
    Dec 2: # Times / ## Klondike / Photo by Bob. / Closed until further notice. / Unsubscribe here.
    Dec 3: # Times / ## Campbell / Photo by Cy. / Closed until further notice. / Unsubscribe here.

- Right: "Campbell" and "Closed until further notice.", by rule 2. Both arrive if there are no
  credits, and the ticket says that a matching line counts as boilerplate.
- Seen: "Campbell" and "Photo by Cy.", and no more. It's the same with no entries.
- If all three say "Dempster", Dec 3 should be a repeat. But the same stub is sent, and with
  `"editions": ["dempster"]` it outdates the only copy that says "Closed".

**3. A table whose cells hold `<p>` or `<div>` loses its columns, and a changed one is dropped.**

    Dec 1: <h2>Forecast</h2><table>
           <tr><td><p>Town</p></td><td><p>Rain</p></td><td><p>Snow</p></td></tr>
           <tr><td><p>Mayo</p></td><td><p>30</p></td><td><p></p></td></tr></table>
    Dec 2: the same, with Rain empty and the 30 under Snow

- Right: two whole forecasts, with "Mayo | 30 |" and "Mayo | | 30", as there are with no `<p>`.
  SPEC.md says that a block whose numbers have changed is never discarded.
- Seen: Dec 1 is two stories, "Forecast, Town, Rain" and "Snow, Mayo, 30", so its rain reads as snow.
  Dec 2 is dropped as two repeats.
- Bare cells also lose their columns if the row has only one that's filled, or has a `colspan`. So
  `<td>Mayo<td>0<td colspan=2>30` is dropped as a repeat of `<td>Mayo<td colspan=2>0<td>30`.

**4. An entry takes a line that doesn't start with its whole words, if accents are combining marks.**
With `"omit": ["photo de", "crédit photo"]`, and each "é" of the mail written as "e" and U+0301:

    ## Avis
    La GRC cherche un homme.
    Photo dévoilée hier: il est armé.
    Photo de Ann Lee.
    Crédit photo: Ann.

- Right: the last two lines go, and "Photo dévoilée" stays (rule 12), as happens with U+00E9.
- Seen: "Photo dévoilée hier: il est armé." is left out, and "Crédit photo: Ann." stays.

**5. A running story is sent twice, word for word, if its credit changes after three issues.** After
two past issues, with the entries of bug 2:

    Dec 1-3: # Times / ## Ferry / It stops for the winter. / Photo by Ann. / Unsubscribe here.
    Dec 4:   # Times / ## Ferry / It stops for the winter. / Photo by Bob. / Unsubscribe here.

- Right: one copy. Its words were in the sender's last issue, so NOTES.md makes it a repeat. It is
  one if the credit changes on Dec 3.
- Seen: "Ferry" and "It stops for the winter." under both Dec 1 and Dec 4.

### For the owner to decide

I saw each of these. The notes allow them, or they may be deliberate, but they could hurt a reader.

- **Should another sender's second closure be sent?** The Times says "closed" and then "open". The
  radio then runs the Times's "closed" story for the first time. It's a repeat, so the reader's last
  word is "open". With `omit`, that's so even if the radio's copy has its own credit.
- **Should a caption be taken for a headline?** "Photo by Ann Lee" or "Read more" with no full stop,
  between two paragraphs or in a `<figcaption>`, is a heading, so `omit` leaves it. If the real
  headlines aren't marked either, it also cuts the story: "The ice bridge is open." was sent, and
  "But only to walkers." was listed as "Photo by Ann Lee".
- **Should a dateline turn `omit` off?** If each story has a paragraph such as "Posted Dec 3.",
  they're all reports from the second issue on, and keep every named line.
- **Should `omit` take news that shares a line with a credit?** A photo's cell beside a cell of text
  becomes "Photo by Ann | The ferry is closed until May.", and all of it goes. So does a wrapped
  line that starts "read more in winter", even in `format=flowed` mail, which marks the wrap.
- **Should plain text be used when the HTML is a picture?** If that has so much as "Unsubscribe" in
  it, the plain part's "The Dempster is closed." is lost with no warning.
- **Should a mailbox that's still being written be read?** "The road is open to km 120 and closed
  past it." was sent as "The road is open to km 1". The next digest had all of it.
- **Should `--mail` follow a link into another folder?** It's refused with exit code 2, and advice
  about package.stet. Nothing is lost.
