// These tests run the real main on a simulated machine, with a fake in place of the Python.
import glue
import server/scenarios { CommandResult, check_all_or_nothing, check_concurrent }
import server/scenarios { read_file, read_file_bytes, run_command, write_file }
import ./newsletters { Issue }
import ./samples { sample_issue }

shared type FakeMail { issues: List<Issue>, is_broken: Bool = false }

FakeMail is Newsletters {
  fn read(self, _mailbox: grants.Readable, known_ids: [Text]) -> List<Issue>
      fails glue.LibraryError {
    if @is_broken { fail glue.LibraryError { message: "broken" } }
    @issues.filter(issue => not known_ids.has(issue.id))
  }
}

fn FakeMail.receive(edit self, issue: Issue) { @issues.push(issue) }
fn FakeMail.break_down(edit self) { @is_broken = true }

fn times(day: Int, stories: Str) -> Issue { sample_issue(day, "# Times|{stories}|---|box 12.") }

const hockey = "## Hockey|{"they scored. ".repeat(50)}"

with Newsletters = FakeMail {
  issues: [
    times(1, "## Elk|they left.|## Roads|snow 12 cm."),
    times(2, "## Dogs|they ran.|## Roads|snow 12 cm."),
    times(10, "## Ferry|it froze.|{hockey}|## Roads|snow 15 cm."),
  ],
}

const settings = `{"from": "jo@town.example", "to": "sam@cabin.example", "budget": 600,`
  + `"since": "2027-01-10", "priorities": ["road"]}`

const digest = "digest sam --mail mail"

fn with_tool(scene: fn()) {
  scenarios.run(main, autostart: false, files: [("sam/reader.json", settings), ("mail", "")], scene)
}

fn body_of(number: Int) -> Text? {
  message = try read_file("sam/outbox/{number}.eml")
  message.cut_text("\r\n\r\n").1?.replace("\r\n", "|")
}

fn refusal(message: Str) -> CommandResult {
  CommandResult { exit_code: 1, stderr: "thinlink: {message}\n" }
}

test "a digest has the stories that fit, by priority, and lists the others" with scenarios {
  with_tool(() => {
    expect run_command(digest) == CommandResult {
      stdout: "Read 1 new issue and 2 past ones: 3 stories, and 0 repeats dropped.\n"
        + "Wrote outbox/1.eml: 402 of 600 bytes, 2 sent, 1 listed, 1 held in all.\n",
    }

    expect body_of(1)
      == "# Times, Jan 10|Roads|snow 15 cm.||# Times, Jan 10|Ferry|it froze.||"
        + "Held. Reply with the numbers you want:|2. Hockey (Times, Jan 10, 702 B)|"
  })
}

test "a later digest only has what's new" with scenarios {
  with_tool(() => {
    _ = run_command(digest)
    expect run_command(digest).stdout.ends_with("There's nothing to send.\n")
    expect body_of(2) is none

    Newsletters.receive(times(17, "{hockey}|## Ferry|it froze.|## Roads|snow 12 cm."))
    expect run_command(digest).stdout.contains("1 story, and 2 repeats dropped")
    expect body_of(2) == "# Times, Jan 17|Roads|snow 12 cm.||"
  })
}

test "a budget that's too small changes nothing" with scenarios {
  with_tool(() => {
    expect run_command("{digest} --budget 250")
      == refusal("250 bytes is too few for the headers and the list of held stories")
    expect body_of(1) is none and read_file_bytes("sam/ledger") is none
    expect run_command("{digest} --budget 0").exit_code == 2
  })
}

test "an issue with no text is reported, and doesn't stop the others" with scenarios {
  Newsletters.receive(Issue { ..times(11, ""), parts: [] })
  with_tool(() => {
    expect run_command(digest).stderr == "thinlink: no text could be read in \"Times: News\"\n"
    expect body_of(1) is not none
  })
}

test "wrong settings are refused" with scenarios {
  (right, wrong, named) = each(
    ("sam@cabin.example", `sam@cabin.example\r\nBcc: x@y.example`, `"to"`),
    ("600", "-1", `"budget"`),
    ("priorities", "prioritees", "line 1: prioritees"),
    (`"road"`, `""`, `"priorities[0]"`),
    (`["road"]`, `["road"], "editions": ["forecast", "--"]`, `"editions[1]"`),
    (`["road"]`, `["road"], "omit": ["photo by", "--"]`, `"omit[1]"`),
  )

  with_tool(() => {
    write_file("sam/reader.json", settings.replace(right, wrong))
    result = run_command(digest)
    expect result.exit_code == 1 and result.stderr.contains("reader.json: {named}")
  })
}

test "a damaged ledger isn't replaced" with scenarios {
  with_tool(() => {
    write_file("sam/ledger", "junk")
    expect run_command(digest) == refusal("the ledger is damaged, or a newer version wrote it")
    expect read_file("sam/ledger") == "junk"
  })
}

test "a held story is sent whole when it's requested, and only once" with scenarios {
  with_tool(() => {
    _ = run_command(digest)
    expect run_command("held sam").stdout == "2. Hockey (Times, Jan 10, 702 B) listed\n"

    expect run_command("{digest} -r 2 --budget 1000").exit_code == 0
    expect body_of(2)?.replace("=|", "")
      == "# Times, Jan 10|Hockey|{"they scored. ".repeat(50).trim()}||"
    expect run_command("held sam") == CommandResult {}
    expect run_command("{digest} -r 2") == refusal("story 2 isn't held")
  })
}

test "a request that doesn't fit is kept for the next digest" with scenarios {
  with_tool(() => {
    _ = run_command(digest)
    expect run_command("{digest} -r 2").stderr
      == "thinlink: story 2 (702 bytes) didn't fit, and is still requested\n"

    Newsletters.receive(times(17, "## Roads|snow 20 cm."))
    _ = run_command("{digest} --budget 1100")
    expect body_of(3) is some(body) and body.starts_with("# Times, Jan 10|Hockey|")
  })
}

test "--more goes on with the stories that there was no room to list" with scenarios {
  with_tool(() => {
    _ = run_command("{digest} --budget 370")
    expect body_of(1)
      == "Held. Reply with the numbers you want:|3. Roads (Times, Jan 10, 39 B)|"
        + "And 2 more. Reply MORE to see them.|"
    expect run_command(digest).stdout.ends_with("There's nothing to send.\n")

    _ = run_command("{digest} --more")
    expect body_of(2) is some(next) and next.starts_with("# Times, Jan 10|Ferry|")
    expect run_command("{digest} --more").stdout.ends_with("There's nothing to send.\n")
  })
}

test "a mistyped folder is refused" with scenarios {
  with_tool(() => expect run_command(each("held pam", "digest pam --mail mail")).exit_code == 1)
}

// Returns the stories that the reader has or can ask for, by a word that only each of them has.
fn accounted_for() -> List<Str> {
  held = run_command("held sam").stdout
  sent = (body_of(1) else "") + (body_of(2) else "")
  var found = List<Str>()
  for (title, word) in [("Ferry", "froze"), ("Hockey", "scored"), ("Roads", "15 cm")] {
    if held.contains(title) or sent.contains(word) { found.push(title) }
  }

  found
}

test "whatever fails, the ledger is the old one or the new one" with scenarios {
  // A digest that's written again has a later date, so the next test looks at the outbox.
  with_tool(() => {
    check_all_or_nothing(digest, reads: ["held sam"], ignored_files: ["sam/outbox/1.eml"])
  })
}

test "no story is lost to a crash, a power cut or a failing disk" with scenarios {
  with_tool(() => {
    simulate(() => { _ = run_command(digest) })
    expect run_command(digest).exit_code == 0
    expect accounted_for() == ["Ferry", "Hockey", "Roads"] and body_of(2) is none
  })
}

test "two commands at once act as if one ran after the other" with scenarios {
  other = each(digest, "{digest} --budget 2000", "held sam")
  with_tool(() => check_concurrent(digest, other, reads: ["held sam"]))
}

test "a mailbox that can't be read changes nothing" with scenarios {
  Newsletters.break_down()
  with_tool(() => {
    expect run_command(digest) == refusal("can't read mail: broken")
    expect body_of(1) is none and read_file_bytes("sam/ledger") is none
  })
}

test "a dry run prints the message and saves nothing" with scenarios {
  with_tool(() => {
    printed = run_command("{digest} --dry-run").stdout
    expect body_of(1) is none and read_file_bytes("sam/ledger") is none

    _ = run_command(digest)
    expect printed.cut_text("\r\n\r\n").1?.replace("\r\n", "|") == body_of(1)
  })
}

type Day = Int where 10 <= it <= 13
type Paper = post | star
type Arrivals = List<(Paper, Day)> where 1 <= it.size <= 3

// Each story is too long for the budget, so it's listed and held before it's sent.
test "a story says that it's not the latest just when an earlier run read a newer issue" (
  runs: [Arrivals; 3],
) with scenarios {
  with_tool(() => {
    var arrived = List<(Paper, Day)>(), bylines = Map<Text, Text>()
    for number, arrivals in runs {
      first = bylines.size
      for (paper, day) in arrivals {
        title = "On {"x".repeat(bylines.size + 1)}"
        Newsletters.receive(sample_issue(day, "## {title}|{"so on. ".repeat(300)}", paper.name))
        is_late = arrived.any(((other, newer)) => other == paper and newer > day)
        bylines[title] = "{paper.name}, Jan {day}{if is_late { ", not the latest" } else { "" }}"
      }

      _ = run_command("{digest} --budget 2000")
      for list in [body_of(number + 1)?.replace("=|", "") else "", run_command("held sam").stdout] {
        for entry in bylines.entry_list()[first..] {
          expect list.contains("{entry.key} ({entry.value}, 2")
        }
      }

      arrived.extend(arrivals)
    }

    requests = run_command("held sam").stdout.lines().map(line => "-r {line.cut('.').0}")
    _ = run_command("{digest} --budget 99999 {requests.join(" ")}")
    for title, byline in bylines { expect body_of(4)?.contains("# {byline}|{title}|") == true }
  })
}

fn set_editions(entries: Str) {
  write_file("sam/reader.json", settings.replace("600,", "600, \"editions\": [{entries}],"))
}

fn held_lines() -> List<Text> {
  run_command("held sam").stdout.lines().map(line => copy line)
}

fn writes_nothing(command: Str) -> Bool {
  run_command(command).stdout.ends_with("There's nothing to send.\n")
}

test "an outdated edition is held, and only sent if it's requested" with scenarios {
  Newsletters.receive(times(11, "## Roads|snow 20 cm."))
  with_tool(() => {
    set_editions(`"roads"`)
    printed = run_command("{digest} --budget 9000").stdout
    expect printed.contains("4 stories") and printed.ends_with("3 sent, 0 listed, 1 held in all.\n")
    expect body_of(1)?.contains("15 cm") == false
    expect held_lines() == ["3. Roads (Times, Jan 10, not the latest, 55 B) outdated"]
    expect writes_nothing("{digest} --more")

    _ = run_command("{digest} -r 3")
    expect body_of(2) == "# Times, Jan 10, not the latest|Roads|snow 15 cm.||"
  })
}

test "a request stands when its edition becomes outdated" with scenarios {
  with_tool(() => {
    set_editions(`"hockey"`)
    _ = run_command(digest)
    _ = run_command("{digest} -r 2")
    Newsletters.receive(times(11, "## Hockey|they lost."))
    _ = run_command(digest)
    expect held_lines() == ["2. Hockey (Times, Jan 10, not the latest, 718 B) requested"]

    _ = run_command("{digest} --more --budget 1000")
    expect body_of(4)?.starts_with("# Times, Jan 10, not the latest|Hockey|they scored.") == true
  })
}

test "an edition that's outdated when it arrives is no reason for a message" with scenarios {
  Newsletters.receive(times(12, "## Roads|snow 20 cm."))
  with_tool(() => {
    set_editions(`"roads"`)
    expect run_command("{digest} --budget 370").exit_code == 0
    expect held_lines().any(line => line.ends_with(" unlisted"))

    Newsletters.receive(times(11, "## Roads|snow 18 cm."))
    expect run_command(digest).stdout
      == "Read 1 new issue and 0 past ones: 1 story, and 0 repeats dropped.\n"
        + "There's nothing to send.\n"
    expect held_lines().last() == "5. Roads (Times, Jan 11, not the latest, 55 B) outdated"
  })
}

test "changing the entries applies to the held stories, and is no reason for a message"
    with scenarios {
  with_tool(() => {
    _ = run_command(digest)
    Newsletters.receive(times(11, "## Hockey|they lost.|## Owls|one."))
    _ = run_command(digest)

    set_editions(`"hockey", "owls"`)
    expect held_lines() == ["2. Hockey (Times, Jan 10, not the latest, 718 B) outdated"]
    Newsletters.receive(times(12, "## Owls|two."))
    Newsletters.receive(times(13, "## Owls|three."))
    _ = run_command(digest)

    set_editions("")
    expect writes_nothing(digest)
    expect held_lines()
      == ["2. Hockey (Times, Jan 10, 702 B) listed", "6. Owls (Times, Jan 12, 31 B) unlisted"]
  })
}

test "an outdated edition that a newest issue repeats is news again" with scenarios {
  Newsletters.receive(times(12, "## Ferry|it froze.|## Hockey news|none."))
  with_tool(() => {
    set_editions(`"hockey"`)
    _ = run_command(digest)
    Newsletters.receive(times(11, "## Ferry|it froze.|## Hockey club|it met."))
    expect writes_nothing(digest)

    Newsletters.receive(times(13, "## Hockey club|it met.|## Ferry|it froze."))
    expect run_command(digest).stdout.contains("0 stories, and 2 repeats")
    expect body_of(2) == "# Times, Jan 11|Hockey club|it met.||"
    expect writes_nothing(digest)
  })
}

test "a listed edition that's current again is offered again, once" with scenarios {
  with_tool(() => {
    set_editions(`"hockey"`)
    _ = run_command(digest)
    Newsletters.receive(times(11, "## Ferry|it froze.|## Hockey news|none."))
    _ = run_command(digest)

    Newsletters.receive(times(12, "## Ferry|it froze.|{hockey}"))
    _ = run_command(digest)
    expect body_of(3) == "Held. Reply with the numbers you want:|2. Hockey (Times, Jan 10, 702 B)|"

    Newsletters.receive(times(13, "## Ferry|it froze.|{hockey}"))
    expect writes_nothing(digest)
    expect held_lines() == ["2. Hockey (Times, Jan 10, 702 B) listed"]
  })
}

test "an outdated edition is named once, by the first digest that has room" with scenarios {
  with_tool(() => {
    set_editions(`"roads", "hockey"`)
    _ = run_command(digest)
    for day in 11..=13 { Newsletters.receive(times(day, "## Roads|snow {day} cm.")) }
    _ = run_command("{digest} --budget 300")
    expect body_of(2) == "# Times, Jan 13|Roads|snow 13 cm.||"

    Newsletters.receive(times(14, "## Hockey|they lost."))
    expect run_command("{digest} --dry-run").stdout.ends_with("Outdated: 2, 4-5.\r\n")
    _ = run_command("{digest} -r 2")
    expect body_of(3)?.ends_with("not the latest, 718 B)|Outdated: 4-5.|") == true

    Newsletters.receive(times(15, "## Owls|they left."))
    expect run_command(digest).exit_code == 0 and body_of(4)?.contains("Outdated") == false
  })
}

test "a priority isn't found in an omitted line, unless that's in the title" with scenarios {
  stories = "## Owls|they left.|## Cats|they sat.|see: moose.|---|see: moose.|it ran."
  Newsletters.receive(times(11, stories))
  with_tool(() => {
    write_file("sam/reader.json", settings.replace(`["road"]`, `["moose"], "omit": ["see"]`))
    _ = run_command("{digest} --budget 2000")
    first = ["it ran.", "Owls|they left.", "Cats|they sat."].map(text => "# Times, Jan 11|{text}||")
    expect body_of(1)?.starts_with(first.join("")) == true
  })
}
