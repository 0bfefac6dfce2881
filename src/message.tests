import ./samples { envelope, sample_story }

fn body(digest: Digest) -> Text { digest.message.cut_text("\r\n\r\n").1 else panic("no body") }

fn stories_of(sizes: [Int]) -> List<Story> {
  List.filled_by(sizes.size, at => sample_story(at + 1, "x".repeat(sizes[at])))
}

test "a message is its headers, its stories and the list of those that are held" {
  stories = [sample_story(1, "Café\n2 = 2"), sample_story(2, "x".repeat(900))]
  digest = compose(envelope(), stories, 600)
  expect digest.sent == [1] and digest.listed == [2]
  expect digest.message.replace("\r\n", "|")
    == "From: jo@town.example|To: sam@cabin.example|"
      + "Subject: Digest 1|Date: Thu, 07 Jan 2027 00:00:00 +0000|"
      + "Message-ID: <1.1799280000@town.example>|MIME-Version: 1.0|"
      + "Content-Type: text/plain; charset=utf-8|Content-Transfer-Encoding: quoted-printable||"
      + "# Times, Jan 5|Caf=C3=A9|2 =3D 2||"
      + "Held. Reply with the numbers you want:|2. Story 2 (Times, Jan 5, 953 B)|"
}

test "the budget can be used to the last byte" {
  stories = stories_of([300, 300])
  size = compose(envelope(), stories, 9000).message.size
  expect compose(envelope(), stories, size).sent == [1, 2]
  expect compose(envelope(), stories, size - 1).sent == [1]
}

test "a story that's too long doesn't keep out a shorter one" {
  digest = compose(envelope(), stories_of([5000, 100]), 1000)
  expect digest.sent == [2] and digest.listed == [1]
}

test "a list that's too long is cut short, and leaves room for stories" {
  digest = compose(envelope(), stories_of(List.filled(100, 200)), 1500)
  expect digest.sent == [1, 2, 3] and digest.listed == List.filled_by(14, at => at + 4)
  expect body(digest).ends_with("And 83 more. Reply MORE to see them.\r\n")
}

test "only a requested story may take the list's room" {
  var stories = stories_of(List.filled(50, 1000))
  expect compose(envelope(), stories, 1500).sent == []
  stories[0].status = :requested
  expect compose(envelope(), stories, 1500).sent == [1]
}

test "a budget with no room for a story or its title is refused" {
  expect compose(envelope(), stories_of([500]), each(1, 240, 280, 300)) fails BudgetTooSmall {}
}

test "a message that could only count the held stories isn't written" {
  stories = stories_of([500])
  smallest = compose(envelope(), stories, 400)
  expect smallest.sent == [] and smallest.listed == [1]
  expect compose(envelope(), stories, smallest.message.size) == smallest
  expect compose(envelope(), stories, smallest.message.size - 1) fails BudgetTooSmall {}
}

// Most of these grow when they're encoded.
table Fragment | text: Str {
  word         | "snow "
  line_end     | "\n"
  equals       | "="
  accent       | "é"
  emoji        | "🐺"
  long_line    | "The river has frozen over at the ferry landing, and the ice bridge will open soon. "
}

test "any stories fit any usable budget, and each is sent, listed or counted" (
  texts: List<List<Fragment>>,
  extra: u16,
) {
  stories = List.filled_by(texts.size + 1, at => {
    sample_story(at + 1, if at < texts.size { texts[at].map(f => f.text).join("") } else { "end" })
  })

  budget = 380 + Int(extra) % 2000
  digest = compose(envelope(), stories, budget)
  expect digest.message.size <= budget and digest.message.is_ascii()
  expect digest.message.split_text("\r\n").all(line => line.size <= 76 and not line.has('\n'))

  sent = stories.filter(story => digest.sent.has(story.number))
  listed = stories.filter(story => digest.listed.has(story.number))
  unlisted = stories.size - sent.size - listed.size
  var expected = sent.map(story => in_full(story)).join("")
  if sent.size < stories.size { expected += list_heading }
  expected += listed.map(story => list_entry(story)).join("")
  if unlisted > 0 { expected += list_ending(unlisted) }
  expect body(digest) == expected
}

test "the outdated line comes last, and has a range for two or more numbers in a row" {
  cases: List<(List<Number>, Text)> = [
    ([2], "2"),
    ([1, 2, 5], "1-2, 5"),
    ([1, 3, 4, 5, 9, 10], "1, 3-5, 9-10"),
  ]
  for (numbers, written) in cases {
    digest = compose(envelope(), stories_of([900]), 600, numbers)
    expect body(digest).ends_with(" B)\r\nOutdated: {written}.\r\n") and digest.named == numbers
  }
}

test "the outdated line only uses room that's left, and is whole or left out" (
  sizes: List<u8>,
  count: u8,
  extra: u16,
) {
  stories = stories_of(sizes.map(size => Int(size)) + [1])
  outdated = List<Number>.filled_by(Int(count) % 40 + 1, at => 1000 + 2 * at)
  line = outdated_line(outdated)
  expect line.replace("=\r\n", "") == "Outdated: {outdated.map(n => "{n}").join(", ")}.\r\n"
  expect line.split_text("\r\n").all(part => part.size <= 76)

  budget = 380 + Int(extra) % 2000
  plain = compose(envelope(), stories, budget)
  with_line = Digest { ..plain, message: plain.message + line, named: outdated }
  expect compose(envelope(), stories, budget, outdated)
    == if with_line.message.size <= budget { with_line } else { plain }
}
