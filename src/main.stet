// thinlink digest FOLDER --mail MAILBOX
// thinlink held FOLDER
import cli
import error
import grants
import io
import ./folder
import ./ledger { Intake, Ledger }
import ./message { Budget, Digest }
import ./newsletters { Newsletters }
import ./priorities
import ./story { Number }

// Only a delivery can count a story as sent.
claim never uses Ledger.record except [folder.deliver]

// Condenses newsletters into one small plain-text email.
type Command =
  | digest(folder: cli.File, DigestOptions)  // write the next digest to FOLDER/outbox
  | held(folder: cli.File)                   // list every story that's held

data DigestOptions {
  mail: cli.File,          // the mbox file or Maildir folder that has the newsletters
  budget: Budget?,         // use this budget in place of the one in reader.json
  requests: List<Number>,  // send this held story first
  more: Bool,              // go on with the stories that are waiting, even if there's no new one
  dry_run: Bool,           // print the message, and save nothing
}

Command is cli.Cli

DigestOptions is cli.Cli {
  mail as "--mail MAILBOX", budget as "--budget BYTES", requests as "-r --request NUMBER"
}

fn report_intake(intake: Intake) {
  for issue in intake.without_text { Log.line("thinlink: no text could be read in {issue}") }
  Console.print(
    "Read {intake.issues.with_noun("new issue", "new issues")} "
      + "and {intake.past_issues.with_noun("past one", "past ones")}: "
      + "{intake.stories.with_noun("story", "stories")}, "
      + "and {intake.repeats.with_noun("repeat", "repeats")} dropped."
  )
}

fn report_digest(name: Str, digest: Digest, budget: Budget, ledger: Ledger) {
  Console.print(
    "Wrote {name}: {digest.message.size} of {budget} bytes, {digest.sent.size} sent, "
      + "{digest.listed.size} listed, {ledger.held.size} held in all."
  )

  for _, story in ledger.held {
    if story.status is :requested {
      size = message.in_full(story).size
      Log.line("thinlink: story {story.number} ({size} bytes) didn't fit, and is still requested")
    }
  }
}

fn write_digest(place: Path, options: DigestOptions) {
  // A dry run changes nothing.
  claim if options.dry_run { io.save never called }

  // What's delivered fits the reader's budget, and has all of each story that it counts as sent.
  claim before folder.deliver(_, _, delivered) {
    any folder.read_settings(_) returned chosen {
      delivered.message.size <= (options.budget else chosen.budget)
    }
  }

  claim before folder.deliver(_, unsaved, delivered) {
    every number in delivered.sent {
      unsaved.held.get(number) is some(story)
        and if message.in_full(story) returns text { delivered.message.contains(text) }
    }
  }

  // All of the mail is taken in, and each story that isn't waiting for a request gets its chance.
  claim before Ledger.take_in(_, taken, since, _, omit) {
    (any Newsletters.read(_, _) returned mail { mail == taken })
      and any folder.read_settings(_) returned chosen {
        chosen.since == since and chosen.omit == omit
      }
  }

  claim before folder.deliver(_, unsaved, delivered) {
    any message.compose(_, offered, _, _) returned composed {
      composed == delivered and every _, story in unsaved.held {
        offered.has(story) == (story.status is not :listed and not story.is_withheld())
      }
    }
  }

  // The reader never pays for an outdated edition, or for its line in the list, unless they ask.
  claim before folder.deliver(_, unsaved, delivered) {
    every number, story in unsaved.held {
      if story.currency is :outdated and story.status is not :requested {
        not delivered.sent.has(number) and not delivered.listed.has(number)
      }
    }
  }

  claim before Ledger.judge_editions(_, entries) {
    any folder.read_settings(_) returned chosen { chosen.editions == entries }
  }

  _lock = io.lock("{place}/")
  settings = folder.read_settings(place)
  var ledger = folder.read_ledger(place)
  for number in options.requests {
    ledger.request(number) catch _ { fail error.other("story {number} isn't held") }
  }

  issues = Newsletters.read(grants.readable(options.mail.path()), ledger.known_ids()) catch e {
    fail error.other("can't read {options.mail}: {e}")
  }

  // The editions are judged before the mail too, so that a change of entries isn't taken for news.
  now = Clock.now()
  ledger.judge_editions(settings.editions)
  were_current = ledger.current_numbers()
  intake = ledger.take_in(issues, settings.since, now, settings.omit)
  ledger.judge_editions(settings.editions)
  news = ledger.current_numbers().difference(were_current)
  ledger.offer_again(news)
  ranked = priorities.rank(ledger.candidates(), settings.priorities)

  // Running the command twice by mistake mustn't cost the reader a second message.
  is_wanted = not news.is_empty() or not options.requests.is_empty() or options.more
  if not is_wanted or ranked.is_empty() {
    if not options.dry_run { folder.save_ledger(place, ledger) }
    report_intake(intake)
    return Console.print("There's nothing to send.")
  }

  budget = options.budget else settings.budget
  envelope = settings.envelope(ledger, now)
  digest = message.compose(envelope, ranked, budget, ledger.unnamed()) catch _ {
    fail error.other("{budget} bytes is too few for the headers and the list of held stories")
  }

  if options.dry_run { return io.write_stdout(digest.message) }

  name = folder.deliver(place, edit ledger, digest)
  report_intake(intake)
  report_digest(name, digest, budget, ledger)
}

fn list_held(place: Path) {
  // A mistyped folder has no ledger either, and mustn't look like one with nothing held.
  settings = folder.read_settings(place)
  var ledger = folder.read_ledger(place)
  ledger.judge_editions(settings.editions)
  for _, story in ledger.held {
    status = if story.is_withheld() { "outdated" } else { story.status.name }
    Console.print("{message.summary(story)} {status}")
  }
}

fn run(command: Command) {
  match command {
    :digest(place, options) => write_digest(place.path(), options)
    :held(place) => list_held(place.path())
  }
}

fn main() -> u8 {
  command = cli.read<Command>("thinlink") catch e { return cli.report(e) }
  run(command) catch e { return io.report(1, "thinlink: {e}") }
  0
}
