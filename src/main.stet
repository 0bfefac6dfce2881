// thinlink digest FOLDER --mail MAILBOX
import cli
import error
import grants
import io
import ./folder
import ./ledger { Intake }
import ./message { Budget, Digest }
import ./newsletters { Newsletters }
import ./priorities

// Condenses newsletters into one small plain-text email.
type Command =
  | digest(folder: cli.File, DigestOptions)  // write the next digest to FOLDER/outbox

data DigestOptions {
  mail: cli.File,   // the mbox file or Maildir folder that has the newsletters
  budget: Budget?,  // use this budget in place of the one in reader.json
}

Command is cli.Cli
DigestOptions is cli.Cli { mail as "--mail MAILBOX", budget as "--budget BYTES" }

fn report_intake(intake: Intake) {
  for issue in intake.without_text { Log.line("thinlink: no text could be read in {issue}") }
  Console.print(
    "Read {intake.issues.with_noun("new issue", "new issues")} "
      + "and {intake.past_issues.with_noun("past one", "past ones")}: "
      + "{intake.stories.with_noun("story", "stories")}, "
      + "and {intake.repeats.with_noun("repeat", "repeats")} dropped."
  )
}

fn report_digest(name: Str, digest: Digest, budget: Budget, held_count: Int) {
  Console.print(
    "Wrote {name}: {digest.message.size} of {budget} bytes, {digest.sent.size} sent, "
      + "{digest.listed.size} listed, {held_count} held in all."
  )
}

fn write_digest(place: Path, options: DigestOptions) {
  _lock = io.lock("{place}/")
  settings = folder.read_settings(place)
  var ledger = folder.read_ledger(place)

  issues = Newsletters.read(grants.readable(options.mail.path()), ledger.known_ids()) catch e {
    fail error.other("can't read {options.mail}: {e}")
  }

  now = Clock.now()
  intake = ledger.take_in(issues, settings.since, now)
  if intake.stories == 0 {
    folder.save_ledger(place, ledger)
    report_intake(intake)
    return Console.print("There's nothing to send.")
  }

  budget = options.budget else settings.budget
  ranked = priorities.rank(ledger.candidates(), settings.priorities)
  digest = message.compose(settings.envelope(ledger, now), ranked, budget) catch _ {
    fail error.other("{budget} bytes is too few to send or list a story")
  }

  name = folder.deliver(place, edit ledger, digest)
  report_intake(intake)
  report_digest(name, digest, budget, ledger.held.size)
}

fn run(command: Command) {
  match command {
    :digest(place, options) => write_digest(place.path(), options)
  }
}

fn main() -> u8 {
  command = cli.read<Command>("thinlink") catch e { return cli.report(e) }
  run(command) catch e { return io.report(1, "thinlink: {e}") }
  0
}
