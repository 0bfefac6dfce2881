// A reader's folder has their settings, the ledger and the digests that have been written.
import bytes
import error
import io
import json { Json }
import smtp
import time
import ./ledger { Ledger }
import ./message { Budget, Digest, Envelope }
import ./priorities { Priority }
import ./wording { Entry }

pub type Address = Text
  where smtp.Address.parse(it) is not none, "must be an address such as sam@example.com"

pub data Settings {
  sender: Address,
  reader: Address,
  budget: Budget,
  since: time.Date,  // Earlier issues are only learned from.
  priorities: List<Priority> = [],
  editions: List<Entry> = [],
  omit: List<Entry> = [],
}

pub Settings is Json {
  sender as "from"
  reader as "to"
}

fn parsed(address: Address) -> smtp.Address {
  smtp.Address.parse(address) else panic("an Address can be parsed")
}

pub fn Settings.envelope(self, ledger: Ledger, now: Moment) -> Envelope {
  Envelope {
    sender: parsed(@sender),
    reader: parsed(@reader),
    number: ledger.digest_count + 1,
    now,
  }
}

pub fn read_settings(folder: Path) -> Settings {
  source = io.read("{folder}/reader.json")
  json.decode_strict<Settings>(source) catch e { fail error.other("reader.json: {e}") }
}

pub fn read_ledger(folder: Path) -> Ledger {
  saved = io.read("{folder}/ledger") catch io.Error { reason: :missing, .. } { return Ledger.new() }
  bytes.try_decode<Ledger>(saved)
    else fail error.other("the ledger is damaged, or a newer version wrote it")
}

pub fn save_ledger(folder: Path, ledger: Ledger) {
  io.save("{folder}/ledger", bytes.encode(ledger))
}

// If a run stops between the two saves, the next one writes that digest again. Returns the file's
// name in the folder.
pub fn deliver(folder: Path, edit ledger: Ledger, digest: Digest) -> Text {
  // Stories don't count as sent until their message is on the disk.
  claim before save_ledger(_, _) { io.save(data: digest.message) returned _ }

  name = "{ledger.digest_count + 1}.eml"
  io.make_folders("{folder}/outbox")
  io.save("{folder}/outbox/{name}", digest.message)
  ledger.record(digest)
  save_ledger(folder, ledger)
  "outbox/{name}"
}
