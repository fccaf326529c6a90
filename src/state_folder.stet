// The files under SHOP/state. Each machine has its own, so no task waits for another's.
import error
import io
import json { Json }
import ./clocks
import ./disk
import ./ledger { Ledger }
import ./protocol { Stop }
import ./readiness { Row }

pub const ledger_limit = 10s
const note_limit = 250ms

pub type StateFolder { top: Path }

pub fn StateFolder.new(shop: Path) -> StateFolder { StateFolder { top: "{shop}/state" } }

// Keeps a second keeper from commanding the same machines, for as long as the result is held.
pub fn StateFolder.lock(self) -> io.Lock {
  io.make_folders(@top)
  io.lock("{@top}/lock", 0s) catch io.Error { reason: :busy, .. } {
    fail error.other("another keeper is running in this shop")
  }
}

fn StateFolder.file(self, machine: Str, kind: Str) -> Path {
  name = "{machine}.{kind}"
  "{@top}/{name}"
}

fn read_if_there(file: Path) -> List<u8>? {
  disk.within(ledger_limit, () => io.read(file)) catch io.Error { reason: :missing, .. } {
    if disk.within(disk.patience, () => io.exists(file)) {
      fail error.other("it's a link to a missing file")
    }

    none
  }
}

pub fn StateFolder.load_ledger(self, machine: Str) -> Ledger? {
  // A machine's totals, tries and stop start again only if its ledger isn't there.
  claim if succeeds and result is none {
    any io.read(path, _) failed io.Error { reason: :missing, .. } {
      path == @file(machine, "ledger")
    }
  }

  claim if succeeds and result is none {
    any io.exists(path) returned false { path == @file(machine, "ledger") }
  }

  saved = read_if_there(@file(machine, "ledger")) catch e {
    fail error.other("the ledger of {machine} can't be read: {e}")
  }

  ledger = json.decode_saved<Ledger>(try saved) catch e {
    fail error.other("the ledger of {machine} is damaged: {e}")
  }

  if not ledger.is_plausible() {
    fail error.other("the ledger of {machine} is damaged: a time or a total is impossible")
  }

  ledger
}

pub fn StateFolder.save_ledger(self, machine: Str, ledger: Ledger) {
  claim if succeeds {
    any io.save(path, data, durable) returned _ {
      path == @file(machine, "ledger") and data == json.encode(ledger).bytes and durable
    }
  }

  disk.within(ledger_limit, () => io.save(@file(machine, "ledger"), json.encode(ledger)))
}

pub fn StateFolder.has_ledger(self, machine: Str) -> Bool { io.exists(@file(machine, "ledger")) }

// The stops that were seen while a machine's ledger couldn't be used, oldest first.
data StopList { stops: List<Stop> }

StopList is Json { is_saved = true }

pub fn StateFolder.load_stops(self, machine: Str) -> List<Stop> {
  {
    saved = read_if_there(@file(machine, "stops")) else return []
    json.decode_saved<StopList>(saved).stops
  } catch e {
    fail error.other("the stops of {machine} can't be read: {e}")
  }
}

// A stop that's already listed keeps the names that it was first seen with.
pub fn StateFolder.add_stop(self, machine: Str, stop: Stop) {
  claim never uses files except [files.read, io.save]
  claim before io.save(path, _, durable) { path == @file(machine, "stops") and durable }

  var stops = @load_stops(machine)
  if not stops.any(listed => listed.report.is_same_command(stop.report)) { stops.push(stop) }
  text = json.encode(StopList { stops })
  disk.within(ledger_limit, () => io.save(@file(machine, "stops"), text))
}

// A row is replaced every second, so it isn't synced.
pub fn StateFolder.publish_row(self, machine: Str, row: Row, limit: Duration) {
  claim before io.save(path, data, _) {
    path == @file(machine, "row") and data == json.encode(row).bytes
  }

  disk.within(limit, () => io.save(@file(machine, "row"), json.encode(row), durable: false))
}

// Returns none if there's no row, or only the remains of one that a power cut tore.
pub fn StateFolder.load_row(self, machine: Str) -> Row? {
  claim if succeeds and result is some(row) {
    any io.read(path, _) returned saved {
      path == @file(machine, "row")
        and saved.utf8() is some(text)
        and json.try_decode<Row>(text) == row
    }
  }

  saved = disk.within(
    disk.patience,
    () => io.read(@file(machine, "row")),
  ) catch io.Error { reason: :missing, .. } {
    return none
  }

  json.try_decode<Row>(try saved.utf8())
}

data SentPulse { id: Text, sent_at: clocks.Reading }

SentPulse is Json { is_saved = true }

// This is written while the pulse runs, so it isn't synced.
pub fn StateFolder.note_pulse(self, machine: Str, id: Str, sent_at: clocks.Reading) {
  note = json.encode(SentPulse { id, sent_at })
  disk.within(disk.patience, () => io.save(@file(machine, "pulse"), note, durable: false))
}

// Returns none if this pulse's note is lost or unusable, and the caller has to assume the worst.
pub fn StateFolder.pulse_sent_at(self, machine: Str, id: Str) -> clocks.Reading? {
  saved = disk.within(disk.patience, () => io.read_text(@file(machine, "pulse"))) catch _ {
    return none
  }

  note = try json.try_decode<SentPulse>(saved)
  if note.id == id { note.sent_at } else { none }
}

// What a machine doesn't report of a command. Each file names the last command that it was true of.
pub table Note       | extension: Str {
  canceled_for_fault | "fault"
  canceled_by_hold   | "interruption"
  refused            | "refusal"
}

// A cancel may be waiting for this, so it isn't synced, and it's given up on if the disk is slow or
// full.
pub fn StateFolder.leave_note(self, machine: Str, id: Str, note: Note) {
  claim never uses files except [io.save]
  claim before io.save(path, _, _) { path == @file(machine, note.extension) }

  file = @file(machine, note.extension)
  disk.within(note_limit, () => io.save(file, id, durable: false)) catch _ {}
}

// Returns false if the note is lost or unusable.
pub fn StateFolder.has_note(self, machine: Str, id: Str, note: Note) -> Bool {
  file = @file(machine, note.extension)
  (disk.within(disk.patience, () => io.read_text(file)) == id) catch _ { false }
}

// An operator's order is an empty file, so it works whether or not the keeper is running.
pub type Order = hold | retry_oil

pub fn StateFolder.has_order(self, machine: Str, order: Order) -> Bool {
  claim if succeeds {
    any io.exists(path) returned answer { path == @file(machine, order.name) and result == answer }
  }

  disk.within(disk.patience, () => io.exists(@file(machine, order.name)))
}

// `sync_order` has to follow. It's separate so that a slow or failing sync can't delay a cancel.
pub fn StateFolder.place_order(self, machine: Str, order: Order) {
  io.make_folders(@top, durable: false)
  io.save(@file(machine, order.name), "", durable: false)
}

pub fn StateFolder.sync_order(self, machine: Str, order: Order) {
  file = @file(machine, order.name)
  {
    io.sync(file)
    io.sync_parent(file)
    io.sync_parent(@top)
  } catch e {
    fail error.other("the order was placed, but a power cut may undo it: {e}")
  }
}

pub fn StateFolder.remove_order(self, machine: Str, order: Order) {
  disk.within(forever, () => io.remove(@file(machine, order.name)))
}
