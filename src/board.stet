// Draws the board from the rows that the keeper publishes.
import printf
import tasks
import unicode
import ./bookings { Booking }
import ./decisions { Obstacle }
import ./disk
import ./ledger { Ledger }
import ./readiness { Row, brief }
import ./schedule
import ./shop { Machine }
import ./state_folder { StateFolder }

const headings: List<Text> = ["MACHINE", "STATE", "STOOD", "NEXT JOB", "OVERDUE", "NOTES"]
const clear_screen = "\u{1b}[H\u{1b}[2J"

// The keeper's row for this machine was read, said `ready`, and was at most 5 s old.
spec fn was_reported_ready(machine: Text) -> Bool {
  any StateFolder.load_row(_, name) returned some(row) {
    name == machine
      and row.readiness is :ready
      and any Clock.now returned now { 0s <= now - row.as_of <= 5s }
  }
}

// An old row is never shown, or a keeper that died would leave its machines looking ready.
fn current_row(state: StateFolder, machine: Machine, booked: [Booking]) -> Row {
  claim if result.readiness is :ready { was_reported_ready(machine.name) }

  // The hold is looked for first, so that it shows whatever is wrong with the other files.
  var notes = List<Text>()
  {
    if state.has_order(machine.name, :hold) { notes.push(Obstacle.held.phrase) }
  } catch e {
    notes.push("{e}")
  }

  {
    published = state.load_row(machine.name)
    now = Clock.now()
    if published is some(row) and row.is_current(now) { return row }

    ledger = state.load_ledger(machine.name) else Ledger.new(now)
    job = bookings.next_jobs(booked, machine.name, now).first()
    notes.push("no word from the keeper")
    overdue = readiness.overdue_oil(machine.tables.oil, ledger.slides, ledger.pending)
    Row { as_of: now, readiness: :unknown, job, overdue, notes }
  } catch e {
    notes.push_unique("{e}")
    Row { as_of: Clock.now(), readiness: :unknown, job: none, overdue: ["?"], notes }
  }
}

fn describe_job(booking: Booking, now: Moment) -> Text {
  if booking.start > now {
    "{booking.job} in {brief(booking.start - now)}"
  } else {
    "{booking.job} now"
  }
}

fn cells(name: Str, row: Row) -> List<Text> {
  claim result.size == 6 and result[0] == name
  claim (result[1] == "ready") == (row.readiness is :ready)

  [
    name,
    row.readiness.label,
    row.stood.map(stood => brief(stood)) else "-",
    row.job.map(job => describe_job(job, row.as_of)) else "-",
    if row.overdue.is_empty() { "-" } else { row.overdue.join("; ") },
    if row.notes.is_empty() { "-" } else { row.notes.join("; ") },
  ]
}

pub fn draw(shop_folder: Path, state: StateFolder, machines: [Machine]) -> Text {
  claim before unicode.format_table(lines, _) {
    every line in lines {
      line.size == 6 and if line[1] == "ready" { was_reported_ready(line[0]) }
    }
  }

  // The board is that table, and then any warnings.
  claim any unicode.format_table(_, _) returned table { result.starts_with(table.trim_end()) }

  var warnings = Set<Text>()
  booked = schedule.read_bookings(shop_folder) catch e {
    warnings.add("the bookings can't be read: {e}")
    []
  }

  for booking in booked {
    if not machines.any(machine => machine.name == booking.machine) {
      warnings.add("{booking.machine} is booked, but isn't in shop.json")
    }
  }

  var lines: List<List<Text>> = [headings]
  for machine in machines {
    row = tasks.limit_waits(disk.patience, () => current_row(state, machine, booked))
    lines.push(cells(machine.name, row))
  }

  var text = unicode.format_table(lines, [])
  for warning in warnings { text += "Warning: {printf.replace_control_chars(warning)}\n" }
  text.trim_end()
}

pub fn watch(shop_folder: Path, state: StateFolder, machines: [Machine]) {
  separator = if Terminal.is_terminal(:output) { clear_screen } else { "\n" }
  loop {
    Console.print(separator + draw(shop_folder, state, machines))
    if tasks.sleep(1s) is not :woke { return }
  }
}
