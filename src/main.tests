// What the tests in scenes/ need to run the real main on a simulated computer. That folder has a
// file for each rule, which begins with any helpers of its own.
import json
import server/scenarios {
  HostProcess, Peers, becomes_true, main_host, peer_address, power_loss, read_file, run_command,
  set_disk_fault, start_command, wait, write_file,
}
import ./bookings { Booking }
import ./fake_machines { FakeMachines }
import ./ledger { Ledger }
import ./samples { engraver_json, job_mill_json, mill_json }

with Peers = FakeMachines.new(["a", "b"])

pub fn shop_json(tables: Str = mill_json) -> Text {
  `{"machines": {"a": {"url": "<a>", "model": "mill"}, "b": {"url": "<b>", "model": "mill"}}, `
      .replace("<a>", peer_address("a"))
      .replace("<b>", peer_address("b"))
    + `"models": {"mill": `
    + tables
    + "}}"
}

pub fn set_tables(tables: Str) { write_file("shop/shop.json", shop_json(tables)) }

pub fn in_shop(story: fn()) {
  scenarios.run(main, autostart: false, files: [("shop/shop.json", shop_json())], story)
}

pub fn in_engraving_shop(story: fn()) {
  Peers.set_model(:engraver)
  in_shop(() => {
    set_tables(engraver_json)
    story()
  })
}

pub fn in_job_shop(story: fn()) {
  Peers.set_model(:job_mill)
  in_shop(() => {
    set_tables(job_mill_json())
    story()
  })
}

// Books each of these machines, and no other, for jobs that start and end at these times from now.
pub fn book(names: [Str], times: [(Duration, Duration)] = [(0s, 8h)]) {
  now = Clock.now()
  booked = names.flat_map(machine => times.map(((start, end)) => {
    Booking { machine, job: "brackets", start: now + start, end: now + end }
  }))

  write_file("shop/bookings.json", json.encode(booked))
}

// Starts the keeper with nothing booked, and returns once the slides are oiled.
pub fn start_idle() {
  _ = start_command("shop run")
  wait(10s)
}

// Starts the keeper with both machines wanted at once, and returns early in their second stages.
pub fn start_warming(second_rpm: Int = 2000) -> HostProcess {
  book(["a", "b"])
  keeper = start_command("shop run")
  expect becomes_true(1m, () => Peers.rpm("a") == second_rpm and Peers.rpm("b") == second_rpm)
  keeper
}

// A long `wait` would skip polls.
pub fn wait_minutes(count: Int) {
  for _ in 0..count { wait(1m) }
}

// The ways that a keeper can go down, and how long `restart` leaves it so.
pub table Halt | downtime: Duration {
  crash        | 1s
  power_cut    | 0s
  shutdown     | 0s
}

pub fn bring_down(keeper: HostProcess, halt: Halt) {
  match halt {
    :crash => keeper.signal(:kill)
    :power_cut => power_loss()
    :shutdown => {
      keeper.signal(:term)
      expect keeper.wait_for_exit(1s) == 0
    }
  }
}

pub fn restart(keeper: HostProcess, halt: Halt = :crash) -> HostProcess {
  bring_down(keeper, halt)
  wait(halt.downtime)
  start_command("shop run")
}

pub type Damage = emptied | cut_short | last_byte_lost | not_text | impossible | denied | hung

// Returns what the ledger had held.
pub fn damage_ledger(name: Str, damage: Damage) -> Text {
  path = "shop/state/{name}.ledger"
  saved = read_file(path) else panic("there's no ledger to damage")
  match damage {
    :emptied => write_file(path, "")
    :cut_short => write_file(path, saved[..saved.size / 2])
    :last_byte_lost => write_file(path, saved[..saved.size - 1])
    :not_text => write_file(path, [0xff, 0, 0xfe])
    :impossible => write_file(path, saved.replace(`"rest":0`, `"rest":-1`))
    :denied => main_host().edit_disk(disk => { disk.denied = [path] })
    :hung => set_disk_fault(:stalled(path))
  }

  saved
}

pub fn saved_ledger(name: Str = "a") -> Ledger {
  json.try_decode<Ledger>(read_file("shop/state/{name}.ledger") else "")
    else panic("no good ledger")
}

// Returns a machine's line of the board, without the padding.
pub fn board_line(name: Str) -> Text {
  outcome = run_command("shop board")
  expect outcome.exit_code == 0
  line = outcome.stdout.lines().first_where(text => text.starts_with("{name} ")) else ""
  line.words().list().join(" ")
}
