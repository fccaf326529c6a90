// What the tests of pulses share. Each of these is about machine a.
import json
import server/scenarios {
  Behavior, CommandResult, HostProcess, Peers, becomes_true, run_command, set_peer_behavior,
  start_command, wait, write_file,
}
import ../fake_machines { FakeMachines }
import ../main { board_line, restart, set_tables }
import ../samples { job_mill_json, oiled_ledger }

with Peers = FakeMachines.new(["a", "b"])

pub fn await_pulse(limit: Duration = 1200ms) {
  expect becomes_true(limit, () => Peers.is_running("a"))
}

// Returns with machine a in a job, under oil grant j1 alone. Its slides were oiled over 20 s ago.
pub fn start_job() -> HostProcess {
  keeper = start_command("shop run")
  wait(10s)
  Peers.set_grant("a", none)
  Peers.set_oil_grant("a", "j1")
  Peers.take_over("a", rpm: 4000)
  wait(20s)
  expect Peers.history("a") == "X Y"
  keeper
}

// Returns early in a job pulse to X, which has traveled 400 m.
pub fn start_job_pulse() -> HostProcess {
  keeper = start_job()
  Peers.move_slide("a", "X", 400_000)
  await_pulse()
  keeper
}

// Y is then a little drier than X.
pub fn dry_both_slides() {
  Peers.move_slide("a", "X", 600_000)
  Peers.move_slide("a", "Y", 451_000)
}

pub fn set_max_tries(max_tries: Int) {
  limits = `"pulse_seconds": 5, "max_tries": ` + "{max_tries}"
  tables = job_mill_json().replace(`"pulse_seconds": 2`, limits)
  set_tables(tables)
}

// Starts the keeper with X at 400 m, and no failed tries.
pub fn start_with_x_due(max_tries: Int) -> HostProcess {
  set_max_tries(max_tries)
  write_file("shop/state/a.ledger", json.encode(oiled_ledger()))
  Peers.move_slide("a", "X", 400_000)
  start_command("shop run")
}

pub table OverdueX   | words: Str {
  due                | "oil X (400 of 400 m)"
  pulses_failed      | "oil X (400 of 400 m, PULSES FAILED)"
  pulses_interrupted | "oil X (400 of 400 m, PULSES INTERRUPTED)"
}

// Returns none unless the board shows machine a's X as overdue at 400 m.
pub fn x_on_board() -> OverdueX? {
  line = board_line("a")
  OverdueX.all.first_where(overdue => line.contains(overdue.words))
}

pub type Interruption =
  | stop
  | permission_ended
  | permission_replaced
  | in_use
  | hold
  | hold_without_cancel
  | hold_while_down
  | shutdown

// Returns the keeper that's up afterward.
pub fn interrupt(take keeper: HostProcess, interruption: Interruption) -> HostProcess {
  match interruption {
    :stop => Peers.press_stop("a")
    :permission_ended | :permission_replaced => {
      is_replaced = interruption is :permission_replaced
      Peers.set_grant("a", if is_replaced { "second" } else { none })
      Peers.set_oil_grant("a", if is_replaced { "j2" } else { none })
    }
    :in_use => Peers.take_over("a", rpm: 0)
    :hold => expect run_command("shop hold a") == CommandResult {}
    :hold_without_cancel => write_file("shop/state/a.hold", "")
    :hold_while_down => {
      keeper.signal(:kill)
      for order in ["hold", "release"] { expect run_command("shop {order} a") == CommandResult {} }
      return start_command("shop run")
    }
    :shutdown => return restart(keeper, :shutdown)
  }

  keeper
}

pub fn lose_cancel_replies() {
  set_peer_behavior("a", Behavior { response: :late(1ms), path: "/cancel" })
}

pub const ledger_with_last_try_pending = `
  {"seen_at": "2027-01-08T01:54:50.400679Z",
   "warmth": {"moved": "700000", "warm_up_paused": 0, "worked": 0, "work_paused": 0},
   "slides": {
     "X": {"odometer": 400000, "travel": "400000", "travel_at_pulse": "400000",
           "unconfirmed_pulses": 3, "was_ever_oiled": true},
     "Y": {"odometer": 300000, "travel": "300000", "travel_at_pulse": "300000",
           "unconfirmed_pulses": 3, "was_ever_oiled": true}},
   "rest": 0, "last_canceled": {"id": "c3", "permission": "oil_grant"},
   "pending": {"id": "c6", "grant": "j1", "permission": "oil_grant", "task": {"oil": "X"}, "age": 0}}
  `
