// The tables, statuses and ledgers that the tests share.
import json
import ./bookings { Booking }
import ./commands { Task }
import ./decisions { Situation }
import ./ledger { Ledger }
import ./protocol { Report, State, Status }
import ./tables { Tables }

pub const mill_json = `
  {
    "routines": [
      {"name": "long", "after_idle_minutes": 600, "stages": [
        {"rpm": 500, "seconds": 20}, {"rpm": 2000, "seconds": 20}, {"rpm": 6000, "seconds": 20}]},
      {"name": "short", "after_idle_minutes": 60, "stages": [{"rpm": 3000, "seconds": 20}]},
      {"name": "worn", "after_idle_minutes": 60, "after_travel_m": 500, "stages": [
        {"rpm": 1000, "seconds": 20}, {"rpm": 4000, "seconds": 20}]}
    ],
    "oil": {"every_m": {"X": 100, "Y": 50}, "pulse_seconds": 2, "confirm_kpa": 1200},
    "lead_minutes": 1
  }
  `

// A small spindle, which warms or cools in a minute.
pub const engraver_json = `
  {
    "routines": [
      {"name": "only", "after_idle_minutes": 1, "stages": [
        {"rpm": 500, "seconds": 3}, {"rpm": 6000, "seconds": 60}]}
    ],
    "oil": {"every_m": {"X": 100, "Y": 50}, "pulse_seconds": 2, "confirm_kpa": 1200},
    "lead_minutes": 0,
    "warming_work_minutes": 1
  }
  `

pub fn mill() -> Tables {
  json.decode<Tables>(mill_json) catch e { panic("bad sample: {e}") }
}

// The same mill, from a builder who allows pulses during a job.
pub fn job_mill_json() -> Text {
  mill_json.replace(`{"X": 100, "Y": 50}`, `{"X": 400, "Y": 300}, "job_gap_seconds": 20`)
}

pub fn job_mill() -> Tables {
  json.decode<Tables>(job_mill_json()) catch e { panic("bad sample: {e}") }
}

// A model with one short stage, whose slides each need oil every 400 m.
pub fn plain_json(slides: [Str]) -> Text {
  `
    {
      "routines": [{"name": "r0", "after_idle_minutes": 240, "stages": [{"rpm": 500, "seconds": 60}]}],
      "oil": {"every_m": <slides>, "pulse_seconds": 5, "confirm_kpa": 1200}
    }
    `.replace("<slides>", json.encode(Map.of(slides, slide => ("{slide}", 400))))
}

pub const noon = Moment.epoch() + 12h

pub fn idle_status() -> Status {
  odometers_mm = Map<Text, u64>.of_pairs([("X", 0), ("Y", 0)])
  Status { grant: "night", in_use: false, spindle_rpm: 0, oil_kpa: 0, odometers_mm, command: none }
}

pub fn reporting(id: Str, state: State, peak_kpa: Int? = none) -> Status {
  Status { ..idle_status(), command: Report { id, grant: "night", state, peak_kpa } }
}

pub fn next_stage(ledger: Ledger) -> Task {
  :warm(ledger.warmth.next_step(mill(), 0s) else panic("the spindle is warm"))
}

// A machine that's freshly oiled at noon, and has completed this many stages of the long routine.
pub fn oiled_ledger(stages: Int = 0) -> Ledger {
  var ledger = Ledger.new(noon)
  _ = ledger.observe(mill(), idle_status(), noon)
  for slide in ["X", "Y"] { run_to_end(edit ledger, :oil(slide)) }
  for _ in 0..stages { run_to_end(edit ledger, next_stage(ledger)) }
  ledger
}

pub fn run_to_end(edit ledger: Ledger, task: Task, peak_kpa: Int = 1500) {
  ledger.begin("earlier", "night", task, :grant)
  _ = ledger.observe(mill(), reporting("earlier", :completed, peak_kpa), noon)
}

// The situation at noon, with a job that starts this much later.
pub fn job_in(time: Duration, status: Status = idle_status()) -> Situation {
  job = Booking { machine: "mill", job: "brackets", start: noon + time, end: noon + time + 8h }
  Situation { now: noon, status, is_held: false, jobs: [job], since_pulse: none }
}
