import json
import ./protocol { Report, State }
import ./samples {
  idle_status, job_in, job_mill, mill, next_stage, noon, oiled_ledger, reporting, run_to_end,
}

fn decision(take ledger: Ledger, situation: Situation, tables: Tables = mill()) -> Text {
  _ = ledger.observe(tables, situation.status, situation.now)
  match decide(tables, ledger, situation) {
    :wait => "wait"
    :start(task, _, _) => "{task}"
    :cancel(id, reason) => "cancel {id}: {reason.name}"
  }
}

fn warming() -> Ledger {
  var ledger = oiled_ledger()
  ledger.begin("sent", "night", next_stage(ledger), :grant)
  ledger
}

test "a warm-up begins its own length and the lead before the job" {
  expect decision(oiled_ledger(), job_in(121s)) == "wait"
  expect decision(oiled_ledger(), job_in(120s)) == "stage 1/3 of long"
  expect decision(oiled_ledger(), job_in(-1h)) == "stage 1/3 of long"
  expect decision(oiled_ledger(), job_in(24h * 365 * 5000)) == "wait"
  expect decision(oiled_ledger(), Situation { ..job_in(0s), jobs: [] }) == "wait"
  expect decision(oiled_ledger(stages: 3), job_in(1m)) == "wait"
}

test "a machine that cools while its job is late is warmed again" {
  expect decision(oiled_ledger(stages: 3), Situation { ..job_in(1m), now: noon + 1h })
    == "stage 1/1 of short"
}

// In minutes, counted from an hour before noon.
type Slot { start: u8, length: u8 } where length > 0

test "whatever is booked, a warm-up is timed for the first job that needs one" (slots: List<Slot>) {
  booked = slots.map(slot => {
    start = noon - 1h + 1m * Int(slot.start)
    Booking { machine: "mill", job: "brackets", start, end: start + 1m * Int(slot.length) }
  })

  // The spindle cools an hour after noon, and then needs 20 s, and a lead of a minute.
  first_cold = booked.map(job => job.start).filter(start => start >= noon + 1h).min()
  situation = Situation { ..job_in(0s), jobs: bookings.next_jobs(booked, "mill", noon) }
  expect plan_warm_up(mill(), oiled_ledger(stages: 3), situation)?.due_at
    == first_cold.map(start => start - 80s)
}

test "each obstacle keeps a due warm-up from starting" {
  situation = each(
    Situation { ..job_in(0s), is_held: true },
    job_in(0s, Status { ..idle_status(), grant: none }),
    job_in(0s, Status { ..idle_status(), in_use: true }),
    job_in(0s, reporting("earlier", :stopped)),
  )
  expect decision(oiled_ledger(), situation) == "wait"
}

test "a new grant lifts a stop at the machine" {
  status = Status { ..reporting("sent", :stopped), grant: "morning" }
  expect decision(warming(), job_in(0s, status)) == "stage 1/3 of long"
}

test "each reason to cancel" {
  running = reporting("sent", :running)
  (situation, expected) = each(
    (job_in(0s, running), "wait"),
    (job_in(0s, Status { ..running, grant: none }), "cancel sent: grant_ended"),
    (job_in(0s, Status { ..running, grant: "morning" }), "cancel sent: grant_ended"),
    (job_in(0s, Status { ..running, in_use: true }), "cancel sent: in_use"),
    (Situation { ..job_in(0s, running), is_held: true }, "cancel sent: held"),
    (Situation { ..job_in(0s, running), now: noon + 35s }, "wait"),
    (Situation { ..job_in(0s, running), now: noon + 36s }, "cancel sent: overran"),
    (job_in(0s, reporting("stray", :running)), "cancel stray: unexpected"),
    (job_in(0s), "cancel sent: never_began"),
  )
  expect decision(warming(), situation) == expected
}

test "a command that went wrong is tried again after a rest" {
  var ledger = warming()
  ledger.abandon("sent", CancelReason.never_began.rest)
  expect decision(ledger, Situation { ..job_in(0s), now: noon + 29s }) == "wait"
  expect decision(ledger, Situation { ..job_in(0s), now: noon + 30s }) == "stage 1/3 of long"
}

test "oil comes before a warm-up, needs no job, and waits for the line to be relieved" {
  expect decision(Ledger.new(noon), job_in(0s)) == "oil pulse to X"
  expect decision(Ledger.new(noon), Situation { ..job_in(0s), jobs: [] }) == "oil pulse to X"
  expect decision(Ledger.new(noon), job_in(1h, Status { ..idle_status(), oil_kpa: 1200 })) == "wait"
}

test "a slide that's out of tries is passed over" {
  var ledger = Ledger.new(noon)
  _ = ledger.observe(mill(), idle_status(), noon)
  for _ in 0..3 { run_to_end(edit ledger, :oil("X"), peak_kpa: 40) }
  expect decision(ledger, job_in(1h)) == "oil pulse to Y"
  ledger.allow_more_pulses()
  expect decision(ledger, job_in(1h)) == "oil pulse to X"
}

// How a pulse ends, and why the keeper had canceled it by then, if it had.
type PulseEnd { state: State, canceled_for: Verdict? } where state is not :running
type PulseEnds = List<PulseEnd> where it.size > 0

test "however a broken line's pulses end, it gets them until 3 fail or 10 are interrupted" (
  ends: PulseEnds,
) {
  var ledger = Ledger.new(noon), failed = 0, interrupted = 0
  _ = ledger.observe(mill(), idle_status(), noon)
  while failed < 3 and interrupted < 10 {
    expect decision(ledger, job_in(1h)) == "oil pulse to X"
    id = "pulse {failed + interrupted}"
    end = ends[(failed + interrupted) % ends.size]
    ledger.begin(id, "earlier", :oil("X"), :grant)
    if end.canceled_for is some(verdict) {
      ledger.weigh(:cancel_sent(verdict, is_shutting_down: false))
      ledger.abandon(id, 0s)
    }

    ledger = json.decode_saved<Ledger>(json.encode(ledger))
    command = Report { id, grant: "earlier", state: end.state, peak_kpa: 0 }
    _ = ledger.observe(mill(), Status { ..idle_status(), command }, noon)
    has_failed = end.state is :completed or (end.state is :canceled and end.canceled_for == :failed)
    if has_failed { failed += 1 } else { interrupted += 1 }
  }

  expect decision(ledger, job_in(1h)) == "oil pulse to Y"
  ledger.allow_more_pulses()
  expect decision(ledger, job_in(1h)) == "oil pulse to X"
}

fn at_work(status: Status = idle_status()) -> Status {
  Status { ..status, grant: none, oil_grant: "j1", in_use: true }
}

test "what a job pulse waits for" {
  idle = Status { ..idle_status(), oil_grant: "j1" }
  (situation, expected) = each(
    (job_in(0s, at_work()), "oil pulse to X"),
    (Situation { ..job_in(0s, at_work()), since_pulse: 20s }, "oil pulse to X"),
    (Situation { ..job_in(0s, at_work()), since_pulse: 19_999ms }, "wait"),
    (Situation { ..job_in(0s, at_work()), is_held: true }, "wait"),
    (job_in(0s, Status { ..at_work(), oil_kpa: 1200 }), "wait"),
    (job_in(0s, Status { ..at_work(), grant: "j1", oil_grant: none }), "wait"),
    (job_in(0s, Status { ..idle, grant: none }), "wait"),
    (Situation { ..job_in(0s, idle), since_pulse: 0s }, "oil pulse to X"),
  )
  expect decision(Ledger.new(noon), situation, job_mill()) == expected
}

test "an oil grant starts no stage, and nothing just after a failed command" {
  expect decision(oiled_ledger(), job_in(0s, at_work()), job_mill()) == "wait"
  var ledger = Ledger.new(noon)
  ledger.abandon("stray", CancelReason.unexpected.rest)
  expect decision(ledger, job_in(0s, at_work()), job_mill()) == "wait"
}

test "each reason to cancel a pulse, by the permission that it was sent under" {
  running = at_work(reporting("sent", :running))
  (permission, situation, expected) = each(
    (Permission.oil_grant, job_in(0s, running), "wait"),
    (Permission.oil_grant, job_in(0s, Status { ..running, in_use: false }), "wait"),
    (Permission.oil_grant, job_in(0s, Status { ..running, grant: "n1" }), "wait"),
    (Permission.oil_grant, job_in(0s, Status { ..running, oil_grant: "j2" }), "grant_ended"),
    (
      Permission.oil_grant,
      job_in(0s, Status { ..running, grant: "j1", oil_grant: none }),
      "grant_ended",
    ),
    (Permission.oil_grant, Situation { ..job_in(0s, running), is_held: true }, "held"),
    (Permission.oil_grant, Situation { ..job_in(0s, running), now: noon + 18s }, "overran"),
    (Permission.grant, job_in(0s, Status { ..running, grant: "j1" }), "in_use"),
  )
  var ledger = oiled_ledger()
  ledger.begin("sent", "j1", :oil("X"), permission)
  expect decision(ledger, situation, job_mill()).trim_prefix("cancel sent: ") == expected
}

test "a job pulse goes to the driest slide, and an idle one to the first in the table" {
  (x, y, expected) = each(
    (600_000, 451_000, "Y"),
    (600_000, 450_001, "Y"),
    (600_000, 450_000, "X"),
    (800_000, 599_999, "X"),
    (399_999, 300_000, "Y"),
  )
  var tables = job_mill(), status = idle_status()
  tables.oil.every_m = Map.of_pairs([("Y", 300), ("X", 400)])
  status.odometers_mm = Map.of_pairs([("X", u64(x)), ("Y", u64(y))])
  expect decision(oiled_ledger(), job_in(0s, at_work(status)), tables) == "oil pulse to {expected}"
  expect decision(oiled_ledger(), job_in(0s, status), tables) == "oil pulse to Y"
}

test "slides with no record are the driest, and tie however far they go" {
  var tables = job_mill(), status = at_work(), ledger = oiled_ledger()
  for name in ["Z2", "Z1", "Z3"] {
    tables.oil.every_m[name] = 400
    status.odometers_mm[name] = 0
  }

  _ = ledger.observe(tables, status, noon)
  for name in ["X", "Z2"] { status.odometers_mm[name] = 4_800_000 }
  expect decision(ledger, job_in(0s, status), tables) == "oil pulse to Z1"
}
