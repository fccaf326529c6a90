import ./protocol { Status }
import ./samples {
  idle_status, job_in, job_mill, mill, next_stage, noon, oiled_ledger, reporting, run_to_end,
}

fn row_of(tables: Tables, ledger: Ledger, situation: Situation) -> Row {
  row_for(tables, ledger, situation, overdue_oil(tables.oil, ledger.slides, ledger.pending))
}

fn shown(take ledger: Ledger, situation: Situation, tables: Tables = mill()) -> Text {
  _ = ledger.observe(tables, situation.status, situation.now)
  row = row_of(tables, ledger, situation)
  "{row.readiness.label}|{row.overdue.join("; ")}|{row.notes.join("; ")}"
}

test "a warm machine is ready until it has stood for the table's time" {
  warm = oiled_ledger(stages: 3)
  expect shown(warm, job_in(5m)) == "ready||"
  expect shown(warm, job_in(2h)) == "ready||short warm-up in 1h58m"
  expect shown(warm, Situation { ..job_in(2h), now: noon + 1h }) == "cold||short warm-up in 58m"
}

test "a warm-up that can't start is overdue, and the row says why" {
  no_grant = Status { ..idle_status(), grant: none }
  expect shown(oiled_ledger(stages: 1), job_in(1m, no_grant))
    == "cold|warm-up (stage 2/3 of long)|no grant"
}

test "a warm-up that's running isn't overdue" {
  var ledger = oiled_ledger()
  ledger.begin("sent", "night", next_stage(ledger), :grant)
  expect shown(ledger, job_in(1m, reporting("sent", :running))) == "warming||stage 1/3 of long"
}

test "a warm machine that's due for oil isn't ready" {
  var status = Status { ..idle_status(), oil_kpa: 1300 }
  status.odometers_mm["Y"] = 50_000
  expect shown(oiled_ledger(stages: 3), job_in(5m, status))
    == "needs oil|oil Y (50 of 50 m)|the oil line is still under pressure"
  expect shown(oiled_ledger(stages: 3), job_in(5m, Status { ..status, in_use: true, oil_kpa: 0 }))
    == "in use|oil Y (50 of 50 m)|"
}

test "a slide that's out of tries stands out" {
  var ledger = Ledger.new(noon)
  _ = ledger.observe(mill(), idle_status(), noon)
  for _ in 0..3 { run_to_end(edit ledger, :oil("X"), peak_kpa: 40) }
  expect overdue_oil(mill().oil, ledger.slides, ledger.pending)
    == ["oil X (no record, PULSES FAILED)", "oil Y (no record)"]
}

// A job in which X has gone this far, 8 s after a pulse.
fn working(x_mm: u64, oil_grant: Text?, take status: Status = idle_status()) -> Situation {
  status.odometers_mm["X"] = x_mm
  Situation {
    ..job_in(0s, Status { ..status, oil_grant, in_use: true }),
    jobs: [],
    since_pulse: 8s,
  }
}

fn job_notes(ledger: Ledger, situation: Situation) -> Text {
  shown(ledger, situation, job_mill()).cut_last('|').1 else panic("a row has three parts")
}

test "during a job, the notes begin with what a due pulse is waiting for" {
  (situation, notes) = each(
    (working(400_000, none), "no oil grant"),
    (
      working(400_000, "j1", reporting("sent", :stopped)),
      "stopped at the machine, needs a new oil grant",
    ),
    (working(400_000, "j1"), "next pulse in 12s"),
    (
      working(400_000, "j1", Status { ..idle_status(), oil_kpa: 1200 }),
      "next pulse in 12s; the oil line is still under pressure",
    ),
    (Situation { ..working(400_000, none), is_held: true }, "on hold"),
    (working(400_000, none, reporting("stray", :running)), ""),
    (working(399_999, none), ""),
  )
  expect job_notes(oiled_ledger(), situation) == notes
}

test "no pulse is waiting while one runs, or once its slide is out of tries" {
  situation = working(400_000, none, reporting("sent", :running))
  var ledger = oiled_ledger()
  for after_cancel in ["no oil grant", "no oil grant", ""] {
    ledger.begin("sent", "j1", :oil("X"), :oil_grant)
    expect job_notes(ledger, situation) == "oil pulse to X"
    ledger.abandon("sent", 0s)
    expect job_notes(ledger, situation) == after_cancel
  }
}

test "times are brief" {
  expect [59s, 60s, 65m, 52h].map(time => brief(time)) == ["59s", "1m", "1h05m", "2d04h"]
}

// A panic in one machine's task would leave all the others untended.
test "no series of statuses and times makes the rules panic" (situations: List<Situation>) {
  tables = each(mill(), job_mill())
  var ledger = Ledger.new(noon)
  for drawn in situations {
    var situation = copy drawn

    // The gateway module refuses a status that lacks one of these.
    for slide in ["X", "Y"] { _ = situation.status.odometers_mm.get_or_insert(slide, 0) }
    if edit situation.status.command is some(report) { report.id = "sent" }

    _ = ledger.observe(tables, situation.status, situation.now)
    match decisions.decide(tables, ledger, situation) {
      :wait => {}
      :start(task, grant, permission) => ledger.begin("sent", grant, task, permission)
      :cancel(id, reason) => ledger.abandon(id, reason.rest)
    }

    expect row_of(tables, ledger, situation).is_current(situation.now)
  }
}
