import ./protocol { State }
import ./samples { idle_status, mill, next_stage, noon, oiled_ledger, reporting }

fn with_x_at(odometer: u64, take status: Status) -> Status {
  status.odometers_mm["X"] = odometer
  status
}

test "only this stage's completion earns its credit" {
  id = each("sent", "another")
  state = each(State.all)
  var ledger = oiled_ledger(stages: 1)
  ledger.begin("sent", "night", next_stage(ledger))
  _ = ledger.observe(mill(), reporting(id, state), noon + 20s)
  expect ledger.warmth.resume_at?.index == if id == "sent" and state is :completed { 2 } else { 1 }
  expect (ledger.pending is none) == (id == "sent" and state is not :running)
}

test "only this pulse's completion, with enough pressure, resets the total" {
  id = each("sent", "another")
  state = each(State.all)
  peak: Int? = each(none, 1199, 1200)
  var ledger = oiled_ledger()
  _ = ledger.observe(mill(), with_x_at(120_000, idle_status()), noon)
  ledger.begin("sent", "night", :oil("X"))
  _ = ledger.observe(mill(), with_x_at(120_000, reporting(id, state, peak)), noon + 2s)
  is_confirmed = id == "sent" and state is :completed and peak == 1200
  expect ledger.slides["X"].travel == if is_confirmed { 0 } else { 120_000 }
  expect ledger.warmth.moved == 120_000
}

test "a long stage that's interrupted doesn't use up the credit of the one before it" {
  var ledger = oiled_ledger(stages: 1)
  ledger.begin("sent", "night", next_stage(ledger))
  _ = ledger.observe(mill(), reporting("sent", :running), noon + 15m)
  _ = ledger.observe(mill(), reporting("sent", :stopped), noon + 25m)
  expect ledger.warmth.resume_at?.index == 1
}

test "a warm-up that ended while the keeper was down has cooled since" {
  var ledger = oiled_ledger(stages: 2)
  ledger.begin("sent", "night", next_stage(ledger))
  _ = ledger.observe(mill(), reporting("sent", :completed), noon + 3h)
  expect ledger.warmth.stood == 3h - 20s
}

test "travel that's heard of along with a warm-up's end may have come after it" {
  var ledger = oiled_ledger(stages: 2)
  _ = ledger.observe(mill(), with_x_at(70_000, idle_status()), noon)
  ledger.begin("sent", "night", next_stage(ledger))
  _ = ledger.observe(mill(), with_x_at(670_000, reporting("sent", :completed)), noon + 3h)
  expect ledger.warmth.moved == 600_000
}

test "setting the clock back doesn't warm a spindle" {
  var ledger = oiled_ledger(stages: 3)
  for now in [noon + 2h, noon + 90m] { _ = ledger.observe(mill(), idle_status(), now) }
  expect ledger.warmth.stood == 150m
}

test "work counts only while the spindle is seen to turn" {
  (rpm, gap) = each((u32(4000), 1s), (u32(0), 1s), (u32(4000), 1m))
  var ledger = oiled_ledger()
  status = Status { ..idle_status(), in_use: true, spindle_rpm: rpm }
  for poll in 1..=1200 { _ = ledger.observe(mill(), status, noon + gap * poll) }
  expect (ledger.warmth.stood == 0s) == (rpm > 0 and gap == 1s)
}

test "a ledger reads back as it was saved" {
  var ledger = oiled_ledger(stages: 1)
  ledger.begin("sent", "night", next_stage(ledger))
  _ = ledger.observe(mill(), with_x_at(u64.max_value(), idle_status()), noon + 1500us)
  expect json.encode(json.decode_saved<Ledger>(json.encode(ledger))) == json.encode(ledger)
}
