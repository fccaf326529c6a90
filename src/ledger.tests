import ./protocol { State }
import ./samples { idle_status, job_mill, mill, next_stage, noon, oiled_ledger, reporting }

fn with_x_at(odometer: u64, take status: Status) -> Status {
  status.odometers_mm["X"] = odometer
  status
}

test "only this stage's completion earns its credit" {
  id = each("sent", "another")
  state = each(State.all)
  var ledger = oiled_ledger(stages: 1)
  ledger.begin("sent", "night", next_stage(ledger), :grant)
  _ = ledger.observe(mill(), reporting(id, state), noon + 20s)
  expect ledger.warmth.resume_at?.index == if id == "sent" and state is :completed { 2 } else { 1 }
  expect (ledger.pending is none) == (id == "sent" and state is not :running)
}

test "only this pulse's completion, with enough pressure, resets the total" {
  id = each("sent", "another")
  state = each(State.all)
  peak: Int? = each(none, 1199, 1200)
  var ledger = oiled_ledger()
  _ = ledger.observe(mill(), with_x_at(120_000, idle_status()), noon)
  ledger.begin("sent", "night", :oil("X"), :grant)
  _ = ledger.observe(mill(), with_x_at(120_000, reporting(id, state, peak)), noon + 2s)
  is_confirmed = id == "sent" and state is :completed and peak == 1200
  expect ledger.slides["X"].travel == if is_confirmed { 0 } else { 120_000 }
  expect ledger.warmth.moved == 120_000
}

fn Ledger.tries(self) -> List<u32> { @slides.map((_, slide) => slide.failed_pulses) }

// X and Y have each failed once, and another pulse to X is under way.
fn on_second_try() -> Ledger {
  var ledger = oiled_ledger()
  for slide in ["X", "Y"] { samples.run_to_end(edit ledger, :oil(slide), peak_kpa: 1199) }
  ledger.begin("sent", "night", :oil("X"), :grant)
  ledger
}

test "an interruption gives back only its own try, however often it's reported" {
  state: State = each(:canceled, :stopped)
  var ledger = on_second_try()
  if each(false, true) {
    ledger.weigh(:cancel_sent(:interrupted, is_shutting_down: false))
    ledger.abandon("sent", 0s)
  }

  for _ in 0..2 {
    ledger = json.decode_saved<Ledger>(json.encode(ledger))
    _ = ledger.observe(mill(), reporting("sent", state, 1500), noon)
    expect ledger.tries() == [1, 1]
  }
}

test "a pulse that had ended before its cancel arrived counts by how it ended" {
  cases: List<(Verdict, State, Int?, u32)> = [
    (:failed, :stopped, 600, 1),
    (:failed, :canceled, 1500, 2),
    (:failed, :completed, 1199, 2),
    (:failed, :completed, 1200, 2),
    (:interrupted, :completed, none, 2),
    (:interrupted, :completed, 1199, 2),
    (:interrupted, :completed, 1200, 1),
  ]
  (verdict, state, peak, tries) = each(cases)
  var ledger = on_second_try()
  ledger.weigh(:cancel_sent(verdict, is_shutting_down: false))
  ledger.abandon("sent", 0s)
  for id in ["another", "sent", "sent"] {
    ledger = json.decode_saved<Ledger>(json.encode(ledger))
    _ = ledger.observe(mill(), reporting(id, state, peak), noon)
  }

  expect ledger.tries() == [tries, 1]
}

test "a long stage that's interrupted doesn't use up the credit of the one before it" {
  seconds: u32 = each(900, 899)
  var ledger = oiled_ledger(stages: 1)
  var step = copy (ledger.warmth.resume_at else panic("the first stage has credit"))
  step.routine.stages[1].seconds = seconds
  ledger.begin("sent", "night", :warm(step), :grant)
  _ = ledger.observe(mill(), reporting("sent", :running), noon + 15m)
  _ = ledger.observe(mill(), reporting("sent", :stopped), noon + 25m)
  expect ledger.warmth.resume_at?.index == if seconds == 900 { 1 } else { none }
}

test "a warm-up that ended while the keeper was down has cooled since" {
  var ledger = oiled_ledger(stages: 2)
  ledger.begin("sent", "night", next_stage(ledger), :grant)
  _ = ledger.observe(mill(), reporting("sent", :completed), noon + 3h)
  expect ledger.warmth.stood == 3h - 20s
}

test "travel that's heard of along with a warm-up's end may have come after it" {
  var ledger = oiled_ledger(stages: 2)
  _ = ledger.observe(mill(), with_x_at(70_000, idle_status()), noon)
  ledger.begin("sent", "night", next_stage(ledger), :grant)
  _ = ledger.observe(mill(), with_x_at(670_000, reporting("sent", :completed)), noon + 3h)
  expect ledger.warmth.moved == 600_000
}

test "setting the clock back doesn't warm a spindle" {
  var ledger = oiled_ledger(stages: 3)
  for now in [noon + 2h, noon + 90m] { _ = ledger.observe(mill(), idle_status(), now) }
  expect ledger.warmth.stood == 150m
}

test "work counts only while the spindle is seen to turn" {
  (rpm, gap) = each((u32(4000), 1s), (u32(0), 1s), (u32(4000), 1m))
  var ledger = oiled_ledger()
  status = Status { ..idle_status(), in_use: true, spindle_rpm: rpm }
  for poll in 0..=1210 {
    expect ledger.warmth.stood is none
    _ = ledger.observe(mill(), status, noon + gap * poll)
  }

  expect (ledger.warmth.stood == 0s) == (rpm > 0 and gap == 1s)
}

// Turning that's too slow or too brief to be work. The mill's slowest stage runs at 500 rpm.
type Jog = slow(SlowRpm, seconds: u8) | brief(rpm: u32, BriefSeconds, Break)
type SlowRpm = u32 where it < 500
type BriefSeconds = u8 where it <= 10
type Break = slows_down | handed_back | out_of_contact

fn in_use_at(rpm: u32) -> Status { Status { ..idle_status(), in_use: true, spindle_rpm: rpm } }

// Each status comes with the time until the next poll.
fn Jog.polls(self) -> List<(Status, Duration)> {
  match self {
    :slow(rpm, seconds) => List.filled(seconds, (in_use_at(rpm), 1s))
    :brief(rpm, seconds, ending) => {
      var polls = List.filled(seconds + 1, (in_use_at(rpm), 1s))
      match ending {
        :slows_down => polls.push((in_use_at(499), 1s))
        :handed_back => polls.push((Status { ..in_use_at(rpm), in_use: false }, 1s))
        :out_of_contact => polls[seconds].1 = 5001ms
      }

      polls
    }
  }
}

test "no amount of jogging leaves a spindle warmer than one that stood still" (
  worked_minutes: u8,
  jogs: List<Jog>,
) {
  var jogged = oiled_ledger(stages: 1), now = noon
  for _ in 0..Int(worked_minutes % 30) * 12 {
    _ = jogged.observe(mill(), in_use_at(4000), now)
    now += 5s
  }

  _ = jogged.observe(mill(), idle_status(), now)
  var still = copy jogged
  for (status, gap) in jogs.flat_map(jog => jog.polls()) {
    _ = jogged.observe(mill(), status, now)
    _ = still.observe(mill(), idle_status(), now)
    expect jogged.warmth.stood == still.warmth.stood
    expect jogged.warmth.worked == still.warmth.worked
    expect jogged.warmth.work_paused == still.warmth.work_paused
    expect jogged.warmth.resume_at == still.warmth.resume_at
    now += gap
  }
}

// Reports that a command was stopped, while the machine shows these names. Returns what's barred.
fn Ledger.see_stop(edit self, id: Str, under: Grant, grant: Grant?, oil_grant: Text?) -> Text {
  command = Report { id, grant: under, state: :stopped }
  _ = @observe(job_mill(), Status { ..idle_status(), grant, oil_grant, command }, noon)
  "{@stopped_grant else "-"} {@stopped_oil_grant else "-"}"
}

test "a stop bars its command's permission, and the other kind as it's first shown" {
  (permission, barred) = each((Permission.grant, "old j1"), (:oil_grant, "n1 old"))
  var ledger = oiled_ledger()
  ledger.begin("sent", "old", :oil("X"), permission)
  if each(false, true) { ledger.abandon("sent", 0s) }  // The stop came just before the cancel.
  expect ledger.see_stop("sent", "old", "n1", "j1") == barred

  ledger = json.decode_saved<Ledger>(json.encode(ledger))
  ledger.begin("lost", "j2", :oil("X"), :oil_grant)
  ledger.abandon("lost", 0s)
  expect ledger.see_stop("sent", "old", "n2", "j2") == barred
}

test "a later stop doesn't lift the bar on a permission that it doesn't show" {
  var ledger = oiled_ledger()
  ledger.begin("first", "j1", :oil("X"), :oil_grant)
  expect ledger.see_stop("first", "j1", "n1", "j1") == "n1 j1"
  ledger.begin("second", "j2", :oil("X"), :oil_grant)
  expect ledger.see_stop("second", "j2", none, "j2") == "n1 j2"
  ledger.begin("third", "n2", :oil("X"), :grant)
  expect ledger.see_stop("third", "n2", "n2", none) == "n2 j2"
}

test "the stop of a command that isn't on record may have been under either permission" {
  var shown = oiled_ledger(), unshown = oiled_ledger()
  expect shown.see_stop("stray", "old", "n1", "j1") == "n1 j1"
  expect unshown.see_stop("stray", "old", none, none) == "old old"
}

test "a stop that a ledger from before job pulses knew of doesn't bar the grant that followed" {
  var ledger = Ledger { ..oiled_ledger(), stopped_grant: "n1" }
  expect ledger.see_stop("earlier", "n1", "n2", none) == "n1 -"
}

test "a ledger reads back as it was saved" {
  var ledger = oiled_ledger(stages: 1)
  ledger.begin("sent", "night", next_stage(ledger), :grant)
  _ = ledger.observe(mill(), with_x_at(u64.max_value(), idle_status()), noon + 1500us)
  expect json.encode(json.decode_saved<Ledger>(json.encode(ledger))) == json.encode(ledger)
}

test "a pending command's cancel is saved in the words that earlier builds used" {
  (verdict, word) = each((Verdict.interrupted, "interruption"), (:failed, "fault"))
  var ledger = on_second_try()
  ledger.weigh(:cancel_sent(verdict, is_shutting_down: false))
  expect json.encode(ledger).contains(`"cancel_cause":` + json.quote(word))
}
