// All that the keeper remembers about one machine, and how each status changes it.
part ledger/pulses, ledger/spindle, ledger/stops, ledger/travel

import json { Json }
import time { Seconds }
import ./clocks
import ./commands {
  Canceled, CanceledPulse, Ended, Outcome, Pending, RefusedPulse, Task, is_completed,
}
import ./oil { Slide, max_interruptions }
import ./protocol { Grant, Permission, Report, Status, Stop }
import ./tables { Millimeters, Tables }
import ./verdicts { Evidence, Verdict }
import ./warmth { Step, Warmth }

// This keeps the keeper from hammering a gateway that mishandles its commands.
pub const rest_time = 30s

// Durations are counted up to `seen_at`, so an older copy still gives the right answers.
pub type Ledger {
  pub readonly seen_at: Moment,
  pub readonly warmth: Warmth,
  pub readonly slides: Map<Text, Slide>,
  pub readonly pending: Pending? = none,
  pub readonly rest: Seconds = 0s,  // how long to start nothing, after a command went wrong
  // The names that stops at the machine have barred. A gateway may forget a stop.
  pub readonly stopped_grant: Grant? = none,
  pub readonly stopped_oil_grant: Grant? = none,
  // A gateway may also go on reporting a stop, after it has given new names.
  pub readonly last_stop: Report? = none,
  // The last stop that has been taken from a lookout's list.
  pub readonly last_recalled_stop: Report? = none,
  // A command may turn out to have been stopped just before its cancel arrived.
  pub readonly last_canceled: Canceled? = none,
  // A pulse may likewise turn out to have ended first, in a way that changes whether it counts.
  pub readonly canceled_pulse: CanceledPulse? = none,
  // A pulse that the gateway has refused since the latest status. The next one shows why.
  pub readonly refused_pulse: RefusedPulse? = none,
  // When the last pulse was sent. A pending one may have been sent since this was saved.
  pub readonly pulsed_at: clocks.Reading? = none,
}
  // These are tested as a ledger is read, since a later panic would leave every machine untended.
  claim if @pending?.task is some(:oil(name)) { @slides.has(name) }
  claim if @canceled_pulse is some(pulse) {
    @slides.get(pulse.slide) is some(slide)
      and (pulse.verdict() is :failed or slide.failed_pulses < u32.max_value())
  }

  // Only what the machine reports can earn credit or lower a total.
  claim every method except [observe, settle, pass_time] { @warmth == old @warmth }
  claim every method except [date_pulse] { @pulsed_at == old @pulsed_at }
  claim every method except [observe] { @seen_at == old @seen_at }
  claim every method except [observe, take_in_stop, recall_stop] { keeps_stops(old self, self) }
  claim every method except [observe, settle] {
    every name: Text { keeps_readings(old @slides, @slides, name) }
  }
  claim every method except [
    observe,
    recall_stop,
    explain_refusal,
    recount,
    settle,
    abandon,
    allow_more_pulses,
  ] {
    every name: Text { tries_of(@slides, name) >= tries_of(old @slides, name) }
  }
  claim every method except [observe, settle, allow_more_pulses] {
    every name: Text { pulses_of(@slides, name) >= pulses_of(old @slides, name) }
  }

pub Ledger is Json { is_saved = true }

pub fn Ledger.new(now: Moment) -> Ledger {
  Ledger { seen_at: now, warmth: Warmth.new(), slides: Map() }
}

// Whether the keeper could have saved these numbers. No odometer reaches such a total in centuries
// of polls, and there's as much room again before it overflows.
pub fn Ledger.is_plausible(self) -> Bool {
  times = [
    @warmth.stood else 0s,
    @warmth.warm_up_paused,
    @warmth.worked,
    @warmth.work_paused,
    @warmth.spell else 0s,
    @pending?.age else 0s,
    @rest,
    @pulsed_at?.uptime else 0s,
  ]
  totals = @slides.map((_, slide) => slide.travel) + [@warmth.moved]
  times.all(time => time >= 0s)
    and totals.all(total => total < i128(1) << 126)
    and @slides.all((_, slide) => slide.interrupted_pulses <= max_interruptions)
}

// Takes in a status, and returns how the pending command ended, if it has.
pub fn Ledger.observe(edit self, tables: Tables, status: Status, now: Moment) -> Ended? {
  spec ends_warm_up = completes_last_stage(old @pending, status.command)
  spec passed = max(now - old @seen_at, old @seen_at - now)
  spec spell = spell_at(tables, status, old @warmth.spell, passed)
  spec counted = min(passed, max((spell else 0s) - 10s, 0s))
  spec is_at_work = counted > 0s
  spec max_pause = 1m * Int(tables.max_pause_minutes)
  claim every name: Text {
    if not confirms_pulse(tables, old @pending, status.command, name) {
      keeps_travel(old @slides, @slides, name)
        and was_ever_oiled(@slides, name) == was_ever_oiled(old @slides, name)
        and tries_of(@slides, name) == tries_after(tables, old self, status, name)
        and pulses_of(@slides, name) >= pulses_of(old @slides, name)
    }
  }

  // No travel is lost or made up. A confirmed pulse takes off only what came before it.
  claim every name, reading in status.odometers_mm {
    was_oiled = confirms_pulse(tables, old @pending, status.command, name)
    oiled_for = if was_oiled { travel_before_pulse(old @slides, name) } else { 0 }
    @slides.get(name) is some(slide)
      and slide.odometer == reading
      and slide.travel == travel_at(old @slides, name, reading) - oiled_for
  }

  claim @warmth.moved
    == total_distance(old @slides, status.odometers_mm)
      + if ends_warm_up { 0 } else { old @warmth.moved }

  // Credit comes from a completed stage, and runs out while no stage is running. No stage accounts
  // for more than its own length of the time between two statuses.
  spec paused = old @warmth.warm_up_paused
    + max(passed - running_stage_length(old @pending, status.command), 0s)
  claim if @warmth.resume_at is some(next) {
    (old @warmth.resume_at == next and paused <= max_pause)
      or (completes_stage_before(old @pending, status.command, next)
        and @warmth.warm_up_paused <= max_pause)
  }

  // A spindle that has stood for as long as any routine asks has no credit left.
  claim if @warmth.resume_at is not none {
    every routine in tables.routines {
      @warmth.warm_up_paused < 1m * Int(routine.after_idle_minutes)
    }
  }

  // Pauses add up until a stage is completed, so one that's cut short wins no time back.
  claim @warmth.warm_up_paused
    == (since_stage_ended(old @pending, status.command, passed) else paused)

  // Standing time keeps up with the clock, until a last stage or enough work starts it again.
  claim @seen_at == now
  claim @warmth.stood
    == if ends_warm_up {
      since_stage_ended(old @pending, status.command, passed)
    } else if is_at_work and @warmth.worked >= 1m * Int(tables.warming_work_minutes) {
      0s
    } else {
      (old @warmth.stood).map(earlier => earlier + passed)
    }

  // Only a spell's time after its first 10 s is work. The rest is a pause, and a long one ends
  // work.
  spec work_pause = old @warmth.work_paused + (passed - counted)
  claim @warmth.spell == spell
  claim @warmth.work_paused == if is_at_work { 0s } else { work_pause }
  claim {
    kept = if ends_work(tables, work_pause) { 0s } else { old @warmth.worked }
    @warmth.worked == if is_at_work { kept + counted } else { kept }
  }

  // A command stays the one that was sent until it ends, and it ages with the clock too.
  claim if @pending is some(sent) {
    verdict = if status.command?.id == sent.id {
      none
    } else if excuses_refusal(old self, status, sent.id) {
      Verdict.interrupted
    } else {
      old @pending?.verdict
    }

    old @pending is some(was) and sent == Pending { ..was, age: was.age + passed, verdict }
  }

  claim if old @pending is some(was) {
    (@pending is none)
      == (status.command is some(latest) and latest.id == was.id and latest.state is not :running)
  }

  // Only the first report of a stop changes what's barred.
  spec stop = new_stop(old self, status)
  claim if stop is none { keeps_stops(old self, self) } else { @last_stop == stop }
  claim if stop is some(latest) { bars_both_kinds(tables, old self, self, status, latest) }

  // A clock that's set back counts as time passing, so that it can only make a spindle look colder.
  elapsed = (now - @seen_at).abs()
  @seen_at = now
  work = @warmth.follow_spell(tables, status, elapsed)
  @pass_time(tables, elapsed, work, status.command)
  if work > 0s { @warmth.add_work(tables, work) }
  distance = read_odometers(edit @slides, status.odometers_mm)

  @explain_refusal(status)
  if status.stop() is some(seen) { @take_in_stop(tables, seen) }
  ended = if status.command is some(report) { @settle(tables, report) } else { none }

  // This comes last, since the slides may have moved after a warm-up that has only now been heard
  // of.
  @warmth.add_travel(distance)
  ended
}

// Takes in the machine's report, and returns how the pending command ended, if it has.
fn Ledger.settle(edit self, tables: Tables, report: Report) -> Ended? {
  evidence = verdicts.evidence_in(report, tables.oil)
  if @canceled_pulse?.id == report.id and report.state is not :running { @recount(evidence) }

  pending = try @pending
  if report.id != pending.id { return none }
  if report.state is :running {
    @weigh(evidence)
    return none
  }

  @pending = none
  if report.state is :completed {
    match pending.task {
      :warm(step) => {
        // The news may be old, so the stage is taken to have ended as early as it could have.
        @warmth.complete(tables, step, ago: max(pending.age - 1s * Int(step.stage().seconds), 0s))
        return Ended { task: pending.task, outcome: :completed }
      }
      :oil(name) => if @slides[name].finish_pulse(tables.oil, report.peak_kpa) {
        return Ended { task: pending.task, outcome: :confirmed }
      }
    }
  }

  verdict = verdicts.conclude(verdicts.weigh(evidence, pending.verdict))
  if pending.task is :oil(name) { move_count(edit @slides[name], from: :failed, to: verdict) }
  outcome: Outcome = match verdict {
    :interrupted => :interrupted
    :failed => if report.state is :completed { :unconfirmed } else { :canceled }
  }

  Ended { task: pending.task, outcome }
}

// Records a command that's about to be sent.
pub fn Ledger.begin(edit self, id: Str, grant: Grant, task: Task, permission: Permission) {
  claim @pending == Pending { id, grant, permission, task }
  claim if task is :oil(name) {
    @slides[name].failed_pulses == (old @slides)[name].failed_pulses + 1
      and @slides[name].travel_at_pulse == @slides[name].travel
  }

  if task is :oil(name) {
    edit slide = @slides.get(name) else panic("a pulse is only begun on a known slide")
    slide.begin_pulse()
    @canceled_pulse = none
  }

  @pending = Pending { id, grant, permission, task }
}

// Records that the machine has accepted the cancel of this command, which earns nothing.
pub fn Ledger.abandon(edit self, id: Str, rest: Duration) {
  claim every name: Text {
    is_interrupted = old @pending is some(sent)
      and sent.id == id
      and sent.task == :oil(name)
      and sent.verdict == :interrupted
    tries = tries_of(old @slides, name)
    tries_of(@slides, name) == if is_interrupted { max(tries - 1, 0) } else { tries }
  }

  if @pending is some(sent) and sent.id == id {
    if sent.task is :oil(slide) {
      verdict = verdicts.conclude(sent.verdict)
      move_count(edit @slides[slide], from: :failed, to: verdict)
      @canceled_pulse = CanceledPulse.new(id, slide, verdict)
    }

    @last_canceled = Canceled { id, permission: sent.permission }
    @pending = none
  }

  @rest = rest
}
