// All that the keeper remembers about one machine, and how each status changes it.
import json { Json }
import time { Seconds }
import ./oil { Slide }
import ./protocol { Grant, Report, Status, contact_limit }
import ./tables { Millimeters, Tables }
import ./warmth { Step, Warmth }

pub type Task = warm(Step) | oil(slide: Text)

pub Task is Json

pub Task is Shown {
  fn text(self) -> Text {
    match self {
      :warm(step) => "{step}"
      :oil(slide) => "oil pulse to {slide}"
    }
  }
}

// A command that may have reached the machine, and whose end hasn't been seen.
pub data Pending { id: Text, grant: Grant, task: Task, age: Seconds = 0s }

pub data Ended { task: Task, outcome: Outcome }

pub table Outcome | phrase: Str {
  completed       | "completed"
  confirmed       | "confirmed by pressure"
  unconfirmed     | "not confirmed by pressure"
  interrupted     | "interrupted"
}

// Times are kept as durations up to `seen_at`, so an older copy still gives the right answers.
pub type Ledger {
  pub readonly seen_at: Moment,
  pub readonly warmth: Warmth,
  pub readonly slides: Map<Text, Slide>,
  pub readonly pending: Pending? = none,
  pub readonly rest: Seconds = 0s,  // how long to start nothing, after a command went wrong
}
  // Only what the machine reports can earn credit or lower a total.
  claim every method except [observe, settle, pass_time] { @warmth == old @warmth }
  claim every method except [observe, settle] {
    every name: Text { keeps_travel(old @slides, @slides, name) }
  }

pub Ledger is Json { is_saved = true }

pub spec fn keeps_travel(before: Map<Text, Slide>, after: Map<Text, Slide>, name: Text) -> Bool {
  was = before.get(name) else return true
  after.get(name) is some(now) and now.travel >= was.travel
}

// Whether the machine says that the pending command ran to its end.
spec fn is_completed(pending: Pending, report: Report?) -> Bool {
  report is some(latest) and latest.id == pending.id and latest.state is :completed
}

spec fn confirms_pulse(tables: Tables, pending: Pending?, report: Report?, name: Text) -> Bool {
  pending is some(sent)
    and sent.task is :oil(slide)
    and slide == name
    and is_completed(sent, report)
    and report is some(latest)
    and latest.peak_kpa is some(peak)
    and peak >= tables.oil.confirm_kpa
}

spec fn completes_stage_before(pending: Pending?, report: Report?, next: Step) -> Bool {
  pending is some(sent)
    and is_completed(sent, report)
    and sent.task is :warm(step)
    and step.routine == next.routine
    and step.index + 1 == next.index
}

spec fn completes_last_stage(pending: Pending?, report: Report?) -> Bool {
  pending is some(sent)
    and is_completed(sent, report)
    and sent.task is :warm(step)
    and step.index + 1 == step.routine.stages.size
}

pub fn Ledger.new(now: Moment) -> Ledger {
  Ledger { seen_at: now, warmth: Warmth.new(), slides: Map() }
}

// Takes in a status, and returns how the pending command ended, if it has.
pub fn Ledger.observe(edit self, tables: Tables, status: Status, now: Moment) -> Ended? {
  claim every name: Text {
    keeps_travel(old @slides, @slides, name)
      or confirms_pulse(tables, old @pending, status.command, name)
  }

  claim if @warmth.resume_at is some(next) {
    old @warmth.resume_at == next or completes_stage_before(old @pending, status.command, next)
  }

  // A spindle gets no warmer unless it's at work, or has completed a routine's last stage.
  claim if @warmth.stood is some(stood) {
    (old @warmth.stood is some(earlier) and stood >= earlier)
      or (status.in_use and status.spindle_rpm > 0)
      or completes_last_stage(old @pending, status.command)
  }

  // A clock that's set back counts as time passing, so that it can only make a spindle look colder.
  elapsed = (now - @seen_at).abs()
  @seen_at = now
  @pass_time(tables, elapsed)
  @warmth.add_travel(read_odometers(edit @slides, status.odometers_mm))

  // Nobody knows what the spindle did while the machine was out of contact.
  if status.in_use and status.spindle_rpm > 0 and elapsed <= contact_limit {
    @warmth.add_work(tables, elapsed)
  }

  @settle(tables, try status.command)
}

fn Ledger.pass_time(edit self, tables: Tables, elapsed: Duration) {
  @warmth.pass_time(tables, elapsed)
  @rest = max(@rest - elapsed, 0s)
  if edit @pending is some(pending) { pending.age += elapsed }
}

// Returns how far all the slides have moved since the last reading.
fn read_odometers(edit slides: Map<Text, Slide>, odometers: Map<Text, u64>) -> Millimeters {
  claim every name: Text { keeps_travel(old slides, slides, name) }

  var moved: Millimeters = 0
  for name, odometer in odometers {
    edit slide = slides.get_or_insert(name, Slide.new(odometer))
    moved += slide.read_odometer(odometer)
  }

  moved
}

fn Ledger.settle(edit self, tables: Tables, report: Report) -> Ended? {
  pending = try @pending
  if report.id != pending.id { return none }
  if report.state is :running {
    if pending.task is :warm(_) { @warmth.note_running_stage() }
    return none
  }

  @pending = none
  if report.state is not :completed { return Ended { task: pending.task, outcome: :interrupted } }
  outcome: Outcome = match pending.task {
    :warm(step) => {
      // The news may be old, so the stage is taken to have ended as early as it could have.
      @warmth.complete(tables, step, ago: max(pending.age - 1s * Int(step.stage().seconds), 0s))
      :completed
    }
    :oil(name) => {
      edit slide = @slides.get(name) else panic("a pulse is only begun on a known slide")
      is_confirmed = report.peak_kpa is some(peak) and slide.finish_pulse(tables.oil, peak)
      if is_confirmed { :confirmed } else { :unconfirmed }
    }
  }

  Ended { task: pending.task, outcome }
}

// Records a command that's about to be sent.
pub fn Ledger.begin(edit self, id: Str, grant: Grant, task: Task) {
  claim @pending == Pending { id, grant, task }
  claim if task is :oil(name) {
    @slides[name].unconfirmed_pulses == (old @slides)[name].unconfirmed_pulses + 1
  }

  if task is :oil(name) {
    edit slide = @slides.get(name) else panic("a pulse is only begun on a known slide")
    slide.begin_pulse()
  }

  @pending = Pending { id, grant, task }
}

// Records that the machine has accepted the cancel of this command, which earns nothing.
pub fn Ledger.abandon(edit self, id: Str, rest: Duration) {
  if @pending?.id == id { @pending = none }
  @rest = rest
}

pub fn Ledger.allow_more_pulses(edit self) {
  for _, edit slide in @slides { slide.allow_more_tries() }
}
