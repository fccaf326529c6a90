// How warm one spindle is, and what it has been credited with so far.
import json { Json }
import time { Seconds }
import ./protocol { Status, contact_limit }
import ./tables { Millimeters, Routine, Stage, Tables, minutes }

// How much of each spell's start doesn't count as work.
const spell_run_up = 10s

// One stage of a routine.
pub data Step is Json { routine: Routine, index: Size } where index < routine.stages.size

pub fn Step.stage(self) -> Stage { @routine.stages[@index] }

pub Step is Shown {
  fn text(self) -> Text {
    "stage {@index + 1}/{@routine.stages.size} of {@routine.name}"
  }
}

pub type Warmth {
  // The time since the spindle was last fully warm, if it ever was.
  pub readonly stood: Seconds? = none,
  // What the slides have traveled since the last full warm-up.
  pub readonly moved: Millimeters = 0,
  // The first stage of an unfinished warm-up that hasn't been completed.
  pub readonly resume_at: Step? = none,
  pub readonly warm_up_paused: Seconds = 0s,
  // How much ordinary work has counted since the last long pause.
  pub readonly worked: Seconds = 0s,
  pub readonly work_paused: Seconds = 0s,
  // How long successive polls have shown the machine in use at a working speed, if the latest did.
  pub readonly spell: Seconds? = none,
}
  // Nothing but a completed stage earns credit.
  claim every method except [complete] { @resume_at is none or @resume_at == old @resume_at }

pub Warmth is Json

pub fn Warmth.new() -> Warmth { Warmth {} }

// Takes in a poll, and returns how much of the time since the one before counts as work.
pub fn Warmth.follow_spell(
  edit self,
  tables: Tables,
  status: Status,
  elapsed: Duration,
) -> Duration {
  if not status.in_use or not tables.is_working_speed(status.spindle_rpm) {
    @spell = none
    return 0s
  }

  // Nobody knows what the spindle did while the machine was out of contact.
  length = if @spell is some(earlier) and elapsed <= contact_limit { earlier + elapsed } else { 0s }
  @spell = length
  if length > spell_run_up { min(elapsed, length - spell_run_up) } else { 0s }
}

// A running stage earns nothing yet. It only keeps the pause from growing, and doesn't end it.
pub fn Warmth.pass_time(
  edit self,
  tables: Tables,
  elapsed: Duration,
  warming: Duration,
  work: Duration,
) {
  if edit @stood is some(stood) { stood += elapsed }
  @warm_up_paused += elapsed - warming
  @work_paused += elapsed - work

  if tables.is_pause_too_long(@warm_up_paused) { @resume_at = none }
  if tables.is_pause_too_long(@work_paused) { @worked = 0s }
}

pub fn Warmth.add_travel(edit self, distance: Millimeters) { @moved += distance }

// Work has to last to count, or jogging a cold spindle would excuse it from its warm-up.
pub fn Warmth.add_work(edit self, tables: Tables, turned_for: Duration) {
  @worked += turned_for
  @work_paused = 0s
  if @worked >= minutes(tables.warming_work_minutes) {
    @stood = 0s
    @resume_at = none
  }
}

// Credits a stage that ran to its end `ago`.
pub fn Warmth.complete(edit self, tables: Tables, step: Step, ago: Duration) {
  claim if @resume_at is some(next) {
    next.routine == step.routine and next.index == step.index + 1
  }

  claim @stood == if step.index + 1 == step.routine.stages.size { ago } else { old @stood }

  @resume_at = none
  @warm_up_paused = ago
  if step.index + 1 == step.routine.stages.size {
    @stood = ago
    @moved = 0
  } else if not tables.is_pause_too_long(ago) {
    @resume_at = Step { routine: step.routine, index: step.index + 1 }
  }
}

// Returns the next stage to run for work that begins `ahead` from now, if it needs a warm-up.
pub fn Warmth.next_step(self, tables: Tables, ahead: Duration) -> Step? {
  claim if result is some(step) { step.index == 0 or @resume_at == step }
  claim if result is some(step) { tables.routines.has(step.routine) }

  // The tables may have been edited since the credit was earned.
  if @resume_at is some(step) and tables.routines.has(step.routine) { return step }
  routine = try tables.routine_for(@stood.map(stood => stood + ahead), @moved)
  Step { routine, index: 0 }
}
