// Decides what one machine should do next.
import ./bookings { Booking }
import ./commands { Pending, Task }
import ./ledger { Ledger, rest_time }
import ./oil { Slide }
import ./protocol { Grant, Motion, Permission, Pulse, Status }
import ./tables { Positive, Tables, minutes }
import ./verdicts { Verdict }
import ./warmth { Step }

// How long a command may run past its time before the keeper gives up on it.
const overrun_limit = 15s

pub data Situation {
  now: Moment,
  status: Status,
  is_held: Bool,
  jobs: List<Booking>,
  since_pulse: Duration?,
}

pub type Action = wait | start(Task, Grant, Permission) | cancel(id: Text, CancelReason)

pub table CancelReason | phrase: Str                           | rest: Duration | verdict: Verdict {
  grant_ended          | "the grant ended"                     | 0s             | :interrupted
  held                 | "an operator put the machine on hold" | 0s             | :interrupted
  in_use               | "the machine is in use"               | 0s             | :interrupted
  shutdown             | "the keeper is stopping"              | 0s             | :interrupted
  hold_unknown         | "there may be a hold"                 | 0s             | :failed
  no_contact           | "contact was lost"                    | 0s             | :failed
  unexpected           | "it shouldn't be running"             | rest_time      | :failed
  never_began          | "the machine didn't begin it"         | rest_time      | :failed
  overran              | "it ran past its time"                | rest_time      | :failed
}

pub table Obstacle | phrase: Str {
  held             | "on hold"
  in_use           | "in use"
  no_grant         | "no grant"
  stopped          | "stopped at the machine, needs a new grant"
  no_oil_grant     | "no oil grant"
  oiling_stopped   | "stopped at the machine, needs a new oil grant"
}

// Whether this status gives that permission under that name, and so lets its command run on.
pub spec fn permits(status: Status, permission: Permission, name: Text) -> Bool {
  match permission {
    :grant => status.grant == name and not status.in_use
    :oil_grant => status.oil_grant == name
  }
}

// Returns the reason that nothing may start now, if there is one.
pub fn Situation.obstacle(self, tables: Tables, ledger: Ledger) -> Obstacle? {
  if @is_held { return :held }
  if @status.in_use {
    if not tables.oil.allows_job_pulses() { return :in_use }
    oil_grant = @status.name_of(:oil_grant) else return :no_oil_grant
    return if ledger.stopped_oil_grant == oil_grant { :oiling_stopped } else { none }
  }

  grant = @status.grant else return :no_grant

  // Whoever pressed stop may be reaching in, so the same grant isn't used again.
  if ledger.stopped_grant == grant { :stopped } else { none }
}

// How much longer the pump has to rest before a pulse during a job.
pub fn Situation.gap_left(self, tables: Tables) -> Duration {
  gap = tables.oil.job_gap_seconds else return 0s
  rested = @since_pulse else return 0s
  max(1s * Int(gap) - rested, 0s)
}

// The machine's next stage, and when to begin so that the routine ends just ahead of the job.
pub data WarmUp { step: Step, due_at: Moment }

// Plans for the first job that needs a warm-up, since that one changes what a later job needs.
pub fn plan_warm_up(tables: Tables, ledger: Ledger, situation: Situation) -> WarmUp? {
  for job in situation.jobs {
    step = ledger.warmth.next_step(tables, ahead: max(job.start - situation.now, 0s)) else continue

    // This allows for the whole routine even if part is done, since that credit may run out.
    due_at = job.start - minutes(tables.lead_minutes) - 1s * step.routine.seconds()
    return WarmUp { step, due_at }
  }

  none
}

// A line that's already under pressure, or a stuck sensor, would confirm any pulse.
pub fn is_line_relieved(tables: Tables, status: Status) -> Bool {
  status.oil_kpa < tables.oil.confirm_kpa
}

pub data DueSlide { name: Text, slide: Slide, every_m: Positive }

// The due slides that aren't cut off, in the table's order.
pub fn slides_to_oil(tables: Tables, ledger: Ledger) -> List<DueSlide> {
  tables.oil.every_m.filter_map((name, every_m) => {
    slide = ledger.slides.get(name) else panic("a status has an odometer for every slide")
    if not slide.is_due(every_m) or slide.is_cut_off(tables.oil) { return none }
    DueSlide { name, slide, every_m }
  })
}

fn DueSlide.is_drier(self, other: DueSlide) -> Bool {
  @slide.is_drier(@every_m, other.slide, other.every_m)
}

spec fn goes_no_later(first: DueSlide, second: DueSlide) -> Bool {
  if first.slide.was_ever_oiled != second.slide.was_ever_oiled {
    return second.slide.was_ever_oiled
  }

  lead = first.slide.travel * second.every_m - second.slide.travel * first.every_m
  if first.slide.was_ever_oiled and lead != 0 { lead > 0 } else { first.name <= second.name }
}

fn driest(slides: [DueSlide]) -> DueSlide? {
  claim if result is some(chosen) { slides.has(chosen) } else { slides.is_empty() }
  claim if result is some(chosen) {
    every other in slides { goes_no_later(chosen, other) }
  }

  var best = try slides.first()
  for due in slides {
    if due.is_drier(best) or (not best.is_drier(due) and due.name < best.name) { best = due }
  }

  best
}

fn due_idle_task(tables: Tables, ledger: Ledger, situation: Situation) -> Task? {
  if is_line_relieved(tables, situation.status)
      and slides_to_oil(tables, ledger).first() is some(due) {
    return :oil(due.name)
  }

  warm_up = try plan_warm_up(tables, ledger, situation)
  if situation.now >= warm_up.due_at { :warm(warm_up.step) } else { none }
}

fn due_job_pulse(tables: Tables, ledger: Ledger, situation: Situation) -> Task? {
  if situation.gap_left(tables) > 0s or not is_line_relieved(tables, situation.status) {
    return none
  }

  due = try driest(slides_to_oil(tables, ledger))
  :oil(due.name)
}

pub fn motion_for(tables: Tables, task: Task) -> Motion {
  match task {
    :warm(step) => :stage(step.stage())
    :oil(slide) => :pulse(Pulse { slide, seconds: tables.oil.pulse_seconds })
  }
}

fn reason_to_cancel(tables: Tables, running: Pending, situation: Situation) -> CancelReason? {
  if situation.status.name_of(running.permission) != running.grant { return :grant_ended }
  if situation.is_held { return :held }
  if situation.status.in_use and running.permission is :grant { return :in_use }
  if running.age > motion_for(tables, running.task).duration() + overrun_limit { return :overran }
  none
}

// `ledger` has to have observed the situation's status already.
pub fn decide(tables: Tables, ledger: Ledger, situation: Situation) -> Action {
  spec status = situation.status
  claim if result is :start(_, grant, permission) {
    permits(status, permission, grant) and not situation.is_held
  }

  // An oil grant starts only a pulse, during a job, once the builder's gap has passed.
  claim if result is :start(task, _, :oil_grant) {
    task is :oil(_)
      and status.in_use
      and tables.oil.job_gap_seconds is some(gap)
      and if situation.since_pulse is some(rested) { rested >= 1s * Int(gap) }
  }

  // Only one thing runs at a time, and nothing starts again behind an operator who stopped it.
  claim if result is :start(_, grant, permission) {
    ledger.pending is none
      and status.command?.state != :running
      and ledger.barred_name(permission) != grant
  }

  // A running command is left alone only while the permission that it was started under lasts.
  claim if status.command is some(latest) and latest.state is :running {
    (result is :cancel(id, _) and id == latest.id)
      or (ledger.pending is some(sent)
        and sent.id == latest.id
        and permits(status, sent.permission, sent.grant)
        and not situation.is_held)
  }

  // A cancel is an interruption just when its command is running, and is held or not permitted.
  claim if result is :cancel(_, reason) {
    (reason.verdict is :interrupted)
      == (ledger.pending is some(sent)
        and status.command?.id == sent.id
        and status.command?.state == :running
        and (situation.is_held or not permits(status, sent.permission, sent.grant)))
  }

  claim if result is :start(:warm(step), _, _) {
    tables.routines.has(step.routine) and (step.index == 0 or ledger.warmth.resume_at == step)
  }

  claim if result is :start(:oil(name), _, _) {
    ledger.slides.get(name) is some(slide)
      and slide.failed_pulses < tables.oil.max_tries
      and slide.interrupted_pulses < 10
      and status.oil_kpa < tables.oil.confirm_kpa
  }

  if situation.status.running_id() is some(id) {
    if ledger.pending is some(pending) and pending.id == id {
      reason = reason_to_cancel(tables, pending, situation) else return :wait
      return :cancel(id, reason)
    }

    return :cancel(id, :unexpected)
  }

  // The machine doesn't list this command, but the request could still be on its way.
  if ledger.pending is some(pending) { return :cancel(pending.id, :never_began) }

  if situation.obstacle(tables, ledger) is not none or ledger.rest > 0s { return :wait }
  (due, permission) = if situation.status.in_use {
    (due_job_pulse(tables, ledger, situation), Permission.oil_grant)
  } else {
    (due_idle_task(tables, ledger, situation), Permission.grant)
  }

  task = due else return :wait
  grant = situation.status.name_of(permission) else panic("having no grant is an obstacle")
  :start(task, grant, permission)
}
