// What the time between two statuses does to the spindle, and the terms for claims about that.
part of ledger

fn Ledger.pass_time(edit self, tables: Tables, elapsed: Duration, work: Duration, report: Report?) {
  // A stage that's running after a silence may have only just begun, or its gateway may be stuck.
  is_running = report?.id == @pending?.id and report?.state == :running
  warming = if is_running and @pending?.task is some(:warm(step)) {
    min(elapsed, 1s * Int(step.stage().seconds))
  } else {
    0s
  }

  @warmth.pass_time(tables, elapsed, warming, work)
  @rest = max(@rest - elapsed, 0s)
  if edit @pending is some(pending) { pending.age += elapsed }
}

spec fn completes_stage_before(pending: Pending?, report: Report?, next: Step) -> Bool {
  pending is some(sent)
    and is_completed(sent, report)
    and sent.task is :warm(step)
    and step.routine == next.routine
    and step.index + 1 == next.index
}

spec fn completes_last_stage(pending: Pending?, report: Report?) -> Bool {
  pending is some(sent)
    and is_completed(sent, report)
    and sent.task is :warm(step)
    and step.index + 1 == step.routine.stages.size
}

// The length of the pending stage, if it's reported as running.
spec fn running_stage_length(pending: Pending?, report: Report?) -> Duration {
  sent = pending else return 0s
  :warm(step) = sent.task else return 0s
  is_running = report is some(latest) and latest.id == sent.id and latest.state is :running
  if is_running { 1s * Int(step.routine.stages[step.index].seconds) } else { 0s }
}

// The longest that it can have been since the pending stage ended, if it's reported as completed.
spec fn since_stage_ended(pending: Pending?, report: Report?, passed: Duration) -> Duration? {
  sent = try pending
  :warm(step) = sent.task else return none
  if not is_completed(sent, report) { return none }
  max(sent.age + passed - 1s * Int(step.routine.stages[step.index].seconds), 0s)
}

// A spell lasts while the machine is watched in use, at its slowest stage's speed or more.
spec fn spell_at(tables: Tables, status: Status, before: Seconds?, passed: Duration) -> Duration? {
  is_slow = every routine in tables.routines {
    every stage in routine.stages { status.spindle_rpm < stage.rpm }
  }

  if is_slow or not status.in_use { return none }
  if before is some(length) and passed <= 5s { length + passed } else { 0s }
}

spec fn ends_work(tables: Tables, pause: Duration) -> Bool {
  pause > 1m * Int(tables.max_pause_minutes)
    or any routine in tables.routines { pause >= 1m * Int(routine.after_idle_minutes) }
}
