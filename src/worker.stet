// The task that tends one machine: it polls, decides, and sends what was decided.
import tasks
import uuid
import ./clocks
import ./commands { Pending, Task }
import ./decisions { CancelReason, Situation, permits }
import ./disk
import ./gateway
import ./ledger {
  Ledger, excuses_refusal, is_same_but_for_reply, keeps_readings, keeps_stops, pulses_of, tries_of,
}
import ./protocol { Command, Grant, Motion, Permission, Status, Stop, contact_limit }
import ./readiness { Row }
import ./retry_order { RetryOrder }
import ./schedule { Schedule }
import ./shop { Machine }
import ./state_folder { Note, StateFolder }
import ./station { Attendant, Station, attend }
import ./tables { Tables }
import ./verdicts { Evidence }

const save_interval = 1m

// The longest from a poll until its command is sent: three looks for orders, a save and the call.
const send_limit = disk.patience * 3 + state_folder.ledger_limit + gateway.call_timeout

pub type Worker {
  station: Station,
  ledger: Ledger,
  saved: Ledger,
  missed_stops: List<Stop>,  // what a lookout saw in this ledger's place
  retry_order: RetryOrder = RetryOrder.new(),
  last_contact: MonotonicTime,
  last_pulse: MonotonicTime? = none,  // the ledger's `pulsed_at`, by a clock that can't be set
  running_id: Text? = none,           // what the latest status showed running, until it's canceled
  situation: Situation? = none,       // what the latest round saw, if it got that far
}
  claim every method {
    identical(@station.machine, old @station.machine)
      and identical(@station.folder, old @station.folder)
  }

// This doesn't use `decisions.motion_for`, so that it checks that too.
spec fn carries_out(motion: Motion, task: Task, tables: Tables) -> Bool {
  match task {
    :warm(step) => motion is :stage(stage) and stage == step.routine.stages[step.index]
    :oil(slide) => {
      motion is :pulse(pulse) and pulse.slide == slide and pulse.seconds == tables.oil.pulse_seconds
    }
  }
}

// Whether a shutdown has to cancel this command.
spec fn owes_cancel(worker: Worker, id: Text) -> Bool {
  worker.ledger.pending?.id == id or worker.running_id == id
}

pub fn Worker.new(take machine: Machine, folder: StateFolder) -> Worker {
  claim if succeeds {
    any StateFolder.load_ledger(_, name) returned found {
      name == result.station.machine.name
        and if found is some(ledger) { identical(result.ledger, ledger) }
    }
  }

  ledger = folder.load_ledger(machine.name) else Ledger.new(Clock.now())
  missed_stops = ledger.missed_stops(folder.load_stops(machine.name))
  Worker {
    station: Station.new(machine, folder),
    ledger,
    saved: ledger,
    missed_stops,
    last_contact: Clock.monotonic(),
  }
}

// Tends the machine until the task is canceled, and then cancels what's running on it.
pub fn Worker.run(edit self) {
  @recall_last_pulse()
  @recall_notes()
  for stop in @missed_stops { @ledger.recall_stop(@station.machine.tables, stop) }
  attend(edit self)
}

Worker is Attendant {
  fn station(self) -> read Station { @station }

  fn on_poll(edit self) {
    // A pulse that `hold` canceled looks like a fault if its gateway has gone quiet or restarted.
    @weigh_note(:canceled_by_hold, :canceled_by_hold)
    @try_round()
    @save_if_due(:between_rounds) catch _ {}  // It's tried again after the next round.
  }

  fn before_shutdown(edit self) {}
  fn cancel_at_shutdown(edit self) { @cancel_all(:shutdown) }
  fn save_at_shutdown(edit self) { @save(@ledger) }
}

pub fn Worker.has_stopped_cleanly(self) -> Bool {
  claim if result {
    every id: Text { not owes_cancel(self, id) }
  }

  not @may_be_running() and @saved == @ledger
}

fn Worker.may_be_running(self) -> Bool { @ledger.pending is not none or @running_id is not none }

fn Worker.recall_last_pulse(edit self) {
  if @ledger.pending is some(sent) and sent.task is :oil(_) {
    latest = clocks.Reading { date: min(@ledger.seen_at + send_limit, Clock.now()), uptime: none }
    @ledger.date_pulse(@station.folder.pulse_sent_at(@station.machine.name, sent.id) else latest)
  }

  sent_at = @ledger.pulsed_at else return
  ago = clocks.read_both().since(sent_at)
  @last_pulse = Clock.monotonic() - ago
}

// These notes say what happened to the pending pulse after it was saved.
fn Worker.recall_notes(edit self) {
  @weigh_note(:canceled_for_fault, :cancel_sent(:failed, is_shutting_down: false))
  if @is_pulse_noted(:refused) { @ledger.mark_refused() }
}

// The disk may be slow, so the note is only read if it would matter.
fn Worker.weigh_note(edit self, note: Note, evidence: Evidence) {
  if evidence.changes(@ledger.pending?.verdict) and @is_pulse_noted(note) {
    @ledger.weigh(evidence)
  }
}

fn Worker.is_pulse_noted(self, note: Note) -> Bool {
  sent = @ledger.pending else return false
  sent.task is :oil(_) and @station.folder.has_note(@station.machine.name, sent.id, note)
}

// A failed round never ends the task. Its trouble goes on the board, and in the log when it's news.
fn Worker.try_round(edit self) {
  // A row says `ready` only after a poll that was answered, and is dated by that poll.
  claim before StateFolder.publish_row(_, name, row, _) {
    name == old @station.machine.name
      and if row.readiness is :ready {
        any Ledger.observe(observed, _, status, now) returned _ {
          readiness.needs_no_care(old @station.machine.tables, observed)
            and not status.in_use
            and row.as_of == now
        }
      }
  }

  var trouble: Text? = none
  @situation = none
  @round() catch e { trouble = "{e}" }
  @station.report(@row(), trouble, may_owe_cancel: @may_be_running(), all_clear: "working again")
}

fn Worker.row(self) -> Row {
  // The oil that a machine was due for is still due while it isn't answering.
  overdue = @retry_order.overdue_oil(@station, @ledger)
  situation = @situation else return @station.unknown_row(overdue)
  readiness.row_for(@station.machine.tables, @ledger, situation, overdue)
}

fn Worker.round(edit self) {
  // Nothing starts on hold, or without a permission that was just seen. An idle machine needs its
  // grant, and one that's in use gets only a pulse under its oil grant, if its builder allows that.
  claim before gateway.start(machine, command) {
    last gateway.status returned seen
      and if seen.in_use {
        seen.oil_grant == command.grant
          and command.motion is :pulse(_)
          and machine.tables.oil.job_gap_seconds is not none
      } else {
        seen.grant == command.grant
      }
  }

  claim before gateway.start(_, _) { last StateFolder.has_order(order: :hold) returned false }

  // Nor under a name that a stop at the machine barred, whether this poll or an earlier saw it.
  claim before gateway.start(_, command) {
    any Ledger.observe(observed, _, seen, _) returned _ {
      command.grant != if seen.in_use { observed.stopped_oil_grant } else { observed.stopped_grant }
    }
  }

  // No job pulse is sent within the builder's gap. Each pulse starts that again, answered or not.
  claim before gateway.start(machine, _) {
    last gateway.status returned seen
      and if seen.in_use and old @last_pulse is some(earlier) {
        machine.tables.oil.job_gap_seconds is some(gap)
          and any Clock.monotonic returned time { time - earlier >= 1s * Int(gap) }
      }
  }

  claim after gateway.start(_, command) returned _ {
    if command.motion is :pulse(_) {
      any Clock.monotonic returned time { @last_pulse == time }
    }
  }

  claim after gateway.start(_, command) failed _ {
    if command.motion is :pulse(_) {
      any Clock.monotonic returned time { @last_pulse == time }
    }
  }

  claim @last_pulse == old @last_pulse or any Clock.monotonic returned time { @last_pulse == time }

  // A save can take seconds, so none comes between the last look for a hold and a start.
  claim after StateFolder.save_ledger(_, _, _) returned _ {
    not gateway.start called or StateFolder.has_order(order: :hold) called
  }

  claim before StateFolder.has_order(_, _, _) { gateway.start never called }

  // All that a round asks, saves and sends is about its own machine.
  spec own = old @station.machine
  claim before gateway.status(machine) { identical(machine, own) }
  claim before gateway.start(machine, _) { identical(machine, own) }
  claim before gateway.cancel(machine, _, _) { identical(machine, own) }
  claim before StateFolder.has_order(folder, name, _) {
    identical(folder, old @station.folder) and name == own.name
  }

  claim before StateFolder.remove_order(_, name, order) { name == own.name and order is :retry_oil }
  claim before StateFolder.save_ledger(folder, name, _) {
    identical(folder, old @station.folder) and name == own.name
  }

  // The ledger takes in the status that was just polled, and the rules decide on the two together.
  claim Ledger.observe.calls.size <= 1
  claim before Ledger.observe(ledger, tables, status, now) {
    identical(ledger, old @ledger)
      and identical(tables, own.tables)
      and last gateway.status returned seen
      and identical(status, seen)
      and Clock.now returned now
  }

  claim before decisions.decide(tables, ledger, situation) {
    identical(tables, own.tables)
      and any Ledger.observe(observed, _, status, now) returned _ {
        identical(ledger, observed) and identical(situation.status, status) and situation.now == now
      }
  }

  // What it took in is still there for the next round.
  claim every Ledger.observe(observed, _, _, _) returned _ {
    @ledger.seen_at == observed.seen_at
      and @ledger.warmth == observed.warmth
      and keeps_stops(observed, @ledger)
      and every name: Text { keeps_readings(observed.slides, @ledger.slides, name) }
  }

  // What's sent is what was chosen, and it's on the disk as the command that's to get the credit.
  claim gateway.start.calls.size <= 1
  claim before gateway.start(_, command) {
    last decisions.decide returned :start(task, _, permission)
      and carries_out(command.motion, task, own.tables)
      and last StateFolder.save_ledger(_, _, saved) returned _
      and saved.pending == Pending { id: command.id, grant: command.grant, permission, task }
  }

  claim not gateway.start called
    or (last StateFolder.save_ledger(_, _, saved) returned _
      and is_same_but_for_reply(saved, @ledger))

  // A pulse uses up a try on the disk before it's sent, and an operator's order is spent first.
  claim before gateway.start(_, command) {
    if command.motion is :pulse(pulse) {
      last decisions.decide(_, decided_on, _) returned _
        and last StateFolder.save_ledger(_, _, saved) returned _
        and tries_of(decided_on.slides, pulse.slide)
          < tries_of(saved.slides, pulse.slide)
          <= own.tables.oil.max_tries
    }
  }

  // No line is pumped without end. Each pulse raises a bounded count on the disk before it's sent,
  // and only a status that confirms a pulse, or an operator's order, lowers that count.
  claim before gateway.start(_, command) {
    if command.motion is :pulse(pulse) {
      last decisions.decide(_, decided_on, _) returned _
        and last StateFolder.save_ledger(_, _, saved) returned _
        and pulses_of(decided_on.slides, pulse.slide)
          < pulses_of(saved.slides, pulse.slide)
          < own.tables.oil.max_tries + 10
    }
  }

  claim Ledger.observe called or every name: Text {
    pulses_of(@ledger.slides, name) >= pulses_of(old @ledger.slides, name)
  }

  claim Ledger.allow_more_pulses called
    or every Ledger.observe(observed, _, _, _) returned _ {
      every name: Text {
        pulses_of(@ledger.slides, name) >= pulses_of(observed.slides, name)
      }
    }

  claim before Ledger.allow_more_pulses(_) {
    StateFolder.has_order(order: :retry_oil) returned true
      and StateFolder.remove_order(order: :retry_oil) returned _
  }

  // An interrupted pulse has its try back once the machine accepts the cancel.
  claim every gateway.status(_) returned seen {
    if old @ledger.pending is some(sent)
        and sent.task is :oil(name)
        and seen.running_id() == sent.id {
      is_interrupted = StateFolder.has_order(order: :hold) returned true
        or (StateFolder.has_order(order: :hold) returned false
          and not permits(seen, sent.permission, sent.grant))
      if is_interrupted and gateway.cancel(id: sent.id) returned _ {
        tries_of(@ledger.slides, name) <= max(tries_of(old @ledger.slides, name) - 1, 0)
      }
    }
  }

  // The keeper can't excuse a broken line by itself. Each interruption comes from outside.
  claim before Ledger.weigh(ledger, evidence) {
    if verdicts.weigh(evidence, ledger.pending?.verdict) == :interrupted {
      old @ledger.pending is some(sent)
        and (StateFolder.has_order(order: :hold) returned true
          or StateFolder.has_note(id: sent.id, note: :canceled_by_hold) returned true
          or any gateway.status(_) returned seen {
            not permits(seen, sent.permission, sent.grant)
              or excuses_refusal(old @ledger, seen, sent.id)
          })
    }
  }

  // Whatever is seen running gets a cancel, unless the permission that it was sent under still
  // stands, on a machine that's known not to be on hold.
  claim after gateway.status(_) returned seen {
    if seen.command is some(latest) and latest.state is :running {
      gateway.cancel(id: latest.id) called
        or (old @ledger.pending is some(sent)
          and sent.id == latest.id
          and permits(seen, sent.permission, sent.grant)
          and StateFolder.has_order(order: :hold) returned false)
    }
  }

  // A pending command also gets one after 5 s without a status.
  claim after gateway.status(_) failed _ {
    if old @ledger.pending is some(sent) {
      gateway.cancel(id: sent.id) called
        or any Clock.monotonic returned time { time - old @last_contact < 5s }
    }
  }

  // A command is forgotten only once the machine says that it has ended, or accepts its cancel.
  claim every gateway.start(_, command) returned _ { @ledger.pending?.id == command.id }
  claim every gateway.start(_, command) failed _ { @ledger.pending?.id == command.id }
  claim if old @ledger.pending is some(sent) {
    (@ledger.pending is some(kept) and kept.id == sent.id)
      or gateway.cancel(id: sent.id) returned _
      or any gateway.status(_) returned seen {
        seen.command is some(latest) and latest.id == sent.id and latest.state is not :running
      }
  }

  // Whatever was last seen running is owed a cancel until one is accepted, whoever started it.
  claim every gateway.status(_) returned seen {
    if seen.command is some(latest)
        and latest.state is :running
        and not gateway.cancel(id: latest.id) returned _ {
      owes_cancel(self, latest.id)
    }
  }

  claim gateway.status returned _ or every id: Text {
    if owes_cancel(old self, id) { owes_cancel(self, id) or gateway.cancel(id: id) returned _ }
  }

  status = @poll() catch e {
    @cancel_if_out_of_contact()
    fail e
  }

  now = Clock.now()
  if @ledger.observe(@station.machine.tables, status, now) is some(ended) {
    @station.log("{ended.task} was {ended.outcome.phrase}")
  }

  // A hold that can't be looked for may be there.
  is_held = @station.folder.has_order(@station.machine.name, :hold) catch e {
    if status.running_id() is some(id) { @cancel(id, :hold_unknown) }
    @cancel_pending(:hold_unknown)
    fail e
  }

  jobs = Schedule.next_jobs(@station.machine.name, now)
  since_pulse = if @last_pulse is some(sent_at) { Clock.monotonic() - sent_at } else { none }
  situation = Situation { now, status, is_held, jobs, since_pulse }
  @situation = situation
  match decisions.decide(@station.machine.tables, @ledger, situation) {
    :wait => {}
    // A retry may change what's due, so it's taken below, and the next round decides afresh.
    :start(task, grant, permission) => if not @retry_order.is_waiting(@station, @ledger) {
      @start(task, grant, permission)
    }
    :cancel(id, reason) => @cancel(id, reason)
  }

  if @ledger.pending is none { @retry_order.carry_out(@station, edit @ledger) }
  @save_if_due(:after_decision)
}

fn Worker.poll(edit self) -> Status {
  claim never uses gateway.cancel
  claim identical(@ledger, old @ledger)
  claim if fails {
    @last_contact == old @last_contact
  } else {
    any Clock.monotonic returned time { time == @last_contact }
  }

  status = gateway.status(@station.machine)
  @last_contact = Clock.monotonic()
  @running_id = status.running_id()
  status
}

// A grant that can't be seen may have ended. One lost poll isn't worth a stage, though.
fn Worker.cancel_if_out_of_contact(edit self) {
  claim @last_contact == old @last_contact

  if Clock.monotonic() - @last_contact < contact_limit { return }
  canceled = @ledger.pending?.task
  @cancel_all(:no_contact)
  @save_if_due(:after_lost_contact(canceled))
}

// The command is saved first, so that after a crash the keeper knows of everything that it sent.
fn Worker.start(edit self, task: Task, grant: Grant, permission: Permission) {
  claim before gateway.start(_, command) {
    last StateFolder.save_ledger(_, _, saved) returned _ and saved.pending?.id == command.id
  }

  id = "{uuid.v4(Random.bytes(16))}"
  var begun = copy @ledger
  begun.begin(id, grant, task, permission)
  @save(begun)

  // The gateway refuses a start if anything else has changed meanwhile, but it knows of no holds.
  if @station.folder.has_order(@station.machine.name, :hold) { return }
  @ledger = begun
  @station.log("starting {task}")
  command = Command { id, grant, motion: decisions.motion_for(@station.machine.tables, task) }
  gateway.start(@station.machine, command) catch e {
    if task is :oil(_) {
      if e.was_refused {
        @ledger.mark_refused()
        @station.folder.leave_note(@station.machine.name, id, :refused)
      }

      @begin_gap(id)
    }

    fail e
  }

  if task is :oil(_) { @begin_gap(id) }
}

// The gap doesn't run from the poll, since saving and sending a pulse can take seconds.
fn Worker.begin_gap(edit self, id: Str) {
  now = clocks.read_both()
  @ledger.date_pulse(now)
  @last_pulse = Clock.monotonic()
  if @station.machine.tables.oil.allows_job_pulses() {
    @station.folder.note_pulse(@station.machine.name, id, now)
  }
}

fn Worker.cancel(edit self, id: Str, reason: CancelReason) {
  claim before Ledger.abandon(_, forgotten, _) { gateway.cancel(id: forgotten) returned _ }
  claim gateway.cancel(id: id) called and succeeds == gateway.cancel(id: id) returned _
  claim @ledger.pending?.id
    == if succeeds and old @ledger.pending?.id == id { none } else { old @ledger.pending?.id }
  claim every name: Text { keeps_readings(old @ledger.slides, @ledger.slides, name) }
  claim if old @ledger.pending is some(sent) and sent.id == id and sent.task is :oil(name) {
    if succeeds and (sent.verdict else reason.verdict) is :interrupted {
      tries_of(@ledger.slides, name) == max(tries_of(old @ledger.slides, name) - 1, 0)
    }
  }

  @record_cancel(id, reason)
  gateway.cancel(@station.machine, id)
  if @running_id == id { @running_id = none }
  @weigh_note(:canceled_by_hold, :canceled_by_hold)
  what = if @ledger.pending is some(sent) and sent.id == id {
    "{sent.task}"
  } else {
    "command {id}"
  }

  @ledger.abandon(id, reason.rest)
  @station.log("canceled {what}, since {reason.phrase}")
}

// This comes before the cancel, which may arrive even if its call fails or the keeper crashes.
fn Worker.record_cancel(edit self, id: Str, reason: CancelReason) {
  sent = @ledger.pending else return
  evidence = Evidence.cancel_sent(reason.verdict, is_shutting_down: tasks.is_canceled())
  if sent.id != id or not evidence.changes(sent.verdict) { return }
  if reason.verdict is :failed and sent.task is :oil(_) {
    @station.folder.leave_note(@station.machine.name, id, :canceled_for_fault)
  }

  @ledger.weigh(evidence)
}

fn Worker.cancel_pending(edit self, reason: CancelReason) {
  if @ledger.pending is some(sent) { @cancel(sent.id, reason) }
}

// With no status to go by, there may be two commands to cancel, and each gets its try.
fn Worker.cancel_all(edit self, reason: CancelReason) {
  @cancel_pending(reason) catch e {
    @cancel_stray()
    fail e
  }

  @cancel_stray()
}

fn Worker.cancel_stray(edit self) {
  if @running_id is some(id) and @ledger.pending?.id != id { @cancel(id, :unexpected) }
}

// Where a worker asks whether to save. It always saves before a start, and at shutdown.
type SavePoint = after_decision | after_lost_contact(canceled: Task?) | between_rounds

// Nothing is synced to disk while a command runs, since a slow sync would delay its cancel.
fn Worker.save_if_due(edit self, point: SavePoint) {
  has_new_stop = @ledger.last_stop != @saved.last_stop
  is_due = match point {
    :after_decision => {
      @ledger.pending is none
        and (has_new_stop
          or @saved.pending is not none
          or @ledger.slides != @saved.slides
          or (@ledger.seen_at - @saved.seen_at).abs() >= save_interval)
    }
    // No round gets as far as a decision until contact returns, and a power cut may come first.
    :after_lost_contact(canceled) => canceled is some(:oil(_))
    // The round that saw the stop may have failed, and its gateway may forget it.
    :between_rounds => has_new_stop and @running_id is none
  }

  if is_due { @save(@ledger) }
}

fn Worker.save(edit self, take ledger: Ledger) {
  @station.folder.save_ledger(@station.machine.name, ledger)
  @saved = ledger
}
