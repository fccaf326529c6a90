// The task that tends one machine: it polls, decides, and sends what was decided.
part worker/round_rules

import tasks
import uuid
import ./clocks
import ./commands { Pending, Task }
import ./decisions { CancelReason, Situation, permits }
import ./disk
import ./gateway
import ./ledger {
  Ledger, excuses_refusal, is_same_but_for_reply, keeps_readings, keeps_stops, pulses_of, tries_of,
}
import ./protocol { Command, Grant, Motion, Permission, Status, Stop, contact_limit }
import ./readiness { Row }
import ./retry_order { RetryOrder }
import ./schedule { Schedule }
import ./shop { Machine }
import ./state_folder { Note, StateFolder }
import ./station { Attendant, Station, attend }
import ./tables { Tables }
import ./verdicts { Evidence }

const save_interval = 1m

// The longest from a poll until its command is sent: three looks for orders, a save and the call.
const send_limit = disk.patience * 3 + state_folder.ledger_limit + gateway.call_timeout

pub type Worker {
  station: Station,
  ledger: Ledger,
  saved: Ledger,
  missed_stops: List<Stop>,  // what a lookout saw in this ledger's place
  retry_order: RetryOrder = RetryOrder.new(),
  last_contact: MonotonicTime,
  last_pulse: MonotonicTime? = none,  // the ledger's `pulsed_at`, by a clock that can't be set
  running_id: Text? = none,           // what the latest status showed running, until it's canceled
  situation: Situation? = none,       // what the latest round saw, if it got that far
}
  claim every method {
    identical(@station.machine, old @station.machine)
      and identical(@station.folder, old @station.folder)
  }

pub fn Worker.new(take machine: Machine, folder: StateFolder) -> Worker {
  claim if succeeds {
    any StateFolder.load_ledger(_, name) returned found {
      name == result.station.machine.name
        and if found is some(ledger) { identical(result.ledger, ledger) }
    }
  }

  ledger = folder.load_ledger(machine.name) else Ledger.new(Clock.now())
  missed_stops = ledger.missed_stops(folder.load_stops(machine.name))
  Worker {
    station: Station.new(machine, folder),
    ledger,
    saved: ledger,
    missed_stops,
    last_contact: Clock.monotonic(),
  }
}

// Tends the machine until the task is canceled, and then cancels what's running on it.
pub fn Worker.run(edit self) {
  @recall_last_pulse()
  @recall_notes()
  for stop in @missed_stops { @ledger.recall_stop(@station.machine.tables, stop) }
  attend(edit self)
}

Worker is Attendant {
  fn station(self) -> read Station { @station }

  fn on_poll(edit self) {
    // A pulse that `hold` canceled looks like a fault if its gateway has gone quiet or restarted.
    @weigh_note(:canceled_by_hold, :canceled_by_hold)
    @try_round()
    @save_if_due(:between_rounds) catch _ {}  // It's tried again after the next round.
  }

  fn before_shutdown(edit self) {}
  fn cancel_at_shutdown(edit self) { @cancel_all(:shutdown) }
  fn save_at_shutdown(edit self) { @save(@ledger) }
}

pub fn Worker.has_stopped_cleanly(self) -> Bool {
  claim if result {
    every id: Text { not owes_cancel(self, id) }
  }

  not @may_be_running() and @saved == @ledger
}

fn Worker.may_be_running(self) -> Bool { @ledger.pending is not none or @running_id is not none }

fn Worker.recall_last_pulse(edit self) {
  if @ledger.pending is some(sent) and sent.task is :oil(_) {
    latest = clocks.Reading { date: min(@ledger.seen_at + send_limit, Clock.now()), uptime: none }
    @ledger.date_pulse(@station.folder.pulse_sent_at(@station.machine.name, sent.id) else latest)
  }

  sent_at = @ledger.pulsed_at else return
  ago = clocks.read_both().since(sent_at)
  @last_pulse = Clock.monotonic() - ago
}

// These notes say what happened to the pending pulse after it was saved.
fn Worker.recall_notes(edit self) {
  @weigh_note(:canceled_for_fault, :cancel_sent(:failed, is_shutting_down: false))
  if @is_pulse_noted(:refused) { @ledger.mark_refused() }
}

// The disk may be slow, so the note is only read if it would matter.
fn Worker.weigh_note(edit self, note: Note, evidence: Evidence) {
  if evidence.changes(@ledger.pending?.verdict) and @is_pulse_noted(note) {
    @ledger.weigh(evidence)
  }
}

fn Worker.is_pulse_noted(self, note: Note) -> Bool {
  sent = @ledger.pending else return false
  sent.task is :oil(_) and @station.folder.has_note(@station.machine.name, sent.id, note)
}

// A failed round never ends the task.
fn Worker.try_round(edit self) {
  // A row says `ready` only after a poll that was answered, and is dated by that poll.
  claim before StateFolder.publish_row(_, name, row, _) {
    name == old @station.machine.name
      and if row.readiness is :ready {
        any Ledger.observe(observed, _, status, now) returned _ {
          readiness.needs_no_care(old @station.machine.tables, observed)
            and not status.in_use
            and row.as_of == now
        }
      }
  }

  var trouble: Text? = none
  @situation = none
  @round() catch e { trouble = "{e}" }
  @station.report(@row(), trouble, may_owe_cancel: @may_be_running(), all_clear: "working again")
}

fn Worker.row(self) -> Row {
  // The oil that a machine was due for is still due while it isn't answering.
  overdue = @retry_order.overdue_oil(@station, @ledger)
  situation = @situation else return @station.unknown_row(overdue)
  readiness.row_for(@station.machine.tables, @ledger, situation, overdue)
}

fn Worker.round(edit self) {
  // worker/round_rules.stet defines these terms, under the same headings.
  spec own = old @station.machine

  // Permission
  claim before gateway.start(machine, command) { is_permitted_by_poll(command, machine.tables) }
  claim before gateway.start(_, command) { is_clear_of_stops(command) }

  // Holds
  claim before gateway.start(_, _) { last StateFolder.has_order(order: :hold) returned false }
  claim before StateFolder.has_order(_, _, _) { gateway.start never called }
  claim looks_for_hold_after_saving()

  // Its own machine
  claim before gateway.status(machine) { identical(machine, own) }
  claim before gateway.start(machine, _) { identical(machine, own) }
  claim before gateway.cancel(machine, _, _) { identical(machine, own) }
  claim before StateFolder.has_order(folder, name, _) { is_own_file(old @station, folder, name) }
  claim before StateFolder.save_ledger(folder, name, _) { is_own_file(old @station, folder, name) }
  claim before StateFolder.remove_order(_, name, order) { name == own.name and order is :retry_oil }

  // What's taken in
  claim Ledger.observe.calls.size <= 1
  claim before Ledger.observe(ledger, tables, status, now) {
    identical(ledger, old @ledger)
      and identical(tables, own.tables)
      and was_just_polled(status, now)
  }

  claim before decisions.decide(tables, ledger, situation) {
    identical(tables, own.tables) and has_observed(ledger, situation)
  }

  claim keeps_what_it_observed(@ledger)

  // What's sent
  claim gateway.start.calls.size <= 1
  claim before gateway.start(_, command) { was_chosen_and_saved(command, own.tables) }
  claim not gateway.start called or is_as_last_saved(@ledger)

  // The gap
  claim before gateway.start(machine, _) { waits_out_gap(old @last_pulse, machine.tables) }
  claim after gateway.start(_, command) returned _ { restarts_gap(command, @last_pulse) }
  claim after gateway.start(_, command) failed _ { restarts_gap(command, @last_pulse) }
  claim @last_pulse == old @last_pulse or any Clock.monotonic returned time { @last_pulse == time }

  // Counts of pulses
  claim before gateway.start(_, command) { is_counted_on_disk(command, own.tables) }
  claim lowers_no_count_itself(old @ledger, @ledger)
  claim before Ledger.allow_more_pulses(_) { has_spent_retry_order() }
  claim gives_back_interrupted_try(old @ledger, @ledger)
  claim before Ledger.weigh(ledger, evidence) {
    if verdicts.weigh(evidence, ledger.pending?.verdict) == :interrupted {
      was_interrupted_from_outside(old @ledger)
    }
  }

  // Cancels
  claim cancels_unless_permitted(old @ledger.pending)
  claim cancels_when_contact_is_lost(old @ledger.pending, old @last_contact)
  claim every gateway.start(_, command) returned _ { @ledger.pending?.id == command.id }
  claim every gateway.start(_, command) failed _ { @ledger.pending?.id == command.id }
  claim forgets_only_what_ended(old @ledger.pending, @ledger.pending)
  claim owes_cancel_until_accepted(old self, self)

  status = @poll() catch e {
    @cancel_if_out_of_contact()
    fail e
  }

  now = Clock.now()
  if @ledger.observe(@station.machine.tables, status, now) is some(ended) {
    @station.log("{ended.task} was {ended.outcome.phrase}")
  }

  // A hold that can't be looked for may be there.
  is_held = @station.folder.has_order(@station.machine.name, :hold) catch e {
    if status.running_id() is some(id) { @cancel(id, :hold_unknown) }
    @cancel_pending(:hold_unknown)
    fail e
  }

  jobs = Schedule.next_jobs(@station.machine.name, now)
  since_pulse = if @last_pulse is some(sent_at) { Clock.monotonic() - sent_at } else { none }
  situation = Situation { now, status, is_held, jobs, since_pulse }
  @situation = situation
  match decisions.decide(@station.machine.tables, @ledger, situation) {
    :wait => {}
    // A retry may change what's due, so it's taken below, and the next round decides afresh.
    :start(task, grant, permission) => if not @retry_order.is_waiting(@station, @ledger) {
      @start(task, grant, permission)
    }
    :cancel(id, reason) => @cancel(id, reason)
  }

  if @ledger.pending is none { @retry_order.carry_out(@station, edit @ledger) }
  @save_if_due(:after_decision)
}

fn Worker.poll(edit self) -> Status {
  claim never uses gateway.cancel
  claim identical(@ledger, old @ledger)
  claim if fails {
    @last_contact == old @last_contact
  } else {
    any Clock.monotonic returned time { time == @last_contact }
  }

  status = gateway.status(@station.machine)
  @last_contact = Clock.monotonic()
  @running_id = status.running_id()
  status
}

// A grant that can't be seen may have ended. One lost poll isn't worth a stage, though.
fn Worker.cancel_if_out_of_contact(edit self) {
  claim @last_contact == old @last_contact

  if Clock.monotonic() - @last_contact < contact_limit { return }
  canceled = @ledger.pending?.task
  @cancel_all(:no_contact)
  @save_if_due(:after_lost_contact(canceled))
}

// The command is saved first, so that after a crash the keeper knows of everything that it sent.
fn Worker.start(edit self, task: Task, grant: Grant, permission: Permission) {
  claim before gateway.start(_, command) {
    last StateFolder.save_ledger(_, _, saved) returned _ and saved.pending?.id == command.id
  }

  id = "{uuid.v4(Random.bytes(16))}"
  var begun = copy @ledger
  begun.begin(id, grant, task, permission)
  @save(begun)

  // The gateway refuses a start if anything else has changed meanwhile, but it knows of no holds.
  if @station.folder.has_order(@station.machine.name, :hold) { return }
  @ledger = begun
  @station.log("starting {task}")
  command = Command { id, grant, motion: decisions.motion_for(@station.machine.tables, task) }
  gateway.start(@station.machine, command) catch e {
    if task is :oil(_) {
      if e.was_refused {
        @ledger.mark_refused()
        @station.folder.leave_note(@station.machine.name, id, :refused)
      }

      @begin_gap(id)
    }

    fail e
  }

  if task is :oil(_) { @begin_gap(id) }
}

// The gap doesn't run from the poll, since saving and sending a pulse can take seconds.
fn Worker.begin_gap(edit self, id: Str) {
  now = clocks.read_both()
  @ledger.date_pulse(now)
  @last_pulse = Clock.monotonic()
  if @station.machine.tables.oil.allows_job_pulses() {
    @station.folder.note_pulse(@station.machine.name, id, now)
  }
}

fn Worker.cancel(edit self, id: Str, reason: CancelReason) {
  claim before Ledger.abandon(_, forgotten, _) { gateway.cancel(id: forgotten) returned _ }
  claim gateway.cancel(id: id) called and succeeds == gateway.cancel(id: id) returned _
  claim @ledger.pending?.id
    == if succeeds and old @ledger.pending?.id == id { none } else { old @ledger.pending?.id }
  claim every name: Text { keeps_readings(old @ledger.slides, @ledger.slides, name) }
  claim if old @ledger.pending is some(sent) and sent.id == id and sent.task is :oil(name) {
    if succeeds and (sent.verdict else reason.verdict) is :interrupted {
      tries_of(@ledger.slides, name) == max(tries_of(old @ledger.slides, name) - 1, 0)
    }
  }

  @record_cancel(id, reason)
  gateway.cancel(@station.machine, id)
  if @running_id == id { @running_id = none }
  @weigh_note(:canceled_by_hold, :canceled_by_hold)
  what = if @ledger.pending is some(sent) and sent.id == id {
    "{sent.task}"
  } else {
    "command {id}"
  }

  @ledger.abandon(id, reason.rest)
  @station.log("canceled {what}, since {reason.phrase}")
}

// This comes before the cancel, which may arrive even if its call fails or the keeper crashes.
fn Worker.record_cancel(edit self, id: Str, reason: CancelReason) {
  sent = @ledger.pending else return
  evidence = Evidence.cancel_sent(reason.verdict, is_shutting_down: tasks.is_canceled())
  if sent.id != id or not evidence.changes(sent.verdict) { return }
  if reason.verdict is :failed and sent.task is :oil(_) {
    @station.folder.leave_note(@station.machine.name, id, :canceled_for_fault)
  }

  @ledger.weigh(evidence)
}

fn Worker.cancel_pending(edit self, reason: CancelReason) {
  if @ledger.pending is some(sent) { @cancel(sent.id, reason) }
}

// With no status to go by, there may be two commands to cancel, and each gets its try.
fn Worker.cancel_all(edit self, reason: CancelReason) {
  @cancel_pending(reason) catch e {
    @cancel_stray()
    fail e
  }

  @cancel_stray()
}

fn Worker.cancel_stray(edit self) {
  if @running_id is some(id) and @ledger.pending?.id != id { @cancel(id, :unexpected) }
}

// Where a worker asks whether to save. It always saves before a start, and at shutdown.
type SavePoint = after_decision | after_lost_contact(canceled: Task?) | between_rounds

// Nothing is synced to disk while a command runs, since a slow sync would delay its cancel.
fn Worker.save_if_due(edit self, point: SavePoint) {
  has_new_stop = @ledger.last_stop != @saved.last_stop
  is_due = match point {
    :after_decision => {
      @ledger.pending is none
        and (has_new_stop
          or @saved.pending is not none
          or @ledger.slides != @saved.slides
          or (@ledger.seen_at - @saved.seen_at).abs() >= save_interval)
    }
    // No round gets as far as a decision until contact returns, and a power cut may come first.
    :after_lost_contact(canceled) => canceled is some(:oil(_))
    // The round that saw the stop may have failed, and its gateway may forget it.
    :between_rounds => has_new_stop and @running_id is none
  }

  if is_due { @save(@ledger) }
}

fn Worker.save(edit self, take ledger: Ledger) {
  @station.folder.save_ledger(@station.machine.name, ledger)
  @saved = ledger
}
