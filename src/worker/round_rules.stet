// The terms of `Worker.round`'s claims. Each is about the calls that one round has made.
part of worker

// Permission

// An idle machine needs its grant, and one that's in use gets only a pulse under its oil grant, if
// its builder allows that.
spec fn is_permitted_by_poll(command: Command, tables: Tables) -> Bool {
  last gateway.status returned seen
    and if seen.in_use {
      seen.oil_grant == command.grant
        and command.motion is :pulse(_)
        and tables.oil.job_gap_seconds is not none
    } else {
      seen.grant == command.grant
    }
}

// No stop at the machine has barred its name, whether this poll or an earlier one saw that stop.
spec fn is_clear_of_stops(command: Command) -> Bool {
  any Ledger.observe(observed, _, seen, _) returned _ {
    command.grant != if seen.in_use { observed.stopped_oil_grant } else { observed.stopped_grant }
  }
}

// Holds

// A save can take seconds, so none comes between the last look for a hold and a start.
spec fn looks_for_hold_after_saving() -> Bool {
  after StateFolder.save_ledger(_, _, _) returned _ {
    not gateway.start called or StateFolder.has_order(order: :hold) called
  }
}

// Its own machine

spec fn is_own_file(own: Station, folder: StateFolder, name: Text) -> Bool {
  identical(folder, own.folder) and name == own.machine.name
}

// What's taken in

spec fn was_just_polled(status: Status, now: Moment) -> Bool {
  last gateway.status returned seen and identical(status, seen) and Clock.now returned now
}

spec fn has_observed(ledger: Ledger, situation: Situation) -> Bool {
  any Ledger.observe(observed, _, status, now) returned _ {
    identical(ledger, observed) and identical(situation.status, status) and situation.now == now
  }
}

spec fn keeps_what_it_observed(ledger: Ledger) -> Bool {
  every Ledger.observe(observed, _, _, _) returned _ {
    ledger.seen_at == observed.seen_at
      and ledger.warmth == observed.warmth
      and keeps_stops(observed, ledger)
      and every name: Text { keeps_readings(observed.slides, ledger.slides, name) }
  }
}

// What's sent

// It's what was chosen, and it's on the disk as the command that's to get the credit.
spec fn was_chosen_and_saved(command: Command, tables: Tables) -> Bool {
  last decisions.decide returned :start(task, _, permission)
    and carries_out(command.motion, task, tables)
    and last StateFolder.save_ledger(_, _, saved) returned _
    and saved.pending == Pending { id: command.id, grant: command.grant, permission, task }
}

// This doesn't use `decisions.motion_for`, so that it checks that too.
spec fn carries_out(motion: Motion, task: Task, tables: Tables) -> Bool {
  match task {
    :warm(step) => motion is :stage(stage) and stage == step.routine.stages[step.index]
    :oil(slide) => {
      motion is :pulse(pulse) and pulse.slide == slide and pulse.seconds == tables.oil.pulse_seconds
    }
  }
}

spec fn is_as_last_saved(ledger: Ledger) -> Bool {
  last StateFolder.save_ledger(_, _, saved) returned _ and is_same_but_for_reply(saved, ledger)
}

// The gap

spec fn waits_out_gap(last_pulse: MonotonicTime?, tables: Tables) -> Bool {
  last gateway.status returned seen
    and if seen.in_use and last_pulse is some(earlier) {
      tables.oil.job_gap_seconds is some(gap)
        and any Clock.monotonic returned time { time - earlier >= 1s * Int(gap) }
    }
}

spec fn restarts_gap(command: Command, last_pulse: MonotonicTime?) -> Bool {
  if command.motion is :pulse(_) {
    any Clock.monotonic returned time { last_pulse == time }
  }
}

// Counts of pulses

// No line is pumped without end. Each pulse uses up a try, and raises a bounded count.
spec fn is_counted_on_disk(command: Command, tables: Tables) -> Bool {
  if command.motion is :pulse(pulse) {
    last decisions.decide(_, decided_on, _) returned _
      and last StateFolder.save_ledger(_, _, saved) returned _
      and tries_of(decided_on.slides, pulse.slide)
        < tries_of(saved.slides, pulse.slide)
        <= tables.oil.max_tries
      and pulses_of(decided_on.slides, pulse.slide)
        < pulses_of(saved.slides, pulse.slide)
        < tables.oil.max_tries + 10
  }
}

// Only a status that confirms a pulse, or an operator's order, lowers that count.
spec fn lowers_no_count_itself(earlier: Ledger, later: Ledger) -> Bool {
  (Ledger.observe called or keeps_counts(earlier, later))
    and (Ledger.allow_more_pulses called
      or every Ledger.observe(observed, _, _, _) returned _ { keeps_counts(observed, later) })
}

spec fn keeps_counts(earlier: Ledger, later: Ledger) -> Bool {
  every name: Text {
    pulses_of(later.slides, name) >= pulses_of(earlier.slides, name)
  }
}

spec fn has_spent_retry_order() -> Bool {
  StateFolder.has_order(order: :retry_oil) returned true
    and StateFolder.remove_order(order: :retry_oil) returned _
}

// An interrupted pulse has its try back once the machine accepts the cancel.
spec fn gives_back_interrupted_try(earlier: Ledger, later: Ledger) -> Bool {
  every gateway.status(_) returned seen {
    if earlier.pending is some(sent) and sent.task is :oil(name) and seen.running_id() == sent.id {
      is_interrupted = StateFolder.has_order(order: :hold) returned true
        or (StateFolder.has_order(order: :hold) returned false
          and not permits(seen, sent.permission, sent.grant))
      if is_interrupted and gateway.cancel(id: sent.id) returned _ {
        tries_of(later.slides, name) <= max(tries_of(earlier.slides, name) - 1, 0)
      }
    }
  }
}

// The keeper can't excuse a broken line by itself.
spec fn was_interrupted_from_outside(earlier: Ledger) -> Bool {
  earlier.pending is some(sent)
    and (StateFolder.has_order(order: :hold) returned true
      or StateFolder.has_note(id: sent.id, note: :canceled_by_hold) returned true
      or any gateway.status(_) returned seen {
        not permits(seen, sent.permission, sent.grant) or excuses_refusal(earlier, seen, sent.id)
      })
}

// Cancels

// Whatever is seen running gets a cancel, unless the permission that it was sent under still
// stands, on a machine that's known not to be on hold.
spec fn cancels_unless_permitted(pending: Pending?) -> Bool {
  after gateway.status(_) returned seen {
    if seen.command is some(latest) and latest.state is :running {
      gateway.cancel(id: latest.id) called
        or (pending is some(sent)
          and sent.id == latest.id
          and permits(seen, sent.permission, sent.grant)
          and StateFolder.has_order(order: :hold) returned false)
    }
  }
}

spec fn cancels_when_contact_is_lost(pending: Pending?, last_contact: MonotonicTime) -> Bool {
  after gateway.status(_) failed _ {
    if pending is some(sent) {
      gateway.cancel(id: sent.id) called
        or any Clock.monotonic returned time { time - last_contact < 5s }
    }
  }
}

// A command is forgotten only once the machine says that it has ended, or accepts its cancel.
spec fn forgets_only_what_ended(earlier: Pending?, later: Pending?) -> Bool {
  if earlier is some(sent) {
    (later is some(kept) and kept.id == sent.id)
      or gateway.cancel(id: sent.id) returned _
      or any gateway.status(_) returned seen {
        seen.command is some(latest) and latest.id == sent.id and latest.state is not :running
      }
  }
}

// Whatever was last seen running is owed a cancel until one is accepted, whoever started it.
spec fn owes_cancel_until_accepted(earlier: Worker, later: Worker) -> Bool {
  owes_what_was_seen = every gateway.status(_) returned seen {
    if seen.command is some(latest)
        and latest.state is :running
        and not gateway.cancel(id: latest.id) returned _ {
      owes_cancel(later, latest.id)
    }
  }

  owes_what_was_owed = every id: Text {
    if owes_cancel(earlier, id) { owes_cancel(later, id) or gateway.cancel(id: id) returned _ }
  }

  owes_what_was_seen and (gateway.status returned _ or owes_what_was_owed)
}

// Whether a shutdown has to cancel this command.
spec fn owes_cancel(worker: Worker, id: Text) -> Bool {
  worker.ledger.pending?.id == id or worker.running_id == id
}
