// Stands in for the worker of a machine whose ledger can't be used. It only polls, cancels, and
// lists the stops that it sees.
import backoff
import tasks
import ./disk
import ./gateway
import ./logbook
import ./protocol { Report, Stop }
import ./readiness { Row }
import ./schedule { Schedule }
import ./shop { Machine }
import ./state_folder { StateFolder }
import ./worker { poll_interval, shutdown_step_limit }

pub type Lookout {
  machine: Machine,
  folder: StateFolder,
  damage: Text,
  running_id: Text? = none,  // a command that was seen running, until it's known to have ended
  last_stop: Report? = none,
  unsaved_stops: List<Stop> = [],
  trouble: Text? = none,  // why the latest round failed
}

pub fn Lookout.new(take machine: Machine, folder: StateFolder, take damage: Text) -> Lookout {
  Lookout { machine, folder, damage }
}

// Watches the machine until the task is canceled.
pub fn Lookout.run(edit self) {
  claim never uses gateway.start
  claim never uses files except [
    StateFolder.publish_row,
    StateFolder.leave_note,
    StateFolder.add_stop,
  ]
  claim before StateFolder.leave_note(_, _, _, note) { note is :canceled_for_fault }
  claim before StateFolder.publish_row(_, _, row, _) { row.readiness is :unknown }

  @log("nothing will start here, since {@damage}")
  loop {
    @try_round()
    if tasks.sleep(poll_interval) is not :woke { break }
  }

  tasks.uncanceled(shutdown_step_limit, () => {
    // With no ledger, only a poll can say what to cancel, and none may have been answered yet.
    @poll() catch e { @log("{e}") }
    backoff.retry_any_failure(() => @cancel_running())
  }) catch e {
    @log("a command may still be running: {e}")
  }

  tasks.uncanceled(shutdown_step_limit, () => @save_stops()) catch e { @log("{e}") }
}

pub fn Lookout.has_stopped_cleanly(self) -> Bool {
  @running_id is none and @unsaved_stops.is_empty()
}

fn Lookout.try_round(edit self) {
  var trouble: Text? = none
  @round() catch e { trouble = "{e}" }

  // A slow sync would delay a cancel that's still owed.
  if @running_id is none {
    @save_stops() catch e { trouble = trouble else "{e}" }
  }

  @publish_row(trouble) catch e { trouble = trouble else "{e}" }
  if trouble != @trouble and not tasks.is_canceled() { @log(trouble else "watching again") }
  @trouble = trouble
}

fn Lookout.round(edit self) {
  claim before gateway.raw_status(machine, _) { identical(machine, old @machine) }
  claim before gateway.cancel(machine, _, _) { identical(machine, old @machine) }
  claim after gateway.raw_status(_, _) returned seen {
    if seen.command is some(latest) and latest.state is :running {
      gateway.cancel(id: latest.id) called
    }
  }

  @poll() catch e {
    @cancel_running()
    fail e
  }

  @cancel_running()
}

fn Lookout.poll(edit self) {
  status = gateway.raw_status(@machine)
  @running_id = status.running_id()
  if status.stop() is some(stop) and not stop.report.is_same_command(@last_stop) {
    @last_stop = stop.report
    @unsaved_stops.push(stop)
  }
}

fn Lookout.save_stops(edit self) {
  while @unsaved_stops.first() is some(stop) {
    @folder.add_stop(@machine.name, stop)
    _ = @unsaved_stops.remove(0)
  }
}

fn Lookout.cancel_running(edit self) {
  id = @running_id else return
  gateway.cancel(@machine, id)
  @folder.leave_note(@machine.name, id, :canceled_for_fault)
  @log("canceled command {id}, since the ledger can't be used")
  @running_id = none
}

fn Lookout.publish_row(self, trouble: Text?) {
  now = Clock.now()
  job = Schedule.next_jobs(@machine.name, now).first()
  var row = Row { as_of: now, readiness: :unknown, job, overdue: ["?"], notes: [@damage] }
  if trouble is some(reason) { row.notes.push(reason) }

  // Only a round that succeeded leaves nothing to cancel, and so can wait out a hung disk.
  @folder.publish_row(@machine.name, row, if trouble is none { forever } else { disk.patience })
}

fn Lookout.log(self, message: Str) { logbook.note("{@machine.name}: {message}") }
