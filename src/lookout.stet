// Stands in for the worker of a machine whose ledger can't be used. It only polls, cancels, and
// lists the stops that it sees.
import ./gateway
import ./protocol { Report, Stop }
import ./readiness { Row }
import ./shop { Machine }
import ./state_folder { StateFolder }
import ./station { Attendant, Station, attend }

pub type Lookout {
  station: Station,
  damage: Text,
  running_id: Text? = none,  // a command that was seen running, until it's known to have ended
  last_stop: Report? = none,
  unsaved_stops: List<Stop> = [],
}

pub fn Lookout.new(take machine: Machine, folder: StateFolder, take damage: Text) -> Lookout {
  Lookout { station: Station.new(machine, folder), damage }
}

// Watches the machine until the task is canceled.
pub fn Lookout.run(edit self) {
  claim never uses gateway.start
  claim never uses files except [
    StateFolder.publish_row,
    StateFolder.leave_note,
    StateFolder.add_stop,
  ]
  claim before StateFolder.leave_note(_, _, _, note) { note is :canceled_for_fault }
  claim before StateFolder.publish_row(_, _, row, _) { row.readiness is :unknown }

  @station.log("nothing will start here, since {@damage}")
  attend(edit self)
}

Lookout is Attendant {
  fn station(self) -> read Station { @station }
  fn on_poll(edit self) { @try_round() }

  // With no ledger, only a poll can say what to cancel, and none may have been answered yet.
  fn before_shutdown(edit self) {
    @poll() catch e { @station.log("{e}") }
  }

  fn cancel_at_shutdown(edit self) { @cancel_running() }
  fn save_at_shutdown(edit self) { @save_stops() }
}

pub fn Lookout.has_stopped_cleanly(self) -> Bool {
  @running_id is none and @unsaved_stops.is_empty()
}

fn Lookout.try_round(edit self) {
  var trouble: Text? = none
  @round() catch e { trouble = "{e}" }

  // A slow sync would delay a cancel that's still owed.
  if @running_id is none {
    @save_stops() catch e { trouble = trouble else "{e}" }
  }

  row = Row { ..@station.unknown_row(overdue: ["?"]), notes: [@damage] }

  // Only a round that succeeded leaves nothing to cancel.
  @station.report(row, trouble, may_owe_cancel: trouble is not none, all_clear: "watching again")
}

fn Lookout.round(edit self) {
  claim before gateway.raw_status(machine, _) { identical(machine, old @station.machine) }
  claim before gateway.cancel(machine, _, _) { identical(machine, old @station.machine) }
  claim after gateway.raw_status(_, _) returned seen {
    if seen.command is some(latest) and latest.state is :running {
      gateway.cancel(id: latest.id) called
    }
  }

  @poll() catch e {
    @cancel_running()
    fail e
  }

  @cancel_running()
}

fn Lookout.poll(edit self) {
  status = gateway.raw_status(@station.machine)
  @running_id = status.running_id()
  if status.stop() is some(stop) and not stop.report.is_same_command(@last_stop) {
    @last_stop = stop.report
    @unsaved_stops.push(stop)
  }
}

fn Lookout.save_stops(edit self) {
  while @unsaved_stops.first() is some(stop) {
    @station.folder.add_stop(@station.machine.name, stop)
    _ = @unsaved_stops.remove(0)
  }
}

fn Lookout.cancel_running(edit self) {
  id = @running_id else return
  gateway.cancel(@station.machine, id)
  @station.folder.leave_note(@station.machine.name, id, :canceled_for_fault)
  @station.log("canceled command {id}, since the ledger can't be used")
  @running_id = none
}
