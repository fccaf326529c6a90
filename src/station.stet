// What a worker and a lookout do alike: keep to the polls, report trouble and shut down.
import backoff
import error
import io
import tasks
import ./disk
import ./logbook
import ./readiness { Row }
import ./schedule { Schedule }
import ./shop { Machine }
import ./state_folder { StateFolder }

const poll_interval = 1s
const shutdown_step_limit = 6s

// One machine, and where to report on it.
pub type Station {
  pub readonly machine: Machine,
  pub readonly folder: StateFolder,
  trouble: Text? = none,  // why the latest round failed
}

pub fn Station.new(take machine: Machine, folder: StateFolder) -> Station {
  Station { machine, folder }
}

pub fn Station.log(self, message: Str) { logbook.note("{@machine.name}: {message}") }

pub fn Station.unknown_row(self, take overdue: List<Text>) -> Row {
  now = Clock.now()
  job = Schedule.next_jobs(@machine.name, now).first()
  Row { as_of: now, readiness: :unknown, job, overdue }
}

// Publishes a round's row. Any trouble goes on the board, and in the log when it's news.
pub fn Station.report(
  edit self,
  take row: Row,
  take trouble: Text?,
  may_owe_cancel: Bool,
  all_clear: Str,
) {
  if trouble is some(reason) { row.notes.push(reason) }

  // With nothing to cancel, this waits out a hung disk, as an abandoned call keeps a thread.
  limit = if may_owe_cancel { disk.patience } else { forever }
  @folder.publish_row(@machine.name, row, limit) catch e { trouble = trouble else "{e}" }
  if trouble != @trouble and not tasks.is_canceled() { @log(trouble else all_clear) }
  @trouble = trouble
}

// A worker or a lookout.
pub trait Attendant {
  station(self) -> read Station
  on_poll(edit self)
  before_shutdown(edit self)
  cancel_at_shutdown(edit self) fails error.Error
  save_at_shutdown(edit self) fails error.Error | io.Error
}

// Runs rounds until the task is canceled, and then cancels what's running on the machine.
pub fn attend<T: Attendant>(edit attendant: T) {
  loop {
    attendant.on_poll()
    if tasks.sleep(poll_interval) is not :woke { break }
  }

  tasks.uncanceled(shutdown_step_limit, () => {
    attendant.before_shutdown()
    backoff.retry_any_failure(() => attendant.cancel_at_shutdown())
  }) catch e {
    attendant.station().log("a command may still be running: {e}")
  }

  tasks.uncanceled(shutdown_step_limit, () => attendant.save_at_shutdown()) catch e {
    attendant.station().log("{e}")
  }
}
