// keeper SHOP COMMAND
import cli
import client
import error
import io
import settings
import sockets
import tasks
import ./schedule { Diary, Schedule }
import ./shop { Machine }
import ./state_folder { StateFolder }
import ./worker { Worker }

// Keeps idle machine tools warm and lubricated for their next jobs.
data Options {
  shop: cli.File,  // the folder that has shop.json and bookings.json
  command: Command,
}

Options is cli.Cli { shop as "SHOP", command as "COMMAND" }

type Command =
  | run     // tend the machines, until Ctrl-C or SIGTERM
  | verify  // check shop.json

fn load_machines() -> List<Machine> {
  settings.load(() => shop.read_machines(cli.given<Options>().shop.path()))
}

// Each machine has a task of its own, so that one that hangs doesn't delay another's cancel.
fn tend(shop_folder: Path, machines: [Machine]) {
  state = StateFolder.new(shop_folder)
  _lock = state.lock()
  var workers = machines.map(machine => Worker.new(machine, state))
  with Schedule = Diary.new(), Http = client.new_pool(quiet: true) {
    schedule.reread(shop_folder)
    _ = sockets.until_signal(
      [:int, :term, :hup],
      15s,
      () => tasks.all(
        () => tasks.each(edit workers, (_, worker) => worker.run()),
        () => schedule.follow(shop_folder),
      ),
    )
  }

  if not workers.all(worker => worker.has_stopped_cleanly()) {
    fail error.other("not every machine was stopped and saved")
  }
}

fn carry_out(options: Options) {
  machines = load_machines()
  match options.command {
    :run => tend(options.shop.path(), machines)
    :verify => Console.print(machines.size.with_noun("machine", "machines"))
  }
}

fn main() -> u8 {
  options = cli.read<Options>("keeper") catch e { return cli.report(e) }
  carry_out(options) catch e {
    return io.report(if e is settings.Invalid(_) { 2 } else { 1 }, "keeper: {e}")
  }

  0
}
