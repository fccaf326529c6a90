// keeper SHOP COMMAND
import cli
import client
import error
import io
import settings
import sockets
import system { unquoted_line }
import tasks
import unix { SignalKind }
import ./board
import ./gateway
import ./ledger { Ledger }
import ./logbook { Logbook }
import ./lookout { Lookout }
import ./schedule { Diary, Schedule }
import ./shop { Machine }
import ./state_folder { StateFolder }
import ./worker { Worker }

// Every start, status, new try and row goes through a round, and so is covered by its claims.
claim never uses gateway.start except [Worker.round]
claim never uses Ledger.observe except [Worker.round]
claim never uses Ledger.allow_more_pulses except [Worker.round]
claim never uses StateFolder.publish_row except [Worker.try_round, Lookout.run]
claim never uses Http except [gateway.raw_status, gateway.start, gateway.cancel]

// Only a worker saves a ledger, and a machine whose ledger can't be loaded has none.
claim never uses StateFolder.save_ledger except [Worker.run]

// Outside a round too, only an accepted cancel lets a command be forgotten.
claim never uses Ledger.abandon except [Worker.cancel]

// Keeps idle machine tools warm and lubricated for their next jobs.
data Options {
  shop: cli.File,  // the folder that has shop.json and bookings.json
  command: Command,
}

Options is cli.Cli { shop as "SHOP", command as "COMMAND" }

type Command =
  | run                       // tend the machines, until Ctrl-C or SIGTERM
  | board(BoardOptions)       // show each machine's readiness and overdue care
  | hold(machine: Text)       // cancel what's running on a machine, and start nothing there
  | release(machine: Text)    // end a hold
  | retry_oil(machine: Text)  // allow more pulses, once a failed oiler is repaired
  | verify                    // check shop.json

data BoardOptions is cli.Cli {
  watch: Bool,  // draw it again every second
}

fn load_machines() -> List<Machine> {
  settings.load(() => shop.read_machines(cli.given<Options>().shop.path()))
}

const stop_signals: List<SignalKind> = [:int, :term, :hup, :quit, :xcpu]

// Cancels `work` at a request to stop. Other signals are ignored, since one that ended or suspended
// the keeper would leave its commands running unwatched.
fn until_stopped(work: fn()) {
  others = SignalKind.all.filter(kind => kind.can_be_received and not stop_signals.has(kind))
  _ = sockets.receive_signals(others, _ => sockets.until_signal(stop_signals, 15s, work))
}

// Returns whether it stopped cleanly.
fn tend_machine(machine: Machine, state: StateFolder) -> Bool {
  // A failure would cancel the other machines' tasks.
  claim succeeds

  // A ledger that can't be loaded gets its machine a lookout, and no worker.
  claim before Worker.run(_) {
    last StateFolder.load_ledger(machine: machine.name) returned _
  }

  claim after StateFolder.load_ledger(_, _) failed _ { Lookout.run called }

  var worker = Worker.new(machine, state) catch e {
    var lookout = Lookout.new(machine, state, damage: "{e}")
    lookout.run()
    return lookout.has_stopped_cleanly()
  }

  worker.run()
  worker.has_stopped_cleanly()
}

// Each machine has a task of its own, so that one that hangs doesn't delay another's cancel.
fn tend(shop_folder: Path, state: StateFolder, machines: [Machine]) {
  // A print blocks every task for as long as nobody is reading it. That's why the pool is quiet.
  claim never uses Log except [StateFolder.lock, Http, logbook.write_blocking]
  claim never uses Console

  _lock = state.lock()
  var stopped_cleanly = List<Bool>()
  with Schedule = Diary.new(), Logbook = logbook.new(), Http = client.new_pool(quiet: true) {
    schedule.reread(shop_folder)
    logbook.write_during(() => until_stopped(() => {
      _ = tasks.all(
        () => {
          stopped_cleanly = tasks.map(machines, machine => tend_machine(machine, state))
        },
        () => schedule.follow(shop_folder),
      )
    }))
  }

  if stopped_cleanly.has(false) { fail error.other("not every machine was stopped and saved") }
}

// The ledger is tried first, so that a machine can be held even while shop.json is broken.
fn check_name(state: StateFolder, name: Str) {
  if not state.has_ledger(name) and not load_machines().any(machine => machine.name == name) {
    fail error.other("no machine is named {name}")
  }
}

// How long `hold` waits for the gateway, in all.
const hold_limit = 5s

fn stop_machine(state: StateFolder, name: Str) {
  // A ledger outlasts its machine's name, and a keeper that was started earlier still goes by it.
  machines = load_machines()
  machine = machines.first_where(listed => listed.name == name)
    else fail error.other("shop.json no longer has a machine named {name}")

  with Http = client.new_pool(quiet: true) {
    tasks.limit_waits(hold_limit, () => {
      status = gateway.raw_status(machine, hold_limit)
      if status.running_id() is some(id) {
        gateway.cancel(machine, id, hold_limit)
        state.leave_note(name, id, :canceled_by_hold)
      }
    })
  }
}

fn hold(state: StateFolder, name: Str) {
  // Without the hold, the keeper would start again.
  claim before gateway.cancel(machine, _, _) {
    machine.name == name and StateFolder.place_order(machine: name, order: :hold) returned _
  }

  claim before StateFolder.leave_note(_, machine, noted, _) {
    machine == name and gateway.cancel(id: noted) returned _
  }

  state.place_order(name, :hold)
  var troubles = List<Text>()
  stop_machine(state, name) catch e {
    troubles.push("{name} is on hold, but may still be running: {e}")
  }

  state.sync_order(name, :hold) catch e { troubles.push("{e}") }
  if not troubles.is_empty() { fail error.other(unquoted_line(troubles.join("; "))) }
}

fn carry_out(options: Options) {
  claim before Console.print(text) {
    if options.command is :board(_) { last board.draw returned drawn and text.ends_with(drawn) }
  }

  // A hold only succeeds for a machine that's in shop.json.
  claim if succeeds and options.command is :hold(name) {
    any load_machines returned machines { machines.any(machine => machine.name == name) }
  }

  // And only if it's recorded, and that machine has shown nothing running or accepted the cancel.
  claim if succeeds and options.command is :hold(name) {
    StateFolder.place_order(machine: name, order: :hold) returned _
      and StateFolder.sync_order(machine: name, order: :hold) returned _
      and any gateway.raw_status(asked, _) returned seen {
        asked.name == name
          and if seen.command is some(latest) and latest.state is :running {
            any gateway.cancel(told, id, _) returned _ {
              identical(told, asked) and id == latest.id
            }
          }
      }
  }

  // Only `release` ends a hold, and only `retry-oil` allows more pulses, on the machine it names.
  claim before StateFolder.remove_order(_, name, order) {
    if order is :hold { options.command is :release(named) and named == name }
  }

  claim before StateFolder.place_order(_, name, order) {
    if order is :retry_oil { options.command is :retry_oil(named) and named == name }
  }

  shop_folder = options.shop.path()
  state = StateFolder.new(shop_folder)
  match options.command {
    :run => tend(shop_folder, state, load_machines())
    :board(view) if view.watch => board.watch(shop_folder, state, load_machines())
    :board(_) => Console.print(board.draw(shop_folder, state, load_machines()))
    :hold(name) => {
      check_name(state, name)
      hold(state, name)
    }
    :release(name) => {
      check_name(state, name)
      state.remove_order(name, :hold)
    }
    :retry_oil(name) => {
      check_name(state, name)
      state.place_order(name, :retry_oil)
      state.sync_order(name, :retry_oil)
    }
    :verify => Console.print(load_machines().size.with_noun("machine", "machines"))
  }
}

fn main() -> u8 {
  options = cli.read<Options>("keeper") catch e { return cli.report(e) }
  carry_out(options) catch e {
    return io.report(if e is settings.Invalid(_) { 2 } else { 1 }, "keeper: {e}")
  }

  0
}
