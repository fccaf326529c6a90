// keeper SHOP COMMAND
import cli
import io
import settings
import ./shop { Machine }

// Keeps idle machine tools warm and lubricated for their next jobs.
data Options {
  shop: cli.File,  // the folder that has shop.json and bookings.json
  command: Command,
}

Options is cli.Cli { shop as "SHOP", command as "COMMAND" }

type Command =
  | verify  // check shop.json

fn load_machines() -> List<Machine> {
  settings.load(() => shop.read_machines(cli.given<Options>().shop.path()))
}

fn main() -> u8 {
  options = cli.read<Options>("keeper") catch e { return cli.report(e) }
  machines = load_machines() catch e { return io.report(2, "keeper: {e}") }
  match options.command {
    :verify => Console.print(machines.size.with_noun("machine", "machines"))
  }

  0
}
