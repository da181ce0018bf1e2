// fuelcheck VEHICLES PURCHASES
import cli
import io
import printf
import ./input

// Flags fuel card purchases that couldn't have happened, and odometer readings that look mistyped.
data Options {
  vehicles: cli.File,   // CSV with the columns vehicle, tank, min_economy, max_economy
  purchases: cli.File,  // CSV with the columns vehicle, time, quantity, odometer
}

Options is cli.Cli { vehicles as "VEHICLES", purchases as "PURCHASES" }

data Failure { message: Text }

fn load<T: Owned>(file: cli.File, parse: fn(Str) -> T fails input.BadInput) -> T {
  text = io.read_text(file.path()) catch e { fail Failure { message: "{e.unquoted()}" } }
  parse(text) catch e {
    fail Failure { message: "{file.text()}, line {e.line}: {e.message}" }
  }
}

fn run(options: Options) -> u8 {
  vehicles = load(options.vehicles, text => input.read_vehicles(text))
  cards = load(options.purchases, text => input.read_cards(text))
  Console.print("Read {vehicles.size} vehicles and the purchases of {cards.size}.")
  0
}

fn main() -> u8 {
  options = cli.read<Options>("fuelcheck") catch e { return cli.report(e) }
  run(options) catch e {
    io.print_error("fuelcheck: {printf.replace_control_chars(e.message)}")
    2
  }
}
