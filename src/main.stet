// fuelcheck VEHICLES PURCHASES
//
// Exits with 0 if there's nothing to flag, 1 if there is, and 2 if it couldn't do the check.
import cli
import io
import printf
import unicode
import ./fleet { TopSpeed }
import ./history { Settings, Tolerance }
import ./input
import ./pace { Slack }
import ./report

type Names = Text
  where it.split(',').all(name => not unicode.trim(name).is_empty()), "can't have an empty name"

// Flags fuel card purchases that couldn't have happened, and odometer readings that look mistyped.
data Options {
  vehicles: cli.File,        // CSV with the columns vehicle, tank, min_economy, max_economy
  purchases: cli.File,       // CSV with the columns vehicle, time, quantity, odometer
  tolerance: Tolerance = 5,  // how much more than its size a tank may take
  top_speed: TopSpeed?,      // the fastest that a vehicle goes, unless it has its own top_speed
  clock_slack: Slack = 15,   // how far apart the pumps' clocks may be
  not_fuel: Names?,          // products that never go in the tank, separated by commas
  metric: Bool,              // label figures as liters and kilometers, and not gallons and miles
}

Options is cli.Cli {
  vehicles as "VEHICLES",
  purchases as "PURCHASES",
  tolerance as "--tolerance PERCENT",
  top_speed as "--top-speed SPEED",
  clock_slack as "--clock-slack MINUTES",
  not_fuel as "--not-fuel NAMES"
}

data Failure { message: Text }

fn load<T: Owned>(file: cli.File, parse: fn(Str) -> T fails input.BadInput) -> T {
  text = io.read_text(file.path()) catch e { fail Failure { message: "{e.unquoted()}" } }
  parse(text) catch e {
    fail Failure { message: "{file.text()}, line {e.line}: {e.message}" }
  }
}

fn run(options: Options) -> u8 {
  // What's printed is the report on the two files, and the exit code says whether it has flags.
  claim if succeeds {
    any report.report(_, _, _, _) returned outcome {
      io.printed() == outcome.text.bytes and result == if outcome.has_flags() { 1 } else { 0 }
    }
  }

  claim before report.report(vehicles, cards, settings, _) {
    settings.tolerance == options.tolerance
      and settings.top_speed == options.top_speed
      and settings.slack == options.clock_slack
      and (any input.read_vehicles(_) returned listed { identical(listed, vehicles) })
      and any input.read_cards(_, _) returned bought { identical(bought, cards) }
  }

  vehicles = load(options.vehicles, text => input.read_vehicles(text))
  not_fuel = options.not_fuel.map(names => names.split(',').map(name => "{name}")) else []
  cards = load(options.purchases, text => input.read_cards(text, not_fuel))
  units: report.Units = if options.metric { :metric } else { :us }
  settings = Settings {
    tolerance: options.tolerance,
    top_speed: options.top_speed,
    slack: options.clock_slack,
  }

  outcome = report.report(vehicles, cards, settings, units)
  io.write_stdout(outcome.text) catch e {
    fail Failure { message: "the report is incomplete: {e}" }
  }

  if outcome.has_flags() { 1 } else { 0 }
}

fn main() -> u8 {
  claim every run(_) returned code { result == code }
  claim if run failed _ { result == 2 }
  claim cli.read called
  claim after cli.read returned _ { run called }

  options = cli.read<Options>("fuelcheck") catch e { return cli.report(e) }
  run(options) catch e {
    io.print_error("fuelcheck: {printf.replace_control_chars(e.message)}")
    2
  }
}
