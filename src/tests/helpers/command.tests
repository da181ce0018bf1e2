// Runs the whole command on rows of purchases, and checks what it prints.
import server/scenarios { CommandResult, run_command }
import /src/main { with_files }
import ./reports { headlines }

pub const usual_vehicles = """
  vehicle,tank,min_economy,max_economy
  Van 1,25,15,25
  Van 2,25,15,25
  Truck 1,100,5,8
  """

pub const usual_header = "vehicle,time,quantity,odometer"
pub const with_product = "vehicle,time,product,quantity,odometer"
pub const not_fuel_option = "--not-fuel 'DEF,reefer,car wash'"

// The first row is on line 2.
pub fn run_on(
  rows: Str,
  options: Str = "",
  vehicles: Str = usual_vehicles,
  header: Str = usual_header,
) -> CommandResult {
  var outcome: CommandResult? = none
  with_files(vehicles, "{header}\n{rows}\n", () => {
    outcome = run_command("v.csv p.csv {options}")
  })

  outcome else panic("the command was run")
}

pub fn expect_report(outcome: CommandResult, expected: Str) {
  expect outcome == CommandResult { exit_code: 1, stdout: "{expected}\n" }
}

// Checks the label and lines of each flag, as in "ODD READING, line 4; UNCLEAR, lines 3, 4".
pub fn expect_flags(outcome: CommandResult, expected: Str) {
  expect headlines(outcome.stdout).join("; ") == expected
}

// Turns stops such as "20@10400", which is 20 gallons at 10,400 miles, into Van 1's rows.
pub fn rows_of(stops: Str, time_of: fn(Size) -> Text) -> Text {
  var rows = ""
  for index, stop in stops.words().list() {
    rows += "Van 1,{time_of(index)},{stop.replace("@", ",")}\n"
  }

  rows
}

pub fn daily(stops: Str) -> Text {
  rows_of(stops, index => "2026-03-{(index + 1).zero_pad(2)} 08:00")
}

pub fn a_minute_apart(stops: Str) -> Text {
  rows_of(stops, index => "2026-03-02 08:{index.zero_pad(2)}")
}
