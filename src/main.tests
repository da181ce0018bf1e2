// The command line and the exit codes. Each rule's own tests are in tests/.
import server/scenarios { CommandResult, run_command }
import ./tests/helpers/command { run_on, usual_header, usual_vehicles, with_product }

// Runs a test's commands on a simulated machine that has these files, as v.csv and p.csv. It's here
// because no other file can name `main`.
pub fn with_files(vehicles: Str, purchases: Str, scene: fn()) {
  scenarios.run(main, autostart: false, files: [("v.csv", vehicles), ("p.csv", purchases)], scene)
}

test "input that can't be used ends with 2, and no report" with scenarios {
  with_files(usual_vehicles, "{usual_header}\nVan 1,2026-03-01 08:00,lots,100\n", () => {
    expect run_command("v.csv p.csv") == CommandResult {
      exit_code: 2,
      stderr: "fuelcheck: p.csv, line 2: quantity is \"lots\", but must be 0 or more, with up to 3 decimals\n",
    }

    expect run_command("v.csv x.csv")
      == CommandResult { exit_code: 2, stderr: "fuelcheck: x.csv: no such file or folder\n" }
    expect run_command("v.csv").exit_code == 2
  })
}

test "with nothing to flag, it says so and ends with 0" with scenarios {
  rows = "Van 1,2026-03-01 08:00,26.25,100"
  expect run_on(rows) == CommandResult { stdout: "1 purchase for 1 vehicle. Nothing to flag.\n" }
}

test "the tolerance and the units can be chosen" with scenarios {
  rows = "Van 1,2026-03-01 08:00,26,100"
  expect run_on(rows, "--tolerance 0 --metric").stdout.contains("26 L is 1 L too much")
  expect run_on(rows, "--tolerance 101").exit_code == 2
}

test "the top speed and the slack are whole numbers within their limits" with scenarios {
  rows = "Van 1,2026-03-01 08:00,20,48000"
  for good in ["--top-speed 1", "--top-speed 500", "--clock-slack 0", "--clock-slack 1440"] {
    expect run_on(rows, good).exit_code == 0
  }

  for (option, bad) in [
    ("--top-speed", "0"),
    ("--top-speed", "501"),
    ("--top-speed", "7.5"),
    ("--clock-slack", "-1"),
    ("--clock-slack", "1441"),
    ("--clock-slack", "1.5"),
  ] {
    outcome = run_on(rows, "{option} {bad}")
    expect outcome.exit_code == 2 and outcome.stdout == "" and outcome.stderr.contains(option)
  }
}

test "--not-fuel can't have an empty name" with scenarios {
  rows = "Van 1,2026-03-02 08:00,Unleaded,20,10000"
  for names in ["DEF, ,reefer", "", "DEF,", ",DEF", "DEF,\u{a0}"] {
    expect run_on(rows, "--not-fuel '{names}'", header: with_product) == CommandResult {
      exit_code: 2,
      stderr: "fuelcheck: --not-fuel: can't have an empty name (see --help)\n",
    }
  }
}
