// These tests run the real main on a simulated machine.
import server/scenarios { CommandResult, run_command }

const vans = "vehicle,tank,min_economy,max_economy\nVan 1,25,15,25\nVan 2,25,15,25\n"

// Runs a test's commands on a machine with the vans in v.csv, and these purchases in p.csv.
fn with_purchases(rows: Str, scene: fn()) {
  purchases = "vehicle,time,quantity,odometer\n{rows}\n"
  scenarios.run(main, autostart: false, files: [("v.csv", vans), ("p.csv", purchases)], scene)
}

test "input that can't be used ends with 2, and no report" with scenarios {
  with_purchases("Van 1,2026-03-01 08:00,lots,100", () => {
    expect run_command("v.csv p.csv") == CommandResult {
      exit_code: 2,
      stderr: "fuelcheck: p.csv, line 2: quantity is \"lots\", but must be 0 or more, with up to 3 decimals\n",
    }

    expect run_command("v.csv x.csv")
      == CommandResult { exit_code: 2, stderr: "fuelcheck: x.csv: no such file or folder\n" }
    expect run_command("v.csv").exit_code == 2
  })
}

fn expect_report(rows: Str, expected: Str) {
  with_purchases(rows, () => {
    expect run_command("v.csv p.csv") == CommandResult { exit_code: 1, stdout: "{expected}\n" }
  })
}

test "with nothing to flag, it says so and ends with 0" with scenarios {
  with_purchases("Van 1,2026-03-01 08:00,26.25,100", () => {
    expect run_command("v.csv p.csv")
      == CommandResult { stdout: "1 purchase for 1 vehicle. Nothing to flag.\n" }
  })
}

test "a purchase that's bigger than the tank" with scenarios {
  expect_report(
    "van 1,2026-03-01 08:00,26.251,100",
    """
      Van 1: tank 25 gal (26.25 with tolerance), 15 to 25 mpg

        IMPOSSIBLE, line 2: more than the tank holds
          An empty tank takes 26.25 gal, so 26.251 gal is 0.001 gal too much.
            line  time                 gal  odometer
               2  2026-03-01 08:00  26.251       100

      1 purchase for 1 vehicle. Flags: 1 impossible.
      """,
  )
}

test "the tolerance and the units can be chosen" with scenarios {
  with_purchases("Van 1,2026-03-01 08:00,26,100", () => {
    expect run_command("v.csv p.csv --tolerance 0 --metric").stdout.contains("26 L is 1 L too much")
    expect run_command("v.csv p.csv --tolerance 101").exit_code == 2
  })
}

test "an unlisted vehicle is flagged, and its name is made safe to show" with scenarios {
  expect_report(
    "Bus\u{1b},2026-03-01 08:00,99,100\nVan 2,2026-03-01 08:00,9,100",
    """
      Bus\u{fffd}

        NOT CHECKED: no tank size or economy
          This vehicle isn't in the vehicles file.
            line  time              gal  odometer
               2  2026-03-01 08:00   99       100

      2 purchases for 2 vehicles. Flags: 1 not checked.
      """,
  )
}
