// These tests run the real main on a simulated machine.
import server/scenarios { CommandResult, run_command }

const vans = "vehicle,tank,min_economy,max_economy\nVan 1,25,15,25\nVan 2,25,15,25\n"

// Runs a test's commands on a machine with the vans in v.csv, and these purchases in p.csv.
fn with_purchases(rows: Str, scene: fn()) {
  purchases = "vehicle,time,quantity,odometer\n{rows}\n"
  scenarios.run(main, autostart: false, files: [("v.csv", vans), ("p.csv", purchases)], scene)
}

test "input that can't be used ends with 2, and no report" with scenarios {
  with_purchases("Van 1,2026-03-01 08:00,lots,100", () => {
    expect run_command("v.csv p.csv") == CommandResult {
      exit_code: 2,
      stderr: "fuelcheck: p.csv, line 2: quantity is \"lots\", but must be 0 or more, with up to 3 decimals\n",
    }

    expect run_command("v.csv x.csv")
      == CommandResult { exit_code: 2, stderr: "fuelcheck: x.csv: no such file or folder\n" }
    expect run_command("v.csv").exit_code == 2
  })
}
