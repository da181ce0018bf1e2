// These tests run the real main on a simulated machine.
import server/scenarios { CommandResult, run_command }
import ./tests/helpers/command { daily, expect_report, run_on, usual_header, usual_vehicles }
import ./tests/helpers/command { with_product }

// Runs a test's commands on a simulated machine that has these files, as v.csv and p.csv. It's here
// because no other file can name `main`.
pub fn with_files(vehicles: Str, purchases: Str, scene: fn()) {
  scenarios.run(main, autostart: false, files: [("v.csv", vehicles), ("p.csv", purchases)], scene)
}

test "input that can't be used ends with 2, and no report" with scenarios {
  with_files(usual_vehicles, "{usual_header}\nVan 1,2026-03-01 08:00,lots,100\n", () => {
    expect run_command("v.csv p.csv") == CommandResult {
      exit_code: 2,
      stderr: "fuelcheck: p.csv, line 2: quantity is \"lots\", but must be 0 or more, with up to 3 decimals\n",
    }

    expect run_command("v.csv x.csv")
      == CommandResult { exit_code: 2, stderr: "fuelcheck: x.csv: no such file or folder\n" }
    expect run_command("v.csv").exit_code == 2
  })
}

test "with nothing to flag, it says so and ends with 0" with scenarios {
  rows = "Van 1,2026-03-01 08:00,26.25,100"
  expect run_on(rows) == CommandResult { stdout: "1 purchase for 1 vehicle. Nothing to flag.\n" }
}

test "the tolerance and the units can be chosen" with scenarios {
  rows = "Van 1,2026-03-01 08:00,26,100"
  expect run_on(rows, "--tolerance 0 --metric").stdout.contains("26 L is 1 L too much")
  expect run_on(rows, "--tolerance 101").exit_code == 2
}

test "a long run is shortened, and says what wasn't counted" with scenarios {
  rows = daily("2@500 ".repeat(11) + "30@500 9@500 9@500 9@500 9@500")
  report = run_on(rows).stdout
  expect report.contains(
    "line 2 through line 15 come to 31 gal, not counting 9 gal that had no room."
  )
  expect report.contains("(4 more)") and report.contains("(over the tank, not counted)")
}

test "one very long cell doesn't widen every row of its table" with scenarios {
  zeros = "0".repeat(2000)
  bells = "\u{7}".repeat(2000)
  row = each(
    "Bus,2026-03-02 08:00,9,{zeros}",
    "Bus,2026-03-02 08:00,9,{bells}",
    "Bus,2026-03-02 08:00:00.{zeros},9,100",
  )
  rows = "Bus,2026-03-01 08:00,9,100\n{row}"
  report = run_on(rows).stdout
  expect report.lines().all(line => line.char_count() <= 100)
  expect report.contains("…")
}

test "the top speed and the slack are whole numbers within their limits" with scenarios {
  rows = "Van 1,2026-03-01 08:00,20,48000"
  for good in ["--top-speed 1", "--top-speed 500", "--clock-slack 0", "--clock-slack 1440"] {
    expect run_on(rows, good).exit_code == 0
  }

  for (option, bad) in [
    ("--top-speed", "0"),
    ("--top-speed", "501"),
    ("--top-speed", "7.5"),
    ("--clock-slack", "-1"),
    ("--clock-slack", "1441"),
    ("--clock-slack", "1.5"),
  ] {
    outcome = run_on(rows, "{option} {bad}")
    expect outcome.exit_code == 2 and outcome.stdout == "" and outcome.stderr.contains(option)
  }
}

test "a long run that's too soon is shortened, without the rows that were taken out"
    with scenarios {
  fuel = "10 20 1 1 1 1 1 1 1 1 1 1 20".words().list()
  rows = List.filled_by(fuel.size, at => "Van 1,2026-03-02 08:00,{fuel[at]},{500 + at}")
  expect run_on(rows.join("\n"), "--top-speed 75").stdout.contains("""
    2  2026-03-02 08:00   10       500
                (2 more)
             6  2026-03-02 08:00    1       504
    """)
}

test "--not-fuel can't have an empty name" with scenarios {
  rows = "Van 1,2026-03-02 08:00,Unleaded,20,10000"
  for names in ["DEF, ,reefer", "", "DEF,", ",DEF", "DEF,\u{a0}"] {
    expect run_on(rows, "--not-fuel '{names}'", header: with_product) == CommandResult {
      exit_code: 2,
      stderr: "fuelcheck: --not-fuel: can't have an empty name (see --help)\n",
    }
  }
}

test "a typo is one typo, even if its fill took two rows" with scenarios {
  rows = """
    Van 1,2026-03-01 08:00,20,9700
    Van 1,2026-03-02 08:00,20,10000
    Van 1,2026-03-03 08:00,10,10580
    Van 1,2026-03-03 08:00,10,10580
    Van 1,2026-03-05 08:00,20,10600
    Van 1,2026-03-07 08:00,20,10900
    Van 2,2026-03-01 08:00,20,10000
    Van 2,2026-03-02 08:00,20,10300
    Van 2,2026-03-03 08:00,12,10310
    Van 2,2026-03-03 08:00,8,10310
    Van 2,2026-03-04 08:00,20,10900
    Van 2,2026-03-05 08:00,20,11200
    """
  expect_report(run_on(rows), """
    Van 1: tank 25 gal (26.25 with tolerance), 15 to 25 mpg

      ODD READING, line 4: mistyped, or else line 6 had no room
        The purchases from line 4 through line 6 come to 40 gal.
        From line 4 to line 6 is 20 mi, which burns at most 1.334 gal at 15 mpg.
        Even from empty there was room for 26.25 + 1.334 = 27.584 gal, so that's 12.416 gal too much.
        Lines 3 and 6 agree with each other, 600 mi apart.
        Without the marked reading the fuel fits, so it still counts.
          line  time              gal  odometer
             3  2026-03-02 08:00   20     10000
             4  2026-03-03 08:00   20     10580  <- odd one out (total of lines 4, 5)
             6  2026-03-05 08:00   20     10600

    Van 2: tank 25 gal (26.25 with tolerance), 15 to 25 mpg

      ODD READING, line 10: mistyped, or else line 10 had no room
        The purchases from line 9 through line 10 come to 40 gal.
        From line 9 to line 10 is 10 mi, which burns at most 0.667 gal at 15 mpg.
        Even from empty there was room for 26.25 + 0.667 = 26.917 gal, so that's 13.083 gal too much.
        Lines 9 and 12 agree with each other, 600 mi apart.
        Without the marked reading the fuel fits, so it still counts.
          line  time              gal  odometer
             9  2026-03-02 08:00   20     10300
            10  2026-03-03 08:00   20     10310  <- odd one out (total of lines 10, 11)
            12  2026-03-04 08:00   20     10900

    12 purchases for 2 vehicles. Flags: 2 odd reading.
    """)
}

test "a visit's rows are one purchase up to a tankful, and separate beyond it" with scenarios {
  rows = """
    Van 1,2026-03-01 08:00,20,10000
    Van 1,2026-03-02 08:00,13.25,10400
    Van 1,2026-03-02 08:00,13,10400
    Van 1,2026-03-03 08:00,20,1070
    Van 1,2026-03-04 08:00,20,11000
    Van 1,2026-03-05 08:00,20,11300
    Van 2,2026-03-01 08:00,20,17000
    Van 2,2026-03-02 08:00,13.251,17400
    Van 2,2026-03-02 08:00,13,17400
    Van 2,2026-03-03 08:00,20,17750
    """
  expect_report(run_on(rows), """
    Van 1: tank 25 gal (26.25 with tolerance), 15 to 25 mpg

      ODD READING, line 5: probably mistyped
        From line 3 to line 5 the odometer goes back 9330 mi.
        From line 5 to line 6 is 9930 mi, but the most on 1 full tank is 656.25 mi. Was fuel bought without the card?
        Lines 3 and 6 agree with each other, 600 mi apart.
        The fuel bought with a marked reading still counts.
          line  time                gal  odometer
             3  2026-03-02 08:00  26.25     10400  (total of lines 3, 4)
             5  2026-03-03 08:00     20      1070  <- odd one out
             6  2026-03-04 08:00     20     11000

    Van 2: tank 25 gal (26.25 with tolerance), 15 to 25 mpg

      UNCLEAR, line 10: no room for this purchase, unless a reading is mistyped
        The purchases from line 9 through line 10 come to 26.251 gal.
        From line 9 to line 10 is 0 mi, which burns at most 0 gal at 15 mpg.
        Even from empty there was room for 26.25 + 0 = 26.25 gal, so that's 0.001 gal too much.
        A typo in one marked reading would also explain it, so the fuel still counts.
          line  time                 gal  odometer
             9  2026-03-02 08:00  13.251     17400  <- may be mistyped
            10  2026-03-02 08:00      13     17400  <- may be mistyped

    10 purchases for 2 vehicles. Flags: 1 unclear, 1 odd reading.
    """)
}

test "a split fill is one row in the run of a purchase that's too soon" with scenarios {
  rows = """
    Van 1,2026-03-02 08:05,20,10000
    Van 1,2026-03-02 08:00,8,10000
    Van 1,2026-03-02 08:00,12,10000
    Van 1,2026-03-01 08:00,10,9700
    Van 1,2026-03-01 08:00,10,9700
    Van 2,2026-03-01 08:00,10,17000
    Van 2,2026-03-01 08:00,20,17000
    Van 2,2026-03-01 08:00,5,17000
    """
  expect_report(run_on(rows, "--top-speed 75"), """
    Van 1: tank 25 gal (26.25 with tolerance), 15 to 25 mpg

      IMPOSSIBLE, line 2: too soon to have made room
        The purchases from line 4 through line 2 come to 40 gal.
        In 5 min, plus 15 for the clocks, the most at 75 mph is 25 mi, which burns at most 1.667 gal at 15 mpg.
        Even from empty there was room for 26.25 + 1.667 = 27.917 gal, so that's 12.083 gal too much.
          line  time              gal  odometer
             4  2026-03-02 08:00   20     10000  (total of lines 4, 3)
             2  2026-03-02 08:05   20     10000

    Van 2: tank 25 gal (26.25 with tolerance), 15 to 25 mpg

      IMPOSSIBLE, line 7: too soon to have made room
        The purchases from line 9 through line 7 come to 35 gal.
        In 0 min, plus 15 for the clocks, the most at 75 mph is 18.75 mi, which burns at most 1.25 gal at 15 mpg.
        Even from empty there was room for 26.25 + 1.25 = 27.5 gal, so that's 7.5 gal too much.
          line  time              gal  odometer
             9  2026-03-01 08:00   25     17000  (total of lines 9, 8)
             7  2026-03-01 08:00   10     17000

    8 purchases for 2 vehicles. Flags: 2 impossible.
    """)
}
