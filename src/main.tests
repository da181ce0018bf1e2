// These tests run the real main on a simulated machine.
import server/scenarios { CommandResult, run_command }
import ./tests/helpers/command { daily, expect_flags, expect_report, not_fuel_option, rows_of }
import ./tests/helpers/command { run_on, usual_header, usual_vehicles, with_product }

// Runs a test's commands on a simulated machine that has these files, as v.csv and p.csv. It's here
// because no other file can name `main`.
pub fn with_files(vehicles: Str, purchases: Str, scene: fn()) {
  scenarios.run(main, autostart: false, files: [("v.csv", vehicles), ("p.csv", purchases)], scene)
}

test "input that can't be used ends with 2, and no report" with scenarios {
  with_files(usual_vehicles, "{usual_header}\nVan 1,2026-03-01 08:00,lots,100\n", () => {
    expect run_command("v.csv p.csv") == CommandResult {
      exit_code: 2,
      stderr: "fuelcheck: p.csv, line 2: quantity is \"lots\", but must be 0 or more, with up to 3 decimals\n",
    }

    expect run_command("v.csv x.csv")
      == CommandResult { exit_code: 2, stderr: "fuelcheck: x.csv: no such file or folder\n" }
    expect run_command("v.csv").exit_code == 2
  })
}

test "with nothing to flag, it says so and ends with 0" with scenarios {
  rows = "Van 1,2026-03-01 08:00,26.25,100"
  expect run_on(rows) == CommandResult { stdout: "1 purchase for 1 vehicle. Nothing to flag.\n" }
}

test "the tolerance and the units can be chosen" with scenarios {
  rows = "Van 1,2026-03-01 08:00,26,100"
  expect run_on(rows, "--tolerance 0 --metric").stdout.contains("26 L is 1 L too much")
  expect run_on(rows, "--tolerance 101").exit_code == 2
}

test "a long run is shortened, and says what wasn't counted" with scenarios {
  rows = daily("2@500 ".repeat(11) + "30@500 9@500 9@500 9@500 9@500")
  report = run_on(rows).stdout
  expect report.contains(
    "line 2 through line 15 come to 31 gal, not counting 9 gal that had no room."
  )
  expect report.contains("(4 more)") and report.contains("(over the tank, not counted)")
}

test "one very long cell doesn't widen every row of its table" with scenarios {
  zeros = "0".repeat(2000)
  bells = "\u{7}".repeat(2000)
  row = each(
    "Bus,2026-03-02 08:00,9,{zeros}",
    "Bus,2026-03-02 08:00,9,{bells}",
    "Bus,2026-03-02 08:00:00.{zeros},9,100",
  )
  rows = "Bus,2026-03-01 08:00,9,100\n{row}"
  report = run_on(rows).stdout
  expect report.lines().all(line => line.char_count() <= 100)
  expect report.contains("…")
}

test "the top speed and the slack are whole numbers within their limits" with scenarios {
  rows = "Van 1,2026-03-01 08:00,20,48000"
  for good in ["--top-speed 1", "--top-speed 500", "--clock-slack 0", "--clock-slack 1440"] {
    expect run_on(rows, good).exit_code == 0
  }

  for (option, bad) in [
    ("--top-speed", "0"),
    ("--top-speed", "501"),
    ("--top-speed", "7.5"),
    ("--clock-slack", "-1"),
    ("--clock-slack", "1441"),
    ("--clock-slack", "1.5"),
  ] {
    outcome = run_on(rows, "{option} {bad}")
    expect outcome.exit_code == 2 and outcome.stdout == "" and outcome.stderr.contains(option)
  }
}

test "a long run that's too soon is shortened, without the rows that were taken out"
    with scenarios {
  fuel = "10 20 1 1 1 1 1 1 1 1 1 1 20".words().list()
  rows = List.filled_by(fuel.size, at => "Van 1,2026-03-02 08:00,{fuel[at]},{500 + at}")
  expect run_on(rows.join("\n"), "--top-speed 75").stdout.contains("""
    2  2026-03-02 08:00   10       500
                (2 more)
             6  2026-03-02 08:00    1       504
    """)
}

test "reefer fuel only counts against the tank without --not-fuel" with scenarios {
  rows = """
    Truck 1,2026-03-02 08:00,Diesel,90,50000
    Truck 1,2026-03-02 08:00,DEF,8,50000
    Truck 1,2026-03-03 08:00,Diesel,85,50550
    Truck 1,2026-03-03 08:00,Reefer,40,50550
    Truck 1,2026-03-04 08:00,Diesel,80,51050
    Truck 1,2026-03-04 17:00,Car wash,1,51400
    Truck 1,2026-03-05 08:00,Diesel,88,51600
    """
  expect run_on(rows, "--top-speed 75 {not_fuel_option}", header: with_product)
    == CommandResult { stdout: "7 purchases (3 not fuel) for 1 vehicle. Nothing to flag.\n" }
  counted = """
    Truck 1: tank 100 gal (105 with tolerance), 5 to 8 mpg

      IMPOSSIBLE, line 5: too soon to have made room
        The purchases from line 4 through line 5 come to 125 gal.
        In 0 min, plus 15 for the clocks, the most at 75 mph is 18.75 mi, which burns at most 3.75 gal at 5 mpg.
        Even from empty there was room for 105 + 3.75 = 108.75 gal, so that's 16.25 gal too much.
          line  time              gal  odometer
             4  2026-03-03 08:00   85     50550
             5  2026-03-03 08:00   40     50550

    7 purchases for 1 vehicle. Flags: 1 impossible.
    """
  expect_report(run_on(rows, "--top-speed 75", header: with_product), counted)
}

test "--not-fuel can't have an empty name" with scenarios {
  rows = "Van 1,2026-03-02 08:00,Unleaded,20,10000"
  for names in ["DEF, ,reefer", "", "DEF,", ",DEF", "DEF,\u{a0}"] {
    expect run_on(rows, "--not-fuel '{names}'", header: with_product) == CommandResult {
      exit_code: 2,
      stderr: "fuelcheck: --not-fuel: can't have an empty name (see --help)\n",
    }
  }
}

test "a car wash's reading is checked, and its row says that it isn't fuel" with scenarios {
  rows = """
    Van 1,2026-03-02 08:00,Unleaded,20,10000
    Van 1,2026-03-04 08:00,Unleaded,18,10350
    Van 1,2026-03-05 12:00, CAR WASH ,,1050
    Van 1,2026-03-06 08:00,Unleaded,19,10700
    Van 1,2026-03-08 08:00,Unleaded,20,11050
    """
  expect_report(run_on(rows, "--not-fuel 'def, Car Wash'", header: with_product), """
    Van 1: tank 25 gal (26.25 with tolerance), 15 to 25 mpg

      ODD READING, line 4: probably mistyped
        From line 3 to line 4 the odometer goes back 9300 mi.
        From line 4 to line 5 is 9650 mi, but the most on 1 full tank is 656.25 mi. Was fuel bought without the card?
        Lines 3 and 5 agree with each other, 350 mi apart.
        The fuel bought with a marked reading still counts.
          line  time                   gal  odometer
             3  2026-03-04 08:00        18     10350
             4  2026-03-05 12:00  not fuel      1050  <- odd one out
             5  2026-03-06 08:00        19     10700

    5 purchases (1 not fuel) for 1 vehicle. Flags: 1 odd reading.
    """)
}

test "a car wash's reading can rule out a typo" with scenarios {
  rows = """
    Van 1,2026-03-02 08:00,Unleaded,20,10000
    Van 1,2026-03-04 08:00,Unleaded,20,10300
    Van 1,2026-03-05 08:00,Unleaded,20,10330
    Van 1,2026-03-06 12:00,Car wash,one,10345
    """
  expect_report(run_on(rows, not_fuel_option, header: with_product), """
    Van 1: tank 25 gal (26.25 with tolerance), 15 to 25 mpg

      IMPOSSIBLE, line 4: not driven far enough to make room
        The purchases from line 3 through line 4 come to 40 gal.
        From line 3 to line 4 is 30 mi, which burns at most 2 gal at 15 mpg.
        Even from empty there was room for 26.25 + 2 = 28.25 gal, so that's 11.75 gal too much.
        No single mistyped reading explains this.
          line  time              gal  odometer
             3  2026-03-04 08:00   20     10300
             4  2026-03-05 08:00   20     10330

    4 purchases (1 not fuel) for 1 vehicle. Flags: 1 impossible.
    """)
}

test "a blank product is fuel, and so is one that only contains a name" with scenarios {
  rows = """
    Truck 1,2026-03-02 08:00,Reefer,120,50000
    Truck 1,2026-03-03 08:00,,110,50500
    Truck 1,2026-03-04 08:00,DEF,-8,50900
    Truck 1,2026-03-05 08:00,Diesel with DEF,106,51300
    """
  expect_report(run_on(rows, not_fuel_option, header: with_product), """
    Truck 1: tank 100 gal (105 with tolerance), 5 to 8 mpg

      IMPOSSIBLE, line 3: more than the tank holds
        An empty tank takes 105 gal, so 110 gal is 5 gal too much.
          line  time              gal  odometer
             3  2026-03-03 08:00  110     50500

      IMPOSSIBLE, line 5: more than the tank holds
        An empty tank takes 105 gal, so 106 gal is 1 gal too much.
          line  time              gal  odometer
             5  2026-03-05 08:00  106     51300

    4 purchases (2 not fuel) for 1 vehicle. Flags: 2 impossible.
    """)
}

test "the summary doesn't mention rows that aren't fuel, if there are none" with scenarios {
  rows = "Van 1,2026-03-02 08:00,Unleaded,20,10000"
  expect run_on(rows, not_fuel_option, header: with_product)
    == CommandResult { stdout: "1 purchase for 1 vehicle. Nothing to flag.\n" }
}

test "an unlisted vehicle's rows that aren't fuel are listed and counted" with scenarios {
  rows = """
    Bus,2026-03-02 08:00,Diesel,50,100
    Bus,2026-03-02 08:00,DEF,5,100
    Van 1,2026-03-02 08:00,Car wash,1,10000
    """
  expect_report(run_on(rows, not_fuel_option, header: with_product), """
    Bus

      NOT CHECKED: no tank size or economy
        This vehicle isn't in the vehicles file.
          line  time                   gal  odometer
             2  2026-03-02 08:00        50       100
             3  2026-03-02 08:00  not fuel       100

    3 purchases (2 not fuel) for 2 vehicles. Flags: 1 not checked.
    """)
}

test "a typo on every row of its visit is still the odd one out" with scenarios {
  rows = """
    Truck 1,2026-03-02 08:00,Diesel,90,50000
    Truck 1,2026-03-03 08:00,DEF,8,5055
    Truck 1,2026-03-03 08:00,Diesel,85,5055
    Truck 1,2026-03-03 08:00,Reefer,40,5055
    Truck 1,2026-03-04 08:00,Diesel,80,51050
    """
  expect_report(run_on(rows, not_fuel_option, header: with_product), """
    Truck 1: tank 100 gal (105 with tolerance), 5 to 8 mpg

      ODD READING, line 4: probably mistyped
        From line 2 to line 4 the odometer goes back 44945 mi.
        From line 4 to line 6 is 45995 mi, but the most on 1 full tank is 840 mi. Was fuel bought without the card?
        Lines 2 and 6 agree with each other, 1050 mi apart.
        The fuel bought with a marked reading still counts.
          line  time              gal  odometer
             2  2026-03-02 08:00   90     50000
             4  2026-03-03 08:00   85      5055  <- odd one out
             6  2026-03-04 08:00   80     51050

    5 purchases (2 not fuel) for 1 vehicle. Flags: 1 odd reading.
    """)
}

test "a visit whose fuel came too soon still gives its reading" with scenarios {
  rows = """
    Truck 1,2026-03-02 08:00,DEF,8,50000
    Truck 1,2026-03-02 08:00,Diesel,90,50000
    Truck 1,2026-03-02 08:00,Reefer,40,50000
    Truck 1,2026-03-02 08:05,Diesel,90,
    Truck 1,2026-03-02 08:05,DEF,8,
    """
  expect_report(run_on(rows, "--top-speed 75 {not_fuel_option}", header: with_product), """
    Truck 1: tank 100 gal (105 with tolerance), 5 to 8 mpg

      IMPOSSIBLE, line 5: too soon to have made room
        The purchases from line 3 through line 5 come to 180 gal.
        In 5 min, plus 15 for the clocks, the most at 75 mph is 25 mi, which burns at most 5 gal at 5 mpg.
        Even from empty there was room for 105 + 5 = 110 gal, so that's 70 gal too much.
          line  time              gal  odometer
             3  2026-03-02 08:00   90     50000
             5  2026-03-02 08:05   90

      ODD READING, line 6: the odometer is blank or isn't a usable number
        The reading was set aside, but not the purchase.
          line  time                   gal  odometer
             6  2026-03-02 08:05  not fuel

    5 purchases (3 not fuel) for 1 vehicle. Flags: 1 impossible, 1 odd reading.
    """)
}

// Runs stops such as "20@1000 wash@1000", at these times of one day.
fn run_with_washes(stops: Str, times: Str) -> CommandResult {
  rows = rows_of(stops, index => {
    product = if stops.words().list()[index].starts_with("wash") { "Car wash" } else { "Unleaded" }
    "2026-03-02 {times.words().list()[index]},{product}"
  })

  run_on(rows, not_fuel_option, header: with_product)
}

test "a car wash doesn't hide more than a tankful within an hour" with scenarios {
  rows = """
    Van 1,2026-03-02 08:00,Unleaded,20,10000
    Van 1,2026-03-02 08:05,Car wash,1,10000
    Van 1,2026-03-02 08:10,Unleaded,20,
    """
  expect_report(run_on(rows, not_fuel_option, header: with_product), """
    Van 1: tank 25 gal (26.25 with tolerance), 15 to 25 mpg

      ODD READING, line 4: the odometer is blank or isn't a usable number
        The reading was set aside, but not the purchase.
          line  time              gal  odometer
             4  2026-03-02 08:10   20

      UNCLEAR, lines 2, 4: more than a tankful within an hour
        Lines 2 and 4 come to 40 gal, and their readings don't show how far it was driven.
        An empty tank takes 26.25 gal, so 13.75 gal had to be burned between them.
          line  time              gal  odometer
             2  2026-03-02 08:00   20     10000
             4  2026-03-02 08:10   20

    3 purchases (1 not fuel) for 1 vehicle. Flags: 1 unclear, 1 odd reading.
    """)
}

test "a pair's hour runs from its first fuel, and not from a car wash" with scenarios {
  outcome = run_with_washes("20@1000 wash@1000 20@", "08:00 08:55 09:00")
  expect_flags(outcome, "ODD READING, line 4")
}

test "a pair's distance comes from its own readings, or by way of a car wash's" with scenarios {
  (stops, expected) = each(
    ("20@1000 wash@ 20@1656.25", "ODD READING, line 3"),
    ("20@1000 wash@ 20@1656.251", "ODD READING, line 3; UNCLEAR, lines 2, 4"),
    ("20@1000 wash@1400 20@1800", ""),
  )
  expect_flags(run_with_washes(stops, "08:00 08:05 08:10"), expected)
}

test "a car wash's wild reading doesn't hide a second swipe before a long drive" with scenarios {
  outcome = run_with_washes(
    "20@9650 20@10000 wash@5 20@10000 20@10700 20@11050",
    "01:00 08:00 08:05 08:10 15:00 22:00",
  )
  expect_flags(outcome, "ODD READING, lines 4, 5; UNCLEAR, line 5")
}

test "nor do car washes whose readings make a jump" with scenarios {
  outcome = run_with_washes(
    "20@9650 20@10000 wash@5 wash@5 wash@5 wash@5 20@10000 20@10350",
    "01:00 08:00 08:01 08:02 08:03 08:04 08:10 15:00",
  )
  expect_flags(outcome, "ODOMETER JUMP, line 4; ODOMETER JUMP, line 8; UNCLEAR, line 8")
}

test "a typo is one typo, even if its fill took two rows" with scenarios {
  rows = """
    Van 1,2026-03-01 08:00,20,9700
    Van 1,2026-03-02 08:00,20,10000
    Van 1,2026-03-03 08:00,10,10580
    Van 1,2026-03-03 08:00,10,10580
    Van 1,2026-03-05 08:00,20,10600
    Van 1,2026-03-07 08:00,20,10900
    Van 2,2026-03-01 08:00,20,10000
    Van 2,2026-03-02 08:00,20,10300
    Van 2,2026-03-03 08:00,12,10310
    Van 2,2026-03-03 08:00,8,10310
    Van 2,2026-03-04 08:00,20,10900
    Van 2,2026-03-05 08:00,20,11200
    """
  expect_report(run_on(rows), """
    Van 1: tank 25 gal (26.25 with tolerance), 15 to 25 mpg

      ODD READING, line 4: mistyped, or else line 6 had no room
        The purchases from line 4 through line 6 come to 40 gal.
        From line 4 to line 6 is 20 mi, which burns at most 1.334 gal at 15 mpg.
        Even from empty there was room for 26.25 + 1.334 = 27.584 gal, so that's 12.416 gal too much.
        Lines 3 and 6 agree with each other, 600 mi apart.
        Without the marked reading the fuel fits, so it still counts.
          line  time              gal  odometer
             3  2026-03-02 08:00   20     10000
             4  2026-03-03 08:00   20     10580  <- odd one out (total of lines 4, 5)
             6  2026-03-05 08:00   20     10600

    Van 2: tank 25 gal (26.25 with tolerance), 15 to 25 mpg

      ODD READING, line 10: mistyped, or else line 10 had no room
        The purchases from line 9 through line 10 come to 40 gal.
        From line 9 to line 10 is 10 mi, which burns at most 0.667 gal at 15 mpg.
        Even from empty there was room for 26.25 + 0.667 = 26.917 gal, so that's 13.083 gal too much.
        Lines 9 and 12 agree with each other, 600 mi apart.
        Without the marked reading the fuel fits, so it still counts.
          line  time              gal  odometer
             9  2026-03-02 08:00   20     10300
            10  2026-03-03 08:00   20     10310  <- odd one out (total of lines 10, 11)
            12  2026-03-04 08:00   20     10900

    12 purchases for 2 vehicles. Flags: 2 odd reading.
    """)
}

test "a visit's rows are one purchase up to a tankful, and separate beyond it" with scenarios {
  rows = """
    Van 1,2026-03-01 08:00,20,10000
    Van 1,2026-03-02 08:00,13.25,10400
    Van 1,2026-03-02 08:00,13,10400
    Van 1,2026-03-03 08:00,20,1070
    Van 1,2026-03-04 08:00,20,11000
    Van 1,2026-03-05 08:00,20,11300
    Van 2,2026-03-01 08:00,20,17000
    Van 2,2026-03-02 08:00,13.251,17400
    Van 2,2026-03-02 08:00,13,17400
    Van 2,2026-03-03 08:00,20,17750
    """
  expect_report(run_on(rows), """
    Van 1: tank 25 gal (26.25 with tolerance), 15 to 25 mpg

      ODD READING, line 5: probably mistyped
        From line 3 to line 5 the odometer goes back 9330 mi.
        From line 5 to line 6 is 9930 mi, but the most on 1 full tank is 656.25 mi. Was fuel bought without the card?
        Lines 3 and 6 agree with each other, 600 mi apart.
        The fuel bought with a marked reading still counts.
          line  time                gal  odometer
             3  2026-03-02 08:00  26.25     10400  (total of lines 3, 4)
             5  2026-03-03 08:00     20      1070  <- odd one out
             6  2026-03-04 08:00     20     11000

    Van 2: tank 25 gal (26.25 with tolerance), 15 to 25 mpg

      UNCLEAR, line 10: no room for this purchase, unless a reading is mistyped
        The purchases from line 9 through line 10 come to 26.251 gal.
        From line 9 to line 10 is 0 mi, which burns at most 0 gal at 15 mpg.
        Even from empty there was room for 26.25 + 0 = 26.25 gal, so that's 0.001 gal too much.
        A typo in one marked reading would also explain it, so the fuel still counts.
          line  time                 gal  odometer
             9  2026-03-02 08:00  13.251     17400  <- may be mistyped
            10  2026-03-02 08:00      13     17400  <- may be mistyped

    10 purchases for 2 vehicles. Flags: 1 unclear, 1 odd reading.
    """)
}

test "a split fill is one row in the run of a purchase that's too soon" with scenarios {
  rows = """
    Van 1,2026-03-02 08:05,20,10000
    Van 1,2026-03-02 08:00,8,10000
    Van 1,2026-03-02 08:00,12,10000
    Van 1,2026-03-01 08:00,10,9700
    Van 1,2026-03-01 08:00,10,9700
    Van 2,2026-03-01 08:00,10,17000
    Van 2,2026-03-01 08:00,20,17000
    Van 2,2026-03-01 08:00,5,17000
    """
  expect_report(run_on(rows, "--top-speed 75"), """
    Van 1: tank 25 gal (26.25 with tolerance), 15 to 25 mpg

      IMPOSSIBLE, line 2: too soon to have made room
        The purchases from line 4 through line 2 come to 40 gal.
        In 5 min, plus 15 for the clocks, the most at 75 mph is 25 mi, which burns at most 1.667 gal at 15 mpg.
        Even from empty there was room for 26.25 + 1.667 = 27.917 gal, so that's 12.083 gal too much.
          line  time              gal  odometer
             4  2026-03-02 08:00   20     10000  (total of lines 4, 3)
             2  2026-03-02 08:05   20     10000

    Van 2: tank 25 gal (26.25 with tolerance), 15 to 25 mpg

      IMPOSSIBLE, line 7: too soon to have made room
        The purchases from line 9 through line 7 come to 35 gal.
        In 0 min, plus 15 for the clocks, the most at 75 mph is 18.75 mi, which burns at most 1.25 gal at 15 mpg.
        Even from empty there was room for 26.25 + 1.25 = 27.5 gal, so that's 7.5 gal too much.
          line  time              gal  odometer
             9  2026-03-01 08:00   25     17000  (total of lines 9, 8)
             7  2026-03-01 08:00   10     17000

    8 purchases for 2 vehicles. Flags: 2 impossible.
    """)
}
