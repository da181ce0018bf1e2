// A flag's table stays short and narrow, however long its run or its cells.
import server/scenarios
import ./helpers/command { daily, expect_report, run_on }

test "a long run is shortened, and says what wasn't counted" with scenarios {
  rows = daily("2@500 ".repeat(11) + "30@500 9@500 9@500 9@500 9@500")
  report = run_on(rows).stdout
  expect report.contains(
    "line 2 through line 15 come to 31 gal, not counting 9 gal that had no room."
  )
  expect report.contains("(4 more)") and report.contains("(over the tank, not counted)")
}

test "a long run that's too soon is shortened, without the rows that were taken out"
    with scenarios {
  fuel = "10 20 1 1 1 1 1 1 1 1 1 1 20".words().list()
  rows = List.filled_by(fuel.size, at => "Van 1,2026-03-02 08:00,{fuel[at]},{500 + at}")
  expect run_on(rows.join("\n"), "--top-speed 75").stdout.contains("""
    2  2026-03-02 08:00   10       500
                (2 more)
             6  2026-03-02 08:00    1       504
    """)
}

test "one very long cell doesn't widen every row of its table" with scenarios {
  zeros = "0".repeat(2000)
  bells = "\u{7}".repeat(2000)
  row = each(
    "Bus,2026-03-02 08:00,9,{zeros}",
    "Bus,2026-03-02 08:00,9,{bells}",
    "Bus,2026-03-02 08:00:00.{zeros},9,100",
  )
  rows = "Bus,2026-03-01 08:00,9,100\n{row}"
  report = run_on(rows).stdout
  expect report.lines().all(line => line.char_count() <= 100)
  expect report.contains("…")
}

test "a long run shows its first row, and the eight before its last" with scenarios {
  rows = """
    Van 1,2026-03-01 08:00,20,9700
    Van 1,2026-03-02 08:00,25,10000
    Van 1,2026-03-03 08:00,25,10010
    Van 1,2026-03-04 08:00,1,10022
    Van 1,2026-03-05 08:00,1,10034
    Van 1,2026-03-06 08:00,1,10046
    Van 1,2026-03-07 08:00,1,10058
    Van 1,2026-03-08 08:00,1,10070
    Van 1,2026-03-09 08:00,1,10082
    Van 1,2026-03-10 08:00,1,10094
    Van 1,2026-03-11 08:00,1,10106
    Van 1,2026-03-12 08:00,1,10118
    Van 1,2026-03-13 08:00,1,10130
    Van 1,2026-03-15 08:00,20,10430
    """
  expect_report(run_on(rows), """
    Van 1: tank 25 gal (26.25 with tolerance), 15 to 25 mpg

      IMPOSSIBLE, line 4: not driven far enough to make room
        The purchases from line 3 through line 4 come to 50 gal.
        From line 3 to line 4 is 10 mi, which burns at most 0.667 gal at 15 mpg.
        Even from empty there was room for 26.25 + 0.667 = 26.917 gal, so that's 23.083 gal too much.
        No single mistyped reading explains this.
          line  time              gal  odometer
             3  2026-03-02 08:00   25     10000
             4  2026-03-03 08:00   25     10010

      IMPOSSIBLE, line 14: not driven far enough to make room
        The purchases from line 3 through line 14 come to 35 gal, not counting 25 gal that had no room.
        From line 3 to line 14 is 130 mi, which burns at most 8.667 gal at 15 mpg.
        Even from empty there was room for 26.25 + 8.667 = 34.917 gal, so that's 0.083 gal too much.
        No single mistyped reading explains this.
          line  time              gal  odometer
             3  2026-03-02 08:00   25     10000
                (2 more)
             6  2026-03-05 08:00    1     10034
             7  2026-03-06 08:00    1     10046
             8  2026-03-07 08:00    1     10058
             9  2026-03-08 08:00    1     10070
            10  2026-03-09 08:00    1     10082
            11  2026-03-10 08:00    1     10094
            12  2026-03-11 08:00    1     10106
            13  2026-03-12 08:00    1     10118
            14  2026-03-13 08:00    1     10130

    14 purchases for 1 vehicle. Flags: 2 impossible.
    """)
}
