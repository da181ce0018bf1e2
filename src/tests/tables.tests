// A flag's table stays short and narrow, however long its run or its cells.
import server/scenarios
import ./helpers/command { daily, run_on }

test "a long run is shortened, and says what wasn't counted" with scenarios {
  rows = daily("2@500 ".repeat(11) + "30@500 9@500 9@500 9@500 9@500")
  report = run_on(rows).stdout
  expect report.contains(
    "line 2 through line 15 come to 31 gal, not counting 9 gal that had no room."
  )
  expect report.contains("(4 more)") and report.contains("(over the tank, not counted)")
}

test "a long run that's too soon is shortened, without the rows that were taken out"
    with scenarios {
  fuel = "10 20 1 1 1 1 1 1 1 1 1 1 20".words().list()
  rows = List.filled_by(fuel.size, at => "Van 1,2026-03-02 08:00,{fuel[at]},{500 + at}")
  expect run_on(rows.join("\n"), "--top-speed 75").stdout.contains("""
    2  2026-03-02 08:00   10       500
                (2 more)
             6  2026-03-02 08:00    1       504
    """)
}

test "one very long cell doesn't widen every row of its table" with scenarios {
  zeros = "0".repeat(2000)
  bells = "\u{7}".repeat(2000)
  row = each(
    "Bus,2026-03-02 08:00,9,{zeros}",
    "Bus,2026-03-02 08:00,9,{bells}",
    "Bus,2026-03-02 08:00:00.{zeros},9,100",
  )
  rows = "Bus,2026-03-01 08:00,9,100\n{row}"
  report = run_on(rows).stdout
  expect report.lines().all(line => line.char_count() <= 100)
  expect report.contains("…")
}
