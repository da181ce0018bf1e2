// A purchase needs room in the tank, unless one mistyped reading would explain it.
import server/scenarios
import ./helpers/command { daily, expect_report, run_on }

test "a purchase with no room" with scenarios {
  expect_report(run_on(daily("24@9600 24@10000 24@10015 24@10400")), """
    Van 1: tank 25 gal (26.25 with tolerance), 15 to 25 mpg

      IMPOSSIBLE, line 4: not driven far enough to make room
        The purchases from line 3 through line 4 come to 48 gal.
        From line 3 to line 4 is 15 mi, which burns at most 1 gal at 15 mpg.
        Even from empty there was room for 26.25 + 1 = 27.25 gal, so that's 20.75 gal too much.
        No single mistyped reading explains this.
          line  time              gal  odometer
             3  2026-03-02 08:00   24     10000
             4  2026-03-03 08:00   24     10015

    4 purchases for 1 vehicle. Flags: 1 impossible.
    """)
}

test "a reading that leaves no room, between two that agree" with scenarios {
  expect_report(run_on(daily("24@9640 24@10000 24@10150 24@10750")), """
    Van 1: tank 25 gal (26.25 with tolerance), 15 to 25 mpg

      ODD READING, line 4: mistyped, or else line 4 had no room
        The purchases from line 3 through line 4 come to 48 gal.
        From line 3 to line 4 is 150 mi, which burns at most 10 gal at 15 mpg.
        Even from empty there was room for 26.25 + 10 = 36.25 gal, so that's 11.75 gal too much.
        Lines 3 and 5 agree with each other, 750 mi apart.
        Without the marked reading the fuel fits, so it still counts.
          line  time              gal  odometer
             3  2026-03-02 08:00   24     10000
             4  2026-03-03 08:00   24     10150  <- odd one out
             5  2026-03-04 08:00   24     10750

    4 purchases for 1 vehicle. Flags: 1 odd reading.
    """)
}

test "no room, where a typo is as good an explanation" with scenarios {
  expect_report(run_on(daily("24@10000 24@10015")), """
    Van 1: tank 25 gal (26.25 with tolerance), 15 to 25 mpg

      UNCLEAR, line 3: no room for this purchase, unless a reading is mistyped
        The purchases from line 2 through line 3 come to 48 gal.
        From line 2 to line 3 is 15 mi, which burns at most 1 gal at 15 mpg.
        Even from empty there was room for 26.25 + 1 = 27.25 gal, so that's 20.75 gal too much.
        A typo in one marked reading would also explain it, so the fuel still counts.
          line  time              gal  odometer
             2  2026-03-01 08:00   24     10000  <- may be mistyped
             3  2026-03-02 08:00   24     10015  <- may be mistyped

    2 purchases for 1 vehicle. Flags: 1 unclear.
    """)
}
