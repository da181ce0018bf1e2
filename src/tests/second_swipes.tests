// Lack of room less than an hour after the previous purchase is never just an odd reading.
import server/scenarios
import ./helpers/command { daily, expect_report, run_on }

test "a second swipe at the same stop isn't put down to an odd reading" with scenarios {
  rows = daily("24@9640 24@10000 24@10150 24@10750")
  report = run_on(rows.replace("03-03 08:00", "03-02 08:59")).stdout
  expect report.contains("UNCLEAR, line 4: no room for this purchase, unless a reading is mistyped")
}

test "a second swipe isn't an odd reading, even if its run began days before" with scenarios {
  rows = """
    Van 1,2026-03-02 08:00,24,48000
    Van 1,2026-03-06 08:00,22,48300
    Van 1,2026-03-06 08:05,10,48300
    Van 1,2026-03-10 08:00,12,48700
    Van 1,2026-03-14 08:00,20,49050
    """
  expect_report(run_on(rows), """
    Van 1: tank 25 gal (26.25 with tolerance), 15 to 25 mpg

      UNCLEAR, line 4: no room for this purchase, unless a reading is mistyped
        The purchases from line 2 through line 4 come to 56 gal.
        From line 2 to line 4 is 300 mi, which burns at most 20 gal at 15 mpg.
        Even from empty there was room for 26.25 + 20 = 46.25 gal, so that's 9.75 gal too much.
        A typo in one marked reading would also explain it, so the fuel still counts.
          line  time              gal  odometer
             2  2026-03-02 08:00   24     48000
             3  2026-03-06 08:00   22     48300
             4  2026-03-06 08:05   10     48300  <- may be mistyped

    5 purchases for 1 vehicle. Flags: 1 unclear.
    """)
}

test "a full hour after the previous purchase, it can be an odd reading" with scenarios {
  rows = """
    Van 1,2026-03-02 08:00,24,48000
    Van 1,2026-03-06 08:00,22,48300
    Van 1,2026-03-06 09:00,10,48300
    Van 1,2026-03-10 08:00,12,48700
    Van 1,2026-03-14 08:00,20,49050
    """
  expect_report(run_on(rows), """
    Van 1: tank 25 gal (26.25 with tolerance), 15 to 25 mpg

      ODD READING, line 4: mistyped, or else line 4 had no room
        The purchases from line 2 through line 4 come to 56 gal.
        From line 2 to line 4 is 300 mi, which burns at most 20 gal at 15 mpg.
        Even from empty there was room for 26.25 + 20 = 46.25 gal, so that's 9.75 gal too much.
        Lines 3 and 5 agree with each other, 400 mi apart.
        Without the marked reading the fuel fits, so it still counts.
          line  time              gal  odometer
             2  2026-03-02 08:00   24     48000
             3  2026-03-06 08:00   22     48300
             4  2026-03-06 09:00   10     48300  <- odd one out
             5  2026-03-10 08:00   12     48700

    5 purchases for 1 vehicle. Flags: 1 odd reading.
    """)
}

test "a second swipe isn't just an odd reading when a long drive follows" with scenarios {
  // Every reading is right. Some fuel for the 700 miles was bought with cash.
  rows = """
    Van 1,2026-03-02 08:00,20,48000
    Van 1,2026-03-06 08:00,22,48350
    Van 1,2026-03-06 08:05,20,48350
    Van 1,2026-03-14 08:00,21,49050
    Van 1,2026-03-18 08:00,20,49400
    """
  expect_report(run_on(rows), """
    Van 1: tank 25 gal (26.25 with tolerance), 15 to 25 mpg

      ODD READING, line 4: probably mistyped
        From line 4 to line 5 is 700 mi, but the most on 1 full tank is 656.25 mi. Was fuel bought without the card?
        Lines 3 and 5 agree with each other, 700 mi apart.
        The fuel bought with a marked reading still counts.
          line  time              gal  odometer
             3  2026-03-06 08:00   22     48350
             4  2026-03-06 08:05   20     48350  <- odd one out
             5  2026-03-14 08:00   21     49050

      UNCLEAR, line 4: no room for this purchase, unless a reading is mistyped
        The purchases from line 3 through line 4 come to 42 gal.
        From line 3 to line 4 is 0 mi, which burns at most 0 gal at 15 mpg.
        Even from empty there was room for 26.25 + 0 = 26.25 gal, so that's 15.75 gal too much.
        One of those two readings is already in doubt, so the fuel still counts.
          line  time              gal  odometer
             3  2026-03-06 08:00   22     48350
             4  2026-03-06 08:05   20     48350

    5 purchases for 1 vehicle. Flags: 1 unclear, 1 odd reading.
    """)
}

test "a second swipe isn't just an odd reading after a long drive" with scenarios {
  rows = daily("20@47650 20@48000 22@48700 20@48700 20@49050")
  report = run_on(rows.replace("03-04 08:00", "03-03 08:05")).stdout
  expect report.contains("UNCLEAR, line 5: no room for this purchase")
  expect report.contains("line 4 through line 5 come to 42 gal")
}
