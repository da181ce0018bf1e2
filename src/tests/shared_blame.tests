// A purchase with no room isn't impossible if it would fit without an earlier one that's in doubt.
import server/scenarios
import ./helpers/command { daily, expect_report, run_on }

test "a later overflow points back to a purchase that's in doubt" with scenarios {
  rows = daily("24@9640 24@10000 15@10015 5@10375 25@10525 20@10825")
  report = run_on(rows).stdout
  expect report.contains("UNCLEAR, lines 4, 6: no room for both of these purchases")
  expect report.contains(
    "Line 6 would fit without the 15 gal on line 4, which is already in doubt."
  )
}

test "a swipe with a mistyped reading doesn't get the next purchase called impossible"
    with scenarios {
  rows = """
    Van 1,2026-03-02 08:00,20,48000
    Van 1,2026-03-06 08:00,22,48350
    Van 1,2026-03-06 08:05,20,4835
    Van 1,2026-03-10 08:00,21,48700
    Van 1,2026-03-14 08:00,20,49050
    Van 1,2026-03-18 08:00,20,49400
    """
  expect_report(run_on(rows), """
    Van 1: tank 25 gal (26.25 with tolerance), 15 to 25 mpg

      ODD READING, line 4: probably mistyped
        From line 3 to line 4 the odometer goes back 43515 mi.
        From line 4 to line 5 is 43865 mi, but the most on 1 full tank is 656.25 mi. Was fuel bought without the card?
        Lines 3 and 5 agree with each other, 350 mi apart.
        The fuel bought with a marked reading still counts.
          line  time              gal  odometer
             3  2026-03-06 08:00   22     48350
             4  2026-03-06 08:05   20      4835  <- odd one out
             5  2026-03-10 08:00   21     48700

      UNCLEAR, lines 4, 5: no room for both of these purchases
        The purchases from line 3 through line 5 come to 63 gal.
        From line 3 to line 5 is 350 mi, which burns at most 23.334 gal at 15 mpg.
        Even from empty there was room for 26.25 + 23.334 = 49.584 gal, so that's 13.416 gal too much.
        Line 5 would fit without the 20 gal on line 4, which is already in doubt.
          line  time              gal  odometer
             3  2026-03-06 08:00   22     48350
             4  2026-03-06 08:05   20      4835
             5  2026-03-10 08:00   21     48700

    6 purchases for 1 vehicle. Flags: 1 unclear, 1 odd reading.
    """)
}

test "a swipe with a blank reading doesn't get the next purchase called impossible" with scenarios {
  rows = """
    Van 1,2026-03-02 08:00,20,48000
    Van 1,2026-03-06 08:00,22,48350
    Van 1,2026-03-06 08:05,20,
    Van 1,2026-03-10 08:00,21,48700
    Van 1,2026-03-14 08:00,20,49050
    Van 1,2026-03-18 08:00,20,49400
    """
  expect_report(run_on(rows), """
    Van 1: tank 25 gal (26.25 with tolerance), 15 to 25 mpg

      ODD READING, line 4: the odometer is blank or isn't a usable number
        The reading was set aside, but not the purchase.
          line  time              gal  odometer
             4  2026-03-06 08:05   20

      UNCLEAR, lines 4, 5: no room for both of these purchases
        The purchases from line 3 through line 5 come to 63 gal.
        From line 3 to line 5 is 350 mi, which burns at most 23.334 gal at 15 mpg.
        Even from empty there was room for 26.25 + 23.334 = 49.584 gal, so that's 13.416 gal too much.
        Line 5 would fit without the 20 gal on line 4, which is already in doubt.
          line  time              gal  odometer
             3  2026-03-06 08:00   22     48350
             4  2026-03-06 08:05   20
             5  2026-03-10 08:00   21     48700

    6 purchases for 1 vehicle. Flags: 1 unclear, 1 odd reading.
    """)
}

test "a swipe with the right reading is impossible itself" with scenarios {
  rows = """
    Van 1,2026-03-02 08:00,20,48000
    Van 1,2026-03-06 08:00,22,48350
    Van 1,2026-03-06 08:05,20,48350
    Van 1,2026-03-10 08:00,21,48700
    Van 1,2026-03-14 08:00,20,49050
    Van 1,2026-03-18 08:00,20,49400
    """
  expect_report(run_on(rows), """
    Van 1: tank 25 gal (26.25 with tolerance), 15 to 25 mpg

      IMPOSSIBLE, line 4: not driven far enough to make room
        The purchases from line 3 through line 4 come to 42 gal.
        From line 3 to line 4 is 0 mi, which burns at most 0 gal at 15 mpg.
        Even from empty there was room for 26.25 + 0 = 26.25 gal, so that's 15.75 gal too much.
        No single mistyped reading explains this.
          line  time              gal  odometer
             3  2026-03-06 08:00   22     48350
             4  2026-03-06 08:05   20     48350

    6 purchases for 1 vehicle. Flags: 1 impossible.
    """)
}

test "of several set-aside purchases that would make room, the latest is named" with scenarios {
  rows = """
    Van 1,2026-03-02 08:00,20,48000
    Van 1,2026-03-06 08:00,22,48350
    Van 1,2026-03-07 08:00,10,
    Van 1,2026-03-08 08:00,10,
    Van 1,2026-03-10 08:00,12,48700
    Van 1,2026-03-14 08:00,20,49050
    Van 1,2026-03-18 08:00,20,49400
    """
  expect_report(run_on(rows), """
    Van 1: tank 25 gal (26.25 with tolerance), 15 to 25 mpg

      ODD READING, line 4: the odometer is blank or isn't a usable number
        The reading was set aside, but not the purchase.
          line  time              gal  odometer
             4  2026-03-07 08:00   10

      ODD READING, line 5: the odometer is blank or isn't a usable number
        The reading was set aside, but not the purchase.
          line  time              gal  odometer
             5  2026-03-08 08:00   10

      UNCLEAR, lines 5, 6: no room for both of these purchases
        The purchases from line 3 through line 6 come to 54 gal.
        From line 3 to line 6 is 350 mi, which burns at most 23.334 gal at 15 mpg.
        Even from empty there was room for 26.25 + 23.334 = 49.584 gal, so that's 4.416 gal too much.
        Line 6 would fit without the 10 gal on line 5, which is already in doubt.
          line  time              gal  odometer
             3  2026-03-06 08:00   22     48350
             4  2026-03-07 08:00   10
             5  2026-03-08 08:00   10
             6  2026-03-10 08:00   12     48700

    7 purchases for 1 vehicle. Flags: 1 unclear, 2 odd reading.
    """)
}

test "a purchase with no room even without the set-aside one is impossible" with scenarios {
  rows = """
    Van 1,2026-03-02 08:00,20,48000
    Van 1,2026-03-06 08:00,22,48350
    Van 1,2026-03-07 08:00,3,4835
    Van 1,2026-03-08 08:00,21,48400
    Van 1,2026-03-14 08:00,20,48750
    Van 1,2026-03-18 08:00,20,49100
    """
  expect_report(run_on(rows), """
    Van 1: tank 25 gal (26.25 with tolerance), 15 to 25 mpg

      ODD READING, line 4: probably mistyped
        From line 3 to line 4 the odometer goes back 43515 mi.
        From line 4 to line 5 is 43565 mi, but the most on 1 full tank is 656.25 mi. Was fuel bought without the card?
        Lines 3 and 5 agree with each other, 50 mi apart.
        The fuel bought with a marked reading still counts.
          line  time              gal  odometer
             3  2026-03-06 08:00   22     48350
             4  2026-03-07 08:00    3      4835  <- odd one out
             5  2026-03-08 08:00   21     48400

      IMPOSSIBLE, line 5: not driven far enough to make room
        The purchases from line 3 through line 5 come to 46 gal.
        From line 3 to line 5 is 50 mi, which burns at most 3.334 gal at 15 mpg.
        Even from empty there was room for 26.25 + 3.334 = 29.584 gal, so that's 16.416 gal too much.
        No single mistyped reading explains this.
          line  time              gal  odometer
             3  2026-03-06 08:00   22     48350
             4  2026-03-07 08:00    3      4835
             5  2026-03-08 08:00   21     48400

    6 purchases for 1 vehicle. Flags: 1 impossible, 1 odd reading.
    """)
}

test "a purchase can be impossible although its own reading was set aside" with scenarios {
  rows = """
    Van 1,2026-03-02 08:00,20,48000
    Van 1,2026-03-06 08:00,22,48350
    Van 1,2026-03-06 08:05,24,4835
    Van 1,2026-03-08 08:00,5,48450
    Van 1,2026-03-14 08:00,20,48800
    """
  expect_report(run_on(rows), """
    Van 1: tank 25 gal (26.25 with tolerance), 15 to 25 mpg

      ODD READING, line 4: probably mistyped
        From line 3 to line 4 the odometer goes back 43515 mi.
        From line 4 to line 5 is 43615 mi, but the most on 1 full tank is 656.25 mi. Was fuel bought without the card?
        Lines 3 and 5 agree with each other, 100 mi apart.
        The fuel bought with a marked reading still counts.
          line  time              gal  odometer
             3  2026-03-06 08:00   22     48350
             4  2026-03-06 08:05   24      4835  <- odd one out
             5  2026-03-08 08:00    5     48450

      IMPOSSIBLE, line 4: not driven far enough to make room
        The purchases from line 3 through line 4 come to 46 gal.
        From line 3 to line 5 is 100 mi, which burns at most 6.667 gal at 15 mpg.
        Even from empty there was room for 26.25 + 6.667 = 32.917 gal, so that's 13.083 gal too much.
        No single mistyped reading explains this.
          line  time              gal  odometer
             3  2026-03-06 08:00   22     48350
             4  2026-03-06 08:05   24      4835
             5  2026-03-08 08:00    5     48450

    5 purchases for 1 vehicle. Flags: 1 impossible, 1 odd reading.
    """)
}

test "an earlier typo doesn't share the blame for a purchase that has no room without it"
    with scenarios {
  // Line 4 should be 10360. Lines 5 and 6 come to 34 gal at one reading, whatever line 4 was.
  rows = daily("24@9640 24@10000 24@10150 24@10710 10@10710 24@11080")
  report = run_on(rows).stdout
  expect report.contains("ODD READING, line 4:")
  expect not report.contains("would fit without")
  expect report.contains("IMPOSSIBLE, line 6: not driven far enough to make room")
}
