// Two purchases that make more than a tankful within an hour are flagged, if their readings don't
// show how far apart they were.
import server/scenarios
import ./helpers/command { a_minute_apart, expect_flags, expect_report, run_on }

test "a second swipe with a mistyped reading is more than a tankful within an hour" with scenarios {
  rows = """
    Van 1,2026-03-02 08:00,20,48000
    Van 1,2026-03-06 08:00,22,48350
    Van 1,2026-03-06 08:05,10,4835
    Van 1,2026-03-10 08:00,17,48700
    Van 1,2026-03-14 08:00,20,49050
    """
  expect_report(run_on(rows), """
    Van 1: tank 25 gal (26.25 with tolerance), 15 to 25 mpg

      ODD READING, line 4: probably mistyped
        From line 3 to line 4 the odometer goes back 43515 mi.
        From line 4 to line 5 is 43865 mi, but the most on 1 full tank is 656.25 mi. Was fuel bought without the card?
        Lines 3 and 5 agree with each other, 350 mi apart.
        The fuel bought with a marked reading still counts.
          line  time              gal  odometer
             3  2026-03-06 08:00   22     48350
             4  2026-03-06 08:05   10      4835  <- odd one out
             5  2026-03-10 08:00   17     48700

      UNCLEAR, lines 3, 4: more than a tankful within an hour
        Lines 3 and 4 come to 32 gal, and their readings don't show how far it was driven.
        An empty tank takes 26.25 gal, so 5.75 gal had to be burned between them.
          line  time              gal  odometer
             3  2026-03-06 08:00   22     48350
             4  2026-03-06 08:05   10      4835

    5 purchases for 1 vehicle. Flags: 1 unclear, 1 odd reading.
    """)
}

test "a thousandth over a tankful is enough, and the blank reading may come first" with scenarios {
  rows = """
    Van 1,2026-03-02 08:00,20,48000
    Van 1,2026-03-06 08:00,22,
    Van 1,2026-03-06 08:59,4.251,48350
    Van 1,2026-03-10 08:00,17,48700
    Van 1,2026-03-14 08:00,20,49050
    """
  expect_report(run_on(rows), """
    Van 1: tank 25 gal (26.25 with tolerance), 15 to 25 mpg

      ODD READING, line 3: the odometer is blank or isn't a usable number
        The reading was set aside, but not the purchase.
          line  time              gal  odometer
             3  2026-03-06 08:00   22

      UNCLEAR, lines 3, 4: more than a tankful within an hour
        Lines 3 and 4 come to 26.251 gal, and their readings don't show how far it was driven.
        An empty tank takes 26.25 gal, so 0.001 gal had to be burned between them.
          line  time                gal  odometer
             3  2026-03-06 08:00     22
             4  2026-03-06 08:59  4.251     48350

    5 purchases for 1 vehicle. Flags: 1 unclear, 1 odd reading.
    """)
}

test "just a tankful, or a full hour between the two, is only an odd reading" with scenarios {
  rows = """
    Van 1,2026-03-02 08:00,20,48000
    Van 1,2026-03-06 08:00,22,48350
    Van 1,2026-03-06 08:05,4.25,
    Van 1,2026-03-10 08:00,17,48700
    Van 1,2026-03-10 09:00,10,
    Van 1,2026-03-14 08:00,18,49050
    """
  expect_report(run_on(rows), """
    Van 1: tank 25 gal (26.25 with tolerance), 15 to 25 mpg

      ODD READING, line 4: the odometer is blank or isn't a usable number
        The reading was set aside, but not the purchase.
          line  time               gal  odometer
             4  2026-03-06 08:05  4.25

      ODD READING, line 6: the odometer is blank or isn't a usable number
        The reading was set aside, but not the purchase.
          line  time              gal  odometer
             6  2026-03-10 09:00   10

    6 purchases for 1 vehicle. Flags: 2 odd reading.
    """)
}

test "three swipes in a row are two pairs" with scenarios {
  rows = """
    Van 1,2026-03-02 08:00,20,48000
    Van 1,2026-03-06 08:00,24,48350
    Van 1,2026-03-06 08:05,25,
    Van 1,2026-03-06 08:10,25,
    """
  expect_report(run_on(rows), """
    Van 1: tank 25 gal (26.25 with tolerance), 15 to 25 mpg

      ODD READING, line 4: the odometer is blank or isn't a usable number
        The reading was set aside, but not the purchase.
          line  time              gal  odometer
             4  2026-03-06 08:05   25

      UNCLEAR, lines 3, 4: more than a tankful within an hour
        Lines 3 and 4 come to 49 gal, and their readings don't show how far it was driven.
        An empty tank takes 26.25 gal, so 22.75 gal had to be burned between them.
          line  time              gal  odometer
             3  2026-03-06 08:00   24     48350
             4  2026-03-06 08:05   25

      ODD READING, line 5: the odometer is blank or isn't a usable number
        The reading was set aside, but not the purchase.
          line  time              gal  odometer
             5  2026-03-06 08:10   25

      UNCLEAR, lines 4, 5: more than a tankful within an hour
        Lines 4 and 5 come to 50 gal, and their readings don't show how far it was driven.
        An empty tank takes 26.25 gal, so 23.75 gal had to be burned between them.
          line  time              gal  odometer
             4  2026-03-06 08:05   25
             5  2026-03-06 08:10   25

    4 purchases for 1 vehicle. Flags: 2 unclear, 2 odd reading.
    """)
}

test "a pair is flagged if its readings go back, or on by more than a tank's range" with scenarios {
  (stops, expected) = each(
    ("20@1000 20@999.999", "UNCLEAR, lines 2, 3; UNCLEAR, lines 2, 3"),
    ("1@900 20@1000 20@100 1@200", "ODOMETER JUMP, line 4; UNCLEAR, lines 3, 4"),
    ("20@1000 20@1656.251", "UNCLEAR, lines 2, 3; UNCLEAR, lines 2, 3"),
    ("20@1000 20@1656.25", ""),
  )
  expect_flags(run_on(a_minute_apart(stops)), expected)
}

test "a pair is left out where another flag does the job" with scenarios {
  (stops, expected) = each(
    ("27@1000 20@", "IMPOSSIBLE, line 2; ODD READING, line 3"),
    ("20@ 27@1000", "ODD READING, line 2; IMPOSSIBLE, line 3"),
    ("20@650 22@1000 24@10 5@1100 20@1450", "ODD READING, line 4; IMPOSSIBLE, line 4"),
    ("20@650 22@1000 20@ 21@1350 20@1700 20@2050", "ODD READING, line 4; UNCLEAR, lines 4, 5"),
  )
  expect_flags(run_on(a_minute_apart(stops)), expected)
}

test "a flag on the earlier of a pair doesn't do the job, if its fuel still counts" with scenarios {
  expect_flags(
    run_on(a_minute_apart("24@1000 24@1015 10@")),
    "UNCLEAR, line 3; ODD READING, line 4; UNCLEAR, lines 3, 4",
  )
}
