// A reading that's mistyped or unusable is set aside, and a new odometer is a jump.
import random
import server/scenarios
import /src/history { Settings }
import ./helpers/command { daily, expect_report, run_on }
import ./helpers/drawn { at_60_mph_by_day, draw_honest_fills, report_for }
import ./helpers/reports { convicts, headlines }

test "a mistyped reading is singled out" with scenarios {
  expect_report(run_on(daily("20@10000 20@1040 20@10800")), """
    Van 1: tank 25 gal (26.25 with tolerance), 15 to 25 mpg

      ODD READING, line 3: probably mistyped
        From line 2 to line 3 the odometer goes back 8960 mi.
        From line 3 to line 4 is 9760 mi, but the most on 1 full tank is 656.25 mi. Was fuel bought without the card?
        Lines 2 and 4 agree with each other, 800 mi apart.
        The fuel bought with a marked reading still counts.
          line  time              gal  odometer
             2  2026-03-01 08:00   20     10000
             3  2026-03-02 08:00   20      1040  <- odd one out
             4  2026-03-03 08:00   20     10800

    3 purchases for 1 vehicle. Flags: 1 odd reading.
    """)
}

test "equally good explanations are reported together" with scenarios {
  expect_report(run_on(daily("5@10000 5@9900")), """
    Van 1: tank 25 gal (26.25 with tolerance), 15 to 25 mpg

      UNCLEAR, lines 2, 3: these readings can't all be right
        From line 2 to line 3 the odometer goes back 100 mi.
        The fuel bought with a marked reading still counts.
          line  time              gal  odometer
             2  2026-03-01 08:00    5     10000  <- may be mistyped
             3  2026-03-02 08:00    5      9900  <- may be mistyped

    2 purchases for 1 vehicle. Flags: 1 unclear.
    """)
}

test "an unreadable reading, and a new odometer" with scenarios {
  expect_report(run_on(daily("20@10000 20@1O400 20@10800 20@100 20@500")), """
    Van 1: tank 25 gal (26.25 with tolerance), 15 to 25 mpg

      ODD READING, line 3: the odometer is blank or isn't a usable number
        The reading was set aside, but not the purchase.
          line  time              gal  odometer
             3  2026-03-02 08:00   20     1O400

      ODOMETER JUMP, line 5: the readings carry on from a different figure
        From line 4 to line 5 the odometer goes back 10700 mi.
        The purchases before and after this were checked separately.
          line  time              gal  odometer
             4  2026-03-03 08:00   20     10800
             5  2026-03-04 08:00   20       100

    5 purchases for 1 vehicle. Flags: 1 odd reading, 1 odometer jump.
    """)
}

test "a reading of zero is unusable, and is shown as typed" with scenarios {
  rows = """
    Van 1,2026-03-01 08:00,20,9700
    Van 1,2026-03-02 08:00,20,10000
    Van 1,2026-03-03 08:00,20,0
    Van 1,2026-03-04 08:00,20,0
    Van 1,2026-03-05 08:00,20,0.0
    Van 1,2026-03-06 08:00,20,000000
    Van 1,2026-03-07 08:00,20,11500
    Van 1,2026-03-08 08:00,20,11800
    Van 2,2026-03-01 08:00,22,17000
    Van 2,2026-03-01 08:05,10,0
    """
  expect_report(run_on(rows), """
    Van 1: tank 25 gal (26.25 with tolerance), 15 to 25 mpg

      ODD READING, line 4: the odometer is blank or isn't a usable number
        The reading was set aside, but not the purchase.
          line  time              gal  odometer
             4  2026-03-03 08:00   20         0

      ODD READING, line 5: the odometer is blank or isn't a usable number
        The reading was set aside, but not the purchase.
          line  time              gal  odometer
             5  2026-03-04 08:00   20         0

      ODD READING, line 6: the odometer is blank or isn't a usable number
        The reading was set aside, but not the purchase.
          line  time              gal  odometer
             6  2026-03-05 08:00   20       0.0

      ODD READING, line 7: the odometer is blank or isn't a usable number
        The reading was set aside, but not the purchase.
          line  time              gal  odometer
             7  2026-03-06 08:00   20    000000

    Van 2: tank 25 gal (26.25 with tolerance), 15 to 25 mpg

      ODD READING, line 11: the odometer is blank or isn't a usable number
        The reading was set aside, but not the purchase.
          line  time              gal  odometer
            11  2026-03-01 08:05   10         0

      UNCLEAR, lines 10, 11: more than a tankful within an hour
        Lines 10 and 11 come to 32 gal, and their readings don't show how far it was driven.
        An empty tank takes 26.25 gal, so 5.75 gal had to be burned between them.
          line  time              gal  odometer
            10  2026-03-01 08:00   22     17000
            11  2026-03-01 08:05   10         0

    10 purchases for 2 vehicles. Flags: 1 unclear, 5 odd reading.
    """)
}

test "an odometer that starts again is one jump, and vehicles are listed by name" with scenarios {
  rows = """
    Van 1,2026-03-01 08:00,20,50000
    Van 1,2026-03-03 08:00,20,50300
    Van 1,2026-03-05 08:00,20,50600
    Van 1,2026-03-07 08:00,20,100
    Van 1,2026-03-09 08:00,20,400
    Van 1,2026-03-11 08:00,20,700
    Bus 9,2026-03-02 09:00,60,81000
    """
  expect_report(run_on(rows), """
    Bus 9

      NOT CHECKED: no tank size or economy
        This vehicle isn't in the vehicles file.
          line  time              gal  odometer
             8  2026-03-02 09:00   60     81000

    Van 1: tank 25 gal (26.25 with tolerance), 15 to 25 mpg

      ODOMETER JUMP, line 5: the readings carry on from a different figure
        From line 4 to line 5 the odometer goes back 50500 mi.
        The purchases before and after this were checked separately.
          line  time              gal  odometer
             4  2026-03-05 08:00   20     50600
             5  2026-03-07 08:00   20       100

    7 purchases for 2 vehicles. Flags: 1 odometer jump, 1 not checked.
    """)
}

test "two typos in a row are one flag, even if they agree with each other" with scenarios {
  rows = """
    Van 1,2026-03-01 08:00,20,10000
    Van 1,2026-03-03 08:00,20,1030
    Van 1,2026-03-05 08:00,20,1060
    Van 1,2026-03-07 08:00,20,10900
    Van 1,2026-03-09 08:00,20,11200
    """
  expect_report(run_on(rows), """
    Van 1: tank 25 gal (26.25 with tolerance), 15 to 25 mpg

      ODD READING, lines 3, 4: probably mistyped
        From line 2 to line 3 the odometer goes back 8970 mi.
        From line 4 to line 5 is 9840 mi, but the most on 1 full tank is 656.25 mi. Was fuel bought without the card?
        Lines 2 and 5 agree with each other, 900 mi apart.
        The fuel bought with a marked reading still counts.
          line  time              gal  odometer
             2  2026-03-01 08:00   20     10000
             3  2026-03-03 08:00   20      1030  <- odd one out
             4  2026-03-05 08:00   20      1060  <- odd one out
             5  2026-03-07 08:00   20     10900

    5 purchases for 1 vehicle. Flags: 1 odd reading.
    """)
}

test "zeros are flagged like blanks, and never make an honest purchase impossible" (seed: u64) {
  var rng = random.new(seed)
  (zero, settings) =
    (each("0", "0.0", "000000", "-0", "+0.000"), each(Settings {}, at_60_mph_by_day))
  var with_zeros = draw_honest_fills(edit rng)
  var with_blanks = copy with_zeros
  for at in 0..with_zeros.size {
    if rng.below(3) == 0 { continue }
    with_zeros[at].typed = zero
    with_blanks[at].typed = ""
  }

  expect not convicts(report_for(with_zeros, settings))
  expect headlines(report_for(with_zeros, settings)) == headlines(report_for(with_blanks, settings))
}
