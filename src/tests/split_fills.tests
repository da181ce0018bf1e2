// A fill that's rung up in several rows is one purchase, so a typo on it is one typo.
import random
import server/scenarios
import /src/history { Settings }
import ./helpers/command { expect_report, run_on, with_product }
import ./helpers/drawn { Row, at_60_mph_by_day, draw_honest_fills, report_for }
import ./helpers/reports { convicts }

test "a typo is one typo, even if its fill took two rows" with scenarios {
  rows = """
    Van 1,2026-03-01 08:00,20,9700
    Van 1,2026-03-02 08:00,20,10000
    Van 1,2026-03-03 08:00,10,10580
    Van 1,2026-03-03 08:00,10,10580
    Van 1,2026-03-05 08:00,20,10600
    Van 1,2026-03-07 08:00,20,10900
    Van 2,2026-03-01 08:00,20,10000
    Van 2,2026-03-02 08:00,20,10300
    Van 2,2026-03-03 08:00,12,10310
    Van 2,2026-03-03 08:00,8,10310
    Van 2,2026-03-04 08:00,20,10900
    Van 2,2026-03-05 08:00,20,11200
    """
  expect_report(run_on(rows), """
    Van 1: tank 25 gal (26.25 with tolerance), 15 to 25 mpg

      ODD READING, line 4: mistyped, or else line 6 had no room
        The purchases from line 4 through line 6 come to 40 gal.
        From line 4 to line 6 is 20 mi, which burns at most 1.334 gal at 15 mpg.
        Even from empty there was room for 26.25 + 1.334 = 27.584 gal, so that's 12.416 gal too much.
        Lines 3 and 6 agree with each other, 600 mi apart.
        Without the marked reading the fuel fits, so it still counts.
          line  time              gal  odometer
             3  2026-03-02 08:00   20     10000
             4  2026-03-03 08:00   20     10580  <- odd one out (total of lines 4, 5)
             6  2026-03-05 08:00   20     10600

    Van 2: tank 25 gal (26.25 with tolerance), 15 to 25 mpg

      ODD READING, line 10: mistyped, or else line 10 had no room
        The purchases from line 9 through line 10 come to 40 gal.
        From line 9 to line 10 is 10 mi, which burns at most 0.667 gal at 15 mpg.
        Even from empty there was room for 26.25 + 0.667 = 26.917 gal, so that's 13.083 gal too much.
        Lines 9 and 12 agree with each other, 600 mi apart.
        Without the marked reading the fuel fits, so it still counts.
          line  time              gal  odometer
             9  2026-03-02 08:00   20     10300
            10  2026-03-03 08:00   20     10310  <- odd one out (total of lines 10, 11)
            12  2026-03-04 08:00   20     10900

    12 purchases for 2 vehicles. Flags: 2 odd reading.
    """)
}

test "a visit's rows are one purchase up to a tankful, and separate beyond it" with scenarios {
  rows = """
    Van 1,2026-03-01 08:00,20,10000
    Van 1,2026-03-02 08:00,13.25,10400
    Van 1,2026-03-02 08:00,13,10400
    Van 1,2026-03-03 08:00,20,1070
    Van 1,2026-03-04 08:00,20,11000
    Van 1,2026-03-05 08:00,20,11300
    Van 2,2026-03-01 08:00,20,17000
    Van 2,2026-03-02 08:00,13.251,17400
    Van 2,2026-03-02 08:00,13,17400
    Van 2,2026-03-03 08:00,20,17750
    """
  expect_report(run_on(rows), """
    Van 1: tank 25 gal (26.25 with tolerance), 15 to 25 mpg

      ODD READING, line 5: probably mistyped
        From line 3 to line 5 the odometer goes back 9330 mi.
        From line 5 to line 6 is 9930 mi, but the most on 1 full tank is 656.25 mi. Was fuel bought without the card?
        Lines 3 and 6 agree with each other, 600 mi apart.
        The fuel bought with a marked reading still counts.
          line  time                gal  odometer
             3  2026-03-02 08:00  26.25     10400  (total of lines 3, 4)
             5  2026-03-03 08:00     20      1070  <- odd one out
             6  2026-03-04 08:00     20     11000

    Van 2: tank 25 gal (26.25 with tolerance), 15 to 25 mpg

      UNCLEAR, line 10: no room for this purchase, unless a reading is mistyped
        The purchases from line 9 through line 10 come to 26.251 gal.
        From line 9 to line 10 is 0 mi, which burns at most 0 gal at 15 mpg.
        Even from empty there was room for 26.25 + 0 = 26.25 gal, so that's 0.001 gal too much.
        A typo in one marked reading would also explain it, so the fuel still counts.
          line  time                 gal  odometer
             9  2026-03-02 08:00  13.251     17400  <- may be mistyped
            10  2026-03-02 08:00      13     17400  <- may be mistyped

    10 purchases for 2 vehicles. Flags: 1 unclear, 1 odd reading.
    """)
}

test "a split fill is one row in the run of a purchase that's too soon" with scenarios {
  rows = """
    Van 1,2026-03-02 08:05,20,10000
    Van 1,2026-03-02 08:00,8,10000
    Van 1,2026-03-02 08:00,12,10000
    Van 1,2026-03-01 08:00,10,9700
    Van 1,2026-03-01 08:00,10,9700
    Van 2,2026-03-01 08:00,10,17000
    Van 2,2026-03-01 08:00,20,17000
    Van 2,2026-03-01 08:00,5,17000
    """
  expect_report(run_on(rows, "--top-speed 75"), """
    Van 1: tank 25 gal (26.25 with tolerance), 15 to 25 mpg

      IMPOSSIBLE, line 2: too soon to have made room
        The purchases from line 4 through line 2 come to 40 gal.
        In 5 min, plus 15 for the clocks, the most at 75 mph is 25 mi, which burns at most 1.667 gal at 15 mpg.
        Even from empty there was room for 26.25 + 1.667 = 27.917 gal, so that's 12.083 gal too much.
          line  time              gal  odometer
             4  2026-03-02 08:00   20     10000  (total of lines 4, 3)
             2  2026-03-02 08:05   20     10000

    Van 2: tank 25 gal (26.25 with tolerance), 15 to 25 mpg

      IMPOSSIBLE, line 7: too soon to have made room
        The purchases from line 9 through line 7 come to 35 gal.
        In 0 min, plus 15 for the clocks, the most at 75 mph is 18.75 mi, which burns at most 1.25 gal at 15 mpg.
        Even from empty there was room for 26.25 + 1.25 = 27.5 gal, so that's 7.5 gal too much.
          line  time              gal  odometer
             9  2026-03-01 08:00   25     17000  (total of lines 9, 8)
             7  2026-03-01 08:00   10     17000

    8 purchases for 2 vehicles. Flags: 2 impossible.
    """)
}

test "in a newest-first file, a split fill is at its bottom row" with scenarios {
  rows = """
    Van 1,2026-03-07 08:00,20,10900
    Van 1,2026-03-05 08:00,20,10600
    Van 1,2026-03-03 08:00,8,1030
    Van 1,2026-03-03 08:00,12,1030
    Van 1,2026-03-02 08:00,20,10000
    Van 1,2026-03-01 08:00,20,9700
    """
  expect_report(run_on(rows), """
    Van 1: tank 25 gal (26.25 with tolerance), 15 to 25 mpg

      ODD READING, line 5: probably mistyped
        From line 6 to line 5 the odometer goes back 8970 mi.
        From line 5 to line 3 is 9570 mi, but the most on 1 full tank is 656.25 mi. Was fuel bought without the card?
        Lines 6 and 3 agree with each other, 600 mi apart.
        The fuel bought with a marked reading still counts.
          line  time              gal  odometer
             6  2026-03-02 08:00   20     10000
             5  2026-03-03 08:00   20      1030  <- odd one out (total of lines 5, 4)
             3  2026-03-05 08:00   20     10600

    6 purchases for 1 vehicle. Flags: 1 odd reading.
    """)
}

test "a row that's too soon is shown after the whole of its visit's fill" with scenarios {
  rows = """
    Van 1,2026-03-01 08:00,20,10000
    Van 1,2026-03-02 08:00,15,10300
    Van 1,2026-03-02 08:00,20,10300
    Van 1,2026-03-02 08:00,5,10300
    Van 1,2026-03-03 08:00,20,10600
    """
  expect_report(run_on(rows, "--top-speed 75"), """
    Van 1: tank 25 gal (26.25 with tolerance), 15 to 25 mpg

      IMPOSSIBLE, line 4: too soon to have made room
        The purchases from line 3 through line 4 come to 40 gal.
        In 0 min, plus 15 for the clocks, the most at 75 mph is 18.75 mi, which burns at most 1.25 gal at 15 mpg.
        Even from empty there was room for 26.25 + 1.25 = 27.5 gal, so that's 12.5 gal too much.
          line  time              gal  odometer
             3  2026-03-02 08:00   20     10300  (total of lines 3, 5)
             4  2026-03-02 08:00   20     10300

    5 purchases for 1 vehicle. Flags: 1 impossible.
    """)
}

test "a wash with another usable reading parts a fill's rows" with scenarios {
  rows = """
    Van 1,2026-03-01 08:00,Unleaded,20,10000
    Van 1,2026-03-02 08:00,Unleaded,12,10300
    Van 1,2026-03-02 08:00,Car wash,1,1030
    Van 1,2026-03-02 08:00,Premium,8,10300
    Van 1,2026-03-03 08:00,Unleaded,20,10600
    """
  expect_report(run_on(rows, "--not-fuel 'car wash'", header: with_product), """
    Van 1: tank 25 gal (26.25 with tolerance), 15 to 25 mpg

      ODD READING, line 4: probably mistyped
        From line 3 to line 4 the odometer goes back 9270 mi.
        From line 4 to line 5 is 9270 mi, but the most on 1 full tank is 656.25 mi. Was fuel bought without the card?
        Lines 3 and 5 agree with each other, 0 mi apart.
        The fuel bought with a marked reading still counts.
          line  time                   gal  odometer
             3  2026-03-02 08:00        12     10300
             4  2026-03-02 08:00  not fuel      1030  <- odd one out
             5  2026-03-02 08:00         8     10300

    5 purchases (1 not fuel) for 1 vehicle. Flags: 1 odd reading.
    """)
}

const only_def: List<Text> = ["DEF"]

// Lists a fill in up to four rows. Any DEF between them has the same reading, or none.
fn split(fill: Row, edit rng: random.Rng, with_def: Bool) -> List<Row> {
  var rows = List<Row>(), left = fill.gallons()
  for _ in 0..rng.below(4) {
    gallons = rng.below(left + 1)
    left -= gallons
    rows.push(Row { ..fill, quantity: "{gallons}" })
    if with_def and rng.below(2) == 0 {
      typed: Text = if rng.below(2) == 0 { fill.typed } else { "" }
      rows.push(Row { ..fill, product: "DEF", typed })
    }
  }

  rows + [Row { ..fill, quantity: "{left}" }]
}

test "one typo makes nothing impossible, however many rows each fill took" (seed: u64) {
  var rng = random.new(seed)
  (fills, settings) = (draw_honest_fills(edit rng), each(Settings {}, at_60_mph_by_day))
  with_def = each(false, true)
  for typo, fill in fills {
    // It ends in 5, so it's no other fill's reading. The next test has those.
    var mistyped = copy fills
    mistyped[typo].typed = "{fill.miles() + (rng.below(80) - 40) * 10 + 5}"
    var rows = List<Row>()
    for each_fill in mistyped { rows.append(split(each_fill, edit rng, with_def)) }
    expect not convicts(report_for(rows, settings, if with_def { only_def } else { [] }))
  }
}

// Two fills at one time then look like one visit, though the van was driven between them.
test "nor does typing another fill's reading, even with a stop for DEF between them" (seed: u64) {
  var rng = random.new(seed)
  (fills, settings) = (draw_honest_fills(edit rng), each(Settings {}, at_60_mph_by_day))
  for later in 1..fills.size {
    miles = fills[later - 1].miles()
    for (typo, repeated) in [(later, later - 1), (later - 1, later)] {
      var rows = copy fills
      rows[typo].typed = fills[repeated].typed
      expect not convicts(report_for(rows, settings))

      typed: Text = if rng.below(2) == 0 { "{miles + 5}" } else { "" }
      rows.insert(later, Row { ..fills[later], product: "DEF", typed })
      expect not convicts(report_for(rows, settings, only_def))
    }
  }
}
