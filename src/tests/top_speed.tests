// With a top speed, a purchase can come too soon, and a reading can come too fast.
import random
import server/scenarios
import /src/history { Settings }
import ./helpers/command { a_minute_apart, expect_flags, expect_report, run_on }
import ./helpers/drawn { Row, at_60_mph, report_for }
import ./helpers/reports { convicts, flags_of }

test "a second swipe is too soon, however far its reading says that it went" with scenarios {
  rows = """
    Van 1,2026-03-01 08:00,20,48000
    Van 1,2026-03-03 08:00,22,48350
    Van 1,2026-03-03 08:05,13,48500
    Van 1,2026-03-05 08:00,21,48700
    Van 1,2026-03-07 08:00,21,49050
    """
  expect_report(run_on(rows, "--top-speed 75"), """
    Van 1: tank 25 gal (26.25 with tolerance), 15 to 25 mpg

      IMPOSSIBLE, line 4: too soon to have made room
        The purchases from line 3 through line 4 come to 35 gal.
        In 5 min, plus 15 for the clocks, the most at 75 mph is 25 mi, which burns at most 1.667 gal at 15 mpg.
        Even from empty there was room for 26.25 + 1.667 = 27.917 gal, so that's 7.083 gal too much.
          line  time              gal  odometer
             3  2026-03-03 08:00   22     48350
             4  2026-03-03 08:05   13     48500

    5 purchases for 1 vehicle. Flags: 1 impossible.
    """)
}

test "a thousandth too much is too soon, by the vehicle's own top speed if it has one"
    with scenarios {
  vehicles = """
    vehicle,tank,min_economy,max_economy,top_speed
    Van 1,25,15,25,
    Van 2,25,15,25,
    Van 3,25,15,25,90
    """
  rows = """
    Van 1,2026-03-03 08:00,20,48000
    Van 1,2026-03-03 09:00,10.25,48060
    Van 2,2026-03-03 08:00,20,17000
    Van 2,2026-03-03 09:00,10.251,17090
    Van 3,2026-03-03 08:00,20,9000
    Van 3,2026-03-03 09:00,10.251,9090
    """
  expect_report(run_on(rows, "--top-speed 60 --clock-slack 0", vehicles), """
    Van 2: tank 25 gal (26.25 with tolerance), 15 to 25 mpg

      IMPOSSIBLE, line 5: too soon to have made room
        The purchases from line 4 through line 5 come to 30.251 gal.
        In 60 min, plus 0 for the clocks, the most at 60 mph is 60 mi, which burns at most 4 gal at 15 mpg.
        Even from empty there was room for 26.25 + 4 = 30.25 gal, so that's 0.001 gal too much.
          line  time                 gal  odometer
             4  2026-03-03 08:00      20     17000
             5  2026-03-03 09:00  10.251     17090

    6 purchases for 3 vehicles. Flags: 1 impossible.
    """)
}

test "a blank reading doesn't excuse a purchase that's too soon" with scenarios {
  vehicles = """
    vehicle,tank,min_economy,max_economy,top_speed
    Van 1,25,15,25,75
    Van 2,25,15,25,
    """
  rows = """
    Van 1,2026-03-03 08:00,22,48350
    Van 1,2026-03-03 08:05,10,
    Van 2,2026-03-03 08:00,22,17350
    Van 2,2026-03-03 08:05,10,
    Van 1,2026-03-06 08:00,10,
    Van 1,2026-03-06 08:05,22,48750
    """
  expect_report(run_on(rows, vehicles: vehicles), """
    Van 1: tank 25 gal (26.25 with tolerance), 15 to 25 mpg

      IMPOSSIBLE, line 3: too soon to have made room
        The purchases from line 2 through line 3 come to 32 gal.
        In 5 min, plus 15 for the clocks, the most at 75 mph is 25 mi, which burns at most 1.667 gal at 15 mpg.
        Even from empty there was room for 26.25 + 1.667 = 27.917 gal, so that's 4.083 gal too much.
          line  time              gal  odometer
             2  2026-03-03 08:00   22     48350
             3  2026-03-03 08:05   10

      ODD READING, line 6: the odometer is blank or isn't a usable number
        The reading was set aside, but not the purchase.
          line  time              gal  odometer
             6  2026-03-06 08:00   10

      IMPOSSIBLE, line 7: too soon to have made room
        The purchases from line 6 through line 7 come to 32 gal.
        In 5 min, plus 15 for the clocks, the most at 75 mph is 25 mi, which burns at most 1.667 gal at 15 mpg.
        Even from empty there was room for 26.25 + 1.667 = 27.917 gal, so that's 4.083 gal too much.
          line  time              gal  odometer
             6  2026-03-06 08:00   10
             7  2026-03-06 08:05   22     48750

    Van 2: tank 25 gal (26.25 with tolerance), 15 to 25 mpg

      ODD READING, line 5: the odometer is blank or isn't a usable number
        The reading was set aside, but not the purchase.
          line  time              gal  odometer
             5  2026-03-03 08:05   10

      UNCLEAR, lines 4, 5: more than a tankful within an hour
        Lines 4 and 5 come to 32 gal, and their readings don't show how far it was driven.
        An empty tank takes 26.25 gal, so 5.75 gal had to be burned between them.
          line  time              gal  odometer
             4  2026-03-03 08:00   22     17350
             5  2026-03-03 08:05   10

    6 purchases for 2 vehicles. Flags: 2 impossible, 1 unclear, 2 odd reading.
    """)
}

test "a run lists a purchase that's over the tank, but not one that came too soon" with scenarios {
  rows = """
    Van 1,2026-03-03 08:00,12,48000
    Van 1,2026-03-03 08:10,30,48000
    Van 1,2026-03-03 08:20,12,48000
    Van 1,2026-03-03 08:30,12,48000
    Van 1,2026-03-03 08:45,20,48000
    Van 1,2026-03-03 09:00,2,48000
    """
  expect_report(run_on(rows, "--top-speed 60"), """
    Van 1: tank 25 gal (26.25 with tolerance), 15 to 25 mpg

      IMPOSSIBLE, line 3: more than the tank holds
        An empty tank takes 26.25 gal, so 30 gal is 3.75 gal too much.
          line  time              gal  odometer
             3  2026-03-03 08:10   30     48000

      IMPOSSIBLE, line 5: too soon to have made room
        The purchases from line 2 through line 5 come to 36 gal.
        In 30 min, plus 15 for the clocks, the most at 60 mph is 45 mi, which burns at most 3 gal at 15 mpg.
        Even from empty there was room for 26.25 + 3 = 29.25 gal, so that's 6.75 gal too much.
          line  time              gal  odometer
             2  2026-03-03 08:00   12     48000
             3  2026-03-03 08:10   30     48000  (over the tank, not counted)
             4  2026-03-03 08:20   12     48000
             5  2026-03-03 08:30   12     48000

      IMPOSSIBLE, line 6: too soon to have made room
        The purchases from line 2 through line 6 come to 44 gal.
        In 45 min, plus 15 for the clocks, the most at 60 mph is 60 mi, which burns at most 4 gal at 15 mpg.
        Even from empty there was room for 26.25 + 4 = 30.25 gal, so that's 13.75 gal too much.
          line  time              gal  odometer
             2  2026-03-03 08:00   12     48000
             3  2026-03-03 08:10   30     48000  (over the tank, not counted)
             4  2026-03-03 08:20   12     48000
             6  2026-03-03 08:45   20     48000

    6 purchases for 1 vehicle. Flags: 3 impossible.
    """)
}

test "minutes, reach and fuel are rounded up, and labeled in metric" with scenarios {
  vehicles = """
    vehicle,tank,min_economy,max_economy
    Car 7,60,8.5,14
    """
  rows = """
    Car 7,2026-03-03T07:04:20Z,30,91300
    Car 7,2026-03-03T08:00+01:00,50,91000
    """
  expect_report(run_on(rows, "--metric --top-speed 110 --clock-slack 10", vehicles), """
    Car 7: tank 60 L (63 with tolerance), 8.5 to 14 km/L

      IMPOSSIBLE, line 2: too soon to have made room
        The purchases from line 3 through line 2 come to 80 L.
        In 4.334 min, plus 10 for the clocks, the most at 110 km/h is 26.278 km, which burns at most 3.092 L at 8.5 km/L.
        Even from empty there was room for 63 + 3.092 = 66.092 L, so that's 13.908 L too much.
          line  time                     L  odometer
             3  2026-03-03T08:00+01:00  50     91000
             2  2026-03-03T07:04:20Z    30     91300

    2 purchases for 1 vehicle. Flags: 1 impossible.
    """)
}

test "a purchase that's too soon is listed between the flags of its neighbors" with scenarios {
  expect_flags(
    run_on(a_minute_apart("20@ 20@ 20@ 99@"), "--top-speed 75"),
    "ODD READING, line 2; IMPOSSIBLE, line 3; IMPOSSIBLE, line 4; IMPOSSIBLE, line 5; "
      + "ODD READING, line 5",
  )
}

test "the fuel burned comes from the exact reach, and not the rounded one" with scenarios {
  vehicles = "vehicle,tank,min_economy,max_economy\nRig,25,0.1,1"
  rows = "Rig,2026-03-02 08:00,25,1\nRig,2026-03-02 08:01,0.168,1"
  expect run_on(rows, "--top-speed 1 --clock-slack 0 --tolerance 0", vehicles).stdout
    .contains("the most at 1 mph is 0.017 mi, which burns at most 0.167 gal at 0.1 mpg.")
}

test "readings that came too fast are tied or singled out, and give a pair no distance"
    with scenarios {
  rows = """
    Van 1,2026-03-01 08:00,20,48000
    Van 1,2026-03-03 08:00,17,48350
    Van 1,2026-03-03 08:05,10,48500
    Van 1,2026-03-05 08:00,15,48800
    Van 2,2026-03-03 06:00,10,17000
    Van 2,2026-03-03 09:00,8,17150
    Van 2,2026-03-03 11:45,7,17580
    Van 2,2026-03-05 08:00,15,17650
    """
  expect_report(run_on(rows, "--top-speed 75"), """
    Van 1: tank 25 gal (26.25 with tolerance), 15 to 25 mpg

      UNCLEAR, lines 3, 4: these readings can't all be right
        From line 3 to line 4 is 150 mi, but in 5 min, plus 15 for the clocks, the most at 75 mph is 25 mi.
        Lines 2 and 5 agree with each other, 800 mi apart.
        The fuel bought with a marked reading still counts.
          line  time              gal  odometer
             2  2026-03-01 08:00   20     48000
             3  2026-03-03 08:00   17     48350  <- may be mistyped
             4  2026-03-03 08:05   10     48500  <- may be mistyped
             5  2026-03-05 08:00   15     48800

      UNCLEAR, lines 3, 4: more than a tankful within an hour
        Lines 3 and 4 come to 27 gal, and their readings don't show how far it was driven.
        An empty tank takes 26.25 gal, so 0.75 gal had to be burned between them.
          line  time              gal  odometer
             3  2026-03-03 08:00   17     48350
             4  2026-03-03 08:05   10     48500

    Van 2: tank 25 gal (26.25 with tolerance), 15 to 25 mpg

      ODD READING, line 8: probably mistyped
        From line 7 to line 8 is 430 mi, but in 165 min, plus 15 for the clocks, the most at 75 mph is 225 mi.
        Lines 7 and 9 agree with each other, 500 mi apart.
        The fuel bought with a marked reading still counts.
          line  time              gal  odometer
             7  2026-03-03 09:00    8     17150
             8  2026-03-03 11:45    7     17580  <- odd one out
             9  2026-03-05 08:00   15     17650

    8 purchases for 2 vehicles. Flags: 2 unclear, 1 odd reading.
    """)
}

test "a second swipe's run reaches back past a reading that came too fast" with scenarios {
  rows = """
    Van 1,2026-03-01 08:00,20,48000
    Van 1,2026-03-03 08:00,10,48100
    Van 1,2026-03-03 08:05,10,48140
    Van 1,2026-03-06 08:00,10,48500
    """
  expect_report(run_on(rows, "--top-speed 75"), """
    Van 1: tank 25 gal (26.25 with tolerance), 15 to 25 mpg

      ODD READING, line 4: probably mistyped
        From line 3 to line 4 is 40 mi, but in 5 min, plus 15 for the clocks, the most at 75 mph is 25 mi.
        Lines 3 and 5 agree with each other, 400 mi apart.
        The fuel bought with a marked reading still counts.
          line  time              gal  odometer
             3  2026-03-03 08:00   10     48100
             4  2026-03-03 08:05   10     48140  <- odd one out
             5  2026-03-06 08:00   10     48500

      UNCLEAR, line 4: no room for this purchase, unless a reading is mistyped
        The purchases from line 2 through line 4 come to 40 gal.
        From line 2 to line 4 is 140 mi, which burns at most 9.334 gal at 15 mpg.
        Even from empty there was room for 26.25 + 9.334 = 35.584 gal, so that's 4.416 gal too much.
        One of those two readings is already in doubt, so the fuel still counts.
          line  time              gal  odometer
             2  2026-03-01 08:00   20     48000
             3  2026-03-03 08:00   10     48100
             4  2026-03-03 08:05   10     48140

    4 purchases for 1 vehicle. Flags: 1 unclear, 1 odd reading.
    """)
}

test "readings may be just their reach apart, and beyond that they can be a jump" with scenarios {
  (stops, expected) = each(
    ("1@1000 1@1018.667", ""),
    ("1@1000 1@1018.668", "UNCLEAR, lines 2, 3"),
    ("1@999 1@1000 1@1100 1@1101", "ODOMETER JUMP, line 4"),
  )
  expect_flags(run_on(a_minute_apart(stops), "--top-speed 70"), expected)
}

test "readings that are out of range too get the sentence about full tanks" with scenarios {
  rows = "Van 1,2026-03-02 08:00,1,1000\nVan 1,2026-03-02 08:05,1,2000"
  expect run_on(rows, "--top-speed 75") == run_on(rows)
}

fn too_soon_headline(at: Int) -> Text { "IMPOSSIBLE, line {at + 2}: too soon to have made room" }

// Any purchases at all, in order of time.
fn draw_rows(edit rng: random.Rng) -> List<Row> {
  var rows = List<Row>(), minute = 0, miles = 1000
  for _ in 0..rng.below(16) {
    minute += rng.below(3) * rng.below(100)
    miles += rng.below(200) - 10
    typed: Text = if rng.below(6) == 0 { "" } else { "{miles}" }
    rows.push(Row { minute, quantity: "{rng.below(28)}", typed })
  }

  rows
}

test "blanking a row that's too soon takes away its flag, and changes no other" (seed: u64) {
  var rng = random.new(seed)
  rows = draw_rows(edit rng)
  flags = flags_of(report_for(rows, at_60_mph))
  for at in 0..rows.size {
    others = flags.filter(flag => not flag.starts_with(too_soon_headline(at)))
    if others.size == flags.size { continue }
    var blanked = copy rows
    blanked[at].is_blank = true
    expect flags_of(report_for(blanked, at_60_mph)) == others
  }
}

test "with no top speed, the slack changes nothing and no flag mentions a reach" (seed: u64) {
  var rng = random.new(seed)
  rows = draw_rows(edit rng)
  flags = flags_of(report_for(rows, Settings {}))
  expect flags == flags_of(report_for(rows, Settings { slack: 1440 }))
  expect not flags.any(flag => flag.contains("for the clocks"))
}

// The van never stops, burns all that it can and is filled to the brim. Some pumps' clocks are
// ahead by the whole slack, but not so as to change the order.
fn draw_honest_rows(edit rng: random.Rng) -> List<Row> {
  var rows = List<Row>(), miles = 1000
  for at in 0..rng.below(9) {
    gallons = if at == 0 { 25 } else { 2 + rng.below(24) }
    miles += gallons * 10
    rows.push(Row { minute: miles + 15 * rng.below(2), quantity: "{gallons}", typed: "{miles}" })
  }

  rows
}

test "an honest van at top speed has no flag, and one typo makes nothing impossible" (seed: u64) {
  var rng = random.new(seed)
  rows = draw_honest_rows(edit rng)
  expect flags_of(report_for(rows, at_60_mph)) == []
  for typo, row in rows {
    var mistyped = copy rows
    mistyped[typo].typed = "{row.miles() + rng.below(401) - 200}"
    expect not convicts(report_for(mistyped, at_60_mph))
  }
}
