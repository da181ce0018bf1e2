// A product that --not-fuel names never goes in the tank, but its row still gives a reading.
import random
import server/scenarios { CommandResult }
import /src/history { Settings }
import ./helpers/command { expect_flags, expect_report, not_fuel_option, rows_of, run_on }
import ./helpers/command { with_product }
import ./helpers/drawn { Row, at_60_mph, report_for }
import ./helpers/reports { convicts, flags_of }

test "reefer fuel only counts against the tank without --not-fuel" with scenarios {
  rows = """
    Truck 1,2026-03-02 08:00,Diesel,90,50000
    Truck 1,2026-03-02 08:00,DEF,8,50000
    Truck 1,2026-03-03 08:00,Diesel,85,50550
    Truck 1,2026-03-03 08:00,Reefer,40,50550
    Truck 1,2026-03-04 08:00,Diesel,80,51050
    Truck 1,2026-03-04 17:00,Car wash,1,51400
    Truck 1,2026-03-05 08:00,Diesel,88,51600
    """
  expect run_on(rows, "--top-speed 75 {not_fuel_option}", header: with_product)
    == CommandResult { stdout: "7 purchases (3 not fuel) for 1 vehicle. Nothing to flag.\n" }
  counted = """
    Truck 1: tank 100 gal (105 with tolerance), 5 to 8 mpg

      IMPOSSIBLE, line 5: too soon to have made room
        The purchases from line 4 through line 5 come to 125 gal.
        In 0 min, plus 15 for the clocks, the most at 75 mph is 18.75 mi, which burns at most 3.75 gal at 5 mpg.
        Even from empty there was room for 105 + 3.75 = 108.75 gal, so that's 16.25 gal too much.
          line  time              gal  odometer
             4  2026-03-03 08:00   85     50550
             5  2026-03-03 08:00   40     50550

    7 purchases for 1 vehicle. Flags: 1 impossible.
    """
  expect_report(run_on(rows, "--top-speed 75", header: with_product), counted)
}

test "a car wash's reading is checked, and its row says that it isn't fuel" with scenarios {
  rows = """
    Van 1,2026-03-02 08:00,Unleaded,20,10000
    Van 1,2026-03-04 08:00,Unleaded,18,10350
    Van 1,2026-03-05 12:00, CAR WASH ,,1050
    Van 1,2026-03-06 08:00,Unleaded,19,10700
    Van 1,2026-03-08 08:00,Unleaded,20,11050
    """
  expect_report(run_on(rows, "--not-fuel 'def, Car Wash'", header: with_product), """
    Van 1: tank 25 gal (26.25 with tolerance), 15 to 25 mpg

      ODD READING, line 4: probably mistyped
        From line 3 to line 4 the odometer goes back 9300 mi.
        From line 4 to line 5 is 9650 mi, but the most on 1 full tank is 656.25 mi. Was fuel bought without the card?
        Lines 3 and 5 agree with each other, 350 mi apart.
        The fuel bought with a marked reading still counts.
          line  time                   gal  odometer
             3  2026-03-04 08:00        18     10350
             4  2026-03-05 12:00  not fuel      1050  <- odd one out
             5  2026-03-06 08:00        19     10700

    5 purchases (1 not fuel) for 1 vehicle. Flags: 1 odd reading.
    """)
}

test "a car wash's reading can rule out a typo" with scenarios {
  rows = """
    Van 1,2026-03-02 08:00,Unleaded,20,10000
    Van 1,2026-03-04 08:00,Unleaded,20,10300
    Van 1,2026-03-05 08:00,Unleaded,20,10330
    Van 1,2026-03-06 12:00,Car wash,one,10345
    """
  expect_report(run_on(rows, not_fuel_option, header: with_product), """
    Van 1: tank 25 gal (26.25 with tolerance), 15 to 25 mpg

      IMPOSSIBLE, line 4: not driven far enough to make room
        The purchases from line 3 through line 4 come to 40 gal.
        From line 3 to line 4 is 30 mi, which burns at most 2 gal at 15 mpg.
        Even from empty there was room for 26.25 + 2 = 28.25 gal, so that's 11.75 gal too much.
        No single mistyped reading explains this.
          line  time              gal  odometer
             3  2026-03-04 08:00   20     10300
             4  2026-03-05 08:00   20     10330

    4 purchases (1 not fuel) for 1 vehicle. Flags: 1 impossible.
    """)
}

test "a blank product is fuel, and so is one that only contains a name" with scenarios {
  rows = """
    Truck 1,2026-03-02 08:00,Reefer,120,50000
    Truck 1,2026-03-03 08:00,,110,50500
    Truck 1,2026-03-04 08:00,DEF,-8,50900
    Truck 1,2026-03-05 08:00,Diesel with DEF,106,51300
    """
  expect_report(run_on(rows, not_fuel_option, header: with_product), """
    Truck 1: tank 100 gal (105 with tolerance), 5 to 8 mpg

      IMPOSSIBLE, line 3: more than the tank holds
        An empty tank takes 105 gal, so 110 gal is 5 gal too much.
          line  time              gal  odometer
             3  2026-03-03 08:00  110     50500

      IMPOSSIBLE, line 5: more than the tank holds
        An empty tank takes 105 gal, so 106 gal is 1 gal too much.
          line  time              gal  odometer
             5  2026-03-05 08:00  106     51300

    4 purchases (2 not fuel) for 1 vehicle. Flags: 2 impossible.
    """)
}

test "the summary doesn't mention rows that aren't fuel, if there are none" with scenarios {
  rows = "Van 1,2026-03-02 08:00,Unleaded,20,10000"
  expect run_on(rows, not_fuel_option, header: with_product)
    == CommandResult { stdout: "1 purchase for 1 vehicle. Nothing to flag.\n" }
}

test "an unlisted vehicle's rows that aren't fuel are listed and counted" with scenarios {
  rows = """
    Bus,2026-03-02 08:00,Diesel,50,100
    Bus,2026-03-02 08:00,DEF,5,100
    Van 1,2026-03-02 08:00,Car wash,1,10000
    """
  expect_report(run_on(rows, not_fuel_option, header: with_product), """
    Bus

      NOT CHECKED: no tank size or economy
        This vehicle isn't in the vehicles file.
          line  time                   gal  odometer
             2  2026-03-02 08:00        50       100
             3  2026-03-02 08:00  not fuel       100

    3 purchases (2 not fuel) for 2 vehicles. Flags: 1 not checked.
    """)
}

test "a typo on every row of its visit is still the odd one out" with scenarios {
  rows = """
    Truck 1,2026-03-02 08:00,Diesel,90,50000
    Truck 1,2026-03-03 08:00,DEF,8,5055
    Truck 1,2026-03-03 08:00,Diesel,85,5055
    Truck 1,2026-03-03 08:00,Reefer,40,5055
    Truck 1,2026-03-04 08:00,Diesel,80,51050
    """
  expect_report(run_on(rows, not_fuel_option, header: with_product), """
    Truck 1: tank 100 gal (105 with tolerance), 5 to 8 mpg

      ODD READING, line 4: probably mistyped
        From line 2 to line 4 the odometer goes back 44945 mi.
        From line 4 to line 6 is 45995 mi, but the most on 1 full tank is 840 mi. Was fuel bought without the card?
        Lines 2 and 6 agree with each other, 1050 mi apart.
        The fuel bought with a marked reading still counts.
          line  time              gal  odometer
             2  2026-03-02 08:00   90     50000
             4  2026-03-03 08:00   85      5055  <- odd one out
             6  2026-03-04 08:00   80     51050

    5 purchases (2 not fuel) for 1 vehicle. Flags: 1 odd reading.
    """)
}

test "a visit whose fuel came too soon still gives its reading" with scenarios {
  rows = """
    Truck 1,2026-03-02 08:00,DEF,8,50000
    Truck 1,2026-03-02 08:00,Diesel,90,50000
    Truck 1,2026-03-02 08:00,Reefer,40,50000
    Truck 1,2026-03-02 08:05,Diesel,90,
    Truck 1,2026-03-02 08:05,DEF,8,
    """
  expect_report(run_on(rows, "--top-speed 75 {not_fuel_option}", header: with_product), """
    Truck 1: tank 100 gal (105 with tolerance), 5 to 8 mpg

      IMPOSSIBLE, line 5: too soon to have made room
        The purchases from line 3 through line 5 come to 180 gal.
        In 5 min, plus 15 for the clocks, the most at 75 mph is 25 mi, which burns at most 5 gal at 5 mpg.
        Even from empty there was room for 105 + 5 = 110 gal, so that's 70 gal too much.
          line  time              gal  odometer
             3  2026-03-02 08:00   90     50000
             5  2026-03-02 08:05   90

      ODD READING, line 6: the odometer is blank or isn't a usable number
        The reading was set aside, but not the purchase.
          line  time                   gal  odometer
             6  2026-03-02 08:05  not fuel

    5 purchases (3 not fuel) for 1 vehicle. Flags: 1 impossible, 1 odd reading.
    """)
}

test "a car wash doesn't hide more than a tankful within an hour" with scenarios {
  rows = """
    Van 1,2026-03-02 08:00,Unleaded,20,10000
    Van 1,2026-03-02 08:05,Car wash,1,10000
    Van 1,2026-03-02 08:10,Unleaded,20,
    """
  expect_report(run_on(rows, not_fuel_option, header: with_product), """
    Van 1: tank 25 gal (26.25 with tolerance), 15 to 25 mpg

      ODD READING, line 4: the odometer is blank or isn't a usable number
        The reading was set aside, but not the purchase.
          line  time              gal  odometer
             4  2026-03-02 08:10   20

      UNCLEAR, lines 2, 4: more than a tankful within an hour
        Lines 2 and 4 come to 40 gal, and their readings don't show how far it was driven.
        An empty tank takes 26.25 gal, so 13.75 gal had to be burned between them.
          line  time              gal  odometer
             2  2026-03-02 08:00   20     10000
             4  2026-03-02 08:10   20

    3 purchases (1 not fuel) for 1 vehicle. Flags: 1 unclear, 1 odd reading.
    """)
}

// Runs stops such as "20@1000 wash@1000", at these times of one day.
fn run_with_washes(stops: Str, times: Str) -> CommandResult {
  rows = rows_of(stops, index => {
    product = if stops.words().list()[index].starts_with("wash") { "Car wash" } else { "Unleaded" }
    "2026-03-02 {times.words().list()[index]},{product}"
  })

  run_on(rows, not_fuel_option, header: with_product)
}

test "a pair's hour runs from its first fuel, and not from a car wash" with scenarios {
  outcome = run_with_washes("20@1000 wash@1000 20@", "08:00 08:55 09:00")
  expect_flags(outcome, "ODD READING, line 4")
}

test "a pair's distance comes from its own readings, or by way of a car wash's" with scenarios {
  (stops, expected) = each(
    ("20@1000 wash@ 20@1656.25", "ODD READING, line 3"),
    ("20@1000 wash@ 20@1656.251", "ODD READING, line 3; UNCLEAR, lines 2, 4"),
    ("20@1000 wash@1400 20@1800", ""),
  )
  expect_flags(run_with_washes(stops, "08:00 08:05 08:10"), expected)
}

test "a car wash's wild reading doesn't hide a second swipe before a long drive" with scenarios {
  outcome = run_with_washes(
    "20@9650 20@10000 wash@5 20@10000 20@10700 20@11050",
    "01:00 08:00 08:05 08:10 15:00 22:00",
  )
  expect_flags(outcome, "ODD READING, lines 4, 5; UNCLEAR, line 5")
}

test "nor do car washes whose readings make a jump" with scenarios {
  outcome = run_with_washes(
    "20@9650 20@10000 wash@5 wash@5 wash@5 wash@5 20@10000 20@10350",
    "01:00 08:00 08:01 08:02 08:03 08:04 08:10 15:00",
  )
  expect_flags(outcome, "ODOMETER JUMP, line 4; ODOMETER JUMP, line 8; UNCLEAR, line 8")
}

const not_fuel: List<Text> = ["DEF", "Wash"]

fn flags_for(rows: [Row], settings: Settings) -> List<Text> {
  flags_of(report_for(rows, settings, not_fuel))
}

// Adds a visit, with up to two rows of DEF on each side of its own.
fn add_visit(edit rows: List<Row>, edit rng: random.Rng, row: Row) {
  def = Row { ..row, product: "DEF", quantity: "{rng.below(40)}" }
  for _ in 0..rng.below(3) { rows.push(def) }
  rows.push(row)
  for _ in 0..rng.below(3) { rows.push(def) }
}

// Any visits at all, at least `pause` minutes apart. A third are for a wash.
fn draw_rows(edit rng: random.Rng, pause: Int) -> List<Row> {
  var rows = List<Row>(), minute = 0, miles = 1000
  for _ in 0..rng.below(14) {
    minute += pause + rng.below(3) * rng.below(60)
    miles += rng.below(200) - 10
    typed: Text = match rng.below(8) {
      0 => ""
      1 => "{rng.below(5000)}"
      else => "{miles}"
    }

    product = if rng.below(3) == 0 { "Wash" } else { "Diesel" }
    add_visit(edit rows, edit rng, Row { minute, product, quantity: "{rng.below(28)}", typed })
  }

  rows
}

test "the quantity on a row that isn't fuel never changes the report" (seed: u64) {
  var rng = random.new(seed)
  (rows, settings) = (draw_rows(edit rng, 0), each(Settings {}, at_60_mph))
  expected = report_for(rows, settings, not_fuel)
  for quantity in ["", "-8", "one", "9999"] {
    retyped = rows.map(row => if row.is_fuel() { row } else { Row { ..row, quantity } })
    expect report_for(retyped, settings, not_fuel) == expected
  }
}

test "with no names, the products never change the report" (seed: u64) {
  var rng = random.new(seed)
  (rows, settings) = (draw_rows(edit rng, 0), each(Settings {}, at_60_mph))
  expect report_for(rows, settings)
    == report_for(rows.map(row => Row { ..row, product: "Diesel" }), settings, not_fuel)
}

test "DEF that's bought with fuel changes no flag" (seed: u64) {
  var rng = random.new(seed)
  rows = draw_rows(edit rng, 0).map(row => {
    if row.product == "Wash" { Row { ..row, product: "Diesel" } } else { row }
  })

  expect flags_for(rows, Settings {})
    == flags_for(rows.map(row => if row.is_fuel() { row } else { row.blanked() }), Settings {})
}

// A table's columns are as wide as their cells, so this leaves out the padding.
fn unpadded(flags: [Text]) -> List<Text> { flags.map(flag => flag.words().list().join(" ")) }

test "a wash is a purchase of 0 gal, unless it's between two fills within an hour" (seed: u64) {
  var rng = random.new(seed)
  rows = draw_rows(edit rng, 30).map(row => if row.product == "DEF" { row.blanked() } else { row })
  as_fuel = rows.map(row => {
    if row.is_fuel() { row } else { Row { ..row, product: "Diesel", quantity: "0" } }
  })

  settings = each(Settings {}, at_60_mph)
  expect unpadded(flags_for(rows, settings).map(flag => flag.replace("not fuel", "0")))
    == unpadded(flags_for(as_fuel, settings))
}

test "blanking a row that's too soon changes no other flag, whatever came with it" (seed: u64) {
  var rng = random.new(seed)
  rows = draw_rows(edit rng, 0)
  flags = flags_for(rows, at_60_mph)
  for at in 0..rows.size {
    others = flags.filter(flag => not flag.starts_with("IMPOSSIBLE, line {at + 2}: too soon"))
    if others.size == flags.size { continue }
    var blanked = copy rows
    blanked[at].is_blank = true
    expect flags_for(blanked, at_60_mph) == others
  }
}

// The van never stops and burns all that it can. Each visit fills it to the brim, or is for a wash.
fn draw_honest_rows(edit rng: random.Rng) -> List<Row> {
  var rows = List<Row>(), miles = 1000, room = 25
  for _ in 0..rng.below(9) {
    product = if room < 25 and rng.below(3) == 0 { "Wash" } else { "Diesel" }
    row = Row { minute: miles, product, quantity: "{room}", typed: "{miles}" }
    add_visit(edit rows, edit rng, row)
    if row.is_fuel() { room = 0 }
    burned = 1 + rng.below(25 - room)
    room += burned
    miles += burned * 10
  }

  rows
}

test "an honest van has no flag, and a typo at one visit makes nothing impossible" (seed: u64) {
  var rng = random.new(seed)
  (rows, settings) = (draw_honest_rows(edit rng), each(Settings {}, at_60_mph))
  expect flags_for(rows, settings) == []
  for minute in Set.of(rows.map(row => row.minute)) {
    typed = "{minute + rng.below(2001) - 1000}"
    mistyped = rows.map(row => if row.minute == minute { Row { ..row, typed } } else { row })
    expect not convicts(report_for(mistyped, settings, not_fuel))
  }
}

// Whether the flag is IMPOSSIBLE or UNCLEAR on account of the fuel, and names one of these lines.
fn calls_out(flag: Str, lines: [Int]) -> Bool {
  (label, _) = flag.cut(':')
  label.words().any(word => word.trim_suffix(",").to_int() is some(line) and lines.has(line))
    and (label.starts_with("IMPOSSIBLE") or label.starts_with("UNCLEAR"))
    and not flag.contains("these readings can't all be right")
}

test "nothing that's bought or typed between two swipes hides them" (seed: u64) {
  var rng = random.new(seed)
  var rows = draw_rows(edit rng, 0)
  first = Row { minute: rng.below(600), quantity: "20", typed: "{1000 + rng.below(1000)}" }
  rows = rows.map(row => if 0 <= row.minute - first.minute < 60 { row.blanked() } else { row })
  rows.push(first)
  first_line = rows.size + 1
  wild = "{rng.below(3000)}"
  for later in 1..=rng.below(5) {
    typed: Text = if rng.below(3) == 0 { first.typed } else { wild }
    rows.push(Row { minute: first.minute + later, product: "Wash", quantity: "1", typed })
  }

  rows.push(Row { ..first, minute: first.minute + 59, typed: each(first.typed, "", "5") })
  expect flags_for(rows, Settings {}).any(flag => calls_out(flag, [first_line, rows.size + 1]))
}
