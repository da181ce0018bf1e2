// Checks that an honest van isn't blamed, however its purchases are typed and listed. These go from
// the files to the report, since the claims start from purchases that are already read and in
// order.
import random
import ./history { Settings }
import ./input
import ./report

const vehicles = "vehicle,tank,min_economy,max_economy\nVan,25,10,25"

// The slack is what README.md advises where a day's purchases have one time.
const at_60_mph = Settings { top_speed: 60, slack: 1440 }

data Row { day: Int, product: Text = "Diesel", gallons: Int, typed: Text }

fn report_for(rows: [Row], settings: Settings) -> Text {
  var text = "vehicle,time,product,quantity,odometer\n"
  for row in rows {
    text += "Van,{Moment.epoch() + 24h * row.day},{row.product},{row.gallons},{row.typed}\n"
  }

  not_fuel: List<Text> = if rows.any(row => row.product == "DEF") { ["DEF"] } else { [] }
  report.report(input.read_vehicles(vehicles), input.read_cards(text, not_fuel), settings, :us).text
}

// The label and lines of each flag.
fn headlines(rows: [Row], settings: Settings) -> List<Text> {
  parts = report_for(rows, settings).split_text("\n\n")
  parts.filter(part => part.starts_with("  ")).map(flag => "{flag.cut(':').0.trim()}")
}

fn convicts(rows: [Row], settings: Settings) -> Bool {
  headlines(rows, settings).any(headline => headline.starts_with("IMPOSSIBLE"))
}

// The van does its worst economy, and is mostly filled to the brim, up to three times a day.
fn draw_fills(edit rng: random.Rng) -> List<Row> {
  var fills = List<Row>(), miles = 1000, level = 0
  for day in 0..rng.below(7) {
    for _ in 0..=rng.below(3) {
      gallons = if rng.below(4) == 0 { 1 + rng.below(25 - level) } else { 25 - level }
      fills.push(Row { day, gallons, typed: "{miles}" })
      burned = 1 + rng.below(level + gallons)
      level += gallons - burned
      miles += burned * 10
    }
  }

  fills
}

test "zeros are flagged like blanks, and never make an honest purchase impossible" (seed: u64) {
  var rng = random.new(seed)
  (zero, settings) = (each("0", "0.0", "000000", "-0", "+0.000"), each(Settings {}, at_60_mph))
  var with_zeros = draw_fills(edit rng)
  var with_blanks = copy with_zeros
  for at in 0..with_zeros.size {
    if rng.below(3) == 0 { continue }
    with_zeros[at].typed = zero
    with_blanks[at].typed = ""
  }

  expect not convicts(with_zeros, settings)
  expect headlines(with_zeros, settings) == headlines(with_blanks, settings)
}

test "an honest van has nothing to flag, whichever way its file runs" (seed: u64) {
  var rng = random.new(seed)
  (fills, settings) = (draw_fills(edit rng), each(Settings {}, at_60_mph))
  expect headlines(fills, settings) == []

  // A file of just one day has nothing to show which way it runs.
  if fills.any(fill => fill.day > 0) { expect headlines(fills.reversed(), settings) == [] }
}

// Lists a fill in up to four rows. Any DEF between them has the same reading, or none.
fn split(fill: Row, edit rng: random.Rng, with_def: Bool) -> List<Row> {
  var rows = List<Row>(), left = fill.gallons
  for _ in 0..rng.below(4) {
    gallons = rng.below(left + 1)
    left -= gallons
    rows.push(Row { ..fill, gallons })
    if with_def and rng.below(2) == 0 {
      typed: Text = if rng.below(2) == 0 { fill.typed } else { "" }
      rows.push(Row { ..fill, product: "DEF", typed })
    }
  }

  rows + [Row { ..fill, gallons: left }]
}

test "one typo makes nothing impossible, however many rows each fill took" (seed: u64) {
  var rng = random.new(seed)
  (fills, settings) = (draw_fills(edit rng), each(Settings {}, at_60_mph))
  with_def = each(false, true)
  for typo, fill in fills {
    miles = fill.typed.to_int() else panic("an honest fill has a reading")

    // It ends in 5, so it's no other fill's reading. The next test has those.
    var mistyped = copy fills
    mistyped[typo].typed = "{miles + (rng.below(80) - 40) * 10 + 5}"
    var rows = List<Row>()
    for each_fill in mistyped { rows.append(split(each_fill, edit rng, with_def)) }
    expect not convicts(rows, settings)
  }
}

// Two fills at one time then look like one visit, though the van was driven between them.
test "nor does typing another fill's reading, even with a stop for DEF between them" (seed: u64) {
  var rng = random.new(seed)
  (fills, settings) = (draw_fills(edit rng), each(Settings {}, at_60_mph))
  for later in 1..fills.size {
    miles = fills[later - 1].typed.to_int() else panic("an honest fill has a reading")
    for (typo, repeated) in [(later, later - 1), (later - 1, later)] {
      var rows = copy fills
      rows[typo].typed = fills[repeated].typed
      expect not convicts(rows, settings)

      typed: Text = if rng.below(2) == 0 { "{miles + 5}" } else { "" }
      rows.insert(later, Row { ..fills[later], product: "DEF", typed })
      expect not convicts(rows, settings)
    }
  }
}
