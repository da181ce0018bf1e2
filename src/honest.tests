// Checks that an honest van isn't blamed, however its purchases are typed and listed. These go from
// the files to the report, since the claims start from purchases that are already read and in
// order.
import random
import /src/history { Settings }
import ./tests/helpers/drawn { Row, at_60_mph_by_day, draw_honest_fills, report_for }
import ./tests/helpers/reports { convicts }

const only_def: List<Text> = ["DEF"]

// Lists a fill in up to four rows. Any DEF between them has the same reading, or none.
fn split(fill: Row, edit rng: random.Rng, with_def: Bool) -> List<Row> {
  var rows = List<Row>(), left = fill.gallons()
  for _ in 0..rng.below(4) {
    gallons = rng.below(left + 1)
    left -= gallons
    rows.push(Row { ..fill, quantity: "{gallons}" })
    if with_def and rng.below(2) == 0 {
      typed: Text = if rng.below(2) == 0 { fill.typed } else { "" }
      rows.push(Row { ..fill, product: "DEF", typed })
    }
  }

  rows + [Row { ..fill, quantity: "{left}" }]
}

test "one typo makes nothing impossible, however many rows each fill took" (seed: u64) {
  var rng = random.new(seed)
  (fills, settings) = (draw_honest_fills(edit rng), each(Settings {}, at_60_mph_by_day))
  with_def = each(false, true)
  for typo, fill in fills {
    // It ends in 5, so it's no other fill's reading. The next test has those.
    var mistyped = copy fills
    mistyped[typo].typed = "{fill.miles() + (rng.below(80) - 40) * 10 + 5}"
    var rows = List<Row>()
    for each_fill in mistyped { rows.append(split(each_fill, edit rng, with_def)) }
    expect not convicts(report_for(rows, settings, if with_def { only_def } else { [] }))
  }
}

// Two fills at one time then look like one visit, though the van was driven between them.
test "nor does typing another fill's reading, even with a stop for DEF between them" (seed: u64) {
  var rng = random.new(seed)
  (fills, settings) = (draw_honest_fills(edit rng), each(Settings {}, at_60_mph_by_day))
  for later in 1..fills.size {
    miles = fills[later - 1].miles()
    for (typo, repeated) in [(later, later - 1), (later - 1, later)] {
      var rows = copy fills
      rows[typo].typed = fills[repeated].typed
      expect not convicts(report_for(rows, settings))

      typed: Text = if rng.below(2) == 0 { "{miles + 5}" } else { "" }
      rows.insert(later, Row { ..fills[later], product: "DEF", typed })
      expect not convicts(report_for(rows, settings, only_def))
    }
  }
}
