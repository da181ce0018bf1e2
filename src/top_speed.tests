// Checks the rules on top speeds from the files to the report, on generated histories.
import random
import ./history { Settings }
import ./tests/helpers/drawn { Row, at_60_mph, report_for }
import ./tests/helpers/reports { convicts, flags_of }

fn too_soon_headline(at: Int) -> Text { "IMPOSSIBLE, line {at + 2}: too soon to have made room" }

// Any purchases at all, in order of time.
fn draw_rows(edit rng: random.Rng) -> List<Row> {
  var rows = List<Row>(), minute = 0, miles = 1000
  for _ in 0..rng.below(16) {
    minute += rng.below(3) * rng.below(100)
    miles += rng.below(200) - 10
    typed: Text = if rng.below(6) == 0 { "" } else { "{miles}" }
    rows.push(Row { minute, quantity: "{rng.below(28)}", typed })
  }

  rows
}

test "blanking a row that's too soon takes away its flag, and changes no other" (seed: u64) {
  var rng = random.new(seed)
  rows = draw_rows(edit rng)
  flags = flags_of(report_for(rows, at_60_mph))
  for at in 0..rows.size {
    others = flags.filter(flag => not flag.starts_with(too_soon_headline(at)))
    if others.size == flags.size { continue }
    var blanked = copy rows
    blanked[at].is_blank = true
    expect flags_of(report_for(blanked, at_60_mph)) == others
  }
}

test "with no top speed, the slack changes nothing and no flag mentions a reach" (seed: u64) {
  var rng = random.new(seed)
  rows = draw_rows(edit rng)
  flags = flags_of(report_for(rows, Settings {}))
  expect flags == flags_of(report_for(rows, Settings { slack: 1440 }))
  expect not flags.any(flag => flag.contains("for the clocks"))
}

// The van never stops, burns all that it can and is filled to the brim. Some pumps' clocks are
// ahead by the whole slack, but not so as to change the order.
fn draw_honest_rows(edit rng: random.Rng) -> List<Row> {
  var rows = List<Row>(), miles = 1000
  for at in 0..rng.below(9) {
    gallons = if at == 0 { 25 } else { 2 + rng.below(24) }
    miles += gallons * 10
    rows.push(Row { minute: miles + 15 * rng.below(2), quantity: "{gallons}", typed: "{miles}" })
  }

  rows
}

test "an honest van at top speed has no flag, and one typo makes nothing impossible" (seed: u64) {
  var rng = random.new(seed)
  rows = draw_honest_rows(edit rng)
  expect flags_of(report_for(rows, at_60_mph)) == []
  for typo, row in rows {
    var mistyped = copy rows
    mistyped[typo].typed = "{row.miles() + rng.below(401) - 200}"
    expect not convicts(report_for(mistyped, at_60_mph))
  }
}
