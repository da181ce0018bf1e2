// Checks the rules on rows that aren't fuel from the files to the report, on generated histories.
import random
import ./history { Settings }
import ./tests/helpers/drawn { Row, at_60_mph, report_for }
import ./tests/helpers/reports { convicts, flags_of }

const not_fuel: List<Text> = ["DEF", "Wash"]

fn flags_for(rows: [Row], settings: Settings) -> List<Text> {
  flags_of(report_for(rows, settings, not_fuel))
}

// Adds a visit, with up to two rows of DEF on each side of its own.
fn add_visit(edit rows: List<Row>, edit rng: random.Rng, row: Row) {
  def = Row { ..row, product: "DEF", quantity: "{rng.below(40)}" }
  for _ in 0..rng.below(3) { rows.push(def) }
  rows.push(row)
  for _ in 0..rng.below(3) { rows.push(def) }
}

// Any visits at all, at least `pause` minutes apart. A third are for a wash.
fn draw_rows(edit rng: random.Rng, pause: Int) -> List<Row> {
  var rows = List<Row>(), minute = 0, miles = 1000
  for _ in 0..rng.below(14) {
    minute += pause + rng.below(3) * rng.below(60)
    miles += rng.below(200) - 10
    typed: Text = match rng.below(8) {
      0 => ""
      1 => "{rng.below(5000)}"
      else => "{miles}"
    }

    product = if rng.below(3) == 0 { "Wash" } else { "Diesel" }
    add_visit(edit rows, edit rng, Row { minute, product, quantity: "{rng.below(28)}", typed })
  }

  rows
}

test "the quantity on a row that isn't fuel never changes the report" (seed: u64) {
  var rng = random.new(seed)
  (rows, settings) = (draw_rows(edit rng, 0), each(Settings {}, at_60_mph))
  expected = report_for(rows, settings, not_fuel)
  for quantity in ["", "-8", "one", "9999"] {
    retyped = rows.map(row => if row.is_fuel() { row } else { Row { ..row, quantity } })
    expect report_for(retyped, settings, not_fuel) == expected
  }
}

test "with no names, the products never change the report" (seed: u64) {
  var rng = random.new(seed)
  (rows, settings) = (draw_rows(edit rng, 0), each(Settings {}, at_60_mph))
  expect report_for(rows, settings)
    == report_for(rows.map(row => Row { ..row, product: "Diesel" }), settings, not_fuel)
}

test "DEF that's bought with fuel changes no flag" (seed: u64) {
  var rng = random.new(seed)
  rows = draw_rows(edit rng, 0).map(row => {
    if row.product == "Wash" { Row { ..row, product: "Diesel" } } else { row }
  })

  expect flags_for(rows, Settings {})
    == flags_for(rows.map(row => if row.is_fuel() { row } else { row.blanked() }), Settings {})
}

// A table's columns are as wide as their cells, so this leaves out the padding.
fn unpadded(flags: [Text]) -> List<Text> { flags.map(flag => flag.words().list().join(" ")) }

test "a wash is a purchase of 0 gal, unless it's between two fills within an hour" (seed: u64) {
  var rng = random.new(seed)
  rows = draw_rows(edit rng, 30).map(row => if row.product == "DEF" { row.blanked() } else { row })
  as_fuel = rows.map(row => {
    if row.is_fuel() { row } else { Row { ..row, product: "Diesel", quantity: "0" } }
  })

  settings = each(Settings {}, at_60_mph)
  expect unpadded(flags_for(rows, settings).map(flag => flag.replace("not fuel", "0")))
    == unpadded(flags_for(as_fuel, settings))
}

test "blanking a row that's too soon changes no other flag, whatever came with it" (seed: u64) {
  var rng = random.new(seed)
  rows = draw_rows(edit rng, 0)
  flags = flags_for(rows, at_60_mph)
  for at in 0..rows.size {
    others = flags.filter(flag => not flag.starts_with("IMPOSSIBLE, line {at + 2}: too soon"))
    if others.size == flags.size { continue }
    var blanked = copy rows
    blanked[at].is_blank = true
    expect flags_for(blanked, at_60_mph) == others
  }
}

// The van never stops and burns all that it can. Each visit fills it to the brim, or is for a wash.
fn draw_honest_rows(edit rng: random.Rng) -> List<Row> {
  var rows = List<Row>(), miles = 1000, room = 25
  for _ in 0..rng.below(9) {
    product = if room < 25 and rng.below(3) == 0 { "Wash" } else { "Diesel" }
    row = Row { minute: miles, product, quantity: "{room}", typed: "{miles}" }
    add_visit(edit rows, edit rng, row)
    if row.is_fuel() { room = 0 }
    burned = 1 + rng.below(25 - room)
    room += burned
    miles += burned * 10
  }

  rows
}

test "an honest van has no flag, and a typo at one visit makes nothing impossible" (seed: u64) {
  var rng = random.new(seed)
  (rows, settings) = (draw_honest_rows(edit rng), each(Settings {}, at_60_mph))
  expect flags_for(rows, settings) == []
  for minute in Set.of(rows.map(row => row.minute)) {
    typed = "{minute + rng.below(2001) - 1000}"
    mistyped = rows.map(row => if row.minute == minute { Row { ..row, typed } } else { row })
    expect not convicts(report_for(mistyped, settings, not_fuel))
  }
}

// Whether the flag is IMPOSSIBLE or UNCLEAR on account of the fuel, and names one of these lines.
fn calls_out(flag: Str, lines: [Int]) -> Bool {
  (label, _) = flag.cut(':')
  label.words().any(word => word.trim_suffix(",").to_int() is some(line) and lines.has(line))
    and (label.starts_with("IMPOSSIBLE") or label.starts_with("UNCLEAR"))
    and not flag.contains("these readings can't all be right")
}

test "nothing that's bought or typed between two swipes hides them" (seed: u64) {
  var rng = random.new(seed)
  var rows = draw_rows(edit rng, 0)
  first = Row { minute: rng.below(600), quantity: "20", typed: "{1000 + rng.below(1000)}" }
  rows = rows.map(row => if 0 <= row.minute - first.minute < 60 { row.blanked() } else { row })
  rows.push(first)
  first_line = rows.size + 1
  wild = "{rng.below(3000)}"
  for later in 1..=rng.below(5) {
    typed: Text = if rng.below(3) == 0 { first.typed } else { wild }
    rows.push(Row { minute: first.minute + later, product: "Wash", quantity: "1", typed })
  }

  rows.push(Row { ..first, minute: first.minute + 59, typed: each(first.typed, "", "5") })
  expect flags_for(rows, Settings {}).any(flag => calls_out(flag, [first_line, rows.size + 1]))
}
