// Reads the two CSV files. Both are keyed by vehicle name, ignoring case and surrounding spaces.
import csv
import time
import unicode
import ./fleet { Card, Distance, DistancePerFuel, Economy, Fuel, Purchase, Quantity, Reading }
import ./fleet { TankSize, TopSpeed, Vehicle }

pub data BadInput { line: Int, message: Text }

const byte_order_mark = "\u{feff}"
const filler_set = ascii_set(" \t,")

// The CSV reader only skips a line if it's empty, so this empties each one that has nothing but
// spaces, tabs and commas. It only skips a byte-order mark at the very start, so that goes first.
fn with_blank_lines_emptied(text: Str) -> Text {
  var kept: Text = byte_order_mark
  var is_before_header = true, is_in_quotes = false
  for index, as_written in text.split('\n') {
    if index > 0 { kept.push('\n') }
    line = if is_before_header { as_written.trim_prefix(byte_order_mark) } else { as_written }
    rest = line[line.skip(0, filler_set)..]
    if not is_in_quotes and rest is "" | "\r" {
      kept += rest
    } else {
      kept += line
      is_before_header = false
      if line.count("\"") % 2 == 1 { is_in_quotes = not is_in_quotes }
    }
  }

  kept
}

data Row { line: Size, names: [Text], cells: [Text] }

fn Row.get(self, column: Str) -> Str? { @cells[try @names.find_where(name => name == column)] }

fn check_header(line: Size, names: [Text], required: [Str], optional: [Str]) {
  for column in required + optional {
    if names.count(name => name == column) > 1 {
      fail BadInput { line, message: "the header has more than one column named {column}" }
    }
  }

  for column in required {
    if not names.any(name => name == column) {
      fail BadInput { line, message: "the header has no column named {column}" }
    }
  }
}

// Calls `handle` with each row that isn't blank, once the header is known to have these columns.
// `csv.named_reader` won't do, since it refuses any repeated name, even of a column that's ignored.
fn each_row(text: Str, required: [Str], optional: [Str], handle: fn(Row) fails BadInput) {
  tidied = with_blank_lines_emptied(text)
  {
    var reader = csv.reader(tidied, ',')
    names = if reader.next() { reader.row.map(name => name.trim().lower_ascii()) } else { [] }
    check_header(reader.line, names, required, optional)
    reader.max_cells = names.size  // so a row that's too long fails with :too_many_cells
    while reader.next() {
      if reader.row.size < names.size {
        fail csv.ParseError { line: reader.line, kind: :wrong_cell_count }
      }

      if reader.row.any(cell => not cell.is_blank()) {
        handle(Row { line: reader.line, names, cells: reader.row })
      }
    }
  } catch csv.ParseError(e) {
    kind: csv.ErrorKind = if e.kind == :too_many_cells { :wrong_cell_count } else { e.kind }
    fail BadInput { line: e.line, message: "{kind.message()}" }
  }
}

fn cell(row: Row, column: Str) -> Text {
  unicode.trim(row.get(column) else panic("the header was checked"))
}

fn bad_cell(row: Row, column: Str, expected: Str) -> BadInput {
  BadInput {
    line: row.line,
    message: "{column} is \"{cell(row, column)}\", but must be {expected}",
  }
}

fn vehicle_name(row: Row) -> Text {
  name = cell(row, "vehicle")
  if name.is_empty() {
    fail BadInput { line: row.line, message: "the vehicle is blank" }
  }

  name
}

fn parse_tank(text: Str) -> TankSize? { TankSize.of(try Fuel.read(text)) }
fn parse_economy(text: Str) -> Economy? { Economy.of(try DistancePerFuel.read(text)) }
fn parse_quantity(text: Str) -> Quantity? { Quantity.of(try Fuel.read(text)) }
fn parse_reading(text: Str) -> Reading? { Reading.of(try Distance.read(text)) }
fn parse_top_speed(text: Str) -> TopSpeed? { TopSpeed.of(try text.to_int()) }

fn economy(row: Row, column: Str) -> Economy {
  parse_economy(cell(row, column))
    else fail bad_cell(row, column, "above 0 and at most 10000, with up to 3 decimals")
}

// The column is optional, and so is each of its cells.
fn own_top_speed(row: Row) -> TopSpeed? {
  text = unicode.trim(try row.get("top_speed"))
  if text.is_empty() { return none }
  top_speed = parse_top_speed(text)
    else fail bad_cell(row, "top_speed", "a whole number from 1 to 500, or blank")
  top_speed
}

pub fn read_vehicles(text: Str) -> Map<Text, Vehicle> {
  var vehicles = Map<Text, Vehicle>()
  each_row(text, ["vehicle", "tank", "min_economy", "max_economy"], ["top_speed"], row => {
    name = vehicle_name(row)
    key = unicode.name_key(name)
    if vehicles.has(key) {
      fail BadInput { line: row.line, message: "{name} is listed twice" }
    }

    tank = parse_tank(cell(row, "tank"))
      else fail bad_cell(row, "tank", "above 0 and at most 1000000, with up to 3 decimals")
    worst_economy = economy(row, "min_economy")
    best_economy = economy(row, "max_economy")
    if best_economy < worst_economy { fail bad_cell(row, "max_economy", "at least min_economy") }
    top_speed = own_top_speed(row)
    vehicles[key] = Vehicle { name, tank, worst_economy, best_economy, top_speed }
  })

  vehicles
}

data Stamp { moment: Moment, has_offset: Bool }

// RFC 3339 needs seconds before an offset, so this adds any that were left out.
fn standard_form(text: Str) -> Text {
  var standard = text.replace(" ", "T")
  minutes_end = "2026-03-01T14:30".size
  if standard.get(minutes_end) is some('Z' | 'z' | '+' | '-') {
    standard.insert(minutes_end, ":00")
  }

  standard
}

// A time with no offset is read as UTC, which is enough to put such times in order.
fn parse_time(text: Str) -> Stamp? {
  standard = standard_form(text)
  if time.parse(standard) is some(moment) { return Stamp { moment, has_offset: true } }

  (day, time_of_day) = standard.cut('T')
  date = try time.Date.parse(day)
  Stamp { moment: date.at(try time.TimeOfDay.parse(try time_of_day)), has_offset: false }
}

// `not_fuel` has the keys of the products' names.
fn is_fuel_row(row: Row, not_fuel: [Text]) -> Bool {
  not_fuel.is_empty() or not not_fuel.has(unicode.name_key(cell(row, "product")))
}

fn fuel_quantity(row: Row) -> Quantity {
  parse_quantity(cell(row, "quantity"))
    else fail bad_cell(row, "quantity", "0 or more, with up to 3 decimals")
}

spec fn are_all_fuel(cards: Map<Text, Card>) -> Bool {
  every _, card in cards { card.purchases.all(purchase => purchase.is_fuel) }
}

// Whether more times go back than forward, from the same vehicle's row above. The cards are still
// in the file's order.
fn is_newest_first(cards: Map<Text, Card>) -> Bool {
  var back = 0, forward = 0
  for _, card in cards {
    for at in 1..card.purchases.size {
      (above, own) = (card.purchases[at - 1].time, card.purchases[at].time)
      if own < above { back += 1 } else if own > above { forward += 1 }
    }
  }

  back > forward
}

// Purchases made at the same time keep the file's order, or go from the bottom up if it's newest
// first. Ordering them by their readings would let a typo move one.
pub fn read_cards(text: Str, not_fuel: [Text] = []) -> Map<Text, Card> {
  claim if succeeds {
    every _, card in result {
      every i in 1..card.purchases.size { card.purchases[i - 1].time <= card.purchases[i].time }
    }
  }

  // With no names, every row is fuel.
  claim if succeeds and not_fuel.is_empty() { are_all_fuel(result) }

  var cards = Map<Text, Card>()
  var has_offsets: Bool? = none
  var columns: List<Str> = ["vehicle", "time", "quantity", "odometer"]
  if not not_fuel.is_empty() { columns.push("product") }
  not_fuel_keys = not_fuel.map(product => unicode.name_key(product))
  each_row(text, columns, [], row => {
    invariant if not_fuel.is_empty() { are_all_fuel(cards) }

    name = vehicle_name(row)
    time_as_written = cell(row, "time")
    stamp = parse_time(time_as_written)
      else fail bad_cell(row, "time", "like 2026-03-01 14:30 or 2026-03-01T14:30:00-05:00")
    if has_offsets is some(earlier) and earlier != stamp.has_offset {
      fail BadInput { line: row.line, message: "either every time needs a UTC offset, or none" }
    }

    has_offsets = stamp.has_offset
    is_fuel = is_fuel_row(row, not_fuel_keys)
    quantity: Quantity = if is_fuel { fuel_quantity(row) } else { 0 }

    // Drivers type the reading, so a bad one is something to report and not a broken file.
    reading_as_typed = cell(row, "odometer")
    reading = parse_reading(reading_as_typed)
    edit card =
      cards.get_or_insert(unicode.name_key(name), Card { vehicle_name: name, purchases: [] })
    card.purchases.push(Purchase {
      line: row.line,
      time: stamp.moment,
      time_as_written,
      quantity,
      reading,
      reading_as_typed,
      is_fuel,
    })
  })

  is_bottom_up = is_newest_first(cards)
  for _, edit card in cards {
    if is_bottom_up { card.purchases.reverse() }
    card.purchases.sort_by(purchase => purchase.time)
  }

  cards
}
