const vehicles_header = "vehicle,tank,min_economy,max_economy\n"
const purchases_header = "vehicle,time,quantity,odometer\n"

fn purchases_of_a(rows: Str) -> List<Purchase> {
  cards = read_cards(purchases_header + rows)
  (cards.get("a") else panic("the rows are for vehicle a")).purchases
}

test "columns are found by name, in a spreadsheet's export" {
  text =
    "\u{feff}Max_Economy,Driver, Vehicle ,TANK,min_economy\r\n25,Ann, Van 1 ,24.5,15\r\n,,,,\r\n"
  expect read_vehicles(text).values()
    == [Vehicle { name: "Van 1", tank: 24.5, worst_economy: 15, best_economy: 25 }]
}

test "a bad vehicle is refused with its line" {
  row = each(
    "b,0,15,25",
    "b,big,15,25",
    "b,1000001,15,25",
    "b,25,0,25",
    "b,25,15,10001",
    "b,25,26,25",
    ",25,15,25",
    "A,25,15,25",
    "b,25,15",
    "\"b,25,15,25",
  )
  expect read_vehicles("{vehicles_header}a,25,15,25\n{row}\n") fails BadInput { line: 3, .. }
}

const header_with_speed = "vehicle,tank,min_economy,max_economy, Top_Speed\n"

test "a vehicle's top speed may be blank" {
  rows = "a,25,15,25,1\nb,25,15,25, 500 \nc,25,15,25,\nd,25,15,25, \n"
  expect read_vehicles(header_with_speed + rows).values().map(vehicle => vehicle.top_speed)
    == [some(1), some(500), none, none]
}

test "a bad top speed is refused with its line" {
  typed = each("0", "501", "-75", "75.5", "75 mph", "99999999999999999999")
  expect read_vehicles("{header_with_speed}a,25,15,25,75\nb,25,15,25,{typed}\n") fails BadInput {
    line: 3,
    ..,
  }
}

test "a bad purchase is refused with its line" {
  row = each(
    ",2026-03-02 08:00,10,100",
    "a,2026-02-30 08:00,10,100",
    "a,2026-03-02,10,100",
    "a,2026-03-02 08:00,-1,100",
    "a,2026-03-02 08:00,,100",
    "a,2026-03-02 08:00,1.0001,100",
    "a,2026-03-02T08:00:00Z,10,100",
  )
  expect purchases_of_a("a,2026-03-01 08:00,10,50\n{row}\n") fails BadInput { line: 3, .. }
}

test "a missing column is named" {
  expect read_cards("vehicle,time,quantity\n") fails BadInput {
    line: 1,
    message: "the header has no column named odometer",
  }

  expect read_cards("") fails BadInput { line: 1, .. }
}

test "a bad header is refused with its own line, even after blank ones" {
  expect read_cards("\n\nvehicle,time,quantity\n") fails BadInput { line: 3, .. }
}

test "purchases go by time, and ties by line" {
  purchases = purchases_of_a("""
    a,2026-03-02 08:00,10,300
    A,2026-03-01T08:00:30,10,100
    b,2026-03-01 08:00,10,100
    a,2026-03-02 08:00,10,200
    """)
  expect purchases.map(purchase => purchase.line) == [3, 2, 5]
}

test "offsets count toward the order" {
  purchases = purchases_of_a("a,2026-03-01T08:00:00-05:00,1,2\na,2026-03-01 09:00:00Z,1,1\n")
  expect purchases.map(purchase => purchase.line) == [3, 2]
}

test "a reading that isn't a number keeps its purchase" {
  typed = each("", "1O400", "0", "0.000", "-0", "-5", "99999999999999999999")
  [purchase] = purchases_of_a("a,2026-03-01 08:00,10.5,{typed}\n") else panic("there's one row")
  expect purchase.quantity == 10.5 and purchase.reading is none
  expect purchase.reading_as_typed == typed
}

test "a damaged file is read or refused" (position: u16, new_byte: u8?) {
  var bytes = copy "vehicle,tank,min_economy,max_economy,time,quantity,odometer\n\"a\",25,15,25,2026-03-01 08:00,9.5,100\n".bytes
  index = Int(position) % bytes.size
  if new_byte is some(byte) { bytes[index] = byte } else { bytes.truncate(index) }
  text = bytes.utf8_lossy()
  _ = read_vehicles(text) catch e { expect e.line >= 1 }
  _ = read_cards(text) catch e { expect e.line >= 1 }
}

table Filler | character: Str {
  space      | " "
  tab        | "\t"
  comma      | ","
}

// These do for either file. The last takes up three lines.
const rows_of_both: List<Text> = [
  "vehicle,tank,min_economy,max_economy,time,quantity,odometer",
  "a,25,15,25,2026-03-01 08:00,9.5,100",
  "\"b \"\"1\",25,15,25,2026-03-02 08:00,9.5,",
  "c,25,15,25,2026-03-03 08:00,9.5,\"1\n , \n2\"",
]

test "adding a blank line changes nothing but line numbers" (fillers: List<Filler>) {
  (mark, ending) = (each("", "\u{feff}"), each("\n", "\r\n"))
  blank = fillers.map(filler => filler.character).join("")
  plain = mark + rows_of_both.join(ending)
  for at in 0..=rows_of_both.size {
    var rows = copy rows_of_both
    rows.insert(at, blank)
    text = mark + rows.join(ending)

    var expected = read_cards(plain)
    for _, edit card in expected {
      for edit purchase in card.purchases {
        if purchase.line > at { purchase.line += 1 }
      }
    }

    expect read_cards(text) == expected
    expect read_vehicles(text) == read_vehicles(plain)
  }

  // It may even come before the byte-order mark.
  expect read_vehicles(blank + ending + plain) == read_vehicles(plain)
}

test "a blank line inside quotes is part of its cell" {
  purchases = purchases_of_a("a,2026-03-01 08:00,1,\"1\"\"\n , \n2\"\n")
  expect purchases.map(purchase => purchase.reading_as_typed) == ["1\"\n , \n2"]
}

test "any other row with the wrong number of cells is refused" {
  row = each("\"\"", "\" \",", "\",\"", "\u{a0}", "\u{feff}", ";", " ,x", ",,,,x")
  expect read_cards("{purchases_header}{row}\n") fails BadInput {
    line: 2,
    message: "a row has a different number of cells than the header",
  }
}

// These go a little past what's valid.
type Hour = Int where 0 <= it <= 24
type Minute = Int where 0 <= it <= 60

test "a time means the same without its :00 seconds" (hour: Hour, minute: Minute) {
  for day in ["2026-03-02 ", "2026-03-02T", "2026-03-02t", "2026-02-30T", "9999-12-31T"] {
    start = "{day}{hour.zero_pad(2)}:{minute.zero_pad(2)}"
    for offset in ["Z", "z", "-05:00", "+05:30", "-0500", "+05", "+24:00", " -05:00", "-", "é"] {
      expect parse_time("{start}{offset}") == parse_time("{start}:00{offset}")
    }
  }
}

test "only the seconds can be left out" {
  expect parse_time(each("2026-03-02T08Z", "2026-03-02T08-05:00", "2026-03-02T08:00.5Z")) is none
}

const header_with_product = "vehicle,time, Product ,quantity,odometer\n"

test "a row isn't fuel if its whole product matches, whatever the case or spaces" {
  (product, is_fuel) = each(
    ("def", false),
    ("\u{a0}CAR WASH ", false),
    ("CAFE\u{301}", false),
    ("", true),
    ("car", true),
    ("car  wash", true),
    ("Diesel with DEF", true),
  )
  text = "{header_with_product}a,2026-03-01 08:00,{product},8,100\n"
  purchase = read_cards(text, ["DEF", " car wash", "café"]).values()[0].purchases[0]
  expect purchase.is_fuel == is_fuel and purchase.reading == 100
  expect purchase.quantity == if is_fuel { 8 } else { 0 }
}

test "the quantity of a row that isn't fuel is never read" (anything: Text) {
  quantity = each("", "-8", "one", "99999999999999999999", "\"{anything.replace("\"", "\"\"")}\"")
  start = "{header_with_product}a,2026-03-01 08:00,DEF"
  expect read_cards("{start},{quantity},100", ["DEF"]) == read_cards("{start},8,100", ["DEF"])
}

test "a row that isn't fuel still needs a good vehicle and time" {
  row = each(",2026-03-02 08:00", "a,2026-03-02", "a,2026-03-02T08:00Z")
  text = "{header_with_product}a,2026-03-01 08:00,Diesel,10,50\n{row},DEF,1,100\n"
  expect read_cards(text, ["DEF"]) fails BadInput { line: 3, .. }
}

test "with no names, the product column is ignored" {
  expect read_cards("{header_with_product}a,2026-03-01 08:00,{each("DEF", "")},8,100\n")
    == read_cards("{purchases_header}a,2026-03-01 08:00,8,100\n")
}

type OneOfThree = Int where 0 <= it <= 2
data DrawnRow { vehicle: OneOfThree, day: OneOfThree, is_fuel: Bool }

// Each vehicle's rows in the order that they're taken, by the numbers that they're given here.
fn order_taken(numbered: [(Int, DrawnRow)]) -> List<List<Text>> {
  var text: Text = header_with_product
  for (number, row) in numbered {
    product = if row.is_fuel { "Diesel" } else { "DEF" }
    text += "{row.vehicle},2026-03-0{row.day + 1} 00:00,{product},1,{number}\n"
  }

  cards = read_cards(text, ["DEF"]).values().sorted_by(card => card.vehicle_name[..])
  cards.map(card => card.purchases.map(purchase => purchase.reading_as_typed))
}

test "equal times go the way of the whole file, so reversing it changes no order" (
  rows: List<DrawnRow>,
) {
  var back = 0, forward = 0
  for at, row in rows {
    above = rows[..at].last_where(other => other.vehicle == row.vehicle) else continue
    if row.day < above.day { back += 1 }
    if row.day > above.day { forward += 1 }
  }

  numbered = List.filled_by(rows.size, at => (at + 1, rows[at]))
  in_order = numbered.sorted_by(((n, row)) => (row.day, if back > forward { -n } else { n }))
  var expected = List<List<Text>>()
  for vehicle in 0..=2 {
    own = in_order.filter(((_, row)) => row.vehicle == vehicle)
    if not own.is_empty() { expected.push(own.map(((number, _)) => "{number}")) }
  }

  expect order_taken(numbered) == expected
  if back != forward { expect order_taken(numbered.reversed()) == expected }
}

// A header and a row that do for either file, with these columns added.
fn with_columns(names: [Str], at_front: Bool) -> Text {
  var header = rows_of_both[0].split(',').list(), row = rows_of_both[1].split(',').list()
  for name in names {
    at = if at_front { 0 } else { header.size }
    header.insert(at, name)
    row.insert(at, "7")
  }

  "{header.join(",")}\n{row.join(",")}\n"
}

const spare_names: List<Text> = ["Tax", " tax", "", "Note", "product", "Product"]
type SpareName = Int where 0 <= it <= 5

test "ignored columns change nothing, whatever they're named" (drawn: List<SpareName>) {
  (names, at_front) = (drawn.map(at => spare_names[at][..]), each(false, true))
  plain = with_columns([], at_front)

  // Each file ignores the other's columns too.
  expect read_vehicles(with_columns(names + ["time", "odometer"], at_front)) == read_vehicles(plain)
  expect read_cards(with_columns(names + ["tank", "top_speed", "top_speed"], at_front))
    == read_cards(plain)
}

test "any column that's used is refused by name, if it's there twice" {
  for name in ["vehicle", "tank", "min_economy", "max_economy", "top_speed"] {
    text = with_columns(["Tax", "Tax", "top_speed", " {name.upper_ascii()}"], each(false, true))
    refusal = {
      _ = read_vehicles(text)
      ""
    } catch e {
      e.message
    }

    expect refusal == "the header has more than one column named {name}"
  }

  for name in ["vehicle", "time", "quantity", "odometer", "product"] {
    text = with_columns(["Tax", "Tax", "product", " {name.upper_ascii()}"], false)
    refusal = {
      _ = read_cards(text, ["DEF"])
      ""
    } catch e {
      e.message
    }

    expect refusal == "the header has more than one column named {name}"
  }
}
