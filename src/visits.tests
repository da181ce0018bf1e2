import ./history { Settings }
import ./input
import ./tests/helpers/samples

// The lines that are kept of rows such as "08:00,DEF,100", which are numbered from 2.
fn kept_lines(rows: Str) -> List<Int> {
  lines = rows.words().map(row => "Van,20,2026-03-02 {row}\n").join("")
  card = input.read_cards("vehicle,quantity,time,product,odometer\n{lines}", ["DEF"]).values()[0]
  without_repeats(History(samples.van(), card.purchases, Settings {})).history.purchases
    .map(purchase => purchase.line)
}

test "a visit's fuel gives its reading, wherever it's listed" {
  expect kept_lines("08:00,Diesel,100 08:00,DEF,100") == [2]
  expect kept_lines("08:00,DEF,100 08:00,Diesel,100 08:00,DEF,100") == [3]
  expect kept_lines("08:00,DEF,100 08:00,DEF,200 08:00,Diesel,100 08:00,Diesel,200") == [4, 5]
}

test "a visit with no fuel keeps its first row" {
  expect kept_lines("08:00,DEF,100 08:00,DEF,100 09:00,Diesel,100") == [2, 4]
}

test "a repeated row of fuel is never left out" {
  expect kept_lines("08:00,Diesel,100 08:00,DEF,100 08:00,Diesel,100") == [2, 4]
}

test "a visit is a moment and a reading, however they're written" {
  expect kept_lines("08:00Z,Diesel,100 09:00:00+01:00,DEF,100.0") == [2]
  expect kept_lines("08:00,Diesel,100 08:00:01,DEF,100") == [2, 3]
  expect kept_lines("08:00,Diesel,100 08:00,DEF,{each("100.001", "")}") == [2, 3]
}

test "unusable readings are one visit's if they're typed alike" {
  typed = each("", "n/a")
  expect kept_lines("08:00,Diesel,{typed} 08:00,DEF,{typed}") == [2]
  expect kept_lines("08:00,Diesel,{typed} 08:00,DEF,?") == [2, 3]
}
