import ./history { Settings }
import ./input
import ./prepare { Prepared, prepare }
import ./tests/helpers/samples

// Reads rows such as "10@100 DEF@100", which have one time and are numbered from 2.
fn joined(rows: Str, settings: Settings) -> Prepared {
  var text = "vehicle,time,product,quantity,odometer\n"
  for row in rows.words() {
    text += "Van,2026-03-02 08:00,{row.cut('@').0},{row.replace("@", ",")}\n"
  }

  card = input.read_cards(text, ["DEF"]).values()[0]
  prepare(History(samples.van(), card.purchases, settings))
}

// The lines of each purchase, as in "2+3 4".
fn lines_of(purchases: [Purchase]) -> Text {
  purchases
    .map(purchase => "{purchase.line}" + purchase.later_lines.map(n => "+{n}").join(""))
    .join(" ")
}

fn grouping(rows: Str) -> Text { lines_of(joined(rows, Settings {}).history.purchases) }

test "a visit's rows of fuel are one purchase, if they all fit in the tank" {
  expect grouping("10@100 10@100.0 5@100 5@200 0@200") == "2+3+4 5+6"
  expect grouping("10@100 10@100 5.001@100") == "2 3 4"
  expect grouping("26@100 5@100 5@100") == "2 3 4"
  expect grouping("9000000000000000@100 9000000000000000@100") == "2 3"
}

test "so are rows whose unusable readings are typed alike" {
  expect grouping("5@ 5@ 5@0 5@0 5@0.0") == "2+3 4+5 6"
}

test "other fuel parts them, and so does another usable reading" {
  expect grouping("5@100 {each("5@200", "5@", "DEF@200")} 5@100") == "2 3 4"
}

test "a row that isn't fuel doesn't, if it has their reading or none" {
  expect grouping("5@100 DEF@100 5@100") == "2+4"
  expect grouping("5@100 DEF@{each("", "0")} 5@100") == "2+4 3"
}

// The lines of each run that's too soon, and then its fuel.
fn runs_too_soon(rows: Str) -> List<Text> {
  prepared = joined(rows, Settings { top_speed: 60 })
  prepared.too_soon.map(found => {
    run = prepared.history.purchases[found.opening..found.place] + [found.purchase]
    "{lines_of(run)}: {run.sum(purchase => purchase.quantity.to_int(:floor))}"
  })
}

test "a row that's too soon is no part of its fill, and doesn't part the rest" {
  expect runs_too_soon("10@100 20@100 5@100") == ["2+4 3: 35"]
}

test "a run that begins partway through a fill has all of it" {
  expect runs_too_soon("DEF@50 0@100 DEF@ 20@100 20@200") == ["3+5 4 6: 40"]
}
