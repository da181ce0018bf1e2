// Takes a van's generated rows from the files to the report. The claims can't cover that, since
// they start from purchases that are already read and in order.
import random
import /src/history { Settings }
import /src/input
import /src/report

// The van takes 25 gallons and does 10 to 25 mpg, so at 60 mph it burns a gallon in ten minutes.
// The bus is there to show that another vehicle's top speed doesn't matter.
const vehicles = "vehicle,tank,min_economy,max_economy,top_speed\nVan,25,10,25,\nBus,25,10,25,1"

pub const at_60_mph = Settings { top_speed: 60, slack: 15 }

// README.md advises this slack where a day's purchases all have one time.
pub const at_60_mph_by_day = Settings { ..at_60_mph, slack: 1440 }

pub data Row {
  minute: Int,
  product: Text = "Diesel",
  quantity: Text,
  typed: Text,             // for the odometer
  is_blank: Bool = false,  // a blank line in its place, so that no other row's line changes
}

pub fn Row.is_fuel(self) -> Bool { @product == "Diesel" }
pub fn Row.gallons(self) -> Int { @quantity.to_int() else panic("the row has whole gallons") }
pub fn Row.miles(self) -> Int { @typed.to_int() else panic("the row has a reading") }
pub fn Row.blanked(self) -> Row { Row { ..self, is_blank: true } }

// Row i is on line i + 2.
pub fn report_for(rows: [Row], settings: Settings, not_fuel: [Text] = []) -> Text {
  var text = "vehicle,time,product,quantity,odometer\n"
  for row in rows {
    if not row.is_blank {
      text += "Van,{Moment.epoch() + 1m * row.minute},{row.product},{row.quantity},{row.typed}"
    }

    text += "\n"
  }

  report.report(input.read_vehicles(vehicles), input.read_cards(text, not_fuel), settings, :us).text
}

// The van does its worst economy, and is mostly filled to the brim, up to three times a day.
pub fn draw_honest_fills(edit rng: random.Rng) -> List<Row> {
  var fills = List<Row>(), miles = 1000, level = 0
  for day in 0..rng.below(7) {
    for _ in 0..=rng.below(3) {
      gallons = if rng.below(4) == 0 { 1 + rng.below(25 - level) } else { 25 - level }
      fills.push(Row { minute: day * 1440, quantity: "{gallons}", typed: "{miles}" })
      burned = 1 + rng.below(level + gallons)
      level += gallons - burned
      miles += burned * 10
    }
  }

  fills
}
