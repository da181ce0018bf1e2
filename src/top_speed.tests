// Checks the rules on top speeds from the files to the report, on generated histories.
import random
import ./history { Settings }
import ./input
import ./report

// The van takes 25 gallons and does 10 to 25 mpg, so at 60 mph it burns a gallon in ten minutes.
const vehicles = "vehicle,tank,min_economy,max_economy,top_speed\nVan,25,10,25,\nBus,25,10,25,1"
const at_60_mph = Settings { top_speed: 60, slack: 15 }

data Stop { minute: Int, gallons: Int, typed: Text }

fn Stop.row(self) -> Text { "Van,{Moment.epoch() + 1m * @minute},{@gallons},{@typed}" }

fn flags_for(rows: [Text], settings: Settings) -> List<Text> {
  cards = input.read_cards("vehicle,time,quantity,odometer\n{rows.join("\n")}")
  text = report.report(input.read_vehicles(vehicles), cards, settings, :us).text
  text.split_text("\n\n").filter(part => part.starts_with("  ")).map(flag => "{flag.trim()}")
}

fn too_soon_headline(at: Int) -> Text { "IMPOSSIBLE, line {at + 2}: too soon to have made room" }

// Any purchases at all, in order of time.
fn draw_rows(edit rng: random.Rng) -> List<Text> {
  var rows = List<Text>(), minute = 0, miles = 1000
  for _ in 0..rng.below(16) {
    minute += rng.below(3) * rng.below(100)
    miles += rng.below(200) - 10
    typed: Text = if rng.below(6) == 0 { "" } else { "{miles}" }
    rows.push(Stop { minute, gallons: rng.below(28), typed }.row())
  }

  rows
}

test "blanking a row that's too soon takes away its flag, and changes no other" (seed: u64) {
  var rng = random.new(seed)
  rows = draw_rows(edit rng)
  flags = flags_for(rows, at_60_mph)
  for at in 0..rows.size {
    others = flags.filter(flag => not flag.starts_with(too_soon_headline(at)))
    if others.size == flags.size { continue }
    var blanked = copy rows
    blanked[at] = ""
    expect flags_for(blanked, at_60_mph) == others
  }
}

test "with no top speed, the slack changes nothing and no flag mentions a reach" (seed: u64) {
  var rng = random.new(seed)
  rows = draw_rows(edit rng)
  flags = flags_for(rows, Settings {})
  expect flags == flags_for(rows, Settings { slack: 1440 })
  expect not flags.any(flag => flag.contains("for the clocks"))
}

// The van never stops, burns all that it can and is filled to the brim. Some pumps' clocks are
// ahead by the whole slack, but not so as to change the order.
fn draw_honest_stops(edit rng: random.Rng) -> List<Stop> {
  var stops = List<Stop>(), miles = 1000
  for at in 0..rng.below(9) {
    gallons = if at == 0 { 25 } else { 2 + rng.below(24) }
    miles += gallons * 10
    stops.push(Stop { minute: miles + 15 * rng.below(2), gallons, typed: "{miles}" })
  }

  stops
}

test "an honest van at top speed has no flag, and one typo makes nothing impossible" (seed: u64) {
  var rng = random.new(seed)
  stops = draw_honest_stops(edit rng)
  expect flags_for(stops.map(stop => stop.row()), at_60_mph) == []
  for typo, stop in stops {
    miles = stop.typed.to_int() else panic("an honest stop has a reading")
    var rows = stops.map(other => other.row())
    rows[typo] = Stop { ..stop, typed: "{miles + rng.below(401) - 200}" }.row()
    expect not flags_for(rows, at_60_mph).any(flag => flag.starts_with("IMPOSSIBLE"))
  }
}
