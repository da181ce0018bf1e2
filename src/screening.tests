import random
import ./fleet { Distance, DistancePerFuel, TopSpeed, Vehicle }
import ./history { Settings }
import ./pace { Slack }
import ./tests/helpers/samples

// Reads stops such as "20/5min", which is 20 gallons at minute 5. Each purchase's line is its
// position. The van burns at most a gallon in ten minutes.
fn screened(stops: Str, slack: Slack = 0) -> Screening {
  var purchases = List<Purchase>()
  for line, stop in stops.words().list() {
    (gallons, rest) = stop.cut('/')
    fuel = Fuel.read(gallons) else panic("a stop has a quantity")
    minute = rest?.trim_suffix("min").to_int() else panic("a stop has a minute")
    time = Moment.epoch() + 1m * minute
    purchases.push(Purchase { ..samples.purchase(fuel, none), line, time })
  }

  screen(History(samples.van(), purchases, Settings { top_speed: 60, slack }))
}

// The first and last line of each run that's shown.
fn Screening.runs(self) -> List<(Int, Int)> {
  @too_soon.map(found => (@remaining.purchases[found.opening].line, found.purchase.line))
}

test "a purchase may fill all the room that the time and the slack could make" {
  expect screened("").runs() == []
  expect screened("25/0min 6/60min").runs() == []
  expect screened("25/0min 6.001/60min").runs() == [(0, 1)]
  expect screened("25/0min 7.5/60min", slack: 15).runs() == []
  expect screened("25/0min 7.501/60min", slack: 15).runs() == [(0, 1)]
}

test "a run gets the slack only once" {
  expect screened("25/0min 1/0min 1/0min", slack: 15).runs() == [(0, 2)]
}

test "a long wait can't empty the tank more than once" {
  expect screened("1/0min 20/9000min 20/9005min").runs() == [(1, 2)]
}

test "the run that's most over is shown, and the shortest if tied" {
  expect screened("1.001/0min 20/10min 20/20min").runs() == [(0, 2)]
  expect screened("1/0min 20/10min 20/20min").runs() == [(1, 2)]
  expect screened("0/0min 99/0min 20/0min 20/0min").runs() == [(2, 3)]
}

test "fuel doesn't count if it's over the tank, or came too soon" {
  expect screened("20/0min 25.001/0min 5/0min").runs() == []
  expect screened("20/0min 25/0min 5/0min").runs() == [(0, 1)]
}

// Amounts are in thousandths.
data Stop { second: Int, fuel: Int }

// Tries every run, straight from the rule. The tank takes 25 gallons.
fn plain_runs(stops: [Stop], speed: Int, slack: Int, economy: Int) -> List<(Int, Int)> {
  var runs = List<(Int, Int)>(), left = List<Size>()
  for last, stop in stops {
    var over = List<(Int, Int)>()
    for index, first in left {
      fuel =
        stop.fuel + left[index..].map(at => stops[at].fuel).filter(each => each <= 25_000).sum()
      seconds = stop.second - stops[first].second + slack * 60
      (burned, per) = (speed * seconds * 1_000_000, 3600 * economy)
      if stop.fuel <= 25_000 and fuel > 25_000 + burned.ceil_div(per) {
        over.push((fuel * per - burned, first))
      }
    }

    if over.max() is some((_, first)) { runs.push((first, last)) } else { left.push(last) }
  }

  runs
}

test "the search agrees with trying every run, whatever the readings" (
  seed: u64,
  top_speed: TopSpeed,
) {
  var rng = random.new(seed)
  (slack, economy) = (rng.below(3) * 15, 1 + rng.below(each(2000, 50_000)))
  seconds_per_tank = 90 * economy / top_speed
  var stops = List<Stop>(), purchases = List<Purchase>(), second = 0
  for line in 0..20 {
    second += rng.below(3) * rng.below(seconds_per_tank / 2 + 1)
    fuel = if rng.below(2) == 0 { rng.below(27_000) } else { rng.below(7) * 5000 }
    reading: Distance? = if rng.below(4) == 0 { none } else { Distance(1 + rng.below(1000)) }
    stops.push(Stop { second, fuel })
    time = Moment.epoch() + 1s * second
    purchases.push(Purchase { ..samples.purchase(Fuel.units(fuel), reading), line, time })
  }

  worst_economy = DistancePerFuel.units(economy)
  vehicle = Vehicle { ..samples.van(), worst_economy, best_economy: 50, top_speed }
  screening = screen(History(vehicle, purchases, Settings { slack }))
  runs = plain_runs(stops, top_speed, slack, economy)
  expect screening.runs() == runs
  expect screening.remaining.purchases
    == purchases.filter(purchase => runs.all(((_, last)) => last != purchase.line))
}
