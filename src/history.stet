// One vehicle's purchases, oldest first, and what its tank and economy allow between them. A
// position is an index into the purchases.
import ./fleet { Distance, Fuel, Purchase, Reading, TopSpeed, Vehicle }
import ./pace { Pace, Slack }
import ./truth { previous_fuel, readings_disagree }

// How much more than its stated size a tank may take, as a percentage.
pub type Tolerance = Int where 0 <= it <= 100

// What the command line says of every vehicle.
pub data Settings { tolerance: Tolerance = 0, top_speed: TopSpeed? = none, slack: Slack = 0 }

pub type Capacity = Fuel where 0 < it <= 2_000_000

pub type History {
  pub readonly vehicle: Vehicle,
  pub readonly capacity: Capacity,  // the tank's size plus the tolerance
  pub readonly pace: Pace?,         // none if the vehicle has no top speed
  pub readonly purchases: List<Purchase>,
  fuel_before: List<Fuel>,  // running totals of the fuel that counts, with one more for the end
}
  claim @fuel_before.size == @purchases.size + 1
  claim every at, total in @fuel_before {
    total.units == total_counted(@purchases, @capacity.units, at)
  }

spec fn counted_of(purchases: [Purchase], capacity: Int, at: Int) -> Int {
  claim result >= 0

  if 0 <= at < purchases.size and purchases[at].quantity.units <= capacity {
    purchases[at].quantity.units
  } else {
    0
  }
}

spec fn total_counted(purchases: [Purchase], capacity: Int, end: Int) -> Int {
  if end <= 0 {
    0
  } else {
    total_counted(purchases, capacity, end - 1) + counted_of(purchases, capacity, end - 1)
  }
}

// These two are in thousandths, for claims.
pub spec fn History.counted(self, at: Int) -> Int { counted_of(@purchases, @capacity.units, at) }

pub spec fn History.counted_before(self, end: Int) -> Int {
  total_counted(@purchases, @capacity.units, end)
}

// The capacity is the tank plus the tolerance, rounded up to a thousandth. The vehicle's own top
// speed overrides the one in the settings.
pub spec fn History.is_of(
  self,
  vehicle: Vehicle,
  purchases: [Purchase],
  settings: Settings,
) -> Bool {
  @vehicle == vehicle
    and @purchases == purchases
    and 0 <= @capacity.units * 100 - vehicle.tank.units * (100 + settings.tolerance) < 100
    and match (vehicle.top_speed, settings.top_speed) {
      (some(top_speed), _) | (none, some(top_speed)) => @pace
        == Pace { top_speed, slack: settings.slack }
      (none, none) => @pace is none
    }
}

pub spec fn History.is_hour_after_previous(self, at: Int) -> Bool {
  0 < at < @purchases.size and @purchases[at].time - @purchases[at - 1].time >= 1h
}

// Nobody knows how much of an oversized purchase went in the tank, so none of it counts.
fn fuel_that_counts(purchase: Purchase, capacity: Capacity) -> Fuel {
  if purchase.quantity > capacity { 0 } else { purchase.quantity }
}

pub fn History.new(
  take vehicle: Vehicle,
  take purchases: List<Purchase>,
  settings: Settings,
) -> History {
  claim result.is_of(old vehicle, old purchases, settings)

  capacity = (vehicle.tank * (100 + settings.tolerance)).div(100, :ceiling)
  top_speed = vehicle.top_speed else settings.top_speed
  pace = top_speed.map(speed => Pace { top_speed: speed, slack: settings.slack })
  with_totals(vehicle, capacity, pace, purchases)
}

// A history that a step may have taken rows from. `origins` has the position that each purchase, or
// its first row, had before that.
pub data Shortened { history: History, origins: List<Size> }

pub spec fn is_rising(positions: [Size]) -> Bool {
  every i in 0..positions.size {
    every j in i + 1..positions.size { positions[i] < positions[j] }
  }
}

// The history as it would be if the file had only the purchases at these positions.
pub fn History.with_only(self, positions: [Size]) -> History {
  claim result.vehicle == @vehicle and result.capacity == @capacity and result.pace == @pace
  claim result.purchases.size == positions.size
    and every i, at in positions { @purchases.get(at) == result.purchases[i] }

  @with_purchases(positions.map(at => @purchases[at]))
}

pub fn History.with_purchases(self, take purchases: List<Purchase>) -> History {
  claim result.vehicle == @vehicle and result.capacity == @capacity and result.pace == @pace
  claim result.purchases == old purchases

  with_totals(@vehicle, @capacity, @pace, purchases)
}

fn with_totals(
  take vehicle: Vehicle,
  capacity: Capacity,
  pace: Pace?,
  take purchases: List<Purchase>,
) -> History {
  var fuel_before: List<Fuel> = [0]
  for at, purchase in purchases {
    fuel_before.push(fuel_before[at] + fuel_that_counts(purchase, capacity))
  }

  History { vehicle, capacity, pace, purchases, fuel_before }
}

pub fn History.exceeds_tank(self, at: Size) -> Bool { @purchases[at].quantity > @capacity }

pub fn History.elapsed(self, from: Size, to: Size) -> Duration {
  @purchases[to].time - @purchases[from].time
}

pub fn History.is_within_an_hour(self, from: Size, to: Size) -> Bool { @elapsed(from, to) < 1h }

pub fn History.is_soon_after_previous(self, at: Size) -> Bool { @is_within_an_hour(at - 1, at) }

// The fuel purchase that the one at `at` follows, whatever else was bought between them. A row that
// isn't fuel follows none.
pub fn History.follows(self, at: Size) -> Size? {
  claim (result else -1) == if @purchases[at].is_fuel { previous_fuel(self, at) } else { -1 }

  if not @purchases[at].is_fuel { return none }
  @purchases[..at].find_last_where(purchase => purchase.is_fuel)
}

// The fuel that counts, from the purchase at `first` up to and including the one at `last`.
pub fn History.fuel_through(self, first: Size, last: Size) -> Fuel {
  claim result.units == @counted_before(last + 1) - @counted_before(first)

  @fuel_before[last + 1] - @fuel_before[first]
}

pub fn History.reading(self, at: Size) -> Reading {
  @purchases[at].reading else panic("only readable readings are compared")
}

pub fn History.distance(self, from: Size, to: Size) -> Distance { @reading(to) - @reading(from) }

// The most fuel that driving this far could use. It's rounded up, in the driver's favor.
pub fn History.most_burned(self, distance: Distance) -> Fuel {
  Fuel.units((distance.units * 1000).ceil_div(@vehicle.worst_economy.units))
}

// Whether this much fuel could go in between two readings, if the tank began empty.
pub fn History.has_room(self, fuel: Fuel, from: Size, to: Size) -> Bool {
  fuel <= @capacity + @most_burned(@distance(from, to))
}

// The farthest that a full tank could go.
pub fn History.range(self) -> Distance {
  Distance.units((@capacity.units * @vehicle.best_economy.units).ceil_div(1000))
}

pub type Disagreement = backward | too_far | too_fast

// Why two readings can't both be right, whatever was bought, or none if they can. Each stop may
// have left the tank full. An unreadable reading disagrees with nothing.
pub inline fn History.disagreement(self, from: Size, to: Size) -> Disagreement? {
  distance = (try @purchases[to].reading) - (try @purchases[from].reading)
  if distance < 0 { return :backward }
  if distance.units > i128(@range().units) * (to - from) { return :too_far }
  if distance > (try @pace).reach(@elapsed(from, to)) { :too_fast } else { none }
}

pub fn History.disagree(self, from: Size, to: Size) -> Bool {
  claim result == readings_disagree(self, from, to)

  @disagreement(from, to) is not none
}

// Whether the readings show a distance that one tank could cover.
pub fn History.shows_distance(self, from: Size, to: Size) -> Bool {
  @purchases[from].reading is not none
    and @purchases[to].reading is not none
    and not @disagree(from, to)
    and @distance(from, to) <= @range()
}
