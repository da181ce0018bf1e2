// What the two input files describe. Any units will do, as long as they're used throughout.

pub type Fuel = Decimal(3)
pub type Distance = Decimal(3)
pub type DistancePerFuel = Decimal(3)

// The upper limits are far beyond any vehicle's, and keep the arithmetic exact.
pub type Quantity = Fuel where it >= 0
pub type TankSize = Fuel where 0 < it <= 1_000_000
pub type Economy = DistancePerFuel where 0 < it <= 10_000

// A driver who skips the odometer may type 0, so that's never taken for a reading.
pub type Reading = Distance where 0 < it <= 1_000_000_000_000

pub type TopSpeed = Int where 1 <= it <= 500  // distance per hour

pub data Vehicle {
  name: Text,
  tank: TankSize,
  worst_economy: Economy,
  best_economy: Economy,
  top_speed: TopSpeed? = none,
} where worst_economy <= best_economy

pub data Purchase {
  line: Int,  // in the purchases file
  time: Moment,
  time_as_written: Text,
  quantity: Quantity,
  reading: Reading?,  // none if what was typed isn't a usable number
  reading_as_typed: Text,
  is_fuel: Bool = true,         // false for a product that never goes in the tank
  later_lines: List<Int> = [],  // of the other rows in its quantity, if its fill took several
} where is_fuel or quantity == 0

// One vehicle's purchases, oldest first.
pub data Card { vehicle_name: Text, purchases: List<Purchase> }
