// One vehicle's purchases, oldest first, and what its tank and economy allow between them.
import ./fleet { Fuel, Purchase, Vehicle }

// How much more than its stated size a tank may take, as a percentage.
pub type Tolerance = Int where 0 <= it <= 100

pub type Capacity = Fuel where 0 < it <= 2_000_000

pub type History {
  pub readonly vehicle: Vehicle,
  pub readonly capacity: Capacity,  // the tank's size plus the tolerance
  pub readonly purchases: List<Purchase>,
}

pub fn History.new(
  take vehicle: Vehicle,
  take purchases: List<Purchase>,
  tolerance: Tolerance,
) -> History {
  capacity = (vehicle.tank * (100 + tolerance)).div(100, :ceiling)
  History { vehicle, capacity, purchases }
}

pub fn History.exceeds_tank(self, at: Size) -> Bool { @purchases[at].quantity > @capacity }
