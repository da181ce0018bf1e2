// What the clock says of how far a vehicle can have gone. Each figure is worked out exactly, and
// only then rounded up, in the driver's favor.
import ./fleet { Distance, Economy, Fuel, TopSpeed }

// How far apart two pumps' clocks may be, in minutes.
pub type Slack = Int where 0 <= it <= 1440

pub type Minutes = Decimal(3)

pub data Pace { top_speed: TopSpeed, slack: Slack }

// A speed times some microseconds is a distance, in units of which this many make a millionth. An
// amount of fuel times an economy is in millionths.
const per_millionth = 3600

fn divided_up(amount: i128, divisor: Int) -> Int {
  require divisor > 0
  claim (result - 1) * divisor < amount <= result * divisor

  Int((amount + divisor - 1).floor_div(divisor))
}

pub fn in_minutes(elapsed: Duration) -> Minutes { Minutes.units(elapsed.micros().ceil_div(60_000)) }

fn Pace.exact_reach(self, elapsed: Duration) -> i128 {
  i128(elapsed.micros() + @slack * 60_000_000) * @top_speed
}

// The distance at top speed, in this time plus the slack.
pub fn Pace.reach(self, elapsed: Duration) -> Distance {
  Distance.units(divided_up(@exact_reach(elapsed), 1000 * per_millionth))
}

// The fuel that the reach burns.
pub fn Pace.most_burned(self, elapsed: Duration, economy: Economy) -> Fuel {
  Fuel.units(divided_up(@exact_reach(elapsed), economy.units * per_millionth))
}

// Whether there's time to burn all this fuel, with no slack and no rounding.
pub fn Pace.could_burn(self, fuel: Fuel, elapsed: Duration, economy: Economy) -> Bool {
  i128(fuel.units) * economy.units * per_millionth <= i128(elapsed.micros()) * @top_speed
}
