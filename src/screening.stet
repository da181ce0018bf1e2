// Takes out the purchases that came too soon for any driving to have made room. This comes before
// the other checks, which never see those purchases, and it doesn't look at readings.
import ./fleet { Fuel, Purchase }
import ./history { History }

// The positions are among the remaining purchases.
pub data TooSoon {
  purchase: Purchase,
  opening: Size,  // where the run that's most over begins
  place: Size,    // how many come before this one
} where opening < place

pub data Screening { remaining: History, too_soon: List<TooSoon> }

pub fn screen(take history: History) -> Screening {
  pace = history.pace else return Screening { remaining: history, too_soon: [] }
  economy = history.vehicle.worst_economy
  var kept = List<Size>(), too_soon = List<TooSoon>()

  // Every run gets the same slack, and a purchase adds the same fuel and time to each. So the one
  // that's most over stays ahead until a new one passes it, and no other has to be tried.
  var opening: Size = 0, run_fuel: Fuel = 0
  for at, purchase in history.purchases {
    fuel = history.fuel_through(at, at)
    if kept.get(opening) is some(first) {
      elapsed = history.elapsed(first, at)
      if not history.exceeds_tank(at)
          and run_fuel + fuel > history.capacity + pace.most_burned(elapsed, economy) {
        too_soon.push(TooSoon { purchase, opening, place: kept.size })
        continue
      }

      if pace.could_burn(run_fuel, elapsed, economy) {
        opening = kept.size
        run_fuel = 0
      }
    }

    kept.push(at)
    run_fuel += fuel
  }

  if too_soon.is_empty() { return Screening { remaining: history, too_soon } }
  Screening { remaining: history.with_only(kept), too_soon }
}
