// Takes out the purchases that came too soon for any driving to have made room. It doesn't look
// at readings, and the other checks never see those purchases.
part proofs/screening

import ./fleet { Fuel, Purchase }
import ./history { History }
import ./pace { Pace }
import ./truth { Trip, could_happen, stays_within_reach, went_in }
import ./truth {
  excess, is_over, is_too_soon, micros_per_hour, remaining_before, scaled_reach, time_at,
}

// The positions are among the remaining purchases.
pub data TooSoon {
  purchase: Purchase,
  opening: Size,  // where the run that's most over begins
  place: Size,    // how many come before this one
} where opening < place

pub data Screening { remaining: History, too_soon: List<TooSoon> }

// Whether this much fuel could go in from one purchase through another, if the tank began empty.
fn has_time_for(history: History, pace: Pace, fuel: Fuel, from: Size, to: Size) -> Bool {
  claim result
    == ((fuel.units - history.capacity.units - 1) * history.vehicle.worst_economy.units
        * micros_per_hour
      < scaled_reach(history, pace, from, to) * 1000)

  burned = pace.most_burned(history.elapsed(from, to), history.vehicle.worst_economy)
  fuel <= history.capacity + burned
}

pub fn screen(take history: History) -> Screening {
  // Just the purchases that are too soon are listed, each with the run that's most over.
  claim lists_too_soon(old history, result.too_soon, (old history).purchases.size)

  // What remains is the history that the file would give without them.
  claim is_without_too_soon(old history, result.remaining)

  // With no top speed, nothing changes.
  claim if (old history).pace is none {
    result.remaining == old history and result.too_soon.is_empty()
  }

  // Nor does it if the purchases are good, whatever was typed. So all that the audit claims of an
  // honest history, or of one with a typo, still holds.
  claim every trip: Trip {
    if is_honest(old history, trip) {
      result.remaining == old history and result.too_soon.is_empty()
    }
  }

  proof honest_is_never_too_soon(history)
  pace = history.pace else return Screening { remaining: history, too_soon: [] }
  var kept = List<Size>(), too_soon = List<TooSoon>()

  // Every run gets the same slack, and a purchase adds the same fuel and time to each. So the one
  // that's most over stays ahead until a new one passes it, and no other has to be tried.
  var opening: Size = 0, run_fuel: Fuel = 0
  for at, purchase in history.purchases {
    invariant kept == remaining_before(history, at) and lists_too_soon(history, too_soon, at)
    invariant if too_soon.is_empty() { kept == range_list(0, at) }
    invariant if kept.is_empty() { opening == 0 } else { is_most_over(history, kept, opening, at) }
    invariant run_fuel.units == kept[opening..].sum(other => history.counted(other))

    fuel = history.fuel_through(at, at)
    if kept.get(opening) is some(first) {
      fits = has_time_for(history, pace, run_fuel + fuel, first, at)
      prove fits == not is_over(history, kept, opening, at)
      proof one_run_decides(history, opening, at)
      proof most_over_moves_on(history, pace, kept, opening, at)
      if not fits and not history.exceeds_tank(at) {
        too_soon.push(TooSoon { purchase, opening, place: kept.size })
        continue
      }

      if pace.could_burn(run_fuel, history.elapsed(first, at), history.vehicle.worst_economy) {
        opening = kept.size
        run_fuel = 0
      }
    }

    kept.push(at)
    run_fuel += fuel
  }

  if too_soon.is_empty() { return Screening { remaining: history, too_soon } }
  Screening { remaining: history.with_only(kept), too_soon }
}
