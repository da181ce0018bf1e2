// The terms of the claims on `screen`, and what follows from the rule on being too soon. Amounts
// are in thousandths.
part of screening

// Whether no run that ends at `at` is more over than this one, and no shorter one is as much.
spec fn is_most_over(history: History, earlier: [Int], opening: Int, at: Int) -> Bool {
  0 <= opening < earlier.size and every other in 0..earlier.size {
    lead = excess(history, earlier, opening, at) - excess(history, earlier, other, at)
    lead > 0 or (lead == 0 and other <= opening)
  }
}

spec fn TooSoon.is_about(self, history: History, at: Int) -> Bool {
  earlier = remaining_before(history, at)
  history.purchases.get(at) == @purchase
    and @place == earlier.size
    and is_most_over(history, earlier, @opening, at)
}

spec fn lists_too_soon(history: History, listed: [TooSoon], end: Int) -> Bool {
  positions = range_list(0, end).filter(at => is_too_soon(history, at))
  listed.size == positions.size
    and every i, found in listed { found.is_about(history, positions[i]) }
}

spec fn is_without_too_soon(history: History, remaining: History) -> Bool {
  positions = remaining_before(history, history.purchases.size)
  remaining.vehicle == history.vehicle
    and remaining.capacity == history.capacity
    and remaining.pace == history.pace
    and remaining.purchases.size == positions.size
    and every i, at in positions { history.purchases.get(at) == remaining.purchases[i] }
}

proof fn one_run_decides(history: History, opening: Int, at: Int) {
  require 0 <= at < history.purchases.size
  require is_most_over(history, remaining_before(history, at), opening, at)
  claim is_too_soon(history, at)
    == (history.purchases[at].quantity <= history.capacity
      and is_over(history, remaining_before(history, at), opening, at))
}

// The run that's most over is still so at the next purchase, unless this one remains and the tank
// could have been empty for it.
proof fn most_over_moves_on(history: History, pace: Pace, earlier: [Int], opening: Int, at: Int) {
  require history.pace == pace, is_most_over(history, earlier, opening, at)
  claim is_most_over(history, earlier, opening, at + 1)
  claim {
    fuel = earlier[opening..].sum(other => history.counted(other))
    elapsed = time_at(history, at) - time_at(history, earlier[opening])
    could_be_empty = fuel * history.vehicle.worst_economy.units * 3600 <= elapsed * pace.top_speed
    is_most_over(
      history,
      earlier + [at],
      if could_be_empty { earlier.size } else { opening },
      at + 1,
    )
  }

  longer = earlier + [at]
  prove every other in 0..earlier.size {
    lead = excess(history, earlier, opening, at) - excess(history, earlier, other, at)
    lead == excess(history, earlier, opening, at + 1) - excess(history, earlier, other, at + 1)
      and lead == excess(history, longer, opening, at + 1) - excess(history, longer, other, at + 1)
  }
}

proof fn remaining_was_pumped(history: History, trip: Trip, opening: Int, end: Int) {
  require could_happen(history, trip), 0 <= end <= history.purchases.size
  require 0 <= opening < remaining_before(history, end).size
  require every i, at in remaining_before(history, end) {
    i < opening or went_in(history, trip, at)
  }

  claim remaining_before(history, end)[opening..].sum(other => history.counted(other))
    <= trip.pumped[remaining_before(history, end)[opening]..end].sum()
  decreases end

  if opening < remaining_before(history, end - 1).size {
    remaining_was_pumped(history, trip, opening, end - 1)
  }
}

// A purchase is too soon only if no starting level and no driving within reach could explain it:
// a run is never over if its own fuel went in the tank, whatever other purchases were bad.
pub proof fn explained_run_is_not_over(history: History, trip: Trip, opening: Int, at: Int) {
  require could_happen(history, trip), stays_within_reach(history, trip), went_in(history, trip, at)
  require 0 <= opening < remaining_before(history, at).size
  require every i, other in remaining_before(history, at) {
    i < opening or went_in(history, trip, other)
  }

  claim not is_over(history, remaining_before(history, at), opening, at)

  remaining_was_pumped(history, trip, opening, at)
  truth.pumped_fuel_fits(history, trip, remaining_before(history, at)[opening], at, at)
}

spec fn is_honest(history: History, trip: Trip) -> Bool {
  could_happen(history, trip)
    and stays_within_reach(history, trip)
    and every at in 0..history.purchases.size { went_in(history, trip, at) }
}

proof fn honest_is_never_too_soon(history: History) {
  claim every trip: Trip {
    every at in 0..history.purchases.size {
      not (is_honest(history, trip) and is_too_soon(history, at))
    }
  }

  prove every trip: Trip {
    every at in 0..history.purchases.size {
      every opening in 0..remaining_before(history, at).size {
        if is_honest(history, trip) {
          not is_over(history, remaining_before(history, at), opening, at)
        }
      }
    }
  } by {
    explained_run_is_not_over(history, trip, opening, at)
  }
}

spec fn differ_only_in_readings(a: History, b: History) -> Bool {
  a.vehicle == b.vehicle
    and a.capacity == b.capacity
    and a.pace == b.pace
    and a.purchases.size == b.purchases.size
    and every at, purchase in a.purchases {
      purchase.time == b.purchases[at].time and purchase.quantity == b.purchases[at].quantity
    }
}

// Nothing typed for the odometer changes which purchases are too soon.
pub proof fn readings_are_ignored(a: History, b: History, at: Int) {
  require differ_only_in_readings(a, b)
  claim remaining_before(a, at) == remaining_before(b, at)
  claim is_too_soon(a, at) == is_too_soon(b, at)
  decreases at

  if at > 0 { readings_are_ignored(a, b, at - 1) }
  earlier = remaining_before(a, at)
  prove every opening in 0..earlier.size {
    excess(a, earlier, opening, at) == excess(b, earlier, opening, at)
  }
}
