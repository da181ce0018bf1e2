// What it means for a history to be innocent, in terms of a real tank and a real road. Only claims
// use this. Amounts are in thousandths.
import ./history { History }
import ./pace { Pace }

// What really happened at each purchase.
pub spec data Trip {
  odometer: [Int],
  level: [Int],   // just before the purchase, so the first is the starting level
  pumped: [Int],  // what went in the tank, whatever was paid for
}

// The tank never ran over, and between purchases the vehicle did no worse than its worst economy.
// It may have had other fuel too, and so have gone any distance.
pub spec fn could_happen(history: History, trip: Trip) -> Bool {
  size = history.purchases.size
  trip.odometer.size == size
    and trip.level.size == size
    and trip.pumped.size == size
    and (every at in 0..size {
      0 <= trip.level[at]
        and 0 <= trip.pumped[at]
        and trip.level[at] + trip.pumped[at] <= history.capacity.units
    })
    and (every at in 0..size - 1 { leg_could_happen(history, trip, at) })
}

spec fn leg_could_happen(history: History, trip: Trip, at: Int) -> Bool {
  if not (0 <= at and at + 1 < min(trip.odometer.size, min(trip.level.size, trip.pumped.size))) {
    return false
  }

  driven = trip.odometer[at + 1] - trip.odometer[at]
  burned = trip.level[at] + trip.pumped[at] - trip.level[at + 1]
  0 <= driven and burned * history.vehicle.worst_economy.units <= driven * 1000
}

// Whether all of the purchase's fuel that counts went in the tank.
pub spec fn went_in(history: History, trip: Trip, at: Int) -> Bool {
  0 <= at < trip.pumped.size and trip.pumped[at] >= history.counted(at)
}

// Whether what was typed at this purchase is what the odometer showed.
pub spec fn is_true(history: History, trip: Trip, at: Int) -> Bool {
  has_reading(history, at)
    and at < trip.odometer.size
    and reading_at(history, at) == trip.odometer[at]
}

// The trip could happen, every usable reading is true except perhaps the one at `typo`, and all the
// fuel that counts went in the tank until `first_bad`. Either position may be past the end.
pub spec fn explains(history: History, trip: Trip, typo: Int, first_bad: Int) -> Bool {
  could_happen(history, trip) and every at in 0..history.purchases.size {
    (at >= first_bad or trip.pumped[at] == history.counted(at))
      and (at == typo or not has_reading(history, at) or is_true(history, trip, at))
  }
}

// Every purchase went in the tank, every reading is true, and the vehicle never went farther
// between two of them than a full tank, or its top speed, could take it.
pub spec fn is_blameless(history: History, trip: Trip) -> Bool {
  could_happen(history, trip) and every at, purchase in history.purchases {
    trip.pumped[at] == purchase.quantity.units
      and is_true(history, trip, at)
      and not readings_disagree(history, at - 1, at)
  }
}

pub spec fn has_reading(history: History, at: Int) -> Bool {
  0 <= at < history.purchases.size and history.purchases[at].reading is not none
}

pub spec fn reading_at(history: History, at: Int) -> Int {
  if 0 <= at < history.purchases.size and history.purchases[at].reading is some(reading) {
    reading.units
  } else {
    0
  }
}

spec fn tank_range(history: History) -> Int {
  (history.capacity.units * history.vehicle.best_economy.units).ceil_div(1000)
}

// Whether the odometer goes back, or on by more than a full tank's range for each stop.
pub spec fn is_out_of_range(history: History, from: Int, to: Int) -> Bool {
  driven = reading_at(history, to) - reading_at(history, from)
  has_reading(history, from)
    and has_reading(history, to)
    and not (0 <= driven <= tank_range(history) * (to - from))
}

// In microseconds.
pub spec fn time_at(history: History, at: Int) -> Int {
  if 0 <= at < history.purchases.size { history.purchases[at].time.micros() } else { 0 }
}

const micros_per_minute = 60_000_000
pub const micros_per_hour = 60 * micros_per_minute

// The reach between two purchases, times the microseconds in an hour, so that nothing is rounded.
pub spec fn scaled_reach(history: History, pace: Pace, from: Int, to: Int) -> Int {
  micros = time_at(history, to) - time_at(history, from) + pace.slack * micros_per_minute
  micros * pace.top_speed * 1000
}

// The vehicle never went beyond its reach, from any purchase to any later one.
pub spec fn stays_within_reach(history: History, trip: Trip) -> Bool {
  pace = history.pace else return true
  every from in 0..trip.odometer.size {
    every to in from + 1..trip.odometer.size {
      (trip.odometer[to] - trip.odometer[from]) * micros_per_hour
        <= scaled_reach(history, pace, from, to)
    }
  }
}

// Whether the later reading is more than the reach on, once that's rounded up.
spec fn is_out_of_reach(history: History, from: Int, to: Int) -> Bool {
  driven = reading_at(history, to) - reading_at(history, from)
  has_reading(history, from)
    and has_reading(history, to)
    and history.pace is some(pace)
    and (driven - 1) * micros_per_hour >= scaled_reach(history, pace, from, to)
}

pub spec fn readings_disagree(history: History, from: Int, to: Int) -> Bool {
  is_out_of_range(history, from, to) or is_out_of_reach(history, from, to)
}

// The positions of the readings that are numbers. A reading's neighbors are the ones beside it
// here, and the next three functions take an index into this list.
pub spec fn usable(history: History) -> [Int] {
  claim every at in result { has_reading(history, at) }
  claim every at in 0..history.purchases.size {
    if has_reading(history, at) { result.has(at) }
  }

  claim every i in 0..result.size {
    every j in i + 1..result.size { result[i] < result[j] }
  }

  range_list(0, history.purchases.size).filter(at => has_reading(history, at))
}

pub spec fn are_apart(history: History, i: Int, j: Int) -> Bool {
  0 <= i < j < usable(history).size
    and readings_disagree(history, usable(history)[i], usable(history)[j])
}

// Whether each reading from two before this one to two after it follows on from the last.
pub spec fn is_in_line(history: History, index: Int) -> Bool {
  every i in index - 2..index + 2 { not are_apart(history, i, i + 1) }
}

// Whether the reading disagrees with both its neighbors, or with the nearest two on one side, while
// up to three on each side agree among themselves.
pub spec fn stands_out(history: History, index: Int) -> Bool {
  (before, after) = (are_apart(history, index - 1, index), are_apart(history, index, index + 1))
  is_outvoted = (before and after)
    or (before and are_apart(history, index - 2, index))
    or (after and are_apart(history, index, index + 2))
  is_outvoted
    and not are_apart(history, index - 1, index + 1)
    and (every i in index - 3..index - 1 { not are_apart(history, i, i + 1) })
    and every i in index + 1..index + 3 { not are_apart(history, i, i + 1) }
}

// Whether this much fuel fits in a tank that began empty, if the distance between two readings was
// driven at the worst economy. The driver is allowed anything less than a thousandth more.
pub spec fn has_room_for(history: History, fuel: Int, from: Int, to: Int) -> Bool {
  (fuel - history.capacity.units - 1) * history.vehicle.worst_economy.units
    < (reading_at(history, to) - reading_at(history, from)) * 1000
}

pub spec fn is_fuel(history: History, at: Int) -> Bool {
  0 <= at < history.purchases.size and history.purchases[at].is_fuel
}

// The position of the latest fuel purchase before `end`, or -1.
pub spec fn previous_fuel(history: History, end: Int) -> Int {
  claim -1 <= result < max(end, 0)
  claim result < 0 or is_fuel(history, result)
  claim every at in result + 1..end { not is_fuel(history, at) }

  if end <= 0 { return -1 }
  if is_fuel(history, end - 1) { end - 1 } else { previous_fuel(history, end - 1) }
}

// Whether the purchase is fuel, and came less than an hour after the previous one that was.
pub spec fn is_quick_refill(history: History, at: Int) -> Bool {
  from = previous_fuel(history, at)
  is_fuel(history, at)
    and from >= 0
    and time_at(history, at) - time_at(history, from) < micros_per_hour
}

// Whether the purchase came less than an hour after the previous one of fuel, and so after any row
// between them, and the two don't fit between the readings that were typed with them, which are in
// order and in range. They may be out of reach.
pub spec fn is_second_swipe(history: History, at: Int) -> Bool {
  from = previous_fuel(history, at)
  is_quick_refill(history, at)
    and not history.is_hour_after_previous(at)
    and has_reading(history, from)
    and has_reading(history, at)
    and not is_out_of_range(history, from, at)
    and not has_room_for(history, history.counted(from) + history.counted(at), from, at)
}

// Whether two readings, with no fuel between them, leave the distance unknown.
spec fn gives_no_distance(history: History, from: Int, to: Int) -> Bool {
  not has_reading(history, from)
    or not has_reading(history, to)
    or readings_disagree(history, from, to)
    or reading_at(history, to) - reading_at(history, from) > tank_range(history)
}

// Whether the readings between them don't bridge the two either.
pub spec fn is_unmeasured(history: History, from: Int, to: Int) -> Bool {
  gives_no_distance(history, from, to)
    and any step in from..to { gives_no_distance(history, step, step + 1) }
}

// Whether the purchase and the previous one of fuel come to more than a tankful, less than an hour
// apart, and what was typed with them, and between them, leaves the distance unknown.
pub spec fn is_unmeasured_swipe(history: History, at: Int) -> Bool {
  from = previous_fuel(history, at)
  is_quick_refill(history, at)
    and history.purchases[from].quantity.units + history.purchases[at].quantity.units
      > history.capacity.units
    and is_unmeasured(history, from, at)
}

// How far over the run from `earlier[opening]` through the purchase at `at` is, before rounding. It
// has just the purchases in `earlier`. The scale is the worst economy times an hour's microseconds.
pub spec fn excess(history: History, earlier: [Int], opening: Int, at: Int) -> Int {
  (some(pace), some(first)) = (history.pace, earlier.get(opening)) else return 0
  fuel = earlier[opening..].sum(other => history.counted(other)) + history.counted(at)
  (fuel - history.capacity.units) * history.vehicle.worst_economy.units * micros_per_hour
    - scaled_reach(history, pace, first, at) * 1000
}

// The fuel burned is rounded up, so a run has to be over by a whole thousandth.
pub spec fn is_over(history: History, earlier: [Int], opening: Int, at: Int) -> Bool {
  excess(history, earlier, opening, at) >= history.vehicle.worst_economy.units * micros_per_hour
}

spec fn is_too_soon_after(history: History, earlier: [Int], at: Int) -> Bool {
  0 <= at < history.purchases.size
    and history.purchases[at].quantity <= history.capacity
    and any opening in 0..earlier.size { is_over(history, earlier, opening, at) }
}

// The positions before `end` of the purchases that aren't too soon.
pub spec fn remaining_before(history: History, end: Int) -> [Int] {
  claim every at in result { 0 <= at < end }
  claim if history.pace is none and end >= 0 { result == range_list(0, end) }

  if end <= 0 { return [] }
  earlier = remaining_before(history, end - 1)
  if is_too_soon_after(history, earlier, end - 1) { earlier } else { earlier + [end - 1] }
}

pub spec fn is_too_soon(history: History, at: Int) -> Bool {
  is_too_soon_after(history, remaining_before(history, at), at)
}

// Whether the usable readings never go back, apart from the one at `typo`.
pub spec fn rise_except(history: History, typo: Int) -> Bool {
  every from in 0..history.purchases.size {
    every to in from + 1..history.purchases.size {
      if from != typo and to != typo and has_reading(history, from) and has_reading(history, to) {
        reading_at(history, from) <= reading_at(history, to)
      }
    }
  }
}

// What the code relies on: apart from the one at `typo`, the readings are in order, and leave room
// for the fuel before `first_bad`.
pub spec fn agree_except(history: History, typo: Int, first_bad: Int) -> Bool {
  rise_except(history, typo) and every from in 0..history.purchases.size {
    every to in from + 1..history.purchases.size {
      every last in from..=to {
        if from != typo and to != typo and last < first_bad { all_fits(history, from, last, to) }
      }
    }
  }
}

// Whether all the purchases agree in that way, apart from one reading.
pub spec fn has_one_typo(history: History) -> Bool {
  any typo in 0..history.purchases.size { agree_except(history, typo, history.purchases.size + 1) }
}

// Whether all the fuel from `from` through `last` fits by the reading at `to`, if both are usable.
pub spec fn all_fits(history: History, from: Int, last: Int, to: Int) -> Bool {
  fuel = history.counted_before(last + 1) - history.counted_before(from)
  not (has_reading(history, from) and has_reading(history, to))
    or has_room_for(history, fuel, from, to)
}

// No fuel is bought between the previous fuel purchase and `end`.
pub proof fn only_fuel_counts(history: History, end: Int) {
  require 0 <= end <= history.purchases.size
  claim history.counted_before(end) == history.counted_before(previous_fuel(history, end) + 1)
  decreases end

  if end > 0 { only_fuel_counts(history, end - 1) }
}

proof fn legs_add_up(history: History, trip: Trip, from: Int, to: Int) {
  require could_happen(history, trip), 0 <= from <= to < history.purchases.size
  claim trip.odometer[from] <= trip.odometer[to]
  claim (trip.level[from] + trip.pumped[from..to].sum() - trip.level[to])
      * history.vehicle.worst_economy.units
    <= (trip.odometer[to] - trip.odometer[from]) * 1000

  if from < to { legs_add_up(history, trip, from, to - 1) }
}

// What went in from `from` through `last` is at most a tank, plus what was burned by `to`.
pub proof fn pumped_fuel_fits(history: History, trip: Trip, from: Int, last: Int, to: Int) {
  require could_happen(history, trip), 0 <= from <= last <= to < history.purchases.size
  claim trip.odometer[from] <= trip.odometer[to]
  claim (trip.pumped[from..last].sum() + trip.pumped[last] - history.capacity.units)
      * history.vehicle.worst_economy.units
    <= (trip.odometer[to] - trip.odometer[from]) * 1000

  legs_add_up(history, trip, from, last)
  legs_add_up(history, trip, last, to)
}

proof fn counted_was_pumped(
  history: History,
  trip: Trip,
  typo: Int,
  first_bad: Int,
  from: Int,
  to: Int,
) {
  require explains(history, trip, typo, first_bad),
    0 <= from <= to <= min(history.purchases.size, first_bad)
  claim trip.pumped[from..to].sum() == history.counted_before(to) - history.counted_before(from)

  if from < to {
    counted_was_pumped(history, trip, typo, first_bad, from, to - 1)
  }
}

pub proof fn explained_readings_agree(history: History, trip: Trip, typo: Int, first_bad: Int) {
  require explains(history, trip, typo, first_bad)
  claim agree_except(history, typo, first_bad)

  prove every from in 0..history.purchases.size {
    every to in from + 1..history.purchases.size {
      every last in from..=to {
        if from != typo and to != typo and last < first_bad { all_fits(history, from, last, to) }
      }
    }
  } by {
    pumped_fuel_fits(history, trip, from, last, to)
    counted_was_pumped(history, trip, typo, first_bad, from, last)
  }
}

// The definitions above aren't empty: a van that fills up, burns it all and fills up again is
// innocent, whatever is typed the second time.
pub proof fn two_full_tanks_are_explained(history: History) {
  require history.purchases.size == 2, history.purchases[0].reading == 1
  require history.capacity == 25, history.purchases.all(purchase => purchase.quantity == 25)
  require history.vehicle.worst_economy == 10, history.vehicle.best_economy == 20
  claim explains(
    history,
    Trip { odometer: [1000, 251_000], level: [0, 0], pumped: [25_000, 25_000] },
    typo: 1,
    first_bad: 2,
  )
}
