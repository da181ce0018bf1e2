// Finds the second swipes that room.stet can't see, because it goes by trusted readings only.
//
// A true reading can be set aside, as when a long drive on other fuel comes next to it. So
// purchases made soon after the previous one are checked again, by the readings as they were typed.
// Where those give no distance, all that's left to go by is the clock and the size of the tank.
import ./history { History }
import ./runs { Run }
import ./truth { has_reading, has_room_for, is_second_swipe, is_unmeasured_swipe, previous_fuel }
import ./truth { is_fuel, is_unmeasured, reading_at }
import ./verdicts { Overflow, is_refused_by }

pub spec fn refuses_no_fuel(history: History, overflows: [Overflow], from: Int, end: Int) -> Bool {
  every at in from..end { not (is_fuel(history, at) and is_refused_by(overflows, at)) }
}

// Whether the run ends soon after the previous purchase, has no refused fuel, and doesn't fit.
pub spec fn is_swipe(history: History, overflows: [Overflow], run: Run) -> Bool {
  not history.is_hour_after_previous(run.last)
    and has_reading(history, run.opening)
    and has_reading(history, run.closing)
    and run.refused == 0
    and refuses_no_fuel(history, overflows, run.opening, run.last)
    and not has_room_for(history, run.amount(history), run.opening, run.closing)
}

// Whether each second swipe before `end` is found, unless the fuel before it was refused.
pub spec fn misses_no_swipe(
  history: History,
  overflows: [Overflow],
  runs: [Run],
  end: Int,
) -> Bool {
  every at in 1..end {
    if is_second_swipe(history, at) and not is_refused_by(overflows, previous_fuel(history, at)) {
      (any overflow in overflows { overflow.run.last == at }) or any run in runs { run.last == at }
    }
  }
}

spec fn any_calls_out(overflows: [Overflow], hidden: [Run], at: Int) -> Bool {
  (any overflow in overflows { overflow.calls_out(at) }) or any run in hidden { run.last == at }
}

pub spec fn is_quick_pair(history: History, overflows: [Overflow], hidden: [Run], at: Int) -> Bool {
  from = previous_fuel(history, at)
  is_unmeasured_swipe(history, at)
    and history.purchases[from].quantity <= history.capacity
    and history.purchases[at].quantity <= history.capacity
    and not any_calls_out(overflows, hidden, at)
    and not is_refused_by(overflows, from)
}

// What the search by trusted readings made of a purchase.
type Outcome = unflagged | excused | refused

spec fn are_outcomes(history: History, overflows: [Overflow], outcomes: [Outcome]) -> Bool {
  outcomes.size == history.purchases.size and every at, outcome in outcomes {
    (outcome == :refused) == is_refused_by(overflows, at)
      and (outcome != :unflagged) == any overflow in overflows { overflow.run.last == at }
  }
}

fn outcomes_of(history: History, overflows: [Overflow]) -> List<Outcome> {
  proved require verdicts.are_real(history, overflows, history.purchases.size)
  claim are_outcomes(history, overflows, result)

  var outcomes = List.filled(history.purchases.size, Outcome.unflagged)
  for overflow in overflows {
    outcomes[overflow.run.last] = if overflow.verdict.is_refusal() { :refused } else { :excused }
  }

  outcomes
}

// Whether all the fuel bought from `from` on could be gone before the purchase at `to`.
fn could_be_empty(history: History, from: Size, to: Size) -> Bool {
  fuel = history.fuel_through(from, to) - history.fuel_through(to, to)
  i128(fuel.units) * history.vehicle.worst_economy.units <= history.distance(from, to).units * 1000
}

// Whether a run can carry on from one reading to the next. It stops at an overflow, and at readings
// that are out of order or range. It goes past those that only came too fast, or typing extra miles
// would hide a swipe.
fn carries_on(history: History, outcomes: [Outcome], from: Size, to: Size) -> Bool {
  outcomes[from + 1..=to].all(outcome => outcome == :unflagged)
    and history.disagreement(from, to) is not some(:backward | :too_far)
}

// The fuel purchase that this one follows within an hour, if their own readings leave it no room
// and no overflow accounts for that. Nothing that's typed for a car wash between them matters.
fn first_swipe(history: History, outcomes: [Outcome], at: Size) -> Size? {
  claim if is_second_swipe(history, at)
      and outcomes[at] == :unflagged
      and outcomes[previous_fuel(history, at)] != :refused {
    result is not none
  }

  claim if result is some(from) {
    from == previous_fuel(history, at) and has_reading(history, from) and outcomes[from] != :refused
  }

  from = try history.follows(at)
  if not history.is_within_an_hour(from, at) or history.purchases[from].reading is none {
    return none
  }

  if outcomes[at] != :unflagged or outcomes[from] == :refused { return none }

  fuel = history.fuel_through(from, at)
  prove fuel.units == history.counted(from) + history.counted(at)
  fits = history.has_room(fuel, from, at)
  prove fits == has_room_for(history, fuel.units, from, at)
  if history.distance(from, at) >= 0 and not fits { from } else { none }
}

// The tightest run that ends at the latest reading, for the next purchase to carry on.
data Trail { opening: Size, latest: Size }

// The run has no refused fuel, and the one from the previous fuel purchase is no tighter.
spec fn Trail.is_sound(self, history: History, overflows: [Overflow], end: Int) -> Bool {
  previous = previous_fuel(history, end)
  @opening <= @latest < end
    and has_reading(history, @opening)
    and refuses_no_fuel(history, overflows, @opening, @latest + 1)
    and if @opening <= previous
        and has_reading(history, previous)
        and not is_refused_by(overflows, previous) {
          (history.counted_before(previous) - history.counted_before(@opening))
              * history.vehicle.worst_economy.units
            >= (reading_at(history, previous) - reading_at(history, @opening)) * 1000
        }
}

// Where the run that ends at `at` begins. It goes back along the trail, or to a first swipe if
// that's farther. With neither, it's just the one purchase.
fn opening_for(history: History, outcomes: [Outcome], trail: Trail?, at: Size) -> Size {
  along_trail = if trail is some(run) and carries_on(history, outcomes, run.latest, at) {
    run.opening
  } else {
    at
  }

  min(along_trail, first_swipe(history, outcomes, at) else at)
}

// The runs that end at a second swipe which isn't already one of the overflows.
fn find_hidden(history: History, overflows: [Overflow], outcomes: [Outcome]) -> List<Run> {
  proved require are_outcomes(history, overflows, outcomes)
  claim every run in result { is_swipe(history, overflows, run) }
  claim misses_no_swipe(history, overflows, result, history.purchases.size)

  var runs = List<Run>(), trail: Trail? = none
  for at, purchase in history.purchases {
    // Each swipe is found when the loop reaches it.
    invariant misses_no_swipe(history, overflows, runs, at)
    invariant if trail is some(run) { run.is_sound(history, overflows, at) }

    if purchase.reading is none or outcomes[at] == :refused { continue }

    from = opening_for(history, outcomes, trail, at)
    fits = history.has_room(history.fuel_through(from, at), from, at)
    proof truth.only_fuel_counts(history, at)
    prove if is_second_swipe(history, at)
        and outcomes[at] == :unflagged
        and not is_refused_by(overflows, previous_fuel(history, at)) {
      not fits
    }

    if not fits and history.is_soon_after_previous(at) {
      runs.push(Run { opening: from, last: at, closing: at, refused: 0 })
    }

    starts_afresh = not fits or could_be_empty(history, from, at)
    trail = Trail { opening: if starts_afresh { at } else { from }, latest: at }
  }

  runs
}

// For each purchase, whether an IMPOSSIBLE or UNCLEAR flag for lack of room names it.
fn called_out(history: History, overflows: [Overflow], hidden: [Run]) -> List<Bool> {
  claim result.size == history.purchases.size
  claim every at, is_called_out in result { is_called_out == any_calls_out(overflows, hidden, at) }

  var is_called_out = List.filled(history.purchases.size, false)
  for overflow in overflows {
    if overflow.verdict is not :odd_reading(_, _, _) { is_called_out[overflow.run.last] = true }
    if overflow.verdict is :this_or_earlier(at) { is_called_out[at] = true }
  }

  for run in hidden { is_called_out[run.last] = true }
  is_called_out
}

// Whether two fuel purchases in a row are a known distance apart, by their own readings or by way
// of those between them.
fn is_measured(history: History, from: Size, to: Size) -> Bool {
  claim result == not is_unmeasured(history, from, to)

  if history.shows_distance(from, to) { return true }
  for at in from..to {
    if not history.shows_distance(at, at + 1) { return false }
  }

  true
}

// Finds two fuel purchases in a row that come to more than a tankful within an hour, an unknown
// distance apart, where no other flag does the job. It returns the later of each pair.
fn find_quick_pairs(
  history: History,
  overflows: [Overflow],
  outcomes: [Outcome],
  hidden: [Run],
) -> List<Size> {
  proved require are_outcomes(history, overflows, outcomes)
  claim every at: Size {
    result.has(at) == is_quick_pair(history, overflows, hidden, at)
  }

  is_called_out = called_out(history, overflows, hidden)
  var pairs = List<Size>()
  for at in 1..history.purchases.size {
    invariant every other: Size {
      pairs.has(other) == (other < at and is_quick_pair(history, overflows, hidden, other))
    }

    from = history.follows(at) else continue
    proof truth.only_fuel_counts(history, at)

    // The fuel of a purchase that's bigger than the tank doesn't count, so it's never in a pair.
    if history.fuel_through(from, at) > history.capacity
        and history.is_within_an_hour(from, at)
        and not is_measured(history, from, at)
        and not is_called_out[at]
        and outcomes[from] != :refused {
      pairs.push(at)
    }
  }

  pairs
}

pub data Swipes { hidden: List<Run>, pairs: List<Size> }

pub fn find_swipes(history: History, overflows: [Overflow]) -> Swipes {
  proved require verdicts.are_real(history, overflows, history.purchases.size)
  claim every run in result.hidden { is_swipe(history, overflows, run) }
  claim misses_no_swipe(history, overflows, result.hidden, history.purchases.size)
  claim every at: Size {
    result.pairs.has(at) == is_quick_pair(history, overflows, result.hidden, at)
  }

  outcomes = outcomes_of(history, overflows)
  hidden = find_hidden(history, overflows, outcomes)
  pairs = find_quick_pairs(history, overflows, outcomes, hidden)
  Swipes { hidden, pairs }
}
