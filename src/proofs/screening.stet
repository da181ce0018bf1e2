// The terms of the claims on `screen`, and what follows from the rule on being too soon. Amounts
// are in thousandths.
part of screening

// Whether no run that ends at `at` is more over than this one, and no shorter one is as much.
spec fn is_most_over(history: History, earlier: [Int], opening: Int, at: Int) -> Bool {
  0 <= opening < earlier.size and every other in 0..earlier.size {
    lead = excess(history, earlier, opening, at) - excess(history, earlier, other, at)
    lead > 0 or (lead == 0 and other <= opening)
  }
}

spec fn TooSoon.is_about(self, history: History, at: Int) -> Bool {
  earlier = remaining_before(history, at)
  history.purchases.get(at) == @purchase
    and @place == earlier.size
    and is_most_over(history, earlier, @opening, at)
}

spec fn lists_too_soon(history: History, listed: [TooSoon], end: Int) -> Bool {
  positions = range_list(0, end).filter(at => is_too_soon(history, at))
  listed.size == positions.size
    and every i, found in listed { found.is_about(history, positions[i]) }
}

spec fn is_without_too_soon(history: History, remaining: History) -> Bool {
  positions = remaining_before(history, history.purchases.size)
  remaining.vehicle == history.vehicle
    and remaining.capacity == history.capacity
    and remaining.pace == history.pace
    and remaining.purchases.size == positions.size
    and every i, at in positions { history.purchases.get(at) == remaining.purchases[i] }
}

proof fn one_run_decides(history: History, opening: Int, at: Int) {
  require 0 <= at < history.purchases.size
  require is_most_over(history, remaining_before(history, at), opening, at)
  claim is_too_soon(history, at)
    == (history.purchases[at].quantity <= history.capacity
      and is_over(history, remaining_before(history, at), opening, at))
}

// The run that's most over is still so at the next purchase, unless this one remains and the tank
// could have been empty for it.
proof fn most_over_moves_on(history: History, pace: Pace, earlier: [Int], opening: Int, at: Int) {
  require history.pace == pace, is_most_over(history, earlier, opening, at)
  claim is_most_over(history, earlier, opening, at + 1)
  claim {
    fuel = earlier[opening..].sum(other => history.counted(other))
    elapsed = time_at(history, at) - time_at(history, earlier[opening])
    could_be_empty = fuel * history.vehicle.worst_economy.units * 3600 <= elapsed * pace.top_speed
    is_most_over(
      history,
      earlier + [at],
      if could_be_empty { earlier.size } else { opening },
      at + 1,
    )
  }

  longer = earlier + [at]
  prove every other in 0..earlier.size {
    lead = excess(history, earlier, opening, at) - excess(history, earlier, other, at)
    lead == excess(history, earlier, opening, at + 1) - excess(history, earlier, other, at + 1)
      and lead == excess(history, longer, opening, at + 1) - excess(history, longer, other, at + 1)
  }
}
