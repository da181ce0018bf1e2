// Joins the rows of a fill that was rung up in parts, as for two grades of fuel. The driver typed
// its reading once, and a typo on several rows would pass for readings that agree.
part proofs/fills

import ./fleet { Purchase }
import ./history { History, Shortened, is_rising }
import ./truth { Trip, agree_except, all_fits, could_happen, has_reading, has_room_for, is_fuel }
import ./truth { has_one_typo, is_true, reading_at }
import ./visits { is_same_visit, visit_of }

// The positions of the first and last rows of one purchase.
data Span { first: Size, last: Size } where first <= last

// The last of a visit's rows of fuel that follow on from the one at `first`. Any other usable
// reading parts them, even a wash's, since it may show that the vehicle was driven in between.
fn last_of_fill(rows: [Purchase], first: Size) -> Size {
  claim if rows[first].is_fuel { follow_on(rows, first, result) } else { result == first }
  claim every later in result + 1..rows.size { not follow_on(rows, first, later) }

  if not rows[first].is_fuel { return first }

  visit = visit_of(rows[first])
  var last = first
  for at in first + 1..rows.size {
    if rows[at].is_fuel and visit_of(rows[at]) == visit {
      last = at
    } else if rows[at].is_fuel or rows[at].reading is not none {
      break
    }
  }

  last
}

// A row that's bigger than the tank isn't in the running totals, so it's looked for by itself.
fn is_within_tank(history: History, first: Size, last: Size) -> Bool {
  claim result == fit_in_tank(history, first, last)

  history.fuel_through(first, last) <= history.capacity
    and history.purchases[first..=last].all(row => row.quantity <= history.capacity)
}

// One span for each purchase, in order of their first rows.
fn spans_of(history: History) -> List<Span> {
  claim are_in_order(history, result) and keep_totals(history, result)
  claim fuel_in(history, result) == history.counted_before(history.purchases.size)
  claim every from: Size, to: Size {
    if is_one_entry(history, from, to) { cover(result, from, to) }
  }

  rows = history.purchases
  var spans = List<Span>(), first: Size = 0
  while first < rows.size {
    invariant first <= rows.size and every span in spans { span.last < first }
    invariant are_in_order(history, spans) and keep_totals(history, spans)
    invariant fuel_in(history, spans) == history.counted_before(first)

    // No fill so far has been cut in two.
    invariant every from: Size, to: Size {
      if from < first and is_one_entry(history, from, to) { cover(spans, from, to) }
    }

    last = last_of_fill(rows, first)
    is_one_purchase = first == last or is_within_tank(history, first, last)
    spans.push(Span { first, last: if is_one_purchase { last } else { first } })
    for at in first + 1..last + 1 {
      invariant every span in spans {
        span.first < at and span.last < if is_one_purchase { last + 1 } else { at }
      }

      invariant fuel_in(history, spans)
        == history.counted_before(if is_one_purchase { last + 1 } else { at })
      invariant every from: Size, to: Size {
        if from < at and is_one_entry(history, from, to) { cover(spans, from, to) }
      }

      if not (is_one_purchase and rows[at].is_fuel) { spans.push(Span { first: at, last: at }) }
    }

    first = last + 1
  }

  spans
}

fn Span.purchase(self, history: History) -> Purchase {
  proved require @is_sound(history)
  claim is_made_of(history, result, @first, @last)

  if @first == @last { return history.purchases[@first] }

  later_rows = history.purchases[@first + 1..=@last]
  Purchase {
    ..history.purchases[@first],
    quantity: history.fuel_through(@first, @last),
    later_lines: later_rows.filter(row => row.is_fuel).map(row => row.line),
  }
}

pub fn with_fills_joined(take history: History) -> Shortened {
  // If the purchases are good, and the one wrong reading is on one row or on the rows of one fill,
  // then it's on just one purchase.
  claim every trip: Trip, first: Size, last: Size {
    rows = old history
    if is_honest_except(rows, trip, first, last) and is_one_entry(rows, first, last) {
      has_one_typo(result.history)
    }
  }

  // Only rows of one visit are joined, and never into more than a tankful.
  claim every purchase in result.history.purchases {
    rows = old history
    any first in 0..rows.purchases.size {
      any last in first..rows.purchases.size { is_made_of(rows, purchase, first, last) }
    }
  }

  // No fuel is lost, and nor is a row that's bigger than the tank.
  claim {
    (before, after) = (old history, result.history)
    after.vehicle == before.vehicle
      and after.capacity == before.capacity
      and after.pace == before.pace
      and after.counted_before(after.purchases.size) == before.counted_before(before.purchases.size)
      and every row in before.purchases {
        row.quantity <= before.capacity or after.purchases.has(row)
      }
  }

  // Each row of fuel can be found again, in the last purchase of fuel that begins by then.
  claim can_be_found_again(old history, result)

  spans = spans_of(history)
  origins = spans.map(span => span.first)
  if spans.size == history.purchases.size {
    proof rows_are_unchanged(history, spans)
    proof typos_stay_single(history, history, spans)
    return Shortened { history, origins }
  }

  joined = history.with_purchases(spans.map(span => span.purchase(history)))
  prove every i, span in spans {
    is_made_of(history, joined.purchases[i], span.first, span.last)
  }

  proof joined_totals_match(history, joined, spans, spans.size)
  proof typos_stay_single(history, joined, spans)
  proof fuel_is_found_again(history, Shortened { history: joined, origins }, spans)

  Shortened { history: joined, origins }
}
