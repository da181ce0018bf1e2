// The terms of the claims on `with_fills_joined`, and why joining rows convicts nobody. Amounts are
// in thousandths.
part of fills

// Whether these are rows of fuel at one visit, with no other fuel or usable reading between them.
spec fn follow_on(rows: [Purchase], first: Int, last: Int) -> Bool {
  0 <= first <= last < rows.size
    and rows[first].is_fuel
    and rows[last].is_fuel
    and every at in first..last + 1 {
      if rows[at].is_fuel { is_same_visit(rows[first], rows[at]) } else { rows[at].reading is none }
    }
}

spec fn fuel_between(history: History, first: Int, last: Int) -> Int {
  history.counted_before(last + 1) - history.counted_before(first)
}

spec fn fit_in_tank(history: History, first: Int, last: Int) -> Bool {
  fuel_between(history, first, last) <= history.capacity.units
    and every at, row in history.purchases {
      if first <= at <= last { row.quantity <= history.capacity }
    }
}

// Whether these are all the rows of one fill, or just one row of any kind.
spec fn is_one_entry(history: History, first: Int, last: Int) -> Bool {
  rows = history.purchases
  (0 <= first < rows.size and first == last)
    or (follow_on(rows, first, last)
      and fit_in_tank(history, first, last)
      and (every earlier in 0..first { not follow_on(rows, earlier, first) })
      and every later in last + 1..rows.size { not follow_on(rows, first, later) })
}

// Whether the fuel all went in the tank, and the only wrong readings are from `first` through
// `last`.
spec fn is_honest_except(history: History, trip: Trip, first: Int, last: Int) -> Bool {
  could_happen(history, trip) and every at in 0..history.purchases.size {
    trip.pumped[at] == history.counted(at)
      and (first <= at <= last or not has_reading(history, at) or is_true(history, trip, at))
  }
}

// Whether the purchase is one of the rows, or the total of some that follow on and fit in the tank.
spec fn is_made_of(history: History, purchase: Purchase, first: Int, last: Int) -> Bool {
  row = history.purchases.get(first) else return false
  if first == last { return purchase == row }
  follow_on(history.purchases, first, last)
    and fit_in_tank(history, first, last)
    and purchase.quantity.units == fuel_between(history, first, last)
    and purchase.is_fuel
    and purchase.line == row.line
    and is_same_visit(purchase, row)
}

// Whether the purchase at `index` is the row at `at`, or a total that includes it.
pub spec fn has_row(rows: History, joined: Shortened, index: Int, at: Int) -> Bool {
  (some(purchase), some(first)) =
    (joined.history.purchases.get(index), joined.origins.get(index)) else return false
  first <= at and any last in at..rows.purchases.size { is_made_of(rows, purchase, first, last) }
}

// Whether the purchase at `index` is the last of fuel to begin at the row `at` or before it.
pub spec fn is_last_fuel_by(history: History, origins: [Size], index: Int, at: Int) -> Bool {
  0 <= index < origins.size
    and is_fuel(history, index)
    and origins[index] <= at
    and every later in index + 1..origins.size {
      not is_fuel(history, later) or origins[later] > at
    }
}

pub spec fn can_be_found_again(rows: History, joined: Shortened) -> Bool {
  joined.origins.size == joined.history.purchases.size
    and is_rising(joined.origins)
    and every at, row in rows.purchases {
      every index in 0..joined.origins.size {
        if row.is_fuel and is_last_fuel_by(joined.history, joined.origins, index, at) {
          has_row(rows, joined, index, at)
        }
      }
    }
}

spec fn fuel_in(history: History, spans: [Span]) -> Int {
  spans.sum(span => fuel_between(history, span.first, span.last))
}

spec fn Span.is_sound(self, history: History) -> Bool {
  @last < history.purchases.size
    and (@first == @last
      or (follow_on(history.purchases, @first, @last) and fit_in_tank(history, @first, @last)))
}

// Whether the spans are in order, and only a row with no fuel or reading is inside another span.
spec fn are_in_order(history: History, spans: [Span]) -> Bool {
  every j, span in spans {
    span.is_sound(history) and every i in 0..j {
      spans[i].first < span.first
        and if is_fuel(history, span.first) or has_reading(history, span.first) {
          spans[i].last < span.first
        }
    }
  }
}

// Whether each reading has the same fuel before it as it did.
spec fn keep_totals(history: History, spans: [Span]) -> Bool {
  every i, span in spans {
    if has_reading(history, span.first) {
      fuel_in(history, spans[..i]) == history.counted_before(span.first)
    }
  }
}

spec fn cover(spans: [Span], first: Int, last: Int) -> Bool {
  any span in spans { span.first <= first and last <= span.last }
}

spec fn is_joined_by(before: History, after: History, spans: [Span]) -> Bool {
  after.vehicle == before.vehicle
    and after.capacity == before.capacity
    and after.purchases.size == spans.size
    and every i, span in spans {
      span.last < before.purchases.size
        and after.purchases[i].reading == before.purchases[span.first].reading
        and after.counted(i) == fuel_between(before, span.first, span.last)
    }
}

proof fn joined_totals_match(before: History, after: History, spans: [Span], end: Int) {
  require is_joined_by(before, after, spans), 0 <= end <= spans.size
  claim after.counted_before(end) == fuel_in(before, spans[..end])
  decreases end

  if end > 0 { joined_totals_match(before, after, spans, end - 1) }
}

proof fn totals_rise(history: History, from: Int, to: Int) {
  require 0 <= from <= to
  claim history.counted_before(from) <= history.counted_before(to)
  decreases to

  if from < to { totals_rise(history, from, to - 1) }
}

proof fn all_was_pumped(history: History, trip: Trip, first: Int, last: Int, from: Int, to: Int) {
  require is_honest_except(history, trip, first, last), 0 <= from <= to <= history.purchases.size
  claim trip.pumped[from..to].sum() == history.counted_before(to) - history.counted_before(from)

  if from < to { all_was_pumped(history, trip, first, last, from, to - 1) }
}

// The fuel from one purchase through another is that of the rows from the first's first through the
// other's last, which went in between two true readings.
proof fn run_fits(
  before: History,
  after: History,
  spans: [Span],
  trip: Trip,
  first: Int,
  last: Int,
  from: Int,
  to: Int,
) {
  require is_joined_by(before, after, spans),
    are_in_order(before, spans),
    keep_totals(before, spans)
  require is_honest_except(before, trip, first, last), 0 <= from < to < spans.size
  require is_true(before, trip, spans[from].first), is_true(before, trip, spans[to].last)
  claim reading_at(after, from) <= reading_at(after, to)
  claim has_room_for(after, fuel_between(after, from, to), from, to)

  (start, end) = (spans[from].first, spans[to].last)
  prove has_reading(before, spans[to].first) and reading_at(after, to) == reading_at(before, end)
  joined_totals_match(before, after, spans, from)
  prove fuel_between(after, from, to) == fuel_between(before, start, end)
  truth.pumped_fuel_fits(before, trip, start, end, end)
  all_was_pumped(before, trip, first, last, start, end)
}

proof fn others_agree(
  before: History,
  after: History,
  spans: [Span],
  trip: Trip,
  first: Int,
  last: Int,
  typo: Size,
) {
  require is_joined_by(before, after, spans),
    are_in_order(before, spans),
    keep_totals(before, spans)
  require is_honest_except(before, trip, first, last), typo < spans.size
  require spans[typo].first <= first, last <= spans[typo].last
  claim agree_except(after, typo, spans.size + 1)

  // No other purchase begins or ends at a wrong reading.
  prove every i, span in spans {
    if i != typo and has_reading(after, i) {
      is_true(before, trip, span.first) and is_true(before, trip, span.last)
    }
  }

  prove every from in 0..spans.size {
    every to in from + 1..spans.size {
      if from != typo and to != typo and has_reading(after, from) and has_reading(after, to) {
        reading_at(after, from) <= reading_at(after, to)
          and has_room_for(after, fuel_between(after, from, to), from, to)
      }
    }
  } by {
    run_fits(before, after, spans, trip, first, last, from, to)
  }

  prove every from in 0..spans.size {
    every to in from + 1..spans.size {
      every through in from..=to {
        if from != typo and to != typo { all_fits(after, from, through, to) }
      }
    }
  } by {
    totals_rise(after, through + 1, to + 1)
  }
}

proof fn typos_stay_single(before: History, after: History, spans: [Span]) {
  require is_joined_by(before, after, spans),
    are_in_order(before, spans),
    keep_totals(before, spans)
  claim every trip: Trip, first: Size, last: Size {
    if is_honest_except(before, trip, first, last) and cover(spans, first, last) {
      has_one_typo(after)
    }
  } by {
    typo = spans.find_where(span => span.first <= first and last <= span.last) else 0
    others_agree(before, after, spans, trip, first, last, typo)
  }
}

proof fn spans_advance(history: History, spans: [Span], from: Int, to: Int) {
  require are_in_order(history, spans), 0 <= from <= to < spans.size
  claim spans[to].first - spans[from].first >= to - from
  decreases to

  if from < to { spans_advance(history, spans, from, to - 1) }
}

// With a span for every row, nothing is joined.
proof fn rows_are_unchanged(history: History, spans: [Span]) {
  require are_in_order(history, spans), spans.size == history.purchases.size
  claim is_joined_by(history, history, spans)
  claim every i, span in spans { span.first == i and span.last == i }

  prove every i in 0..spans.size { spans[i].first == i } by { spans_advance(history, spans, 0, i) }

  prove every i in 0..spans.size { spans[i].last == i } by {
    prove spans[spans[i].last].first == spans[i].last
  }
}

// A row of fuel is inside a span of fuel, and no other such span begins between them.
proof fn fuel_is_found_again(rows: History, joined: Shortened, spans: [Span]) {
  require are_in_order(rows, spans), every at in 0..rows.purchases.size { cover(spans, at, at) }
  require joined.origins.size == spans.size, joined.history.purchases.size == spans.size
  require every i, span in spans {
    joined.origins[i] == span.first
      and is_made_of(rows, joined.history.purchases[i], span.first, span.last)
  }

  claim can_be_found_again(rows, joined)
}
