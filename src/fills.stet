// Joins the rows of a fill that was rung up in parts, as for two grades of fuel. The driver typed
// its reading once, and a typo on several rows would pass for readings that agree.
//
// This comes after the screening, which goes by rows, and after a visit's repeats are left out.
import ./fleet { Purchase }
import ./history { History }
import ./screening { Screening, TooSoon }
import ./visits { visit_of }

// The positions of the first and last rows of one purchase.
data Span { first: Size, last: Size } where first <= last

// The last of a visit's rows of fuel that follow on from the one at `first`. Any other usable
// reading parts them, even a wash's, since it may show that the vehicle was driven in between.
fn last_of_fill(rows: [Purchase], first: Size) -> Size {
  if not rows[first].is_fuel { return first }

  visit = visit_of(rows[first])
  var last = first
  for at in first + 1..rows.size {
    if rows[at].is_fuel and visit_of(rows[at]) == visit {
      last = at
    } else if rows[at].is_fuel or rows[at].reading is not none {
      break
    }
  }

  last
}

// A row that's bigger than the tank isn't in the running totals, so it's looked for by itself.
fn is_within_tank(history: History, first: Size, last: Size) -> Bool {
  history.fuel_through(first, last) <= history.capacity
    and history.purchases[first..=last].all(row => row.quantity <= history.capacity)
}

// One span for each purchase, in order of their first rows.
fn spans_of(history: History) -> List<Span> {
  rows = history.purchases
  var spans = List<Span>(), first: Size = 0
  while first < rows.size {
    last = last_of_fill(rows, first)
    is_one_purchase = is_within_tank(history, first, last)
    spans.push(Span { first, last: if is_one_purchase { last } else { first } })
    for at in first + 1..last + 1 {
      if not (is_one_purchase and rows[at].is_fuel) { spans.push(Span { first: at, last: at }) }
    }

    first = last + 1
  }

  spans
}

fn Span.purchase(self, history: History) -> Purchase {
  if @first == @last { return history.purchases[@first] }

  later_rows = history.purchases[@first + 1..=@last]
  Purchase {
    ..history.purchases[@first],
    quantity: history.fuel_through(@first, @last),
    later_lines: later_rows.filter(row => row.is_fuel).map(row => row.line),
  }
}

// A run begins at fuel, and `fuel_at` has the positions of the spans that are. It can begin partway
// through one, after rows of 0 gal.
fn renumbered(found: TooSoon, spans: [Span], fuel_at: [Size]) -> TooSoon {
  TooSoon {
    purchase: found.purchase,
    opening: fuel_at[fuel_at.partition_point(at => spans[at].last < found.opening)],
    place: spans.partition_point(span => span.first < found.place),
  }
}

pub fn with_fills_joined(take screening: Screening) -> Screening {
  spans = spans_of(screening.remaining)
  if spans.size == screening.remaining.purchases.size { return screening }

  purchases = spans.map(span => span.purchase(screening.remaining))
  var fuel_at = List<Size>()
  for at, purchase in purchases {
    if purchase.is_fuel { fuel_at.push(at) }
  }

  Screening {
    remaining: screening.remaining.with_purchases(purchases),
    too_soon: screening.too_soon.map(found => renumbered(found, spans, fuel_at)),
  }
}
