// Leaves out the rows that aren't fuel and only repeat their visit's reading. The driver typed it
// once, and if its copies counted, a typo could outvote the good readings around it.
import ./fleet { Purchase, Reading }
import ./history { History, Shortened, is_rising }

pub spec fn is_same_visit(a: Purchase, b: Purchase) -> Bool {
  a.time == b.time
    and a.reading == b.reading
    and (a.reading is not none or a.reading_as_typed == b.reading_as_typed)
}

// Whether the row isn't fuel, and its visit has fuel or an earlier row.
spec fn is_repeat(purchases: [Purchase], at: Int) -> Bool {
  0 <= at < purchases.size and not purchases[at].is_fuel and any other, purchase in purchases {
    (purchase.is_fuel or other < at) and is_same_visit(purchase, purchases[at])
  }
}

// Whether some row that isn't a repeat gives this one's reading.
spec fn is_given(purchases: [Purchase], at: Int) -> Bool {
  0 <= at < purchases.size and any other, purchase in purchases {
    not is_repeat(purchases, other) and is_same_visit(purchase, purchases[at])
  }
}

// The positions before `end` of the rows that aren't repeats.
spec fn unrepeated_before(purchases: [Purchase], end: Int) -> [Int] {
  range_list(0, end).filter(at => not is_repeat(purchases, at))
}

pub data Visit { time: Moment, reading: Reading?, unusable: Text }

pub fn visit_of(purchase: Purchase) -> Visit {
  unusable = if purchase.reading is none { purchase.reading_as_typed[..] } else { "" }
  Visit { time: purchase.time, reading: purchase.reading, unusable }
}

// The positions of all the fuel, and of the first row of each visit that has none.
fn positions_to_keep(purchases: [Purchase]) -> List<Size> {
  claim result == unrepeated_before(purchases, purchases.size)
  claim every at in 0..purchases.size { is_repeat(purchases, at) or result.has(at) }
  claim every at in 0..purchases.size { is_given(purchases, at) }

  var seen = Set<Visit>(), kept = List<Size>()
  for at, purchase in purchases {
    invariant every visit: Visit {
      seen.has(visit) == any other in 0..at {
        purchases[other].is_fuel and visit_of(purchases[other]) == visit
      }
    }

    if purchase.is_fuel { seen.add(visit_of(purchase)) }
  }

  for at, purchase in purchases {
    invariant kept == unrepeated_before(purchases, at)
    invariant every visit: Visit {
      seen.has(visit) == any other in 0..purchases.size {
        (purchases[other].is_fuel or other < at) and visit_of(purchases[other]) == visit
      }
    }

    invariant every done in 0..at { is_given(purchases, done) }

    if purchase.is_fuel or seen.add(visit_of(purchase)) { kept.push(at) }
  }

  kept
}

pub fn without_repeats(take rows: History) -> Shortened {
  // Just the repeats are left out.
  claim {
    (before, after) = (old rows, result.history)
    positions = unrepeated_before(before.purchases, before.purchases.size)
    after.vehicle == before.vehicle
      and after.capacity == before.capacity
      and after.pace == before.pace
      and after.purchases.size == positions.size
      and result.origins == positions
      and every i, at in positions { before.purchases.get(at) == after.purchases[i] }
  }

  // No fuel is lost, and nor is any visit's reading.
  claim every purchase in (old rows).purchases {
    (not purchase.is_fuel or result.history.purchases.has(purchase))
      and any other in result.history.purchases { is_same_visit(other, purchase) }
  }

  // A row that isn't fuel never gives a reading a second vote.
  claim every at, purchase in result.history.purchases {
    every other_at, other in result.history.purchases {
      purchase.is_fuel or other_at == at or not is_same_visit(other, purchase)
    }
  }

  // Each row of fuel can be found again.
  claim is_rising(result.origins)
    and every at, row in (old rows).purchases { not row.is_fuel or result.origins.has(at) }

  // If every row is fuel, nothing changes.
  claim if (old rows).purchases.all(purchase => purchase.is_fuel) { result.history == old rows }

  if rows.purchases.all(purchase => purchase.is_fuel) {
    return Shortened { origins: List.filled_by(rows.purchases.size, at => at), history: rows }
  }

  kept = positions_to_keep(rows.purchases)
  Shortened { history: rows.with_only(kept), origins: kept }
}
