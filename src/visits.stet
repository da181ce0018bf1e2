// Leaves out the rows that aren't fuel and only repeat their visit's reading. The driver typed it
// once, and if its copies counted, a typo could outvote the good readings around it.
//
// This comes after the screening, since a visit whose fuel came too soon is a visit with no fuel.
import ./fleet { Purchase, Reading }
import ./screening { Screening, TooSoon }

pub spec fn is_same_visit(a: Purchase, b: Purchase) -> Bool {
  a.time == b.time
    and a.reading == b.reading
    and (a.reading is not none or a.reading_as_typed == b.reading_as_typed)
}

// Whether the row isn't fuel, and its visit has fuel or an earlier row.
spec fn is_repeat(purchases: [Purchase], at: Int) -> Bool {
  0 <= at < purchases.size and not purchases[at].is_fuel and any other, purchase in purchases {
    (purchase.is_fuel or other < at) and is_same_visit(purchase, purchases[at])
  }
}

// Whether some row that isn't a repeat gives this one's reading.
spec fn is_given(purchases: [Purchase], at: Int) -> Bool {
  0 <= at < purchases.size and any other, purchase in purchases {
    not is_repeat(purchases, other) and is_same_visit(purchase, purchases[at])
  }
}

// The positions before `end` of the rows that aren't repeats.
spec fn unrepeated_before(purchases: [Purchase], end: Int) -> [Int] {
  range_list(0, end).filter(at => not is_repeat(purchases, at))
}

pub data Visit { time: Moment, reading: Reading?, unusable: Text }

pub fn visit_of(purchase: Purchase) -> Visit {
  unusable = if purchase.reading is none { purchase.reading_as_typed[..] } else { "" }
  Visit { time: purchase.time, reading: purchase.reading, unusable }
}

// The positions of all the fuel, and of the first row of each visit that has none.
fn positions_to_keep(purchases: [Purchase]) -> List<Size> {
  claim result == unrepeated_before(purchases, purchases.size)
  claim every at in 0..purchases.size { is_repeat(purchases, at) or result.has(at) }
  claim every at in 0..purchases.size { is_given(purchases, at) }

  var seen = Set<Visit>(), kept = List<Size>()
  for at, purchase in purchases {
    invariant every visit: Visit {
      seen.has(visit) == any other in 0..at {
        purchases[other].is_fuel and visit_of(purchases[other]) == visit
      }
    }

    if purchase.is_fuel { seen.add(visit_of(purchase)) }
  }

  for at, purchase in purchases {
    invariant kept == unrepeated_before(purchases, at)
    invariant every visit: Visit {
      seen.has(visit) == any other in 0..purchases.size {
        (purchases[other].is_fuel or other < at) and visit_of(purchases[other]) == visit
      }
    }

    invariant every done in 0..at { is_given(purchases, done) }

    if purchase.is_fuel or seen.add(visit_of(purchase)) { kept.push(at) }
  }

  kept
}

// The run that's most over never begins at a row with no fuel, so its opening is kept.
fn renumbered(found: TooSoon, kept: [Size]) -> TooSoon {
  proved require every i in 0..kept.size {
    every j in i + 1..kept.size { kept[i] < kept[j] }
  }

  claim result.purchase == found.purchase
  claim if kept.has(found.opening) { kept.get(result.opening) == found.opening }

  TooSoon {
    purchase: found.purchase,
    opening: kept.partition_point(at => at < found.opening),
    place: kept.partition_point(at => at < found.place),
  }
}

pub fn without_repeats(take screening: Screening) -> Screening {
  // Just the repeats are left out.
  claim {
    (before, after) = ((old screening).remaining, result.remaining)
    positions = unrepeated_before(before.purchases, before.purchases.size)
    after.vehicle == before.vehicle
      and after.capacity == before.capacity
      and after.pace == before.pace
      and after.purchases.size == positions.size
      and every i, at in positions { before.purchases.get(at) == after.purchases[i] }
  }

  // No fuel is lost, and nor is any visit's reading.
  claim every purchase in (old screening).remaining.purchases {
    (not purchase.is_fuel or result.remaining.purchases.has(purchase))
      and any other in result.remaining.purchases { is_same_visit(other, purchase) }
  }

  // A row that isn't fuel never gives a reading a second vote.
  claim every at, purchase in result.remaining.purchases {
    every other_at, other in result.remaining.purchases {
      purchase.is_fuel or other_at == at or not is_same_visit(other, purchase)
    }
  }

  // The same purchases are too soon, and a run that began at fuel still begins there.
  claim result.too_soon.size == (old screening).too_soon.size
    and every i, found in (old screening).too_soon {
      result.too_soon[i].purchase == found.purchase
        and if (old screening).remaining.purchases.get(found.opening) is some(first)
            and first.is_fuel {
              result.remaining.purchases.get(result.too_soon[i].opening) == first
            }
    }

  // If every row is fuel, nothing changes.
  claim if (old screening).remaining.purchases.all(purchase => purchase.is_fuel) {
    result == old screening
  }

  if screening.remaining.purchases.all(purchase => purchase.is_fuel) { return screening }

  kept = positions_to_keep(screening.remaining.purchases)

  // Fuel is always kept, so a run that began at some can be renumbered.
  prove every found in screening.too_soon {
    if screening.remaining.purchases.get(found.opening) is some(first) and first.is_fuel {
      kept.has(found.opening)
    }
  }

  Screening {
    remaining: screening.remaining.with_only(kept),
    too_soon: screening.too_soon.map(found => renumbered(found, kept)),
  }
}
