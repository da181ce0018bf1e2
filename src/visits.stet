// Leaves out the rows that aren't fuel and only repeat their visit's reading. The driver typed it
// once, and if its copies counted, a typo could outvote the good readings around it.
//
// This comes after the screening, since a visit whose fuel came too soon is a visit with no fuel.
import ./fleet { Purchase, Reading }
import ./screening { Screening, TooSoon }

data Visit { time: Moment, reading: Reading?, unusable: Text }

fn visit_of(purchase: Purchase) -> Visit {
  unusable = if purchase.reading is none { purchase.reading_as_typed[..] } else { "" }
  Visit { time: purchase.time, reading: purchase.reading, unusable }
}

// The positions of all the fuel, and of the first row of each visit that has none.
fn positions_to_keep(purchases: [Purchase]) -> List<Size> {
  var seen = Set<Visit>(), kept = List<Size>()
  for purchase in purchases {
    if purchase.is_fuel { seen.add(visit_of(purchase)) }
  }

  for at, purchase in purchases {
    if purchase.is_fuel or seen.add(visit_of(purchase)) { kept.push(at) }
  }

  kept
}

// The run that's most over never begins at a row with no fuel, so its opening is kept.
fn renumbered(found: TooSoon, kept: [Size]) -> TooSoon {
  TooSoon {
    purchase: found.purchase,
    opening: kept.partition_point(at => at < found.opening),
    place: kept.partition_point(at => at < found.place),
  }
}

pub fn without_repeats(take screening: Screening) -> Screening {
  if screening.remaining.purchases.all(purchase => purchase.is_fuel) { return screening }

  kept = positions_to_keep(screening.remaining.purchases)
  Screening {
    remaining: screening.remaining.with_only(kept),
    too_soon: screening.too_soon.map(found => renumbered(found, kept)),
  }
}
