// The terms of the claims on `prepare`.
part of prepare

spec fn is_prepared_from(rows: History, history: History) -> Bool {
  screen(rows) returns _
    and without_repeats(screen(rows).remaining) returns _
    and with_fills_joined(without_repeats(screen(rows).remaining).history) returns _
    and with_fills_joined(without_repeats(screen(rows).remaining).history).history == history
}

spec fn is_renumbered(history: History, origins: [Size], found: TooSoon, moved: TooSoon) -> Bool {
  moved.purchase == found.purchase
    and (every at, origin in origins { (at < moved.place) == (origin < found.place) })
    and is_last_fuel_by(history, origins, moved.opening, found.opening)
}

// Whether `moved` is the same finding, once these screened rows have been through the other steps.
spec fn is_carried_over(rows: History, found: TooSoon, moved: TooSoon) -> Bool {
  if not (without_repeats(rows) returns _) { return false }
  unrepeated = without_repeats(rows)
  if not (with_fills_joined(unrepeated.history) returns _) { return false }
  joined = with_fills_joined(unrepeated.history)
  moved.purchase == found.purchase
    and (every at, first in joined.origins {
      unrepeated.origins.get(first) is some(origin) and (at < moved.place) == (origin < found.place)
    })
    and if is_fuel(rows, found.opening) {
      any at, origin in unrepeated.origins {
        origin == found.opening and has_row(unrepeated.history, joined, moved.opening, at)
      }
    }
}

spec fn are_carried_over(rows: History, too_soon: [TooSoon]) -> Bool {
  screen(rows) returns _
    and too_soon.size == screen(rows).too_soon.size
    and every i, found in screen(rows).too_soon {
      is_carried_over(screen(rows).remaining, found, too_soon[i])
    }
}

// A row of fuel is never a repeat, so it's still there to be joined, and the last purchase of fuel
// that begins by then has it.
proof fn run_keeps_its_opening(
  rows: History,
  unrepeated: Shortened,
  joined: Shortened,
  origins: [Size],
  found: TooSoon,
  moved: TooSoon,
) {
  require is_rising(unrepeated.origins), can_be_found_again(unrepeated.history, joined)
  require unrepeated.origins.size == unrepeated.history.purchases.size
  require every at, origin in unrepeated.origins {
    rows.purchases.get(origin) == unrepeated.history.purchases[at]
  }

  require if is_fuel(rows, found.opening) { unrepeated.origins.has(found.opening) }
  require origins.size == joined.origins.size
  require every at, first in joined.origins { unrepeated.origins.get(first) == origins[at] }
  require is_last_fuel_by(joined.history, origins, moved.opening, found.opening)
  claim if is_fuel(rows, found.opening) {
    any at, origin in unrepeated.origins {
      origin == found.opening and has_row(unrepeated.history, joined, moved.opening, at)
    }
  }
}
