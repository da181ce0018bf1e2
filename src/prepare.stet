// Turns one vehicle's rows into the purchases that the audit checks. The steps' order matters:
//
// 1. The screening takes out the rows that came too soon. It goes by rows, so it's first.
// 2. Rows that only repeat their visit's reading are left out. A visit whose fuel all came too soon
//    now has none, so one of its other rows stays.
// 3. The rows of each fill are joined, now that no row of either kind parts them.
part proofs/prepare

import ./fills { can_be_found_again, has_row, is_last_fuel_by, with_fills_joined }
import ./history { History, Shortened, is_rising }
import ./screening { TooSoon, screen }
import ./truth { is_fuel }
import ./visits { without_repeats }

// The positions in `too_soon` are among the history's purchases.
pub data Prepared { history: History, too_soon: List<TooSoon> }

fn fuel_positions(history: History) -> List<Size> {
  claim is_rising(result) and every at: Size { result.has(at) == is_fuel(history, at) }

  var positions = List<Size>()
  for at, purchase in history.purchases {
    if purchase.is_fuel { positions.push(at) }
  }

  positions
}

// Takes positions among the screened rows to those among the purchases. `origins` has the row that
// each purchase begins at.
fn renumber(edit too_soon: List<TooSoon>, history: History, origins: [Size]) {
  proved require origins.size == history.purchases.size and is_rising(origins)
  claim too_soon.size == old too_soon.size
    and every i, found in old too_soon { is_renumbered(history, origins, found, too_soon[i]) }

  fuel_at = fuel_positions(history)
  for edit found in too_soon {
    // A run begins at fuel. That can be partway through a fill, after rows of 0 gal.
    opening = fuel_at[fuel_at.partition_point(at => origins[at] <= found.opening) - 1]
    place = origins.partition_point(origin => origin < found.place)
    found = TooSoon { ..found, opening, place }
  }
}

pub fn prepare(take rows: History) -> Prepared {
  // Each step is taken once, in that order.
  claim is_prepared_from(old rows, result.history)

  // The same purchases are too soon. Each keeps its place, and a run that began at a row of fuel
  // begins at the purchase that has that row.
  claim are_carried_over(old rows, result.too_soon)

  screened = screen(rows)
  spec before = screened
  var too_soon = take screened.too_soon
  unrepeated = without_repeats(screened.remaining)
  spec unjoined = unrepeated
  joined = with_fills_joined(unrepeated.history)
  if not too_soon.is_empty() {
    origins = joined.origins.map(at => unrepeated.origins[at])
    renumber(edit too_soon, joined.history, origins)
    prove every i, found in before.too_soon {
      is_carried_over(before.remaining, found, too_soon[i])
    } by {
      run_keeps_its_opening(before.remaining, unjoined, joined, origins, found, too_soon[i])
    }
  }

  Prepared { history: joined.history, too_soon }
}
