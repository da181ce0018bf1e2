// Finds the purchases that the vehicle hadn't traveled far enough to make room for.
//
// Any run of purchases has to fit in a tank that began empty, plus what the worst economy would
// burn from the run's first purchase to its last. If every run fits, some starting level explains
// the history. Distances come from trusted readings only, so a purchase whose reading was set aside
// is placed as far along as the next trusted one.
import ./fleet { Fuel, Quantity }
import ./history { History }
import ./readings { Standing }

// The purchases from `opening` through `last`, and the reading that the last was made by.
pub data Run {
  opening: Size,
  last: Size,
  closing: Size,
  left_out: Quantity,  // the fuel of purchases in the run that were found impossible
} where opening < last <= closing

pub fn Run.fuel(self, history: History) -> Fuel {
  history.fuel_through(@opening, @last) - @left_out
}

fn Run.fits(self, history: History) -> Bool { history.has_room(@fuel(history), @opening, @closing) }

// A trusted reading where a run can begin.
data Anchor {
  at: Size,
  left_out_before: Fuel,

  // The fuel counted before here, as a distance at the worst economy, less the reading. Whatever
  // purchase a run ends at, it has the least room if it begins at the anchor with the lowest rank.
  rank: i128,
}

fn Anchor.new(history: History, at: Size, left_out_before: Fuel) -> Anchor {
  counted = history.fuel_through(0, at) - history.fuel_through(at, at) - left_out_before
  rank =
    i128(counted.units) * history.vehicle.worst_economy.units - history.reading(at).units * 1000
  Anchor { at, left_out_before, rank }
}

// Of two anchors that tie, the later gives the shorter run to show.
fn is_tighter(a: Anchor, b: Anchor) -> Bool { (a.rank, b.at) < (b.rank, a.at) }

// `left_out` is the total so far.
fn Anchor.run(self, last: Size, closing: Size, left_out: Fuel) -> Run {
  Run { opening: @at, last, closing, left_out: left_out - @left_out_before }
}

// Splits the trusted readings at each jump, since no distance is known across one.
fn stretches(history: History, standings: [Standing]) -> List<List<Size>> {
  var stretches = List<List<Size>>(), stretch = List<Size>()
  for at, standing in standings {
    if standing != :trusted { continue }
    if stretch.last() is some(from) and history.disagree(from, at) {
      stretches.push(replace(edit stretch, []))
    }

    stretch.push(at)
  }

  if not stretch.is_empty() { stretches.push(stretch) }
  stretches
}

fn check_stretch(history: History, stretch: [Size], edit overflows: List<Run>) {
  var anchors = Heap<Anchor>(), left_out: Fuel = 0
  var next = 0  // the first of the stretch's readings that's still ahead
  for at in stretch[0]..stretch[stretch.size - 1] + 1 {
    closing = stretch[next]
    left_out_before = left_out
    if anchors.peek() is some(opening) {
      run = opening.run(at, closing, left_out)
      if not run.fits(history) {
        overflows.push(run)

        // It may all have gone elsewhere, so it mustn't crowd out later purchases.
        left_out += history.fuel_through(at, at)
      }
    }

    if at == closing {
      anchors.push(Anchor(history, at, left_out_before), (a, b) => is_tighter(a, b))
      next += 1
    }
  }
}

pub fn find_overflows(history: History, standings: [Standing]) -> List<Run> {
  var overflows = List<Run>()
  for stretch in stretches(history, standings) { check_stretch(history, stretch, edit overflows) }
  overflows
}
