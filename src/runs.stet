// Whether a run of purchases fits. It has to fit in a tank that began empty, plus what the worst
// economy would burn from the run's first purchase to its last.
part proofs/runs

import ./fleet { Fuel, Quantity }
import ./history { History }
import ./truth { agree_except, all_fits, has_reading, has_room_for, reading_at }

// The purchases from `opening` through `last`, and the reading that the last was made by.
pub data Run {
  opening: Size,
  last: Size,
  closing: Size,
  refused: Quantity,  // the fuel of its earlier purchases that had no room, and so doesn't count
} where opening < last <= closing

pub fn Run.fuel(self, history: History) -> Fuel { history.fuel_through(@opening, @last) - @refused }

fn Run.fits(self, history: History) -> Bool {
  claim if all_fits(history, @opening, @last, @closing) { result }
  claim has_reading(history, @opening) and has_reading(history, @closing)
  claim result == @has_room(history)

  history.has_room(@fuel(history), @opening, @closing)
}

pub fn Run.fits_without_fuel(self, history: History, at: Size) -> Bool {
  claim result == @has_room_without_fuel(history, at)

  Run { ..self, refused: @refused + history.fuel_through(at, at) }.fits(history)
}

// A trusted reading where a run can begin.
pub data Anchor {
  at: Size,
  refused_before: Fuel,

  // The fuel counted before here, as a distance at the worst economy, less the reading. Whatever
  // purchase a run ends at, it has the least room if it begins at the anchor with the lowest rank.
  rank: i128,
}

pub fn Anchor.new(history: History, at: Size, refused_before: Fuel) -> Anchor {
  claim result.at == at and result.refused_before == refused_before and result.is_ranked(history)

  counted = history.fuel_through(0, at) - history.fuel_through(at, at) - refused_before
  rank =
    i128(counted.units) * history.vehicle.worst_economy.units - history.reading(at).units * 1000
  Anchor { at, refused_before, rank }
}

// Of two anchors that tie, the later gives the shorter run to show.
pub fn is_tighter(a: Anchor, b: Anchor) -> Bool { (a.rank, b.at) < (b.rank, a.at) }

// `refused` is the total so far.
pub fn Anchor.run(self, last: Size, closing: Size, refused: Fuel) -> Run {
  Run { opening: @at, last, closing, refused: refused - @refused_before }
}

// With no reading at one end, the vehicle may have gone any distance.
pub fn fits(history: History, opening: Anchor?, last: Size, closing: Size?, refused: Fuel) -> Bool {
  claim result == has_room_from(history, opening, last + 1, closing, refused.units)
  claim if opening is some(anchor) and closing is some(end) {
    has_reading(history, anchor.at) and has_reading(history, end)
  }

  claim every typo: Size, first_bad: Size {
    if agree_except(history, typo, first_bad) and last < first_bad and not result {
      (opening is some(anchor) and anchor.at == typo) or closing == typo
    }
  }

  (some(anchor), some(end)) = (opening, closing) else return true
  anchor.run(last, end, refused).fits(history)
}
