// The terms of the claims on runs. Amounts are in thousandths.
part of runs

pub spec fn Run.amount(self, history: History) -> Int {
  history.counted_before(@last + 1) - history.counted_before(@opening) - @refused.units
}

pub spec fn Run.has_room(self, history: History) -> Bool {
  has_room_for(history, @amount(history), @opening, @closing)
}

pub spec fn Run.has_room_without_fuel(self, history: History, at: Int) -> Bool {
  has_room_for(history, @amount(history) - history.counted(at), @opening, @closing)
}

// Whether the run has an earlier purchase at `at`, and fits without its fuel.
pub spec fn Run.is_eased_by(self, history: History, at: Int) -> Bool {
  @opening <= at < @last and @has_room_without_fuel(history, at)
}

pub spec fn Anchor.is_ranked(self, history: History) -> Bool {
  has_reading(history, @at)
    and @rank
      == (history.counted_before(@at) - @refused_before.units) * history.vehicle.worst_economy.units
        - reading_at(history, @at) * 1000
}

// Whether the fuel from the anchor up to `end` fits by the closing reading. `refused` is the total
// so far.
pub spec fn has_room_from(
  history: History,
  opening: Anchor?,
  end: Int,
  closing: Size?,
  refused: Int,
) -> Bool {
  (some(anchor), some(to)) = (opening, closing) else return true
  bought = history.counted_before(end) - history.counted_before(anchor.at)
  has_room_for(history, bought - (refused - anchor.refused_before.units), anchor.at, to)
}

// This is why only the tightest anchor has to be tried.
pub proof fn looser_anchors_have_room(
  history: History,
  anchors: [Anchor],
  tightest: Anchor,
  end: Int,
  closing: Size?,
  refused: Int,
) {
  require tightest.is_ranked(history), every anchor in anchors { anchor.is_ranked(history) }
  claim every anchor in anchors {
    if tightest.rank <= anchor.rank and has_room_from(history, tightest, end, closing, refused) {
      has_room_from(history, anchor, end, closing, refused)
    }
  }
}
