// Why the search for overflows is right: the terms for its invariants, and its lemmas. Amounts are
// in thousandths.
part of room

// If one typo is all that's wrong so far, it's still open to suspicion, and every overflow is put
// down to it. A verdict looks one purchase ahead.
spec fn is_fair(history: History, vouched: [Bool], overflows: [Overflow]) -> Bool {
  every typo: Size, first_bad: Size {
    if agree_except(history, typo, first_bad) {
      (not (typo < vouched.size and vouched[typo])
          or any overflow in overflows { overflow.run.last + 1 >= first_bad })
        and every overflow in overflows {
          overflow.run.last + 1 >= first_bad or overflow.verdict.blames(typo)
        }
    }
  }
}

// Whether `after` only adds overflows, of purchases from `start` on.
spec fn adds_from(history: History, before: [Overflow], after: [Overflow], start: Int) -> Bool {
  (every overflow in before { after.has(overflow) }) and every at in 0..=start {
    refused_total(history, after, at) == refused_total(history, before, at)
  }
}

spec fn is_in_order(history: History, stretch: [Size]) -> Bool {
  stretch.size > 0
    and (every at in stretch { has_reading(history, at) })
    and every i in 0..stretch.size {
      every j in i + 1..stretch.size {
        stretch[i] < stretch[j]
          and reading_at(history, stretch[i]) <= reading_at(history, stretch[j])
      }
    }
}

// Whether the fuel that's accepted fits between two readings, unless one of them is suspected.
pub spec fn is_clear(history: History, overflows: [Overflow], from: Int, to: Int) -> Bool {
  fuel = accepted_total(history, overflows, to + 1) - accepted_total(history, overflows, from)
  is_suspected(overflows, from)
    or is_suspected(overflows, to)
    or has_room_for(history, fuel, from, to)
}

spec fn misses_none(history: History, stretch: [Size], overflows: [Overflow], end: Int) -> Bool {
  every from in stretch {
    every to in stretch {
      if from < to < end { is_clear(history, overflows, from, to) }
    }
  }
}

pub spec fn misses_none_anywhere(
  history: History,
  standings: [Standing],
  overflows: [Overflow],
) -> Bool {
  every from in 0..standings.size {
    every to in from + 1..standings.size {
      if are_linked(history, standings, from, to) { is_clear(history, overflows, from, to) }
    }
  }
}

spec fn are_split_at_jumps(
  history: History,
  standings: [Standing],
  stretches: [List<Size>],
) -> Bool {
  (every stretch in stretches { is_in_order(history, stretch) })
    and (every i in 1..stretches.size { is_jump(history, standings, stretches[i][0]) })
    and every i in 0..stretches.size {
      every j in i + 1..stretches.size { stretches[i][stretches[i].size - 1] < stretches[j][0] }
    }
}

spec fn are_stretches(history: History, standings: [Standing], stretches: [List<Size>]) -> Bool {
  are_split_at_jumps(history, standings, stretches) and every at, standing in standings {
    (standing == :trusted) == any stretch in stretches { stretch.has(at) }
  }
}

proof fn stretches_cover_all(
  history: History,
  standings: [Standing],
  stretches: [List<Size>],
  overflows: [Overflow],
) {
  require are_stretches(history, standings, stretches)
  require every stretch in stretches { misses_none(history, stretch, overflows, standings.size) }
  claim misses_none_anywhere(history, standings, overflows)
}

proof fn still_misses_none(
  history: History,
  stretch: [Size],
  before: [Overflow],
  after: [Overflow],
  end: Int,
) {
  require misses_none(history, stretch, before, end), adds_from(history, before, after, end)
  claim misses_none(history, stretch, after, end)
}

spec fn is_by_rank(anchors: [Anchor]) -> Bool { is_heap(anchors, (a, b) => is_tighter(a, b)) }

spec fn are_tightest(anchors: [Anchor], first: Anchor, second: Anchor?) -> Bool {
  anchors.has(first)
    and (if second is some(other) { anchors.has(other) })
    and every anchor in anchors {
      first.rank <= anchor.rank
        and (anchor.at == first.at or (second is some(other) and other.rank <= anchor.rank))
    }
}

// The search has passed the readings before `at`, and has made room for the fuel before `end`.
spec fn Search.is_sound(
  self,
  history: History,
  stretch: [Size],
  overflows: [Overflow],
  at: Int,
  end: Int,
) -> Bool {
  anchors = @anchors.items()
  @next <= stretch.size
    and (@next == stretch.size or at <= stretch[@next])
    and is_by_rank(anchors)
    and (every anchor in anchors {
      anchor.at < at and stretch.has(anchor.at) and anchor.is_ranked(history)
    })
    and (every anchor in anchors {
      @refused.units - anchor.refused_before.units
        == refused_total(history, overflows, end) - refused_total(history, overflows, anchor.at)
    })
    and (every i in 0..@next {
      is_suspected(overflows, stretch[i]) or any anchor in anchors { anchor.at == stretch[i] }
    })
    and every anchor in anchors {
      is_suspected(overflows, anchor.at)
        or has_room_from(history, anchor, end, stretch.get(@next), @refused.units)
    }
}

spec fn Search.is_stuck_at(self, history: History, stretch: [Size], conflict: Conflict) -> Bool {
  conflict.refused == @refused
    and stretch.get(@next) == conflict.closing
    and stretch.get(@next + 1) == conflict.beyond
    and @anchors.size > 0
    and @anchors.items()[0].at == conflict.opening.at
    and are_tightest(@anchors.items(), conflict.opening, conflict.runner_up)
    and not has_room_from(
      history,
      conflict.opening,
      conflict.last + 1,
      conflict.closing,
      @refused.units,
    )
}

// Whichever reading is blamed, all the runs that do without it have room.
proof fn verdict_makes_room(
  history: History,
  stretch: [Size],
  overflows: [Overflow],
  search: Search,
  conflict: Conflict,
  verdict: Verdict,
) {
  require search.is_sound(history, stretch, overflows, conflict.last, conflict.last)
  require search.is_stuck_at(history, stretch, conflict), conflict.is_answered_by(history, verdict)
  claim if verdict.blames(conflict.closing) {
    every anchor in search.anchors.items() {
      has_room_from(history, anchor, conflict.last + 1, conflict.beyond, search.refused.units)
    }
  }

  claim if verdict.blames(conflict.opening.at) {
    every anchor in search.anchors.items() {
      anchor.at == conflict.opening.at
        or has_room_from(history, anchor, conflict.last + 1, conflict.closing, search.refused.units)
    }
  }

  (anchors, end) = (search.anchors.items(), conflict.last + 1)

  // What makes room for the tightest run makes room for the rest.
  looser_anchors_have_room(
    history, anchors, conflict.opening, end, conflict.beyond, search.refused.units,
  )
}

// Once the purchase at `at` has been checked, no overflow that ends there is missed.
proof fn misses_none_at(
  history: History,
  stretch: [Size],
  overflows: [Overflow],
  search: Search,
  at: Int,
) {
  require is_in_order(history, stretch), search.is_sound(history, stretch, overflows, at, at + 1)
  require misses_none(history, stretch, overflows, at)
  claim misses_none(history, stretch, overflows, at + 1)
}

spec fn blames_only_its_ends(overflow: Overflow) -> Bool {
  (run, verdict) = (overflow.run, overflow.verdict)
  (verdict.refuses() or verdict.blames(run.opening) or verdict.blames(run.closing))
    and every at: Size {
      if verdict.blames(at) { at == run.opening or at == run.closing }
    }
}

// Without a reading that the overflow is put down to, its purchase fits by the stretch's others.
// None of those begins a tighter run.
spec fn is_excused_in(
  history: History,
  stretch: [Size],
  overflows: [Overflow],
  overflow: Overflow,
) -> Bool {
  run = overflow.run
  stretch.has(run.opening)
    and stretch.has(run.closing)
    and blames_only_its_ends(overflow)
    and (every from in stretch {
      if from < run.last and not is_suspected(overflows, from) {
        rank_at(history, overflows, run.opening) <= rank_at(history, overflows, from)
      }
    })
    and (every to in stretch {
      if overflow.verdict.blames(run.closing) and to > run.closing {
        has_room_for(history, run.amount(history), run.opening, to)
      }
    })
    and every from in stretch {
      if overflow.verdict.blames(run.opening)
          and from < run.last
          and not is_suspected(overflows, from) {
        has_room_for(history, accepted_from(history, overflows, from, run), from, run.closing)
      }
    }
}

// The same, with no mention of stretches.
pub spec fn is_excused(
  history: History,
  standings: [Standing],
  overflows: [Overflow],
  overflow: Overflow,
) -> Bool {
  run = overflow.run
  run.closing < standings.size
    and standings[run.opening] == :trusted
    and standings[run.closing] == :trusted
    and blames_only_its_ends(overflow)
    and (every from in run.opening..run.last {
      if standings[from] == :trusted and not is_suspected(overflows, from) {
        rank_at(history, overflows, run.opening) <= rank_at(history, overflows, from)
      }
    })
    and (every to in run.closing + 1..standings.size {
      if overflow.verdict.blames(run.closing) and are_linked(history, standings, run.opening, to) {
        has_room_for(history, run.amount(history), run.opening, to)
      }
    })
    and every from in 0..run.last {
      if overflow.verdict.blames(run.opening)
          and are_linked(history, standings, from, run.closing)
          and not is_suspected(overflows, from) {
        has_room_for(history, accepted_from(history, overflows, from, run), from, run.closing)
      }
    }
}

spec fn adds_excused(
  history: History,
  stretch: [Size],
  before: [Overflow],
  after: [Overflow],
) -> Bool {
  every overflow in after {
    before.has(overflow) or is_excused_in(history, stretch, after, overflow)
  }
}

proof fn opening_is_tightest(
  history: History,
  stretch: [Size],
  overflows: [Overflow],
  search: Search,
  conflict: Conflict,
) {
  require search.is_sound(history, stretch, overflows, conflict.last, conflict.last)
  require search.is_stuck_at(history, stretch, conflict)
  claim every anchor in search.anchors.items() {
    rank_at(history, overflows, conflict.opening.at) <= rank_at(history, overflows, anchor.at)
  }
}

proof fn excuse_holds(
  history: History,
  stretch: [Size],
  overflows: [Overflow],
  search: Search,
  conflict: Conflict,
  overflow: Overflow,
) {
  require is_in_order(history, stretch), are_real(history, overflows, conflict.last)
  require search.is_sound(history, stretch, overflows, conflict.last, conflict.last)
  require search.is_stuck_at(history, stretch, conflict),
    conflict.is_answered_by(history, overflow.verdict)
  require overflow.run == conflict.run(), is_real(history, overflows, overflow.run)
  claim is_excused_in(history, stretch, overflows + [overflow], overflow)

  verdict_makes_room(history, stretch, overflows, search, conflict, overflow.verdict)
  one_more_overflow(history, overflows, overflow)
  opening_is_tightest(history, stretch, overflows, search, conflict)
}

proof fn still_excused_in(
  history: History,
  stretch: [Size],
  before: [Overflow],
  after: [Overflow],
  end: Int,
) {
  require are_real(history, before, end), adds_from(history, before, after, end)
  claim every overflow in before {
    if is_excused_in(history, stretch, before, overflow) {
      is_excused_in(history, stretch, after, overflow)
    }
  }
}

proof fn still_excused(
  history: History,
  standings: [Standing],
  stretches: [List<Size>],
  index: Int,
  before: [Overflow],
  after: [Overflow],
) {
  require are_stretches(history, standings, stretches),
    0 <= index < stretches.size,
    standings.size == history.purchases.size
  require are_real(history, before, stretches[index][0]),
    adds_from(history, before, after, stretches[index][0])
  require every overflow in before { is_excused(history, standings, before, overflow) }
  require adds_excused(history, stretches[index], before, after)
  claim every overflow in after { is_excused(history, standings, after, overflow) }

  prove every overflow in before { is_excused(history, standings, after, overflow) }
}

proof fn sharing_keeps_excuses(
  history: History,
  standings: [Standing],
  before: [Overflow],
  after: [Overflow],
) {
  require only_shares_blame(before, after), are_real(history, before, history.purchases.size)
  require every overflow in before { is_excused(history, standings, before, overflow) }
  claim every overflow in after { is_excused(history, standings, after, overflow) }

  sharing_keeps_totals(history, before, after)
}

// The run that's shown is the tightest, so any other that includes the earlier purchase fits too.
pub proof fn every_run_is_eased(history: History, marks: Marks, overflow: Overflow) {
  require marks.allow(history, overflow), is_real(history, marks.overflows, overflow.run)
  require is_excused(history, marks.standings, marks.overflows, overflow)
  claim if overflow.verdict is :this_or_earlier(earlier) {
    every from in overflow.run.opening..overflow.run.last {
      marks.sets_aside(from) or marks.fit_from(history, overflow.run, from, earlier)
    }
  }
}
