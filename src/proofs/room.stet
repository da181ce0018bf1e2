// Why the search for overflows is right: the terms for its invariants, and its lemmas. Amounts are
// in thousandths.
part of room

// If one typo is all that's wrong, it's still open to suspicion, and every overflow is put down to
// it.
spec fn is_fair(history: History, vouched: [Bool], overflows: [Overflow]) -> Bool {
  every typo: Size {
    if agree_except(history, typo) {
      not (typo < vouched.size and vouched[typo])
        and every overflow in overflows { overflow.verdict.blames(typo) }
    }
  }
}

// Whether no overflow that may be a second swipe passes as just an odd reading.
spec fn hides_no_swipe(history: History, overflows: [Overflow]) -> Bool {
  every overflow in overflows {
    if overflow.verdict is :odd_reading(_, _, _) {
      history.is_hour_after_previous(overflow.run.last)
    }
  }
}

pub spec fn leaves_out(overflows: [Overflow], at: Int) -> Bool {
  any overflow in overflows { overflow.run.last == at and overflow.verdict.refuses() }
}

pub spec fn left_out_total(history: History, overflows: [Overflow], end: Int) -> Int {
  if end <= 0 { return 0 }
  left_out_total(history, overflows, end - 1)
    + if leaves_out(overflows, end - 1) { history.counted(end - 1) } else { 0 }
}

proof fn same_left_out(history: History, a: [Overflow], b: [Overflow], end: Int) {
  require every at in 0..end { leaves_out(a, at) == leaves_out(b, at) }
  claim every at in 0..=end {
    left_out_total(history, a, at) == left_out_total(history, b, at)
  }

  decreases end

  if end > 0 { same_left_out(history, a, b, end - 1) }
}

pub spec fn Run.amount(self, history: History) -> Int {
  history.counted_before(@last + 1) - history.counted_before(@opening) - @left_out.units
}

spec fn Run.has_room(self, history: History) -> Bool {
  has_room_for(history, @amount(history), @opening, @closing)
}

// The run leaves out just the fuel that was refused before its last purchase, and doesn't fit.
pub spec fn is_real(history: History, overflows: [Overflow], run: Run) -> Bool {
  has_reading(history, run.opening)
    and has_reading(history, run.closing)
    and run.left_out.units
      == left_out_total(history, overflows, run.last)
        - left_out_total(history, overflows, run.opening)
    and not run.has_room(history)
}

// The overflows are real, in order, and all before `end`.
pub spec fn are_real(history: History, overflows: [Overflow], end: Int) -> Bool {
  (every overflow in overflows {
    overflow.run.last < end and is_real(history, overflows, overflow.run)
  })
    and every i in 0..overflows.size {
      every j in i + 1..overflows.size { overflows[i].run.last < overflows[j].run.last }
    }
}

// Each anchor is before `end`, and knows how much has been left out since.
spec fn are_in_step(
  history: History,
  overflows: [Overflow],
  anchors: [Anchor],
  left_out: Int,
  end: Int,
) -> Bool {
  every anchor in anchors {
    anchor.at < end
      and left_out - anchor.left_out_before.units
        == left_out_total(history, overflows, end) - left_out_total(history, overflows, anchor.at)
  }
}

// What adding an overflow does to the totals.
proof fn one_more_overflow(history: History, overflows: [Overflow], overflow: Overflow) {
  require are_real(history, overflows, overflow.run.last), is_real(history, overflows, overflow.run)
  claim are_real(history, overflows + [overflow], overflow.run.last + 1)
  claim every at in 0..=overflow.run.last {
    left_out_total(history, overflows + [overflow], at) == left_out_total(history, overflows, at)
  }

  claim leaves_out(overflows + [overflow], overflow.run.last) == overflow.verdict.refuses()

  same_left_out(history, overflows + [overflow], overflows, overflow.run.last)
}

// Sharing the blame changes nothing but who's named.
spec fn only_shares_blame(before: [Overflow], after: [Overflow]) -> Bool {
  before.size == after.size and every i in 0..before.size {
    after[i].run == before[i].run
      and (after[i].verdict == before[i].verdict
        or (before[i].verdict is :impossible and after[i].verdict is :this_or_earlier(_)))
  }
}

proof fn sharing_keeps_totals(history: History, before: [Overflow], after: [Overflow]) {
  require only_shares_blame(before, after), are_real(history, before, history.purchases.size)
  claim are_real(history, after, history.purchases.size)
  claim every at in 0..=history.purchases.size {
    left_out_total(history, after, at) == left_out_total(history, before, at)
  }

  same_left_out(history, after, before, history.purchases.size)
}
