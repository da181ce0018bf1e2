// What a list of overflows says of the readings and the fuel. Only claims use this. Amounts are in
// thousandths.
part of verdicts

// Whether the verdict puts an overflow down to this reading, alone or as one of two.
pub spec fn Verdict.blames(self, typo: Int) -> Bool {
  match self {
    :impossible | :this_or_earlier(_) => false
    :odd_reading(_, at, _) => at == typo
    :unclear(suspects) => any at in suspects { at == typo }
  }
}

// Whether the verdict is that the fuel can't be counted, since no typo makes room for it.
pub spec fn Verdict.refuses(self) -> Bool { self is :impossible | :this_or_earlier(_) }

// Whether the overflow is IMPOSSIBLE or UNCLEAR, and names this purchase.
pub spec fn Overflow.calls_out(self, at: Int) -> Bool {
  match @verdict {
    :impossible | :unclear(_) => @run.last == at
    :this_or_earlier(earlier) => earlier == at or @run.last == at
    :odd_reading(_, _, _) => false
  }
}

pub spec fn is_suspected(overflows: [Overflow], at: Int) -> Bool {
  any overflow in overflows { overflow.verdict.blames(at) }
}

pub spec fn is_refused_by(overflows: [Overflow], at: Int) -> Bool {
  any overflow in overflows { overflow.run.last == at and overflow.verdict.refuses() }
}

// Whether the purchase had no room, and that was put down to a typo.
pub spec fn was_excused(overflows: [Overflow], at: Int) -> Bool {
  any overflow in overflows { overflow.run.last == at and not overflow.verdict.refuses() }
}

// Whether no overflow that may be a second swipe passes as just an odd reading.
pub spec fn hides_no_swipe(history: History, overflows: [Overflow]) -> Bool {
  every overflow in overflows {
    if overflow.verdict is :odd_reading(_, _, _) {
      history.is_hour_after_previous(overflow.run.last)
    }
  }
}

// What the search says of each verdict, before the blame is shared.
pub spec fn shares_no_blame(overflows: [Overflow]) -> Bool {
  every overflow in overflows {
    match overflow.verdict {
      :this_or_earlier(_) => false
      :unclear(suspects) => suspects.size > 0
      :impossible | :odd_reading(_, _, _) => true
    }
  }
}

pub spec fn refused_total(history: History, overflows: [Overflow], end: Int) -> Int {
  if end <= 0 { return 0 }
  refused_total(history, overflows, end - 1)
    + if is_refused_by(overflows, end - 1) { history.counted(end - 1) } else { 0 }
}

// All the fuel that counts before `end`, less what was refused.
pub spec fn accepted_total(history: History, overflows: [Overflow], end: Int) -> Int {
  history.counted_before(end) - refused_total(history, overflows, end)
}

// The run's last purchase, and the fuel that's accepted from `from` up to it.
pub spec fn accepted_from(history: History, overflows: [Overflow], from: Int, run: Run) -> Int {
  accepted_total(history, overflows, run.last)
    - accepted_total(history, overflows, from)
    + history.counted(run.last)
}

// The rank that an anchor would have here.
pub spec fn rank_at(history: History, overflows: [Overflow], at: Int) -> Int {
  accepted_total(history, overflows, at) * history.vehicle.worst_economy.units
    - reading_at(history, at) * 1000
}

// The run counts all but the fuel that was refused before its last purchase, and doesn't fit.
pub spec fn is_real(history: History, overflows: [Overflow], run: Run) -> Bool {
  has_reading(history, run.opening)
    and has_reading(history, run.closing)
    and run.refused.units
      == refused_total(history, overflows, run.last)
        - refused_total(history, overflows, run.opening)
    and not run.has_room(history)
}

// The overflows are real, in order, and all before `end`.
pub spec fn are_real(history: History, overflows: [Overflow], end: Int) -> Bool {
  (every overflow in overflows {
    overflow.run.last < end and is_real(history, overflows, overflow.run)
  })
    and every i in 0..overflows.size {
      every j in i + 1..overflows.size { overflows[i].run.last < overflows[j].run.last }
    }
}

pub proof fn same_refused(history: History, a: [Overflow], b: [Overflow], end: Int) {
  require every at in 0..end { is_refused_by(a, at) == is_refused_by(b, at) }
  claim every at in 0..=end {
    refused_total(history, a, at) == refused_total(history, b, at)
  }

  decreases end

  if end > 0 { same_refused(history, a, b, end - 1) }
}

// What adding an overflow does to the totals.
pub proof fn one_more_overflow(history: History, overflows: [Overflow], overflow: Overflow) {
  require are_real(history, overflows, overflow.run.last), is_real(history, overflows, overflow.run)
  claim are_real(history, overflows + [overflow], overflow.run.last + 1)
  claim every at in 0..=overflow.run.last {
    refused_total(history, overflows + [overflow], at) == refused_total(history, overflows, at)
  }

  claim is_refused_by(overflows + [overflow], overflow.run.last) == overflow.verdict.refuses()
}
