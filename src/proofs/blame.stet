// When the blame has to be shared, and why sharing it changes nothing else. Amounts are in
// thousandths.
part of blame

// Everything that the report objects to.
pub spec data Marks { standings: [Standing], overflows: [Overflow] }

pub spec fn Marks.sets_aside(self, at: Int) -> Bool {
  0 <= at < @standings.size and (@standings[at] != :trusted or is_suspected(@overflows, at))
}

// Whether the run's last purchase fits from `from` on, without the fuel at `earlier`.
pub spec fn Marks.fit_from(self, history: History, run: Run, from: Int, earlier: Int) -> Bool {
  spared = if from <= earlier and not is_refused_by(@overflows, earlier) {
    history.counted(earlier)
  } else {
    0
  }

  has_room_for(history, accepted_from(history, @overflows, from, run) - spared, from, run.closing)
}

pub spec fn Marks.leave_no_excuse(self, history: History, run: Run) -> Bool {
  every earlier in 0..run.last {
    if @sets_aside(earlier) {
      not @fit_from(history, run, run.opening, earlier) or any from in run.opening..run.last {
        not @sets_aside(from) and not @fit_from(history, run, from, earlier)
      }
    }
  }
}

// Whether the run's last purchase fits in the runs that begin after `earlier`.
spec fn Marks.fit_after(self, history: History, run: Run, earlier: Int) -> Bool {
  every from in earlier + 1..run.last {
    @sets_aside(from)
      or has_room_for(history, accepted_from(history, @overflows, from, run), from, run.closing)
  }
}

spec fn Marks.let_share(self, history: History, run: Run, earlier: Int) -> Bool {
  run.is_eased_by(history, earlier)
    and @fit_after(history, run, earlier)
    and not is_refused_by(@overflows, earlier)
    and (@sets_aside(earlier) or was_excused(@overflows, earlier))
}

// Whether the blame is shared just when it should be.
pub spec fn Marks.allow(self, history: History, overflow: Overflow) -> Bool {
  match overflow.verdict {
    :impossible => @leave_no_excuse(history, overflow.run)
    :this_or_earlier(at) => @let_share(history, overflow.run, at)
    :unclear(_) | :odd_reading(_, _, _) => true
  }
}

spec fn Past.is_sound(self, history: History, end: Int) -> Bool {
  overflows = @marks.overflows
  @refused.units == refused_total(history, overflows, end)
    and (every anchor in @anchors {
      anchor.at < end
        and not @marks.sets_aside(anchor.at)
        and anchor.refused_before.units == refused_total(history, overflows, anchor.at)
    })
    and (every anchor in @anchors {
      anchor.is_ranked(history) and anchor.rank == rank_at(history, overflows, anchor.at)
    })
    and (every i in 0..@anchors.size {
      every j in i + 1..@anchors.size {
        @anchors[i].at < @anchors[j].at and @anchors[i].rank < @anchors[j].rank
      }
    })
    and (every at in 0..end {
      @marks.sets_aside(at) or any anchor in @anchors {
        anchor.at >= at and anchor.rank <= rank_at(history, overflows, at)
      }
    })
    and (every at in @doubted {
      at < end and @marks.sets_aside(at) and not is_refused_by(overflows, at)
    })
    and (every i in 0..@doubted.size {
      every j in i + 1..@doubted.size {
        @doubted[i] < @doubted[j] and history.counted(@doubted[i]) > history.counted(@doubted[j])
      }
    })
    and every at in 0..end {
      if @marks.sets_aside(at) and not is_refused_by(overflows, at) {
        any other in @doubted {
          other >= at and history.counted(other) >= history.counted(at)
        }
      }
    }
}

// Sharing the blame changes nothing but who's named.
pub spec fn only_shares_blame(before: [Overflow], after: [Overflow]) -> Bool {
  before.size == after.size and every i in 0..before.size {
    after[i].run == before[i].run
      and (after[i].verdict == before[i].verdict
        or (before[i].verdict is :impossible and after[i].verdict is :this_or_earlier(_)))
  }
}

pub proof fn sharing_keeps_totals(history: History, before: [Overflow], after: [Overflow]) {
  require only_shares_blame(before, after), are_real(history, before, history.purchases.size)
  claim are_real(history, after, history.purchases.size)
  claim every at in 0..=history.purchases.size {
    refused_total(history, after, at) == refused_total(history, before, at)
  }

  claim every at in 0..history.purchases.size {
    is_suspected(after, at) == is_suspected(before, at)
  }

  same_refused(history, after, before, history.purchases.size)
}

pub proof fn sharing_keeps_marks(
  history: History,
  standings: [Standing],
  before: [Overflow],
  after: [Overflow],
) {
  require only_shares_blame(before, after), are_real(history, before, history.purchases.size)
  require standings.size == history.purchases.size
  require every overflow in after {
    Marks { standings, overflows: before }.allow(history, overflow)
  }

  claim every overflow in after {
    Marks { standings, overflows: after }.allow(history, overflow)
  }

  sharing_keeps_totals(history, before, after)
  prove every at in 0..standings.size {
    is_refused_by(after, at) == is_refused_by(before, at)
      and was_excused(after, at) == was_excused(before, at)
  }
}
