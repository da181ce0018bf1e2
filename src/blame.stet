// Shares the blame for a purchase that has no room. It isn't impossible if the bad purchase could
// as well be an earlier one that's already in doubt.
part proofs/blame

import ./fleet { Fuel }
import ./history { History }
import ./readings { Standing }
import ./runs { Anchor, Run, fits, is_tighter }
import ./truth { has_room_for }
import ./verdicts { Overflow, accepted_from, are_real, is_real, is_refused_by, is_suspected }
import ./verdicts { rank_at, refused_total, same_refused, shares_no_blame, was_excused }

// What's needed of the purchases so far, to find one that could share the blame for an overflow.
// Both lists are oldest first, and in an order that allows a binary search, since a run can be as
// long as the history.
data Past {
  doubted: List<Size> = [],    // set-aside purchases that count, each bigger than any later one
  anchors: List<Anchor> = [],  // the other readings, each tighter than any later one
  refused: Fuel = 0,
  marks: ProofOnly<Marks>,
}

fn Past.add(edit self, history: History, at: Size, is_set_aside: Bool, is_refused: Bool) {
  proved require @is_sound(history, at)
  proved require is_set_aside == @marks.sets_aside(at)
    and is_refused == is_refused_by(@marks.overflows, at)
  claim @is_sound(history, at + 1) and @marks == old @marks

  fuel = history.fuel_through(at, at)
  if not is_set_aside {
    anchor = Anchor(history, at, @refused)
    @anchors.truncate(@anchors.partition_point(other => is_tighter(other, anchor)))
    @anchors.push(anchor)
  } else if not is_refused {
    @doubted.truncate(@doubted.partition_point(other => history.fuel_through(other, other) > fuel))
    @doubted.push(at)
  }

  if is_refused { @refused += fuel }
}

// Whether the run's last purchase would fit without the fuel at `earlier`.
fn Past.fits_without_fuel(self, history: History, run: Run, earlier: Size) -> Bool {
  proved require @is_sound(history, run.last) and is_real(history, @marks.overflows, run)
  proved require earlier < run.last
  claim result == (run.is_eased_by(history, earlier) and @marks.fit_after(history, run, earlier))

  if earlier < run.opening or not run.fits_without_fuel(history, earlier) { return false }

  // Doing without it is no help to the runs that begin after it, so the tightest has to fit as it
  // is.
  tightest: Anchor? = @anchors.get(@anchors.partition_point(anchor => anchor.at <= earlier))
  fits(history, tightest, run.last, run.closing, @refused)
}

// The purchase in doubt without which the run's last one would fit. `excused` is the previous run
// with no room, if that was put down to a typo. Its purchase goes first, and then the latest
// set-aside one.
fn Past.sharer_of_blame(self, history: History, run: Run, excused: Run?) -> Size? {
  proved require @is_sound(history, run.last) and is_real(history, @marks.overflows, run)
  proved require if excused is some(previous) {
    previous.last < run.last
      and was_excused(@marks.overflows, previous.last)
      and not is_refused_by(@marks.overflows, previous.last)
  }

  claim match result {
    none => @marks.leave_no_excuse(history, run)
    some(at) => @marks.let_share(history, run, at)
  }

  // If that purchase was bad after all, there was no typo, so its run's first reading counts again.
  if excused is some(previous) and @fits_without_fuel(history, run, previous.last) {
    whole = Run { ..run, opening: previous.opening, refused: previous.refused }
    if whole.fits_without_fuel(history, previous.last) { return previous.last }
  }

  big_enough = @doubted.partition_point(at => run.fits_without_fuel(history, at))
  prove if big_enough > 0 { run.has_room_without_fuel(history, @doubted[big_enough - 1]) }
  prove every i in big_enough..@doubted.size { not run.has_room_without_fuel(history, @doubted[i]) }
  earlier = try @doubted[..big_enough].last()
  if @fits_without_fuel(history, run, earlier) { earlier } else { none }
}

// For each reading, whether any flag marks it.
fn set_aside(standings: [Standing], overflows: [Overflow]) -> List<Bool> {
  claim result.size == standings.size
  claim every at, is_set_aside in result {
    is_set_aside == Marks { standings, overflows }.sets_aside(at)
  }

  var is_set_aside = standings.map(standing => standing != :trusted)
  for index, overflow in overflows {
    invariant every at in 0..standings.size {
      is_set_aside[at]
        == (standings[at] != :trusted or any i in 0..index { overflows[i].verdict.blames(at) })
    }

    spec earlier = is_set_aside
    suspects = overflow.verdict.suspects()
    for done, at in suspects {
      invariant every other in 0..standings.size {
        is_set_aside[other] == (earlier[other] or any i in 0..done { suspects[i] == other })
      }

      is_set_aside[at] = true
    }
  }

  is_set_aside
}

// Has an impossible purchase share the blame with an earlier one, where it can. Its fuel is
// refused either way, so this can wait until it's known which readings the whole report marks.
pub fn share_blame(history: History, standings: [Standing], edit overflows: List<Overflow>) {
  proved require standings.size == history.purchases.size
    and are_real(history, overflows, standings.size)
  proved require shares_no_blame(overflows)
  claim only_shares_blame(old overflows, overflows)
  claim every overflow in overflows {
    Marks { standings, overflows: old overflows }.allow(history, overflow)
  }

  spec marks = Marks { standings, overflows }
  is_set_aside = set_aside(standings, overflows)
  var past = Past { marks: proof_only(marks) }, next = 0, excused: Run? = none
  for index in 0..overflows.size {
    invariant next == if index == 0 { 0 } else { marks.overflows[index - 1].run.last + 1 }
    invariant past.marks == marks and past.is_sound(history, next)
    invariant if excused is some(previous) {
      previous.last < next
        and was_excused(marks.overflows, previous.last)
        and not is_refused_by(marks.overflows, previous.last)
    }

    edit overflow = overflows[index]
    last = overflow.run.last
    for at in next..last { past.add(history, at, is_set_aside[at], is_refused: false) }

    if overflow.verdict == :impossible
        and past.sharer_of_blame(history, overflow.run, excused) is some(at) {
      overflow.verdict = :this_or_earlier(at)
    }

    is_refused = overflow.verdict.is_refusal()
    past.add(history, last, is_set_aside[last], is_refused)
    excused = if is_refused { none } else { overflow.run }
    next = last + 1
  }
}
