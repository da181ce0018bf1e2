// Finds the purchases that the vehicle hadn't traveled far enough to make room for.
//
// If every run of purchases fits, some starting level explains the history. Distances come from
// trusted readings only, so a purchase whose reading was set aside is placed as far along as the
// next trusted one.
//
// typos.stet gives the verdict on each run that doesn't fit. Once all are found, blame.stet sees
// whether an earlier purchase could as well be the bad one.
part proofs/room

import ./blame { Marks, only_shares_blame, share_blame, sharing_keeps_marks, sharing_keeps_totals }
import ./fleet { Fuel }
import ./history { History }
import ./readings { Standing, are_linked, is_jump, trusted_are_readable, trusted_before }
import ./runs { Anchor, fits, has_room_from, is_tighter, looser_anchors_have_room }
import ./truth { agree_except, has_reading, has_room_for, reading_at }
import ./typos { Conflict, is_vouched_for }
import ./verdicts { Overflow, Verdict, accepted_from, accepted_total, are_real, hides_no_swipe }
import ./verdicts { is_real, is_refused_by, is_suspected, one_more_overflow, rank_at }
import ./verdicts { refused_total, shares_no_blame }

// Splits the trusted readings at each jump, since no distance is known across one.
fn stretches(history: History, standings: [Standing]) -> List<List<Size>> {
  proved require trusted_are_readable(history, standings)
  claim are_stretches(history, standings, result)

  var stretches = List<List<Size>>(), stretch = List<Size>()
  for at, standing in standings {
    invariant if stretch.is_empty() {
      stretches.is_empty() and trusted_before(standings, at) < 0
    } else {
      stretch[stretch.size - 1] == trusted_before(standings, at) and is_in_order(history, stretch)
    }

    invariant every earlier in stretches {
      is_in_order(history, earlier) and earlier[earlier.size - 1] < stretch[0]
    }

    invariant stretches.is_empty() or is_jump(history, standings, stretch[0])
    invariant are_split_at_jumps(history, standings, stretches)
    invariant every done in 0..at {
      (standings[done] == :trusted)
        == (stretch.has(done) or any earlier in stretches { earlier.has(done) })
    }

    if standing != :trusted { continue }
    if stretch.last() is some(from) and history.disagree(from, at) {
      stretches.push(replace(edit stretch, []))
    }

    stretch.push(at)
  }

  if not stretch.is_empty() { stretches.push(stretch) }
  stretches
}

fn runner_up(edit anchors: Heap<Anchor>) -> Anchor? {
  proved require is_by_rank(anchors.items()) and anchors.size > 0
  claim is_by_rank(anchors.items()) and is_permutation(anchors.items(), (old anchors).items())
  claim anchors.items()[0].at == (old anchors).items()[0].at
  claim are_tightest(anchors.items(), (old anchors).items()[0], result)

  tightest = try anchors.pop((a, b) => is_tighter(a, b))
  second: Anchor? = anchors.peek()
  anchors.push(tightest, (a, b) => is_tighter(a, b))
  second
}

// How far the search of one stretch has got. Only `settle` uses the overflows so far, and the other
// methods take them for their claims.
data Search {
  anchors: Heap<Anchor> = Heap(),
  refused: Fuel = 0,
  next: Size = 0,  // the first of the stretch's readings that's still ahead, and still trusted
}

// The tightest run that ends at `at`, unless it fits.
fn Search.conflict_at(
  edit self,
  history: History,
  stretch: [Size],
  overflows: [Overflow],
  at: Size,
) -> Conflict? {
  proved require is_in_order(history, stretch) and @next < stretch.size
  proved require @is_sound(history, stretch, overflows, at, at) and not is_refused_by(overflows, at)
  claim @refused == old @refused and @next == old @next
  claim match result {
    none => @is_sound(history, stretch, overflows, at, at + 1)
    some(conflict) => @is_sound(history, stretch, overflows, at, at)
      and @is_stuck_at(history, stretch, conflict)
      and conflict.last == at
  }

  closing = stretch[@next]
  opening = try @anchors.peek()
  if fits(history, opening, at, closing, @refused) { return none }

  Conflict {
    opening,
    last: at,
    closing,
    refused: @refused,
    runner_up: runner_up(edit @anchors),
    beyond: stretch.get(@next + 1),
  }
}

// Lists the conflict as an overflow, and goes on without whatever the verdict blames.
fn Search.settle(
  edit self,
  history: History,
  stretch: [Size],
  conflict: Conflict,
  take verdict: Verdict,
  edit overflows: List<Overflow>,
) {
  proved require is_in_order(history, stretch) and are_real(history, overflows, conflict.last)
  proved require @is_sound(history, stretch, overflows, conflict.last, conflict.last)
  proved require @is_stuck_at(history, stretch, conflict)
    and conflict.is_answered_by(history, verdict)
  claim overflows == old overflows + [Overflow { run: conflict.run(), verdict: old verdict }]
  claim are_real(history, overflows, conflict.last + 1)
  claim is_excused_in(history, stretch, overflows, overflows[overflows.size - 1])
  claim adds_from(history, old overflows, overflows, conflict.last)
  claim @is_sound(history, stretch, overflows, conflict.last, conflict.last + 1)
  claim @refused.units - old @refused.units
    == refused_total(history, overflows, conflict.last + 1)
      - refused_total(history, overflows, conflict.last)

  proof verdict_makes_room(history, stretch, overflows, self, conflict, verdict)
  (suspects, is_refused) = (verdict.suspects(), verdict.is_refusal())
  overflow = Overflow { run: conflict.run(), verdict }
  proof one_more_overflow(history, overflows, overflow)
  proof excuse_holds(history, stretch, overflows, self, conflict, overflow)
  overflows.push(overflow)
  prove every at: Size {
    is_suspected(overflows, at) == (is_suspected(old overflows, at) or suspects.has(at))
  }

  if is_refused {
    @refused += history.fuel_through(conflict.last, conflict.last)
  }

  if suspects.has(conflict.opening.at) { @anchors.pop((a, b) => is_tighter(a, b)) }
  prove every anchor in @anchors.items() { (old @anchors).items().has(anchor) }
  prove every anchor in (old @anchors).items() {
    is_suspected(overflows, anchor.at) or @anchors.items().has(anchor)
  }

  if suspects.has(conflict.closing) { @next += 1 }
}

// Moves past a purchase that has been checked. If its reading is still trusted, runs can begin
// there.
fn Search.pass(
  edit self,
  history: History,
  stretch: [Size],
  overflows: [Overflow],
  at: Size,
  refused_before: Fuel,
) {
  proved require is_in_order(history, stretch)
    and @is_sound(history, stretch, overflows, at, at + 1)
  proved require @refused.units - refused_before.units
    == refused_total(history, overflows, at + 1) - refused_total(history, overflows, at)
  claim @is_sound(history, stretch, overflows, at + 1, at + 1)

  if stretch.get(@next) != at { return }
  anchor = Anchor(history, at, refused_before)
  @anchors.push(anchor, (a, b) => is_tighter(a, b))
  @next += 1
}

fn check_stretch(
  history: History,
  stretch: [Size],
  edit vouched: List<Bool>,
  edit overflows: List<Overflow>,
) {
  proved require is_fair(history, vouched, overflows)
  proved require hides_no_swipe(history, overflows) and shares_no_blame(overflows)
  proved require is_in_order(history, stretch) and are_real(history, overflows, stretch[0])
  claim is_fair(history, vouched, overflows)
  claim hides_no_swipe(history, overflows) and shares_no_blame(overflows)
  claim are_real(history, overflows, stretch[stretch.size - 1] + 1)
  claim adds_from(history, old overflows, overflows, stretch[0])
  claim adds_excused(history, stretch, old overflows, overflows)
  claim misses_none(history, stretch, overflows, stretch[stretch.size - 1] + 1)

  var search = Search {}
  for at in stretch[0]..stretch[stretch.size - 1] + 1 {
    // Every run from a reading that's still trusted has room so far, so no overflow has been
    // missed.
    invariant search.is_sound(history, stretch, overflows, at, at)
      and misses_none(history, stretch, overflows, at)

    if search.next == stretch.size { break }
    refused_before = search.refused
    spec earlier = overflows
    if search.conflict_at(history, stretch, overflows, at) is some(conflict) {
      verdict = conflict.verdict(history, stretch, vouched)
      suspects = verdict.suspects()
      search.settle(history, stretch, conflict, verdict, edit overflows)
      proof still_misses_none(history, stretch, earlier, overflows, at)
      proof still_excused_in(history, stretch, earlier, overflows, at)
      if suspects is [typo] {
        if typo > 0 { vouched[typo - 1] = true }
        if typo + 1 < vouched.size { vouched[typo + 1] = true }
      }
    }

    proof misses_none_at(history, stretch, overflows, search, at)
    search.pass(history, stretch, overflows, at, refused_before)
  }
}

pub fn find_overflows(history: History, standings: [Standing]) -> List<Overflow> {
  proved require trusted_are_readable(history, standings)
  claim every typo: Size, first_bad: Size {
    if agree_except(history, typo, first_bad) {
      every overflow in result {
        overflow.run.last + 1 >= first_bad or overflow.verdict.blames(typo)
      }
    }
  }

  claim hides_no_swipe(history, result)
  claim are_real(history, result, history.purchases.size)
  claim misses_none_anywhere(history, standings, result)
  claim every overflow in result { is_excused(history, standings, result, overflow) }
  claim every overflow in result {
    Marks { standings, overflows: result }.allow(history, overflow)
  }

  var vouched = List.filled_by(standings.size, at => is_vouched_for(history, standings, at))
  var overflows = List<Overflow>()
  all_stretches = stretches(history, standings)
  for index, stretch in all_stretches {
    spec earlier = overflows
    check_stretch(history, stretch, edit vouched, edit overflows)
    proof still_excused(history, standings, all_stretches, index, earlier, overflows)
  }

  proof stretches_cover_all(history, standings, all_stretches, overflows)
  spec unshared = overflows
  share_blame(history, standings, edit overflows)
  proof sharing_keeps_totals(history, unshared, overflows)
  proof sharing_keeps_marks(history, standings, unshared, overflows)
  proof sharing_keeps_excuses(history, standings, unshared, overflows)
  overflows
}
