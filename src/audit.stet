// Decides what to flag in one vehicle's history.
part proofs/audit

import ./blame
import ./history { History }
import ./prepare { Prepared }
import ./readings { Standing, are_linked, is_jump, trusted_before }
import ./room
import ./rules { accepted_before, blames_typos_fairly, has_jump_between, is_accounted_for }
import ./rules { is_disputed, is_innocent, is_refused, is_set_aside, is_singled_out, lacks_room }
import ./rules { covers_pair, is_called_out, is_questioned, sets_aside, shares_blame_fairly }
import ./runs { Run }
import ./screening { TooSoon }
import ./swipes { Swipes }
import ./truth { Trip, agree_except, could_happen, explained_readings_agree, explains }
import ./truth { is_blameless, is_in_line, is_second_swipe, is_unmeasured_swipe }
import ./truth { has_one_typo, previous_fuel, readings_disagree, stands_out, usable }
import ./verdicts { Overflow }

// Readings in a row that aren't trusted, and the trusted ones on either side.
pub data Dispute {
  before: Size?,
  suspects: List<Size>,
  odd: List<Size>,  // the suspects that are singled out
  after: Size?,
}

pub type Finding =
  | over_tank(Size)
  | too_soon(TooSoon)
  | no_room(Overflow)
  | swipe(Run)  // no room soon after the previous purchase, by a reading that's set aside
  | quick_pair(later: Size)  // over a tankful within an hour, an unknown distance apart
  | unreadable(Size)
  | dispute(Dispute)
  | jump(from: Size, to: Size)  // trusted readings that disagree, as when an odometer is replaced

// The purchase that a finding is listed at. One that's too soon has no position of its own, so it
// goes by the next that remains.
fn Finding.position(self) -> Size {
  match self {
    :over_tank(at) | :quick_pair(at) | :unreadable(at) | :jump(_, at) => at
    :too_soon(found) => found.place
    :no_room(overflow) => overflow.run.last
    :swipe(run) => run.last
    :dispute(dispute) => dispute.suspects[0]
  }
}

fn dispute(
  standings: [Standing],
  before: Size?,
  take suspects: List<Size>,
  after: Size?,
) -> Finding {
  odd = suspects.filter(at => standings[at] == :odd)
  :dispute(Dispute { before, suspects, odd, after })
}

fn reading_findings(history: History, standings: [Standing]) -> List<Finding> {
  claim every finding in result {
    finding is not (:over_tank(_) | :no_room(_) | :swipe(_) | :quick_pair(_))
  }

  claim lists_readings(history, standings, result)
  claim every finding in result { is_well_formed(standings, finding) }

  var findings = List<Finding>(), suspects = List<Size>()
  var last_trusted: Size? = none
  for at, standing in standings {
    invariant are_in_a_row(standings, suspects, trusted_before(standings, at))
    invariant (last_trusted else -1) == trusted_before(standings, at)
    invariant every other: Size {
      (other < at and standings[other] != :trusted)
        == (suspects.has(other) or is_set_aside(findings, other))
    }

    invariant every other in 0..at {
      if is_jump(history, standings, other) { has_jump_between(findings, other - 1, other) }
    }

    invariant every finding in findings {
      if finding is :jump(from, to) {
        is_jump(history, standings, to) and from == trusted_before(standings, to)
      }
    }

    match standing {
      :unreadable => findings.push(:unreadable(at))
      :odd | :doubtful => suspects.push(at)
      :trusted => {
        if not suspects.is_empty() {
          findings.push(dispute(standings, last_trusted, replace(edit suspects, []), at))
        }

        if last_trusted is some(from) and history.disagree(from, at) {
          findings.push(:jump(from, at))
        }

        last_trusted = at
      }
    }
  }

  if not suspects.is_empty() {
    findings.push(dispute(standings, last_trusted, suspects, none))
  }

  findings
}

// Adds the purchases that are bigger than the tank, and sorts everything into one list. The sort is
// stable, so a pair comes after the other findings at its later purchase.
fn all_in_order(
  history: History,
  take of_readings: List<Finding>,
  overflows: [Overflow],
  hidden: [Run],
  pairs: [Size],
) -> List<Finding> {
  proved require every finding in of_readings {
    finding is not (:over_tank(_) | :no_room(_) | :swipe(_) | :quick_pair(_))
  }

  claim every at: Size {
    result.has(:over_tank(at))
      == (at < history.purchases.size and history.purchases[at].quantity > history.capacity)
  }

  claim lists_overflows(result, overflows) and lists_swipes(result, hidden)
  claim every at: Size { result.has(:quick_pair(at)) == pairs.has(at) }
  claim every finding in old of_readings { result.has(finding) }
  claim every finding in result {
    finding is :over_tank(_) | :no_room(_) | :swipe(_) | :quick_pair(_)
      or (old of_readings).has(finding)
  }

  var findings = List<Finding>()
  for at in 0..history.purchases.size {
    invariant every finding: Finding {
      findings.has(finding)
        == (finding is :over_tank(done)
          and done < at
          and history.purchases[done].quantity > history.capacity)
    }

    if history.exceeds_tank(at) { findings.push(:over_tank(at)) }
  }

  findings.append(of_readings)
  findings.append(overflows.map(overflow => Finding.no_room(overflow)))
  findings.append(hidden.map(run => Finding.swipe(run)))
  findings.append(pairs.map(later => Finding.quick_pair(later)))
  findings.sort_by(finding => finding.position())
  findings
}

pub fn audit(history: History) -> List<Finding> {
  // A purchase is reported as bigger than the tank exactly when it is.
  claim every at, purchase in history.purchases {
    result.has(:over_tank(at)) == (purchase.quantity > history.capacity)
  }

  // If at most one reading is wrong, then any lack of room is put down to that reading, from any
  // starting level, until the purchase just before the first bad one. So with no bad purchase
  // nothing is impossible for lack of room, and with no typo either, no lack of room is reported at
  // all.
  claim every trip: Trip, typo: Size, first_bad: Size {
    if explains(history, trip, typo, first_bad) {
      every finding in result {
        if finding is :no_room(overflow) and overflow.run.last + 1 < first_bad {
          overflow.verdict.blames(typo)
        }
      }
    }
  }

  // The same goes for a typo on several rows of one fill, which `with_fills_joined` leaves as one.
  claim every finding in result {
    if has_one_typo(history) and finding is :no_room(overflow) { not overflow.verdict.refuses() }
  }

  // A run that's flagged doesn't fit, and has all the fuel that wasn't already refused, even if it
  // was bought with a mistyped reading.
  claim every finding in result {
    if finding is :no_room(overflow) { lacks_room(history, result, overflow.run) }
  }

  // So whatever really happened, from any starting level, with any number of typos and bad
  // purchases, something that no earlier flag accounts for is wrong with that run.
  claim every trip: Trip {
    every finding in result {
      if could_happen(history, trip) and finding is :no_room(overflow) {
        not is_innocent(history, result, trip, overflow.run)
      }
    }
  }

  // No overflow goes unmentioned. Fuel that was bought with a mistyped reading counts here too.
  claim every from in 0..history.purchases.size {
    every to in from + 1..history.purchases.size { is_accounted_for(history, result, from, to) }
  }

  // No purchase is impossible if it would fit without an earlier one whose reading is set aside.
  claim every finding in result {
    if finding is :no_room(overflow) { shares_blame_fairly(history, result, overflow) }
  }

  // Nor is a purchase let off by a typo that wouldn't make room for it.
  claim every finding in result {
    if finding is :no_room(overflow) { blames_typos_fairly(history, result, overflow) }
  }

  // A reading that stands out from its neighbors is the one that's singled out, and one that's in
  // line with them is never disputed.
  claim every index, at in usable(history) {
    if stands_out(history, index) {
      is_singled_out(result, at)
        and every other in max(index - 1, 0)..min(index + 2, usable(history).size) {
          other == index or not is_disputed(result, usable(history)[other])
        }
    }
  }

  claim every index, at in usable(history) {
    if is_in_line(history, index) { not is_disputed(result, at) }
  }

  // A jump stops purchases from being compared, so it's only found where two readings disagree, and
  // neither is disputed, and there's no good one between them.
  claim every finding in result {
    if finding is :jump(from, to) {
      from < to
        and readings_disagree(history, from, to)
        and not is_disputed(result, from)
        and not is_disputed(result, to)
        and every at in from + 1..to { is_set_aside(result, at) }
    }
  }

  // A reading is flagged as unusable exactly when it is.
  claim every at, purchase in history.purchases {
    result.has(:unreadable(at)) == (purchase.reading is none)
  }

  // An honest history has nothing to flag, if its readings are right and never a tank's range
  // apart, or out of reach.
  claim every trip: Trip {
    if is_blameless(history, trip) { result.is_empty() }
  }

  // Lack of room less than an hour after the previous purchase is never just an odd reading.
  claim every finding in result {
    if finding is :no_room(overflow) and overflow.verdict is :odd_reading(_, _, _) {
      history.is_hour_after_previous(overflow.run.last)
    }
  }

  // And setting a reading aside never hides a second swipe.
  claim every at in 1..history.purchases.size {
    if is_second_swipe(history, at) {
      is_questioned(result, at) or is_refused(result, previous_fuel(history, at))
    }
  }

  // No starting level explains a run that's flagged that way, either.
  claim every trip: Trip {
    every finding in result {
      if finding is :swipe(run) {
        not history.is_hour_after_previous(run.last)
          and not (could_happen(history, trip) and is_innocent(history, result, trip, run))
      }
    }
  }

  // Nor does typing something that leaves the distance unknown hide a second swipe.
  claim every at in 1..history.purchases.size {
    if is_unmeasured_swipe(history, at) {
      is_called_out(history, result, previous_fuel(history, at))
        or is_called_out(history, result, at)
    }
  }

  // Such a pair gets a flag of its own exactly when no other does the job.
  claim every at: Size {
    result.has(:quick_pair(at))
      == (is_unmeasured_swipe(history, at) and not covers_pair(history, result, at))
  }

  // Only the screening calls a purchase too soon.
  claim every finding in result { finding is not :too_soon(_) }

  prove every trip: Trip, typo: Size, first_bad: Size {
    if explains(history, trip, typo, first_bad) { agree_except(history, typo, first_bad) }
  } by {
    explained_readings_agree(history, trip, typo, first_bad)
  }

  standings = readings.standings(history)
  of_readings = reading_findings(history, standings)
  overflows = room.find_overflows(history, standings)
  Swipes { hidden, pairs } = swipes.find_swipes(history, overflows)
  findings = all_in_order(history, of_readings, overflows, hidden, pairs)

  proof runs_lack_room(history, findings, overflows)
  proof all_is_accounted_for(history, standings, findings, overflows)
  proof blame_is_shared_fairly(history, standings, findings, overflows)
  proof typos_are_blamed_fairly(history, standings, findings, overflows)
  proof swipes_are_flagged(history, findings, overflows, hidden)
  proof disputes_follow_standings(history, standings, findings)
  prove every trip: Trip {
    if is_blameless(history, trip) { findings.is_empty() }
  } by {
    nothing_to_flag(history, standings, findings, trip)
  }

  findings
}

// The audit of the remaining purchases, with those that came too soon at their places. The sort is
// stable, so each comes before the findings at the next purchase.
pub fn all_findings(prepared: Prepared) -> List<Finding> {
  claim is_permutation(
    result,
    prepared.too_soon.map(found => Finding.too_soon(found)) + audit(prepared.history),
  )
  claim if prepared.too_soon.is_empty() { result == audit(prepared.history) }

  of_remaining = audit(prepared.history)
  if prepared.too_soon.is_empty() { return of_remaining }

  var findings = prepared.too_soon.map(found => Finding.too_soon(found))
  findings.append(of_remaining)
  findings.sort_by(finding => finding.position())
  findings
}
