// Gives the verdict on a run that doesn't fit.
//
// A typo can be in order and in range, and still shorten a run. So before a purchase is called
// impossible, the readings at both ends of its run are tried as typos.
part proofs/typos

import ./fleet { Fuel }
import ./history { History }
import ./readings { Standing }
import ./runs { Anchor, Run, fits, has_room_from }
import ./truth { agree_except, rise_except }
import ./verdicts { Verdict }

// A run that doesn't fit, and what would take the place of either of its readings.
pub data Conflict {
  opening: Anchor,
  last: Size,
  closing: Size,
  refused: Fuel,       // the total so far
  runner_up: Anchor?,  // the next tightest anchor
  beyond: Size?,       // the trusted reading after `closing`
}
  where opening.at < last <= closing
    and not (runner_up is some(other) and other.at == opening.at)
    and not (beyond is some(at) and at <= closing)

pub fn Conflict.run(self) -> Run { @opening.run(@last, @closing, @refused) }

type Theory =
  | ruled_out
  | possible   // the purchase fits, but the next is in trouble with or without it
  | borne_out  // the purchase fits, and so does the next

// Tries the theory that the reading at `typo`, one of the run's ends, is wrong and the fuel is
// right.
fn Conflict.try_typo(self, history: History, typo: Size) -> Theory {
  claim every first_bad: Size {
    if agree_except(history, typo, first_bad)
        and @last + 1 < first_bad
        and (typo == @opening.at or typo == @closing) {
      result == :borne_out
    }
  }

  claim if result != :ruled_out { @fits_without_reading(history, typo) }

  opening: Anchor? = if typo == @opening.at { @runner_up } else { @opening }
  closing: Size? = if typo == @closing { @beyond } else { @closing }
  if not fits(history, opening, @last, closing, @refused) { return :ruled_out }

  // Moving a reading takes room from its other side, so the next purchase has to fit too.
  has_own_reading = @last == @closing
  next_closing = if has_own_reading { @beyond } else { closing }
  own: Anchor? = if has_own_reading and typo != @last {
    Anchor(history, @last, @refused)
  } else {
    none
  }

  if fits(history, opening, @last + 1, next_closing, @refused)
      and fits(history, own, @last + 1, next_closing, @refused) {
    return :borne_out
  }

  // The next purchase only tells against the typo if it would fit without this one's fuel.
  typed_closing: Size? = if has_own_reading { @beyond } else { @closing }
  refused = @refused + history.fuel_through(@last, @last)
  if fits(history, @opening, @last + 1, typed_closing, refused) { :ruled_out } else { :possible }
}

// `stretch` has the trusted readings around the run, and `vouched` says which are taken as right.
pub fn Conflict.verdict(self, history: History, stretch: [Size], vouched: [Bool]) -> Verdict {
  claim every typo in [@opening.at, @closing] {
    every first_bad: Size {
      if agree_except(history, typo, first_bad) and @last + 1 < first_bad and not vouched[typo] {
        result.blames(typo)
      }
    }
  }

  claim if result is :odd_reading(_, _, _) { history.is_hour_after_previous(@last) }
  claim @is_answered_by(history, result)
  claim if result is :unclear(suspects) { suspects.size > 0 }
  claim result is not :this_or_earlier(_)

  var suspects = List<Size>()
  if not vouched[@opening.at] and @try_typo(history, @opening.at) != :ruled_out {
    suspects.push(@opening.at)
  }

  if not vouched[@closing] and @try_typo(history, @closing) != :ruled_out {
    suspects.push(@closing)
  }

  if suspects.is_empty() { return :impossible }

  // No room soon after the previous purchase is just what a second swipe looks like, so it's no
  // reason to single out a reading. Clocks aren't trusted enough to rule a typo out, though.
  if suspects is [typo]
      and @try_typo(history, typo) == :borne_out
      and not history.is_soon_after_previous(@last) {
    index = stretch.partition_point(at => at < typo)

    // Each step of a stretch gets the slack, so readings two steps apart can still be out of reach.
    if 0 < index < stretch.size - 1
        and not history.disagree(stretch[index - 1], stretch[index + 1]) {
      return :odd_reading(stretch[index - 1], typo, stretch[index + 1])
    }
  }

  :unclear(suspects)
}

// A reading that helped to single out its neighbor is taken as right. Otherwise each could excuse
// the next, and a string of purchases with no driving between them would never be impossible.
pub fn is_vouched_for(history: History, standings: [Standing], at: Size) -> Bool {
  claim if rise_except(history, at) { not result }

  (at > 0 and is_odd_without(history, standings, at - 1, at))
    or (at + 1 < standings.size and is_odd_without(history, standings, at + 1, at))
}

// Whether the reading at `at` is odd, in a way that a typo at `neighbor` wouldn't account for.
// Being too far from another reading isn't enough, since that may be true of a vehicle that had
// other fuel.
fn is_odd_without(history: History, standings: [Standing], at: Size, neighbor: Size) -> Bool {
  claim if rise_except(history, neighbor) and at != neighbor { not result }

  if standings[at] != :odd { return false }
  for other in max(at - 2, 0)..min(at + 3, standings.size) {
    if other == neighbor or other == at { continue }
    if history.disagreement(min(at, other), max(at, other)) == :backward { return true }
  }

  false
}
