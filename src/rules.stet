// The terms in which the rules are claimed of one vehicle's findings. Only claims use them, and
// they use nothing of the search that makes the findings. Amounts are in thousandths.
import ./audit { Finding }
import ./history { History }
import ./runs { Run }
import ./truth { Trip, has_reading, has_room_for, is_true, previous_fuel }
import ./verdicts { Overflow }

// Whether the purchase is flagged as having no room, with no typo to account for that.
pub spec fn is_refused(findings: [Finding], at: Int) -> Bool {
  any finding in findings {
    finding is :no_room(overflow) and overflow.run.last == at and overflow.verdict.refuses()
  }
}

// Whether the purchase is flagged as having no room, and not just by way of an odd reading.
pub spec fn is_questioned(findings: [Finding], at: Int) -> Bool {
  any finding in findings {
    match finding {
      :no_room(overflow) =>
        overflow.run.last == at and overflow.verdict is not :odd_reading(_, _, _)
      :swipe(run) => run.last == at
      else => false
    }
  }
}

// Whether the finding is IMPOSSIBLE or UNCLEAR on account of the fuel, and names this purchase.
pub spec fn calls_out(history: History, finding: Finding, at: Int) -> Bool {
  match finding {
    :over_tank(oversized) => oversized == at
    :no_room(overflow) => overflow.calls_out(at)
    :swipe(run) => run.last == at
    :quick_pair(later) => previous_fuel(history, later) == at or later == at
    :too_soon(_) | :unreadable(_) | :dispute(_) | :jump(_, _) => false
  }
}

pub spec fn is_called_out(history: History, findings: [Finding], at: Int) -> Bool {
  any finding in findings { calls_out(history, finding, at) }
}

// Whether another kind of flag does the job, for this purchase and the previous one of fuel.
pub spec fn covers_pair(history: History, findings: [Finding], later: Int) -> Bool {
  earlier = previous_fuel(history, later)
  is_refused(findings, earlier) or any finding in findings {
    match finding {
      :over_tank(at) => at == earlier or at == later
      :no_room(_) | :swipe(_) => calls_out(history, finding, later)
      else => false
    }
  }
}

pub spec fn sets_aside(finding: Finding, at: Int) -> Bool {
  match finding {
    :unreadable(unreadable) => unreadable == at
    :dispute(dispute) => any suspect in dispute.suspects { suspect == at }
    :no_room(overflow) => overflow.verdict.blames(at)
    :over_tank(_) | :too_soon(_) | :swipe(_) | :quick_pair(_) | :jump(_, _) => false
  }
}

// Whether the reading is flagged as unusable, odd or maybe mistyped.
pub spec fn is_set_aside(findings: [Finding], at: Int) -> Bool {
  any finding in findings { sets_aside(finding, at) }
}

pub spec fn has_jump_between(findings: [Finding], from: Int, to: Int) -> Bool {
  any finding in findings { finding is :jump(_, at) and from < at <= to }
}

// All the fuel bought before `end`, whatever was typed with it, except what was refused or was more
// than the tank holds.
pub spec fn accepted_before(history: History, findings: [Finding], end: Int) -> Int {
  if end <= 0 { return 0 }
  accepted_before(history, findings, end - 1)
    + if is_refused(findings, end - 1) { 0 } else { history.counted(end - 1) }
}

// The run's last purchase, and the fuel that was accepted from `from` up to it.
pub spec fn fuel_from(history: History, findings: [Finding], from: Int, run: Run) -> Int {
  accepted_before(history, findings, run.last)
    - accepted_before(history, findings, from)
    + history.counted(run.last)
}

// Whether the run has just that fuel, and it doesn't fit between the run's readings.
pub spec fn lacks_room(history: History, findings: [Finding], run: Run) -> Bool {
  fuel = fuel_from(history, findings, run.opening, run)
  has_reading(history, run.opening)
    and has_reading(history, run.closing)
    and run.amount(history) == fuel
    and not has_room_for(history, fuel, run.opening, run.closing)
}

// Whether nothing was wrong with the run on this trip. The readings at its ends were true, and all
// its fuel went in the tank, apart from purchases that were refused before its last.
pub spec fn is_innocent(history: History, findings: [Finding], trip: Trip, run: Run) -> Bool {
  is_true(history, trip, run.opening)
    and is_true(history, trip, run.closing)
    and run.last < trip.pumped.size
    and every at in run.opening..=run.last {
      trip.pumped[at] >= history.counted(at) or (at < run.last and is_refused(findings, at))
    }
}

// Whether all the accepted fuel from one reading through another fits between them, or else the
// findings give a reason not to compare the two.
pub spec fn is_accounted_for(history: History, findings: [Finding], from: Int, to: Int) -> Bool {
  fuel = accepted_before(history, findings, to + 1) - accepted_before(history, findings, from)
  is_set_aside(findings, from)
    or is_set_aside(findings, to)
    or has_jump_between(findings, from, to)
    or (has_reading(history, from)
      and has_reading(history, to)
      and has_room_for(history, fuel, from, to))
}

// Whether the run's last purchase would fit without the fuel at `earlier`. It has to fit in the run
// that's shown, and in each shorter one that begins at a reading which isn't set aside.
pub spec fn would_fit_without_fuel(
  history: History,
  findings: [Finding],
  run: Run,
  earlier: Int,
) -> Bool {
  fits_from(history, findings, run, run.opening, earlier) and every from in run.opening..run.last {
    is_set_aside(findings, from) or fits_from(history, findings, run, from, earlier)
  }
}

pub spec fn fits_from(
  history: History,
  findings: [Finding],
  run: Run,
  from: Int,
  earlier: Int,
) -> Bool {
  spared = if from <= earlier and not is_refused(findings, earlier) {
    history.counted(earlier)
  } else {
    0
  }

  has_room_for(history, fuel_from(history, findings, from, run) - spared, from, run.closing)
}

// Whether the purchase's reading is set aside, or its own lack of room was put down to a typo.
pub spec fn is_in_doubt(findings: [Finding], at: Int) -> Bool {
  is_set_aside(findings, at) or any finding in findings {
    finding is :no_room(overflow) and overflow.run.last == at and not overflow.verdict.refuses()
  }
}

// A purchase isn't impossible if it would fit without an earlier one whose reading is set aside.
// And it only shares the blame with one that's in doubt, and without which it would fit.
pub spec fn shares_blame_fairly(history: History, findings: [Finding], overflow: Overflow) -> Bool {
  run = overflow.run
  match overflow.verdict {
    :impossible => every earlier in 0..run.last {
      not (is_set_aside(findings, earlier)
        and would_fit_without_fuel(history, findings, run, earlier))
    }
    :this_or_earlier(earlier) => run.opening <= earlier < run.last
      and is_in_doubt(findings, earlier)
      and would_fit_without_fuel(history, findings, run, earlier)
    :unclear(_) | :odd_reading(_, _, _) => true
  }
}

// Lack of room is only put down to a reading at one end of the run, and only if the purchase fits
// when any other that's in good standing takes its place.
pub spec fn blames_typos_fairly(history: History, findings: [Finding], overflow: Overflow) -> Bool {
  (run, verdict) = (overflow.run, overflow.verdict)
  (verdict.refuses() or verdict.blames(run.opening) or verdict.blames(run.closing))
    and (every at: Size {
      if verdict.blames(at) { at == run.opening or at == run.closing }
    })
    and (every to in run.closing + 1..history.purchases.size {
      if verdict.blames(run.closing)
          and not is_set_aside(findings, to)
          and not has_jump_between(findings, run.opening, to) {
        has_room_for(history, fuel_from(history, findings, run.opening, run), run.opening, to)
      }
    })
    and every from in 0..run.last {
      if verdict.blames(run.opening)
          and not is_set_aside(findings, from)
          and not has_jump_between(findings, from, run.closing) {
        has_room_for(history, fuel_from(history, findings, from, run), from, run.closing)
      }
    }
}

// Whether the reading has a flag of its own, as the odd one out.
pub spec fn is_singled_out(findings: [Finding], at: Size) -> Bool {
  any finding in findings {
    finding is :dispute(dispute) and dispute.suspects == [at] and dispute.odd == [at]
  }
}

// Whether the reading is flagged for being out of order or out of range.
pub spec fn is_disputed(findings: [Finding], at: Int) -> Bool {
  any finding in findings { finding is :dispute(_) and sets_aside(finding, at) }
}
