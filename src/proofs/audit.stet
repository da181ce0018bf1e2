// Carries what's proved of the search over to the terms of rules.stet.
part of audit

// Whether the findings of no room are just these overflows.
spec fn lists_overflows(findings: [Finding], overflows: [Overflow]) -> Bool {
  (every overflow in overflows { findings.has(:no_room(overflow)) }) and every finding in findings {
    if finding is :no_room(overflow) { overflows.has(overflow) }
  }
}

spec fn lists_swipes(findings: [Finding], runs: [Run]) -> Bool {
  (every run in runs { findings.has(:swipe(run)) }) and every finding in findings {
    if finding is :swipe(run) { runs.has(run) }
  }
}

// Whether the findings list just the readings that aren't trusted, and the jumps.
spec fn lists_readings(history: History, standings: [Standing], findings: [Finding]) -> Bool {
  (every at, standing in standings {
    (standing != :trusted)
      == any finding in findings { finding is not :no_room(_) and sets_aside(finding, at) }
  })
    and (every at in 0..standings.size {
      if is_jump(history, standings, at) { has_jump_between(findings, at - 1, at) }
    })
    and every finding in findings {
      if finding is :jump(from, to) {
        is_jump(history, standings, to) and from == trusted_before(standings, to)
      }
    }
}

proof fn set_aside_matches(
  history: History,
  standings: [Standing],
  findings: [Finding],
  overflows: [Overflow],
) {
  require lists_readings(history, standings, findings), lists_overflows(findings, overflows)
  claim every at, standing in standings {
    is_set_aside(findings, at) == (standing != :trusted or verdicts.is_suspected(overflows, at))
  }
}

proof fn jumps_match(history: History, standings: [Standing], findings: [Finding]) {
  require lists_readings(history, standings, findings)
  claim every from in 0..standings.size {
    every to in from + 1..standings.size {
      if standings[from] == :trusted and standings[to] == :trusted {
        has_jump_between(findings, from, to) or are_linked(history, standings, from, to)
      }
    }
  }
}

proof fn totals_match(history: History, findings: [Finding], overflows: [Overflow], end: Int) {
  require lists_overflows(findings, overflows)
  claim every at in 0..=end {
    accepted_before(history, findings, at)
      == history.counted_before(at) - verdicts.refused_total(history, overflows, at)
  }

  decreases end

  if end > 0 { totals_match(history, findings, overflows, end - 1) }
}

proof fn accepted_was_pumped(
  history: History,
  findings: [Finding],
  trip: Trip,
  run: Run,
  end: Int,
) {
  require could_happen(history, trip), is_innocent(history, findings, trip, run)
  require run.opening <= end <= run.last
  claim accepted_before(history, findings, end) - accepted_before(history, findings, run.opening)
    <= trip.pumped[run.opening..end].sum()
  decreases end

  if end > run.opening { accepted_was_pumped(history, findings, trip, run, end - 1) }
}

proof fn no_trip_explains(history: History, findings: [Finding], trip: Trip, run: Run) {
  require lacks_room(history, findings, run)
  claim not (could_happen(history, trip) and is_innocent(history, findings, trip, run))

  if could_happen(history, trip) and is_innocent(history, findings, trip, run) {
    accepted_was_pumped(history, findings, trip, run, run.last)
    truth.pumped_fuel_fits(history, trip, run.opening, run.last, run.closing)
  }
}

proof fn runs_lack_room(history: History, findings: [Finding], overflows: [Overflow]) {
  require lists_overflows(findings, overflows)
  require verdicts.are_real(history, overflows, history.purchases.size)
  claim every finding in findings {
    if finding is :no_room(overflow) { lacks_room(history, findings, overflow.run) }
  }

  claim every trip: Trip {
    every finding in findings {
      if could_happen(history, trip) and finding is :no_room(overflow) {
        not is_innocent(history, findings, trip, overflow.run)
      }
    }
  }

  totals_match(history, findings, overflows, history.purchases.size)
  prove every trip: Trip {
    every overflow in overflows {
      not (could_happen(history, trip) and is_innocent(history, findings, trip, overflow.run))
    }
  } by {
    no_trip_explains(history, findings, trip, overflow.run)
  }
}

proof fn swipes_are_flagged(
  history: History,
  findings: [Finding],
  overflows: [Overflow],
  runs: [Run],
) {
  require lists_overflows(findings, overflows), lists_swipes(findings, runs)
  require verdicts.hides_no_swipe(history, overflows)
  require every run in runs { swipes.is_swipe(history, overflows, run) }
  require swipes.misses_no_swipe(history, overflows, runs, history.purchases.size)
  claim every at in 1..history.purchases.size {
    if is_second_swipe(history, at) {
      is_questioned(findings, at) or is_refused(findings, previous_fuel(history, at))
    }
  }

  claim every run in runs { lacks_room(history, findings, run) }
  claim every trip: Trip {
    every run in runs {
      not (could_happen(history, trip) and is_innocent(history, findings, trip, run))
    }
  }

  prove every run in runs { lacks_room(history, findings, run) } by {
    all_is_accepted(history, findings, run.opening, run.last)
  }

  prove every trip: Trip {
    every run in runs {
      not (could_happen(history, trip) and is_innocent(history, findings, trip, run))
    }
  } by {
    no_trip_explains(history, findings, trip, run)
  }
}

proof fn all_is_accepted(history: History, findings: [Finding], from: Int, end: Int) {
  require 0 <= from <= end,
    every at in from..end {
      not (truth.is_fuel(history, at) and is_refused(findings, at))
    }

  claim accepted_before(history, findings, end) - accepted_before(history, findings, from)
    == history.counted_before(end) - history.counted_before(from)
  decreases end

  if from < end { all_is_accepted(history, findings, from, end - 1) }
}

proof fn all_is_accounted_for(
  history: History,
  standings: [Standing],
  findings: [Finding],
  overflows: [Overflow],
) {
  require lists_readings(history, standings, findings), lists_overflows(findings, overflows)
  require readings.trusted_are_readable(history, standings)
  require room.misses_none_anywhere(history, standings, overflows)
  claim every from in 0..history.purchases.size {
    every to in from + 1..history.purchases.size { is_accounted_for(history, findings, from, to) }
  }

  totals_match(history, findings, overflows, history.purchases.size)
  set_aside_matches(history, standings, findings, overflows)
  jumps_match(history, standings, findings)
}

proof fn allowed_is_fair(
  history: History,
  findings: [Finding],
  marks: blame.Marks,
  overflow: Overflow,
) {
  require lists_overflows(findings, marks.overflows)
  require every at in 0..=overflow.run.last {
    accepted_before(history, findings, at) == verdicts.accepted_total(history, marks.overflows, at)
      and is_refused(findings, at) == verdicts.is_refused_by(marks.overflows, at)
      and is_set_aside(findings, at) == marks.sets_aside(at)
  }

  require marks.allow(history, overflow), verdicts.is_real(history, marks.overflows, overflow.run)
  require room.is_excused(history, marks.standings, marks.overflows, overflow)
  claim shares_blame_fairly(history, findings, overflow)

  run = overflow.run
  room.every_run_is_eased(history, marks, overflow)
  prove every from in 0..run.last {
    every earlier in 0..run.last {
      rules.fits_from(history, findings, run, from, earlier)
        == marks.fit_from(history, run, from, earlier)
    }
  }
}

proof fn blame_is_shared_fairly(
  history: History,
  standings: [Standing],
  findings: [Finding],
  overflows: [Overflow],
) {
  require lists_readings(history, standings, findings), lists_overflows(findings, overflows)
  require standings.size == history.purchases.size,
    verdicts.are_real(history, overflows, standings.size)
  require every overflow in overflows {
    blame.Marks { standings, overflows }.allow(history, overflow)
      and room.is_excused(history, standings, overflows, overflow)
  }

  claim every finding in findings {
    if finding is :no_room(overflow) { shares_blame_fairly(history, findings, overflow) }
  }

  set_aside_matches(history, standings, findings, overflows)
  spec marks = blame.Marks { standings, overflows }
  prove every overflow in overflows { shares_blame_fairly(history, findings, overflow) } by {
    allowed_is_fair(history, findings, marks, overflow)
  }
}

proof fn typos_are_blamed_fairly(
  history: History,
  standings: [Standing],
  findings: [Finding],
  overflows: [Overflow],
) {
  require lists_readings(history, standings, findings), lists_overflows(findings, overflows)
  require standings.size == history.purchases.size,
    verdicts.are_real(history, overflows, standings.size)
  require every overflow in overflows { room.is_excused(history, standings, overflows, overflow) }
  claim every finding in findings {
    if finding is :no_room(overflow) { blames_typos_fairly(history, findings, overflow) }
  }

  totals_match(history, findings, overflows, history.purchases.size)
  set_aside_matches(history, standings, findings, overflows)
  jumps_match(history, standings, findings)
  prove every overflow in overflows { blames_typos_fairly(history, findings, overflow) }
}

// Whether the suspects are in order, and all come next after the same trusted reading.
spec fn are_in_a_row(standings: [Standing], suspects: [Size], trusted: Int) -> Bool {
  (every at in suspects {
    at < standings.size
      and standings[at] is :odd | :doubtful
      and trusted_before(standings, at) == trusted
  }) and every i in 1..suspects.size { suspects[i - 1] < suspects[i] }
}

spec fn is_well_formed(standings: [Standing], finding: Finding) -> Bool {
  match finding {
    :dispute(dispute) => dispute.suspects.size > 0
      and are_in_a_row(standings, dispute.suspects, dispute.before else -1)
      and dispute.odd == dispute.suspects.filter(at => standings.get(at) == :odd)
    :unreadable(at) => standings.get(at) == :unreadable
    :too_soon(_) => false
    :over_tank(_) | :no_room(_) | :swipe(_) | :quick_pair(_) | :jump(_, _) => true
  }
}

proof fn outlier_is_alone(history: History, standings: [Standing], index: Int, dispute: Dispute) {
  require readings.trusted_are_readable(history, standings),
    readings.single_out_outliers(history, standings)
  require 0 <= index < usable(history).size, stands_out(history, index)
  require is_well_formed(standings, :dispute(dispute)), dispute.suspects.has(usable(history)[index])
  claim dispute.suspects == [usable(history)[index]] and dispute.odd == dispute.suspects

  (readable, at) = (usable(history), usable(history)[index])
  prove every i, other in readable {
    if dispute.suspects.has(other) { i == index }
  }

  prove every other in dispute.suspects { readable.has(other) and other == at }
}

proof fn disputes_follow_standings(history: History, standings: [Standing], findings: [Finding]) {
  require readings.trusted_are_readable(history, standings),
    readings.single_out_outliers(history, standings)
  require lists_readings(history, standings, findings)
  require every finding in findings { is_well_formed(standings, finding) }
  claim every at, standing in standings {
    if standing == :trusted { not is_disputed(findings, at) }
  }

  claim every at, standing in standings {
    findings.has(:unreadable(at)) == (standing == :unreadable)
  }

  claim every index, at in usable(history) {
    if stands_out(history, index) { is_singled_out(findings, at) }
  }

  prove every index, at in usable(history) {
    every finding in findings {
      if stands_out(history, index) and finding is :dispute(dispute) and dispute.suspects.has(at) {
        dispute.suspects == [at] and dispute.odd == [at]
      }
    }
  } by {
    if stands_out(history, index) and finding is :dispute(found) and found.suspects.has(at) {
      outlier_is_alone(history, standings, index, found)
    }
  }
}

proof fn nothing_to_flag(history: History, standings: [Standing], findings: [Finding], trip: Trip) {
  require is_blameless(history, trip)
  require readings.trusted_are_readable(history, standings),
    readings.single_out_outliers(history, standings)
  require lists_readings(history, standings, findings)
  require every finding in findings {
    is_well_formed(standings, finding) and match finding {
      :over_tank(at) => at < standings.size and history.purchases[at].quantity > history.capacity
      :no_room(overflow) => lacks_room(history, findings, overflow.run)
      :swipe(run) => lacks_room(history, findings, run)
      :quick_pair(later) => is_unmeasured_swipe(history, later)
      else => true
    }
  }

  claim findings.is_empty()

  prove usable(history) == range_list(0, standings.size)
  prove every at in 0..standings.size { is_in_line(history, at) and standings[at] == :trusted }
  prove every at in 0..standings.size { not is_jump(history, standings, at) }

  if findings.first() is some(:no_room(overflow)) {
    no_trip_explains(history, findings, trip, overflow.run)
  }

  if findings.first() is some(:swipe(run)) { no_trip_explains(history, findings, trip, run) }

  prove if findings.size > 0 { is_well_formed(standings, findings[0]) }
}
