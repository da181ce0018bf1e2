// Purchases with the same time are taken in the direction of the whole file.
import random
import server/scenarios { CommandResult }
import /src/history { Settings }
import ./helpers/command { run_on }
import ./helpers/drawn { at_60_mph_by_day, draw_honest_fills, report_for }
import ./helpers/reports { headlines }

test "in a newest-first file, equal times are taken from the bottom up" with scenarios {
  rows = """
    Van 1,2026-03-03 00:00,24,51380
    Van 1,2026-03-03 00:00,24,51020
    Van 1,2026-03-02 00:00,24,50660
    Van 1,2026-03-02 00:00,20,50300
    Van 1,2026-03-01 00:00,25,50000
    Van 2,2026-03-03 00:00,20,17350
    Van 2,2026-03-03 00:00,20,17000
    """
  expect run_on(rows, "--top-speed 75 --clock-slack 1440")
    == CommandResult { stdout: "7 purchases for 2 vehicles. Nothing to flag.\n" }
}

test "unless more of the file's times go back than forward, they keep its order" with scenarios {
  rows = """
    Van 1,2026-03-02 00:00,20,50300
    Van 1,2026-03-02 00:00,20,50600
    Van 1,2026-03-01 00:00,20,50000
    Van 2,2026-03-01 00:00,20,17000
    Van 2,2026-03-02 00:00,20,17300
    Van 2,2026-03-02 00:00,20,17600
    """
  expect run_on(rows) == CommandResult { stdout: "6 purchases for 2 vehicles. Nothing to flag.\n" }
}

test "an honest van has nothing to flag, whichever way its file runs" (seed: u64) {
  var rng = random.new(seed)
  (fills, settings) = (draw_honest_fills(edit rng), each(Settings {}, at_60_mph_by_day))
  expect headlines(report_for(fills, settings)) == []

  // A file of just one day has nothing to show which way it runs.
  if fills.any(fill => fill.minute > 0) {
    expect headlines(report_for(fills.reversed(), settings)) == []
  }
}
