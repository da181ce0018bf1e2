import ./fleet { Quantity, Reading }
import ./history { Tolerance }
import ./tests/helpers/samples

// Checks that each flag has a reason with a figure in it, and lists the purchases that it names.
fn expect_figures(vehicle: Vehicle, stops: [(Quantity, Reading?)], tolerance: Tolerance) {
  pause = each(24h, 5m)
  var purchases = List<Purchase>()
  for at, (quantity, reading) in stops {
    purchases.push(Purchase {
      ..samples.purchase(quantity, none),
      reading,
      line: at + 2,
      time: Moment.epoch() + pause * at,
    })
  }

  expect_figures_in(prepare(History(Vehicle { ..vehicle, top_speed: none }, purchases, Settings {
    tolerance,
  })))

  expect_figures_in(prepare(History(vehicle, purchases, Settings {
    tolerance,
    top_speed: 75,
    slack: 15,
  })))
}

fn expect_figures_in(prepared: Prepared) {
  for finding in audit.all_findings(prepared) {
    flag = flag_for(prepared.history, finding, :us)
    expect not flag.lines.is_empty()
    expect flag.lines.all(line => flag.rows.any(row => row.purchase.line == line))
    expect finding is :unreadable(_)
      or flag.reasons.any(reason => reason.contains(" gal") or reason.contains(" mi"))
    expect flag.text(:us).starts_with("  {flag.kind.label}, line")
  }
}

test "every flag shows its figures, for any numbers that the files allow" (
  vehicle: Vehicle,
  stops: List<(Quantity, Reading?)>,
  tolerance: Tolerance,
) {
  expect_figures(vehicle, stops, tolerance)
}

type Gallons = Int where 5 <= it <= 26
type Step = Int where -10 <= it <= 70

fn expect_figures_for_van(steps: [(Gallons, Step)]) {
  var stops = List<(Quantity, Reading?)>(), miles = 1_000_000
  for (gallons, step) in steps {
    miles += step * 10
    stops.push((Fuel(gallons), Distance(miles)))
  }

  expect_figures(samples.van(), stops, 0)
}

test "every flag shows its figures, in a crowded history" (steps: List<(Gallons, Step)>) {
  expect_figures_for_van(steps)
}

test "a purchase that a flag names is listed, even from the middle of a long run" {
  expect_figures_for_van([
    (5, 0),
    (10, 2),
    (6, 2),
    (7, 2),
    (7, 0),
    (26, 6),
    (5, 4),
    (5, 7),
    (5, 5),
    (5, 7),
    (5, 10),
    (5, 0),
    (5, 0),
    (5, 0),
    (5, 0),
  ])
}
