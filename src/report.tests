import ./fleet { Quantity, Reading }
import ./samples

// Checks that each flag has a reason with a figure in it, and lists the purchases that it names.
fn expect_figures(vehicle: Vehicle, stops: [(Quantity, Reading?)], tolerance: Tolerance) {
  var purchases = List<Purchase>()
  for at, (quantity, reading) in stops {
    purchases.push(Purchase {
      ..samples.purchase(quantity, none),
      reading,
      line: at + 2,
      time: Moment.epoch() + 24h * at,
    })
  }

  history = History(vehicle, purchases, tolerance)
  for finding in audit.audit(history) {
    flag = flag_for(history, finding, :us)
    expect not flag.lines.is_empty()
    expect flag.lines.all(line => flag.rows.any(row => row.purchase.line == line))
    expect finding is :unreadable(_)
      or flag.reasons.any(reason => reason.contains(" gal") or reason.contains(" mi"))
    expect flag.text(:us).starts_with("  {flag.kind.label}, line")
  }
}

test "every flag shows its figures, for any numbers that the files allow" (
  vehicle: Vehicle,
  stops: List<(Quantity, Reading?)>,
  tolerance: Tolerance,
) {
  expect_figures(vehicle, stops, tolerance)
}

type Gallons = Int where 5 <= it <= 26
type Step = Int where -10 <= it <= 70

test "every flag shows its figures, in a crowded history" (steps: List<(Gallons, Step)>) {
  var stops = List<(Quantity, Reading?)>(), miles = 1_000_000
  for (gallons, step) in steps {
    miles += step * 10
    stops.push((Fuel(gallons), Distance(miles)))
  }

  expect_figures(samples.van(), stops, 0)
}
