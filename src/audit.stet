// Decides what to flag in one vehicle's history. A position is an index into its purchases.
import ./history { History }

pub type Finding = over_tank(Size)

pub fn audit(history: History) -> List<Finding> {
  var findings = List<Finding>()
  for at in 0..history.purchases.size {
    if history.exceeds_tank(at) { findings.push(:over_tank(at)) }
  }

  findings
}
