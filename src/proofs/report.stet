// What the report has to say for each finding. Only claims use this, and it spells out the labels
// for itself.
part of report

spec fn label_for(finding: Finding) -> Str {
  match finding {
    :over_tank(_) | :too_soon(_) => "IMPOSSIBLE"
    :no_room(overflow) => match overflow.verdict {
      :impossible => "IMPOSSIBLE"
      :unclear(_) | :this_or_earlier(_) => "UNCLEAR"
      :odd_reading(_, _, _) => "ODD READING"
    }
    :swipe(_) | :quick_pair(_) => "UNCLEAR"
    :unreadable(_) => "ODD READING"
    :dispute(dispute) => if dispute.odd.size == dispute.suspects.size {
      "ODD READING"
    } else {
      "UNCLEAR"
    }
    :jump(_, _) => "ODOMETER JUMP"
  }
}

// The lines of the purchases file that the finding's flag has to name.
spec fn lines_for(history: History, finding: Finding) -> [Int] {
  named: [Int] = match finding {
    :too_soon(found) => return [found.purchase.line]
    :over_tank(at) | :unreadable(at) | :jump(_, at) => [at]
    :no_room(overflow) => match overflow.verdict {
      :impossible | :unclear(_) => [overflow.run.last]
      :this_or_earlier(earlier) => [earlier, overflow.run.last]
      :odd_reading(_, typo, _) => [typo]
    }
    :swipe(run) => [run.last]
    :quick_pair(later) => [truth.previous_fuel(history, later), later]
    :dispute(dispute) => dispute.suspects
  }

  named.map(at => if 0 <= at < history.purchases.size { history.purchases[at].line } else { 0 })
}

// Whether a flag's text begins with this label and these lines.
spec fn is_headed(text: [u8], label: Str, lines: [Int]) -> Bool {
  listed = lines.map(line => signed_decimal(line)).join(", ".bytes)
  match lines {
    [] => "  {label}: ".bytes.is_prefix_of(text)
    [line] => "  {label}, line {line}: ".bytes.is_prefix_of(text)
    else => ("  {label}, lines ".bytes + listed + ": ".bytes).is_prefix_of(text)
  }
}

// What was found for one vehicle, and the text that it added to the report.
pub spec data Section {
  history: History?,  // none if the vehicle isn't listed
  prepared: Prepared?,
  findings: [Finding],
  heading: [u8],
  flags: [[u8]],
}

pub spec fn Section.text(self) -> [u8] { @heading + @flags.flat_map(flag => flag) }

// Whether the section has a flag for each finding of the audit of this card, in order. A vehicle
// that isn't listed has one flag.
pub spec fn Section.reports_on(self, vehicle: Vehicle?, card: Card, settings: Settings) -> Bool {
  some(listed) = vehicle else return @flags is [flag] and is_headed(flag, "NOT CHECKED", [])
  (some(history), some(prepared)) = (@history, @prepared) else return false
  history.is_of(listed, card.purchases, settings)
    and prepare(history) returns _
    and prepare(history) == prepared
    and audit.all_findings(prepared) returns _
    and audit.all_findings(prepared) == @findings
    and @flags.size == @findings.size
    and every i, finding in @findings {
      is_headed(@flags[i], label_for(finding), lines_for(prepared.history, finding))
    }
}
