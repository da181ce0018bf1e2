// Has each vehicle's purchases checked, and words the findings for the fleet manager.
part proofs/report

import printf
import unicode
import ./audit { Dispute, Finding }
import ./fleet { Card, Distance, Fuel, Purchase, Vehicle }
import ./history { History, Settings }
import ./pace { Pace, in_minutes }
import ./prepare { Prepared, prepare }
import ./rows { Mark, Row, counted_row, run_rows }
import ./rules { calls_out }
import ./runs { Run }
import ./screening { TooSoon }
import ./truth
import ./verdicts { Overflow }

// These are only labels. Nothing is converted.
pub table Units | fuel_label: Str | distance_label: Str | economy_label: Str | speed_label: Str {
  us            | "gal"           | "mi"                | "mpg"              | "mph"
  metric        | "L"             | "km"                | "km/L"             | "km/h"
}

fn figure<D: Decimal>(value: D) -> Text { value.text().without_trailing_zeros() }
fn Units.fuel(self, amount: Fuel) -> Text { "{figure(amount)} {@fuel_label}" }
fn Units.distance(self, amount: Distance) -> Text { "{figure(amount)} {@distance_label}" }

table Kind      | label: Str {
  impossible    | "IMPOSSIBLE"
  unclear       | "UNCLEAR"
  odd_reading   | "ODD READING"
  odometer_jump | "ODOMETER JUMP"
  not_checked   | "NOT CHECKED"
}

data Flag { kind: Kind, lines: List<Int>, title: Text, reasons: List<Text>, rows: List<Row> }

const unclear_title = "no room for this purchase, unless a reading is mistyped"

fn over_tank_flag(history: History, at: Size, units: Units) -> Flag {
  purchase = history.purchases[at]
  Flag {
    kind: :impossible,
    lines: [purchase.line],
    title: "more than the tank holds",
    reasons: [
      "An empty tank takes {units.fuel(history.capacity)}, so {units.fuel(purchase.quantity)} is "
        + "{units.fuel(purchase.quantity - history.capacity)} too much.",
    ],
    rows: [Row { purchase }],
  }
}

fn burning_text(history: History, burned: Fuel, units: Units) -> Text {
  "which burns at most {units.fuel(burned)} at {figure(history.vehicle.worst_economy)} "
    + "{units.economy_label}"
}

fn excess_text(history: History, fuel: Fuel, burned: Fuel, units: Units) -> Text {
  room = history.capacity + burned
  "Even from empty there was room for {figure(history.capacity)} + {figure(burned)} = "
    + "{units.fuel(room)}, so that's {units.fuel(fuel - room)} too much."
}

// The sums that show why a run of purchases doesn't fit.
fn overflow_reasons(history: History, run: Run, units: Units) -> List<Text> {
  opening_line = history.purchases[run.opening].line
  fuel = run.fuel(history)
  distance = history.distance(run.opening, run.closing)
  burned = history.most_burned(distance)
  omitted = if run.refused > 0 {
    ", not counting {units.fuel(run.refused)} that had no room"
  } else {
    ""
  }

  [
    "The purchases from line {opening_line} through line {history.purchases[run.last].line} "
      + "come to {units.fuel(fuel)}{omitted}.",
    "From line {opening_line} to line {history.purchases[run.closing].line} is "
      + "{units.distance(distance)}, {burning_text(history, burned, units)}.",
    excess_text(history, fuel, burned, units),
  ]
}

fn overflow_rows(
  history: History,
  run: Run,
  others: [Size] = [],
  marks: [(Size, Mark)] = [],
) -> List<Row> {
  run_rows(history, run.opening, run.last, [run.last, run.closing] + others, marks)
}

// This follows the word "in".
fn reach_text(pace: Pace, elapsed: Duration, units: Units) -> Text {
  "{figure(in_minutes(elapsed))} min, plus {pace.slack} for the clocks, the most at "
    + "{pace.top_speed} {units.speed_label} is {units.distance(pace.reach(elapsed))}"
}

fn too_soon_flag(history: History, found: TooSoon, units: Units) -> Flag {
  pace = history.pace else panic("nothing is too soon without a top speed")
  (first, purchase) = (history.purchases[found.opening], found.purchase)
  elapsed = purchase.time - first.time
  fuel = history.fuel_through(found.opening, found.place - 1) + purchase.quantity
  burned = pace.most_burned(elapsed, history.vehicle.worst_economy)
  Flag {
    kind: :impossible,
    lines: [purchase.line],
    title: "too soon to have made room",
    reasons: [
      "The purchases from line {first.line} through line {purchase.line} "
        + "come to {units.fuel(fuel)}.",
      "In {reach_text(pace, elapsed, units)}, {burning_text(history, burned, units)}.",
      excess_text(history, fuel, burned, units),
    ],
    rows: run_rows(history, found.opening, found.place) + [Row { purchase }],
  }
}

fn agreement_text(history: History, from: Size, to: Size, units: Units) -> Text {
  "Lines {history.purchases[from].line} and {history.purchases[to].line} agree with each other, "
    + "{units.distance(history.distance(from, to))} apart."
}

fn no_room_flag(history: History, overflow: Overflow, units: Units) -> Flag {
  run = overflow.run
  line = history.purchases[run.last].line
  sums = overflow_reasons(history, run, units)
  match overflow.verdict {
    :impossible => Flag {
      kind: :impossible,
      lines: [line],
      title: "not driven far enough to make room",
      reasons: sums + ["No single mistyped reading explains this."],
      rows: overflow_rows(history, run),
    }
    :odd_reading(before, typo, after) => Flag {
      kind: :odd_reading,
      lines: [history.purchases[typo].line],
      title: "mistyped, or else line {line} had no room",
      reasons: sums + [
        agreement_text(history, before, after, units),
        "Without the marked reading the fuel fits, so it still counts.",
      ],
      rows: overflow_rows(history, run, others: [before, after], marks: [(typo, :odd)]),
    }
    :this_or_earlier(at) => Flag {
      kind: :unclear,
      lines: [history.purchases[at].line, line],
      title: "no room for both of these purchases",
      reasons: sums + [
        "Line {line} would fit without the {units.fuel(history.purchases[at].quantity)} on line "
          + "{history.purchases[at].line}, which is already in doubt.",
      ],
      rows: overflow_rows(history, run, others: [at]),
    }
    :unclear(suspects) => Flag {
      kind: :unclear,
      lines: [line],
      title: unclear_title,
      reasons: sums
        + ["A typo in one marked reading would also explain it, so the fuel still counts."],
      rows: overflow_rows(history, run, marks: suspects.map(at => (at, Mark.doubtful))),
    }
  }
}

// This marks no reading, since the one that's in doubt has its own flag.
fn swipe_flag(history: History, run: Run, units: Units) -> Flag {
  Flag {
    kind: :unclear,
    lines: [history.purchases[run.last].line],
    title: unclear_title,
    reasons: overflow_reasons(history, run, units)
      + ["One of those two readings is already in doubt, so the fuel still counts."],
    rows: overflow_rows(history, run),
  }
}

fn quick_pair_flag(history: History, at: Size, units: Units) -> Flag {
  from = history.follows(at) else panic("a pair has an earlier purchase")
  (earlier, later) = (history.purchases[from], history.purchases[at])
  fuel = earlier.quantity + later.quantity
  Flag {
    kind: :unclear,
    lines: [earlier.line, later.line],
    title: "more than a tankful within an hour",
    reasons: [
      "Lines {earlier.line} and {later.line} come to {units.fuel(fuel)}, and their readings don't "
        + "show how far it was driven.",
      "An empty tank takes {units.fuel(history.capacity)}, so "
        + "{units.fuel(fuel - history.capacity)} had to be burned between them.",
    ],
    rows: [Row { purchase: earlier }, Row { purchase: later }],
  }
}

fn unreadable_flag(history: History, at: Size) -> Flag {
  purchase = history.purchases[at]
  Flag {
    kind: :odd_reading,
    lines: [purchase.line],
    title: "the odometer is blank or isn't a usable number",
    reasons: ["The reading was set aside, but not the purchase."],
    rows: [Row { purchase }],
  }
}

// Says how two readings disagree, or returns none if they don't.
fn disagreement_text(history: History, from: Size, to: Size, units: Units) -> Text? {
  span = "From line {history.purchases[from].line} to line {history.purchases[to].line}"
  distance = history.distance(from, to)
  match try history.disagreement(from, to) {
    :backward => "{span} the odometer goes back {units.distance(-distance)}."
    :too_far => {
      tanks = to - from
      "{span} is {units.distance(distance)}, but the most on "
        + "{tanks.with_noun("full tank", "full tanks")} is {units.distance(history.range() * tanks)}. "
        + "Was fuel bought without the card?"
    }
    :too_fast => {
      pace = history.pace else panic("nothing is too fast without a top speed")
      "{span} is {units.distance(distance)}, but in "
        + "{reach_text(pace, history.elapsed(from, to), units)}."
    }
  }
}

fn dispute_flag(history: History, dispute: Dispute, units: Units) -> Flag {
  var shown = List<Size>(), rows = List<Row>()
  if dispute.before is some(at) { shown.push(at) }
  shown.extend(dispute.suspects)
  if dispute.after is some(at) { shown.push(at) }

  odd = Set.of(dispute.odd)
  var reasons = List<Text>()
  for index, at in shown {
    rows.push(
      if at == dispute.before or at == dispute.after {
        Row { purchase: history.purchases[at] }
      } else {
        counted_row(history, at, if odd.has(at) { :odd } else { :doubtful })
      }
    )

    if index > 0 and disagreement_text(history, shown[index - 1], at, units) is some(reason) {
      reasons.push(reason)
    }
  }

  if dispute.before is some(from) and dispute.after is some(to) and not history.disagree(from, to) {
    reasons.push(agreement_text(history, from, to, units))
  }

  if not dispute.suspects.any(at => history.exceeds_tank(at)) {
    reasons.push("The fuel bought with a marked reading still counts.")
  }

  is_settled = dispute.odd.size == dispute.suspects.size
  Flag {
    kind: if is_settled { :odd_reading } else { :unclear },
    lines: dispute.suspects.map(at => history.purchases[at].line),
    title: if is_settled { "probably mistyped" } else { "these readings can't all be right" },
    reasons,
    rows,
  }
}

fn jump_flag(history: History, from: Size, to: Size, units: Units) -> Flag {
  Flag {
    kind: :odometer_jump,
    lines: [history.purchases[to].line],
    title: "the readings carry on from a different figure",
    reasons: [
      disagreement_text(history, from, to, units) else panic("a jump's ends disagree"),
      "The purchases before and after this were checked separately.",
    ],
    rows: [Row { purchase: history.purchases[from] }, Row { purchase: history.purchases[to] }],
  }
}

fn flag_for(history: History, finding: Finding, units: Units) -> Flag {
  claim result.kind.label == label_for(finding) and result.lines == lines_for(history, finding)
  claim every at, purchase in history.purchases {
    if calls_out(history, finding, at) {
      result.kind is :impossible | :unclear and result.lines.has(purchase.line)
    }
  }

  match finding {
    :over_tank(at) => over_tank_flag(history, at, units)
    :too_soon(found) => too_soon_flag(history, found, units)
    :no_room(overflow) => no_room_flag(history, overflow, units)
    :swipe(run) => swipe_flag(history, run, units)
    :quick_pair(later) => quick_pair_flag(history, later, units)
    :unreadable(at) => unreadable_flag(history, at)
    :dispute(dispute) => dispute_flag(history, dispute, units)
    :jump(from, to) => jump_flag(history, from, to, units)
  }
}

fn unknown_vehicle_flag(card: Card) -> Flag {
  Flag {
    kind: :not_checked,
    lines: [],
    title: "no tank size or economy",
    reasons: ["This vehicle isn't in the vehicles file."],
    rows: card.purchases.map(purchase => Row { purchase }),
  }
}

fn heading(history: History, units: Units) -> Text {
  vehicle = history.vehicle
  "{vehicle.name}: tank {units.fuel(vehicle.tank)} ({figure(history.capacity)} with tolerance), "
    + "{figure(vehicle.worst_economy)} to {figure(vehicle.best_economy)} {units.economy_label}"
}

fn Flag.headline(self) -> Text {
  claim is_headed(result.bytes, @kind.label, @lines)

  lines = match @lines {
    [] => ""
    [line] => ", line {line}"
    else => ", lines {@lines.map(line => "{line}").join(", ")}"
  }

  "  {@kind.label}{lines}: {@title}\n"
}

// Every row is padded to the widest. This is enough for a time with nanoseconds and an offset.
const widest_cell = 40

// Control characters have no width until they're replaced, so that comes first.
fn table_cell(typed: Str) -> Text {
  unicode.truncate(printf.replace_control_chars(typed), widest_cell)
}

fn Flag.text(self, units: Units) -> Text {
  claim is_headed(result.bytes, @kind.label, @lines)

  var text = @headline()
  for reason in @reasons { text += "    {reason}\n" }

  var cells: List<List<Text>> = [["line", "time", units.fuel_label, "odometer"]]
  for row in @rows {
    purchase = row.purchase
    cells.push([
      "{purchase.line}",
      table_cell(purchase.time_as_written),
      if purchase.is_fuel { figure(purchase.quantity) } else { "not fuel" },
      table_cell(purchase.reading_as_typed),
      row.ending(),
    ])
    if row.omitted_after > 0 { cells.push(["", "({row.omitted_after} more)"]) }
  }

  for line in unicode.format_table(cells, [:right, :left, :right, :right]).lines() {
    text += "      {line.trim_end()}\n"
  }

  text
}

pub type Report {
  pub readonly text: Text = "",
  kinds: List<Kind> = [],
  pub readonly sections: ProofOnly<List<Section>> = proof_only([]),
}

pub fn Report.has_flags(self) -> Bool { not @kinds.is_empty() }

fn Report.add_heading(edit self, heading: Str) {
  @text += "{printf.replace_control_chars(heading)}\n\n"
}

fn Report.add_flag(edit self, flag: Flag, units: Units) {
  claim (old @text).bytes.is_prefix_of(@text.bytes)
    and is_headed(@text.bytes[old @text.size..], flag.kind.label, flag.lines)
  claim @kinds == old @kinds + [flag.kind] and @sections == old @sections

  @text += "{flag.text(units)}\n"
  @kinds.push(flag.kind)
}

fn Report.add_section(
  edit self,
  vehicle: read Vehicle?,
  card: Card,
  settings: Settings,
  units: Units,
) {
  claim @sections.size == old @sections.size + 1
    and @sections == old @sections + [@sections[@sections.size - 1]]
  claim @sections[@sections.size - 1].reports_on(vehicle, card, settings)
  claim @text.bytes == (old @text).bytes + @sections[@sections.size - 1].text()
  claim @kinds.size == old @kinds.size + @sections[@sections.size - 1].flags.size

  spec start = @text.size
  listed = vehicle else {
    @add_heading(card.vehicle_name)
    spec middle = @text.size
    @add_flag(unknown_vehicle_flag(card), units)
    @sections = proof_only(
      @sections + [
        Section {
          history: none,
          prepared: none,
          findings: [],
          heading: @text.bytes[start..middle],
          flags: [@text.bytes[middle..]],
        },
      ]
    )
    return
  }

  rows = History(listed, card.purchases, settings)
  spec whole = rows
  prepared = prepare(rows)
  history = prepared.history
  findings = audit.all_findings(prepared)
  if not findings.is_empty() { @add_heading(heading(history, units)) }
  spec var section = Section {
    history: whole,
    prepared,
    findings,
    heading: @text.bytes[start..],
    flags: [],
  }

  for index, finding in findings {
    invariant @text.bytes == (old @text).bytes + section.text() and @sections == old @sections
    invariant section.history == whole
      and section.prepared == prepared
      and section.findings == findings
    invariant section.flags.size == index and @kinds.size == old @kinds.size + index
    invariant every i in 0..index {
      is_headed(section.flags[i], label_for(findings[i]), lines_for(history, findings[i]))
    }

    spec end = @text.size
    @add_flag(flag_for(history, finding, units), units)
    spec section = Section { ..section, flags: section.flags + [@text.bytes[end..]] }
  }

  @sections = proof_only(@sections + [section])
}

// Checks every card, and lists the flags by vehicle, in order of name.
pub fn report(
  vehicles: Map<Text, Vehicle>,
  cards: Map<Text, Card>,
  settings: Settings,
  units: Units,
) -> Report {
  // The text is a section for each card, with its audit's flags, and then the summary.
  claim result.sections.flat_map(section => section.text()).is_prefix_of(result.text.bytes)
  claim result.sections.size == cards.size and every i, key in cards.keys().sorted() {
    cards.get(key) is some(card)
      and result.sections[i].reports_on(vehicles.get(key), card, settings)
  }

  claim result.has_flags() == any section in result.sections { section.flags.size > 0 }

  var report = Report {}, purchase_count = 0, not_fuel_count = 0
  keys = cards.keys().sorted()
  for index, key in keys {
    invariant report.text.bytes == report.sections.flat_map(section => section.text())
    invariant report.sections.size == index and every i in 0..index {
      cards.get(keys[i]) is some(card)
        and report.sections[i].reports_on(vehicles.get(keys[i]), card, settings)
    }

    card = cards.get(key) else panic("the key came from this map")
    purchase_count += card.purchases.size
    not_fuel_count += card.purchases.count(purchase => not purchase.is_fuel)
    report.add_section(vehicles.get(key), card, settings, units)
  }

  not_fuel = if not_fuel_count > 0 { " ({not_fuel_count.with_commas()} not fuel)" } else { "" }
  report.text += "{purchase_count.with_noun("purchase", "purchases")}{not_fuel} for "
    + "{cards.size.with_noun("vehicle", "vehicles")}. {tally(report.kinds)}\n"
  report
}

fn tally(kinds: [Kind]) -> Text {
  if kinds.is_empty() { return "Nothing to flag." }
  counts = Kind.all
    .filter(kind => kinds.has(kind))
    .map(kind => "{kinds.count(each => each == kind)} {kind.label.lower_ascii()}")
  "Flags: {counts.join(", ")}."
}
