// Checks the rules on lack of room for any tank, economy and tolerance, to the last thousandth. The
// judge is a plain simulation of the tank, which shares no arithmetic with the code.
import random
import /src/audit { Finding }
import /src/fleet { Distance, DistancePerFuel, Fuel, TopSpeed, Vehicle }
import /src/history { History, Settings, Tolerance }
import /src/input
import /src/report
import /src/runs { Run }
import ./helpers/reports { flags_of }
import ./helpers/samples
import /src/verdicts { Overflow, Verdict }

// Amounts are in thousandths.
data Stop { fuel: Int, reading: Int? }

data Case {
  tank: Int,
  tolerance: Tolerance,
  worst: Int,
  best: Int,
  stops: List<Stop>,
  pause: Duration = 24h,
  top_speed: TopSpeed? = none,
}

fn Case.settings(self) -> Settings { Settings { tolerance: @tolerance, top_speed: @top_speed } }

fn Case.capacity(self) -> Int { (@tank * (100 + @tolerance) + 99) / 100 }

// Every number of digits is as likely as any other.
fn draw_amount(edit rng: random.Rng, most_digits: Int) -> Int {
  1 + rng.below(Int(10).pow(1 + rng.below(most_digits)))
}

// Most drives burn what's then bought, and some are too short by a thousandth, or by a lot.
fn draw_case(edit rng: random.Rng) -> Case {
  (tank, worst) = (draw_amount(edit rng, 9), draw_amount(edit rng, 6))
  best = worst + rng.below(3 * worst)
  var case = Case { tank, tolerance: rng.below(101), worst, best, stops: [] }
  var odometer = 1000
  for at in 0..rng.below(14) {
    fuel = if at == 0 or rng.below(8) == 0 {
      case.capacity() + rng.below(3) - 1
    } else {
      rng.below(case.capacity() + 1)
    }

    burned = match rng.below(6) {
      0 => 0
      1 => rng.below(fuel + 1)
      2 => max(fuel - 1, 0)
      else => fuel
    }

    odometer += burned * worst / 1000 + rng.below(2)
    reading: Int? = match rng.below(12) {
      0 | 1 => none
      2 => samples.as_read(rng.below(2 * odometer))
      else => odometer
    }

    case.stops.push(Stop { fuel, reading })
  }

  case
}

fn Case.findings(self) -> List<Finding> {
  vehicle = Vehicle {
    name: "Truck",
    tank: Fuel.units(@tank),
    worst_economy: DistancePerFuel.units(@worst),
    best_economy: DistancePerFuel.units(@best),
  }

  purchases = @stops.map(
    stop => samples.purchase(Fuel.units(stop.fuel), stop.reading.map(n => Distance.units(n)))
  )
  audit.audit(History(vehicle, samples.spaced(purchases, @pause), @settings()))
}

// Whether these stops fit in a tank that began empty. Fuel is kept as the distance that it's good
// for, so nothing is rounded. The driver is allowed anything less than a thousandth over the brim.
fn Case.holds(self, stops: [Stop]) -> Bool {
  var level = 0, driven: Int? = none
  for at, stop in stops {
    // With no reading, the vehicle drives only as far as it can use, up to the next one.
    ahead = stops[at..].filter_map(later => later.reading).first()
    burned = if (driven, ahead) is (some(from), some(to)) {
      min(to * 1000 - from, level)
    } else {
      level
    }

    level += stop.fuel * @worst - burned
    if level >= (@capacity() + 1) * @worst { return false }
    driven = stop.reading.map(reading => reading * 1000) else driven.map(from => from + burned)
  }

  true
}

// Whether the run's last purchase fits, by the readings at its ends and any that are left between.
fn Case.holds_run(self, left: [Stop], run: Run) -> Bool {
  var stops = copy left
  for at in [run.opening, run.closing] { stops[at].reading = @stops[at].reading }
  for at in run.last + 1..=run.closing { stops[at].fuel = 0 }
  @holds(stops[run.opening..=run.closing])
}

fn with_no_fuel_at(stops: [Stop], at: Size) -> List<Stop> {
  var left = copy stops
  left[at].fuel = 0
  left
}

// Takes out what each flag objects to, checking the flag as it goes, and then checks what's left.
fn Case.expect_rules(self) {
  findings = @findings()
  marked = findings.flat_map(finding => samples.suspects_of(finding)).sorted()
  var left = copy @stops
  for at in marked { left[at].reading = none }
  for at, stop in @stops {
    expect findings.has(:over_tank(at)) == (stop.fuel > @capacity())
    if stop.fuel > @capacity() { left[at].fuel = 0 }
  }

  var excused: Size? = none
  for finding in findings {
    :no_room(overflow) = finding else continue
    run = overflow.run
    expect not @holds_run(left.map(stop => Stop { ..stop, reading: none }), run)
    if not overflow.verdict.is_refusal() {
      excused = run.last
      continue
    }

    latest = marked.last_where(at => at < run.last and @holds_run(with_no_fuel_at(left, at), run))
    match overflow.verdict {
      :this_or_earlier(earlier) => {
        expect earlier == latest or earlier == excused
        expect @holds_run(with_no_fuel_at(left, earlier), run)
      }
      else => expect latest is none
    }

    left[run.last].fuel = 0
    excused = none
  }

  var start = 0
  for finding in findings {
    :jump(from, to) = finding else continue
    expect @holds(left[start..=from])
    start = to
  }

  expect @holds(left[start..])
}

test "the flags agree with a simulated tank" (seed: u64) {
  var rng = random.new(seed)
  for _ in 0..40 { draw_case(edit rng).expect_rules() }
}

test "the flags agree with a simulated tank, where readings come too fast" (seed: u64) {
  var rng = random.new(seed)
  for _ in 0..20 {
    Case { ..draw_case(edit rng), pause: 1h, top_speed: draw_amount(edit rng, 2) }.expect_rules()
  }
}

test "the drawn histories get every verdict" {
  var rng = random.new(1), verdicts = List<Verdict>()
  for _ in 0..200 {
    for finding in draw_case(edit rng).findings() {
      if finding is :no_room(overflow) { verdicts.push(overflow.verdict) }
    }
  }

  expect verdicts.count(verdict => verdict is :impossible) >= 10
  expect verdicts.count(verdict => verdict is :this_or_earlier(_)) >= 10
  expect verdicts.count(verdict => verdict is :unclear(_)) >= 10
  expect verdicts.count(verdict => verdict is :odd_reading(_, _, _)) >= 10
}

fn decimal(thousandths: Int) -> Text {
  digits = "{thousandths / 1000}.{(thousandths % 1000).zero_pad(3)}"
  digits.without_trailing_zeros()
}

// The purchases file has the newest first.
fn Case.line(self, at: Size) -> Int { @stops.size - at + 1 }

fn Case.time(self, at: Size) -> Moment { Moment.epoch() + @pause * at }

fn Case.report_text(self) -> Text {
  var rows = "vehicle,time,quantity,odometer\n"
  for at, stop in reverse @stops {
    typed = stop.reading.map(reading => decimal(reading)) else ""
    rows += "Truck,{@time(at)},{decimal(stop.fuel)},{typed}\n"
  }

  vehicles = input.read_vehicles(
    "vehicle,tank,min_economy,max_economy\nTruck,{decimal(@tank)},{decimal(@worst)},{decimal(@best)}\n"
  )
  report.report(vehicles, input.read_cards(rows), @settings(), :us).text
}

fn Case.miles(self, from: Size, to: Size) -> Int {
  (some(start), some(end)) =
    (@stops[from].reading, @stops[to].reading) else panic("a flag compares readings")
  end - start
}

// What the flag has to say of two readings that disagree. It's empty if they don't.
fn Case.disagreement(self, from: Size, to: Size) -> Text {
  (miles, most) = (@miles(from, to), (@capacity() * @best + 999) / 1000 * (to - from))
  span = "From line {@line(from)} to line {@line(to)}"
  if miles < 0 { return "{span} the odometer goes back {decimal(-miles)} mi." }
  if miles <= most { return "" }
  tanks = if to - from == 1 { "1 full tank" } else { "{to - from} full tanks" }
  "{span} is {decimal(miles)} mi, but the most on {tanks} is {decimal(most)} mi."
}

// The phrases that a finding's flag has to contain. `left` has only the fuel that still counts.
fn Case.figures(self, left: [Stop], finding: Finding) -> List<Text> {
  capacity = decimal(@capacity())
  match finding {
    :over_tank(at) => {
      fuel = @stops[at].fuel
      ["takes {capacity} gal, so {decimal(fuel)} gal is {decimal(fuel - @capacity())} gal too much"]
    }
    :no_room(Overflow { run, .. }) | :swipe(run) => {
      fuel = left[run.opening..=run.last].sum(stop => stop.fuel)
      miles = @miles(run.opening, run.closing)
      burned = (miles * 1000 + @worst - 1) / @worst
      room = @capacity() + burned
      [
        "line {@line(run.opening)} through line {@line(run.last)} come to {decimal(fuel)} gal",
        "line {@line(run.opening)} to line {@line(run.closing)} is {decimal(miles)} mi",
        "at most {decimal(burned)} gal at {decimal(@worst)} mpg",
        "{capacity} + {decimal(burned)} = {decimal(room)} gal, so that's {decimal(fuel - room)} gal",
      ]
    }
    :quick_pair(at) => {
      fuel = @stops[at - 1].fuel + @stops[at].fuel
      [
        "Lines {@line(at - 1)} and {@line(at)} come to {decimal(fuel)} gal",
        "takes {capacity} gal, so {decimal(fuel - @capacity())} gal had to be burned",
      ]
    }
    :dispute(dispute) => {
      var shown = copy dispute.suspects
      if dispute.before is some(at) { shown.insert(0, at) }
      if dispute.after is some(at) { shown.push(at) }
      List.filled_by(shown.size - 1, i => @disagreement(shown[i], shown[i + 1]))
    }
    :too_soon(_) => panic("these cases aren't screened")
    :jump(from, to) => [@disagreement(from, to)]
    :unreadable(at) => ["{@line(at)}  {@time(at)}"]
  }
}

// The lines of the rows that a flag marks with an arrow.
fn marked_lines(flag: Str) -> List<Int> {
  flag.lines().filter(row => row.contains("<- ")).filter_map(row => row.words().first()?.to_int())
}

// A reader has to be able to tell which fuel counts. So a row that's over the tank says that it
// doesn't, if it's marked or its table is added up, and nothing says that a marked one's does.
fn Case.expect_uncounted_rows(self, finding: Finding, flag: Str) {
  var marks_oversized = false
  for row in flag.lines() {
    line = row.words().first()?.to_int() else continue
    is_oversized = @stops[@stops.size + 1 - line].fuel > @capacity()
    is_marked = row.contains("<- ")
    expect row.ends_with(" (over the tank, not counted)")
      == (is_oversized and (is_marked or flag.contains("The purchases from line")))
    if is_oversized and is_marked { marks_oversized = true }
  }

  expect flag.contains("The fuel bought with a marked reading still counts.")
    == (finding is :dispute(_) and not marks_oversized)
}

fn Case.expect_figures(self) {
  findings = @findings()
  flags = flags_of(@report_text())
  expect flags.size == findings.size

  var left =
    @stops.map(stop => if stop.fuel > @capacity() { Stop { ..stop, fuel: 0 } } else { stop })
  for index, finding in findings {
    phrases = @figures(left, finding)
    expect phrases.any(phrase => not phrase.is_empty())
    for phrase in phrases { expect flags[index].contains(phrase) }
    @expect_uncounted_rows(finding, flags[index])
    if finding is not :unreadable(_) {
      expect marked_lines(flags[index]) == samples.suspects_of(finding).map(at => @line(at))
    }

    if finding is :no_room(overflow) and overflow.verdict.is_refusal() {
      left[overflow.run.last].fuel = 0
    }
  }
}

test "from the files to the report, every flag has the right figures and marks" (seed: u64) {
  var rng = random.new(seed)
  for _ in 0..10 {
    case = draw_case(edit rng)
    case.expect_figures()
    Case { ..case, pause: 5m }.expect_figures()
  }
}
