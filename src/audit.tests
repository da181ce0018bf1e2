// Checks the audit against a van that's really driven, and against a plain simulation of its tank.
// Both work in whole gallons, and share no arithmetic with the code.
import ./fleet { Distance, Fuel }
import ./history { Settings }
import ./tests/helpers/samples { as_read, suspects_of }

const tank = 25
const worst_mpg = 10

type Gallons = Int where 0 <= it <= 25
type Mpg = Int where 10 <= it <= 25
type Miles = Int where 0 <= it <= 3000

data Stop { gallons: Int, miles: Int? }

fn history_of(stops: [Stop]) -> History {
  purchases =
    stops.map(stop => samples.purchase(Fuel(stop.gallons), stop.miles.map(n => Distance(n))))
  samples.daily_history(purchases)
}

fn findings_for(stops: [Stop]) -> List<Finding> { audit(history_of(stops)) }

// A drive and the purchase that ends it. Small numbers, which are generated most often, give the
// tightest histories: the worst economy, and a tank that's filled to the brim.
data Leg { burn: Gallons, mpg: Mpg, left_unfilled: Gallons }

fn honest_trip(starting_level: Gallons, legs: [Leg]) -> List<Stop> {
  var level: Int = starting_level, miles = 1000
  var stops = List<Stop>()
  for leg in legs {
    burned = min(leg.burn, level)
    miles += burned * leg.mpg
    level -= burned
    gallons = max(tank - leg.left_unfilled - level, 0)
    level += gallons
    stops.push(Stop { gallons, miles })
  }

  stops
}

test "an honest trip has nothing to flag" (starting_level: Gallons, legs: List<Leg>) {
  expect findings_for(honest_trip(starting_level, legs)).is_empty()
}

test "one typo gets at most one flag, which names it" (
  starting_level: Gallons,
  legs: List<Leg>,
  typed: Miles?,
) {
  trip = honest_trip(starting_level, legs)
  for typo, stop in trip {
    miles = stop.miles else panic("an honest trip has every reading")
    for wrong in [as_read(typed), miles - 200, miles - 30, miles + 30, miles + 200, miles * 10] {
      var stops = copy trip
      stops[typo].miles = wrong
      findings = findings_for(stops)
      expect findings.size <= 1
      expect findings.all(finding => suspects_of(finding).has(typo))
    }
  }
}

test "every wild typo between two good pairs is singled out" (
  starting_level: Gallons,
  legs: List<Leg>,
) {
  var stops = honest_trip(starting_level, legs)
  var expected = List<Finding>()
  for typo in 2..stops.size - 2 by 3 {
    stops[typo].miles = 1_000_000 * typo
    expected.push(:dispute(Dispute {
      before: typo - 1,
      suspects: [typo],
      odd: [typo],
      after: typo + 1,
    }))
  }

  expect findings_for(stops) == expected
}

// Whether the fuel fits from this starting level, burning all that the distances allow. Where a
// reading is missing, the miles up to the next one are driven as soon as they'd help. Fuel is kept
// as the miles that it's good for, so nothing is rounded.
fn tank_holds(stops: [Stop], starting_level: Int) -> Bool {
  var level = starting_level * worst_mpg, driven_to: Int? = none
  for at, stop in stops {
    ahead = stops[at..].filter_map(later => later.miles).first()
    spare = if (driven_to, ahead) is (some(from), some(to)) { to - from } else { level }

    burned = if at == 0 { 0 } else { min(spare, level) }
    level += stop.gallons * worst_mpg - burned
    if level > tank * worst_mpg { return false }
    driven_to = stop.miles else driven_to.map(from => from + burned)
  }

  true
}

// Any purchases at all, with readings in tens of miles that mostly rise.
data Wild { gallons: WildGallons, tens_driven: WildTens, typed_tens: Tens?, is_typed: Rarely }
type WildGallons = Int where 0 <= it <= 27
type WildTens = Int where 0 <= it <= 30
type Tens = Int where 0 <= it <= 300
type Rarely = Int where 0 <= it <= 5

fn wild_stops(wilds: [Wild]) -> List<Stop> {
  var stops = List<Stop>(), tens = 100
  for wild in wilds {
    tens += wild.tens_driven
    miles: Int? = if wild.is_typed == 3 { wild.typed_tens.map(n => n * 10) } else { tens * 10 }
    stops.push(Stop { gallons: wild.gallons, miles: as_read(miles) })
  }

  stops
}

test "no starting level explains a run that's flagged" (wilds: List<Wild>) {
  stops = wild_stops(wilds)
  var counted =
    stops.map(stop => if stop.gallons > tank { Stop { ..stop, gallons: 0 } } else { stop })
  for finding in findings_for(stops) {
    :no_room(overflow) = finding else continue

    // Only the readings at the ends are used, since the others might be wrong.
    run = overflow.run
    var flagged = copy counted[run.opening..=run.closing]
    for at in 1..flagged.size - 1 { flagged[at].miles = none }
    for at in run.last - run.opening + 1..flagged.size { flagged[at].gallons = 0 }
    for level in 0..=tank { expect not tank_holds(flagged, level) }
    expect run.fuel(history_of(stops)) == Fuel(flagged.sum(stop => stop.gallons))
    if overflow.verdict.is_refusal() { counted[run.last].gallons = 0 }
  }
}

test "what's left once the flags are taken out could have happened" (wilds: List<Wild>) {
  stops = wild_stops(wilds)
  var left = copy stops
  var jumps = List<(Size, Size)>()
  for finding in findings_for(stops) {
    for at in suspects_of(finding) { left[at].miles = none }
    match finding {
      :over_tank(at) => {
        expect stops[at].gallons > tank
        left[at].gallons = 0
      }
      :no_room(overflow) => if overflow.verdict.is_refusal() { left[overflow.run.last].gallons = 0 }
      :jump(from, to) => jumps.push((from, to))
      :too_soon(_) | :swipe(_) | :quick_pair(_) | :dispute(_) | :unreadable(_) => {}
    }
  }

  expect left.all(stop => stop.gallons <= tank)
  var start = 0
  for (from, to) in jumps {
    expect tank_holds(left[start..=from], 0)
    start = to
  }

  expect tank_holds(left[start..], 0)
}

test "miles driven on other fuel never cast doubt on a purchase" (legs: List<(Leg, Miles)>) {
  var stops = honest_trip(0, legs.map(((leg, _)) => leg))
  var extra = 0
  for at, (_, miles_on_other_fuel) in legs {
    extra += miles_on_other_fuel
    stops[at].miles = stops[at].miles.map(miles => miles + extra)
  }

  expect findings_for(stops).all(finding => finding is :dispute(_) | :jump(_, _))
}

test "one typo beside miles driven on other fuel is blamed for any lack of room" (legs: List<Leg>) {
  trip = honest_trip(0, legs)
  for gap in 1..trip.size {
    var driven = copy trip
    for at in gap..trip.size { driven[at].miles = trip[at].miles.map(miles => miles + 700) }

    // The typo repeats a nearby reading, which can put it on the wrong side of the gap.
    (first, end) = (max(gap - 2, 0), min(gap + 2, trip.size))
    for typo in first..end {
      for repeated in first..end {
        var stops = copy driven
        stops[typo].miles = driven[repeated].miles
        for finding in findings_for(stops) {
          if finding is :no_room(_) { expect suspects_of(finding).has(typo) }
        }
      }
    }
  }
}

test "a swipe with a wild or blank reading never gets a good purchase called impossible" (
  starting_level: Gallons,
  legs: List<Leg>,
  gallons: Gallons,
) {
  trip = honest_trip(starting_level, legs)
  for swipe in 0..=trip.size {
    for miles in [none, some(1_000_000)] {
      var stops = copy trip
      stops.insert(swipe, Stop { gallons, miles })
      for finding in findings_for(stops) {
        if finding is :no_room(overflow) and overflow.verdict == :impossible {
          expect overflow.run.last == swipe
        }
      }
    }
  }
}

// Whether the run's last purchase fits without the fuel at `earlier`. The run keeps the readings at
// its ends, which are the ones that its flag shows.
fn fits_without_fuel(stops: [Stop], marked: [Size], run: Run, earlier: Size) -> Bool {
  var left = copy stops
  for at in marked {
    if at != run.opening and at != run.closing { left[at].miles = none }
  }

  left[earlier].gallons = 0
  for at in run.last + 1..=run.closing { left[at].gallons = 0 }
  tank_holds(left[run.opening..=run.closing], 0)
}

fn expect_blame_is_shared(stops: [Stop]) {
  findings = findings_for(stops)
  marked = findings.flat_map(finding => suspects_of(finding)).sorted()
  var counted =
    stops.map(stop => if stop.gallons > tank { Stop { ..stop, gallons: 0 } } else { stop })
  var excused: Size? = none
  for finding in findings {
    :no_room(overflow) = finding else continue
    run = overflow.run
    if not overflow.verdict.is_refusal() {
      excused = run.last
      continue
    }

    latest =
      marked.filter(at => at < run.last and fits_without_fuel(counted, marked, run, at)).last()
    match overflow.verdict {
      // The previous purchase with no room goes first, if it was put down to a typo.
      :this_or_earlier(earlier) => {
        expect earlier == latest or earlier == excused
        expect fits_without_fuel(counted, marked, run, earlier)
      }
      else => expect latest is none
    }

    counted[run.last].gallons = 0
    excused = none
  }
}

test "the latest set-aside purchase that would make room shares the blame" (wilds: List<Wild>) {
  expect_blame_is_shared(wild_stops(wilds))
}

// Short drives, with a third of the readings blank.
data Crowded { gallons: Gallons, tens_driven: CrowdedTens, kind: OneOfThree }
type CrowdedTens = Int where 0 <= it <= 20
type OneOfThree = Int where 0 <= it <= 2

test "the blame is shared in a crowded history too" (crowd: List<Crowded>) {
  var stops = List<Stop>(), miles = 1000
  for stop in crowd {
    miles += stop.tens_driven * 10
    stops.push(Stop { gallons: stop.gallons, miles: if stop.kind == 1 { none } else { miles } })
  }

  expect_blame_is_shared(stops)
}

table Pause | length: Duration {
  instant   | 0s
  minutes   | 5m
  near_hour | 3599s
  hour      | 1h
  days      | 96h
}

// The pairs that have to be flagged as more than a tankful within an hour, given the other flags.
fn quick_pairs(stops: [Stop], pauses: [Pause], findings: [Finding]) -> List<Finding> {
  var covered = List<Size>()
  for finding in findings {
    if finding is :swipe(run) { covered.push(run.last) }
    :no_room(Overflow { run, verdict }) = finding else continue
    match verdict {
      :impossible => covered.extend([run.last, run.last + 1])
      :this_or_earlier(earlier) => covered.extend([earlier, run.last, run.last + 1])
      :unclear(_) => covered.push(run.last)
      :odd_reading(_, _, _) => {}
    }
  }

  var pairs = List<Finding>()
  for at in 1..stops.size {
    (earlier, later) = (stops[at - 1], stops[at])
    is_measured = (earlier.miles, later.miles) is (some(from), some(to)) and 0 <= to - from <= 625
    if pauses[at] is :instant | :minutes | :near_hour
        and max(earlier.gallons, later.gallons) <= tank < earlier.gallons + later.gallons
        and not is_measured
        and not covered.has(at) {
      pairs.push(:quick_pair(at))
    }
  }

  pairs
}

test "times only matter to lack of room within an hour, where a reading is in doubt" (
  steps: List<(Wild, Pause)>,
) {
  stops = wild_stops(steps.map(((wild, _)) => wild))
  var purchases = copy history_of(stops).purchases
  for at in 1..steps.size {
    purchases[at].time = purchases[at - 1].time + steps[at].1.length
  }

  var expected = findings_for(stops)
  for edit finding in expected {
    if finding is :no_room(overflow)
        and overflow.verdict is :odd_reading(_, typo, _)
        and steps[overflow.run.last].1 is :instant | :minutes | :near_hour {
      finding = :no_room(Overflow { run: overflow.run, verdict: :unclear([typo]) })
    }
  }

  findings = audit(History(samples.van(), purchases, Settings {}))
  expect findings.filter(finding => finding is not (:swipe(_) | :quick_pair(_))) == expected
  expect findings.filter(finding => finding is :quick_pair(_))
    == quick_pairs(stops, steps.map(((_, pause)) => pause), findings)

  marked = expected.flat_map(finding => suspects_of(finding))
  counted = stops.map(stop => if stop.gallons > tank { Stop { ..stop, gallons: 0 } } else { stop })
  for finding in findings {
    :swipe(run) = finding else continue
    expect steps[run.last].1 is :instant | :minutes | :near_hour
    expect marked.has(run.opening) or marked.has(run.closing)
    expect tank_holds(counted[run.opening..run.last], 0)
    expect not tank_holds(counted[run.opening..=run.last], 0)
    expect not expected.any(other => other is :no_room(overflow) and overflow.run.last == run.last)
  }
}

// The purchases that are flagged for lack of room, if the one at `swipe` comes five minutes after
// the previous one.
fn lacking_room(stops: [Stop], swipe: Size) -> List<Size> {
  var purchases = copy history_of(stops).purchases
  purchases[swipe].time = purchases[swipe - 1].time + 5m
  audit(History(samples.van(), purchases, Settings {})).filter_map(finding => match finding {
    :no_room(overflow) => some(overflow.run.last)
    :swipe(run) => some(run.last)
    else => none
  })
}

test "a second swipe is flagged just when it has no room, wherever a long drive falls" (
  legs: List<Leg>,
  gallons: Gallons,
) {
  trip = honest_trip(0, legs.first_items(10))
  for swipe in 1..=trip.size {
    for gap in 0..=trip.size {
      var stops = copy trip
      for at in gap..trip.size { stops[at].miles = trip[at].miles.map(miles => miles + 700) }
      stops.insert(swipe, Stop { gallons, miles: stops[swipe - 1].miles })
      expect lacking_room(stops, swipe).has(swipe) == not tank_holds(stops[..=swipe], 0)
    }
  }
}

test "one typo only looks like a hidden swipe if it's marked, and at one end of the run" (
  legs: List<Leg>,
) {
  trip = honest_trip(0, legs.first_items(10))
  for typo, stop in trip {
    for slip in [-700, -200, -30, 30, 200, 700] {
      var stops = copy trip
      stops[typo].miles = stop.miles.map(miles => miles + slip)
      var purchases = copy history_of(stops).purchases
      for edit purchase in purchases { purchase.time = Moment.epoch() }
      findings = audit(History(samples.van(), purchases, Settings {}))
      for finding in findings {
        :swipe(run) = finding else continue
        expect typo == run.opening or typo == run.closing
        expect findings.any(other => suspects_of(other).has(typo))
      }
    }
  }
}
