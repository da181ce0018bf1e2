// Builds histories for the tests, and reads their findings.
import /src/audit { Finding }
import /src/fleet { Fuel, Distance, Purchase, Vehicle }
import /src/history { History, Settings }
import /src/readings
import /src/room
import /src/verdicts { Overflow, Verdict }

// A full tank takes the van between 250 and 625 miles.
pub fn van() -> Vehicle {
  Vehicle { name: "Van", tank: 25, worst_economy: 10, best_economy: 25 }
}

pub fn purchase(quantity: Fuel, reading: Distance?) -> Purchase {
  Purchase {
    line: 0,
    time: Moment.epoch(),
    time_as_written: "",
    quantity,
    reading: if reading is some(distance) { distance } else { none },
    reading_as_typed: "",
  }
}

// The reading that a drawn number gives, once it's typed and read.
pub fn as_read(typed: Int?) -> Int? {
  if typed == 0 { none } else { typed }
}

// Reads stops such as "20@10400 5@?", which is 20 gallons at 10,400 miles and 5 with no reading.
pub fn van_history(stops: Str) -> History {
  purchases = stops.words().map(stop => {
    (quantity, some(reading)) = stop.cut('@') else panic("a stop has an @")
    purchase(Fuel.read(quantity) else panic("a stop has a quantity"), Distance.read(reading))
  })

  daily_history(purchases)
}

// The same purchases, with this long between each and the next.
pub fn spaced(take purchases: List<Purchase>, pause: Duration) -> List<Purchase> {
  for at in 0..purchases.size { purchases[at].time = Moment.epoch() + pause * at }
  purchases
}

pub fn daily_history(take purchases: List<Purchase>) -> History {
  History(van(), spaced(purchases, 24h), Settings {})
}

pub fn overflows_in(history: History) -> List<Overflow> {
  room.find_overflows(history, readings.standings(history))
}

// The position of each purchase that has no room, and its verdict.
pub fn verdicts_for(stops: Str) -> List<(Size, Verdict)> {
  overflows_in(van_history(stops)).map(overflow => (overflow.run.last, overflow.verdict))
}

// The readings that a finding sets aside.
pub fn suspects_of(finding: Finding) -> List<Size> {
  match finding {
    :dispute(dispute) => dispute.suspects
    :no_room(overflow) => overflow.verdict.suspects()
    :unreadable(at) => [at]
    :over_tank(_) | :too_soon(_) | :swipe(_) | :quick_pair(_) | :jump(_, _) => []
  }
}
