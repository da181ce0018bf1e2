// Finds the odometer readings that are out of order, or too far from their neighbors.
//
// An explanation of a history keeps some readings and calls the rest typos. The cheapest ones are
// found as shortest paths, from each end, and a reading is trusted only if all of them keep it.
import ./history { History }
import ./truth { has_reading, readings_disagree }

pub type Standing =
  | trusted   // every best explanation keeps it
  | odd       // none does
  | doubtful  // some do
  | unreadable

// One typo is likelier than a lasting jump, which is likelier than two typos. Lack of room only
// breaks ties: room.stet deals with it.
const typo_cost = 4
const jump_cost = 6
const no_room_cost = 1

// Three typos in a row cost as much as a jump away and a jump back, so they're left to that.
const longest_step = 3

// The cost of going from one kept reading to the next. Node 0 is the start of the history, node n
// is the reading at readable[n - 1], and the last node is the end.
fn step_cost(history: History, readable: [Size], from_node: Size, to_node: Size) -> Int {
  typos = (to_node - from_node - 1) * typo_cost
  if from_node == 0 or to_node > readable.size { return typos }

  (from, to) = (readable[from_node - 1], readable[to_node - 1])
  if history.disagree(from, to) { return typos + jump_cost }
  if history.has_room(history.fuel_through(from, to), from, to) {
    typos
  } else {
    typos + no_room_cost
  }
}

pub spec fn trusted_are_readable(history: History, standings: [Standing]) -> Bool {
  standings.size == history.purchases.size and every at, standing in standings {
    (standing == :unreadable) == not has_reading(history, at)
  }
}

// The position of the latest trusted reading before `end`, or -1.
pub spec fn trusted_before(standings: [Standing], end: Int) -> Int {
  claim -1 <= result < max(end, 0)

  if not (0 < end <= standings.size) { return -1 }
  if standings[end - 1] == :trusted { end - 1 } else { trusted_before(standings, end - 1) }
}

pub spec fn is_jump(history: History, standings: [Standing], at: Int) -> Bool {
  0 <= at < standings.size
    and standings[at] == :trusted
    and readings_disagree(history, trusted_before(standings, at), at)
}

// Whether both readings are trusted, with no jump between them.
pub spec fn are_linked(history: History, standings: [Standing], from: Int, to: Int) -> Bool {
  0 <= from <= to < standings.size
    and standings[from] == :trusted
    and standings[to] == :trusted
    and every at in from + 1..=to { not is_jump(history, standings, at) }
}

pub fn standings(history: History) -> List<Standing> {
  claim trusted_are_readable(history, result)

  var readable = List<Size>()
  for at, purchase in history.purchases {
    invariant every done in readable { done < at and has_reading(history, done) }
    invariant every done in 0..at {
      if has_reading(history, done) { readable.has(done) }
    }

    if purchase.reading is not none { readable.push(at) }
  }

  end = readable.size + 1
  var cost_from_start = List.filled(end + 1, Int.max_value())
  cost_from_start[0] = 0
  for to in 1..=end {
    for from in max(to - longest_step, 0)..to {
      cost = cost_from_start[from] + step_cost(history, readable, from, to)
      cost_from_start[to] = min(cost_from_start[to], cost)
    }
  }

  least = cost_from_start[end]
  var cost_to_end = List.filled(end + 1, Int.max_value()), may_be_typo = List.filled(end + 1, false)
  cost_to_end[end] = 0
  for from in reverse 0..end {
    for to in from + 1..=min(from + longest_step, end) {
      cost = step_cost(history, readable, from, to) + cost_to_end[to]
      cost_to_end[from] = min(cost_to_end[from], cost)
      if cost_from_start[from] + cost == least {
        for skipped in from + 1..to { may_be_typo[skipped] = true }
      }
    }
  }

  var standings = List.filled(history.purchases.size, Standing.unreadable)
  for index, at in readable {
    invariant standings.size == history.purchases.size
    invariant every i in 0..index { standings[readable[i]] != :unreadable }
    invariant every other, standing in standings {
      standing == :unreadable or has_reading(history, other)
    }

    node = index + 1
    may_be_right = cost_from_start[node] + cost_to_end[node] == least
    standings[at] = if not may_be_typo[node] {
      :trusted
    } else if may_be_right {
      :doubtful
    } else {
      :odd
    }
  }

  standings
}
