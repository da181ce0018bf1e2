// Finds the odometer readings that are out of order, or too far from their neighbors.
//
// An explanation of a history keeps some readings and calls the rest typos. The cheapest ones are
// found as shortest paths, from each end, and a reading is trusted only if all of them keep it.
part proofs/readings

import ./history { History }
import ./truth {
  are_apart, has_reading, has_room_for, is_in_line, readings_disagree, stands_out, usable,
}

pub type Standing =
  | trusted   // every best explanation keeps it
  | odd       // none does
  | doubtful  // some do
  | unreadable

// One typo is likelier than a lasting jump, which is likelier than two typos. Lack of room only
// breaks ties: room.stet deals with it.
const typo_cost = 4
const jump_cost = 6
const no_room_cost = 1

// Three typos in a row cost as much as a jump away and a jump back, so they're left to that.
const longest_step = 3

// The cost of going from one kept reading to the next. Node 0 is the start of the history, node n
// is the reading at readable[n - 1], and the last node is the end.
fn step_cost(history: History, readable: [Size], from_node: Size, to_node: Size) -> Int {
  proved require readable == usable(history) and from_node < to_node
  claim result == cost(history, from_node, to_node)

  typos = (to_node - from_node - 1) * typo_cost
  if from_node == 0 or to_node > readable.size { return typos }

  (from, to) = (readable[from_node - 1], readable[to_node - 1])
  if history.disagree(from, to) { return typos + jump_cost }
  if history.has_room(history.fuel_through(from, to), from, to) {
    typos
  } else {
    typos + no_room_cost
  }
}

pub spec fn trusted_are_readable(history: History, standings: [Standing]) -> Bool {
  standings.size == history.purchases.size and every at, standing in standings {
    (standing == :unreadable) == not has_reading(history, at)
  }
}

// The position of the latest trusted reading before `end`, or -1.
pub spec fn trusted_before(standings: [Standing], end: Int) -> Int {
  claim -1 <= result < max(end, 0)
  claim if result >= 0 { result < standings.size and standings[result] == :trusted }
  claim every at in result + 1..end {
    if end <= standings.size { standings[at] != :trusted }
  }

  if not (0 < end <= standings.size) { return -1 }
  if standings[end - 1] == :trusted { end - 1 } else { trusted_before(standings, end - 1) }
}

pub spec fn is_jump(history: History, standings: [Standing], at: Int) -> Bool {
  0 <= at < standings.size
    and standings[at] == :trusted
    and readings_disagree(history, trusted_before(standings, at), at)
}

// Whether both readings are trusted, with no jump between them.
pub spec fn are_linked(history: History, standings: [Standing], from: Int, to: Int) -> Bool {
  0 <= from <= to < standings.size
    and standings[from] == :trusted
    and standings[to] == :trusted
    and every at in from + 1..=to { not is_jump(history, standings, at) }
}

// For each node, the cost of the cheapest way to it.
fn costs_from_start(history: History, readable: [Size]) -> List<Int> {
  proved require readable == usable(history)
  claim result.size == readable.size + 2
  claim every node, least in result { least == least_to(history, node) }

  end = readable.size + 1
  var costs = List.filled(end + 1, 0)
  for to in 1..end + 1 {
    invariant costs.size == end + 1
      and every node in 0..to { costs[node] == least_to(history, node) }

    var least = Int.max_value()
    first = max(to - longest_step, 0)
    for from in first..to {
      invariant every node in first..from {
        least <= least_to(history, node) + cost(history, node, to)
      }

      invariant if from == first {
        least == Int.max_value()
      } else {
        least >= least_to(history, to)
      }

      least = min(least, costs[from] + step_cost(history, readable, from, to))
    }

    costs[to] = least
  }

  costs
}

// The standing of each readable reading, in order.
fn judge(history: History, readable: [Size]) -> List<Standing> {
  proved require readable == usable(history)
  claim result.size == readable.size
  claim every index, standing in result { standing == standing_of(history, index + 1) }

  end = readable.size + 1
  cost_from_start = costs_from_start(history, readable)
  least = cost_from_start[end]
  var cost_to_end = List.filled(end + 1, 0), may_be_typo = List.filled(end + 1, false)
  for from in reverse 0..end {
    invariant every node in from..end + 1 { cost_to_end[node] == least_from(history, node) }

    var cheapest = Int.max_value()
    for to in from + 1..min(from + longest_step, end) + 1 {
      invariant every node in 0..end + 1 {
        may_be_typo[node] == is_skipped_so_far(history, node, from, to)
      }

      invariant every node in from + 1..to {
        cheapest <= cost(history, from, node) + least_from(history, node)
      }

      invariant if to == from + 1 {
        cheapest == Int.max_value()
      } else {
        cheapest >= least_from(history, from)
      }

      onward = step_cost(history, readable, from, to) + cost_to_end[to]
      cheapest = min(cheapest, onward)
      if cost_from_start[from] + onward == least {
        for skipped in from + 1..to { may_be_typo[skipped] = true }
      }
    }

    cost_to_end[from] = cheapest
  }

  var standings = List<Standing>()
  for node in 1..end {
    may_be_right = cost_from_start[node] + cost_to_end[node] == least
    standings.push(
      if not may_be_typo[node] { :trusted } else if may_be_right { :doubtful } else { :odd }
    )
  }

  standings
}

// A reading that's in line with those around it is trusted. One that stands out is odd, and its
// neighbors are trusted.
pub spec fn single_out_outliers(history: History, standings: [Standing]) -> Bool {
  readable = usable(history)
  standings.size == history.purchases.size and every index, at in readable {
    (if is_in_line(history, index) { standings[at] == :trusted })
      and if stands_out(history, index) {
        standings[at] == :odd
          and (index == 0 or standings[readable[index - 1]] == :trusted)
          and (index + 1 == readable.size or standings[readable[index + 1]] == :trusted)
      }
  }
}

pub fn standings(history: History) -> List<Standing> {
  claim trusted_are_readable(history, result)
  claim single_out_outliers(history, result)

  var readable = List<Size>()
  for at, purchase in history.purchases {
    invariant readable == range_list(0, at).filter(done => has_reading(history, done))

    if purchase.reading is not none { readable.push(at) }
  }

  judged = judge(history, readable)
  var standings = List.filled(history.purchases.size, Standing.unreadable)
  for index, at in readable {
    invariant every other, standing in standings {
      standing == :unreadable or has_reading(history, other)
    }

    standings[at] = judged[index]
  }

  proof standings_are_right(history, standings)
  standings
}
