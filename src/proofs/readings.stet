// Why the cheapest explanations single out the right reading. Nodes are as in `step_cost`.
part of readings

spec fn last_node(history: History) -> Int { usable(history).size + 1 }

spec fn cost(history: History, from_node: Int, to_node: Int) -> Int {
  opaque
  typos = (to_node - from_node - 1) * typo_cost
  if not (0 < from_node < to_node < last_node(history)) { return typos }

  (from, to) = (usable(history)[from_node - 1], usable(history)[to_node - 1])
  if readings_disagree(history, from, to) { return typos + jump_cost }
  fuel = history.counted_before(to + 1) - history.counted_before(from)
  if has_room_for(history, fuel, from, to) { typos } else { typos + no_room_cost }
}

proof fn cost_is_bounded(history: History, from: Int, to: Int) {
  about cost(history, from, to)
  claim if from < to {
    extra = cost(history, from, to) - (to - from - 1) * typo_cost
    if are_apart(history, from - 1, to - 1) {
      extra == jump_cost
    } else {
      0 <= extra <= no_room_cost
    }
  }
}

spec fn least_to(history: History, node: Int) -> Int {
  if node <= 0 { return 0 }
  var least = least_to(history, node - 1) + cost(history, node - 1, node)
  if node >= 2 {
    least = min(least, least_to(history, node - 2) + cost(history, node - 2, node))
  }

  if node >= 3 {
    least = min(least, least_to(history, node - 3) + cost(history, node - 3, node))
  }

  least
}

spec fn least_from(history: History, node: Int) -> Int {
  decreases last_node(history) - node

  left = last_node(history) - node
  if left <= 0 { return 0 }
  var least = cost(history, node, node + 1) + least_from(history, node + 1)
  if left >= 2 {
    least = min(least, cost(history, node, node + 2) + least_from(history, node + 2))
  }

  if left >= 3 {
    least = min(least, cost(history, node, node + 3) + least_from(history, node + 3))
  }

  least
}

// How much more than the best ones an explanation has to cost, if it keeps this node.
spec fn regret(history: History, node: Int) -> Int {
  least_to(history, node) + least_from(history, node) - least_to(history, last_node(history))
}

// Whether a best explanation goes straight from one node to the other.
spec fn is_best_step(history: History, from: Int, to: Int) -> Bool {
  0 <= from
    and to <= last_node(history)
    and least_to(history, from) + cost(history, from, to) + least_from(history, to)
      == least_to(history, last_node(history))
}

// Whether a best step skips the node, of those that were tried before the one from `from` to `to`.
spec fn is_skipped_so_far(history: History, node: Int, from: Int, to: Int) -> Bool {
  (is_best_step(history, node - 1, node + 1)
      and (node - 1 > from or (node - 1 == from and node + 1 < to)))
    or (is_best_step(history, node - 1, node + 2)
      and (node - 1 > from or (node - 1 == from and node + 2 < to)))
    or (is_best_step(history, node - 2, node + 1)
      and (node - 2 > from or (node - 2 == from and node + 1 < to)))
}

spec fn is_skipped(history: History, node: Int) -> Bool { is_skipped_so_far(history, node, -1, 0) }

spec fn standing_of(history: History, node: Int) -> Standing {
  if not is_skipped(history, node) {
    :trusted
  } else if regret(history, node) == 0 {
    :doubtful
  } else {
    :odd
  }
}

proof fn no_negative_regret(history: History, node: Int) {
  claim if 0 <= node <= last_node(history) { regret(history, node) >= 0 }
  decreases last_node(history) - node

  if 0 <= node < last_node(history) {
    no_negative_regret(history, node + 1)
    if node + 2 <= last_node(history) { no_negative_regret(history, node + 2) }
    if node + 3 <= last_node(history) { no_negative_regret(history, node + 3) }
  }
}

// Some best explanation arrives at the node, or steps over it.
proof fn kept_or_skipped(history: History, node: Int) {
  require 0 < node <= last_node(history)
  claim regret(history, node) == 0 or is_skipped(history, node)
  decreases last_node(history) - node

  if node < last_node(history) {
    kept_or_skipped(history, node + 1)
    no_negative_regret(history, node)
  }
}

// Going around a reading that stands out is cheaper than any way through it, since keeping it takes
// a jump or two typos.
proof fn outlier_is_singled_out(history: History, index: Int) {
  require 0 <= index < usable(history).size
  claim if stands_out(history, index) {
    standing_of(history, index + 1) == :odd
      and standing_of(history, index) == :trusted
      and standing_of(history, index + 2) == :trusted
  }

  node = index + 1
  if stands_out(history, index) {
    kept_or_skipped(history, node)
    no_negative_regret(history, node + 1)
  }
}

proof fn standings_are_right(history: History, standings: [Standing]) {
  require standings.size == history.purchases.size
  require every index, at in usable(history) { standings[at] == standing_of(history, index + 1) }
  claim single_out_outliers(history, standings)

  prove every index in 0..usable(history).size {
    (if is_in_line(history, index) { standing_of(history, index + 1) == :trusted })
      and if stands_out(history, index) {
        standing_of(history, index + 1) == :odd
          and standing_of(history, index) == :trusted
          and standing_of(history, index + 2) == :trusted
      }
  } by {
    outlier_is_singled_out(history, index)
  }
}
