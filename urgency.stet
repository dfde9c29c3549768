// Reorders gates that have opened, so that the most urgent come as early as their inputs allow.

import ./circuit { Circuit }
import ./progress { Progress }

// The gates from this place in the progress's order, with the most urgent of those that can open
// always next. Equals are taken in the order that they had. There's a priority for each waiter.
pub fn by_urgency(progress: Progress, start: Size, priorities: [Int]) -> List<Size> {
  var ranked = copy progress.order[start..]
  ranked.sort_with((a, b) => urgency(priorities, a) > urgency(priorities, b))
  open_by_rank(progress.circuit, progress.order[..start], ranked)
}

// An inner gate outranks every waiter, so that no waiter is held back once its condition is met.
fn urgency(priorities: [Int], gate: Size) -> i128 {
  if gate < priorities.size { priorities[gate] } else { i128.max_value() }
}

// Starting from the given gates, it keeps opening the first of the ranked ones that can open.
fn open_by_rank(circuit: Circuit, given: [Size], ranked: [Size]) -> List<Size> {
  var missing = circuit.gates.map(gate => Int(gate.need))
  for gate in given {
    for watcher in circuit.watchers[gate] { missing[watcher] -= 1 }
  }

  var ranks = List<Size?>.filled(circuit.gates.size, none), ready = Heap<Size>()
  for rank, gate in ranked {
    ranks[gate] = rank
    if missing[gate] <= 0 { ready.push(rank, is_lower) }
  }

  var order = List<Size>()
  while ready.pop(is_lower) is some(next) {
    order.push(ranked[next])
    for watcher in circuit.watchers[ranked[next]] {
      missing[watcher] -= 1
      if missing[watcher] == 0 and ranks[watcher] is some(rank) { ready.push(rank, is_lower) }
    }
  }

  order
}

fn is_lower(rank: Size, other: Size) -> Bool { rank < other }
