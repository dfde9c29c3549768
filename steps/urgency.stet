// Reorders gates that have opened, so that the most urgent come as early as their inputs allow.

import ../proofs/gates {
  earned_are_freed, frees, is_earned, is_settled, is_supplied, supply, supply_grows,
  supply_of_one_more,
}
import ../proofs/sizes { fits_in_memory }
import ./circuit { Circuit, Gate }
import ./progress { Progress, has_counted }

// The progress's order, except that from this place on, the most urgent gate that can open is
// always next. Equals are taken in the order that they had. There's a priority for each waiter.
pub fn by_urgency(progress: Progress, start: Size, priorities: [Int]) -> List<Size> {
  spec gates = progress.circuit.gates
  proved require start <= progress.order.size and is_settled(gates, progress.order)
  proved require every at in start..progress.order.size { is_earned(gates, progress.order, at) }
  claim result.size == progress.order.size and result[..start] == progress.order[..start]
  claim is_permutation(result[start..], progress.order[start..])
  claim every at in start..result.size { is_earned(gates, result, at) }
  claim every at in start..result.size { is_most_urgent(gates, priorities, result, at) }

  var ranked = copy progress.order[start..]
  ranked.sort_with((a, b) => urgency(priorities, a) > urgency(priorities, b))
  proof earned_are_freed(gates, progress.order, start)
  proof progress.lists_open_gates_once()
  spec all = progress.order[..start] + ranked
  prove is_permutation(all, progress.order)
  prove every gate in all { gate < gates.size and all.count_of(gate) == 1 }
  prove every gate: Size { all.has(gate) == progress.order.has(gate) }
  prove is_settled(gates, all)
  prove frees(gates, progress.order[..start], ranked)
  order = open_by_rank(progress.circuit, progress.order[..start], ranked)
  prove every at in start..order.size { is_most_urgent(gates, priorities, order, at) } by {
    prove is_first_ranked(gates, ranked, order, at)
    prove every number, gate in gates {
      if is_supplied(gate, order[..at]) { all.has(number) }
    } by {
      supply_grows(gate.inputs, order[..at], all)
    }
  }

  order
}

// An inner gate outranks every waiter, so that no waiter is held back once its condition is met.
fn urgency(priorities: [Int], gate: Size) -> i128 {
  if gate < priorities.size { priorities[gate] } else { i128.max_value() }
}

// Opens the given gates, and then keeps opening the first of the ranked ones that can open.
fn open_by_rank(circuit: Circuit, given: [Size], ranked: [Size]) -> List<Size> {
  spec all = given + ranked
  proved require every gate in all { gate < circuit.gates.size and all.count_of(gate) == 1 }
  proved require is_settled(circuit.gates, all) and frees(circuit.gates, given, ranked)
  claim given.is_prefix_of(result) and is_permutation(result[given.size..], ranked)
  claim every at in given.size..result.size { is_earned(circuit.gates, result, at) }
  claim every at in given.size..result.size { is_first_ranked(circuit.gates, ranked, result, at) }

  ranks = ranks_of(ranked, circuit.gates.size)
  var missing = missing_after(circuit, given), ready = Heap<Size>()
  for rank, gate in ranked {
    invariant is_heap(ready.items(), is_lower) and every other: Size {
      ready.items().count_of(other) == Int(other < rank and missing[ranked[other]] <= 0)
    }

    if missing[gate] <= 0 { ready.push(rank, is_lower) }
  }

  var order = copy given
  while ready.pop(is_lower) is some(next) {
    invariant given.is_prefix_of(order) and has_counted(missing, circuit.gates, order)
    invariant every gate in order[given.size..] { ranked.has(gate) }
    invariant is_queue_of(ready.items(), ranked, missing, order)

    spec before = order
    prove next < ranked.size and not order.has(ranked[next]) and missing[ranked[next]] <= 0
    prove every rank in 0..next { order.has(ranked[rank]) or missing[ranked[rank]] > 0 }
    order.push(ranked[next])
    prove order[..before.size] == before
    proof supplies_its_watchers(circuit, order, before.size)

    spec missing_before = missing
    watchers = circuit.watchers[ranked[next]]
    for done, watcher in watchers {
      invariant missing.size == missing_before.size and every number in 0..missing.size {
        missing[number] == missing_before[number] - watchers[..done].count_of(number)
      }

      invariant is_queue_of(ready.items(), ranked, missing, order)

      missing[watcher] -= 1
      if missing[watcher] == 0 and ranks[watcher] is some(rank) { ready.push(rank, is_lower) }
    }
  }

  // Nothing else can open, so no ranked gate has been left out.
  prove every gate in order { all.has(gate) }
  prove is_settled(circuit.gates, order)

  order
}

// For each of so many gates, its position among the ranked ones.
fn ranks_of(ranked: [Size], gate_count: Size) -> List<Size?> {
  proved require every gate in ranked { gate < gate_count and ranked.count_of(gate) == 1 }
  claim result.size == gate_count and are_ranks_of(ranked, result)

  var ranks = List<Size?>.filled(gate_count, none)
  for rank, gate in ranked { ranks[gate] = rank }

  ranks
}

// How many more inputs each gate needs, once these are open.
fn missing_after(circuit: Circuit, open: [Size]) -> List<Int> {
  proved require every gate in open { gate < circuit.gates.size and open.count_of(gate) == 1 }
  claim has_counted(result, circuit.gates, open)

  var missing = circuit.gates.map(gate => Int(gate.need))
  for at, gate in open {
    spec before = missing
    proof supplies_its_watchers(circuit, open, at)

    for done, watcher in circuit.watchers[gate] {
      invariant missing.size == before.size and every number in 0..missing.size {
        missing[number] == before[number] - circuit.watchers[gate][..done].count_of(number)
      }

      missing[watcher] -= 1
    }
  }

  missing
}

fn is_lower(rank: Size, other: Size) -> Bool { rank < other }

// The gate at this place in the order gives each watcher an input for each time that it's listed.
proof fn supplies_its_watchers(circuit: Circuit, order: [Size], at: Int) {
  require 0 <= at < order.size and order[at] < circuit.gates.size and not order[..at].has(order[at])
  claim every number, gate in circuit.gates {
    supply(gate.inputs, order[..at + 1])
      == supply(gate.inputs, order[..at]) + circuit.watchers[order[at]].count_of(number)
  } by {
    supply_of_one_more(gate.inputs, order, at)
  }
}

spec fn are_ranks_of(ranked: [Size], ranks: [Size?]) -> Bool {
  (every rank, gate in ranked { gate < ranks.size and ranks[gate] == rank })
    and every gate in 0..ranks.size {
      if ranks[gate] is some(rank) { rank < ranked.size and ranked[rank] == gate }
    }
}

// A ranked gate that has enough inputs is either in the heap or in the order, and just once.
spec fn is_queue_of(ready: [Size], ranked: [Size], missing: [Int], order: [Size]) -> Bool {
  is_heap(ready, is_lower)
    and (every rank in ready { rank < ranked.size })
    and every rank, gate in ranked {
      gate < missing.size and ready.count_of(rank) + order.count_of(gate) == Int(missing[gate] <= 0)
    }
}

// Of the ranked gates that could open at this place in the order, the first is the one that does.
spec fn is_first_ranked(gates: [Gate], ranked: [Size], order: [Size], at: Int) -> Bool {
  0 <= at < order.size and every rank, gate in ranked {
    if gate < gates.size and not order[..at].has(gate) and is_supplied(gates[gate], order[..at]) {
      ranked[..rank + 1].has(order[at])
    }
  }
}

// No gate that could open at this place in the order is more urgent than the one that does.
pub spec fn is_most_urgent(gates: [Gate], priorities: [Int], order: [Size], at: Int) -> Bool {
  fits_in_memory(gates) and 0 <= at < order.size and every number, gate in gates {
    if not order[..at].has(number) and is_supplied(gate, order[..at]) {
      order[at] >= priorities.size
        or (number < priorities.size and priorities[number] <= priorities[order[at]])
    }
  }
}
