// The terms in which claims speak of a circuit's gates. Nothing here is compiled.

import ../steps/circuit { Gate }
import ./sizes { fits_in_memory }

// How many of these inputs are open.
pub spec fn supply(inputs: [Size], open: [Size]) -> Int { inputs.count(input => open.has(input)) }

pub spec fn is_supplied(gate: Gate, open: [Size]) -> Bool { supply(gate.inputs, open) >= gate.need }

// No other gate can open.
pub spec fn is_settled(gates: [Gate], open: [Size]) -> Bool {
  every number in 0..gates.size { open.has(number) or not is_supplied(gates[number], open) }
}

// The gate at this place in the order is supplied by those before it.
pub spec fn is_earned(gates: [Gate], order: [Size], at: Int) -> Bool {
  0 <= at < order.size and order[at] < gates.size and is_supplied(gates[order[at]], order[..at])
}

pub spec fn is_wired(gates: [Gate]) -> Bool {
  every gate in gates {
    every input in gate.inputs { input < gates.size }
  }
}

pub proof fn count_grows<T: Exact>(items: [T], strict: fn(T) -> Bool, loose: fn(T) -> Bool) {
  require every item in items {
    if strict(item) { loose(item) }
  }

  claim items.count(strict) <= items.count(loose)
}

pub proof fn supply_grows(inputs: [Size], fewer: [Size], more: [Size]) {
  require every input in inputs { more.has(input) or not fewer.has(input) }
  claim supply(inputs, fewer) <= supply(inputs, more)
}

pub proof fn supply_of_one_more(inputs: [Size], order: [Size], at: Int) {
  require 0 <= at < order.size and not order[..at].has(order[at])
  claim supply(inputs, order[..at + 1]) == supply(inputs, order[..at]) + inputs.count_of(order[at])
}

// This gate would stay shut even if the given gates, and all the others in a group, were forced.
pub spec fn stays_shut(gates: [Gate], given: [Size], group: [Size], gate: Size) -> Bool {
  any open: List<Size> {
    is_settled(gates, open)
      and not open.has(gate)
      and (every forced in given { open.has(forced) })
      and every other in group { other == gate or open.has(other) }
  }
}

pub proof fn stays_shut_with_fewer(
  gates: [Gate],
  given: [Size],
  group: [Size],
  fewer_given: [Size],
  other_group: [Size],
  gate: Size,
) {
  require fits_in_memory(gates)
    and stays_shut(gates, given, group, gate)
    and every forced in fewer_given { given.has(forced) }
  require every other in other_group { given.has(other) or group.has(other) }
  claim stays_shut(gates, fewer_given, other_group, gate)
}

// Whatever supplies one of the strict gates also supplies the loose gate with the same number.
pub spec fn is_looser(loose: [Gate], strict: [Gate]) -> Bool {
  loose.size == strict.size
    and every number in 0..loose.size { is_looser_gate(loose[number], strict[number]) }
}

pub spec fn is_looser_gate(loose: Gate, strict: Gate) -> Bool {
  every open: List<Size> {
    if is_supplied(strict, open) { is_supplied(loose, open) }
  }
}

pub proof fn stricter_stays_shut(
  loose: [Gate],
  strict: [Gate],
  given: [Size],
  group: [Size],
  gate: Size,
) {
  require fits_in_memory(loose)
    and is_looser(loose, strict)
    and stays_shut(loose, given, group, gate)
  claim stays_shut(strict, given, group, gate)
}

// Gates that opened by themselves are in every settled set, even of a looser circuit.
pub proof fn looser_opens_more(loose: [Gate], strict: [Gate], open: [Size], order: [Size]) {
  require fits_in_memory(loose) and fits_in_memory(open)
  require is_looser(loose, strict) and is_settled(loose, open)
  require every at in 0..order.size { is_earned(strict, order, at) }
  claim every gate in order { open.has(gate) }
  decreases order.size

  last = order.last() else return
  looser_opens_more(loose, strict, open, order[..order.size - 1])
  prove is_earned(strict, order, order.size - 1)
  supply_grows(strict[last].inputs, order[..order.size - 1], open)
}

// No shut gate in the part has a shut input outside it.
pub spec fn is_closed(gates: [Gate], open: [Size], part: [Size]) -> Bool {
  every number, gate in gates {
    if part.has(number) and not open.has(number) {
      every input in gate.inputs { open.has(input) or part.has(input) }
    }
  }
}

// One gate waits on the other, directly or through other shut gates, or they're the same gate.
pub spec fn reaches(gates: [Gate], open: [Size], first: Size, last: Size) -> Bool {
  every part: List<Size> {
    if is_closed(gates, open, part) and part.has(first) { part.has(last) }
  }
}

// Just the open gates have the label 0, and no shut gate waits on one with a higher label.
pub spec fn labels_descend(gates: [Gate], open: [Size], labels: [Size]) -> Bool {
  labels.size == gates.size and every number, gate in gates {
    if open.has(number) {
      labels[number] == 0
    } else {
      labels[number] > 0
        and every input in gate.inputs { input < labels.size and labels[input] <= labels[number] }
    }
  }
}

// Shut gates that have the same label wait on each other.
pub spec fn labels_connect(gates: [Gate], open: [Size], labels: [Size]) -> Bool {
  every first in 0..labels.size {
    every last in 0..labels.size {
      if labels[first] > 0 and labels[first] == labels[last] { reaches(gates, open, first, last) }
    }
  }
}

// The gates, out of this many, that pass a test.
pub spec fn gates_where(count: Size, passes: fn(Size) -> Bool) -> [Size] {
  claim result.size <= count
    and every gate: Size { result.has(gate) == (gate < count and passes(gate)) }
  decreases count

  if count == 0 { return [] }
  earlier = gates_where(count - 1, passes)
  if passes(count - 1) { earlier + [count - 1] } else { earlier }
}

// As a claim on `gates_where`, this would slow down the proofs that don't need it.
pub proof fn gates_where_has_each_once(count: Size, passes: fn(Size) -> Bool) {
  claim every gate: Size {
    gates_where(count, passes).count_of(gate) == Int(gate < count and passes(gate))
  }

  decreases count

  if count > 0 { gates_where_has_each_once(count - 1, passes) }
}

// Forcing the given gates opens the freed ones.
pub spec fn frees(gates: [Gate], given: [Size], freed: [Size]) -> Bool {
  every open: List<Size> {
    if is_settled(gates, open) and every gate in given { open.has(gate) } {
      every gate in freed { open.has(gate) }
    }
  }
}

// Forcing the given gates opens the gate of every waiter.
pub spec fn frees_all(gates: [Gate], waiter_count: Size, given: [Size]) -> Bool {
  (every gate in given { gate < waiter_count }) and every open: List<Size> {
    if is_settled(gates, open) and every gate in given { open.has(gate) } {
      every waiter in 0..waiter_count { open.has(waiter) }
    }
  }
}

// Gates that are earned are freed by those that were forced before them.
pub proof fn earned_are_freed(gates: [Gate], order: [Size], start: Int) {
  require fits_in_memory(gates)
  require 0 <= start <= order.size and every at in start..order.size { is_earned(gates, order, at) }
  claim frees(gates, order[..start], order)
  decreases order.size

  if order.size == start { return }

  last = order.size - 1
  earned_are_freed(gates, order[..last], start)
}

// No inner gate is an input of two different gates.
pub spec fn is_nested(gates: [Gate], waiter_count: Int) -> Bool {
  every later in 0..gates.size {
    every earlier in 0..later {
      every input in gates[earlier].inputs {
        input < waiter_count or not gates[later].inputs.has(input)
      }
    }
  }
}

// With these gates open, nothing else can open, and the waiters that are left are the group, whose
// members all wait on each other.
pub spec fn leaves_knot(gates: [Gate], waiter_count: Size, open: [Size], group: [Size]) -> Bool {
  is_settled(gates, open)
    and (every waiter in 0..waiter_count { open.has(waiter) != group.has(waiter) })
    and every first in group {
      every last in group { reaches(gates, open, first, last) }
    }
}

// The gates of a deadlock's members.
pub spec fn is_knot(gates: [Gate], waiter_count: Size, group: [Size]) -> Bool {
  group.size > 0
    and (every member in group { member < waiter_count })
    and any open: List<Size> { leaves_knot(gates, waiter_count, open, group) }
}
