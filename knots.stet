// Why the rounds in cores.stet end with the deadlocks. Nothing here is compiled.

import ./circuit { Gate }
import ./gates {
  frees_all, gates_where, is_closed, is_earned, is_knot, is_looser, is_nested, is_settled,
  is_supplied, labels_connect, labels_descend, leaves_knot, looser_opens_more, reaches,
  supply_grows,
}
import ./isolation { freeing_carries_over, is_isolated, is_kept }

// One round: these gates opened, the rest were labeled, and their components were isolated.
pub spec data Round {
  waiter_count: Size,
  gates: List<Gate>,
  open: List<Size>,
  labels: List<Size>,
  isolated: List<Gate>,
}

pub spec fn is_round(round: Round) -> Bool {
  Round { waiter_count, gates, open, labels, isolated } = round
  gates.size <= 1 << 48
    and is_nested(gates, waiter_count)
    and (every at in 0..open.size { is_earned(gates, open, at) })
    and labels_descend(gates, open, labels)
    and labels_connect(gates, open, labels)
    and is_isolated(isolated, gates, waiter_count, labels)
    and is_looser(isolated, gates)
}

// What's learned from the loose circuit is true of the original.
pub spec fn stands_in_for(loose: [Gate], original: [Gate], waiter_count: Size) -> Bool {
  is_looser(loose, original)
    and is_nested(loose, waiter_count)
    and (every given: List<Size> {
      if frees_all(loose, waiter_count, given) { frees_all(original, waiter_count, given) }
    })
    and every group: List<Size> {
      if is_knot(loose, waiter_count, group) { is_knot(original, waiter_count, group) }
    }
}

proof fn isolating_makes_no_knot(round: Round, open: [Size], group: [Size]) {
  require is_round(round) and leaves_knot(round.isolated, round.waiter_count, open, group)
  claim leaves_knot(round.gates, round.waiter_count, open, group)

  prove every part: List<Size> {
    if is_closed(round.gates, open, part) { is_closed(round.isolated, open, part) }
  }
}

pub proof fn isolated_stands_in(round: Round, original: [Gate]) {
  require is_round(round) and stands_in_for(round.gates, original, round.waiter_count)
  claim stands_in_for(round.isolated, original, round.waiter_count)

  Round { waiter_count, gates, open, labels, isolated } = round
  freeing_carries_over(gates, isolated, waiter_count, open, labels)
  prove every group: List<Size> {
    if is_knot(isolated, waiter_count, group) { is_knot(gates, waiter_count, group) }
  } by {
    prove every rest: List<Size> {
      if leaves_knot(isolated, waiter_count, rest, group) {
        leaves_knot(gates, waiter_count, rest, group)
      }
    } by {
      isolating_makes_no_knot(round, rest, group)
    }
  }
}

// The isolated circuit opens all that the last one did, so if it opens as many, they're the same.
pub proof fn nothing_more_opened(round: Round, open: [Size]) {
  require is_round(round) and is_settled(round.isolated, open)
  require round.open.all_distinct(gate => gate) and open.size == round.open.size
  claim every gate: Size { open.has(gate) == round.open.has(gate) }
  claim is_settled(round.isolated, round.open)

  looser_opens_more(round.isolated, round.gates, open, round.open)
  pigeonhole(round.open, gate => gate, open)
}

spec fn label_of(round: Round, gate: Size) -> Size { round.labels.get(gate) else 0 }

spec fn labels_a_waiter(round: Round, label: Size) -> Bool {
  any waiter in 0..round.waiter_count { label_of(round, waiter) == label }
}

// The only way into an inner gate is from its parent. So if those two are in different components,
// no waiter is in the inner gate's.
proof fn inner_is_alone(round: Round, parent: Size, inner: Size) {
  require is_round(round) and parent < round.gates.size and inner >= round.waiter_count
  require round.gates[parent].inputs.has(inner)
    and 0 < label_of(round, inner) < label_of(round, parent)
  claim not labels_a_waiter(round, label_of(round, inner))

  label = label_of(round, inner)
  part = gates_where(round.gates.size, gate => gate != inner and label_of(round, gate) <= label)
  prove is_closed(round.gates, round.open, part)
  prove every waiter in 0..round.waiter_count {
    if label_of(round, waiter) == label {
      part.has(waiter) and reaches(round.gates, round.open, waiter, inner)
    }
  }
}

// All but one component, and the inner gates that no waiter can open.
spec fn outside_of(round: Round, label: Size) -> [Size] {
  gates_where(
    round.gates.size,
    gate => label_of(round, gate) == 0
      or (label_of(round, gate) != label and labels_a_waiter(round, label_of(round, gate))),
  )
}

proof fn component_stays_shut(round: Round, label: Size) {
  require is_round(round) and is_settled(round.isolated, round.open)

  spec outside = outside_of(round, label)
  claim is_settled(round.gates, outside)

  prove every number in 0..round.gates.size {
    if not outside.has(number) { not is_supplied(round.isolated[number], outside) }
  } by {
    inputs = round.isolated[number].inputs
    prove every input in inputs {
      if outside.has(input) { round.open.has(input) }
    } by {
      prove round.gates[number].inputs.has(input)
        and is_kept(round.waiter_count, round.labels, number, input)
      if 0 < label_of(round, input) < label_of(round, number) {
        inner_is_alone(round, number, input)
      }
    }

    supply_grows(inputs, outside, round.open)
  }
}

// The way from one gate to another in its component never leaves that.
proof fn component_reaches(round: Round, first: Size, last: Size) {
  require is_round(round)
    and 0 < label_of(round, first)
    and label_of(round, first) == label_of(round, last)

  spec label = label_of(round, first)
  spec outside = outside_of(round, label)
  claim reaches(round.gates, outside, first, last)

  prove reaches(round.gates, round.open, first, last)
  prove every part: List<Size> {
    if is_closed(round.gates, outside, part) and part.has(first) { part.has(last) }
  } by {
    wider = gates_where(
      round.gates.size,
      gate => label_of(round, gate) < label or (label_of(round, gate) == label and part.has(gate)),
    )
    prove is_closed(round.gates, round.open, wider)
  }
}

// These are the waiters of one component.
pub spec fn is_component(labels: [Size], waiter_count: Size, group: [Size]) -> Bool {
  group.size > 0
    and waiter_count <= labels.size
    and (every member in group { member < waiter_count })
    and labels[group[0]] > 0
    and every waiter in 0..waiter_count {
      group.has(waiter) == (labels[waiter] == labels[group[0]])
    }
}

// If isolating the components opens nothing more, each one's waiters are a deadlock.
pub proof fn component_is_knot(round: Round, group: [Size]) {
  require is_round(round) and is_settled(round.isolated, round.open)
  require is_component(round.labels, round.waiter_count, group)
  claim is_knot(round.gates, round.waiter_count, group)

  label = round.labels[group[0]]
  outside = outside_of(round, label)
  component_stays_shut(round, label)
  prove every first in group {
    every last in group { reaches(round.gates, outside, first, last) }
  } by {
    component_reaches(round, first, last)
  }

  prove leaves_knot(round.gates, round.waiter_count, outside, group)
}
