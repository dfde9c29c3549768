// Why the rounds in steps/cores.stet end with the deadlocks. Nothing here is compiled.

import ../steps/circuit { Gate }
import ./gates {
  earned_are_freed, frees_all, gates_where, is_closed, is_earned, is_knot, is_looser, is_nested,
  is_settled, is_supplied, labels_connect, labels_descend, leaves_knot, looser_opens_more, reaches,
}
import ./isolation { cut_supply, freeing_carries_over, is_isolated, is_kept }
import ./sizes { fits_in_memory }

// One round: these gates opened, the rest were labeled, and their components were isolated.
pub spec data Round {
  waiter_count: Size,
  gates: List<Gate>,
  open: List<Size>,
  labels: List<Size>,
  isolated: List<Gate>,
}

pub spec fn is_round(round: Round) -> Bool {
  Round { waiter_count, gates, open, labels, isolated } = round
  fits_in_memory(gates)
    and fits_in_memory(open)
    and is_nested(gates, waiter_count)
    and (every at in 0..open.size { is_earned(gates, open, at) })
    and labels_descend(gates, open, labels)
    and labels_connect(gates, open, labels)
    and is_isolated(isolated, gates, waiter_count, labels)
    and is_looser(isolated, gates)
}

spec fn label_of(round: Round, gate: Size) -> Size { round.labels.get(gate) else 0 }

// What's learned from the loose circuit is true of the original.
pub spec fn stands_in_for(loose: [Gate], original: [Gate], waiter_count: Size) -> Bool {
  fits_in_memory(original)
    and is_looser(loose, original)
    and is_nested(loose, waiter_count)
    and (every given: List<Size> {
      if frees_all(loose, waiter_count, given) { frees_all(original, waiter_count, given) }
    })
    and every group: List<Size> {
      is_knot(loose, waiter_count, group) == is_knot(original, waiter_count, group)
    }
}

proof fn isolating_makes_no_knot(round: Round, open: [Size], group: [Size]) {
  require is_round(round) and leaves_knot(round.isolated, round.waiter_count, open, group)
  require fits_in_memory(open)
  claim leaves_knot(round.gates, round.waiter_count, open, group)

  prove every part: List<Size> {
    if is_closed(round.gates, open, part) { is_closed(round.isolated, open, part) }
  }
}

// A gate that's shut whatever else is open has a label, which is no lower than any that it reaches.
proof fn reached_label(round: Round, open: [Size], first: Size, last: Size) {
  require is_round(round) and is_settled(round.gates, open) and first < round.gates.size
  require reaches(round.gates, open, first, last)
  claim last < round.gates.size and label_of(round, last) <= label_of(round, first)
  claim open.has(last) or label_of(round, last) > 0

  earned_are_freed(round.gates, round.open, 0)
  prove every gate in round.open { open.has(gate) }
  lower = gates_where(round.gates.size, gate => label_of(round, gate) <= label_of(round, first))
  prove is_closed(round.gates, open, lower)
}

// The members have one label, and it isn't an open gate's.
pub spec fn is_in_one_component(labels: [Size], group: [Size]) -> Bool {
  every first in group {
    every last in group {
      first < labels.size and last < labels.size and 0 < labels[first] == labels[last]
    }
  }
}

// The gate is shut, and so far as its inputs are too, they're kept and aren't among the rest.
spec fn is_uncut(round: Round, open: [Size], rest: [Size], number: Int) -> Bool {
  0 <= number < round.gates.size
    and not open.has(number)
    and every input in round.gates[number].inputs {
      open.has(input)
        or (input < round.gates.size
          and is_kept(round.waiter_count, round.labels, number, input)
          and not rest.has(input))
    }
}

proof fn uncut_stay_shut(round: Round, open: [Size], rest: [Size]) {
  require is_isolated(round.isolated, round.gates, round.waiter_count, round.labels)
    and is_settled(round.gates, open)
  require every number in 0..round.gates.size {
    rest.has(number) or is_uncut(round, open, rest, number)
  }

  claim is_settled(round.isolated, rest)

  Round { waiter_count, gates, labels, isolated, .. } = round
  prove every number in 0..gates.size {
    if not rest.has(number) { not is_supplied(isolated[number], rest) }
  } by {
    cut_supply(
      gates[number].inputs,
      input => is_kept(waiter_count, labels, number, input),
      rest,
      open,
    )
  }
}

proof fn uncut_reaches(round: Round, open: [Size], rest: [Size], first: Size, last: Size) {
  require is_isolated(round.isolated, round.gates, round.waiter_count, round.labels)
  require every number in 0..round.gates.size {
    rest.has(number) or is_uncut(round, open, rest, number)
  }

  require first < round.gates.size
    and not rest.has(first)
    and reaches(round.gates, open, first, last)
  claim reaches(round.isolated, rest, first, last)

  prove every part: List<Size> {
    if is_closed(round.isolated, rest, part) and part.has(first) { part.has(last) }
  } by {
    within = gates_where(round.gates.size, gate => part.has(gate) and not rest.has(gate))
    prove is_closed(round.gates, open, within)
  }
}

// Isolating never cuts a wait that holds a deadlock together.
proof fn isolating_cuts_no_knot(round: Round, open: [Size], group: [Size]) {
  require is_round(round) and leaves_knot(round.gates, round.waiter_count, open, group)
  require group.size > 0 and every member in group { member < round.waiter_count }
  claim is_in_one_component(round.labels, group)
    and is_knot(round.isolated, round.waiter_count, group)

  Round { waiter_count, gates, isolated, .. } = round
  prove every first in group {
    every last in group { 0 < label_of(round, last) <= label_of(round, first) }
  } by {
    reached_label(round, open, first, last)
  }

  // A shut gate that the members don't reach has no part in their deadlock.
  root = group[0]
  rest = gates_where(gates.size, gate => open.has(gate) or not reaches(gates, open, root, gate))
  prove every number in 0..gates.size {
    if not rest.has(number) { is_uncut(round, open, rest, number) }
  } by {
    reached_label(round, open, root, number)
  }

  uncut_stay_shut(round, open, rest)
  prove every first in group {
    every last in group { reaches(isolated, rest, first, last) }
  } by {
    uncut_reaches(round, open, rest, first, last)
  }
}

pub proof fn knot_is_kept(round: Round, group: [Size]) {
  require is_round(round) and is_knot(round.gates, round.waiter_count, group)

  spec is_whole =
    is_in_one_component(round.labels, group) and is_knot(round.isolated, round.waiter_count, group)
  claim is_whole

  prove every open: List<Size> {
    if leaves_knot(round.gates, round.waiter_count, open, group) { is_whole }
  } by {
    isolating_cuts_no_knot(round, open, group)
  }
}

pub proof fn isolated_stands_in(round: Round, original: [Gate]) {
  require is_round(round) and stands_in_for(round.gates, original, round.waiter_count)
  claim stands_in_for(round.isolated, original, round.waiter_count)

  Round { waiter_count, gates, open, labels, isolated } = round
  freeing_carries_over(gates, isolated, waiter_count, open, labels)
  prove every group: List<Size> {
    if is_knot(gates, waiter_count, group) { is_knot(isolated, waiter_count, group) }
  } by {
    knot_is_kept(round, group)
  }

  prove every group: List<Size> {
    if is_knot(isolated, waiter_count, group) { is_knot(gates, waiter_count, group) }
  } by {
    prove every rest: List<Size> {
      if leaves_knot(isolated, waiter_count, rest, group) {
        leaves_knot(gates, waiter_count, rest, group)
      }
    } by {
      isolating_makes_no_knot(round, rest, group)
    }
  }
}

// The isolated circuit opens all that the last one did, so the rounds come to an end.
pub proof fn more_opened(round: Round, open: [Size]) {
  require is_round(round) and is_settled(round.isolated, open)
  require round.open.all_distinct(gate => gate) and open.all_distinct(gate => gate)
  require every gate in open { gate < round.gates.size }
  claim round.open.size <= open.size <= round.gates.size

  pigeonhole_in_range(open, gate => gate, 0, round.gates.size)
  looser_opens_more(round.isolated, round.gates, open, round.open)
  pigeonhole(round.open, gate => gate, open)
}

// So if it opens only as many, they're the same ones.
pub proof fn nothing_more_opened(round: Round, open: [Size]) {
  require is_round(round) and is_settled(round.isolated, open)
  require round.open.all_distinct(gate => gate) and open.size == round.open.size
  claim every gate: Size { open.has(gate) == round.open.has(gate) }
  claim is_settled(round.isolated, round.open)

  looser_opens_more(round.isolated, round.gates, open, round.open)
  pigeonhole(round.open, gate => gate, open)
}

spec fn labels_a_waiter(round: Round, label: Size) -> Bool {
  any waiter in 0..round.waiter_count { label_of(round, waiter) == label }
}

// The only way into an inner gate is from its parent. So if those two are in different components,
// no waiter is in the inner gate's.
proof fn inner_is_alone(round: Round, parent: Size, inner: Size) {
  require is_round(round) and parent < round.gates.size and inner >= round.waiter_count
  require round.gates[parent].inputs.has(inner)
    and 0 < label_of(round, inner) < label_of(round, parent)
  claim not labels_a_waiter(round, label_of(round, inner))

  label = label_of(round, inner)
  part = gates_where(round.gates.size, gate => gate != inner and label_of(round, gate) <= label)
  prove is_closed(round.gates, round.open, part)
}

// All but one component, and the inner gates that no waiter can open.
spec fn outside_of(round: Round, label: Size) -> [Size] {
  gates_where(
    round.gates.size,
    gate => label_of(round, gate) == 0
      or (label_of(round, gate) != label and labels_a_waiter(round, label_of(round, gate))),
  )
}

proof fn component_stays_shut(round: Round, label: Size) {
  require is_round(round) and is_settled(round.isolated, round.open)

  spec outside = outside_of(round, label)
  claim is_settled(round.gates, outside)

  prove every number in 0..round.gates.size {
    if not outside.has(number) { not is_supplied(round.isolated[number], outside) }
  } by {
    inputs = round.isolated[number].inputs
    prove every input in inputs {
      if outside.has(input) { round.open.has(input) }
    } by {
      prove round.gates[number].inputs.has(input)
        and is_kept(round.waiter_count, round.labels, number, input)
      if 0 < label_of(round, input) < label_of(round, number) {
        inner_is_alone(round, number, input)
      }
    }
  }
}

// The way from one gate to another in its component never leaves that.
proof fn component_reaches(round: Round, first: Size, last: Size) {
  require is_round(round)
    and 0 < label_of(round, first)
    and label_of(round, first) == label_of(round, last)

  spec label = label_of(round, first)
  spec outside = outside_of(round, label)
  claim reaches(round.gates, outside, first, last)

  prove every part: List<Size> {
    if is_closed(round.gates, outside, part) and part.has(first) { part.has(last) }
  } by {
    wider = gates_where(
      round.gates.size,
      gate => label_of(round, gate) < label or (label_of(round, gate) == label and part.has(gate)),
    )
    prove is_closed(round.gates, round.open, wider)
  }
}

// These are the waiters of one component.
pub spec fn is_component(labels: [Size], waiter_count: Size, group: [Size]) -> Bool {
  group.size > 0
    and waiter_count <= labels.size
    and (every member in group { member < waiter_count })
    and labels[group[0]] > 0
    and every waiter in 0..waiter_count {
      group.has(waiter) == (labels[waiter] == labels[group[0]])
    }
}

// If isolating the components opens nothing more, each one's waiters are a deadlock.
pub proof fn component_is_knot(round: Round, group: [Size]) {
  require is_round(round) and is_settled(round.isolated, round.open)
  require is_component(round.labels, round.waiter_count, group)
  claim is_knot(round.gates, round.waiter_count, group)

  label = round.labels[group[0]]
  outside = outside_of(round, label)
  component_stays_shut(round, label)
  prove every first in group {
    every last in group { reaches(round.gates, outside, first, last) }
  } by {
    component_reaches(round, first, last)
  }
}

// Each deadlock is inside one of the cores.
pub spec fn covers_knots(gates: [Gate], waiter_count: Size, cores: [List<Size>]) -> Bool {
  every group: List<Size> {
    if is_knot(gates, waiter_count, group) {
      any core in cores {
        every member in group { core.has(member) }
      }
    }
  }
}

pub proof fn components_cover_knots(round: Round, original: [Gate], cores: [List<Size>]) {
  require is_round(round) and stands_in_for(round.gates, original, round.waiter_count)
  require every core in cores { is_component(round.labels, round.waiter_count, core) }
  require every waiter in 0..round.waiter_count {
    round.labels[waiter] == 0 or any core in cores { core.has(waiter) }
  }

  claim covers_knots(original, round.waiter_count, cores)

  prove every group: List<Size> {
    if is_knot(original, round.waiter_count, group) {
      any core in cores {
        every member in group { core.has(member) }
      }
    }
  } by {
    knot_is_kept(round, group)
    prove any core in cores { core.has(group[0]) }
  }
}
