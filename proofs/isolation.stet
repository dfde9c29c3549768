// What happens to a circuit when the waits between its components are counted as met. Nothing here
// is compiled.

import ../steps/circuit { Gate }
import ./gates {
  earned_are_freed, frees_all, gates_where, is_earned, is_settled, is_supplied, labels_descend,
  supply,
}
import ./sizes { fits_in_memory }

// An input is kept if it's an inner gate, or a waiter in the gate's own component.
pub spec fn is_kept(waiter_count: Size, labels: [Size], gate: Int, input: Size) -> Bool {
  input >= waiter_count
    or (0 <= gate < labels.size
      and input < labels.size
      and labels[gate] != 0
      and labels[input] == labels[gate])
}

// The cut gate has just the inputs that are kept, and counts the rest as met.
pub spec fn is_cut(cut: Gate, gate: Gate, keep: fn(Size) -> Bool) -> Bool {
  cut.inputs == gate.inputs.filter(keep)
    and cut.need == max(gate.need - (gate.inputs.size - cut.inputs.size), 0)
}

pub spec fn is_isolated(
  isolated: [Gate],
  gates: [Gate],
  waiter_count: Size,
  labels: [Size],
) -> Bool {
  fits_in_memory(gates)
    and waiter_count <= gates.size
    and isolated.size == gates.size
    and labels.size == gates.size
    and every number in 0..gates.size {
      is_cut(isolated[number], gates[number], input => is_kept(waiter_count, labels, number, input))
    }
}

// Counting an input as met does no more than opening it would.
pub proof fn cut_supply(inputs: [Size], keep: fn(Size) -> Bool, cut_open: [Size], open: [Size]) {
  require every input in inputs { open.has(input) or (keep(input) and not cut_open.has(input)) }

  spec kept = inputs.filter(keep)
  claim supply(kept, cut_open) + inputs.size - kept.size <= supply(inputs, open)
}

// The components are freed one after another, from the lowest label, since each only waits on its
// own members and on lower ones.
proof fn freed_up_to(
  gates: [Gate],
  isolated: [Gate],
  waiter_count: Size,
  order: [Size],
  labels: [Size],
  given: [Size],
  open: [Size],
  level: Size,
) {
  require is_isolated(isolated, gates, waiter_count, labels)
    and labels_descend(gates, order, labels)
  require frees_all(isolated, waiter_count, given) and is_settled(gates, open)
  require (every gate in order { open.has(gate) }) and every gate in given { open.has(gate) }
  claim every waiter in 0..waiter_count { labels[waiter] > level or open.has(waiter) }
  decreases level

  if level == 0 { return }

  freed_up_to(gates, isolated, waiter_count, order, labels, given, open, level - 1)
  wider = gates_where(gates.size, gate => open.has(gate) or (labels.get(gate) else 0) > level)
  prove every number in 0..gates.size {
    if not wider.has(number) { not is_supplied(isolated[number], wider) }
  } by {
    cut_supply(
      gates[number].inputs,
      input => is_kept(waiter_count, labels, number, input),
      wider,
      open,
    )
  }

  // The given gates free every waiter there, so this level's waiters were open already.
  prove is_settled(isolated, wider)
}

pub proof fn freeing_carries_over(
  gates: [Gate],
  isolated: [Gate],
  waiter_count: Size,
  order: [Size],
  labels: [Size],
) {
  require is_isolated(isolated, gates, waiter_count, labels)
    and labels_descend(gates, order, labels)
  require every at in 0..order.size { is_earned(gates, order, at) }
  claim every given: List<Size> {
    if frees_all(isolated, waiter_count, given) { frees_all(gates, waiter_count, given) }
  } by {
    earned_are_freed(gates, order, 0)
    prove every open: List<Size> {
      if is_settled(gates, open) and every gate in given { open.has(gate) } {
        every waiter in 0..waiter_count { open.has(waiter) }
      }
    } by {
      prove every waiter in 0..waiter_count { open.has(waiter) } by {
        freed_up_to(gates, isolated, waiter_count, order, labels, given, open, labels[waiter])
      }
    }
  }
}
