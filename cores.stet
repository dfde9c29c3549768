// Finds the groups of waiters that keep themselves stuck.
//
// A circle of stuck waiters may only be stuck because of someone outside it. So this splits the
// stuck gates into strongly connected components, counts every wait that leaves a component as met,
// and sees what opens. That can break a component up, so it repeats until nothing more does.

import ./circuit { Circuit, Gate }
import ./components { component_labels }
import ./gates {
  earned_are_freed, frees, frees_all, is_earned, is_looser, is_looser_gate, looser_opens_more,
  stays_shut,
}
import ./isolation { freeing_carries_over, is_cut, is_isolated, is_kept }
import ./progress { Progress }
import ./stuck { joined }
import ./tally { distinct_are_few, joined_counts }

pub data Cores {
  // Each core's waiters, in the snapshot's order. The cores are in order of their first members.
  members: List<List<Size>>,
  // The circuit in which only the waits inside a core are left, and all others count as met.
  isolated: Circuit,
}

pub fn find_cores(start: Progress) -> Cores {
  proved require every at in 0..start.order.size { is_earned(start.circuit.gates, start.order, at) }
  claim is_looser(result.isolated.gates, start.circuit.gates)
  claim every waiter in 0..start.circuit.waiter_count {
    joined(result.members).count_of(waiter) <= Int(not start.is_open[waiter])
  }

  claim every core in result.members {
    every member in core {
      member < start.circuit.waiter_count and stays_shut(result.isolated.gates, [], [], member)
    }
  }

  // Whatever frees each core by itself frees everyone, and so does releasing the cores.
  claim result.isolated.waiter_count == start.circuit.waiter_count
    and frees_as_much(start.circuit, result.isolated)
  claim frees_all(start.circuit.gates, start.circuit.waiter_count, joined(result.members))

  spec waiter_count = start.circuit.waiter_count
  var labels = component_labels(start), open_before = start.order.size
  var isolated = isolate(start.circuit, labels)
  proof freeing_carries_over(start.circuit.gates, isolated.gates, waiter_count, start.order, labels)
  loop {
    invariant isolated.waiter_count == waiter_count and frees_as_much(start.circuit, isolated)

    progress = Progress(isolated)
    if progress.order.size == open_before {
      members = stuck_waiters_by_label(progress, labels)
      proof looser_opens_more(isolated.gates, start.circuit.gates, progress.order, start.order)
      proof earned_are_freed(isolated.gates, progress.order, 0)
      prove frees_all(isolated.gates, waiter_count, joined(members))
      spec in_cores = joined(members)
      prove in_cores.size <= waiter_count by { distinct_are_few(in_cores, waiter_count) }
      prove frees_all(start.circuit.gates, waiter_count, in_cores)
      return Cores { members, isolated }
    }

    (labels, open_before) = (component_labels(progress), progress.order.size)
    spec before = isolated.gates
    spec order = progress.order
    isolated = isolate(isolated, labels)
    proof freeing_carries_over(before, isolated.gates, waiter_count, order, labels)
  }
}

// Counts each wait on a waiter in another component as met. An inner gate is never cut off, since
// it's part of its own waiter's condition, and may be impossible whoever is released.
fn isolate(circuit: Circuit, labels: [Size]) -> Circuit {
  proved require labels.size == circuit.gates.size
  claim is_looser(result.gates, circuit.gates) and result.waiter_count == circuit.waiter_count
  claim is_isolated(result.gates, circuit.gates, circuit.waiter_count, labels)

  var gates = List<Gate>()
  for number, gate in circuit.gates {
    invariant gates.size == number and every done in 0..number {
      is_cut(
        gates[done],
        circuit.gates[done],
        input => is_kept(circuit.waiter_count, labels, done, input),
      )
    }

    label = labels[number]  // It's 0 for an open gate, which is in no component.
    gates.push(
      cut_inputs(
        gate,
        input => input >= circuit.waiter_count or (label != 0 and labels.get(input) == label),
      )
    )
  }

  Circuit(circuit.waiter_count, gates)
}

// Keeps some of a gate's inputs, and counts the rest as met.
fn cut_inputs(gate: Gate, keep: fn(Size) -> Bool) -> Gate {
  claim is_looser_gate(result, gate) and is_cut(result, gate, keep)

  inputs = gate.inputs.filter(keep)
  Gate { need: max(gate.need - (gate.inputs.size - inputs.size), 0), inputs }
}

fn stuck_waiters_by_label(progress: Progress, labels: [Size]) -> List<List<Size>> {
  claim every group in result { are_stuck_waiters(progress, group) }
  claim every waiter in 0..progress.circuit.waiter_count {
    joined(result).count_of(waiter) == Int(not progress.is_open[waiter])
  }

  var groups = Map<Size, List<Size>>()
  for waiter in 0..progress.circuit.waiter_count {
    invariant every _, group in groups { are_stuck_waiters(progress, group) }
    invariant every other in 0..progress.circuit.waiter_count {
      groups.values().sum(group => group.count_of(other))
        == Int(other < waiter and not progress.is_open[other])
    }

    if not progress.is_open[waiter] { groups.get_or_insert(labels[waiter], []).push(waiter) }
  }

  proof joined_counts(groups.values())
  groups.values()
}

spec fn are_stuck_waiters(progress: Progress, gates: [Size]) -> Bool {
  every gate in gates {
    gate < progress.circuit.waiter_count and not progress.order.has(gate)
  }
}

pub spec fn frees_as_much(circuit: Circuit, isolated: Circuit) -> Bool {
  every given: List<Size> {
    if frees_all(isolated.gates, circuit.waiter_count, given) {
      frees_all(circuit.gates, circuit.waiter_count, given)
    }
  }
}
