// Finds the groups of waiters that keep themselves stuck.
//
// A circle of stuck waiters may only be stuck because of someone outside it. So this splits the
// stuck gates into strongly connected components, counts every wait that leaves a component as met,
// and sees what opens. That can break a component up, so it repeats until nothing more does.

import graph { Graph }
import ./circuit { Circuit, Gate }
import ./progress { Progress }

pub data Cores {
  // Each core's waiters, in the snapshot's order. The cores are in order of their first members.
  members: List<List<Size>>,
  // The circuit in which only the waits inside a core are left, and all others count as met.
  isolated: Circuit,
}

pub fn find_cores(circuit: Circuit, start: Progress) -> Cores {
  var isolated = copy circuit, progress = copy start
  loop {
    labels = component_labels(isolated, progress)
    open_before = progress.order.size
    isolated = isolate(isolated, labels)
    progress = Progress(isolated)
    if progress.order.size == open_before {
      return Cores { members: stuck_waiters_by_label(isolated, progress, labels), isolated }
    }
  }
}

// An open gate waits on nothing, so it's a component by itself.
fn component_labels(circuit: Circuit, progress: Progress) -> List<u32> {
  waits = Graph.filled_by(circuit.gates.size, (edit edges, gate) => {
    if not progress.is_open[gate] {
      for input in circuit.gates[gate].inputs { edges.add(input) }
    }
  })

  waits.strongly_connected_components().labels
}

// Counts each wait on a waiter with another label as met. An inner gate is never cut off, since
// it's part of its own waiter's condition, and may be impossible whoever is released.
fn isolate(circuit: Circuit, labels: [u32]) -> Circuit {
  var gates = List<Gate>()
  for number, gate in circuit.gates {
    inputs =
      gate.inputs.filter(input => input >= circuit.waiter_count or labels[input] == labels[number])
    gates.push(Gate { need: max(gate.need - (gate.inputs.size - inputs.size), 0), inputs })
  }

  Circuit(circuit.waiter_count, gates)
}

fn stuck_waiters_by_label(circuit: Circuit, progress: Progress, labels: [u32]) -> List<List<Size>> {
  var groups = Map<u32, List<Size>>()
  for waiter in 0..circuit.waiter_count {
    if not progress.is_open[waiter] { groups.get_or_insert(labels[waiter], []).push(waiter) }
  }

  groups.values()
}
