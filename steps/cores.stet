// Finds the groups of waiters that keep themselves stuck.
//
// A circle of stuck waiters may only be stuck because of someone outside it. So this splits the
// stuck gates into strongly connected components, counts every wait that leaves a component as met,
// and sees what opens. That can break a component up, so it repeats until nothing more does.

import ../proofs/gates {
  earned_are_freed, frees, frees_all, is_earned, is_knot, is_looser, is_looser_gate, is_nested,
  looser_opens_more, stays_shut,
}
import ../proofs/isolation { is_cut, is_isolated }
import ../proofs/knots {
  Round, component_is_knot, components_cover_knots, covers_knots, is_component, is_round,
  isolated_stands_in, more_opened, nothing_more_opened, stands_in_for,
}
import ../proofs/tally { distinct_are_few, joined_counts }
import ../stuck { joined }
import ./circuit { Circuit, Gate }
import ./components { component_labels }
import ./progress { Progress, are_shut_waiters }

pub data Cores {
  // Each core's waiters, in the snapshot's order. The cores are in order of their first members.
  members: List<List<Size>>,
  // The circuit in which only the waits inside a core are left, and all others count as met.
  isolated: Circuit,
}

pub fn find_cores(start: Progress) -> Cores {
  spec waiter_count = start.circuit.waiter_count
  spec original = start.circuit.gates
  proved require is_nested(original, waiter_count)
  proved require every at in 0..start.order.size { is_earned(original, start.order, at) }
  claim terminates
  claim result.isolated.waiter_count == waiter_count
    and stands_in_for(result.isolated.gates, original, waiter_count)
  claim every waiter in 0..waiter_count {
    joined(result.members).count_of(waiter) <= Int(not start.is_open[waiter])
  }

  claim every core in result.members {
    every member in core {
      member < waiter_count and stays_shut(result.isolated.gates, [], [], member)
    }
  }

  claim every waiter in 0..waiter_count {
    joined(result.members).has(waiter) or frees(result.isolated.gates, [], [waiter])
  }

  // Each core is a deadlock, each deadlock is in a core, and releasing them all frees everyone.
  claim every core in result.members { is_knot(original, waiter_count, core) }
  claim covers_knots(original, waiter_count, result.members)
  claim frees_all(original, waiter_count, joined(result.members))

  var labels = component_labels(start), open_before = start.order.size
  var isolated = isolate(start.circuit, labels)
  spec var round = round_of(start, labels, isolated)
  loop {
    decreases original.size - open_before
    invariant is_round(round) and stands_in_for(round.gates, original, waiter_count)
    invariant round.waiter_count == waiter_count
      and isolated.waiter_count == waiter_count
      and round.labels == labels
      and round.isolated == isolated.gates
      and round.open.size == open_before
      and round.open.all_distinct(gate => gate)

    proof isolated_stands_in(round, original)
    progress = Progress(isolated)
    if progress.order.size == open_before {
      proof nothing_more_opened(round, progress.order)
      members = stuck_waiters_by_label(progress, labels)
      prove every core in members { is_knot(original, waiter_count, core) } by {
        component_is_knot(round, core)
      }

      proof components_cover_knots(round, original, members)
      proof looser_opens_more(isolated.gates, original, progress.order, start.order)
      proof earned_are_freed(isolated.gates, progress.order, 0)
      spec in_cores = joined(members)
      prove frees_all(isolated.gates, waiter_count, in_cores)
      prove in_cores.size <= waiter_count by { distinct_are_few(in_cores, waiter_count) }
      prove frees_all(original, waiter_count, in_cores)
      return Cores { members, isolated }
    }

    proof more_opened(round, progress.order)
    (labels, open_before) = (component_labels(progress), progress.order.size)
    next = isolate(isolated, labels)
    spec round = round_of(progress, labels, next)
    isolated = next
  }
}

// Counts each wait on a waiter in another component as met. An inner gate is never cut off, since
// it's part of its own waiter's condition, and may be impossible whoever is released.
fn isolate(circuit: Circuit, labels: [Size]) -> Circuit {
  proved require labels.size == circuit.gates.size
  claim is_looser(result.gates, circuit.gates) and result.waiter_count == circuit.waiter_count
  claim is_isolated(result.gates, circuit.gates, circuit.waiter_count, labels)

  var gates = List<Gate>()
  for number, gate in circuit.gates {
    label = labels[number]  // It's 0 for an open gate, which is in no component.
    gates.push(
      cut_inputs(
        gate,
        input => input >= circuit.waiter_count or (label != 0 and labels.get(input) == label),
      )
    )
  }

  Circuit(circuit.waiter_count, gates)
}

// Keeps some of a gate's inputs, and counts the rest as met.
fn cut_inputs(gate: Gate, keep: fn(Size) -> Bool) -> Gate {
  claim is_looser_gate(result, gate) and is_cut(result, gate, keep)

  inputs = gate.inputs.filter(keep)
  Gate { need: max(gate.need - (gate.inputs.size - inputs.size), 0), inputs }
}

fn stuck_waiters_by_label(progress: Progress, labels: [Size]) -> List<List<Size>> {
  proved require labels.size == progress.circuit.gates.size
    and every gate in 0..labels.size { progress.is_open[gate] == (labels[gate] == 0) }
  claim every group in result { are_shut_waiters(progress, group) }
  claim every group in result { is_component(labels, progress.circuit.waiter_count, group) }
  claim every waiter in 0..progress.circuit.waiter_count {
    joined(result).count_of(waiter) == Int(not progress.is_open[waiter])
  }

  var groups = Map<Size, List<Size>>()
  for waiter in 0..progress.circuit.waiter_count {
    invariant every _, group in groups { are_shut_waiters(progress, group) }
    invariant every label, group in groups {
      group.size > 0 and every other in 0..progress.circuit.waiter_count {
        group.has(other) == (other < waiter and labels[other] == label)
      }
    }

    invariant every other in 0..waiter { labels[other] == 0 or groups.has(labels[other]) }
    invariant every other in 0..progress.circuit.waiter_count {
      groups.values().sum(group => group.count_of(other))
        == Int(other < waiter and not progress.is_open[other])
    }

    if not progress.is_open[waiter] { groups.get_or_insert(labels[waiter], []).push(waiter) }
  }

  proof joined_counts(groups.values())
  groups.values()
}

spec fn round_of(progress: Progress, labels: List<Size>, isolated: Circuit) -> Round {
  Round {
    waiter_count: isolated.waiter_count,
    gates: progress.circuit.gates,
    open: progress.order,
    labels,
    isolated: isolated.gates,
  }
}
