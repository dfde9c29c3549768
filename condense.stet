// Gives a core's candidates for canceling a circuit of their own, in which they're the only
// waiters. Its protected members become inner gates, which no search proposes.

import ./circuit { Circuit, Gate }
import ./progress { Progress }

// The candidates have to be shut. Each one's gate in the result has its position in that list.
pub fn condense(progress: Progress, candidates: [Size]) -> Circuit {
  order = inputs_first(progress, candidates)
  var numbers = Map<Size, Size>()
  for gate in candidates + order { _ = numbers.get_or_insert(gate, numbers.size) }

  var gates = List.filled(numbers.size, Gate { need: 0, inputs: [] })
  for gate in order {
    inputs = shut_inputs(progress, gate).map(input => numbers[input])
    gates[numbers[gate]] = Gate { need: progress.missing[gate], inputs }
  }

  Circuit(candidates.size, gates)
}

type Step = enter(Size) | leave(Size)

// The candidates, and the shut gates that they wait on. Each comes after its inputs, apart from
// those that are candidates or that close a circle.
fn inputs_first(progress: Progress, candidates: [Size]) -> List<Size> {
  var order = List<Size>(), seen = Set.of(candidates)
  var steps = candidates.map(candidate => Step.leave(candidate))
  for candidate in candidates {
    for input in shut_inputs(progress, candidate) { steps.push(:enter(input)) }
  }

  while steps.pop() is some(step) {
    match step {
      :leave(gate) => order.push(gate)
      :enter(gate) if seen.has(gate) => {}
      :enter(gate) => {
        seen.add(gate)
        steps.push(:leave(gate))
        for input in shut_inputs(progress, gate) { steps.push(:enter(input)) }
      }
    }
  }

  order
}

fn shut_inputs(progress: Progress, gate: Size) -> List<Size> {
  progress.circuit.gates[gate].inputs.filter(input => not progress.is_open[input])
}
