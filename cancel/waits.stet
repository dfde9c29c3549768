// Follows the waits that haven't been met.

import ../steps/progress { Progress }

type Step = enter(Size) | leave(Size)

// The roots, and the shut gates that they wait on. Each comes after its inputs, apart from those
// that are roots or that close a circle.
pub fn inputs_first(progress: Progress, roots: [Size]) -> List<Size> {
  var order = List<Size>(), seen = Set.of(roots)
  var steps = roots.map(root => Step.leave(root))
  for root in roots {
    for input in shut_inputs(progress, root) { steps.push(:enter(input)) }
  }

  while steps.pop() is some(step) {
    match step {
      :leave(gate) => order.push(gate)
      :enter(gate) if seen.has(gate) => {}
      :enter(gate) => {
        seen.add(gate)
        steps.push(:leave(gate))
        for input in shut_inputs(progress, gate) { steps.push(:enter(input)) }
      }
    }
  }

  order
}

pub fn shut_inputs(progress: Progress, gate: Size) -> List<Size> {
  progress.circuit.gates[gate].inputs.filter(input => not progress.is_open[input])
}
