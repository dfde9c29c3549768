// Gives a core's candidates for canceling a circuit of their own, in which they're the only
// waiters. Its protected members become inner gates, which no search proposes.
//
// The exact search opens and shuts the gates thousands of times, so this merges as many of them as
// it easily can. A lock, or a chain of any length, leaves no gate at all.

import ../steps/circuit { Circuit, Gate }
import ../steps/progress { Progress }
import ./waits { inputs_first, shut_inputs }

// Copying longer lists of inputs from gate to gate could take quadratic time.
const most_copied_inputs = 32

// The candidates have to be shut. Each one's gate in the result has its position in that list.
pub fn condense(progress: Progress, candidates: [Size]) -> Circuit {
  merged = merge_gates(progress, candidates)

  // A second pass drops the gates that nobody waits on now that their inputs have been copied.
  merge_gates(Progress(merged), List.filled_by(candidates.size, at => at))
}

fn merge_gates(progress: Progress, candidates: [Size]) -> Circuit {
  // A gate is none while it has a number but has yet to be made, as it does in a circle.
  var gates = List<Gate?>.filled(candidates.size, none)
  var numbers = Map<Size, Size>(), known = Map<(Size, List<Size>), Size>()
  for at, candidate in candidates { numbers[candidate] = at }

  for original in inputs_first(progress, candidates) {
    inputs = shut_inputs(progress, original)
      .map(input => numbers.get_or_insert_by(input, () => add(edit gates, none)))
    gate = flatten(Gate { need: progress.missing[original], inputs }, gates, candidates.size)
    if numbers.get(original) is some(number) {
      gates[number] = gate
    } else {
      numbers[original] = deciding_input(gate)
        else known.get_or_insert_by((gate.need, gate.inputs), () => add(edit gates, gate))
    }
  }

  Circuit(candidates.size, gates.map(gate => gate else panic("each gate is made in its turn")))
}

fn add(edit gates: List<Gate?>, take gate: Gate?) -> Size {
  gates.push(gate)
  gates.size - 1
}

fn needs_all(gate: Gate) -> Bool { gate.need == gate.inputs.size }

// Turns all of (all of a, b), b, c into all of a, b, c, and the same for any. It sorts the inputs,
// so that equal gates look alike.
fn flatten(gate: Gate, gates: [Gate?], waiter_count: Size) -> Gate {
  is_all = needs_all(gate)
  if not is_all and gate.need != 1 { return Gate { ..gate, inputs: gate.inputs.sorted() } }

  var inputs = List<Size>()
  for input in gate.inputs {
    // A waiter can be canceled, so its inputs can't stand in for it.
    if input >= waiter_count
        and gates[input] is some(inner)
        and inner.inputs.size <= most_copied_inputs
        and (if is_all { needs_all(inner) } else { inner.need == 1 }) {
      inputs.extend(inner.inputs)
    } else {
      inputs.push(input)
    }
  }

  inputs.sort()
  inputs.dedup()
  Gate { need: if is_all { inputs.size } else { 1 }, inputs }
}

// The input that's enough by itself, when all the others together aren't. They have to be sorted.
fn deciding_input(gate: Gate) -> Size? {
  middle = try gate.inputs.get(gate.inputs.size / 2)
  weight = gate.inputs.count(input => input == middle)
  if gate.inputs.size - weight < gate.need <= weight { middle } else { none }
}
