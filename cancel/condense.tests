import random

test "only the candidates are waiters, and gates that are open or that they don't need are gone" {
  circuit = Circuit(5, [
    Gate { need: 0, inputs: [] },
    Gate { need: 2, inputs: [2, 4] },
    Gate { need: 2, inputs: [0, 1] },
    Gate { need: 1, inputs: [1] },
    Gate { need: 1, inputs: [1] },
  ])

  condensed = condense(Progress(circuit), [2, 4])
  expect condensed.waiter_count == 2
  expect condensed.gates == [Gate { need: 2, inputs: [0, 1] }, Gate { need: 2, inputs: [0, 1] }]
}

test "chains, repeated gates and nested gates of one kind are merged" {
  circuit = Circuit(2, [
    Gate { need: 1, inputs: [3] },
    Gate { need: 2, inputs: [5, 6, 7] },
    Gate { need: 1, inputs: [1] },
    Gate { need: 2, inputs: [2, 0, 2] },
    Gate { need: 2, inputs: [0, 3] },
    Gate { need: 2, inputs: [4, 1] },
    Gate { need: 2, inputs: [1, 0] },
    Gate { need: 1, inputs: [0] },
  ])

  expect condense(Progress(circuit), [0, 1]).gates == [
    Gate { need: 1, inputs: [1] },
    Gate { need: 2, inputs: [0, 2, 2] },
    Gate { need: 2, inputs: [0, 1] },
  ]
}

// Which of the candidates are open once those with a bit in `canceled` are forced.
fn opened(circuit: Circuit, candidates: [Size], canceled: Int) -> List<Bool> {
  var progress = Progress(circuit)
  for at, candidate in candidates {
    if (canceled >> at) & 1 == 1 { progress.force([candidate]) }
  }

  candidates.map(candidate => progress.is_open[candidate])
}

test "whichever candidates are canceled, the same ones open as before" {
  for seed in 0..3000 {
    var rng = random.new(seed)
    size = 1 + rng.below(if seed % 10 == 0 { 100 } else { 14 })
    circuit = Circuit(size, List.filled_by(size, number => {
      // Waits mostly lead to earlier gates, or the circles would keep nearly everything shut.
      reach = if number < 5 or rng.chance(0.2) { size } else { number }
      inputs = List<Size>.filled_by(rng.below(5), _ => rng.below(reach))
      need = if rng.chance(0.1) { rng.below(5) } else { 1 + rng.below(max(inputs.size, 1)) }
      Gate { need, inputs }
    }))

    start = Progress(circuit)
    candidates = List<Size>.filled_by(min(size, 5), at => at).filter(at => not start.is_open[at])
    condensed = condense(start, candidates)
    for canceled in 0..1 << candidates.size {
      expect opened(condensed, List.filled_by(candidates.size, at => at), canceled)
        == opened(circuit, candidates, canceled)
    }
  }
}
