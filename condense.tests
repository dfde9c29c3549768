test "only the candidates are waiters, and gates that are open or that they don't need are gone" {
  circuit = Circuit(5, [
    Gate { need: 0, inputs: [] },
    Gate { need: 2, inputs: [2, 4] },
    Gate { need: 2, inputs: [0, 1] },
    Gate { need: 1, inputs: [1] },
    Gate { need: 1, inputs: [1] },
  ])

  condensed = condense(Progress(circuit), [2, 4])
  expect condensed.waiter_count == 2
  expect condensed.gates == [
    Gate { need: 1, inputs: [2] },
    Gate { need: 1, inputs: [2] },
    Gate { need: 2, inputs: [0, 1] },
  ]
}
