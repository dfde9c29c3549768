import ../steps/circuit { Circuit, Gate }

test "ranking a core's hubs uses nothing up, so a second ranking is the same" {
  circuit = Circuit(3, [
    Gate { need: 1, inputs: [2] },
    Gate { need: 1, inputs: [2] },
    Gate { need: 2, inputs: [0, 1] },
  ])

  var progress = Progress(circuit)
  var demand = Demand(progress)
  for _ in 0..2 {
    expect demand.rank_hubs(edit progress, [0, 1, 2], [1, 1, 1]) == [2]
    expect demand == Demand(progress) and progress.order.is_empty()
  }
}
