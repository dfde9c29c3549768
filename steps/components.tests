import graph { Graph }
import random
import ./circuit { Circuit }

// Each gate needs all of its inputs, so it's open unless it leads to a circle.
fn circuit_of(inputs: [List<Size>]) -> Circuit {
  Circuit(inputs.size, inputs.map(list => Gate { need: list.size, inputs: list }))
}

test "components are numbered from those that wait on no other, and an open gate has none" {
  circuit = circuit_of([[1], [2, 3], [1], [4, 5], [3], []])
  expect component_labels(Progress(circuit)) == [3, 2, 2, 1, 1, 0]
}

test "the components are the ones that the package `graph` finds" (seed: Int) {
  var rng = random.new(seed)
  size = 1 + rng.below(40)
  inputs = List.filled_by(size, _ => List<Size>.filled_by(rng.below(4), _ => rng.below(size)))
  labels = component_labels(Progress(circuit_of(inputs)))
  expected = Graph
    .of(inputs, (edit edges, list) => {
      for input in list { edges.add(input) }
    })
    .strongly_connected_components().labels

  for a in 0..size {
    for b in 0..size {
      if labels[a] != 0 {
        expect (labels[a] == labels[b]) == (expected[a] == expected[b])
      }
    }
  }
}
