import ../steps/circuit { Circuit, Gate }

// Each waiter needs all of its inputs. The costs have to be in order.
fn leaders_of(inputs: [List<Size>], costs: [Cost]) -> Leaders {
  circuit = Circuit(inputs.size, inputs.map(list => Gate { need: list.size, inputs: list }))
  var progress = Progress(circuit)
  find_leaders(edit progress, List.filled_by(inputs.size, at => at), costs)
}

test "a hub that frees its core alone is unbeatable only if no member is cheaper" {
  star: List<List<Size>> = [[2], [2], [0, 1]]
  expect leaders_of(star, [1, 1, 1]) == :unbeatable([2])
  expect leaders_of(star, [1, 1, 5]) == :beatable([2])
}

test "several leaders are unbeatable only if they cost nothing" {
  each_needs_both: List<List<Size>> = [[0, 1], [0, 1]]
  expect leaders_of(each_needs_both, [0, 0]) == :unbeatable([0, 1])
  expect leaders_of(each_needs_both, [1, 1]) == :beatable([0, 1])
}
