import ../steps/circuit { compile }
import ../stuck { Waiter }

// Through `analyze`, a heuristic would get this right first, and hide a search that didn't.
test "with no guess to start from, the search finds a cheapest set of any size" {
  need = each(1..=16)
  members = List<Size>.filled_by(16, id => id)
  circuit = compile<Int>(members.map(id => Waiter<Int> {
    id,
    waits: :at_least(need, members.map(other => :on(other))),
  }))

  var progress = Progress(circuit)
  costs = List<Cost>.filled_by(16, id => 1 + id)
  expect find_cheaper(edit progress, members, costs, 1000) == copy members[..need]
}
