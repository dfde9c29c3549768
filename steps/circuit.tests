test "a nested condition gets a gate of its own, after the waiters' gates" {
  circuit = compile<Text>([
    Waiter { id: "a", waits: :all_of([:at_least(2, [:on("a"), :on("b"), :on("c")]), :on("c")]) },
    Waiter { id: "b", waits: :on("c") },
    Waiter { id: "c" },
  ])

  expect circuit.gates == [
    Gate { need: 2, inputs: [3, 2] },
    Gate { need: 1, inputs: [2] },
    Gate { need: 0, inputs: [] },
    Gate { need: 2, inputs: [0, 1, 2] },
  ]

  expect circuit.watchers == [[3], [3], [0, 1, 3], [0]]
}

test "two waiters can't share an id" {
  expect compile([Waiter { id: 7 }, Waiter { id: 8 }, Waiter { id: 7 }]) fails :duplicate(7)
  expect "{Problem<Int>.duplicate(7)}" == "two waiters have the id 7"
}

test "a wait on someone who isn't there is refused, even if it isn't needed" {
  waits = each<Condition<Int>>(:on(9), :any_of([:nothing, :all_of([:on(9)])]))
  expect compile([Waiter { id: 1 }, Waiter { id: 2, waits }]) fails :unknown(2, 9)
  expect "{Problem<Int>.unknown(2, 9)}" == "2 waits on 9, which isn't in the snapshot"
}
