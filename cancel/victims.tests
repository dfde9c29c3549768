import ../steps/circuit { compile }
import ../stuck { Waiter }

test "whoever a proposal would leave stuck is added to it" {
  circuit = compile<Int>([
    Waiter { id: 0, waits: :on(1) },
    Waiter { id: 1, waits: :all_of([:nothing, :on(0)]) },
    Waiter { id: 2, waits: :on(2) },
  ])

  var progress = Progress(circuit)
  everyone = [true, true, true]
  expect make_enough(edit progress, [2, 1], everyone) == [2, 1]
  expect make_enough(edit progress, [1], everyone) == [1, 2]
  expect make_enough(edit progress, [], everyone) == [0, 1, 2]

  // Gate 3 is the `:nothing`, and only a waiter can be canceled.
  expect make_enough(edit progress, [3, 2, 0], everyone) == [2, 0]

  // Nor can a protected one, whether it's proposed or left stuck.
  expect make_enough(edit progress, [0], [false, true, true]) == [1, 2]
}
