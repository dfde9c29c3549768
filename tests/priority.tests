// Worked cases with waiters that have priorities.

import stuck { Condition, Waiter, analyze }

fn waiter(id: Str, priority: Int, waits: Condition<Text> = :nothing) -> Waiter<Text> {
  Waiter { id, waits, priority }
}

// Reads "a b" as a wait on a and a wait on b.
fn on_each(ids: Str) -> List<Condition<Text>> { ids.words().map(id => Condition<Text>.on(id)) }

test "running waiters are listed with the highest priority first" {
  expect analyze([waiter("a", 1), waiter("b", 5), waiter("c", 3)]).free == ["b", "c", "a"]
}

test "ties keep their order, the default is 0, and a priority may be negative" {
  report = analyze<Text>([
    Waiter { id: "a" },
    waiter("b", -2),
    waiter("c", 7),
    waiter("d", 0),
    waiter("e", 7),
  ])
  expect report.free == ["c", "e", "a", "d", "b"]
}

test "a request goes ahead of a batch job" {
  report = analyze([
    waiter("batch", 1),
    waiter("reply", 3, :all_of(on_each("query disk"))),
    waiter("query", 5, :on("disk")),
    waiter("disk", 9),
  ])

  expect report.free == ["disk", "query", "reply", "batch"]
}

test "priority orders those who proceed after the canceling, and doesn't choose whom to cancel" {
  report = analyze([
    waiter("x", 9, :on("y")),
    Waiter { ..waiter("y", 4, :on("x")), cost: 5 },
    waiter("r", 2, :on("x")),
    waiter("s", 6, :on("x")),
  ])

  expect report.cores == [["x", "y"]]
  expect report.bystanders.map(bystander => bystander.id) == ["r", "s"]
  expect report.cancel == ["x"] and report.cancel_cost == 1
  expect report.after_cancel == ["s", "y", "r"]
}

test "a protected waiter's priority counts like anyone else's" {
  report = analyze([
    Waiter { ..waiter("p", 1, :on("q")), cancelable: false },
    Waiter { ..waiter("q", 8, :on("p")), cancelable: false },
    waiter("w", 5, :on("p")),
    waiter("idle", -1),
    Waiter { ..waiter("disk", 2), cancelable: false },
  ])

  expect report.free == ["disk", "idle"]
  expect report.cores == [["p", "q"]] and report.plans[0].unbreakable == [["p", "q"]]
  expect report.still_stuck.map(left => left.id) == ["p", "q", "w"]
}

test "priorities beside an unbreakable group only order those who can proceed" {
  report = analyze([
    Waiter { ..waiter("p", 0, :on("p")), cancelable: false },
    waiter("x", 0, :on("x")),
    waiter("low", 1, :on("x")),
    waiter("either", 5, :any_of(on_each("p x"))),
    waiter("both", 9, :all_of(on_each("p x"))),
  ])

  expect report.cores == [["p"], ["x"]]
  expect report.bystanders.map(bystander => bystander.id) == ["low", "either", "both"]
  expect report.bystanders.map(bystander => bystander.nearest_core) == [1, 0, 0]
  expect report.cancel == ["x"] and report.after_cancel == ["either", "low"]
  expect report.still_stuck.map(left => left.id) == ["p", "both"]
  expect report.still_stuck.all(left => left.blocked_by == ["p"])
}

test "a large snapshot is listed by priority" {
  free = analyze(List<Waiter<Int>>.filled_by(100_000, id => Waiter { id, priority: id % 10 })).free
  expect free.size == 100_000 and free[..3] == [9, 19, 29]
  expect free[9_999..10_001] == [99_999, 8] and free[99_998..] == [99_980, 99_990]
}

test "ties keep the order that they'd have with no priorities, and not the snapshot's" {
  report = analyze([waiter("late", 1, :on("disk")), waiter("early", 1), waiter("disk", 2)])
  expect report.free == ["disk", "early", "late"]
}

test "the highest and lowest priorities are like any others" {
  report = analyze([
    waiter("lowest", Int.min_value()),
    waiter("plain", 0),
    waiter("nested", Int.max_value(), :all_of([:all_of([:nothing])])),
    waiter("highest", Int.max_value()),
  ])

  expect report.free == ["highest", "nested", "plain", "lowest"]
}

test "an urgent waiter comes straight after the less urgent one that it needs, and never before" {
  report = analyze([
    waiter("reply", 9, :on("disk")),
    waiter("disk", 1),
    waiter("idle", 1),
    waiter("batch", 5),
  ])

  expect report.free == ["batch", "disk", "reply", "idle"]
}

test "nor does it come before what it needs after the canceling" {
  report = analyze([
    waiter("x", 0, :on("x")),
    waiter("reply", 9, :all_of(on_each("query running"))),
    waiter("query", 1, :on("x")),
    waiter("batch", 0, :on("x")),
    waiter("running", -5),
  ])

  expect report.cancel == ["x"] and report.after_cancel == ["query", "reply", "batch"]
}

test "an urgent waiter takes whichever way out opens first" {
  (waits, free) = each<(Condition<Text>, List<Text>)>(
    (:any_of(on_each("a c")), ["c", "urgent", "b", "a"]),
    (:all_of([:any_of([:at_least(2, on_each("a b c"))])]), ["c", "b", "urgent", "a"]),
  )
  report = analyze([waiter("a", 1), waiter("b", 2), waiter("c", 3), waiter("urgent", 9, waits)])
  expect report.free == free
}

test "priority isn't lent" {
  report = analyze([waiter("reply", 9, :on("disk")), waiter("disk", 1), waiter("batch", 5)])
  expect report.free == ["batch", "disk", "reply"]
}

test "a waiter that's held back doesn't hold up its equals" {
  report = analyze([
    waiter("slow", 0),
    waiter("fast", 9),
    waiter("a", 5, :on("slow")),
    waiter("b", 5, :on("fast")),
  ])

  expect report.free == ["fast", "b", "slow", "a"]
}
