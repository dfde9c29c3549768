// Worked cases with waiters that have priorities.

import stuck { Condition, Waiter, analyze }
import ./helpers/waiters { on_words, protected, waiter }

test "running waiters are listed with the highest priority first" {
  expect analyze([
    waiter("a", priority: 1),
    waiter("b", priority: 5),
    waiter("c", priority: 3),
  ]).free == ["b", "c", "a"]
}

test "ties keep their order, the default is 0, and a priority may be negative" {
  report = analyze<Text>([
    Waiter { id: "a" },
    waiter("b", priority: -2),
    waiter("c", priority: 7),
    waiter("d", priority: 0),
    waiter("e", priority: 7),
  ])
  expect report.free == ["c", "e", "a", "d", "b"]
}

test "a request goes ahead of a batch job" {
  report = analyze([
    waiter("batch", priority: 1),
    waiter("reply", :all_of(on_words("query disk")), priority: 3),
    waiter("query", :on("disk"), priority: 5),
    waiter("disk", priority: 9),
  ])

  expect report.free == ["disk", "query", "reply", "batch"]
}

test "priority orders those who proceed after the canceling, and doesn't choose whom to cancel" {
  report = analyze([
    waiter("x", :on("y"), priority: 9),
    waiter("y", :on("x"), cost: 5, priority: 4),
    waiter("r", :on("x"), priority: 2),
    waiter("s", :on("x"), priority: 6),
  ])

  expect report.cores == [["x", "y"]]
  expect report.bystanders.map(bystander => bystander.id) == ["r", "s"]
  expect report.cancel == ["x"] and report.cancel_cost == 1
  expect report.after_cancel == ["s", "y", "r"]
}

test "a protected waiter's priority counts like anyone else's" {
  report = analyze([
    protected("p", :on("q"), priority: 1),
    protected("q", :on("p"), priority: 8),
    waiter("w", :on("p"), priority: 5),
    waiter("idle", priority: -1),
    protected("disk", priority: 2),
  ])

  expect report.free == ["disk", "idle"]
  expect report.cores == [["p", "q"]] and report.plans[0].unbreakable == [["p", "q"]]
  expect report.still_stuck.map(left => left.id) == ["p", "q", "w"]
}

test "priorities beside an unbreakable group only order those who can proceed" {
  report = analyze([
    protected("p", :on("p"), priority: 0),
    waiter("x", :on("x"), priority: 0),
    waiter("low", :on("x"), priority: 1),
    waiter("either", :any_of(on_words("p x")), priority: 5),
    waiter("both", :all_of(on_words("p x")), priority: 9),
  ])

  expect report.cores == [["p"], ["x"]]
  expect report.bystanders.map(bystander => bystander.id) == ["low", "either", "both"]
  expect report.bystanders.map(bystander => bystander.nearest_core) == [1, 0, 0]
  expect report.cancel == ["x"] and report.after_cancel == ["either", "low"]
  expect report.still_stuck.map(left => left.id) == ["p", "both"]
  expect report.still_stuck.all(left => left.blocked_by == ["p"])
}

test "a large snapshot is listed by priority" {
  free = analyze(List<Waiter<Int>>.filled_by(100_000, id => Waiter { id, priority: id % 10 })).free
  expect free.size == 100_000 and free[..3] == [9, 19, 29]
  expect free[9_999..10_001] == [99_999, 8] and free[99_998..] == [99_980, 99_990]
}

test "ties keep the order that they'd have with no priorities, and not the snapshot's" {
  report = analyze([
    waiter("late", :on("disk"), priority: 1),
    waiter("early", priority: 1),
    waiter("disk", priority: 2),
  ])
  expect report.free == ["disk", "early", "late"]
}

test "the highest and lowest priorities are like any others" {
  report = analyze([
    waiter("lowest", priority: Int.min_value()),
    waiter("plain", priority: 0),
    waiter("nested", :all_of([:all_of([:nothing])]), priority: Int.max_value()),
    waiter("highest", priority: Int.max_value()),
  ])

  expect report.free == ["highest", "nested", "plain", "lowest"]
}

test "an urgent waiter comes straight after the less urgent one that it needs, and never before" {
  report = analyze([
    waiter("reply", :on("disk"), priority: 9),
    waiter("disk", priority: 1),
    waiter("idle", priority: 1),
    waiter("batch", priority: 5),
  ])

  expect report.free == ["batch", "disk", "reply", "idle"]
}

test "after the canceling, an urgent waiter doesn't come before what it needs" {
  report = analyze([
    waiter("x", :on("x"), priority: 0),
    waiter("reply", :all_of(on_words("query running")), priority: 9),
    waiter("query", :on("x"), priority: 1),
    waiter("batch", :on("x"), priority: 0),
    waiter("running", priority: -5),
  ])

  expect report.cancel == ["x"] and report.after_cancel == ["query", "reply", "batch"]
}

test "an urgent waiter takes whichever way out opens first" {
  (waits, free) = each<(Condition<Text>, List<Text>)>(
    (:any_of(on_words("a c")), ["c", "urgent", "b", "a"]),
    (:all_of([:any_of([:at_least(2, on_words("a b c"))])]), ["c", "b", "urgent", "a"]),
  )
  report = analyze([
    waiter("a", priority: 1),
    waiter("b", priority: 2),
    waiter("c", priority: 3),
    waiter("urgent", waits, priority: 9),
  ])
  expect report.free == free
}

test "a waiter doesn't lend its priority to the one that it waits on" {
  report = analyze([
    waiter("reply", :on("disk"), priority: 9),
    waiter("disk", priority: 1),
    waiter("batch", priority: 5),
  ])
  expect report.free == ["batch", "disk", "reply"]
}

test "a waiter that's held back doesn't hold up its equals" {
  report = analyze([
    waiter("slow", priority: 0),
    waiter("fast", priority: 9),
    waiter("a", :on("slow"), priority: 5),
    waiter("b", :on("fast"), priority: 5),
  ])

  expect report.free == ["fast", "b", "slow", "a"]
}
