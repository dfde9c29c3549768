// Worked cases with waiters that can't be canceled.

import stuck { Condition, Cost, Waiter, analyze }

fn waiter(id: Str, waits: Condition<Text>, cost: Cost = 1) -> Waiter<Text> {
  Waiter { id, waits, cost }
}

fn protected(id: Str, waits: Condition<Text> = :nothing) -> Waiter<Text> {
  Waiter { id, waits, cancelable: false }
}

// Reads "a b" as a wait on a and a wait on b.
fn on_each(ids: Str) -> List<Condition<Text>> { ids.words().map(id => Condition<Text>.on(id)) }

test "a protected circle with a way out isn't unbreakable" {
  report = analyze([
    protected("p", :any_of(on_each("q x"))),
    protected("q", :on("p")),
    waiter("x", :on("p"), 9),
  ])

  expect report.cores == [["p", "q", "x"]] and report.plans[0].unbreakable.is_empty()
}

test "a circle that passes through an unbreakable group isn't part of it" {
  report = analyze([
    protected("p", :all_of(on_each("q x"))),
    protected("q", :on("p")),
    waiter("x", :on("p")),
  ])

  expect report.cores == [["p", "q", "x"]] and report.plans[0].unbreakable == [["p", "q"]]
}

test "one core can hold two unbreakable groups and a deadlock that can be broken" {
  report = analyze([
    protected("p", :all_of(on_each("p x"))),
    protected("q", :all_of(on_each("q p"))),
    waiter("x", :all_of(on_each("y q")), 4),
    waiter("y", :on("x"), 3),
  ])

  expect report.cores == [["p", "q", "x", "y"]] and report.plans[0].unbreakable == [["p"], ["q"]]
}

test "a protected waiter whose condition can never be met is an unbreakable group" {
  report = analyze([protected("dead", :any_of([])), waiter("w", :on("dead")), protected("disk")])
  expect report.free == ["disk"] and report.cores == [["dead"]]
  expect report.plans[0].unbreakable == [["dead"]]
}
