fn waiter(id: Str, waits: Condition<Text> = :nothing) -> Waiter<Text> { Waiter { id, waits } }

// Reads "a b" as a wait on a and a wait on b.
fn on_each(ids: Str) -> List<Condition<Text>> { ids.words().map(id => Condition<Text>.on(id)) }

test "an empty snapshot has nobody in it" {
  expect analyze<Text>([]) == Report { free: [], stuck: [] }
}

test "a circle with a way out isn't a deadlock" {
  report = analyze([waiter("a", :on("b")), waiter("b", :any_of(on_each("a c"))), waiter("c")])
  expect report.free == ["c", "b", "a"]
}

test "two of these three and also that one" {
  leader = waiter("leader", :all_of([:at_least(2, on_each("a b c")), :on("disk")]))
  others: List<Waiter<Text>> = [leader, waiter("a"), waiter("c", :on("leader"))]
  expect analyze(others + [waiter("b"), waiter("disk")]).free == ["a", "b", "disk", "leader", "c"]
  expect analyze(others + [waiter("b", :on("c")), waiter("disk")]).free == ["a", "disk"]
  expect analyze(others + [waiter("b"), waiter("disk", :on("c"))]).free == ["a", "b"]
}

test "a waiter that's listed twice counts twice" {
  report = analyze([waiter("a", :at_least(2, on_each("a b b"))), waiter("b")])
  expect report.free == ["b", "a"]
}

test "a condition that asks for nothing is met" {
  waits =
    each<Condition<Text>>(:all_of([]), :at_least(0, []), :at_least(Int.min_value(), on_each("a")))
  expect analyze([waiter("a", waits)]).free == ["a"]
}

test "a condition that asks for more than it lists is never met" {
  waits = each<Condition<Text>>(
    :any_of([]),
    :at_least(2, on_each("b")),
    :at_least(Int.max_value(), on_each("b")),
  )
  expect analyze([waiter("a", waits), waiter("b")]).free == ["b"]
}
