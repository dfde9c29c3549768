// Worked cases in which nobody is protected or has a priority.

import stuck { Bystander, Condition, Cost, Plan, Report, Waiter, analyze }
import ./helpers/shapes { stars }
import ./helpers/waiters { on_each, on_words, waiter }

test "an empty snapshot has nobody in it" {
  expect analyze<Text>([])
    == Report { free: [], cores: [], bystanders: [], cancel: [], cancel_cost: 0, after_cancel: [] }
}

test "a circle with a way out isn't a deadlock" {
  report = analyze([waiter("a", :on("b")), waiter("b", :any_of(on_words("a c"))), waiter("c")])
  expect report.free == ["c", "b", "a"]
}

test "a waiter that needs two of three and also a fourth is free only once it has both" {
  leader = waiter("leader", :all_of([:at_least(2, on_words("a b c")), :on("disk")]))
  others: List<Waiter<Text>> = [leader, waiter("a"), waiter("c", :on("leader"))]
  expect analyze(others + [waiter("b"), waiter("disk")]).free == ["a", "b", "disk", "leader", "c"]
  expect analyze(others + [waiter("b", :on("c")), waiter("disk")]).free == ["a", "disk"]
  expect analyze(others + [waiter("b"), waiter("disk", :on("c"))]).free == ["a", "b"]
}

test "a waiter that's listed twice counts twice" {
  report = analyze([waiter("a", :at_least(2, on_words("a b b"))), waiter("b")])
  expect report.free == ["b", "a"]
}

test "a condition that asks for nothing is met" {
  waits =
    each<Condition<Text>>(:all_of([]), :at_least(0, []), :at_least(Int.min_value(), on_words("a")))
  expect analyze([waiter("a", waits)]).free == ["a"]
}

test "a condition that asks for more than it lists makes its waiter a core" {
  waits = each<Condition<Text>>(
    :any_of([]),
    :at_least(2, on_words("b")),
    :at_least(Int.max_value(), on_words("b")),
  )
  report = analyze([waiter("a", waits), waiter("b")])
  expect report.free == ["b"] and report.cores == [["a"]]
  expect analyze([waiter("a", :all_of([waits, :on("b")])), waiter("b")]).cores == [["a"]]
}

// Two waiters, x and y, that wait for each other, and then these.
fn beside_a_deadlock(others: [Waiter<Text>]) -> Report<Text> {
  analyze([waiter("x", :on("y")), waiter("y", :on("x"))] + others)
}

test "a waiter that waits for itself is a core" {
  expect analyze([waiter("a", :on("a")), waiter("b", :on("a"))]).cores == [["a"]]
}

test "a circle whose way out is deadlocked is only a bystander" {
  report = beside_a_deadlock([waiter("a", :on("b")), waiter("b", :any_of(on_words("a x")))])
  expect report.cores == [["x", "y"]]
}

test "a deadlock that also waits on another is a core of its own" {
  report = beside_a_deadlock([waiter("a", :on("b")), waiter("b", :all_of(on_words("a x")))])
  expect report.cores == [["x", "y"], ["a", "b"]]
}

test "deadlocks that wait on each other both ways are one core" {
  report = analyze([
    waiter("x", :all_of(on_words("y a")), 4),
    waiter("y", :on("x")),
    waiter("a", :all_of(on_words("b x")), 5),
    waiter("b", :on("a")),
  ])

  expect report.cores == [["x", "y", "a", "b"]]
  expect report.cancel == ["x", "b"] and report.cancel_cost == 5
  expect report.after_cancel == ["y", "a"]
}

test "a wait that can't help still pulls its waiter into the core" {
  report = analyze([
    waiter("a", :at_least(3, on_words("b c")), 9),
    waiter("b", :on("a")),
    waiter("c", :on("a")),
  ])

  expect report.cores == [["a", "b", "c"]] and report.bystanders.is_empty()
  expect report.cancel == ["a"] and report.cancel_cost == 9 and report.after_cancel == ["b", "c"]
}

test "a wait in a part that's already met doesn't pull anyone into a core" {
  report = analyze([
    waiter("a", :all_of([:on("b"), :any_of(on_words("c running"))])),
    waiter("b", :on("a")),
    waiter("c", :on("a")),
    waiter("running"),
  ])

  expect report.cores == [["a", "b"]]
}

test "two deadlocks that are only joined by a bystander are separate cores" {
  report = beside_a_deadlock([
    waiter("a", :all_of(on_words("a c link"))),
    waiter("c", :all_of(on_words("a"))),
    waiter("link", :any_of(on_words("b x"))),
    waiter("b", :all_of(on_words("b a"))),
  ])

  expect report.cores == [["x", "y"], ["a", "c"], ["b"]]
}

test "cores are in order of their first members, and the rest is in the snapshot's order" {
  report = analyze([
    waiter("z", :on("a"), 9),
    waiter("y", :on("b"), 1),
    waiter("b", :on("y"), 9),
    waiter("a", :on("z"), 1),
    waiter("tied", :all_of(on_words("b a"))),
  ])

  expect report.cores == [["z", "a"], ["y", "b"]]
  expect report.bystanders == [Bystander { id: "tied", blocked_by: ["b", "a"], nearest_core: 0 }]
  expect report.cancel == ["y", "a"]
}

test "a bystander is told who blocks it, and which core is nearest" {
  report = beside_a_deadlock([
    waiter("self", :on("self")),
    waiter("running"),
    waiter("near", :all_of([:on("self"), :any_of(on_words("x running")), :on("self")])),
    waiter("far", :on("near")),
    waiter("both", :all_of(on_words("far y running"))),
  ])

  expect report.cores == [["x", "y"], ["self"]]
  expect report.bystanders == [
    Bystander { id: "near", blocked_by: ["self"], nearest_core: 1 },
    Bystander { id: "far", blocked_by: ["near"], nearest_core: 1 },
    Bystander { id: "both", blocked_by: ["y", "far"], nearest_core: 0 },
  ]
}

test "a circle loses its cheapest member, and never a bystander" {
  report = analyze([
    waiter("a", :on("b"), 5),
    waiter("b", :on("c"), 2),
    waiter("c", :on("a"), 9),
    waiter("behind", :on("c"), 0),
  ])

  expect report.cancel == ["b"] and report.cancel_cost == 2
  expect report.after_cancel == ["a", "c", "behind"]
}

test "each core has a plan with its own share of the cancel set" {
  waiters: List<Waiter<Text>> = [
    waiter("a", :all_of(on_words("a c")), 2),
    waiter("b", :on("b"), 4),
    waiter("c", :all_of(on_words("a c")), 8),
  ]

  report = analyze(waiters, exact_up_to: 1)
  expect report.cores == [["a", "c"], ["b"]] and report.cancel == ["a", "b", "c"]
  expect report.plans == [
    Plan { cancel: ["a", "c"], cost: 10, is_exact: false, unbreakable: [] },
    Plan { cancel: ["b"], cost: 4, is_exact: true, unbreakable: [] },
  ]
}

test "a waiter that costs nothing is still spared if it can be" {
  report = analyze([waiter("a", :all_of(on_words("a b")), 3), waiter("b", :on("a"), 0)])
  expect report.cancel == ["a"]
}

test "a waiter costs 1 unless it's given a cost" {
  expect analyze([Waiter { id: 7, waits: :on(7) }]).cancel_cost == 1
}

test "the largest costs add up exactly" {
  report = analyze(["a", "b", "c"].map(id => waiter(id, :on(id), Int.max_value())))
  expect report.cancel_cost == 3 * i128(Int.max_value())
}

test "a hub is canceled in place of its 30 spokes, unless it costs more than all of them" {
  is_hub_last = each(true, false)
  var cheap = stars(1, 31, hub_cost: 29), costly = stars(1, 31, hub_cost: 31)
  if is_hub_last {
    cheap.push(cheap.remove(0))
    costly.push(costly.remove(0))
  }

  expect analyze(cheap).cancel == [0]
  expect analyze(costly).cancel_cost == 30
}

// Three stages of 100 jobs. Each job needs all of the stage before it, and the first stage needs
// the plan, which by mistake waits for the last.
fn staged_build() -> List<Waiter<Text>> {
  var jobs = List<Waiter<Text>>(), waits = Condition<Text>.on("plan")
  for stage in ["build", "test", "pack"] {
    ids = List.filled_by(100, n => "{stage}{n}")
    jobs.append(ids.map(id => waiter(id, waits)))
    waits = :all_of(on_each(ids))
  }

  jobs + [waiter("plan", waits)]
}

test "the one waiter that every circle passes through is canceled, and not a whole stage" {
  report = analyze(staged_build())
  expect report.cancel_cost == 1 and report.cancel == ["plan"]
}

test "of two waiters that every circle passes through, the cheaper is canceled" {
  (plan_cost, review_cost) = each((3, 50), (50, 3))
  var jobs = staged_build()
  review = waiter("review", jobs.remove(jobs.size - 1).waits, review_cost)
  expect analyze(jobs + [review, waiter("plan", :on("review"), plan_cost)]).cancel_cost == 3
}

test "a waiter that can never proceed is canceled, though another is cheaper" {
  report = analyze([waiter("a", :all_of([:any_of([]), :on("b")]), 9), waiter("b", :on("a"))])
  expect report.cancel == ["a"]
}

test "an unknown id is refused even in a condition that asks for nothing" {
  expect analyze<Int>([Waiter { id: 1, waits: :at_least(0, [:on(9)]) }]) fails :unknown(1, 9)
}

test "a repeated id is reported ahead of an unknown one that comes before it" {
  expect analyze<Int>([
    Waiter { id: 1, waits: :on(9) },
    Waiter { id: 2 },
    Waiter { id: 2 },
  ]) fails :duplicate(2)
}

type Transaction { node: Int, name: Text }

test "an id can be a record" {
  (here, there) = (Transaction { node: 1, name: "t" }, Transaction { node: 2, name: "t" })
  report =
    analyze([Waiter { id: here, waits: :on(there) }, Waiter { id: there, waits: :on(there) }])
  expect report.cancel == [there] and report.after_cancel == [here]
}
