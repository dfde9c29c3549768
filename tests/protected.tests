// Worked cases with waiters that can't be canceled.

import stuck { Cost, Plan, Report, Waiter, analyze }
import ./helpers/shapes { Snapshot, ring }
import ./helpers/waiters { on_each, on_words, protected, waiter }

// Writes "p (q, x)" if p is still blocked by q and x.
fn still_stuck(report: Report<Text>) -> Text {
  report.still_stuck.map(left => "{left.id} ({left.blocked_by.join(", ")})").join(", ")
}

test "locks that are listed as waiters aren't canceled, and don't count toward the limit" {
  waiters: List<Waiter<Text>> = [
    waiter("t1", :on("lock2"), 30),
    waiter("t2", :on("lock1"), 20),
    protected("lock1", :on("t1")),
    protected("lock2", :on("t2")),
  ]

  report = analyze(waiters, exact_up_to: 2)
  expect report.cores == [["t1", "t2", "lock1", "lock2"]]
  expect report.cancel == ["t2"] and report.cancel_cost == 20
  expect report.after_cancel == ["lock2", "t1", "lock1"] and report.still_stuck.is_empty()
  expect report.plans == [Plan { cancel: ["t2"], cost: 20, is_exact: true, unbreakable: [] }]
  expect not analyze(waiters, exact_up_to: 1).plans[0].is_exact
}

test "a protected circle with a way out isn't unbreakable" {
  report = analyze([
    protected("p", :any_of(on_words("q x"))),
    protected("q", :on("p")),
    waiter("x", :on("p"), 9),
  ])

  expect report.cores == [["p", "q", "x"]] and report.plans[0].unbreakable.is_empty()
  expect report.cancel == ["x"] and report.cancel_cost == 9
  expect report.after_cancel == ["p", "q"] and report.still_stuck.is_empty()
}

test "one core is for a person, and one for the program" {
  report = analyze([
    protected("p", :on("q")),
    protected("q", :on("p")),
    waiter("r", :on("p")),
    waiter("s", :on("r")),
    waiter("x", :on("y"), 2),
    waiter("y", :on("x"), 3),
    waiter("z", :all_of(on_words("y q"))),
  ])

  expect report.cores == [["p", "q"], ["x", "y"]]
  expect report.plans == [
    Plan { cancel: [], cost: 0, is_exact: true, unbreakable: [["p", "q"]] },
    Plan { cancel: ["x"], cost: 2, is_exact: true, unbreakable: [] },
  ]

  expect report.after_cancel == ["y"]
  expect still_stuck(report) == "p (q), q (p), r (p), s (r), z (q)"
  expect report.bystanders[2].id == "z" and report.bystanders[2].blocked_by == ["q", "y"]
}

test "nobody is canceled for a circle that passes through an unbreakable group" {
  report = analyze([
    protected("p", :all_of(on_words("q x"))),
    protected("q", :on("p")),
    waiter("x", :on("p")),
  ])

  expect report.cores == [["p", "q", "x"]] and report.plans[0].unbreakable == [["p", "q"]]
  expect report.cancel.is_empty() and report.after_cancel.is_empty()
  expect still_stuck(report) == "p (q, x), q (p), x (p)"
}

test "releasing only part of an unbreakable group can leave a deadlock for the next call" {
  (p, job) = (protected("p", :all_of(on_words("q job"))), waiter("job", :on("p")))
  before = analyze([p, protected("q", :on("p")), job])
  expect before.plans.map(plan => plan.unbreakable) == [[["p", "q"]]] and before.cancel.is_empty()

  after = analyze([p, protected("q"), job])
  expect after.free == ["q"] and after.cores == [["p", "job"]]
  expect after.plans[0].unbreakable.is_empty()
  expect after.cancel == ["job"] and after.after_cancel == ["p"]
}

test "at a limit of 0, only a core with nobody to cancel has an exact plan" {
  waiters: List<Waiter<Text>> = [
    protected("p", :on("q")),
    protected("q", :on("p")),
    waiter("x", :on("y"), 2),
    waiter("y", :on("x"), 3),
  ]

  report = analyze(waiters, exact_up_to: 0)
  expect report.plans == [
    Plan { cancel: [], cost: 0, is_exact: true, unbreakable: [["p", "q"]] },
    Plan { cancel: ["x"], cost: 2, is_exact: false, unbreakable: [] },
  ]

  expect report.after_cancel == ["y"] and still_stuck(report) == "p (q), q (p)"
}

test "one core can hold two unbreakable groups and a deadlock that can be broken" {
  report = analyze([
    protected("p", :all_of(on_words("p x"))),
    protected("q", :all_of(on_words("q p"))),
    waiter("x", :all_of(on_words("y q")), 4),
    waiter("y", :on("x"), 3),
  ])

  expect report.cores == [["p", "q", "x", "y"]] and report.plans[0].unbreakable == [["p"], ["q"]]
  expect report.cancel == ["y"] and report.cancel_cost == 3 and report.after_cancel.is_empty()
  expect still_stuck(report) == "p (p, x), q (p, q), x (q)"
}

// Four waiters that each need two of the other three. The first few are protected.
fn quorum(protected_count: Int) -> List<Waiter<Text>> {
  ids: List<Text> = ["a", "b", "c", "d"]
  List.filled_by(4, at => Waiter {
    id: ids[at],
    waits: :at_least(2, on_each(ids.filter(id => id != ids[at]))),
    cost: at + 1,
    cancelable: at >= protected_count,
  })
}

test "a quorum loses its costlier members if the cheap ones are protected" {
  report = analyze(quorum(2))
  expect report.cancel == ["c", "d"] and report.cancel_cost == 7
  expect report.after_cancel.sorted() == ["a", "b"] and report.plans[0].unbreakable.is_empty()
}

test "a quorum with too few cancelable members is unbreakable" {
  report = analyze(quorum(3))
  expect report.plans[0].unbreakable == [["a", "b", "c"]] and report.cancel.is_empty()
  expect still_stuck(report) == "a (b, c, d), b (a, c, d), c (a, b, d), d (a, b, c)"
}

test "a protected waiter whose condition can never be met is an unbreakable group" {
  report = analyze([protected("dead", :any_of([])), waiter("w", :on("dead")), protected("disk")])
  expect report.free == ["disk"] and report.cores == [["dead"]]
  expect report.plans[0].unbreakable == [["dead"]] and report.cancel.is_empty()
  expect still_stuck(report) == "dead (), w (dead)"
}

// 100,000 waiters in a ring. Only those that are given a cost can be canceled.
fn protected_ring(costs: Map<Int, Cost>) -> Snapshot {
  ring(100_000).map(member => Waiter {
    ..member,
    cost: costs.get(member.id) else 1,
    cancelable: costs.has(member.id),
  })
}

test "a large core with few choices gets an exact plan" {
  report = analyze(protected_ring(Map.of_pairs([(10, 7), (500, 5), (70_000, 6)])))
  expect report.cancel == [500] and report.cancel_cost == 5 and report.plans[0].is_exact
  expect report.after_cancel.size == 99_999 and report.after_cancel[0] == 499
}

test "a large core with no choices is one unbreakable group" {
  report = analyze(protected_ring(Map()))
  everyone = List<Int>.filled_by(100_000, id => id)
  expect report.plans[0].unbreakable == [everyone] and report.cancel.is_empty()
  expect report.still_stuck.map(left => left.id) == everyone
}
