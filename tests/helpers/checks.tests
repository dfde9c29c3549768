// Compares a report with what the model says.

import stuck { Report, Waiter, analyze }
import ./generators { with_priority }
import ./model {
  all_except, blockers, cancelable_among, cheapest_of, condition_of, cost_of, is_valid_order,
  largest_deadlocks, stuck_after, urgent_order,
}

pub fn expect_rules(waiters: [Waiter<Int>]) {
  report = analyze(waiters)
  in_cores = report.cores.flat_map(core => core)
  stuck = in_cores + report.bystanders.map(bystander => bystander.id)
  expect is_valid_order(waiters, [], report.free)
  expect stuck.sorted() == stuck_after(waiters, []).sorted()
  expect (report.free + stuck).sorted() == all_except(waiters, []).sorted()

  expect report.cores == largest_deadlocks(waiters, stuck_after(waiters, []))
  expect report.bystanders.map(bystander => bystander.id)
    == all_except(waiters, report.free + in_cores)
  expect stuck_after(waiters, in_cores).is_empty()
  expect_bystanders_explained(waiters, report)

  for exact_up_to in [0, 2, 16] {
    limited = analyze(waiters, exact_up_to)
    expect_sound_cancel(waiters, limited, stuck)
    expect_plans(waiters, limited, exact_up_to)
  }

  expect report.cancel_cost == cheapest_of(waiters, unbreakable_ids(report), stuck)

  unbreakable = largest_deadlocks(waiters, all_except(waiters, cancelable_among(waiters, stuck)))
  expect report.plans.map(plan => plan.unbreakable)
    == report.cores.map(core => unbreakable.filter(group => core.has(group[0])))
}

pub fn expect_bystanders_explained(waiters: [Waiter<Int>], report: Report<Int>) {
  for bystander in report.bystanders {
    named = blockers(condition_of(waiters, bystander.id), report.free)
    expect bystander.blocked_by == all_except(waiters, []).filter(id => named.has(id))

    var reached = copy named
    while not report.cores.any(core => core.any(id => reached.has(id))) {
      reached =
        Set.of(reached.flat_map(id => blockers(condition_of(waiters, id), report.free))).keys()
    }

    expect bystander.nearest_core
      == report.cores.find_where(core => core.any(id => reached.has(id)))
  }
}

pub fn expect_sound_cancel(waiters: [Waiter<Int>], report: Report<Int>, stuck: [Int]) {
  left = report.still_stuck.map(waiter => waiter.id)
  expect is_valid_order(waiters, report.free + report.cancel, report.after_cancel)
  expect (report.cancel + report.after_cancel + left).sorted() == stuck.sorted()
  expect report.cancel == all_except(waiters, report.free + report.after_cancel + left)
  expect report.cancel == cancelable_among(waiters, report.cancel)
  expect report.cancel_cost == cost_of(waiters, report.cancel)

  unbreakable = unbreakable_ids(report)
  expect stuck_after(waiters, unbreakable + report.cancel).is_empty()
  for spared in report.cancel {
    expect stuck_after(waiters, unbreakable + report.cancel.filter(id => id != spared)).has(spared)
  }

  expect unbreakable.is_empty() == stuck_after(waiters, cancelable_among(waiters, stuck)).is_empty()
  expect left == stuck_after(waiters, report.cancel) and left.is_empty() == unbreakable.is_empty()
  for waiter in report.still_stuck {
    named = blockers(condition_of(waiters, waiter.id), all_except(waiters, left))
    expect waiter.blocked_by == left.filter(id => named.has(id))
  }
}

pub fn expect_plans(waiters: [Waiter<Int>], report: Report<Int>, exact_up_to: Size) {
  expect report.plans.size == report.cores.size
  expect report.plans.sum(plan => plan.cost) == report.cancel_cost
  for at, plan in report.plans {
    core = report.cores[at]
    expect plan.cancel == report.cancel.filter(id => core.has(id))
    expect plan.cost == cost_of(waiters, plan.cancel)
    expect plan.is_exact == (cancelable_among(waiters, core).size <= exact_up_to)
    if plan.is_exact {
      given = all_except(waiters, core) + unbreakable_ids(report)
      expect plan.cost == cheapest_of(waiters, given, core)
    }
  }
}

pub fn expect_only_reordered(waiters: [Waiter<Int>]) {
  plain = analyze(with_priority(waiters, 0))
  expect analyze(waiters) == Report {
    ..plain,
    free: urgent_order(waiters, [], plain.free),
    after_cancel: urgent_order(waiters, plain.free + plain.cancel, plain.after_cancel),
  }
}

fn unbreakable_ids(report: Report<Int>) -> List<Int> {
  report.plans.flat_map(plan => plan.unbreakable.flat_map(group => group))
}
