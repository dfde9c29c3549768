// Tests the cost of the cancel set in cores that are too large for the exact search, or for the
// model. Each snapshot would be free but for a few culprits, so canceling those is known to be
// enough.

import random
import stuck { Condition, Cost, Waiter, analyze }

type Needs = everyone | majority | nested
type Costs = equal | close | far_apart

data Planted { waiters: List<Waiter<Int>>, culprits: List<Int>, culprits_cost: Int }

fn random_cost(edit rng: random.Rng, costs: Costs) -> Cost {
  match costs {
    :equal => 1
    :close => rng.below(10)
    :far_apart => 1 + rng.below(1 << rng.below(11))
  }
}

// It's met once all the parts are, whatever becomes of the waiter that's a way out.
fn random_condition(
  edit rng: random.Rng,
  needs: Needs,
  parts: List<Condition<Int>>,
  way_out: Int,
) -> Condition<Int> {
  match needs {
    :everyone => :all_of(parts)
    :majority => :at_least(parts.size / 2 + 1, parts)
    :nested if rng.chance(0.2) => :any_of([:all_of(parts), :on(way_out)])
    :nested => :all_of([:any_of(parts[..2]), :all_of(parts[1..]), :nothing])
  }
}

// Jobs that need earlier jobs, and some early ones that also wait for a late one.
fn plant(seed: Int, size: Size, needs: Needs, costs: Costs, culprit_count: Size) -> Planted {
  var rng = random.new(seed)
  (reach, part_count) = (2 + rng.below(size / 4), 2 + rng.below(7))
  var waiters: List<Waiter<Int>> = [Waiter { id: 0, cost: random_cost(edit rng, costs) }]
  for id in 1..size {
    parts = List.filled_by(part_count, _ => Condition<Int>.on(id - 1 - rng.below(min(id, reach))))
    way_out = rng.below(size)
    waits = random_condition(edit rng, needs, parts, way_out)
    waiters.push(Waiter { id, waits, cost: random_cost(edit rng, costs) })
  }

  early = List.filled_by(if rng.chance(0.5) { max(culprit_count, 4) } else { size / 4 }, id => id)
  culprits = rng.sample(early, culprit_count)
  for id in culprits {
    waiters[id].waits = :all_of([waiters[id].waits, :on(size - 1 - rng.below(size / 4))])
  }

  culprits_cost = culprits.sum(id => waiters[id].cost)
  rng.shuffle(edit waiters)
  Planted { waiters, culprits, culprits_cost }
}

test "where a few culprits cause it all, the cancel set costs about what they do, or less" {
  (size, needs, costs) = (each(40, 200, 1000), each(Needs.all), each(Costs.all))
  var total: i128 = 0, culprits_total = 0
  for seed in 0..40 {
    Planted { waiters, culprits_cost, .. } = plant(seed, size, needs, costs, 1 + seed % 4)
    cost = analyze(waiters).cancel_cost
    expect cost <= 3 * culprits_cost
    total += cost
    culprits_total += culprits_cost
  }

  expect total <= culprits_total
}

test "with half of the others protected, the cancel set costs about what a few culprits do" {
  (size, needs, costs) = (each(40, 200, 1000), each(Needs.all), each(Costs.all))
  var total: i128 = 0, culprits_total = 0
  for seed in 0..40 {
    Planted { waiters, culprits, culprits_cost } = plant(seed, size, needs, costs, 1 + seed % 4)
    report = analyze(waiters.map(waiter => Waiter {
      ..waiter,
      cancelable: waiter.id % 2 == 0 or culprits.has(waiter.id),
    }))

    expect report.still_stuck.is_empty() and report.cancel_cost <= 3 * culprits_cost
    total += report.cancel_cost
    culprits_total += culprits_cost
  }

  expect total <= culprits_total
}

test "where a few dozen culprits cause it all, the cancel set costs about what they do, or less" {
  (count, needs, costs) = (each(24, 48), each(Needs.all), each(Costs.all))
  var total: i128 = 0, culprits_total = 0
  for seed in 0..10 {
    Planted { waiters, culprits_cost, .. } = plant(seed, 2000, needs, costs, count)
    cost = analyze(waiters).cancel_cost
    expect cost * 2 <= 3 * culprits_cost
    total += cost
    culprits_total += culprits_cost
  }

  expect total <= culprits_total
}
