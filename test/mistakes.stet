// Analyzes large snapshots that would be free but for some mistaken waits, and checks that each is
// quick and loses little.

import random
import stuck { Condition, Cost, Waiter }
import ../tests/helpers/shapes { Snapshot, ring }
import ../tests/helpers/timing { analyze_timed, scale_argument, timed }
import ../tests/helpers/waiters { on_each }

// The lock 0 waits on the last of the stages 1 to n. Each of those needs the one before it and its
// own worker, which waits on the lock.
data Pipeline { workers: Snapshot, stages: Snapshot, lock: Waiter<Int> }

fn pipeline(n: Size) -> Pipeline {
  Pipeline {
    workers: List.filled_by(n, at => Waiter { id: n + 1 + at, waits: :on(0) }),
    stages: List.filled_by(n, at => Waiter {
      id: at + 1,
      waits: if at == 0 { :on(n + 1) } else { :all_of([:on(at), :on(n + 1 + at)]) },
    }),
    lock: Waiter { id: 0, waits: :on(n) },
  }
}

// Each job needs those to its left and above it, and the first waits by mistake on the last.
fn grid(width: Size, height: Size) -> Snapshot {
  List.filled_by(width * height, id => {
    var parts = List<Condition<Int>>()
    if id % width > 0 { parts.push(:on(id - 1)) }
    if id >= width { parts.push(:on(id - width)) }
    Waiter { id, waits: if id == 0 { :on(width * height - 1) } else { :all_of(parts) } }
  })
}

fn scatter(waiters: Snapshot) -> Snapshot {
  List.filled_by(waiters.size, at => waiters[at * 7919 % waiters.size])
}

// It's set by a plain ring of the same size, so that it suits a slow or busy machine.
fn time_limit(size: Size) -> Duration { timed(ring(size)).time * 100 + 2s }

fn check_one_cancel(name: Str, waiters: Snapshot, choices: [Int], cost: Int) {
  report = analyze_timed(name, waiters, time_limit(waiters.size))
  if report.cores.size != 1 { panic("{name} should have one core") }
  if report.cancel.size != 1 or not choices.has(report.cancel[0]) or report.cancel_cost != cost {
    panic("{name} should cancel one of {choices}, for {cost}")
  }

  if report.after_cancel.size != waiters.size - 1 or not report.still_stuck.is_empty() {
    panic("{name} should free everyone else")
  }
}

fn check_pipelines(n: Size) {
  Pipeline { workers, stages, lock } = pipeline(n)
  check_one_cancel("workers out of order", scatter(workers) + stages + [lock], [0, n], 1)

  protected = [Waiter { ..lock, cancelable: false }] + scatter(workers) + stages
  check_one_cancel("a protected lock", protected, [n], 1)

  uneven = workers.map(worker => Waiter { ..worker, cost: 1 + (worker.id - n) * 7919 % 1000 })
    + (stages + [lock]).map(waiter => Waiter { ..waiter, cost: 5000 })
  check_one_cancel("uneven costs", uneven, [0, n], 5000)
}

// If the rest are costly or protected, showing that each worker is needed is quick too.
fn check_cheap_workers() {
  Pipeline { workers, stages, lock } = pipeline(100_000)
  for (highest, cancelable) in [(1, true), (1000, true), (1000, false)] {
    cheap = scatter(workers).map(worker => Waiter { ..worker, cost: worker.id % highest })
    rest = stages.map(stage => Waiter { ..stage, cost: 1 << 40, cancelable })
      + [Waiter { ..lock, cost: 1 << 40, cancelable }]
    name = "workers under {highest}, and the rest {if cancelable { "costly" } else { "protected" }}"
    report = analyze_timed(name, cheap + rest, time_limit(cheap.size + rest.size))
    if report.cancel != cheap.map(worker => worker.id) { panic("{name} should cancel the workers") }
  }
}

fn check_grids() {
  jobs = grid(1000, 1000)
  check_one_cancel("one job moved", jobs[1..] + [jobs[0]], [0, 999_999], 1)
  check_one_cancel("a scattered grid", scatter(jobs[1..] + [jobs[0]]), [0, 999_999], 1)
}

// Makes one core of snapshots of one size, whose ids are their positions. The first job of each
// also waits on the first job of the next.
fn link_in_ring(parts: [Snapshot]) -> Snapshot {
  size = parts[0].size
  var waiters = Snapshot()
  for at, part in parts {
    for waiter in part {
      var waits = shifted(waiter.waits, at * size)
      if waiter.id == 0 { waits = :all_of([waits, :on((at + 1) % parts.size * size)]) }
      waiters.push(Waiter { ..waiter, id: at * size + waiter.id, waits })
    }
  }

  waiters
}

fn shifted(condition: Condition<Int>, offset: Int) -> Condition<Int> {
  match condition {
    :nothing => :nothing
    :on(id) => :on(id + offset)
    :all_of(parts) => :all_of(parts.map(part => shifted(part, offset)))
    :any_of(parts) => :any_of(parts.map(part => shifted(part, offset)))
    :at_least(count, parts) => :at_least(count, parts.map(part => shifted(part, offset)))
  }
}

fn check_linked_grids(side: Size) {
  name = "32 grids of {side} by {side}"
  waiters = scatter(link_in_ring(List.filled(32, grid(side, side))))
  report = analyze_timed(name, waiters, time_limit(waiters.size))
  if report.cores.size != 1 or report.cancel.size != 32 or report.cancel_cost != 32 {
    panic("{name} should be one core, and cancel 32")
  }
}

type Shape = pipeline | square | strip | layers | tree | jobs | quorums
type Order = natural | reversed | rotated | half_shuffled | shuffled
type Costs = equal | uneven | cheap_workers
type Protection = nobody | first | half

// Jobs that each need some earlier ones, apart from the first, which waits by mistake on the last.
fn job_graph(size: Size, condition_of: fn(Int) -> Condition<Int>) -> Snapshot {
  List.filled_by(size, id => Waiter {
    id,
    waits: if id == 0 { :on(size - 1) } else { condition_of(id) },
  })
}

fn draw_shape(edit rng: random.Rng, shape: Shape, size: Size) -> Snapshot {
  width = 2 + rng.below(min(1 << rng.below(8), size / 4))
  match shape {
    :pipeline => job_graph(size, id => if id < size / 2 {
      :on(0)
    } else {
      :all_of(on_each([id - 1, id - size / 2]))
    })
    :square => grid(size.isqrt(), size.isqrt())
    :strip => grid(width, size / width)
    :layers => job_graph(size, id => {
      :all_of(on_each(List.filled_by(3, _ => max(id / width * width - 1 - rng.below(width), 0))))
    })
    :tree => job_graph(size, id => if id < size / 2 {
      :on((id - 1) / 2)
    } else {
      :all_of(on_each([max(2 * id - size - 1, 0), max(2 * id - size, 0)]))
    })
    :jobs => job_graph(size, id => {
      :all_of(on_each([id - 1, rng.below(id), id - 1 - rng.below(min(id, width))]))
    })
    :quorums => job_graph(size, id => {
      :at_least(2, on_each(List.filled_by(3, _ => id - 1 - rng.below(min(id, width)))))
    })
  }
}

fn draw_cost(edit rng: random.Rng, costs: Costs, waiter: Waiter<Int>, size: Size) -> Cost {
  match costs {
    :equal => 1
    :uneven => 1 + rng.below(1000)
    // It takes a great many of these workers to outweigh anyone else.
    :cheap_workers if waiter.id > 0 and waiter.waits is :on(_) => 1 + rng.below(9)
    :cheap_workers => size + rng.below(size)
  }
}

fn reorder(edit rng: random.Rng, take waiters: Snapshot, order: Order) -> Snapshot {
  match order {
    :natural => {}
    :reversed => waiters.reverse()
    :rotated => waiters.push(waiters.remove(0))
    :half_shuffled => {
      waiters.push(waiters.remove(0))
      rng.shuffle(edit waiters[..waiters.size / 2 - 1])
    }
    :shuffled => rng.shuffle(edit waiters)
  }

  waiters
}

// Canceling either end of the mistaken wait would do, so nothing should cost more than that.
fn check_drawn(seed: Int, size: Size, shape: Shape, order: Order, costs: Costs) {
  var rng = random.new(seed)
  var waiters = draw_shape(edit rng, shape, size)
  protection = Protection.all[rng.below(Protection.all.size)]
  last = waiters.size - 1
  for edit waiter in waiters {
    waiter.cost = draw_cost(edit rng, costs, waiter, size)
    waiter.cancelable = match protection {
      :nobody => true
      :first => waiter.id != 0
      :half => waiter.id == last or rng.chance(0.5)
    }
  }

  fair_cost = min(waiters[last].cost, waiters[if waiters[0].cancelable { 0 } else { last }].cost)
  name = "{shape}, {order}, {costs} costs, {protection} protected"
  limit = time_limit(waiters.size)
  report = analyze_timed(name, reorder(edit rng, waiters, order), limit)
  if report.cancel_cost > fair_cost { panic("{name} should cost at most {fair_cost}") }
}

// Canceling the first job of each part would do, so nothing should cost much more than that.
fn check_drawn_ring(seed: Int, size: Size, shape: Shape, order: Order, costs: Costs) {
  var rng = random.new(seed)
  count = 17 + rng.below(48)
  part = draw_shape(edit rng, shape, 16 + (rng.below(size / count) >> rng.below(6)))
  var waiters = link_in_ring(List.filled(count, part))
  for edit waiter in waiters { waiter.cost = draw_cost(edit rng, costs, waiter, size) }
  fair_cost = waiters.sum(waiter => if waiter.id % part.size == 0 { waiter.cost } else { 0 })
  name = "{count} of {shape}, {order}, {costs} costs"
  limit = time_limit(waiters.size)
  report = analyze_timed(name, reorder(edit rng, waiters, order), limit)
  if report.cancel_cost * 4 > fair_cost * 5 { panic("{name} should cost about {fair_cost}") }
}

// An argument multiplies the sizes of the shapes that are drawn.
fn main() {
  scale = scale_argument()
  var seed = 0
  for shape in Shape.all {
    for order in Order.all {
      for costs in Costs.all {
        seed += 1
        check_drawn(seed, 50_000 * scale, shape, order, costs)
        check_drawn_ring(seed, 50_000 * scale, shape, order, costs)
      }
    }
  }

  check_pipelines(100_000)
  check_pipelines(500_000)
  check_cheap_workers()
  check_grids()
  check_linked_grids(30)
  check_linked_grids(100)
}
