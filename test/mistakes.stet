// Analyzes large snapshots that would be free but for a mistaken wait, and checks that each is
// quick and loses little. Each waiter's id is its position as it's built, before any reordering.

import stuck { Condition, Report, Waiter, analyze }

type Snapshot = List<Waiter<Int>>

// The lock 0 waits on the last of the stages 1 to n. Each of those needs the one before it and its
// own worker, which waits on the lock.
data Pipeline { workers: Snapshot, stages: Snapshot, lock: Waiter<Int> }

fn pipeline(n: Size) -> Pipeline {
  Pipeline {
    workers: List.filled_by(n, at => Waiter { id: n + 1 + at, waits: :on(0) }),
    stages: List.filled_by(n, at => Waiter {
      id: at + 1,
      waits: if at == 0 { :on(n + 1) } else { :all_of([:on(at), :on(n + 1 + at)]) },
    }),
    lock: Waiter { id: 0, waits: :on(n) },
  }
}

// Each job needs those to its left and above it, and the first waits by mistake on the last.
fn grid(width: Size, height: Size) -> Snapshot {
  List.filled_by(width * height, id => {
    var parts = List<Condition<Int>>()
    if id % width > 0 { parts.push(:on(id - 1)) }
    if id >= width { parts.push(:on(id - width)) }
    Waiter { id, waits: if id == 0 { :on(width * height - 1) } else { :all_of(parts) } }
  })
}

fn scatter(waiters: Snapshot) -> Snapshot {
  List.filled_by(waiters.size, at => waiters[at * 7919 % waiters.size])
}

fn timed(waiters: Snapshot) -> (Report<Int>, Duration) {
  start = Clock.monotonic()
  report = analyze(waiters)
  (report, Clock.monotonic() - start)
}

// The limit is set by a plain ring of the same size, so that it suits a slow or busy machine.
fn analyze_quickly(name: Str, waiters: Snapshot) -> Report<Int> {
  (_, ring_time) =
    timed(List.filled_by(waiters.size, id => Waiter { id, waits: :on((id + 1) % waiters.size) }))
  (report, time) = timed(waiters)
  Console.print(
    "{name}: {waiters.size} waiters, {report.cancel.size} canceled for {report.cancel_cost}, {time.ms()} ms"
  )

  if time > ring_time * 40 + 500ms { panic("{name} is slow, as a ring took {ring_time.ms()} ms") }
  report
}

fn check_one_cancel(name: Str, waiters: Snapshot, choices: [Int], cost: Int) {
  report = analyze_quickly(name, waiters)
  if report.cores.size != 1 { panic("{name} should have one core") }
  if report.cancel.size != 1 or not choices.has(report.cancel[0]) or report.cancel_cost != cost {
    panic("{name} should cancel one of {choices}, for {cost}")
  }

  if report.after_cancel.size != waiters.size - 1 or not report.still_stuck.is_empty() {
    panic("{name} should free everyone else")
  }
}

fn check_pipelines() {
  Pipeline { workers, stages, lock } = pipeline(100_000)
  protected = [Waiter { ..lock, cancelable: false }] + scatter(workers) + stages
  check_one_cancel("a protected lock", protected, [100_000], 1)

  uneven = workers.map(worker => Waiter { ..worker, cost: 1 + (worker.id - 100_000) * 7919 % 1000 })
    + (stages + [lock]).map(waiter => Waiter { ..waiter, cost: 5000 })
  check_one_cancel("uneven costs", uneven, [0, 100_000], 5000)

  large = pipeline(500_000)
  scattered = scatter(large.workers) + large.stages + [large.lock]
  check_one_cancel("workers out of order", scattered, [0, 500_000], 1)
}

fn check_grids() {
  jobs = grid(1000, 1000)
  check_one_cancel("one job moved", jobs[1..] + [jobs[0]], [0, 999_999], 1)
  check_one_cancel("a scattered grid", scatter(jobs[1..] + [jobs[0]]), [0, 999_999], 1)
}

fn main() {
  check_pipelines()
  check_grids()
}
