// Analyzes many small, everyday cores, and checks that their exact plans take little longer than
// the heuristics' plans do.

import stuck { Condition, Cost, Report, Waiter, analyze }

type Snapshot = List<Waiter<Int>>

// Each server is listed before its 15 clients, waits on all of them, and is waited on by each.
fn stars(count: Size, server_cost: Cost) -> Snapshot {
  List.filled_by(count * 16, id => if id % 16 == 0 {
    Waiter { id, waits: :all_of(List.filled_by(15, at => :on(id + 1 + at))), cost: server_cost }
  } else {
    Waiter { id, waits: :on(id / 16 * 16) }
  })
}

fn timed(waiters: Snapshot, exact_up_to: Size) -> (Report<Int>, Duration) {
  start = Clock.monotonic()
  report = analyze(waiters, exact_up_to)
  (report, Clock.monotonic() - start)
}

fn analyze_quickly(name: Str, waiters: Snapshot) -> Report<Int> {
  (_, guess_time) = timed(waiters, 0)
  (report, time) = timed(waiters, 16)
  Console.print("{name}: {report.cores.size} cores cost {report.cancel_cost}, {time.ms()} ms")
  if time > guess_time * 5 + 500ms {
    panic("{name} is slow, as guessing took {guess_time.ms()} ms")
  }

  if not report.plans.all(plan => plan.is_exact) { panic("{name} should have exact plans") }
  report
}

fn check_stars(server_cost: Cost, are_servers_canceled: Bool, cost: Int) {
  name = "servers that cost {server_cost}"
  waiters = stars(10_000, server_cost)
  report = analyze_quickly(name, waiters)
  canceled = waiters.map(waiter => waiter.id).filter(id => (id % 16 == 0) == are_servers_canceled)
  if report.cores.size != 10_000 or report.cancel != canceled or report.cancel_cost != cost {
    panic("{name} should be 10,000 cores that cost {cost}")
  }
}

fn main() {
  check_stars(100, are_servers_canceled: false, cost: 150_000)
  check_stars(14, are_servers_canceled: true, cost: 140_000)
}
