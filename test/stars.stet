// Analyzes many small, everyday cores, and checks that their exact plans take little longer than
// the heuristics' plans do.

import random
import stuck { Condition, Cost, Report, Waiter }
import ../tests/helpers/shapes { Snapshot, stars }
import ../tests/helpers/timing { analyze_timed, timed }
import ../tests/helpers/waiters { on_range }

fn exact_report(name: Str, waiters: Snapshot) -> Report<Int> {
  report = analyze_timed(name, waiters, timed(waiters, exact_up_to: 0).time * 5 + 500ms)
  if not report.plans.all(plan => plan.is_exact) { panic("{name} should have exact plans") }
  report
}

// Each server is the hub of 15 clients.
fn check_stars(server_cost: Cost, are_servers_canceled: Bool, cost: Int) {
  name = "servers that cost {server_cost}"
  waiters = stars(10_000, 16, server_cost)
  report = exact_report(name, waiters)
  canceled = waiters.map(waiter => waiter.id).filter(id => (id % 16 == 0) == are_servers_canceled)
  if report.cores.size != 10_000 or report.cancel != canceled or report.cancel_cost != cost {
    panic("{name} should be 10,000 cores that cost {cost}")
  }
}

fn all_of_ids(from: Int, to: Int) -> Condition<Int> { :all_of(on_range(from, to - from)) }

// Adds a core of 16, whose servers and clients each wait on all of the other kind, and returns the
// least that it can cost. All of one kind have to go, and so does a client that waits on itself.
fn draw_star(
  edit rng: random.Rng,
  edit waiters: Snapshot,
  server_count: Size,
  is_locked: Bool,
) -> Int {
  first = waiters.size
  (first_client, end) = (first + server_count, first + 16)
  (most_server_cost, most_client_cost) = (1 << rng.below(9), 1 << rng.below(4))
  for id in first..end {
    waiters.push(
      if id < first_client {
        Waiter { id, waits: all_of_ids(first_client, end), cost: 1 + rng.below(most_server_cost) }
      } else {
        waits = if is_locked { :on(end) } else { all_of_ids(first, first_client) }
        Waiter { id, waits, cost: 1 + rng.below(most_client_cost) }
      }
    )
  }

  var with_servers = waiters[first..first_client].sum(server => server.cost)
  if rng.chance(0.3) {
    edit client = waiters[first_client]
    client.waits = :all_of([client.waits, :on(client.id)])
    with_servers += client.cost
  }

  with_clients = waiters[first_client..].sum(client => client.cost)
  if is_locked {
    waiters.push(Waiter { id: end, waits: all_of_ids(first, first_client), cancelable: false })
  }

  min(with_servers, with_clients)
}

fn check_drawn(server_count: Size, is_locked: Bool) {
  var rng = random.new(server_count), waiters = Snapshot(), cheapest = 0
  for _ in 0..2000 {
    cheapest += draw_star(edit rng, edit waiters, server_count, is_locked)
  }

  rng.shuffle(edit waiters)
  name = "{server_count} servers {if is_locked { "behind a lock" } else { "with no lock" }}"
  if exact_report(name, waiters).cancel_cost != cheapest { panic("{name} should cost {cheapest}") }
}

fn main() {
  for server_count in [1, 2, 3, 8] {
    for is_locked in [false, true] { check_drawn(server_count, is_locked) }
  }

  check_stars(100, are_servers_canceled: false, cost: 150_000)
  check_stars(14, are_servers_canceled: true, cost: 140_000)
}
