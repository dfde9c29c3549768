// Chooses whom to cancel. Each core is a problem of its own, since it stays stuck until its own
// members are canceled, whatever happens outside it.

import ./bottlenecks { find_bottlenecks }
import ./cheapest { find_cheaper }
import ./cores { Cores }
import ./gates { earned_are_freed, frees, frees_all, stays_shut }
import ./hubs { Demand }
import ./progress { Progress }
import ./prune { prune }
import ./stuck { Cost }

// Returns waiters whose canceling frees every core, and none that can be spared, in order.
pub fn choose_victims(cores: Cores, costs: [Cost], exact_up_to: Size) -> List<Size> {
  claim frees_all(cores.isolated.gates, cores.isolated.waiter_count, result)
  claim every victim in result {
    result.count_of(victim) == 1 and stays_shut(cores.isolated.gates, [], result, victim)
  }

  var progress = Progress(cores.isolated)
  proof earned_are_freed(cores.isolated.gates, progress.order, 0)
  enough = make_enough(edit progress, propose(cores, costs, exact_up_to))

  // Even the cheapest set may hold a needless waiter, if that one costs nothing.
  prune(edit progress, enough).sorted()
}

// The proposed waiters, and then any that they'd leave stuck. So a poor proposal only makes the
// answer cost more. It leaves `progress` as it found it.
fn make_enough(edit progress: Progress, proposed: [Size]) -> List<Size> {
  proved require frees(progress.circuit.gates, [], progress.order)
  claim identical(progress.circuit, old progress.circuit) and progress.order == old progress.order
  claim frees_all(progress.circuit.gates, progress.circuit.waiter_count, result)

  waiter_count = progress.circuit.waiter_count
  var enough = proposed.filter(gate => gate < waiter_count)
  spec forced = enough
  mark = progress.order.size
  first_freed = progress.force(enough)
  proof earned_are_freed(progress.circuit.gates, progress.order, first_freed)
  for waiter in 0..waiter_count {
    invariant forced.is_prefix_of(enough) and every gate in enough { gate < waiter_count }
    invariant every other in 0..waiter { progress.order.has(other) or enough.has(other) }

    if not progress.is_open[waiter] { enough.push(waiter) }
  }

  progress.rewind(mark)
  enough
}

// Nothing that's proved depends on what this returns, so any heuristic can go here.
fn propose(cores: Cores, costs: [Cost], exact_up_to: Size) -> List<Size> {
  var progress = Progress(cores.isolated), proposed = List<Size>()
  var demand = Demand(progress)
  for core in cores.members {
    members = core.sorted_by(member => costs[member])
    guess = estimate(edit progress, edit demand, members, costs)
    cheaper = if members.size <= exact_up_to {
      find_cheaper(edit progress, members, costs, total_cost(guess, costs))
    } else {
      improve(edit progress, members, costs, guess)
    }

    proposed.extend(cheaper else guess)
  }

  proposed
}

// The better of two quick answers for a core, whose members are in order of cost. The first is
// right whenever the cheapest member is enough, and the second suits a tangle.
fn estimate(
  edit progress: Progress,
  edit demand: Demand,
  members: [Size],
  costs: [Cost],
) -> List<Size> {
  if members.size == 1 { return members }

  by_cost = prune(edit progress, members)
  hubs = demand.rank_hubs(edit progress, members, costs)
  by_hubs = prune(edit progress, hubs)
  if total_cost(by_hubs, costs) < total_cost(by_cost, costs) { by_hubs } else { by_cost }
}

// The guess with the core's bottlenecks in place of whoever they make needless, if that's cheaper.
fn improve(edit progress: Progress, members: [Size], costs: [Cost], guess: [Size]) -> List<Size>? {
  cost_to_beat = total_cost(guess, costs)

  // No set costs less than the cheapest member.
  if cost_to_beat == costs[members[0]] { return none }

  bottlenecks = find_bottlenecks(edit progress, members, costs)
  victims = prune(edit progress, bottlenecks + guess)
  if total_cost(victims, costs) < cost_to_beat { victims } else { none }
}

pub fn total_cost(victims: [Size], costs: [Cost]) -> i128 {
  claim result == victims.sum(victim => costs.get(victim) else 0)

  victims.sum(victim => i128(costs[victim]))
}
