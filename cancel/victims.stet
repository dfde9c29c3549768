// Chooses whom to cancel. Each core is a problem of its own, since it stays stuck until its own
// members are canceled, whatever happens outside it.

import ../proofs/gates { earned_are_freed, frees, frees_all, is_settled, stays_shut }
import ../steps/cores { Cores }
import ../steps/progress { Progress }
import ../steps/unbreakable { cancelable_gates }
import ../stuck { Cost }
import ./bottlenecks { find_bottlenecks }
import ./cheapest { find_cheaper }
import ./condense { condense }
import ./costs { cheaper_of, total_cost }
import ./hubs { Demand }
import ./leaders { find_leaders }
import ./prune { prune }
import ./rankings { challenge, prune_ranking }

// A core up to this size is never given a short answer, as pruning its rankings in full is quick.
const largest_small_core = 2000

// A short answer is quick to prune, and is far shorter than a tangle's, whose rankings are too
// close to be told apart until they're pruned in full.
const most_short_picks = 1024
const members_per_short_pick = 64

// Returns cancelable waiters, in order, whose canceling frees every core once the unbreakable
// waiters are released too. None of them can be spared.
pub fn choose_victims(
  cores: Cores,
  unbreakable: [Size],
  is_cancelable: [Bool],
  costs: [Cost],
  exact_up_to: Size,
) -> List<Size> {
  spec gates = cores.isolated.gates
  spec waiter_count = cores.isolated.waiter_count
  proved require is_cancelable.size == waiter_count
    and frees_all(gates, waiter_count, unbreakable + cancelable_gates(is_cancelable))
  claim frees_all(gates, waiter_count, unbreakable + result)
  claim every victim in result { victim < waiter_count and is_cancelable[victim] }
  claim every victim in result {
    result.count_of(victim) == 1 and stays_shut(gates, unbreakable, result, victim)
  }

  var progress = Progress(cores.isolated)
  proof earned_are_freed(gates, progress.order, 0)
  first_freed = progress.force(unbreakable)
  proof earned_are_freed(gates, progress.order, first_freed)
  prove is_settled(gates, progress.order) and frees(gates, unbreakable, progress.order)

  proposed = propose(progress, cores.members, is_cancelable, costs, exact_up_to)
  enough = make_enough(edit progress, proposed, is_cancelable)

  // Even the cheapest set may hold a needless waiter, if that one costs nothing.
  prune(edit progress, enough).sorted()
}

// Those of the proposed and the ones they'd leave stuck who can be canceled. So a poor proposal
// only makes the answer cost more. It leaves `progress` as it found it.
fn make_enough(edit progress: Progress, proposed: [Size], is_cancelable: [Bool]) -> List<Size> {
  proved require is_cancelable.size == progress.circuit.waiter_count
  claim identical(progress.circuit, old progress.circuit) and progress.order == old progress.order
  claim every gate in result { gate < progress.circuit.waiter_count and is_cancelable[gate] }
  claim every waiter in 0..progress.circuit.waiter_count {
    if is_cancelable[waiter] {
      frees(progress.circuit.gates, progress.order + result, [waiter])
    }
  }

  waiter_count = progress.circuit.waiter_count
  var enough = proposed.filter(gate => gate < waiter_count and is_cancelable[gate])
  spec forced = enough
  mark = progress.order.size
  first_freed = progress.force(enough)
  proof earned_are_freed(progress.circuit.gates, progress.order, first_freed)
  for waiter in 0..waiter_count {
    invariant forced.is_prefix_of(enough)
      and every gate in enough { gate < waiter_count and is_cancelable[gate] }
    invariant every other in 0..waiter {
      progress.order.has(other) or enough.has(other) or not is_cancelable[other]
    }

    if is_cancelable[waiter] and not progress.is_open[waiter] { enough.push(waiter) }
  }

  progress.rewind(mark)
  enough
}

// Nothing that's proved depends on what this returns, so any heuristic can go here.
fn propose(
  start: Progress,
  cores: [List<Size>],
  is_cancelable: [Bool],
  costs: [Cost],
  exact_up_to: Size,
) -> List<Size> {
  var progress = start, proposed = List<Size>()
  var demand = Demand(progress)
  for core in cores {
    candidates = core.filter(member => is_cancelable[member] and not progress.is_open[member])
    if candidates.size == core.size {
      proposed.extend(search(edit progress, edit demand, core, costs, exact_up_to))
    } else if not candidates.is_empty() {
      proposed.extend(search_among(progress, candidates, costs, exact_up_to))
    }
  }

  proposed
}

// Searches a core that has protected members, as if the candidates were its only waiters.
fn search_among(
  start: Progress,
  candidates: [Size],
  costs: [Cost],
  exact_up_to: Size,
) -> List<Size> {
  circuit = condense(start, candidates)
  var progress = Progress(circuit)
  var demand = Demand(progress)
  members = List<Size>.filled_by(candidates.size, at => at)
  own_costs = candidates.map(candidate => costs[candidate])
  search(edit progress, edit demand, members, own_costs, exact_up_to).map(at => candidates[at])
}

fn search(
  edit progress: Progress,
  edit demand: Demand,
  core: [Size],
  costs: [Cost],
  exact_up_to: Size,
) -> List<Size> {
  members = core.sorted_by(member => costs[member])
  leaders = match find_leaders(edit progress, members, costs) {
    :unbeatable(answer) => return answer
    :beatable(ranking) => ranking
  }

  if members.size > exact_up_to {
    return approximate(edit progress, edit demand, members, costs, leaders)
  }

  guess = estimate(edit progress, edit demand, members, costs)
  find_cheaper(edit progress, members, costs, total_cost(guess, costs)) else guess
}

// The best answer that the heuristics have for a core that's too large to search.
fn approximate(
  edit progress: Progress,
  edit demand: Demand,
  members: [Size],
  costs: [Cost],
  leaders: [Size],
) -> List<Size> {
  bottlenecks = find_bottlenecks(edit progress, members, costs)
  var rankings: List<List<Size>> = [leaders, bottlenecks + members]
  if take_short_answer(edit progress, edit rankings, members) is some(answer) {
    rankings.append([members, demand.rank_hubs(edit progress, members, costs)])
    var best = answer
    for ranking in rankings {
      best = challenge(edit progress, ranking, costs, total_cost(best, costs)) else best
    }

    return best
  }

  // The bottlenecks take the place of whoever they make needless in the guess.
  guess = estimate(edit progress, edit demand, members, costs)
  best = cheaper_of(guess, prune_ranking(edit progress, bottlenecks + guess), costs)
  challenge(edit progress, leaders, costs, total_cost(best, costs)) else best
}

// Removes a ranking whose first few are enough to free a large core, and returns those it needs.
fn take_short_answer(
  edit progress: Progress,
  edit rankings: List<List<Size>>,
  members: [Size],
) -> List<Size>? {
  if members.size <= largest_small_core { return none }

  few = min(members.size / members_per_short_pick, most_short_picks)
  at = try rankings.find_where(ranking => progress.would_open(ranking.first_items(few), members))
  prune(edit progress, rankings.remove(at).first_items(few))
}

// The better of two quick answers for a core, whose members are in order of cost. The first
// suits a core whose cheap members are enough, and the second a tangle.
fn estimate(
  edit progress: Progress,
  edit demand: Demand,
  members: [Size],
  costs: [Cost],
) -> List<Size> {
  by_cost = prune_ranking(edit progress, members)
  hubs = demand.rank_hubs(edit progress, members, costs)
  by_hubs = prune_ranking(edit progress, hubs)
  cheaper_of(by_cost, by_hubs, costs)
}
