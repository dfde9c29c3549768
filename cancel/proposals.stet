// Decides which heuristics each core gets, and proposes the cheapest of their answers. Nothing
// that's proved depends on this, so any heuristic can go here.
//
// A *ranking* is a list of members that's enough to free the core, with the best first. Pruning one
// gives an answer. There are four, and each suits a different kind of core:
// - The leaders suit a core in which one mistaken wait holds up everyone.
// - The bottlenecks suit one with several culprits. They may be too few, so others follow them.
// - The members in order of cost suit one whose cheap members are enough.
// - The hubs suit a tangle.

import ../steps/progress { Progress }
import ../stuck { Cost }
import ./bottlenecks { find_bottlenecks }
import ./cheapest { find_cheaper }
import ./condense { condense }
import ./costs { cheaper_of, total_cost }
import ./hubs { Demand }
import ./leaders { find_leaders }
import ./prune { prune }
import ./rankings { challenge, prune_ranking }

// A core up to this size is never given a short answer, as pruning its rankings in full is quick.
const largest_small_core = 2000

// A short answer is quick to prune, and is far shorter than a tangle's, whose rankings are too
// close to be told apart until they're pruned in full.
const most_short_picks = 1024
const members_per_short_pick = 64

// Proposes cancelable waiters whose canceling frees the cores.
pub fn propose(
  start: Progress,
  cores: [List<Size>],
  is_cancelable: [Bool],
  costs: [Cost],
  exact_up_to: Size,
) -> List<Size> {
  var solver = Solver(start, costs, exact_up_to), proposed = List<Size>()
  for core in cores {
    candidates = core.filter(member => is_cancelable[member] and not start.is_open[member])
    if candidates.size == core.size {
      proposed.extend(solver.solve(core))
    } else if not candidates.is_empty() {
      proposed.extend(solve_among(start, candidates, costs, exact_up_to))
    }
  }

  proposed
}

// Solves a core that has protected members, as if the candidates were its only waiters.
fn solve_among(
  start: Progress,
  candidates: [Size],
  costs: [Cost],
  exact_up_to: Size,
) -> List<Size> {
  circuit = condense(start, candidates)
  own_costs = candidates.map(candidate => costs[candidate])
  var solver = Solver(Progress(circuit), own_costs, exact_up_to)
  solver.solve(List.filled_by(candidates.size, at => at)).map(at => candidates[at])
}

// What the heuristics share for one circuit. Each method leaves it as it found it, and takes a
// core's `members` in order of cost.
type Solver { progress: Progress, demand: Demand, costs: [Cost], exact_up_to: Size }

fn Solver.new(take progress: Progress, costs: [Cost], exact_up_to: Size) -> Solver {
  demand = Demand(progress)
  Solver { progress, demand, costs, exact_up_to }
}

// A core gets the first of four kinds of answer that applies.
fn Solver.solve(edit self, core: [Size]) -> List<Size> {
  members = core.sorted_by(member => @costs[member])

  // 1. The leaders, if nothing could cost less.
  leaders = match find_leaders(edit @progress, members, @costs) {
    :unbeatable(answer) => return answer
    :beatable(ranking) => ranking
  }

  // 2. The cheapest set that there is, if the core is within the caller's limit.
  if members.size <= @exact_up_to { return @exact_answer(members) }

  // 3. The first few of a ranking, if they free a large core. That saves pruning the rest in full.
  bottlenecks = find_bottlenecks(edit @progress, members, @costs)
  if members.size > largest_small_core
      and @short_answer(members, leaders, bottlenecks) is some(answer) {
    return answer
  }

  // 4. The best that pruning in full can find.
  @pruned_answer(members, leaders, bottlenecks)
}

// A good guess lets the search rule out most sets early.
fn Solver.exact_answer(edit self, members: [Size]) -> List<Size> {
  guess = @guess(members)
  find_cheaper(edit @progress, members, @costs, total_cost(guess, @costs)) else guess
}

// The first few by the leaders, or else by the bottlenecks, unless another ranking soon beats them.
// It's none if neither ranking's first few are enough.
fn Solver.short_answer(
  edit self,
  members: [Size],
  leaders: [Size],
  bottlenecks: [Size],
) -> List<Size>? {
  few = min(members.size / members_per_short_pick, most_short_picks)
  by_bottlenecks = bottlenecks + members
  for (ranking, other) in [(leaders, by_bottlenecks[..]), (by_bottlenecks[..], leaders)] {
    picks = ranking.first_items(few)
    if not @progress.would_open(picks, members) { continue }

    var best = prune(edit @progress, picks)
    best = @unless_beaten(best, other)
    best = @unless_beaten(best, members)
    hubs = @hubs(members)
    return @unless_beaten(best, hubs)
  }

  none
}

fn Solver.pruned_answer(
  edit self,
  members: [Size],
  leaders: [Size],
  bottlenecks: [Size],
) -> List<Size> {
  // The bottlenecks take the place of whoever they make needless in the guess.
  guess = @guess(members)
  best = cheaper_of(guess, prune_ranking(edit @progress, bottlenecks + guess), @costs)
  @unless_beaten(best, leaders)
}

// The better of the answers by cost and by hubs.
fn Solver.guess(edit self, members: [Size]) -> List<Size> {
  by_cost = prune_ranking(edit @progress, members)
  hubs = @hubs(members)
  cheaper_of(by_cost, prune_ranking(edit @progress, hubs), @costs)
}

fn Solver.hubs(edit self, members: [Size]) -> List<Size> {
  @demand.rank_hubs(edit @progress, members, @costs)
}

// The rival ranking's answer if it soon proves to be cheaper, and otherwise this one.
fn Solver.unless_beaten(edit self, take answer: List<Size>, rival: [Size]) -> List<Size> {
  challenge(edit @progress, rival, @costs, total_cost(answer, @costs)) else answer
}
