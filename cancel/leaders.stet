// Looks for the members that free much of a core by themselves, as the one with a mistaken wait
// frees all who are behind it.

import random
import ../steps/progress { Progress }
import ../stuck { Cost }
import ./costs { total_cost }

// If every wait has to be met, the search opens each gate about ln(n) times at worst. But a gate
// that has many ways to open, and all that's behind it, could be opened for each of them.
const budget_in_passes = 32

// Members whose canceling frees the core.
pub type Leaders =
  | unbeatable(List<Size>)  // No set costs less, so there's no need to look further.
  | beatable(List<Size>)    // They're ranked with the best first, and some may be needless.

// The members have to be in order of cost. It leaves `progress` as it found it.
pub fn find_leaders(edit progress: Progress, members: [Size], costs: [Cost]) -> Leaders {
  cheapest = members[0]
  if progress.would_open([cheapest], members) { return :unbeatable([cheapest]) }

  // No set costs less than the cheapest member. Several can match it, if they cost nothing.
  leaders = rank_leaders(edit progress, members, costs)
  if total_cost(leaders, costs) == costs[cheapest] {
    :unbeatable(leaders)
  } else {
    :beatable(leaders)
  }
}

// Ranks those whom no other member frees alone, with those who free the most first. If it finds any
// that free the whole core alone, the cheapest of those is the whole ranking.
fn rank_leaders(edit progress: Progress, members: [Size], costs: [Cost]) -> List<Size> {
  // In the snapshot's order, each member could free all those that were tried before it.
  var shuffled = copy members, rng = random.new(0)
  rng.shuffle(edit shuffled)

  mark = progress.order.size
  var budget = budget_in_passes * progress.work_to_force(members)
  var single: Size? = none, followers = Set<Size>(), freed_counts = Map<Size, Size>()
  for member in shuffled {
    if followers.has(member) or (single is some(best) and costs[best] <= costs[member]) { continue }

    progress.force([member])
    freed = progress.order[mark + 1..]
    if members.all(other => progress.is_open[other]) {
      single = member
    } else {
      // Canceling someone whom this member frees would do no more than it did.
      followers.extend(freed)
      if freed.size > 0 { freed_counts[member] = freed.size }
    }

    budget -= progress.work_since(mark)
    progress.rewind(mark)
    if budget < 0 { break }
  }

  if single is some(member) { return [member] }

  var leaders = members.filter(member => not followers.has(member))
  leaders.sort_by_int(leader => -(freed_counts.get(leader) else 0))
  leaders
}
