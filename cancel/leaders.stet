// Looks for the members that free much of a core by themselves, as the one with a mistaken wait
// frees all who are behind it.

import random
import ../steps/progress { Progress }
import ../stuck { Cost }

// If every wait has to be met, the search opens each gate about ln(n) times at worst. But a gate
// that has many ways to open, and all that's behind it, could be opened for each of them.
const budget_in_passes = 32

// Returns just the cheapest member that frees the core alone, unless finding it would take too
// long. Otherwise it returns those whom no other frees alone, which together free the core, with
// those who free the most first. The members have to be in order of cost. It leaves `progress` as
// it found it.
pub fn find_leaders(edit progress: Progress, members: [Size], costs: [Cost]) -> List<Size> {
  if progress.would_open(members[..1], members) { return [members[0]] }

  // In the snapshot's order, each member could free all those that were tried before it.
  var shuffled = copy members, rng = random.new(0)
  rng.shuffle(edit shuffled)

  mark = progress.order.size
  var budget = budget_in_passes * progress.work_to_force(members)
  var single: Size? = none, followers = Set<Size>(), freed_counts = Map<Size, Size>()
  for member in shuffled {
    if followers.has(member) or (single is some(best) and costs[best] <= costs[member]) { continue }

    progress.force([member])
    freed = progress.order[mark + 1..]
    if members.all(other => progress.is_open[other]) {
      single = member
    } else {
      // Canceling someone whom this member frees would do no more than it did.
      followers.extend(freed)
      if freed.size > 0 { freed_counts[member] = freed.size }
    }

    budget -= progress.work_since(mark)
    progress.rewind(mark)
    if budget < 0 { break }
  }

  if single is some(member) { return [member] }

  var leaders = members.filter(member => not followers.has(member))
  leaders.sort_by_int(leader => -(freed_counts.get(leader) else 0))
  leaders
}
