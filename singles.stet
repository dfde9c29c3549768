// Looks for a waiter whose canceling frees a whole core by itself.

import random
import ./progress { Progress }
import ./stuck { Cost }

// If every wait has to be met, the search opens each gate about ln(n) times at worst. But a gate
// that has many ways to open, and all that's behind it, could be opened for each of them.
const most_passes = 32

// Returns the cheapest member that's enough, unless finding it would take too long. The members
// have to be in order of cost. It leaves `progress` as it found it.
pub fn find_single(edit progress: Progress, members: [Size], costs: [Cost]) -> Size? {
  if progress.would_open(members[..1], members) { return members[0] }

  // In the snapshot's order, each member could free all those that were tried before it.
  var shuffled = copy members, rng = random.new(0)
  rng.shuffle(edit shuffled)

  mark = progress.order.size
  var budget = most_passes * progress.work_to_force(members)
  var best: Size? = none, ruled_out = Set<Size>()
  for member in shuffled {
    if ruled_out.has(member) or (best is some(found) and costs[found] <= costs[member]) { continue }

    progress.force([member])
    if members.all(other => progress.is_open[other]) {
      best = member
    } else {
      // Canceling someone whom this member frees would do no more than it did.
      ruled_out.extend(progress.order[mark + 1..])
    }

    budget -= progress.work_since(mark)
    progress.rewind(mark)
    if budget < 0 { break }
  }

  best
}
