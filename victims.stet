// Chooses whom to cancel. Each core is a problem of its own, since it stays stuck until its own
// members are canceled, whatever happens outside it.

import ./cores { Cores }
import ./progress { Progress }
import ./prune { prune }
import ./stuck { Cost }

// Returns waiters whose canceling frees every core.
pub fn propose_victims(cores: Cores, costs: [Cost]) -> List<Size> {
  var progress = Progress(cores.isolated), victims = List<Size>()
  for members in cores.members {
    victims.append(prune(cores.isolated, edit progress, members.sorted_by(member => costs[member])))
  }

  victims
}

pub fn total_cost(victims: [Size], costs: [Cost]) -> i128 {
  victims.sum(victim => i128(costs[victim]))
}
