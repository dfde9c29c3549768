// Chooses whom to cancel. Each core is a problem of its own, since it stays stuck until its own
// members are canceled, whatever happens outside it.

import ./cores { Cores }
import ./hubs { Demand }
import ./progress { Progress }
import ./prune { prune }
import ./stuck { Cost }

// Returns waiters whose canceling frees every core.
pub fn propose_victims(cores: Cores, costs: [Cost]) -> List<Size> {
  circuit = cores.isolated
  var progress = Progress(circuit), victims = List<Size>()
  var demand = Demand(circuit, progress)
  for members in cores.members {
    if members.size == 1 {
      victims.extend(members)
      continue
    }

    // The first is right whenever the cheapest member is enough, and the second suits a tangle.
    by_cost = prune(circuit, edit progress, members.sorted_by(member => costs[member]))
    hubs = demand.rank_hubs(circuit, edit progress, members, costs)
    by_hubs = prune(circuit, edit progress, hubs)
    victims.extend(
      if total_cost(by_hubs, costs) < total_cost(by_cost, costs) { by_hubs } else { by_cost }
    )
  }

  victims
}

pub fn total_cost(victims: [Size], costs: [Cost]) -> i128 {
  victims.sum(victim => i128(costs[victim]))
}
