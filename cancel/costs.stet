// Adds up and compares the costs of sets of waiters.

import ../proofs/tally { cost_of_gates }
import ../stuck { Cost }

pub fn total_cost(victims: [Size], costs: [Cost]) -> i128 {
  claim result == cost_of_gates(costs, victims)

  victims.sum(victim => i128(costs[victim]))
}

// A tie goes to the first.
pub fn cheaper_of(take first: List<Size>, take second: List<Size>, costs: [Cost]) -> List<Size> {
  if total_cost(second, costs) < total_cost(first, costs) { second } else { first }
}
