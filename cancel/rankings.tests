import random
import ../steps/circuit { Circuit, Gate }

// `analyze` only challenges in large cores, where no model can check it.
test "a ranking that wins keeps what pruning would, and one that keeps few is never missed" {
  for seed in 0..2000 {
    var rng = random.new(seed)
    size = 1 + rng.below(30)
    circuit = Circuit(size, List.filled_by(size, _ => Gate {
      need: 1 + rng.below(3),
      inputs: List.filled_by(3, _ => rng.below(size)),
    }))

    var progress = Progress(circuit), ranking = List<Size>.filled_by(size, at => at)
    rng.shuffle(edit ranking)
    costs = List<Cost>.filled_by(size, _ => rng.below(9))
    needed = prune(edit progress, ranking)
    cost_to_beat = total_cost(needed, costs) + rng.below(9) - 2
    is_cheaper = total_cost(needed, costs) < cost_to_beat
    if challenge(edit progress, ranking, costs, cost_to_beat) is some(winner) {
      expect is_cheaper and winner.sorted() == needed.sorted()
    } else {
      expect not is_cheaper or needed.size >= most_challenge_rounds
    }

    expect progress.order.is_empty()
  }
}

test "a long ranking keeps what pruning would, whether or not most are needed" {
  (size, self_waits) = (longest_pruned_plainly + 1, each(0.0, 0.99, 1.0))
  var rng = random.new(1)
  circuit = Circuit(size, List.filled_by(size, number => Gate {
    need: 2,
    inputs: [if rng.chance(self_waits) { number } else { rng.below(size) }, rng.below(size)],
  }))

  var progress = Progress(circuit), ranking = List<Size>.filled_by(size, at => at)
  rng.shuffle(edit ranking)
  expect prune_ranking(edit progress, ranking).sorted() == prune(edit progress, ranking).sorted()
}
