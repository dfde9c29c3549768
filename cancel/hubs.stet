// Ranks a core's members by how many circles of waiting they're likely to be on, for their cost.

import ../steps/progress { Progress }
import ../stuck { Cost }

// For each gate, how many times it's waited on by gates that are still shut.
pub type Demand { counts: List<Int> }

pub fn Demand.new(progress: Progress) -> Demand {
  Demand {
    counts: progress.circuit.watchers.map(
      watchers => watchers.count(watcher => not progress.is_open[watcher])
    ),
  }
}

type Offer { waiter: Size, price: F64 }

fn is_better(a: Offer, b: Offer) -> Bool { (a.price, a.waiter) < (b.price, b.waiter) }

// Returns members whose canceling frees the core, the best first. It leaves the demand and
// `progress` as it found them.
pub fn Demand.rank_hubs(
  edit self,
  edit progress: Progress,
  members: [Size],
  costs: [Cost],
) -> List<Size> {
  mark = progress.order.size

  // A member that only an unbreakable group waited on is on no circle any more.
  wanted = members.filter(member => @counts[member] > 0)
  var offers = Heap.of(wanted.map(member => @offer(progress, member, costs)), is_better)
  var hubs = List<Size>()
  while offers.pop(is_better) is some(earlier) {
    if progress.is_open[earlier.waiter] { continue }

    // Prices only rise, so an offer needn't be brought up to date until it looks like the best.
    offer = @offer(progress, earlier.waiter, costs)
    if offer.price > earlier.price {
      offers.push(offer, is_better)
    } else {
      hubs.push(offer.waiter)
      @cancel(edit progress, offer.waiter)
    }
  }

  @rewind(edit progress, mark)

  // A member that was set aside still has to be canceled if its condition is impossible.
  progress.force(hubs)
  hubs.extend(members.filter(member => not progress.is_open[member]))
  progress.rewind(mark)
  hubs
}

// The waits that lead in, times those that lead out, estimate the circles through a waiter.
fn Demand.offer(self, progress: Progress, waiter: Size, costs: [Cost]) -> Offer {
  circles = F64(@counts[waiter]) * F64(progress.missing[waiter])
  Offer { waiter, price: F64(costs[waiter]) / circles }
}

// Cancels a waiter, and sets aside each gate that nobody waits on any more, since it's on no
// circle.
fn Demand.cancel(edit self, edit progress: Progress, waiter: Size) {
  var counted = progress.order.size
  progress.force([waiter])
  while counted < progress.order.size {
    for input in progress.circuit.gates[progress.order[counted]].inputs {
      @counts[input] -= 1
      if @counts[input] == 0 { progress.force([input]) }
    }

    counted += 1
  }
}

// Undoes each `cancel` since the mark.
fn Demand.rewind(edit self, edit progress: Progress, mark: Size) {
  for gate in progress.order[mark..] {
    for input in progress.circuit.gates[gate].inputs { @counts[input] += 1 }
  }

  progress.rewind(mark)
}
