// Opens a circuit's gates as their needs are met, in time linear in the inputs that this touches.

import ../proofs/gates {
  is_earned, is_settled, is_supplied, supply, supply_grows, supply_of_one_more,
}
import ./circuit { Circuit, Gate }

// Between calls, every gate that can open has opened.
pub type Progress {
  pub readonly circuit: read Circuit,
  pub readonly is_open: List<Bool>,
  // How many more inputs each gate needs. It goes below 0 for one that has more than enough.
  pub readonly missing: List<Int>,
  // The open gates, in the order that they opened.
  pub readonly order: List<Size>,
}
  claim @is_open.size == @circuit.gates.size and lists_each_once(@order, @is_open)
  claim has_counted(@missing, @circuit.gates, @order)
  claim every method { identical(@circuit, old @circuit) }

// Opens every gate that can open without help.
pub fn Progress.new(circuit: Circuit) -> Progress {
  claim identical(result.circuit, circuit) and is_settled(circuit.gates, result.order)
  claim every at in 0..result.order.size { is_earned(circuit.gates, result.order, at) }

  var progress = Progress {
    circuit,
    is_open: List.filled(circuit.gates.size, false),
    missing: circuit.gates.map(gate => Int(gate.need)),
    order: [],
  }

  var ready = List<Size>()
  for number, gate in circuit.gates {
    invariant every other in 0..number { circuit.gates[other].need > 0 or ready.has(other) }

    if gate.need == 0 { ready.push(number) }
  }

  progress.force(ready)
  progress
}

// Opens these gates whatever they need, and then all that follows from that. It returns the place
// in the order where those that follow begin.
pub fn Progress.force(edit self, gates: [Size]) -> ignorable Size {
  claim (old @order).is_prefix_of(@order) and old @order.size <= result <= @order.size
  claim every gate in gates { @order[..result].has(gate) }
  claim every at in old @order.size..result { gates.has(@order[at]) }
  claim every at in result..@order.size { is_earned(@circuit.gates, @order, at) }

  // A gate that gains the last input that it needs is never left shut.
  claim every number, gate in @circuit.gates {
    @order.has(number) or not is_supplied(gate, @order) or is_supplied(gate, old @order)
  }

  var counted = @order.size
  for gate in gates {
    invariant @is_open.size == @circuit.gates.size and lists_each_once(@order, @is_open)

    if not @is_open[gate] { open(edit @is_open, edit @order, gate) }
  }

  // The order doubles as the queue of gates whose watchers have yet to count them.
  forced_end = @order.size
  while counted < @order.size {
    decreases @circuit.gates.size - counted

    // An open gate only supplies its watchers once the queue has reached it.
    invariant counted <= @order.size and has_counted(@missing, @circuit.gates, @order[..counted])
    invariant every number in 0..@circuit.gates.size {
      @is_open[number] or @missing[number] > 0 or (old @missing)[number] <= 0
    }

    proof pigeonhole_in_range(@order, gate => gate, 0, @circuit.gates.size)
    count_toward_watchers(@circuit, edit @is_open, edit @missing, edit @order, counted)
    counted += 1
  }

  forced_end
}

// Goes back to before an earlier `force`. The mark is the size that `order` had then.
pub fn Progress.rewind(edit self, mark: Size) {
  require mark <= @order.size
  claim @order == (old @order)[..mark]

  while @order.size > mark {
    spec order_before = @order
    spec missing_before = @missing
    gate = @order.remove(@order.size - 1)
    @is_open[gate] = false
    prove every number, watcher in @circuit.gates {
      supply(watcher.inputs, order_before)
        == supply(watcher.inputs, @order) + @circuit.watchers[gate].count_of(number)
    } by {
      supply_of_one_more(watcher.inputs, order_before, @order.size)
    }

    for done, watcher in @circuit.watchers[gate] {
      invariant every number in 0..@circuit.gates.size {
        @missing[number]
          == missing_before[number] + @circuit.watchers[gate][..done].count_of(number)
      }

      @missing[watcher] += 1
    }
  }
}

// Whether forcing these gates would leave all the goals open.
pub fn Progress.would_open(edit self, gates: [Size], goals: [Size]) -> Bool {
  mark = @order.size
  @force(gates)
  is_enough = goals.all(goal => @is_open[goal])
  @rewind(mark)
  is_enough
}

// The gates that have opened since the mark, and the waits on them. It's a measure of time that
// doesn't depend on the machine.
pub fn Progress.work_since(self, mark: Size) -> Int {
  @order[mark..].sum(gate => 1 + @circuit.watchers[gate].size)
}

// The work that forcing these gates would take. For a core's members, that's called a pass.
pub fn Progress.work_to_force(edit self, gates: [Size]) -> Int {
  mark = @order.size
  @force(gates)
  work = @work_since(mark)
  @rewind(mark)
  work
}

pub proof fn Progress.lists_open_gates_once(self) {
  claim every gate in 0..@is_open.size { @order.count_of(gate) == Int(@is_open[gate]) }
}

// These two take a Progress's fields, since they run while those don't agree.

fn open(edit is_open: List<Bool>, edit order: List<Size>, gate: Size) {
  proved require lists_each_once(order, is_open) and gate < is_open.size and not is_open[gate]
  claim lists_each_once(order, is_open)
  claim order == old order + [gate] and is_open == (old is_open).with_item_at(gate, true)

  is_open[gate] = true
  order.push(gate)
}

// Counts the gate at this place in the order toward its watchers, and opens those that have enough.
fn count_toward_watchers(
  circuit: Circuit,
  edit is_open: List<Bool>,
  edit missing: List<Int>,
  edit order: List<Size>,
  place: Size,
) {
  proved require is_open.size == circuit.gates.size and lists_each_once(order, is_open)
  proved require place < order.size and has_counted(missing, circuit.gates, order[..place])
  claim is_open.size == circuit.gates.size and lists_each_once(order, is_open)
  claim (old order).is_prefix_of(order) and has_counted(missing, circuit.gates, order[..place + 1])
  claim every at in old order.size..order.size { is_earned(circuit.gates, order, at) }
  claim every number in 0..circuit.gates.size {
    is_open[number]
      or (not (old is_open)[number] and (missing[number] > 0 or (old missing)[number] <= 0))
  }

  watchers = circuit.watchers[order[place]]
  spec counted = order[..place + 1]
  prove every number, gate in circuit.gates {
    gate.need - supply(gate.inputs, counted) == missing[number] - watchers.count_of(number)
  }

  for done, watcher in watchers {
    invariant every number in 0..circuit.gates.size {
      missing[number] == (old missing)[number] - watchers[..done].count_of(number)
    }

    invariant every at in old order.size..order.size {
      is_supplied(circuit.gates[order[at]], counted)
    }

    missing[watcher] -= 1
    if missing[watcher] <= 0 and not is_open[watcher] { open(edit is_open, edit order, watcher) }
  }

  prove every at in old order.size..order.size { is_earned(circuit.gates, order, at) } by {
    supply_grows(circuit.gates[order[at]].inputs, counted, order[..at])
  }
}

// The order has each open gate once, and no other.
spec fn lists_each_once(order: [Size], is_open: [Bool]) -> Bool {
  (every gate in order { gate < is_open.size })
    and (every gate in 0..is_open.size { is_open[gate] == order.has(gate) })
    and every later in 0..order.size {
      every earlier in 0..later { order[earlier] != order[later] }
    }
}

// `missing` takes account of just these open gates.
pub spec fn has_counted(missing: [Int], gates: [Gate], counted: [Size]) -> Bool {
  missing.size == gates.size
    and every number, gate in gates { missing[number] == gate.need - supply(gate.inputs, counted) }
}

pub spec fn are_shut_waiters(progress: Progress, gates: [Size]) -> Bool {
  every gate in gates {
    gate < progress.circuit.waiter_count and not progress.is_open[gate]
  }
}
