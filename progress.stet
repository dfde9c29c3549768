// Opens a circuit's gates as their needs are met, in time linear in the inputs that this touches.

import ./circuit { Circuit }

// Between calls, every gate that can open has opened. Use it only with the circuit it started from.
pub type Progress {
  pub readonly is_open: List<Bool>,
  // How many more inputs each gate needs. It goes below 0 for one that has more than enough.
  pub readonly missing: List<Int>,
  // The open gates, in the order that they opened.
  pub readonly order: List<Size>,
}

// Opens every gate that can open without help.
pub fn Progress.new(circuit: Circuit) -> Progress {
  var progress = Progress {
    is_open: List.filled(circuit.gates.size, false),
    missing: circuit.gates.map(gate => Int(gate.need)),
    order: [],
  }

  for number, gate in circuit.gates {
    if gate.need == 0 { progress.open(number) }
  }

  progress.spread(circuit, 0)
  progress
}

// Opens these gates whatever they need, and then all that follows from that.
pub fn Progress.force(edit self, circuit: Circuit, gates: [Size]) {
  start = @order.size
  for gate in gates {
    if not @is_open[gate] { @open(gate) }
  }

  @spread(circuit, start)
}

// Goes back to before an earlier `force`. The mark is the size that `order` had then.
pub fn Progress.rewind(edit self, circuit: Circuit, mark: Size) {
  while @order.size > mark and @order.pop() is some(gate) {
    @is_open[gate] = false
    for watcher in circuit.watchers[gate] { @missing[watcher] += 1 }
  }
}

fn Progress.open(edit self, gate: Size) {
  @is_open[gate] = true
  @order.push(gate)
}

// Tells the watchers of each gate from `start` on in the order, which doubles as the queue.
fn Progress.spread(edit self, circuit: Circuit, start: Size) {
  var told = start
  while told < @order.size {
    for watcher in circuit.watchers[@order[told]] {
      @missing[watcher] -= 1
      if @missing[watcher] <= 0 and not @is_open[watcher] { @open(watcher) }
    }

    told += 1
  }
}
