// Opens a circuit's gates as their needs are met, in time linear in the inputs that this touches.

import ./circuit { Circuit }

// Between calls, every gate that can open has opened.
pub type Progress {
  pub readonly circuit: read Circuit,
  pub readonly is_open: List<Bool>,
  // How many more inputs each gate needs. It goes below 0 for one that has more than enough.
  pub readonly missing: List<Int>,
  // The open gates, in the order that they opened.
  pub readonly order: List<Size>,
}

// Opens every gate that can open without help.
pub fn Progress.new(circuit: Circuit) -> Progress {
  var progress = Progress {
    circuit,
    is_open: List.filled(circuit.gates.size, false),
    missing: circuit.gates.map(gate => Int(gate.need)),
    order: [],
  }

  var ready = List<Size>()
  for number, gate in circuit.gates {
    if gate.need == 0 { ready.push(number) }
  }

  progress.force(ready)
  progress
}

// Opens these gates whatever they need, and then all that follows from that. It returns the place
// in the order where those that follow begin.
pub fn Progress.force(edit self, gates: [Size]) -> ignorable Size {
  var counted = @order.size
  for gate in gates {
    if not @is_open[gate] {
      @is_open[gate] = true
      @order.push(gate)
    }
  }

  // The order doubles as the queue of gates whose watchers have yet to count them.
  forced_end = @order.size
  while counted < @order.size {
    watchers = @circuit.watchers[@order[counted]]
    for watcher in watchers {
      @missing[watcher] -= 1
      if @missing[watcher] <= 0 and not @is_open[watcher] {
        @is_open[watcher] = true
        @order.push(watcher)
      }
    }

    counted += 1
  }

  forced_end
}

// Goes back to before an earlier `force`. The mark is the size that `order` had then.
pub fn Progress.rewind(edit self, mark: Size) {
  require mark <= @order.size

  while @order.size > mark {
    gate = @order.remove(@order.size - 1)
    @is_open[gate] = false
    for watcher in @circuit.watchers[gate] { @missing[watcher] += 1 }
  }
}
