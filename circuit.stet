// A snapshot with its nesting flattened. Each condition becomes a numbered gate, which opens once
// enough of its inputs have. The first gates stand for the waiters, in the snapshot's order, and
// the inner gates after them stand for the conditions that are nested inside those.

import ./gates { is_wired }
import ./stuck { Condition, Problem, Waiter }

// An input that's listed twice counts twice.
pub data Gate { need: Size, inputs: List<Size> }

pub type Circuit {
  pub readonly waiter_count: Size,
  pub readonly gates: List<Gate>,
  // For each gate, the gates that have it as an input, once for each time that they list it.
  pub readonly watchers: List<List<Size>>,
}
  claim @waiter_count <= @gates.size and @watchers.size == @gates.size and is_wired(@gates)
  claim every input in 0..@gates.size {
    every watcher in 0..@gates.size {
      @watchers[input].count_of(watcher) == @gates[watcher].inputs.count_of(input)
    }
  }

pub fn Circuit.new(waiter_count: Size, take gates: List<Gate>) -> Circuit {
  require waiter_count <= gates.size
  claim result.waiter_count == waiter_count and result.gates == old gates

  var watchers = List.filled(gates.size, List<Size>())
  for watcher, gate in gates {
    invariant watchers.size == gates.size
    invariant every other in 0..watcher {
      every input in gates[other].inputs { input < gates.size }
    }

    invariant every watched in 0..gates.size {
      every other in 0..gates.size {
        watchers[watched].count_of(other)
          == if other < watcher { gates[other].inputs.count_of(watched) } else { 0 }
      }
    }

    spec before = watchers
    for at, input in gate.inputs {
      invariant watchers.size == gates.size
        and every done in gate.inputs[..at] { done < gates.size }
      invariant every watched in 0..gates.size {
        every other in 0..gates.size {
          watchers[watched].count_of(other)
            == before[watched].count_of(other)
              + if other == watcher { gate.inputs[..at].count_of(watched) } else { 0 }
        }
      }

      watchers[input].push(watcher)
    }
  }

  Circuit { waiter_count, gates, watchers }
}

// A condition that gets a gate, and the position of the waiter that it belongs to.
type Source<Id> { condition: read Condition<Id>, owner: Size }

// This keeps a queue and doesn't recurse, so that no depth of nesting can overflow the stack.
pub fn compile<Id: Key + Copy + Owned>(waiters: [Waiter<Id>]) -> Circuit fails Problem<Id> {
  positions = positions_of(waiters)
  var sources = List<Source<Id>>(), gates = List<Gate>()
  for owner, waiter in waiters { sources.push(Source { condition: waiter.waits, owner }) }

  while gates.size < sources.size {
    Source { condition, owner } = sources[gates.size]
    var inputs = List<Size>()
    if condition is :on(id) { inputs.push(look_up(positions, waiters[owner].id, id)) }
    for part in parts_of(condition) {
      if part is :on(id) {
        inputs.push(look_up(positions, waiters[owner].id, id))
      } else {
        inputs.push(sources.size)
        sources.push(Source { condition: part, owner })
      }
    }

    gates.push(Gate { need: need_of(condition), inputs })
  }

  Circuit.new(waiters.size, gates)
}

fn positions_of<Id: Key + Copy + Owned>(waiters: [Waiter<Id>]) -> Map<Id, Size> fails Problem<Id> {
  var positions = Map<Id, Size>()
  for position, waiter in waiters {
    if positions.put(waiter.id, position) is not none { fail :duplicate(waiter.id) }
  }

  positions
}

fn look_up<Id: Key + Copy + Owned>(positions: Map<Id, Size>, waiter: Id, waits_on: Id) -> Size
    fails Problem<Id> {
  positions.get(waits_on) else fail :unknown(waiter, waits_on)
}

fn parts_of<Id>(condition: Condition<Id>) -> [Condition<Id>] {
  match condition {
    :nothing | :on(_) => []
    :all_of(parts) | :any_of(parts) | :at_least(_, parts) => parts
  }
}

fn need_of<Id>(condition: Condition<Id>) -> Size {
  match condition {
    :nothing => 0
    :on(_) | :any_of(_) => 1
    :all_of(parts) => parts.size
    // Any count under 0 is as good as 0, and any that's too high is as impossible as the next.
    :at_least(count, parts) => count.clamp(0, parts.size + 1)
  }
}
