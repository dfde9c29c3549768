// A snapshot with its nesting flattened. Each condition becomes a numbered gate, which opens once
// enough of its inputs have. The first gates stand for the waiters, in the snapshot's order, and
// the inner gates after them stand for the conditions that are nested inside those.

import ../proofs/encoding {
  circuit_is_well_formed, gate_encodes, inputs_encode, is_circuit_of, is_waiter,
}
import ../proofs/gates { is_nested, is_wired }
import ../stuck {
  Condition, Problem, Waiter, has_unique_ids, is_problem_of, is_well_formed, names, names_only,
}

// An input that's listed twice counts twice.
pub data Gate { need: Size, inputs: List<Size> }

pub type Circuit {
  pub readonly waiter_count: Size,
  pub readonly gates: List<Gate>,
  // For each gate, the gates that have it as an input, once for each time that they list it.
  pub readonly watchers: List<List<Size>>,
}
  claim @waiter_count <= @gates.size and @watchers.size == @gates.size and is_wired(@gates)
  claim every input in 0..@gates.size {
    every watcher in 0..@gates.size {
      @watchers[input].count_of(watcher) == @gates[watcher].inputs.count_of(input)
    }
  }

pub fn Circuit.new(waiter_count: Size, take gates: List<Gate>) -> Circuit {
  require waiter_count <= gates.size
  claim result.waiter_count == waiter_count and result.gates == old gates

  var watchers = List.filled(gates.size, List<Size>())
  for watcher, gate in gates {
    invariant every watched in 0..gates.size {
      every other in 0..gates.size {
        watchers[watched].count_of(other)
          == if other < watcher { gates[other].inputs.count_of(watched) } else { 0 }
      }
    }

    spec before = watchers
    for at, input in gate.inputs {
      invariant watchers.size == gates.size
        and every done in gate.inputs[..at] { done < gates.size }
      invariant every watched in 0..gates.size {
        every other in 0..gates.size {
          watchers[watched].count_of(other)
            == before[watched].count_of(other)
              + if other == watcher { gate.inputs[..at].count_of(watched) } else { 0 }
        }
      }

      watchers[input].push(watcher)
    }
  }

  Circuit { waiter_count, gates, watchers }
}

// A condition that gets a gate, and the position of the waiter that it belongs to.
type Source<Id> { condition: read Condition<Id>, owner: Size }

// This keeps a queue and doesn't recurse, so that no depth of nesting can overflow the stack.
pub fn compile<Id: Key + Copy + Owned>(waiters: [Waiter<Id>]) -> Circuit fails Problem<Id> {
  claim succeeds == is_well_formed(waiters)
  claim if fails problem { is_problem_of(waiters, problem) }
  claim if succeeds {
    result.waiter_count == waiters.size
      and is_circuit_of(waiters, result.gates)
      and is_nested(result.gates, waiters.size)
  }

  positions = positions_of(waiters)
  var sources = List<Source<Id>>(), gates = List<Gate>()
  for owner, waiter in waiters {
    invariant sources.size == owner
      and every at in 0..owner { identical(sources[at].condition, waiters[at].waits) }

    sources.push(Source { condition: waiter.waits, owner })
  }

  while gates.size < sources.size {
    invariant every number, gate in gates {
      gate_encodes(waiters, meanings_of(sources), number, gate)
    }

    invariant is_nested(gates, waiters.size) and every made in gates {
      every input in made.inputs { input < sources.size }
    }

    invariant if is_well_formed(waiters) {
      every source in sources { names_only(source.condition, waiters) }
    }

    gate = make_gate(waiters, positions, edit sources, gates.size)
    prove every number, earlier in gates {
      gate_encodes(waiters, meanings_of(sources), number, earlier)
    }

    gates.push(gate)
  }

  proof circuit_is_well_formed(waiters, meanings_of(sources), gates)
  Circuit.new(waiters.size, gates)
}

// Makes the gate with this number, and queues the conditions that are nested in it.
fn make_gate<Id: Key + Copy + Owned>(
  waiters: [Waiter<Id>],
  positions: Map<Id, Size>,
  edit sources: List<Source<Id>>,
  number: Size,
) -> Gate fails Problem<Id> {
  proved require is_index_of(waiters, positions)
    and waiters.size <= sources.size
    and number < sources.size
  proved require every source in sources { is_owned(waiters, source) }
  claim every source in sources { is_owned(waiters, source) }
  claim if fails problem { is_problem_of(waiters, problem) }
  claim sources.size >= old sources.size
    and every at, source in old sources { identical(sources[at].condition, source.condition) }
  claim if succeeds { gate_encodes(waiters, meanings_of(sources), number, result) }
  claim if succeeds {
    every input in result.inputs {
      input < waiters.size or old sources.size <= input < sources.size
    }
  }

  claim if names_only((old sources)[number].condition, waiters) {
    succeeds
      and every at in old sources.size..sources.size { names_only(sources[at].condition, waiters) }
  }

  Source { condition, owner } = sources[number]
  if condition is :on(id) {
    return Gate { need: 1, inputs: [look_up(positions, waiters[owner].id, id)] }
  }

  parts = parts_of(condition)
  var inputs = List<Size>()
  for done, part in parts {
    invariant inputs_encode(waiters, meanings_of(sources), number, inputs, parts[..done])

    if part is :on(id) {
      inputs.push(look_up(positions, waiters[owner].id, id))
    } else {
      inputs.push(sources.size)
      sources.push(Source { condition: part, owner })
    }
  }

  Gate { need: need_of(condition), inputs }
}

fn positions_of<Id: Key + Copy + Owned>(waiters: [Waiter<Id>]) -> Map<Id, Size> fails Problem<Id> {
  claim succeeds == has_unique_ids(waiters)
  claim if fails problem { is_problem_of(waiters, problem) }
  claim if succeeds { is_index_of(waiters, result) }

  var positions = Map<Id, Size>()
  for position, waiter in waiters {
    invariant is_index_of(waiters[..position], positions) and has_unique_ids(waiters[..position])

    if positions.put(waiter.id, position) is not none { fail :duplicate(waiter.id) }
  }

  positions
}

fn look_up<Id: Key + Copy + Owned>(positions: Map<Id, Size>, waiter: Id, waits_on: Id) -> Size
    fails Problem<Id> {
  positions.get(waits_on) else fail :unknown(waiter, waits_on)
}

fn parts_of<Id>(condition: Condition<Id>) -> [Condition<Id>] {
  match condition {
    :nothing | :on(_) => []
    :all_of(parts) | :any_of(parts) | :at_least(_, parts) => parts
  }
}

fn need_of<Id>(condition: Condition<Id>) -> Size {
  match condition {
    :nothing => 0
    :on(_) | :any_of(_) => 1
    :all_of(parts) => parts.size
    // Any count under 0 is as good as 0, and any that's too high is as impossible as the next.
    :at_least(count, parts) => count.clamp(0, parts.size + 1)
  }
}

spec fn is_index_of<Id: Key>(waiters: [Waiter<Id>], positions: Map<Id, Size>) -> Bool {
  (every at, waiter in waiters { positions.get(waiter.id) == at })
    and every id, at in positions { is_waiter(waiters, at, id) }
}

spec fn meanings_of<Id>(sources: [Source<Id>]) -> [Condition<Id>] {
  sources.map(source => source.condition)
}

// Whoever the source names is named in its owner's condition.
spec fn is_owned<Id: Key>(waiters: [Waiter<Id>], source: Source<Id>) -> Bool {
  source.owner < waiters.size and every id: Id {
    if names(source.condition, id) { names(waiters[source.owner].waits, id) }
  }
}
