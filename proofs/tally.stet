// Lemmas for counting up the waiters in a report. Nothing here is compiled.

import ../stuck { Cost, Waiter, cost_of, has_unique_ids, is_everyone_once, joined }
import ./encoding { ids_among }
import ./sizes { fits_in_memory }

pub proof fn joined_counts(groups: [List<Size>]) {
  claim every gate: Size {
    joined(groups).count_of(gate) == groups.sum(group => group.count_of(gate))
  }
}

// No two of the groups share a member.
pub spec fn are_apart(groups: [List<Size>]) -> Bool {
  every first in groups {
    every second in groups {
      if any member in first { second.has(member) } { first == second }
    }
  }
}

pub proof fn joined_once_are_apart(groups: [List<Size>]) {
  require every gate in joined(groups) { joined(groups).count_of(gate) <= 1 }
  claim are_apart(groups)
  decreases groups.size

  if groups.size > 0 { joined_once_are_apart(groups[..groups.size - 1]) }
}

pub proof fn distinct_are_few(gates: [Size], count: Size) {
  require every gate in gates { gate < count and gates.count_of(gate) <= 1 }
  claim gates.size <= count

  pigeonhole_in_range(gates, gate => gate, 0, count)
}

pub proof fn ids_of_both<Id: Key>(waiters: [Waiter<Id>], first: [Size], second: [Size]) {
  claim ids_among(waiters, first + second) == ids_among(waiters, first) + ids_among(waiters, second)
  decreases second.size

  if second.size > 0 { ids_of_both(waiters, first, second[..second.size - 1]) }
}

pub proof fn joined_ids<Id: Key>(waiters: [Waiter<Id>], groups: [List<Size>], ids: [List<Id>]) {
  require ids.size == groups.size
    and every at, group in groups { ids[at] == ids_among(waiters, group) }
  claim joined(ids) == ids_among(waiters, joined(groups))
  decreases groups.size

  last = groups.last() else return
  joined_ids(waiters, groups[..groups.size - 1], ids[..groups.size - 1])
  ids_of_both(waiters, joined(groups[..groups.size - 1]), last)
}

pub proof fn ids_of_waiters<Id: Key>(waiters: [Waiter<Id>], gates: [Size], ids: [Id]) {
  require ids.size == gates.size
    and every at, gate in gates { gate < waiters.size and ids[at] == waiters[gate].id }
  claim ids == ids_among(waiters, gates)
  decreases gates.size

  if gates.size > 0 {
    ids_of_waiters(waiters, gates[..gates.size - 1], ids[..gates.size - 1])
  }
}

pub proof fn id_count<Id: Key>(waiters: [Waiter<Id>], gates: [Size], at: Size) {
  require has_unique_ids(waiters) and at < waiters.size
  claim ids_among(waiters, gates).count_of(waiters[at].id) == gates.count_of(at)
  decreases gates.size

  if gates.size > 0 { id_count(waiters, gates[..gates.size - 1], at) }
}

pub proof fn three_lists_have_everyone<Id: Key>(
  waiters: [Waiter<Id>],
  first: [Size],
  second: [Size],
  third: [Size],
) {
  require has_unique_ids(waiters) and fits_in_memory(waiters)
  require every at in 0..waiters.size {
    first.count_of(at) + second.count_of(at) + third.count_of(at) == 1
  }

  spec ids = ids_among(waiters, first) + ids_among(waiters, second) + ids_among(waiters, third)
  claim is_everyone_once(waiters, ids)

  prove every at in 0..waiters.size { ids.count_of(waiters[at].id) == 1 } by {
    id_count(waiters, first, at)
    id_count(waiters, second, at)
    id_count(waiters, third, at)
  }
}

pub spec fn cost_of_gates(costs: [Cost], gates: [Size]) -> Int {
  gates.sum(gate => costs.get(gate) else 0)
}

proof fn cost_of_one_more<Id: Key>(waiters: [Waiter<Id>], ids: [Id], at: Size) {
  require has_unique_ids(waiters) and at < waiters.size and not ids.has(waiters[at].id)

  spec more = ids + [waiters[at].id]
  claim cost_of(waiters, more) == cost_of(waiters, ids) + waiters[at].cost
}

pub proof fn costs_add_up<Id: Key>(waiters: [Waiter<Id>], costs: [Cost], victims: [Size]) {
  require has_unique_ids(waiters)
    and costs.size == waiters.size
    and every at, waiter in waiters { costs[at] == waiter.cost }
  require every victim in victims { victim < waiters.size and victims.count_of(victim) == 1 }
  claim cost_of_gates(costs, victims) == cost_of(waiters, ids_among(waiters, victims))
  decreases victims.size

  last = victims.last() else return
  earlier = victims[..victims.size - 1]
  costs_add_up(waiters, costs, earlier)
  cost_of_one_more(waiters, ids_among(waiters, earlier), last)
}
