// The terms that the claims on `analyze` are written in. Callers can use them in claims of their
// own. Nothing here is compiled.

part of stuck

pub spec fn is_met<Id: Key>(condition: Condition<Id>, released: [Id]) -> Bool {
  match condition {
    :nothing => true
    :on(id) => released.has(id)
    :all_of(parts) => every part in parts { is_met(part, released) }
    :any_of(parts) => any part in parts { is_met(part, released) }
    :at_least(count, parts) => parts.count(part => is_met(part, released)) >= count
  }
}

// Each waiter in the order has its condition met by the given waiters and those before it.
pub spec fn is_release_order<Id: Key>(waiters: [Waiter<Id>], given: [Id], order: [Id]) -> Bool {
  every at, id in order {
    any waiter in waiters {
      waiter.id == id and is_met(waiter.waits, given + order[..at])
    }
  }
}

// Each waiter in the order is at least as urgent as everyone else who could have gone in its place.
pub spec fn is_urgent_order<Id: Key>(waiters: [Waiter<Id>], given: [Id], order: [Id]) -> Bool {
  every at, id in order {
    any waiter in waiters {
      waiter.id == id and is_as_urgent_as_any_ready(waiters, given + order[..at], waiter.priority)
    }
  }
}

// Nobody has a higher priority, among those who aren't released yet and whose conditions are met.
pub spec fn is_as_urgent_as_any_ready<Id: Key>(
  waiters: [Waiter<Id>],
  released: [Id],
  priority: Int,
) -> Bool {
  every other in waiters {
    if not released.has(other.id) and is_met(other.waits, released) { other.priority <= priority }
  }
}

// No order includes this waiter, even if the given ones are released.
pub spec fn is_stuck<Id: Key>(waiters: [Waiter<Id>], given: [Id], id: Id) -> Bool {
  every order: List<Id> {
    if is_release_order(waiters, given, order) { not order.has(id) }
  }
}

pub spec fn everyone_but<Id: Key>(waiters: [Waiter<Id>], group: [Id]) -> [Id] {
  waiters.map(waiter => waiter.id).filter(id => not group.has(id))
}

// Everyone who is named in an unmet part of the condition is among these blockers.
pub spec fn is_only_blocked_by<Id: Key>(
  condition: Condition<Id>,
  released: [Id],
  blockers: [Id],
) -> Bool {
  is_met(condition, released) or match condition {
    :nothing => true
    :on(id) => blockers.has(id)
    :all_of(parts) | :any_of(parts) | :at_least(_, parts) => every part in parts {
      is_only_blocked_by(part, released, blockers)
    }
  }
}

// The members who are in this part of the group are only blocked by each other.
pub spec fn blocks_itself<Id: Key>(waiters: [Waiter<Id>], group: [Id], part: [Id]) -> Bool {
  every waiter in waiters {
    if group.has(waiter.id) and part.has(waiter.id) {
      is_only_blocked_by(waiter.waits, everyone_but(waiters, group), part)
    }
  }
}

// Even if everyone else is released, no member's condition is met, and each member waits on all the
// others, directly or not. That is, no smaller part of the group is only blocked by itself.
pub spec fn is_deadlock<Id: Key>(waiters: [Waiter<Id>], group: [Id]) -> Bool {
  group.size > 0
    and (every id in group {
      any waiter in waiters {
        waiter.id == id and not is_met(waiter.waits, everyone_but(waiters, group))
      }
    })
    and every part: List<Id> {
      if blocks_itself(waiters, group, part) and any id in group { part.has(id) } {
        every id in group { part.has(id) }
      }
    }
}

pub spec fn joined<T: Key>(groups: [List<T>]) -> [T] {
  claim every group in groups {
    every item in group { result.has(item) }
  }

  claim every item in result {
    any group in groups { group.has(item) }
  }

  last = groups.last() else return []
  joined(groups[..groups.size - 1]) + last
}

pub spec fn cancelable_ids<Id: Key>(waiters: [Waiter<Id>]) -> [Id] {
  waiters.filter(waiter => waiter.cancelable).map(waiter => waiter.id)
}

pub spec fn is_protected_deadlock<Id: Key>(waiters: [Waiter<Id>], group: [Id]) -> Bool {
  is_deadlock(waiters, group)
    and every waiter in waiters { not (waiter.cancelable and group.has(waiter.id)) }
}

// The plan has the core's share of the whole cancel set, and only groups that lie within the core.
pub spec fn is_plan_for<Id: Key>(
  waiters: [Waiter<Id>],
  core: [Id],
  cancel: [Id],
  exact_up_to: Size,
  plan: Plan<Id>,
) -> Bool {
  plan.cancel == core.filter(id => cancel.has(id))
    and plan.cost == cost_of(waiters, plan.cancel)
    and plan.is_exact == (core.count(id => cancelable_ids(waiters).has(id)) <= exact_up_to)
    and every group in plan.unbreakable {
      every id in group { core.has(id) }
    }
}

// These are all in one unbreakable group.
pub spec fn is_in_a_group<Id: Key>(plans: [Plan<Id>], ids: [Id]) -> Bool {
  any plan in plans {
    any group in plan.unbreakable {
      every id in ids { group.has(id) }
    }
  }
}

// Unbreakable groups that share a member are the same group.
pub spec fn has_no_overlap<Id: Key>(plans: [Plan<Id>]) -> Bool {
  every plan in plans {
    every other_plan in plans {
      every group in plan.unbreakable {
        every other in other_plan.unbreakable {
          if any id in group { other.has(id) } { group == other }
        }
      }
    }
  }
}

// The members of all the unbreakable groups.
pub spec fn unbreakable_ids<Id: Key>(plans: [Plan<Id>]) -> [Id] {
  claim every id: Id {
    result.has(id) == any plan in plans { joined(plan.unbreakable).has(id) }
  }

  last = plans.last() else return []
  unbreakable_ids(plans[..plans.size - 1]) + joined(last.unbreakable)
}

// The list has each waiter's id once, and nothing else.
pub spec fn is_everyone_once<Id: Key>(waiters: [Waiter<Id>], ids: [Id]) -> Bool {
  (every waiter in waiters { ids.count_of(waiter.id) == 1 }) and every id in ids {
    any waiter in waiters { waiter.id == id }
  }
}

pub spec fn cost_of<Id: Key>(waiters: [Waiter<Id>], ids: [Id]) -> Int {
  waiters.sum(waiter => if ids.has(waiter.id) { waiter.cost } else { 0 })
}

pub spec fn has_unique_ids<Id: Key>(waiters: [Waiter<Id>]) -> Bool {
  every later in 0..waiters.size {
    every earlier in 0..later { waiters[earlier].id != waiters[later].id }
  }
}

// Everyone that the condition names is in the snapshot.
pub spec fn names_only<Id: Key>(condition: Condition<Id>, waiters: [Waiter<Id>]) -> Bool {
  match condition {
    :nothing => true
    :on(id) => any waiter in waiters { waiter.id == id }
    :all_of(parts) | :any_of(parts) | :at_least(_, parts) => every part in parts {
      names_only(part, waiters)
    }
  }
}

pub spec fn is_well_formed<Id: Key>(waiters: [Waiter<Id>]) -> Bool {
  has_unique_ids(waiters) and every waiter in waiters { names_only(waiter.waits, waiters) }
}

pub spec fn names<Id: Key>(condition: Condition<Id>, named: Id) -> Bool {
  match condition {
    :nothing => false
    :on(id) => id == named
    :all_of(parts) | :any_of(parts) | :at_least(_, parts) => any part in parts {
      names(part, named)
    }
  }
}

pub spec fn is_problem_of<Id: Key>(waiters: [Waiter<Id>], problem: Problem<Id>) -> Bool {
  match problem {
    :duplicate(id) => any later in 0..waiters.size {
      waiters[later].id == id and any earlier in 0..later { waiters[earlier].id == id }
    }
    :unknown(id, waits_on) => (every waiter in waiters { waiter.id != waits_on })
      and any waiter in waiters { waiter.id == id and names(waiter.waits, waits_on) }
  }
}
