// Lemmas for lists of waiters that priorities have reordered. Nothing here is compiled.

import ./encoding { ids_among }
import ./stuck { Condition, Waiter, has_unique_ids, is_met, is_release_order, is_stuck }
import ./tally { id_count }

pub proof fn ids_are_reordered<Id: Key>(waiters: [Waiter<Id>], gates: [Size], others: [Size]) {
  require has_unique_ids(waiters) and is_permutation(gates, others)
  claim is_permutation(ids_among(waiters, gates), ids_among(waiters, others))

  prove every at in 0..waiters.size {
    ids_among(waiters, gates).count_of(waiters[at].id)
      == ids_among(waiters, others).count_of(waiters[at].id)
  } by {
    id_count(waiters, gates, at)
    id_count(waiters, others, at)
  }
}

proof fn same_are_met<Id: Key>(condition: Condition<Id>, released: [Id], others: [Id]) {
  require every id: Id { released.has(id) == others.has(id) }
  claim is_met(condition, released) == is_met(condition, others)

  match condition {
    :nothing | :on(_) => {}
    :all_of(parts) | :any_of(parts) | :at_least(_, parts) => {
      prove every part in parts { is_met(part, released) == is_met(part, others) } by {
        same_are_met(part, released, others)
      }
    }
  }
}

// It matters who is given, and not in what order.
pub proof fn same_given<Id: Key>(waiters: [Waiter<Id>], given: [Id], others: [Id]) {
  require every id: Id { given.has(id) == others.has(id) }
  claim every order: List<Id> {
    is_release_order(waiters, given, order) == is_release_order(waiters, others, order)
  } by {
    prove every at in 0..order.size {
      every waiter in waiters {
        is_met(waiter.waits, given + order[..at]) == is_met(waiter.waits, others + order[..at])
      }
    } by {
      same_are_met(waiter.waits, given + order[..at], others + order[..at])
    }
  }

  claim every id: Id {
    is_stuck(waiters, given, id) == is_stuck(waiters, others, id)
  }
}
