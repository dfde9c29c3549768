// Finds true deadlock among waiters that wait for all, any or some number of others.

pub module

import ./bystanders { trace_bystanders }
import ./circuit { compile }
import ./cores { find_cores }
import ./progress { Progress }
import ./victims { choose_victims, total_cost }

// What a waiter needs before it can proceed. Conditions nest to any depth.
pub type Condition<Id> =
  | nothing  // Always met, as for a waiter that's running.
  | on(Id)   // Met once that waiter is released.
  | all_of(List<Condition<Id>>)
  | any_of(List<Condition<Id>>)
  | at_least(Int, List<Condition<Id>>)

// What would be lost by canceling a waiter, in any unit.
pub type Cost = Int where it >= 0

// An id can be of any type that a Map can have as a key, such as a Text or an Int.
pub data Waiter<Id> { id: Id, waits: Condition<Id> = :nothing, cost: Cost = 1 }

// Why a snapshot was refused. Guessing what it meant could hide a deadlock, or invent one.
pub type Problem<Id> = duplicate(id: Id) | unknown(waiter: Id, waits_on: Id)

Problem<Id: Shown> is Shown {
  fn text(self) -> Text {
    match self {
      :duplicate(id) => "two waiters have the id {id}"
      :unknown(waiter, waits_on) => "{waiter} waits on {waits_on}, which isn't in the snapshot"
    }
  }
}

pub data Bystander<Id> {
  id: Id,
  // The stuck waiters that are named in the unmet parts of its condition.
  blocked_by: List<Id>,
  // The position in `Report.cores` of the core that it's the fewest waits away from.
  nearest_core: Size,
}

pub data Report<Id> {
  // Everyone who can proceed. Each one's condition is met by those who come before it.
  free: List<Id>,
  // The causes. A core's members wait on each other, and would all stay stuck even if everyone
  // outside the core were released.
  cores: List<List<Id>>,
  // The rest of the stuck, who could all proceed if the cores were released.
  bystanders: List<Bystander<Id>>,
  // Canceling these frees everyone else, and none of them can be spared. A canceled waiter counts
  // as released for those who wait on it.
  cancel: List<Id>,
  cancel_cost: i128,
  // All the other stuck waiters, in an order in which they can proceed after that.
  after_cancel: List<Id>,
}

// Works out who is really stuck. Everyone who is waited on has to be in the snapshot, once.
//
// In a core of at most `exact_up_to` waiters, it cancels the cheapest set that there is. Each step
// up in that limit can double the time that takes. A larger core gets a heuristic's answer.
pub fn analyze<Id: Key + Copy + Owned>(waiters: [Waiter<Id>], exact_up_to: Size = 16) -> Report<Id>
    fails Problem<Id> {
  circuit = compile(waiters)
  var progress = Progress(circuit)
  free = ids_of(waiters, progress.order)
  cores = find_cores(progress)
  bystanders = trace_bystanders(progress, cores.members).map(trace => Bystander {
    id: waiters[trace.waiter].id,
    blocked_by: ids_of(waiters, trace.blocked_by),
    nearest_core: trace.nearest_core,
  })

  costs = waiters.map(waiter => waiter.cost)
  victims = choose_victims(cores, costs, exact_up_to).sorted()
  first_freed = progress.force(victims)
  if progress.is_open[..waiters.size].has(false) { panic("canceling the victims frees everyone") }

  Report {
    free,
    cores: cores.members.map(core => ids_of(waiters, core)),
    bystanders,
    cancel: ids_of(waiters, victims),
    cancel_cost: total_cost(victims, costs),
    after_cancel: ids_of(waiters, progress.order[first_freed..]),
  }
}

// The ids of the waiters among these gates.
fn ids_of<Id: Key + Copy + Owned>(waiters: [Waiter<Id>], gates: [Size]) -> List<Id> {
  var ids = List<Id>()
  for gate in gates {
    if gate < waiters.size { ids.push(waiters[gate].id) }
  }

  ids
}
