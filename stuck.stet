// Finds true deadlock among waiters that wait for all, any or some number of others.
//
// This file has the types. analyze.stet has the function to call, and claim_terms.stet defines the
// terms in its claims.

pub module

part analyze, claim_terms

// What a waiter needs before it can proceed. Conditions nest to any depth.
pub type Condition<Id> =
  | nothing  // Always met, as for a waiter that's running.
  | on(Id)   // Met once that waiter is released.
  | all_of(List<Condition<Id>>)
  | any_of(List<Condition<Id>>)
  | at_least(Int, List<Condition<Id>>)

// What would be lost by canceling a waiter, in any unit. A protected waiter's is ignored.
pub type Cost = Int where it >= 0

// An id can be of any type that a Map can have as a key, such as a Text or an Int.
pub data Waiter<Id> {
  id: Id,
  waits: Condition<Id> = :nothing,
  cost: Cost = 1,
  // A waiter is called protected if this is false, and is never canceled.
  cancelable: Bool = true,
  // A higher number is more urgent. It only affects the order of `free` and `after_cancel`.
  priority: Int = 0,
}

// Why a snapshot was refused. Guessing what it meant could hide a deadlock, or invent one.
pub type Problem<Id> = duplicate(id: Id) | unknown(waiter: Id, waits_on: Id)

Problem<Id: Shown> is Shown {
  fn text(self) -> Text {
    match self {
      :duplicate(id) => "two waiters have the id {id}"
      :unknown(waiter, waits_on) => "{waiter} waits on {waits_on}, which isn't in the snapshot"
    }
  }
}

pub data Bystander<Id> {
  id: Id,
  // The stuck waiters that are named in the unmet parts of its condition.
  blocked_by: List<Id>,
  // The position in `Report.cores` of the core that it's the fewest waits away from.
  nearest_core: Size,
}

// A waiter that can't proceed even after the canceling.
pub data StillStuck<Id> {
  id: Id,
  // The waiters that are named in the parts of its condition that are still unmet by then.
  blocked_by: List<Id>,
}

// What to do about one core.
pub data Plan<Id> {
  // The core's share of `Report.cancel`, and what that costs.
  cancel: List<Id>,
  cost: i128,
  // Whether the core has at most `exact_up_to` cancelable members, so that no cheaper set would do.
  is_exact: Bool,
  // The largest deadlocks in the core that are made only of protected waiters. These need a person.
  unbreakable: List<List<Id>>,
}

pub data Report<Id> {
  // Everyone who can proceed. Each one's condition is met by those who come before it, and the most
  // urgent of those who can go next is always next.
  free: List<Id>,
  // The causes. A core's members wait on each other, and would all stay stuck even if everyone
  // outside the core were released.
  cores: List<List<Id>>,
  // The rest of the stuck, who could all proceed if the cores were released.
  bystanders: List<Bystander<Id>>,
  // Canceling these frees everyone else, once any unbreakable groups are released too, and none of
  // them can be spared. A canceled waiter counts as released for those who wait on it.
  cancel: List<Id>,
  cancel_cost: i128,
  // Those who can proceed after just the canceling, ordered in the same way as `free`.
  after_cancel: List<Id>,
  // Everyone who is left. It's empty exactly when there's no unbreakable group.
  still_stuck: List<StillStuck<Id>> = [],
  // A plan for each of the cores, at the same position.
  plans: List<Plan<Id>> = [],
}
