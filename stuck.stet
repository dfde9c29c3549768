// Finds true deadlock among waiters that wait for all, any or some number of others.

pub module

// What a waiter needs before it can proceed. Conditions nest to any depth.
pub type Condition<Id> =
  | nothing  // Always met, as for a waiter that's running.
  | on(Id)   // Met once that waiter is released.
  | all_of(List<Condition<Id>>)
  | any_of(List<Condition<Id>>)
  | at_least(Int, List<Condition<Id>>)

// An id can be of any type that a Map can have as a key, such as a Text or an Int.
pub data Waiter<Id> { id: Id, waits: Condition<Id> = :nothing }

// Why a snapshot was refused. Guessing what it meant could hide a deadlock, or invent one.
pub type Problem<Id> = duplicate(id: Id) | unknown(waiter: Id, waits_on: Id)

Problem<Id: Shown> is Shown {
  fn text(self) -> Text {
    match self {
      :duplicate(id) => "two waiters have the id {id}"
      :unknown(waiter, waits_on) => "{waiter} waits on {waits_on}, which isn't in the snapshot"
    }
  }
}
