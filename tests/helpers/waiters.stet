// Short ways to write waiters and conditions, for the tests and the scripts.

import stuck { Condition, Cost, Waiter }

pub fn waiter(
  id: Str,
  waits: Condition<Text> = :nothing,
  cost: Cost = 1,
  priority: Int = 0,
) -> Waiter<Text> {
  Waiter { id, waits, cost, priority }
}

pub fn protected(id: Str, waits: Condition<Text> = :nothing, priority: Int = 0) -> Waiter<Text> {
  Waiter { id, waits, cancelable: false, priority }
}

pub fn on_each<Id: Copy + Owned>(ids: [Id]) -> List<Condition<Id>> {
  ids.map(id => Condition<Id>.on(id))
}

pub fn on_range(first: Int, count: Size) -> List<Condition<Int>> {
  List.filled_by(count, at => :on(first + at))
}

// Reads "a b" as a wait on a and a wait on b.
pub fn on_words(ids: Str) -> List<Condition<Text>> { on_each<Text>(ids.words().map(id => "{id}")) }
