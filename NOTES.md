# Notes

## Open questions about the spec
- **What is a core?** The spec doesn't define one. Here it's a largest group whose members all wait on each other, directly or not, and would all stay stuck even if everyone outside the group were released. So a circle that has a way out through another deadlock is made of bystanders, and a deadlock that also waits on another one is a core of its own. Deadlocks that wait on each other both ways are one core. A wait counts even where it couldn't help: if `a` asks for 3 of `b` and `c`, which both wait on `a`, all three are the core. The alternative is to call `b` and `c` bystanders.
- **What does canceling do?** Here a canceled waiter counts as released for everyone who waits on it, as when a transaction is aborted and gives up its locks. That doesn't fit a waiter whose followers need its result.
- **How low is "low-cost"?** The cheapest set is NP-hard to find. Here it's the cheapest for a core of up to 16 waiters, which the caller can change, and a heuristic's best for a larger one, which can be several times the cheapest. Is that low enough? The alternative is a longer search, with a time limit that the caller gives.
- **How large can a snapshot be?** The spec gives no size or time. Here nothing is refused for its size, and the shapes that README.md lists as quadratic can take a minute or more at 100,000 waiters. If a snapshot can come from someone who isn't trusted, the alternative is a limit on the work, past which `analyze` fails.

## Rules that must always hold
1. Everyone who is called free comes in an order in which each one's condition is met by those before it.
2. Nobody is called stuck if some such order includes them.
3. Every waiter is reported exactly once: as free, in a core or as a bystander.
4. A core's members all wait on each other, and would stay stuck even if everyone else were released. Every such group lies within one core, and releasing the cores frees every bystander.
5. Canceling the proposed set frees everyone else.
6. Nobody is canceled needlessly: spare any one of the set, and that one stays stuck. A bystander is never canceled.

## Other rules
- A condition that asks for nothing, such as `all_of([])` or a count of 0 or less, is met. One that asks for more than it lists, such as `any_of([])`, is never met. Neither is refused.
- A waiter that's listed twice in an `at_least` counts twice.
- A core's members, the bystanders and each `blocked_by` are in the snapshot's order. The cores are in order of their first members.
- If two cores are equally near a bystander, `nearest_core` is the earlier one.
- `cancel` is in the snapshot's order. The same snapshot always gives the same report.
