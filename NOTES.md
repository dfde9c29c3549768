# Notes

## Open questions about the spec
- **Which gives way when protection makes a snapshot slow?** The ticket asks for the cheapest set however many protected members a core has, and also that protecting many shouldn't make a large snapshot much slower. Both hold for locks, chains and the like, but not for a large protected mesh of mixed conditions, where the exact search can take 40 s at 100,000 waiters. Here the exact answer wins. The alternative is to give up past some amount of work, and say that the plan isn't exact.
- **Is it acceptable that unbreakable groups share the cores' slow shape?** Groups that only come apart one at a time take quadratic time, as such cores do, even where the snapshot was quick with nobody protected. Here README.md names that shape. The alternative is a faster search for both, with new proofs.

## Rules that must always hold
1. Everyone who is called free comes in an order in which each one's condition is met by those before it.
2. Nobody is called stuck if some such order includes them.
3. Every waiter is reported exactly once: as free, in a core or as a bystander.
4. A core's members all wait on each other, and would stay stuck even if everyone else were released. Every such group lies within one core, and releasing the cores frees every bystander.
5. A protected waiter is never canceled. A person is called for, by an unbreakable group, exactly when canceling every cancelable waiter would still leave someone stuck.
6. With no unbreakable group, canceling the proposed set frees everyone else. With some, it does once they're released too.
7. Nobody is canceled needlessly: spare any one of the set, and that one stays stuck, even with the unbreakable groups released. A bystander is never canceled.
8. Every waiter is in exactly one of `free`, `cancel`, `after_cancel` and `still_stuck`, and no order after the canceling includes anyone in `still_stuck`. That list is empty exactly when there's no unbreakable group.

## Other rules
- A core is a largest deadlock in the sense of rule 4. So a circle that has a way out through another deadlock is made of bystanders, and a deadlock that also waits on another one is a core of its own. Deadlocks that wait on each other both ways are one core.
- A wait counts even where it couldn't help: if `a` asks for 3 of `b` and `c`, which both wait on `a`, all three are the core.
- An unbreakable group is a largest deadlock that's made only of protected waiters. It lies within one core, which may hold several, and it's never a reason to refuse a snapshot. A protected waiter whose condition can never be met is a deadlock by itself.
- Protection changes neither `free`, `cores`, `bystanders` nor the refusals. A protected waiter's cost is ignored.
- A canceled waiter counts as released for everyone who waits on it.
- A deadlock that includes no member of an unbreakable group is broken, even if that frees nobody yet. Nobody is canceled merely for being caught behind such a group.
- A core with at most `exact_up_to` cancelable members loses the cheapest set, however many protected members it has, and just those cores' plans say `is_exact`. Past that limit, a heuristic with no bound will do.
- Each core has a plan at the same position, with its share of `cancel`. The plans' costs add up to `cancel_cost`.
- Snapshots are trusted, and have no size limit. Protecting many waiters shouldn't make a large one much slower, and README.md names the slow shapes.
- A condition that asks for nothing, such as `all_of([])` or a count of 0 or less, is met. One that asks for more than it lists, such as `any_of([])`, is never met. Neither is refused.
- A waiter that's listed twice in an `at_least` counts twice.
- The members of a core or an unbreakable group, the bystanders, `still_stuck`, each `blocked_by` and each `cancel` are in the snapshot's order. The cores, and a plan's unbreakable groups, are in order of their first members.
- If two cores are equally near a bystander, `nearest_core` is the earlier one.
- The same snapshot always gives the same report.
