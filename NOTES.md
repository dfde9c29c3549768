# Notes

## Open questions about the spec
None.

## Rules that must always hold
1. Everyone who is called free comes in an order in which each one's condition is met by those before it. So does `after_cancel`, given the free and the canceled. No priority overrides that.
2. Nobody is called stuck if some such order includes them.
3. Every waiter is reported exactly once: as free, in a core or as a bystander.
4. A core's members all wait on each other, and would stay stuck even if everyone else were released. Every such group lies within one core, and releasing the cores frees every bystander.
5. A protected waiter is never canceled. A person is called for, by an unbreakable group, exactly when canceling every cancelable waiter would still leave someone stuck.
6. With no unbreakable group, canceling the proposed set frees everyone else. With some, it does once they're released too.
7. Nobody is canceled needlessly: spare any one of the set, and that one stays stuck, even with the unbreakable groups released. A bystander is never canceled.
8. Every waiter is in exactly one of `free`, `cancel`, `after_cancel` and `still_stuck`, and no order after the canceling includes anyone in `still_stuck`. That list is empty exactly when there's no unbreakable group.
9. Priorities change only the order of `free` and `after_cancel`, never who is in them or anything else in the report.
10. When everyone has the same priority, the report is exactly as it is with no priorities.
11. A program or a library that uses the package can be proved and released, whether it's added from this folder or from a published archive.
12. A pipeline or grid with one mistaken wait takes seconds for a million waiters, in whatever order they're listed.

## Other rules
- Each place in `free` and `after_cancel` goes to the most urgent waiter whose condition is met by then, and among equals to the one that would come first with no priorities. So one that's held back can be passed by its equals, and by the less urgent.
- Priority isn't lent to those that a waiter waits on. If `reply` (9) waits on `disk` (1), and `disk` and `batch` (5) are running, `free` is batch, disk, reply.
- A protected waiter's priority counts like anyone else's.
- A core is a largest deadlock in the sense of rule 4. So a circle that has a way out through another deadlock is made of bystanders, and a deadlock that also waits on another one is a core of its own. Deadlocks that wait on each other both ways are one core.
- A wait counts even where it couldn't help: if `a` asks for 3 of `b` and `c`, which both wait on `a`, all three are the core.
- An unbreakable group is a largest deadlock that's made only of protected waiters. It lies within one core, which may hold several, and it's never a reason to refuse a snapshot. A protected waiter whose condition can never be met is a deadlock by itself.
- Protection changes neither `free`, `cores`, `bystanders` nor the refusals. A protected waiter's cost is ignored.
- A canceled waiter counts as released for everyone who waits on it.
- A deadlock that includes no member of an unbreakable group is broken, even if that frees nobody yet. Nobody is canceled merely for being caught behind such a group.
- A core with at most `exact_up_to` cancelable members loses the cheapest set, however many protected members it has, and just those cores' plans say `is_exact`. That wins over speed, even in a large protected mesh. Past that limit, a heuristic with no bound will do, but a few dozen plain mistakes in one core should cost about what canceling the culprits does.
- Each core has a plan at the same position, with its share of `cancel`. The plans' costs add up to `cancel_cost`.
- Unbreakable groups that only come apart one at a time may take quadratic time.
- Snapshots are trusted, and have no size limit. Protecting many waiters shouldn't make a large one much slower, apart from such groups, such meshes, and cores that protection brings within `exact_up_to`. README.md has to name those, and give one rule for what the exact search can cost.
- Everyday stars get their exact plans quickly: 10,000 of 16 waiters take a second or two at most.
- Priorities cost next to no time unless they're given, and a million waiters with priorities take only a few seconds.
- A condition that asks for nothing, such as `all_of([])` or a count of 0 or less, is met. One that asks for more than it lists, such as `any_of([])`, is never met. Neither is refused.
- A waiter that's listed twice in an `at_least` counts twice.
- The members of a core or an unbreakable group, the bystanders, `still_stuck`, each `blocked_by` and each `cancel` are in the snapshot's order. The cores, and a plan's unbreakable groups, are in order of their first members.
- If two cores are equally near a bystander, `nearest_core` is the earlier one.
- The same snapshot always gives the same report.
