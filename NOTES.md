# Notes

## Open questions about the spec
None.

## Rules that must always hold
1. Everyone in `free` comes in an order in which each one's condition is met by those before it. So does everyone in `after_cancel`, given the free and the canceled.
2. Nobody is called stuck if some such order includes them. Nor is anyone in `still_stuck` if one does after the canceling.
3. Every waiter is reported exactly once as free, in a core or as a bystander, and is in exactly one of `free`, `cancel`, `after_cancel` and `still_stuck`.
4. A core's members all wait on each other, and would stay stuck even if everyone else were released. Every such group lies within one core, and releasing the cores frees every bystander.
5. Canceling the proposed set frees everyone else, once any unbreakable groups are released too.
6. Nobody is canceled needlessly: spare any one of the set, and that one stays stuck, even with the unbreakable groups released. A bystander is never canceled.
7. A protected waiter is never canceled, and protection only bears on the canceling and on who is left after it. There's an unbreakable group, and `still_stuck` isn't empty, exactly when canceling every cancelable waiter would leave someone stuck.
8. Priorities decide only the order of `free` and `after_cancel`, and never override rule 1. Each place goes to the most urgent waiter, protected or not, whose condition is met by then, and among equals to the one that would come first with no priorities.
9. A program or a library that uses the package can be proved and released, whether it's added from this folder or from a published archive.
10. A pipeline or grid with one mistaken wait takes seconds for a million waiters, in whatever order they're listed.

## Other rules
- A circle that has a way out through another deadlock is made of bystanders. A deadlock that also waits on another one is a core of its own, but deadlocks that wait on each other both ways are one core.
- A wait counts even where it couldn't help: if `a` asks for 3 of `b` and `c`, which both wait on `a`, all three are the core.
- A condition that asks for nothing, such as `all_of([])` or a count of 0 or less, is met. One that asks for more than it lists, such as `any_of([])`, is never met, so its waiter is a deadlock by itself, and an unbreakable one if it's protected. Neither is refused.
- A waiter that's listed twice in an `at_least` counts twice.
- The members of a core or an unbreakable group, the bystanders, `still_stuck`, each `blocked_by` and each `cancel` are in the snapshot's order. The cores, and a plan's unbreakable groups, are in order of their first members.
- If two cores are equally near a bystander, `nearest_core` is the earlier one.
- The same snapshot always gives the same report.
- Within `exact_up_to`, the cheapest set wins over speed, even in a large protected mesh. Past it, a few dozen plain mistakes in one core should cost about what canceling the culprits does.
- Snapshots are trusted, and have no size limit.
- Protecting many waiters shouldn't make a large snapshot much slower, apart from the slow shapes that README.md has to name: unbreakable groups that come apart one at a time, protected meshes, and cores that protection brings within `exact_up_to`. It also has to give one rule for what the exact search can cost.
- Everyday stars get their exact plans quickly: 10,000 of 16 waiters take a second or two at most.
- Priorities cost next to no time unless they're given, and a million waiters with priorities take only a few seconds.
