# Reviews

## 2027-01-09, at 20f28e5
One bug, of speed. I found no wrong answer and no panic.

**What I tried,** from a separate project that added this one as README.md says:
- 60,000 random snapshots of up to 40 waiters, with every field of the report compared with an independent model. They had protected waiters, tied and extreme costs and priorities, impossible and repeated conditions, and `exact_up_to` from 0 to 2^40. All matched.
- README.md's three examples, an empty snapshot, both refusals, odd Text ids, tuple ids, Int ids that differ only in their high bits, and conditions nested a million deep.
- Timings of 700 random repeating shapes, job graphs with a mistaken wait, a million waiters in small cores or with priorities, and the same waiters listed in different orders.

### Bug: a pipeline that needs just one cancel takes quadratic time
**Input.** Each of n stages needs the stage before it and its own worker. Every worker waits on a lock, 0, which waits on the last stage. All costs are 1, and nobody is protected or has a priority. The snapshot lists the workers, then the stages, then the lock. `stride` only changes the order of the workers, and a random shuffle of them is as slow as 7919.

```stet
fn pipeline(n: Size, stride: Int) -> List<Waiter<Int>> {
  var waiters =
    List<Waiter<Int>>.filled_by(n, k => Waiter { id: n + 1 + k * stride % n, waits: :on(0) })
  waiters.push(Waiter { id: 1, waits: :on(n + 1) })
  for id in 2..=n {
    waiters.push(Waiter { id, waits: :all_of([:on(id - 1), :on(n + id)]) })
  }

  waiters.push(Waiter { id: 0, waits: :on(n) })
  waiters
}
```

**The right answer** is one core and one cancel, in about a second for a million waiters, whatever their order. README.md names three things that can take quadratic time, and this is none of them: only one waiter has to be canceled, and there's one core and no unbreakable group.

**What it did.** The report is right, but `analyze` took minutes:

| Waiters | `pipeline(n, 1)` | `pipeline(n, 7919)` |
|-|-|-|
| 100,001 | 0.06 s | 5 s |
| 200,001 | 0.1 s | 26 s |
| 500,001 | 0.6 s | 158 s |
| 1,000,001 | 0.7 s | 428 s |

Costs can bring it on too. With everyone in order, the workers at random costs from 1 to 1,000, and the rest at 5,000, it took 8 s for 200,001 waiters.

### For the owner to decide
These aren't bugs, since NOTES.md or README.md allows each, but they could hurt a user.
1. **An urgent request can still come last.** `reply` (9) waits on `disk`, which is running and is listed after 100,000 running batch jobs, all at the default priority. `reply` is the last of `free`. That's the complaint in the ticket, and the open question in NOTES.md. Equals can change places too: with `low` (-1) and `r` running, `a` waiting on `low` and `b` on `r`, `free` is r, b, low, a, though a precedes b without priorities.
2. **The exact search can take much longer than README.md says, at the default limit.** The cheapest set wins over speed, by your rule, but a caller would be misled by the figures. Both of these took about half a second with `exact_up_to: 0`, for the same cost.
   - A mesh took 166 s, where README.md says "up to 40 s". Waiters 0 to 15 each need 8 of those 16, and waiter 99,999. Each other waiter is protected, and needs 2 or 3, at random, of the one before it, two random earlier ones and a random one of the 16.
   - Large conditions are slow with nobody protected, which README.md doesn't mention. 16 waiters that each spell out "8 of the 16" as an `any_of` of 12,870 `all_of`s took 157 s. As an `at_least`, it took 6 ms.
3. **A person has to release a whole unbreakable group, and not just break its circle.** Protected `p` waits on all of `q` and `job`, protected `q` on `p`, and `job` on `p`. The group is [p, q], and `cancel` is empty. Release only `q`, and `p` and `job` are still deadlocked. A second call then cancels `job`.
4. **The heuristic has no bound.** It did little harm here. On 17,000 random cores of 17 to 19 with costs far apart, it missed the cheapest set in 1.4%, and at worst cost 1.5 times as much.
5. **The three quadratic shapes** are about as slow as README.md says: 71 s for a tangle of 100,000, 11 s for 10,000 cores that come apart one at a time, and 16 s for as many unbreakable groups.

## 2027-01-09, at 97bcffc
One new bug, which stops every caller from shipping, and two more inputs for the bug above, which is still open. I found no wrong answer and no panic.

**What I tried,** from separate projects, with stet 20270105-b000e3838:
- Shipping a caller: `stet prove` and `stet release` of a program and of a library, with this package added from its folder and from what `stet publish` writes.
- Ids of u8, u64, i128, Char, a ranged Int, a variant, a record, a list, an array and an optional. All gave the right answer on a snapshot of three.
- Timings of 19 everyday shapes of 100,000 waiters, such as grids, trees, barriers, pools, lock queues and many cores on either side of the limit of 16. Each ran in order, shuffled, with random costs, and with few or most protected.
- A very high `exact_up_to`, and large cores with more culprits than the tests plant.

### Bug: a program that calls `analyze` can't be released
**Input.** README.md's first example, unchanged, where DIR is this folder:

    stet new app tool
    cd app
    stet add DIR local/stuck
    rm -r src/main.tests src/rules.stet test
    # Put README.md's first example in src/main.stet.
    stet release

**The right answer** is a release in out/main. SPEC.md asks for "a package that other programs import", and `stet release` is how a Stet program ships. This caller has no claim or `must` line of its own.

**What it did.** It built nothing, and exited with 1:

    release: FAILED: 7 claims aren't proved (deps/local.stuck/gates.stet:65, deps/local.stuck/gates.stet:88, deps/local.stuck/gates.stet:95 and 4 more).

The other four are gates.stet:173, knots.stet:46, isolation.stet:95 and unbreakable.stet:83, so all seven are in this package.
- The caller's `stet prove` fails on them too, even with `--thorough`. So does a release with Int ids, with `--fresh` or `--no-tests`, with proofs/found/ copied over, from the published archive, or of a library that calls `analyze`. `stet run` and `stet build` work, but aren't for shipping.
- This project's own checks don't show it. `stet prove` and `stet release` pass here, and so does `stet prove deps` in the caller. `stet publish` passes too, but gives `not-assumed` warnings, some for those same lines.
- It used to work. The same caller releases with the package at 5ba5aaf. It fails at the next commit, 38102b1, and at each later one that I tried.

### More inputs for the bug of one cancel that takes minutes
Each has one core, one cancel and no unbreakable group, so it should take a second or two. The reports' counts were right. A fix should be timed on these too.

1. **Protecting one waiter can bring it on.** NOTES.md says that, apart from unbreakable groups and meshes, even protecting many waiters shouldn't make a large snapshot much slower. Take `pipeline(n, 7919)` above, and move the lock to the front of the list. Then give just the lock `cancelable: false`.

   | Waiters | Nobody protected | The lock protected |
   |-|-|-|
   | 100,001 | 0.1 s | 6 s |
   | 200,001 | 0.3 s | 17 s |
   | 1,000,001 | 1.4 s | 174 s |

2. **It needs no lock and no shuffle.** In a grid of 1,000 by 1,000 jobs, each needs the one to its left and the one above it, and the first job waits by mistake on the last. All costs are 1. Listed row by row, it took 1.5 s. With just the first job moved to the end of the list, it took 84 s. One random shuffle took 10 s, and I stopped another after 400 s.

### For the owner to decide
README.md or NOTES.md allows each of these, but they could hurt a user.
1. **A plain star is a "hard core" for the exact search.** A server that costs 100 waits on all of its 15 clients, which cost 1 and each wait on it. 10,000 of those took 55 s at the default limit, against 0.2 s with `exact_up_to: 0`, for the same cost. With a limit above its size, one star of 1,000 whose server costs more than all its clients hadn't finished after a minute. README.md gives the time for a hard core, but a reader wouldn't take this for one.
2. **Protecting a waiter can move a core under the limit, and so slow it down.** 10,000 groups of 17, whose members each need 9 of their group, took 2.5 s. With one member of each protected, they took 45 s, for the same cost.
3. **The heuristic can cancel ten times too many when one core has many culprits.** Take 32 grids like the one above, of 100 by 100, whose first jobs also wait on each other in a ring, and shuffle the list. Canceling those 32 is enough, but it canceled 332. With 16 grids, it canceled 16. README.md's figures only cover up to four culprits.
