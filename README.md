# stuck
This Stet package finds true deadlock among waiters, such as jobs, transactions or locks, that each wait for all, any or some number of others. A circle of waiting isn't always a deadlock, because someone in it may have another way out. You give it a snapshot of who waits for what. It tells you who can proceed, which groups are the cause, who is merely caught behind them, whom to cancel, and which deadlocks need a person.

## How to use it
Run this in your Stet project, where DIR is this folder. If you have no project yet, `stet new app tool` makes one in app/.

    stet add DIR local/stuck

The package has one function, `analyze`. Save this program in your project as example.stet, and run it with `stet run example.stet`. Each comment shows what its line prints.

```stet
import local/stuck { Waiter, analyze }

fn main() {
  report = analyze<Text>([
    Waiter { id: "disk" },
    Waiter { id: "a", waits: :on("b"), cost: 5 },
    Waiter { id: "b", waits: :all_of([:on("a"), :on("disk")]), cost: 40 },
    Waiter { id: "c", waits: :at_least(2, [:on("a"), :on("b"), :on("disk")]) },
  ])

  Console.print(report.free.join(", "))          // disk
  Console.print(report.cores[0].join(", "))      // a, b
  Console.print(report.bystanders[0].id)         // c
  Console.print(report.cancel.join(", "))        // a
  Console.print(report.after_cancel.join(", "))  // b, c
}
```

Only the disk can proceed. `a` and `b` wait on each other, so they're the cause, and `c` is caught behind them. Canceling `a`, which costs less than `b`, frees the other two.

For a longer example, run `stet run demo/main.stet` in this folder. Your first `stet prove` or `stet release` proves this package's claims again, which takes about a minute.

## The snapshot
A snapshot is a list of `Waiter`s. Each has an `id`, which can be a Text, an Int or any other type that a Map can have as a key. Its `cost` is what canceling it would lose, which is an Int of 0 or more, and is 1 by default. Later sections cover `cancelable` and `priority`. It `waits` for one of these conditions, which nest to any depth.

| Condition | It's met |
|-|-|
| `:nothing` | Always. It's the default, for a waiter that's running. |
| `:on(id)` | Once that waiter is released. |
| `:all_of([…])` | Once all of those are met. |
| `:any_of([…])` | Once one of them is. |
| `:at_least(n, […])` | Once n of them are. |

`analyze` fails with `:duplicate(id)` if two waiters share an id, and with `:unknown(waiter, waits_on)` if a condition names someone who isn't in the snapshot.

## The report
`analyze` returns a `Report`, which has these fields.

| Field | What it holds |
|-|-|
| `free` | Everyone who can proceed, in an order in which they can, with the most urgent first where that allows. |
| `cores` | The causes. A core's members wait on each other, and would all stay stuck even if everyone outside it were released. It's empty when nobody is stuck. |
| `bystanders` | The rest of the stuck. Each has its `id`, the stuck waiters that it's `blocked_by`, and the position in `cores` of its `nearest_core`. |
| `cancel`, `cancel_cost` | Whom to cancel, and their total cost. A canceled waiter counts as released for those who wait on it. |
| `after_cancel` | Those who can proceed after just the canceling, ordered in the same way. |
| `still_stuck` | Everyone who is left. Each has its `id`, and the waiters that it's still `blocked_by`. |
| `plans` | A plan for each core, at the same position. Each has the core's share of `cancel`, its `cost`, whether it `is_exact`, and the core's `unbreakable` groups. |

In a core with up to 16 cancelable members, it cancels the cheapest set that there is, and the plan `is_exact`. `analyze(waiters, exact_up_to: 24)` changes that limit, but read [what the search costs](#the-exact-search) before you raise it. A larger core gets a heuristic's answer, which has no bound on its cost, and [stops being dependable](#cores-past-the-limit) when about 50 mistaken waits share their circles.

## Waiters that can't be canceled
A waiter with `cancelable: false` is *protected*. It's never canceled, and its cost is ignored. A deadlock that's made only of protected waiters needs a person, and the largest such deadlocks are the *unbreakable groups*. There's at least one exactly when `still_stuck` isn't empty, and the plans say who is in it:

```stet
import local/stuck { Waiter, analyze }

fn main() {
  report = analyze<Text>([
    Waiter { id: "commit", waits: :on("disk"), cancelable: false },
    Waiter { id: "disk", waits: :on("commit"), cancelable: false },
    Waiter { id: "reader", waits: :on("disk") },
    Waiter { id: "job", waits: :on("lock"), cost: 5 },
    Waiter { id: "lock", waits: :on("job"), cancelable: false },
  ])

  Console.print(report.cancel.join(", "))        // job
  Console.print(report.after_cancel.join(", "))  // lock
  if not report.still_stuck.is_empty() {
    for plan in report.plans {
      for group in plan.unbreakable {
        Console.print("Call a person for {group.join(", ")}")  // Call a person for commit, disk
      }
    }
  }
}
```

`cancel` supposes that a person releases every member of those groups. So it breaks each deadlock that includes none of them, even if that frees nobody yet, and leaves alone whoever is only caught behind them, as the reader is here.

**Releasing only part of an unbreakable group may leave a deadlock, so call `analyze` again afterward.** Say that protected `p` waits on both `q` and `job`, and that protected `q` and cancelable `job` each wait on `p`. The group is `p` and `q`, and `cancel` is empty. If a person releases only `q`, then `p` and `job` are still deadlocked, and a new snapshot's report cancels `job`.

## Urgent waiters
Give a waiter a `priority`, which is any Int, and is 0 by default. A higher number is more urgent, and comes earlier in `free` and `after_cancel`. Equals keep the order that they'd have with no priorities. Nothing else in the report changes, so priority has no bearing on whom to cancel.

```stet
import local/stuck { Waiter, analyze }

fn main() {
  report = analyze<Text>([
    Waiter { id: "cleanup", priority: -1 },
    Waiter { id: "batch" },
    Waiter { id: "disk", priority: 5 },
    Waiter { id: "reply", waits: :on("disk"), priority: 9 },
  ])

  Console.print(report.free.join(", "))  // disk, reply, batch, cleanup
}
```

**Nobody is listed before their condition is met,** so it's always safe to wake them in order. Each place goes to the most urgent of those who can proceed by then, which is why the reply follows the disk here. While a waiter is held back, its equals and the less urgent can pass it. It doesn't lend its priority to those that it waits on, so to hurry a request, give them a high one too.

## What's proved
These are the claims on `analyze`, in analyze.stet. Their terms are defined in claim_terms.stet. A waiter is *stuck* if there's no order of waking the waiters, each only once its condition is met, that reaches it.

**Refusals**
- A snapshot is refused exactly when it repeats an id or names someone who isn't in it. The ids in the refusal show a real fault of that kind.

**Who is stuck**
- Every waiter is reported exactly once: as free, in a core or as a bystander. Nobody else is.
- Everyone in `free` has their condition met by those before them.
- Everyone in a core, and every bystander, really is stuck.

**Causes and bystanders**
- Each core is a deadlock: its members all wait on each other, directly or not, and would all stay stuck even if everyone outside it were released.
- Every such deadlock lies within one core. So none is missed or split, and no bystander is in one.
- Releasing the cores frees every bystander.
- Everyone in a bystander's `blocked_by` is stuck, and its `nearest_core` is a position in `cores`. That it has a nearest core at all is checked on every call.

**When a person is needed**
- There's an unbreakable group exactly when canceling every cancelable waiter would leave someone stuck, and exactly when `still_stuck` isn't empty.
- Each group is a deadlock of protected waiters. Every such deadlock lies within one group, and different groups share no member.

**Whom to cancel**
- A protected waiter is never canceled.
- Canceling the set frees everyone else, once any unbreakable groups are released too.
- No member of `cancel` is unnecessary: cancel just the others, release those groups, and that one is still stuck.
- Only a core's members are canceled, and `cancel_cost` is the sum of the canceled waiters' costs.

**What happens next**
- Every waiter is in just one of `free`, `cancel`, `after_cancel` and `still_stuck`.
- Everyone in `after_cancel` has their condition met by the free, the canceled and those before them.
- Everyone in `still_stuck`, and everyone in their `blocked_by`, really is stuck after the canceling.

**Priorities**
- Everything here holds whatever the priorities are.
- Each place in `free` and in `after_cancel` goes to the most urgent of those who can proceed by then. That isn't a plain sort, so an urgent waiter can come last if what it waits on isn't urgent.

**The plans**
- Each core has a plan at the same position. Its `cancel` has just the core's canceled members, its `cost` is the sum of theirs, and its unbreakable groups lie within the core.
- The plans' costs add up to `cancel_cost`.
- `is_exact` is true exactly when the core has at most `exact_up_to` cancelable members. That the set is then the cheapest is only tested.

**Where the proofs stop.** They're for Text and Int ids. Other types run the same code, and a record is tested. They cover calls that return or refuse, so they don't rule out a panic or a call that never ends, though the search for cores is proved to end. They say nothing of time or memory.

## What's only tested
Most of these are compared with a slow model, on small random snapshots.
- A core within `exact_up_to` loses the cheapest set. The model checks this for random snapshots of up to 8 waiters, for dense tangles of 10 to 14, and for a few hard cores of each size from 9 to 16. With protected waiters, it checks snapshots of up to 8, and of up to 30 with 7 cancelable.
- The heuristics come close for a larger core. They're compared with the exact search at 24 waiters, with up to 48 known mistaken waits in graphs of up to 2,000, and with one mistake or a ring of them in much larger ones.
- Each `blocked_by` names all of that waiter's blockers and nobody else, and a bystander's `nearest_core` is the nearest.
- A protected waiter's cost makes no difference, and protection changes nothing in `free`, `cores` or `bystanders`.
- Priorities change only the order of `free` and `after_cancel`, and giving everyone the same priority changes nothing. This is proved of the step that reorders the two lists, but not of the report as a whole.
- The lists are otherwise in the order that NOTES.md gives, including ties in priority, and no unbreakable group is listed twice.
- A call ends without a panic. test/scale.stet tries that on 100,000 waiters.
- Stars, and cores with a few mistaken waits, are quick. test/stars.stet and test/mistakes.stet set limits on their times.
- A program that uses the package can be released. test/release.sh tries the first example above, and slow/callers.sh tries other ids, a library and the published archive.

A few things are checked on every call instead, and `analyze` would panic if one failed. It checks the indexes and sums that aren't proved safe, that each bystander has a nearest core, and that merging a core's protected members leaves no part of a condition unbuilt.

`stet prove` checks the proofs, and `stet test --scripts` runs the tests. AGENTS.md has a map of the code.

## Cores past the limit
A core with more than `exact_up_to` cancelable members gets a heuristic's answer, which has no bound on its cost. On random tangles of 24 waiters, it averaged 3% over the cheapest. Call a job with a mistaken wait a *culprit*. These figures compare the answer with canceling the culprits, in shuffled snapshots.

**If each culprit holds up its own part of the core,** their number didn't matter. Cores of 32, 100, 1,000 and 10,000 linked grids each lost one job for each grid.

**If they share their circles,** as in a random job graph, it usually found something cheaper than the culprits, but not always:

| Culprits | Jobs | Graphs | It cost more in | At worst |
|-|-|-|-|-|
| 1 to 4 | 40 to 1,000 | 27,000 | 0.4% | 2.7 times as much |
| 8 | 2,000 | 450 | 1% | 1.1 times |
| 24 | 2,000 | 450 | 1% | 1.3 times |
| 48 | 2,000 | 450 | 1% | 2.0 times |
| 100 | 2,000 | 450 | 2% | 1.8 times |
| 200 | 2,000 | 450 | 4% | 2.5 times |
| 48 | 10,000 | 72 | none | the same |
| 200 | 10,000 | 72 | 10% | 7 times |
| 1,000 | 10,000 | 72 | 19% | 3.8 times |

**It stops being dependable at about 50 culprits that share their circles.** One graph of 5,000 jobs with 48 of them cost 4.4 times as much, and past that, such misses get more common.

## Speed
A million waiters in a chain, a ring, a star or many pairs took about a second, and under 1 GB, with or without protected waiters. Random priorities added about 0.3 s to such shapes, and a million jobs with priorities and random nested waits took under 3 s.

A pipeline or a grid of a million with one mistaken wait took 1 to 2 s, in any order. With uneven costs or protected waiters too, those took up to 10 s, and other job graphs up to 17 s. A shuffled million in 32 to 10,000 linked grids took 13 to 27 s.

Three things can take quadratic time:
- **A large core in which many have to be canceled,** since showing that each is needed can take a pass over the core. A random tangle took 0.3 s for 10,000 waiters, and about a minute for 100,000.
- **Cores that only come apart one at a time,** since each takes a pass over the whole snapshot. That took 0.05 s for 1,000 of them, and 7 s for 10,000. Beside a million running waiters, the 1,000 took 15 s.
- **Unbreakable groups that only come apart one at a time,** for the same reason. That took 12 s for 10,000 of them, in one core that took 16 ms with nobody protected.

### The exact search
**A core with k cancelable members and w waits can take 2^k × w steps, of up to 50 ns each.** To get w, count the condition of every member, protected or not, and every part at any depth, such as each `:on`. Add that up over the cores that are within the limit. At the default limit, it allows 3 ms for each wait, and each step up in the limit doubles it.

| Snapshot | k | w | It took | With no search |
|-|-|-|-|-|
| A quorum of 16 behind a mesh of 100,000 protected waiters | 16 | 500,000 | 90 to 150 s | 0.5 s |
| A quorum of 10 behind a mesh of a million | 10 | 5 million | 40 to 70 s | 7 s |
| 16 waiters that each spell out "8 of these 16" as 12,870 alternatives | 16 | 1.9 million | 40 to 75 s | 0.2 s |
| 10,000 groups of 17 that each need 9, with one of each protected | 16 | 3.1 million | 60 to 80 s | 3 s |

**To avoid it, lower `exact_up_to`** until the rule gives a time that you can afford. At 0 there's no search. It also helps to write a quorum as one `:at_least`. Protecting a waiter can bring its core within the limit, as in the last row, and so make it slower.

Most cores take far less than the rule allows. 10,000 stars of 16 took 0.2 s. The search first merges protected members where it can, so locks, chains, and nested waits that are all `all_of` or all `any_of` mostly disappear, and a quorum of 16 with 100,000 of those took about 50 ms. A mesh that mixes those conditions with quorums, or is full of circles, doesn't merge.

The programs in test/ and slow/exact.stet build most of these shapes.
