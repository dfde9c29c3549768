# stuck
A Stet package that finds true deadlock among waiters that wait for all, any or some number of others. A circle of waiting isn't always a deadlock, because someone in it may have another way out. Give it a snapshot, and it tells you who can proceed, which groups are the cause, who is merely caught behind them, and whom to cancel.

Add it to your project, where DIR is this folder:

    stet add DIR local/stuck

Then call `analyze`:

```stet
import local/stuck { Waiter, analyze }

fn main() {
  report = analyze<Text>([
    Waiter { id: "disk" },
    Waiter { id: "a", waits: :on("b"), cost: 5 },
    Waiter { id: "b", waits: :all_of([:on("a"), :on("disk")]), cost: 40 },
    Waiter { id: "c", waits: :at_least(2, [:on("a"), :on("b"), :on("disk")]) },
  ])

  Console.print(report.free.join(", "))          // disk
  Console.print(report.cores[0].join(", "))      // a, b
  Console.print(report.bystanders[0].id)         // c
  Console.print(report.cancel.join(", "))        // a
  Console.print(report.after_cancel.join(", "))  // b, c
}
```

demo/main.stet is a longer example.

## The snapshot
A `Waiter` has an `id`, the condition that it `waits` for, and the `cost` of canceling it, which is 1 unless you give another Int of 0 or more. An id can be a Text, an Int or any other type that a Map can have as a key. Conditions nest to any depth.

| Condition | It's met |
|-|-|
| `:nothing` | Always. It's the default, for a waiter that's running. |
| `:on(id)` | Once that waiter is released. |
| `:all_of([…])` | Once all of those are met. |
| `:any_of([…])` | Once one of them is. |
| `:at_least(n, […])` | Once n of them are. |

`analyze` fails with `:duplicate(id)` if two waiters share an id, and with `:unknown(waiter, waits_on)` if a condition names someone who isn't in the snapshot.

## The report
| Field | What it holds |
|-|-|
| `free` | Everyone who can proceed, in an order in which they can. |
| `cores` | The causes. A core's members wait on each other, and would all stay stuck even if everyone outside it were released. It's empty when nobody is stuck. |
| `bystanders` | The rest of the stuck. Each has its `id`, the stuck waiters that it's `blocked_by`, and the position in `cores` of its `nearest_core`. |
| `cancel`, `cancel_cost` | Whom to cancel, and their total cost. A canceled waiter counts as released for those who wait on it. |
| `after_cancel` | The other stuck waiters, in an order in which they can then proceed. |

In a core of up to 16 waiters, it cancels the cheapest set that there is. `analyze(waiters, exact_up_to: 24)` raises that limit, and each step can double the time. A larger core gets a heuristic's answer, which has no bound on its cost. On random tangles of 24 waiters, it averaged 3% over the cheapest. On 27,000 random job graphs in which up to four jobs have a mistaken wait, it cost more than canceling those jobs in 1%, and at worst 9 times as much.

## Speed
A million waiters in a chain, a ring, a star or many pairs took about a second, and under 1 GB. Two things can take quadratic time:
- **A large core in which many have to be canceled,** since showing that each is needed can take a pass over the core. A random tangle took 0.3 s for 10,000 waiters, and about a minute for 100,000.
- **Cores that only come apart one at a time,** since each takes a pass over the whole snapshot. That took 0.05 s for 1,000 of them, and 7 s for 10,000. Beside a million running waiters, the 1,000 took 15 s.

The exact search took 4 ms for each hard core of 16, and 20 s for one of 28. Nothing but `exact_up_to` limits it, so don't set that high just in case.

test/scale.stet builds most of these shapes.

## What's proved
These are claims on `analyze`, in stuck.stet, which also defines their terms.

**Refusals**
- A snapshot is refused exactly when it repeats an id or names someone who isn't in it. The ids in the refusal show a real fault of that kind.

**Who is stuck**
- Every waiter is reported exactly once: as free, in a core or as a bystander. Nobody else is.
- Everyone in `free` has their condition met by those before them.
- No such order includes anyone in a core, or a bystander.

**Causes and bystanders**
- Each core is a deadlock: its members all wait on each other, directly or not, and would all stay stuck even if everyone outside it were released.
- Every such deadlock lies within one core. So none is missed or split, and no bystander is in one.
- Releasing the cores frees every bystander.
- A bystander's `nearest_core` is a position in `cores`, and everyone in its `blocked_by` is stuck.

**Whom to cancel**
- Canceling the set frees everyone else. Every waiter is in just one of `free`, `cancel` and `after_cancel`, and everyone in `after_cancel` has their condition met by the free, the canceled and those before them.
- No member of `cancel` is unnecessary: cancel just the others, and no order includes that one.
- Only a core's members are canceled, and `cancel_cost` is the sum of the canceled waiters' costs.

**Where the proofs stop.** They're for Text and Int ids. Other types run the same code, and a record is tested. They cover calls that return or refuse, so they don't rule out a panic or a call that never ends, though the search for cores is proved to end. None of them relies on `analyze` checking its own answer. They say nothing of time or memory.

**Only tested,** mostly against a slow model on small random snapshots:
- That `cancel` is the cheapest set for a core within `exact_up_to`, and how close the heuristics come for a larger one. The model checks this for random snapshots of up to 8 waiters, for dense tangles of 10 to 14, and for a few hard cores of each size from 9 to 16. Larger cores are compared with the exact search at 24 waiters, and with known culprits at up to 1,000.
- That a bystander's `blocked_by` has just the waiters that block it, and that its `nearest_core` is the nearest.
- That the lists are in the order that NOTES.md gives.
- That a call ends without a panic. test/scale.stet tries that on 100,000 waiters.

**Checked at run time:** the indexes and sums that aren't proved safe, and that each bystander has a nearest core. If one of those failed, `analyze` would panic.
