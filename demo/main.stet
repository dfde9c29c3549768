// Asks who is really stuck in a small cluster, where a backup and a migration hold each other up.

import stuck { Waiter, analyze }

fn main() {
  report = analyze<Text>([
    Waiter { id: "disk" },
    Waiter { id: "replica-1" },
    Waiter { id: "replica-2", waits: :on("backup") },
    Waiter { id: "replica-3", waits: :on("commit") },
    // A circle with a way out: the cache can load from the disk.
    Waiter { id: "cache", waits: :any_of([:on("indexer"), :on("disk")]) },
    Waiter { id: "indexer", waits: :on("cache") },
    // A circle with none.
    Waiter { id: "backup", waits: :on("migration"), cost: 5 },
    Waiter { id: "migration", waits: :all_of([:on("backup"), :on("disk")]), cost: 40 },
    // Two of these three, and also that one.
    Waiter {
      id: "commit",
      waits: :all_of([
        :at_least(2, [:on("replica-1"), :on("replica-2"), :on("replica-3")]),
        :on("disk"),
      ]),
    },
  ])

  Console.print("Free, in order: {report.free.join(", ")}")
  for at, core in report.cores {
    Console.print("Deadlock: {core.join(", ")}")
    for bystander in report.bystanders {
      if bystander.nearest_core == at {
        Console.print("  {bystander.id} is caught behind {bystander.blocked_by.join(", ")}")
      }
    }
  }

  Console.print("Cancel, at a cost of {report.cancel_cost}: {report.cancel.join(", ")}")
  Console.print("Then these proceed: {report.after_cancel.join(", ")}")
}
