import system { FakeLog, FakeStdout }

test "the demo blames the backup and the migration, and neither of the other circles" {
  var stdout = FakeStdout.new()
  code = with Console = edit stdout, Log = FakeLog.new() { main() }
  expect code == 0
  expect stdout.out.utf8_lossy() == """
    Free, in order: disk, replica-1, cache, indexer
    Deadlock: backup, migration
      replica-2 is caught behind backup
      replica-3 is caught behind commit
      commit is caught behind replica-2, replica-3
    Cancel, at a cost of 5: backup
    Then these proceed: replica-2, migration, commit, replica-3

    """
}
