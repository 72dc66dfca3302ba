// Runs migrations within a budget of time and memory.

import carryover { Change, Migration, Problem, Table }
import tasks { Limits }

// What any one job may take, however large, unless its test says otherwise.
pub const usual_budget = Limits { cpu: :total(10s), memory: 500_000_000 }

// Migrates a table, and then does some more work with the migration, all within one budget. The
// table is built again first, so that its own cost counts too.
pub fn migrate_and_finish<T: Copy + Owned>(
  table: Table,
  changes: [Change],
  budget: Limits,
  finish: concurrent fn(Migration) -> T fails Problem,
) -> (Migration, T) {
  tasks.isolated(budget, () => {
    migration = Migration(Table(table.fields(), table.rules, table.otherwise), changes)
    finished = finish(migration)
    (migration, finished)
  })
}

pub fn migrate_within(table: Table, changes: [Change], budget: Limits = usual_budget) -> Migration {
  migrate_and_finish(table, changes, budget, _ => true).0
}

// Does a script's job, and prints how long it took, or why it failed.
pub fn timed<T: Owned, E: Shown>(title: Str, job: fn() -> T fails E) -> T fails E {
  start = Clock.monotonic()
  done = job() catch e {
    Console.print("{title}: FAILED, {e}")
    fail e
  }

  Console.print("{title}: {Clock.monotonic() - start}")
  done
}
