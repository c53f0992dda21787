import error
import system { FakeDisk, FakeEnv, FakeLog }
import tasks
import server/rules
import server/saved_state
import server/saved_state_disk
import ./catalog { add_backup }
import ./client { ask, send_as }
import ./samples { at }
import ./state { database }

with Fs, Disk, FileInfo, FileControl = FakeDisk.new(), Env = FakeEnv.new(), Log = FakeLog.new()

// With the longest names, this change is too large for the journal's own reserve. It needs the
// store's too, which the upkeep sets aside.
test "a full catalog can be pruned on a full disk, even if no other write has found it full" {
  is_first_to_find_it = each(false, true)
  with saved_state.Store = saved_state_disk.open_in(database, "data") {
    database.upkeep().run(() => {
      now = Moment.epoch()
      expect send_as("rio", "PROMOTE 1 - 0 {now}") == "OK"
      backups =
        List.filled_by(10_000, n => Backup { name: n.zero_pad(256), start: 0, end: at(1, 0) })
      database.change(rules.no_caller(), (state, _) => {
        for backup in backups { add_backup(edit state, backup) }
      })

      _ = tasks.sleep(30s)
      Fs.free_bytes = 0
      if not is_first_to_find_it {
        append = "APPEND 1 0 {now} 500000"
        expect send_as("rio", append, "x".repeat(500_000)) fails error.Error { status: 507, .. }
      }

      lines = backups.map(backup => "\nbackup {backup.name} 1 0 0")
      expect ask("PRUNE 1") == "OK 9999{lines[..9_999].join("")}"
      expect ask("BACKUPS") == "OK 1{lines[9_999]}"
    })
  }
}
