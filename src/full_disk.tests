// The commands that free space have to work on a full disk, from its reserve. These tests aren't
// scenes, since a scene's `:full` fault fails even a write to the reserve.
import error
import system { FakeDisk, FakeEnv, FakeLog }
import tasks
import server/rules
import server/saved_state
import server/saved_state_disk
import ./catalog { add_backup }
import ./client { ask, send_as }
import ./plans { Backup }
import ./samples { at }
import ./state { database }

with Fs, Disk, FileInfo, FileControl = FakeDisk.new(), Env = FakeEnv.new(), Log = FakeLog.new()

test "on a full disk, a server can be dismissed and a hold lifted, but nothing new can be kept" {
  with saved_state.Store = saved_state_disk.open_in(database, "data") {
    now = Moment.epoch()
    expect send_as("rio", "PROMOTE 1 - 0 {now}") == "OK"
    expect send_as("rio", "APPEND 1 0 {now} 4", "abcd") == "OK 4"
    expect ask("BACKUP base 1 4 4") == "OK"
    expect send_as("natal", "STANDBY 1 2") == "OK"
    expect send_as("rio", "PROMOTE 2 1 4 {now + 1s}") == "OK"
    expect ask("HOLD order {now} -") == "OK"

    Fs.free_bytes = 0
    expect send_as("rio", "APPEND 2 4 {now + 1s} 500000", "x".repeat(500_000)) fails error.Error {
      status: 507,
      ..,
    }

    for server in ["recife", "natal"] {
      expect send_as(server, "STANDBY 1 3") fails error.Error { status: 507, .. }
    }

    for request in ["BACKUP more 1 4 4", "PROTECT audit 1 4", "HOLD more {now} -"] {
      expect ask(request) fails error.Error { status: 507, .. }
    }

    expect ask("STANDBYS") == "OK 1\nstandby natal 1 2"
    expect ask("DISMISS natal") == "OK"
    expect ask("FORGET base") == "ERR held order"
    expect ask("LIFT order") == "OK"
    expect ask("TRIM {now}") == "OK 4"
  }
}

// With the longest names, this change is too large for the journal's own reserve. It needs the
// store's too, which the upkeep sets aside.
test "a full catalog can be pruned on a full disk, even if no other write has found it full" {
  is_first_to_find_it = each(false, true)
  with saved_state.Store = saved_state_disk.open_in(database, "data") {
    database.upkeep().run(() => {
      now = Moment.epoch()
      expect send_as("rio", "PROMOTE 1 - 0 {now}") == "OK"
      backups =
        List.filled_by(10_000, n => Backup { name: n.zero_pad(256), start: 0, end: at(1, 0) })
      database.change(rules.no_caller(), (state, _) => {
        for backup in backups { add_backup(edit state, backup) }
      })

      _ = tasks.sleep(30s)
      Fs.free_bytes = 0
      if not is_first_to_find_it {
        append = "APPEND 1 0 {now} 500000"
        expect send_as("rio", append, "x".repeat(500_000)) fails error.Error { status: 507, .. }
      }

      lines = backups.map(backup => "\nbackup {backup.name} 1 0 0")
      expect ask("PRUNE 1") == "OK 9999{lines[..9_999].join("")}"
      expect ask("BACKUPS") == "OK 1{lines[9_999]}"
    })
  }
}
