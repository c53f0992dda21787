import error
import system { FakeDisk, FakeEnv, FakeLog }
import server/saved_state
import server/saved_state_disk
import ./client { ask, send_as }
import ./state { database }

with Fs, Disk, FileInfo, FileControl = FakeDisk.new(), Env = FakeEnv.new(), Log = FakeLog.new()

// This runs out of space, since a scene's `:full` fault fails even a write to the reserve.
test "on a full disk, a server can be dismissed and a hold lifted, but nothing new can be kept" {
  with saved_state.Store = saved_state_disk.open_in(database, "data") {
    now = Moment.epoch()
    expect send_as("rio", "PROMOTE 1 - 0 {now}") == "OK"
    expect send_as("rio", "APPEND 1 0 {now} 4", "abcd") == "OK 4"
    expect ask("BACKUP base 1 4 4") == "OK"
    expect send_as("natal", "STANDBY 1 2") == "OK"
    expect send_as("rio", "PROMOTE 2 1 4 {now + 1s}") == "OK"
    expect ask("HOLD order {now} -") == "OK"

    Fs.free_bytes = 0
    expect send_as("rio", "APPEND 2 4 {now + 1s} 500000", "x".repeat(500_000)) fails error.Error {
      status: 507,
      ..,
    }

    for server in ["recife", "natal"] {
      expect send_as(server, "STANDBY 1 3") fails error.Error { status: 507, .. }
    }

    for request in ["BACKUP more 1 4 4", "PROTECT audit 1 4", "HOLD more {now} -"] {
      expect ask(request) fails error.Error { status: 507, .. }
    }

    expect ask("STANDBYS") == "OK 1\nstandby natal 1 2"
    expect ask("DISMISS natal") == "OK"
    expect ask("FORGET base") == "ERR held order"
    expect ask("LIFT order") == "OK"
    expect ask("TRIM {now}") == "OK 4"
  }
}
