// Follows the steps that README.md gives in "Keeping the last seven days".
import system { FakeDisk, FakeEnv, FakeLog }
import time
import server/saved_state
import server/saved_state_disk
import ./client { ask, plan_in, send_as }
import ./state { database }

with Fs, Disk, FileInfo, FileControl = FakeDisk.new(), Env = FakeEnv.new(), Log = FakeLog.new()

const week = 168h

fn follow_the_steps(now: Moment) {
  cutoff = now - week
  if ask("HOLD week-{now} {cutoff} -") == "OK" { _ = ask("LIFT week-{now - 24h}") }
  expect ask("TRIM {cutoff}").starts_with("OK")
  expect ask("PRUNE 7").starts_with("OK")
}

// Returns the words of each line of a listing.
fn listed(request: Str) -> List<List<Text>> {
  reply = ask(request)
  lines = reply.lines()
  expect lines[0] == "OK {lines.size - 1}"
  lines[1..].map(line => line.words().map(word => "{word}"))
}

fn moment_in(word: Str) -> Moment { time.parse(word) else panic("not a time") }

// These tests name each backup by its time.
fn backup_times() -> List<Moment> { listed("BACKUPS").map(words => moment_in(words[1])) }

test "from a follower's first day, the steps keep seven days and free what's older" {
  has_second_backup = each(false, true)
  with saved_state.Store = saved_state_disk.open_in(database, "data") {
    promoted = moment_in("2026-05-04T12:00:00Z")
    expect send_as("rio", "PROMOTE 1 - 0 {promoted}") == "OK"
    expect send_as("rio", "BACKUP {promoted} 1 0 0") == "OK"
    for end in 1..20 * 24 {
      now = promoted + 1h * end
      hour = (12 + end) % 24
      expect send_as("rio", "APPEND 1 {end - 1} {now} 1", "x") == "OK {end}"
      if hour == 2 or (hour == 4 and has_second_backup) {
        expect send_as("rio", "BACKUP {now} 1 {end} {end}") == "OK"
      }

      if hour != 9 { continue }
      follow_the_steps(now)
      for hours_ago in 0..=min(168, end) {
        expect ask("PLAN {now - 1h * hours_ago}").ends_with("target 1 {end - hours_ago}")
      }
    }

    expect backup_times().all(taken => taken >= moment_in("2026-05-17T00:00:00Z"))
    expect ask("READ 1 0 1") == "ERR trimmed"
  }
}
