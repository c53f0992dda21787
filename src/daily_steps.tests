// Follows the steps that README.md gives in "Keeping the last seven days".
import random
import system { FakeDisk, FakeEnv, FakeLog }
import time
import server/saved_state
import server/saved_state_disk
import server/store
import ./client { ask, number, plan_in, send_as }
import ./periods
import ./positions { Point }
import ./samples { at }
import ./state { database }

with Fs, Disk, FileInfo, FileControl = FakeDisk.new(), Env = FakeEnv.new(), Log = FakeLog.new()

const week = 168h

fn follow_the_steps(now: Moment) {
  cutoff = now - week
  earlier_holds = listed("HOLDS").map(words => words[1])
  windows = listed("WINDOWS").filter_map(words => {
    periods.between(max(cutoff, moment_in(words[1])), moment_in(words[2]))
  })

  for index, window in windows {
    hold = "HOLD week-{now}-{index} {window.from}"
    if index == windows.size - 1 {
      reply = ask("{hold} -")
      if reply == "OK" { continue }
      expect reply is "ERR no-backup" | "ERR trimmed"
    }

    expect ask("{hold} {window.to}") == "OK"
  }

  for name in earlier_holds { expect ask("LIFT {name}") == "OK" }
  expect ask("TRIM {cutoff}").starts_with("OK")

  newer = if windows.first() is some(first) { count_backups_after(first.from) } else { 0 }
  expect ask("PRUNE {newer + 1}").starts_with("OK")
}

fn count_backups_after(moment: Moment) -> Int {
  Point { timeline, position } = plan_in(ask("PLAN {moment}")).target
  listed("BACKUPS").count(words => (number(words[2]), number(words[4])) > (timeline, position))
}

// Returns the words of each line of a listing.
fn listed(request: Str) -> List<List<Text>> {
  reply = ask(request)
  lines = reply.lines()
  expect lines[0] == "OK {lines.size - 1}"
  lines[1..].map(line => line.words().map(word => "{word}"))
}

fn moment_in(word: Str) -> Moment { time.parse(word) else panic("not a time") }

// These tests name each backup by its time.
fn backup_times() -> List<Moment> { listed("BACKUPS").map(words => moment_in(words[1])) }

test "from a follower's first day, the steps keep seven days and free what's older" {
  has_second_backup = each(false, true)
  with saved_state.Store = saved_state_disk.open_in(database, "data") {
    promoted = moment_in("2026-05-04T12:00:00Z")
    expect send_as("rio", "PROMOTE 1 - 0 {promoted}") == "OK"
    expect send_as("rio", "BACKUP {promoted} 1 0 0") == "OK"
    for end in 1..20 * 24 {
      now = promoted + 1h * end
      hour = (12 + end) % 24
      expect send_as("rio", "APPEND 1 {end - 1} {now} 1", "x") == "OK {end}"
      if hour == 2 or (hour == 4 and has_second_backup) {
        expect send_as("rio", "BACKUP {now} 1 {end} {end}") == "OK"
      }

      if hour != 9 { continue }
      follow_the_steps(now)
      for hours_ago in 0..=min(168, end) {
        expect ask("PLAN {now - 1h * hours_ago}").ends_with("target 1 {end - hours_ago}")
      }
    }

    expect backup_times().all(taken => taken >= moment_in("2026-05-17T00:00:00Z"))
    expect ask("READ 1 0 1") == "ERR trimmed"
  }
}

// ## Any schedule of appends, backups and failovers

const tick = 6h

type History {
  rng: random.Rng,
  now: Moment = Moment.epoch(),
  points: List<Point> = [at(1, 0)],  // Every point that the database has been at, in order.
  failovers: List<Moment> = [],
}

fn History.tip(self) -> Point { @points[@points.size - 1] }

fn History.append(edit self) {
  Point { timeline, position } = @tip()
  expect send_as("rio", "APPEND {timeline} {position} {@now} 1", "x") == "OK {position + 1}"
  @points.push(at(timeline, position + 1))
}

fn History.back_up(edit self) {
  Point { timeline, position } = @tip()
  expect ask("BACKUP {@now} {timeline} {max(0, position - @rng.below(3))} {position}") == "OK"
}

// One from log that's trimmed, or whose backup is gone, leaves a hole.
fn History.fail_over(edit self) {
  fork = @points[@rng.below(@points.size)]
  timeline = @tip().timeline + 1
  expect send_as("rio", "PROMOTE {timeline} {fork.timeline} {fork.position} {@now}") == "OK"
  @points.push(at(timeline, fork.position))
  @failovers.push(@now)
}

// Returns the target of each moment of the last seven days, if it can be restored.
fn History.recent_targets(self) -> List<Point?> {
  List.filled_by(1 + week.seconds() / tick.seconds(), ticks_ago => {
    reply = ask("PLAN {@now - tick * ticks_ago}")
    if reply.starts_with("OK") { some(plan_in(reply).target) } else { none }
  })
}

fn History.check_the_steps(self) {
  before = @recent_targets()
  follow_the_steps(@now)
  expect @recent_targets() == before

  // The week's start and each failover in it may need an older backup, and the count keeps one
  // more.
  cutoff = @now - week
  expect backup_times().count(taken => taken < cutoff)
    <= 2 + @failovers.count(began => began >= cutoff)
}

test "whatever the schedule, the steps lose no recent moment, and free what's older" (seed: u64) {
  with saved_state.Store = saved_state_disk.open_in(database, "data/{seed}") {
    var history = History { rng: random.new(seed) }
    expect send_as("rio", "PROMOTE 1 - 0 {history.now}") == "OK"

    // Each spell lasts over a week, and may be idle, or have no backups, for all of that time.
    for _ in 0..3 {
      appends = history.rng.below(5)
      backups = history.rng.below(5)
      failovers = history.rng.below(5)
      for ticks in 1..=36 {
        history.now += tick
        if history.rng.below(32) < failovers { history.fail_over() }
        if history.rng.below(4) < appends { history.append() }
        if history.rng.below(16) < backups * backups { history.back_up() }
        if ticks % 4 == 0 { history.check_the_steps() }
      }
    }

    // After a calm week and a bit, nothing is left of those spells.
    calm_since = history.now
    for ticks in 1..=36 {
      history.now += tick
      history.append()
      history.back_up()
      if ticks % 4 == 0 { history.check_the_steps() }
    }

    expect backup_times().all(taken => taken > calm_since)
    chunks = store.read_state(database.state(), state => state.chunks.all().values())
    expect chunks.all(chunk => chunk.written > calm_since)
  }
}
