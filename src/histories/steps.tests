// The random steps of a history. Each is taken in both the follower and the model, and expects the
// reply that the model gives.
import random
import time
import ../client { ask, plan_in, send_as }
import ../plans { Backup }
import ../positions { max_position, Point }
import ../samples { at }
import ./comparisons {
  compare_catalog, compare_holds, compare_protected_moments, compare_reports, compare_windows,
}
import ./model { Byte, hold_words, Model, ModelBackup, ModelHold, ModelPoint, time_of, words }

const servers: List<Text> = ["rio", "recife", "natal"]

pub type Run { rng: random.Rng, pub readonly model: Model }

// Some logs soon pass a power of two, and some run out of positions.
const origins: List<Int> = [0, 1, 7, 240, (1 << 32) - 20, max_position - 50]

pub fn Run.begin(seed: u64) -> Run {
  var rng = random.new(seed)
  origin = origins[rng.below(origins.size)]
  model = Model { origin, points: [at(1, origin)], tips: [at(1, origin)] }
  expect send_as(model.writer, "PROMOTE 1 - {origin} {model.now()}") == "OK"
  Run { rng, model }
}

// ## The mix of steps

// What a history may have beside appends, promotions, backups, protected points and trims.
pub type Extra = standbys | holds | prunes | earlier_cutoffs

pub fn Run.step(edit self, extras: [Extra]) {
  @keep_held_moments(run => {
    run.basic_step()
    for extra in extras {
      match extra {
        :standbys => run.standby_step()
        :holds => run.hold_step()
        :prunes => run.prune_step()
        :earlier_cutoffs => run.earlier_cutoff_step()
      }
    }
  })
}

// Whatever the model says of trimming and forgetting, a held moment mustn't be lost. Only a write
// can change what the last second means.
fn Run.keep_held_moments(edit self, step: fn(edit Run)) {
  before = copy @model
  step(edit self)
  for second in before.restorable_held_seconds() {
    is_held = @model.holds.any((_, hold) => @model.seconds_of(hold).has(second))
    if is_held and (second < before.latest().seconds() or @model.recorded == before.recorded) {
      expect plan_in(ask("PLAN {time_of(second)}")).target == before.tips[second]
    }
  }
}

fn Run.basic_step(edit self) {
  if @rng.below(2) == 0 { @model.tips.push(@model.tip()) }
  match @rng.below(20) {
    0..=4 => @append()
    5..=6 => @promote()
    7..=8 => @add_or_forget_backup()
    9..=10 => @protect_or_release()
    11..=12 => @protect_any_moment()
    13..=14 => @protect_a_moment_at_a_gap()
    15 => @back_up_and_trim_to_now()
    16 => @trim(@model.cutoff + @rng.below(@model.tips.size - @model.cutoff))
    else => @append_in_vain()
  }

  @model.tips[@model.tips.size - 1] = @model.tip()
  compare_protected_moments(@model)
  compare_windows(@model)
}

fn Run.standby_step(edit self) {
  match @rng.below(6) {
    0..=1 => @report()
    2 => @dismiss()
    else => {}
  }

  compare_reports(@model)
}

fn Run.hold_step(edit self) {
  match @rng.below(8) {
    0..=1 => @hold(@any_hold())
    2 => @hold_a_moment_at_a_gap()
    3..=4 => @lift()
    5 => if @rng.choice(@model.backups.keys()) is some(name) { @forget(name) }
    else => {}
  }

  compare_holds(@model)
  compare_windows(@model)
}

// Backups come faster than they're pruned, so that there are often several that a hold could use.
fn Run.prune_step(edit self) {
  for _ in 0..2 {
    name = "nightly-{@rng.below(20)}"
    end = @any_point()
    if not @model.backups.has(name) {
      @add_backup(name, max(@model.origin, end.position - @rng.below(4)), end)
    }
  }

  if @rng.below(5) > 0 { return }
  count = 1 + @rng.below(4)
  expect ask("PRUNE {count}") == @model.prune(count)
  compare_catalog(@model)
}

// An earlier cutoff can free what a point, a hold or a report has let go of since the last trim.
// The appends make timelines long enough to have such log before a forgotten moment.
fn Run.earlier_cutoff_step(edit self) {
  for _ in 0..@rng.below(4) {
    if @rng.below(2) == 0 { @model.tips.push(@model.tip()) }
    @append()
    @model.tips[@model.tips.size - 1] = @model.tip()
  }

  if @rng.below(6) > 0 { return }
  @back_up_and_trim_to_now()
  for name in @model.protected.keys() {
    if @rng.below(2) == 0 { @release(name) }
  }

  @lift()
  @trim_to(@rng.below(@model.cutoff + 1))
}

// ## Random values

fn Run.any_point(edit self) -> Point {
  // Half are recent, so that lines grow long.
  choices = if @rng.below(2) == 0 { min(@model.points.size, 4) } else { @model.points.size }
  @model.points[@model.points.size - 1 - @rng.below(choices)]
}

fn Run.any_server(edit self) -> Text { servers[@rng.below(servers.size)] }

fn Run.any_bytes(edit self) -> List<u8> {
  List.filled_by(1 + @rng.below(4), _ => u8(@rng.below(256)))
}

// ## Writing

fn send_append(server: Str, start: Point, written: Moment, bytes: [u8]) -> Text {
  send_as(server, "APPEND {words(start)} {written} {bytes.size}", bytes)
}

fn Run.append(edit self) {
  tip = @model.tip()
  bytes = @any_bytes()
  reply = send_append(@model.writer, tip, @model.now(), bytes)
  if tip.position + bytes.size > max_position {
    expect reply == "ERR full"
    return
  }

  expect reply == "OK {tip.position + bytes.size}"
  @model.recorded.push(@model.now())
  for value in bytes {
    byte = Byte { timeline: tip.timeline, position: @model.tip().position, value }
    @model.logs[tip.timeline - 1].push(byte)
    @model.appends.get_or_insert(tip, []).push(byte)
    @model.points.push(@model.tip())
  }
}

// Any server sends an append that's deposed, repeated, misplaced or backdated. None changes the
// model, so later comparisons show that it changed nothing in the store.
fn Run.append_in_vain(edit self) {
  server = @any_server()
  start = @any_point()
  stored = @model.appends.get(start).map(log => log.map(byte => byte.value))
  bytes = if stored is some(same) and @rng.below(2) == 0 { same } else { @any_bytes() }
  tip = @model.tip()
  is_primary = server == @model.writer and start.timeline == tip.timeline
  written = if is_primary and start == tip { @model.latest() - 1us } else { @model.now() }

  expected = if not is_primary {
    "ERR deposed {tip.timeline}"
  } else if start.position + bytes.size > max_position {
    "ERR full"
  } else if start == tip {
    "ERR backdated {time.format(@model.latest())}"
  } else if stored == bytes {
    "OK {start.position + bytes.size}"
  } else {
    "ERR expected {tip.position}"
  }

  expect send_append(server, start, written, bytes) == expected
}

fn Run.promote(edit self) {
  fork = @any_point()
  @model.logs.push(@model.log_to(fork))
  @model.points.push(@model.tip())
  @model.writer = @any_server()
  @model.reports.swap_remove(@model.writer)
  @model.recorded.push(@model.now())
  request = "PROMOTE {@model.logs.size} {words(fork)} {@model.now()}"
  expect send_as(@model.writer, request) == "OK"

  rival = @any_server()
  expect send_as(rival, request)
    == if rival == @model.writer { "OK" } else { "ERR stale {@model.logs.size}" }
}

// ## Backups

fn Run.add_backup(edit self, name: Str, start: Int, end: Point) {
  expect ask("BACKUP {name} {end.timeline} {start} {end.position}") == "OK"
  @model.backups[name] = ModelBackup { start, end, log: @model.log_to(end) }
}

// Makes a moment restorable with no log.
fn Run.back_up_at(edit self, name: Str, second: Int) {
  tip = @model.tips[second]
  @add_backup(name, tip.position, tip)
}

fn Run.add_or_forget_backup(edit self) {
  name = "backup-{@rng.below(8)}"
  if not @model.backups.has(name) {
    end = @any_point()
    @add_backup(name, max(@model.origin, end.position - @rng.below(4)), end)
  } else {
    @forget(name)
  }
}

fn Run.forget(edit self, name: Str) {
  if @model.protected.any((_, point) => point.backup == name) {
    reply = ask("FORGET {name}")
    expect @model.protected.any(
      (holder, point) => point.backup == name and reply == "ERR protected {holder}"
    )
  } else if @model.first_hold_to_need(name) is some(hold) {
    expect ask("FORGET {name}") == "ERR held {hold}"
  } else {
    expect ask("FORGET {name}") == "OK"
    @model.backups.swap_remove(name)
  }
}

// ## Protected points

fn Run.release(edit self, name: Str) {
  expect ask("RELEASE {name}") == "OK"
  @model.protected.swap_remove(name)
}

fn Run.protect_or_release(edit self) {
  name = "point-{@rng.below(4)}"
  target = @any_point()
  if @model.protected.has(name) {
    @release(name)
  } else if @model.can_restore(target) {
    backup = plan_in(ask("PROTECT {name} {words(target)}")).backup
    @model.protected[name] = ModelPoint { backup: backup.name, start: backup.start, target }
  } else {
    expect ask("PROTECT {name} {words(target)}") == @model.refusal(target)
  }
}

// Half are about the primary's present, so the steps that follow are log that was on its way.
fn Run.protect_any_moment(edit self) {
  seconds = @model.tips.size
  second = if @rng.below(2) == 0 { max(0, seconds - @rng.below(4)) } else { @rng.below(seconds) }
  name = "point-{@rng.below(4)}"
  if not @model.protected.has(name) { @protect_moment(name, second) }
}

// Chance alone hardly ever protects a moment whose next byte is trimmed, since it needs a backup
// just there. A later trim can then take the rest of the append that dates it.
fn Run.protect_a_moment_at_a_gap(edit self) {
  second = @model.last_second_at_a_gap() else return
  name = "gap-{second}"
  if @model.protected.has(name) { return @release(name) }

  @back_up_at(name, second)
  @protect_moment(name, second)
}

fn Run.protect_moment(edit self, name: Str, second: Int) {
  moment = Moment.from_seconds(second)
  target = @model.tips.get(second) else @model.tip()
  reply = ask("PROTECT {name} {moment}")
  if not @model.recorded.any(recorded => recorded > moment) {
    expect reply == "ERR pending {time.format(@model.latest())}"
  } else if not @model.remembers(second) {
    expect reply == "ERR trimmed"
  } else if not @model.can_restore(target) {
    expect reply == @model.refusal(target)
  } else {
    Backup { name: backup, start, .. } = plan_in(reply).backup
    @model.protected[name] = ModelPoint { backup, start, target, second }
  }
}

// ## Trims

// It has to trim just what the model does.
fn Run.trim_to(edit self, cutoff: Int) {
  var second = cutoff
  while not @model.remembers(second) { second += 1 }
  first_recent = @model.points.find(@model.tips[second]) else panic("each tip is a point")
  size_before = @model.trimmed.size
  @model.trim(copy @model.points[first_recent..])

  expect ask("TRIM {Moment.from_seconds(cutoff)}") == "OK {@model.trimmed.size - size_before}"
}

// Moves the cutoff forward.
fn Run.trim(edit self, cutoff: Int) {
  @model.cutoff = cutoff
  @trim_to(cutoff)

  // An earlier cutoff has nothing left to trim.
  earlier = Moment.from_seconds(@rng.below(@model.cutoff + 1))
  expect ask("TRIM {earlier}") == "OK 0"
}

// Leaves little but what's protected, and often cuts an append in two.
fn Run.back_up_and_trim_to_now(edit self) {
  second = @model.tips.size - 1
  name = "latest-{second}"
  tip = @model.tip()
  if not @model.backups.has(name) {
    @add_backup(name, max(@model.origin, tip.position - @rng.below(4)), tip)
  }

  @trim(second)
}

// ## Reports

// Some reports are from a server that has more of its timeline than the follower does.
fn Run.report(edit self) {
  server = @any_server()
  point = @any_point()
  ahead = if @rng.below(4) == 0 { @rng.below(12) } else { 0 }
  report = at(point.timeline, min(point.position + ahead, max_position))
  reply = send_as(server, "STANDBY {words(report)}")
  if @model.missed_by(report).any(byte => @model.trimmed.has(byte)) {
    expect reply == "ERR trimmed"
  } else {
    expect reply == "OK"
    @model.reports[server] = report
  }
}

fn Run.dismiss(edit self) {
  server = @any_server()
  expect ask("DISMISS {server}") == if @model.reports.has(server) { "OK" } else { "ERR missing" }
  @model.reports.swap_remove(server)
}

// ## Holds

// Most start in a window, or else few would be accepted.
fn Run.any_hold(edit self) -> ModelHold {
  windows = @model.windows()
  (low, high) = if @rng.below(4) > 0 and @rng.choice(windows) is some(window) {
    window
  } else {
    (-1, @model.tips.size)
  }

  from = low + @rng.below(high - low)
  ModelHold { from, to: if @rng.below(5) == 0 { none } else { from + 1 + @rng.below(8) } }
}

fn Run.hold(edit self, hold: ModelHold) {
  name = "hold-{@rng.below(4)}"
  reply = ask("HOLD {name} {hold_words(hold)}")
  latest = @model.latest()
  hole = @model.seconds_of(hold)
    .filter(second => second < latest.seconds() and not @model.can_restore_at(second))
  if @model.holds.get(name) is some(existing) {
    expect reply == if existing == hold { "OK" } else { "ERR exists" }
    expect ask("HOLD {name} {hold_words(existing)}") == "OK"
  } else if hold.from < 0 {
    expect reply == "ERR missing"
  } else if hold.from >= latest.seconds() {
    expect reply == "ERR pending {time.format(latest)}"
  } else if hole.first() is some(second) {
    expect reply
      == if @model.remembers(second) { @model.refusal(@model.tips[second]) } else { "ERR trimmed" }
  } else {
    expect reply == "OK"
    @model.holds[name] = hold
  }
}

// As with a protected point, this hardly ever happens by chance.
fn Run.hold_a_moment_at_a_gap(edit self) {
  second = @model.last_second_at_a_gap() else return
  name = "held-{second}"
  if not @model.backups.has(name) { @back_up_at(name, second) }
  @hold(ModelHold { from: second, to: second + 1 })
}

fn Run.lift(edit self) {
  name = "hold-{@rng.below(4)}"
  expect ask("LIFT {name}") == if @model.holds.has(name) { "OK" } else { "ERR missing" }
  @model.holds.swap_remove(name)
}
