// Sends random histories to the commands and to a slow model, and compares every answer. The model
// has no tree and no ranges: each timeline and each backup has its own copy of its whole log.
import random
import system { FakeDisk, FakeEnv, FakeLog }
import time
import server/saved_state_disk
import ./client { ask, plan_in, send_as }
import ./moments
import ./plans { Backup, Plan }
import ./positions { max_position, Piece, Point }
import ./samples { at }

// ## The model

data Byte { timeline: Int, position: Int, value: u8 }
data ModelBackup { start: Int, end: Point, log: List<Byte> }

// It has a `second` if it was protected as a moment.
data ModelPoint { backup: Text, start: Int, target: Point, second: Int? = none }

// In seconds.
data ModelHold { from: Int, to: Int? }

data Model {
  origin: Int,  // Where the log began.
  logs: List<List<Byte>> = [[]],
  writer: Text = "rio",                       // The server that was promoted last.
  tips: List<Point>,                          // Where the database was at the end of each second.
  recorded: List<Moment> = [Moment.epoch()],  // The time of each promotion and append.
  backups: Map<Text, ModelBackup> = Map(),
  protected: Map<Text, ModelPoint> = Map(),
  reports: Map<Text, Point> = Map(),
  holds: Map<Text, ModelHold> = Map(),
  trimmed: Set<Byte> = Set(),
  appends: Map<Point, List<Byte>> = Map(),  // Those that are still on disk, by where they start.
}

fn Model.log_to(self, point: Point) -> List<Byte> {
  copy @logs[point.timeline - 1][..point.position - @origin]
}

fn Model.log_between(self, start: Int, point: Point) -> List<Byte> {
  @log_to(point).filter(byte => byte.position >= start)
}

fn Model.end_of(self, timeline: Int) -> Point { at(timeline, @origin + @logs[timeline - 1].size) }

fn Model.tip(self) -> Point { @end_of(@logs.size) }

fn Model.now(self) -> Moment { Moment.from_seconds(@tips.size - 1) }

fn Model.latest(self) -> Moment { @recorded[@recorded.size - 1] }

// Where replay starts, from the best backup for a point.
fn Model.replay_start(self, point: Point) -> Int? {
  log = @log_to(point)
  usable = @backups.values().filter(backup => log.first_items(backup.log.size) == backup.log)
  usable.map(backup => backup.start).max()
}

fn Model.can_restore(self, point: Point) -> Bool {
  start = @replay_start(point) else return false
  not @log_between(start, point).any(byte => @trimmed.has(byte))
}

// The reply for a point that can't be restored.
fn Model.refusal(self, point: Point) -> Str {
  if @replay_start(point) is none { "ERR no-backup" } else { "ERR trimmed" }
}

fn Model.is_trimmed_after(self, point: Point) -> Bool {
  @trimmed.any(byte => at(byte.timeline, byte.position) == point)
}

// A moment is forgotten only along with the append that came next.
fn Model.remembers(self, second: Int) -> Bool {
  tip = @tips[second]
  @appends.has(tip) or tip == @end_of(tip.timeline)
}

// After the last second, a moment means the end of the log.
fn Model.can_restore_at(self, second: Int) -> Bool {
  tip = @tips.get(second) else return @can_restore(@tip())
  @remembers(second) and @can_restore(tip)
}

// Each window's first second, and the one after its last.
fn Model.windows(self) -> List<(Int, Int)> {
  var windows = List<(Int, Int)>()
  for second in 0..@latest().seconds() {
    if not @can_restore_at(second) { continue }
    if edit windows.last() is some(last) and last.1 == second {
      last.1 += 1
    } else {
      windows.push((second, second + 1))
    }
  }

  windows
}

// Leaves out the seconds after the last, which mean the same as that.
fn Model.seconds_of(self, hold: ModelHold) -> List<Int> {
  List
    .filled_by(@tips.size, second => second)
    .filter(second => hold.from <= second and second < (hold.to else @tips.size))
}

fn Model.held_points(self, hold: ModelHold) -> List<Point> {
  @seconds_of(hold).map(second => @tips[second])
}

fn Model.restorable_held_seconds(self) -> List<Int> {
  seconds = @holds.values().flat_map(hold => @seconds_of(hold))
  seconds.filter(second => @can_restore_at(second))
}

fn Model.first_hold_to_need(self, backup: Str) -> Text? {
  var without = copy self
  without.backups.swap_remove(backup)
  @holds.keys().sorted().first_where(name => {
    @seconds_of(@holds[name]).any(second => {
      @can_restore_at(second) and not without.can_restore_at(second)
    })
  })
}

// Where the primary is, and each place that a standby would pass as it rewinds and catches up.
fn Model.live_points(self) -> List<Point> {
  tip = @tip()
  var points: List<Point> = [tip]
  for _, report in @reports {
    for end in [@within_log(report), tip] {
      for position in @keep_position(report)..=end.position {
        points.push(at(end.timeline, position))
      }
    }
  }

  points
}

fn Model.is_last_for_a_live_point(self, backup: Str) -> Bool {
  var without = copy self
  without.backups.swap_remove(backup)
  @live_points().any(point => @can_restore(point) and not without.can_restore(point))
}

fn Model.is_older(self, name: Str, other_name: Str) -> Bool {
  (one, other) = (@backups[name], @backups[other_name])
  if one.end.timeline != other.end.timeline { return one.end.timeline < other.end.timeline }
  if one.end.position != other.end.position { return one.end.position < other.end.position }
  if one.start != other.start { return one.start < other.start }
  name < other_name
}

// Returns the reply.
fn Model.prune(edit self, count: Int) -> Text {
  var names = @backups.keys(), lines = List<Text>()
  names.sort_with((name, other) => @is_older(name, other))
  for name in names.first_items(max(0, names.size - count)) {
    if @protected.any((_, point) => point.backup == name) { continue }
    if @first_hold_to_need(name) is not none { continue }
    if @is_last_for_a_live_point(name) { continue }
    ModelBackup { start, end, .. } = @backups[name]
    lines.push("\nbackup {name} {end.timeline} {start} {end.position}")
    @backups.swap_remove(name)
  }

  "OK {lines.size}{lines.join("")}"
}

// Whether a held moment is dated by an append that's on disk for its sake alone.
fn Model.has_a_hold_on_a_trimmed_append(self) -> Bool {
  @holds.values().flat_map(hold => @held_points(hold)).any(point => {
    @appends.get(point) is some(next)
      and next.all(byte => @trimmed.has(byte))
      and not @protected.any((_, protected) => protected.target == point)
  })
}

// Whether a protected moment is dated by an append that's on disk for its sake alone.
fn Model.holds_a_trimmed_append(self) -> Bool {
  @protected.any((_, point) => {
    point.second is not none
      and @appends.get(point.target) is some(next)
      and next.all(byte => @trimmed.has(byte))
  })
}

// A position past its timeline's end counts as that end.
fn Model.within_log(self, report: Point) -> Point {
  end = @end_of(report.timeline)
  if report.position > end.position { end } else { report }
}

fn Model.keep_position(self, report: Point) -> Int {
  own = @log_to(@within_log(report))
  current = @log_to(@tip())
  var shared = 0
  while shared < min(own.size, current.size) and own[shared] == current[shared] { shared += 1 }
  @origin + shared
}

fn Model.missed_by(self, report: Point) -> List<Byte> {
  @log_between(@keep_position(report), @tip())
}

// `recent` is every point that the database has been at since the cutoff.
fn Model.trim(edit self, recent: [Point]) {
  var needed = Set<Byte>()
  for point in recent {
    needed.extend(@log_between(@replay_start(point) else @origin, point))
  }

  for _, point in @protected { needed.extend(@log_between(point.start, point.target)) }

  for _, report in @reports {
    keep = at(@logs.size, @keep_position(report))
    needed.extend(@log_between(@replay_start(keep) else @origin, keep))
    needed.extend(@log_between(keep.position, @within_log(report)))
    needed.extend(@missed_by(report))
  }

  var targets = @protected.map((_, point) => point.target)
  for _, hold in @holds {
    for _, points in @held_points(hold).group_by(point => point.timeline) {
      (first, last) = (points[0], points[points.size - 1])
      needed.extend(@log_between(@replay_start(first) else @origin, first))
      needed.extend(@log_between(first.position, last))
      targets += points
    }
  }

  for log in copy @logs {
    for byte in log {
      place = at(byte.timeline, byte.position)
      if not (needed.has(byte) or recent.has(place) or targets.has(place)) { @trimmed.add(byte) }
    }
  }

  trimmed = @trimmed
  @appends.retain((start, bytes) => targets.has(start) or bytes.any(byte => not trimmed.has(byte)))
}

// ## Steps

const servers: List<Text> = ["rio", "recife", "natal"]

type Run {
  rng: random.Rng,
  model: Model,
  points: List<Point>,  // Every point that the database has been at, in order.
  cutoff: Int = 0,
}

// Some logs soon pass a power of two, and some run out of positions.
const origins: List<Int> = [0, 1, 7, 240, (1 << 32) - 20, max_position - 50]

fn Run.begin(seed: u64) -> Run {
  var rng = random.new(seed)
  origin = origins[rng.below(origins.size)]
  model = Model { origin, tips: [at(1, origin)] }
  expect send_as(model.writer, "PROMOTE 1 - {origin} {model.now()}") == "OK"
  Run { rng, model, points: [at(1, origin)] }
}

fn words(point: Point) -> Text { "{point.timeline} {point.position}" }

fn Run.any_point(edit self) -> Point {
  // Half are recent, so that lines grow long.
  choices = if @rng.below(2) == 0 { min(@points.size, 4) } else { @points.size }
  @points[@points.size - 1 - @rng.below(choices)]
}

fn Run.any_server(edit self) -> Text { servers[@rng.below(servers.size)] }

fn Run.any_bytes(edit self) -> List<u8> {
  List.filled_by(1 + @rng.below(4), _ => u8(@rng.below(256)))
}

fn send_append(server: Str, start: Point, written: Moment, bytes: [u8]) -> Text {
  send_as(server, "APPEND {words(start)} {written} {bytes.size}", bytes)
}

fn Run.append(edit self) {
  tip = @model.tip()
  bytes = @any_bytes()
  reply = send_append(@model.writer, tip, @model.now(), bytes)
  if tip.position + bytes.size > max_position {
    expect reply == "ERR full"
    return
  }

  expect reply == "OK {tip.position + bytes.size}"
  @model.recorded.push(@model.now())
  for value in bytes {
    byte = Byte { timeline: tip.timeline, position: @model.tip().position, value }
    @model.logs[tip.timeline - 1].push(byte)
    @model.appends.get_or_insert(tip, []).push(byte)
    @points.push(@model.tip())
  }
}

// Any server sends an append that's deposed, repeated, misplaced or backdated. None changes the
// model, so later comparisons show that it changed nothing in the store.
fn Run.append_in_vain(edit self) {
  server = @any_server()
  start = @any_point()
  stored = @model.appends.get(start).map(log => log.map(byte => byte.value))
  bytes = if stored is some(same) and @rng.below(2) == 0 { same } else { @any_bytes() }
  tip = @model.tip()
  is_primary = server == @model.writer and start.timeline == tip.timeline
  written = if is_primary and start == tip { @model.latest() - 1us } else { @model.now() }

  expected = if not is_primary {
    "ERR deposed {tip.timeline}"
  } else if start.position + bytes.size > max_position {
    "ERR full"
  } else if start == tip {
    "ERR backdated {time.format(@model.latest())}"
  } else if stored == bytes {
    "OK {start.position + bytes.size}"
  } else {
    "ERR expected {tip.position}"
  }

  expect send_append(server, start, written, bytes) == expected
}

fn Run.promote(edit self) {
  fork = @any_point()
  @model.logs.push(@model.log_to(fork))
  @points.push(@model.tip())
  @model.writer = @any_server()
  @model.reports.swap_remove(@model.writer)
  @model.recorded.push(@model.now())
  request = "PROMOTE {@model.logs.size} {words(fork)} {@model.now()}"
  expect send_as(@model.writer, request) == "OK"

  rival = @any_server()
  expect send_as(rival, request)
    == if rival == @model.writer { "OK" } else { "ERR stale {@model.logs.size}" }
}

fn Run.add_backup(edit self, name: Str, start: Int, end: Point) {
  expect ask("BACKUP {name} {end.timeline} {start} {end.position}") == "OK"
  @model.backups[name] = ModelBackup { start, end, log: @model.log_to(end) }
}

fn Run.add_or_forget_backup(edit self) {
  name = "backup-{@rng.below(8)}"
  if not @model.backups.has(name) {
    end = @any_point()
    @add_backup(name, max(@model.origin, end.position - @rng.below(4)), end)
  } else {
    @forget(name)
  }
}

fn Run.forget(edit self, name: Str) {
  if @model.protected.any((_, point) => point.backup == name) {
    reply = ask("FORGET {name}")
    expect @model.protected.any(
      (holder, point) => point.backup == name and reply == "ERR protected {holder}"
    )
  } else if @model.first_hold_to_need(name) is some(hold) {
    expect ask("FORGET {name}") == "ERR held {hold}"
  } else {
    expect ask("FORGET {name}") == "OK"
    @model.backups.swap_remove(name)
  }
}

fn Run.release(edit self, name: Str) {
  expect ask("RELEASE {name}") == "OK"
  @model.protected.swap_remove(name)
}

fn Run.protect_or_release(edit self) {
  name = "point-{@rng.below(4)}"
  target = @any_point()
  if @model.protected.has(name) {
    @release(name)
  } else if @model.can_restore(target) {
    backup = plan_in(ask("PROTECT {name} {words(target)}")).backup
    @model.protected[name] = ModelPoint { backup: backup.name, start: backup.start, target }
  } else {
    expect ask("PROTECT {name} {words(target)}") == @model.refusal(target)
  }
}

// Half are about the primary's present, so the steps that follow are log that was on its way.
fn Run.protect_any_moment(edit self) {
  seconds = @model.tips.size
  second = if @rng.below(2) == 0 { max(0, seconds - @rng.below(4)) } else { @rng.below(seconds) }
  name = "point-{@rng.below(4)}"
  if not @model.protected.has(name) { @protect_moment(name, second) }
}

// Chance alone hardly ever protects a moment whose next byte is trimmed, since it needs a backup
// just there. A later trim can then take the rest of the append that dates it.
fn Run.protect_a_moment_at_a_gap(edit self) {
  second = @model.tips.find_last_where(
    tip => @model.is_trimmed_after(tip) and @model.appends.has(tip)
  ) else return
  name = "gap-{second}"
  if @model.protected.has(name) { return @release(name) }

  tip = @model.tips[second]
  @add_backup(name, tip.position, tip)
  @protect_moment(name, second)
}

fn Run.protect_moment(edit self, name: Str, second: Int) {
  moment = Moment.from_seconds(second)
  target = @model.tips.get(second) else @model.tip()
  reply = ask("PROTECT {name} {moment}")
  if not @model.recorded.any(recorded => recorded > moment) {
    expect reply == "ERR pending {time.format(@model.latest())}"
  } else if not @model.remembers(second) {
    expect reply == "ERR trimmed"
  } else if not @model.can_restore(target) {
    expect reply == @model.refusal(target)
  } else {
    Backup { name: backup, start, .. } = plan_in(reply).backup
    @model.protected[name] = ModelPoint { backup, start, target, second }
  }
}

// It has to trim just what the model does.
fn Run.trim_to(edit self, cutoff: Int) {
  var second = cutoff
  while not @model.remembers(second) { second += 1 }
  first_recent = @points.find(@model.tips[second]) else panic("each tip is a point")
  size_before = @model.trimmed.size
  @model.trim(@points[first_recent..])

  expect ask("TRIM {Moment.from_seconds(cutoff)}") == "OK {@model.trimmed.size - size_before}"
}

// Moves the cutoff forward.
fn Run.trim(edit self, cutoff: Int) {
  @cutoff = cutoff
  @trim_to(cutoff)

  // An earlier cutoff has nothing left to trim.
  earlier = Moment.from_seconds(@rng.below(@cutoff + 1))
  expect ask("TRIM {earlier}") == "OK 0"
}

// An earlier cutoff can free what a point, a hold or a report has let go of since the last trim.
// The appends make timelines long enough to have such log before a forgotten moment.
fn Run.earlier_cutoff_step(edit self) {
  for _ in 0..@rng.below(4) {
    if @rng.below(2) == 0 { @model.tips.push(@model.tip()) }
    @append()
    @model.tips[@model.tips.size - 1] = @model.tip()
  }

  if @rng.below(6) > 0 { return }
  @back_up_and_trim_to_now()
  for name in @model.protected.keys() {
    if @rng.below(2) == 0 { @release(name) }
  }

  @lift()
  @trim_to(@rng.below(@cutoff + 1))
}

// Leaves little but what's protected, and often cuts an append in two.
fn Run.back_up_and_trim_to_now(edit self) {
  second = @model.tips.size - 1
  name = "latest-{second}"
  tip = @model.tip()
  if not @model.backups.has(name) {
    @add_backup(name, max(@model.origin, tip.position - @rng.below(4)), tip)
  }

  @trim(second)
}

// Some reports are from a server that has more of its timeline than the follower does.
fn Run.report(edit self) {
  server = @any_server()
  point = @any_point()
  ahead = if @rng.below(4) == 0 { @rng.below(12) } else { 0 }
  report = at(point.timeline, min(point.position + ahead, max_position))
  reply = send_as(server, "STANDBY {words(report)}")
  if @model.missed_by(report).any(byte => @model.trimmed.has(byte)) {
    expect reply == "ERR trimmed"
  } else {
    expect reply == "OK"
    @model.reports[server] = report
  }
}

fn Run.dismiss(edit self) {
  server = @any_server()
  expect ask("DISMISS {server}") == if @model.reports.has(server) { "OK" } else { "ERR missing" }
  @model.reports.swap_remove(server)
}

fn Run.standby_step(edit self) {
  match @rng.below(6) {
    0..=1 => @report()
    2 => @dismiss()
    else => {}
  }

  @compare_reports()
}

// Most start in a window, or else few would be accepted.
fn Run.any_hold(edit self) -> ModelHold {
  windows = @model.windows()
  (low, high) = if @rng.below(4) > 0 and @rng.choice(windows) is some(window) {
    window
  } else {
    (-1, @model.tips.size)
  }

  from = low + @rng.below(high - low)
  ModelHold { from, to: if @rng.below(5) == 0 { none } else { from + 1 + @rng.below(8) } }
}

fn hold_words(hold: ModelHold) -> Text {
  "{time_of(hold.from)} {if hold.to is some(to) { time_of(to) } else { "-" }}"
}

fn Run.hold(edit self, hold: ModelHold) {
  name = "hold-{@rng.below(4)}"
  reply = ask("HOLD {name} {hold_words(hold)}")
  latest = @model.latest()
  hole = @model.seconds_of(hold)
    .filter(second => second < latest.seconds() and not @model.can_restore_at(second))
  if @model.holds.get(name) is some(existing) {
    expect reply == if existing == hold { "OK" } else { "ERR exists" }
    expect ask("HOLD {name} {hold_words(existing)}") == "OK"
  } else if hold.from < 0 {
    expect reply == "ERR missing"
  } else if hold.from >= latest.seconds() {
    expect reply == "ERR pending {time.format(latest)}"
  } else if hole.first() is some(second) {
    expect reply
      == if @model.remembers(second) { @model.refusal(@model.tips[second]) } else { "ERR trimmed" }
  } else {
    expect reply == "OK"
    @model.holds[name] = hold
  }
}

// As with a protected point, this hardly ever happens by chance.
fn Run.hold_a_moment_at_a_gap(edit self) {
  second = @model.tips.find_last_where(
    tip => @model.is_trimmed_after(tip) and @model.appends.has(tip)
  ) else return
  name = "held-{second}"
  tip = @model.tips[second]
  if not @model.backups.has(name) { @add_backup(name, tip.position, tip) }
  @hold(ModelHold { from: second, to: second + 1 })
}

fn Run.lift(edit self) {
  name = "hold-{@rng.below(4)}"
  expect ask("LIFT {name}") == if @model.holds.has(name) { "OK" } else { "ERR missing" }
  @model.holds.swap_remove(name)
}

fn Run.hold_step(edit self) {
  match @rng.below(8) {
    0..=1 => @hold(@any_hold())
    2 => @hold_a_moment_at_a_gap()
    3..=4 => @lift()
    5 => if @rng.choice(@model.backups.keys()) is some(name) { @forget(name) }
    else => {}
  }

  lines = @model.holds.map((name, hold) => "\nhold {name} {hold_words(hold)}")
  expect ask("HOLDS") == "OK {lines.size}{lines.sorted().join("")}"
  @compare_windows()
}

// Backups come faster than they're pruned, so that there are often several that a hold could use.
fn Run.prune_step(edit self) {
  for _ in 0..2 {
    name = "nightly-{@rng.below(20)}"
    end = @any_point()
    if not @model.backups.has(name) {
      @add_backup(name, max(@model.origin, end.position - @rng.below(4)), end)
    }
  }

  if @rng.below(5) > 0 { return }
  count = 1 + @rng.below(4)
  expect ask("PRUNE {count}") == @model.prune(count)
  expect database.state().backups.all().keys().join(" ") == @model.backups.keys().sorted().join(" ")
}

// Whatever the model says of trimming and forgetting, a held moment mustn't be lost. Only a write
// can change what the last second means.
fn Run.keep_held_moments(edit self, step: fn(edit Run)) {
  before = copy @model
  step(edit self)
  for second in before.restorable_held_seconds() {
    is_held = @model.holds.any((_, hold) => @model.seconds_of(hold).has(second))
    if is_held and (second < before.latest().seconds() or @model.recorded == before.recorded) {
      expect plan_in(ask("PLAN {time_of(second)}")).target == before.tips[second]
    }
  }
}

fn Run.step(edit self) {
  if @rng.below(2) == 0 { @model.tips.push(@model.tip()) }
  match @rng.below(20) {
    0..=4 => @append()
    5..=6 => @promote()
    7..=8 => @add_or_forget_backup()
    9..=10 => @protect_or_release()
    11..=12 => @protect_any_moment()
    13..=14 => @protect_a_moment_at_a_gap()
    15 => @back_up_and_trim_to_now()
    16 => @trim(@cutoff + @rng.below(@model.tips.size - @cutoff))
    else => @append_in_vain()
  }

  @model.tips[@model.tips.size - 1] = @model.tip()
  @compare_protected_moments()
  @compare_windows()
}

// ## Comparisons

// Carries out a plan as a technician would, and returns the log that the database ends up with.
fn Run.restore(self, plan: Plan) -> List<Byte> {
  var log = @model.backups.get(plan.backup.name)?.log else panic("the plan's backup was forgotten")
  expect @model.log_to(plan.backup.end) == log
  log.truncate(plan.backup.start - @model.origin)
  for piece in plan.pieces { log += @fetch(piece) }
  log
}

fn Run.fetch(self, piece: Piece) -> List<Byte> {
  values = client.read(piece)
  List.filled_by(values.size, i => Byte {
    timeline: piece.timeline,
    position: piece.start + i,
    value: values[i],
  })
}

fn Run.compare_plan(self, point: Point) {
  reply = ask("PLAN {words(point)}")
  if @model.can_restore(point) {
    plan = plan_in(reply)
    expect plan.target == point
    expect @model.replay_start(point) == plan.backup.start
    expect @restore(plan) == @model.log_to(point)
  } else {
    expect reply == @model.refusal(point)
  }
}

fn Run.compare_rewind(self, point: Point) {
  reply = ask("REWIND {words(point)}")
  lines = reply.lines()
  expect lines[0] == "OK {lines.size - 1}" and lines[1] == "keep {@model.keep_position(point)}"
  missed = lines[2..].map(client.piece_in).flat_map(
    piece => List.filled_by(piece.end - piece.start, i => at(piece.timeline, piece.start + i))
  )
  expect missed == @model.missed_by(point).map(byte => at(byte.timeline, byte.position))
}

fn Run.compare_reports(self) {
  lines = @model.reports.map((server, report) => "\nstandby {server} {words(report)}")
  expect ask("STANDBYS") == "OK {lines.size}{lines.sorted().join("")}"
}

fn time_of(second: Int) -> Text { time.format(Moment.from_seconds(second)) }

fn Run.compare_windows(self) {
  lines = @model.windows().map(((from, to)) => "\nwindow {time_of(from)} {time_of(to)}")
  expect ask("WINDOWS") == "OK {lines.size}{lines.join("")}"
}

// PLAN only shows a moment's point if that can be restored, so this asks the store.
fn point_at(moment: Moment) -> Point {
  store.read_state(database.state(), state => moments.point_at(state, moment))
}

fn Run.compare_moment(self, second: Int) {
  tip = @model.tips[second]
  moment = Moment.from_seconds(second)
  if @model.remembers(second) {
    expect point_at(moment) == tip
    expect ask("PLAN {moment}") == ask("PLAN {words(tip)}")
  } else {
    expect second < @cutoff
    expect point_at(moment) fails Refusal(:trimmed)
    expect ask("PLAN {moment}") == "ERR trimmed"
  }
}

// Whatever has arrived or been trimmed since, a protected moment restores the database as it was.
fn Run.compare_protected_moments(self) {
  for name, point in @model.protected {
    second = point.second else continue
    tip = @model.tips.get(second) else @model.tip()
    plan = plan_in(ask("POINT {name}"))
    expect plan.target == tip
    expect plan_in(ask("PLAN {Moment.from_seconds(second)}")).target == tip
    expect @restore(plan) == @model.log_to(tip)
  }
}

// A chunk that has been wholly trimmed mustn't go on taking space, unless it dates a protected
// point.
fn Run.compare_chunks(self) {
  keys = store.read_state(database.state(), state => state.chunks.all().keys())
  expect keys.map(((timeline, start)) => at(timeline, start)) == @model.appends.keys()
}

fn Run.compare_everything(self) {
  for point in @points {
    @compare_plan(point)
    @compare_rewind(point)
  }

  for second in 0..@model.tips.size { @compare_moment(second) }
  for name, point in @model.protected {
    expect @restore(plan_in(ask("POINT {name}"))) == @model.log_to(point.target)
  }

  for byte in @model.trimmed {
    expect ask("READ {byte.timeline} {byte.position} {byte.position + 1}") == "ERR trimmed"
  }

  @compare_chunks()
}

with Fs, Disk, FileInfo, FileControl = FakeDisk.new(), Env = FakeEnv.new(), Log = FakeLog.new()

// The store is a real one, so each change has to pass `State.rules` too.
fn run_history(
  seed: u64,
  has_standbys: Bool = false,
  has_holds: Bool = false,
  has_prunes: Bool = false,
  has_earlier_cutoffs: Bool = false,
) -> Model {
  with saved_state.Store = saved_state_disk.open_in(database, "data/{seed}") {
    var trial = Run.begin(seed)
    for _ in 0..3 {
      for _ in 0..35 {
        trial.keep_held_moments(run => {
          run.step()
          if has_standbys { run.standby_step() }
          if has_holds { run.hold_step() }
          if has_prunes { run.prune_step() }
          if has_earlier_cutoffs { run.earlier_cutoff_step() }
        })
      }

      trial.compare_everything()
    }

    trial.model
  }
}

test "after any history, every plan, rewind and moment agrees with the model" (seed: u64) {
  _ = run_history(seed)
}

// These are histories of their own, since reports leave fewer gaps for the other rules to meet.
test "with standbys too, each trim and every answer agrees with the model" (seed: u64) {
  _ = run_history(seed, has_standbys: true)
}

test "with holds too, each trim and every answer agrees with the model" (seed: u64) {
  _ = run_history(seed, has_standbys: seed % 4 == 0, has_holds: true)
}

test "with prunes too, every answer agrees with the model" (seed: u64) {
  _ = run_history(seed, has_standbys: seed % 4 == 0, has_holds: true, has_prunes: true)
}

// With no holds, a report is more often the only thing that needs a backup.
test "with prunes and standbys alone, every answer agrees with the model" (seed: u64) {
  _ = run_history(seed, has_standbys: true, has_prunes: true)
}

test "with cutoffs that go back, each trim frees just what the model does" (seed: u64) {
  _ = run_history(
    seed,
    has_standbys: seed % 4 == 0,
    has_holds: seed % 2 == 1,
    has_earlier_cutoffs: true,
  )
}

test "the histories reach a held moment whose next append is wholly trimmed" {
  var reached = 0
  for seed in 0..30 {
    if run_history(u64(seed), has_holds: true).has_a_hold_on_a_trimmed_append() { reached += 1 }
  }

  expect reached > 0
}

test "the histories reach a protected moment whose next append is wholly trimmed" {
  var reached = 0
  for seed in 0..30 {
    if run_history(u64(seed)).holds_a_trimmed_append() { reached += 1 }
  }

  expect reached > 0
}
