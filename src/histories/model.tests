// A slow model of the follower. It has no tree and no ranges: each timeline and each backup has its
// own copy of its whole log. It mustn't call the code that it's compared with.
import time
import ../positions { Point }
import ../samples { at }

pub data Byte { timeline: Int, position: Int, value: u8 }
pub data ModelBackup { start: Int, end: Point, log: List<Byte> }

// It has a `second` if it was protected as a moment.
pub data ModelPoint { backup: Text, start: Int, target: Point, second: Int? = none }

// In seconds.
pub data ModelHold { from: Int, to: Int? }

pub data Model {
  origin: Int,  // Where the log began.
  logs: List<List<Byte>> = [[]],
  writer: Text = "rio",  // The server that was promoted last.
  points: List<Point>,  // Every point that the database has been at, in order.
  tips: List<Point>,  // Where the database was at the end of each second.
  recorded: List<Moment> = [Moment.epoch()],  // The time of each promotion and append.
  backups: Map<Text, ModelBackup> = Map(),
  protected: Map<Text, ModelPoint> = Map(),
  reports: Map<Text, Point> = Map(),
  holds: Map<Text, ModelHold> = Map(),
  cutoff: Int = 0,  // The latest that any trim has had.
  trimmed: Set<Byte> = Set(),
  appends: Map<Point, List<Byte>> = Map(),  // Those that are still on disk, by where they start.
}

pub fn Model.log_to(self, point: Point) -> List<Byte> {
  copy @logs[point.timeline - 1][..point.position - @origin]
}

fn Model.log_between(self, start: Int, point: Point) -> List<Byte> {
  @log_to(point).filter(byte => byte.position >= start)
}

fn Model.end_of(self, timeline: Int) -> Point { at(timeline, @origin + @logs[timeline - 1].size) }

pub fn Model.tip(self) -> Point { @end_of(@logs.size) }

pub fn Model.now(self) -> Moment { Moment.from_seconds(@tips.size - 1) }

pub fn Model.latest(self) -> Moment { @recorded[@recorded.size - 1] }

// Where replay starts, from the best backup for a point.
pub fn Model.replay_start(self, point: Point) -> Int? {
  log = @log_to(point)
  usable = @backups.values().filter(backup => log.first_items(backup.log.size) == backup.log)
  usable.map(backup => backup.start).max()
}

pub fn Model.can_restore(self, point: Point) -> Bool {
  start = @replay_start(point) else return false
  not @log_between(start, point).any(byte => @trimmed.has(byte))
}

// The reply for a point that can't be restored.
pub fn Model.refusal(self, point: Point) -> Str {
  if @replay_start(point) is none { "ERR no-backup" } else { "ERR trimmed" }
}

fn Model.is_trimmed_after(self, point: Point) -> Bool {
  @trimmed.any(byte => at(byte.timeline, byte.position) == point)
}

// The last second whose next byte is trimmed, though the append that dates it is still on disk.
pub fn Model.last_second_at_a_gap(self) -> Int? {
  @tips.find_last_where(tip => @is_trimmed_after(tip) and @appends.has(tip))
}

// A moment is forgotten only along with the append that came next.
pub fn Model.remembers(self, second: Int) -> Bool {
  tip = @tips[second]
  @appends.has(tip) or tip == @end_of(tip.timeline)
}

// After the last second, a moment means the end of the log.
pub fn Model.can_restore_at(self, second: Int) -> Bool {
  tip = @tips.get(second) else return @can_restore(@tip())
  @remembers(second) and @can_restore(tip)
}

// Each window's first second, and the one after its last.
pub fn Model.windows(self) -> List<(Int, Int)> {
  var windows = List<(Int, Int)>()
  for second in 0..@latest().seconds() {
    if not @can_restore_at(second) { continue }
    if edit windows.last() is some(last) and last.1 == second {
      last.1 += 1
    } else {
      windows.push((second, second + 1))
    }
  }

  windows
}

// Leaves out the seconds after the last, which mean the same as that.
pub fn Model.seconds_of(self, hold: ModelHold) -> List<Int> {
  List
    .filled_by(@tips.size, second => second)
    .filter(second => hold.from <= second and second < (hold.to else @tips.size))
}

fn Model.held_points(self, hold: ModelHold) -> List<Point> {
  @seconds_of(hold).map(second => @tips[second])
}

pub fn Model.restorable_held_seconds(self) -> List<Int> {
  seconds = @holds.values().flat_map(hold => @seconds_of(hold))
  seconds.filter(second => @can_restore_at(second))
}

pub fn Model.first_hold_to_need(self, backup: Str) -> Text? {
  var without = copy self
  without.backups.swap_remove(backup)
  @holds.keys().sorted().first_where(name => {
    @seconds_of(@holds[name]).any(second => {
      @can_restore_at(second) and not without.can_restore_at(second)
    })
  })
}

// Where the primary is, and each place that a standby would pass as it rewinds and catches up.
fn Model.live_points(self) -> List<Point> {
  tip = @tip()
  var points: List<Point> = [tip]
  for _, report in @reports {
    for end in [@within_log(report), tip] {
      for position in @keep_position(report)..=end.position {
        points.push(at(end.timeline, position))
      }
    }
  }

  points
}

fn Model.is_last_for_a_live_point(self, backup: Str) -> Bool {
  var without = copy self
  without.backups.swap_remove(backup)
  @live_points().any(point => @can_restore(point) and not without.can_restore(point))
}

fn Model.is_older(self, name: Str, other_name: Str) -> Bool {
  (one, other) = (@backups[name], @backups[other_name])
  if one.end.timeline != other.end.timeline { return one.end.timeline < other.end.timeline }
  if one.end.position != other.end.position { return one.end.position < other.end.position }
  if one.start != other.start { return one.start < other.start }
  name < other_name
}

// Returns the reply.
pub fn Model.prune(edit self, count: Int) -> Text {
  var names = @backups.keys(), lines = List<Text>()
  names.sort_with((name, other) => @is_older(name, other))
  for name in names.first_items(max(0, names.size - count)) {
    if @protected.any((_, point) => point.backup == name) { continue }
    if @first_hold_to_need(name) is not none { continue }
    if @is_last_for_a_live_point(name) { continue }
    ModelBackup { start, end, .. } = @backups[name]
    lines.push("\nbackup {name} {end.timeline} {start} {end.position}")
    @backups.swap_remove(name)
  }

  "OK {lines.size}{lines.join("")}"
}

// Whether a held moment is dated by an append that's on disk for its sake alone.
pub fn Model.keeps_a_trimmed_append_for_a_hold(self) -> Bool {
  @holds.values().flat_map(hold => @held_points(hold)).any(point => {
    @appends.get(point) is some(next)
      and next.all(byte => @trimmed.has(byte))
      and not @protected.any((_, protected) => protected.target == point)
  })
}

// Whether a protected moment is dated by an append that's on disk for its sake alone.
pub fn Model.keeps_a_trimmed_append_for_a_point(self) -> Bool {
  @protected.any((_, point) => {
    point.second is not none
      and @appends.get(point.target) is some(next)
      and next.all(byte => @trimmed.has(byte))
  })
}

// A position past its timeline's end counts as that end.
fn Model.within_log(self, report: Point) -> Point {
  end = @end_of(report.timeline)
  if report.position > end.position { end } else { report }
}

pub fn Model.keep_position(self, report: Point) -> Int {
  own = @log_to(@within_log(report))
  current = @log_to(@tip())
  var shared = 0
  while shared < min(own.size, current.size) and own[shared] == current[shared] { shared += 1 }
  @origin + shared
}

pub fn Model.missed_by(self, report: Point) -> List<Byte> {
  @log_between(@keep_position(report), @tip())
}

// `recent` is every point that the database has been at since the cutoff.
pub fn Model.trim(edit self, recent: [Point]) {
  var needed = Set<Byte>()
  for point in recent {
    needed.extend(@log_between(@replay_start(point) else @origin, point))
  }

  for _, point in @protected { needed.extend(@log_between(point.start, point.target)) }

  for _, report in @reports {
    keep = at(@logs.size, @keep_position(report))
    needed.extend(@log_between(@replay_start(keep) else @origin, keep))
    needed.extend(@log_between(keep.position, @within_log(report)))
    needed.extend(@missed_by(report))
  }

  var targets = @protected.map((_, point) => point.target)
  for _, hold in @holds {
    for _, points in @held_points(hold).group_by(point => point.timeline) {
      (first, last) = (points[0], points[points.size - 1])
      needed.extend(@log_between(@replay_start(first) else @origin, first))
      needed.extend(@log_between(first.position, last))
      targets += points
    }
  }

  for log in copy @logs {
    for byte in log {
      place = at(byte.timeline, byte.position)
      if not (needed.has(byte) or recent.has(place) or targets.has(place)) { @trimmed.add(byte) }
    }
  }

  trimmed = @trimmed
  @appends.retain((start, bytes) => targets.has(start) or bytes.any(byte => not trimmed.has(byte)))
}

// ## Its values, as requests and replies have them

pub fn words(point: Point) -> Text { "{point.timeline} {point.position}" }

pub fn time_of(second: Int) -> Text { time.format(Moment.from_seconds(second)) }

pub fn hold_words(hold: ModelHold) -> Text {
  "{time_of(hold.from)} {if hold.to is some(to) { time_of(to) } else { "-" }}"
}
