// Asks the follower about what it has stored, and expects the answers that the model gives.
import server/store
import ../client { ask, plan_in }
import ../moments
import ../plans { Plan }
import ../positions { Piece, Point }
import ../refusal { Refusal }
import ../samples { at }
import ../state { database }
import ./model { Byte, hold_words, Model, time_of, words }

// Carries out a plan as a technician would, and returns the log that the database ends up with.
fn restore(model: Model, plan: Plan) -> List<Byte> {
  var log = model.backups.get(plan.backup.name)?.log else panic("the plan's backup was forgotten")
  expect model.log_to(plan.backup.end) == log
  log.truncate(plan.backup.start - model.origin)
  for piece in plan.pieces { log += fetch(piece) }
  log
}

fn fetch(piece: Piece) -> List<Byte> {
  values = client.read(piece)
  List.filled_by(values.size, i => Byte {
    timeline: piece.timeline,
    position: piece.start + i,
    value: values[i],
  })
}

fn compare_plan(model: Model, point: Point) {
  reply = ask("PLAN {words(point)}")
  if model.can_restore(point) {
    plan = plan_in(reply)
    expect plan.target == point
    expect model.replay_start(point) == plan.backup.start
    expect restore(model, plan) == model.log_to(point)
  } else {
    expect reply == model.refusal(point)
  }
}

fn compare_rewind(model: Model, point: Point) {
  reply = ask("REWIND {words(point)}")
  lines = reply.lines()
  expect lines[0] == "OK {lines.size - 1}" and lines[1] == "keep {model.keep_position(point)}"
  missed = lines[2..].map(client.piece_in).flat_map(
    piece => List.filled_by(piece.end - piece.start, i => at(piece.timeline, piece.start + i))
  )
  expect missed == model.missed_by(point).map(byte => at(byte.timeline, byte.position))
}

pub fn compare_reports(model: Model) {
  lines = model.reports.map((server, report) => "\nstandby {server} {words(report)}")
  expect ask("STANDBYS") == "OK {lines.size}{lines.sorted().join("")}"
}

pub fn compare_holds(model: Model) {
  lines = model.holds.map((name, hold) => "\nhold {name} {hold_words(hold)}")
  expect ask("HOLDS") == "OK {lines.size}{lines.sorted().join("")}"
}

pub fn compare_catalog(model: Model) {
  expect database.state().backups.all().keys().join(" ") == model.backups.keys().sorted().join(" ")
}

pub fn compare_windows(model: Model) {
  lines = model.windows().map(((from, to)) => "\nwindow {time_of(from)} {time_of(to)}")
  expect ask("WINDOWS") == "OK {lines.size}{lines.join("")}"
}

// PLAN only shows a moment's point if that can be restored, so this asks the store.
fn point_at(moment: Moment) -> Point {
  store.read_state(database.state(), state => moments.point_at(state, moment))
}

fn compare_moment(model: Model, second: Int) {
  tip = model.tips[second]
  moment = Moment.from_seconds(second)
  if model.remembers(second) {
    expect point_at(moment) == tip
    expect ask("PLAN {moment}") == ask("PLAN {words(tip)}")
  } else {
    expect second < model.cutoff
    expect point_at(moment) fails Refusal(:trimmed)
    expect ask("PLAN {moment}") == "ERR trimmed"
  }
}

// Whatever has arrived or been trimmed since, a protected moment restores the database as it was.
pub fn compare_protected_moments(model: Model) {
  for name, point in model.protected {
    second = point.second else continue
    tip = model.tips.get(second) else model.tip()
    plan = plan_in(ask("POINT {name}"))
    expect plan.target == tip
    expect plan_in(ask("PLAN {Moment.from_seconds(second)}")).target == tip
    expect restore(model, plan) == model.log_to(tip)
  }
}

// A chunk that has been wholly trimmed mustn't go on taking space, unless it dates a protected
// point or a held moment.
fn compare_chunks(model: Model) {
  keys = store.read_state(database.state(), state => state.chunks.all().keys())
  expect keys.map(((timeline, start)) => at(timeline, start)) == model.appends.keys()
}

pub fn compare_everything(model: Model) {
  for point in model.points {
    compare_plan(model, point)
    compare_rewind(model, point)
  }

  for second in 0..model.tips.size { compare_moment(model, second) }
  for name, point in model.protected {
    expect restore(model, plan_in(ask("POINT {name}"))) == model.log_to(point.target)
  }

  for byte in model.trimmed {
    expect ask("READ {byte.timeline} {byte.position} {byte.position + 1}") == "ERR trimmed"
  }

  compare_chunks(model)
}
