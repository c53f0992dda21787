// The wording of replies.
import time
import ./holds { Hold }
import ./periods { Period }
import ./plans { Backup, Name, Plan }
import ./positions { Piece, Point, TimelineId }
import ./refusal { Refusal }
import ./tree { Rewind, Timeline }

pub type Reply = List<u8>

pub fn done() -> Reply { copy "OK\n".bytes }

pub fn number(value: Int) -> Reply { "OK {value}\n".into_bytes() }

pub fn refused(refusal: Refusal) -> Reply { "ERR {refusal.words()}\n".into_bytes() }

pub fn log(bytes: [u8]) -> Reply { concat(["OK {bytes.size}\n", bytes]) }

pub fn timelines(rows: [(TimelineId, Timeline)]) -> Reply {
  listing(rows.map(((id, timeline)) => {
    parent = if timeline.parent is some(parent_id) { "{parent_id}" } else { "-" }
    times = "{time.format(timeline.began)} {time.format(timeline.latest)}"
    "{id} {parent} {timeline.start} {timeline.end} {times} {timeline.writer.percent_encode()}"
  }))
}

pub fn rewind(advice: Rewind) -> Reply {
  listing(["keep {advice.keep_until}"] + advice.missed.map(piece_line))
}

pub fn standbys(reports: [(Text, Point)]) -> Reply {
  listing(reports.map(((server, reached)) => {
    "standby {server.percent_encode()} {reached.timeline} {reached.position}"
  }))
}

pub fn backups(catalog: [Backup]) -> Reply { listing(catalog.map(backup_line)) }

pub fn plan(restore: Plan) -> Reply {
  Plan { target, backup, pieces } = restore
  listing(
    [backup_line(backup)] + pieces.map(piece_line) + ["target {target.timeline} {target.position}"]
  )
}

pub fn points(targets: [(Name, Point)]) -> Reply {
  listing(targets.map(((name, target)) => "point {name} {target.timeline} {target.position}"))
}

pub fn windows(restorable: [Period]) -> Reply {
  listing(restorable.map(period => "window {time.format(period.from)} {time.format(period.to)}"))
}

pub fn holds(rows: [(Name, Hold)]) -> Reply {
  listing(rows.map(((name, hold)) => {
    to = if hold.to is some(end) { time.format(end) } else { "-" }
    "hold {name} {time.format(hold.from)} {to}"
  }))
}

fn backup_line(backup: Backup) -> Text {
  "backup {backup.name} {backup.end.timeline} {backup.start} {backup.end.position}"
}

fn piece_line(piece: Piece) -> Text { "piece {piece.timeline} {piece.start} {piece.end}" }

fn listing(lines: [Text]) -> Reply {
  var reply = "OK {lines.size}\n"
  for line in lines { reply.add("{line}\n") }
  reply.into_bytes()
}
