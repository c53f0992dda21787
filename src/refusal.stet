// Why a request is refused. A refused request changes nothing.
import time
import ./positions { Position }

pub type Refusal =
  | forbidden  // The caller's role doesn't allow it.
  | missing  // There's nothing with that number or name.
  | exists  // The name is in use for something else.
  | stale(newest: Int)  // The promotion isn't for the next timeline.
  | deposed(newest: Int)  // The server isn't writing the newest timeline.
  | expected(end: Position)  // An append has to begin at the timeline's end.
  | range(start: Position, end: Position)  // A position is outside these bounds.
  | backdated(latest: Moment)  // The time is before that of the last append or promotion.
  | future(now: Moment)  // The time is well ahead of the follower's clock.
  | pending(latest: Moment)  // Nothing later has been recorded, so more log may be on its way.
  | no_backup  // No backup leads to the target.
  | trimmed  // It needs log that has been trimmed.
  | protected(point: Text)  // That restore point needs the backup.
  | held(hold: Text)  // A moment in that hold's period needs the backup.
  | full  // A quota is used up.

// What the client is sent after "ERR".
pub fn Refusal.words(self) -> Text {
  match self {
    :forbidden => "forbidden"
    :missing => "missing"
    :exists => "exists"
    :stale(newest) => "stale {newest}"
    :deposed(newest) => "deposed {newest}"
    :expected(end) => "expected {end}"
    :range(start, end) => "range {start} {end}"
    :backdated(latest) => "backdated {time.format(latest)}"
    :future(now) => "future {time.format(now)}"
    :pending(latest) => "pending {time.format(latest)}"
    :no_backup => "no-backup"
    :trimmed => "trimmed"
    :protected(point) => "protected {point}"
    :held(hold) => "held {hold}"
    :full => "full"
  }
}
