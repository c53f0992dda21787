// The tree of timelines.
import ./positions { Position, TimelineId }
import ./refusal { Refusal }

// One primary's stretch of history. It shares its parent's log before `start`, and has its own
// from there to `end`.
pub data Timeline {
  parent: TimelineId?,  // Only the first timeline has none.
  start: Position,
  end: Position,
  writer: Text,  // The server that was promoted.
} where start <= end

pub fn Timeline.check_reaches(self, position: Position) {
  if not (@start <= position <= @end) { fail Refusal.range(@start, @end) }
}

pub fn Timeline.has_same_promotion(self, other: Timeline) -> Bool {
  @parent == other.parent and @start == other.start and @writer == other.writer
}
