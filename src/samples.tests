// Short ways to write the values that tests use.
import ./positions { Point, Position, TimelineId }
import ./tree { Timeline }

pub fn branch(parent: TimelineId?, start: Position, end: Position) -> Timeline {
  Timeline { parent, start, end, writer: "rio", began: Moment.epoch(), latest: Moment.epoch() }
}

pub fn at(timeline: TimelineId, position: Position) -> Point { Point { timeline, position } }
