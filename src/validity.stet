// What's true of every state that the commands can reach. A new store starts out valid, and
// `State.rules` proves that each change keeps it so. None of this is checked as the server runs.
import ./plans { Name }
import ./positions { Position, TimelineId }
import ./state { State }

pub spec fn is_valid(state: State) -> Bool {
  has_ordered_timelines(state)
    and has_chunks_in_bounds(state)
    and has_ordered_chunks(state)
    and has_chained_times(state)
    and has_untrimmed_bytes(state)
    and has_backups_in_bounds(state)
    and has_usable_plans(state)
}

pub proof fn new_state_is_valid() { claim is_valid(State {}) }

// Timelines are numbered from 1, and none has a time that's later than the next one's promotion.
pub spec fn has_ordered_timelines(state: State) -> Bool {
  (every id: TimelineId {
    (state.timelines.row(id) is not none) == (id <= state.newest())
  })
    and every id: TimelineId, later_id: TimelineId {
      if state.timelines.row(id) is some(timeline)
          and state.timelines.row(later_id) is some(later) {
        timeline.began <= timeline.latest and (later_id <= id or timeline.latest <= later.began)
      }
    }
}

// A chunk's bytes and times lie within its timeline's.
pub spec fn has_chunks_in_bounds(state: State) -> Bool {
  every id: TimelineId, start: Position {
    if state.chunks.row((id, start)) is some(chunk) {
      state.timelines.row(id) is some(timeline)
        and timeline.start <= start < start + chunk.bytes.size <= timeline.end
        and timeline.began <= chunk.previous <= chunk.written <= timeline.latest
    }
  }
}

// A timeline's chunks overlap neither in position nor in time.
pub spec fn has_ordered_chunks(state: State) -> Bool {
  every id: TimelineId, start: Position, later_start: Position {
    if start < later_start
        and state.chunks.row((id, start)) is some(chunk)
        and state.chunks.row((id, later_start)) is some(later) {
      start + chunk.bytes.size <= later_start and chunk.written <= later.previous
    }
  }
}

// A timeline's times run from its promotion, through each append in turn, to its `latest`.
pub spec fn has_chained_times(state: State) -> Bool {
  (every id: TimelineId {
    if state.timelines.row(id) is some(timeline) and timeline.start == timeline.end {
      timeline.began == timeline.latest
    }
  })
    and (every id: TimelineId, start: Position {
      if state.timelines.row(id) is some(timeline)
          and state.chunks.row((id, start)) is some(chunk) {
        (start != timeline.start or chunk.previous == timeline.began)
          and (start + chunk.bytes.size != timeline.end or chunk.written == timeline.latest)
      }
    })
    and every id: TimelineId, start: Position, next_start: Position {
      if state.chunks.row((id, start)) is some(chunk)
          and state.chunks.row((id, next_start)) is some(next)
          and next_start == start + chunk.bytes.size {
        next.previous == chunk.written
      }
    }
}

// Each byte that was written is in a chunk, unless it has been trimmed.
pub spec fn has_untrimmed_bytes(state: State) -> Bool {
  every id: TimelineId, position: Position {
    if state.is_readable(id, position) {
      any start: Position { state.byte_in_chunk((id, start), position) is not none }
    }
  }
}

// Each backup is filed under its own name, starts no earlier than the log does, and ends within it.
pub spec fn has_backups_in_bounds(state: State) -> Bool {
  every name: Name {
    if state.backups.row(name) is some(backup) {
      backup.name == name
        and state.timelines.row(1) is some(first)
        and first.start <= backup.start
        and state.timelines.row(backup.end.timeline) is some(own)
        and own.start <= backup.end.position <= own.end
    }
  }
}

// Each protected point's backup is in the catalog, and none of its log has been trimmed.
pub spec fn has_usable_plans(state: State) -> Bool {
  every name: Name {
    if state.protected.row(name) is some(plan) {
      state.backups.row(plan.backup.name) == plan.backup and every piece in plan.pieces {
        every position in piece.start..piece.end { not state.is_trimmed(piece.timeline, position) }
      }
    }
  }
}

pub proof fn usable_plans_keep_it_valid(before: State, after: State) {
  require is_valid(before), has_usable_plans(after)
  require identical(after, State { ..before, protected: after.protected })

  claim is_valid(after)
}

pub proof fn a_position_has_one_byte(
  state: State,
  id: TimelineId,
  position: Position,
  byte: u8,
  other: u8,
) {
  require is_valid(state),
    state.has_stored(id, position, byte),
    state.has_stored(id, position, other)

  claim byte == other
}

pub proof fn timelines_are_listed_by_number(state: State) {
  spec rows = state.timelines.entries()
  claim if has_ordered_timelines(state) {
    every index in 0..rows.size { rows[index].0 == index + 1 }
  }

  if has_ordered_timelines(state) {
    prove every index in 1..rows.size { rows[index - 1].0 < rows[index].0 }
  }
}
