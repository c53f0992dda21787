// Keeps each standby's report of where its log ends, so that a trim can leave room for it.
import ./holds
import ./pieces { has_byte }
import ./positions { Point, Position }
import ./refusal { Refusal }
import ./state { State }
import ./tree { Tree }

// Whether none of the log that a server lacks has been trimmed.
spec fn can_catch_up(state: State, tree: Tree, reached: Point) -> Bool {
  every position: Position {
    if tree.is_missed(reached, position) {
      not state.is_trimmed(tree.owner(tree.timelines.size, position), position)
    }
  }
}

// Replaces a server's report, unless it can't catch up from there.
pub fn report(edit state: State, server: Text, reached: Point) {
  claim succeeds
    == ((old state).tree().timelines.get(reached.timeline - 1) is some(own)
      and own.start <= reached.position
      and can_catch_up(old state, (old state).tree(), reached))
  claim if succeeds {
    state.standbys.row(server) == reached and changes_only_report(old state, state, server)
  } else {
    identical(state, old state)
  }

  tree = state.tree()
  missed = tree.rewind(reached).missed
  prove every piece in missed {
    every position in piece.start..piece.end {
      tree.is_missed(reached, position)
        and tree.owner(tree.timelines.size, position) == piece.timeline
    }
  }

  prove every position: Position {
    if tree.is_missed(reached, position) {
      has_byte(missed, tree.owner(tree.timelines.size, position), position)
    }
  }

  if not missed.all(piece => state.is_whole(piece)) { fail Refusal.trimmed }
  state.standbys.put(server, reached)
}

pub fn dismiss(edit state: State, server: Text) {
  claim succeeds == ((old state).standbys.row(server) is not none)
  claim state.standbys.row(server) is none and changes_only_report(old state, state, server)
  claim every tree: Tree { holds.are_honored(old state, state, tree) }

  if not state.standbys.has(server) { fail Refusal.missing }
  state.standbys.remove(server)
}

spec fn changes_only_report(before: State, after: State, server: Text) -> Bool {
  identical(after, State { ..before, standbys: after.standbys })
    and after.standbys.differs_only_at(before.standbys, server)
}
