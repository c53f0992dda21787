// Keeps each standby's report of where its log ends, so that a trim can leave room for it.
import ./positions { Point }
import ./refusal { Refusal }
import ./state { State }

// Replaces a server's report, unless it can't catch up from there.
pub fn report(edit state: State, server: Text, reached: Point) {
  missed = state.tree().rewind(reached).missed
  if not missed.all(piece => state.is_whole(piece)) { fail Refusal.trimmed }
  state.standbys.put(server, reached)
}

pub fn dismiss(edit state: State, server: Text) {
  if not state.standbys.has(server) { fail Refusal.missing }
  state.standbys.remove(server)
}
