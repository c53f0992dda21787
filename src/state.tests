// These tests break each rule in `State.rules` on purpose, which the commands never do.
import ./samples { at, branch }

fn chunk(text: Str) -> Chunk {
  Chunk { previous: Moment.epoch(), written: Moment.epoch(), bytes: text.bytes }
}

fn span(start: Position, end: Position) -> Piece { Piece { timeline: 1, start, end } }

// Timeline 1 has "ab", which is protected, and "cd". Timeline 2 branches between them.
fn sample() -> State {
  var state = State {}
  state.timelines.insert(1, branch(none, 0, 4))
  state.timelines.insert(2, branch(1, 2, 2))
  state.chunks.insert((1, 0), chunk("ab"))
  state.chunks.insert((1, 2), chunk("cd"))

  backup = Backup { name: "base", start: 0, end: at(1, 0) }
  state.backups.insert("base", backup)
  state.protected.insert("audit", Plan { target: at(1, 2), backup, pieces: [span(0, 2)] })
  state
}

fn is_allowed(make_edit: fn(edit State)) -> Bool {
  before = sample()
  var after = copy before, tx = saved_state.fake_tx("", Moment.epoch())
  make_edit(edit after)
  saved_state.run_rules(before, after, edit tx)
  tx.broken_rule is none
}

test "a timeline can't be removed or moved, and a deposed one can't grow" {
  expect not is_allowed(state => state.timelines.remove(2))
  expect not is_allowed(state => state.timelines.put(2, branch(1, 1, 2)))
  expect not is_allowed(state => state.timelines.put(1, branch(none, 0, 5)))
}

test "bytes can be added, but not overwritten" {
  expect is_allowed(state => {
    state.chunks.insert((2, 2), chunk("X"))
    state.timelines.put(2, branch(1, 2, 3))
  })

  expect not is_allowed(state => state.chunks.put((1, 2), chunk("XY")))
  expect not is_allowed(state => state.chunks.put((1, 3), chunk("X")))
}

test "a chunk can be removed only when all of it has been trimmed" {
  gap_end = each(3, 4)
  was_allowed = is_allowed(state => {
    state.gaps.put(1, [span(2, gap_end)])
    state.chunks.remove((1, 2))
  })

  expect was_allowed == (gap_end == 4)
}

test "a protected point can't lose its log or its backup" {
  expect not is_allowed(state => state.gaps.put(1, [span(1, 4)]))
  expect not is_allowed(state => state.backups.remove("base"))
}
