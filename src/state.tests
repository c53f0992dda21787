// These tests break each rule in `State.rules` on purpose, which the commands never do.
import ./samples { at, branch }

fn chunk(text: Str) -> Chunk {
  Chunk { previous: Moment.epoch(), written: Moment.epoch(), bytes: text.bytes }
}

fn span(start: Position, end: Position) -> Piece { Piece { timeline: 1, start, end } }

const base: Backup = Backup { name: "base", start: 0, end: at(1, 0) }

fn plan_to(end: Position) -> Plan {
  Plan { target: at(1, end), backup: base, pieces: [span(0, end)] }
}

// Timeline 1 has "ab", which is protected, then "cd", and then three bytes that have been trimmed.
// Timeline 2 branches after "ab".
fn sample() -> State {
  var state = State {}
  state.timelines.insert(1, branch(none, 0, 7))
  state.timelines.insert(2, branch(1, 2, 2))
  state.chunks.insert((1, 0), chunk("ab"))
  state.chunks.insert((1, 2), chunk("cd"))
  state.gaps.insert(1, [span(4, 7)])
  state.backups.insert("base", base)
  state.protected.insert("audit", plan_to(2))
  state.holds.insert("order", Hold { from: Moment.epoch(), to: none })
  state
}

fn is_allowed(make_edit: fn(edit State)) -> Bool {
  before = sample()
  var after = copy before, tx = saved_state.fake_tx("", Moment.epoch())
  make_edit(edit after)
  saved_state.run_rules(before, after, edit tx)
  tx.broken_rule is none
}

test "a timeline can't be removed or moved, and a deposed one can't grow" {
  expect not is_allowed(state => state.timelines.remove(2))
  expect not is_allowed(state => state.timelines.put(2, branch(1, 1, 2)))
  expect not is_allowed(state => state.timelines.put(1, branch(none, 0, 8)))
}

test "bytes can be added, but not overwritten" {
  expect is_allowed(state => {
    state.chunks.insert((2, 2), chunk("X"))
    state.timelines.put(2, branch(1, 2, 3))
  })

  expect not is_allowed(state => state.chunks.put((1, 2), chunk("XY")))
  expect not is_allowed(state => state.chunks.put((1, 3), chunk("X")))
}

test "a chunk can be removed only when all of it has been trimmed" {
  gap_end = each(3, 4)
  was_allowed = is_allowed(state => {
    state.gaps.put(1, [span(2, gap_end), span(4, 7)])
    state.chunks.remove((1, 2))
  })

  expect was_allowed == (gap_end == 4)
}

test "a protected point can't lose its log or its backup" {
  expect not is_allowed(state => state.gaps.put(1, [span(1, 7)]))
  expect not is_allowed(state => state.backups.remove("base"))
}

test "a gap can grow, but can't shrink, split, move or go" {
  expect is_allowed(state => state.gaps.put(1, [span(3, 7)]))
  expect not is_allowed(state => state.gaps.put(1, [span(5, 7)]))
  expect not is_allowed(state => state.gaps.put(1, [span(4, 5), span(6, 7)]))
  expect not is_allowed(state => state.gaps.put(1, [span(2, 6)]))
  expect not is_allowed(state => state.gaps.put(1, [Piece { ..span(4, 7), timeline: 2 }]))
  expect not is_allowed(state => state.gaps.remove(1))
}

test "a protected point can be released, but its plan can't be replaced" {
  expect is_allowed(state => state.protected.remove("audit"))
  expect not is_allowed(state => state.protected.put("audit", plan_to(each(1, 3))))
}

test "a point can't be protected without its log or its backup" {
  expect is_allowed(state => state.protected.insert("hearing", plan_to(4)))
  expect not is_allowed(state => state.protected.insert("hearing", plan_to(5)))

  backup = each(Backup { ..base, name: "unlisted" }, Backup { ..base, end: at(1, 1) })
  expect not is_allowed(state => state.protected.insert("hearing", Plan { ..plan_to(4), backup }))
}

test "a hold can be lifted, but its period can't be replaced" {
  expect is_allowed(state => state.holds.remove("order"))
  shorter = Hold { from: Moment.epoch(), to: Moment.epoch() + 1h }
  expect not is_allowed(state => state.holds.put("order", shorter))
}
