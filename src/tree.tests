import ./samples { branch }

// 1  100 ------ 150 ------------- 200
// 2              +----- 170 -- 180
// 3                      +  (nothing was written)
// 4                      +----------------- 230
fn sample() -> Tree {
  Tree {
    timelines: [
      branch(none, 100, 200),
      branch(1, 150, 180),
      branch(2, 170, 170),
      branch(3, 170, 230),
    ],
  }
}

fn rewind_from(timeline: TimelineId, position: Position) -> Rewind {
  sample().rewind(Point { timeline, position })
}

test "a server that missed several failovers rewinds to the first" {
  expect rewind_from(1, 200) == Rewind {
    keep_until: 150,
    missed: [
      Piece { timeline: 2, start: 150, end: 170 },
      Piece { timeline: 4, start: 170, end: 230 },
    ],
  }
}

test "a server that's only behind keeps everything" {
  expect rewind_from(1, 120).keep_until == 120
  expect rewind_from(1, 150).keep_until == 150
  expect rewind_from(4, 229).missed == [Piece { timeline: 4, start: 229, end: 230 }]
}

test "bytes that were never sent are discarded, unless they're on the newest timeline" {
  expect rewind_from(3, 999).keep_until == 170
  expect rewind_from(4, 999) == Rewind { keep_until: 999, missed: [] }
}

test "cousins diverge at the earlier of their forks" {
  fork = each(120, 150, 190)
  tree = Tree { timelines: sample().timelines + [branch(1, fork, 300)] }
  expect tree.rewind(Point { timeline: 4, position: 230 }).keep_until == min(fork, 150)
}

expect sample().owners_at(149) == [1, 1, 1, 1]
expect sample().owners_at(150) == [1, 2, 2, 2]

expect rewind_from(5, 200) fails :missing
expect rewind_from(2, 149) fails :range(150, 180)
