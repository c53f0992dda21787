import ./samples { at, branch }

// 1  0 ------ 50 --------- 100
// 2            +--- 70 --- 100
// 3                  +---------- 120
fn sample() -> Tree {
  Tree { timelines: [branch(none, 0, 100), branch(1, 50, 100), branch(2, 70, 120)] }
}

const early: Backup = Backup { name: "early", start: 10, end: at(1, 20) }

test "a plan crosses each fork on the way to its target" {
  expect plan(sample(), [early], at(3, 110)).pieces == [
    Piece { timeline: 1, start: 10, end: 50 },
    Piece { timeline: 2, start: 50, end: 70 },
    Piece { timeline: 3, start: 70, end: 110 },
  ]
}

test "a backup that ran past a fork serves only its own branch" {
  backups = [Backup { name: "late", start: 40, end: at(1, 51) }, early]
  expect plan(sample(), backups, at(3, 110)).backup.name == "early"
  expect plan(sample(), backups, at(1, 51)).backup.name == "late"
  expect plan(sample(), backups, at(1, 50)).backup.name == "early"
}

test "a backup that ended at a fork serves both branches" {
  backups = [early, Backup { name: "fork", start: 50, end: at(1, 50) }]
  expect plan(sample(), backups, at(each(1, 2), 60)).backup.name == "fork"
  expect plan(sample(), backups, at(2, 50)).pieces.is_empty()
}

expect plan(sample(), [], at(1, 90)) fails :no_backup
expect plan(sample(), [early], at(1, 19)) fails :no_backup
expect plan(sample(), [early], at(3, 121)) fails :range(70, 120)
expect plan(sample(), [early], at(4, 120)) fails :missing
