// Works out how to restore the database to a point.
import ./positions { Piece, Point, Position }
import ./refusal { Refusal }
import ./tree { has_no_gaps, Tree }

// The name of a backup or a restore point. It can be a path or a URL.
pub type Name = Text where 1 <= it.size <= 256 and it.bytes.all(c => c is '!'..='~')

// A copy of the database, which is kept somewhere else. It was taken while the log grew from
// `start` to `end`, so it's only consistent once that much has been replayed on top of it.
pub data Backup { name: Name, start: Position, end: Point } where start <= end.position

// Restore the backup, and then replay the pieces in order.
pub data Plan { target: Point, backup: Backup, pieces: List<Piece> }

// Whether all of the history in a backup is the target's history too.
spec fn leads_to(tree: Tree, backup: Backup, target: Point) -> Bool {
  backup.end.position <= target.position and every position in 0..backup.end.position {
    tree.owner(backup.end.timeline, position) == tree.owner(target.timeline, position)
  }
}

fn is_base_for(tree: Tree, backup: Backup, target: Point) -> Bool {
  claim result == leads_to(tree, backup, target)

  backup.end.position <= target.position
    and tree.shared_until(backup.end, target.timeline) == backup.end.position
}

// Of the backups that lead to a target, returns the one with the least log to replay.
fn nearest_backup(tree: Tree, backups: [Backup], target: Point) -> Backup? {
  claim if result is some(nearest) { backups.has(nearest) and leads_to(tree, nearest, target) }
  claim every backup in backups {
    if leads_to(tree, backup, target) { result is some(nearest) and nearest.start >= backup.start }
  }

  backups.sorted_by(backup => backup.start).last_where(backup => is_base_for(tree, backup, target))
}

pub fn plan(tree: Tree, backups: [Backup], target: Point) -> Plan {
  // **Ancestry.** A plan starts from a backup of the target's own past, and uses only its line.
  claim if succeeds {
    result.target == target
      and backups.has(result.backup)
      and leads_to(tree, result.backup, target)
      and every piece in result.pieces { tree.is_on_line(piece, target.timeline) }
  }

  // **No gaps.** It replays every byte from the backup's start to the target, once and in order.
  claim if succeeds {
    has_no_gaps(result.pieces, result.backup.start, target.position)
  }

  // There's a plan for every point that some backup leads to.
  claim if tree.has(target) and any backup in backups { leads_to(tree, backup, target) } {
    succeeds
  }

  tree.timeline(target.timeline).check_reaches(target.position)
  backup = nearest_backup(tree, backups, target) else fail Refusal.no_backup
  Plan { target, backup, pieces: tree.pieces(backup.start, target) }
}
