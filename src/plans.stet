// Works out how to restore the database to a point.
import ./pieces { has_byte }
import ./positions { Piece, Point, Position }
import ./refusal { Refusal }
import ./tree { has_no_gaps, Tree }

// The name of a backup, a protected point or a hold. It can be a path or a URL.
pub type Name = Text where 1 <= it.size <= 256 and it.bytes.all(c => c is '!'..='~')

// A copy of the database, which is kept somewhere else. It was taken while the log grew from
// `start` to `end`, so it's only consistent once that much has been replayed on top of it.
pub data Backup { name: Name, start: Position, end: Point } where start <= end.position

// Restore the backup, and then replay the pieces in order.
pub data Plan { target: Point, backup: Backup, pieces: List<Piece> }

// Whether all of the history in a backup is the target's history too.
pub spec fn leads_to(tree: Tree, backup: Backup, target: Point) -> Bool {
  backup.end.position <= target.position and every position in 0..backup.end.position {
    tree.owner(backup.end.timeline, position) == tree.owner(target.timeline, position)
  }
}

// Whether a plan goes from a backup of its target's own past, along the target's line, with no
// gaps.
pub spec fn Plan.reaches_target(self, tree: Tree) -> Bool {
  leads_to(tree, @backup, @target)
    and has_no_gaps(@pieces, @backup.start, @target.position)
    and every piece in @pieces { tree.is_on_line(piece, @target.timeline) }
}

fn is_base_for(tree: Tree, backup: Backup, target: Point) -> Bool {
  claim result == leads_to(tree, backup, target)

  backup.end.position <= target.position
    and tree.shared_until(backup.end, target.timeline) == backup.end.position
}

// Of the backups that lead to a target, returns the one with the least log to replay.
fn nearest_backup(tree: Tree, backups: [Backup], target: Point) -> Backup? {
  claim if result is some(nearest) { backups.has(nearest) and leads_to(tree, nearest, target) }
  claim every backup in backups {
    if leads_to(tree, backup, target) { result is some(nearest) and nearest.start >= backup.start }
  }

  backups.sorted_by(backup => backup.start).last_where(backup => is_base_for(tree, backup, target))
}

pub fn plan(tree: Tree, backups: [Backup], target: Point) -> Plan {
  // **Ancestry.** A plan starts from a backup of the target's own past, and uses only its line.
  claim if succeeds {
    result.target == target
      and backups.has(result.backup)
      and leads_to(tree, result.backup, target)
      and every piece in result.pieces { tree.is_on_line(piece, target.timeline) }
  }

  // **No gaps.** It replays every byte from the backup's start to the target, once and in order.
  claim if succeeds {
    has_no_gaps(result.pieces, result.backup.start, target.position)
  }

  // There's a plan for every point that some backup leads to.
  claim if tree.has(target) and any backup in backups { leads_to(tree, backup, target) } {
    succeeds
  }

  tree.timeline(target.timeline).check_reaches(target.position)
  backup = nearest_backup(tree, backups, target) else fail Refusal.no_backup
  Plan { target, backup, pieces: tree.pieces(backup.start, target) }
}

// A plan's pieces have each byte of the line from its backup's start to its target, and no others.
pub proof fn pieces_have_just_the_line(restore: Plan, tree: Tree) {
  require restore.reaches_target(tree)

  claim every position in restore.backup.start..restore.target.position {
    has_byte(restore.pieces, tree.owner(restore.target.timeline, position), position)
  }

  claim every piece in restore.pieces {
    restore.backup.start <= piece.start and piece.end <= restore.target.position
  }
}
