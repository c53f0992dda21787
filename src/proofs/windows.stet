// Why the stretches that can be restored give the moments that can.
part of windows

// Whether a tree and a list of backups are those of a valid state.
pub spec fn are_current(state: State, tree: Tree, backups: [Backup]) -> Bool {
  is_valid(state)
    and state.has_tree(tree)
    and identical(backups, state.backups.entries().map(((_, backup)) => backup))
}

pub proof fn the_catalog_restores_what_can_be(state: State, tree: Tree, backups: [Backup]) {
  require are_current(state, tree, backups)

  claim stretches.are_in_bounds(tree, backups)
  claim every point: Point {
    stretches.restores(state, tree, backups, point) == can_restore(state, tree, point)
  }
}
