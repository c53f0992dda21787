// What the lines of any tree have in common.
part of tree

// This is why no server is told to rewind to before the log began.
pub proof fn lines_begin_together(tree: Tree, line: TimelineId) {
  require line <= tree.timelines.size

  claim tree.timelines[0].start <= tree.timelines[line - 1].start
  claim every position in -1..tree.timelines[0].start { tree.owner(line, position) == 1 }
  decreases line

  if tree.timelines[line - 1].parent is some(parent) { lines_begin_together(tree, parent) }
}

proof fn lines_that_share_a_byte_share_its_past(tree: Tree, point: Point, line: TimelineId) {
  require point.timeline <= tree.timelines.size and line <= tree.timelines.size

  spec last = point.position - 1
  claim tree.has_same_past(point, line)
    == (tree.owner(point.timeline, last) == tree.owner(line, last))

  decreases point.timeline + line

  if point.timeline > line and tree.timelines[point.timeline - 1].parent is some(parent) {
    lines_that_share_a_byte_share_its_past(tree, Point { ..point, timeline: parent }, line)
  } else if tree.timelines[line - 1].parent is some(parent) {
    lines_that_share_a_byte_share_its_past(tree, point, parent)
  }
}

pub proof fn owners_have_the_same_past(tree: Tree, line: TimelineId) {
  require line <= tree.timelines.size

  claim every position: Position, earlier: Position {
    if earlier <= position {
      tree.owner(tree.owner(line, position), earlier) == tree.owner(line, earlier)
    }
  }

  decreases line

  if tree.timelines[line - 1].parent is some(parent) { owners_have_the_same_past(tree, parent) }
}
