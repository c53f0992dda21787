# Notes

## Open questions about the spec
- **Does the follower hold the base backups?** The spec only has it list them. So it keeps a catalog
  of their labels and positions, and trusts that the files are kept somewhere else.
- **Who decides on a failover?** Not the follower. Any server may promote itself, if it names the
  next timeline's number. Of two that race for one number, the first wins.
- **What is "a moment" when a branch was later abandoned?** We take it to be the database as its
  users saw it then, so the plan goes to the abandoned branch. The times are the primary's own, since
  it may send its log late.
- **What may trimming remove?** The spec says both that acknowledged bytes survive and that there is
  trimming. Nothing goes until a technician gives a cutoff, and then every moment from the cutoff
  on stays restorable, as well as the protected points. Abandoned branches are trimmed like any other.
- **What if a promoted server has more log than the follower got?** Branching there would leave a
  hole, so it's refused. The server branches at the follower's end, and sends the rest on its new
  timeline. The old primary is then told to rewind to that branch, though it may share later bytes.

## Rules that must always hold
1. Bytes that were acknowledged survive a restart, and are never overwritten, even on an abandoned
   branch.
2. Once another server is promoted, the old primary can't add a byte.
3. A returning server is told exactly where its history diverged: it keeps nothing from an
   abandoned branch, and loses nothing that the current timeline shares.
4. A restore plan follows one line of ancestry, from a base backup to the target, with no gaps.
5. A restore to a moment has everything that was written by then, and nothing later.
6. Trimming never removes a piece needed to reach a protected restore point, or a moment from the
   cutoff on.
