# Notes

## Open questions about the spec
- **Should a trim leave room for a standby that's behind?** The follower doesn't know where standbys
  are. If one is promoted from before the backup that a trim relied on, its appends are acknowledged,
  but `PLAN` says `ERR trimmed` until it has a backup of its own, and those moments stay lost. We
  accept that promotion, since refusing it would leave no primary. The alternative is to keep the log
  from one more backup. For now, choose a cutoff that every standby has passed.
- **Should a server whose promotion was refused be able to rewind from that timeline?** REWIND takes
  the caller's word for its timeline. One that lost a race for a number, but wrote under it anyway,
  is told to keep bytes that aren't the winner's. It has to ask about the place where it branched.
  The alternative is for REWIND to name that place too, so that the follower can check it.
- **What should work when the disk is full?** FORGET, RELEASE and TRIM draw on a small reserve, but
  BACKUP and PROTECT get `ERR down`. So a technician can't protect a point before the trim that frees
  space, or list the backup that would let it free more. They could use the reserve too, but might
  then leave none for the trim.
- **Does the follower hold the base backups?** The spec only has it list them. So it keeps a catalog
  of their labels and positions, and trusts that the files are kept somewhere else. Any server can
  add to it, even a deposed one, and the next trim then gives up the log before that backup. The
  alternative is to trim only on backups that a technician has confirmed.
- **Who decides on a failover?** Not the follower. Any server may promote itself, if it names the
  next timeline's number. Of two that race for one number, the first wins. A deposed server is told
  the newest number, so it can take over again unless its token is withdrawn.
- **What is "a moment" when a branch was later abandoned?** We take it to be the database as its
  users saw it then, so the plan goes to the abandoned branch. The times are the primary's own, since
  it may send its log late.
- **What may trimming remove?** The spec says both that acknowledged bytes survive and that there is
  trimming. Nothing goes until a technician gives a cutoff, and then every moment from the cutoff
  on stays restorable, as well as the protected points. Abandoned branches are trimmed like any other.
- **What if a promoted server has more log than the follower got?** Branching there would leave a
  hole, so it's refused. The server branches at the follower's end, and sends the rest on its new
  timeline. The old primary is then told to rewind to that branch, though it may share later bytes.
  The rest can't be dated before the promotion, so a settled moment in between is restored without
  it. To avoid that, date the promotion at the follower's `latest`, and send the rest at its own times.
- **What about a moment that was protected before it was settled?** Older versions allowed that, and
  such a point may stop short of its moment. Points are saved as positions, without their times, so
  the follower can't tell which those are, and leaves them alone. A technician can compare `POINT`
  with `PLAN` for the moment, and protect it again if that log is still there.

## Rules that must always hold
1. Bytes that were acknowledged survive a restart, and are never overwritten, even on an abandoned
   branch.
2. Once another server is promoted, the old primary can't add a byte.
3. A returning server is told exactly where its history diverged: it keeps nothing from an
   abandoned branch, and loses nothing that the current timeline shares.
4. A restore plan follows one line of ancestry, from a base backup to the target, with no gaps.
5. A restore to a settled moment has everything that was written by then, and nothing later. For an
   unsettled one, it has what has arrived so far. Bytes count as written at their append's time.
6. Trimming never removes a piece needed to reach a protected restore point, or a moment from the
   cutoff on. That doesn't cover a branch that's started later, from log that's already trimmed.
7. Once protecting a moment is accepted, no later append or promotion changes which position that
   moment means.
8. Until that point is released, its plan restores the database as it was at that moment, whatever
   is trimmed.
9. A protected point's plan is never replaced, and a trimmed byte never counts as stored again.

## Other rules that a user would notice
- A moment covers whole appends, so a primary that batches its log makes restores by time coarser.
  A restore by position can stop at any byte, and the follower doesn't know where records end.
- To PLAN and TRIM, a moment after the last append means the end of the log that has arrived so far.
- Times are cut to whole microseconds, and a leap second is read as the second after it.
- If appends or a promotion share a time, that moment means the last of them.
- Times never go back, even across a failover. A primary whose clock is behind can use the time in
  `ERR backdated`, which is never refused as being in the future.
- A repeated append has the same position and bytes as an earlier one that's still stored, and keeps
  that one's time, so it settles no moment. A deposed server's repeat is refused.
- A point on a timeline lies between that timeline's own start and end. For an earlier position, name
  the ancestor. Only REWIND accepts a position past the end.
- A plan uses the backup that leaves the least to replay. A backup that ran past a fork is of no use
  to the other branch.
- Only a target that can be restored now can be protected, and it keeps the plan that it had then.
- FORGET is refused only for a protected point's backup, so it can leave other moments without one.
  Trimming never forgets a backup.
- A trim keeps all of a line that was in use since the cutoff, if no backup of it ended by then. It
  also keeps the byte after each protected point, so that the point can still be found by its time.
  If that byte was trimmed already, its append stays on disk, unreadable, for the same purpose.
- A trim with an earlier cutoff than the last one brings nothing back. It still frees the append
  that a released point was holding, so that point's moment may be forgotten.
- A server may branch from trimmed log, but its timeline can't be restored until it has a new backup.
  REWIND may likewise list pieces that READ then refuses as trimmed.
- If a crash interrupts a trim, the next trim frees the rest of its space. Trimming isn't a secure
  erase: the bytes can stay in the store's files until those are merged.
- A protected point's plan is held in memory, with a piece for each failover since its backup. With
  one backup and the quotas of timelines and points both full, that comes to about 1.4 GB.
- TIMELINES percent-encodes a writer's name, and all times in replies are in UTC.
- A connection is closed after ten idle minutes, or if a request takes over a minute to arrive or its
  line is over 1,024 bytes.
