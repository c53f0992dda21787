# Notes

## Rules that must always hold
1. Bytes that were acknowledged survive a restart, and are never overwritten, even on an abandoned
   branch.
2. Once another server is promoted, the old primary can't add a byte.
3. A returning server is told exactly where its history diverged: it keeps nothing from an
   abandoned branch, and loses nothing that the current timeline shares.
4. A restore plan follows one line of ancestry, from a base backup to the target, with no gaps.
5. A restore to a settled moment has everything that was written by then, and nothing later. For an
   unsettled one, it has what has arrived so far. Bytes count as written at their append's time.
6. Until a protected point is released, its plan is never replaced, and no trim removes a piece of
   it. If it was protected as a moment, no later append or promotion changes which position that
   moment means, so the plan goes on restoring the database as it was then.
7. Trimming never removes a piece needed to reach a moment from the cutoff on. That doesn't cover a
   later branch from log that was trimmed while no report covered it, as when a server with no
   report is promoted.
8. A trimmed byte never counts as stored again.
9. An accepted report or hold survives a restart. A report stands until its server reports again, is
   promoted or is dismissed, and a hold stands unchanged until it's lifted.
10. While a server's report stands, no trim removes log that it needs in order to catch up, or that's
    needed to restore its reported position or any that it would reach by catching up. So promoting
    it from there loses no restore to a trim that ran in that time.
11. A settled moment is in a listed window exactly when PLAN would restore it.
12. While a hold stands, nothing that's trimmed, forgotten, pruned, released or dismissed makes a
    restorable moment in its period unrestorable.
13. PRUNE leaves the newest `count` backups. Of the others, it leaves only those that a protected
    point, a hold, a report or the newest timeline's end needs.
14. If the newest timeline's end, or any of a reporting standby's positions, can be restored before a
    PRUNE, it can be afterwards. Those are the one that it reported, and each that it would pass as
    it rewinds and catches up.
15. PRUNE's reply lists exactly the backups that left the catalog. After a crash, it has happened
    either wholly or not at all, and wholly if it was answered.
16. README.md's daily steps lose no restorable moment of the last seven days, and free what's older.
    src/daily_steps.tests follows them, so change the two together.
17. Damaged log never leaves a request without a reply. A command that meets it answers `ERR down`,
    unless it can finish.

## Other rules that a user would notice

### Servers and their log
- The follower doesn't decide on a failover. Any server may promote itself, and of two that race,
  the first wins. A deposed server may be promoted again, since that's how a failback works.
- If a new primary sends the rest of its log on its own timeline, the old primary is told to rewind
  to the branch, though it may share later bytes.
- A repeated append has the same position and bytes as an earlier one that's still stored, and keeps
  that one's time, so it settles no moment. A deposed server's repeat is refused.
- A point on a timeline lies between that timeline's own start and end. For an earlier position, name
  the ancestor. Only REWIND and STANDBY accept a position past the end.
- REWIND lists what a server lacks whether or not that has been trimmed.
- Any server may report, even the primary or one that was dismissed. A report outlasts its server's
  token.

### Times
- Times are cut to whole microseconds, and a leap second is read as the second after it.
- Times never go back, even across a failover. A primary whose clock is behind can use the time in
  `ERR backdated`, which is never refused as being in the future.
- If appends or a promotion share a time, that moment means the last of them.
- To PLAN and TRIM, a moment after the last append means the end of the log that has arrived so far.
- A moment covers whole appends, so a primary that batches its log makes restores by time coarser.
  A restore by position can stop at any byte, and the follower doesn't know where records end.
- If the follower's clock is set back, PLAN may refuse a settled moment as `future`. WINDOWS then
  leaves it out, and HOLD refuses a period that has it. A standing hold still keeps its log and its
  backup, since it can be restored again once the clock is right.

### Backups and plans
- A plan uses the backup that leaves the least to replay. A backup that ran past a fork is of no use
  to the other branch.
- Only a target that can be restored now can be protected.
- A point that an older build protected too early means the position that it lists, which may stop
  short of the moment that was asked for.
- A hold covers moments. A position that no moment of its period means, such as one in the middle
  of an append, may lose its last backup to FORGET.
- PRUNE's newest `count` are counted over the whole catalog, including backups that would have
  stayed anyway, and those that restore nothing.

### Trimming
- Abandoned branches are trimmed like any other. Trimming never forgets a backup.
- A trim keeps all of a line that was in use since the cutoff, if no backup of it ended by then. It
  also keeps the byte after each protected point, so that the point can still be found by its time.
  If that byte was trimmed already, its append stays on disk, unreadable, for the same purpose. So
  does an append that dates a held moment.
- A trim with an earlier cutoff than the last one still frees the append that a released point or a
  lifted hold was keeping, so its moments may be forgotten.
- If a crash interrupts a trim, the next trim frees the rest of its space. Trimming isn't a secure
  erase: the bytes can stay in the store's files until those are merged.

### A full disk
- On a full disk, BACKUP, PROTECT, HOLD and STANDBY get `ERR down`. The reserve is for freeing
  space, by FORGET, PRUNE, RELEASE, LIFT, DISMISS and TRIM.
- If another program takes the space that the store gives up from its reserve, about a megabyte is
  left. A PRUNE of more names than that holds (2,000 of the longest fit, and 4,000 don't) then gets
  `ERR down`, and changes nothing. A higher count takes out fewer.

### Connections and replies
- A connection is closed after ten idle minutes, or if a request takes over a minute to arrive or its
  line is over 1,024 bytes.
- A write that's stopped for any reason, such as a panic, gets `ERR down`. Requests that were sent
  behind one that gets `ERR down` aren't run.
- TIMELINES percent-encodes a writer's name, and all times in replies are in UTC.
- STANDBYS orders names by their bytes, before they're encoded. DISMISS decodes its name, and one
  that can't be decoded is a malformed line.
