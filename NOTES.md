# Notes

## Rules that must always hold
1. Bytes that were acknowledged survive a restart, and are never overwritten, even on an abandoned
   branch.
2. Once another server is promoted, the old primary can't add a byte.
3. A returning server is told exactly where its history diverged: it keeps nothing from an
   abandoned branch, and loses nothing that the current timeline shares.
4. A restore plan follows one line of ancestry, from a base backup to the target, with no gaps.
5. A restore to a settled moment has everything that was written by then, and nothing later. For an
   unsettled one, it has what has arrived so far. Bytes count as written at their append's time.
6. Trimming never removes a piece needed to reach a protected restore point, or a moment from the
   cutoff on. That doesn't cover a later branch from log that was trimmed while no report covered
   it, as when a server with no report is promoted.
7. Once protecting a moment is accepted, no later append or promotion changes which position that
   moment means.
8. Until that point is released, its plan restores the database as it was at that moment, whatever
   is trimmed.
9. A protected point's plan is never replaced, and a trimmed byte never counts as stored again.
10. While a server's report stands, no trim removes log that it needs in order to catch up.
11. While its report stands, no trim removes log needed to restore its reported position, or any
    position that it would reach by catching up. So promoting it from there loses no restore to a
    trim that ran in that time.
12. An accepted report survives a restart, and stands until that server reports again, is promoted
    or is dismissed.
13. A settled moment is in a listed window exactly when PLAN would restore it.
14. While a hold stands, nothing that's trimmed, forgotten, pruned, released or dismissed makes a
    restorable moment in its period unrestorable.
15. An accepted hold survives a restart, and stands unchanged until it's lifted.
16. PRUNE's reply lists exactly the backups that left the catalog.
17. PRUNE never takes out one of the newest `count` backups.
18. After a crash, a PRUNE has happened either wholly or not at all, and wholly if it was answered.
19. If the newest timeline's end, or any of a reporting standby's positions, can be restored before a
    PRUNE, it can be afterwards. Those are the one that it reported, and each that it would pass as
    it rewinds and catches up.
20. Apart from the newest `count`, a PRUNE leaves only backups that a protected point, a hold, a
    report or the newest timeline's end needs.
21. README.md's daily steps lose no restorable moment of the last seven days, and free what's older.
    src/daily_steps.tests follows them, so change the two together.
22. Damaged log never leaves a request without a reply. A command that meets it answers `ERR down`,
    unless it can finish.

## Other rules that a user would notice
- The follower doesn't decide on a failover. Any server may promote itself, if it names the next
  timeline's number, and of two that race for it, the first wins. A deposed server may be promoted
  again, since that's how a failback works.
- The follower holds only a catalog of the base backups. Their labels are trusted, from any server,
  even a deposed one, and the next trim gives up log on the strength of them.
- REWIND takes the caller's word for its timeline, and so does STANDBY. A server that wrote after a
  refused promotion must ask about the place where it branched.
- Bytes are dated by their append, with the primary's own time. A new primary can't branch past the
  follower's end, or date the rest of its log before its promotion. So unless it dates that at the
  follower's `latest`, a settled moment in between is restored without the rest. The old primary is
  told to rewind to the branch, though it may share later bytes.
- A moment means the database as its users saw it then, even if that branch was later abandoned.
- Nothing is trimmed until a technician gives a cutoff. Abandoned branches are trimmed like any other.
- On a full disk, BACKUP, PROTECT, HOLD and STANDBY get `ERR down`. The reserve is for freeing
  space, by FORGET, PRUNE, RELEASE, LIFT, DISMISS and TRIM.
- If another program takes the space that the store gives up from its reserve, about a megabyte is
  left. A PRUNE of more names than that holds (2,000 of the longest fit, and 4,000 don't) then gets
  `ERR down`, and changes nothing. A higher count takes out fewer.
- `ERR down` closes the connection, so requests that were sent behind that one aren't run. A write
  that's stopped for any other reason, such as a panic, gets `ERR down` too.
- STANDBY checks only the log that a server lacks, so it may accept a position that an earlier trim
  made unrestorable. PLAN for that position tells.
- If the follower's clock is set back, PLAN may refuse a settled moment as `future`. WINDOWS then
  leaves it out, and HOLD refuses a period that has it. A standing hold still keeps its log and its
  backup, since it can be restored again once the clock is right.
- A hold covers moments. A position that no moment of its period means, such as one in the middle
  of an append, may lose its last backup to FORGET.
- A point that an older build protected too early means the position that it lists, which may stop
  short of the moment that was asked for.
- STANDBYS orders names by their bytes, before they're encoded. DISMISS decodes its name, and one
  that can't be decoded is a malformed line.
- Any server may report, even the primary or one that was dismissed. A report outlasts its server's
  token.
- A moment covers whole appends, so a primary that batches its log makes restores by time coarser.
  A restore by position can stop at any byte, and the follower doesn't know where records end.
- To PLAN and TRIM, a moment after the last append means the end of the log that has arrived so far.
- Times are cut to whole microseconds, and a leap second is read as the second after it.
- If appends or a promotion share a time, that moment means the last of them.
- Times never go back, even across a failover. A primary whose clock is behind can use the time in
  `ERR backdated`, which is never refused as being in the future.
- A repeated append has the same position and bytes as an earlier one that's still stored, and keeps
  that one's time, so it settles no moment. A deposed server's repeat is refused.
- A point on a timeline lies between that timeline's own start and end. For an earlier position, name
  the ancestor. Only REWIND accepts a position past the end.
- A plan uses the backup that leaves the least to replay. A backup that ran past a fork is of no use
  to the other branch.
- Only a target that can be restored now can be protected, and it keeps the plan that it had then.
- FORGET is refused only for a protected point's backup, or one that a held moment can't do without.
  So it can leave other moments, or a standby's position, without one. Trimming never forgets a
  backup.
- PRUNE goes by the way that a standby would take at that time. A later failover may send it back to
  a position whose backup has gone.
- The newest `count` are counted over the whole catalog, including backups that would have stayed
  anyway, and those that restore nothing.
- A trim keeps all of a line that was in use since the cutoff, if no backup of it ended by then. It
  also keeps the byte after each protected point, so that the point can still be found by its time.
  If that byte was trimmed already, its append stays on disk, unreadable, for the same purpose. So
  does an append that dates a held moment.
- A trim with an earlier cutoff than the last one brings nothing back. It still frees the append
  that a released point or a lifted hold was keeping, so its moments may be forgotten.
- A server may branch from trimmed log, but its timeline can't be restored until it has a new backup.
  REWIND may likewise list pieces that READ then refuses as trimmed.
- If a crash interrupts a trim, the next trim frees the rest of its space. Trimming isn't a secure
  erase: the bytes can stay in the store's files until those are merged.
- A protected point's plan is held in memory, with a piece for each failover since its backup. With
  one backup and the quotas of timelines and points both full, that comes to about 1.4 GB.
- WINDOWS and HOLD read the first and last append of each window, and writes wait for a HOLD. With
  512 KiB appends that's about a millisecond a window, so 10,000 such windows, which hold 10 GB of
  log, would take about the whole ten seconds that a command may.
- While a hold stands, PRUNE reads up to three appends for each run of log that only its older
  backups restore. With 512 KiB appends, 10,000 such runs took 7.4 seconds.
- Writes wait for a PRUNE. With 10,000 timelines and backups and 5,000 reports, that's about two
  seconds.
- TIMELINES percent-encodes a writer's name, and all times in replies are in UTC.
- A connection is closed after ten idle minutes, or if a request takes over a minute to arrive or its
  line is over 1,024 bytes.
