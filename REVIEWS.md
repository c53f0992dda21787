# Reviews

## 2027-01-08, at 6429144 (after PRUNE)

One minor bug, of speed. No reply differed from what README.md and NOTES.md describe.

### What was tried
- About 5,900 random histories against the built program, compared with a separate model. They had forks, tied times, positions near 2^62, points, holds, reports, trims, prunes and kills.
- 6.8 GB of appends beside two readers and two technicians who trimmed and pruned, through 49 kills and stops. No acknowledged append or protected plan was lost, and no backup was listed twice.
- Strangers, wrong roles, odd numbers, names and times, an append that's cut off, and a slow client that half-closes during a PRUNE of 9,999 backups.
- The store's files cut short, altered, removed, replaced while in use and reached through a link, and two followers on one folder.
- A hold over 4,000 timelines with the largest appends. TRIM on a full (simulated) disk, after which appends worked again.

### Bug: a TRIM of many small appends takes over ten seconds (minor)
- **Input.** After `PROMOTE 1 - 0 2026-05-04T00:00:00Z`, send 1,500,000 appends of 200 bytes, dated a second apart. A primary that sends 17 a second makes that many in a day. Then send `BACKUP last 1 300000000 300000000` and `TRIM 2026-05-22T00:00:00Z`.
- **Right answer.** `OK 300000000` within ten seconds. The ticket on holds gives each command that long, and NOTES.md repeats the limit, with no exception for TRIM.
- **What it did.** It gave that reply after 18 s. A like trim took 37 s with 9,990 protected points spread over the log, each with its own backup, and 1.7 s with 200,000 appends. Appends meanwhile waited 0.13 s at most, so the harm is to a client that gives up after ten seconds.

### Known gaps, for the owner to decide
Each was reproduced, and all but 6 follow from README.md or NOTES.md. Unless it says otherwise, a case starts as the PRUNE ticket's do: rio has timeline 1, with four bytes appended each hour from 01:00 to 05:00 on 2026-05-04, and the backups `base`, `mid` and `new` at 0, 8 and 16.

1. **PRUNE can take the live database's last usable backup, and the technician then deletes its files.** The ticket's order of age asks for this, and the reply gives no warning. A hold with no end prevents it. Should PRUNE always keep a backup for the newest timeline's end?
   - After a failover: recife sends `PROMOTE 2 1 6` at 06:00 and appends at 07:00. `PRUNE 2` lists `base`, and keeps two backups of the abandoned branch. `PLAN 07:00` worked before, and now gives `ERR no-backup`.
   - After a slow backup: `TRIM 09:00`, and then `BACKUP slow 1 12 20` gives `OK`, though its log is already trimmed. `PRUNE 1` keeps only `slow`. `PLAN 05:00` worked before, and now gives `ERR trimmed`. `WINDOWS` is empty.
2. **The daily steps in README.md can take a reporting standby's backup.** After natal's `STANDBY 1 6`, send `HOLD week 04:00 -`, `TRIM 04:00` and `PRUNE 2`. The trim spares natal's log, but the prune lists `base`. natal's `PROMOTE 2 1 6` and its append are acknowledged, and `PLAN` for them gives `ERR no-backup`, inside the hold. With no report, it's `ERR trimmed`. Should a report keep its backup from PRUNE?
3. **Repeats around PRUNE.** A second `PRUNE 1` gives `OK 0`, so a lost reply loses the list of files. If rio then repeats `BACKUP mid 1 8 8`, as it may after a lost reply, `mid` is back, though its files may be gone. `PROTECT p 02:30` then relies on it.
4. **A journal that's cut short after a kill loses acknowledged writes.** recife was promoted, the follower killed, and the journal cut in rio's fourth append. It started with only a line in its log, even with `DATA_THERE=1`. The deposed rio could then append other bytes at position 12. After a clean stop, such a cut is refused.
5. **A trim can lose a moment that's after its cutoff.** Send `BACKUP odd 1 10 10`, `PROTECT p 1 10`, `TRIM 09:00`, `HOLD a 02:00 03:00`, `RELEASE p`, `TRIM 09:00` and `LIFT a`. `PLAN 02:30` works. `TRIM 00:00` gives `OK 0`, and `PLAN 02:30` then gives `ERR trimmed`. `PLAN 1 8` still works.
6. **Damaged log is noticed only when it's read.** In a store of 200,000 appends, I changed two bytes of a table file. `READ` gave `ERR down` there, but `WINDOWS` still listed the whole period, and `PLAN` and `PROTECT` accepted a target past the damage. So a monitor that calls `WINDOWS` may not see it. Should something read the log through regularly?

Three more were reproduced, which the owner has already decided to keep:
- A deposed server's false backup label makes TRIM give up real log. It now also makes `PRUNE 1` list every real backup for deletion.
- A server that lost a promotion, and wrote anyway, is told by REWIND to keep those bytes.
- A promotion that's dated at the failover leaves the new primary's late log out of earlier moments.

## 2027-01-08, at e594b62 (a second look)

Four bugs, one of them in README.md's instructions. The follower lost no acknowledged byte, and gave no wrong plan.

### What was tried
- README.md's daily steps, for 20 days from a fresh store, with three schedules of backups.
- Going on appending and trimming after damage to a file, and copying the folder of a running follower.
- Trims with an earlier cutoff than the last, of 16 GiB, and under 10,000 plans that each cross 10,000 timelines.
- These showed nothing wrong:
  - Folders from four earlier builds, after a kill and after a stop, and going back to those builds.
  - 20 take-overs (`STET_TAKE_OVER`) in mid-stream.
  - Three servers, with two connections each, that raced through 5,500 promotions and 38,000 appends.
  - 20,000 pipelined appends whose bytes look like requests.
  - 2,000 silent strangers, and 200 clients that never read their listings, with 256 MB of memory.
  - Times at the years 0, 1969 and 9999, and servers' names with accents, spaces, `+` and `%`.

### Bugs, worst first

**1. On a new follower, the steps in "Keeping the last seven days" delete backups that those days need.**
- **Input.** Promote at 12:00 on 2026-05-04, record the backup `first`, append every hour, and record a backup at 02:00 each night. Follow the four steps at 09:00 each day. Step 1 gives `ERR missing` for the first week, which skips only step 2.
- **Right answer.** Every moment of the last seven days since the promotion stays restorable. The ticket on holds asked for steps that do that.
- **What it did.** On 11 May, `PRUNE 7` listed `first` for deletion, which lost 14 hours of that week. With one extra backup on 9 May, up to 41 hours were missing, and no hold was accepted until 17 May. With two backups a night, none was ever accepted: on 24 May, step 1 still gave `ERR no-backup`, and `WINDOWS` went back only 79 hours. Each reply was right by its own rule.

**2. A TRIM that meets damaged log panics, and so does each one after it.**
- **Input.** After `PROMOTE 1 - 0 2026-05-04T00:00:00Z` and `BACKUP base 1 0 0`, send 12,000 appends of 8,192 bytes, dated a second apart. Stop the follower, flip one bit in the middle of the lowest-numbered `store/*.table` of over 1 MB, and start it. Send `BACKUP z 1 98304000 98304000` and `TRIM 2026-05-04T04:00:00Z`.
- **Right answer.** `OK 98304000`, since nothing needs the damaged log, or at least the `ERR down` that README.md gives for a failed disk.
- **What it did.** It logged a panic (`damaged_row`), and reset the connection with no reply. The trim had taken effect, since `READ 1 0 1` gave `ERR trimmed`. A repeat was reset too, even after a restart. Gap 1 below has what follows.

**3. With the quotas full, a TRIM holds up the primary's appends for up to 26 seconds (minor).**
- **Input.** For n from 1 to 10,000, promote timeline n from n − 1 at position n, dated 2n seconds into 2026-05-04, and append three bytes a second later. Send `BACKUP base 1 1 1`, and protect `10000 10001` under 10,000 names. Then trim to 01:23:20, 02:46:40 and 04:10:00, restart, and trim to 05:16:40 and 05:33:20.
- **Right answer.** Each within ten seconds, as the ticket on holds requires "with every quota full".
- **What it did.** They took 5, 14, 14, 15 and 26 s. Unlike in the first review's slow trim, an append waited all that time.

**4. A TRIM to a moment that's already trimmed leaves older log that nothing needs (minor).**
- **Input.** Start as the PRUNE ticket's cases do. Send `HOLD audit 01:30 03:00`, `TRIM 09:00`, `LIFT audit` and `TRIM 03:00`.
- **Right answer.** `OK 9`. README.md has TRIM remove what no point, hold, report or moment from the cutoff on needs, and that's all that the hold kept.
- **What it did.** `OK 0`, and `READ 1 0 9` still gave the bytes. The earlier cutoff `TRIM 02:30` then gave `OK 8`. A released point's log stays in the same way.

### Known gaps, for the owner to decide
Each was reproduced.

1. **One damaged bit in old log later stops all appends.** README.md says only that such log may still be counted as restorable. After bug 2's damage, about 570 MB more was acknowledged, and then appends got `ERR down`. Neither trimming the damaged log nor a restart helped. `WINDOWS`, `BACKUP` and `PROMOTE` still gave `OK`, so until something reads that log or appends stop, only the follower's own log tells. Should a technician have a way to give up damaged log?
2. **A plain copy of a running follower's folder may not open.** README.md says to "back up its folder", and not how. Of 25 copies by `cp -a` during appends, all ended with status 0, and 7 were then refused at startup for a missing or damaged table. Should README.md say to stop it first, or name `stet deploy backup` (not tried)?
3. **A failback can strand a standby whose report stands.** Start as the PRUNE ticket's cases do. recife sends `PROMOTE 2 1 6` at 06:00, and appends two bytes at 07:00. natal sends `STANDBY 2 8`, and `TRIM 07:00` gives `OK 14`. rio, which has no report, sends `PROMOTE 3 1 20` at 08:00. `REWIND 2 8` then lists `piece 1 6 20`, which `READ` refuses as trimmed. Should such a promotion be refused, or warned of?
4. **The limits on a machine are understated.**
   - The first review's slow TRIM doesn't need small appends: 15 GiB of the largest took 40 s, while appends went on.
   - Bug 3's store took 2.5 GB of memory, where NOTES.md says about 1.4 GB. With `STET_MEMORY=2G`, it panicked at startup.
   - 16 GiB of log kept 310 files open, and wouldn't start under a hard limit of 128. A store that outgrows the limit answers appends with `ERR down`. README.md doesn't mention this.
