# Reviews

## 2027-01-08, at 6429144 (after PRUNE)

One minor bug, of speed. No reply differed from what README.md and NOTES.md describe.

### What was tried
- About 5,900 random histories against the built program, compared with a separate model. They had forks, tied times, positions near 2^62, points, holds, reports, trims, prunes and kills.
- 6.8 GB of appends beside two readers and two technicians who trimmed and pruned, through 49 kills and stops. No acknowledged append or protected plan was lost, and no backup was listed twice.
- Strangers, wrong roles, odd numbers, names and times, an append that's cut off, and a slow client that half-closes during a PRUNE of 9,999 backups.
- The store's files cut short, altered, removed, replaced while in use and reached through a link, and two followers on one folder.
- A hold over 4,000 timelines with the largest appends. TRIM on a full (simulated) disk, after which appends worked again.

### Bug: a TRIM of many small appends takes over ten seconds (minor)
- **Input.** After `PROMOTE 1 - 0 2026-05-04T00:00:00Z`, send 1,500,000 appends of 200 bytes, dated a second apart. A primary that sends 17 a second makes that many in a day. Then send `BACKUP last 1 300000000 300000000` and `TRIM 2026-05-22T00:00:00Z`.
- **Right answer.** `OK 300000000` within ten seconds. The ticket on holds gives each command that long, and NOTES.md repeats the limit, with no exception for TRIM.
- **What it did.** It gave that reply after 18 s. A like trim took 37 s with 9,990 protected points spread over the log, each with its own backup, and 1.7 s with 200,000 appends. Appends meanwhile waited 0.13 s at most, so the harm is to a client that gives up after ten seconds.

### Known gaps, for the owner to decide
Each was reproduced, and all but 6 follow from README.md or NOTES.md. Unless it says otherwise, a case starts as the PRUNE ticket's do: rio has timeline 1, with four bytes appended each hour from 01:00 to 05:00 on 2026-05-04, and the backups `base`, `mid` and `new` at 0, 8 and 16.

1. **PRUNE can take the live database's last usable backup, and the technician then deletes its files.** The ticket's order of age asks for this, and the reply gives no warning. A hold with no end prevents it. Should PRUNE always keep a backup for the newest timeline's end?
   - After a failover: recife sends `PROMOTE 2 1 6` at 06:00 and appends at 07:00. `PRUNE 2` lists `base`, and keeps two backups of the abandoned branch. `PLAN 07:00` worked before, and now gives `ERR no-backup`.
   - After a slow backup: `TRIM 09:00`, and then `BACKUP slow 1 12 20` gives `OK`, though its log is already trimmed. `PRUNE 1` keeps only `slow`. `PLAN 05:00` worked before, and now gives `ERR trimmed`. `WINDOWS` is empty.
2. **The daily steps in README.md can take a reporting standby's backup.** After natal's `STANDBY 1 6`, send `HOLD week 04:00 -`, `TRIM 04:00` and `PRUNE 2`. The trim spares natal's log, but the prune lists `base`. natal's `PROMOTE 2 1 6` and its append are acknowledged, and `PLAN` for them gives `ERR no-backup`, inside the hold. With no report, it's `ERR trimmed`. Should a report keep its backup from PRUNE?
3. **Repeats around PRUNE.** A second `PRUNE 1` gives `OK 0`, so a lost reply loses the list of files. If rio then repeats `BACKUP mid 1 8 8`, as it may after a lost reply, `mid` is back, though its files may be gone. `PROTECT p 02:30` then relies on it.
4. **A journal that's cut short after a kill loses acknowledged writes.** recife was promoted, the follower killed, and the journal cut in rio's fourth append. It started with only a line in its log, even with `DATA_THERE=1`. The deposed rio could then append other bytes at position 12. After a clean stop, such a cut is refused.
5. **A trim can lose a moment that's after its cutoff.** Send `BACKUP odd 1 10 10`, `PROTECT p 1 10`, `TRIM 09:00`, `HOLD a 02:00 03:00`, `RELEASE p`, `TRIM 09:00` and `LIFT a`. `PLAN 02:30` works. `TRIM 00:00` gives `OK 0`, and `PLAN 02:30` then gives `ERR trimmed`. `PLAN 1 8` still works.
6. **Damaged log is noticed only when it's read.** In a store of 200,000 appends, I changed two bytes of a table file. `READ` gave `ERR down` there, but `WINDOWS` still listed the whole period, and `PLAN` and `PROTECT` accepted a target past the damage. So a monitor that calls `WINDOWS` may not see it. Should something read the log through regularly?

Three more were reproduced, which the owner has already decided to keep:
- A deposed server's false backup label makes TRIM give up real log. It now also makes `PRUNE 1` list every real backup for deletion.
- A server that lost a promotion, and wrote anyway, is told by REWIND to keep those bytes.
- A promotion that's dated at the failover leaves the new primary's late log out of earlier moments.
