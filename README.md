# Forked log follower

The follower lets a court's technicians restore their filing database to an earlier moment, even after several failovers. It's a TCP server, to which the database's primary sends its write log as that grows.

When another server takes over, it may not have all that the old primary wrote, so the history forks. The follower keeps every branch, which it calls a *timeline*. It shuts out the deposed primary, and tells that server how far to rewind when it returns. Given a moment or a position in the log, it lists a *plan*: the base backup to start from, and the pieces of log to replay on it. It stores the log itself, but only a catalog of the backups, whose files you keep elsewhere.

If you're new to it, read the first three of these sections:

- [Try it](#try-it) takes you through a failover and a restore.
- [Running it](#running-it) says how to set it up for real use.
- [What's proved, and what's only tested](#whats-proved-and-whats-only-tested) says how far you can rely on it.
- [Limits](#limits) gives its quotas, its costs and what it doesn't guard against.
- [Procedures](#procedures) has the steps for backing it up, freeing space and dealing with trouble.
- [Reference](#reference) describes every request, and lists each proved rule.

## Try it

Paste these commands into Bash, in this folder. You need `stet` and Python 3.9 or later. Each comment that begins with `#>` shows a line that's printed.

First build the follower, and give tokens to two servers, rio and recife, and to a technician, ana.

```sh
stet build
export SERVER_TOKENS=rio:change-me-rio-0001,recife:change-me-recife-0001
export TECHNICIAN_TOKENS=ana:change-me-ana-0001
rio='server change-me-rio-0001'
recife='server change-me-recife-0001'
ana='technician change-me-ana-0001'
```

This function is the client. It signs in, sends one request and any bytes that go with it, and prints the reply. Typing into a connection won't do, since an append's bytes mustn't have a line ending after them.

```sh
send() {
  printf 'AUTH %s\n%s\n%s' "$1" "$2" "${3-}" | python3 -c '
import socket, sys
follower = socket.create_connection(("127.0.0.1", 7400))
follower.sendall(sys.stdin.buffer.read())
follower.shutdown(socket.SHUT_WR)
sys.stdout.buffer.write(follower.makefile("rb").read().removeprefix(b"OK\n"))'
}
```

Start the follower in a new folder, and wait until it answers. If this doesn't return, `$trial/log` says why.

```sh
trial=$(mktemp -d)
start() {
  tmp/main --listen 127.0.0.1:7400 --data "$1" >> "$trial/log" 2>&1 &
  follower=$!
  until send "$ana" TIMELINES > /dev/null 2>&1; do sleep 1; done
}
start "$trial/data"
```

rio becomes the primary on timeline 1, records a base backup at position 0, and writes six bytes.

```sh
send "$rio" 'PROMOTE 1 - 0 2026-05-04T09:00:00-03:00'         #> OK
send "$rio" 'BACKUP monday 1 0 0'                             #> OK
send "$rio" 'APPEND 1 0 2026-05-04T10:00:00-03:00 6' abcdef   #> OK 6
```

recife takes over, having seen only four of them, so timeline 2 branches from position 4. When rio comes back, it can't write. It's told to keep its first four bytes, and to read the rest from timeline 2.

```sh
send "$recife" 'PROMOTE 2 1 4 2026-05-04T11:00:00-03:00'      #> OK
send "$recife" 'APPEND 2 4 2026-05-04T12:00:00-03:00 3' XYZ   #> OK 7
send "$rio" 'APPEND 1 6 2026-05-04T12:30:00-03:00 1' g        #> ERR deposed 2
send "$rio" 'REWIND 1 7'
#> OK 2
#> keep 4
#> piece 2 4 7
```

ana asks how to restore the database to one o'clock, and reads the plan's two pieces. That gives her the log to replay on the backup `monday`.

```sh
send "$ana" 'PLAN 2026-05-04T13:00:00-03:00'
#> OK 4
#> backup monday 1 0 0
#> piece 1 0 4
#> piece 2 4 7
#> target 2 7
send "$ana" 'READ 1 0 4'; echo
#> OK 4
#> abcd
send "$ana" 'READ 2 4 7'; echo
#> OK 3
#> XYZ
```

When you've finished, stop the follower with `kill "$follower"`.

## Running it

Start it as above, with `--listen` for its address and `--data` for a folder that lasts.

- Give each server a name and a random token of its own, since the name is what identifies a writer.
- There's no TLS, so use a private network or a tunnel.
- After the first start, set `DATA_THERE=1`, so that the follower won't start empty if its folder goes missing.
- It keeps one copy of the log, on one machine, so [back up its folder](#backing-up-the-folder). Stop it first.
- The log grows until a technician trims it. [These daily steps](#keeping-the-last-seven-days) keep the last seven days.
- A trim spares what you've asked it to keep. A *protected point* keeps one target restorable, and a *hold* keeps a whole period. A standby's *report* of its position keeps the log that it needs, so [have each standby report](#standbys).
- A folder from an earlier build opens as it is, but going back to a build without `HOLD` may take a backup.

## What's proved, and what's only tested

The follower is written in Stet, whose compiler proves rules about a program for every input. These are the main ones, and [the reference](#each-proved-rule) has them all, with their exceptions.

- Only the server that was promoted last gets an append acknowledged, and no command overwrites stored bytes.
- A read returns the bytes that are stored.
- A returning server is told to keep exactly the part of its log that the newest timeline shares, going by the timeline that it names.
- A plan starts from a backup of its target's own past, and follows one line of ancestry to the target, with no gap and no trimmed log.
- A protected point keeps its plan, its backup and its log until it's released.
- A trim leaves a backup, and the log from there, for each moment from its cutoff on that had them before. It takes no log that a reporting standby lacks at that time.
- Neither trimming the log nor taking backups out of the catalog leaves a held moment without the backup and log that it needs.
- `PRUNE`, which clears old backups from the catalog, leaves the newest timeline's end and each reporting standby's position restorable if they were.

These things are only tested:

- What the follower has acknowledged survives a crash or a power cut.
- Clients have to sign in, and are kept to their roles.
- Requests are parsed and replies are worded as this page says.
- A valid append or promotion is accepted, and `PLAN` finds each moment that can be restored.
- A trim frees all that it may.
- A full disk or damaged log gives an error, and not a wrong answer.
- Commands are quick enough, and this page's examples and daily steps work.

The proofs take the disk, the storage library and each backup's label on trust. [Where the proofs stop](#where-the-proofs-stop) has the rest of what they assume. To check it all, run `stet prove --thorough`, and then `stet test --thorough --scripts`.

## Limits

### Sizes and costs

An append is at most 512 KiB, a position at most 2^62, and a name at most 256 printable ASCII characters with no spaces. There's room for 10,000 each of timelines, backups and protected points, and for 1,000 holds.

A command is meant to be answered within ten seconds. These figures come from trials of large stores:

- **`TRIM` can take longer than that.** It took 22 seconds for 1.5 million small appends, and 60 seconds for 15 GiB.
- With 10,000 protected points whose plans each cross 10,000 timelines, `TRIM` took up to 26 seconds, and appends waited for it. That store took 2.5 GB of memory, since each plan is held there, with a piece for each failover since its backup.
- 15 GiB of log kept 319 files open, and the follower wouldn't start under a limit of 128.
- `WINDOWS` and `HOLD` read the first and last append of each window, and writes wait for a `HOLD`. With 512 KiB appends that takes about a millisecond a window, so 10,000 such windows would take about ten seconds.
- Writes wait for a `PRUNE`. With 10,000 timelines and backups and 5,000 reports, it took about two seconds. While a hold stands, it also reads up to three appends for each run of log that only the older backups restore. With 512 KiB appends, 10,000 such runs took 7.4 seconds.

### What it doesn't guard against

- **A server with no report may be promoted from trimmed log.** Its appends are then acknowledged, but can't be restored until it has a new backup.
- **A failback by a server with no report can leave a reporting standby lacking log that's trimmed.** Its report still stands, but `REWIND` lists pieces that `READ` refuses.
- `PRUNE` goes by the way that a standby would take at that time. A later failover may send it back to a position whose backup has gone.
- **A repeated `BACKUP` puts a pruned label back, though its files may be gone.** Plans and new protected points may then rely on it.
- A backup's label is trusted from any server, even a deposed one. The next trim gives up log on the strength of it, and the next `PRUNE` gives up other backups.
- The follower won't start from a journal that it can see is damaged. But one that's cut short after a crash looks like an unfinished write, and is opened without its end.
- Other damage on disk may go unnoticed for a while, and [stops all appends in time](#damaged-log).

## Procedures

### Backing up the folder

**Stop the follower before you copy its folder.** A copy of a running one often won't open, even if `cp` reports no error. In a trial during heavy appends, 21 of 25 such copies wouldn't, while all 25 that were made after a stop had every acknowledged byte. The follower's own log suggests `stet deploy backup` for copying it as it runs, but that hasn't been tried.

Send it SIGTERM, wait until it has exited, copy the whole folder to a new name, and start it again. This goes on from [Try it](#try-it):

```sh
kill "$follower"; wait "$follower"
cp -a "$trial/data" "$trial/copy"
export DATA_THERE=1
start "$trial/data"
```

Servers can't connect meanwhile, and afterwards have to send again whatever wasn't acknowledged. Keep the copy on another machine. To go back to it, start the follower on it in place of the folder:

```sh
kill "$follower"; wait "$follower"
start "$trial/copy"
send "$ana" TIMELINES
#> OK 2
#> 1 - 0 6 2026-05-04T12:00:00.000Z 2026-05-04T13:00:00.000Z rio
#> 2 1 4 7 2026-05-04T14:00:00.000Z 2026-05-04T15:00:00.000Z recife
```

It then knows nothing of what came after the copy, even a failover. [Damaged log](#damaged-log) says how to catch it up, and why to keep deposed servers away until then.

### Keeping the last seven days

Take these steps each day, from a follower's first. The *cutoff* is seven days ago. **If a request is refused or gets no reply, stop there,** except as step 2 says. Stopping loses nothing, and you can start again from step 1.

1. Send `WINDOWS`, and take those that end after the cutoff. There's more than one if a promotion has left a hole, and there may be none.
2. `HOLD` each of them under a new name, from its start or the cutoff, whichever is later, to its end. For the last one, give `-` as the end. If that gets `ERR no-backup` or `ERR trimmed`, a hole follows it, so send it again with the window's own end.
3. `LIFT` every hold that's left from an earlier run of these steps.
4. `TRIM` to the cutoff.
5. `PLAN` the start of the first new hold, and note its `target`. Count the lines of `BACKUPS` that have a higher timeline than the target, or the same timeline and a greater end. With no new hold, the count is 0.
6. `PRUNE` with that count plus one, and delete the files of those that it lists.

The holds keep the older backups that the week needs. The count keeps the week's own, so don't use a fixed one: `PRUNE` would take out backups that an older one can stand in for, and that one and its log would then never be freed.

If no new hold ends in `-`, as in a hole or after an idle week, nothing holds what arrives while the steps run. In that case, don't take them while a backup or a failover is under way.

Here they're taken on 2 May, when the follower is a day old, and again on the 9th. A line that begins with a name is what that client sends, on a connection of its own.

    rio>    AUTH server change-me-rio-0001
            OK
    rio>    PROMOTE 1 - 0 2026-05-01T00:00:00Z
            OK
    rio>    BACKUP may-01 1 0 0
            OK
    rio>    APPEND 1 0 2026-05-01T12:00:00Z 2
    rio>    ab
            OK 2
    rio>    BACKUP may-02 1 2 2
            OK
    ana>    AUTH technician change-me-ana-0001
            OK
    ana>    WINDOWS
            OK 1
            window 2026-05-01T00:00:00.000Z 2026-05-01T12:00:00.000Z
    ana>    HOLD week-may-02 2026-05-01T00:00:00.000Z -
            OK
    ana>    TRIM 2026-04-25T09:00:00Z
            OK 0
    ana>    PLAN 2026-05-01T00:00:00.000Z
            OK 2
            backup may-01 1 0 0
            target 1 0
    ana>    BACKUPS
            OK 2
            backup may-01 1 0 0
            backup may-02 1 2 2
    ana>    PRUNE 2
            OK 0
    rio>    APPEND 1 2 2026-05-08T00:00:00Z 2
    rio>    cd
            OK 4
    rio>    BACKUP may-08 1 4 4
            OK
    ana>    WINDOWS
            OK 1
            window 2026-05-01T00:00:00.000Z 2026-05-08T00:00:00.000Z
    ana>    HOLD week-may-09 2026-05-02T09:00:00Z -
            OK
    ana>    LIFT week-may-02
            OK
    ana>    TRIM 2026-05-02T09:00:00Z
            OK 2
    ana>    PLAN 2026-05-02T09:00:00Z
            OK 2
            backup may-02 1 2 2
            target 1 2
    ana>    BACKUPS
            OK 3
            backup may-01 1 0 0
            backup may-02 1 2 2
            backup may-08 1 4 4
    ana>    PRUNE 2
            OK 1
            backup may-01 1 0 0

### Promoting a server that's ahead of the follower

A new primary often has log that the follower never got. It can't branch past the follower's end, and bytes are dated by their append, which can't come before the promotion. If it dated its promotion at the failover, the moments before that would be restored without those bytes. The safe steps are:

1. Branch at the follower's end, which `TIMELINES` lists.
2. Date the promotion at the follower's `latest`, from the last line of that listing.
3. Send the rest on the new timeline, at its own times, before any new log.

Here recife takes over at 05:00, with two more bytes than the follower, which were written at 03:00. A restore to 04:00 has them.

    rio>    AUTH server change-me-rio-0001
            OK
    rio>    PROMOTE 1 - 0 2026-05-04T00:00:00Z
            OK
    rio>    APPEND 1 0 2026-05-04T02:00:00Z 8
    rio>    abcdefgh
            OK 8
    rio>    BACKUP new 1 8 8
            OK
    recife> AUTH server change-me-recife-0001
            OK
    recife> PROMOTE 2 1 10 2026-05-04T05:00:00Z
            ERR range 0 8
    recife> TIMELINES
            OK 1
            1 - 0 8 2026-05-04T00:00:00.000Z 2026-05-04T02:00:00.000Z rio
    recife> PROMOTE 2 1 8 2026-05-04T02:00:00.000Z
            OK
    recife> APPEND 2 8 2026-05-04T03:00:00Z 2
    recife> ij
            OK 10
    recife> APPEND 2 10 2026-05-04T06:00:00Z 2
    recife> kl
            OK 12
    ana>    AUTH technician change-me-ana-0001
            OK
    ana>    PROTECT hearing 2026-05-04T04:00:00Z
            OK 3
            backup new 1 8 8
            piece 2 8 10
            target 2 10

### Damaged log

Damage on disk is noticed only when that log is read or its file is merged. Any command that meets it answers `ERR down`, and the follower's own log names the file, as in `store: 8937883309.table is damaged`. A `TRIM` that answers so may have taken effect, but it can't free the damaged log or what comes after it, and each later one gets `ERR down` too.

**Damage stops all appends in time, even if it's in log that nothing needs.** In a trial, that took about 600 MB more log. Each append then waits ten seconds and gets `ERR down`, and neither a trim nor a restart helps. The follower can't repair the damage or give it up.

To get a working follower, stop it, have the disk checked, and set aside a copy of its folder. Then do the first of these that you can:

1. **Replace the damaged file** with the one of the same name in `store/` of an earlier copy of the folder. That loses nothing. Files are merged into new ones as the log grows, so a copy may not have it.
2. **Start from an earlier copy of the whole folder,** made before the damage and while the follower was stopped. That loses everything since the copy: acknowledged log, promotions, backups' records, protected points, holds and reports. Have the servers send their promotions and log again, in order, as far as they still have them. `FORGET` any backup whose files you've since deleted. If the primary no longer has its log from the end that `TIMELINES` lists, use the next way.
3. **Start with an empty folder,** without `DATA_THERE` the first time. Timelines are numbered from 1 again, so the primary sends `PROMOTE 1 - position time` with its current position, and takes a new backup. Standbys then report again, and one that had diverged has to be rebuilt from that backup. The new follower has none of the old log, timelines, backups, points or holds, so it restores nothing from before that backup.

After the second or third, keep deposed servers away until the primary's `PROMOTE` is accepted, since the follower has forgotten that they were deposed. Keep the damaged folder and its backups' files too. A follower that's run on it, at another address, still gives plans and reads all but the damaged log.

## Reference

### The protocol

A request is a line of words, and the first is `AUTH server TOKEN` or `AUTH technician TOKEN`. A position counts bytes of log, and a range or a period leaves out its end. A time is in RFC 3339, with an offset. A target is either `TIMELINE POSITION` or a time. A time means the database as its users saw it then, even if that branch was later abandoned. A listing is `OK n` followed by n lines.

The bytes of an append or a read have no line ending after them. If you send one, the append is kept, but the empty line gets `ERR bad`.

| Request | Who | What it does |
|-|-|-|
| `PROMOTE timeline parent position time` | server | Starts the next timeline, with the caller as its only writer, and removes the caller's report. The first has the parent `-`. |
| `APPEND timeline position time size`, then the bytes | server | Adds log whose last record was written at that time. Replies `OK end` once it's on disk. |
| `REWIND timeline position` | anyone | Given the end of a server's own log, lists `keep position`, from which it has to discard, and each `piece timeline start end` that it then lacks. |
| `STANDBY timeline position` | server | Reports the end of the caller's own log, in place of its last report. Replies `OK` once that's on disk. |
| `STANDBYS` | anyone | Lists `standby name timeline position`, as reported, in order of name. Names are percent-encoded. |
| `DISMISS name` | technician | Removes a server's report, given its name as that's listed. |
| `READ timeline start end` | anyone | Replies `OK n` and the first n bytes of a piece. Ask again for the rest. |
| `TIMELINES` | anyone | Lists `timeline parent start end began latest writer`. |
| `BACKUP name timeline start end` | anyone | Records a base backup that was taken while the log grew from start to end. The timeline is the one that it ended on. |
| `BACKUPS` | anyone | Lists `backup name timeline start end`. |
| `FORGET name` | technician | Takes a backup out of the catalog, unless a protected point or a hold needs it. |
| `PRUNE count` | technician | Keeps the newest `count` backups, and takes out each older one unless a protected point, a hold, a report or the newest timeline's end needs it. Once that's on disk, lists those that it took out, oldest first, as `backup name timeline start end`. |
| `PLAN target` | anyone | Lists a backup, the pieces to replay on it, and the target. |
| `PROTECT name target` | technician | Makes a protected restore point, and lists its plan. |
| `POINT name` | anyone | Lists that plan again. |
| `POINTS` | anyone | Lists `point name timeline position`. |
| `RELEASE name` | technician | Ends a point's protection. |
| `WINDOWS` | anyone | Lists `window from to`, oldest first: the longest unbroken periods of settled moments that can be restored. |
| `HOLD name from to` | technician | Keeps a period restorable. `to` may be in the future, or `-` for no end. Replies `OK` once that's on disk. |
| `HOLDS` | anyone | Lists `hold name from to`, in order of name. |
| `LIFT name` | technician | Ends a hold. |
| `TRIM time` | technician | Removes the log that no protected point, no hold, no standby's report and no moment from that time on needs. Replies `OK bytes`. If an earlier trim has made that time's position unknown, it counts as the first later moment whose position is known. |

| `ERR` | Meaning |
|-|-|
| `deposed newest` | The caller isn't the writer of the newest timeline, or named an older one. |
| `stale newest` | The promotion isn't for the timeline after the newest. |
| `expected end` | The append isn't at the timeline's end, and doesn't repeat an earlier one. |
| `backdated latest`, `future now` | The time is before the last one recorded, or over five minutes ahead of the follower's clock. |
| `pending latest` | The moment can't yet be protected or start a hold, since the last time recorded isn't later than it. |
| `range start end` | A position is outside those bounds. |
| `missing`, `exists` | There's no such timeline, moment or name, or the name is taken. |
| `no-backup`, `trimmed` | No backup leads to the target, or some of the log is gone. |
| `protected name` | That restore point needs the backup. |
| `held name` | A moment in that hold's period needs the backup. |
| `forbidden`, `full` | The role doesn't allow it, or a quota is used up. |
| `denied`, `bad`, `busy`, `down` | Sign-in failed, the line is malformed, the follower is overloaded, or its disk failed, is full or has damaged log. These close the connection. |

**A server mustn't write on a timeline until its `PROMOTE` has been accepted.** `REWIND` goes by the timeline's number, so it can't tell a refused server's bytes from the winner's. A server that wrote after a refused promotion must ask about the place where it branched, and report that place too.

After `ERR down` or no reply, a write may or may not have happened, and it's safe to send it again.

### Recent moments

A primary may be behind in sending its log. A moment is *settled* once the follower has recorded an append or a promotion with a strictly later time. Until then:

- `PLAN` answers with what has arrived, so **a plan to an unsettled moment may lack log that's still to come.**
- `PROTECT` answers `ERR pending latest`, saves nothing and leaves the connection open. Try again once more log has arrived. Only `forbidden`, `future` and, before any promotion, `missing` come before this refusal.

**If the database is idle, protect the position instead,** since nothing will arrive to settle the moment. Take the timeline and position from the primary, and send `PROTECT name TIMELINE POSITION`. `ERR range` then means that the follower doesn't have all of that log yet.

### Windows and holds

A moment is *restorable* if `PLAN` gives a plan for that time. `WINDOWS` shows which settled moments are, so it never goes past the follower's `latest`. It reads at most two appends for each unbroken run of log on a timeline, however long that is, so a monitor can call it every minute.

A hold keeps a whole period restorable, including log that arrives later in it. Holds may overlap, have names apart from the points', and never expire. A `to` that isn't after `from` is `ERR bad`. After the role, `HOLD` checks these in order:

1. If the name is taken, the same period gives `OK` and changes nothing, and another gives `exists`.
2. `from` gets `future`, `missing` or `pending`, as it would from `PROTECT`.
3. If a settled moment in the period isn't restorable, the reply is `PLAN`'s refusal for the earliest one.
4. With 1,000 holds, it's `full`.

For each hold and each timeline, even an abandoned one, a trim takes the first and last positions that the period's moments mean at that time. It keeps:

- the log that a plan to the first position needs, or all of the line before it if no backup leads there;
- the log from the first position to the last, and the byte after that.

`FORGET` answers `ERR held name` if a moment in a hold's period, settled or not, is restorable now and wouldn't be without that backup. It names the first such hold, and `ERR protected` comes first. If another backup will do, this one can go.

**A hold never refuses an append or a promotion, so a later promotion from a position that can't be restored leaves a hole in it.** The hole lasts until the new timeline reaches a backup of its own, and `WINDOWS` shows it. Have standbys report, so that trims leave room for their promotion.

### Pruning the catalog

`PRUNE` takes a count from 1 to 10,000. Of two backups, the newer is the one on the timeline with the higher number, then the one with the greater end, then the greater start, and then the name that's later in `BACKUPS`. It doesn't matter when they were recorded, or whether their log has been trimmed.

It goes through the older backups, oldest first, and saves the result all at once or not at all. A backup stays if a protected point uses it, or if one of these can be restored now and couldn't be without it:

- a held moment;
- the newest timeline's end;
- a reporting standby's position, or one that it would pass as it rewinds and catches up. A position past its timeline's end counts as that end.

**Those that stay aren't listed, so delete only the files of those that are.** If either of two would do, the newer stays. Any other moment may be left with no backup. `FORGET` heeds only protected points and holds, so that you can drop a backup whose files are lost.

It removes no log, and the names that it frees can be used again. It works on a full disk, within the reserve that NOTES.md describes. If its reply is lost, sending it again won't list what the first one took out, so compare your files with `BACKUPS`.

### Standbys

Have each standby send `STANDBY` when it starts, and again as its log grows. That's refused with `missing` or `range` as `REWIND` is, and with `trimmed` if some of the log that it lacks is gone. A refusal leaves its old report.

For each report, a trim takes the `keep` position that `REWIND` would give at that time, counting a position past its timeline's end as that end. It keeps:

- the log that a plan to the `keep` position needs, or all of the line before it if no backup leads there;
- the server's own history from there to its reported position;
- every piece that `REWIND` would list.

A report stands until its server reports again, is promoted or is dismissed. It never expires, so `DISMISS` a server that's gone for good, or the log will go on growing for its sake.

A server with no report [isn't covered](#what-it-doesnt-guard-against). A report brings back nothing that was trimmed before it, and keeps its backups from `PRUNE`, but not from `FORGET`. To be sure that a standby's position can be restored, ask for its `PLAN`.

### Each proved rule

These rules are about what each command answers and saves. That what's saved survives a crash is only tested, as are sign-in and roles.

Writing and reading:

- Only the server that was promoted last gets an append acknowledged, and the bytes that it sent are then the ones in the store. New bytes and promotions are saved with the times that the primary gave. An older timeline never grows, and no timeline is removed or moved.
- No command overwrites stored bytes. New ones go only at their timeline's end.
- A read returns the stored bytes from its piece's start: at least one, and none past the piece's end. It's refused exactly when part of the piece was never written or has been trimmed.
- Going by the timeline that it names, a returning server is told to keep exactly those of its bytes that are in the newest timeline's history. The pieces that it's told it lacks are all the rest of that history, once each and in order.

Restoring:

- A plan is for the target that was asked for, and starts from a listed backup of the target's own past. Its pieces run from that backup's start to the target without a gap, all on the target's line of ancestry, and none has been trimmed when the plan is made.
- A plan to a position is refused only if no backup and untrimmed log lead there.
- A moment means at most one position, on the timeline that was promoted last by then. That position comes after each stored append that's dated at or before the moment, and before each later one, in the order of writing.

Protecting and trimming:

- An accepted `PROTECT` leaves the plan that it returns saved under its name, for the target that was asked for. No command replaces that plan, trims a byte of it or forgets its backup until the point is released. Nothing releases it but a `RELEASE` of its name.
- A moment is protected only if it's settled. It then stays settled, and an append or a promotion that's dated at or before it changes nothing. Until the release, it means the same position after any command.
- Each moment from a trim's cutoff on that could be restored before the trim still has a backup, and all the log from there to that moment. It also keeps its position, unless an earlier trim had taken the byte after it. In that case, `PLAN` may then work only for the position, and not for the time. This doesn't cover a server that's later promoted from trimmed log, which needs a new backup.
- The position that's found for a cutoff is that of the first moment from then on whose position is still known. That a trim then frees all that it may is only tested.
- Only `TRIM` trims a byte, and it then stays trimmed.

Standbys:

- A report is accepted exactly when its timeline exists, its position isn't before that timeline's start, and none of the log that the server lacks has been trimmed. It's then saved as it was given. A refusal changes nothing.
- Nothing replaces or removes a report but its server's next one, that server's own new promotion, or a `DISMISS` of its name.
- While a report stands, no trim takes a byte that the server lacks at the time of that trim.
- Its reported position, and each one that it would reach by catching up, can still be restored after a trim if it could be before. A position past its timeline's end counts as that end. This doesn't cover a later failover to log that was already trimmed, and `FORGET` may still take its backup.

Windows and holds:

- The windows are in order, and none is empty or touches the next. They have exactly the settled moments that have a known position, a backup and the log between them. They leave out a moment that's over five minutes ahead of the follower's clock.
- Every settled moment that `PLAN` restores is in a window. That `PLAN` finds each moment in a window is only tested.
- A new hold is accepted exactly when there's room for it, it starts at a settled moment, and all of its settled moments are in a window. It's then saved as it was given. A repeat or a refusal changes nothing. Which refusal is given is only tested.
- No command changes a hold's period, and nothing ends it but a `LIFT` of its name.
- A held moment that has a known position, a backup and the log between them still has all three after any `TRIM`, `FORGET`, `PRUNE`, `RELEASE` or `DISMISS`.
- `FORGET` refuses a listed backup only if a protected point uses it, or a held moment can't be restored without it. That it names the first such hold is only tested.

Pruning:

- `PRUNE` lists exactly the backups that left the catalog, once each and oldest first, and changes nothing else.
- It never takes out one of the newest `count`, or a protected point's backup.
- If the newest timeline's end can be restored before a `PRUNE`, it can be afterwards. So can a reporting standby's position, and each one that it would pass as it rewinds and catches up.
- An older backup stays only if a protected point uses it, or if a held moment or one of those positions couldn't be restored without it. Which one stays, when either of two would do, is only tested.

### Where the proofs stop

- They take the store's library and the disk on trust. Log that's damaged on disk is noticed only when it's read, so `PLAN` and `WINDOWS` may still count it as restorable.
- They're about commands that finish, so they don't rule out a panic or a long wait.
- They take a backup's label on trust. Nothing checks that its files exist, or hold what it says.
- They start from a parsed request and end at the answer's values. Parsing, passing a request to the right function and wording the reply are only tested. So are the commands that just list what's saved, such as `POINT` and `BACKUPS`.
- That `PROMOTE` refuses to branch outside its parent's log is only tested. The proofs on plans and rewinding rely on it, so it's checked on every call, and a command panics if it finds such a branch.
- Most of them rest on the stored data being in order, as src/validity.stet defines it. That's proved of a new store and kept by every change, but a folder isn't checked for it when it's opened.
- The append that dates a moment is looked up in an index on disk, which a proof can't see into. The append that it finds is checked on every call. That it never misses one is checked when a trim moves its cutoff on, and is otherwise only tested.
- That bytes leave the disk only once they're marked as trimmed is checked on every change, and nothing is saved if it's broken. The proofs that the data stays in order, and that an unprotected moment keeps its position, rely on that check.

### What the tests cover

- src/commands.tests sends random histories through the parser, the commands and a real store, and compares them with the slow model in src/histories/. They have three servers, with and without reports, holds and prunes, and logs that start at several places from 0 to near the last position. Beside what's proved, they cover which moments can still be found, that a trim keeps the byte after a held period and frees all that it may, and that a saved plan still restores the database as it was after later failovers.
- The tests in src/scenes/ run the whole program on a simulated network and disk. They have examples of each command, of sign-in and of roles. With crashes, power cuts, disk faults and races, they check that acknowledged writes, reports and holds survive, and that a prune happens wholly or not at all. src/full_disk.tests frees space on a full disk.
- src/daily_steps.tests follows the steps for keeping seven days from a new follower's first day, and under random schedules with idle weeks and holes.
- The scripts in test/ run the built program. One kills it in mid-stream. Most of the others fill its quotas, or have 5,000 standbys report, and are named for the command that they strain. Most of those cases have to be answered within ten seconds, but their appends are few and small, so see [Limits](#limits).
- test/damaged_log.py flips a bit in the store's files, and aims each command that reads the log at it. Each has to answer `ERR down`, or just as an undamaged follower does. It also replaces the damaged file from a copy. test/folder_copies.py stops the follower during heavy appends, and reads all that it acknowledged from a copy of its folder.
- test/readme_commands.py runs the shell commands on this page, and src/scenes/readme.tests plays its two conversations.
