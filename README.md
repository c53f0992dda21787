# Forked log follower

A TCP server that keeps every branch of a database's write log across failovers. Each promotion starts a *timeline*, which branches from a position on an earlier one. The follower shuts out deposed primaries, tells a returning server how far to rewind, and lists the base backup and log pieces that restore the database to a position or a moment.

## Running it

    stet build
    export SERVER_TOKENS=rio:change-me-rio-0001,recife:change-me-recife-0001
    export TECHNICIAN_TOKENS=ana:change-me-ana-0001
    tmp/main --listen 127.0.0.1:7400 --data data

Give each server a name and a random token of its own, since the name is what identifies a writer. There's no TLS, so use a private network or a tunnel. After the first start, set `DATA_THERE=1`, so that the follower won't start empty if its folder goes missing. It keeps one copy of the log, on one machine.

Here rio writes six bytes, and recife takes over having seen only four. Each client has its own connection. The bytes of an append or a read have no line ending after them.

    rio>    AUTH server change-me-rio-0001
            OK
    rio>    PROMOTE 1 - 0 2026-05-04T09:00:00-03:00
            OK
    rio>    BACKUP monday 1 0 0
            OK
    rio>    APPEND 1 0 2026-05-04T10:00:00-03:00 6
    rio>    abcdef
            OK 6
    recife> AUTH server change-me-recife-0001
            OK
    recife> PROMOTE 2 1 4 2026-05-04T11:00:00-03:00
            OK
    recife> APPEND 2 4 2026-05-04T12:00:00-03:00 3
    recife> XYZ
            OK 7
    rio>    APPEND 1 6 2026-05-04T12:30:00-03:00 1
    rio>    g
            ERR deposed 2
    rio>    REWIND 1 7
            OK 2
            keep 4
            piece 2 4 7
    ana>    AUTH technician change-me-ana-0001
            OK
    ana>    PLAN 2026-05-04T13:00:00-03:00
            OK 4
            backup monday 1 0 0
            piece 1 0 4
            piece 2 4 7
            target 2 7
    ana>    READ 1 0 4
            OK 4
            abcd

## The protocol

A request is a line of words, and the first is `AUTH server TOKEN` or `AUTH technician TOKEN`. A position counts bytes of log, and a range leaves out its end. A time is in RFC 3339, with an offset. A target is either `TIMELINE POSITION` or a time. A listing is `OK n` followed by n lines.

| Request | Who | What it does |
|-|-|-|
| `PROMOTE timeline parent position time` | server | Starts the next timeline, with the caller as its only writer. The first has the parent `-`. |
| `APPEND timeline position time size`, then the bytes | server | Adds log whose last record was written at that time. Replies `OK end` once it's on disk. |
| `REWIND timeline position` | anyone | Given the end of a server's own log, lists `keep position`, from which it has to discard, and each `piece timeline start end` that it then lacks. |
| `READ timeline start end` | anyone | Replies `OK n` and the first n bytes of a piece. Ask again for the rest. |
| `TIMELINES` | anyone | Lists `timeline parent start end began latest writer`. |
| `BACKUP name timeline start end` | anyone | Records a base backup that was taken while the log grew from start to end. The timeline is the one that it ended on. |
| `BACKUPS` | anyone | Lists `backup name timeline start end`. |
| `FORGET name` | technician | Takes a backup out of the catalog. |
| `PLAN target` | anyone | Lists a backup, the pieces to replay on it, and the target. |
| `PROTECT name target` | technician | Makes a protected restore point, and lists its plan. |
| `POINT name` | anyone | Lists that plan again. |
| `POINTS` | anyone | Lists `point name timeline position`. |
| `RELEASE name` | technician | Ends a point's protection. |
| `TRIM time` | technician | Removes the log that neither a protected point nor any moment from that time on needs. Replies `OK bytes`. |

| `ERR` | Meaning |
|-|-|
| `deposed newest` | The caller isn't the writer of the newest timeline, or named an older one. |
| `stale newest` | The promotion isn't for the timeline after the newest. |
| `expected end` | The append isn't at the timeline's end, and doesn't repeat an earlier one. |
| `backdated latest`, `future now` | The time is before the last one recorded, or over five minutes ahead of the follower's clock. |
| `pending latest` | The moment can't be protected yet, since the last time recorded isn't later than it. |
| `range start end` | A position is outside those bounds. |
| `missing`, `exists` | There's no such timeline, moment or name, or the name is taken. |
| `no-backup`, `trimmed` | No backup leads to the target, or some of the log is gone. |
| `protected name` | That restore point needs the backup. |
| `forbidden`, `full` | The role doesn't allow it, or a quota is used up. |
| `denied`, `bad`, `busy`, `down` | Sign-in failed, the line is malformed, the follower is overloaded, or its disk failed or is full. These close the connection. |

After `ERR down` or no reply, a write may or may not have happened, and it's safe to send it again.

An append is at most 512 KiB, a position at most 2^62, and a name at most 256 printable ASCII characters with no spaces. There's room for 10,000 each of timelines, backups and protected points.

### Recent moments

A primary may be behind in sending its log. A moment is *settled* once the follower has recorded an append or a promotion with a strictly later time. Until then:

- `PLAN` answers with what has arrived, so **a plan to an unsettled moment may lack log that's still to come.**
- `PROTECT` answers `ERR pending latest`, saves nothing and leaves the connection open. Try again once more log has arrived. Only `forbidden`, `future` and, before any promotion, `missing` come before this refusal.

**If the database is idle, protect the position instead,** since nothing will arrive to settle the moment. Take the timeline and position from the primary, and send `PROTECT name TIMELINE POSITION`. `ERR range` then means that the follower doesn't have all of that log yet.

## What's proved

These take the store's library on trust.

- Only the server that was promoted last gets an append acknowledged, and the bytes that it sent are then the ones in the store. An older timeline never grows, and no timeline is removed or moved.
- No command overwrites stored bytes. New ones go only at their timeline's end.
- A returning server is told to keep exactly those of its bytes that are in the newest timeline's history.
- A plan starts from a backup of the target's own past. Its pieces run from that backup's start to the target without a gap, all on the target's line of ancestry, and none has been trimmed when the plan is made.
- A trim never marks a byte of a protected point's plan as trimmed, and never frees the append that starts at that point, by which its time is found.
- A moment is protected only if it's settled. It then stays settled, and an append or a promotion that's dated at or before it changes nothing.

Two more rules are checked on every change, and nothing is saved if one is broken. Bytes leave the disk only once they're marked as trimmed, and a protected point keeps its log and its backup.

The rest is only tested:

- Random histories are compared with a slow model. That covers finding the position for a moment, that a protected moment keeps its position and restores the database as it was then, keeping every moment from a trim's cutoff on, refusing a plan only when there's none, the pieces that a returning server lacks, and the bytes that a read returns.
- Simulated crashes, power cuts, disk faults and races check that acknowledged writes survive. test/run.py also kills the built program in mid-stream.
- Parsing, sign-in, roles and the wording of replies have example tests.
