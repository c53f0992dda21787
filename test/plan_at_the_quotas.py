#!/usr/bin/env python3
# Fills the quotas of timelines and backups, and asks for the longest plan, rewind and listings.
import sys

sys.dont_write_bytecode = True
from harness import EVENING, NIGHT, NOON, QUOTA, Client, fail_over, follower, timed


# Each timeline has two bytes, and the next one branches between them.
def fill_every_quota():
    with follower("quotas"):
        primary, technician = Client("server"), Client("technician")
        with timed("filling the timelines and backups"):
            for n in range(1, QUOTA + 1):
                fail_over(primary, n, b"ab", NOON)
                position = 1 if n == 1 else n + 2
                primary.ok(f"BACKUP {n:0256} {n} {position} {position}")
        assert primary.send(f"PROMOTE {QUOTA + 1} 1 1 {NOON}") == "ERR full"
        assert primary.send("BACKUP another 1 1 1") == "ERR full"

        with timed("the longest listings and rewind"):
            assert len(technician.lines("TIMELINES")) == QUOTA
            assert len(technician.lines("BACKUPS")) == QUOTA
            assert len(primary.lines("REWIND 1 3")) == QUOTA

        # That leaves only the first backup on the newest line.
        technician.ok(f"FORGET {QUOTA:0256}")
        assert technician.send(f"PROTECT audit {EVENING}") == "ERR pending 2026-05-04T12:00:00.000Z"
        primary.ok(f"APPEND {QUOTA} {QUOTA + 2} {NIGHT} 1", b"c")
        with timed("the longest plan"):
            plan = technician.lines(f"PROTECT audit {EVENING}")
            assert len(plan) == QUOTA + 2
        with timed("trimming every timeline"):
            assert technician.ok(f"TRIM {EVENING}") == QUOTA - 1
        assert technician.lines(f"PLAN {EVENING}") == plan


if __name__ == "__main__":
    fill_every_quota()
