#!/usr/bin/env python3
# Fills the quota of timelines with one long line of failovers. A prune under thousands of reports,
# and a trim whose cutoff has to move along all of it, have to be answered within MAX_WAIT.
import sys

sys.dont_write_bytecode = True
from run import MAX_WAIT, QUOTA, Client, at, expect, expect_lines, follower, standby_token


# Each timeline branches before its parent's backup. Half of them have a standby, which only that
# timeline's own backup restores.
def prune_under_standbys():
    count = QUOTA // 2
    lines = [f"backup {n:0256} {n} {n} {n + 2}" for n in range(1, QUOTA + 1)]
    with follower("reported-catalog", count):
        primary, technician = Client("server"), Client("technician", MAX_WAIT)
        for n in range(1, QUOTA + 1):
            primary.ok(f"PROMOTE {n} {n - 1 or '-'} {n} {at(n)}")
            primary.ok(f"APPEND {n} {n} {at(n)} 2", b"ab")
            primary.ok(f"BACKUP {n:0256} {n} {n} {n + 2}")
            if n <= count:
                Client("server", MAX_WAIT, standby_token(n - 1)).ok(f"STANDBY {n} {n + 2}")

        technician.ok(f"HOLD all {at(1)} -")
        expect(technician, "PRUNE 1", "OK 0")
        technician.ok("LIFT all")
        expect_lines(technician, "PRUNE 1", lines[count:-1])


# Each promotion shares its time with the append before it, so a trim leaves no moment known until
# the last timeline. An early cutoff then has to pass them all.
def trim_to_a_forgotten_cutoff():
    with follower("forgotten"):
        primary, technician = Client("server"), Client("technician")
        for n in range(1, QUOTA + 1):
            primary.ok(f"PROMOTE {n} {n - 1 or '-'} {n} {at(n)}")
            primary.ok(f"APPEND {n} {n} {at(n + 1)} 1", b"a")
        primary.ok("BACKUP first 1 1 1")
        primary.ok(f"BACKUP last {QUOTA} {QUOTA + 1} {QUOTA + 1}")
        technician.lines("PROTECT audit 1 1")
        expect(technician, f"TRIM {at(QUOTA + 1)}", f"OK {QUOTA - 1}")
        technician.ok("RELEASE audit")
        expect(technician, f"TRIM {at(2)}", "OK 1")


if __name__ == "__main__":
    prune_under_standbys()
    trim_to_a_forgotten_cutoff()
