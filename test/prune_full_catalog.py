#!/usr/bin/env python3
# Prunes a full catalog whose names are as long as they can be. That has to be answered within
# MAX_WAIT, whether nearly every backup goes or nearly every one has to stay.
import random
import sys

sys.dont_write_bytecode = True
from harness import MAX_HOLDS, MAX_WAIT, QUOTA, Client, at, expect, expect_lines, follower


# Every protected point uses the oldest backup.
def prune_under_protected_points():
    lines = [f"backup {n:0256} 1 {n} {n}" for n in range(QUOTA)]
    with follower("protected-catalog"):
        primary, technician = Client("server"), Client("technician", MAX_WAIT)
        primary.ok(f"PROMOTE 1 - 0 {at(0)}")
        primary.ok(f"APPEND 1 0 {at(1)} {QUOTA}", b"a" * QUOTA)
        for n in range(QUOTA):
            primary.ok(f"BACKUP {n:0256} 1 {n} {n}")
            technician.lines(f"PROTECT point-{n} 1 0")
        expect(technician, f"PRUNE {QUOTA}", "OK 0")
        expect_lines(technician, "PRUNE 1", lines[1:-1])

    with follower("protected-catalog"):
        assert Client("technician").lines("BACKUPS") == [lines[0], lines[-1]]


# Each timeline branches at random, before its parent's backup, so its held moments need its own.
def prune_under_held_branches():
    rng = random.Random(1)
    with follower("held-catalog"):
        primary, technician = Client("server"), Client("technician", MAX_WAIT)
        starts = {}
        for n in range(1, QUOTA + 1):
            parent = rng.randrange(1, n) if starts else None
            starts[n] = starts[parent] + 1 if parent else 0
            primary.ok(f"PROMOTE {n} {parent or '-'} {starts[n]} {at(n)}")
            primary.ok(f"APPEND {n} {starts[n]} {at(n)} 2", b"ab")
            primary.ok(f"BACKUP {n:0256} {n} {starts[n]} {starts[n] + 2}")

            # A hold is quicker to check while the store is small.
            if n == 3:
                for hold in range(MAX_HOLDS):
                    technician.ok(f"HOLD hold-{hold} {at(2)} {at(QUOTA + hold)}")

        expect_lines(technician, "PRUNE 1", [f"backup {1:0256} 1 0 2"])
        expect_lines(technician, "WINDOWS", [f"window {at(2)} {at(QUOTA)}"])


if __name__ == "__main__":
    prune_under_protected_points()
    prune_under_held_branches()
