#!/usr/bin/env python3
# Trims under thousands of protected points.
import sys

sys.dont_write_bytecode = True
from harness import MAX_WAIT, NOON, QUOTA, Client, fail_over, follower, timed


# Each point has a backup of its own, so a trim leaves a gap before every one.
def trim_between_protected_points():
    with follower("points"):
        primary, technician = Client("server"), Client("technician")
        primary.ok(f"PROMOTE 1 - 0 {NOON}")
        primary.ok(f"APPEND 1 0 {NOON} {3 * QUOTA}", b"abc" * QUOTA)
        with timed("filling the protected points"):
            for n in range(QUOTA):
                primary.ok(f"BACKUP backup-{n} 1 {3 * n + 1} {3 * n + 1}")
                technician.lines(f"PROTECT point-{n} 1 {3 * n + 2}")
        assert technician.send("PROTECT another 1 2") == "ERR full"

        with timed("trimming between them"):
            assert technician.ok(f"TRIM {NOON}") == QUOTA
        technician.ok("RELEASE point-0")
        with timed("trimming again"):
            assert technician.ok(f"TRIM {NOON}") == 2
        assert technician.send("READ 1 1 2") == "ERR trimmed"
        assert technician.read(1, 4, 6) == b"bc"


# There's one backup, so each point's plan crosses every failover before it.
def trim_under_long_plans():
    count = 3_000
    with follower("plans"):
        primary, technician = Client("server"), Client("technician")
        for n in range(1, count + 1):
            fail_over(primary, n, b"abc", NOON)
        primary.ok("BACKUP base 1 1 1")
        for n in range(1, count + 1):
            assert len(technician.lines(f"PROTECT point-{n} {n} {n + 1}")) == n + 2
        with timed("trimming under long plans", MAX_WAIT):
            assert technician.ok(f"TRIM {NOON}") == count - 1


if __name__ == "__main__":
    trim_between_protected_points()
    trim_under_long_plans()
