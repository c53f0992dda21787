#!/usr/bin/env python3
# Fills the quotas of timelines, backups, protected points and holds, with a time of its own for
# each write. Every command has to be answered within MAX_WAIT.
import sys

sys.dont_write_bytecode = True
from harness import (
    MAX_HOLDS,
    MAX_WAIT,
    QUOTA,
    Client,
    at,
    expect,
    expect_lines,
    fail_over,
    follower,
)


# Each hold covers nearly every timeline. A timeline has three bytes, and the next one branches
# after the first of them.
def hold_every_timeline():
    with follower("timelines"):
        primary, technician = Client("server"), Client("technician", MAX_WAIT)
        for n in range(1, QUOTA + 1):
            fail_over(primary, n, b"abc", at(2 * n), written=at(2 * n + 1))
            if n == 1:
                primary.ok("BACKUP base 1 1 1")
            else:
                primary.ok(f"BACKUP backup-{n} {n} {n + 3} {n + 3}")
            technician.lines(f"PROTECT point-{n} {n} {n + 3}")

            # A hold is quicker to check while the store is small.
            if 1 < n <= MAX_HOLDS:
                technician.ok(f"HOLD {n:0256} {at(2 * n - 1)} -")

        latest = at(2 * QUOTA + 1)
        expect(technician, f"HOLD all {at(2)} -", "OK")
        expect(technician, f"HOLD another {at(2)} -", "ERR full")
        expect(technician, f"HOLD another {at(1)} -", "ERR missing")
        expect(technician, f"HOLD all {at(2)} -", "OK")
        assert len(technician.lines("HOLDS")) == MAX_HOLDS

        expect(technician, f"TRIM {latest}", "OK 0")
        expect_lines(technician, "WINDOWS", [f"window {at(2)} {latest}"])
        for n in (1, 2):
            technician.ok(f"RELEASE point-{n}")
        expect(technician, "FORGET base", f"ERR held {2:0256}")
        expect(technician, "FORGET backup-2", "OK")
        expect(technician, "LIFT all", "OK")

        # The holds need the first backup on every timeline, and the points need the others.
        expect(technician, "PRUNE 1", "OK 0")
        for n in range(3, QUOTA + 1):
            technician.ok(f"RELEASE point-{n}")
        pruned = [f"backup backup-{n} {n} {n + 3} {n + 3}" for n in range(3, QUOTA)]
        expect_lines(technician, "PRUNE 1", pruned)
        expect_lines(technician, "WINDOWS", [f"window {at(2)} {latest}"])


if __name__ == "__main__":
    hold_every_timeline()
