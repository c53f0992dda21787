#!/usr/bin/env python3
# Cuts one timeline into as many windows as there can be protected points, and fills the quota of
# holds with them. Every command has to be answered within MAX_WAIT.
import sys

sys.dont_write_bytecode = True
from harness import MAX_HOLDS, MAX_WAIT, QUOTA, Client, at, expect, expect_lines, follower


# Each point has a backup of its own, so a trim leaves a window for every one.
def hold_between_gaps():
    with follower("gaps"):
        primary, technician = Client("server"), Client("technician", MAX_WAIT)
        primary.ok(f"PROMOTE 1 - 0 {at(0)}")
        for n in range(QUOTA):
            primary.ok(f"APPEND 1 {4 * n} {at(2 * n + 1)} 2", b"ab")
            primary.ok(f"APPEND 1 {4 * n + 2} {at(2 * n + 2)} 2", b"cd")
            primary.ok(f"BACKUP backup-{n} 1 {4 * n + 2} {4 * n + 2}")
            technician.lines(f"PROTECT point-{n} 1 {4 * n + 2}")
            if n < MAX_HOLDS - 1:
                technician.ok(f"HOLD hold-{n} {at(2 * n + 1)} {at(2 * n + 2)}")

        trim = f"TRIM {at(2 * QUOTA)}"
        windows = [f"window {at(2 * n + 1)} {at(2 * n + 2)}" for n in range(QUOTA)]
        expect(technician, trim, f"OK {3 * QUOTA - 1}")
        expect_lines(technician, "WINDOWS", windows)
        expect(technician, f"HOLD last {at(1)} -", "ERR trimmed")
        expect(technician, f"HOLD last {at(2 * QUOTA - 1)} -", "OK")

        for n in (0, MAX_HOLDS, QUOTA - 1):
            technician.ok(f"RELEASE point-{n}")
        expect(technician, trim, "OK 1")
        expect(technician, "FORGET backup-0", "ERR held hold-0")
        expect(technician, f"FORGET backup-{QUOTA - 1}", "ERR held last")
        expect(technician, f"FORGET backup-{MAX_HOLDS}", "OK")
        expect_lines(technician, "WINDOWS", windows[:MAX_HOLDS] + windows[MAX_HOLDS + 1 :])

        # With no points left, a prune leaves just the held windows.
        for line in technician.lines("POINTS"):
            technician.ok(f"RELEASE {line.split()[1]}")
        unheld = [n for n in range(MAX_HOLDS - 1, QUOTA - 1) if n != MAX_HOLDS]
        pruned = [f"backup backup-{n} 1 {4 * n + 2} {4 * n + 2}" for n in unheld]
        expect_lines(technician, "PRUNE 1", pruned)
        expect_lines(technician, "WINDOWS", windows[: MAX_HOLDS - 1] + windows[-1:])


if __name__ == "__main__":
    hold_between_gaps()
