#!/usr/bin/env python3
# Prunes a full catalog under thousands of reports, which has to be answered within MAX_WAIT.
import sys

sys.dont_write_bytecode = True
from harness import (
    MAX_WAIT,
    QUOTA,
    Client,
    at,
    expect,
    expect_lines,
    fail_over,
    follower,
    standby_token,
)


# Each timeline branches before its parent's backup. Half of them have a standby, which only that
# timeline's own backup restores.
def prune_under_standbys():
    count = QUOTA // 2
    lines = [f"backup {n:0256} {n} {n} {n + 2}" for n in range(1, QUOTA + 1)]
    with follower("reported-catalog", count):
        primary, technician = Client("server"), Client("technician", MAX_WAIT)
        for n in range(1, QUOTA + 1):
            fail_over(primary, n, b"ab", at(n))
            primary.ok(f"BACKUP {n:0256} {n} {n} {n + 2}")
            if n <= count:
                Client("server", MAX_WAIT, standby_token(n - 1)).ok(f"STANDBY {n} {n + 2}")

        technician.ok(f"HOLD all {at(1)} -")
        expect(technician, "PRUNE 1", "OK 0")
        technician.ok("LIFT all")
        expect_lines(technician, "PRUNE 1", lines[count:-1])


if __name__ == "__main__":
    prune_under_standbys()
