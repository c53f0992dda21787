#!/usr/bin/env python3
# Trims when failovers have filled the quota of timelines.
import sys

sys.dont_write_bytecode = True
from harness import (
    EVENING,
    MAX_WAIT,
    NOON,
    QUOTA,
    Client,
    at,
    expect,
    fail_over,
    follower,
    standby_token,
    timed,
)


# Half the timelines come after the cutoff, and each goes back to a different one from before it.
def trim_under_many_forks():
    half = QUOTA // 2
    with follower("forks"):
        primary, technician = Client("server"), Client("technician")
        for n in range(1, half + 1):
            fail_over(primary, n, b"ab", NOON)
            primary.ok(f"BACKUP backup-{n} {n} {n + 2} {n + 2}")
        for n in range(1, half + 1):
            primary.ok(f"PROMOTE {half + n} {n} {n + 1} {EVENING}")
        with timed("trimming under many forks"):
            assert technician.ok(f"TRIM {NOON}") == half


# Reports have no quota, so this has about as many servers as one variable can hold tokens for. Each
# is a byte past a fork, and has missed at least half of the failovers.
def trim_under_many_standbys():
    count = QUOTA // 2
    with follower("standbys", count):
        primary, technician = Client("server"), Client("technician")
        for n in range(1, QUOTA + 1):
            fail_over(primary, n, b"abc", NOON)
            primary.ok(f"BACKUP backup-{n} {n} {n + 1} {n + 1}")
        with timed("taking every standby's report"):
            for n in range(count):
                Client("server", MAX_WAIT, standby_token(n)).ok(f"STANDBY {n + 1} {n + 3}")
        assert len(technician.lines("STANDBYS")) == count

        # That frees the first byte, and those past a fork that no standby has.
        with timed("trimming under many standbys", MAX_WAIT):
            assert technician.ok(f"TRIM {NOON}") == 1 + 2 * (QUOTA - 1) - count
        technician.ok("DISMISS s0")
        assert technician.ok(f"TRIM {NOON}") == 2
        assert primary.send("STANDBY 1 3") == "ERR trimmed"


# Each promotion shares its time with the append before it, so a trim leaves no moment known until
# the last timeline. An early cutoff then has to pass them all.
def trim_to_a_forgotten_cutoff():
    with follower("forgotten"):
        primary, technician = Client("server"), Client("technician")
        for n in range(1, QUOTA + 1):
            fail_over(primary, n, b"a", at(n), written=at(n + 1))
        primary.ok("BACKUP first 1 1 1")
        primary.ok(f"BACKUP last {QUOTA} {QUOTA + 1} {QUOTA + 1}")
        technician.lines("PROTECT audit 1 1")
        expect(technician, f"TRIM {at(QUOTA + 1)}", f"OK {QUOTA - 1}")
        technician.ok("RELEASE audit")
        expect(technician, f"TRIM {at(2)}", "OK 1")


if __name__ == "__main__":
    trim_under_many_forks()
    trim_under_many_standbys()
    trim_to_a_forgotten_cutoff()
