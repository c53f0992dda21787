#!/usr/bin/env python3
# Backs up the follower's folder as README.md says to, and starts from the copies.
import contextlib
import random
import shutil
import subprocess
import sys
import threading

sys.dont_write_bytecode = True
from harness import MAX_APPEND, NOON, Client, at, follower, standby_token

HOUR = 3600


def copy_once_stopped(process, folder, copy):
    assert process.wait(30) == 0
    subprocess.run(["cp", "-a", folder, copy], check=True)


def take_over():
    server = Client("server", token=standby_token(0))
    append = f"APPEND 2 6 {at(7 * HOUR)} 2"
    assert server.send(append, b"XY") == "ERR missing"
    assert server.send(f"PROMOTE 2 1 6 {at(6 * HOUR)}") == "OK"
    assert server.send(append, b"XY") == "OK 8"


def repeat_a_failover_that_the_copy_missed():
    with follower("live") as process:
        primary = Client("server")
        primary.ok(f"PROMOTE 1 - 0 {at(0)}")
        for n, log in enumerate([b"abcd", b"efgh", b"ijkl", b"mnop", b"qrst"]):
            primary.ok(f"APPEND 1 {4 * n} {at((n + 1) * HOUR)} 4", log)
        for backup in ("base 1 0 0", "mid 1 8 8", "new 1 16 16"):
            primary.ok(f"BACKUP {backup}")
        process.terminate()
        copy_once_stopped(process, "live", "earlier")

    with follower("live", standbys=1) as process:
        take_over()
        process.terminate()
        assert process.wait(30) == 0

    with follower("earlier", standbys=1):
        technician = Client("technician")
        assert technician.lines("TIMELINES") == [f"1 - 0 20 {at(0)} {at(5 * HOUR)} rio"]
        take_over()
        plan = ["backup base 1 0 0", "piece 1 0 6", "piece 2 6 8", "target 2 8"]
        assert technician.lines(f"PLAN {at(7 * HOUR)}") == plan


# The follower is told to stop while the largest appends are still arriving.
def copy_during_heavy_appends(copies=3):
    rng = random.Random(1)
    acknowledged = bytearray()
    chunk = rng.randbytes(MAX_APPEND)
    for _ in range(copies):
        with follower("busy") as process:
            primary = Client("server")
            primary.ok(f"PROMOTE 1 - 0 {NOON}")
            with contextlib.suppress(ConnectionError):
                for n in range(500):
                    if n == 50:
                        threading.Timer(0.01, process.terminate).start()
                    primary.ok(f"APPEND 1 {len(acknowledged)} {NOON} {MAX_APPEND}", chunk)
                    acknowledged += chunk
                    chunk = rng.randbytes(MAX_APPEND)
            copy_once_stopped(process, "busy", "copy")

        with follower("copy"):
            assert Client("technician").read(1, 0, len(acknowledged)) == acknowledged
        shutil.rmtree("copy")


if __name__ == "__main__":
    repeat_a_failover_that_the_copy_missed()
    copy_during_heavy_appends()
