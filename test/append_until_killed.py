#!/usr/bin/env python3
# Sends the smallest and the largest appends, kills the follower in mid-stream, and reads back all
# that it acknowledged.
import contextlib
import random
import sys
import threading

sys.dont_write_bytecode = True
from harness import MAX_APPEND, NOON, Client, follower, timed


def kill_during_a_stream():
    rng = random.Random(1)
    acknowledged = bytearray()

    def append(size):
        chunk = rng.randbytes(size)
        primary.ok(f"APPEND 1 {len(acknowledged)} {NOON} {size}", chunk)
        acknowledged.extend(chunk)

    with follower("stream") as process:
        primary = Client("server")
        primary.ok(f"PROMOTE 1 - 0 {NOON}")
        with timed("5,000 appends of one byte"):
            for _ in range(5_000):
                append(1)
        with timed("64 of the largest appends"):
            for _ in range(64):
                append(MAX_APPEND)

        threading.Timer(0.05, process.kill).start()
        with contextlib.suppress(ConnectionError):
            for _ in range(500):
                append(MAX_APPEND)

    with follower("stream") as process:
        technician = Client("technician")
        end = len(acknowledged)
        with timed("reading it all back"):
            assert technician.read(1, 0, end) == acknowledged

        technician.ok(f"BACKUP base 1 {end - 10} {end}")
        with timed("trimming it"):
            assert technician.ok(f"TRIM {NOON}") == end - 10
        assert technician.read(1, end - 10, end) == acknowledged[-10:]

        process.terminate()
        assert process.wait(30) == 0


if __name__ == "__main__":
    kill_during_a_stream()
