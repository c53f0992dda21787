#!/usr/bin/env python3
# Draws stores that have many timelines, backups and protected points all at once. However those
# are arranged, every command has to be answered within MAX_WAIT.
import random
import sys

sys.dont_write_bytecode = True
from harness import EVENING, MAX_WAIT, NIGHT, NOON, QUOTA, Client, follower, timed

POINTS_PER_ROUND = 600


# Each timeline has four bytes, and branches from one of the `spread` before it. Those in the last
# quarter come in the evening. Returns where each one starts.
def grow_tree(primary, rng, spread):
    starts = {}
    for n in range(1, QUOTA + 1):
        parent = rng.randrange(max(1, n - spread), n) if starts else None
        starts[n] = starts[parent] + rng.randrange(1, 5) if parent else 0
        moment = NOON if n <= QUOTA * 3 // 4 else EVENING
        primary.ok(f"PROMOTE {n} {parent or '-'} {starts[n]} {moment}")
        primary.ok(f"APPEND {n} {starts[n]} {moment} 4", b"abcd")
    return starts


def crowd(spread):
    rng = random.Random(spread)
    with follower(f"spread-{spread}"):
        primary, technician = Client("server", MAX_WAIT), Client("technician", MAX_WAIT)
        starts = grow_tree(primary, rng, spread)

        def any_point():
            timeline = rng.randrange(1, QUOTA + 1)
            return timeline, starts[timeline] + rng.randrange(5)

        # The plans get shorter with each round, as the backups get closer together.
        primary.ok("BACKUP base 1 0 0")
        for backups in (0, 10, QUOTA // 2):
            for n in range(backups):
                timeline, end = any_point()
                primary.ok(f"BACKUP backup-{backups}-{n} {timeline} {max(0, end - 2)} {end}")
            for n in range(POINTS_PER_ROUND):
                timeline, position = any_point()
                technician.lines(f"PROTECT point-{backups}-{n} {timeline} {position}")

        technician.ok("BACKUP spare 1 0 0")
        for request in ("FORGET spare", f"TRIM {NOON}", "RELEASE point-0-0", f"TRIM {NIGHT}"):
            with timed(f"spread {spread}, {request}"):
                technician.ok(request)
        for request in ("TIMELINES", "BACKUPS", "POINTS", "REWIND 1 4", f"PLAN {NIGHT}"):
            technician.lines(request)

        # Being quick mustn't have cost a protected point any of its log.
        for backups in (0, 10, QUOTA // 2):
            for line in technician.lines(f"POINT point-{backups}-1")[1:-1]:
                technician.read(*map(int, line.split()[1:]))


if __name__ == "__main__":
    for spread in (QUOTA, 4, 1):
        crowd(spread)
