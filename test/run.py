#!/usr/bin/env python3
# Runs the built server at its largest sizes and quotas, and kills it in the middle of a stream.
# The test runner sets PROGRAM and PORT.
import contextlib
import datetime
import os
import random
import socket
import subprocess
import threading
import time

PORT = int(os.environ["PORT"])
TOKENS = {"server": "rio-0123456789abcdef", "technician": "ana-0123456789abcdef"}
NOON = "2026-05-04T12:00:00Z"
EVENING = "2026-05-04T18:00:00Z"
NIGHT = "2026-05-04T22:00:00Z"
MAX_APPEND = 512 << 10
QUOTA = 10_000
MAX_HOLDS = 1_000
MAX_WAIT = 10  # The seconds that one command may take, since a primary's appends wait behind it.


def standby_token(n):
    return f"{n:016}"


@contextlib.contextmanager
def follower(folder, standbys=0):
    tokens = {f"{role.upper()}_TOKENS": f"{token[:3]}:{token}" for role, token in TOKENS.items()}
    tokens["SERVER_TOKENS"] += "".join(f",s{n}:{standby_token(n)}" for n in range(standbys))
    command = [os.environ["PROGRAM"], "--listen", f"127.0.0.1:{PORT}", "--data", folder]
    with subprocess.Popen(command, env=os.environ | tokens, stdout=subprocess.PIPE) as process:
        try:
            assert process.stdout.readline().startswith(b"listening")
            yield process
        finally:
            process.kill()


@contextlib.contextmanager
def timed(label, limit=float("inf")):
    began = time.monotonic()
    yield
    seconds = time.monotonic() - began
    print(f"{label}: {seconds:.2f} s", flush=True)
    assert seconds <= limit, f"{label} took over {limit} s"


class Client:
    def __init__(self, role, timeout=120, token=None):
        self.socket = socket.create_connection(("127.0.0.1", PORT), timeout)
        self.replies = self.socket.makefile("rb")
        self.ok(f"AUTH {role} {token or TOKENS[role]}")

    def send(self, request, body=b""):
        self.socket.sendall(request.encode() + b"\n" + body)
        reply = self.replies.readline()
        if not reply:
            raise ConnectionError("closed")
        return reply.decode().strip()

    def ok(self, request, body=b""):
        reply = self.send(request, body)
        assert reply.startswith("OK"), f"{request} gave {reply}"
        return int(reply[2:] or 0)

    def lines(self, request):
        return [self.replies.readline().decode().strip() for _ in range(self.ok(request))]

    def read(self, timeline, start, end):
        log = bytearray()
        while start + len(log) < end:
            size = self.ok(f"READ {timeline} {start + len(log)} {end}")
            assert 1 <= size <= MAX_APPEND
            log += self.replies.read(size)
        return log


def at(second):
    moment = datetime.datetime(2026, 5, 4) + datetime.timedelta(seconds=second)
    return f"{moment.isoformat()}.000Z"


def expect(client, request, reply):
    with timed(request, MAX_WAIT):
        assert client.send(request) == reply


def expect_lines(client, request, lines):
    with timed(request, MAX_WAIT):
        assert client.lines(request) == lines


def kill_during_a_stream():
    rng = random.Random(1)
    acknowledged = bytearray()

    def append(size):
        chunk = rng.randbytes(size)
        primary.ok(f"APPEND 1 {len(acknowledged)} {NOON} {size}", chunk)
        acknowledged.extend(chunk)

    with follower("stream") as process:
        primary = Client("server")
        primary.ok(f"PROMOTE 1 - 0 {NOON}")
        with timed("5,000 appends of one byte"):
            for _ in range(5_000):
                append(1)
        with timed("64 of the largest appends"):
            for _ in range(64):
                append(MAX_APPEND)

        threading.Timer(0.05, process.kill).start()
        with contextlib.suppress(ConnectionError):
            for _ in range(500):
                append(MAX_APPEND)

    with follower("stream") as process:
        technician = Client("technician")
        end = len(acknowledged)
        with timed("reading it all back"):
            assert technician.read(1, 0, end) == acknowledged

        technician.ok(f"BACKUP base 1 {end - 10} {end}")
        with timed("trimming it"):
            assert technician.ok(f"TRIM {NOON}") == end - 10
        assert technician.read(1, end - 10, end) == acknowledged[-10:]

        process.terminate()
        assert process.wait(30) == 0


# Each timeline has two bytes, and the next one branches between them.
def fill_every_quota():
    with follower("quotas"):
        primary, technician = Client("server"), Client("technician")
        with timed("filling the timelines and backups"):
            for n in range(1, QUOTA + 1):
                primary.ok(f"PROMOTE {n} {n - 1 or '-'} {n} {NOON}")
                primary.ok(f"APPEND {n} {n} {NOON} 2", b"ab")
                position = 1 if n == 1 else n + 2
                primary.ok(f"BACKUP {n:0256} {n} {position} {position}")
        assert primary.send(f"PROMOTE {QUOTA + 1} 1 1 {NOON}") == "ERR full"
        assert primary.send("BACKUP another 1 1 1") == "ERR full"

        with timed("the longest listings and rewind"):
            assert len(technician.lines("TIMELINES")) == QUOTA
            assert len(technician.lines("BACKUPS")) == QUOTA
            assert len(primary.lines("REWIND 1 3")) == QUOTA

        # That leaves only the first backup on the newest line.
        technician.ok(f"FORGET {QUOTA:0256}")
        assert technician.send(f"PROTECT audit {EVENING}") == "ERR pending 2026-05-04T12:00:00.000Z"
        primary.ok(f"APPEND {QUOTA} {QUOTA + 2} {NIGHT} 1", b"c")
        with timed("the longest plan"):
            plan = technician.lines(f"PROTECT audit {EVENING}")
            assert len(plan) == QUOTA + 2
        with timed("trimming every timeline"):
            assert technician.ok(f"TRIM {EVENING}") == QUOTA - 1
        assert technician.lines(f"PLAN {EVENING}") == plan


# Half the timelines come after the cutoff, and each goes back to a different one from before it.
def trim_under_many_forks():
    half = QUOTA // 2
    with follower("forks"):
        primary, technician = Client("server"), Client("technician")
        for n in range(1, half + 1):
            primary.ok(f"PROMOTE {n} {n - 1 or '-'} {n} {NOON}")
            primary.ok(f"APPEND {n} {n} {NOON} 2", b"ab")
            primary.ok(f"BACKUP backup-{n} {n} {n + 2} {n + 2}")
        for n in range(1, half + 1):
            primary.ok(f"PROMOTE {half + n} {n} {n + 1} {EVENING}")
        with timed("trimming under many forks"):
            assert technician.ok(f"TRIM {NOON}") == half


# Each point has a backup of its own, so a trim leaves a gap before every one.
def trim_between_protected_points():
    with follower("points"):
        primary, technician = Client("server"), Client("technician")
        primary.ok(f"PROMOTE 1 - 0 {NOON}")
        primary.ok(f"APPEND 1 0 {NOON} {3 * QUOTA}", b"abc" * QUOTA)
        with timed("filling the protected points"):
            for n in range(QUOTA):
                primary.ok(f"BACKUP backup-{n} 1 {3 * n + 1} {3 * n + 1}")
                technician.lines(f"PROTECT point-{n} 1 {3 * n + 2}")
        assert technician.send("PROTECT another 1 2") == "ERR full"

        with timed("trimming between them"):
            assert technician.ok(f"TRIM {NOON}") == QUOTA
        technician.ok("RELEASE point-0")
        with timed("trimming again"):
            assert technician.ok(f"TRIM {NOON}") == 2
        assert technician.send("READ 1 1 2") == "ERR trimmed"
        assert technician.read(1, 4, 6) == b"bc"


# There's one backup, so each point's plan crosses every failover before it.
def trim_under_long_plans():
    count = 3_000
    with follower("plans"):
        primary, technician = Client("server"), Client("technician")
        for n in range(1, count + 1):
            primary.ok(f"PROMOTE {n} {n - 1 or '-'} {n} {NOON}")
            primary.ok(f"APPEND {n} {n} {NOON} 3", b"abc")
        primary.ok("BACKUP base 1 1 1")
        for n in range(1, count + 1):
            assert len(technician.lines(f"PROTECT point-{n} {n} {n + 1}")) == n + 2
        with timed("trimming under long plans", MAX_WAIT):
            assert technician.ok(f"TRIM {NOON}") == count - 1


# Reports have no quota, so this has about as many servers as one variable can hold tokens for. Each
# is a byte past a fork, and has missed at least half of the failovers.
def trim_under_many_standbys():
    count = QUOTA // 2
    with follower("standbys", count):
        primary, technician = Client("server"), Client("technician")
        for n in range(1, QUOTA + 1):
            primary.ok(f"PROMOTE {n} {n - 1 or '-'} {n} {NOON}")
            primary.ok(f"APPEND {n} {n} {NOON} 3", b"abc")
            primary.ok(f"BACKUP backup-{n} {n} {n + 1} {n + 1}")
        with timed("taking every standby's report"):
            for n in range(count):
                Client("server", MAX_WAIT, standby_token(n)).ok(f"STANDBY {n + 1} {n + 3}")
        assert len(technician.lines("STANDBYS")) == count

        # That frees the first byte, and those past a fork that no standby has.
        with timed("trimming under many standbys", MAX_WAIT):
            assert technician.ok(f"TRIM {NOON}") == 1 + 2 * (QUOTA - 1) - count
        technician.ok("DISMISS s0")
        assert technician.ok(f"TRIM {NOON}") == 2
        assert primary.send("STANDBY 1 3") == "ERR trimmed"


if __name__ == "__main__":
    kill_during_a_stream()
    fill_every_quota()
    trim_under_many_forks()
    trim_between_protected_points()
    trim_under_long_plans()
    trim_under_many_standbys()
