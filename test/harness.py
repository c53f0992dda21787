# What the scripts in this folder share: the built follower, a client for it, and the limits. It has
# no tests of its own. The test runner sets PROGRAM and PORT.
import contextlib
import datetime
import os
import socket
import subprocess
import time

PORT = int(os.environ["PORT"])
TOKENS = {"server": "rio-0123456789abcdef", "technician": "ana-0123456789abcdef"}
NOON = "2026-05-04T12:00:00Z"
EVENING = "2026-05-04T18:00:00Z"
NIGHT = "2026-05-04T22:00:00Z"
MAX_APPEND = 512 << 10
QUOTA = 10_000
MAX_HOLDS = 1_000
MAX_WAIT = 10  # The seconds that one command may take, since a primary's appends wait behind it.


def standby_token(n):
    return f"{n:016}"


@contextlib.contextmanager
def follower(folder, standbys=0):
    tokens = {f"{role.upper()}_TOKENS": f"{token[:3]}:{token}" for role, token in TOKENS.items()}
    tokens["SERVER_TOKENS"] += "".join(f",s{n}:{standby_token(n)}" for n in range(standbys))
    command = [os.environ["PROGRAM"], "--listen", f"127.0.0.1:{PORT}", "--data", folder]
    with subprocess.Popen(command, env=os.environ | tokens, stdout=subprocess.PIPE) as process:
        try:
            assert process.stdout.readline().startswith(b"listening")
            yield process
        finally:
            process.kill()


@contextlib.contextmanager
def timed(label, limit=float("inf")):
    began = time.monotonic()
    yield
    seconds = time.monotonic() - began
    print(f"{label}: {seconds:.2f} s", flush=True)
    assert seconds <= limit, f"{label} took over {limit} s"


class Client:
    def __init__(self, role, timeout=120, token=None):
        self.socket = socket.create_connection(("127.0.0.1", PORT), timeout)
        self.replies = self.socket.makefile("rb")
        self.ok(f"AUTH {role} {token or TOKENS[role]}")

    def send(self, request, body=b""):
        self.socket.sendall(request.encode() + b"\n" + body)
        reply = self.replies.readline()
        if not reply:
            raise ConnectionError("closed")
        return reply.decode().strip()

    def ok(self, request, body=b""):
        reply = self.send(request, body)
        assert reply.startswith("OK"), f"{request} gave {reply}"
        return int(reply[2:] or 0)

    def lines(self, request):
        return [self.replies.readline().decode().strip() for _ in range(self.ok(request))]

    def read(self, timeline, start, end):
        log = bytearray()
        while start + len(log) < end:
            size = self.ok(f"READ {timeline} {start + len(log)} {end}")
            assert 1 <= size <= MAX_APPEND
            log += self.replies.read(size)
        return log


def at(second):
    moment = datetime.datetime(2026, 5, 4) + datetime.timedelta(seconds=second)
    return f"{moment.isoformat()}.000Z"


def expect(client, request, reply):
    with timed(request, MAX_WAIT):
        assert client.send(request) == reply


def expect_lines(client, request, lines):
    with timed(request, MAX_WAIT):
        assert client.lines(request) == lines


# Adds timeline n to a chain of failovers, in which each branches after its parent's first byte.
def fail_over(primary, n, log, began, written=None):
    primary.ok(f"PROMOTE {n} {n - 1 or '-'} {n} {began}")
    primary.ok(f"APPEND {n} {n} {written or began} {len(log)}", log)
