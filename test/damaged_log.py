#!/usr/bin/env python3
# Flips a bit in the store's files. The log has to be large to reach them, so this runs the built
# program.
import os
import random
import shutil
import socket
import sys
from concurrent.futures import ThreadPoolExecutor
from pathlib import Path

sys.dont_write_bytecode = True
from harness import MAX_WAIT, Client, at, follower

APPENDS = 12_000
SIZE = 8192
END = APPENDS * SIZE


def append(n):
    return f"APPEND 1 {n * SIZE} {at(n)} {SIZE}", random.Random(n).randbytes(SIZE)


def write_the_log():
    with follower("whole") as process:
        primary = Client("server")
        primary.ok(f"PROMOTE 1 - 0 {at(0)}")
        primary.ok("BACKUP base 1 0 0")
        for n in range(APPENDS):
            primary.ok(*append(n))
        process.terminate()
        assert process.wait(30) == 0


def copy_the_log(folder):
    shutil.rmtree(folder, ignore_errors=True)
    shutil.copytree("whole", folder)


# `place` is how far through the oldest table the bit is, from 0 to 1. Returns that table.
def damage_a_copy(place):
    copy_the_log("damaged")
    large = [path for path in Path("damaged/store").glob("*.table") if path.stat().st_size > 1e6]
    table = min(large, key=lambda path: int(path.stem))
    with open(table, "r+b") as file:
        offset = int(table.stat().st_size * place)
        byte = os.pread(file.fileno(), 1, offset)[0]
        os.pwrite(file.fileno(), bytes([byte ^ 1]), offset)
    return table


# Returns the whole reply. Each request has a connection of its own, since `ERR down` closes it.
def ask(request, body=b""):
    client = Client("server" if body else "technician", MAX_WAIT)
    client.socket.sendall(request.encode() + b"\n" + body)
    client.socket.shutdown(socket.SHUT_WR)
    return client.replies.read().decode("latin-1").removesuffix("\n")


def trim_damaged_log():
    table = damage_a_copy(0.5)
    trim = f"TRIM {at(4 * 3600)}"
    with follower("damaged"):
        assert ask(f"BACKUP z 1 {END} {END}") == "OK"
        assert ask(trim) == "ERR down"
        assert ask(trim) == "ERR down"
    with follower("damaged"):
        assert ask(trim) == "ERR down"
        assert ask("READ 1 0 1") == "ERR trimmed"

    # README.md's first way to get a working follower again.
    shutil.copy(Path("whole/store") / table.name, table)
    with follower("damaged"):
        assert ask(trim) == "OK 0"


# Returns the first append that can't be read, or can't be found by its time.
def find_the_damage():
    technician = Client("technician", MAX_WAIT)
    for n in range(1, APPENDS):
        try:
            technician.read(1, n * SIZE, n * SIZE + 1)
            technician.lines(f"PLAN {at(n - 1)}")
        except AssertionError as refusal:
            assert str(refusal).endswith("gave ERR down")
            return n
    raise AssertionError("the damage was never met")


# Every command that reads the log, each aimed at one append.
def requests_for(n):
    start, end, moment = n * SIZE, (n + 1) * SIZE, at(n - 1)
    lines = [
        f"READ 1 {start} {end}",
        f"PLAN {moment}",
        f"PROTECT hearing {moment}",
        f"HOLD all {at(0)} -",
        f"BACKUP after 1 {end} {end}",
        "FORGET base",
        "PRUNE 1",
        "LIFT all",
        f"BACKUP before 1 {start} {start}",
        "FORGET base",
        "WINDOWS",
        f"HOLD since {moment} -",
        "BACKUPS",
        "POINTS",
        "HOLDS",
        f"TRIM {moment}",
        f"TRIM {at(APPENDS)}",
    ]
    return [append(n)] + [(line, b"") for line in lines] + [append(APPENDS)]


# Wherever the bit is, a request gets `ERR down`, or else just what an undamaged follower gives.
def send_everything_to_damaged_log():
    rng = random.Random(1)
    refused = set()
    for _ in range(6):
        damage_a_copy(rng.random())
        with follower("damaged"):
            replies = [(request, ask(*request)) for request in requests_for(find_the_damage())]

        copy_the_log("twin")
        with follower("twin"):
            for request, reply in replies:
                if reply == "ERR down":
                    refused.add(request[0].split()[0])
                else:
                    assert ask(*request) == reply, f"{request[0]} gave {reply}"

    commands = "APPEND READ PLAN PROTECT FORGET PRUNE WINDOWS HOLD TRIM".split()
    assert refused == set(commands), f"only {refused} met the damage"


# A request that meets the damage mustn't cost any other its reply, even one on its own connection.
def append_while_others_meet_the_damage():
    damage_a_copy(0.5)
    with follower("damaged"), ThreadPoolExecutor(4) as desks:
        requests = f"HOLDS\nPROTECT hearing {at(find_the_damage() - 1)}"
        replies = desks.map(ask, [requests] * 100)
        primary = Client("server", MAX_WAIT)
        for n in range(APPENDS, APPENDS + 500):
            assert primary.ok(*append(n)) == (n + 1) * SIZE
        assert set(replies) == {"OK 0\nERR down"}


if __name__ == "__main__":
    write_the_log()
    trim_damaged_log()
    send_everything_to_damaged_log()
    append_while_others_meet_the_damage()
