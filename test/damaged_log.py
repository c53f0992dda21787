#!/usr/bin/env python3
# Flips a bit in the store's files. The log has to be large to reach them, so this runs the built
# program.
import glob
import os
import random
import shutil
import sys

sys.dont_write_bytecode = True
from run import MAX_WAIT, Client, at, follower

APPENDS = 12_000
SIZE = 8192
END = APPENDS * SIZE


def append(n):
    return f"APPEND 1 {n * SIZE} {at(n)} {SIZE}", random.Random(n).randbytes(SIZE)


def write_the_log():
    with follower("whole") as process:
        primary = Client("server")
        primary.ok(f"PROMOTE 1 - 0 {at(0)}")
        primary.ok("BACKUP base 1 0 0")
        for n in range(APPENDS):
            primary.ok(*append(n))
        process.terminate()
        assert process.wait(30) == 0


def copy_the_log(folder):
    shutil.rmtree(folder, ignore_errors=True)
    shutil.copytree("whole", folder)


# `place` is how far through the oldest table the bit is, from 0 to 1.
def damage_a_copy(place):
    copy_the_log("damaged")
    table = min(path for path in glob.glob("damaged/store/*.table") if os.path.getsize(path) > 1e6)
    with open(table, "r+b") as file:
        offset = int(os.path.getsize(table) * place)
        byte = os.pread(file.fileno(), 1, offset)[0]
        os.pwrite(file.fileno(), bytes([byte ^ 1]), offset)


# Each request has a connection of its own, since `ERR down` closes it.
def ask(request, body=b""):
    return Client("server" if body else "technician", MAX_WAIT).send(request, body)


def trim_damaged_log():
    damage_a_copy(0.5)
    trim = f"TRIM {at(4 * 3600)}"
    with follower("damaged"):
        assert ask(f"BACKUP z 1 {END} {END}") == "OK"
        assert ask(trim) == "ERR down"
        assert ask(trim) == "ERR down"
    with follower("damaged"):
        assert ask(trim) == "ERR down"
        assert ask("READ 1 0 1") == "ERR trimmed"


if __name__ == "__main__":
    write_the_log()
    trim_damaged_log()
