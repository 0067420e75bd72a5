#!/usr/bin/env python3
"""On a real disk, promotion takes the lists that sha256sum writes, and refuses an unfinished release."""
import os
import pathlib
import subprocess

import devices

# The last of these isn't UTF-8.
NAMES = ["board/r", "board/rev b/.config", "deep/" * 200 + "r", "é", os.fsdecode(b"\xff")]


def make_list(options=""):
    command = f"find . -type f -exec sha256sum {options} {{}} + > SHA256SUMS"
    subprocess.run(command, shell=True, check=True, cwd="boot/v2")


def check_is_refused(reason):
    done = devices.try_to_promote("v2")
    assert (done.returncode, done.stdout) == (1, b""), done
    assert done.stderr == b"bootserver: %s\n" % reason, done
    assert devices.download(8) == b"one"


devices.stage("v1", b"one")
devices.stage("v2", b"two" * 1_000_000)  # This takes several reads.
for name in NAMES + [f"many/{number}" for number in range(2000)]:
    path = pathlib.Path("boot/v2", name)
    path.parent.mkdir(parents=True, exist_ok=True)
    path.write_bytes(os.fsencode(name))

with devices.running_server():
    for options in ["", "-b"]:
        make_list(options)
        devices.promote("v2/")
        assert devices.download(64) == b"two" * 1_000_000
        devices.promote("v1")

    with open("boot/v2/fw", "r+b", buffering=0) as file:
        check_is_refused(b'"fw" is open for writing')
        file.seek(-1, os.SEEK_END)
        file.write(b"x")
    check_is_refused(b'"fw" doesn\'t match its checksum in SHA256SUMS')

    os.remove("boot/v2/SHA256SUMS")
    with open("boot/v2/board/r", "ab"):
        check_is_refused(b'"board/r" is open for writing')
    devices.promote("v2")
