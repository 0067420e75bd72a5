#!/usr/bin/env python3
"""Symbolic links on a real disk, with the longest targets that it takes."""
import concurrent.futures
import itertools
import os
import pathlib
import subprocess
import time

import devices

# The system may give out a port twice running, and the second request could then pass for a repeat.
ADDRESSES = map(devices.nth_address, itertools.count())


def fetch(name):
    """Returns a file of one block, or else the error's code."""
    with devices.new_port(next(ADDRESSES), timeout=30) as link:
        packet, transfer = devices.ask(link, name)
        if (code := devices.error_code(packet)) is not None:
            return code
        link.sendto(devices.ack(1), transfer)
        return packet[4:]


def check_targets():
    os.symlink("boot", "alias")
    os.mkfifo("boot/v1/pipe")
    pathlib.Path(os.fsdecode(b"boot/v1/\xff")).write_bytes(b"odd")
    cases = {
        b"\xff": b"odd",
        "../v1/fw": b"one",
        os.path.abspath("boot/v1/fw"): b"one",
        os.path.abspath("alias/v1/fw"): b"one",
        "fw/": 1,
        "pipe": 2,
        "../v2/fw": 2,
        "../current": 2,
        os.path.abspath("boot/v2/fw"): 2,
        os.path.abspath("server.log"): 2,
        "/dev/zero": 2,
        "/fw": 2,
    }
    with devices.running_server("--root", os.path.abspath("alias")):
        for target, answer in cases.items():
            os.symlink(target, "boot/v1/link")
            assert fetch("link") == answer, target
            os.remove("boot/v1/link")


def make_chain(name, ways):
    """Makes a link for each way, which leads down it to the next link, and at last to a file."""
    folder = os.open("boot/v1", os.O_RDONLY)
    for number, way in enumerate(ways):
        os.symlink(f"{way}{name}{number + 1}", f"{name}{number}", dir_fd=folder)
        for part in way.split("/")[:-1]:
            if not os.access(part, os.F_OK, dir_fd=folder):
                os.mkdir(part, dir_fd=folder)
            parent, folder = folder, os.open(part, os.O_RDONLY, dir_fd=folder)
            os.close(parent)
    os.link("boot/v1/fw", f"{name}{len(ways)}", dst_dir_fd=folder)
    os.close(folder)


def check_long_chains():
    down, to_and_fro = "d/" * 2040, "d/d/../../" * 408
    make_chain("flat", [to_and_fro] * 8)
    make_chain("deep", [down] * 2 + [to_and_fro] * 6)
    make_chain("deepest", [down] * 8)
    os.symlink("loop/" * 818, "boot/v1/loop")

    with devices.running_server(descriptors=256), concurrent.futures.ThreadPoolExecutor(3) as pool:
        for name, answer in [("flat0", b"one"), ("deep0", b"one"), ("deepest0", b"one"), ("loop", 2)]:
            requests = [pool.submit(fetch, name) for _ in range(3)]
            while not all(request.done() for request in requests):
                began = time.monotonic()
                assert fetch("fw") == b"one"
                assert time.monotonic() - began < 2, f"{name} held up another device"
            assert [request.result() for request in requests] == [answer] * 3, name


def check_list():
    for release in ["v1", "v2"]:
        os.symlink("fw", f"boot/{release}/k")
    subprocess.run("find . -type f -exec sha256sum {} + > SHA256SUMS", shell=True, check=True, cwd="boot/v2")
    path = pathlib.Path("boot/v2/SHA256SUMS")
    lines = path.read_bytes()

    with devices.running_server():
        path.write_bytes(lines + subprocess.check_output(["sha256sum", "k"], cwd="boot/v2"))
        assert devices.try_to_promote("v2").returncode == 1 and fetch("k") == b"one"
        path.write_bytes(lines)
        devices.promote("v2")
        assert fetch("k") == b"two"


devices.stage("v1", b"one")
devices.stage("v2", b"two")
devices.promote("v1")
check_targets()
try:
    check_long_chains()
finally:
    subprocess.run(["rm", "-rf", "boot/v1/d"], check=True)  # It's too deep for many other tools.
check_list()
