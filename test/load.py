#!/usr/bin/env python3
"""The built server with a large image, another author's client, and a crowd of silent devices."""
import contextlib
import os
import random
import shutil
import subprocess
import time

import devices

SILENT_DEVICES = 500


def open_descriptors(server):
    return len(os.listdir(f"/proc/{server.pid}/fd"))


def peak_memory(server):
    with open(f"/proc/{server.pid}/status") as status:
        return next(int(line.split()[1]) << 10 for line in status if line.startswith("VmHWM"))


def check_large_image():
    contents = random.Random(1).randbytes(70 << 20)  # Its block numbers wrap around twice.
    devices.stage("large", contents)
    devices.promote("large")
    assert devices.download(64) == contents


def check_crowd_on_huge_image(server):
    # Taking the checksums of a huge file mustn't hold up a small one, or be done for each device.
    devices.stage("huge", b"")
    os.truncate("boot/huge/fw", 1 << 30)
    devices.stage("huge", b"x", "small")
    devices.promote("huge")
    with contextlib.ExitStack() as crowd:
        links = [crowd.enter_context(devices.new_port(timeout=60)) for _ in range(50)]
        for link in links:
            devices.send_request(link, window=8)
        assert devices.ask(links[0], "small")[0] == b"\0\3\0\1x", "the small file waited for the huge one"
        for link in links[1:]:
            assert link.recv(1024).startswith(b"\0\6")
    assert peak_memory(server) < 200 << 20, "each device had checksums of its own"


def check_curl(contents):
    # curl offers options that the server has to decline.
    url = "tftp://%s:%d/fw" % devices.SERVER
    assert subprocess.check_output(["curl", "--silent", "--max-time", "30", url]) == contents


def check_silent_crowd(server, contents):
    with contextlib.ExitStack() as crowd:
        for _ in range(SILENT_DEVICES):
            devices.ask(crowd.enter_context(devices.new_port()), window=8)
        assert devices.download(8) == contents
        assert open_descriptors(server) >= SILENT_DEVICES, "the download waited for the silent ones"

        deadline = time.monotonic() + 30
        while open_descriptors(server) > 30:
            assert time.monotonic() < deadline, "the silent devices were never dropped"
            time.sleep(0.2)


def check_full_server(contents):
    # The crowd takes every descriptor, so a device has to ask until some of them are dropped.
    with contextlib.ExitStack() as crowd:
        for _ in range(200):
            devices.send_request(crowd.enter_context(devices.new_port()), window=8)
        assert devices.download(8) == contents


small = random.Random(2).randbytes(300_000)
devices.stage("small", small)
devices.promote("small")
with devices.running_server(descriptors=256):
    check_full_server(small)
with devices.running_server() as server:
    if shutil.which("curl"):
        check_curl(small)
    if os.path.isdir("/proc"):
        check_silent_crowd(server, small)
    check_large_image()
if os.path.isdir("/proc"):
    with devices.running_server() as server:
        check_crowd_on_huge_image(server)
