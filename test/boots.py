#!/usr/bin/env python3
"""Whole boots from many addresses, on a real disk, and with few file descriptors."""
import concurrent.futures
import contextlib
import itertools
import os
import shutil
import socket
import subprocess
import threading
import time

import devices

A, B = "127.0.0.9", "127.0.0.2"


def addresses(count):
    return [devices.nth_address(number) for number in range(count)]


def contents(label):
    return (label.encode().ljust(512) * 10)[:5000]


def stage(folder, release):
    for name in "kdr":
        devices.stage(folder, contents(f"{release} {name}"), name)


@contextlib.contextmanager
def fresh_server(*arguments, descriptors=None, gap=600):
    """Yields the status port of a server on which v1 is current and v2 is staged."""
    shutil.rmtree("boot", ignore_errors=True)
    stage("v1", "v1")
    stage("v2", "v2")
    devices.promote("v1")

    with devices.running_server("--boot-gap", str(gap), "--status-port", "0", *arguments, descriptors=descriptors) as server:
        yield int(server.stdout.readline().split()[-1])


def status(port):
    return subprocess.check_output([devices.PROGRAM, "status", "--port", str(port)], text=True).splitlines()


def begin(address, name):
    return devices.send_request(devices.new_port(address), name)


def finish(link):
    """Returns the release and the name of the whole file that came, or else the error's code."""
    with link:
        received = b""
        while len(received) < 5000:
            packet, transfer = link.recvfrom(1024)
            if (code := devices.error_code(packet)) is not None:
                return f"error {code}"
            if packet[3] == len(received) // 512 + 1:
                received += packet[4:]
                link.sendto(devices.ack(packet[3]), transfer)
    label = received[:512].decode().strip()
    assert received == contents(label), "a device got a mix of two images"
    return label


def fetch(address, name):
    return finish(begin(address, name))


@contextlib.contextmanager
def repeating(action):
    is_done = threading.Event()

    def repeat():
        while not is_done.is_set():
            action()

    with concurrent.futures.ThreadPoolExecutor(1) as pool:
        repeats = pool.submit(repeat)
        try:
            yield
        finally:
            is_done.set()
        repeats.result()


def check_reused_name(has_transfer):
    # With no transfer to keep it in use, ext4 gives the old folder's inode to the new one.
    assert fetch(A, "k") == "v1 k"
    if has_transfer:
        running = begin(A, "r")
        running.recv(1024, socket.MSG_PEEK)
    devices.promote("v2")
    shutil.rmtree("boot/v1")
    if has_transfer:
        assert finish(running) == "v1 r" and fetch(A, "d") == "error 0"
    stage("v1", "restaged")
    devices.promote("v1")
    assert fetch(B, "d") == "restaged d" and fetch(A, "d") == "error 0"
    assert fetch(A, "k") == "restaged k" and fetch(A, "d") == "restaged d"


def check_simultaneous_requests():
    def boot(address):
        files = [finish(link) for link in [begin(address, name) for name in "kdr"]]
        assert files in (["v1 k", "v1 d", "v1 r"], ["v2 k", "v2 d", "v2 r"]), files
        return files[0]

    turns, seen = itertools.cycle(["v2", "v1"]), set()
    with repeating(lambda: devices.promote(next(turns))), concurrent.futures.ThreadPoolExecutor(20) as pool:
        for _ in range(5):
            seen.update(pool.map(boot, addresses(200)))
    assert len(seen) == 2, "no promotion fell among the boots"


def check_many_boots(port):
    crowd = addresses(2000)[::-1]
    assert all(fetch(address, "k") == "v1 k" for address in crowd)
    devices.promote("v2")
    assert status(port) == [f"{address} v1" for address in crowd]
    assert all(fetch(address, "r") == "v1 r" for address in crowd)
    assert fetch(A, "r") == "v2 r"


def check_many_releases():
    # There are more of them than the server has descriptors.
    crowd = addresses(150)
    for address in crowd:
        stage(address, address)
        devices.promote(address)
        assert fetch(address, "k") == f"{address} k"
    assert all(fetch(address, "r") == f"{address} r" for address in crowd)


def check_status_callers(port):
    def call():
        with socket.create_connection(("127.0.0.1", port), 30) as caller, contextlib.suppress(ConnectionError):
            caller.sendall(devices.request("k"))
            caller.recv(1)

    assert fetch(A, "k") == "v1 k"
    devices.promote("v2")
    with contextlib.ExitStack() as idle, repeating(call):
        for _ in range(400):
            idle.enter_context(socket.create_connection(("127.0.0.1", port), 30))
        assert fetch(A, "d") == "v1 d" and fetch(B, "k") == "v2 k"
        assert status(port) == [f"{A} v1", f"{B} v2"]


def check_status_address(port):
    with socket.socket() as caller:
        assert caller.connect_ex((B, port)) != 0, "the status port is open at --host"
    assert status(port) == []


def start_recipe(port):
    """Starts README.md's own recipe for removing v1, and returns once that has promoted v2."""
    recipe = devices.commands_in_readme("until boots=").replace("6970", str(port))
    shell = subprocess.Popen(["sh", "-c", recipe], stdout=subprocess.PIPE, text=True)
    assert shell.stdout.readline() == "promoted v2\n"
    return shell


def check_recipe(port, promotions):
    """Whatever is promoted during the wait, the current release stays whole, and v1 goes unless it's that one."""
    # A running transfer keeps the boot going, however long the promotions take.
    download = begin(A, "k")
    download.recv(1024, socket.MSG_PEEK)
    recipe = start_recipe(port)
    try:
        time.sleep(1)
        for release in promotions:
            devices.promote(release)
        assert recipe.poll() is None, "the recipe didn't wait for the boot"
        assert finish(download) == "v1 k"
        output = recipe.communicate(timeout=30)[0]
    finally:
        recipe.kill()

    current = ["v2", *promotions][-1]
    assert [fetch(B, name) for name in "kdr"] == [f"{current} {name}" for name in "kdr"]
    assert os.path.exists("boot/v1") == ("v1 is current" in output) == (current == "v1")


for has_transfer in (True, False):
    with fresh_server():
        check_reused_name(has_transfer)
with fresh_server():
    check_simultaneous_requests()
with fresh_server(descriptors=256) as status_port:
    check_many_boots(status_port)
with fresh_server(descriptors=256) as status_port:
    check_status_callers(status_port)
with fresh_server("--host", B) as status_port:
    check_status_address(status_port)
for count in range(3):
    for promotions in itertools.product(["v1", "v10"], repeat=count):
        with fresh_server(gap=1) as status_port:
            stage("v10", "v10")
            check_recipe(status_port, promotions)
# On a disk that doesn't say when a folder was created, each release in use takes a descriptor.
if int(subprocess.check_output(["stat", "--format=%W", "boot"])):
    with fresh_server(descriptors=128):
        check_many_releases()
