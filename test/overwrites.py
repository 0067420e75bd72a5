#!/usr/bin/env python3
"""On a real disk, a file that is overwritten in place never reaches a device as a mix."""
import mmap
import os
import shutil

import devices


def overwrite(path, start):
    before = os.stat(path)
    with open(path, "r+b") as file:
        file.seek(start)
        file.write(b"B" * (1500 - start))
    os.utime(path, ns=(before.st_atime_ns, before.st_mtime_ns))


def overwrite_by_mapping(path):
    before = os.stat(path)
    with open(path, "r+b") as file, mmap.mmap(file.fileno(), 0) as mapping:
        mapping[512:] = b"B" * 988
    os.utime(path, ns=(before.st_atime_ns, before.st_mtime_ns))


def overwrite_all_and_remove(release):
    overwrite(f"boot/{release}/fw", 0)
    devices.promote("spare")
    shutil.rmtree(f"boot/{release}")


def check_ends_with_error(change):
    with devices.new_port() as link:
        first, transfer = devices.ask(link)
        assert first == b"\0\3\0\1" + b"A" * 512, first
        change()
        link.sendto(devices.ack(1), transfer)
        while (packet := link.recv(1024)) == first:  # A slow change outlasts the timeout.
            pass
        assert devices.error_code(packet) == 0, packet


def check_is_refused():
    with devices.new_port() as link:
        packet, _ = devices.ask(link)
        assert devices.error_code(packet) == 0, packet[:20]


for name in ["spare", "removed", "tail", "copied", "mapped"]:
    devices.stage(name, b"A" * 1500)
with devices.running_server():
    devices.promote("removed")
    check_ends_with_error(lambda: overwrite_all_and_remove("removed"))

    devices.promote("tail")
    check_ends_with_error(lambda: overwrite("boot/tail/fw", 512))

    # A slow copy may pause for longer than a whole transfer takes.
    devices.promote("copied")
    with open("boot/copied/fw", "r+b", buffering=0) as file:
        file.write(b"B" * 700)
        check_is_refused()
        file.write(b"B" * 800)
    assert devices.download(8) == b"B" * 1500

    # Only the first write to a mapped page moves the file's times, so a mapping counts as a writer.
    devices.promote("mapped")
    with open("boot/mapped/fw", "r+b") as file, mmap.mmap(file.fileno(), 0) as mapping:
        file.close()
        mapping.write(b"A" * 512)
        check_is_refused()
    check_ends_with_error(lambda: overwrite_by_mapping("boot/mapped/fw"))
