#!/usr/bin/env python3
"""Devices that ask again from the same port, with files that are too large to simulate."""
import os
import random
import struct
import time

import devices


def expect_silence(link, seconds):
    link.settimeout(seconds)
    try:
        packet = link.recv(1024)
    except TimeoutError:
        return
    raise AssertionError(f"the device was sent {packet[:20]}")


def check_next_file():
    # The checksums of `r` take longer than the timeout of `cfg`.
    with devices.new_port(timeout=60) as link:
        assert devices.ask(link, "cfg")[0] == b"\0\3\0\1hello world"
        assert devices.ask(link, "r")[0] == b"\0\3\0\1" + bytes(512), "the device got its previous file"
    with devices.new_port(timeout=60) as link:
        assert devices.ask(link, "cfg")[0] == b"\0\3\0\1hello world"
        assert devices.error_code(devices.ask(link, "none")[0]) == 1
        expect_silence(link, 3)


def take_windows(link, last_block):
    """Asks for the firmware, and acknowledges as far as this block. Returns what came."""
    answer, transfer = devices.ask(link, window=64)
    assert answer.startswith(b"\0\6"), answer[:20]
    link.sendto(devices.ack(0), transfer)
    blocks = []
    while len(blocks) < last_block:
        packet, sender = link.recvfrom(1024)
        assert sender == transfer, "the device was sent a block of the transfer that it had abandoned"
        if packet[:4] == struct.pack("!HH", 3, (len(blocks) + 1) % 65536):
            blocks.append(packet[4:])
            if len(blocks) % 64 == 0 or len(blocks) == last_block:
                link.sendto(devices.ack(len(blocks)), transfer)
    return b"".join(blocks)


def check_restart_past_wrap(contents):
    # The first transfer's next blocks have the numbers of the second one's 65 to 128.
    with devices.new_port(timeout=60) as link:
        take_windows(link, 65_600)
        for _ in range(64):
            link.recv(1024)
        time.sleep(0.5)
        assert take_windows(link, len(contents) // 512 + 1) == contents
        expect_silence(link, 2)


firmware = random.Random(1).randbytes(33 << 20)
devices.stage("v1", firmware)
devices.stage("v1", b"hello world", "cfg")
devices.stage("v1", b"", "r")
os.truncate("boot/v1/r", 4 << 30)
devices.promote("v1")
with devices.running_server():
    check_next_file()
    check_restart_past_wrap(firmware)
