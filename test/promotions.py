#!/usr/bin/env python3
"""Devices download from the built server, some with losses, while releases come and go."""
import concurrent.futures
import itertools
import random
import shutil
import time

import devices


def image(version):
    return b"%08d" % version * 4000


def download_until(deadline, seed):
    chance, loss = random.Random(seed), 0.02 if seed % 2 else 0
    versions = set()
    while time.monotonic() < deadline:
        oldest_allowed = current
        contents = devices.download(8, lambda: chance.random() < loss)
        version = int(contents[:8])
        assert contents == image(version), "a device got a mix of two images"
        assert version >= oldest_allowed, "a device got a release that had been replaced"
        versions.add(version)
    return versions


current = 0
devices.stage("v0", image(0))
devices.promote("v0")
with devices.running_server(), concurrent.futures.ThreadPoolExecutor(8) as pool:
    deadline = time.monotonic() + 4
    downloads = [pool.submit(download_until, deadline, seed) for seed in range(8)]
    for version in itertools.count(1):
        devices.stage(f"v{version}", image(version))
        devices.promote(f"v{version}")
        current = version
        shutil.rmtree(f"boot/v{version - 1}")
        if all(download.done() for download in downloads):
            break
    seen = set().union(*(download.result() for download in downloads))
    assert len(seen) > 1, "no promotion fell among the downloads"
