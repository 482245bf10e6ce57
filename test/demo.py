#!/usr/bin/env python3
"""Runs the built demo with real files, keys and time, against codes that Python works out."""

import base64
import hmac
import os
import subprocess
import tempfile
import time
from concurrent.futures import ThreadPoolExecutor
from pathlib import Path

SEED = b"12345678901234567890"
USED = "refused: the code, or a later one, has already been used"


def current_code():
    mac = hmac.digest(SEED, (int(time.time()) // 30).to_bytes(8, "big"), "sha256")
    offset = mac[-1] & 0x0F
    return "%06d" % ((int.from_bytes(mac[offset : offset + 4], "big") & 0x7FFFFFFF) % 10**6)


with tempfile.TemporaryDirectory() as folder:
    demo = f"{folder}/demo"
    subprocess.run(["stet", "build", "demo/main.stet", "-o", demo], check=True)

    def run(*args, stdin="", key="a storage key that's only for this test"):
        env = {**os.environ, "STORAGE_KEY": key}
        done = subprocess.run(
            [demo, *args], input=stdin, cwd=folder, env=env, capture_output=True, text=True
        )
        return done.returncode, (done.stdout + done.stderr).strip()

    seed_text = base64.b32encode(SEED).decode()
    assert run("enrol", "ann", stdin=seed_text + "\n") == (0, "enrolled")
    stored = Path(folder, "enrolments/ann").read_bytes()
    assert SEED not in stored and seed_text.encode() not in stored

    code = current_code()
    status, output = run("verify", "ann", code, key="some other key, which is long enough")
    assert status == 1 and "for another user or storage key" in output, output

    # Each process starts with nothing in memory, so only the store can stop the repeats.
    with ThreadPoolExecutor(8) as pool:
        outcomes = sorted(pool.map(lambda _: run("verify", "ann", code), range(8)))
    assert outcomes == [(0, "accepted")] + [(1, USED)] * 7, outcomes
