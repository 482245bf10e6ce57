#!/usr/bin/env python3
"""Runs the built demo with real files, keys and time, against codes that Python works out."""

import base64
import fcntl
import hmac
import itertools
import os
import re
import resource
import signal
import subprocess
import tempfile
import time
from concurrent.futures import ThreadPoolExecutor, wait
from contextlib import contextmanager
from datetime import datetime
from pathlib import Path

SEED = b"12345678901234567890"
USED = "refused: the code, or a later one, has already been used"
WRONG = "refused: the code is wrong or has expired"
UNAVAILABLE = "error: the store of enrolments failed or didn't answer"
NOT_ENROLLED = "refused: the user isn't enrolled"
NO_MISSES = "misses: 0, tries left: 5, not locked"

# Files with the first version's enrolments of SEED, under this test's storage key. Services have
# such rows on disk, so never regenerate these. If the format changes, add rows beside them.
FIRST_VERSION_ROWS = {
    # The default format, with no sign-in yet.
    "bo": (
        "000000000000000185f428af4392b6b1cee9ece000061b80c3c90182214f14b95852425a746f664e4d784f4b"
        "326f4638334753416134514f454a66425f6b6938536a5f5542682d6f41613736747467417867794e50646f34"
        "624e655035596774704a51713032726e4c5a67686a4965304d436951c02ea9"
    ),
    # Eight digits, 60-second steps and SHA-1, with a skew of -4 and step 19,999,994 used.
    "Zoë B": (
        "000000000000000585f428af4392b6b1cee9ec1bfa2c310123081b0087930382214f14b958524254347a5841"
        "6c716b346d7178386947347a7173317a6f4f3573756f66647a6b336b787077634c77745f5077705032363042"
        "706f4d68787837344474357743584734335f5259654376345958554e39455351c07e57"
    ),
}

# A row of the second version, with another seed in place of SEED, whose step 59,977,620 was used.
ROW_WITH_RETIRED_SEED = (
    "000000000000000486f428af4392b6b1cee9ec1df1e000061b80c3c90182214f14b95853425771584c7a4559"
    "735150637258666c574276413631686c547958394b4338324c5a38333775786a3966657370722d6f76356276"
    "6f36345674486b58345356307239566558556c716c7034546a373743616f55c02ea96282b1cef7fe1b80c3c9"
    "015820850a971268fd7cb4f901a80c4d0a253a213ffa8f6a2a2de38f47d409de9447891b942f9303"
)

# A row of the third version, with five misses and their lock.
ROW_WITH_MISSES = (
    "138b4f8c9730ae22879221f428af4392b6b1cee9ec1df182241f22481ea7b36d6e7b640605e000061b80c3c9"
    "0182214f14b958524265676971565950466a344638644341484172365747357973526675394b636b4d6c4a50"
    "7877334979466e6834374b48395475357745474b32494846727a6937766d645a54777166596a5a52544c466f"
    "3041c02ea960"
)

# A row of the fourth version, for a user who was removed after using SEED's step 59,977,754.
REMOVED_ROW = (
    "1a13f9f65a62275a879221f428af4392b6b1cee9ec1df182241f2248e000e000061b80c3c901e06282b1cef7"
    "fe1b80c3c9015820850a971268fd7cb4f901a80c4d0a253a213ffa8f6a2a2de38f47d409de9447891b1a3093"
    "03"
)

# A row of the fifth version, for Jo, who signed in with another seed, then used SEED's step
# 59,977,893, and then had five misses.
CHECKSUMMED_ROW = (
    "1b9bce68d021bb85ffffffffffffffffff00000000039330a500000000000000050006647cc3e037028492b6"
    "b1cee9ec1df1061b80c3c901838a3e214f14b9424a6f5852426562464a4b444558366477424f6c6b47515f47"
    "5949796a4f6845576c594863595731665436725138744a44416b385663677752374e5f72316151794b69705f"
    "774d4a396f316c617133663976595f624e67c02ea96282b1cef7fe1b80c3c901582086bf92b7988da966a54a"
    "4b8d5062ea7333ad531a21294b2fbc24970deb449d801ba6309303b72f863e"
)


def code_for(step, digits=6, digest="sha256"):
    mac = hmac.digest(SEED, step.to_bytes(8, "big"), digest)
    offset = mac[-1] & 0x0F
    number = int.from_bytes(mac[offset : offset + 4], "big") & 0x7FFFFFFF
    return str(number % 10**digits).zfill(digits)


def current_step(seconds=30):
    return int(time.time()) // seconds


def limit_files(size):
    signal.signal(signal.SIGXFSZ, signal.SIG_IGN)
    resource.setrlimit(resource.RLIMIT_FSIZE, (size, size))


def forbid_writing():
    limit_files(0)


with tempfile.TemporaryDirectory() as folder:
    demo = f"{folder}/demo"
    subprocess.run(["stet", "build", "demo/main.stet", "-o", demo], check=True)

    def run(*args, stdin="", key="a storage key that's only for this test", **options):
        env = {**os.environ, "STORAGE_KEY": key}
        done = subprocess.run(
            [demo, *args],
            input=stdin,
            cwd=folder,
            env=env,
            capture_output=True,
            text=True,
            **options,
        )
        return done.returncode, (done.stdout + done.stderr).strip()

    @contextmanager
    def store_locked():
        lock = os.open(f"{folder}/enrolments", os.O_RDONLY)
        try:
            fcntl.flock(lock, fcntl.LOCK_EX)
            yield
        finally:
            os.close(lock)

    seed_text = base64.b32encode(SEED).decode()
    assert run("enrol", "ann", stdin=seed_text + "\n") == (0, "enrolled")
    stored = Path(folder, "enrolments/ann").read_bytes()
    assert SEED not in stored and seed_text.encode() not in stored

    code = code_for(current_step())
    status, output = run("verify", "ann", code, key="some other key, which is long enough")
    assert status == 1 and "for another user or storage key" in output, output

    # Each process starts with nothing in memory, so only the store can stop the repeats. Left alone
    # they seldom overlap, so the store's lock is held here while they all load the same revision.
    with ThreadPoolExecutor(8) as pool, store_locked():
        racers = [pool.submit(run, "verify", "ann", code) for _ in range(8)]
        finished_early, _ = wait(racers, timeout=1)
    outcomes = sorted(racer.result() for racer in racers)
    assert not finished_early, "a process saved without the lock"
    assert outcomes == [(0, "accepted")] + [(1, USED)] * 7, outcomes

    assert run("enrol", "ann", stdin=seed_text) == (0, "enrolled")
    assert run("verify", "ann", code) == (1, USED)

    # What an earlier version wrote still has its seed, format, skew and used step.
    for user, row in FIRST_VERSION_ROWS.items():
        Path(folder, "enrolments", user).write_bytes(bytes.fromhex(row))
        assert run("status", user) == (0, NO_MISSES)
    for user, code, expected in [
        ("bo", code_for(current_step()), (0, "accepted")),
        ("Zoë B", code_for(19_999_994, 8, "sha1"), (1, USED)),
        ("Zoë B", code_for(current_step(60), 8, "sha1"), (1, WRONG)),
        ("Zoë B", code_for(current_step(60) - 4, 8, "sha1"), (0, "accepted")),
    ]:
        outcome = run("verify", user, code)
        assert outcome == expected, (user, code, outcome)

    # It also still recognizes the seeds that it used to have.
    Path(folder, "enrolments/cy").write_bytes(bytes.fromhex(ROW_WITH_RETIRED_SEED))
    assert run("status", "cy") == (0, NO_MISSES)
    assert run("enrol", "cy", stdin=seed_text) == (0, "enrolled")
    assert run("verify", "cy", code_for(59_977_620)) == (1, USED)

    # And it still has its misses.
    Path(folder, "enrolments/ed").write_bytes(bytes.fromhex(ROW_WITH_MISSES))
    assert run("status", "ed")[1].startswith("misses: 5,")

    # A row with a checksum is read whole, or not at all.
    row = Path(folder, "enrolments/Jo")
    saved = bytes.fromhex(CHECKSUMMED_ROW)
    for damaged in [saved[:-1], saved[:24] + bytes([saved[24] ^ 1]) + saved[25:]]:
        row.write_bytes(damaged)
        status, output = run("status", "Jo")
        assert status == 1 and "enrolment is damaged" in output and output.endswith(UNAVAILABLE)
    row.write_bytes(saved)
    assert run("status", "Jo")[1].startswith("misses: 5,")
    assert run("unlock", "Jo") == (0, "unlocked")
    assert run("verify", "Jo", code_for(59_977_893)) == (1, USED)

    # Whatever happens to a user's row, no two of their saves have the same revision.
    for number, events in enumerate(itertools.product(["enrol", "sign in", "delete"], repeat=3)):
        user = f"user {number}"
        row = Path(folder, "enrolments", user)
        revisions = []
        for event in ["enrol", *events]:
            if event == "delete":
                row.unlink(missing_ok=True)
            elif event == "enrol":
                assert run("enrol", user, stdin=seed_text) == (0, "enrolled")
                revisions.append(row.read_bytes()[:8])
            elif run("verify", user, code_for(current_step())) == (0, "accepted"):
                revisions.append(row.read_bytes()[:8])
        assert len(set(revisions)) == len(revisions), f"a revision came back in {events}"

    # A sign-in loads Di's row and waits for the lock. Meanwhile the row is deleted, and she's
    # enrolled with a new seed. Enrolling needs the lock too, so that row is made beforehand.
    row = Path(folder, "enrolments/di")
    assert run("enrol", "di", stdin="JBSWY3DPEHPK3PXP") == (0, "enrolled")
    new_row = row.rename(f"{folder}/new_row")
    assert run("enrol", "di", stdin=seed_text) == (0, "enrolled")
    with ThreadPoolExecutor(1) as pool, store_locked():
        racer = pool.submit(run, "verify", "di", code_for(current_step()))
        wait([racer], timeout=1)
        new_row.replace(row)
    assert racer.result() == (1, WRONG), racer.result()
    assert run("verify", "di", code_for(current_step() + 1)) == (1, WRONG)

    # While nothing can be saved, a wrong code and a right one get the same answer.
    assert run("enrol", "flo", stdin=seed_text) == (0, "enrolled")
    nearby = {code_for(current_step() + offset) for offset in range(-1, 9)}
    guess = next(code for n in itertools.count() if (code := f"{n:06}") not in nearby)
    wrong = run("verify", "flo", guess, preexec_fn=forbid_writing)
    right = run("verify", "flo", code_for(current_step()), preexec_fn=forbid_writing)
    assert wrong == right and wrong[0] == 1 and wrong[1].endswith(UNAVAILABLE), (wrong, right)
    assert run("status", "flo") == (0, NO_MISSES)

    # If there's just room for a sign-in, there's room for five misses and their lock.
    assert run("enrol", "ida", stdin=seed_text) == (0, "enrolled")
    assert run("verify", "ida", code_for(current_step())) == (0, "accepted")
    room = Path(folder, "enrolments/ida").stat().st_size
    for _ in range(5):
        assert run("verify", "ida", guess, preexec_fn=lambda: limit_files(room)) == (1, WRONG)
    assert run("status", "ida")[1].startswith("misses: 5, tries left: 0, locked")

    # That room is within what README.md gives, apart from the demo's revision.
    assert room - 8 <= 130 + len("ida") + len(seed_text), room

    # A hundred processes that guess at once get five tries between them.
    began = time.time()
    with ThreadPoolExecutor(100) as pool, store_locked():
        racers = [pool.submit(run, "verify", "flo", guess) for _ in range(100)]
        wait(racers, timeout=1)
    status, end = run("status", "flo")[1].split(" until ")
    assert status == "misses: 5, tries left: 0, locked", status
    locked_at = datetime.fromisoformat(end.replace("Z", "+00:00")).timestamp() - 60
    assert began <= locked_at <= time.time(), end
    locked = (1, f"refused: the user is locked until {end}, after too many wrong codes")
    outcomes = sorted(racer.result() for racer in racers)
    assert outcomes == [(1, WRONG)] * 5 + [locked] * 95, outcomes

    # The help desk can let her in again.
    assert run("verify", "flo", code_for(current_step())) == locked
    assert run("unlock", "flo") == (0, "unlocked")
    assert run("status", "flo") == (0, NO_MISSES)
    assert run("verify", "flo", code_for(current_step())) == (0, "accepted")
    for command in ["status", "unlock", "remove"]:
        assert run(command, "bob") == (1, NOT_ENROLLED)
    assert not Path(folder, "enrolments/bob").exists()

    # A user can be removed, whichever version saved them, and then no file has their seed.
    assert run("enrol", "ann", stdin=seed_text) == (0, "enrolled")
    earlier_rows = {**FIRST_VERSION_ROWS, "cy": ROW_WITH_RETIRED_SEED, "ed": ROW_WITH_MISSES}
    for user, row in earlier_rows.items():
        Path(folder, "enrolments", user).write_bytes(bytes.fromhex(row))
    for user in ["ann", *earlier_rows]:
        row = Path(folder, "enrolments", user)
        [ciphertext] = re.findall(rb"[\w-]{60,}", row.read_bytes())
        assert run("remove", user) == (0, "removed")
        removed = row.read_bytes()
        assert not any(ciphertext[-40:] in file.read_bytes() for file in row.parent.iterdir())
        assert run("verify", user, code_for(current_step())) == (1, NOT_ENROLLED)
        for command in ["status", "unlock", "remove"]:
            assert run(command, user) == (1, NOT_ENROLLED)
        assert row.read_bytes() == removed

    # Their used steps are still there.
    Path(folder, "enrolments/gus").write_bytes(bytes.fromhex(REMOVED_ROW))
    for user, step in [("cy", 59_977_620), ("gus", 59_977_754)]:
        assert run("status", user) == (1, NOT_ENROLLED)
        assert run("enrol", user, stdin=seed_text) == (0, "enrolled")
        assert run("verify", user, code_for(step)) == (1, USED)

    # Two checks and an unlock load Hal's row and wait for the lock, and meanwhile he's removed.
    # Removing needs the lock too, so that row is made beforehand.
    row = Path(folder, "enrolments/hal")
    assert run("enrol", "hal", stdin=seed_text) == (0, "enrolled")
    enrolled = row.read_bytes()
    assert run("remove", "hal") == (0, "removed")
    removed_row = row.rename(f"{folder}/removed_row")
    row.write_bytes(enrolled)
    code = code_for(current_step())
    calls = [("verify", "hal", code), ("verify", "hal", guess), ("unlock", "hal")]
    with ThreadPoolExecutor(3) as pool, store_locked():
        racers = [pool.submit(run, *call) for call in calls]
        wait(racers, timeout=1)
        removed_row.replace(row)
    assert [racer.result() for racer in racers] == [(1, NOT_ENROLLED)] * 3
    assert run("status", "hal") == (1, NOT_ENROLLED)
