#!/usr/bin/env python3
"""Runs the built demo with real files, keys and time, against codes that Python works out.

Each scenario starts with an empty store. To run just some of them, give their names as arguments.
"""

import base64
import fcntl
import hmac
import itertools
import os
import re
import resource
import signal
import subprocess
import sys
import tempfile
import time
from concurrent.futures import ThreadPoolExecutor, wait
from contextlib import contextmanager
from datetime import datetime
from pathlib import Path

SEED = b"12345678901234567890"
SEED_TEXT = base64.b32encode(SEED).decode()
OTHER_SEED_TEXT = "JBSWY3DPEHPK3PXP"
STORAGE_KEY = "a storage key that's only for this test"

USED = "refused: the code, or a later one, has already been used"
WRONG = "refused: the code is wrong or has expired"
UNAVAILABLE = "error: the store of enrolments failed or didn't answer"
NOT_ENROLLED = "refused: the user isn't enrolled"
NO_MISSES = "misses: 0, tries left: 5, not locked"

# Files with the first version's enrolments of SEED, under this test's storage key. Services have
# such rows on disk, so never regenerate these. If the format changes, add rows beside them.
FIRST_VERSION_ROWS = {
    # The default format, with no sign-in yet.
    "bo": (
        "000000000000000185f428af4392b6b1cee9ece000061b80c3c90182214f14b95852425a746f664e4d784f4b"
        "326f4638334753416134514f454a66425f6b6938536a5f5542682d6f41613736747467417867794e50646f34"
        "624e655035596774704a51713032726e4c5a67686a4965304d436951c02ea9"
    ),
    # Eight digits, 60-second steps and SHA-1, with a skew of -4 and step 19,999,994 used.
    "Zoë B": (
        "000000000000000585f428af4392b6b1cee9ec1bfa2c310123081b0087930382214f14b958524254347a5841"
        "6c716b346d7178386947347a7173317a6f4f3573756f66647a6b336b787077634c77745f5077705032363042"
        "706f4d68787837344474357743584734335f5259654376345958554e39455351c07e57"
    ),
}

# A row of the second version, with another seed in place of SEED, whose step 59,977,620 was used.
ROW_WITH_RETIRED_SEED = (
    "000000000000000486f428af4392b6b1cee9ec1df1e000061b80c3c90182214f14b95853425771584c7a4559"
    "735150637258666c574276413631686c547958394b4338324c5a38333775786a3966657370722d6f76356276"
    "6f36345674486b58345356307239566558556c716c7034546a373743616f55c02ea96282b1cef7fe1b80c3c9"
    "015820850a971268fd7cb4f901a80c4d0a253a213ffa8f6a2a2de38f47d409de9447891b942f9303"
)

# A row of the third version, with five misses and their lock.
ROW_WITH_MISSES = (
    "138b4f8c9730ae22879221f428af4392b6b1cee9ec1df182241f22481ea7b36d6e7b640605e000061b80c3c9"
    "0182214f14b958524265676971565950466a344638644341484172365747357973526675394b636b4d6c4a50"
    "7877334979466e6834374b48395475357745474b32494846727a6937766d645a54777166596a5a52544c466f"
    "3041c02ea960"
)

# A row of the fourth version, for a user who was removed after using SEED's step 59,977,754.
REMOVED_ROW = (
    "1a13f9f65a62275a879221f428af4392b6b1cee9ec1df182241f2248e000e000061b80c3c901e06282b1cef7"
    "fe1b80c3c9015820850a971268fd7cb4f901a80c4d0a253a213ffa8f6a2a2de38f47d409de9447891b1a3093"
    "03"
)

# A row of the fifth version, for Jo, who signed in with another seed, then used SEED's step
# 59,977,893, and then had five misses.
CHECKSUMMED_ROW = (
    "1b9bce68d021bb85ffffffffffffffffff00000000039330a500000000000000050006647cc3e037028492b6"
    "b1cee9ec1df1061b80c3c901838a3e214f14b9424a6f5852426562464a4b444558366477424f6c6b47515f47"
    "5949796a4f6845576c594863595731665436725138744a44416b385663677752374e5f72316151794b69705f"
    "774d4a396f316c617133663976595f624e67c02ea96282b1cef7fe1b80c3c901582086bf92b7988da966a54a"
    "4b8d5062ea7333ad531a21294b2fbc24970deb449d801ba6309303b72f863e"
)


def code_for(step, digits=6, digest="sha256"):
    mac = hmac.digest(SEED, step.to_bytes(8, "big"), digest)
    offset = mac[-1] & 0x0F
    number = int.from_bytes(mac[offset : offset + 4], "big") & 0x7FFFFFFF
    return str(number % 10**digits).zfill(digits)


def current_step(seconds=30):
    return int(time.time()) // seconds


def current_code():
    return code_for(current_step())


def wrong_code():
    """Returns a code that won't be right for the next few minutes."""
    nearby = {code_for(current_step() + offset) for offset in range(-1, 9)}
    return next(code for n in itertools.count() if (code := f"{n:06}") not in nearby)


def limit_files(size):
    signal.signal(signal.SIGXFSZ, signal.SIG_IGN)
    resource.setrlimit(resource.RLIMIT_FSIZE, (size, size))


def forbid_writing():
    limit_files(0)


class Demo:
    """The built program, and a folder of its own to keep its store in."""

    def __init__(self, program, folder):
        self.program = program
        self.folder = Path(folder)
        self.store = self.folder / "enrolments"

    def run(self, *args, stdin="", key=STORAGE_KEY, **options):
        """Returns the exit code, and all that was printed."""
        done = subprocess.run(
            [self.program, *args],
            input=stdin,
            cwd=self.folder,
            env={**os.environ, "STORAGE_KEY": key},
            capture_output=True,
            text=True,
            **options,
        )
        return done.returncode, (done.stdout + done.stderr).strip()

    def enrol(self, user, seed_text=SEED_TEXT):
        assert self.run("enrol", user, stdin=seed_text) == (0, "enrolled")

    def file(self, user):
        return self.store / user

    def put(self, user, row_in_hex):
        self.store.mkdir(mode=0o700, exist_ok=True)
        self.file(user).write_bytes(bytes.fromhex(row_in_hex))

    @contextmanager
    def racing(self, calls):
        """Starts a process for each call, and yields their futures while none of them can save.

        Left alone they seldom overlap, so the store's lock is held here while they all load the
        same revision. By the end of the `with`, they have finished.
        """
        with ThreadPoolExecutor(len(calls)) as pool:
            lock = os.open(self.store, os.O_RDONLY)
            try:
                fcntl.flock(lock, fcntl.LOCK_EX)
                racers = [pool.submit(self.run, *call) for call in calls]
                wait(racers, timeout=1)
                yield racers
            finally:
                os.close(lock)


SCENARIOS = {}


def scenario(function):
    SCENARIOS[function.__name__] = function
    return function


@scenario
def a_seed_is_stored_encrypted(demo):
    demo.enrol("ann", SEED_TEXT + "\n")
    stored = demo.file("ann").read_bytes()
    assert SEED not in stored and SEED_TEXT.encode() not in stored
    other_key = "some other key, which is long enough"
    exit_code, output = demo.run("verify", "ann", current_code(), key=other_key)
    assert exit_code == 1 and "for another user or storage key" in output, output
    assert demo.run("verify", "ann", current_code()) == (0, "accepted")


@scenario
def of_eight_processes_with_one_code_just_one_gets_in(demo):
    # Each process starts with nothing in memory, so only the store can stop the repeats.
    demo.enrol("ann")
    code = current_code()
    with demo.racing([("verify", "ann", code)] * 8) as racers:
        assert not any(racer.done() for racer in racers), "a process saved without the lock"
    outcomes = sorted(racer.result() for racer in racers)
    assert outcomes == [(0, "accepted")] + [(1, USED)] * 7, outcomes

    demo.enrol("ann")
    assert demo.run("verify", "ann", code) == (1, USED)


@scenario
def first_version_rows_keep_their_seed_format_skew_and_used_step(demo):
    for user, row in FIRST_VERSION_ROWS.items():
        demo.put(user, row)
        assert demo.run("status", user) == (0, NO_MISSES)
    for user, code, expected in [
        ("bo", current_code(), (0, "accepted")),
        ("Zoë B", code_for(19_999_994, 8, "sha1"), (1, USED)),
        ("Zoë B", code_for(current_step(60), 8, "sha1"), (1, WRONG)),
        ("Zoë B", code_for(current_step(60) - 4, 8, "sha1"), (0, "accepted")),
    ]:
        outcome = demo.run("verify", user, code)
        assert outcome == expected, (user, code, outcome)


@scenario
def a_second_version_row_recognizes_the_seed_that_it_used_to_have(demo):
    demo.put("cy", ROW_WITH_RETIRED_SEED)
    assert demo.run("status", "cy") == (0, NO_MISSES)
    demo.enrol("cy")
    assert demo.run("verify", "cy", code_for(59_977_620)) == (1, USED)


@scenario
def a_third_version_row_keeps_its_misses(demo):
    demo.put("ed", ROW_WITH_MISSES)
    assert demo.run("status", "ed")[1].startswith("misses: 5,")


@scenario
def a_row_with_a_checksum_is_read_whole_or_not_at_all(demo):
    saved = bytes.fromhex(CHECKSUMMED_ROW)
    for damaged in [saved[:-1], saved[:24] + bytes([saved[24] ^ 1]) + saved[25:]]:
        demo.put("Jo", damaged.hex())
        exit_code, output = demo.run("status", "Jo")
        assert exit_code == 1 and "enrolment is damaged" in output and output.endswith(UNAVAILABLE)
    demo.put("Jo", CHECKSUMMED_ROW)
    assert demo.run("status", "Jo")[1].startswith("misses: 5,")
    assert demo.run("unlock", "Jo") == (0, "unlocked")
    assert demo.run("verify", "Jo", code_for(59_977_893)) == (1, USED)


@scenario
def no_two_saves_of_a_user_have_the_same_revision(demo):
    for number, events in enumerate(itertools.product(["enrol", "sign in", "delete"], repeat=3)):
        user = f"user {number}"
        file = demo.file(user)
        revisions = []
        for event in ["enrol", *events]:
            if event == "delete":
                file.unlink(missing_ok=True)
            elif event == "enrol":
                demo.enrol(user)
                revisions.append(file.read_bytes()[:8])
            elif demo.run("verify", user, current_code()) == (0, "accepted"):
                revisions.append(file.read_bytes()[:8])
        assert len(set(revisions)) == len(revisions), f"a revision came back in {events}"


@scenario
def a_slow_sign_in_does_not_bring_back_a_deleted_seed(demo):
    # A sign-in loads Di's row and waits for the lock. Meanwhile the row is deleted, and she's
    # enrolled with a new seed. Enrolling needs the lock too, so that row is made beforehand.
    demo.enrol("di", OTHER_SEED_TEXT)
    file_with_new_seed = demo.file("di").rename(demo.folder / "new_seed")
    demo.enrol("di")
    with demo.racing([("verify", "di", current_code())]) as [racer]:
        file_with_new_seed.replace(demo.file("di"))
    assert racer.result() == (1, WRONG), racer.result()
    assert demo.run("verify", "di", code_for(current_step() + 1)) == (1, WRONG)


@scenario
def while_nothing_can_be_saved_wrong_and_right_codes_get_the_same_answer(demo):
    demo.enrol("flo")
    wrong = demo.run("verify", "flo", wrong_code(), preexec_fn=forbid_writing)
    right = demo.run("verify", "flo", current_code(), preexec_fn=forbid_writing)
    assert wrong == right and wrong[0] == 1 and wrong[1].endswith(UNAVAILABLE), (wrong, right)
    assert demo.run("status", "flo") == (0, NO_MISSES)
    assert demo.run("verify", "flo", current_code()) == (0, "accepted")


@scenario
def room_for_a_sign_in_is_room_for_five_misses_and_their_lock(demo):
    demo.enrol("ida")
    assert demo.run("verify", "ida", current_code()) == (0, "accepted")
    room = demo.file("ida").stat().st_size
    for _ in range(5):
        outcome = demo.run("verify", "ida", wrong_code(), preexec_fn=lambda: limit_files(room))
        assert outcome == (1, WRONG), outcome
    assert demo.run("status", "ida")[1].startswith("misses: 5, tries left: 0, locked")

    # That room is within what README.md gives, apart from the demo's revision.
    assert room - 8 <= 130 + len("ida") + len(SEED_TEXT), room


@scenario
def a_hundred_guesses_at_once_get_five_tries_and_the_lock_can_be_ended(demo):
    demo.enrol("flo")
    began = time.time()
    with demo.racing([("verify", "flo", wrong_code())] * 100) as racers:
        pass
    status, end = demo.run("status", "flo")[1].split(" until ")
    assert status == "misses: 5, tries left: 0, locked", status
    locked_at = datetime.fromisoformat(end.replace("Z", "+00:00")).timestamp() - 60
    assert began <= locked_at <= time.time(), end
    locked = (1, f"refused: the user is locked until {end}, after too many wrong codes")
    outcomes = sorted(racer.result() for racer in racers)
    assert outcomes == [(1, WRONG)] * 5 + [locked] * 95, outcomes

    assert demo.run("verify", "flo", current_code()) == locked
    assert demo.run("unlock", "flo") == (0, "unlocked")
    assert demo.run("status", "flo") == (0, NO_MISSES)
    assert demo.run("verify", "flo", current_code()) == (0, "accepted")


@scenario
def an_unknown_user_is_refused_and_gets_no_file(demo):
    demo.enrol("ann")
    for command in ["status", "unlock", "remove"]:
        assert demo.run(command, "bob") == (1, NOT_ENROLLED)
    assert not demo.file("bob").exists()


@scenario
def a_removal_leaves_the_seed_in_no_file_whichever_version_saved_it(demo):
    demo.enrol("ann")
    assert demo.run("verify", "ann", current_code()) == (0, "accepted")
    demo.enrol("ann")
    earlier_rows = {**FIRST_VERSION_ROWS, "cy": ROW_WITH_RETIRED_SEED, "ed": ROW_WITH_MISSES}
    for user, row in earlier_rows.items():
        demo.put(user, row)
    for user in ["ann", *earlier_rows]:
        [ciphertext] = re.findall(rb"[\w-]{60,}", demo.file(user).read_bytes())
        assert demo.run("remove", user) == (0, "removed")
        removed = demo.file(user).read_bytes()
        assert not any(ciphertext[-40:] in file.read_bytes() for file in demo.store.iterdir())
        assert demo.run("verify", user, current_code()) == (1, NOT_ENROLLED)
        for command in ["status", "unlock", "remove"]:
            assert demo.run(command, user) == (1, NOT_ENROLLED)
        assert demo.file(user).read_bytes() == removed


@scenario
def a_removed_user_keeps_their_used_steps_whichever_version_removed_them(demo):
    demo.put("cy", ROW_WITH_RETIRED_SEED)
    assert demo.run("remove", "cy") == (0, "removed")
    demo.put("gus", REMOVED_ROW)
    for user, step in [("cy", 59_977_620), ("gus", 59_977_754)]:
        assert demo.run("status", user) == (1, NOT_ENROLLED)
        demo.enrol(user)
        assert demo.run("verify", user, code_for(step)) == (1, USED)


@scenario
def calls_that_were_under_way_do_not_undo_a_removal(demo):
    # Two checks and an unlock load Hal's row and wait for the lock, and meanwhile he's removed.
    # Removing needs the lock too, so that row is made beforehand.
    demo.enrol("hal")
    enrolled = demo.file("hal").read_bytes()
    assert demo.run("remove", "hal") == (0, "removed")
    file_after_removal = demo.file("hal").rename(demo.folder / "removed")
    demo.file("hal").write_bytes(enrolled)
    calls = [("verify", "hal", current_code()), ("verify", "hal", wrong_code()), ("unlock", "hal")]
    with demo.racing(calls) as racers:
        file_after_removal.replace(demo.file("hal"))
    assert [racer.result() for racer in racers] == [(1, NOT_ENROLLED)] * 3
    assert demo.run("status", "hal") == (1, NOT_ENROLLED)


def main():
    with tempfile.TemporaryDirectory() as build_folder:
        program = f"{build_folder}/demo"
        subprocess.run(["stet", "build", "demo/main.stet", "-o", program], check=True)
        for name in sys.argv[1:] or SCENARIOS:
            with tempfile.TemporaryDirectory() as folder:
                SCENARIOS[name](Demo(program, folder))


if __name__ == "__main__":
    main()
