# Reviews

## 2027-01-07, of 6e8cbb4

### Bug: a store that limits a row's size can give a guesser unlimited tries
It's narrow: the user's row has to be within about 7 bytes of the store's limit.

**Input.** The store keeps `to_bytes()`, and its `save` answers `:failed` if that's over 128 bytes,
as a database column of that size would. The clock stays at 09:00:00 UTC on 2027-03-01, and the
settings are the defaults. Enrol `ann` by `enrol_encrypted`, with GEZDGNBVGY3TQOJQGEZDGNBVGY3TQOJQ
and SHA-1. Then check 000000, 000001, 000002 and so on.

**Right answer.** The guesser learns about five codes at most, and doesn't get in. Rule 9 in NOTES.md
allows no more guesses than the limit, even with "a failing store". README.md says that if a miss
can't be saved, the check fails "just as a right code would".

**What it did.** Four guesses were `:wrong`, the next 107,968 were `:unavailable`, and then 107972
was **accepted**. Until then her status was 4 misses, 1 try left, not locked. Enrolling and signing
in both work with this store, so the service has no earlier warning.

It also happened with a limit of 255 bytes, for a user who had signed in with three 40-byte seeds in
turn. To see it in the demo, limit files to 140 bytes (RLIMIT_FSIZE, with SIGXFSZ ignored), enrol
the seed above and sign in once. Of 1,000 wrong codes, 4 were refused as wrong and 996 failed with
the store's error. The next step's code was then accepted.

### For the owner to decide
README.md or NOTES.md names each of these gaps, and each could hurt a user.
- **One server with a fast clock can lock a user for far longer than the longest wait.** With its
  clock a year ahead, Ann's right code was a miss five times. With the right time again, she was
  locked for a year. `unlock` ends it.
- **Two late codes can shut out a phone whose clock is right.** Ann submitted a code 31 s after its
  step began, and later another 61 s after. Both were accepted, which made her skew -2. Each code
  that she then typed promptly was a miss, and the fifth locked her. `unlock` didn't help, and
  `status` doesn't show the skew. The window's centre is settled, but these now count as misses.
- **A row that can't be loaded can't be removed.** With a damaged row or another storage key,
  `remove` failed as `:unavailable`. The encrypted seed stays, and works again if the key comes back.
- **A damaged row can let a used code in again.** Of the 1,080 ways to flip one bit of a demo user's
  file, 13 had the code that they'd just used accepted, with no warning.
- **The same seed with a longer step brings used codes back.** 881794 was accepted with steps of
  30 s, and again on 2029-01-25 with steps of 31 s. With 30 s plus 1 µs, that took one minute.
- **Switching the hash and back clears a lock,** though the seed and its codes end up the same.

### What else was tried
None of this found a bug.
- README.md's two examples, in a new project that added the package, and a release of that project,
  with and without `may use keys`.
- 320,000 calls through a store of bytes, against a model in Python. They covered both hashes, seeds
  of 1 to 300 bytes, steps that share a code, clocks that go back or before 1970, the extreme limits,
  malformed codes, removals and re-enrolments. Every answer agreed.
- Reaching a seed from a caller's test, by `trace`, a failed `expect`, the store's recorded calls,
  patterns, comparison and generated values.
- A width of a million (1.3 s), a 10 MB seed, a 50 MB code and 2,000 seeds for one user (0.3 s or
  less each).
- In the demo: odd names and seeds, a file cut at every length, links, one user's file copied to
  another, and saves killed before their rename, whose leftovers `remove` then cleared. Also 60
  processes at once, with one code, with guesses, and with unlocks and removals among them.

One oddity in the demo: a user who's named like another's temporary file, as in
`.di.08915707b53bb12e.saving~`, is deleted by that user's next save. No real name looks like that.
