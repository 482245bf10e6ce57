# Reviews

## 2027-01-07, of 6e8cbb4

### Bug: a store that limits a row's size can give a guesser unlimited tries
It's narrow: the user's row has to be within about 7 bytes of the store's limit.

**Input.** The store keeps `to_bytes()`, and its `save` answers `:failed` if that's over 128 bytes,
as a database column of that size would. The clock stays at 09:00:00 UTC on 2027-03-01, and the
settings are the defaults. Enrol `ann` by `enrol_encrypted`, with GEZDGNBVGY3TQOJQGEZDGNBVGY3TQOJQ
and SHA-1. Then check 000000, 000001, 000002 and so on.

**Right answer.** The guesser learns about five codes at most, and doesn't get in. Rule 9 in NOTES.md
allows no more guesses than the limit, even with "a failing store". README.md says that if a miss
can't be saved, the check fails "just as a right code would".

**What it did.** Four guesses were `:wrong`, the next 107,968 were `:unavailable`, and then 107972
was **accepted**. Until then her status was 4 misses, 1 try left, not locked. Enrolling and signing
in both work with this store, so the service has no earlier warning.

It also happened with a limit of 255 bytes, for a user who had signed in with three 40-byte seeds in
turn. To see it in the demo, limit files to 140 bytes (RLIMIT_FSIZE, with SIGXFSZ ignored), enrol
the seed above and sign in once. Of 1,000 wrong codes, 4 were refused as wrong and 996 failed with
the store's error. The next step's code was then accepted.

### For the owner to decide
README.md or NOTES.md names each of these gaps, and each could hurt a user.
- **One server with a fast clock can lock a user for far longer than the longest wait.** With its
  clock a year ahead, Ann's right code was a miss five times. With the right time again, she was
  locked for a year. `unlock` ends it.
- **Two late codes can shut out a phone whose clock is right.** Ann submitted a code 31 s after its
  step began, and later another 61 s after. Both were accepted, which made her skew -2. Each code
  that she then typed promptly was a miss, and the fifth locked her. `unlock` didn't help, and
  `status` doesn't show the skew. The window's centre is settled, but these now count as misses.
- **A row that can't be loaded can't be removed.** With a damaged row or another storage key,
  `remove` failed as `:unavailable`. The encrypted seed stays, and works again if the key comes back.
- **A damaged row can let a used code in again.** Of the 1,080 ways to flip one bit of a demo user's
  file, 13 had the code that they'd just used accepted, with no warning.
- **The same seed with a longer step brings used codes back.** 881794 was accepted with steps of
  30 s, and again on 2029-01-25 with steps of 31 s. With 30 s plus 1 µs, that took one minute.
- **Switching the hash and back clears a lock,** though the seed and its codes end up the same.

### What else was tried
None of this found a bug.
- README.md's two examples, in a new project that added the package, and a release of that project,
  with and without `may use keys`.
- 320,000 calls through a store of bytes, against a model in Python. They covered both hashes, seeds
  of 1 to 300 bytes, steps that share a code, clocks that go back or before 1970, the extreme limits,
  malformed codes, removals and re-enrolments. Every answer agreed.
- Reaching a seed from a caller's test, by `trace`, a failed `expect`, the store's recorded calls,
  patterns, comparison and generated values.
- A width of a million (1.3 s), a 10 MB seed, a 50 MB code and 2,000 seeds for one user (0.3 s or
  less each).
- In the demo: odd names and seeds, a file cut at every length, links, one user's file copied to
  another, and saves killed before their rename, whose leftovers `remove` then cleared. Also 60
  processes at once, with one code, with guesses, and with unlocks and removals among them.

One oddity in the demo: a user who's named like another's temporary file, as in
`.di.08915707b53bb12e.saving~`, is deleted by that user's next save. No real name looks like that.

## 2027-01-07, second review, of c7b826f
The code hasn't changed since the review above, so its bug and its questions are still open.

### Bug: with a store that ignores case in names, an encrypted enrolment can't be used or removed
**Input.** The store keeps `to_bytes()`, and takes `Ann` and `ann` for one user, as a column of
e-mail addresses often does. To make one, put `{user.lower_ascii()}` for `{user}` in the three paths
in a copy of the demo. Enrol `Ann` with GEZDGNBVGY3TQOJQGEZDGNBVGY3TQOJQ. Then, as `ann`, ask for
her status, check her right code, unlock her, remove her and enrol her again.

**Right answer.** Each call works. NOTES.md says "User names are compared exactly as the store
compares them". With `enrol` and a store in memory that ignores case, `ann` does sign in and is
removed.

**What it did.** Enrolling succeeded, and then all five calls failed as `:unavailable`, with "the
stored seed is damaged, or is for another user or storage key". Her code was then **still accepted**
for `Ann`. So a help desk that spells her name another way can't remove a lost phone, and is told
that the store failed.

It's worse if the store gives `from_bytes` the row's own name, `ann`. Enrolling `Ann` still
succeeded, but the five calls then failed **under both spellings**, so no call can mend that row.
The comment on `from_bytes` does ask for the user "that it was enrolled with", but nothing tells a
service that it has to settle on one spelling before it calls the package.

### For the owner to decide
README.md or NOTES.md names each of these gaps, and the review above didn't list them. Times and
codes are those of the ticket's cases.
- **A storage key that leaks can't simply be replaced.** A sign-in leaves the ciphertext as it was,
  and no call encrypts a seed again or gives it back. With a new key, `enrol` failed too. So moving
  to one means giving every user a new seed.
- **The default hash shuts out an app that only uses SHA-1.** Enrolling succeeded, and the app's
  881794 was a miss five times, which locked Ann. Nothing hints at why.
- **A guesser gets four more tries after each of the user's sign-ins.** Over 100 sign-ins that was
  400 guesses, with no lock, and `status` then showed no misses.
- **33 wrong codes keep a user locked for a whole day,** if each is sent as the last lock ends.
- **A sign-in while both clocks are fast uses up the steps in between.** Ann signed in with the
  server and her phone a day ahead. With both put right, her codes were `:already_used`, even 23
  hours later. `unlock`, `remove` and enrolling the same seed didn't help.
- **The same seed after a removal isn't as for a new user** (the open question in NOTES.md). After
  107972 was accepted, the unused 881794 was refused as `:already_used`.
- **One check with a wider window doesn't mend a phone that was put right.** With a skew of 5, a
  width of 10 let Ann in, but her next code at the default width was a miss.
- **A slow removal can remove the user's new phone.** Ann was enrolled with the other seed between
  a removal's load and its save. Both calls succeeded, and 957882 was refused as not enrolled.
- **A seed that was cut short is accepted, and can be worked out without the key.** After enrolling
  JBSWY, a sign-in and a removal, a search found that seed from the row's fingerprint in 23 s.
- **Putting an old row back undoes a removal.** The code that she had used since was accepted again.

### What else was tried
None of this found a bug.
- Threads on four cores sharing one store, in a project that added the package. There were 5,000
  rounds each of 16 copies of one code, of 40 guesses, and of removals among checks and either
  unlocks or enrolments. No code got in twice, the guessers got exactly five tries, only an
  enrolment undid a removal, and no call was `:contended`.
- Demos built from four earlier commits, sharing a folder with today's, in both directions. Each
  read or refused the other's rows as README.md says, and used codes stayed used.
- The demo with its store locked for 4 s and for 7 s, short keys, names that aren't UTF-8 or are up
  to 256 bytes long, and seeds pasted with line breaks, dashes or a byte order mark.
- Getting a seed out through `--record`, or through a Python host that provides the store. Neither
  builds.
- A wrapper built as a Python library, against Python's HMAC, with 2,000 random seeds, formats and
  times. JavaScript and WebAssembly weren't run.
- A lock at the last Moment, and a limit that's lowered between checks.
