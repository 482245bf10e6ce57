# timecode

A Stet package that verifies an authenticator app's time-based codes (RFC 6238). It checks a code
against the steps around the user's own clock, learns how far that clock has drifted, never
accepts a code twice, and limits wrong guesses. A seed is imported once, and no call gives it back.

Add it with `stet add PATH/TO/THIS/FOLDER auth/timecode`. You provide two ports, a clock and a
store:

```stet
import auth/timecode { Enrolment, Format, Revision, Store, Time }

type SystemTime {}

SystemTime is Time {
  fn now(self) -> Moment { Clock.now() }
}

shared type MemoryStore {
  rows: Map<Text, (Enrolment, Revision)> = Map(),
  latest: Revision = 0,  // A user must never get a revision again, even if their row is deleted.
}

MemoryStore is Store {
  fn load(self, user: Str) -> Store.load {
    (enrolment, revision) = @rows.get(user) else return :missing
    :found(copy enrolment, revision)
  }

  // Comparing the revision and saving have to be one step, or a code could be accepted twice,
  // and a guesser could have extra tries.
  fn save(edit self, user: Str, take enrolment: Enrolment, expected: Revision?) -> Store.save {
    if @rows.get(user)?.1 != expected { return :conflict }
    @latest += 1
    @rows[user] = (enrolment, @latest)
    :saved
  }
}

fn sign_in(user: Str, code: Str) -> Text {
  timecode.verify(user, code) catch timecode.Refusal(reason) { return "refused: {reason}" }
  "welcome"
}

fn main() {
  with Time = SystemTime {}, Store = MemoryStore {} {
    // Give each user a new random seed, and tell their app the same format.
    timecode.enrol("ann", "JBSWY3DPEHPK3PXP", Format { hash: :sha1 })
    Console.print(sign_in("ann", "123456"))
  }
}
```

| Call | What it does |
|-|-|
| `enrol(user, seed, format)` | Imports a base32 seed, in place of any that the user had. It stays sealed in memory. A bad one fails with an `InvalidSeed` (`:empty`, `:not_base32` or `:too_short`), and changes nothing. |
| `verify(user, code, width, limit)` | Returns if the code is accepted. Otherwise it fails with a `Refusal` (`:not_enrolled`, `:malformed`, `:wrong`, `:already_used` or `:locked(end)`) or a `StoreError`. |
| `status(user, limit)` | Returns the user's `misses`, their `tries_left`, and `locked_until` if they're locked now. It changes nothing. |
| `unlock(user)` | Clears the user's count of misses and any lock, and nothing else. |
| `remove(user)` | Removes the user's authenticator, so that they aren't enrolled. |
| `enrol_encrypted(user, seed, key, format)` | Enrols a user for a store that outlives the program. |
| `enrolment.to_bytes()`, `from_bytes(bytes, user, key, names)` | Let such a store write and read an enrolment. |

| Setting | Default | Values |
|-|-|-|
| `format.digits` | 6 | 6, 7 or 8 |
| `format.step_length` | `30s` | Any positive Duration |
| `format.hash` | `:sha256` | `:sha256` or `:sha1`. **Many apps only use SHA-1,** whatever they're told. |
| `width` | 1 | The steps allowed on each side of the user's skew. Each one costs an HMAC, and helps a guesser. |
| `limit.misses` | 5 | The count of misses that locks a user, which is 1 or more |
| `limit.first_wait` | `1m` | The first lock's length, which is positive and at most 365 days |
| `limit.longest_wait` | `1h` | The same range. No lock is longer, even the first. |

The skew starts at 0, and stays within 10 steps either way (`max_skew`).

A seed needs at least ten bytes, which is 16 letters without spaces or padding. A user whom an
earlier version enrolled with a shorter one can still sign in and be removed, but should be given a
new one.

## Wrong guesses
A check that's refused as `:wrong` is a miss. A malformed or already used code isn't. The fifth miss
locks the user for a minute, and each further one for twice as long, up to an hour. To change that,
pass a limit, as in `verify(user, code, limit: timecode.Limit { misses: 3, first_wait: 10s })`.

Until the lock's end, every check is refused as `:locked(end)` and changes nothing, whatever its
code and settings. So anyone who can submit codes for a user can keep them locked out. Ask for their
password first.

The count and the lock are cleared by an accepted code, by `unlock` or `remove`, and by enrolling
another seed, hash or step length. Time doesn't lower the count, and nor does enrolling the same
seed again. `tries_left` is 0 during a lock, and otherwise the number of further misses that would
start one. `status` and `unlock` refuse an unknown user as `:not_enrolled`.

Each miss is saved with the enrolment before it's answered. If it can't be, the check fails with a
`StoreError`, just as a right code would.

## Removing an authenticator
`remove` needs no code, and works on a locked user, so check who's asking first. It returns once the
removal is saved, and otherwise fails with a `StoreError`. From then until the user is enrolled
again, `verify`, `status`, `unlock` and `remove` refuse them as `:not_enrolled`, as they do someone
who never was. Any later enrolment starts with no skew, misses or lock.

Your store needs no change, since a removal is an ordinary save, of an `Enrolment` with no seed. So
having a row doesn't mean that a user is enrolled. Ask `status`. The row keeps a fingerprint and the
last used step of each seed that they signed in with, so that **a used code stays used if the same
seed is enrolled again.** Deleting the row would lose that. Your store's backups and logs are beyond
a removal's reach.

## Keeping enrolments on disk
A sealed seed can't be written anywhere, so a store that uses files or a database needs
`enrol_encrypted`, which encrypts the seed with one of your `keys.Key`s as it's imported. Whoever
has both that key and the stored bytes can decrypt the seed. To use it, put `may use keys` below the
package's entry in your package.stet. The rest of the package needs no grants.

An enrolment also has the user's name, and a fingerprint and the last used step of each earlier seed
that they signed in with. Those aren't encrypted. What earlier versions wrote can still be read.
They refuse this version's rows as damaged, so servers that share a store have to be upgraded
together.

### Damage
A row has a checksum, even a removed user's. If any one bit is flipped or the end is cut off,
`from_bytes` fails as `:damaged`. Your store then answers `:failed`, so every call for that user
fails as `:unavailable`. These may go unnoticed, and can let a used code in again or end a lock:
- Deliberate forgery. Whoever can write to the store can change anything but the seed, and mend the
  checksum.
- An old row that's put back, as from a backup.
- Damage to a row that an earlier version wrote. It gets its checksum when it's next saved.

### Names
A seed is encrypted for its user, so a copy of it in someone else's row can't be read. Names are
exact, unless your store says that it ignores case:

    timecode.from_bytes(bytes, user, key, names: :ignore_case)

Names that differ only in the case of ASCII letters are then one user, and `user` can be the
caller's spelling or the store's own. Only say so if it's true, or `ann`'s seed would work in a row
of `Ann`'s.
- **If your store equates any other spellings,** such as `É` and `é`, or a name with a space after
  it, settle on one spelling before you call this package.
- A seed that an earlier version encrypted only works if `from_bytes` is given the spelling that it
  was enrolled with, until its row is next saved. So if you have such rows, pass the caller's
  spelling.

### How much room a row needs
Allow **130 bytes, plus the bytes of the user's name, plus one for each letter of the base32 seed,
plus 60 for each other seed** that the user has ever signed in with. The same seed with another hash
or step length counts as another. So `Ann`, whose only seed has 32 letters, needs 165 bytes. If your
storage key has an ID in a key set, allow for that too.

A row is the same size after a right code as after a wrong one, so in a store that's too small both
fail as `:unavailable`. Earlier versions' rows are smaller, and grow when they're next saved, so
**check your store's limit before you upgrade.** Apply any limit to the size of the bytes, and not
to a size that depends on what's in them, as it does once they're compressed or escaped.

### The demo
demo/main.stet is a command with such a store. It takes names as exact, so it needs a file system
that does too. With an app that has the same seed and uses SHA-256:

    stet build demo/main.stet -o tmp/demo && cd tmp
    export STORAGE_KEY=$(head -c 32 /dev/urandom | base64)
    echo JBSWY3DPEHPK3PXP | ./demo enrol ann
    ./demo verify ann 123456
    ./demo status ann
    ./demo unlock ann
    ./demo remove ann

## Testing your own code
`with timecode` gives a test a fake clock and store, and `app_code` plays the user's app.

```stet
test "a code only works once" with timecode {
  timecode.enrol("ann", "JBSWY3DPEHPK3PXP")
  code = timecode.app_code("JBSWY3DPEHPK3PXP", Time.now())
  expect sign_in("ann", code) == "welcome"
  Time.advance(10s)
  expect sign_in("ann", code).starts_with("refused")
}
```

A test can also set `Time.moment` and `Store.is_down`, and read `Store.enrolment("ann")?.skew`.
That's the user's row, so it's still there after a removal.

## What's proved
Checking a code:
- An accepted code is the seed's code for a step in the window around the learned skew, and that
  step is later than the last accepted one. The code that was last accepted is refused, whatever the
  clock says.
- A right code in the window gets in, unless it's also the code of a used step, the user is locked
  or the store doesn't save it.
- `verify` succeeds exactly when the store has saved the code's acceptance, and answers `:wrong`
  exactly when it has saved the miss. It saves nothing else, so any other refusal changes nothing.
- Each `Refusal` gives a true reason. `:unavailable` means that the store failed or didn't answer
  properly, and `:contended` that it reported at least 10 conflicts in a row. `verify` doesn't panic
  unless your clock or store does.
- Each success moves the skew one step toward the code's step, if it isn't there already, but never
  past `max_skew`.
- A code has exactly the configured number of digits. They're the last digits, with leading zeros,
  of the number that RFC 4226 takes from the HMAC of the step. Our HMAC-SHA-1 is only tested.
- Codes are compared by a function that the compiler doesn't let branch on their bytes. That's about
  the source, and only that comparison. No test measures timing.

Wrong guesses:
- A miss adds one to the count. At the limit or above, it locks the user for the first wait, doubled
  for each miss beyond the limit and cut to the longest wait. It changes nothing else. A success
  clears the count and the lock. (A count stops at the largest Int, and a lock at the last Moment.)
- During a lock, no code is compared or accepted, and each is refused with the lock's end.
- Once a guesser has had the limit's number of misses, they have to wait before each further miss or
  a success, for at least the shorter of the two waits. That's for checks that all use one limit,
  until something clears the count.
- A guesser who doesn't get in leaves the skew and the used steps alone. Any lock that they start
  ends within the longest wait of the latest time that their checks read from the clock.
- No check changes the size of what `to_bytes` writes for the enrolment that it loaded. So under any
  limit on that size, a store has room for a sign-in only if it has room for a miss in its place.
- `status` saves nothing, and reports the user's count, tries and lock. `unlock` changes nothing but
  the count and the lock, which it clears.

Enrolling, removing and storing:
- Enrolling saves only for the given user, in the given format, and with no skew. The seed that it
  saves has at least ten bytes. Getting it from the caller's base32 is only tested, and so is that
  ten bytes aren't refused.
- A used step is still used whenever the same seed, hash and step length come back, whatever was
  enrolled or removed in between. An enrolment starts with no other used steps. Seeds are told apart
  by a fingerprint, which is an HMAC under the seed.
- Enrolling the user's current seed, hash and step length keeps the count and the lock. Any other
  enrolment clears them, as does every enrolment after a removal.
- `remove` succeeds exactly when the store has saved the removal. The row that it saves has no seed
  (even an encrypted one), skew, misses or lock, and just the used steps that the user had.
- `verify`, `status`, `unlock` and `remove` refuse a user as `:not_enrolled` exactly when their row
  is missing or has no seed, and never save over such a row. After a removal, no run of checks and
  unlocks lets a code in.
- `verify`, `unlock` and `remove` only ask to save the given user's row, over the revision that they
  loaded.
- If `from_bytes` reads what `to_bytes` wrote, the skew, the format, the count, the lock and the
  used steps, including earlier seeds', are as they were. That the seed is too is only tested. A
  removed user's row can always be written and read, and comes back with no seed.
- Whatever a row says, `from_bytes` only tries to decrypt its seed under the given user's name, or
  with `:ignore_case` under one that differs just in ASCII case. That this fails for another user's
  seed is only tested.
- `from_bytes` can't read what `to_bytes` wrote once any one bit of it is flipped.

Where the proofs stop:
- They cover calls that come one after another. Races are only tested.
- They take the store at its word. It has to return what was last saved, never reuse a user's
  revision, and compare and save in one step.
- They only limit guesses whose misses are saved. **A store that saves a sign-in but refuses a miss
  gives a guesser unlimited tries.** That takes one that goes by what's in a row, as a limit on its
  compressed size does.
- It's steps that are used up, and not digits. A used code can come round again by chance, or if the
  same seed is enrolled with a longer step.
- They assume the library's claims, and that memory doesn't run out.

The compiler refuses a caller's attempt to read, print, log or encode an enrolled seed, or to change
an enrolment's fields.

## What's only tested
- That the codes are those of the examples in RFC 4226 and RFC 6238, that sha1.stet is HMAC-SHA-1,
  and that seeds are read as apps read them.
- That callers who race, or meet a failing store, get a code accepted at most once, and no more
  guesses than the limit allows.
- That the room given above is enough for a row. That's without a key set.
- That calls which race with a removal don't undo it, and that the encrypted seed is then nowhere in
  the store's bytes.
- That other callers' misses don't make a call fail as `:contended`.
- The default limit.
- That a seed is stored only as ciphertext, comes back whole, and can't be read for another user or
  with another key. So a used code stays used if its seed is enrolled again after a restart.
- That in a store that ignores case, an encrypted seed works under every spelling of the name.
- That a row whose end is cut off can't be read.
- That different seeds have different fingerprints, so that a new one starts afresh.
- That enrolments which earlier versions wrote can still be read, and removed.
- The demo's store, and the fakes.

The library calls its cryptography experimental, and no cryptographer has read this package's SHA-1.
