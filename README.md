# timecode

This Stet package is for services that let users sign in with an authenticator app. It checks the
app's time-based codes (RFC 6238), never accepts a code twice, and limits wrong guesses.

A user's app and your service share a secret, called the *seed*. From it the app makes a new code
for each *step* of time, which is usually 30 seconds long. You give this package the seed once, and
no call gives it back. Phones' clocks drift, so the package learns by how many steps each user's
clock is off, which is their *skew*. It accepts codes from a *window* of steps around that.

## Enrolling a user and checking a code
Add the package with `stet add PATH/TO/THIS/FOLDER auth/timecode`. You provide two ports, which are
a clock and a store for each user's enrolment. This program enrols Ann, and then checks the same
code twice.

```stet
import auth/timecode { Enrolment, Format, Revision, Store, Time }

fn main() {
  with Time = StoppedTime {}, Store = MemoryStore {} {
    // Give each user a new random seed, and tell their app the same format.
    timecode.enrol("ann", "JBSWY3DPEHPK3PXP", Format { hash: :sha1 })
    Console.print(sign_in("ann", "957882"))
    Console.print(sign_in("ann", "957882"))
  }
}

fn sign_in(user: Str, code: Str) -> Text {
  timecode.verify(user, code) catch timecode.Refusal(reason) { return "refused: {reason}" }
  "welcome"
}

// This clock always says 09:00 UTC on 2027-03-01, when Ann's app shows 957882.
// A real service has to return Clock.now() instead.
type StoppedTime {}

StoppedTime is Time {
  fn now(self) -> Moment { Moment.from_seconds(1_803_891_600) }
}

shared type MemoryStore {
  rows: Map<Text, (Enrolment, Revision)> = Map(),
  latest: Revision = 0,  // A user must never get a revision again, even if their row is deleted.
}

MemoryStore is Store {
  fn load(self, user: Str) -> Store.load {
    (enrolment, revision) = @rows.get(user) else return :missing
    :found(copy enrolment, revision)
  }

  // Comparing the revision and saving have to be one step, or a code could be accepted twice,
  // and a guesser could have extra tries.
  fn save(edit self, user: Str, take enrolment: Enrolment, expected: Revision?) -> Store.save {
    if @rows.get(user)?.1 != expected { return :conflict }
    @latest += 1
    @rows[user] = (enrolment, @latest)
    :saved
  }
}
```

It prints:

```text
welcome
refused: the code, or a later one, has already been used
```

That store forgets its users when the program ends. For one that doesn't, see
[Keeping enrolments on disk](#keeping-enrolments-on-disk).

## Calls and settings
| Call | What it does |
|-|-|
| `enrol(user, seed, format)` | Imports a base32 seed, in place of any that the user had. It stays sealed in memory. A bad one fails with an `InvalidSeed` (`:empty`, `:not_base32` or `:too_short`), and changes nothing. |
| `verify(user, code, width, limit)` | Returns if the code is accepted. Otherwise it fails with a `Refusal` (`:not_enrolled`, `:malformed`, `:wrong`, `:already_used` or `:locked(end)`) or a `StoreError`. |
| `status(user, limit)` | Returns the user's `misses`, their `tries_left`, and `locked_until` if they're locked now. It changes nothing. |
| `unlock(user)` | Clears the user's count of misses and any lock, and nothing else. |
| `remove(user)` | Removes the user's authenticator, so that they aren't enrolled. |
| `enrol_encrypted(user, seed, key, format)` | Enrols a user for a store that outlives the program. |
| `enrolment.to_bytes()`, `from_bytes(bytes, user, key, names)` | Let such a store write and read an enrolment. |

| Setting | Default | Values |
|-|-|-|
| `format.digits` | 6 | 6, 7 or 8 |
| `format.step_length` | `30s` | Any positive Duration |
| `format.hash` | `:sha256` | `:sha256` or `:sha1`. **Many apps only use SHA-1,** whatever they're told. |
| `width` | 1 | The steps allowed on each side of the user's skew. Each one costs an HMAC, and helps a guesser. |
| `limit.misses` | 5 | The count of misses that locks a user, which is 1 or more |
| `limit.first_wait` | `1m` | The first lock's length, which is positive and at most 365 days |
| `limit.longest_wait` | `1h` | The longest lock, in the same range. Even the first lock is no longer than this. |

The format is fixed at enrolment, as it is in the app, while the width and the limit are given to
each check. The skew starts at 0, and stays within 10 steps either way (`max_skew`). A seed needs at
least ten bytes, which is 16 letters without spaces or padding.

## Wrong guesses
A check that's refused as `:wrong` is a *miss*. A malformed or already used code isn't. The fifth
miss locks the user for a minute, and each further one for twice as long, up to an hour. To change
that, pass a limit, as in `verify(user, code, limit: timecode.Limit { misses: 3, first_wait: 10s
})`.

Until the lock's end, every check is refused as `:locked(end)` and changes nothing, whatever its
code and settings. So anyone who can submit codes for a user can keep them locked out. Ask for their
password first.

The count and the lock are cleared by an accepted code, by `unlock` or `remove`, and by enrolling
another seed, hash or step length. Time doesn't lower the count, and nor does enrolling the same
seed again. `tries_left` is 0 during a lock, and otherwise the number of further misses that would
start one. `status` and `unlock` refuse an unknown user as `:not_enrolled`.

Each miss is saved with the enrolment before it's answered. If it can't be, the check fails with a
`StoreError`, just as a right code would.

## Removing an authenticator
`remove` needs no code, and works on a locked user, so check who's asking first. It returns once the
removal is saved, and otherwise fails with a `StoreError`. From then until the user is enrolled
again, `verify`, `status`, `unlock` and `remove` refuse them as `:not_enrolled`, as they do someone
who never was. Any later enrolment starts with no skew, misses or lock.

To your store, a removal is an ordinary save, of an `Enrolment` with no seed. So having a *row* in
the store doesn't mean that a user is enrolled, and you have to ask `status`. The row keeps a
fingerprint and the last used step of each seed that they signed in with, so that **a used code
stays used if the same seed is enrolled again.** Deleting the row would lose that. A removal can't
reach your store's backups and logs.

## Keeping enrolments on disk
A sealed seed can't be written anywhere, so a store that uses files or a database needs
`enrol_encrypted`, which encrypts the seed with one of your `keys.Key`s as it's imported. Whoever
has both that key and the stored bytes can decrypt the seed. To use it, put `may use keys` below the
package's entry in your package.stet. The rest of the package needs no grants.

Your store's `save` then writes `enrolment.to_bytes()` as the user's row, and its `load` reads the
row with `timecode.from_bytes(bytes, user, key)`. A row also has the user's name, and a fingerprint
and the last used step of each earlier seed that they signed in with. Those aren't encrypted.

### Damage
A row has a checksum, even a removed user's. If any one bit is flipped or the end is cut off,
`from_bytes` fails as `:damaged`. Your store then answers `:failed`, so every call for that user
fails as `:unavailable`.

Two other changes may go unnoticed, and can let a used code in again or end a lock. One is
deliberate forgery, since whoever can write to the store can change anything but the seed, and mend
the checksum. The other is an old row that's put back, as from a backup.

### Names
A seed is encrypted for its user, so a copy of it in someone else's row can't be read. Names are
exact, unless your store says that it ignores case:

    timecode.from_bytes(bytes, user, key, names: :ignore_case)

Names that differ only in the case of ASCII letters are then one user, and `user` can be the
caller's spelling or the store's own. Only say so if it's true, or `ann`'s seed would work in a row
of `Ann`'s.

**If your store equates any other spellings,** such as `É` and `é`, or a name with a space after it,
settle on one spelling before you call this package.

### How much room a row needs
Allow **130 bytes, plus the bytes of the user's name, plus one for each letter of the base32 seed,
plus 60 for each other seed** that the user has ever signed in with. The same seed with another hash
or step length counts as another. So `Ann`, whose only seed has 32 letters, needs 165 bytes. If your
storage key has an ID in a key set, allow for that too.

A row is the same size after a right code as after a wrong one, so in a store that's too small both
fail as `:unavailable`. Apply any limit to the size of the bytes, and not to a size that depends on
what's in them, as it does once they're compressed or escaped.

### The demo
demo/main.stet is a command with such a store. It takes names as exact, so it needs a file system
that does too. To try it, give an app that uses SHA-256 the seed below, and put the code that the
app shows in place of 123456.

    stet build demo/main.stet -o tmp/demo && cd tmp
    export STORAGE_KEY=$(head -c 32 /dev/urandom | base64)
    echo JBSWY3DPEHPK3PXP | ./demo enrol ann
    ./demo verify ann 123456
    ./demo status ann
    ./demo unlock ann
    ./demo remove ann

## Testing your own code
`with timecode` gives a test a fake clock and store, and `app_code` plays the user's app.

```stet
test "a code only works once" with timecode {
  timecode.enrol("ann", "JBSWY3DPEHPK3PXP")
  code = timecode.app_code("JBSWY3DPEHPK3PXP", Time.now())
  expect sign_in("ann", code) == "welcome"
  Time.advance(10s)
  expect sign_in("ann", code).starts_with("refused")
}
```

A test can also set `Time.moment` and `Store.is_down`, and read `Store.enrolment("ann")?.skew`.
That's the user's row, so it's still there after a removal.

## Upgrading from an earlier version
What earlier versions wrote can still be read, and a row takes today's form when it's next saved.
- **Check your store's limit on size before you upgrade.** Earlier versions' rows are smaller, and
  grow when they're next saved. See [How much room a row needs](#how-much-room-a-row-needs).
- **Upgrade servers that share a store together.** Earlier versions refuse this version's rows as
  damaged.
- An earlier version's row has no checksum until it's next saved. Until then, damage to it may go
  unnoticed, and can let a used code in again or end a lock.
- A seed that an earlier version encrypted only works if `from_bytes` is given the spelling of the
  name that it was enrolled with, until its row is next saved. So if your store ignores case and has
  such rows, pass the caller's spelling.
- A user whom an earlier version enrolled with a seed of fewer than ten bytes can still sign in and
  be removed, but should be given a new seed.
- Your store needs no change to support `remove`.

## What's proved
A service can rely on these promises, within the limits below.
- **Only a right code gets in.** It has to be the seed's code for a step in the user's window.
- **A used code stays used.** Its step is never accepted again for that user, seed, hash and step
  length, even if they're removed or enrolled again in between.
- **A right code does get in,** unless it's also the code of a used step, the user is locked or the
  store doesn't save it.
- **Guesses are limited.** Each miss is saved before it's answered. Once the count reaches the
  limit, each miss starts a lock, and no code gets in during a lock.
- **A removed user can't sign in** until they're enrolled again.

The compiler refuses a caller's attempt to read, print, log or encode an enrolled seed, or to change
an enrolment's fields.

### Where the proofs stop
- The proofs cover calls that come one after another. Races are only tested.
- They take the store at its word. It has to return what was last saved, never reuse a user's
  revision, and compare and save in one step.
- They only limit guesses whose misses are saved. **A store that saves a sign-in but refuses a miss
  gives a guesser unlimited tries.** That takes one that goes by what's in a row, as a limit on its
  compressed size does.
- It's steps that are used up, and not digits. A used code can come round again by chance, or if the
  same seed is enrolled with a longer step.
- They assume the library's claims, and that memory doesn't run out.

## What's only tested
These are checked by tests, and aren't proved.
- The codes match the examples in RFC 4226 and RFC 6238, sha1.stet is HMAC-SHA-1, and seeds are read
  as apps read them.
- Callers who race, or meet a failing store, get a code accepted at most once, and no more guesses
  than the limit allows.
- Other callers' misses don't make a call fail as `:contended`.
- Calls that race with a removal don't undo it, and the encrypted seed is then nowhere in the
  store's bytes.
- The default limit is the one given above.
- Different seeds have different fingerprints, so a new one starts afresh.
- A seed is stored only as ciphertext, comes back whole, and can't be read for another user or with
  another key. So a used code stays used if its seed is enrolled again after a restart.
- In a store that ignores case, an encrypted seed works under every spelling of the name.
- The room given above is enough for a row. That's only tested without a key set.
- A row whose end is cut off can't be read.
- Enrolments that earlier versions wrote can still be read, and removed.
- The demo's store and the fakes work, and the first example prints what's shown.

Stet's library calls its cryptography experimental, and no cryptographer has read this package's
SHA-1.

## The proofs in detail
Each of these is proved, unless it says otherwise, and [the same limits](#where-the-proofs-stop)
apply.

### Checking a code
- An accepted code is the seed's code for a step in the window around the learned skew, and that
  step is later than the last accepted one. The code that was last accepted is refused, whatever the
  clock says.
- A right code in the window gets in, unless it's also the code of a used step, the user is locked
  or the store doesn't save it.
- `verify` succeeds exactly when the store has saved the code's acceptance, and answers `:wrong`
  exactly when it has saved the miss. It saves nothing else, so any other refusal changes nothing.
- Each `Refusal` gives a true reason. `:unavailable` means that the store failed or didn't answer
  properly, and `:contended` that it reported at least 10 conflicts in a row. `verify` doesn't panic
  unless your clock or store does.
- Each success moves the skew one step toward the code's step, if it isn't there already, but never
  past `max_skew`.
- A code has exactly the configured number of digits. They're the last digits, with leading zeros,
  of the number that RFC 4226 takes from the HMAC of the step. Our HMAC-SHA-1 is only tested.
- Codes are compared by a function that the compiler doesn't let branch on their bytes. That's about
  the source, and only that comparison. No test measures timing.

### Counting misses
- A miss adds one to the count. At the limit or above, it locks the user for the first wait, doubled
  for each miss beyond the limit and cut to the longest wait. It changes nothing else. A success
  clears the count and the lock. (A count stops at the largest Int, and a lock at the last Moment.)
- During a lock, no code is compared or accepted, and each is refused with the lock's end.
- Once a guesser has had the limit's number of misses, they have to wait before each further miss or
  a success, for at least the shorter of the two waits. That's for checks that all use one limit,
  until something clears the count.
- A guesser who doesn't get in leaves the skew and the used steps alone. Any lock that they start
  ends within the longest wait of the latest time that their checks read from the clock.
- No check changes the size of what `to_bytes` writes for the enrolment that it loaded. So under any
  limit on that size, a store has room for a sign-in only if it has room for a miss in its place.
- `status` saves nothing, and reports the user's count, tries and lock. `unlock` changes nothing but
  the count and the lock, which it clears.

### Enrolling and removing
- Enrolling saves only for the given user, in the given format, and with no skew. The seed that it
  saves has at least ten bytes. Getting it from the caller's base32 is only tested, and so is that
  ten bytes aren't refused.
- A used step is still used whenever the same seed, hash and step length come back, whatever was
  enrolled or removed in between. An enrolment starts with no other used steps. Seeds are told apart
  by a fingerprint, which is an HMAC under the seed.
- Enrolling the user's current seed, hash and step length keeps the count and the lock. Any other
  enrolment clears them, as does every enrolment after a removal.
- `remove` succeeds exactly when the store has saved the removal. The row that it saves has no seed
  (even an encrypted one), skew, misses or lock, and just the used steps that the user had.
- `verify`, `status`, `unlock` and `remove` refuse a user as `:not_enrolled` exactly when their row
  is missing or has no seed, and never save over such a row. After a removal, no run of checks and
  unlocks lets a code in.
- `verify`, `unlock` and `remove` only ask to save the given user's row, over the revision that they
  loaded.

### Writing and reading a row
- If `from_bytes` reads what `to_bytes` wrote, the skew, the format, the count, the lock and the
  used steps, including earlier seeds', are as they were. That the seed is too is only tested. A
  removed user's row can always be written and read, and comes back with no seed.
- Whatever a row says, `from_bytes` only tries to decrypt its seed under the given user's name, or
  with `:ignore_case` under one that differs just in ASCII case. That this fails for another user's
  seed is only tested.
- `from_bytes` can't read what `to_bytes` wrote once any one bit of it is flipped.
