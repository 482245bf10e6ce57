# Notes

## Open questions
- **How does a seed survive a restart, if nobody can read it back?** A seed that's enrolled in the
  ordinary way can't leave memory at all. A service that keeps enrolments on disk has to name a
  storage key at enrolment, while it still has the seed anyway, and its store then gets an encrypted
  copy. Whoever holds both that key and the store's contents can decrypt those seeds.
- **What if a user re-enrols with a seed that they have, or once had?** "Starts afresh" would let a
  used code in again, against "never accepted twice". We chose the safer one: the skew is forgotten,
  but used steps stay used. For that, an enrolment keeps a fingerprint of each earlier seed that the
  user signed in with. They're never dropped, since no age is safe for every width and clock, so a
  service should limit how often a user can re-enrol. Is there an age after which they may go?
- **Does "never accepted twice" cover the same digits at a later moment?** We take it to be about
  steps. Digits come round again by chance, as often as a guess is right. They also come round if
  the same seed is enrolled with a longer step, which counts through the used steps again: two years
  later from 30 s to 31 s, and 57 years later from 30 s to 60 s. Refusing that enrolment would close
  the second way. Services should make a new seed for each enrolment.
- **Should the package limit wrong guesses?** The spec doesn't ask, so that's left to the caller.
- **Which hash?** The spec asks for the library's HMAC, which is SHA-256, so that's the default. But
  many authenticator apps only use SHA-1, whatever they're told, so an enrolment can ask for that
  instead. It comes from sha1.stet, and not from the library.
- **What's the fixed bound on the skew?** The spec gives no number. It's 10 steps either way, which
  is five minutes at the usual step length.
- **What if a phone's clock is put right after it has drifted?** The window is centred on the skew,
  as the spec says, so once the skew is larger than the window's width, a correct clock is outside
  it. That user has to re-enrol, or be checked with a wider window until the skew has come back.

## Rules that must always hold
1. Nobody signs in with a code that I've already used, or an older one, even at the same moment as
   me, through another server, or after I've re-enrolled.
2. A code lets me in only if it's my seed's code for a step in the window around my learned skew,
   and an unused one from that window does let me in.
3. My skew moves by at most one step for each sign-in, never passes the bound, and isn't moved by
   anyone's wrong guesses.
4. My code has exactly the configured number of digits, and its leading zeros count.
5. My seed is never printed, logged or returned.
6. When I re-enrol with a new seed, the old seed stops working, and neither its skew nor its used
   steps apply to the new one.
7. An enrolment that an earlier version wrote to disk still works.
8. How long it takes to compare my code, or to recognize my seed, doesn't show how much of a guess
   was right.

## Other rules
- If a code matches two unused steps in the window, the later one is used up. If it also matches a
  used step there, or the last used step, it's refused.
- A submitted code is exactly its ASCII digits, so one with a space in it is `:malformed`.
- A seed may be any size but empty. Its case, spaces, padding and leftover bits are ignored.
- Two seeds count as the same if HMAC takes them for the same key, as it does when one just has
  extra zero bytes at its end, or one is over 64 bytes and the other is its digest.
- A seed's used steps are kept apart for each hash and step length.
- Digits, step length and hash are fixed at enrolment, since the app's are. The width is per call.
- User names are compared exactly as the store compares them.
- Steps count from the start of 1970, and there are none before it.
- If the store fails or times out, the code isn't accepted, though it may have been used up.
- A call gives up with `:contended` after 10 conflicts in a row.
- Enrolling reads the earlier enrolment first. So if the store can't load one, as when its storage
  key is lost, that row has to be deleted before the user can enrol again. Their used steps go with
  it, so they need a new seed.
