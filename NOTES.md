# Notes

## Open questions
None.

## Rules that must always hold
1. Nobody signs in with a code that I've already used, or an older one, even at the same moment as
   me, through another server, or after I've re-enrolled, with or without a removal in between.
2. A code lets me in only if it's my seed's code for a step in the window around my learned skew,
   and an unused one from that window does let me in, unless I'm locked.
3. My skew moves by at most one step for each sign-in, never passes the bound, and isn't moved by
   anyone's wrong guesses.
4. My code has exactly the configured number of digits, and its leading zeros count.
5. My seed is never printed, logged or returned.
6. When I re-enrol with a new seed, the old seed stops working, and neither its skew nor its used
   steps apply to the new one.
7. An enrolment that an earlier version wrote to disk still works. It has no misses.
8. How long it takes to compare my code, or to recognize my seed, doesn't show how much of a guess
   was right.
9. Nobody gets more guesses at my code than the limit allows, even by sending many at once, using
   several servers, or waiting for a restart or a failing store.
10. While I'm locked, no code gets in and no answer shows whether it was right. When the lock ends,
    my right, unused code works.
11. Misses, locks and unlocking never move my skew or let a used code in again.
12. Once my authenticator is removed, no code signs me in until I'm enrolled again.
13. Nothing but an enrolment undoes a removal, not even a check or an unlock that was already under
    way.
14. A removal leaves no copy of my seed in the store, even an encrypted one.
15. No limit on the size of my row gives anyone extra guesses at my code.
16. Another user's encrypted seed, copied into my row, never signs anyone in as me.
17. A flipped bit in a newly saved row never lets a used code in again, or ends my lock.

## Other rules
- A lock's length comes from the count and the settings of the check that starts it: the first wait,
  doubled for each miss beyond that check's limit. So if a check has a lower limit than earlier ones
  did, its lock may be longer than the first wait.
- A lock's end is kept after it has passed, until a sign-in, an unlock, a removal, a different
  enrolment or the next lock. So a clock that's put back before it finds the user locked again.
- A check reads the clock once, as it begins, and its lock runs from then.
- An expired code is wrong, and so a miss, unless it's the one that was last accepted.
- Going back to an earlier seed, hash or step length doesn't bring back the misses made against it.
- "Never accepted twice" is about steps. The same digits can come round again by chance, or if the
  same seed is enrolled with a longer step, which counts through the used steps again.
- If a code matches two unused steps in the window, the later one is used up. If it also matches a
  used step there, or the last used step, it's refused.
- The window is centred on the skew alone. A phone that's put right after drifting further than the
  width is refused, until its user re-enrols or is checked with a wider window.
- A submitted code is exactly its ASCII digits, so one with a space in it is `:malformed`.
- A seed has no largest size. Its case, spaces, padding and leftover bits are ignored. One with no
  whole byte is `:empty`, and one that isn't base32 is `:not_base32`, however short it is.
- Two seeds count as the same if HMAC takes them for the same key, as it does when one just has
  extra zero bytes at its end, or one is over 64 bytes and the other is its digest.
- A seed's used steps are kept apart for each hash and step length. An earlier seed's fingerprint is
  never dropped, so a service should limit how often a user can re-enrol.
- Digits, step length and hash are fixed at enrolment, since the app's are. The width is per call.
- User names go to the store as they're given.
- Steps count from the start of 1970, and there are none before it.
- If the store fails or times out, the code isn't accepted, though it may have been used up or
  counted as a miss. Likewise a removal that fails may have been saved, and then trying it again is
  refused as `:not_enrolled`.
- A removal that's overtaken by an enrolment removes the new seed. An enrolment that's overtaken by
  a removal enrols the user again.
- A call gives up with `:contended` at its 10th conflict in a row. An earlier one isn't counted if
  the user's misses turn out to have risen, or a guesser could keep a right code out without a lock.
- Enrolling and removing read the earlier enrolment first. So if the store can't load one, as when
  it's damaged or its storage key is lost, both fail until that row is deleted. The user's used
  steps go with it, so they need a new seed. A removed user's row needs no particular key.
