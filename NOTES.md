# Notes

## Rules that must always hold
1. Nobody signs in with a code that I've already used, or an older one, even at the same moment as
   me or through another server. No miss, lock, unlock, removal or enrolment brings it back, and nor
   does a flipped bit in a row that has a checksum.
2. A code lets me in only if it's my seed's code for a step in the window around my learned skew,
   and an unused one from that window does let me in, unless I'm locked.
3. My skew moves by at most one step for each sign-in, and never passes the bound. Misses, locks and
   unlocking never move it.
4. My code has exactly the configured number of digits, and its leading zeros count.
5. My seed is never printed, logged or returned.
6. How long it takes to compare my code, or to recognize my seed, doesn't show how much of a guess
   was right.
7. Nobody gets more guesses at my code than the limit allows, even by sending many at once or using
   several servers. Nor does a restart, a failing store or a limit on my row's size give them more.
8. While I'm locked, no code gets in and no answer shows whether it was right. A flipped bit in a
   row that has a checksum doesn't end my lock. When the lock does end, my right, unused code works.
9. When I re-enrol with a new seed, the old seed stops working, and neither its skew nor its used
   steps apply to the new one.
10. Once my authenticator is removed, the store has no copy of my seed, even an encrypted one, and
    no code signs me in. Only an enrolment undoes that, and not a check or an unlock that was
    already under way.
11. Another user's encrypted seed, copied into my row, never signs anyone in as me.
12. An enrolment that any earlier version wrote to disk still works. If that version didn't count
    misses, it has none.

## Other rules
Codes:
- A submitted code is exactly its ASCII digits, so one with a space in it is `:malformed`.
- An expired code is wrong, and so a miss, unless it's the one that was last accepted.
- If a code matches two unused steps in the window, the later one is used up. If it also matches a
  used step there, or the last used step, it's refused.
- A phone that's put right after drifting further than the width is outside the window. It's refused
  until its user re-enrols or is checked with a wider window.
- Steps count from the start of 1970, and there are none before it.

Locks:
- A check reads the clock once, as it begins, and its lock runs from then.
- A lock's length comes from the settings of the check that starts it. So if that check has a lower
  limit than earlier ones did, even the user's first lock may be longer than the first wait.
- A lock's end is kept after it has passed, until the count is cleared or the next lock starts. So a
  clock that's put back before it finds the user locked again.

Seeds:
- A seed has no largest size. Its case, spaces, padding and leftover bits are ignored. One with no
  whole byte is `:empty`, and one that isn't base32 is `:not_base32`, however short it is.
- Two seeds count as the same if HMAC takes them for the same key, as it does when one just has
  extra zero bytes at its end, or one is over 64 bytes and the other is its digest.
- An earlier seed's fingerprint is never dropped, so a service should limit how often a user can
  re-enrol.

The store:
- User names go to the store as they're given.
- If the store fails or times out, the code isn't accepted, though it may have been used up or
  counted as a miss. Likewise a removal that fails may have been saved, and then trying it again is
  refused as `:not_enrolled`.
- A call gives up with `:contended` at its 10th conflict in a row. An earlier one isn't counted if
  the user's misses turn out to have risen, or a guesser could keep a right code out without a lock.
- A removal that's overtaken by an enrolment removes the new seed. An enrolment that's overtaken by
  a removal enrols the user again.
- If the store can't load a row, as when it's damaged or its storage key is lost, the user can't be
  enrolled or removed until that row is deleted. Their used steps go with it, so they need a new
  seed. A removed user's row needs no particular key.
