// The harms that must never happen, stated over several calls. It's only here for its proofs.

import keys
import ./enrolments { Enrolment, Format, Refusal }
import ./lockouts { Limit }
import ./seeds { Names, Seed, Step }

pub data Attempt { code: Text, now: Moment, width: Size, limit: Limit }
pub type Event = attempt(Attempt) | enrolment(Seed, Format) | unlock | removal

fn is_accepted(edit user: Enrolment, attempt: Attempt) -> Bool {
  verdict = user.check(attempt.code, attempt.now, attempt.width, attempt.limit) catch _ {
    return false
  }

  verdict is :accepted
}

// A code that has just been accepted is refused, whatever the clock says and however wide the
// window.
pub fn is_accepted_twice(edit user: Enrolment, first: Attempt, second: Attempt) -> Bool {
  require first.code == second.code

  claim not result

  is_accepted(edit user, first) and is_accepted(edit user, second)
}

// Over any run of attempts, no step is accepted twice or after a later one, and the skew moves no
// further than the number of successes.
pub fn accepted_steps(edit user: Enrolment, attempts: [Attempt]) -> List<Int> {
  claim every i in 0..result.size, j in 0..i { result[j] < result[i] }
  claim (user.skew - old user.skew).abs() <= result.size

  var steps = List<Int>()
  for attempt in attempts {
    invariant every step in steps { user.has_used(step) }

    if is_accepted(edit user, attempt) {
      steps.push(user.last_step else panic("an acceptance records its step"))
    }
  }

  steps
}

// Whatever misses, unlocks, removals and enrolments come in between, a used step is still used
// whenever the user has the same codes again.
pub fn after_events(was: Enrolment, events: [Event], step: Step) -> Enrolment {
  proved require was.has_seed()

  claim if was.has_used(step) and result.has_same_codes(was) { result.has_used(step) }

  series = was.series() else panic("the user begins with a seed")
  var user = copy was
  for event in events {
    invariant if was.has_used(step) { user.has_used_in(series, step) }

    match event {
      :attempt(attempt) => { _ = is_accepted(edit user, attempt) }
      :enrolment(seed, format) => {
        var next = enrolments.start(copy seed, format)
        next.take_over_from(user)
        prove if was.has_used(step) { next.has_used_in(series, step) }
        user = next
      }
      :unlock => user.unlock()
      :removal => user.remove()
    }
  }

  user
}

// Once a user is removed, nothing short of an enrolment lets any code in.
pub fn signs_in_after_removal(edit user: Enrolment, events: [Event]) -> Bool {
  claim not result

  user.remove()
  for event in events {
    match event {
      :attempt(attempt) => if is_accepted(edit user, attempt) { return true }
      :enrolment(_, _) => break
      :unlock => user.unlock()
      :removal => user.remove()
    }
  }

  false
}

// A removed user who's enrolled again has no skew, misses or lock, whatever the seed and format.
pub fn enrolled_after_removal(take user: Enrolment, seed: Seed, format: Format) -> Enrolment {
  claim result.is_for(seed, format) and result.skew == 0 and result.lockout.is_clear()

  user.remove()
  var next = enrolments.start(copy seed, format)
  next.take_over_from(user)
  next
}

// Returns the times at which a guesser learned whether a code was right, up to their first right
// one. Once they've had the limit's number of answers, each further one costs them a wait.
pub fn answered_guesses(
  edit user: Enrolment,
  guesses: [(Text, Moment)],
  width: Size,
  limit: Limit,
) -> List<Moment> {
  claim every i in limit.misses..result.size {
    result[i].micros() >= after_wait(result[i - 1], limit)
  }

  var times = List<Moment>()
  for (code, now) in guesses {
    invariant user.lockout.misses >= times.size
    invariant if times.size >= limit.misses {
      user.lockout.end is some(end) and end.micros() >= after_wait(times[times.size - 1], limit)
    }

    verdict = user.check(code, now, width, limit) catch _ { continue }
    times.push(now)
    if verdict is :accepted { break }
  }

  times
}

spec fn after_wait(time: Moment, limit: Limit) -> Int {
  min(time.micros() + min(limit.first_wait, limit.longest_wait).micros(), lockouts.end_of_time)
}

// A locked user's answer is the lock's end, whatever the code and the settings, and they're left as
// they were.
pub fn refusal_while_locked(edit user: Enrolment, attempt: Attempt) -> Refusal? {
  proved require user.has_seed() and user.lockout.is_locked(attempt.now)

  claim result is some(:locked(end)) and end == old user.lockout.end
  claim identical(user, old user)

  _ = user.check(attempt.code, attempt.now, attempt.width, attempt.limit) catch reason {
    return reason
  }

  none
}

// A guesser who doesn't get in can only delay the user, and by no more than the longest wait.
pub fn after_guesses(was: Enrolment, guesses: [Attempt], free_at: Moment) -> Enrolment? {
  proved require not was.lockout.is_locked(free_at)
  proved require every guess in guesses { guess.now + guess.limit.longest_wait <= free_at }

  claim if result is some(user) {
    user.differs_only_in_lockout(was) and not user.lockout.is_locked(free_at)
  }

  var user = copy was
  for guess in guesses {
    if is_accepted(edit user, guess) { return none }
  }

  user
}

// A restart can't bring a used step back, forget a miss or a lock, undo a removal, or change the
// skew or the format.
pub fn after_restart(was: Enrolment, user: Str, storage_key: keys.Key, names: Names) -> Enrolment {
  claim if succeeds {
    result.has_seed() == was.has_seed()
      and result.last_step == was.last_step
      and result.skew == was.skew
      and result.format() == was.format()
      and result.has_same_retired_steps(was)
      and result.lockout == was.lockout
  }

  claim never (fails enrolments.StorageError.damaged)
  claim if not was.has_seed() { succeeds }

  enrolments.from_bytes(was.to_bytes(), user, storage_key, names)
}

// No code changes the size of the user's row. So a store that has room for a sign-in has room for a
// miss in its place, whichever version saved the row that was loaded.
pub fn growth_of_row(edit user: Enrolment, attempt: Attempt) -> Int {
  claim if succeeds { result == 0 }

  size = user.to_bytes().size
  _ = is_accepted(edit user, attempt)
  user.to_bytes().size - size
}

pub type Bit = Int where 0 <= it < 8

// A row with any one bit flipped can't be read, for anyone or with any key. So it can't let a used
// code in again, or end a lock.
pub fn is_read_after_flip(
  was: Enrolment,
  at: Size,
  bit: Bit,
  user: Str,
  storage_key: keys.Key,
  names: Names,
) -> Bool {
  claim if succeeds { not result }

  var row = was.to_bytes()
  if at >= row.size { return false }
  proof enrolments.change_shows(row, at, row[at] ^ (1 << bit))

  // A flip in the marker doesn't make it the first byte of an earlier version's row.
  prove (0xff ^ (u8(1) << bit)) is not 0x80..=0x9f
  row[at] ^= 1 << bit
  _ = enrolments.from_bytes(row, user, storage_key, names) catch _ { return false }
  true
}
