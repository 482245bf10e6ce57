// The harms that must never happen, stated over several calls. It's only here for its proofs.

import keys
import ./enrolments { Enrolment, Format }
import ./lockouts { Limit }
import ./seeds { Seed, Step }

pub data Attempt { code: Text, now: Moment, width: Size, limit: Limit }
pub type Event = attempt(Attempt) | enrolment(Seed, Format)

fn is_accepted(edit user: Enrolment, attempt: Attempt) -> Bool {
  verdict = user.check(attempt.code, attempt.now, attempt.width, attempt.limit) catch _ {
    return false
  }

  verdict is :accepted
}

// A code that has just been accepted is refused, whatever the clock says and however wide the
// window.
pub fn is_accepted_twice(edit user: Enrolment, first: Attempt, second: Attempt) -> Bool {
  require first.code == second.code

  claim not result

  is_accepted(edit user, first) and is_accepted(edit user, second)
}

// Over any run of attempts, no step is accepted twice or after a later one, and the skew moves no
// further than the number of successes.
pub fn accepted_steps(edit user: Enrolment, attempts: [Attempt]) -> List<Int> {
  claim every i in 0..result.size, j in 0..i { result[j] < result[i] }
  claim (user.skew - old user.skew).abs() <= result.size

  var steps = List<Int>()
  for attempt in attempts {
    invariant every step in steps { user.has_used(step) }

    if is_accepted(edit user, attempt) {
      steps.push(user.last_step else panic("an acceptance records its step"))
    }
  }

  steps
}

// Whatever a user is enrolled with in between, a used step is still used whenever they have the
// same codes again.
pub fn after_events(was: Enrolment, events: [Event], step: Step) -> Enrolment {
  claim if was.has_used(step) and result.has_same_codes(was) { result.has_used(step) }

  series = was.series()
  var user = copy was
  for event in events {
    invariant if was.has_used(step) { user.has_used_in(series, step) }

    match event {
      :attempt(attempt) => {
        spec before = user
        _ = is_accepted(edit user, attempt)
        prove user.series() == before.series()
        prove if before.has_used(step) { user.has_used(step) }
        prove if was.has_used(step) { user.has_used_in(series, step) }
      }
      :enrolment(seed, format) => {
        var next = enrolments.start(copy seed, format)
        next.take_over_from(user)
        prove next.last_step_in(series) == user.last_step_in(series)
        prove next.last_step == user.last_step_in(next.series())
        prove if was.has_used(step) { next.has_used_in(series, step) }
        user = next
      }
    }
  }

  user
}

// A restart can't bring a used step back, forget a miss or a lock, or change the skew or the
// format.
pub fn after_restart(was: Enrolment, user: Str, storage_key: keys.Key) -> Enrolment {
  claim if succeeds {
    result.last_step == was.last_step
      and result.skew == was.skew
      and result.format() == was.format()
      and result.has_same_retired_steps(was)
      and result.lockout == was.lockout
  }

  claim never (fails enrolments.StorageError.damaged)

  enrolments.from_bytes(was.to_bytes(), user, storage_key)
}
