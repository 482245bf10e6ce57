// The harms that must never happen, stated over several sign-ins. It's only here for its proofs.

import keys
import ./enrolments { Enrolment }

pub data Attempt { code: Text, now: Moment, width: Size }

fn is_accepted(edit user: Enrolment, attempt: Attempt) -> Bool {
  user.accept(attempt.code, attempt.now, attempt.width) catch _ { return false }
  true
}

// A code that has just been accepted is refused, whatever the clock says and however wide the
// window.
pub fn is_accepted_twice(edit user: Enrolment, first: Attempt, second: Attempt) -> Bool {
  require first.code == second.code

  claim not result

  is_accepted(edit user, first) and is_accepted(edit user, second)
}

// Over any run of attempts, no step is accepted twice or after a later one, and the skew moves no
// further than the number of successes.
pub fn accepted_steps(edit user: Enrolment, attempts: [Attempt]) -> List<Int> {
  claim every i in 0..result.size, j in 0..i { result[j] < result[i] }
  claim (user.skew - old user.skew).abs() <= result.size

  var steps = List<Int>()
  for attempt in attempts {
    invariant every step in steps { user.has_used(step) }

    if is_accepted(edit user, attempt) {
      steps.push(user.last_step else panic("an acceptance records its step"))
    }
  }

  steps
}

// A restart can't bring a used step back, or change the skew or the format.
pub fn after_restart(was: Enrolment, user: Str, storage_key: keys.Key) -> Enrolment {
  claim if succeeds {
    result.last_step == was.last_step
      and result.skew == was.skew
      and result.format() == was.format()
  }

  claim never (fails enrolments.StorageError.damaged)

  enrolments.from_bytes(was.to_bytes(), user, storage_key)
}
