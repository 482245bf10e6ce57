// What's known about one user, and the rules for accepting their codes. Nothing here uses a port.

part earlier_rows, stored

import ./lockouts { Limit, Lockout }
import ./seeds { Digits, Fingerprint, Hash, Seed, Step }

// The most steps by which a window can be moved from the current step, in either direction.
pub const max_skew = 10

pub type Skew = Int where -max_skew <= it <= max_skew
pub type StepLength = Duration where it > 0s

// How an app makes its codes. The app is told this once, along with the seed, so it belongs to the
// enrolment. An app that isn't told the hash, or ignores it, uses :sha1.
pub data Format { digits: Digits = 6, step_length: StepLength = 30s, hash: Hash = :sha256 }

// `locked` has the end of the lock.
pub type Refusal = not_enrolled | malformed | wrong | already_used | locked(Moment)

Refusal is Shown {
  fn text(self) -> LogLine {
    match self {
      :not_enrolled => "the user isn't enrolled"
      :malformed => "the code doesn't have the right number of digits"
      :wrong => "the code is wrong or has expired"
      :already_used => "the code, or a later one, has already been used"
      :locked(end) => "the user is locked until {end}, after too many wrong codes"
    }
  }
}

// A removed user still has one of these, with no seed, so that their used steps aren't forgotten.
pub type Enrolment {
  seed: Seed?,
  pub readonly digits: Digits,
  pub readonly step_length: StepLength,
  pub readonly skew: Skew = 0,  // It's positive if the user's clock is ahead.
  pub readonly last_step: Step? = none,
  // The last used step of each other series that this user has signed in with.
  retired: Map<Series, Step> = Map(),
  internal readonly lockout: Lockout = Lockout {},
}

// What decides an app's code at each moment, apart from how many of its digits are shown.
pub data Series { fingerprint: Fingerprint, step_length: StepLength }

pub fn start(take seed: Seed, format: Format) -> Enrolment {
  Enrolment { seed, digits: format.digits, step_length: format.step_length }
}

// Prepares a new enrolment to take the place of `earlier`. Each series keeps its used steps, or
// repeating an enrolment, now or after others, would let a code in for a second time. Repeating
// the current one keeps its misses too, so that a repeated set-up job doesn't free a guesser.
internal fn Enrolment.take_over_from(edit self, earlier: Enrolment) {
  proved require @has_seed()

  claim @carries_on_from(earlier)
  claim @has_misses_from(earlier)
  claim identical(self, Enrolment {
    ..old self,
    last_step: @last_step,
    retired: @retired,
    lockout: @lockout,
  })

  series = @series() else panic("a new enrolment has a seed")
  @retired = earlier.retired
  @lockout = Lockout {}
  if earlier.series() is some(earlier_series) {
    if earlier.last_step is some(last) { @retired[earlier_series] = last }
    if series.is_same_as(earlier_series) { @lockout = earlier.lockout }
  }

  @last_step = @retired.swap_remove(series)
}

// Forgets the seed, the skew and the misses. The used steps stay, or enrolling the same seed later
// would let a code in for a second time.
internal fn Enrolment.remove(edit self) {
  claim @is_removal_of(old self)

  if @last_step is some(last) and @series() is some(series) { @retired[series] = last }
  @seed = none
  @skew = 0
  @last_step = none
  @lockout = Lockout {}
}

internal fn Enrolment.is_removed(self) -> Bool { @seed is none }

fn Series.is_same_as(self, other: Series) -> Bool {
  claim seeds.secrets_are_equal called

  seeds.secrets_are_equal(@fingerprint, other.fingerprint) and @step_length == other.step_length
}

internal fn Enrolment.series(self) -> Series? {
  // The claims on enrolling rely on this to tell seeds and step lengths apart.
  claim if @seed is some(seed) {
    result is some(series)
      and series.fingerprint == seed.fingerprint()
      and series.step_length == @step_length
  } else {
    result is none
  }

  Series { fingerprint: (try @seed).fingerprint(), step_length: @step_length }
}

pub type Verdict = accepted | missed

// Accepts the code, or counts it as a miss. Either has to be saved before anyone is told of it. Any
// other refusal changes nothing.
internal fn Enrolment.check(edit self, code: Str, now: Moment, width: Size, limit: Limit) -> Verdict
    fails Refusal {
  spec was = old self

  claim never panics
  claim terminates
  claim if succeeds and result is :accepted { is_acceptance(was, self, code, now, width) }
  claim if succeeds and result is :missed { is_miss(was, self, code, now, width, limit) }
  claim if fails reason {
    identical(self, was) and reason is not :wrong and was.may_refuse(reason, code, now, width)
  }

  // While the user is locked, not even the time that this takes depends on the code.
  claim if was.lockout.is_locked(now) { Enrolment.matches never called }

  @accept(code, now, width) catch :wrong {
    @lockout.add_miss(now, limit)
    return :missed
  }

  :accepted
}

// Uses up the code's step and learns from it. `width` is the number of steps on each side of the
// window's centre.
fn Enrolment.accept(edit self, code: Str, now: Moment, width: Size) fails Refusal {
  spec was = old self

  claim never panics
  claim terminates
  claim if succeeds { is_acceptance(was, self, code, now, width) } else { identical(self, was) }

  // A right code is only refused as a replay, or during a lock. Seed.code always returns, as its
  // own claims say.
  claim every step: Step {
    if was.seed is some(seed) and seed.code(step, was.digits) returns _ {
      if was.is_in_window(step, now, width) and was.has_code(step, code) {
        succeeds or was.is_replay(code, now, width) or was.lockout.is_locked(now)
      }
    }
  }

  claim if fails reason { was.may_refuse(reason, code, now, width) }

  // So a right code is only ever compared in constant time.
  claim never uses Seed.code except [Enrolment.matches]

  seed = @seed else fail :not_enrolled
  if @lockout.locked_until(now) is some(end) { fail :locked(end) }
  if code.size != @digits or not code.bytes.all(byte => byte.is_digit()) { fail :malformed }

  // Two steps can have the same code by chance, so a match with a used step always refuses it, even
  // if an unused one matches too. The last used step counts even once it has left the window.
  if @last_step is some(last) and @matches(seed, last, code) { fail :already_used }

  current = now.micros().floor_div(@step_length.micros())
  centre = current + @skew
  first = max(centre - width, 0)
  var latest: Step? = none
  for step in first..centre + width + 1 {
    invariant if latest is some(found) {
      first <= found < step and @has_code(found, code) and not @has_used(found)
    }

    invariant every seen in first..step {
      if @has_code(seen, code) { latest is not none and not @has_used(seen) }
    }

    if not @matches(seed, step, code) { continue }
    if @last_step is some(last) and step <= last { fail :already_used }
    latest = step
  }

  step = latest else fail :wrong
  @last_step = step
  @skew = (@skew + (step - centre).sign()).clamp(-max_skew, max_skew)
  @lockout = Lockout {}
}

internal fn Enrolment.unlock(edit self) { @lockout = Lockout {} }

fn Enrolment.matches(self, seed: Seed, step: Step, code: constant_time [u8]) -> constant_time Bool {
  claim seeds.secrets_are_equal called

  seeds.secrets_are_equal(seed.code(step, @digits), code)
}

internal spec fn Enrolment.is_for(self, seed: Seed, format: Format) -> Bool {
  @seed is some(own)
    and identical(own, seed)
    and @digits == format.digits
    and @step_length == format.step_length
}

// Says that every series has just the used steps that it had, including the one that's now current.
internal spec fn Enrolment.carries_on_from(self, earlier: Enrolment) -> Bool {
  opaque

  @series() is some(current)
    and @last_step == earlier.last_step_in(current)
    and every series: Series { @last_step_in(series) == earlier.last_step_in(series) }
}

internal spec fn Enrolment.has_seed(self) -> Bool { @seed is not none }

// Says that there's no seed, skew, miss or lock, and every series has just the used steps it had.
internal spec fn Enrolment.is_removal_of(self, was: Enrolment) -> Bool {
  not @has_seed()
    and @skew == 0
    and @lockout.is_clear()
    and every series: Series { @last_step_in(series) == was.last_step_in(series) }
}

internal spec fn Enrolment.has_misses_from(self, earlier: Enrolment) -> Bool {
  if @series() == earlier.series() { @lockout == earlier.lockout } else { @lockout.is_clear() }
}

internal spec fn Enrolment.has_used_nothing(self) -> Bool {
  @last_step is none and @retired.is_empty()
}

internal spec fn Enrolment.last_step_in(self, series: Series) -> Step? {
  if series == @series() and @last_step is not none { @last_step } else { @retired.get(series) }
}

internal spec fn Enrolment.has_same_codes(self, other: Enrolment) -> Bool {
  @seed is some(seed)
    and other.seed is some(other_seed)
    and seed.has_same_key(other_seed)
    and @step_length == other.step_length
}

internal spec fn Enrolment.format(self) -> Format? {
  Format { digits: @digits, step_length: @step_length, hash: (try @seed).hash_used() }
}

// Says that `next` is what `was` may become when it accepts this code.
pub spec fn is_acceptance(
  was: Enrolment,
  next: Enrolment,
  code: Str,
  now: Moment,
  width: Size,
) -> Bool {
  step = next.last_step else return false
  offset = step - was.step_at(now)
  learned = if offset > was.skew and was.skew < max_skew {
    was.skew + 1
  } else if offset < was.skew and was.skew > -max_skew {
    was.skew - 1
  } else {
    was.skew
  }

  not was.lockout.is_locked(now)
    and was.has_code(step, code)
    and was.is_in_window(step, now, width)
    and not was.has_used(step)
    and not was.is_replay(code, now, width)
    and next.skew == learned
    and next.lockout.is_clear()
    and identical(next, Enrolment {
      ..was,
      skew: next.skew,
      last_step: step,
      lockout: next.lockout,
    })
}

// Says that the code is wrong, and that `next` is `was` with that miss counted.
pub spec fn is_miss(
  was: Enrolment,
  next: Enrolment,
  code: Str,
  now: Moment,
  width: Size,
  limit: Limit,
) -> Bool {
  was.may_refuse(:wrong, code, now, width)
    and next.lockout.is_one_miss_after(was.lockout, now, limit)
    and next.differs_only_in_lockout(was)
}

internal spec fn Enrolment.differs_only_in_lockout(self, was: Enrolment) -> Bool {
  identical(self, Enrolment { ..was, lockout: @lockout })
}

// Says that the code is right for a step in the window and isn't a used step's too, and that the
// user isn't locked. Seed.code returns unless memory runs out.
internal spec fn Enrolment.must_accept(self, code: Str, now: Moment, width: Size) -> Bool {
  seed = @seed else return false
  is_right = any step: Step {
    @is_in_window(step, now, width) and seed.code(step, @digits) returns _ and @has_code(step, code)
  }

  is_right and not @is_replay(code, now, width) and not @lockout.is_locked(now)
}

// Says that this is a true reason to refuse the code.
internal spec fn Enrolment.may_refuse(
  self,
  reason: Refusal,
  code: Str,
  now: Moment,
  width: Size,
) -> Bool {
  if not @has_seed() { return reason is :not_enrolled }
  if @lockout.is_locked(now) { return reason is :locked(end) and end == @lockout.end }

  is_well_formed = code.size == @digits and every byte in code.bytes { '0' <= byte <= '9' }
  is_right = any step: Step { @is_in_window(step, now, width) and @has_code(step, code) }
  match reason {
    :not_enrolled | :locked(_) => false
    :malformed => not is_well_formed
    :wrong => is_well_formed and not is_right and not @is_replay(code, now, width)
    :already_used => @is_replay(code, now, width)
  }
}

spec fn Enrolment.step_at(self, now: Moment) -> Int {
  now.micros().floor_div(@step_length.micros())
}

spec fn Enrolment.is_in_window(self, step: Int, now: Moment, width: Size) -> Bool {
  @skew - width <= step - @step_at(now) <= @skew + width
}

spec fn Enrolment.has_code(self, step: Step, code: Str) -> Bool {
  @seed is some(seed) and seed.code(step, @digits) == code.bytes
}

internal spec fn Enrolment.has_used(self, step: Int) -> Bool {
  @last_step is some(last) and step <= last
}

internal spec fn Enrolment.has_used_in(self, series: Series, step: Int) -> Bool {
  if series == @series() { return @has_used(step) }
  @retired.get(series) is some(last) and step <= last
}

internal spec fn Enrolment.has_same_retired_steps(self, other: Enrolment) -> Bool {
  @retired == other.retired
}

spec fn Enrolment.is_replay(self, code: Str, now: Moment, width: Size) -> Bool {
  any step: Step {
    @has_code(step, code)
      and @has_used(step)
      and (step == @last_step or @is_in_window(step, now, width))
  }
}
