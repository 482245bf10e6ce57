// Counts a user's wrong guesses, and works out when they're locked. It knows nothing about codes.

pub type Count = Int where it >= 0
pub type LockingCount = Int where it >= 1
pub type Wait = Duration where 0s < it <= 8760h  // 365 days

// The miss that brings the count to `misses` locks the user for `first_wait`, and each further one
// for twice as long as the one before. No lock is longer than `longest_wait`, even the first.
pub data Limit { misses: LockingCount = 5, first_wait: Wait = 1m, longest_wait: Wait = 1h }

// `tries_left` is the number of further misses that would start a lock, or 0 during one.
pub data Status { misses: Count, tries_left: Count, locked_until: Moment? }

// `end` is the end of the latest lock, which may have passed.
pub data Lockout { misses: Count = 0, end: Moment? = none }

internal fn Lockout.locked_until(self, now: Moment) -> Moment? {
  if @end is some(end) and now < end { end } else { none }
}

internal fn Lockout.status(self, now: Moment, limit: Limit) -> Status {
  claim @has_status(result, now, limit)

  locked_until = @locked_until(now)
  tries_left = if locked_until is none { max(limit.misses - @misses, 1) } else { 0 }
  Status { misses: @misses, tries_left, locked_until }
}

internal fn Lockout.add_miss(edit self, now: Moment, limit: Limit) {
  claim never panics
  claim terminates
  claim @is_one_miss_after(old self, now, limit)

  // Only a tampered row could have the largest count. It goes on locking, like any other.
  if @misses < Int.max_value() { @misses += 1 }
  if @misses >= limit.misses { @end = now + limit.wait(@misses - limit.misses) }
}

fn Limit.wait(self, doublings: Count) -> Wait {
  claim never panics
  claim terminates
  claim result.micros() == @wait_micros(doublings)

  var wait = @first_wait
  for done in 0..doublings {
    invariant wait.micros() == @first_wait.micros() * Int(2).power(done)

    // This is reached within 45 passes, however high the count is.
    if wait * 2 >= @longest_wait {
      proof power_of_sum(2, done + 1, doublings - done - 1)
      return @longest_wait
    }

    wait *= 2
  }

  min(wait, @longest_wait)
}

internal spec fn Lockout.is_locked(self, now: Moment) -> Bool { @end is some(end) and now < end }

internal spec fn Lockout.is_clear(self) -> Bool { @misses == 0 and @end is none }

internal spec fn Lockout.has_status(self, status: Status, now: Moment, limit: Limit) -> Bool {
  status.misses == @misses
    and if @is_locked(now) {
      status.locked_until == @end and status.tries_left == 0
    } else {
      status.locked_until is none
        and status.tries_left == if @misses < limit.misses { limit.misses - @misses } else { 1 }
    }
}

internal spec fn Lockout.is_one_miss_after(self, was: Lockout, now: Moment, limit: Limit) -> Bool {
  @misses == min(was.misses + 1, Int.max_value())
    and if @misses >= limit.misses {
      @end is some(end)
        and end.micros()
          == min(now.micros() + limit.wait_micros(@misses - limit.misses), end_of_time)
    } else {
      @end == was.end
    }
}

spec fn Limit.wait_micros(self, doublings: Int) -> Int {
  require doublings >= 0

  claim result >= min(@first_wait, @longest_wait).micros()

  min(@first_wait.micros() * Int(2).power(doublings), @longest_wait.micros())
}

// The latest Moment, in microseconds. It's some 18,000 years away.
pub const end_of_time = 1 << 59
