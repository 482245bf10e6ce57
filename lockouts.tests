const start = Moment.from_seconds(1_803_891_600)
const year = 24h * 365

// Returns the length of the lock that the next miss starts, after this many.
fn next_wait(misses: Count, limit: Limit) -> Duration? {
  var lockout = Lockout { misses }
  lockout.add_miss(start, limit)
  (try lockout.end) - start
}

test "the fifth miss locks for a minute, and each further one doubles that, up to an hour" {
  expect next_wait(each(0..4), Limit {}) is none
  for i, minutes in [1, 2, 4, 8, 16, 32, 60, 60] {
    expect next_wait(4 + i, Limit {}) == 1m * minutes
  }
}

test "the wait stays at its longest, however high the count goes" {
  misses = each(45, 62, 63, 64, 999, 1 << 32, Int.max_value() - 1, Int.max_value())
  expect next_wait(misses, Limit {}) == 1h
  expect next_wait(misses, Limit { misses: 1, first_wait: each(1us, year), longest_wait: year })
    == year
}

test "even the first lock is no longer than the longest wait" {
  expect next_wait(each(0, 1), Limit { misses: 1, first_wait: 1h, longest_wait: 10s }) == 10s
}

test "a limit needs a count of 1 or more, and positive waits of at most 365 days" {
  expect LockingCount.of(0) is none and LockingCount.of(1) == 1
  expect Wait.of(each(-1s, 0s, year + 1us)) is none
  expect Wait.of(1us) == 1us and Wait.of(year) == year
}

test "a user is locked whenever the clock reads earlier than the lock's end" {
  var lockout = Lockout {}
  lockout.add_miss(start, Limit { misses: 1 })
  expect lockout.locked_until(start + each(-year, 0s, 1m - 1us)) == start + 1m
  expect lockout.locked_until(start + each(1m, year)) is none

  // A later miss that doesn't lock leaves that end as it was.
  lockout.add_miss(start + 1m, Limit {})
  expect lockout == Lockout { misses: 2, end: start + 1m }
}

test "the tries left are the misses that it takes to start a lock" {
  limit = Limit { misses: each(1, 2, 5) }
  var lockout = Lockout { misses: each(0..8) }
  for left in reverse 1..=lockout.status(start, limit).tries_left {
    expect lockout.status(start, limit)
      == Status { misses: lockout.misses, tries_left: left, locked_until: none }
    lockout.add_miss(start, limit)
  }

  expect lockout.end is not none
  expect lockout.status(start, limit)
    == Status { misses: lockout.misses, tries_left: 0, locked_until: lockout.end }
}
