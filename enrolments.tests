import ./tests/helpers { ann_seed }

fn new_user(step_length: StepLength = 30s) -> Enrolment {
  start(seeds.from_base32(ann_seed, :sha1, :refuse_short), Format { step_length, hash: :sha1 })
}

fn at_step(step: Int) -> Moment { Moment.from_seconds(step * 30) }

fn code_for(step: Step) -> Text {
  seeds.from_base32(ann_seed, :sha1, :refuse_short).code(step, 6).utf8_lossy()
}

test "the window reaches its width on each side, and no further" {
  width = each(0, 1, 3)
  offset = each(-4..=4)
  var user = new_user()
  if offset.abs() <= width {
    user.accept(code_for(100 + offset), at_step(100), width)
    expect user.last_step == 100 + offset and user.skew == offset.sign()
  } else {
    expect user.accept(code_for(100 + offset), at_step(100), width) fails :wrong
  }
}

test "a step includes its first instant and not the next step's" {
  var user = new_user(60s)
  expect user.accept(code_for(1), Moment.from_seconds(60) - 1us, 0) fails :wrong
  expect user.accept(code_for(1), Moment.from_seconds(120), 0) fails :wrong
  expect user.accept(code_for(1), Moment.from_seconds(60) + each(0s, 60s - 1us), 0) succeeds
}

test "the window follows a drifting clock as far as the bound" {
  direction = each(-1, 1)
  var user = new_user()
  for drift in 1..=11 {
    user.accept(code_for(drift * (100 + direction)), at_step(drift * 100), 1)
    expect user.skew == direction * min(drift, 10)
  }

  expect user.accept(code_for(5000 + each(0, 8, 12) * direction), at_step(5000), 1) fails :wrong
}

test "a used code and those before it are refused, even if the clock goes back" {
  var user = new_user()
  user.accept(code_for(100), at_step(100), 1)
  expect user.accept(code_for(100), at_step(each(0, 99, 100, 101, 900)), 1) fails :already_used
  expect user.accept(code_for(99), at_step(each(98, 100)), 1) fails :already_used
  expect user.accept(code_for(101), at_step(100), 1) succeeds
}

test "a code that two steps share is accepted only once" {
  expect code_for(153_567) == "468457" and code_for(153_569) == "468457"
  var user = new_user()
  user.accept("468457", at_step(each(153_566, 153_567, 153_568)), 1)
  expect user.accept("468457", at_step(each(153_568, 153_569)), 1) fails :already_used
}

test "a shared code stays used after a sign-in between its two steps" {
  var user = new_user()
  user.accept("468457", at_step(153_567), 1)
  user.accept(code_for(153_568), at_step(153_568), 1)
  expect user.accept("468457", at_step(153_568), 1) fails :already_used
}

test "leading zeros count, and only digits are taken" {
  var user = new_user()
  for code in ["", "152", "0000152", "00000152", "   152", "+00152", "000 152", "0001٥"] {
    expect user.accept(code, at_step(44), 1) fails :malformed
  }

  expect user.accept("000152", at_step(44), 1) succeeds
}

test "there are no steps before 1970, and the furthest times are safe" {
  var user = new_user(each(1us, 30s))
  far = Moment.from_seconds(each(-576_460_752_303, 576_460_752_303))
  expect user.accept(code_for(0), far, 1) fails :wrong
  expect user.accept(code_for(0), Moment.epoch() - 1us, 0) fails :wrong
  expect user.accept(code_for(0), Moment.epoch() - 1us, 1) succeeds
}

type Nearby = Int where -4 <= it <= 4
type Width = Int where 0 <= it <= 3
data Attempt { clock_change: Nearby, distance: Nearby, width: Width }
type Attempts = List<Attempt> where it.size <= 40

// No two of the steps that this reaches have the same code, so the model only needs step numbers.
test "attempts agree with a model of the spec" (attempts: Attempts) {
  var user = new_user(), accepted = List<Int>(), skew = 0, clock = 1000
  for attempt in attempts {
    clock += attempt.clock_change
    step = clock + skew + attempt.distance
    if attempt.distance.abs() <= attempt.width and accepted.all(earlier => earlier < step) {
      expect user.accept(code_for(step), at_step(clock), attempt.width) succeeds
      accepted.push(step)
      if (skew + attempt.distance.sign()).abs() <= 10 { skew += attempt.distance.sign() }
    } else {
      expect user.accept(code_for(step), at_step(clock), attempt.width) fails _
    }

    expect user.skew == skew and user.last_step == accepted.last()
  }
}

test "any row is read as it was written, and not at all if it's cut or has a bit flipped" (
  row: Row,
  flip: Size,
) {
  var encoded = encode_row(row)
  expect decode_any_row(encoded) == row
  for size in 0..encoded.size { expect decode_any_row(encoded[..size]) is none }

  // A cut row is refused even if, by chance, it ends in the right checksum.
  for size in 0..encoded.size - 4 {
    expect decode_any_row(with_checksum(copy encoded[..size])) is none
  }

  encoded[flip / 8 % encoded.size] ^= 1 << (flip % 8)
  expect decode_any_row(encoded) is none
}
