import codec
import sha256
import tasks
import ./sha1
import ./tests/helpers { ann_seed, answer_to, other_seed }

with timecode

test "a code from RFC 6238 is accepted once" {
  Time.moment = Moment.from_seconds(1_111_111_109)
  enrol("Ann", ann_seed, Format { digits: 8, hash: :sha1 })
  expect verify("Ann", "081804") fails :malformed
  expect verify("Ann", "07081805") fails :wrong
  expect verify("Ann", "07081804") succeeds
  expect verify("Ann", "07081804") fails :already_used
}

test "each format is kept with its enrolment" {
  format = Format { digits: each(6, 7, 8), step_length: each(30s, 60s), hash: each(Hash.all) }
  enrol("Ann", ann_seed, format)
  expect verify("Ann", app_code(ann_seed, Time.now(), format)) succeeds
}

test "the window is one step on each side, unless the caller says otherwise" {
  enrol("Ann", ann_seed)
  expect verify("Ann", app_code(ann_seed, Time.now() + 60s)) fails :wrong
  expect verify("Ann", app_code(ann_seed, Time.now() - 30s), width: 0) fails :wrong
  expect verify("Ann", app_code(ann_seed, Time.now() - 30s)) succeeds
  expect verify("Ann", app_code(ann_seed, Time.now() + 30s), width: 2) succeeds
}

test "each user has their own seed, skew and used steps" {
  enrol("Ann", ann_seed)
  enrol("bo", other_seed)
  expect verify("cy", app_code(ann_seed, Time.now())) fails :not_enrolled
  expect verify("bo", app_code(ann_seed, Time.now())) fails :wrong
  verify("Ann", app_code(ann_seed, Time.now() + 30s))
  verify("bo", app_code(other_seed, Time.now() - 30s))
  expect Store.enrolment("Ann")?.skew == 1 and Store.enrolment("bo")?.skew == -1
}

test "user names go to the store as they're given" {
  other = each("ann", "Ann ")
  enrol("Ann", ann_seed)
  enrol(other, other_seed)
  expect verify("Ann", app_code(other_seed, Time.now())) fails :wrong
  expect verify("Ann", app_code(ann_seed, Time.now())) succeeds
  expect verify(other, app_code(other_seed, Time.now())) succeeds
}

test "a user who re-enrols starts afresh" {
  enrol("Ann", ann_seed)
  verify("Ann", app_code(ann_seed, Time.now() + 30s))
  enrol("Ann", other_seed)
  expect Store.enrolment("Ann")?.skew == 0
  expect verify("Ann", app_code(ann_seed, Time.now() + 60s), width: 2) fails :wrong
  expect verify("Ann", app_code(other_seed, Time.now() - 30s)) succeeds
}

test "re-enrolling the same seed forgets the skew, but doesn't bring a used code back" {
  enrol("Ann", ann_seed)
  verify("Ann", app_code(ann_seed, Time.now() - 30s))
  format = Format { digits: each(6, 8) }
  enrol("Ann", each(ann_seed, ann_seed.lower_ascii()[..]), format)
  expect Store.enrolment("Ann")?.skew == 0
  expect verify("Ann", app_code(ann_seed, Time.now() - 30s, format)) fails :already_used
  expect verify("Ann", app_code(ann_seed, Time.now(), format)) succeeds
}

fn expect_used_code_stays_used(first: [u8], second: [u8], hash: Hash) {
  format = Format { hash }
  code = app_code(codec.base32(first), Time.now(), format)
  expect app_code(codec.base32(second), Time.now(), format) == code
  enrol("Ann", codec.base32(first), format)
  verify("Ann", code)
  enrol("Ann", codec.base32(second), format)
  expect verify("Ann", code) fails :already_used
}

test "adding zeros to a seed doesn't bring a used code back" {
  seed = List.filled(20, u8(7))
  expect_used_code_stays_used(seed, concat([seed, List.filled(each(1, 44), u8(0))]), each(Hash.all))
}

test "replacing a long seed by its digest doesn't bring a used code back" {
  seed = List.filled(65, u8(7))
  expect_used_code_stays_used(seed, sha1.digest(seed), :sha1)
  expect_used_code_stays_used(seed, sha256.sha256(seed), :sha256)
}

test "a seed that differs in any one byte, or in its size, starts afresh" {
  first = List.filled(each(20, 64, 80), u8(7))
  var second = copy first
  at = each(0..=first.size)
  if at < first.size { second[at] = 8 } else { second.push(7) }
  enrol("Ann", codec.base32(first))
  verify("Ann", app_code(codec.base32(first), Time.now()))
  enrol("Ann", codec.base32(second))
  expect verify("Ann", app_code(codec.base32(second), Time.now())) succeeds
}

test "the same seed starts afresh with another step length or hash" {
  enrol("Ann", ann_seed)
  verify("Ann", app_code(ann_seed, Time.now()))
  format = each(Format { step_length: 60s }, Format { hash: :sha1 })
  enrol("Ann", ann_seed, format)
  expect verify("Ann", app_code(ann_seed, Time.now(), format)) succeeds
}

test "going back to an earlier seed, hash or step length doesn't bring a used code back" {
  enrol("Ann", ann_seed)
  code = app_code(ann_seed, Time.now())
  verify("Ann", code)
  (seed, format) = each(
    (other_seed, Format {}),
    (ann_seed, Format { hash: :sha1 }),
    (ann_seed, Format { step_length: 60s }),
  )

  enrol("Ann", seed, format)
  enrol("Ann", ann_seed)
  expect verify("Ann", code) fails :already_used
  expect verify("Ann", app_code(ann_seed, Time.now() + 30s)) succeeds
}

test "a bad seed leaves the enrolment as it was" {
  enrol("Ann", ann_seed)
  expect enrol("Ann", "not a seed!") fails :not_base32
  expect verify("Ann", app_code(ann_seed, Time.now())) succeeds
}

test "nothing succeeds unless the store says that it was saved" {
  enrol("Ann", ann_seed)
  answer: Store.save = each(:failed, :timed_out, :canceled, :malformed, :cut_short(:saved))
  Store.save.answer_next(answer)
  expect verify("Ann", app_code(ann_seed, Time.now())) fails :unavailable
  Store.save.answer_next(answer)
  expect enrol("Ann", other_seed) fails :unavailable
}

test "a store that's down isn't taken for a missing user" {
  Store.is_down = true
  expect verify("Ann", "123456") fails :unavailable
  expect enrol("Ann", ann_seed) fails :unavailable
}

test "the fake store saves nothing while it's down" {
  enrol("Ann", ann_seed)
  enrolment = Store.enrolment("Ann") else panic("Ann is enrolled")
  Store.is_down = true
  expect Store.save("bo", enrolment, none) is :failed
  expect Store.enrolment("bo") is none
}

test "conflicts are retried, but not forever" {
  enrol("Ann", ann_seed)
  for _ in 0..20 { Store.save.answer_next(:conflict) }
  expect verify("Ann", app_code(ann_seed, Time.now())) fails :contended
  expect enrol("Ann", other_seed) fails :contended
  for _ in 0..9 { Store.save.answer_next(:conflict) }
  expect verify("Ann", app_code(ann_seed, Time.now())) succeeds
}

fn is_accepted(code: Str) -> Bool { answer_to(code) == "accepted" }

test "of several callers with one code, exactly one gets in" {
  enrol("Ann", ann_seed)
  code = app_code(ann_seed, Time.now())
  outcomes = simulate(only: [], () => tasks.map_index(3, _ => answer_to(code)))
  expect outcomes.count(outcome => outcome == "accepted") == 1
  expect outcomes.count(outcome => outcome == "{Refusal.already_used}") == 2
}

test "a sign-in that races with an earlier code isn't lost" {
  enrol("Ann", ann_seed)
  codes = [app_code(ann_seed, Time.now()), app_code(ann_seed, Time.now() + 30s)]
  accepted = simulate(only: [], () => tasks.map_index(2, i => is_accepted(codes[i])))
  expect accepted[1] and not codes.any(code => is_accepted(code))
}

test "a sign-in that races with a re-enrolment doesn't bring the old seed back" {
  enrol("Ann", ann_seed)
  _ = simulate(
    only: [],
    () => tasks.all(
      () => is_accepted(app_code(ann_seed, Time.now() + 30s)),
      () => enrol("Ann", other_seed),
    ),
  )

  expect Store.enrolment("Ann")?.skew == 0
  expect is_accepted(app_code(other_seed, Time.now()))
}

test "whatever fails, a code is accepted at most once, even while its seed is enrolled again" {
  enrol("Ann", ann_seed)
  code = app_code(ann_seed, Time.now())
  (first, second, _) = simulate(
    () => tasks.all(
      () => is_accepted(code),
      () => is_accepted(code),
      () => enrol("Ann", ann_seed) catch StoreError(_) {},
    )
  )

  expect [first, second, is_accepted(code)].count(accepted => accepted) <= 1
  Time.advance(30s)
  expect is_accepted(app_code(ann_seed, Time.now()))
}
