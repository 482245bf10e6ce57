import keys { FakeKeys, Keys }
import tasks
import timecode { Format, Limit, Refusal, Status, Store, Time, app_code, verify }
import ./helpers {
  ann_format, ann_seed, answer_to, at, enrol_ann, expect_status, miss, other_seed, restart,
}

with timecode, Keys, keys.KeyChecks = FakeKeys.new()

fn expect_locked_until(end: Moment, code: Str = "000000", limit: Limit = Limit {}) {
  expect verify("Ann", code, limit: limit) fails Refusal.locked(end)
}

test "an accepted code clears the count" {
  enrol_ann()
  miss(4)
  expect_status(4, 1)
  expect verify("Ann", "881794") succeeds
  expect_status(0, 5)
  miss(5)
  expect_locked_until(at("09:01:00"))
}

test "five misses keep every code out for a minute, and then the right one works" {
  enrol_ann()
  miss(5)
  Time.moment = at("09:00:59")
  for code in ["107972", "000000", "12"] { expect_locked_until(at("09:01:00"), code) }
  expect_status(5, 0, at("09:01:00"))
  expect Store.save.calls.size == 6
  Time.moment = at("09:01:00")
  expect_status(5, 1)
  expect verify("Ann", "107972") succeeds
}

// Misses at the very end of the lock that Ann is in.
fn miss_again() {
  Time.moment = timecode.status("Ann").locked_until else panic("Ann is locked")
  miss()
}

test "a guesser who never rests gets 33 tries on the first day, and then one an hour" {
  enrol_ann()
  miss(5)
  for i, end in ["09:01", "09:03", "09:07", "09:15", "09:31", "10:03", "11:03", "12:03"] {
    expect_status(5 + i, 0, at("{end}:00"))
    miss_again()
  }

  for _ in 13..33 { miss_again() }
  last_miss = Time.now()
  Time.moment = at("09:00:00") + 24h - 1us
  expect last_miss < Time.now()
  expect_status(33, 0, at("09:03:00") + 24h)
  for _ in 33..1000 { miss_again() }
  expect_status(1000, 0, Time.now() + 1h)
}

test "time alone never lowers the count" {
  enrol_ann()
  misses = each(4, 5)
  miss(misses)
  Time.advance(24h * 3650)
  expect_status(misses, 1)
}

test "a used or malformed code isn't a miss" {
  enrol_ann()
  verify("Ann", "881794")
  miss(4)
  for _ in 0..10 { expect verify("Ann", "881794") fails :already_used }
  for _ in 0..10 { expect verify("Ann", "12345") fails :malformed }
  expect_status(4, 1)
}

test "a lock outlasts an enrolment with the same seed, but not one with another" {
  enrol_ann()
  miss(5)
  timecode.enrol("Ann", ann_seed, Format { ..ann_format, digits: 8 })
  expect_locked_until(at("09:01:00"), "73881794")
  expect_status(5, 0, at("09:01:00"))
  enrol_ann(other_seed)
  expect_status(0, 5)
  expect verify("Ann", "957882") succeeds
}

test "the count is kept for the same seed, however it's spelled or stored" {
  enrol_ann()
  miss(3)
  timecode.enrol_encrypted(
    "Ann",
    each(ann_seed, ann_seed.lower_ascii()[..], "{ann_seed} AAAA"[..]),
    Keys.random(),
    ann_format,
  )
  expect_status(3, 2)
}

test "another seed, hash or step length clears the lock, and going back doesn't restore it" {
  enrol_ann()
  miss(5)
  (next_seed, next_format) = each(
    (other_seed, ann_format),
    (ann_seed, Format { hash: :sha256 }),
    (ann_seed, Format { ..ann_format, step_length: 60s }),
  )

  timecode.enrol("Ann", next_seed, next_format)
  expect_status(0, 5)
  enrol_ann()
  expect_status(0, 5)
}

test "a repeated enrolment that races with guesses loses none of them" {
  enrol_ann()
  miss(3)
  _ = simulate(only: [], () => tasks.all(() => miss(), () => enrol_ann(), () => miss()))
  expect_status(5, 0, at("09:01:00"))
}

test "unlocking clears the count and the lock, and nothing else" {
  enrol_ann()
  verify("Ann", "107972")
  miss(5)
  timecode.unlock("Ann")
  expect_status(0, 5)
  expect Store.enrolment("Ann")?.skew == 1
  expect verify("Ann", "107972") fails :already_used
}

test "the help desk's calls tell a missing user from a store that's down" {
  enrol_ann()
  expect timecode.unlock("bob") fails :not_enrolled
  expect timecode.status("bob") fails :not_enrolled
  Store.is_down = true
  expect timecode.unlock("bob") fails :unavailable
  expect timecode.status("bob") fails :unavailable
}

test "the tries left follow the settings that status is given" {
  enrol_ann()
  miss(3)
  (misses, tries_left) = each((10, 7), (4, 1), (2, 1))
  expect timecode.status("Ann", Limit { misses })
    == Status { misses: 3, tries_left, locked_until: none }
}

test "an unlock that races with a sign-in doesn't bring its code back" {
  enrol_ann()
  miss(4)
  _ = simulate(
    only: [],
    () => tasks.all(() => verify("Ann", "881794"), () => timecode.unlock("Ann")),
  )
  expect verify("Ann", "881794") fails :already_used
}

test "a used code gets the same answer as any other during a lock, and stays used" {
  enrol_ann()
  verify("Ann", "881794")
  miss(5)
  expect_locked_until(at("09:01:00"), "881794")
  Time.moment = at("09:01:00")
  expect verify("Ann", "881794") fails :already_used
}

test "the caller sets the count that locks, and the first and longest waits" {
  limit = Limit { misses: 2, first_wait: 10s, longest_wait: 25s }
  enrol_ann()
  miss(1, limit)
  for end in ["09:00:10", "09:00:30", "09:00:55", "09:01:20"] {
    miss(1, limit)
    expect_locked_until(at(end), limit: limit)
    Time.moment = at(end)
  }
}

test "a lock keeps its end, whatever later checks set" {
  enrol_ann()
  miss(5)
  Time.moment = at("09:00:30")
  limit = each(Limit { misses: 100 }, Limit { longest_wait: 1s }, Limit { first_wait: 1h })
  expect_locked_until(at("09:01:00"), "107972", limit)
}

test "each user has their own count and lock" {
  enrol_ann()
  timecode.enrol("bob", ann_seed, ann_format)
  miss(5)
  expect verify("bob", "881794") succeeds
  expect_locked_until(at("09:01:00"))
}

test "a store that doesn't save answers a right code and a wrong one alike" {
  enrol_ann()
  answer: Store.save = each(:failed, :timed_out, :canceled, :malformed, :cut_short(:saved))
  for code in ["000000", "881794"] {
    Store.save.answer_next(answer)
    expect verify("Ann", code) fails :unavailable
    for _ in 0..10 { Store.save.answer_next(:conflict) }
    expect verify("Ann", code) fails :contended
  }
}

test "the count and the lock outlast a restart" {
  key = Keys.random()
  timecode.enrol_encrypted("Ann", ann_seed, key, ann_format)
  miss(4)
  restart(key)
  miss()
  restart(key)
  expect_locked_until(at("09:01:00"), "881794")
}

test "a failing store, a hundred guesses at once and a restart give a guesser just five tries" {
  key = Keys.random()
  timecode.enrol_encrypted("Ann", ann_seed, key, ann_format)
  for code in ["000000", "881794"] {
    Store.save.answer_next(:failed)
    expect verify("Ann", code) fails :unavailable
  }

  // The package keeps nothing between calls, so each is as good as a server. test/demo.py has real
  // ones.
  answers = simulate(only: [], () => tasks.map_index(100, _ => answer_to("000000")))
  expect answers.count(answer => answer == "{Refusal.wrong}") == 5
  expect answers.count(answer => answer == "{Refusal.locked(at("09:01:00"))}") == 95
  restart(key)
  expect_status(5, 0, at("09:01:00"))
}

test "whatever fails, guesses that are sent at once get five answers between them" {
  enrol_ann()
  answers = simulate(() => tasks.map_index(8, _ => answer_to("000000")))
  later = List.filled_by(6, _ => answer_to("000000"))
  expect (answers + later).count(answer => answer == "{Refusal.wrong}") <= 5
  expect_locked_until(at("09:01:00"))
}

test "a limit that's higher than the number of retries is still used up exactly" {
  limit = Limit { misses: 25 }
  enrol_ann()
  answers = simulate(only: [], () => tasks.map_index(30, _ => answer_to("000000", limit)))
  expect answers.count(answer => answer == "{Refusal.wrong}") == 25
  expect answers.count(answer => answer == "{Refusal.locked(at("09:01:00"))}") == 5
}

// Lets a guesser's miss in just ahead of each save, until Ann has this many.
type RacedStore { misses: Int }

RacedStore is Store {
  forward load

  fn save(
    self,
    user: Str,
    take enrolment: timecode.Enrolment,
    expected: timecode.Revision?,
  ) -> Store.save {
    status = timecode.status("Ann") catch _ { return :failed }
    if status.misses < @misses { _ = answer_to("000000", Limit { misses: 100 }) }
    Store.save(user, enrolment, expected)
  }
}

type Call = verify | unlock | enrol | remove

test "misses that don't lock Ann can't keep out her code, an unlock, an enrolment or a removal" {
  enrol_ann()
  call = each(Call.all)
  with Store = RacedStore { misses: 30 } {
    match call {
      :verify => verify("Ann", "881794")
      :unlock => timecode.unlock("Ann")
      :enrol => timecode.enrol("Ann", other_seed)
      :remove => timecode.remove("Ann")
    }
  }

  expect Store.save.calls.size == 1 + 30 * 2 + 1
  if call is :remove {
    expect timecode.status("Ann") fails :not_enrolled
  } else {
    expect_status(0, 5)
  }
}

test "ten conflicts that no miss explains still end a call" {
  enrol_ann()
  miss(3)
  for _ in 0..30 { Store.save.answer_next(:conflict) }
  expect verify("Ann", "881794") fails :contended
  expect timecode.unlock("Ann") fails :contended
  expect enrol_ann() fails :contended
  expect Store.save.calls.size == 4 + 30
}

type Misses = Int where 1 <= it <= 4
type Seconds = Int where 1 <= it <= 90
type Shift = Int where -30 <= it <= 90
data Settings { misses: Misses, first_wait: Seconds, longest_wait: Seconds }
type Guess = right | wrong | malformed

type Event =
  | check(Guess, Settings)
  | move_clock(Shift)
  | end_lock
  | unlock
  | enrol(Bool)
  | restart
  | remove

type Events = List<Event> where it.size <= 40

// The rules under "Wrong guesses" in README.md, for one seed. Ann's clock is exact, and 000000 is
// never right in these hours.
data Model { misses: Size = 0, lock_end: Moment? = none, is_removed: Bool = false }

fn Model.locked_until(self) -> Moment? {
  if Time.now() < try @lock_end { @lock_end } else { none }
}

fn Model.miss(edit self, settings: Settings) {
  @misses += 1
  if @misses < settings.misses { return }
  seconds = settings.first_wait * Int(2).pow(@misses - settings.misses)
  @lock_end = Time.now() + 1s * min(seconds, settings.longest_wait)
}

test "checks, unlocks, enrolments and restarts agree with a model of the lock" (events: Events) {
  key = Keys.random()
  var model = Model {}, current = ann_seed, used = List<(Str, Int)>()
  timecode.enrol_encrypted("Ann", current, key, ann_format)
  for event in events {
    match event {
      :check(guess, settings) => {
        step = Time.now().seconds() / 30
        code: Text = match guess {
          :right => app_code(current, Time.now(), ann_format)
          :wrong => "000000"
          :malformed => "12"
        }

        limit = Limit {
          misses: settings.misses,
          first_wait: 1s * settings.first_wait,
          longest_wait: 1s * settings.longest_wait,
        }

        if model.is_removed {
          expect verify("Ann", code, limit: limit) fails :not_enrolled
        } else if model.locked_until() is some(end) {
          expect_locked_until(end, code, limit)
        } else if guess is :malformed {
          expect verify("Ann", code, limit: limit) fails :malformed
        } else if guess is :wrong {
          miss(1, limit)
          model.miss(settings)
        } else if used.any(((earlier, last)) => earlier == current and last >= step) {
          expect verify("Ann", code, limit: limit) fails :already_used
        } else {
          expect verify("Ann", code, limit: limit) succeeds
          used.push((current, step))
          model = Model {}
        }
      }
      :move_clock(seconds) => Time.advance(1s * seconds)
      :end_lock => if model.locked_until() is some(end) { Time.moment = end }
      :unlock if model.is_removed => expect timecode.unlock("Ann") fails :not_enrolled
      :unlock => {
        timecode.unlock("Ann")
        model = Model {}
      }
      :enrol(is_other) => {
        next = if is_other { other_seed } else { ann_seed }
        timecode.enrol_encrypted("Ann", next, key, ann_format)
        if next != current or model.is_removed { model = Model {} }
        current = next
      }
      :restart => restart(key)
      :remove if model.is_removed => expect timecode.remove("Ann") fails :not_enrolled
      :remove => {
        timecode.remove("Ann")
        model = Model { is_removed: true }
      }
    }

    if model.is_removed {
      expect timecode.status("Ann") fails :not_enrolled
      continue
    }

    locked_until = model.locked_until()
    expect_status(
      model.misses,
      if locked_until is none { max(5 - model.misses, 1) } else { 0 },
      locked_until,
    )
    expect Store.enrolment("Ann")?.skew == 0
  }
}
