import codec
import keys { FakeKeys, Keys }
import timecode { Format, Store, Time, app_code }
import ./helpers { ann_seed, other_seed, restart }

with timecode, Keys, keys.KeyChecks = FakeKeys.new()

fn stored_bytes() -> List<u8> {
  (Store.enrolment("Ann") else panic("Ann is enrolled")).to_bytes()
}

test "the seed, its format, the skew and used steps all survive a restart" (format: Format) {
  key = Keys.random()
  timecode.enrol_encrypted("Ann", ann_seed, key, format)
  restart(key)

  // The app has just begun a step that the server hasn't reached.
  app_time = Time.now().round_down(format.step_length)
  Time.moment = app_time - 1us
  code = app_code(ann_seed, app_time, format)
  timecode.verify("Ann", code)
  restart(key)
  expect Store.enrolment("Ann")?.skew == 1
  expect timecode.verify("Ann", code) fails :already_used
}

test "a seed of any size that can be enrolled survives a restart" {
  text = codec.base32(List.filled_by(each(10, 20, 32, 64, 65, 200), i => u8(i + 1)))
  format = Format { hash: each(timecode.Hash.all) }
  key = Keys.random()
  timecode.enrol_encrypted("Ann", text, key, format)
  restart(key)
  expect timecode.verify("Ann", app_code(text, Time.now(), format)) succeeds
}

test "the same seed, enrolled again after a restart, doesn't bring a used code back" {
  format = Format { hash: each(timecode.Hash.all) }
  key = Keys.random()
  timecode.enrol_encrypted("Ann", ann_seed, key, format)
  code = app_code(ann_seed, Time.now() - 30s, format)
  timecode.verify("Ann", code)
  restart(key)

  // Enrolling again is how a service moves a user to a new storage key.
  is_key_replaced = each(false, true)
  next_key = if is_key_replaced { Keys.random() } else { key }
  timecode.enrol_encrypted("Ann", ann_seed, next_key, format)
  expect timecode.verify("Ann", code) fails :already_used
  restart(next_key)
  expect Store.enrolment("Ann")?.skew == 0
  expect timecode.verify("Ann", code) fails :already_used
  expect timecode.verify("Ann", app_code(ann_seed, Time.now(), format)) succeeds
}

test "a used code stays used when its seed goes from memory to disk" {
  timecode.enrol("Ann", ann_seed)
  code = app_code(ann_seed, Time.now())
  timecode.verify("Ann", code)
  key = Keys.random()
  timecode.enrol_encrypted("Ann", ann_seed, key)
  restart(key)
  expect timecode.verify("Ann", code) fails :already_used
}

test "a new seed, enrolled after a restart, starts afresh and replaces the old one on disk" {
  key = Keys.random()
  timecode.enrol_encrypted("Ann", ann_seed, key)
  timecode.verify("Ann", app_code(ann_seed, Time.now() + 30s))
  restart(key)
  timecode.enrol_encrypted("Ann", other_seed, key)
  restart(key)
  expect Store.enrolment("Ann")?.skew == 0
  expect timecode.verify("Ann", app_code(ann_seed, Time.now() + 60s), width: 2) fails :wrong
  expect timecode.verify("Ann", app_code(other_seed, Time.now() - 30s)) succeeds
}

type Offset = Int where -1 <= it <= 1
data Setup { is_other_seed: Bool, is_slow: Bool, hash: timecode.Hash }
type Event = enrol(Setup, timecode.Digits) | sign_in(Offset) | wait | restart | remove
type Events = List<Event> where it.size <= 30

// The model just lists each sign-in. The skew stays within 1, so a width of 2 reaches every offset.
test "over any enrolments and restarts, only a seed's own used steps keep its codes out" (
  first: Setup,
  events: Events,
) {
  var key = Keys.random(), setup = first, digits: timecode.Digits = 6
  var accepted = List<(Setup, Int)>(), is_removed = false
  timecode.enrol_encrypted("Ann", seed_of(setup), key, format_of(setup, digits))
  for event in events {
    match event {
      :enrol(next_setup, next_digits) => {
        setup = next_setup
        digits = next_digits
        is_removed = false
        key = Keys.random()
        timecode.enrol_encrypted("Ann", seed_of(setup), key, format_of(setup, digits))
        expect Store.enrolment("Ann")?.skew == 0
      }
      :sign_in(offset) => {
        format = format_of(setup, digits)
        app_time = Time.now() + format.step_length * offset
        step = (app_time - Moment.epoch()) / format.step_length
        code = app_code(seed_of(setup), app_time, format)
        if is_removed {
          expect timecode.verify("Ann", code, width: 2) fails :not_enrolled
        } else if accepted.any(((earlier, used)) => earlier == setup and used >= step) {
          expect timecode.verify("Ann", code, width: 2) fails :already_used
        } else {
          expect timecode.verify("Ann", code, width: 2) succeeds
          accepted.push((setup, step))
        }
      }
      :wait => Time.advance(30s)
      :restart => restart(key)
      :remove if is_removed => expect timecode.remove("Ann") fails :not_enrolled
      :remove => {
        timecode.remove("Ann")
        is_removed = true
      }
    }
  }
}

fn seed_of(setup: Setup) -> Str {
  if setup.is_other_seed { other_seed } else { ann_seed }
}

fn format_of(setup: Setup, digits: timecode.Digits) -> Format {
  Format { digits, step_length: if setup.is_slow { 60s } else { 30s }, hash: setup.hash }
}

test "the bytes don't contain the seed" {
  timecode.enrol_encrypted("Ann", ann_seed, Keys.random())
  raw = "12345678901234567890"
  for form in [raw[..], ann_seed, codec.hex(raw), codec.base64_url(raw)] {
    expect not stored_bytes().contains(form[..10])
  }
}

test "the bytes depend on the seed only through its ciphertext" {
  for _ in 0..2 { Keys.seal.answer_next(:ok("one ciphertext")) }
  timecode.enrol_encrypted("Ann", ann_seed, Keys.random())
  first = stored_bytes()
  timecode.enrol_encrypted("Ann", other_seed, Keys.random())
  expect stored_bytes() == first
}

test "a removal outlasts a restart, and leaves no encrypted seed in the store" {
  key = Keys.random()
  timecode.enrol_encrypted("Ann", ann_seed, key, Format { hash: :sha1 })
  :ok(ciphertext) = Keys.seal.calls[0].result else panic("the seed was encrypted")
  if each(false, true) { timecode.verify("Ann", "107972") }
  restart(key)
  expect stored_bytes().contains(ciphertext)
  timecode.remove("Ann")
  restart(key)
  expect timecode.verify("Ann", "881794") fails :not_enrolled
  expect not stored_bytes().contains(ciphertext)
}

test "a used code stays used over a removal and a restart, whichever way its seed was kept" {
  key = Keys.random()
  if each(false, true) {
    timecode.enrol_encrypted("Ann", ann_seed, key)
  } else {
    timecode.enrol("Ann", ann_seed)
  }

  code = app_code(ann_seed, Time.now())
  timecode.verify("Ann", code)
  timecode.remove("Ann")
  restart(Keys.random())  // With no seed to decrypt, any key will do.
  timecode.enrol_encrypted("Ann", ann_seed, key)
  expect timecode.verify("Ann", code) fails :already_used
}

test "a seed that was enrolled without a key can't be turned into bytes" {
  timecode.enrol("Ann", ann_seed)
  expect stored_bytes() fails :not_encrypted
}

test "the bytes can't be read for another user, with another key, or cut short" {
  key = Keys.random()
  timecode.enrol_encrypted("Ann", ann_seed, key)
  stored = stored_bytes()
  expect timecode.from_bytes(stored, "bo", key) fails :cannot_decrypt
  expect timecode.from_bytes(stored, "Ann", Keys.random()) fails :cannot_decrypt
  for size in 0..stored.size {
    expect timecode.from_bytes(stored[..size], "Ann", key) fails :damaged
  }
}

test "nobody is enrolled if the key can't be used" {
  Keys.seal.answer_next(each(:refused, :timed_out))
  expect timecode.enrol_encrypted("Ann", ann_seed, Keys.random()) fails timecode.KeyUnavailable(_)
  expect Store.enrolment("Ann") is none
}

test "a key that doesn't answer isn't taken for a damaged row" {
  key = Keys.random()
  timecode.enrol_encrypted("Ann", ann_seed, key)
  keys.KeyChecks.unseal.answer_next(each(:refused, :timed_out))
  expect timecode.from_bytes(stored_bytes(), "Ann", key) fails timecode.KeyUnavailable(_)
}

// test/demo.py reads whole rows that the first version wrote, which takes real encryption.
test "a seed is encrypted under the words that rows on disk depend on" {
  timecode.enrol_encrypted("Zoë B", ann_seed, Keys.random())
  expect Keys.seal.calls[0].args.context == "timecode seed for Zoë B"
}
