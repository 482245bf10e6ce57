// Seeds that are too short to enrol.

import codec
import keys { Keys }
import timecode { Store, Time, app_code, enrol_encrypted, verify }
import ./byte_store { ByteStore }
import ./earlier_rows { one_byte_row, three_byte_row }
import ./helpers {
  ann_format, at, enrol_ann, enrol_ann_encrypted, expect_status, fake_keys, from_hex, miss,
  other_seed, storage_key,
}

with timecode, Keys, keys.KeyChecks = fake_keys()

fn answer_to_enrolling(seed: Str, is_encrypted: Bool) -> Text {
  {
    if is_encrypted { enrol_ann_encrypted(seed) } else { enrol_ann(seed) }
  } catch timecode.InvalidSeed(reason) {
    return "{reason}"
  }

  "enrolled"
}

test "a seed that was cut short is refused, and leaves Ann as she was" {
  is_encrypted = each(false, true)
  enrol_ann_encrypted()
  for short in ["AA", "JBSWY", "JBSWY3DPEHPK3PX", "JBSW Y3DP EHPK 3PX="] {
    expect answer_to_enrolling(short, is_encrypted) == "the seed is too short"
  }

  expect answer_to_enrolling("", is_encrypted) == "the seed is empty"
  expect answer_to_enrolling("JBSW1", is_encrypted) == "the seed isn't base32"
  expect verify("Ann", "881794") succeeds
  expect answer_to_enrolling("jbsw y3dp ehpk 3pxp", is_encrypted) == "enrolled"
  expect verify("Ann", "957882") succeeds
}

test "a seed that's too short doesn't end a lock, even one that a lower limit made longer"
    with Store = ByteStore {} {
  enrol_ann_encrypted()
  miss(4)
  miss(1, timecode.Limit { misses: 2 })
  expect_status(5, 0, at("09:08:00"))
  expect enrol_ann_encrypted("JBSWY") fails :too_short
  expect_status(5, 0, at("09:08:00"))
}

test "a short seed is reported before a key that refuses, and that before a store that's down" {
  enrol_ann_encrypted()
  Store.is_down = true
  Keys.seal.answer_next(:refused)
  expect enrol_ann_encrypted("JBSWY") fails :too_short
  expect enrol_ann_encrypted(other_seed) fails timecode.KeyUnavailable(_)
  expect enrol_ann_encrypted(other_seed) fails :unavailable
}

type SeedSize = Int where 1 <= it <= 16
type Padding = Int where 0 <= it <= 20

test "a seed is enrolled just if it has ten bytes, however it's spaced or padded" (
  bytes: [u8; 16],
  size: SeedSize,
  spaces: Padding,
  padding: Padding,
  is_encrypted: Bool,
) {
  letters = codec.base32(bytes[..size]).trim_chars("=")
  seed = letters[..1] + " ".repeat(spaces) + letters[1..] + "=".repeat(padding)
  answer = answer_to_enrolling(seed, is_encrypted)
  if size >= 10 {
    expect answer == "enrolled"
    expect verify("Ann", app_code(letters, Time.now(), ann_format)) succeeds
  } else {
    expect answer == "the seed is too short"
    expect Store.save never called
  }
}

test "a user who already has a short seed can sign in and be removed, but can't have it back"
    with Store = ByteStore {} {
  (user, row, short) = each(("Cy", three_byte_row, "JBSWY"), ("Di", one_byte_row, "AE"))
  Store.put(user, from_hex(row))
  code = app_code(short, Time.now(), ann_format)
  if user == "Cy" { expect code == "092699" }
  expect verify(user, code) succeeds
  expect verify(user, code) fails :already_used
  timecode.remove(user)
  expect enrol_encrypted(user, short, storage_key(), ann_format) fails :too_short
  expect timecode.status(user) fails :not_enrolled
}
