// Seeds that are too short to enrol.

import codec
import keys { Keys }
import timecode { Store, Time, app_code, enrol, enrol_encrypted, verify }
import ./byte_store { ByteStore, enrol_ann, fake_keys, format, from_hex, storage_key }

with timecode, Keys, keys.KeyChecks = fake_keys()

fn answer_to_enrolling(seed: Str, is_encrypted: Bool) -> Text {
  {
    if is_encrypted {
      enrol_encrypted("Ann", seed, storage_key(), format)
    } else {
      enrol("Ann", seed, format)
    }
  } catch timecode.InvalidSeed(reason) {
    return "{reason}"
  }

  "enrolled"
}

test "a seed that was cut short is refused, and leaves Ann as she was" {
  is_encrypted = each(false, true)
  enrol_ann()
  for short in ["AA", "JBSWY", "JBSWY3DPEHPK3PX", "JBSW Y3DP EHPK 3PX="] {
    expect answer_to_enrolling(short, is_encrypted) == "the seed is too short"
  }

  expect answer_to_enrolling("", is_encrypted) == "the seed is empty"
  expect answer_to_enrolling("JBSW1", is_encrypted) == "the seed isn't base32"
  expect verify("Ann", "881794") succeeds
  expect answer_to_enrolling("jbsw y3dp ehpk 3pxp", is_encrypted) == "enrolled"
  expect verify("Ann", "957882") succeeds
}

type SeedSize = Int where 1 <= it <= 16
type Padding = Int where 0 <= it <= 20

test "a seed is enrolled just if it has ten bytes, however it's spaced or padded" (
  bytes: [u8; 16],
  size: SeedSize,
  spaces: Padding,
  padding: Padding,
  is_encrypted: Bool,
) {
  letters = codec.base32(bytes[..size]).trim_chars("=")
  seed = letters[..1] + " ".repeat(spaces) + letters[1..] + "=".repeat(padding)
  answer = answer_to_enrolling(seed, is_encrypted)
  if size >= 10 {
    expect answer == "enrolled"
    expect verify("Ann", app_code(letters, Time.now(), format)) succeeds
  } else {
    expect answer == "the seed is too short"
    expect Store.save never called
  }
}

// What the fourth version wrote under `fake_keys` for Cy, with JBSWY, and for Di, with AE. Never
// regenerate these.
const three_byte_row = """
  879221f428af4392b6b1cee9ec1df182241f2248e000e000061b80c3c90182214f14b9583b4167414141414141414141
  4141414141414141414141414141414141414141414145686c624a2d7931516a7a545a4b583868416a79684945664159
  c07e5760
  """

const one_byte_row = """
  879221f428af4392b6b1cee9ec1df182241f2248e000e000061b80c3c90182214f14b958384177414141414141414141
  414141414141414141414141414141414141414141414146425f53544451425562593730756f34753836656245c07e57
  60
  """

test "a user who already has a short seed can sign in and be removed, but can't have it back"
    with Store = ByteStore {} {
  (user, row, short) = each(("Cy", three_byte_row, "JBSWY"), ("Di", one_byte_row, "AE"))
  Store.put(user, from_hex(row))
  code = app_code(short, Time.now(), format)
  if user == "Cy" { expect code == "092699" }
  expect verify(user, code) succeeds
  expect verify(user, code) fails :already_used
  timecode.remove(user)
  expect enrol_encrypted(user, short, storage_key(), format) fails :too_short
  expect timecode.status(user) fails :not_enrolled
}
