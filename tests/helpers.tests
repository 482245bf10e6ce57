// What the tests share: a user called Ann, her seed, and the calls that are most often made for
// her.

import codec
import keys { FakeKeys, Keys }
import time
import timecode { Format, Limit, Status, Store, verify }

// Each test begins at 09:00:00, when this seed's code in `ann_format` is 881794. Its last was
// 363154, and its next two are 107972 and 530978.
pub const ann_seed = "GEZDGNBVGY3TQOJQGEZDGNBVGY3TQOJQ"
pub const other_seed = "JBSWY3DPEHPK3PXP"  // Its code is 957882.
pub const ann_format = Format { hash: :sha1 }

pub fn at(clock: Str) -> Moment {
  time.parse("2027-03-01T{clock}Z") else panic("it's a time of day")
}

pub fn from_hex(lines: Str) -> List<u8> {
  codec.from_hex(lines.replace("\n", "").replace(" ", "")) else panic("the row is in hex")
}

pub fn fake_keys() -> FakeKeys {
  FakeKeys.with_keys([("STORAGE_KEY", "a storage key that's only for these tests")])
}

pub fn storage_key() -> keys.Key { Keys.get("STORAGE_KEY") else panic("the test has fake_keys") }

pub fn enrol_ann(seed: Str = ann_seed) { timecode.enrol("Ann", seed, ann_format) }

pub fn enrol_ann_encrypted(seed: Str = ann_seed) {
  timecode.enrol_encrypted("Ann", seed, storage_key(), ann_format)
}

pub fn miss(times: Int = 1, limit: Limit = Limit {}, user: Str = "Ann") {
  for _ in 0..times { expect verify(user, "000000", limit: limit) fails :wrong }
}

pub fn answer_to(code: Str, limit: Limit = Limit {}) -> Text {
  verify("Ann", code, limit: limit) catch problem { return "{problem}" }
  "accepted"
}

pub fn expect_status(
  misses: timecode.Count,
  tries_left: timecode.Count,
  locked_until: Moment? = none,
) {
  expect timecode.status("Ann") == Status { misses, tries_left, locked_until }
}

// Replaces Ann's enrolment with what a store on disk would have after a restart.
pub fn restart(key: keys.Key) {
  :found(enrolment, revision) = Store.load("Ann") else panic("Ann is enrolled")
  expect Store.save("Ann", timecode.from_bytes(enrolment.to_bytes(), "Ann", key), revision)
    is :saved
}
