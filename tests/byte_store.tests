// A store that keeps each user's bytes, as a database would, and what the tests of it share.

import codec
import keys { FakeKeys, Keys }
import timecode { Enrolment, Format, Revision, Store }

// When each test begins, this seed's code is 881794. Its last was 363154, and its next is 107972.
pub const seed = "GEZDGNBVGY3TQOJQGEZDGNBVGY3TQOJQ"
pub const other_seed = "JBSWY3DPEHPK3PXP"  // Its code is 957882.
pub const format = Format { hash: :sha1 }

pub fn fake_keys() -> FakeKeys {
  FakeKeys.with_keys([("STORAGE_KEY", "a storage key that's only for these tests")])
}

pub fn storage_key() -> keys.Key { Keys.get("STORAGE_KEY") else panic("the test has fake_keys") }

pub fn enrol_ann() { timecode.enrol_encrypted("Ann", seed, storage_key(), format) }

// A store that ignores case may read a row under the caller's spelling, or under its own.
pub type Spelling = exact | callers | lower_case

pub data ByteStore {
  size_limit: Int? = none,
  spelling: Spelling = :exact,
  rows: Map<Text, (List<u8>, Revision)> = Map(),
  latest_revision: Revision = 0,
}

pub fn ByteStore.row_name(self, user: Str) -> Text {
  if @spelling is :exact { user } else { user.lower_ascii() }
}

pub fn ByteStore.row(self, user: Str) -> List<u8> {
  copy (@rows.get(@row_name(user)) else panic("the user has a row")).0
}

pub fn ByteStore.put(edit self, user: Str, take row: List<u8>) {
  @latest_revision += 1
  @rows[@row_name(user)] = (row, @latest_revision)
}

pub ByteStore is Store {
  fn load(self, user: Str) -> Store.load {
    (row, revision) = @rows.get(@row_name(user)) else return :missing
    name: Text = if @spelling is :lower_case { @row_name(user) } else { user }
    names: timecode.Names = if @spelling is :exact { :exact } else { :ignore_case }
    enrolment = timecode.from_bytes(row, name, storage_key(), names) catch _ { return :failed }
    :found(enrolment, revision)
  }

  fn save(edit self, user: Str, take enrolment: Enrolment, expected: Revision?) -> Store.save {
    if @rows.get(@row_name(user))?.1 != expected { return :conflict }
    row = enrolment.to_bytes() catch _ { return :failed }
    if @size_limit is some(limit) and row.size > limit { return :failed }
    @put(user, row)
    :saved
  }
}

pub fn from_hex(lines: Str) -> List<u8> {
  codec.from_hex(lines.replace("\n", "")) else panic("the row is in hex")
}

// The rows below are what the fourth version wrote under `fake_keys`, so never regenerate them.
// test/demo.py has rows of every version, with real encryption.

// Ann, just after `enrol_ann`.
pub const earlier_new_row = """
  879221f428af4392b6b1cee9ec1df182241f2248e000e000061b80c3c90182214f14b958524151414141414141414141
  414141414141414141414141414141414141414141414445794d7a51314e6a63344f5441784d6a4d304e5459334f446b
  775f6b6c4277714642554a585872306b365f4569364c77c07e5760
  """

// Ann, after 363154 was accepted and she then had four misses.
pub const earlier_row_with_misses = """
  879221f428af4392b6b1cee9ec1df182241f2248e0041bb781950320061b80c3c90182214f14b9585241514141414141
  41414141414141414141414141414141414141414141414141414445794d7a51314e6a63344f5441784d6a4d304e5459
  334f446b775f6b6c4277714642554a585872306b365f4569364c77c07e5760
  """
