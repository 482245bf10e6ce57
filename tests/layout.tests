// The exact bytes of a row. Services have such rows on disk, so these mustn't change.

import keys { Keys }
import timecode { Store, Time, verify }
import ./byte_store { ByteStore }
import ./helpers { enrol_ann_encrypted, fake_keys, from_hex, miss }

with Keys, keys.KeyChecks = fake_keys(), Time = timecode.FakeTime {}, Store = ByteStore {}

const start_of_locked_row = "ff 0000000000000001 00000000039581b9 0000000000000005 000668a1419b8b00"

const removed_row = """
  ff 0000000000000000 8000000000000000 0000000000000000 8000000000000000
  8492b6b1cee9ec1df1061b80c3c901e06282b1cef7fe1b80c3c90154
  f616fd66b7f06290686b6320ceb34d65b1fe93ea 1bb9819503 b7353a6d
  """

test "a row has these bytes after a sign-in and a lock, and then after a removal" {
  enrol_ann_encrypted()
  expect Store.row("Ann").size == 151
  verify("Ann", "107972")
  miss(5)
  expect Store.row("Ann").size == 151
  expect Store.row("Ann").starts_with(from_hex(start_of_locked_row))
  timecode.remove("Ann")
  expect Store.row("Ann") == from_hex(removed_row)
}
