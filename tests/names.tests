// Whose encrypted seed a row holds, in stores that ignore case in names and in those that don't.

import keys { Keys }
import timecode { Status, Store, Time, enrol_encrypted, verify }
import ./byte_store { ByteStore, Spelling, enrol_ann, fake_keys, format, other_seed, storage_key }

with Keys, keys.KeyChecks = fake_keys(), Time = timecode.FakeTime {}, Store = ByteStore {}

test "in a store that ignores case, every call works under every spelling" {
  Store.spelling = each(Spelling.callers, Spelling.lower_case)
  enrol_ann()
  expect verify("ann", "881794") succeeds
  expect verify("ANN", "881794") fails :already_used
  expect verify("ANN", "000000") fails :wrong
  expect timecode.status("Ann") == Status { misses: 1, tries_left: 4, locked_until: none }
  timecode.unlock("ann")
  timecode.remove("ann")
  expect verify("Ann", "107972") fails :not_enrolled
  enrol_encrypted("aNN", other_seed, storage_key(), format)
  expect verify("Ann", "957882") succeeds
}
