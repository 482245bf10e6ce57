// Rows that were damaged after this version saved them.

import keys { Keys }
import timecode { Store, Time, verify }
import ./byte_store { ByteStore }
import ./helpers { enrol_ann_encrypted, fake_keys, miss }

with Keys, keys.KeyChecks = fake_keys(), Time = timecode.FakeTime {}, Store = ByteStore {}

fn each_flip(row: [u8]) -> List<List<u8>> {
  List.filled_by(row.size * 8, bit => {
    var flipped = copy row
    flipped[bit / 8] ^= 1 << (bit % 8)
    flipped
  })
}

fn each_cut(row: [u8]) -> List<List<u8>> { List.filled_by(row.size, size => copy row[..size]) }

test "a flipped bit or a lost end lets no code in, used or not" {
  enrol_ann_encrypted()
  verify("Ann", "881794")
  row = Store.row("Ann")
  for damaged in each_flip(row) + each_cut(row) {
    Store.put("Ann", damaged)
    for code in ["881794", "107972"] { expect verify("Ann", code) fails :unavailable }
  }

  Store.put("Ann", row)
  expect verify("Ann", "881794") fails :already_used
  expect verify("Ann", "107972") succeeds
}

test "a flipped bit doesn't end a lock, and a removed user with one can't be enrolled" {
  enrol_ann_encrypted()
  miss(5)
  locked = Store.row("Ann")
  for damaged in each_flip(locked) {
    Store.put("Ann", damaged)
    expect verify("Ann", "881794") fails :unavailable
  }

  Store.put("Ann", locked)
  timecode.remove("Ann")
  for damaged in each_flip(Store.row("Ann")) {
    Store.put("Ann", damaged)
    expect enrol_ann_encrypted() fails :unavailable
  }
}

test "a byte that's added to a row fails every call, until the row is put right" {
  enrol_ann_encrypted()
  row = Store.row("Ann")
  Store.put("Ann", row + [0])
  expect verify("Ann", "881794") fails :unavailable
  expect timecode.status("Ann") fails :unavailable
  expect timecode.unlock("Ann") fails :unavailable
  expect timecode.remove("Ann") fails :unavailable
  expect enrol_ann_encrypted() fails :unavailable
  Store.put("Ann", row)
  expect verify("Ann", "881794") succeeds
}
