// Stores that limit the size of a row.

import codec
import keys { Keys }
import timecode { Format, Limit, Refusal, Store, Time, app_code, verify }
import ./byte_store { ByteStore }
import ./earlier_rows { earlier_new_row, earlier_row_with_misses }
import ./helpers {
  ann_format, ann_seed, answer_to, enrol_ann_encrypted, fake_keys, from_hex, miss, storage_key,
}

with Keys, keys.KeyChecks = fake_keys(), Time = timecode.FakeTime {}, Store = ByteStore {}

type Start = enrolled | signed_in | enrolled_earlier | missed_earlier

fn row_for(start: Start) -> List<u8> {
  match start {
    :enrolled | :signed_in => {
      enrol_ann_encrypted()
      if start is :signed_in { verify("Ann", "363154") }
      Store.row("Ann")
    }
    :enrolled_earlier => from_hex(earlier_new_row)
    :missed_earlier => from_hex(earlier_row_with_misses)
  }
}

test "whatever the limit on size, twenty wrong codes keep the right one out" {
  Store.put("Ann", row_for(each(Start.all)))
  Store.size_limit = each(1..=400)
  for guess in 0..20 { expect verify("Ann", guess.zero_pad(6)) fails _ }
  expect verify("Ann", "881794") fails _
}

type Misses = Int where 0 <= it <= 30
type Years = Int where 0 <= it <= 10_000

test "a right code gets in only if a wrong one in its place would have been counted" (
  start: Start,
  misses: Misses,
  years: Years,
  limit: Limit,
) {
  Store.put("Ann", row_for(start))
  miss(misses, Limit { misses: 100 })
  count = timecode.status("Ann").misses
  row = Store.row("Ann")
  Time.advance(8760h * years)
  right = app_code(ann_seed, Time.now(), ann_format)

  // This finds the least room in which the right code gets in.
  var room = row.size - 10
  loop {
    Store.size_limit = room
    if answer_to(right, limit) == "accepted" { break }
    room += 1
    expect room <= 400
  }

  Store.put("Ann", row)
  miss(1, limit)
  expect timecode.status("Ann").misses == count + 1
}

// The room that README.md gives for a row.
fn room_for(user: Str, letters: Str, earlier_seeds: Int) -> Int {
  130 + user.size + letters.size + 60 * earlier_seeds
}

test "in the room that README.md gives, Ann is locked, unlocked and let in" {
  Store.size_limit = room_for("Ann", ann_seed, 0)
  Store.put("Ann", row_for(each(Start.enrolled, Start.enrolled_earlier)))
  for guess in 0..5 { expect verify("Ann", guess.zero_pad(6)) fails :wrong }
  expect verify("Ann", "881794") fails Refusal.locked(Time.now() + 1m)
  timecode.unlock("Ann")
  expect verify("Ann", "881794") succeeds
}

test "that room is enough for any name, seed, format and earlier seeds, and for a removal" {
  user = "é".repeat(each(0, 1, 12, 128, 40_000))
  seed_size = each(10, 11, 12, 20, 151, 50_000)

  // The shortest steps have the largest numbers.
  widest = Format { digits: 8, step_length: each(1us, 30s, 8760h * 18_000) }
  Time.advance(8760h * 17_000)
  for earlier_seeds in 0..14 {
    letters = codec.base32(List.filled(seed_size, u8(earlier_seeds + 1))).trim_chars("=")
    Store.size_limit = room_for(user, letters, earlier_seeds)
    timecode.enrol_encrypted(user, letters, storage_key(), widest)
    verify(user, app_code(letters, Time.now(), widest))
    expect timecode.remove(user) succeeds
  }
}
