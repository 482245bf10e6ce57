// Stores that limit the size of a row.

import keys { Keys }
import timecode { Limit, Store, Time, app_code, verify }
import ./byte_store {
  ByteStore, earlier_new_row, earlier_row_with_misses, enrol_ann, fake_keys, format, from_hex, seed,
}

with Keys, keys.KeyChecks = fake_keys(), Time = timecode.FakeTime {}, Store = ByteStore {}

type Start = enrolled | signed_in | enrolled_earlier | missed_earlier

fn row_for(start: Start) -> List<u8> {
  match start {
    :enrolled | :signed_in => {
      enrol_ann()
      if start is :signed_in { verify("Ann", "363154") }
      Store.row("Ann")
    }
    :enrolled_earlier => from_hex(earlier_new_row)
    :missed_earlier => from_hex(earlier_row_with_misses)
  }
}

test "whatever the limit on size, twenty wrong codes keep the right one out" {
  Store.put("Ann", row_for(each(Start.all)))
  Store.size_limit = each(1..=400)
  for guess in 0..20 { expect verify("Ann", guess.zero_pad(6)) fails _ }
  expect verify("Ann", "881794") fails _
}

fn answer_to(code: Str, limit: Limit) -> Text {
  verify("Ann", code, limit: limit) catch problem { return "{problem}" }
  "accepted"
}

type Misses = Int where 0 <= it <= 30
type Years = Int where 0 <= it <= 10_000

test "a right code gets in only if a wrong one in its place would have been counted" (
  start: Start,
  misses: Misses,
  years: Years,
  limit: Limit,
) {
  Store.put("Ann", row_for(start))
  for _ in 0..misses {
    expect verify("Ann", "000000", limit: Limit { misses: 100 }) fails :wrong
  }

  count = timecode.status("Ann").misses
  row = Store.row("Ann")
  Time.advance(8760h * years)
  right = app_code(seed, Time.now(), format)

  // This finds the least room in which the right code gets in.
  var room = row.size - 10
  loop {
    Store.size_limit = room
    if answer_to(right, limit) == "accepted" { break }
    room += 1
    expect room <= 400
  }

  Store.put("Ann", row)
  expect verify("Ann", "000000", limit: limit) fails :wrong
  expect timecode.status("Ann").misses == count + 1
}
