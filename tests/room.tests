// Stores that limit the size of a row.

import keys { Keys }
import timecode { Store, Time, verify }
import ./byte_store {
  ByteStore, earlier_new_row, earlier_row_with_misses, enrol_ann, fake_keys, from_hex,
}

with Keys, keys.KeyChecks = fake_keys(), Time = timecode.FakeTime {}, Store = ByteStore {}

type Start = enrolled | signed_in | enrolled_earlier | missed_earlier

test "whatever the limit on size, twenty wrong codes keep the right one out" {
  match each(Start.all) {
    :enrolled => enrol_ann()
    :signed_in => {
      enrol_ann()
      verify("Ann", "363154")
    }
    :enrolled_earlier => Store.put("Ann", from_hex(earlier_new_row))
    :missed_earlier => Store.put("Ann", from_hex(earlier_row_with_misses))
  }

  Store.size_limit = each(1..=400)
  for guess in 0..20 { expect verify("Ann", guess.zero_pad(6)) fails _ }
  expect verify("Ann", "881794") fails _
}
