// Whose encrypted seed a row holds, in stores that ignore case in names and in those that don't.

import keys { Keys }
import timecode { Store, Time, enrol_encrypted, verify }
import ./byte_store { ByteStore, Spelling }
import ./earlier_rows { earlier_new_row }
import ./helpers {
  ann_format, enrol_ann_encrypted, expect_status, fake_keys, from_hex, other_seed, storage_key,
}

with Keys, keys.KeyChecks = fake_keys(), Time = timecode.FakeTime {}, Store = ByteStore {}

test "in a store that ignores case, every call works under every spelling" {
  Store.spelling = each(Spelling.callers, Spelling.lower_case)
  enrol_ann_encrypted()
  expect verify("ann", "881794") succeeds
  expect verify("ANN", "881794") fails :already_used
  expect verify("ANN", "000000") fails :wrong
  expect_status(1, 4)
  timecode.unlock("ann")
  timecode.remove("ann")
  expect verify("Ann", "107972") fails :not_enrolled
  enrol_encrypted("aNN", other_seed, storage_key(), ann_format)
  expect verify("Ann", "957882") succeeds
}

test "names are exact unless the store says otherwise" {
  enrol_ann_encrypted()
  expect timecode.from_bytes(Store.row("Ann"), "ann", storage_key()) fails :cannot_decrypt
}

test "an earlier version's seed works under its own spelling, and under any once it's saved again" {
  Store.spelling = :callers
  Store.put("Ann", from_hex(earlier_new_row))
  expect verify("Ann", "881794") succeeds
  expect verify("ann", "107972") succeeds
}

test "asking for a status doesn't save an earlier version's row again, but an unlock does" {
  Store.spelling = :callers
  Store.put("Ann", from_hex(earlier_new_row))
  expect_status(0, 5)
  expect verify("ann", "881794") fails :unavailable
  timecode.unlock("Ann")
  expect verify("ann", "881794") succeeds
}

test "another user's bytes, copied over Ann's, don't sign anyone in as her" {
  (spelling, other) =
    each((Spelling.exact, "ann"), (Spelling.callers, "bob"), (Spelling.lower_case, "bob"))

  Store.spelling = spelling
  enrol_ann_encrypted()
  enrol_encrypted(other, other_seed, storage_key(), ann_format)
  Store.put("Ann", Store.row(other))
  expect verify("Ann", "957882") fails :unavailable
}

// Each pair differs as a letter's cases do, but only the first two are ASCII letters.
const pairs = [("a", "A"), ("k", "K"), ("`", "@"), ("é", "É"), ("k", "\u{212a}")]

type Pair = Int where 0 <= it < 5
data Letter { pair: Pair, is_upper_at_enrolment: Bool, is_upper_later: Bool }
type Letters = List<Letter> where it.size <= 4

fn spell(pair: Pair, is_upper: Bool) -> Str {
  if is_upper { pairs[pair].1 } else { pairs[pair].0 }
}

test "a row works for just the names that its store takes for one user" (
  spelling: Spelling,
  letters: Letters,
  has_suffix: Bool,
) {
  enrolled = letters.map(letter => spell(letter.pair, letter.is_upper_at_enrolment)).join("")
  var asked = letters.map(letter => spell(letter.pair, letter.is_upper_later)).join("")
  if has_suffix { asked.add(" ") }
  Store.spelling = spelling
  enrol_encrypted(enrolled, other_seed, storage_key(), ann_format)
  if Store.rows.has(Store.row_name(asked)) {
    expect verify(asked, "957882") succeeds
    expect verify(enrolled, "957882") fails :already_used
    expect timecode.remove(asked) succeeds
  } else {
    Store.put(asked, Store.row(enrolled))
    expect verify(asked, "957882") fails :unavailable
  }
}
