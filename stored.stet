// Turns an enrolment into bytes and back, for a store that outlives the program. The bytes are
// called a row. This file has today's layout, and earlier_rows.stet reads the one before it.

part of enrolments

import bytes { Bytes }
import crc
import keys
import ./seeds { EncryptedSeed, KeyUnavailable, Names }

pub type StorageError = not_encrypted | damaged | cannot_decrypt

StorageError is Shown {
  fn text(self) -> LogLine {
    match self {
      :not_encrypted => "the seed can't be stored, since it wasn't enrolled by enrol_encrypted"
      :damaged => "the stored enrolment is damaged"
      :cannot_decrypt => "the stored seed is damaged, or is for another user or storage key"
    }
  }
}

// A row has these parts, in this order. What a check can change has to have a fixed size, or a
// store might have room for a sign-in and none for a miss.
//
//     1 byte     `marker`
//     8 bytes    the skew
//     8 bytes    the last used step, or `absent`
//     8 bytes    the count of misses
//     8 bytes    the lock's end in microseconds, or `absent`
//     any size   the Setup, in Stet's binary format
//     4 bytes    a CRC-32 of all the above
data Row { skew: Skew, last_step: Step?, lockout: Lockout, setup: Setup }

// What's set when a user is enrolled or removed. No check changes it.
data Setup {
  seed: EncryptedSeed?,  // It's none if the user has been removed.
  digits: Digits,
  step_length: StepLength,
  retired: Map<Series, Step>,
}

Setup is Bytes

const marker: u8 = 0xff
const absent = Int.min_value()  // No step or Moment is this low.
const checksum_size = 4

// Only the seed is encrypted. The rest, such as the user's name, the used steps and earlier seeds'
// fingerprints, is as safe as the store keeps it.
pub fn Enrolment.to_bytes(self) -> List<u8> fails StorageError {
  encrypted = @seed?.encrypted
  if encrypted is none and not @is_removed() { fail :not_encrypted }
  setup = Setup { seed: encrypted, digits: @digits, step_length: @step_length, retired: @retired }
  encode_row(Row { skew: @skew, last_step: @last_step, lockout: @lockout, setup })
}

pub fn from_bytes(encoded: [u8], user: Str, storage_key: keys.Key, names: Names) -> Enrolment
    fails StorageError | KeyUnavailable {
  // Whatever the row says, its seed is only ever decrypted as this user's.
  claim before keys.unseal(_, context, _) { seeds.is_context_for(context, user, names) }

  Row { skew, last_step, lockout, setup } = decode_any_row(encoded) else fail StorageError.damaged
  Setup { seed: stored_seed, digits, step_length, retired } = take setup
  var seed: Seed? = none
  if stored_seed is some(encrypted) {
    seed = seeds.decrypt(encrypted, user, storage_key, names) else fail StorageError.cannot_decrypt
  }

  Enrolment { seed, digits, step_length, skew, last_step, retired, lockout }
}

fn decode_any_row(encoded: [u8]) -> Row? {
  claim every row: Row {
    if is_intact(encoded) and row.is_laid_out_in(encoded[..encoded.size - 4]) { result == row }
  }

  claim if result is not none { is_intact(encoded) or encoded.first() is some(0x80..=0x9f) }

  if is_earlier_row(encoded) { decode_earlier_row(encoded) } else { decode_row(encoded) }
}

fn encode_row(row: Row) -> List<u8> {
  claim is_intact(result) and row.is_laid_out_in(result[..result.size - 4])

  var contents: List<u8> = [marker]
  put_number(edit contents, row.skew)
  put_number(edit contents, row.last_step else absent)
  put_number(edit contents, row.lockout.misses)
  put_number(edit contents, row.lockout.end?.micros() else absent)
  bytes.encode_to(row.setup, edit contents)
  with_checksum(contents)
}

fn decode_row(encoded: [u8]) -> Row? {
  contents = try without_checksum(encoded)
  fields = try contents.strip_prefix([marker])
  var at = 0
  skew = try next_number(fields, edit at)
  last_step = try next_number(fields, edit at)
  misses = try next_number(fields, edit at)
  end = try next_number(fields, edit at)
  Row {
    skew: try Skew.of(skew),
    last_step: if last_step == absent { none } else { try Step.of(last_step) },
    lockout: Lockout {
      misses: try lockouts.Count.of(misses),
      end: if end == absent { none } else { try Moment.checked_from_micros(end) },
    },
    setup: try bytes.try_decode<Setup>(fields[at..]),
  }
}

fn put_number(edit contents: List<u8>, number: Int) { contents.put_be64(u64.wrap(number)) }

// Reads the number at `at`, and moves past it.
fn next_number(fields: [u8], edit at: Int) -> Int? {
  number = try fields.be64(at)
  at += 8
  Int.wrap(number)
}

fn with_checksum(take contents: List<u8>) -> List<u8> {
  claim is_intact(result) and result[..result.size - 4] == old contents

  contents.put_be32(crc.crc32(0, contents))
  contents
}

fn without_checksum(row: [u8]) -> [u8]? {
  claim result == if is_intact(row) { row[..row.size - 4] } else { none }

  contents = try row.slice(0, row.size - checksum_size)
  if row.be32(contents.size) == crc.crc32(0, contents) { contents } else { none }
}

// The claims give the layout again with numbers of their own, so that a slip above can't change
// both.

spec fn is_intact(row: [u8]) -> Bool {
  row.size >= 4 and big_endian(row[row.size - 4..]) == crc.crc32_of(0, row[..row.size - 4])
}

spec fn Row.is_laid_out_in(self, contents: [u8]) -> Bool {
  contents.size >= 33
    and contents[0] == marker
    and number_at(contents, 1) == @skew
    and number_at(contents, 9) == (@last_step else absent)
    and number_at(contents, 17) == @lockout.misses
    and number_at(contents, 25) == (@lockout.end?.micros() else absent)
    and bytes.spells(contents[33..], @setup)
}

spec fn number_at(contents: [u8], at: Int) -> Int? { Int.wrap(try contents.be64(at)) }

// Changing any one byte shows, even one of the checksum's own.
pub proof fn change_shows(row: [u8], at: Int, byte: u8) {
  require is_intact(row), 0 <= at < row.size, byte != row[at]

  claim not is_intact(row.with_item_at(at, byte))

  end = row.size - 4
  if at < end { crc.crc32_shows_change(0, row[..end], at, byte) }
}
