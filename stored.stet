// Turns an enrolment into bytes and back, for a store that outlives the program.

part of enrolments

import bytes { Bytes }
import crc
import keys
import ./seeds { EncryptedSeed, KeyUnavailable, Names }

pub type StorageError = not_encrypted | damaged | cannot_decrypt

StorageError is Shown {
  fn text(self) -> LogLine {
    match self {
      :not_encrypted => "the seed can't be stored, since it wasn't enrolled by enrol_encrypted"
      :damaged => "the stored enrolment is damaged"
      :cannot_decrypt => "the stored seed is damaged, or is for another user or storage key"
    }
  }
}

// What a row holds. Earlier versions' rows are just the bytes of this.
data Stored {
  seed: EncryptedSeed?,  // It's none if the user has been removed.
  digits: Digits,
  step_length: StepLength,
  skew: Skew,
  last_step: Step?,
  retired: Map<Series, Step> = Map(),
  lockout: Lockout = Lockout {},
}

Stored is Bytes

// The part of a row that no check changes.
data Settled {
  seed: EncryptedSeed?,
  digits: Digits,
  step_length: StepLength,
  retired: Map<Series, Step>,
}

Settled is Bytes

// A row is this byte, then eight bytes each for the skew, the last step, the count and the lock's
// end, then a Settled, and last a CRC-32 of all that. What a check can change has to have a fixed
// size, or a store might have room for a sign-in and none for a miss.
const marker: u8 = 0xff

// Stands for none in those eight bytes. No step or Moment is this low.
const absent = Int.min_value()

fn Stored.to_row(self) -> List<u8> {
  claim is_intact(result) and @is_laid_out_in(result[..result.size - 4])

  var row: List<u8> = [marker]
  row.put_be64(u64.wrap(@skew))
  row.put_be64(u64.wrap(@last_step else absent))
  row.put_be64(u64.wrap(@lockout.misses))
  row.put_be64(u64.wrap(@lockout.end?.micros() else absent))
  with_checksum(
    row + bytes.encode(Settled {
      seed: @seed,
      digits: @digits,
      step_length: @step_length,
      retired: @retired,
    })
  )
}

fn Stored.from_row(row: [u8]) -> Stored? {
  claim every stored: Stored {
    if is_intact(row) and stored.is_laid_out_in(row[..row.size - 4]) { result == stored }
  }

  claim if result is not none { is_intact(row) or row.first() is some(0x80..=0x9f) }

  // An earlier version's row begins as any record does, and has no checksum. Every such byte is at
  // least two bits from the marker, so a flipped bit can't make a row pass for one of those.
  if row.first() is some(0x80..=0x9f) { return bytes.try_decode<Stored>(row) }

  contents = try without_checksum(row)
  if contents.first() != marker { return none }
  skew = try number_at(contents, 1)
  last_step = try number_at(contents, 9)
  misses = try number_at(contents, 17)
  end = try number_at(contents, 25)
  settled = try bytes.try_decode<Settled>(contents[33..])
  Stored {
    seed: settled.seed,
    digits: settled.digits,
    step_length: settled.step_length,
    skew: try Skew.of(skew),
    last_step: if last_step == absent { none } else { try Step.of(last_step) },
    retired: settled.retired,
    lockout: Lockout {
      misses: try lockouts.Count.of(misses),
      end: if end == absent { none } else { try Moment.checked_from_micros(end) },
    },
  }
}

fn number_at(contents: [u8], at: Int) -> Int? { Int.wrap(try contents.be64(at)) }

fn with_checksum(take contents: List<u8>) -> List<u8> {
  claim is_intact(result) and result[..result.size - 4] == old contents

  contents.put_be32(crc.crc32(0, contents))
  contents
}

fn without_checksum(row: [u8]) -> [u8]? {
  claim result == if is_intact(row) { row[..row.size - 4] } else { none }

  contents = try row.slice(0, row.size - 4)
  if row.be32(contents.size) == crc.crc32(0, contents) { contents } else { none }
}

// Only the seed is encrypted. The rest, such as the user's name, the used steps and earlier seeds'
// fingerprints, is as safe as the store keeps it.
pub fn Enrolment.to_bytes(self) -> List<u8> fails StorageError {
  encrypted = @seed?.encrypted()
  if encrypted is none and not @is_removed() { fail :not_encrypted }
  Stored {
    seed: encrypted,
    digits: @digits,
    step_length: @step_length,
    skew: @skew,
    last_step: @last_step,
    retired: @retired,
    lockout: @lockout,
  }.to_row()
}

pub fn from_bytes(encoded: [u8], user: Str, storage_key: keys.Key, names: Names) -> Enrolment
    fails StorageError | KeyUnavailable {
  // Whatever the row says, its seed is only ever decrypted as this user's.
  claim before keys.unseal(_, context, _) { seeds.is_context_for(context, user, names) }

  stored = Stored.from_row(encoded) else fail StorageError.damaged
  var seed: Seed? = none
  if stored.seed is some(encrypted) {
    seed = seeds.decrypt(encrypted, user, storage_key, names) else fail StorageError.cannot_decrypt
  }

  Enrolment {
    seed,
    digits: stored.digits,
    step_length: stored.step_length,
    skew: stored.skew,
    last_step: stored.last_step,
    retired: stored.retired,
    lockout: stored.lockout,
  }
}

spec fn is_intact(row: [u8]) -> Bool {
  row.size >= 4 and big_endian(row[row.size - 4..]) == crc.crc32_of(0, row[..row.size - 4])
}

spec fn Stored.is_laid_out_in(self, contents: [u8]) -> Bool {
  contents.size >= 33
    and contents[0] == marker
    and number_at(contents, 1) == @skew
    and number_at(contents, 9) == (@last_step else absent)
    and number_at(contents, 17) == @lockout.misses
    and number_at(contents, 25) == (@lockout.end?.micros() else absent)
    and bytes.spells(contents[33..], Settled {
      seed: @seed,
      digits: @digits,
      step_length: @step_length,
      retired: @retired,
    })
}

// Changing any one byte shows, even one of the checksum's own.
pub proof fn change_shows(row: [u8], at: Int, byte: u8) {
  require is_intact(row), 0 <= at < row.size, byte != row[at]

  claim not is_intact(row.with_item_at(at, byte))

  end = row.size - 4
  if at < end { crc.crc32_shows_change(0, row[..end], at, byte) }
}
