// Turns an enrolment into bytes and back, for a store that outlives the program.

part of enrolments

import bytes { Bytes }
import keys
import ./seeds { EncryptedSeed, KeyUnavailable }

pub type StorageError = not_encrypted | damaged | cannot_decrypt

StorageError is Shown {
  fn text(self) -> LogLine {
    match self {
      :not_encrypted => "the seed can't be stored, since it wasn't enrolled by enrol_encrypted"
      :damaged => "the stored enrolment is damaged"
      :cannot_decrypt => "the stored seed is damaged, or is for another user or storage key"
    }
  }
}

data Stored {
  seed: EncryptedSeed?,  // It's none if the user has been removed.
  digits: Digits,
  step_length: StepLength,
  skew: Skew,
  last_step: Step?,
  retired: Map<Series, Step> = Map(),
  lockout: Lockout = Lockout {},
}

Stored is Bytes

// Only the seed is encrypted. The rest, such as the used steps and earlier seeds' fingerprints, is
// as safe as the store keeps it.
pub fn Enrolment.to_bytes(self) -> List<u8> fails StorageError {
  encrypted = @seed?.encrypted()
  if encrypted is none and not @is_removed() { fail :not_encrypted }
  bytes.encode(Stored {
    seed: encrypted,
    digits: @digits,
    step_length: @step_length,
    skew: @skew,
    last_step: @last_step,
    retired: @retired,
    lockout: @lockout,
  })
}

pub fn from_bytes(encoded: [u8], user: Str, storage_key: keys.Key) -> Enrolment
    fails StorageError | KeyUnavailable {
  stored = bytes.try_decode<Stored>(encoded) else fail StorageError.damaged
  var seed: Seed? = none
  if stored.seed is some(encrypted) {
    seed = seeds.decrypt(encrypted, user, storage_key) else fail StorageError.cannot_decrypt
  }

  Enrolment {
    seed,
    digits: stored.digits,
    step_length: stored.step_length,
    skew: stored.skew,
    last_step: stored.last_step,
    retired: stored.retired,
    lockout: stored.lockout,
  }
}
