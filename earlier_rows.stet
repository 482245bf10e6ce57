// Reads the rows that earlier versions wrote, before rows had a checksum. Nothing writes them now.

part of enrolments

// Such a row is just the bytes of this. The fields with defaults are missing from the oldest ones.
data EarlierRow {
  seed: EncryptedSeed?,
  digits: Digits,
  step_length: StepLength,
  skew: Skew,
  last_step: Step?,
  retired: Map<Series, Step> = Map(),
  lockout: Lockout = Lockout {},
}

EarlierRow is Bytes

// In Stet's binary format, a record begins with one of these bytes. Each is at least two bits from
// `marker`, so a flipped bit can't make one of today's rows pass for one that has no checksum.
fn is_earlier_row(encoded: [u8]) -> Bool { encoded.first() is some(0x80..=0x9f) }

fn decode_earlier_row(encoded: [u8]) -> Row? {
  EarlierRow { seed, digits, step_length, skew, last_step, retired, lockout } =
    try bytes.try_decode<EarlierRow>(encoded)

  Row { skew, last_step, lockout, setup: Setup { seed, digits, step_length, retired } }
}
