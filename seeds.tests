import keys { FakeKeys, Keys }
import ./tests/helpers { other_seed }

// The seeds of RFC 6238's examples, which repeat "1234567890" to the size of the hash.
fn rfc_seed(hash: Hash) -> Seed {
  size = match hash {
    :sha1 => 20
    :sha256 => 32
  }

  from_base32(codec.base32("1234567890".repeat(7)[..size]), hash, :refuse_short)
}

test "codes match RFC 4226, appendix D" {
  codes = List.filled_by(10, step => rfc_seed(:sha1).code(step, 6).utf8_lossy())
  expect codes.join(" ") == "755224 287082 359152 969429 338314 254676 287922 162583 399871 520489"
}

fn rfc_codes(seconds: Size) -> Text {
  Hash.all.map(hash => rfc_seed(hash).code(seconds / 30, 8).utf8_lossy()).join(" ")
}

// RFC 6238, appendix B, for SHA-1 and SHA-256.
test rfc_codes {
  59             => "94287082 46119246"
  1_111_111_109  => "07081804 68084774"
  1_111_111_111  => "14050471 67062674"
  1_234_567_890  => "89005924 91819424"
  2_000_000_000  => "69279037 90698825"
  20_000_000_000 => "65353130 77737706"
}

test "a code is the number's last digits, with leading zeros" (number: u32, count: Digits) {
  expect last_digits(number, count) == Int(number).zero_pad(10).last_bytes(count).bytes
}

test "any bytes can be imported" (key: Key) {
  expect decode(codec.base32(key), :allow_short) == key
}

test "a seed is read as an app would read it" {
  expect decode(each("MZXW6YTBOI======", "MZXW6YTBOI", "mzxw 6ytb oi", "MZXW6YTBOL"), :allow_short)
    == "foobar"
}

test "a seed that's empty or isn't base32 is refused" {
  expect decode(each("", " ", "========", "A"), each(ShortSeeds.all)) fails :empty
  expect decode(
    each("MZXW6YT1", "MZ=W6YTB", "MZXW6YTé", "MY======MY"),
    each(ShortSeeds.all),
  ) fails :not_base32
}

test "Bob's seed isn't decrypted as Ann's, whoever her row says that it's for"
    with Keys, keys.KeyChecks = FakeKeys.new() {
  key = Keys.random()
  bobs = encrypted_from_base32(other_seed, :sha1, :refuse_short, "bob", key).encrypted
    else panic("it has a key")
  user: Text? = each(none, "", "bob", "ann", "Ann")
  expect decrypt(EncryptedSeed { ..bobs, user }, "ann", key, each(Names.all)) is none
}
