// Imports seeds, and works out their codes as RFC 4226 does. No other module can see inside a seed.
// Its part, encrypted_seeds.stet, encrypts a seed for a store under its user's name.

part encrypted_seeds

import codec
import sha256
import ./sha1
import ./timecode

// A store may keep a seed and give it back, and no other port may be sent one.
sealed Hidden from host to timecode.Store.save

pub type Hash = sha1 | sha256
pub type Digits = Int where 6 <= it <= 8
pub type Fingerprint = List<u8>

// How many whole step lengths have passed since the start of 1970.
pub type Step = Int where it >= 0

// It holds none of the rejected text, since a mistyped seed is still most of a seed.
pub type InvalidSeed = empty | not_base32 | too_short

InvalidSeed is Shown {
  fn text(self) -> LogLine {
    match self {
      :empty => "the seed is empty"
      :not_base32 => "the seed isn't base32"
      :too_short => "the seed is too short"
    }
  }
}

// A store is handed these, so a `pub` method here would be open to every caller.
pub type Seed {
  key: Frozen<Hidden<Key>>,
  hash: Hash,
  // This is only ever made while the seed is imported. If it could be made later, anyone who held a
  // Seed could read it back by choosing the storage key.
  internal readonly encrypted: EncryptedSeed? = none,
}
  claim if @encrypted is some(encrypted) { encrypted.hash == @hash }

type Key = List<u8> where it.size > 0

// A short seed can't be enrolled, since it could be found from a code or two. But an app takes one,
// and so did earlier versions.
pub type ShortSeeds = refuse_short | allow_short

const min_size = 10

// No step has this counter, so a fingerprint gives away no code. Stored enrolments depend on it.
const fingerprint_counter: [u8; 8] = [0xff; 8]

pub fn from_base32(text: Str, hash: Hash, short_seeds: ShortSeeds) -> Seed fails InvalidSeed {
  Seed { key: Frozen.of(Hidden(decode(text, short_seeds))), hash }
}

// Like authenticator apps, this ignores case, spaces, padding and any bits after the last whole
// byte. Many services make a seed from random letters, so those bits often aren't zero.
fn decode(text: Str, short_seeds: ShortSeeds) -> Key fails InvalidSeed {
  claim if succeeds and short_seeds is :refuse_short { result.size >= 10 }

  letters = text.trim_chars(ascii_set(" =")).replace(" ", "")
  whole_bytes = letters.size * 5 / 8
  filler = "A".repeat(letters.size.round_up(8) - letters.size)
  var bytes = codec.from_base32(letters + filler) else fail InvalidSeed.not_base32
  bytes.truncate(whole_bytes)
  key = Key.of(bytes) else fail InvalidSeed.empty
  if short_seeds is :refuse_short and key.size < min_size { fail InvalidSeed.too_short }
  key
}

// Recognizes a seed that's enrolled again, without keeping it. This is an HMAC and not a digest,
// since two different seeds can be one key to HMAC, and then they have all the same codes.
internal fn Seed.fingerprint(self) -> Fingerprint {
  claim result == @hmac(fingerprint_counter)

  @mac(fingerprint_counter)
}

// `==` gives the same answers, but its timing would tell a guesser how many bytes were right. It
// doesn't compile in here, and claims can require a call of this, though not of the library's.
internal fn secrets_are_equal(a: constant_time [u8], b: constant_time [u8]) -> constant_time Bool {
  sha256.constant_time_eq(a, b)
}

internal spec fn Seed.hash_used(self) -> Hash { @hash }

internal spec fn Seed.size(self) -> Int { @revealed().size }

internal spec fn Seed.has_same_key(self, other: Seed) -> Bool {
  every counter: [u8; 8] { @hmac(counter) == other.hmac(counter) }
}

// This is for claims, which can't say `reveal`. It has to stay private.
fn Seed.revealed(self) -> [u8] { reveal @key.value }

internal fn Seed.code(self, step: Step, digits: Digits) -> List<u8> {
  claim never panics
  claim terminates
  claim result.size == digits
  claim result.all(byte => '0' <= byte <= '9')
  claim ends_number(result, truncated(@hmac(big_endian_bytes(step, 8))))

  last_digits(@number(step), digits)
}

spec fn Seed.hmac(self, message: [u8]) -> [u8] {
  match @hash {
    :sha1 => sha1.hmac(@revealed(), message)
    :sha256 => sha256.hmac(@revealed(), message).to_send()
  }
}

// RFC 4226, section 5.3.
spec fn truncated(mac: [u8]) -> Int {
  require mac.size >= 20

  at = Int(mac[mac.size - 1]) % 16
  big_endian(mac[at..at + 4]) % (1 << 31)
}

// Says that these are the number's last decimal digits, with zeros in front where it has too few.
spec fn ends_number(digits: [u8], number: Int) -> Bool {
  every i, digit in digits {
    digit - '0' == number / Int(10).power(digits.size - 1 - i) % 10
  }
}

// RFC 4226's "dynamic truncation", in which the HMAC's last byte picks 31 of its bits.
fn Seed.number(self, step: Step) -> u32 {
  claim result == truncated(@hmac(big_endian_bytes(step, 8)))

  mac = @mac(u64(step).be_bytes())
  offset = mac[mac.size - 1] & 0x0f
  word = mac.be32(offset) else panic("an HMAC has at least 20 bytes")
  word & 0x7fff_ffff
}

fn Seed.mac(self, message: [u8]) -> List<u8> {
  key = reveal @key.value
  match @hash {
    :sha1 => concat([sha1.hmac(key, message)])
    :sha256 => concat([sha256.hmac(key, message).to_send()])
  }
}

fn last_digits(number: u32, count: Digits) -> List<u8> {
  claim result.size == count
  claim result.all(byte => '0' <= byte <= '9')
  claim ends_number(result, number)

  var digits = List.filled(count, u8('0')), rest = number
  for i in reverse 0..count {
    invariant rest == number / Int(10).power(count - i)

    digits[i] = '0' + u8(rest % 10)
    rest /= 10
  }

  digits
}
