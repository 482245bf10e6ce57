// Imports seeds, and works out their codes as RFC 4226 does. No other module can see inside a seed.

import codec
import keys
import sha256
import ./sha1
import ./timecode

// A store may keep a seed and give it back, and no other port may be sent one.
sealed Hidden from host to timecode.Store.save

pub type Hash = sha1 | sha256
pub type Digits = Int where 6 <= it <= 8
pub type Fingerprint = List<u8>

// How many whole step lengths have passed since the start of 1970.
pub type Step = Int where it >= 0

// It holds none of the rejected text, since a mistyped seed is still most of a seed.
pub type InvalidSeed = empty | not_base32 | too_short

InvalidSeed is Shown {
  fn text(self) -> LogLine {
    match self {
      :empty => "the seed is empty"
      :not_base32 => "the seed isn't base32"
      :too_short => "the seed is too short"
    }
  }
}

// A store is handed these, so a `pub` method here would be open to every caller.
pub type Seed {
  key: Frozen<Hidden<Key>>,
  hash: Hash,
  // This is only ever made while the seed is imported. If it could be made later, anyone who held a
  // Seed could read it back by choosing the storage key.
  ciphertext: Text? = none,
  user: Text? = none,  // The name that the ciphertext is for, as it was spelled then.
}

// Earlier versions didn't save the user.
pub data EncryptedSeed { ciphertext: Text, hash: Hash, user: Text? = none }

// How a store compares users' names. One that ignores case only does so for ASCII letters.
pub type Names = exact | ignore_case

// The storage key is too short, is used for something else, or didn't answer.
pub type KeyUnavailable {}

KeyUnavailable is Shown {
  fn text(self) -> LogLine { "the storage key can't be used" }
}

type Key = List<u8> where it.size > 0

// A key that may be enrolled. Users whom earlier versions enrolled can have shorter ones.
type NewKey = Key where it.size >= 10

// No step has this counter, so a fingerprint gives away no code. Stored enrolments depend on it.
const fingerprint_counter: [u8; 8] = [0xff; 8]

pub fn from_base32(text: Str, hash: Hash) -> Seed fails InvalidSeed {
  key: Key = decode_new(text)
  Seed { key: Frozen.of(Hidden(key)), hash }
}

// Like `from_base32`, but takes a short seed too, as an app does. It's for the fakes' `app_code`.
pub fn any_from_base32(text: Str, hash: Hash) -> Seed fails InvalidSeed {
  Seed { key: Frozen.of(Hidden(decode(text))), hash }
}

// Like `from_base32`, but the seed also carries a copy that's encrypted for this user.
pub fn storable_from_base32(text: Str, hash: Hash, user: Str, storage_key: keys.Key) -> Seed
    fails InvalidSeed | KeyUnavailable {
  key: Key = decode_new(text)
  :ok(ciphertext) = keys.Keys.seal(storage_key, context(user), key) else fail KeyUnavailable {}
  Seed { key: Frozen.of(Hidden(key)), hash, ciphertext, user }
}

internal fn Seed.encrypted(self) -> EncryptedSeed? {
  EncryptedSeed { ciphertext: try @ciphertext, hash: @hash, user: @user }
}

// Returns none if the seed was encrypted for another user or with another key, or has been changed.
pub fn decrypt(seed: EncryptedSeed, user: Str, storage_key: keys.Key, names: Names) -> Seed?
    fails KeyUnavailable {
  spelling = seed.spelling_of(user, names)
  bytes = keys.unseal(storage_key, context(spelling), seed.ciphertext) catch _ {
    fail KeyUnavailable {}
  }

  key = try Key.of(try bytes)
  Seed { key: Frozen.of(Hidden(key)), hash: seed.hash, ciphertext: seed.ciphertext, user: spelling }
}

// Returns the spelling of the user's name to decrypt with. The row may have been copied from
// someone else's, so it's only trusted to say which letters are capitals.
fn EncryptedSeed.spelling_of(self, user: Str, names: Names) -> Text {
  if names is :ignore_case and @user is some(saved) and saved.equals_no_case_ascii(user) {
    return saved
  }

  user
}

// Naming the user stops anyone from copying their own stored seed into someone else's row. Stored
// seeds depend on these exact words.
fn context(user: Str) -> Text { "timecode seed for {user}" }

pub spec fn is_context_for(words: Str, user: Str, names: Names) -> Bool {
  match names {
    :exact => words == context(user)
    :ignore_case => any name: Text { words == context(name) and name.equals_no_case_ascii(user) }
  }
}

fn decode_new(text: Str) -> NewKey fails InvalidSeed {
  NewKey.of(decode(text)) else fail InvalidSeed.too_short
}

// Like authenticator apps, this ignores case, spaces, padding and any bits after the last whole
// byte. Many services make a seed from random letters, so those bits often aren't zero.
fn decode(text: Str) -> Key fails InvalidSeed {
  letters = text.trim_chars(ascii_set(" =")).replace(" ", "")
  whole_bytes = letters.size * 5 / 8
  filler = "A".repeat(letters.size.round_up(8) - letters.size)
  var bytes = codec.from_base32(letters + filler) else fail InvalidSeed.not_base32
  bytes.truncate(whole_bytes)
  Key.of(bytes) else fail InvalidSeed.empty
}

// Recognizes a seed that's enrolled again, without keeping it. This is an HMAC and not a digest,
// since two different seeds can be one key to HMAC, and then they have all the same codes.
internal fn Seed.fingerprint(self) -> Fingerprint {
  claim result == @hmac(fingerprint_counter)

  @mac(fingerprint_counter)
}

// `==` gives the same answers, but its timing would tell a guesser how many bytes were right. It
// doesn't compile in here, and claims can require a call of this, though not of the library's.
internal fn secrets_are_equal(a: constant_time [u8], b: constant_time [u8]) -> constant_time Bool {
  sha256.constant_time_eq(a, b)
}

internal spec fn Seed.hash_used(self) -> Hash { @hash }

internal spec fn Seed.size(self) -> Int { @revealed().size }

internal spec fn Seed.has_same_key(self, other: Seed) -> Bool {
  every counter: [u8; 8] { @hmac(counter) == other.hmac(counter) }
}

// This is for claims, which can't say `reveal`. It has to stay private.
fn Seed.revealed(self) -> [u8] { reveal @key.value }

internal fn Seed.code(self, step: Step, digits: Digits) -> List<u8> {
  claim never panics
  claim terminates
  claim result.size == digits
  claim result.all(byte => '0' <= byte <= '9')
  claim ends_number(result, truncated(@hmac(big_endian_bytes(step, 8))))

  last_digits(@number(step), digits)
}

spec fn Seed.hmac(self, message: [u8]) -> [u8] {
  match @hash {
    :sha1 => sha1.hmac(@revealed(), message)
    :sha256 => sha256.hmac(@revealed(), message).to_send()
  }
}

// RFC 4226, section 5.3.
spec fn truncated(mac: [u8]) -> Int {
  require mac.size >= 20

  at = Int(mac[mac.size - 1]) % 16
  big_endian(mac[at..at + 4]) % (1 << 31)
}

// Says that these are the number's last decimal digits, with zeros in front where it has too few.
spec fn ends_number(digits: [u8], number: Int) -> Bool {
  every i, digit in digits {
    digit - '0' == number / Int(10).power(digits.size - 1 - i) % 10
  }
}

// RFC 4226's "dynamic truncation", in which the HMAC's last byte picks 31 of its bits.
fn Seed.number(self, step: Step) -> u32 {
  claim result == truncated(@hmac(big_endian_bytes(step, 8)))

  mac = @mac(u64(step).be_bytes())
  offset = mac[mac.size - 1] & 0x0f
  word = mac.be32(offset) else panic("an HMAC has at least 20 bytes")
  word & 0x7fff_ffff
}

fn Seed.mac(self, message: [u8]) -> List<u8> {
  key = reveal @key.value
  match @hash {
    :sha1 => concat([sha1.hmac(key, message)])
    :sha256 => concat([sha256.hmac(key, message).to_send()])
  }
}

fn last_digits(number: u32, count: Digits) -> List<u8> {
  claim result.size == count
  claim result.all(byte => '0' <= byte <= '9')
  claim ends_number(result, number)

  var digits = List.filled(count, u8('0')), rest = number
  for i in reverse 0..count {
    invariant rest == number / Int(10).power(count - i)

    digits[i] = '0' + u8(rest % 10)
    rest /= 10
  }

  digits
}
