// Encrypts a seed for a store that outlives the program. It's encrypted under its user's name, so
// this also decides which spellings of that name can decrypt it.

part of seeds

import keys

// `user` is the name that the ciphertext is for, as it was spelled then. It's none in the rows of
// earlier versions, which didn't save it.
pub data EncryptedSeed { ciphertext: Text, hash: Hash, user: Text? = none }

// How a store compares users' names. One that ignores case only does so for ASCII letters.
pub type Names = exact | ignore_case

// The storage key is too short, is used for something else, or didn't answer.
pub type KeyUnavailable {}

KeyUnavailable is Shown {
  fn text(self) -> LogLine { "the storage key can't be used" }
}

// Like `from_base32`, but the seed also carries a copy that's encrypted for this user.
pub fn encrypted_from_base32(
  text: Str,
  hash: Hash,
  short_seeds: ShortSeeds,
  user: Str,
  storage_key: keys.Key,
) -> Seed fails InvalidSeed | KeyUnavailable {
  key = decode(text, short_seeds)
  :ok(ciphertext) = keys.Keys.seal(storage_key, context(user), key) else fail KeyUnavailable {}
  with_encrypted_copy(key, EncryptedSeed { ciphertext, hash, user })
}

// Returns none if the seed was encrypted for another user or with another key, or has been changed.
// It allows a short seed. The result has the user's name, so that it's there when it's next saved.
pub fn decrypt(seed: EncryptedSeed, user: Str, storage_key: keys.Key, names: Names) -> Seed?
    fails KeyUnavailable {
  spelling = seed.spelling_of(user, names)
  bytes = keys.unseal(storage_key, context(spelling), seed.ciphertext) catch _ {
    fail KeyUnavailable {}
  }

  key = try Key.of(try bytes)
  with_encrypted_copy(key, EncryptedSeed { ..seed, user: spelling })
}

fn with_encrypted_copy(take key: Key, take encrypted: EncryptedSeed) -> Seed {
  Seed { key: Frozen.of(Hidden(key)), hash: encrypted.hash, encrypted }
}

// Returns the spelling of the user's name to decrypt with. The row may have been copied from
// someone else's, so it's only trusted to say which letters are capitals.
fn EncryptedSeed.spelling_of(self, user: Str, names: Names) -> Text {
  if names is :ignore_case and @user is some(saved) and saved.equals_no_case_ascii(user) {
    return saved
  }

  user
}

// Naming the user stops anyone from copying their own stored seed into someone else's row. Stored
// seeds depend on these exact words.
fn context(user: Str) -> Text { "timecode seed for {user}" }

pub spec fn is_context_for(words: Str, user: Str, names: Names) -> Bool {
  match names {
    :exact => words == context(user)
    :ignore_case => any name: Text { words == context(name) and name.equals_no_case_ascii(user) }
  }
}
