import codec

test "digests match FIPS 180's examples" {
  expect codec.hex(digest("abc")) == "a9993e364706816aba3e25717850c26c9cd0d89d"
  expect codec.hex(digest("abcdbcdecdefdefgefghfghighijhijkijkljklmklmnlmnomnopnopq"))
    == "84983e441c3bd26ebaae4aa1f95129e5e54670f1"
}

test "HMACs match RFC 2202, with a short key and a long one" {
  expect codec.hex(hmac("Jefe", "what do ya want for nothing?"))
    == "effcdf6ae5eb2fa2d27416d5f184df9c259a7c79"
  expect codec.hex(hmac([0xaa; 80], "Test Using Larger Than Block-Size Key - Hash Key First"))
    == "aa4ae5e15272d00e95705637ce8a3b55ed402112"
}

// The expected digest is from Python's hmac and hashlib.
test "keys and messages of every size up to 200 bytes are padded correctly" {
  counting = List.filled_by(200, i => u8(i))
  var macs = List<u8>()
  for size in 0..=200 { macs.extend(hmac(counting[..size], counting[..200 - size])) }
  expect codec.hex(digest(macs)) == "f1ff5094821a813bd05b77bbdd5eb6a1c6a1747d"
}
