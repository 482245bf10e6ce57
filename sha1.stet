// HMAC-SHA-1 (FIPS 180-4 and RFC 2104). Many authenticator apps can use no other hash, and the
// library's HMAC only has SHA-256. SHA-1's collisions don't weaken it as an HMAC.

const block_size = 64

pub fn hmac(key: [u8], message: [u8]) -> [u8; 20] {
  var padded_key = if key.size > block_size { concat([digest(key)]) } else { copy key }
  padded_key.grow_to(block_size, 0)
  inner = digest(concat([padded_key.map(byte => byte ^ 0x36), message]))
  digest(concat([padded_key.map(byte => byte ^ 0x5c), inner]))
}

internal fn digest(message: [u8]) -> [u8; 20] {
  var padded = copy message
  padded.push(0x80)
  padded.grow_to((padded.size + 8).round_up(block_size) - 8, 0)
  padded.put_be64(u64(message.size * 8))

  var state: [u32; 5] = [0x6745_2301, 0xefcd_ab89, 0x98ba_dcfe, 0x1032_5476, 0xc3d2_e1f0]
  for i in 0..padded.size / block_size {
    compress(edit state, padded[i * block_size..(i + 1) * block_size])
  }

  var bytes: [u8; 20] = [0; 20]
  for i in 0..20 { bytes[i] = state[i / 4].be_bytes()[i % 4] }
  bytes
}

fn compress(edit state: [u32; 5], block: [u8]) {
  require block.size == block_size

  var words: [u32; 80] = [0; 80]
  for i in 0..16 {
    words[i] = block.be32(4 * i) else panic("a block has 16 words")
  }

  for i in 16..80 {
    words[i] = (words[i - 3] ^ words[i - 8] ^ words[i - 14] ^ words[i - 16]).rotate_left(1)
  }

  var a = state[0], b = state[1], c = state[2], d = state[3], e = state[4]
  for round, word in words {
    mixed = match round / 20 {
      0 => ((b & c) | (~b & d)) +% 0x5a82_7999
      1 => (b ^ c ^ d) +% 0x6ed9_eba1
      2 => ((b & c) | (b & d) | (c & d)) +% 0x8f1b_bcdc
      else => (b ^ c ^ d) +% 0xca62_c1d6
    }

    next = a.rotate_left(5) +% mixed +% e +% word
    e = d
    d = c
    c = b.rotate_left(30)
    b = a
    a = next
  }

  for i, word in [a, b, c, d, e] { state[i] = state[i] +% word }
}
