// The hashes that a store finds its entries by. Anyone who knows their keys can choose blocks that
// crowd together in a table, and each search then passes all of those.
//
// Nothing here can change an answer.

import random
import sha256
import ./tile { Tile, empty_tile }

pub type Hasher { tile_keys: [Tile; 2], pair_keys: [u64; 2] }

// For blocks that the caller chose.
pub const default_hasher = Hasher.new(0)

// For blocks that a stranger may have chosen. The keys come from a digest of the whole text, so
// they can't be known until it's been written, and they need no port.
pub fn Hasher.for_text(text: [u8]) -> Hasher { Hasher.new(sha256.sha256(text).load_le64(0)) }

fn Hasher.new(seed: u64) -> Hasher {
  var rng = random.new(seed), tile_keys = [empty_tile; 2]
  for edit keys in tile_keys {
    for edit key in keys { key = u32.wrap(rng.next()) }
  }

  Hasher { tile_keys, pair_keys: [rng.next(), rng.next()] }
}

// A row that cancels a key hides another row from one sum. A stranger could try 2^32 texts until
// one got such a key, so there are two sums.
pub inline fn Hasher.of_tile(self, tile: Tile) -> u32 {
  @of_pair(keyed_sum(tile, @tile_keys[0]), keyed_sum(tile, @tile_keys[1]), 0)
}

// This is NH, from UMAC, whose products are all independent.
inline fn keyed_sum(tile: Tile, keys: Tile) -> u64 {
  var sum: u64 = 0
  for at in 0..16 {
    sum +%= u64(tile[at] +% keys[at]) * u64(tile[at + 16] +% keys[at + 16])
  }

  sum
}

// Hashes two words that a stranger may have chosen, and one more that they can't.
pub inline fn Hasher.of_pair(self, first: u64, second: u64, more: u64) -> u32 {
  (a, b) = (first ^ @pair_keys[0], second ^ @pair_keys[1])
  hash_of_word(((a *% b) ^ a.mul_high(b)) +% more)
}

// Makes a hash that depends on every bit of a word. The factor is 2^64 over the golden ratio.
pub inline fn hash_of_word(word: u64) -> u32 {
  factor = u64(0x9e37_79b9_7f4a_7c15)
  u32(((word *% factor) ^ word.mul_high(factor)) >> 32)
}
