// A rank sums up a key in one number, which settles most comparisons without reading the records.
//
//   | waiting: 1 | where the key parts from a landmark: 10 | the key's next bits: 43 | index: 10 |
//
// Measuring from a landmark spends no bits on what keys have in common with it, so keys that start
// alike are told apart as well as random ones. Any landmark gives the right order, but a distant
// one gives more ties. Only ranks from the same landmark can be compared.

// The low bits are free for saying whose rank it is, and mean nothing to the order.
pub const index_count = 1 << 10
const index_mask = u64(index_count - 1)
pub type Index = Int where 0 <= it < index_count

// This is set for a record that has to wait for the next run.
pub const waiting_bit: u64 = 1 << 63

// This comes after every rank, and ties with none.
pub const vacant = u64.max_value()

pub fn index_of(rank: u64) -> Index { Int(rank & index_mask) }
pub fn is_waiting(rank: u64) -> Bool { rank >= waiting_bit }

// If two ranks tie, only the keys themselves can say which comes first.
pub fn is_tie(a: u64, b: u64) -> Bool { (a ^ b) <= index_mask }

const landmark_words = 7

// The start of some key, padded with zeros.
pub type Landmark { words: [u64; landmark_words] }

pub fn Landmark.of(key: [u8]) -> Landmark {
  var words = [u64(0); landmark_words]
  for i in 0..landmark_words { words[i] = word_at(key, 8 * i) }
  Landmark { words }
}

// The key's rank, with no waiting bit and no index.
pub inline fn Landmark.rank(self, key: [u8]) -> u64 {
  var i = 0, word = word_at(key, 0)
  while i < landmark_words - 1 and word == @words[i] {
    i += 1
    word = word_at(key, 8 * i)
  }

  // A key that never parts from the landmark is treated as parting at its last bit.
  shared = ((word ^ @words[i]) | 1).leading_zeros()
  rest = (word <<% shared) | (word_at(key, 8 * i + 8) >> 1 >> (63 - shared))

  // Below the landmark, parting later makes a key larger, and above it smaller.
  depth = u64(64 * i + shared)
  above = u64(0) -% (rest >> 63)
  place = ((depth + 1) ^ above) & 0x3ff
  (place << 53) | ((rest <<% 1 >> 11) & ~index_mask)
}

inline fn word_at(key: [u8], at: Size) -> u64 {
  if at + 8 <= key.size { return key.load_be64(at) }
  if at >= key.size { return 0 }
  if key.size >= 8 {
    return key.load_be64(key.size - 8) <<% (8 * (at + 8 - key.size))
  }

  key.load_le64_padded().swap_bytes()
}
