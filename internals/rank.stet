// A rank sums up a key in one number, which settles most comparisons without reading the records.
//
//   | waiting: 1 | where the key parts from a landmark: 10 | the key's next bits: 43 | index: 10 |
//
// Measuring from a landmark spends no bits on what keys have in common with it, so keys that start
// alike are told apart as well as random ones. Any landmark gives the right order, but a distant
// one gives more ties. Only ranks from the same landmark can be compared.

part proofs/rank

import ./block { Entry }

// The low bits are free for saying whose rank it is, and mean nothing to the order.
pub const index_count = 1 << 10
const index_mask = u64(index_count - 1)
pub type Index = Int where 0 <= it < index_count

// This is set for a record that has to wait for the next run.
pub const waiting_bit: u64 = 1 << 63

// This comes after every rank, and ties with none.
pub const vacant = u64.max_value()

pub fn index_of(rank: u64) -> Index {
  claim result == rank % index_count

  Int(rank & index_mask)
}

pub fn is_waiting(rank: u64) -> Bool { rank >= waiting_bit }

// If two ranks tie, only the keys themselves can say which comes first.
pub fn is_tie(a: u64, b: u64) -> Bool {
  claim result == (grade(a) == grade(b)) by bits

  (a ^ b) <= index_mask
}

// Fills in the two parts that a key's own rank leaves empty.
pub inline fn marked(rank: u64, index: Index, is_waiting: Bool) -> u64 {
  claim if rank % index_count == 0 and rank < waiting_bit {
    result == rank + index + if is_waiting { waiting_bit } else { 0 }
  } by bits

  rank | u64(index) | (u64(Int(is_waiting)) << 63)
}

const landmark_words = 7
type WordIndex = Int where 0 <= it < landmark_words
type BitIndex = Int where 0 <= it < 64
type Depth = Int where 0 <= it < 64 * landmark_words

// The start of some key, padded with zeros.
pub type Landmark { words: [u64; landmark_words] }

pub fn Landmark.of(key: [u8]) -> Landmark {
  var words = [u64(0); landmark_words]
  for i in 0..landmark_words { words[i] = word_at(key, 8 * i) }
  Landmark { words }
}

// The key's rank, with no waiting bit and no index.
pub inline fn Landmark.rank(self, key: [u8]) -> u64 {
  claim result == rank_of(self, key)

  // A rank leaves room for both, and with them it still doesn't tie with a vacancy.
  claim result < waiting_bit and (result & index_mask) == 0
  claim not is_tie(result | waiting_bit, vacant)

  var i = 0, word = word_at(key, 0)
  while i < landmark_words - 1 and word == @words[i] {
    invariant 0 <= i < landmark_words and word == padded_word(key, 8 * i)
    invariant parting(self, key, i) == parting(self, key, 0)

    i += 1
    word = word_at(key, 8 * i)
  }

  rank_at(i, @words[i], word, word_at(key, 8 * i + 8))
}

// The rank of a key whose word `i` is the first that isn't the landmark's, or else is the last.
inline fn rank_at(i: WordIndex, mark: u64, word: u64, next_word: u64) -> u64 {
  shared = shared_bits(word, mark)
  pack(64 * i + shared, bits_from(word, next_word, shared))
}

// A key that never parts from the landmark is treated as parting at its last bit.
inline fn shared_bits(word: u64, mark: u64) -> BitIndex { ((word ^ mark) | 1).leading_zeros() }

inline fn bits_from(word: u64, next_word: u64, start: BitIndex) -> u64 {
  (word <<% start) | (next_word >> 1 >> (63 - start))
}

// `rest` starts with the bit where the key parts, which is 1 if it's above the landmark.
inline fn pack(depth: Depth, rest: u64) -> u64 {
  claim result < waiting_bit and (result & index_mask) == 0
  claim not is_tie(result | waiting_bit, vacant)

  // Below the landmark, parting later makes a key larger, and above it smaller.
  above = u64(0) -% (rest >> 63)
  place = ((u64(depth) + 1) ^ above) & 0x3ff
  (place << 53) | ((rest <<% 1 >> 11) & ~index_mask)
}

inline fn word_at(key: [u8], at: Size) -> u64 {
  proved require at % 8 == 0
  claim result == padded_word(key, at)

  if at + 8 <= key.size { return key.load_be64(at) }
  if at >= key.size { return 0 }
  if key.size >= 8 {
    return key.load_be64(key.size - 8) <<% (8 * (at + 8 - key.size))
  }

  key.load_le64_padded().swap_bytes()
}
