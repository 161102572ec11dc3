// Why ranks never disagree with their keys.

part of rank

spec fn padded_byte(key: [u8], at: Int) -> u8 { key.get(at) else 0 }

// The eight bytes from `at` on, as a number that sorts as they do.
spec fn padded_word(key: [u8], at: Int) -> u64 {
  word_of(
    padded_byte(key, at),
    padded_byte(key, at + 1),
    padded_byte(key, at + 2),
    padded_byte(key, at + 3),
    padded_byte(key, at + 4),
    padded_byte(key, at + 5),
    padded_byte(key, at + 6),
    padded_byte(key, at + 7),
  )
}

fn word_of(a: u8, b: u8, c: u8, d: u8, e: u8, f: u8, g: u8, h: u8) -> u64 {
  (u64(a) << 56)
    | (u64(b) << 48)
    | (u64(c) << 40)
    | (u64(d) << 32)
    | (u64(e) << 24)
    | (u64(f) << 16)
    | (u64(g) << 8)
    | u64(h)
}

// The first word from `from` on that isn't the landmark's, or else the last.
spec fn parting(landmark: Landmark, key: [u8], from: Int) -> Int {
  require 0 <= from < landmark_words
  decreases landmark_words - from
  claim from <= result < landmark_words

  if from == landmark_words - 1 or padded_word(key, 8 * from) != landmark.words[from] {
    return from
  }

  parting(landmark, key, from + 1)
}

spec fn rank_from(landmark: Landmark, key: [u8], from: Int) -> u64 {
  require 0 <= from < landmark_words

  i = parting(landmark, key, from)
  rank_at(i, landmark.words[i], padded_word(key, 8 * i), padded_word(key, 8 * i + 8))
}

pub spec fn rank_of(landmark: Landmark, key: [u8]) -> u64 {
  opaque

  claim result % index_count == 0 and result < waiting_bit - index_count

  rank_from(landmark, key, 0)
}

// A rank without its index, as a plain number.
pub spec fn grade(rank: u64) -> Int { Int(rank) / index_count }

// The grade of a record, while `run` is the current run.
pub spec fn grade_of(landmark: Landmark, entry: Entry, run: Int) -> Int {
  grade(rank_of(landmark, entry.key)) + if entry.run > run { grade(waiting_bit) } else { 0 }
}

// Two records whose ranks don't tie are in that order, whatever their indexes. Two whose ranks do
// are in the same run.
pub proof fn grades_decide(landmark: Landmark, a: Entry, b: Entry, run: Int) {
  require run <= a.run <= run + 1, run <= b.run <= run + 1

  spec (first, second) = (grade_of(landmark, a, run), grade_of(landmark, b, run))
  claim if first < second {
    a.is_before(b)
  } else if first > second {
    b.is_before(a)
  } else {
    a.run == b.run
  }

  keys_decide(landmark, a.key, b.key)
}

// Whatever the landmark, a key that comes later never has a lower rank.
pub proof fn keys_decide(landmark: Landmark, a: [u8], b: [u8]) {
  claim if rank_of(landmark, a) < rank_of(landmark, b) { a.less(b) }
  claim if rank_of(landmark, a) > rank_of(landmark, b) { b.less(a) }

  if not a.less(b) { ranks_rise_from(landmark, b, a, 0) }
  if not b.less(a) { ranks_rise_from(landmark, a, b, 0) }
}

spec fn agree_before(a: [u8], b: [u8], end: Int) -> Bool {
  every at in 0..end { padded_byte(a, at) == padded_byte(b, at) }
}

proof fn bytes_rise(a: [u8], b: [u8], at: Int) {
  require not b.less(a), 0 <= at, agree_before(a, b, at)
  claim padded_byte(a, at) <= padded_byte(b, at)
}

proof fn words_rise(a: [u8], b: [u8], at: Int) {
  require not b.less(a), 0 <= at, agree_before(a, b, at)
  claim padded_word(a, at) <= padded_word(b, at)
  claim if padded_word(a, at) == padded_word(b, at) { agree_before(a, b, at + 8) }

  prove every i in at..at + 8 {
    if agree_before(a, b, i) { padded_byte(a, i) <= padded_byte(b, i) }
  } by {
    bytes_rise(a, b, i)
  }
}

proof fn same_depth(depth: Depth, a: u64, b: u64) {
  claim if a <= b { pack(depth, a) <= pack(depth, b) } by bits
}

proof fn lesser_depth(depth: Depth, rest: u64, deeper: Depth, other: u64) {
  require depth < deeper
  claim if rest >> 63 == 0 { pack(depth, rest) < pack(deeper, other) } by bits
  claim if rest >> 63 != 0 { pack(depth, rest) > pack(deeper, other) } by bits
}

proof fn first_bit_is_side(mark: u64, word: u64, after: u64) {
  require word != mark
  claim (bits_from(word, after, shared_bits(word, mark)) >> 63 == 0) == (word < mark) by bits
}

proof fn sooner_bit_decides(mark: u64, a: u64, b: u64) {
  require shared_bits(a, mark) < shared_bits(b, mark)
  claim a != mark and a != b and (a < b) == (a < mark) by bits
}

proof fn later_bits_rise(a: u64, after_a: u64, b: u64, after_b: u64, shared: BitIndex) {
  require a < b or (a == b and after_a <= after_b), (a ^ b) >> (63 - shared) <= 1
  claim bits_from(a, after_a, shared) <= bits_from(b, after_b, shared) by { cases shared }
}

// Of two keys that part from the landmark in the same word, the later hasn't a lower rank.
proof fn rises_in_word(i: WordIndex, mark: u64, a: u64, after_a: u64, b: u64, after_b: u64) {
  require a < b or (a == b and after_a <= after_b)
  claim rank_at(i, mark, a, after_a) <= rank_at(i, mark, b, after_b)

  (in_a, in_b) = (shared_bits(a, mark), shared_bits(b, mark))
  (rest_a, rest_b) = (bits_from(a, after_a, in_a), bits_from(b, after_b, in_b))
  if in_a == in_b {
    later_bits_rise(a, after_a, b, after_b, in_a)
    same_depth(64 * i + in_a, rest_a, rest_b)
  } else if in_a < in_b {
    sooner_bit_decides(mark, a, b)
    first_bit_is_side(mark, a, after_a)
    lesser_depth(64 * i + in_a, rest_a, 64 * i + in_b, rest_b)
  } else {
    sooner_bit_decides(mark, b, a)
    first_bit_is_side(mark, b, after_b)
    lesser_depth(64 * i + in_b, rest_b, 64 * i + in_a, rest_a)
  }
}

// A key that parts in an earlier word than another is on the same side of it as of the landmark.
proof fn parts_sooner(
  i: WordIndex,
  mark: u64,
  word: u64,
  after: u64,
  j: WordIndex,
  later_mark: u64,
  later: u64,
  after_later: u64,
) {
  require i < j, word != mark

  spec other = rank_at(j, later_mark, later, after_later)
  claim if word < mark {
    rank_at(i, mark, word, after) < other
  } else {
    rank_at(i, mark, word, after) > other
  }

  (shared, later_shared) = (shared_bits(word, mark), shared_bits(later, later_mark))
  first_bit_is_side(mark, word, after)
  lesser_depth(
    64 * i + shared,
    bits_from(word, after, shared),
    64 * j + later_shared,
    bits_from(later, after_later, later_shared),
  )
}

proof fn ranks_rise_from(landmark: Landmark, a: [u8], b: [u8], i: Int) {
  require not b.less(a), 0 <= i < landmark_words, agree_before(a, b, 8 * i)
  decreases landmark_words - i
  claim rank_from(landmark, a, i) <= rank_from(landmark, b, i)

  words_rise(a, b, 8 * i)
  (in_a, in_b) = (parting(landmark, a, i), parting(landmark, b, i))
  (word_a, after_a) = (padded_word(a, 8 * in_a), padded_word(a, 8 * in_a + 8))
  (word_b, after_b) = (padded_word(b, 8 * in_b), padded_word(b, 8 * in_b + 8))
  (mark_a, mark_b) = (landmark.words[in_a], landmark.words[in_b])
  if in_a == i and in_b == i {
    if word_a == word_b { words_rise(a, b, 8 * i + 8) }
    rises_in_word(i, mark_a, word_a, after_a, word_b, after_b)
  } else if in_a == i {
    parts_sooner(i, mark_a, word_a, after_a, in_b, mark_b, word_b, after_b)
  } else if in_b == i {
    parts_sooner(i, mark_b, word_b, after_b, in_a, mark_a, word_a, after_a)
  } else {
    ranks_rise_from(landmark, a, b, i + 1)
  }
}
