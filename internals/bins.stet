// Sorts the sizes of holes into bins. Each small size has a bin to itself. Larger sizes share 16
// bins for each power of two, and have a path that tells them apart there.

import ./block { BlockSize, word_size }

const small_bits = 11
pub const min_large_size = 1 << small_bits
pub const small_bins = min_large_size / word_size
const split_bits = 4
pub const bin_count = small_bins + ((31 - small_bits) << split_bits)
const group_count = bin_count / 64

pub type Bin = Int where 0 <= it < bin_count

pub inline fn large_bin_of(size: BlockSize) -> Bin {
  require size >= min_large_size
  claim result >= small_bins

  top_bit = u32(size).bit_width() - 1
  split = (size >> (top_bit - split_bits)) & ((1 << split_bits) - 1)
  small_bins + ((top_bit - small_bits) << split_bits) + split
}

// The bits of a size that follow those that chose its bin, at the top of a word.
pub fn path_of(size: BlockSize) -> u32 {
  u32(size) <<% (u32(size) | 1).leading_zeros() <<% (1 + split_bits)
}

// A larger hole never has a lower bin, and in the same bin it has a later path.
pub proof fn bins_follow_sizes(a: BlockSize, b: BlockSize) {
  require min_large_size <= a < b
  claim large_bin_of(a) <= large_bin_of(b) by bits
  claim if large_bin_of(a) == large_bin_of(b) { path_of(a) < path_of(b) } by bits
}

// What's left of a size's path, this deep in a tree.
pub spec fn path_at(size: BlockSize, depth: Int) -> u32 {
  decreases max(depth, 0)

  if depth <= 0 { path_of(size) } else { path_at(size, depth - 1) <<% 1 }
}

// Which way the path goes from there: 0 for left, and 1 for right.
pub spec fn turn(size: Int, depth: Int) -> Int {
  opaque

  claim 0 <= result <= 1

  if is_large(size) { Int(path_at(size, depth) >> 31) } else { 0 }
}

// The size's bin, followed by a bit for each turn that leads this deep.
pub spec fn prefix(size: Int, depth: Int) -> Int {
  opaque

  decreases max(depth, 0)
  claim if depth == 0 and is_large(size) { small_bins <= result < bin_count }

  if depth > 0 { return 2 * prefix(size, depth - 1) + turn(size, depth - 1) }
  if is_large(size) { large_bin_of(size) } else { 0 }
}

pub spec fn is_large(size: Int) -> Bool { min_large_size <= size < block.max_region_size }

// So at every depth, the sizes to the left are smaller than those to the right.
pub proof fn prefixes_follow_sizes(a: Int, b: Int, depth: Int) {
  require is_large(a), is_large(b), a <= b, depth >= 0
  decreases depth
  claim prefix(a, depth) <= prefix(b, depth)
  claim if prefix(a, depth) == prefix(b, depth) { path_at(a, depth) <= path_at(b, depth) }

  if depth > 0 { prefixes_follow_sizes(a, b, depth - 1) } else if a < b { bins_follow_sizes(a, b) }
}

pub proof fn same_way_down(a: Int, b: Int, depth: Int) {
  require depth >= 0, prefix(a, depth) == prefix(b, depth)
  decreases depth
  claim every above in 0..depth { prefix(a, above) == prefix(b, above) }
  claim every above in 0..depth { turn(a, above) == turn(b, above) }

  if depth > 0 { same_way_down(a, b, depth - 1) }
}

// `groups` has a bit for each bin that's in the set, and `summary` has one for each group that has
// any.
pub type BinSet { groups: [u64; group_count] = [0; group_count], summary: u64 = 0 }
  claim every group in 0..64 {
    has_bit(@summary, group) == (group < group_count and @groups[group] != 0)
  }

pub spec fn BinSet.has(self, bin: Int) -> Bool {
  0 <= bin < bin_count and has_bit(@groups[bin / 64], bin % 64)
}

pub fn BinSet.new() -> BinSet {
  claim every bin in 0..bin_count { not result.has(bin) }

  BinSet {}
}

pub inline fn BinSet.first_from(self, from: Bin) -> Bin? {
  claim if result is some(first) { from <= first and @has(first) }
  claim every bin in from..(result else bin_count) { not @has(bin) }

  group = from / 64
  in_group = @groups[group] >> (from % 64)
  if in_group != 0 { return from + in_group.trailing_zeros() }
  later_groups = @summary >> group >> 1
  if later_groups == 0 { return none }
  later = group + 1 + later_groups.trailing_zeros()
  prove every skipped in group + 1..later { not has_bit(@summary, skipped) } by {
    bit_after_shift(@summary, group, skipped)
  }

  64 * later + @groups[later].trailing_zeros()
}

pub inline fn BinSet.add(edit self, bin: Bin) {
  claim every other in 0..bin_count { @has(other) == (other == bin or (old self).has(other)) }

  @groups[bin / 64] |= u64(1) << (bin % 64)
  @summary |= u64(1) << (bin / 64)
}

pub inline fn BinSet.remove_if(edit self, bin: Bin, condition: Bool) {
  claim every other in 0..bin_count {
    @has(other) == ((old self).has(other) and not (condition and other == bin))
  }

  in_group = @groups[bin / 64] & ~(u64(Int(condition)) << (bin % 64))
  @groups[bin / 64] = in_group
  @summary &= ~(u64(Int(in_group == 0)) << (bin / 64))
}

proof fn bit_after_shift(word: u64, from: Int, bit: Int) {
  require 0 <= from < bit < 64
  claim if has_bit(word, bit) { (word >> from >> 1).trailing_zeros() < bit - from } by bits
}
