// Collects newcomers in the region, and then sorts them into a chain all at once. Until then, only
// the first of them is known.

import sorted/numbers
import ./block { Address, Region, nowhere }
import ./chains { Extent }
import ./order { Order }
import ./rank { Index, Landmark, index_count, index_of, is_tie, waiting_bit }

// An entry holds a rank of eight bytes and an address of four.
pub const entry_size = 12

// It isn't worth choosing a landmark for this many keys.
const few = 4

// The entries are all the newcomers but `first`, which is nowhere if the batch is empty.
pub type Batch {
  start: Address,
  capacity: Index,
  entries: Index = 0,
  pub readonly first: Address = nowhere,
  first_rank: u64 = 0,
  landmark: Landmark,
  last_key_rank: u64 = 0,
}

pub spec fn Batch.knows(self, order: Order) -> Bool {
  order.has_last_key()
    and (not order.is_last_key_copied()
      or @last_key_rank == rank.rank_of(@landmark, order.last.key))
}

pub fn Batch.new(start: Address, capacity: Index) -> Batch {
  var batch = Batch { start, capacity, landmark: Landmark.of("") }
  batch.note_last_key("")
  batch
}

pub fn Batch.is_empty(self) -> Bool { @first == nowhere }
pub fn Batch.is_full(self) -> Bool { @entries == @capacity }

pub fn Batch.clear(edit self) { (@entries, @first) = (0, nowhere) }

// This has to be called when the last key has changed, before the next newcomer is ranked.
pub fn Batch.note_last_key(edit self, key: [u8]) { @last_key_rank = @landmark.rank(key) }

// A newcomer's rank, which says whether it has to wait.
pub inline fn Batch.rank(self, order: Order, key: [u8]) -> u64 {
  claim if @knows(order) and order.is_last_key_copied() {
    result == rank.rank_of(@landmark, key) + if key.less(order.last.key) { waiting_bit } else { 0 }
  }

  proof rank.keys_decide(@landmark, key, order.last.key)
  ranked = @landmark.rank(key)
  if ranked == @last_key_rank { return rank.marked(ranked, 0, order.must_wait(key)) }
  rank.marked(ranked, 0, ranked < @last_key_rank)
}

// Adds a record whose link leads nowhere, and returns true if it's now the first.
pub inline fn Batch.add(
  edit self,
  edit region: Region,
  order: Order,
  at: Address,
  ranked: u64,
) -> Bool {
  if ranked > @first_rank and not @is_empty() {
    @append(edit region, at, ranked)
    return false
  }

  if not @is_empty() {
    if ranked == @first_rank and not order.is_less(region, at, @first) {
      @append(edit region, at, ranked)
      return false
    }

    @append(edit region, @first, @first_rank)
  }

  (@first, @first_rank) = (at, ranked)
  true
}

// Empties the batch by linking its entries behind the first, and returns the chain's extent.
pub fn Batch.link(edit self, edit region: Region, order: Order) -> Extent {
  var top = @first
  for i in 0..@entries { top = max(top, @address(region, u64(i))) }

  // Zeroing a large array would take longer than sorting a small batch.
  if @entries <= 16 {
    var ranks = [u64(0); 16]
    @link_with(edit region, order, edit ranks[..@entries])
  } else if @entries <= 256 {
    var ranks = [u64(0); 256]
    @link_with(edit region, order, edit ranks[..@entries])
  } else {
    var ranks = [u64(0); index_count]
    @link_with(edit region, order, edit ranks[..@entries])
  }

  extent = Extent { length: @entries + 1, top }
  @clear()
  extent
}

inline fn Batch.append(edit self, edit region: Region, at: Address, ranked: u64) {
  entry = @start + @entries * entry_size
  region.bytes.store_le64(entry, ranked)
  region.bytes.store_le32(entry + 8, u32(at))
  @entries += 1
}

fn Batch.address(self, region: Region, ranked: u64) -> Address {
  region.bytes.load_le32(@start + index_of(ranked) * entry_size + 8)
}

inline fn Batch.key(self, region: Region, order: Order, ranked: u64) -> [u8] {
  order.key(region, @address(region, ranked))
}

fn Batch.link_with(edit self, edit region: Region, order: Order, edit ranks: [u64]) {
  if ranks.is_empty() { return }
  for i in 0..ranks.size {
    ranks[i] = region.bytes.load_le64(@start + i * entry_size) | u64(i)
  }

  numbers.sort_u64s(edit ranks)
  each_tie(edit ranks, (edit tied) => @sort_tied(region, order, edit tied))

  var last = @first
  for ranked in ranks {
    next = @address(region, ranked)
    block.set_link(edit region, last, next)
    last = next
  }

  // The next newcomers are likely to resemble these, and the middle one is no outlier.
  if ranks.size <= few { return }
  @landmark = Landmark.of(@key(region, order, ranks[ranks.size / 2]))
  if order.is_last_key_copied() { @note_last_key(order.last_key()) }
}

// Many that tie are far from the landmark, so they're ranked again from one of their own. Many that
// still tie may share more than a landmark holds, so they're ranked by what comes after that.
fn Batch.sort_tied(self, region: Region, order: Order, edit tied: [u64]) {
  if tied.size <= few { return @sort_by_keys(region, order, edit tied) }
  @sort_afresh(region, order, edit tied, skip: 0)
  each_tie(edit tied, (edit alike) => {
    if alike.size <= few { return @sort_by_keys(region, order, edit alike) }
    var shared = @key(region, order, alike[0]), longest = 0
    for ranked in alike {
      key = @key(region, order, ranked)
      shared = shared.common_prefix(key)
      longest = max(longest, key.size)
    }

    if shared.size == longest { return }  // They're all equal.
    @sort_afresh(region, order, edit alike, skip: shared.size)
    each_tie(edit alike, (edit still_tied) => @sort_by_keys(region, order, edit still_tied))
  })
}

fn Batch.sort_afresh(self, region: Region, order: Order, edit tied: [u64], skip: Size) {
  landmark = Landmark.of(@key(region, order, tied[tied.size / 2])[skip..])
  for edit ranked in tied {
    ranked = landmark.rank(@key(region, order, ranked)[skip..]) | u64(index_of(ranked))
  }

  numbers.sort_u64s(edit tied)
}

fn Batch.sort_by_keys(self, region: Region, order: Order, edit tied: [u64]) {
  tied.sort_with((a, b) => order.is_less(region, @address(region, a), @address(region, b)))
}

// Visits each stretch of two or more sorted ranks that tie.
inline fn each_tie(edit ranks: [u64], visit: fn(edit [u64])) {
  var end = 1
  while end < ranks.size {
    if is_tie(ranks[end - 1], ranks[end]) {
      start = end - 1
      while end < ranks.size and is_tie(ranks[start], ranks[end]) { end += 1 }
      visit(edit ranks[start..end])
    }

    end += 1
  }
}
