// Collects newcomers in the region, and then sorts them into a chain all at once. Until then, only
// the first of them is known.

part proofs/batch

import sorted/numbers
import ./block { Address, Entry, Region, max_region_size, nowhere }
import ./chains { Extent }
import ./order { Order }
import ./rank { Index, Landmark, grade, grade_of, index_count, index_of, is_tie, waiting_bit }

// An entry holds a rank of eight bytes and an address of four.
pub const entry_size = 12

// It isn't worth choosing a landmark for this many keys.
const few = 4

// The entries are all the newcomers but `first`, which is nowhere if the batch is empty.
pub type Batch {
  pub readonly start: Address,
  capacity: Index,
  entries: Index = 0,
  pub readonly first: Address = nowhere,
  first_rank: u64 = 0,
  landmark: Landmark,
  last_key_rank: u64 = 0,
  members: ProofOnly<List<Int>> = proof_only([]),  // The entries' addresses.
}

pub spec fn Batch.has(self, at: Int) -> Bool {
  at != nowhere and (at == @first or @members.has(at))
}

// Its records are unlinked and rightly ranked, and none comes before the first.
pub spec fn Batch.is_valid(self, region: Region, run: Int) -> Bool {
  opaque

  @has_entries(region)
    and @has_ranks(region, run)
    and @has_first(region, run)
    and @start + @capacity * entry_size <= region.records.start
    and @entries <= @capacity
}

// The batch writes only its own part of the heap.
pub spec fn Batch.spares(self, now: Region, was: Region) -> Bool {
  now.is_relinked(was) and now.area(0, @start) == was.area(0, @start)
}

pub spec fn Batch.is_ranked(self, ranked: u64, entry: Entry, run: Int) -> Bool {
  ranked == index_count * grade_of(@landmark, entry, run)
}

pub spec fn Batch.knows(self, order: Order) -> Bool {
  order.has_last_key()
    and (not order.is_last_key_copied()
      or @last_key_rank == rank.rank_of(@landmark, order.last.key))
}

pub fn Batch.new(start: Address, capacity: Index) -> Batch {
  claim result.start == start and result.is_empty() and every at: Int { not result.has(at) }
  claim every order: Order {
    if order.has_last_key() and order.last.key.is_empty() { result.knows(order) }
  }

  claim every region: Region {
    if start + capacity * entry_size <= region.records.start { result.is_valid(region, 0) }
  }

  var batch = Batch { start, capacity, landmark: Landmark.of("") }
  batch.note_last_key("")
  batch
}

pub fn Batch.is_empty(self) -> Bool { @first == nowhere }
pub fn Batch.is_full(self) -> Bool { @entries == @capacity }

pub fn Batch.clear(edit self) {
  claim @is_empty() and @entries == 0 and @members.is_empty()

  (@entries, @first) = (0, nowhere)
  @members = proof_only([])
}

// This has to be called when the last key has changed, before the next newcomer is ranked.
pub fn Batch.note_last_key(edit self, key: [u8]) { @last_key_rank = @landmark.rank(key) }

// A newcomer's rank, which says whether it has to wait.
pub inline fn Batch.rank(self, order: Order, key: [u8]) -> u64 {
  claim if @knows(order) and order.is_last_key_copied() {
    result == rank.rank_of(@landmark, key) + if key.less(order.last.key) { waiting_bit } else { 0 }
  }

  proof rank.keys_decide(@landmark, key, order.last.key)
  ranked = @landmark.rank(key)
  if ranked == @last_key_rank { return rank.marked(ranked, 0, order.must_wait(key)) }
  rank.marked(ranked, 0, ranked < @last_key_rank)
}

// Adds a record whose link leads nowhere, and returns true if it's now the first.
pub inline fn Batch.add(
  edit self,
  edit region: Region,
  order: Order,
  at: Address,
  ranked: u64,
) -> Bool {
  spec is_sound = (old self).is_valid(old region, order.last.run)
    and order.can_read(old region)
    and (old self).can_add(old region, at, ranked, order.last.run)
  claim if is_sound {
    @is_valid(region, order.last.run) and @spares(region, old region)
  }

  claim if is_sound {
    every other in 0..max_region_size { @has(other) == (other == at or (old self).has(other)) }
  }

  claim @first == if result { at } else { old @first }
  claim result or not (old self).is_empty()

  proof if is_sound { compared_with_first(self, region, order, at) }
  if ranked > @first_rank and not @is_empty() {
    @append(edit region, at, ranked)
    return false
  }

  if not @is_empty() {
    if ranked == @first_rank and not order.is_less(region, at, @first) {
      @append(edit region, at, ranked)
      return false
    }

    @append(edit region, @first, @first_rank)
  }

  (@first, @first_rank) = (at, ranked)
  true
}

// Empties the batch by linking its entries behind the first, and returns the chain's extent.
pub fn Batch.link(edit self, edit region: Region, order: Order) -> Extent {
  spec is_sound = (old self).is_valid(old region, order.last.run)
    and order.can_read(old region)
    and not (old self).is_empty()
  claim if is_sound {
    @is_valid(region, order.last.run)
      and region.is_relinked(old region)
      and region.heap() == (old region).heap()
  }

  claim if is_sound {
    (old self).is_linked(region, old region, result.items)
      and every at in result.items { at <= result.top }
  }

  claim if (old self).knows(order) { @knows(order) }
  claim @is_empty() and every at in 0..max_region_size { not @has(at) }

  var top = @first
  for i in 0..@entries {
    invariant top >= @first
      and if is_sound {
        every j in 0..i { @members[j] <= top }
      }

    top = max(top, @address(region, u64(i)))
  }

  var extent = Extent { length: @entries + 1, top }

  // Zeroing a large array would take longer than sorting a small batch.
  if @entries <= 16 {
    var ranks = [u64(0); 16]
    extent.items = @link_with(edit region, order, edit ranks[..@entries])
  } else if @entries <= 256 {
    var ranks = [u64(0); 256]
    extent.items = @link_with(edit region, order, edit ranks[..@entries])
  } else {
    var ranks = [u64(0); index_count]
    extent.items = @link_with(edit region, order, edit ranks[..@entries])
  }

  @clear()
  extent
}

inline fn Batch.append(edit self, edit region: Region, at: Address, ranked: u64) {
  claim @members == old @members + [at] and @entries == old @entries + 1
  claim if (old region).is_sound() and @start + @entries * entry_size <= region.records.start {
    @spares(region, old region) and @is_appended(region, old region, old @entries, at, ranked)
  }

  entry = @start + @entries * entry_size
  region.bytes.store_le64(entry, ranked)
  region.bytes.store_le32(entry + 8, u32(at))
  @entries += 1
  @members = proof_only(@members + [at])
  proof if (old region).is_sound() and entry + entry_size <= region.records.start {
    block.heap_written(region, old region, entry, entry + entry_size)
  }
}

fn Batch.address(self, region: Region, ranked: u64) -> Address {
  claim if @has_entries(region) and ranked % index_count < @members.size {
    result == @members[ranked % index_count] and region.records.has(result)
  }

  prove if 0 <= @start + index_of(ranked) * entry_size + 8 <= region.bytes.size - 4 {
    block.word(region, @start + index_of(ranked) * entry_size + 8)
      == region.bytes.load_le32(@start + index_of(ranked) * entry_size + 8)
  }

  region.bytes.load_le32(@start + index_of(ranked) * entry_size + 8)
}

inline fn Batch.key(self, region: Region, order: Order, ranked: u64) -> [u8] {
  claim if @can_sort(region, order) and ranked % index_count < @members.size {
    result == entry_of(@pool(region), ranked).key
  }

  order.key(region, @address(region, ranked))
}

fn Batch.link_with(
  edit self,
  edit region: Region,
  order: Order,
  edit ranks: [u64],
) -> ProofOnly<List<Int>> {
  spec is_sound = (old self).is_valid(old region, order.last.run)
    and order.can_read(old region)
    and not (old self).is_empty()
    and (old ranks).size == old @members.size
  claim if is_sound {
    region.is_relinked(old region)
      and region.heap() == (old region).heap()
      and @is_linked(region, old region, result)
  }

  claim if (old self).knows(order) { @knows(order) }

  if ranks.is_empty() { return proof_only([@first]) }
  @sort(region, order, edit ranks)
  spec items = @listed(ranks)
  proof if is_sound { listed_in_order(self, region, order.last.run, ranks) }
  var last = @first
  for i, ranked in ranks {
    invariant if is_sound {
      region.is_relinked(old region) and region.heap() == (old region).heap() and last == items[i]
    }

    invariant if is_sound {
      every j in 0..items.size {
        region.links.get(items[j]) == if j < i { items[j + 1] } else { nowhere }
      }
    }

    invariant if is_sound {
      every at in 0..max_region_size {
        @has(at) or region.links.get(at) == (old region).links.get(at)
      }
    }

    proof if is_sound { entries_kept(self, region, old region) }
    next = @address(region, ranked)

    block.set_link(edit region, last, next)
    last = next
  }

  // The next newcomers are likely to resemble these, and the middle one is no outlier.
  if ranks.size > few {
    @landmark = Landmark.of(@key(region, order, ranks[ranks.size / 2]))
    if order.is_last_key_copied() { @note_last_key(order.last_key()) }
  }

  proof_only(items)
}

// Fills `ranks` with an index for each entry, in the order of their records.
inline fn Batch.sort(self, region: Region, order: Order, edit ranks: [u64]) {
  spec is_sound = @can_sort(region, order)
    and @has_ranks(region, order.last.run)
    and (old ranks).size == @members.size
  spec pool = @pool(region)
  claim if is_sound {
    is_in_order(pool, ranks) and is_permutation(indexes(ranks), range_list(0, ranks.size))
  }

  for i in 0..ranks.size {
    invariant if is_sound {
      every j in 0..i {
        ranks[j] == index_count * grade_of(@landmark, pool[j], order.last.run) + j
      }
    }

    ranks[i] = rank.marked(@stored_rank(region, i), i, false)
  }

  spec unsorted = ranks
  numbers.sort_u64s(edit ranks)
  proof if is_sound { sorted_by_first_ranks(self, region, order, ranks, unsorted) }
  var from = 0
  while next_tie(ranks, from) is some((start, end)) {
    spec before = ranks
    @sort_tied(region, order, edit ranks[start..end])
    proof if is_sound { tie_settled(pool, ranks, before, from, start, end) }
    from = end
  }
}

fn Batch.stored_rank(self, region: Region, index: Index) -> u64 {
  claim result == block.long_word(region, @start + index * entry_size)

  region.bytes.load_le64(@start + index * entry_size)
}

// Many that tie are far from the landmark, so they're ranked again from one of their own.
fn Batch.sort_tied(self, region: Region, order: Order, edit tied: [u64]) {
  spec pool = @pool(region)
  spec is_sound = @can_sort(region, order) and are_tied(pool, old tied)
  claim if is_sound { is_in_order(pool, tied) and has_same_items(tied, old tied) }

  if tied.size <= few { return @sort_by_keys(region, order, edit tied) }
  @sort_afresh(region, order, edit tied, skip: 0)
  var from = 0
  while next_tie(tied, from) is some((start, end)) {
    spec before = tied
    @sort_alike(region, order, edit tied[start..end])
    proof if is_sound { tie_settled(pool, tied, before, from, start, end) }
    from = end
  }
}

// Many that still tie may share more than a landmark holds, so they're ranked by what comes after
// that.
fn Batch.sort_alike(self, region: Region, order: Order, edit alike: [u64]) {
  spec pool = @pool(region)
  spec is_sound = @can_sort(region, order) and are_tied(pool, old alike)
  claim if is_sound {
    is_in_order(pool, alike) and has_same_items(alike, old alike)
  }

  if alike.size <= few { return @sort_by_keys(region, order, edit alike) }
  var shared = @key(region, order, alike[0]), longest = 0
  for i, ranked in alike {
    invariant if is_sound {
      every j in 0..i {
        shared.is_prefix_of(entry_of(pool, alike[j]).key)
          and entry_of(pool, alike[j]).key.size <= longest
      }
    }

    key = @key(region, order, ranked)
    shared = shared.common_prefix(key)
    longest = max(longest, key.size)
  }

  if shared.size == longest {
    prove if is_sound {
      every ranked in alike { entry_of(pool, ranked).key == shared }
    }

    return  // They're all equal.
  }

  prove if is_sound {
    every ranked in alike { entry_of(pool, ranked).key[..shared.size] == shared }
  }

  @sort_afresh(region, order, edit alike, skip: shared.size)
  var from = 0
  while next_tie(alike, from) is some((start, end)) {
    invariant from >= 0
      and if is_sound {
        is_settled(pool, alike, from) and has_same_items(alike, old alike)
      }

    spec before = alike
    @sort_by_keys(region, order, edit alike[start..end])
    proof if is_sound { tie_settled(pool, alike, before, from, start, end) }
    from = end
  }

  proof if is_sound { all_settled(pool, alike, from) }
}

fn Batch.sort_afresh(self, region: Region, order: Order, edit tied: [u64], skip: Size) {
  spec pool = @pool(region)
  spec is_sound =
    @can_sort(region, order) and are_tied(pool, old tied) and start_alike(pool, old tied, skip)
  claim if is_sound { is_settled(pool, tied, 0) and has_same_items(tied, old tied) }

  landmark = Landmark.of(@key(region, order, tied[tied.size / 2])[skip..])
  for i in 0..tied.size {
    invariant if is_sound {
      every j in 0..i { tied[j] == reranked(pool, landmark, (old tied)[j], skip) }
    }

    tied[i] =
      rank.marked(landmark.rank(@key(region, order, tied[i])[skip..]), index_of(tied[i]), false)
  }

  spec unsorted = tied
  numbers.sort_u64s(edit tied)
  proof if is_sound {
    sorted_by_new_ranks(pool, landmark, tied, unsorted, old tied, skip)
  }
}

fn Batch.sort_by_keys(self, region: Region, order: Order, edit tied: [u64]) {
  spec pool = @pool(region)
  spec is_sound = @can_sort(region, order) and are_tied(pool, old tied)
  claim if is_sound { is_in_order(pool, tied) and has_same_items(tied, old tied) }

  prove if is_sound {
    is_strict_weak_order(tied, (a, b) => @is_less(region, order, a, b))
  }

  tied.sort_with((a, b) => @is_less(region, order, a, b))
  proof if is_sound { sorted_by_keys(self, region, order, tied, old tied) }
}

fn Batch.is_less(self, region: Region, order: Order, a: u64, b: u64) -> Bool {
  spec pool = @pool(region)
  claim if @can_sort(region, order)
      and a % index_count < pool.size
      and b % index_count < pool.size {
    result == entry_of(pool, a).key.less(entry_of(pool, b).key)
  }

  order.is_less(region, @address(region, a), @address(region, b))
}

// The next stretch of two or more sorted ranks that tie.
inline fn next_tie(ranks: [u64], from: Size) -> (Size, Size)? {
  claim if result is some((start, end)) {
    is_next_tie(ranks, from, start, end)
  } else {
    has_no_ties(ranks, from, ranks.size - 1)
  }

  var end = from + 1
  while end < ranks.size and not is_tie(ranks[end - 1], ranks[end]) { end += 1 }

  if end >= ranks.size { return none }
  start = end - 1
  while end < ranks.size and is_tie(ranks[start], ranks[end]) { end += 1 }

  (start, end)
}
