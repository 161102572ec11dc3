// Keeps the held records in the order in which they come out.
//
// A heap with a slot for each record would have to grow into space that records are using, and
// would miss the cache at most of its levels. So newcomers collect in a batch, which takes a single
// slot of the heap. When the batch is full, or its first record is due, it's sorted into a chain
// that keeps that slot. The heap and the batch are both at the start of the region.

part proofs/queue

import ./batch { Batch }
import ./block { Address, Entry, Region, max_region_size }
import ./chains { Chains, no_slot }
import ./order { Order }
import ./rank { Index }

pub type Queue {
  pub readonly order: Order,
  chains: Chains,
  batch: Batch,
  batch_slot: Int = no_slot,
}

pub spec fn Queue.has(self, at: Int) -> Bool { @chains.has(at) or @batch.has(at) }

pub spec fn Queue.is_valid(self, region: Region) -> Bool {
  @is_joined(region) and (@batch.is_empty() or not @batch.is_full())
}

// The record that's due to come out. If it starts a run, then all the others are waiting too.
pub data First { at: Address, key_size: Size, starts_run: Bool }

// The bytes that the queue takes from a region of this size. They grow with the square root of the
// most records that it could hold, as both the size of a batch and the number of chains have to.
pub fn size_for(region_size: Size) -> Int { 24 * max(2, (region_size / block.min_size).isqrt()) }

// The heap takes up to two thirds of those bytes, and the batch has the rest.
pub fn Queue.new(edit region: Region, size: Size, take order: Order) -> Queue {
  require chains.size_for(2) <= size <= region.bytes.size
  claim identical(result.order, order) and every at in 0..max_region_size { not result.has(at) }
  claim if (old region).is_sound()
      and region.records.start == size
      and order.suits(region.records)
      and order.has_last_key()
      and order.last.key.is_empty()
      and order.last.run == 0 {
    result.is_valid(region) and region.is_relinked(old region)
  }

  var slots = 2
  while slots < rank.index_count and 3 * chains.size_for(2 * slots) <= 2 * size { slots *= 2 }
  start = chains.size_for(slots)
  Queue {
    order,
    chains: Chains.new(edit region, slots),
    batch: Batch.new(start, min((size - start) / batch.entry_size, rank.index_count - 1)),
  }
}

// Forgets the records but not the last key, so any that are added again stay in the same run.
pub fn Queue.clear(edit self, edit region: Region) {
  claim if (old self).is_valid(old region) { @is_valid(region) and region.is_relinked(old region) }
  claim every at in 0..max_region_size { not @has(at) }

  @chains.clear(edit region)
  @batch.clear()
  @batch_slot = no_slot
}

// The same, for just the records at or above an address.
pub fn Queue.forget_from(edit self, edit region: Region, from: Address) {
  spec is_sound = (old self).is_valid(old region)
  claim if is_sound { @is_valid(region) and region.is_relinked(old region) }
  claim if is_sound {
    every at in 0..max_region_size { @has(at) == ((old self).has(at) and at < from) }
  }

  if not @batch.is_empty() { @chain_batch(edit region) }
  @chains.forget_from(edit region, @order, from)
}

// Records can't be ranked, added or moved after a removal until this has been called.
pub inline fn Queue.settle(edit self, edit region: Region) {
  claim identical(region, old region)
    and @order.is_last_key_copied()
    and @has_same_records(old self)
  claim if (old self).is_valid(region) and (old @order).can_recover(region) { @is_valid(region) }

  if not @order.is_last_key_copied() { @copy_last_key(edit region) }
}

// The rank to add a record with, given its key. It's good until the queue next changes.
pub inline fn Queue.rank(self, key: [u8]) -> u64 {
  claim if @batch.knows(@order) and @order.is_last_key_copied() {
    @is_ranked(result, @order.entry_for([], key))
  }

  @batch.rank(@order, key)
}

// Adds a record whose link leads nowhere.
pub inline fn Queue.add(edit self, edit region: Region, at: Address, ranked: u64) {
  spec is_sound = (old self).is_valid(old region) and (old self).can_add(old region, at, ranked)
  claim if is_sound { @is_valid(region) and region.is_relinked(old region) }
  claim if is_sound {
    every other in 0..max_region_size { @has(other) == (other == at or (old self).has(other)) }
  }

  is_first = @batch.add(edit region, @order, at, ranked)
  proof if is_sound {
    chains.chains_kept(@chains, region, old region, no_slot)
    batch.members_of(old @batch, old region, @order.last.run)
  }

  if is_first { @head_batch(edit region, at, ranked) }
  prove if is_sound { @is_joined(region) and not @batch.is_empty() }
  if @batch.is_full() { @chain_batch(edit region) }
}

pub inline fn Queue.first(self, region: Region) -> First? {
  claim if @is_valid(region) {
    if result is some(first) {
      @is_due(region, first)
    } else {
      every at in 0..max_region_size { not @has(at) }
    }
  }

  proof if @is_valid(region) { first_is_least(self, region) }
  if @chains.is_empty() { return none }
  First {
    at: @chains.first(region),
    key_size: @chains.first_key_size(region),
    starts_run: @chains.first_is_waiting(),
  }
}

// Removes the record that `first` has just returned. Its block has to be intact until this returns.
pub inline fn Queue.remove(edit self, edit region: Region, first: First) {
  spec is_sound = (old self).is_valid(old region)
    and (old self).has_all(old region)
    and (old self).is_due(old region, first)
  claim if is_sound { @is_valid(region) and region.is_relinked(old region) }
  claim if is_sound {
    every at in 0..max_region_size { @has(at) == ((old self).has(at) and at != first.at) }
  }

  claim @order.last == region.records.at(first.at)
    and if is_sound { @order.was_left_at(region, first.at) }

  proof if is_sound { first_is_least(self, region) }
  if first.starts_run { @start_run(edit region) }
  if @chains.first_slot() == @batch_slot { @chain_batch(edit region) }
  prove if is_sound {
    @is_ready_for(region, first.at) and region.records.is_first(first.at)
  }

  @order.note_emitted(region, first.at)
  spec noted = region
  proof if is_sound { first_is_chained(self, region, first.at) }
  @chains.remove_first(edit region, @order)
  proof if is_sound {
    batch.batch_kept(@batch, region, noted, @order.last.run)
    block.same_body(region, noted, first.at)
    prove @chains.is_valid(region) and @has_batch_slot()
  }
}

fn Queue.copy_last_key(edit self, edit region: Region) {
  claim identical(region, old region)
    and @order.is_last_key_copied()
    and @has_same_records(old self)
  claim if (old self).is_valid(region) and (old @order).can_recover(region) { @is_valid(region) }

  @order.copy_last_key(edit region)
  @batch.note_last_key(@order.last_key())
}

fn Queue.start_run(edit self, edit region: Region) {
  spec is_sound = (old self).is_valid(old region) and (old self).are_all_waiting(old region)
  claim if is_sound {
    @has_parts(region, @order.last.run + 1)
      and @has_batch_slot()
      and @batch.is_empty()
      and region.is_relinked(old region)
  }

  claim if is_sound {
    @has_same_records(old self)
      and @chains.first_head() == (old @chains).first_head()
      and not @chains.is_empty()
  }

  // Sorting the batch now saves changing each of its ranks.
  if not @batch.is_empty() { @chain_batch(edit region) }
  spec chained = region
  proof if is_sound { chains.all_are_waiting(@chains, region) }

  @chains.release_all(edit region)
  proof if is_sound {
    batch.emptied(@batch, region, @order.last.run + 1, @batch, chained, @order.last.run)
  }
}

fn Queue.head_batch(edit self, edit region: Region, at: Address, ranked: u64) {
  spec is_sound = (old self).has_new_first(old region, at, ranked)
  claim if is_sound {
    @is_joined(region) and region.is_relinked(old region) and @has_same_records(old self)
  }

  proof if is_sound {
    batch.members_of(@batch, region, @order.last.run)
    if @batch_slot != no_slot { chains.slot_in_use(@chains, region, @batch_slot) }
  }

  if @batch_slot == no_slot { @batch_slot = @chains.open(edit region, @order) }
  @chains.set_head(edit region, @order, @batch_slot, at, rank.is_waiting(ranked))
  proof if is_sound {
    batch.batch_kept(@batch, region, old region, @order.last.run)
  }
}

fn Queue.chain_batch(edit self, edit region: Region) {
  spec is_sound = (old self).is_joined(old region) and not (old @batch).is_empty()
  claim if is_sound {
    @is_joined(region) and region.is_relinked(old region) and @has_same_records(old self)
  }

  claim @batch.is_empty() and if is_sound { @chains.first_head() == (old @chains).first_head() }

  proof if is_sound { chains.slot_in_use(@chains, region, @batch_slot) }
  chain = @batch.link(edit region, @order)
  spec linked = region
  proof if is_sound {
    block.heap_in_parts(region, old region, @batch.start)
    chains.chains_kept(@chains, region, old region, @batch_slot)
    prove @chains.can_list(region, @batch_slot, chain)
  }

  @chains.set_extent(edit region, @batch_slot, chain)
  @batch_slot = no_slot
  proof if is_sound {
    batch.emptied(@batch, region, @order.last.run, @batch, linked, @order.last.run)
  }
}
