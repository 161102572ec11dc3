// Keeps the held records in the order in which they come out.
//
// A heap with a slot for each record would have to grow into space that records are using, and
// would miss the cache at most of its levels. So newcomers collect in a batch, which takes a single
// slot of the heap. When the batch is full, or its first record is due, it's sorted into a chain
// that keeps that slot. The heap and the batch are both at the start of the region.

import ./batch { Batch }
import ./block { Address, Region }
import ./chains { Chains }
import ./order { Order }
import ./rank { Index }

pub type Queue { order: Order, chains: Chains, batch: Batch, batch_slot: Int = no_slot }

const no_slot = -1

// The record that's due to come out. If it starts a run, then all the others are waiting too.
pub data First { at: Address, key_size: Size, starts_run: Bool }

// The bytes that the queue takes from a region of this size. They grow with the square root of the
// most records that it could hold, as both the size of a batch and the number of chains have to.
pub fn size_for(region_size: Size) -> Int { 24 * max(2, (region_size / block.min_size).isqrt()) }

// The heap takes up to two thirds of those bytes, and the batch has the rest.
pub fn Queue.new(edit region: Region, size: Size, take order: Order) -> Queue {
  require chains.size_for(2) <= size <= region.bytes.size

  var slots = 2
  while slots < rank.index_count and 3 * chains.size_for(2 * slots) <= 2 * size { slots *= 2 }
  start = chains.size_for(slots)
  Queue {
    order,
    chains: Chains.new(edit region, slots),
    batch: Batch.new(start, min((size - start) / batch.entry_size, rank.index_count - 1)),
  }
}

// Forgets the records but not the last key, so any that are added again stay in the same run.
pub fn Queue.clear(edit self, edit region: Region) {
  @chains.clear(edit region)
  @batch.clear()
  @batch_slot = no_slot
}

// The same, for just the records at or above an address.
pub fn Queue.forget_from(edit self, edit region: Region, from: Address) {
  if not @batch.is_empty() { @chain_batch(edit region) }
  @chains.forget_from(edit region, @order, from)
}

// Records can't be ranked, added or moved after a removal until this has been called.
pub inline fn Queue.settle(edit self, edit region: Region) {
  if not @order.is_last_key_copied() { @copy_last_key(edit region) }
}

// The rank to add a record with. It's good until the queue next changes.
pub inline fn Queue.rank(self, record: [u8]) -> u64 { @batch.rank(@order, @order.key_in(record)) }

// Adds a record whose link leads nowhere.
pub inline fn Queue.add(edit self, edit region: Region, at: Address, ranked: u64) {
  if @batch.add(edit region, @order, at, ranked) { @head_batch(edit region, at, ranked) }
  if @batch.is_full() { @chain_batch(edit region) }
}

pub inline fn Queue.first(self, region: Region) -> First? {
  if @chains.is_empty() { return none }
  First {
    at: @chains.first(region),
    key_size: @chains.first_key_size(region),
    starts_run: @chains.first_is_waiting(),
  }
}

// Removes the record that `first` has just returned. Its block has to be intact until this returns.
pub inline fn Queue.remove(edit self, edit region: Region, first: First) {
  if first.starts_run { @start_run(edit region) }
  if @chains.first_slot() == @batch_slot { @chain_batch(edit region) }
  @order.note_emitted(region, first.at)
  @chains.remove_first(edit region, @order)
}

fn Queue.copy_last_key(edit self, edit region: Region) {
  @order.copy_last_key(edit region)
  @batch.note_last_key(@order.last_key())
}

fn Queue.start_run(edit self, edit region: Region) {
  // Sorting the batch now saves changing each of its ranks.
  if not @batch.is_empty() { @chain_batch(edit region) }
  @chains.release_all(edit region)
}

fn Queue.head_batch(edit self, edit region: Region, at: Address, ranked: u64) {
  if @batch_slot == no_slot { @batch_slot = @chains.open(edit region, @order) }
  @chains.set_head(edit region, @order, @batch_slot, at, rank.is_waiting(ranked))
}

fn Queue.chain_batch(edit self, edit region: Region) {
  chain = @batch.link(edit region, @order)
  @chains.set_extent(edit region, @batch_slot, chain)
  @batch_slot = no_slot
}
