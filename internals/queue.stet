// Keeps the held records in the order in which they come out.
//
// A heap with a slot for each record would have to grow into space that records are using, and
// would miss the cache at most of its levels. So newcomers collect in one small heap, and when
// that's full they're linked into a chain that takes a single slot of another. Both heaps are at
// the start of the region.

import ./block { Region }
import ./chain_heap { ChainHeap }
import ./order { Entry, Order }

pub type Queue { pub readonly order: Order, newcomers: ChainHeap, chains: ChainHeap }

// The record that's due to come out, and the heap that it's in.
pub type First { entry: Entry, is_newcomer: Bool }

pub fn First.at(self) -> Int { @entry.at }

// If the first record is waiting for the next run, then so are all the others.
pub fn First.starts_run(self) -> Bool { @entry.is_waiting() }

// The bytes that the heaps take from a region of this size.
pub fn size_for(region_size: Size) -> Int { 2 * slots_for(region_size) * chain_heap.slot_size }

// A full set of new chains has as many records as the region could ever hold. That makes it rare
// for the chains to need merging, and keeps the cost of that to a few steps for each record.
fn slots_for(region_size: Size) -> Size { max(2, (region_size / block.min_size).isqrt()) }

pub fn Queue.new(region_size: Size, take order: Order) -> Queue {
  slots = slots_for(region_size)
  Queue {
    order,
    newcomers: ChainHeap.new(0, slots),
    chains: ChainHeap.new(slots * chain_heap.slot_size, slots),
  }
}

// Forgets the records but not the last key, so any that are added again stay in the same run.
pub fn Queue.clear(edit self) {
  @newcomers.clear()
  @chains.clear()
}

// Adds a record whose link leads nowhere.
pub fn Queue.add(edit self, edit region: Region, at: Int) {
  if @newcomers.is_full() { @chain_newcomers(edit region) }
  @newcomers.push(edit region, @order, @order.entry(region, at))
}

fn Queue.chain_newcomers(edit self, edit region: Region) {
  if @chains.is_full() {
    merged = @chains.merge(edit region, @order)
    @chains.push(edit region, @order, merged)
  }

  chain = @newcomers.merge(edit region, @order)
  @chains.push(edit region, @order, chain)
}

pub fn Queue.first(self, region: Region) -> First? {
  if @newcomers.size == 0 and @chains.size == 0 { return none }
  is_newcomer = @chains.size == 0
    or (@newcomers.size > 0
      and @order.is_before(region, @newcomers.first(region), @chains.first(region)))

  entry = if is_newcomer { @newcomers.first(region) } else { @chains.first(region) }
  First { entry, is_newcomer }
}

// Removes the record that `first` has just returned. Its block has to be intact until this returns.
pub fn Queue.remove(edit self, edit region: Region, first: First) {
  if first.starts_run() {
    @newcomers.release_all(edit region)
    @chains.release_all(edit region)
  }

  // This comes before the heap moves along the chain, where the last key decides the next record's
  // run.
  @order.note_emitted(region, first.at())
  edit heap = if first.is_newcomer { @newcomers } else { @chains }
  heap.remove_first(edit region, @order)
}
