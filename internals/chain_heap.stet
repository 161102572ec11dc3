// A binary heap whose slots are in the region. Each entry is the first record of a chain, which is
// a sorted list that runs through the records' links. A record on its own is a chain of one.

import ./block { Region, nowhere }
import ./order { Entry, Order }

// A slot holds a rank of eight bytes and an address of four.
pub const slot_size = 12

pub type ChainHeap { start: Size, capacity: Size, pub readonly size: Size }

pub fn ChainHeap.new(start: Size, capacity: Size) -> ChainHeap {
  ChainHeap { start, capacity, size: 0 }
}

pub fn ChainHeap.is_full(self) -> Bool { @size == @capacity }

pub fn ChainHeap.clear(edit self) { @size = 0 }

pub fn ChainHeap.first(self, region: Region) -> Entry {
  require @size > 0

  @get(region, 0)
}

pub fn ChainHeap.push(edit self, edit region: Region, order: Order, chain: Entry) {
  require not @is_full()

  @size += 1
  @sift_up(edit region, order, @size - 1, chain)
}

// Removes the first record, and leaves the rest of its chain in the heap.
pub fn ChainHeap.remove_first(edit self, edit region: Region, order: Order) {
  next = block.link(region, @first(region).at)
  if next != nowhere {
    prefetch_successor(region, next)
    @replace_first(edit region, order, order.entry(region, next))
  } else {
    @size -= 1
    @replace_first(edit region, order, @get(region, @size))
  }
}

// Empties the heap by linking all of its records into one chain.
pub fn ChainHeap.merge(edit self, edit region: Region, order: Order) -> Entry {
  head = @first(region)
  @remove_first(edit region, order)
  var tail = head.at
  while @size > 0 {
    next = @first(region).at
    @remove_first(edit region, order)
    block.set_link(edit region, tail, next)
    tail = next
  }

  head
}

// Begins the next run. Every entry has to be waiting for it, so that their order doesn't change.
pub fn ChainHeap.release_all(self, edit region: Region) {
  for slot in 0..@size { @set(edit region, slot, @get(region, slot).released()) }
}

// A chain's records are scattered. Asking for each one a step early hides the cache miss.
fn prefetch_successor(region: Region, at: Int) {
  region.bytes.prefetch(block.link(region, at) + block.header_size)
}

// The new entry usually belongs near the bottom. So this moves the vacancy all the way down, at one
// comparison a level and with no branch to mispredict, and then lets the entry rise. Each step
// waits for the one before it, so it counts in bytes and not in slots, which saves a
// multiplication.
inline fn ChainHeap.replace_first(self, edit region: Region, order: Order, entry: Entry) {
  start = @start
  end = start + @size * slot_size
  var vacant = start, child = start + slot_size
  while child < end {
    if child + slot_size < end {
      is_right = order.is_before(region, load(region, child + slot_size), load(region, child))
      child += Int(is_right) * slot_size
    }

    store(edit region, vacant, load(region, child))
    vacant = child
    child = 2 * child - start + slot_size
  }

  @sift_up(edit region, order, (vacant - start) / slot_size, entry)
}

inline fn ChainHeap.sift_up(
  self,
  edit region: Region,
  order: Order,
  from_slot: Size,
  entry: Entry,
) {
  var vacant = from_slot
  while vacant > 0 {
    parent = (vacant - 1) / 2
    above = @get(region, parent)
    if not order.is_before(region, entry, above) { break }
    @set(edit region, vacant, above)
    vacant = parent
  }

  @set(edit region, vacant, entry)
}

fn ChainHeap.get(self, region: Region, slot: Size) -> Entry {
  load(region, @start + slot * slot_size)
}

fn ChainHeap.set(self, edit region: Region, slot: Size, entry: Entry) {
  store(edit region, @start + slot * slot_size, entry)
}

fn load(region: Region, at: Int) -> Entry {
  Entry { rank: region.bytes.load_le64(at), at: region.bytes.load_le32(at + 8) }
}

fn store(edit region: Region, at: Int, entry: Entry) {
  region.bytes.store_le64(at, entry.rank)
  region.bytes.store_le32(at + 8, entry.at)
}
