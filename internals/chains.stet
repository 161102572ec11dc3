// A heap of chains, in the form of a tournament tree at the start of the region.
//
// A chain is a list of records that runs through their links, in the order in which they come out.
// Each has a slot, which describes it, and a leaf, which holds the rank of its first record with
// the slot as its index. Every other node holds the earlier of its two children. The path from a
// leaf to the root is known in advance, so replaying it takes no branch that's hard to predict.

import ./block { Address, Region, nowhere }
import ./order { Order }
import ./rank { Index, Landmark, index_of, is_tie, vacant, waiting_bit }

// The words of a slot. A free slot has no head, and its `length` leads to the next that's free.
const head = 0
const key_size = 4
const length = 8
const top = 12
const slot_size = 16

const node_size = 8
const no_slot = rank.index_count

pub type SlotCount = Int where 2 <= it <= rank.index_count
type Node = Int where 1 <= it < 2 * rank.index_count

// How many records a chain has, and an address that none of them is above.
pub data Extent { length: Size, top: Address, items: ProofOnly<List<Int>> = proof_only([]) }

// Node n's children are 2n and 2n + 1, and the leaves start at `slots`. The root is the lowest node
// that's above all the slots that have been used, and its rank is `winner`.
pub type Chains {
  slots: SlotCount,
  root: Node,
  winner: u64 = vacant,
  used: Int = 0,
  free: Int = no_slot,
  landmark: Landmark,
  ties: Int = 0,  // Since the landmark was chosen.
}

// Nodes 0 and 1 are never stored.
pub fn size_for(slots: SlotCount) -> Size { slots * slot_size + (2 * slots - 2) * node_size }

pub fn Chains.new(edit region: Region, slots: SlotCount) -> Chains {
  require slots.is_power_of_two()

  region.bytes[slots * slot_size..size_for(slots)].fill(0xff)
  Chains { slots, root: slots / 2, landmark: Landmark.of("") }
}

pub fn Chains.is_empty(self) -> Bool { @winner == vacant }

// These describe the record that's due to come out.
pub fn Chains.first_slot(self) -> Index { index_of(@winner) }
pub fn Chains.first(self, region: Region) -> Address { get(region, @first_slot(), head) }
pub fn Chains.first_key_size(self, region: Region) -> Size { get(region, @first_slot(), key_size) }
pub fn Chains.first_is_waiting(self) -> Bool { rank.is_waiting(@winner) }

// Returns a slot for a new chain, which then needs `set_head` and `set_extent`.
pub fn Chains.open(edit self, edit region: Region, order: Order) -> Index {
  if @is_empty() {
    (@root, @used, @free) = (@slots / 2, 0, no_slot)
  } else if @free == no_slot and @used == @slots {
    @merge_short_chains(edit region, order)
  }

  @take_slot(edit region)
}

pub fn Chains.set_head(
  edit self,
  edit region: Region,
  order: Order,
  slot: Index,
  at: Address,
  is_waiting: Bool,
) {
  set(edit region, slot, head, at)
  leaf = @rank_head(edit region, order, slot, is_waiting)
  @replay(edit region, order, slot, leaf)
}

pub fn Chains.set_extent(self, edit region: Region, slot: Index, extent: Extent) {
  set(edit region, slot, length, extent.length)
  set(edit region, slot, top, extent.top)
}

// Removes the first record. Its block has to be intact until this returns.
pub inline fn Chains.remove_first(edit self, edit region: Region, order: Order) {
  slot = @first_slot()
  first = get(region, slot, head)
  next = block.link(region, first)
  var leaf = vacant
  if next == nowhere {
    @free_slot(edit region, slot)
  } else {
    // A chain's records are scattered. Asking for each in two early steps hides the cache misses.
    block.prefetch_start(region, block.link(region, next))
    block.prefetch_rest(region, next)
    set(edit region, slot, head, next)
    set(edit region, slot, length, get(region, slot, length) - 1)
    leaf = @rank_head(edit region, order, slot, @first_is_waiting())

    // A chain's keys rise, apart from one fall where the records that have to wait begin.
    if is_tie(leaf, @winner) {
      match order.compare(region, next, first) {
        :equal => return  // The same chain wins again.
        :less => leaf |= waiting_bit
        :greater => {}
      }

      @ties += 1
    } else if leaf < @winner {
      leaf |= waiting_bit
    }
  }

  @replay(edit region, order, slot, leaf)
  if @ties > 4 * @used + 8 { @move_landmark(edit region, order) }
}

// Begins the next run. Every chain has to be waiting for it, so that their order doesn't change.
pub fn Chains.release_all(edit self, edit region: Region) {
  @winner &= ~waiting_bit
  var first = 2 * @root, count = 2
  while first <= @slots {
    for node in first..first + count {
      held = @load(region, node)
      if held != vacant { @store(edit region, node, held & ~waiting_bit) }
    }

    first *= 2
    count *= 2
  }
}

// Forgets all the chains.
pub fn Chains.clear(edit self, edit region: Region) {
  region.bytes[@slots * slot_size..size_for(@slots)].fill(0xff)
  @winner = vacant
}

// Unlinks the records at or above an address, without reading the chains that have none.
pub fn Chains.forget_from(edit self, edit region: Region, order: Order, from: Address) {
  if @is_empty() { return }
  for slot in 0..@used {
    if get(region, slot, head) != nowhere and get(region, slot, top) >= from {
      var kept = Builder {}, at = get(region, slot, head)
      while at != nowhere {
        next = block.link(region, at)
        if at < from { kept.add(edit region, at) }
        at = next
      }

      var leaf = vacant
      if kept.first == nowhere {
        @free_slot(edit region, slot)
      } else {
        block.set_link(edit region, kept.last, nowhere)
        set(edit region, slot, head, kept.first)
        @set_extent(edit region, slot, kept.extent)
        leaf = @rank_head(edit region, order, slot, order.must_wait(order.key(region, kept.first)))
      }

      @store(edit region, @slots + slot, leaf)
    }
  }

  @replay_all(edit region, order)
}

// Links records into a chain. The last one keeps the link that it had.
type Builder {
  first: Address = nowhere,
  last: Address = nowhere,
  extent: Extent = Extent { length: 0, top: nowhere },
}

inline fn Builder.add(edit self, edit region: Region, at: Address) {
  if @first == nowhere { @first = at } else { block.set_link(edit region, @last, at) }
  @last = at
  @extent = Extent { length: @extent.length + 1, top: max(@extent.top, at) }
}

fn Chains.take_slot(edit self, edit region: Region) -> Index {
  if @free != no_slot {
    slot = @free
    @free = get(region, slot, length)
    return slot
  }

  if @used * @root == @slots {
    @store(edit region, @root, @winner)
    @root /= 2
  }

  @used += 1
  @used - 1
}

fn Chains.free_slot(edit self, edit region: Region, slot: Index) {
  set(edit region, slot, head, nowhere)
  set(edit region, slot, length, @free)
  @free = slot
}

// Links the chains of up to twice the mean length into one. That's more than half of them, and it
// leaves alone the long ones that earlier merges made.
fn Chains.merge_short_chains(edit self, edit region: Region, order: Order) {
  var total = 0
  for slot in 0..@slots { total += get(region, slot, length) }
  min_long_length = 2 * total / @slots + 1
  for slot in 0..@slots {
    if get(region, slot, length) >= min_long_length { @store(edit region, @slots + slot, vacant) }
  }

  @replay_all(edit region, order)
  is_waiting = @first_is_waiting()
  var merged = Builder {}
  while not @is_empty() {
    next = @first(region)
    @remove_first(edit region, order)
    merged.add(edit region, next)
  }

  for slot in 0..@slots {
    at = get(region, slot, head)
    if at != nowhere {
      @set_head(edit region, order, slot, at, order.must_wait(order.key(region, at)))
    }
  }

  slot = @take_slot(edit region)
  @set_extent(edit region, slot, merged.extent)
  @set_head(edit region, order, slot, merged.first, is_waiting)
}

// Ranks are sharpest near the landmark, and only those near the first record are ever close calls.
// The caller waits until ties have cost more than this does.
fn Chains.move_landmark(edit self, edit region: Region, order: Order) {
  if not @is_empty() {
    @landmark = Landmark.of(order.key(region, @first(region)))
    for slot in 0..@used {
      before = @load(region, @slots + slot)
      if before != vacant {
        leaf = @rank_head(edit region, order, slot, rank.is_waiting(before))
        @store(edit region, @slots + slot, leaf)
      }
    }

    @replay_all(edit region, order)
  }

  @ties = 0
}

// Notes the size of the key at the head of a chain, and returns the rank for its leaf.
inline fn Chains.rank_head(
  self,
  edit region: Region,
  order: Order,
  slot: Index,
  is_waiting: Bool,
) -> u64 {
  key = order.key(region, get(region, slot, head))
  (leaf, size) = (@landmark.rank(key) | u64(slot) | (u64(Int(is_waiting)) << 63), key.size)
  set(edit region, slot, key_size, size)
  leaf
}

// Sets a leaf, and mends the nodes above it.
inline fn Chains.replay(edit self, edit region: Region, order: Order, slot: Index, leaf: u64) {
  var node = @slots + slot, best = leaf
  root = @root
  while node > root {
    @store(edit region, node, best)
    rival = @load(region, node ^ 1)
    if is_tie(best, rival) {
      best = @break_tie(region, order, best, rival)
    } else {
      best = min(best, rival)
    }

    node >>= 1
  }

  @winner = best
}

// Mends every node above the leaves.
fn Chains.replay_all(edit self, edit region: Region, order: Order) {
  var first = @slots / 2, count = @slots / 2 / @root
  while count > 0 {
    for node in first..first + count {
      (left, right) = (@load(region, 2 * node), @load(region, 2 * node + 1))
      best = if is_tie(left, right) {
        @break_tie(region, order, left, right)
      } else {
        min(left, right)
      }

      if node == @root { @winner = best } else { @store(edit region, node, best) }
    }

    first /= 2
    count /= 2
  }
}

fn Chains.break_tie(edit self, region: Region, order: Order, a: u64, b: u64) -> u64 {
  if a == vacant { return vacant }
  @ties += 1
  is_second = order.is_less(region, get(region, index_of(b), head), get(region, index_of(a), head))
  if is_second { b } else { a }
}

fn Chains.address_of(self, node: Node) -> Int { @slots * slot_size + (node - 2) * node_size }

fn Chains.load(self, region: Region, node: Node) -> u64 {
  region.bytes.load_le64(@address_of(node))
}

fn Chains.store(self, edit region: Region, node: Node, value: u64) {
  region.bytes.store_le64(@address_of(node), value)
}

fn get(region: Region, slot: Index, word: Int) -> Address {
  region.bytes.load_le32(slot * slot_size + word)
}

fn set(edit region: Region, slot: Index, word: Int, value: Int) {
  region.bytes.store_le32(slot * slot_size + word, u32(value))
}
