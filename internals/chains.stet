// A heap of chains, in the form of a tournament tree at the start of the region.
//
// A chain is a list of records that runs through their links, in the order in which they come out.
// Each has a slot, which describes it, and a leaf, which holds the rank of its first record with
// the slot as its index. Every other node holds the earlier of its two children. The path from a
// leaf to the root is known in advance, so replaying it takes no branch that's hard to predict.

part proofs/tournament

import ./block { Address, Entry, Records, Region, max_region_size, nowhere }
import ./order { Order }
import ./proofs/table { Table }
import ./rank {
  Index, Landmark, grade, grade_of, index_count, index_of, is_tie, vacant, waiting_bit,
}

// The words of a slot. A free slot has no head, and its `length` leads to the next that's free.
const head = 0
const key_size = 4
const length = 8
const top = 12
const slot_size = 16

const node_size = 8
const no_slot = rank.index_count

pub type SlotCount = Int where 2 <= it <= rank.index_count
type Node = Int where 1 <= it < 2 * rank.index_count

// How many records a chain has, and an address that none of them is above.
pub data Extent { length: Size, top: Address, items: ProofOnly<List<Int>> = proof_only([]) }

// Node n's children are 2n and 2n + 1, and the leaves start at `slots`. The root is the lowest node
// that's above all the slots that have been used, and its rank is `winner`.
pub type Chains {
  slots: SlotCount,
  root: Node,
  winner: u64 = vacant,
  used: Int = 0,
  free: Int = no_slot,
  landmark: Landmark,
  ties: Int = 0,  // Since the landmark was chosen.

  // What's stored in the nodes and the slots, and which records the leaves stand for.
  nodes: ProofOnly<Table<Int>> = proof_only(:filled(vacant)),
  words: ProofOnly<Words> = proof_only(unknown_words()),
  entrants: ProofOnly<Entrants> = proof_only(no_entrants(0)),
}

// Nodes 0 and 1 are never stored.
pub fn size_for(slots: SlotCount) -> Size { slots * slot_size + (2 * slots - 2) * node_size }

pub fn Chains.new(edit region: Region, slots: SlotCount) -> Chains {
  require slots.is_power_of_two()

  region.bytes[slots * slot_size..size_for(slots)].fill(0xff)
  Chains { slots, root: slots / 2, landmark: Landmark.of("") }
}

pub fn Chains.is_empty(self) -> Bool { @winner == vacant }

// These describe the record that's due to come out.
pub fn Chains.first_slot(self) -> Index { index_of(@winner) }
pub fn Chains.first(self, region: Region) -> Address { @get(region, @first_slot(), head) }
pub fn Chains.first_key_size(self, region: Region) -> Size { @get(region, @first_slot(), key_size) }
pub fn Chains.first_is_waiting(self) -> Bool { rank.is_waiting(@winner) }

// Returns a slot for a new chain, which then needs `set_head` and `set_extent`.
pub fn Chains.open(edit self, edit region: Region, order: Order) -> Index {
  if @is_empty() {
    (@root, @used, @free) = (@slots / 2, 0, no_slot)
  } else if @free == no_slot and @used == @slots {
    @merge_short_chains(edit region, order)
  }

  @take_slot(edit region)
}

pub fn Chains.set_head(
  edit self,
  edit region: Region,
  order: Order,
  slot: Index,
  at: Address,
  is_waiting: Bool,
) {
  @set(edit region, slot, head, at)
  leaf = @rank_head(edit region, order, slot, is_waiting)
  @replay(edit region, order, slot, leaf)
}

pub fn Chains.set_extent(edit self, edit region: Region, slot: Index, extent: Extent) {
  @set(edit region, slot, length, extent.length)
  @set(edit region, slot, top, extent.top)
}

// Removes the first record. Its block has to be intact until this returns.
pub inline fn Chains.remove_first(edit self, edit region: Region, order: Order) {
  slot = @first_slot()
  first = @get(region, slot, head)
  next = block.link(region, first)
  var leaf = vacant
  if next == nowhere {
    @free_slot(edit region, slot)
  } else {
    // A chain's records are scattered. Asking for each in two early steps hides the cache misses.
    block.prefetch_start(region, block.link(region, next))
    block.prefetch_rest(region, next)
    @set(edit region, slot, head, next)
    @set(edit region, slot, length, @get(region, slot, length) - 1)
    leaf = @rank_head(edit region, order, slot, @first_is_waiting())

    // A chain's keys rise, apart from one fall where the records that have to wait begin.
    if is_tie(leaf, @winner) {
      match order.compare(region, next, first) {
        :equal => return  // The same chain wins again.
        :less => leaf |= waiting_bit
        :greater => {}
      }

      @ties += 1
    } else if leaf < @winner {
      leaf |= waiting_bit
    }
  }

  @replay(edit region, order, slot, leaf)
  if @ties > 4 * @used + 8 { @move_landmark(edit region, order) }
}

// Begins the next run. Every chain has to be waiting for it, so that their order doesn't change.
pub fn Chains.release_all(edit self, edit region: Region) {
  spec is_sound = (old self).is_mirrored(old region)
    and (old self).has_shape()
    and (old self).tree().is_played()
    and (old self).field().are_all_waiting()
    and not (old self).is_empty()
  claim if is_sound { @keeps(region, old region) and @tree().is_played() }
  claim @entrants == Entrants { ..old @entrants, run: (old @entrants).run + 1 }
  claim @winner == old @winner % waiting_bit

  @winner &= ~waiting_bit
  var first = 2 * @root, count = 2
  proof if is_sound { lowest_level(@slots, @root) }
  while first <= @slots {
    invariant if is_sound {
      @keeps(region, old region)
        and is_level(@root, first, count)
        and first.is_power_of_two()
        and first > @root
    }

    invariant if is_sound { (old self).tree().is_released(@nodes, first) }

    proof if is_sound { level_spans(@root, first, count) }
    for node in first..first + count {
      invariant if is_sound {
        @keeps(region, old region) and (old self).tree().is_released(@nodes, node)
      }

      held = @load(region, node)
      prove (held & ~waiting_bit) == held % waiting_bit
      if held != vacant { @store(edit region, node, held & ~waiting_bit) }
    }

    first *= 2
    count *= 2
  }

  @entrants = proof_only(Entrants { ..@entrants, run: @entrants.run + 1 })
  prove if is_sound { first >= 2 * @slots }
  proof if is_sound { all_released(@tree(), (old self).tree()) }
}

// Forgets all the chains.
pub fn Chains.clear(edit self, edit region: Region) {
  region.bytes[@slots * slot_size..size_for(@slots)].fill(0xff)
  @winner = vacant
}

// Unlinks the records at or above an address, without reading the chains that have none.
pub fn Chains.forget_from(edit self, edit region: Region, order: Order, from: Address) {
  if @is_empty() { return }
  for slot in 0..@used {
    if @get(region, slot, head) != nowhere and @get(region, slot, top) >= from {
      var kept = Builder {}, at = @get(region, slot, head)
      while at != nowhere {
        next = block.link(region, at)
        if at < from { kept.add(edit region, at) }
        at = next
      }

      var leaf = vacant
      if kept.first == nowhere {
        @free_slot(edit region, slot)
      } else {
        block.set_link(edit region, kept.last, nowhere)
        @set(edit region, slot, head, kept.first)
        @set_extent(edit region, slot, kept.extent)
        leaf = @rank_head(edit region, order, slot, order.must_wait(order.key(region, kept.first)))
      }

      @store(edit region, @slots + slot, leaf)
    }
  }

  @replay_all(edit region, order)
}

// Links records into a chain. The last one keeps the link that it had.
type Builder {
  first: Address = nowhere,
  last: Address = nowhere,
  extent: Extent = Extent { length: 0, top: nowhere },
}

inline fn Builder.add(edit self, edit region: Region, at: Address) {
  if @first == nowhere { @first = at } else { block.set_link(edit region, @last, at) }
  @last = at
  @extent = Extent { length: @extent.length + 1, top: max(@extent.top, at) }
}

fn Chains.take_slot(edit self, edit region: Region) -> Index {
  if @free != no_slot {
    slot = @free
    @free = @get(region, slot, length)
    return slot
  }

  if @used * @root == @slots {
    @store(edit region, @root, @winner)
    @root /= 2
  }

  @used += 1
  @used - 1
}

fn Chains.free_slot(edit self, edit region: Region, slot: Index) {
  @set(edit region, slot, head, nowhere)
  @set(edit region, slot, length, @free)
  @free = slot
}

// Links the chains of up to twice the mean length into one. That's more than half of them, and it
// leaves alone the long ones that earlier merges made.
fn Chains.merge_short_chains(edit self, edit region: Region, order: Order) {
  var total = 0
  for slot in 0..@slots { total += @get(region, slot, length) }
  min_long_length = 2 * total / @slots + 1
  for slot in 0..@slots {
    if @get(region, slot, length) >= min_long_length { @store(edit region, @slots + slot, vacant) }
  }

  @replay_all(edit region, order)
  is_waiting = @first_is_waiting()
  var merged = Builder {}
  while not @is_empty() {
    next = @first(region)
    @remove_first(edit region, order)
    merged.add(edit region, next)
  }

  for slot in 0..@slots {
    at = @get(region, slot, head)
    if at != nowhere {
      @set_head(edit region, order, slot, at, order.must_wait(order.key(region, at)))
    }
  }

  slot = @take_slot(edit region)
  @set_extent(edit region, slot, merged.extent)
  @set_head(edit region, order, slot, merged.first, is_waiting)
}

// Ranks are sharpest near the landmark, and only those near the first record are ever close calls.
// The caller waits until ties have cost more than this does.
fn Chains.move_landmark(edit self, edit region: Region, order: Order) {
  spec is_sound = (old self).can_play(old region, order) and (old self).tree().is_played()
  claim if is_sound { @keeps(region, old region) and @tree().is_played() }
  claim @words == old @words and @entrants == old @entrants

  if not @is_empty() {
    proof if is_sound {
      leaves_are_stored(@tree())
      prove every slot in 0..@used { is_under(@slots + slot, @root) } by {
        slot_is_inside(@slots, @root, @used, slot)
      }

      prove @tree().has_leaves()
    }

    @landmark = Landmark.of(order.key(region, @first(region)))
    for slot in 0..@used {
      invariant @words == old @words
      invariant if is_sound { @keeps(region, old region) and @tree().is_vacant_outside() }
      invariant if is_sound {
        every other in 0..@slots {
          @nodes.get(@slots + other)
            == if other < slot { @field().leaf(other) } else { (old self).field().leaf(other) }
        }
      }

      proof if is_sound { slot_is_inside(@slots, @root, @used, slot) }
      before = @load(region, @slots + slot)
      if before != vacant {
        leaf = @rank_head(edit region, order, slot, rank.is_waiting(before))
        @store(edit region, @slots + slot, leaf)
      }
    }

    @replay_all(edit region, order)
  }

  @ties = 0
}

// Notes the size of the key at the head of a chain, and returns the rank for its leaf.
inline fn Chains.rank_head(
  edit self,
  edit region: Region,
  order: Order,
  slot: Index,
  is_waiting: Bool,
) -> u64 {
  claim @words == old @words
  claim if (old self).is_mirrored(old region) and slot < @slots { @keeps(region, old region) }
  claim if (old self).is_mirrored(old region)
      and slot < @slots
      and order.can_read(old region)
      and region.records.has(@head(slot)) {
    result
      == rank.rank_of(@landmark, region.records.at(@head(slot)).key)
        + slot
        + if is_waiting { waiting_bit } else { 0 }
  }

  key = order.key(region, @get(region, slot, head))
  (leaf, size) = (rank.marked(@landmark.rank(key), slot, is_waiting), key.size)
  @set(edit region, slot, key_size, size)
  leaf
}

// Sets a leaf, and mends the nodes above it.
inline fn Chains.replay(edit self, edit region: Region, order: Order, slot: Index, leaf: u64) {
  spec is_sound =
    (old self).can_replay(old region, order, slot, leaf) and (old self).tree().is_played()
  claim if is_sound {
    @keeps(region, old region) and @tree().is_played() and @can_play(region, order)
  }

  claim @entrants == (old @entrants).with_slot(slot, leaf != vacant, region.records.at(@head(slot)))

  @entrants = proof_only(@entrants.with_slot(slot, leaf != vacant, region.records.at(@head(slot))))
  proof if is_sound {
    slot_is_inside(@slots, @root, @used, slot)
    leaf_changed(@tree(), (old self).tree(), slot)
  }

  var node = @slots + slot, best = leaf
  root = @root
  while node > root {
    invariant if is_sound { @keeps(region, old region) and @can_play(region, order) }
    invariant if is_sound {
      node < 2 * @slots
        and is_under(node, root)
        and @tree().is_played_below(node)
        and @field().sums_up(node, best)
    }

    spec (earlier_tree, own) = (@tree(), best)
    @store(edit region, node, best)
    prove (node ^ 1) == sibling(node)
    rival = @load(region, node ^ 1)
    proof if is_sound { node_stored(@tree(), earlier_tree, node, best) }
    best = @earlier(region, order, best, rival)
    proof if is_sound { parent_summed(@field(), node, own, rival, best) }
    node >>= 1
  }

  spec crownless = @tree()
  @winner = best
  proof if is_sound { winner_stored(@tree(), crownless) }
}

// Mends every node above the leaves.
fn Chains.replay_all(edit self, edit region: Region, order: Order) {
  spec is_sound = (old self).can_play(old region, order)
    and (old self).tree().has_leaves()
    and (old self).tree().is_vacant_outside()
  claim if is_sound { @keeps(region, old region) and @tree().is_played() }

  var first = @slots / 2, count = @slots / 2 / @root
  proof if is_sound {
    leaves_summed(@tree())
    lowest_level(@slots, @root)
  }

  while count > 0 {
    invariant if is_sound { @keeps(region, old region) and @tree().is_vacant_outside() }
    invariant if is_sound {
      count >= 0
        and 2 * first <= @slots
        and if count == 0 {
          @tree().is_played_from(@root)
        } else {
          is_level(@root, first, count) and @tree().is_played_from(2 * first)
        }
    }

    proof if is_sound { level_spans(@root, first, count) }
    for node in first..first + count {
      invariant if is_sound {
        @keeps(region, old region)
          and @tree().is_vacant_outside()
          and @tree().is_played_from(2 * first)
      }

      invariant if is_sound {
        every done in first..node { @field().sums_up(done, @tree().value(done)) }
      }

      (left, right) = (@load(region, 2 * node), @load(region, 2 * node + 1))
      prove if is_sound {
        is_under(node, @root) and is_under(2 * node, @root) and is_under(2 * node + 1, @root)
      }

      prove if is_sound {
        @field().sums_up(2 * node, left) and @field().sums_up(2 * node + 1, right)
      }

      best = @earlier(region, order, left, right)
      proof if is_sound { parent_summed(@field(), 2 * node, left, right, best) }
      if node == @root { @winner = best } else { @store(edit region, node, best) }
    }

    first /= 2
    count /= 2
  }
}

// The one of two leaves whose record comes first.
inline fn Chains.earlier(edit self, region: Region, order: Order, a: u64, b: u64) -> u64 {
  spec is_sound = (old self).can_play(region, order)
    and (old self).field().is_leaf(a)
    and (old self).field().is_leaf(b)
  claim if is_sound { @field().is_earlier(result, a, b) }

  proof if is_sound and a != vacant and b != vacant {
    rank.grades_decide(@landmark, @field().entry(a), @field().entry(b), @entrants.run)
  }

  if is_tie(a, b) { @break_tie(region, order, a, b) } else { min(a, b) }
}

fn Chains.break_tie(edit self, region: Region, order: Order, a: u64, b: u64) -> u64 {
  spec is_sound = (old self).can_play(region, order)
    and (old self).field().is_leaf(a)
    and (old self).field().is_leaf(b)
  claim if is_sound and grade(a) == grade(b) {
    result == if a != vacant and @field().entry(b).key.less(@field().entry(a).key) { b } else { a }
  }

  if a == vacant { return vacant }
  @ties += 1
  is_second =
    order.is_less(region, @get(region, index_of(b), head), @get(region, index_of(a), head))
  if is_second { b } else { a }
}

fn Chains.address_of(self, node: Node) -> Int { @slots * slot_size + (node - 2) * node_size }

fn Chains.load(self, region: Region, node: Node) -> u64 {
  claim if @is_mirrored(region) and 2 <= node < 2 * @slots { result == @nodes.get(node) }

  region.bytes.load_le64(@address_of(node))
}

fn Chains.store(edit self, edit region: Region, node: Node, value: u64) {
  spec is_sound = (old self).is_mirrored(old region) and 2 <= node < 2 * old @slots
  claim @nodes == (old @nodes).set(node, value) and if is_sound { @keeps(region, old region) }

  at = @address_of(node)
  region.bytes.store_le64(at, value)
  @nodes = proof_only(@nodes.set(node, value))
  proof if is_sound { only_written(@slots, region, old region, at, at + node_size) }
}

fn Chains.get(self, region: Region, slot: Index, word: Int) -> Address {
  claim if @is_mirrored(region) and slot < @slots and @words.get(slot, word) >= 0 {
    result == @words.get(slot, word)
  }

  region.bytes.load_le32(slot * slot_size + word)
}

fn Chains.set(edit self, edit region: Region, slot: Index, word: Int, value: Int) {
  spec is_sound =
    (old self).is_mirrored(old region) and slot < old @slots and (word is 0 | 4 | 8 | 12)
  claim @words == (old @words).set(slot, word, value) and if is_sound { @keeps(region, old region) }

  at = slot * slot_size + word
  region.bytes.store_le32(at, u32(value))
  @words = proof_only(@words.set(slot, word, value))
  proof if is_sound { only_written(@slots, region, old region, at, at + 4) }
}
