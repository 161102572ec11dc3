// A heap of chains, in the form of a tournament tree at the start of the region.
//
// A chain is a list of records that runs through their links, in the order in which they come out.
// Each has a slot, which describes it, and a leaf, which holds the rank of its first record with
// the slot as its index. Every other node holds the earlier of its two children. The path from a
// leaf to the root is known in advance, so replaying it takes no branch that's hard to predict.

part proofs/chains, proofs/tournament

import ./block { Address, Entry, Records, Region, max_region_size, nowhere }
import ./order { Order }
import ./proofs/table { Numbers, Table }
import ./rank {
  Index, Landmark, grade, grade_of, index_count, index_of, is_tie, vacant, waiting_bit,
}
import ./verdicts { Verdicts }

// The words of a slot. A free slot has no head, and its `length` leads to the next that's free.
const head = 0
const key_size = 4
const length = 8
const top = 12
const slot_size = 16

const node_size = 8
const no_slot = rank.index_count

pub type SlotCount = Int where 2 <= it <= rank.index_count
type Node = Int where 1 <= it < 2 * rank.index_count

// How many records a chain has, and an address that none of them is above.
pub data Extent { length: Size, top: Address, items: ProofOnly<List<Int>> = proof_only([]) }

// Node n's children are 2n and 2n + 1, and the leaves start at `slots`. The root is the lowest node
// that's above all the slots that have been used, and its rank is `winner`.
pub type Chains {
  slots: SlotCount,
  root: Node,
  winner: u64 = vacant,
  used: Int = 0,
  free: Int = no_slot,
  landmark: Landmark,
  ties: Int = 0,        // Since the landmark was chosen.
  head_bytes: Int = 0,  // The total length of the records that were ranked then.
  verdicts: Verdicts = Verdicts.new(),

  // What's stored in the nodes and the slots, and which records the leaves stand for.
  nodes: ProofOnly<Numbers> = proof_only(:filled(vacant)),
  words: ProofOnly<Words> = proof_only(unknown_words()),
  entrants: ProofOnly<Entrants> = proof_only(no_entrants(0)),

  // The records of each chain, and the slots that are free, the last of which is taken first.
  lists: ProofOnly<Lists> = proof_only(no_lists()),
  free_slots: ProofOnly<List<Int>> = proof_only([]),
}

// Each chain is sorted and is in the tournament, and no record is in two places.
pub spec fn Chains.is_valid(self, region: Region) -> Bool { @is_valid_but(region, no_slot) }

// The same, while the links of one slot's records are being changed.
pub spec fn Chains.is_valid_but(self, region: Region, slot: Int) -> Bool {
  @is_consistent(region, slot) and @are_all_in()
}

pub spec fn Chains.can_use(self, region: Region, order: Order) -> Bool {
  order.suits(region.records) and @run() == order.last.run
}

pub spec fn Chains.run(self) -> Int { @entrants.run }
pub spec fn Chains.items(self, slot: Int) -> [Int] { @lists.items.get(slot) }
pub spec fn Chains.slot_of(self, at: Int) -> Int { @lists.owners.get(at) }
pub spec fn Chains.has(self, at: Int) -> Bool { @slot_of(at) != no_slot }

pub spec fn Chains.is_open(self, slot: Int) -> Bool {
  0 <= slot < @used and not @free_slots.has(slot)
}

pub spec fn Chains.has_same_records(self, earlier: Chains) -> Bool {
  every at in 0..max_region_size { @has(at) == earlier.has(at) }
}

// No link has changed but those of its own records.
pub spec fn Chains.relinks_its_own(self, now: Region, was: Region) -> Bool {
  every at in 0..max_region_size { @has(at) or now.links.get(at) == was.links.get(at) }
}

// Nodes 0 and 1 are never stored.
pub fn size_for(slots: SlotCount) -> Size { slots * slot_size + (2 * slots - 2) * node_size }

pub fn Chains.new(edit region: Region, slots: SlotCount) -> Chains {
  require slots.is_power_of_two()
  claim result.end() == size_for(slots)
    and result.run() == 0
    and every at: Int { not result.has(at) }
  claim if (old region).is_sound() and result.end() <= region.records.start {
    result.is_valid(region) and result.spares(region, old region)
  }

  vacate(edit region, slots)
  Chains { slots, root: slots / 2, landmark: Landmark.of("") }
}

// Makes every node vacant.
fn vacate(edit region: Region, slots: SlotCount) {
  spec end = end_of_nodes(slots)
  claim if (old region).is_sound() and end <= region.records.start {
    region.is_relinked(old region)
      and region.area(end, region.records.start) == (old region).area(end, region.records.start)
      and mirrors(slots, :filled(vacant), unknown_words(), region)
  }

  region.bytes[slots * slot_size..size_for(slots)].fill(0xff)
}

pub fn Chains.is_empty(self) -> Bool { @winner == vacant }

// These describe the record that's due to come out.
pub fn Chains.first_slot(self) -> Index { index_of(@winner) }

pub fn Chains.first(self, region: Region) -> Address {
  claim if @is_consistent(region, no_slot) and not @is_empty() { result == @first_head() }

  proof if @is_consistent(region, no_slot) { winner_is_first(self, region) }
  @get(region, @first_slot(), head)
}

pub spec fn Chains.first_head(self) -> Int { @head(@winner % index_count) }

pub fn Chains.first_key_size(self, region: Region) -> Size { @get(region, @first_slot(), key_size) }
pub fn Chains.first_is_waiting(self) -> Bool { rank.is_waiting(@winner) }

// Returns a slot for a new chain, which then needs `set_head`.
pub fn Chains.open(edit self, edit region: Region, order: Order) -> Index {
  spec is_sound = (old self).is_valid(old region)
    and (old self).can_use(old region, order)
    and order.has_last_key()
  claim if is_sound {
    @is_valid(region) and @spares(region, old region) and @run() == (old self).run()
  }

  claim if is_sound {
    @has_same_records(old self)
      and @relinks_its_own(region, old region)
      and @is_open(result)
      and @items(result).is_empty()
  }

  if @is_empty() {
    (@root, @used, @free) = (@slots / 2, 0, no_slot)
    @free_slots = proof_only([])
    proof if is_sound { restarted(self, old self, region) }
  } else if @free == no_slot and @used == @slots {
    @merge_short_chains(edit region, order)
  }

  @take_slot(edit region)
}

// Makes a slot's chain just this record, whose link leads nowhere.
pub fn Chains.set_head(
  edit self,
  edit region: Region,
  order: Order,
  slot: Index,
  at: Address,
  is_waiting: Bool,
) {
  spec is_sound = (old self).is_valid(old region)
    and (old self).can_use(old region, order)
    and (old self).is_open(slot)
    and (old region).records.has(at)
    and (old region).links.get(at) == nowhere
    and not (old self).has(at)
    and is_waiting == ((old region).records.at(at).run > order.last.run)
  claim if is_sound {
    @is_valid(region)
      and @spares(region, old region)
      and @run() == (old self).run()
      and @items(slot) == [Int(at)]
  }

  claim if is_sound {
    every other in 0..max_region_size {
      @has(other)
        == (other == at or (old self).has(other) and not (old self).items(slot).has(other))
    }
  }

  extent = Extent { length: 1, top: at, items: proof_only([Int(at)]) }
  @put_chain(edit region, slot, at, extent)
  @enter(edit region, order, slot, is_waiting)
}

// Says what has been linked behind a chain's head.
pub fn Chains.set_extent(edit self, edit region: Region, slot: Index, extent: Extent) {
  spec is_sound = (old self).is_valid_but(old region, slot)
    and (old self).can_list(old region, slot, extent)
    and (old self).items(slot).size == 1
    and (old self).items(slot)[0] == extent.items[0]
  claim if is_sound { @is_valid(region) and @spares(region, old region) }
  claim if is_sound {
    every at in 0..max_region_size { @has(at) == ((old self).has(at) or extent.items.has(at)) }
  }

  claim if is_sound { @first_head() == (old self).first_head() }

  proof if is_sound { chain_of(self, region, slot, slot) }
  @put_chain(edit region, slot, @get(region, slot, head), extent)
}

// Removes the first record. Its block has to be intact until this returns.
pub inline fn Chains.remove_first(edit self, edit region: Region, order: Order) {
  spec is_sound = (old self).is_consistent(old region, no_slot)
    and (old self).can_use(old region, order)
    and not (old self).is_empty()
  spec removed = (old self).first_head()
  claim if is_sound {
    @is_consistent(region, no_slot) and @spares(region, old region) and @run() == (old self).run()
  }

  claim if is_sound {
    @is_without_first(old self) and (not @is_empty() or region.links.get(removed) == nowhere)
  }

  proof if is_sound { winner_is_first(self, region) }
  slot = @first_slot()
  first = @get(region, slot, head)
  next = block.link(region, first)
  var leaf = vacant
  if next == nowhere {
    proof if is_sound { second_of(self, region, slot) }
    @free_slot(edit region, slot)
  } else {
    // A chain's records are scattered. Asking for each in two early steps hides the cache misses.
    block.prefetch_start(region, block.link(region, next))
    block.prefetch_rest(region, next)
    @pass_head(edit region, slot, next)
    proof if is_sound { second_of(old self, old region, slot) }
    leaf = @rank_head(edit region, order, slot, @first_is_waiting())
    proof if is_sound { falls_to_wait(order, @landmark, region.records, first, next) }

    // A chain's keys rise, apart from one fall where the records that have to wait begin.
    prove (leaf | waiting_bit) == leaf % waiting_bit + waiting_bit
    if is_tie(leaf, @winner) {
      match order.compare(region, next, first) {
        :equal => return  // The same chain wins again.
        :less => leaf |= waiting_bit
        :greater => {}
      }

      @ties += 1
    } else if leaf < @winner {
      leaf |= waiting_bit
    }
  }

  prove if is_sound {
    @can_replay(region, order, slot, leaf) and (leaf == vacant) == (next == nowhere)
  }

  @replay(edit region, order, slot, leaf)
  if @is_worth_moving_landmark() { @move_landmark(edit region, order) }
  prove if is_sound { @is_consistent(region, no_slot) }
  proof if is_sound { winner_is_first(self, region) }
}

// Begins the next run. Every chain has to be waiting for it, so that their order doesn't change.
pub fn Chains.release_all(edit self, edit region: Region) {
  spec is_sound = (old self).is_mirrored(old region)
    and (old self).has_shape()
    and (old self).tree().is_played()
    and (old self).field().are_all_waiting()
    and not (old self).is_empty()
  claim if is_sound { @keeps(region, old region) and @tree().is_played() }
  claim @entrants == Entrants { ..old @entrants, run: (old @entrants).run + 1 }
  claim @winner == old @winner % waiting_bit

  @winner &= ~waiting_bit
  var first = 2 * @root, count = 2
  proof if is_sound { lowest_level(@slots, @root) }
  while first <= @slots {
    invariant if is_sound {
      @keeps(region, old region)
        and is_level(@root, first, count)
        and first.is_power_of_two()
        and first > @root
    }

    invariant if is_sound { (old self).tree().is_released(@nodes, first) }

    proof if is_sound { level_spans(@root, first, count) }
    for node in first..first + count {
      invariant if is_sound {
        @keeps(region, old region) and (old self).tree().is_released(@nodes, node)
      }

      held = @load(region, node)
      if held != vacant { @store(edit region, node, held & ~waiting_bit) }
    }

    first *= 2
    count *= 2
  }

  @entrants = proof_only(Entrants { ..@entrants, run: @entrants.run + 1 })
  proof if is_sound { all_released(@tree(), (old self).tree()) }
}

// Forgets all the chains.
pub fn Chains.clear(edit self, edit region: Region) {
  claim @run() == (old self).run() and every at: Int { not @has(at) }
  claim if (old self).is_valid(old region) { @is_valid(region) and @spares(region, old region) }

  vacate(edit region, @slots)
  (@root, @winner, @used, @free) = (@slots / 2, vacant, 0, no_slot)
  @verdicts = Verdicts.new()
  (@nodes, @words) = (proof_only(:filled(vacant)), proof_only(unknown_words()))
  (@entrants, @lists) = (proof_only(no_entrants(@entrants.run)), proof_only(no_lists()))
  @free_slots = proof_only([])
}

// Unlinks the records at or above an address, without reading the chains that have none.
pub fn Chains.forget_from(edit self, edit region: Region, order: Order, from: Address) {
  spec is_sound = (old self).is_valid(old region)
    and (old self).can_use(old region, order)
    and order.has_last_key()
  claim if is_sound {
    @is_valid(region) and @spares(region, old region) and @run() == (old self).run()
  }

  claim if is_sound {
    every at in 0..max_region_size { @has(at) == ((old self).has(at) and at < from) }
  }

  proof if is_sound { winner_is_first(self, region) }
  if @is_empty() { return }
  for slot in 0..@used {
    invariant if is_sound {
      @is_ready_to_play(region, order) and @spares(region, old region) and @are_all_in()
    }

    invariant if is_sound {
      every at in 0..max_region_size {
        @slot_of(at)
          == if (old self).slot_of(at) < slot and at >= from {
            no_slot
          } else {
            (old self).slot_of(at)
          }
      }
    }

    proof if is_sound { chain_of(self, region, slot, no_slot) }
    if @get(region, slot, head) != nowhere and @get(region, slot, top) >= from {
      @trim_chain(edit region, order, slot, from)
    }
  }

  @replay_all(edit region, order)
}

// Unlinks one chain's records from an address on. The nodes above its leaf are left to the caller.
fn Chains.trim_chain(edit self, edit region: Region, order: Order, slot: Index, from: Address) {
  spec is_sound = (old self).is_ready_to_play(old region, order)
    and (old self).are_all_in()
    and order.has_last_key()
    and slot < old @used
    and (old self).head(slot) != nowhere
  claim if is_sound {
    @is_ready_to_play(region, order) and @spares(region, old region) and @are_all_in()
  }

  claim if is_sound {
    every at in 0..max_region_size {
      @slot_of(at)
        == if (old self).slot_of(at) == slot and at >= from {
          no_slot
        } else {
          (old self).slot_of(at)
        }
    }
  }

  proof if is_sound { chain_of(self, region, slot, no_slot) }
  kept = @keep_below(edit region, slot, from)
  proof if is_sound { slot_relinked(self, region, old region, slot) }
  var leaf = vacant
  if kept.first == nowhere {
    @free_slot(edit region, slot)
  } else {
    prove if is_sound {
      @can_list(region, slot, kept.extent) and region.records.has(kept.first)
    }

    @put_chain(edit region, slot, kept.first, kept.extent)
    prove if is_sound {
      @is_mirrored(region) and order.can_read(region) and @head(slot) == kept.first
    }

    prove if is_sound {
      region.records.at(kept.first).run == order.run_for(region.records.at(kept.first).key)
    }

    leaf = @rank_head(edit region, order, slot, order.must_wait(order.key(region, kept.first)))
  }

  prove if is_sound {
    @can_replay(region, order, slot, leaf) and (leaf == vacant) == (kept.first == nowhere)
  }

  @put_leaf(edit region, slot, leaf)
}

// Links those of a chain's records that are below an address.
fn Chains.keep_below(self, edit region: Region, slot: Index, from: Address) -> Builder {
  spec items = @items(slot)
  spec is_sound = @has_slots(old region, no_slot) and slot < @used
  claim if is_sound {
    region.is_relinked(old region)
      and region.heap() == (old region).heap()
      and result.is_finished(region)
  }

  claim if is_sound {
    every at in 0..max_region_size {
      result.extent.items.has(at) == (items.has(at) and at < from)
        and (items.has(at) or region.links.get(at) == (old region).links.get(at))
    }
  }

  var kept = Builder {}, at = @get(region, slot, head)
  spec var done = 0
  while at != nowhere {
    invariant if is_sound {
      region.is_relinked(old region)
        and region.heap() == (old region).heap()
        and kept.is_valid(region)
    }

    invariant if is_sound {
      0 <= done <= items.size and at == (items.get(done) else nowhere)
    }

    invariant if is_sound {
      every other in 0..max_region_size {
        kept.extent.items.has(other) == (items[..done].has(other) and other < from)
      }
    }

    invariant if is_sound {
      every other in 0..max_region_size {
        kept.extent.items.has(other) or region.links.get(other) == (old region).links.get(other)
      }
    }

    proof if is_sound { comes_next(old region, items, done) }
    prove if is_sound { region.has(at) and not kept.extent.items.has(at) }
    prove if is_sound {
      every other in kept.extent.items { items[..done].has(other) }
    }

    prove if is_sound { kept.can_add(region.records, at) }
    next = block.link(region, at)
    if at < from { kept.add(edit region, at) }
    at = next
    spec done += 1
  }

  if kept.first != nowhere { block.set_link(edit region, kept.last, nowhere) }
  kept
}

// Links records into a chain. The last one keeps the link that it had.
type Builder {
  first: Address = nowhere,
  last: Address = nowhere,
  extent: Extent = Extent { length: 0, top: nowhere },
}

inline fn Builder.add(edit self, edit region: Region, at: Address) {
  spec is_sound = (old region).has(at)
    and (old self).is_valid(old region)
    and (old self).can_add((old region).records, at)
  claim @extent.items == old @extent.items + [Int(at)] and @last == at
  claim if is_sound {
    @is_valid(region) and region.is_relinked(old region) and region.heap() == (old region).heap()
  }

  claim if is_sound {
    every other in 0..max_region_size {
      (old @extent.items).has(other) or region.links.get(other) == (old region).links.get(other)
    }
  }

  if @first == nowhere { @first = at } else { block.set_link(edit region, @last, at) }
  @last = at
  @extent = Extent {
    length: @extent.length + 1,
    top: max(@extent.top, at),
    items: proof_only(@extent.items + [Int(at)]),
  }
}

fn Chains.take_slot(edit self, edit region: Region) -> Index {
  require @free != no_slot or @used < @slots
  claim if (old self).is_valid(old region) {
    @is_valid(region)
      and @spares(region, old region)
      and @is_open(result)
      and @items(result).is_empty()
  }

  if @free != no_slot {
    slot = @free
    @free = @get(region, slot, length)
    @free_slots = proof_only(@free_slots[..max(@free_slots.size - 1, 0)])
    return slot
  }

  if @used * @root == @slots {
    @store(edit region, @root, @winner)
    @root /= 2
    proof if (old self).is_valid(old region) {
      tree_grown(@tree(), (old self).tree(), @slots, old @root, @used)
    }
  }

  proof if (old self).is_valid(old region) { one_more_fits(@slots, old @root, @used) }
  @set(edit region, @used, head, nowhere)
  @used += 1
  @used - 1
}

// These three leave the slot's leaf to their caller.

inline fn Chains.free_slot(edit self, edit region: Region, slot: Index) {
  spec is_sound = (old self).has_slots(old region, slot)
    and slot < old @used
    and not (old self).items(slot).is_empty()
  claim @lists == (old @lists).with_chain(slot, [])
    and @words.heads == (old @words).heads.set(slot, nowhere)
  claim if is_sound {
    @has_slots(region, no_slot) and @spares(region, old region) and @is_relisted(old self, slot)
  }

  @set(edit region, slot, head, nowhere)
  @set(edit region, slot, length, @free)
  @free = slot
  (@lists, @free_slots) =
    (proof_only(@lists.with_chain(slot, [])), proof_only(@free_slots + [Int(slot)]))
  proof if is_sound { relisted(self, old self, region, slot, []) }
}

inline fn Chains.put_chain(
  edit self,
  edit region: Region,
  slot: Index,
  first: Address,
  extent: Extent,
) {
  spec is_sound = (old self).has_slots(old region, slot)
    and (old self).can_list(old region, slot, extent)
    and first == extent.items[0]
  claim @lists == (old @lists).with_chain(slot, extent.items)
    and @words.heads == (old @words).heads.set(slot, first)
  claim if is_sound {
    @has_slots(region, no_slot) and @spares(region, old region) and @is_relisted(old self, slot)
  }

  @set(edit region, slot, head, first)
  @set(edit region, slot, length, extent.length)
  @set(edit region, slot, top, extent.top)
  @lists = proof_only(@lists.with_chain(slot, extent.items))
  proof if is_sound { relisted(self, old self, region, slot, extent.items) }
}

inline fn Chains.pass_head(edit self, edit region: Region, slot: Index, next: Address) {
  spec items = (old self).items(slot)
  spec is_sound = (old self).has_slots(old region, no_slot)
    and slot < old @used
    and items.size > 1
    and next == items[1]
  claim @words.heads == (old @words).heads.set(slot, next)
  claim if is_sound {
    @has_slots(region, no_slot)
      and @spares(region, old region)
      and @is_relisted(old self, slot)
      and @items(slot) == items[1..]
  }

  @set(edit region, slot, head, next)
  @set(edit region, slot, length, @get(region, slot, length) - 1)
  @lists = proof_only(@lists.with_chain(slot, items[min(items.size, 1)..]))
  proof if is_sound { relisted(self, old self, region, slot, items[1..]) }
}

// Puts a chain's head in the tournament.
inline fn Chains.enter(
  edit self,
  edit region: Region,
  order: Order,
  slot: Index,
  is_waiting: Bool,
) {
  spec is_sound = (old self).can_play_without(old region, order, slot)
    and (old self).tree().is_played()
    and slot < old @used
    and (old region).records.has((old self).head(slot))
    and is_waiting == ((old region).records.at((old self).head(slot)).run > order.last.run)
  claim @words == old @words
  claim if is_sound {
    @can_play(region, order) and @tree().is_played() and @spares(region, old region)
  }

  claim if is_sound {
    @entrants == (old @entrants).with_slot(slot, true, region.records.at(@head(slot)))
  }

  leaf = @rank_head(edit region, order, slot, is_waiting)
  @replay(edit region, order, slot, leaf)
}

// Sets a leaf, and leaves the nodes above it for `replay_all`.
inline fn Chains.put_leaf(edit self, edit region: Region, slot: Index, leaf: u64) {
  spec is_sound = (old self).is_mirrored(old region)
    and (old self).has_shape()
    and (old self).tree().has_leaves()
    and (old self).tree().is_vacant_outside()
    and slot < old @used
    and (old self).is_leaf_for(old region, slot, leaf)
  claim @entrants == (old @entrants).with_slot(slot, leaf != vacant, region.records.at(@head(slot)))
  claim if (old self).has_true_verdicts() { @has_true_verdicts() }
  claim if is_sound {
    @keeps(region, old region) and @tree().has_leaves() and @tree().is_vacant_outside()
  }

  proof if is_sound { slot_is_inside(@slots, @root, @used, slot) }
  @store(edit region, @slots + slot, leaf)
  @verdicts.forget(slot)
  @entrants = proof_only(@entrants.with_slot(slot, leaf != vacant, region.records.at(@head(slot))))
}

// Links the chains of up to twice the mean length into one. That's more than half of them, and it
// leaves alone the long ones that earlier merges made.
fn Chains.merge_short_chains(edit self, edit region: Region, order: Order) {
  require @free == no_slot and @used == @slots
  spec is_sound = (old self).is_valid(old region)
    and (old self).can_use(old region, order)
    and order.has_last_key()
  claim if is_sound {
    @is_valid(region) and @spares(region, old region) and @run() == (old self).run()
  }

  claim if is_sound {
    @has_same_records(old self) and @relinks_its_own(region, old region)
  }

  @withdraw_long_chains(edit region, order)
  proof if is_sound { winner_is_first(self, region) }
  is_waiting = @first_is_waiting()
  merged = @link_entrants(edit region, order)
  spec emptied = self
  for slot in 0..@slots {
    invariant @words == emptied.words
    invariant if is_sound {
      @is_consistent(region, no_slot) and @spares(region, old region) and @run() == (old self).run()
    }

    invariant if is_sound {
      every done in 0..slot { @head(done) == nowhere or @entrants.is_in.get(done) }
    }

    proof if is_sound { chain_of(self, region, slot, no_slot) }
    at = @get(region, slot, head)
    if at != nowhere {
      @enter(edit region, order, slot, order.must_wait(order.key(region, at)))
    }
  }

  prove if is_sound { @used <= @slots and @is_valid(region) }
  slot = @take_slot(edit region)
  prove if is_sound {
    @can_list(region, slot, merged.extent) and region.records.has(merged.first)
  }

  prove if is_sound {
    is_waiting == (region.records.at(merged.first).run > order.last.run)
  }

  prove if is_sound { @has_slots(region, slot) }
  @put_chain(edit region, slot, merged.first, merged.extent)
  prove if is_sound {
    @can_play_without(region, order, slot) and @tree().is_played() and @head(slot) == merged.first
  }

  @enter(edit region, order, slot, is_waiting)
}

// Takes them out of the tournament, though they keep their slots.
inline fn Chains.withdraw_long_chains(edit self, edit region: Region, order: Order) {
  claim if (old self).is_valid(old region)
      and (old self).can_use(old region, order)
      and old @used == old @slots {
    @is_consistent(region, no_slot) and @spares(region, old region) and @run() == (old self).run()
  }

  spec is_sound = @is_valid(region) and @can_use(region, order) and @used == @slots
  proof if is_sound { winner_is_first(self, region) }
  var total = 0
  for slot in 0..@slots { total += @get(region, slot, length) }
  min_long_length = 2 * total / @slots + 1
  for slot in 0..@slots {
    invariant if is_sound {
      @is_ready_to_play(region, order) and @spares(region, old region)
    }

    if @get(region, slot, length) >= min_long_length { @put_leaf(edit region, slot, vacant) }
  }

  @replay_all(edit region, order)
}

// Empties the tournament into one chain, which has no slot yet.
inline fn Chains.link_entrants(edit self, edit region: Region, order: Order) -> Builder {
  spec is_sound =
    (old self).is_consistent(old region, no_slot) and (old self).can_use(old region, order)
  claim if is_sound {
    @is_consistent(region, no_slot) and @spares(region, old region) and @run() == (old self).run()
  }

  claim if is_sound {
    result.is_finished(region)
      and @is_split_from(old self, result.extent.items)
      and (old self).relinks_its_own(region, old region)
  }

  claim if is_sound {
    if (old self).is_empty() { @free == old @free } else { result.first == (old self).first_head() }
  }

  var merged = Builder {}
  while not @is_empty() {
    invariant if is_sound {
      @is_consistent(region, no_slot) and @spares(region, old region) and @run() == (old self).run()
    }

    invariant if is_sound {
      merged.is_valid(region)
        and @is_split_from(old self, merged.extent.items)
        and (old self).relinks_its_own(region, old region)
    }

    invariant if is_sound { @comes_after(region.records, merged.extent.items) }
    invariant if is_sound {
      if merged.first == nowhere {
        @free == old @free and @winner == old @winner and @words == old @words
      } else {
        not (old self).is_empty()
          and merged.first == (old self).first_head()
          and (not @is_empty() or region.links.get(merged.last) == nowhere)
      }
    }

    proof if is_sound { winner_is_first(self, region) }
    next = @first(region)
    prove if is_sound { merged.can_add(region.records, next) }
    @remove_first(edit region, order)
    spec unlinked = region
    merged.add(edit region, next)
    proof if is_sound {
      block.heap_in_parts(region, unlinked, @end())
      chains_kept(self, region, unlinked, no_slot)
    }
  }

  merged
}

// Ties have to have cost more than a move does. It finds each head's key again, and compares those
// that tie, which may read all of their bytes. Reading this many takes about as long as one tie.
const bytes_per_tie = 256

fn Chains.is_worth_moving_landmark(self) -> Bool {
  @ties > 4 * @used + 8 and @ties > @head_bytes / bytes_per_tie
}

// Ranks are sharpest near the landmark, and only those near the first record are ever close calls.
fn Chains.move_landmark(edit self, edit region: Region, order: Order) {
  spec is_sound = (old self).can_play(old region, order) and (old self).tree().is_played()
  claim if is_sound {
    @keeps(region, old region) and @tree().is_played() and @has_true_verdicts()
  }

  claim @words == old @words and @entrants == old @entrants

  var head_bytes = 0
  if not @is_empty() {
    proof if is_sound {
      leaves_are_stored(@tree())
      prove every slot in 0..@used { is_under(@slots + slot, @root) } by {
        slot_is_inside(@slots, @root, @used, slot)
      }
    }

    @landmark = Landmark.of(order.key(region, @first(region)))
    for slot in 0..@used {
      invariant @words == old @words
      invariant if is_sound { @keeps(region, old region) and @tree().is_vacant_outside() }
      invariant if is_sound {
        every other in 0..@slots {
          @nodes.get(@slots + other)
            == if other < slot { @field().leaf(other) } else { (old self).field().leaf(other) }
        }
      }

      proof if is_sound { slot_is_inside(@slots, @root, @used, slot) }
      before = @load(region, @slots + slot)
      if before != vacant {
        leaf = @rank_head(edit region, order, slot, rank.is_waiting(before))
        @store(edit region, @slots + slot, leaf)
        head_bytes += block.length(region, @get(region, slot, head))
      }
    }

    @replay_all(edit region, order)
  }

  (@ties, @head_bytes) = (0, head_bytes)
}

// Notes the size of the key at the head of a chain, and returns the rank for its leaf.
inline fn Chains.rank_head(
  edit self,
  edit region: Region,
  order: Order,
  slot: Index,
  is_waiting: Bool,
) -> u64 {
  claim @words == old @words
  claim if (old self).is_mirrored(old region) and slot < @slots { @keeps(region, old region) }
  claim if (old self).is_mirrored(old region)
      and slot < @slots
      and order.can_read(old region)
      and region.records.has(@head(slot)) {
    result
      == rank.rank_of(@landmark, region.records.at(@head(slot)).key)
        + slot
        + if is_waiting { waiting_bit } else { 0 }
  }

  key = order.key(region, @get(region, slot, head))
  (leaf, size) = (rank.marked(@landmark.rank(key), slot, is_waiting), key.size)
  @set(edit region, slot, key_size, size)
  leaf
}

// Sets a leaf, and mends the nodes above it.
inline fn Chains.replay(edit self, edit region: Region, order: Order, slot: Index, leaf: u64) {
  spec is_sound =
    (old self).can_replay(old region, order, slot, leaf) and (old self).tree().is_played()
  claim if is_sound {
    @keeps(region, old region) and @tree().is_played() and @can_play(region, order)
  }

  claim @entrants == (old @entrants).with_slot(slot, leaf != vacant, region.records.at(@head(slot)))

  @verdicts.forget(slot)
  @entrants = proof_only(@entrants.with_slot(slot, leaf != vacant, region.records.at(@head(slot))))
  proof if is_sound {
    slot_is_inside(@slots, @root, @used, slot)
    leaf_changed(@tree(), (old self).tree(), slot)
  }

  var node = @slots + slot, best = leaf
  root = @root
  while node > root {
    invariant if is_sound { @keeps(region, old region) and @can_play(region, order) }
    invariant if is_sound {
      node < 2 * @slots
        and is_under(node, root)
        and @tree().is_played_below(node)
        and @field().sums_up(node, best)
    }

    spec (earlier_tree, own) = (@tree(), best)
    @store(edit region, node, best)
    prove (node ^ 1) == sibling(node)
    rival = @load(region, node ^ 1)
    proof if is_sound { node_stored(@tree(), earlier_tree, node, best) }
    best = @earlier(region, order, best, rival)
    proof if is_sound { parent_summed(@field(), node, own, rival, best) }
    node >>= 1
  }

  spec crownless = @tree()
  @winner = best
  proof if is_sound { winner_stored(@tree(), crownless) }
}

// Mends every node above the leaves.
fn Chains.replay_all(edit self, edit region: Region, order: Order) {
  spec is_sound = (old self).can_play(old region, order)
    and (old self).tree().has_leaves()
    and (old self).tree().is_vacant_outside()
  claim if is_sound {
    @keeps(region, old region) and @tree().is_played() and @has_true_verdicts()
  }

  var first = @slots / 2, count = @slots / 2 / @root
  proof if is_sound {
    leaves_summed(@tree())
    lowest_level(@slots, @root)
  }

  while count > 0 {
    invariant if is_sound {
      @keeps(region, old region) and @tree().is_vacant_outside() and @has_true_verdicts()
    }

    invariant if is_sound {
      count >= 0
        and 2 * first <= @slots
        and if count == 0 {
          @tree().is_played_from(@root)
        } else {
          is_level(@root, first, count) and @tree().is_played_from(2 * first)
        }
    }

    proof if is_sound { level_spans(@root, first, count) }
    for node in first..first + count {
      invariant if is_sound {
        @keeps(region, old region)
          and @tree().is_vacant_outside()
          and @tree().is_played_from(2 * first)
          and @has_true_verdicts()
      }

      invariant if is_sound {
        every done in first..node { @field().sums_up(done, @tree().value(done)) }
      }

      (left, right) = (@load(region, 2 * node), @load(region, 2 * node + 1))
      prove if is_sound {
        is_under(node, @root) and is_under(2 * node, @root) and is_under(2 * node + 1, @root)
      }

      prove if is_sound {
        @field().sums_up(2 * node, left) and @field().sums_up(2 * node + 1, right)
      }

      best = @earlier(region, order, left, right)
      proof if is_sound { parent_summed(@field(), 2 * node, left, right, best) }
      if node == @root { @winner = best } else { @store(edit region, node, best) }
    }

    first /= 2
    count /= 2
  }
}

// The one of two leaves whose record comes first.
inline fn Chains.earlier(edit self, region: Region, order: Order, a: u64, b: u64) -> u64 {
  spec is_sound = (old self).can_play(region, order)
    and (old self).field().is_leaf(a)
    and (old self).field().is_leaf(b)
  claim if is_sound { @field().is_earlier(result, a, b) and @has_true_verdicts() }

  proof if is_sound and a != vacant and b != vacant {
    rank.grades_decide(@landmark, @field().entry(a), @field().entry(b), @entrants.run)
  }

  if is_tie(a, b) { @break_tie(region, order, a, b) } else { min(a, b) }
}

// Two records that are shorter than this in all are quick enough to compare again.
const long_tie_bytes = 2048

fn Chains.break_tie(edit self, region: Region, order: Order, a: u64, b: u64) -> u64 {
  claim if (old self).can_break_tie(region, order, a, b) { @has_broken_tie(result, a, b) }

  if a == vacant { return vacant }
  record_a = block.record(region, @get(region, index_of(a), head))
  record_b = block.record(region, @get(region, index_of(b), head))
  if record_a.size + record_b.size >= long_tie_bytes { return @break_long_tie(region, order, a, b) }
  @ties += 1
  if order.key_in(record_b).less(order.key_in(record_a)) { b } else { a }
}

fn Chains.break_long_tie(edit self, region: Region, order: Order, a: u64, b: u64) -> u64 {
  claim if (old self).can_break_tie(region, order, a, b) and a != vacant {
    @has_broken_tie(result, a, b)
  }

  if @verdicts.has_beaten(index_of(a), index_of(b)) { return a }
  if @verdicts.has_beaten(index_of(b), index_of(a)) { return b }
  @ties += 1
  is_second =
    order.is_less(region, @get(region, index_of(b), head), @get(region, index_of(a), head))
  (winner, loser) = if is_second { (b, a) } else { (a, b) }
  @verdicts.note(index_of(winner), index_of(loser))
  winner
}

fn Chains.address_of(self, node: Node) -> Int { @slots * slot_size + (node - 2) * node_size }

fn Chains.load(self, region: Region, node: Node) -> u64 {
  claim if @is_mirrored(region) and 2 <= node < 2 * @slots { result == @nodes.get(node) }

  region.bytes.load_le64(@address_of(node))
}

fn Chains.store(edit self, edit region: Region, node: Node, value: u64) {
  spec is_sound = (old self).is_mirrored(old region) and 2 <= node < 2 * old @slots
  claim @nodes == (old @nodes).set(node, value) and if is_sound { @keeps(region, old region) }

  at = @address_of(node)
  region.bytes.store_le64(at, value)
  @nodes = proof_only(@nodes.set(node, value))
  proof if is_sound { only_written(@slots, region, old region, at, at + node_size) }
}

fn Chains.get(self, region: Region, slot: Index, word: Int) -> Address {
  claim if @is_mirrored(region) and slot < @slots and @words.get(slot, word) >= 0 {
    result == @words.get(slot, word)
  }

  region.bytes.load_le32(slot * slot_size + word)
}

fn Chains.set(edit self, edit region: Region, slot: Index, word: Int, value: Int) {
  spec is_sound =
    (old self).is_mirrored(old region) and slot < old @slots and (word is 0 | 4 | 8 | 12)
  claim @words == (old @words).set(slot, word, value) and if is_sound { @keeps(region, old region) }

  at = slot * slot_size + word
  region.bytes.store_le32(at, u32(value))
  @words = proof_only(@words.set(slot, word, value))
  proof if is_sound { only_written(@slots, region, old region, at, at + 4) }
}
