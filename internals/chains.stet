// A heap of chains, in the form of a tournament tree at the start of the region.
//
// A chain is a list of records that runs through their links, in the order in which they come out.
// Each has a slot, which describes it, and a leaf, which holds the rank of its first record with
// the slot as its index. Every other node holds the earlier of its two children. The path from a
// leaf to the root is known in advance, so replaying it takes no branch that's hard to predict.
//
// This file opens chains, fills them and removes their records. Each job that those rest on has its
// own part in chains/.

part chains/slots, chains/linking, chains/merging, chains/tournament, chains/landmark, chains/ties
part proofs/chains, proofs/tournament

import ./block { Address, Entry, Records, Region, max_region_size, nowhere }
import ./order { Order }
import ./proofs/table { Numbers, Table }
import ./rank {
  Index, Landmark, grade, grade_of, index_count, index_of, is_tie, vacant, waiting_bit,
}
import ./verdicts { Verdicts }

// One past the last slot that there could be.
pub const no_slot = rank.index_count

pub type SlotCount = Int where 2 <= it <= rank.index_count

// How many records a chain has, and an address that none of them is above.
pub data Extent { length: Size, top: Address, items: ProofOnly<List<Int>> = proof_only([]) }

// Node n's children are 2n and 2n + 1, and the leaves start at `slots`. The root is the lowest node
// that's above all the slots that have been used, and its rank is `winner`.
pub type Chains {
  slots: SlotCount,
  root: Node,
  winner: u64 = vacant,
  used: Int = 0,
  free: Int = no_slot,
  landmark: Landmark,
  ties: Int = 0,        // Since the landmark was chosen.
  head_bytes: Int = 0,  // The total length of the records that were ranked then.
  verdicts: Verdicts = Verdicts.new(),

  // What's stored in the nodes and the slots, and which records the leaves stand for.
  nodes: ProofOnly<Numbers> = proof_only(:filled(vacant)),
  words: ProofOnly<Words> = proof_only(unknown_words()),
  entrants: ProofOnly<Entrants> = proof_only(no_entrants(0)),

  // The records of each chain, and the slots that are free, the last of which is taken first.
  lists: ProofOnly<Lists> = proof_only(no_lists()),
  free_slots: ProofOnly<List<Int>> = proof_only([]),
}

// Each chain is sorted and is in the tournament, and no record is in two places.
pub spec fn Chains.is_valid(self, region: Region) -> Bool { @is_valid_but(region, no_slot) }

// The same, while the links of one slot's records are being changed.
pub spec fn Chains.is_valid_but(self, region: Region, slot: Int) -> Bool {
  @is_consistent(region, slot) and @are_all_in()
}

pub spec fn Chains.can_use(self, region: Region, order: Order) -> Bool {
  order.suits(region.records) and @run() == order.last.run
}

pub spec fn Chains.run(self) -> Int { @entrants.run }
pub spec fn Chains.items(self, slot: Int) -> [Int] { @lists.items.get(slot) }
pub spec fn Chains.slot_of(self, at: Int) -> Int { @lists.owners.get(at) }
pub spec fn Chains.has(self, at: Int) -> Bool { @slot_of(at) != no_slot }

pub spec fn Chains.is_open(self, slot: Int) -> Bool {
  0 <= slot < @used and not @free_slots.has(slot)
}

pub spec fn Chains.has_same_records(self, earlier: Chains) -> Bool {
  every at in 0..max_region_size { @has(at) == earlier.has(at) }
}

// No link has changed but those of its own records.
pub spec fn Chains.relinks_its_own(self, now: Region, was: Region) -> Bool {
  every at in 0..max_region_size { @has(at) or now.links.get(at) == was.links.get(at) }
}

// Nodes 0 and 1 are never stored.
pub fn size_for(slots: SlotCount) -> Size { slots * slot_size + (2 * slots - 2) * node_size }

pub fn Chains.new(edit region: Region, slots: SlotCount) -> Chains {
  require slots.is_power_of_two()
  claim result.end() == size_for(slots)
    and result.run() == 0
    and every at: Int { not result.has(at) }
  claim if (old region).is_sound() and result.end() <= region.records.start {
    result.is_valid(region) and result.spares(region, old region)
  }

  vacate(edit region, slots)
  Chains { slots, root: slots / 2, landmark: Landmark.of("") }
}

pub fn Chains.is_empty(self) -> Bool { @winner == vacant }

// These describe the record that's due to come out.
pub fn Chains.first_slot(self) -> Index { index_of(@winner) }

pub fn Chains.first(self, region: Region) -> Address {
  claim if @is_consistent(region, no_slot) and not @is_empty() { result == @first_head() }

  proof if @is_consistent(region, no_slot) { winner_is_first(self, region) }
  @read_slot(region, @first_slot(), head)
}

pub spec fn Chains.first_head(self) -> Int { @head(@winner % index_count) }

pub fn Chains.first_key_size(self, region: Region) -> Size {
  @read_slot(region, @first_slot(), key_size)
}

pub fn Chains.first_is_waiting(self) -> Bool { rank.is_waiting(@winner) }

// Returns a slot for a new chain, which then needs `set_head`.
pub fn Chains.open(edit self, edit region: Region, order: Order) -> Index {
  spec is_sound = (old self).is_valid(old region)
    and (old self).can_use(old region, order)
    and order.has_last_key()
  claim if is_sound {
    @is_valid(region) and @spares(region, old region) and @run() == (old self).run()
  }

  claim if is_sound {
    @has_same_records(old self)
      and @relinks_its_own(region, old region)
      and @is_open(result)
      and @items(result).is_empty()
  }

  if @is_empty() {
    (@root, @used, @free) = (@slots / 2, 0, no_slot)
    @free_slots = proof_only([])
    proof if is_sound { restarted(self, old self, region) }
  } else if @free == no_slot and @used == @slots {
    @merge_short_chains(edit region, order)
  }

  @take_slot(edit region)
}

// Makes a slot's chain just this record, whose link leads nowhere.
pub fn Chains.set_head(
  edit self,
  edit region: Region,
  order: Order,
  slot: Index,
  at: Address,
  is_waiting: Bool,
) {
  spec is_sound = (old self).is_valid(old region)
    and (old self).can_use(old region, order)
    and (old self).is_open(slot)
    and (old region).records.has(at)
    and (old region).links.get(at) == nowhere
    and not (old self).has(at)
    and is_waiting == ((old region).records.at(at).run > order.last.run)
  claim if is_sound {
    @is_valid(region)
      and @spares(region, old region)
      and @run() == (old self).run()
      and @items(slot) == [Int(at)]
  }

  claim if is_sound {
    every other in 0..max_region_size {
      @has(other)
        == (other == at or (old self).has(other) and not (old self).items(slot).has(other))
    }
  }

  extent = Extent { length: 1, top: at, items: proof_only([Int(at)]) }
  @put_chain(edit region, slot, at, extent)
  @enter(edit region, order, slot, is_waiting)
}

// Says what has been linked behind a chain's head.
pub fn Chains.set_extent(edit self, edit region: Region, slot: Index, extent: Extent) {
  spec is_sound = (old self).is_valid_but(old region, slot)
    and (old self).can_list(old region, slot, extent)
    and (old self).items(slot).size == 1
    and (old self).items(slot)[0] == extent.items[0]
  claim if is_sound { @is_valid(region) and @spares(region, old region) }
  claim if is_sound {
    every at in 0..max_region_size { @has(at) == ((old self).has(at) or extent.items.has(at)) }
  }

  claim if is_sound { @first_head() == (old self).first_head() }

  proof if is_sound { chain_of(self, region, slot, slot) }
  @put_chain(edit region, slot, @read_slot(region, slot, head), extent)
}

// Removes the first record. Its block has to be intact until this returns.
pub inline fn Chains.remove_first(edit self, edit region: Region, order: Order) {
  spec is_sound = (old self).is_consistent(old region, no_slot)
    and (old self).can_use(old region, order)
    and not (old self).is_empty()
  spec removed = (old self).first_head()
  claim if is_sound {
    @is_consistent(region, no_slot) and @spares(region, old region) and @run() == (old self).run()
  }

  claim if is_sound {
    @is_without_first(old self) and (not @is_empty() or region.links.get(removed) == nowhere)
  }

  proof if is_sound { winner_is_first(self, region) }
  slot = @first_slot()
  first = @read_slot(region, slot, head)
  next = block.link(region, first)
  var leaf = vacant
  if next == nowhere {
    proof if is_sound { second_of(self, region, slot) }
    @free_slot(edit region, slot)
  } else {
    // A chain's records are scattered. Asking for each in two early steps hides the cache misses.
    block.prefetch_start(region, block.link(region, next))
    block.prefetch_rest(region, next)
    @pass_head(edit region, slot, next)
    proof if is_sound { second_of(old self, old region, slot) }
    leaf = @rank_head(edit region, order, slot, @first_is_waiting())
    proof if is_sound { falls_to_wait(order, @landmark, region.records, first, next) }

    // A chain's keys rise, apart from one fall where the records that have to wait begin.
    prove (leaf | waiting_bit) == leaf % waiting_bit + waiting_bit
    if is_tie(leaf, @winner) {
      match order.compare(region, next, first) {
        :equal => return  // The same chain wins again.
        :less => leaf |= waiting_bit
        :greater => {}
      }

      @ties += 1
    } else if leaf < @winner {
      leaf |= waiting_bit
    }
  }

  prove if is_sound {
    @can_replay(region, order, slot, leaf) and (leaf == vacant) == (next == nowhere)
  }

  @replay(edit region, order, slot, leaf)
  if @is_worth_moving_landmark() { @move_landmark(edit region, order) }
  prove if is_sound { @is_consistent(region, no_slot) }
  proof if is_sound { winner_is_first(self, region) }
}

// Forgets all the chains.
pub fn Chains.clear(edit self, edit region: Region) {
  claim @run() == (old self).run() and every at: Int { not @has(at) }
  claim if (old self).is_valid(old region) { @is_valid(region) and @spares(region, old region) }

  vacate(edit region, @slots)
  (@root, @winner, @used, @free) = (@slots / 2, vacant, 0, no_slot)
  @verdicts = Verdicts.new()
  (@nodes, @words) = (proof_only(:filled(vacant)), proof_only(unknown_words()))
  (@entrants, @lists) = (proof_only(no_entrants(@entrants.run)), proof_only(no_lists()))
  @free_slots = proof_only([])
}
