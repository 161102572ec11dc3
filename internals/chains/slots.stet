// The slots, each of which describes one chain. They come first in the region.

part of chains

// The words of a slot. A free slot has no head, and its `length` leads to the next that's free.
const head = 0
const key_size = 4
const length = 8
const top = 12
const slot_size = 16

// Returns a free slot, or else one that hasn't been used, which may need a higher root.
fn Chains.take_slot(edit self, edit region: Region) -> Index {
  require @free != no_slot or @used < @slots
  claim if (old self).is_valid(old region) {
    @is_valid(region)
      and @spares(region, old region)
      and @is_open(result)
      and @items(result).is_empty()
  }

  if @free != no_slot {
    slot = @free
    @free = @read_slot(region, slot, length)
    @free_slots = proof_only(@free_slots[..max(@free_slots.size - 1, 0)])
    return slot
  }

  if @used * @root == @slots {
    @write_node(edit region, @root, @winner)
    @root /= 2
    proof if (old self).is_valid(old region) {
      tree_grown(@tree(), (old self).tree(), @slots, old @root, @used)
    }
  }

  proof if (old self).is_valid(old region) { one_more_fits(@slots, old @root, @used) }
  @write_slot(edit region, @used, head, nowhere)
  @used += 1
  @used - 1
}

// The next three leave the slot's leaf to their caller.

inline fn Chains.free_slot(edit self, edit region: Region, slot: Index) {
  spec is_sound = (old self).has_slots(old region, slot)
    and slot < old @used
    and not (old self).items(slot).is_empty()
  claim @lists == (old @lists).with_chain(slot, [])
    and @words.heads == (old @words).heads.set(slot, nowhere)
  claim if is_sound {
    @has_slots(region, no_slot) and @spares(region, old region) and @is_relisted(old self, slot)
  }

  @write_slot(edit region, slot, head, nowhere)
  @write_slot(edit region, slot, length, @free)
  @free = slot
  (@lists, @free_slots) =
    (proof_only(@lists.with_chain(slot, [])), proof_only(@free_slots + [Int(slot)]))
  proof if is_sound { relisted(self, old self, region, slot, []) }
}

inline fn Chains.put_chain(
  edit self,
  edit region: Region,
  slot: Index,
  first: Address,
  extent: Extent,
) {
  spec is_sound = (old self).has_slots(old region, slot)
    and (old self).can_list(old region, slot, extent)
    and first == extent.items[0]
  claim @lists == (old @lists).with_chain(slot, extent.items)
    and @words.heads == (old @words).heads.set(slot, first)
  claim if is_sound {
    @has_slots(region, no_slot) and @spares(region, old region) and @is_relisted(old self, slot)
  }

  @write_slot(edit region, slot, head, first)
  @write_slot(edit region, slot, length, extent.length)
  @write_slot(edit region, slot, top, extent.top)
  @lists = proof_only(@lists.with_chain(slot, extent.items))
  proof if is_sound { relisted(self, old self, region, slot, extent.items) }
}

inline fn Chains.pass_head(edit self, edit region: Region, slot: Index, next: Address) {
  spec items = (old self).items(slot)
  spec is_sound = (old self).has_slots(old region, no_slot)
    and slot < old @used
    and items.size > 1
    and next == items[1]
  claim @words.heads == (old @words).heads.set(slot, next)
  claim if is_sound {
    @has_slots(region, no_slot)
      and @spares(region, old region)
      and @is_relisted(old self, slot)
      and @items(slot) == items[1..]
  }

  @write_slot(edit region, slot, head, next)
  @write_slot(edit region, slot, length, @read_slot(region, slot, length) - 1)
  @lists = proof_only(@lists.with_chain(slot, items[min(items.size, 1)..]))
  proof if is_sound { relisted(self, old self, region, slot, items[1..]) }
}

fn Chains.read_slot(self, region: Region, slot: Index, word: Int) -> Address {
  claim if @is_mirrored(region) and slot < @slots and @words.get(slot, word) >= 0 {
    result == @words.get(slot, word)
  }

  region.bytes.load_le32(slot * slot_size + word)
}

fn Chains.write_slot(edit self, edit region: Region, slot: Index, word: Int, value: Int) {
  spec is_sound =
    (old self).is_mirrored(old region) and slot < old @slots and (word is 0 | 4 | 8 | 12)
  claim @words == (old @words).set(slot, word, value) and if is_sound { @keeps(region, old region) }

  at = slot * slot_size + word
  region.bytes.store_le32(at, u32(value))
  @words = proof_only(@words.set(slot, word, value))
  proof if is_sound { only_written(@slots, region, old region, at, at + 4) }
}
