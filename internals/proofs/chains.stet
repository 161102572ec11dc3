// Why the chains stay sorted, and neither lose a record nor repeat one.

part of chains

// Each slot's records in order, and each record's slot.
spec data Lists { items: Table<List<Int>>, owners: Table<Int> }

spec fn no_lists() -> Lists { Lists { items: :filled([]), owners: :filled(no_slot) } }

spec fn Lists.with_chain(self, slot: Int, items: [Int]) -> Lists {
  Lists {
    items: @items.set(slot, items),
    owners: @owners.set_all(@items.get(slot), no_slot).set_all(items, slot),
  }
}

spec fn Lists.are_owned(self, heads: Table<Int>, used: Int) -> Bool {
  opaque

  (every slot in 0..index_count {
    items = @items.get(slot)
    (if slot < used { heads.get(slot) == (items.first() else nowhere) } else { items.is_empty() })
      and every at in items { 0 < at < max_region_size and @owners.get(at) == slot }
  })
    and every at in 0..max_region_size {
      slot = @owners.get(at)
      slot == no_slot or (0 <= slot < used and @items.get(slot).has(at))
    }
}

spec fn Lists.are_linked(
  self,
  tops: Table<Int>,
  links: Numbers,
  records: Records,
  except: Int,
) -> Bool {
  opaque

  every slot in 0..index_count {
    if slot != except {
      block.is_chain(links, records, @items.get(slot))
        and every at in @items.get(slot) { at <= tops.get(slot) }
    }
  }
}

// The free slots have no records, and lead to each other through their lengths.
spec fn are_free(slots: [Int], free: Int, lists: Lists, lengths: Table<Int>, used: Int) -> Bool {
  opaque

  free == (slots.last() else no_slot) and every i, slot in slots {
    0 <= slot < used
      and lists.items.get(slot).is_empty()
      and lengths.get(slot) == (if i == 0 { no_slot } else { slots[i - 1] })
      and every j in 0..i { slots[j] != slot }
  }
}

spec fn Chains.has_slots(self, region: Region, except: Int) -> Bool {
  @is_mirrored(region)
    and @has_shape()
    and @lists.are_owned(@words.heads, @used)
    and @lists.are_linked(@words.tops, region.links, region.records, except)
    and are_free(@free_slots, @free, @lists, @words.lengths, @used)
}

// All is valid, except that some chains may be out of the tournament.
spec fn Chains.is_consistent(self, region: Region, except: Int) -> Bool {
  @has_slots(region, except)
    and are_heads(@entrants, @words.heads, @used, region.records, no_slot)
    and @has_true_verdicts()
    and @tree().is_played()
}

spec fn Chains.are_all_in(self) -> Bool {
  every slot in 0..@used { @head(slot) == nowhere or @entrants.is_in.get(slot) }
}

spec fn Chains.is_entrant(self, at: Int) -> Bool { @has(at) and @entrants.is_in.get(@slot_of(at)) }

// Only the nodes above the leaves are out of date.
spec fn Chains.is_ready_to_play(self, region: Region, order: Order) -> Bool {
  @has_slots(region, no_slot)
    and @can_play(region, order)
    and @tree().has_leaves()
    and @tree().is_vacant_outside()
}

// Lists

pub proof fn chain_of(chains: Chains, region: Region, slot: Int, except: Int) {
  require chains.has_slots(region, except), 0 <= slot < chains.used

  spec items = chains.items(slot)
  claim chains.head(slot) == (items.first() else nowhere)
    and (items.is_empty() or chains.is_open(slot))
  claim every at in items { 0 < at < max_region_size and chains.slot_of(at) == slot }
  claim every at in 0..max_region_size {
    if chains.slot_of(at) == slot { items.has(at) }
  }

  claim if slot != except {
    block.is_chain(region.links, region.records, items)
      and (every at in items { region.records.has(at) and at <= chains.words.tops.get(slot) })
      and (items.is_empty() or chains.words.tops.get(slot) >= 0)
  }
}

proof fn second_of(chains: Chains, region: Region, slot: Int) {
  require chains.has_slots(region, no_slot),
    0 <= slot < chains.used,
    not chains.items(slot).is_empty()

  spec items = chains.items(slot)
  claim region.links.get(items[0]) == (items.get(1) else nowhere) and chains.head(slot) == items[0]
  claim block.is_chain(region.links, region.records, items[1..])
  claim every at in 0..max_region_size {
    items[1..].has(at) == (chains.slot_of(at) == slot and at != items[0])
  }

  claim if items.size > 1 {
    region.records.has(items[1])
      and not region.records.at(items[1]).is_before(region.records.at(items[0]))
  }

  chain_of(chains, region, slot, no_slot)
}

pub spec fn Chains.can_list(self, region: Region, slot: Int, extent: Extent) -> Bool {
  @is_open(slot)
    and extent.items.size > 0
    and block.is_chain(region.links, region.records, extent.items)
    and every at in extent.items { at <= extent.top and (not @has(at) or @slot_of(at) == slot) }
}

// One slot has other records than it had, and the rest have the same.
spec fn Chains.is_relisted(self, earlier: Chains, slot: Int) -> Bool {
  (every at in 0..max_region_size {
    @slot_of(at)
      == if @items(slot).has(at) {
        slot
      } else if earlier.slot_of(at) == slot {
        no_slot
      } else {
        earlier.slot_of(at)
      }
  }) and every other in 0..index_count { other == slot or @items(other) == earlier.items(other) }
}

proof fn relisted(chains: Chains, earlier: Chains, region: Region, slot: Int, items: [Int]) {
  require earlier.lists.are_owned(earlier.words.heads, earlier.used),
    earlier.lists.are_linked(earlier.words.tops, region.links, region.records, slot)
  require 0 <= slot < earlier.used <= index_count,
    chains.lists == earlier.lists.with_chain(slot, items)
  require chains.words.heads == earlier.words.heads.set(slot, items.first() else nowhere)
  require every other in 0..index_count {
    other == slot or chains.words.tops.get(other) == earlier.words.tops.get(other)
  }

  require block.is_chain(region.links, region.records, items)
  require every at in items {
    at <= chains.words.tops.get(slot) and (not earlier.has(at) or earlier.slot_of(at) == slot)
  }

  claim chains.is_relisted(earlier, slot)
  claim chains.lists.are_owned(chains.words.heads, earlier.used)
  claim chains.lists.are_linked(chains.words.tops, region.links, region.records, no_slot)
}

// The chains only depend on their own part of the heap, and their own records.
pub proof fn chains_kept(chains: Chains, now: Region, was: Region, except: Int) {
  require chains.is_consistent(was, no_slot), chains.is_untouched(now, was, except)
  claim chains.is_consistent(now, except)

  slots_kept(chains, now, was, except)
}

pub spec fn Chains.is_untouched(self, now: Region, was: Region, except: Int) -> Bool {
  now.is_sound()
    and now.bytes.size == was.bytes.size
    and now.records.start == was.records.start
    and now.area(0, @end()) == was.area(0, @end())
    and every at in 0..max_region_size {
      if @has(at) and was.records.has(at) {
        now.records.has(at)
          and now.records.at(at) == was.records.at(at)
          and (@slot_of(at) == except or now.links.get(at) == was.links.get(at))
      }
    }
}

proof fn slots_kept(chains: Chains, now: Region, was: Region, except: Int) {
  require chains.has_slots(was, no_slot), chains.is_untouched(now, was, except)
  claim chains.has_slots(now, except)

  block.long_words_inside(now, was, 0, chains.end())
  prove every slot in 0..index_count {
    if slot != except { block.is_chain(now.links, now.records, chains.items(slot)) }
  } by {
    if slot < chains.used { chain_of(chains, was, slot, no_slot) }
  }
}

proof fn slot_relinked(chains: Chains, now: Region, was: Region, slot: Int) {
  require chains.has_slots(was, no_slot), now.is_relinked(was), now.heap() == was.heap()
  require every at in 0..max_region_size {
    chains.slot_of(at) == slot or now.links.get(at) == was.links.get(at)
  }

  claim chains.has_slots(now, slot) and chains.spares(now, was)

  slots_kept(chains, now, was, slot)
}

// The first record

pub proof fn winner_is_first(chains: Chains, region: Region) {
  require chains.is_consistent(region, no_slot)

  spec (slot, first) = (chains.winner % index_count, chains.first_head())
  claim chains.tree().has_leaves() and chains.tree().is_vacant_outside()
  claim every at in 0..max_region_size {
    if chains.has(at) {
      region.records.has(at)
        and chains.slot_of(at) < chains.used
        and chains.head(chains.slot_of(at)) != nowhere
        and chains.slot_of(at) >= 0
    }
  }

  claim if chains.is_empty() {
    every other in 0..index_count { not chains.entrants.is_in.get(other) }
  } else {
    slot < chains.used
      and chains.items(slot).first() == first
      and chains.slot_of(first) == slot
      and chains.is_entrant(first)
      and region.records.has(first)
      and chains.winner
        == index_count * grade_of(chains.landmark, region.records.at(first), chains.run()) + slot
      and every at in 0..max_region_size {
        not (chains.is_entrant(at) and region.records.at(at).is_before(region.records.at(first)))
      }
  }

  prove every other in 0..chains.used { is_under(chains.slots + other, chains.root) } by {
    slot_is_inside(chains.slots, chains.root, chains.used, other)
  }

  leaves_are_stored(chains.tree())
  prove chains.field().sums_up(chains.root, chains.winner)
  prove every at in 0..max_region_size {
    if chains.has(at) {
      own = chains.slot_of(at)
      0 <= own < chains.used
        and region.records.has(at)
        and chains.head(own) != nowhere
        and not region.records.at(at).is_before(region.records.at(chains.head(own)))
    }
  } by {
    chain_of(chains, region, chains.slot_of(at), no_slot)
  }
}

// Just the first record has gone, and its slot is only out of the tournament if it's now empty.
pub spec fn Chains.is_without_first(self, earlier: Chains) -> Bool {
  slot = earlier.winner % index_count
  (every at in 0..max_region_size {
    @slot_of(at) == if at == earlier.first_head() { no_slot } else { earlier.slot_of(at) }
  })
    and (every other in 0..index_count {
      if other == slot {
        @entrants.is_in.get(slot) == (@head(slot) != nowhere)
      } else {
        @entrants.is_in.get(other) == earlier.entrants.is_in.get(other)
          and @head(other) == earlier.head(other)
          and @items(other) == earlier.items(other)
      }
    })
    and every at in 0..max_region_size {
      @is_entrant(at) == (earlier.is_entrant(at) and at != earlier.first_head())
    }
}

// The next record of a chain is in a later run than the first just if its key is smaller.
proof fn falls_to_wait(order: Order, landmark: Landmark, records: Records, first: Int, next: Int) {
  require order.suits(records),
    records.has(first),
    records.has(next),
    not records.at(next).is_before(records.at(first))

  spec (a, b) = (records.at(first), records.at(next))
  claim order.last.run <= a.run <= b.run <= order.last.run + 1
    and (b.run > a.run) == b.key.less(a.key)
  claim if rank.rank_of(landmark, b.key) < rank.rank_of(landmark, a.key) { b.run > a.run }
  claim if rank.rank_of(landmark, b.key) > rank.rank_of(landmark, a.key) { b.run == a.run }

  rank.keys_decide(landmark, a.key, b.key)
}

// Slots

proof fn restarted(chains: Chains, earlier: Chains, region: Region) {
  require earlier.is_valid(region), earlier.is_empty()
  require identical(chains, Chains {
    ..earlier,
    root: earlier.slots / 2,
    used: 0,
    free: no_slot,
    free_slots: chains.free_slots,
  }),
    chains.free_slots.is_empty()
  claim chains.is_valid(region)

  winner_is_first(earlier, region)
  prove every slot in 0..earlier.used { earlier.items(slot).is_empty() } by {
    chain_of(earlier, region, slot, no_slot)
  }

  prove every node in 2..2 * earlier.slots { earlier.nodes.get(node) == vacant }
  prove chains.has_shape()
  prove chains.tree().is_played()
}

proof fn one_more_fits(slots: SlotCount, root: Node, used: Int) {
  require slots.is_power_of_two(),
    root.is_power_of_two(),
    2 * root <= slots,
    0 <= used < slots,
    used * root <= slots
  claim if used * root == slots {
    root % 2 == 0 and (root / 2).is_power_of_two() and (used + 1) * (root / 2) <= slots
  } else {
    (used + 1) * root <= slots
  }

  lowest_level(slots, root)
  level_spans(root, slots, slots / root)
}

// The root's sibling has no entrants under it, so the winner stays the same.
proof fn tree_grown(tree: Tree, earlier: Tree, slots: SlotCount, root: Node, used: Int) {
  require earlier.is_played(), earlier.root == root, earlier.field.slots == slots, root >= 2
  require slots.is_power_of_two(),
    root.is_power_of_two(),
    2 * root <= slots,
    0 <= used <= slots,
    used * root <= slots
  require every slot in used..slots { not earlier.field.has(slot) }
  require tree == Tree { ..earlier, root: root / 2, nodes: earlier.nodes.set(root, earlier.winner) }
  claim tree.is_played()

  prove root % 2 == 0 by bits

  under_a_child(root / 2)
  prove every slot in 0..used { is_under(slots + slot, root) } by {
    slot_is_inside(slots, root, used, slot)
  }

  prove every node in 2..2 * slots {
    if is_under(node, root + 1) { tree.field.sums_up(node, vacant) }
  } by {
    prove every slot in 0..used { not is_under(slots + slot, node) } by {
      if is_under(slots + slot, node) { under_is_transitive(slots + slot, node, root + 1) }
    }
  }

  prove is_under(root, root) and is_under(root + 1, root + 1)
  parent_summed(tree.field, root, earlier.winner, vacant, earlier.winner)
}

// Building a chain

spec fn Builder.is_valid(self, region: Region) -> Bool {
  items = @extent.items
  block.is_sorted_list(region.records, items)
    and @first == (items.first() else nowhere)
    and @last == (items.last() else nowhere)
    and (every at in items { at <= @extent.top })
    and every i in 1..items.size { region.links.get(items[i - 1]) == items[i] }
}

spec fn Builder.is_finished(self, region: Region) -> Bool {
  block.is_chain(region.links, region.records, @extent.items)
    and @first == (@extent.items.first() else nowhere)
    and every at in @extent.items { region.records.has(at) and at <= @extent.top }
}

spec fn Builder.can_add(self, records: Records, at: Int) -> Bool {
  every other in @extent.items {
    other != at and not records.at(at).is_before(records.at(other))
  }
}

proof fn comes_next(region: Region, items: [Int], i: Int) {
  require block.is_chain(region.links, region.records, items), 0 <= i < items.size

  spec at = items[i]
  claim region.records.has(at) and region.links.get(at) == (items.get(i + 1) else nowhere)
  claim every other in items[..i] {
    other != at and not region.records.at(at).is_before(region.records.at(other))
  }

  claim every other in 0..max_region_size {
    items[..i + 1].has(other) == (items[..i].has(other) or other == at)
  }

  claim i + 1 == items.size or items[i + 1] != nowhere
}

// Each of the earlier records is either still here or in the list, and none is in both.
spec fn Chains.is_split_from(self, earlier: Chains, items: [Int]) -> Bool {
  every at in 0..max_region_size {
    earlier.has(at) == (@has(at) or items.has(at)) and not (@has(at) and items.has(at))
  }
}

spec fn Chains.comes_after(self, records: Records, items: [Int]) -> Bool {
  every at in 0..max_region_size {
    if @is_entrant(at) {
      every other in items { not records.at(at).is_before(records.at(other)) }
    }
  }
}

// What the queue needs

pub proof fn slot_in_use(chains: Chains, region: Region, slot: Int) {
  require chains.is_valid(region), 0 <= slot < index_count, not chains.items(slot).is_empty()
  claim chains.is_open(slot) and every at in 0..max_region_size {
    chains.items(slot).has(at) == (chains.slot_of(at) == slot)
  }
}

pub proof fn all_are_waiting(chains: Chains, region: Region) {
  require chains.is_valid(region)
  require every at in 0..max_region_size {
    if chains.has(at) { region.records.at(at).run == chains.run() + 1 }
  }

  claim chains.field().are_all_waiting()
}
