// Links records into a chain, and unlinks those that a compaction is about to move.

part of chains

// Links records into a chain. The last one keeps the link that it had.
type Builder {
  first: Address = nowhere,
  last: Address = nowhere,
  extent: Extent = Extent { length: 0, top: nowhere },
}

inline fn Builder.add(edit self, edit region: Region, at: Address) {
  spec is_sound = (old region).has(at)
    and (old self).is_valid(old region)
    and (old self).can_add((old region).records, at)
  claim @extent.items == old @extent.items + [Int(at)] and @last == at
  claim if is_sound {
    @is_valid(region) and region.is_relinked(old region) and region.heap() == (old region).heap()
  }

  claim if is_sound {
    every other in 0..max_region_size {
      (old @extent.items).has(other) or region.links.get(other) == (old region).links.get(other)
    }
  }

  if @first == nowhere { @first = at } else { block.set_link(edit region, @last, at) }
  @last = at
  @extent = Extent {
    length: @extent.length + 1,
    top: max(@extent.top, at),
    items: proof_only(@extent.items + [Int(at)]),
  }
}

// Unlinks the records at or above an address, without reading the chains that have none.
pub fn Chains.forget_from(edit self, edit region: Region, order: Order, from: Address) {
  spec is_sound = (old self).is_valid(old region)
    and (old self).can_use(old region, order)
    and order.has_last_key()
  claim if is_sound {
    @is_valid(region) and @spares(region, old region) and @run() == (old self).run()
  }

  claim if is_sound {
    every at in 0..max_region_size { @has(at) == ((old self).has(at) and at < from) }
  }

  proof if is_sound { winner_is_first(self, region) }
  if @is_empty() { return }
  for slot in 0..@used {
    invariant if is_sound {
      @is_ready_to_play(region, order) and @spares(region, old region) and @are_all_in()
    }

    invariant if is_sound {
      every at in 0..max_region_size {
        @slot_of(at)
          == if (old self).slot_of(at) < slot and at >= from {
            no_slot
          } else {
            (old self).slot_of(at)
          }
      }
    }

    proof if is_sound { chain_of(self, region, slot, no_slot) }
    if @read_slot(region, slot, head) != nowhere and @read_slot(region, slot, top) >= from {
      @trim_chain(edit region, order, slot, from)
    }
  }

  @replay_all(edit region, order)
}

// Unlinks one chain's records from an address on. The nodes above its leaf are left to the caller.
fn Chains.trim_chain(edit self, edit region: Region, order: Order, slot: Index, from: Address) {
  spec is_sound = (old self).is_ready_to_play(old region, order)
    and (old self).are_all_in()
    and order.has_last_key()
    and slot < old @used
    and (old self).head(slot) != nowhere
  claim if is_sound {
    @is_ready_to_play(region, order) and @spares(region, old region) and @are_all_in()
  }

  claim if is_sound {
    every at in 0..max_region_size {
      @slot_of(at)
        == if (old self).slot_of(at) == slot and at >= from {
          no_slot
        } else {
          (old self).slot_of(at)
        }
    }
  }

  proof if is_sound { chain_of(self, region, slot, no_slot) }
  kept = @keep_below(edit region, slot, from)
  proof if is_sound { slot_relinked(self, region, old region, slot) }
  var leaf = vacant
  if kept.first == nowhere {
    @free_slot(edit region, slot)
  } else {
    prove if is_sound {
      @can_list(region, slot, kept.extent) and region.records.has(kept.first)
    }

    @put_chain(edit region, slot, kept.first, kept.extent)
    prove if is_sound {
      @is_mirrored(region) and order.can_read(region) and @head(slot) == kept.first
    }

    prove if is_sound {
      region.records.at(kept.first).run == order.run_for(region.records.at(kept.first).key)
    }

    leaf = @rank_head(edit region, order, slot, order.must_wait(order.key(region, kept.first)))
  }

  prove if is_sound {
    @can_replay(region, order, slot, leaf) and (leaf == vacant) == (kept.first == nowhere)
  }

  @put_leaf(edit region, slot, leaf)
}

// Links those of a chain's records that are below an address.
fn Chains.keep_below(self, edit region: Region, slot: Index, from: Address) -> Builder {
  spec items = @items(slot)
  spec is_sound = @has_slots(old region, no_slot) and slot < @used
  claim if is_sound {
    region.is_relinked(old region)
      and region.heap() == (old region).heap()
      and result.is_finished(region)
  }

  claim if is_sound {
    every at in 0..max_region_size {
      result.extent.items.has(at) == (items.has(at) and at < from)
        and (items.has(at) or region.links.get(at) == (old region).links.get(at))
    }
  }

  var kept = Builder {}, at = @read_slot(region, slot, head)
  spec var done = 0
  while at != nowhere {
    invariant if is_sound {
      region.is_relinked(old region)
        and region.heap() == (old region).heap()
        and kept.is_valid(region)
    }

    invariant if is_sound {
      0 <= done <= items.size and at == (items.get(done) else nowhere)
    }

    invariant if is_sound {
      every other in 0..max_region_size {
        kept.extent.items.has(other) == (items[..done].has(other) and other < from)
      }
    }

    invariant if is_sound {
      every other in 0..max_region_size {
        kept.extent.items.has(other) or region.links.get(other) == (old region).links.get(other)
      }
    }

    proof if is_sound { comes_next(old region, items, done) }
    prove if is_sound { region.has(at) and not kept.extent.items.has(at) }
    prove if is_sound {
      every other in kept.extent.items { items[..done].has(other) }
    }

    prove if is_sound { kept.can_add(region.records, at) }
    next = block.link(region, at)
    if at < from { kept.add(edit region, at) }
    at = next
    spec done += 1
  }

  if kept.first != nowhere { block.set_link(edit region, kept.last, nowhere) }
  kept
}
