// Frees slots when they've all been taken, by merging the short chains into one.

part of chains

// Links the chains of up to twice the mean length into one. That's more than half of them, and it
// leaves alone the long ones that earlier merges made.
fn Chains.merge_short_chains(edit self, edit region: Region, order: Order) {
  require @free == no_slot and @used == @slots
  spec is_sound = (old self).is_valid(old region)
    and (old self).can_use(old region, order)
    and order.has_last_key()
  claim if is_sound {
    @is_valid(region) and @spares(region, old region) and @run() == (old self).run()
  }

  claim if is_sound {
    @has_same_records(old self) and @relinks_its_own(region, old region)
  }

  @withdraw_long_chains(edit region, order)
  proof if is_sound { winner_is_first(self, region) }
  is_waiting = @first_is_waiting()
  merged = @link_entrants(edit region, order)
  spec emptied = self
  for slot in 0..@slots {
    invariant @words == emptied.words
    invariant if is_sound {
      @is_consistent(region, no_slot) and @spares(region, old region) and @run() == (old self).run()
    }

    invariant if is_sound {
      every done in 0..slot { @head(done) == nowhere or @entrants.is_in.get(done) }
    }

    proof if is_sound { chain_of(self, region, slot, no_slot) }
    at = @read_slot(region, slot, head)
    if at != nowhere {
      @enter(edit region, order, slot, order.must_wait(order.key(region, at)))
    }
  }

  prove if is_sound { @used <= @slots and @is_valid(region) }
  slot = @take_slot(edit region)
  prove if is_sound {
    @can_list(region, slot, merged.extent) and region.records.has(merged.first)
  }

  prove if is_sound {
    is_waiting == (region.records.at(merged.first).run > order.last.run)
  }

  prove if is_sound { @has_slots(region, slot) }
  @put_chain(edit region, slot, merged.first, merged.extent)
  prove if is_sound {
    @can_play_without(region, order, slot) and @tree().is_played() and @head(slot) == merged.first
  }

  @enter(edit region, order, slot, is_waiting)
}

// Takes them out of the tournament, though they keep their slots.
inline fn Chains.withdraw_long_chains(edit self, edit region: Region, order: Order) {
  claim if (old self).is_valid(old region)
      and (old self).can_use(old region, order)
      and old @used == old @slots {
    @is_consistent(region, no_slot) and @spares(region, old region) and @run() == (old self).run()
  }

  spec is_sound = @is_valid(region) and @can_use(region, order) and @used == @slots
  proof if is_sound { winner_is_first(self, region) }
  var total = 0
  for slot in 0..@slots { total += @read_slot(region, slot, length) }
  min_long_length = 2 * total / @slots + 1
  for slot in 0..@slots {
    invariant if is_sound {
      @is_ready_to_play(region, order) and @spares(region, old region)
    }

    if @read_slot(region, slot, length) >= min_long_length { @put_leaf(edit region, slot, vacant) }
  }

  @replay_all(edit region, order)
}

// Empties the tournament into one chain, which has no slot yet.
inline fn Chains.link_entrants(edit self, edit region: Region, order: Order) -> Builder {
  spec is_sound =
    (old self).is_consistent(old region, no_slot) and (old self).can_use(old region, order)
  claim if is_sound {
    @is_consistent(region, no_slot) and @spares(region, old region) and @run() == (old self).run()
  }

  claim if is_sound {
    result.is_finished(region)
      and @is_split_from(old self, result.extent.items)
      and (old self).relinks_its_own(region, old region)
  }

  claim if is_sound {
    if (old self).is_empty() { @free == old @free } else { result.first == (old self).first_head() }
  }

  var merged = Builder {}
  while not @is_empty() {
    invariant if is_sound {
      @is_consistent(region, no_slot) and @spares(region, old region) and @run() == (old self).run()
    }

    invariant if is_sound {
      merged.is_valid(region)
        and @is_split_from(old self, merged.extent.items)
        and (old self).relinks_its_own(region, old region)
    }

    invariant if is_sound { @comes_after(region.records, merged.extent.items) }
    invariant if is_sound {
      if merged.first == nowhere {
        @free == old @free and @winner == old @winner and @words == old @words
      } else {
        not (old self).is_empty()
          and merged.first == (old self).first_head()
          and (not @is_empty() or region.links.get(merged.last) == nowhere)
      }
    }

    proof if is_sound { winner_is_first(self, region) }
    next = @first(region)
    prove if is_sound { merged.can_add(region.records, next) }
    @remove_first(edit region, order)
    spec unlinked = region
    merged.add(edit region, next)
    proof if is_sound {
      block.heap_in_parts(region, unlinked, @end())
      chains_kept(self, region, unlinked, no_slot)
    }
  }

  merged
}
