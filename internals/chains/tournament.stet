// The tree that finds the chain whose head comes first. Its nodes follow the slots in the region.

part of chains

const node_size = 8

type Node = Int where 1 <= it < 2 * rank.index_count

// Makes every node vacant.
fn vacate(edit region: Region, slots: SlotCount) {
  spec end = end_of_nodes(slots)
  claim if (old region).is_sound() and end <= region.records.start {
    region.is_relinked(old region)
      and region.area(end, region.records.start) == (old region).area(end, region.records.start)
      and mirrors(slots, :filled(vacant), unknown_words(), region)
  }

  region.bytes[slots * slot_size..size_for(slots)].fill(0xff)
}

// Puts a chain's head in the tournament.
inline fn Chains.enter(
  edit self,
  edit region: Region,
  order: Order,
  slot: Index,
  is_waiting: Bool,
) {
  spec is_sound = (old self).can_play_without(old region, order, slot)
    and (old self).tree().is_played()
    and slot < old @used
    and (old region).records.has((old self).head(slot))
    and is_waiting == ((old region).records.at((old self).head(slot)).run > order.last.run)
  claim @words == old @words
  claim if is_sound {
    @can_play(region, order) and @tree().is_played() and @spares(region, old region)
  }

  claim if is_sound {
    @entrants == (old @entrants).with_slot(slot, true, region.records.at(@head(slot)))
  }

  leaf = @rank_head(edit region, order, slot, is_waiting)
  @replay(edit region, order, slot, leaf)
}

// Sets a leaf, and leaves the nodes above it for `replay_all`.
inline fn Chains.put_leaf(edit self, edit region: Region, slot: Index, leaf: u64) {
  spec is_sound = (old self).is_mirrored(old region)
    and (old self).has_shape()
    and (old self).tree().has_leaves()
    and (old self).tree().is_vacant_outside()
    and slot < old @used
    and (old self).is_leaf_for(old region, slot, leaf)
  claim @entrants == (old @entrants).with_slot(slot, leaf != vacant, region.records.at(@head(slot)))
  claim if (old self).has_true_verdicts() { @has_true_verdicts() }
  claim if is_sound {
    @keeps(region, old region) and @tree().has_leaves() and @tree().is_vacant_outside()
  }

  proof if is_sound { slot_is_inside(@slots, @root, @used, slot) }
  @write_node(edit region, @slots + slot, leaf)
  @verdicts.forget(slot)
  @entrants = proof_only(@entrants.with_slot(slot, leaf != vacant, region.records.at(@head(slot))))
}

// Sets a leaf, and mends the nodes above it.
inline fn Chains.replay(edit self, edit region: Region, order: Order, slot: Index, leaf: u64) {
  spec is_sound =
    (old self).can_replay(old region, order, slot, leaf) and (old self).tree().is_played()
  claim if is_sound {
    @keeps(region, old region) and @tree().is_played() and @can_play(region, order)
  }

  claim @entrants == (old @entrants).with_slot(slot, leaf != vacant, region.records.at(@head(slot)))

  @verdicts.forget(slot)
  @entrants = proof_only(@entrants.with_slot(slot, leaf != vacant, region.records.at(@head(slot))))
  proof if is_sound {
    slot_is_inside(@slots, @root, @used, slot)
    leaf_changed(@tree(), (old self).tree(), slot)
  }

  var node = @slots + slot, best = leaf
  root = @root
  while node > root {
    invariant if is_sound { @keeps(region, old region) and @can_play(region, order) }
    invariant if is_sound {
      node < 2 * @slots
        and is_under(node, root)
        and @tree().is_played_below(node)
        and @field().sums_up(node, best)
    }

    spec (earlier_tree, own) = (@tree(), best)
    @write_node(edit region, node, best)
    prove (node ^ 1) == sibling(node)
    rival = @read_node(region, node ^ 1)
    proof if is_sound { node_stored(@tree(), earlier_tree, node, best) }
    best = @earlier(region, order, best, rival)
    proof if is_sound { parent_summed(@field(), node, own, rival, best) }
    node >>= 1
  }

  spec crownless = @tree()
  @winner = best
  proof if is_sound { winner_stored(@tree(), crownless) }
}

// Mends every node above the leaves.
fn Chains.replay_all(edit self, edit region: Region, order: Order) {
  spec is_sound = (old self).can_play(old region, order)
    and (old self).tree().has_leaves()
    and (old self).tree().is_vacant_outside()
  claim if is_sound {
    @keeps(region, old region) and @tree().is_played() and @has_true_verdicts()
  }

  var first = @slots / 2, count = @slots / 2 / @root
  proof if is_sound {
    leaves_summed(@tree())
    lowest_level(@slots, @root)
  }

  while count > 0 {
    invariant if is_sound {
      @keeps(region, old region) and @tree().is_vacant_outside() and @has_true_verdicts()
    }

    invariant if is_sound {
      count >= 0
        and 2 * first <= @slots
        and if count == 0 {
          @tree().is_played_from(@root)
        } else {
          is_level(@root, first, count) and @tree().is_played_from(2 * first)
        }
    }

    proof if is_sound { level_spans(@root, first, count) }
    for node in first..first + count {
      invariant if is_sound {
        @keeps(region, old region)
          and @tree().is_vacant_outside()
          and @tree().is_played_from(2 * first)
          and @has_true_verdicts()
      }

      invariant if is_sound {
        every done in first..node { @field().sums_up(done, @tree().value(done)) }
      }

      (left, right) = (@read_node(region, 2 * node), @read_node(region, 2 * node + 1))
      prove if is_sound {
        is_under(node, @root) and is_under(2 * node, @root) and is_under(2 * node + 1, @root)
      }

      prove if is_sound {
        @field().sums_up(2 * node, left) and @field().sums_up(2 * node + 1, right)
      }

      best = @earlier(region, order, left, right)
      proof if is_sound { parent_summed(@field(), 2 * node, left, right, best) }
      if node == @root { @winner = best } else { @write_node(edit region, node, best) }
    }

    first /= 2
    count /= 2
  }
}

// Begins the next run. Every chain has to be waiting for it, so that their order doesn't change.
pub fn Chains.release_all(edit self, edit region: Region) {
  spec is_sound = (old self).is_mirrored(old region)
    and (old self).has_shape()
    and (old self).tree().is_played()
    and (old self).field().are_all_waiting()
    and not (old self).is_empty()
  claim if is_sound { @keeps(region, old region) and @tree().is_played() }
  claim @entrants == Entrants { ..old @entrants, run: (old @entrants).run + 1 }
  claim @winner == old @winner % waiting_bit

  @winner &= ~waiting_bit
  var first = 2 * @root, count = 2
  proof if is_sound { lowest_level(@slots, @root) }
  while first <= @slots {
    invariant if is_sound {
      @keeps(region, old region)
        and is_level(@root, first, count)
        and first.is_power_of_two()
        and first > @root
    }

    invariant if is_sound { (old self).tree().is_released(@nodes, first) }

    proof if is_sound { level_spans(@root, first, count) }
    for node in first..first + count {
      invariant if is_sound {
        @keeps(region, old region) and (old self).tree().is_released(@nodes, node)
      }

      held = @read_node(region, node)
      if held != vacant { @write_node(edit region, node, held & ~waiting_bit) }
    }

    first *= 2
    count *= 2
  }

  @entrants = proof_only(Entrants { ..@entrants, run: @entrants.run + 1 })
  proof if is_sound { all_released(@tree(), (old self).tree()) }
}

fn Chains.node_address(self, node: Node) -> Int { @slots * slot_size + (node - 2) * node_size }

fn Chains.read_node(self, region: Region, node: Node) -> u64 {
  claim if @is_mirrored(region) and 2 <= node < 2 * @slots { result == @nodes.get(node) }

  region.bytes.load_le64(@node_address(node))
}

fn Chains.write_node(edit self, edit region: Region, node: Node, value: u64) {
  spec is_sound = (old self).is_mirrored(old region) and 2 <= node < 2 * old @slots
  claim @nodes == (old @nodes).set(node, value) and if is_sound { @keeps(region, old region) }

  at = @node_address(node)
  region.bytes.store_le64(at, value)
  @nodes = proof_only(@nodes.set(node, value))
  proof if is_sound { only_written(@slots, region, old region, at, at + node_size) }
}
