// Ranks the chains' heads from a landmark, and moves that when too many of the ranks tie.

part of chains

// Notes the size of the key at the head of a chain, and returns the rank for its leaf.
inline fn Chains.rank_head(
  edit self,
  edit region: Region,
  order: Order,
  slot: Index,
  is_waiting: Bool,
) -> u64 {
  claim @words == old @words
  claim if (old self).is_mirrored(old region) and slot < @slots { @keeps(region, old region) }
  claim if (old self).is_mirrored(old region)
      and slot < @slots
      and order.can_read(old region)
      and region.records.has(@head(slot)) {
    result
      == rank.rank_of(@landmark, region.records.at(@head(slot)).key)
        + slot
        + if is_waiting { waiting_bit } else { 0 }
  }

  key = order.key(region, @read_slot(region, slot, head))
  (leaf, size) = (rank.marked(@landmark.rank(key), slot, is_waiting), key.size)
  @write_slot(edit region, slot, key_size, size)
  leaf
}

// A move ranks each head again and replays the whole tree, which costs a few ties for each slot,
// and a few more however small the tree is. Moving much sooner slows down keys that tie anyway.
const move_ties_per_slot = 4
const move_base_ties = 8

// A move also finds each head's key again, and compares those that tie, which may read all of their
// bytes. Reading this many takes about as long as one tie.
const bytes_per_tie = 256

// Ties have to have cost more than a move does.
fn Chains.is_worth_moving_landmark(self) -> Bool {
  @ties > move_ties_per_slot * @used + move_base_ties and @ties > @head_bytes / bytes_per_tie
}

// Ranks are sharpest near the landmark, and only those near the first record are ever close calls.
fn Chains.move_landmark(edit self, edit region: Region, order: Order) {
  spec is_sound = (old self).can_play(old region, order) and (old self).tree().is_played()
  claim if is_sound {
    @keeps(region, old region) and @tree().is_played() and @has_true_verdicts()
  }

  claim @words == old @words and @entrants == old @entrants

  var head_bytes = 0
  if not @is_empty() {
    proof if is_sound {
      leaves_are_stored(@tree())
      prove every slot in 0..@used { is_under(@slots + slot, @root) } by {
        slot_is_inside(@slots, @root, @used, slot)
      }
    }

    @landmark = Landmark.of(order.key(region, @first(region)))
    for slot in 0..@used {
      invariant @words == old @words
      invariant if is_sound { @keeps(region, old region) and @tree().is_vacant_outside() }
      invariant if is_sound {
        every other in 0..@slots {
          @nodes.get(@slots + other)
            == if other < slot { @field().leaf(other) } else { (old self).field().leaf(other) }
        }
      }

      proof if is_sound { slot_is_inside(@slots, @root, @used, slot) }
      before = @read_node(region, @slots + slot)
      if before != vacant {
        leaf = @rank_head(edit region, order, slot, rank.is_waiting(before))
        @write_node(edit region, @slots + slot, leaf)
        head_bytes += block.length(region, @read_slot(region, slot, head))
      }
    }

    @replay_all(edit region, order)
  }

  (@ties, @head_bytes) = (0, head_bytes)
}
