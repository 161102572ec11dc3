// Why the winner of the tournament is the earliest of the chains' first records.

part of chains

// What's in the region

// The words of each slot that matter to a proof. One that hasn't been written is -1.
spec data Words { heads: Table<Int>, lengths: Table<Int>, tops: Table<Int> }

spec fn unknown_words() -> Words {
  Words { heads: :filled(-1), lengths: :filled(-1), tops: :filled(-1) }
}

spec fn Words.get(self, slot: Int, word: Int) -> Int {
  if word == head {
    @heads.get(slot)
  } else if word == length {
    @lengths.get(slot)
  } else if word == top {
    @tops.get(slot)
  } else {
    -1
  }
}

spec fn Words.set(self, slot: Int, word: Int, value: Int) -> Words {
  if word == head { return Words { ..self, heads: @heads.set(slot, value) } }
  if word == length { return Words { ..self, lengths: @lengths.set(slot, value) } }
  if word == top { Words { ..self, tops: @tops.set(slot, value) } } else { self }
}

spec fn Chains.head(self, slot: Int) -> Int { @words.heads.get(slot) }
spec fn end_of_nodes(slots: Int) -> Int { slots * slot_size + (2 * slots - 2) * node_size }
pub spec fn Chains.end(self) -> Int { end_of_nodes(@slots) }

spec fn is_stored(region: Region, at: Int, value: Int) -> Bool {
  value < 0 or block.word(region, at) == value
}

spec fn mirrors(slots: Int, nodes: Numbers, words: Words, region: Region) -> Bool {
  opaque

  (every node in 2..2 * slots {
    block.long_word(region, slots * slot_size + (node - 2) * node_size) == nodes.get(node)
  })
    and every slot in 0..slots {
      is_stored(region, slot * slot_size + head, words.heads.get(slot))
        and is_stored(region, slot * slot_size + length, words.lengths.get(slot))
        and is_stored(region, slot * slot_size + top, words.tops.get(slot))
    }
}

spec fn Chains.is_mirrored(self, region: Region) -> Bool {
  region.is_sound() and @end() <= region.records.start and mirrors(@slots, @nodes, @words, region)
}

// The chains write only their own part of the heap.
pub spec fn Chains.spares(self, now: Region, was: Region) -> Bool {
  now.is_relinked(was)
    and now.area(@end(), was.records.start) == was.area(@end(), was.records.start)
}

spec fn Chains.keeps(self, now: Region, was: Region) -> Bool {
  @is_mirrored(now) and @spares(now, was)
}

proof fn only_written(slots: Int, now: Region, was: Region, from: Int, to: Int) {
  require was.is_sound(),
    now.has_same_model(was),
    block.same_outside(now, was, from, to),
    0 <= to <= end_of_nodes(slots) <= was.records.start
  claim now.is_relinked(was)
    and now.area(end_of_nodes(slots), was.records.start)
      == was.area(end_of_nodes(slots), was.records.start)
  claim every at in 0..max_region_size {
    if at + 4 <= from or at >= to { block.word(now, at) == block.word(was, at) }
  }

  claim every at in 0..max_region_size {
    if at + 8 <= from or at >= to { block.long_word(now, at) == block.long_word(was, at) }
  }
}

// The tree's shape

spec fn is_under(node: Int, above: Int) -> Bool {
  decreases max(node, 0)
  claim if result { above >= 1 and (node == above or node >= 2 * above) }

  above >= 1 and (node == above or (node > above and is_under(node / 2, above)))
}

spec fn sibling(node: Int) -> Int { node + 1 - 2 * (node % 2) }

proof fn under_a_child(above: Int) {
  require above >= 1
  claim every node in 0..2 * index_count {
    (is_under(node, above) and node != above)
        == (is_under(node, 2 * above) or is_under(node, 2 * above + 1))
      and not (is_under(node, 2 * above) and is_under(node, 2 * above + 1))
  }
}

proof fn under_is_transitive(low: Int, middle: Int, high: Int) {
  require is_under(low, middle), is_under(middle, high)
  decreases low
  claim is_under(low, high)

  if low != middle { under_is_transitive(low / 2, middle, high) }
}

spec fn Chains.has_shape(self) -> Bool {
  @slots.is_power_of_two()
    and Int(@root).is_power_of_two()
    and 2 * @root <= @slots
    and 0 <= @used <= @slots
    and @used * @root <= @slots
}

// One level of the nodes that are under the root.
spec fn is_level(root: Int, first: Int, count: Int) -> Bool {
  decreases max(count, 0)

  if count <= 1 { return count == 1 and first == root and root >= 1 }
  count % 2 == 0 and first % 2 == 0 and is_level(root, first / 2, count / 2)
}

proof fn level_spans(root: Int, first: Int, count: Int) {
  require is_level(root, first, count)
  decreases count
  claim 1 <= count <= first
    and root <= first
    and first == root * count
    and (count == 1) == (first == root)
  claim every node in first..2 * first { is_under(node, root) == (node < first + count) }

  if count > 1 { level_spans(root, first / 2, count / 2) }
}

proof fn lowest_level(slots: SlotCount, root: Node) {
  require slots.is_power_of_two(), root.is_power_of_two(), 2 * root <= slots
  decreases slots
  claim is_level(root, slots / 2, slots / 2 / root) and is_level(root, slots, slots / root)

  prove slots / root == 2 * (slots / 2 / root) and slots % 2 == 0 by bits

  if slots / 2 != root { lowest_level(slots / 2, root) }
}

proof fn slot_is_inside(slots: SlotCount, root: Node, used: Int, slot: Int) {
  require slots.is_power_of_two(),
    root.is_power_of_two(),
    2 * root <= slots,
    used * root <= slots,
    0 <= slot < used <= slots
  claim is_under(slots + slot, root)

  lowest_level(slots, root)
  level_spans(root, slots, slots / root)
}

// What the nodes stand for

// The slots that are in the tournament, and their first records, while `run` is the current run.
spec data Entrants { run: Int, is_in: Table<Bool>, entries: Table<Entry> }

spec fn no_entrants(run: Int) -> Entrants {
  Entrants { run, is_in: :filled(false), entries: :filled(Entry { bytes: [], key: [], run: 0 }) }
}

spec fn Entrants.with_slot(self, slot: Int, is_in: Bool, entry: Entry) -> Entrants {
  Entrants { ..self, is_in: @is_in.set(slot, is_in), entries: @entries.set(slot, entry) }
}

spec data Field { slots: Int, landmark: Landmark, entrants: Entrants }
spec data Tree { field: Field, root: Int, winner: Int, nodes: Numbers }

spec fn Chains.field(self) -> Field {
  Field { slots: @slots, landmark: @landmark, entrants: @entrants }
}

spec fn Chains.tree(self) -> Tree {
  Tree { field: @field(), root: @root, winner: @winner, nodes: @nodes }
}

spec fn Field.has(self, slot: Int) -> Bool { 0 <= slot < @slots and @entrants.is_in.get(slot) }
spec fn Field.entry(self, leaf: Int) -> Entry { @entrants.entries.get(leaf % index_count) }

spec fn Field.leaf(self, slot: Int) -> Int {
  if @has(slot) {
    index_count * grade_of(@landmark, @entrants.entries.get(slot), @entrants.run) + slot
  } else {
    vacant
  }
}

spec fn Field.is_leaf(self, value: Int) -> Bool {
  value == vacant or (@has(value % index_count) and value == @leaf(value % index_count))
}

spec fn Field.is_no_later(self, a: Int, b: Int) -> Bool {
  b == vacant or (a != vacant and not @entry(b).is_before(@entry(a)))
}

spec fn Field.is_earlier(self, best: Int, a: Int, b: Int) -> Bool {
  (best == a or best == b) and @is_no_later(best, a) and @is_no_later(best, b)
}

// The value is the earliest of the leaves under the node.
spec fn Field.sums_up(self, node: Int, value: Int) -> Bool {
  @is_leaf(value) and @is_earliest_under(node, value)
}

spec fn Field.is_earliest_under(self, node: Int, value: Int) -> Bool {
  opaque

  (value == vacant or is_under(@slots + value % index_count, node)) and every slot in 0..@slots {
    if @has(slot) and is_under(@slots + slot, node) {
      value != vacant and not @entrants.entries.get(slot).is_before(@entry(value))
    }
  }
}

spec fn Tree.value(self, node: Int) -> Int {
  if node == @root { @winner } else { @nodes.get(node) }
}

spec fn Tree.is_vacant_outside(self) -> Bool {
  every node in 2..2 * @field.slots {
    if node == @root or not is_under(node, @root) { @nodes.get(node) == vacant }
  }
}

spec fn Tree.has_leaves(self) -> Bool {
  every slot in 0..@field.slots { @nodes.get(@field.slots + slot) == @field.leaf(slot) }
}

spec fn Tree.is_played_from(self, from: Int) -> Bool {
  every node in from..2 * @field.slots {
    if is_under(node, @root) { @field.sums_up(node, @value(node)) }
  }
}

spec fn Tree.is_played(self) -> Bool {
  opaque

  @is_vacant_outside() and @is_played_from(@root)
}

// All is right but this node and those above it.
spec fn Tree.is_played_below(self, stale: Int) -> Bool {
  opaque

  @is_vacant_outside() and every node in @root..2 * @field.slots {
    if is_under(node, @root) and not is_under(stale, node) { @field.sums_up(node, @value(node)) }
  }
}

spec fn stands_for(entry: Entry, records: Records, at: Int) -> Bool {
  records.has(at) and entry.key == records.at(at).key and entry.run == records.at(at).run
}

// Each entrant, apart from one slot's, is the head of its chain.
spec fn are_heads(
  entrants: Entrants,
  heads: Table<Int>,
  used: Int,
  records: Records,
  except: Int,
) -> Bool {
  every slot in 0..index_count {
    if entrants.is_in.get(slot) and slot != except {
      slot < used and stands_for(entrants.entries.get(slot), records, heads.get(slot))
    }
  }
}

spec fn Chains.has_true_verdicts(self) -> Bool { @verdicts.are_true(@entrants.entries) }

spec fn Chains.can_play_without(self, region: Region, order: Order, slot: Int) -> Bool {
  @is_mirrored(region)
    and @has_shape()
    and order.suits(region.records)
    and @entrants.run == order.last.run
    and are_heads(@entrants, @words.heads, @used, region.records, slot)
    and @has_true_verdicts()
}

spec fn Chains.can_play(self, region: Region, order: Order) -> Bool {
  @can_play_without(region, order, no_slot)
}

spec fn Chains.is_leaf_for(self, region: Region, slot: Int, leaf: Int) -> Bool {
  leaf == vacant
    or (region.records.has(@head(slot))
      and leaf
        == index_count * grade_of(@landmark, region.records.at(@head(slot)), @entrants.run) + slot)
}

spec fn Chains.can_replay(self, region: Region, order: Order, slot: Int, leaf: Int) -> Bool {
  @can_play_without(region, order, slot) and slot < @used and @is_leaf_for(region, slot, leaf)
}

// Playing

spec fn Chains.can_break_tie(self, region: Region, order: Order, a: u64, b: u64) -> Bool {
  @can_play(region, order) and @field().is_leaf(a) and @field().is_leaf(b) and grade(a) == grade(b)
}

spec fn Chains.has_broken_tie(self, best: Int, a: Int, b: Int) -> Bool {
  (winner, loser) = (@field().entry(best), @field().entry(if best == a { b } else { a }))
  (best == a or best == b)
    and (a == vacant or not loser.key.less(winner.key))
    and @has_true_verdicts()
}

proof fn parent_summed(field: Field, node: Int, own: Int, rival: Int, best: Int) {
  require 2 <= node < 2 * field.slots <= 2 * index_count,
    field.sums_up(node, own),
    field.sums_up(sibling(node), rival),
    field.is_earlier(best, own, rival)
  claim field.sums_up(node / 2, best)

  under_a_child(node / 2)
}

proof fn leaf_changed(tree: Tree, earlier: Tree, slot: Int) {
  require earlier.is_played(),
    tree == Tree { ..earlier, field: tree.field },
    0 <= slot < tree.field.slots <= index_count
  require tree.field == Field {
    ..earlier.field,
    entrants: earlier.field.entrants.with_slot(
      slot,
      tree.field.has(slot),
      tree.field.entrants.entries.get(slot),
    ),
  }

  claim tree.is_played_below(tree.field.slots + slot)
  claim tree.field.sums_up(tree.field.slots + slot, tree.field.leaf(slot))

  prove every node in tree.root..2 * tree.field.slots {
    if is_under(node, tree.root) and not is_under(tree.field.slots + slot, node) {
      tree.field.sums_up(node, tree.value(node))
    }
  }
}

proof fn node_stored(tree: Tree, earlier: Tree, node: Int, value: Int) {
  require earlier.is_played_below(node),
    earlier.field.sums_up(node, value),
    tree == Tree { ..earlier, nodes: earlier.nodes.set(node, value) }
  require is_under(node, tree.root), tree.root < node < 2 * tree.field.slots <= 2 * index_count
  claim is_under(node / 2, tree.root) and tree.is_played_below(node / 2)
  claim 2 <= sibling(node) < 2 * tree.field.slots
    and tree.field.sums_up(sibling(node), tree.nodes.get(sibling(node)))
}

proof fn winner_stored(tree: Tree, earlier: Tree) {
  require earlier.is_played_below(earlier.root),
    tree == Tree { ..earlier, winner: tree.winner },
    tree.field.sums_up(tree.root, tree.winner)
  claim tree.is_played()
}

proof fn leaves_summed(tree: Tree) {
  require tree.has_leaves(), tree.root < tree.field.slots <= index_count
  claim tree.is_played_from(tree.field.slots)
}

proof fn leaves_are_stored(tree: Tree) {
  require tree.is_played(), 1 <= tree.root < tree.field.slots <= index_count
  claim tree.is_vacant_outside()
  claim every slot in 0..tree.field.slots {
    tree.nodes.get(tree.field.slots + slot)
      == if is_under(tree.field.slots + slot, tree.root) {
        tree.field.leaf(slot)
      } else {
        Int(vacant)
      }
  }
}

// Starting a run

spec fn Field.are_all_waiting(self) -> Bool {
  every slot in 0..@slots {
    if @has(slot) { @entrants.entries.get(slot).run == @entrants.run + 1 }
  }
}

spec fn released(value: Int) -> Int {
  if value == vacant { value } else { value % waiting_bit }
}

spec fn Tree.is_released(self, nodes: Numbers, end: Int) -> Bool {
  every node in 2..2 * @field.slots {
    nodes.get(node)
      == if node < end and node != @root and is_under(node, @root) {
        released(@nodes.get(node))
      } else {
        @nodes.get(node)
      }
  }
}

proof fn all_released(tree: Tree, earlier: Tree) {
  require earlier.is_played(),
    earlier.field.are_all_waiting(),
    earlier.is_released(tree.nodes, 2 * earlier.field.slots)
  require tree.root == earlier.root,
    tree.winner == released(earlier.winner),
    1 <= tree.root,
    tree.field.slots <= index_count
  require tree.field == Field {
    ..earlier.field,
    entrants: Entrants { ..earlier.field.entrants, run: earlier.field.entrants.run + 1 },
  }

  claim tree.is_played()

  prove every node in tree.root..2 * tree.field.slots {
    if is_under(node, tree.root) { tree.field.sums_up(node, tree.value(node)) }
  } by {
    (now, was) = (tree.value(node), earlier.value(node))
    prove earlier.field.sums_up(node, was) and now == released(was)
  }
}
