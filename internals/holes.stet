// Finds the smallest hole that's large enough, in a time that doesn't grow with the number of
// holes.
//
// Holes of one size form a ring, which is linked both ways. A small size's ring is the root of its
// bin. In a bin of larger sizes, the rings' first holes form a digital search tree: the path to a
// hole spells out the next bits of its size. All the links are kept inside the holes.

part proofs/holes, proofs/links

import ./bins {
  Bin, BinSet, bin_count, is_large, large_bin_of, min_large_size, path_at, path_of, prefix,
  small_bins, turn,
}
import ./block { Address, BlockSize, Region, max_region_size, nowhere, word, word_size }
import ./proofs/table { Table }

// Where a hole keeps its links. Only a large hole has room for the two children.
const next = word_size
const previous = 2 * word_size
const left = 3 * word_size
const right = 4 * word_size

type Link = Int where 0 <= it <= (1 << 32) + right

// A bin is `occupied` if it has a root.
pub type Holes { roots: [u32; bin_count], occupied: BinSet, model: ProofOnly<Model> }

// The size of the hole that has been added at this address, or 0 if there's none.
pub spec fn Holes.size_at(self, at: Int) -> Int { @model.size(at) }

// The region's bytes link up exactly those holes.
pub spec fn Holes.is_valid(self, region: Region) -> Bool {
  @model.is_laid_out(region)
    and @model.has_firsts()
    and @model.has_rings(region)
    and @model.has_small_roots(@roots)
    and @model.has_trees(region, @roots)
    and marks_roots(@occupied, @roots)
}

// A hole of this size could go here, inside the region and clear of all the others.
pub spec fn Holes.has_room(self, region: Region, at: Int, size: Int) -> Bool {
  at > 0
    and at + size <= region.bytes.size
    and size >= block.min_size
    and size % word_size == 0
    and @is_clear(at, at + size)
}

pub spec fn Holes.is_clear(self, from: Int, to: Int) -> Bool {
  every at in 0..max_region_size { @size_at(at) == 0 or at + @size_at(at) <= from or to <= at }
}

// The holes are the same as before, except at one address.
pub spec fn Holes.is_resized(self, was: Holes, at: Int, size: Int) -> Bool {
  every other in 1..max_region_size {
    @size_at(other) == if other == at { size } else { was.size_at(other) }
  }
}

// Nothing has been written but the first `block.hole_start_size` bytes of holes, and their last
// words.
pub spec fn Holes.spares(self, now: Region, was: Region) -> Bool { @model.spares(now, was) }

// Where a large size belongs in its bin. `first` starts the ring of that size, if there is one, and
// `parent` is the address of the link that leads there, or nowhere if the bin's root does. That
// link is in the hole `above`.
type Position { bin: Bin, parent: Link, first: Address, above: ProofOnly<Address> }

pub fn Holes.new() -> Holes {
  claim every at in 0..max_region_size { result.size_at(at) == 0 }
  claim every region: Region {
    if region.bytes.size <= max_region_size { result.is_valid(region) }
  }

  spec empty = Model { sizes: :filled(0), firsts: :filled(0), ages: :filled(0), depths: :filled(0) }
  Holes { roots: [u32(nowhere); bin_count], occupied: BinSet.new(), model: proof_only(empty) }
}

// Writes a hole into the region, and makes it available.
pub inline fn Holes.add(edit self, edit region: Region, at: Address, size: BlockSize) {
  claim if (old self).is_valid(old region) and (old self).has_room(old region, at, size) {
    @is_valid(region) and @spares(region, old region)
  }

  claim @is_resized(old self, at, size)

  spec is_sound = @is_valid(region) and @has_room(region, at, size)
  block.write_hole(edit region, at, size)
  proof if is_sound { valid_beside(self, region, old region, at, at + size) }
  spec marked = region
  if size >= min_large_size {
    @add_large(edit region, at, size)
  } else {
    @add_small(edit region, at, size)
  }

  proof if is_sound { marks_are_owned(@model, region, marked, old region, at) }
}

pub inline fn Holes.remove(edit self, edit region: Region, at: Address, size: BlockSize) {
  spec is_sound = (old self).is_valid(old region) and size > 0 and (old self).size_at(at) == size
  claim if is_sound { @is_valid(region) and (old self).spares(region, old region) }
  claim @is_resized(old self, at, 0)

  if size >= min_large_size { return @remove_large(edit region, at, size) }
  bin = size / word_size
  proof if is_sound { ready_to_leave(self, region, at) }
  after = u32(@leave_ring(edit region, at))
  root = @roots[bin]
  is_alone = after == at
  @roots[bin] = (root ^ ((root ^ after) & mask_if(root == at))) & ~mask_if(is_alone)
  prove @roots[bin] == if is_alone { 0 } else if root == at { after } else { root }
  @occupied.remove_if(bin, is_alone)
  @model = proof_only(@model.without_hole(at, after))
  proof if is_sound {
    ring_left(old self, region, old region, at)
    trees_kept(@model, region, @roots, old @model, old region, old @roots)
  }
}

// Asks the cache for the hole of this size that will be used next, and the header after it.
pub inline fn Holes.prefetch(self, region: Region, size: BlockSize) {
  if size >= min_large_size { return }
  hole = Int(@roots[size / word_size])
  for line in 1..=5 { region.bytes.prefetch(hole + min(64 * line, size)) }
  region.bytes.prefetch(hole + size + word_size)
}

// Returns a smallest hole of at least this size, if there is one.
pub inline fn Holes.best_fit(self, region: Region, size: BlockSize) -> Address? {
  claim if @is_valid(region) and size > 0 and size % word_size == 0 {
    if result is some(best) {
      @size_at(best) >= size
        and every at in 0..max_region_size { not (size <= @size_at(at) < @size_at(best)) }
    } else {
      every at in 0..max_region_size { @size_at(at) < size }
    }
  }

  proof if @is_valid(region) { every_hole_is_binned(self, region) }
  var from = size / word_size
  if size >= min_large_size {
    own_bin = large_bin_of(size)
    proof if @is_valid(region) {
      all_under_root(@model, region, @roots, own_bin)
      ordered_around(size, 0)
    }

    root = @roots[own_bin]
    if root != nowhere {
      best = @best_fit_in_tree(region, root, size)
      proof if @is_valid(region) and best != nowhere { ordered_around(@size_at(best), 0) }
      if best != nowhere { return best }
    }

    from = own_bin + 1
    if from == bin_count { return none }
  }

  bin = try @occupied.first_from(from)
  if bin < small_bins { return @roots[bin] }
  best = @smallest_in_tree(region, @roots[bin])
  proof if @is_valid(region) {
    all_under_root(@model, region, @roots, bin)
    ordered_around(@size_at(best), 0)
  }

  best
}

fn mask_if(condition: Bool) -> u32 { u32(0) -% u32(Int(condition)) }

// Rings

inline fn Holes.add_small(edit self, edit region: Region, at: Address, size: BlockSize) {
  require size < min_large_size
  spec is_sound = (old self).is_valid(old region) and (old self).is_new_hole(old region, at, size)
  claim if is_sound { @is_valid(region) and @spares(region, old region) }
  claim @is_resized(old self, at, size)

  // Whether the bin is empty is too hard to predict for a branch.
  bin = size / word_size
  root = @roots[bin]
  first = root | (u32(at) & mask_if(root == nowhere))
  prove first == if root == nowhere { at } else { Int(root) }
  @model = proof_only(@model.with_hole(at, size, depth: 0))
  proof if is_sound { ready_to_join(old self, region, at, size, depth: 0) }
  @join_ring(edit region, first, at)
  @roots[bin] = first
  @occupied.add(bin)
  proof if is_sound {
    ring_joined(old self, region, old region, at, size, depth: 0)
    trees_kept(@model, region, @roots, old @model, old region, old @roots)
  }
}

// A hole goes second in its ring, which leaves any tree alone. It starts a ring by being `first`.
inline fn Holes.join_ring(self, edit region: Region, first: Address, at: Address) {
  claim if @model.can_join(old region, first, at) {
    @model.is_joined(region, old region, first, at)
  }

  @set(edit region, at + next, at)
  second = get(region, first + next)
  @set(edit region, at + next, second)
  @set(edit region, at + previous, first)
  @set(edit region, first + next, at)
  @set(edit region, second + previous, at)
}

// Returns the hole that came next, which is the same one if it was alone.
inline fn Holes.leave_ring(self, edit region: Region, at: Address) -> Address {
  claim result == word(old region, at + next)
  claim if @model.can_leave(old region, at) { @model.has_left(region, old region, at) }

  (before, after) = (get(region, at + previous), get(region, at + next))
  @set(edit region, before + next, after)
  @set(edit region, after + previous, before)
  after
}

// Trees

fn Holes.add_large(edit self, edit region: Region, at: Address, size: BlockSize) {
  spec is_sound = (old self).is_valid(old region) and (old self).is_new_hole(old region, at, size)
  claim if is_sound { @is_valid(region) and @spares(region, old region) }
  claim @is_resized(old self, at, size)

  position = @position_of(region, size)
  spec depth = @model.depth_below(position.above)
  @model = proof_only(@model.with_hole(at, size, depth))
  proof if is_sound { ready_to_join(old self, region, at, size, depth) }
  if position.first != nowhere {
    @join_ring(edit region, position.first, at)
    proof if is_sound {
      ring_joined(old self, region, old region, at, size, depth)
      trees_kept(@model, region, @roots, old @model, old region, @roots)
    }

    return
  }

  @join_ring(edit region, at, at)
  proof if is_sound { ring_joined(old self, region, old region, at, size, depth) }
  spec joined = region
  @set_children(edit region, at, nowhere, nowhere)
  @attach(edit region, position, at)
  proof if is_sound {
    prove @spares(joined, old region)
    prove @spares(region, joined)
    prove @spares(region, old region)
    rings_kept(@model, region, @model, joined)
    leaf_added(@model, region, @roots, old self, old region, position, at, size)
  }
}

// Makes a position's link lead to a hole, or nowhere.
inline fn Holes.attach(edit self, edit region: Region, position: Position, hole: Address) {
  claim identical(@model, old @model)
  claim if marks_roots(old @occupied, old @roots) { marks_roots(@occupied, @roots) }
  claim if position.parent == nowhere {
    region == old region and every bin in 0..bin_count {
      @roots[bin] == if bin == position.bin { hole } else { Int((old @roots)[bin]) }
    }
  } else {
    @roots == old @roots
      and if @model.can_set(old region, position.parent) {
        @model.is_set(region, old region, position.parent, hole)
      }
  }

  if position.parent != nowhere { return @set(edit region, position.parent, hole) }
  @roots[position.bin] = u32(hole)
  @occupied.add(position.bin)
  @occupied.remove_if(position.bin, hole == nowhere)
}

fn Holes.remove_large(edit self, edit region: Region, at: Address, size: BlockSize) {
  spec is_sound = (old self).is_valid(old region) and size > 0 and (old self).size_at(at) == size
  claim if is_sound { @is_valid(region) and (old self).spares(region, old region) }
  claim @is_resized(old self, at, 0)

  position = @position_of(region, size)
  proof if is_sound { ready_to_leave(self, region, at) }
  after = @leave_ring(edit region, at)
  proof if is_sound {
    ring_left(self, region, old region, at)
    trees_kept(@model, region, @roots, @model, old region, @roots)
  }

  if position.first != at {
    @model = proof_only(@model.without_hole(at, after))
    proof if is_sound {
      trees_kept(@model, region, @roots, old @model, region, @roots)
    }

    return
  }

  // Any descendant can take the hole's place, since its size starts with the same bits.
  spec ringless = region
  heir = if after == at { @detach_leaf(edit region, at) } else { after }
  spec detached = region
  if heir != nowhere {
    @set_children(edit region, heir, get(region, at + left), get(region, at + right))
  }

  spec adopted = region
  @attach(edit region, position, heir)
  prove if is_sound { @spares(adopted, detached) }
  prove if is_sound { @spares(region, detached) }
  prove if is_sound { @spares(detached, old region) }
  prove if is_sound { @spares(region, old region) }
  prove if is_sound {
    @model.is_attached(region, @roots, detached, old @roots, position.parent, size, heir)
  }

  prove if is_sound { @model.is_position(detached, old @roots, position, size) }
  @model = proof_only(@model.without_hole(at, after).with_depth(@size_at(heir), @model.depth(at)))
  proof if is_sound {
    earlier = old @model
    rings_kept(@model, region, earlier.without_hole(at, after), ringless)
    layout_kept(@model, earlier, region)
    if heir == nowhere {
      leaf_removed(
        earlier,
        region,
        @roots,
        detached,
        old @roots,
        position.above,
        position.parent,
        at,
      )
      trees_kept(@model, region, @roots, earlier.without_node(at), region, @roots)
    } else {
      pruned = if after == at { earlier.without_node(heir) } else { earlier }
      layout_kept(pruned, earlier, detached)
      heir_attached(pruned, region, @roots, detached, old @roots, position, at, heir)
      trees_kept(@model, region, @roots, pruned.with_heir(at, heir), region, @roots)
    }
  }
}

fn first_turn(path: u32) -> Int { left + Int(path >> 31) * word_size }

inline fn Holes.position_of(self, region: Region, size: BlockSize) -> Position {
  claim if @is_valid(region) {
    @model.is_position(region, @roots, result, size) and result.first == @model.firsts.get(size)
  }

  bin = large_bin_of(size)
  var parent: Link = nowhere, first: Address = @roots[bin], path = path_of(size)
  spec var above: Address = nowhere
  proof if @is_valid(region) { all_under_root(@model, region, @roots, bin) }
  while first != nowhere and block.hole_size(region, first) != size {
    invariant if @is_valid(region) { path == path_at(size, @model.depth_below(above)) }
    invariant if @is_valid(region) { @model.leads_to(region, @roots, above, parent, first, size) }
    invariant if @is_valid(region) and @model.is_in_tree(size) { @model.is_under(size, first) }

    proof if @is_valid(region) {
      split_at_node(@model, region, @roots, first)
      one_step_down(@model.depth(first))
    }

    prove if @is_valid(region) {
      first_turn(path) == left + turn(size, @model.depth(first)) * word_size
    }

    spec above = first
    parent = first + first_turn(path)
    first = get(region, parent)
    path = path <<% 1
  }

  Position { bin, parent, first, above: proof_only(above) }
}

// The best hole is either on the path that the size spells, or in the last subtree that the path
// passed on its right, all of whose holes are larger than the size.
fn Holes.best_fit_in_tree(self, region: Region, root: Address, size: BlockSize) -> Address {
  spec is_tree = @model.is_laid_out(region)
    and @model.has_trees(region, @roots)
    and is_large(size)
    and @model.is_on_path(root, size, 0)
  claim if is_tree and result != nowhere {
    @model.is_under(@size_at(result), root) and @size_at(result) >= size
  }

  claim if is_tree {
    every other in size..max_region_size {
      if @model.is_under(other, root) { result != nowhere and @size_at(result) <= other }
    }
  }

  var best = nowhere, best_size = max_region_size, larger = nowhere
  var hole = root, path = path_of(size)
  spec var depth = 0
  while hole != nowhere {
    invariant depth >= 0 and path == path_at(size, depth)
    invariant if is_tree and hole != nowhere { @model.is_on_path(hole, size, depth) }
    invariant if is_tree {
      if best == nowhere {
        best_size == max_region_size
      } else {
        size < best_size and best_size == @size_at(best) and @model.is_under(best_size, root)
      }
    }

    invariant if is_tree and larger != nowhere { @model.is_node(larger) }
    invariant if is_tree {
      every other in 0..max_region_size {
        if @model.is_under(other, hole) or @model.is_under(other, larger) {
          @model.is_under(other, root)
        }
      }
    }

    invariant if is_tree {
      every other in 0..max_region_size {
        if @model.is_under(other, larger) { prefix(other, depth) > prefix(size, depth) }
      }
    }

    invariant if is_tree {
      every other in size..best_size {
        if @model.is_under(other, root) {
          @model.is_under(other, hole)
            or @model.is_under(other, larger)
            or (larger != nowhere and @size_at(larger) < other)
        }
      }
    }

    hole_size = block.hole_size(region, hole)
    prove if is_tree {
      hole_size == @size_at(hole) and @model.is_under(hole_size, hole)
    }

    if hole_size == size { return hole }
    if size < hole_size < best_size { (best, best_size) = (hole, hole_size) }
    right_child = get(region, hole + right)
    proof if is_tree {
      split_at_node(@model, region, @roots, hole)
      one_step_down(depth)
      ordered_around(size, depth + 1)
      if right_child != nowhere { ordered_around(@size_at(right_child), depth) }
    }

    prove if is_tree { first_turn(path) == left + turn(size, depth) * word_size }
    hole = get(region, hole + first_turn(path))
    if right_child != nowhere and right_child != hole { larger = right_child }
    path = path <<% 1
    spec depth += 1
  }

  if larger == nowhere { return best }
  smallest = @smallest_in_tree(region, larger)
  proof if is_tree { ordered_around(size, depth) }
  if block.hole_size(region, smallest) < best_size { smallest } else { best }
}

// A hole may be smaller than its descendants or larger, so each one on the leftmost path is a
// candidate.
fn Holes.smallest_in_tree(self, region: Region, root: Address) -> Address {
  spec is_tree =
    @model.is_laid_out(region) and @model.has_trees(region, @roots) and @model.is_node(root)
  claim if is_tree { @model.is_under(@size_at(result), root) }
  claim if is_tree {
    every other in 0..@size_at(result) { not @model.is_under(other, root) }
  }

  proof if is_tree { leftmost_is_smaller(@model, region, @roots, root) }
  var smallest = root, hole = get(region, leftmost_link(region, root))
  while hole != nowhere {
    invariant if is_tree {
      @model.is_under(@size_at(smallest), root) and (hole == nowhere or @model.is_node(hole))
    }

    invariant if is_tree {
      every other in 0..max_region_size {
        if @model.is_under(other, hole) { @model.is_under(other, root) }
      }
    }

    invariant if is_tree {
      every other in 0..@size_at(smallest) {
        if @model.is_under(other, root) {
          hole != nowhere and (@model.is_under(other, hole) or @size_at(hole) < other)
        }
      }
    }

    proof if is_tree { leftmost_is_smaller(@model, region, @roots, hole) }
    if block.hole_size(region, hole) < block.hole_size(region, smallest) { smallest = hole }
    hole = get(region, leftmost_link(region, hole))
  }

  smallest
}

// Takes a leaf from below a hole and returns it, or returns nowhere if the hole is a leaf itself.
fn Holes.detach_leaf(self, edit region: Region, root: Address) -> Address {
  spec is_tree =
    @model.is_laid_out(old region) and @model.has_trees(old region, @roots) and @model.is_node(root)
  claim if result == nowhere {
    region == old region and leftmost_child(region, root) == nowhere
  }

  claim if is_tree and result != nowhere {
    @model.is_detached(region, old region, @roots, result, root)
  }

  var parent = leftmost_link(region, root)
  if get(region, parent) == nowhere { return nowhere }
  spec var above = root
  loop {
    invariant parent == above + if child(region, above, 0) == nowhere { right } else { left }
    invariant if is_tree {
      @model.is_node(above) and @model.is_under(@size_at(above), root)
    }

    hole = get(region, parent)
    proof if is_tree { goes_down(@model, region, @roots, root, above, hole) }
    below = leftmost_link(region, hole)
    if get(region, below) == nowhere {
      @set(edit region, parent, nowhere)
      proof if is_tree {
        links_are_apart(@model, old region)
        leaf_removed(@model, region, @roots, old region, @roots, above, parent, hole)
      }

      return hole
    }

    spec above = hole
    parent = below
  }
}

// The address of a hole's left link if that leads somewhere, and otherwise of its right one.
fn leftmost_link(region: Region, hole: Address) -> Link {
  claim result == hole + if child(region, hole, 0) == nowhere { right } else { left }

  hole + left + Int(get(region, hole + left) == nowhere) * word_size
}

fn Holes.set_children(self, edit region: Region, hole: Address, low: Address, high: Address) {
  claim if @model.is_laid_out(old region) and is_large(@size_at(hole)) {
    @model.only_links_differ(region, old region)
      and child(region, hole, 0) == low
      and child(region, hole, 1) == high
      and every link in 0..max_region_size {
        if @model.is_link(link) and link != hole + left and link != hole + right {
          word(region, link) == word(old region, link)
        }
      }
  }

  @set(edit region, hole + left, low)
  @set(edit region, hole + right, high)
}

fn get(region: Region, link: Link) -> Address {
  claim result == word(region, link)

  Int(region.bytes.load_le32(link))
}

inline fn Holes.set(self, edit region: Region, link: Link, hole: Address) {
  claim if @model.can_set(old region, link) { @model.is_set(region, old region, link, hole) }

  region.bytes.store_le32(link, u32(hole))
  proof if @model.can_set(old region, link) { link_written(@model, region, old region, link) }
}
