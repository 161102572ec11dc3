// Finds the smallest hole that's large enough, in a time that doesn't grow with the number of
// holes.
//
// Holes of one size form a doubly linked list. Each small size has a bin to itself. Larger sizes
// share a bin for each power of two, where the lists' first holes form a digital search tree: the
// path to a hole spells out the leading bits of its size. All the links are kept inside the holes.

import ./block { Region, nowhere, word_size }

// Where a hole keeps its links. Only a large hole has room for the two children.
const next = word_size
const previous = 2 * word_size
const left = 3 * word_size
const right = 4 * word_size

const min_large_size = 128
const small_bins = min_large_size / word_size
const bin_count = 64

// Bit n of `occupied` is set if bin n has a hole.
pub type Holes { roots: [u32; bin_count], occupied: u64 }

// Where a size belongs in its bin. `first` starts the list of that size, if there is one, and
// `parent` is the address of the link that leads there, or nowhere if the bin's root does.
type Position { bin: Int, parent: Int, first: Int }

pub fn Holes.new() -> Holes { Holes { roots: [u32(nowhere); bin_count], occupied: 0 } }

// Writes a hole into the region, and makes it available.
pub fn Holes.add(edit self, edit region: Region, at: Int, size: Int) {
  block.write_hole(edit region, at, size)
  position = @position_of(region, size)
  set(edit region, at + previous, position.first)
  if position.first == nowhere {
    set(edit region, at + next, nowhere)
    if size >= min_large_size { set_children(edit region, at, nowhere, nowhere) }
    @set_first(edit region, position, at)
  } else {
    // It goes second in the list, which leaves the tree alone.
    second = get(region, position.first + next)
    set(edit region, at + next, second)
    set(edit region, position.first + next, at)
    if second != nowhere { set(edit region, second + previous, at) }
  }
}

pub fn Holes.remove(edit self, edit region: Region, at: Int) {
  before = get(region, at + previous)
  after = get(region, at + next)
  if after != nowhere { set(edit region, after + previous, before) }
  if before != nowhere {
    set(edit region, before + next, after)
    return
  }

  size = block.hole_size(region, at)
  position = @position_of(region, size)
  var heir = after
  if size >= min_large_size {
    // Any descendant can take the hole's place, since its size starts with the same bits.
    if heir == nowhere { heir = detach_leaf(edit region, at) }
    if heir != nowhere {
      set_children(edit region, heir, get(region, at + left), get(region, at + right))
    }
  }

  @set_first(edit region, position, heir)
}

// Returns a smallest hole of at least this size, if there is one.
pub fn Holes.best_fit(self, region: Region, size: Int) -> Int? {
  bin = bin_of(size)
  root = Int(@roots[bin])
  in_own_bin = if bin < small_bins { root } else { best_fit_in_tree(region, root, size) }
  if in_own_bin != nowhere { return in_own_bin }

  later_bins = @occupied >> bin >> 1
  if later_bins == 0 { return none }
  later_bin = bin + 1 + later_bins.trailing_zeros()
  later_root = Int(@roots[later_bin])
  if later_bin < small_bins { later_root } else { smallest_in_tree(region, later_root) }
}

fn bin_of(size: Int) -> Int {
  require 0 <= size < block.max_region_size
  claim 0 <= result < bin_count and (result < small_bins) == (size < min_large_size)

  if size < min_large_size { return size / word_size }
  small_bins + u32(size).bit_width() - u32(min_large_size).bit_width()
}

// The bits of a size that follow its leading one, at the top of a word.
fn path_of(size: Int) -> u32 { u32(size) <<% u32(size).leading_zeros() <<% 1 }

fn first_turn(path: u32) -> Int { left + Int(path >> 31) * word_size }

fn Holes.position_of(self, region: Region, size: Int) -> Position {
  bin = bin_of(size)
  var parent = nowhere, first = Int(@roots[bin]), path = path_of(size)
  while bin >= small_bins and first != nowhere and block.hole_size(region, first) != size {
    parent = first + first_turn(path)
    first = get(region, parent)
    path = path <<% 1
  }

  Position { bin, parent, first }
}

fn Holes.set_first(edit self, edit region: Region, position: Position, hole: Int) {
  if position.parent != nowhere {
    set(edit region, position.parent, hole)
  } else {
    @roots[position.bin] = u32(hole)
    bit = u64(1) << position.bin
    @occupied = if hole == nowhere { @occupied & ~bit } else { @occupied | bit }
  }
}

// The best hole is either on the path that the size spells, or in the last subtree that the path
// passed on its right, all of whose holes are larger than the size.
fn best_fit_in_tree(region: Region, root: Int, size: Int) -> Int {
  var best = nowhere, best_size = block.max_region_size, larger = nowhere
  var hole = root, path = path_of(size)
  while hole != nowhere {
    hole_size = block.hole_size(region, hole)
    if hole_size == size { return hole }
    if size < hole_size < best_size { (best, best_size) = (hole, hole_size) }
    right_child = get(region, hole + right)
    hole = get(region, hole + first_turn(path))
    if right_child != nowhere and right_child != hole { larger = right_child }
    path = path <<% 1
  }

  if larger == nowhere { return best }
  smallest = smallest_in_tree(region, larger)
  if block.hole_size(region, smallest) < best_size { smallest } else { best }
}

// A hole may be smaller than its descendants or larger, so each one on the leftmost path is a
// candidate.
fn smallest_in_tree(region: Region, root: Int) -> Int {
  var smallest = root, hole = get(region, leftmost_link(region, root))
  while hole != nowhere {
    if block.hole_size(region, hole) < block.hole_size(region, smallest) { smallest = hole }
    hole = get(region, leftmost_link(region, hole))
  }

  smallest
}

// Takes a leaf from below a hole and returns it, or returns nowhere if the hole is a leaf itself.
fn detach_leaf(edit region: Region, root: Int) -> Int {
  var parent = leftmost_link(region, root)
  if get(region, parent) == nowhere { return nowhere }
  loop {
    hole = get(region, parent)
    below = leftmost_link(region, hole)
    if get(region, below) == nowhere {
      set(edit region, parent, nowhere)
      return hole
    }

    parent = below
  }
}

// The address of a hole's left link if that leads somewhere, and otherwise of its right one.
fn leftmost_link(region: Region, hole: Int) -> Int {
  hole + if get(region, hole + left) != nowhere { left } else { right }
}

fn set_children(edit region: Region, hole: Int, left_child: Int, right_child: Int) {
  set(edit region, hole + left, left_child)
  set(edit region, hole + right, right_child)
}

fn get(region: Region, link: Int) -> Int { Int(region.bytes.load_le32(link)) }
fn set(edit region: Region, link: Int, hole: Int) { region.bytes.store_le32(link, u32(hole)) }
