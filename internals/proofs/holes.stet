// What it means for the links in a region to index a set of holes.

part of holes

// `sizes` has the size of the hole at each address, or 0. The rest say how the holes are linked:
// which starts each size's ring, the order of the holes in a ring, and how deep each large size is.
pub spec data Model { sizes: Table<Int>, firsts: Table<Int>, ages: Table<Int>, depths: Table<Int> }

pub spec fn Model.size(self, at: Int) -> Int {
  if 0 < at < max_region_size { @sizes.get(at) } else { 0 }
}

// The holes are inside the region, apart from each other, and marked with their sizes.
spec fn Model.is_laid_out(self, region: Region) -> Bool {
  opaque

  region.bytes.size <= max_region_size
    and (every at in 0..max_region_size {
      size = @size(at)
      if size != 0 {
        size >= block.min_size
          and size % word_size == 0
          and at + size <= region.bytes.size
          and word(region, at) == 2 * size + 1
          and word(region, at + size - word_size) == size
      }
    })
    and every a in 0..max_region_size {
      every b in 0..max_region_size {
        if a < b and @size(a) != 0 and @size(b) != 0 { a + @size(a) <= b }
      }
    }
}

// A size has a first hole if it has any.
spec fn Model.has_firsts(self) -> Bool {
  opaque

  (every at in 0..max_region_size {
    if @size(at) != 0 { @firsts.get(@size(at)) != nowhere }
  })
    and every size in 0..max_region_size {
      if @firsts.get(size) != nowhere { size != 0 and @size(@firsts.get(size)) == size }
    }
}

// A ring goes from its first hole through all the others of that size, in the order of their ages.
spec fn Model.has_rings(self, region: Region) -> Bool {
  opaque

  (every at in 0..max_region_size {
    if @size(at) != 0 { @is_in_ring(region, at) }
  })
    and every a in 0..max_region_size {
      every b in 0..max_region_size {
        if a != b and @size(a) != 0 and @size(a) == @size(b) and @ages.get(a) <= @ages.get(b) {
          after = word(region, a + next)
          @ages.get(a) < @ages.get(after) <= @ages.get(b)
        }
      }
    }
}

spec fn Model.is_in_ring(self, region: Region, at: Int) -> Bool {
  (before, after, first) =
    (word(region, at + previous), word(region, at + next), @firsts.get(@size(at)))
  @size(before) == @size(at)
    and word(region, before + next) == at
    and @size(after) == @size(at)
    and word(region, after + previous) == at
    and (at == first or @ages.get(first) < @ages.get(at))
    and (after == first or @ages.get(at) < @ages.get(after))
}

spec fn Model.has_small_roots(self, roots: [u32; bin_count]) -> Bool {
  opaque

  every bin in 0..small_bins { roots[bin] == @firsts.get(bin * word_size) }
}

spec fn marks_roots(occupied: BinSet, roots: [u32; bin_count]) -> Bool {
  opaque

  every bin in 0..bin_count { occupied.has(bin) == (roots[bin] != nowhere) }
}

// Trees

spec fn child(region: Region, at: Int, side: Int) -> Int {
  word(region, at + left + side * word_size)
}

spec fn Model.is_in_tree(self, size: Int) -> Bool {
  is_large(size) and @firsts.get(size) != nowhere
}

spec fn Model.is_node(self, at: Int) -> Bool {
  is_large(@size(at)) and @firsts.get(@size(at)) == at
}

spec fn Model.depth(self, at: Int) -> Int { @depths.get(@size(at)) }

// The node is this deep, and on the path of this size.
spec fn Model.is_on_path(self, at: Int, size: Int, depth: Int) -> Bool {
  @is_node(at) and @depth(at) == depth and prefix(@size(at), depth) == prefix(size, depth)
}

// The size is the node's own, or that of one of its descendants.
spec fn Model.is_under(self, size: Int, at: Int) -> Bool {
  @is_in_tree(size) and @depths.get(size) >= @depth(at) and @is_on_path(at, size, @depth(at))
}

spec fn Model.is_child(self, at: Int, parent_size: Int, side: Int) -> Bool {
  depth = @depths.get(parent_size)
  at == nowhere
    or (@is_node(at)
      and @depth(at) == depth + 1
      and prefix(@size(at), depth) == prefix(parent_size, depth)
      and turn(@size(at), depth) == side)
}

// Each link leads to a node that belongs there, and a link is only empty if nothing does.
spec fn Model.has_trees(self, region: Region, roots: [u32; bin_count]) -> Bool {
  opaque

  (every bin in small_bins..bin_count {
    root = Int(roots[bin])
    if root != nowhere {
      @is_node(root) and @depth(root) == 0 and prefix(@size(root), 0) == bin
    }
  })
    and (every size in 0..max_region_size {
      if @is_in_tree(size) {
        at = @firsts.get(size)
        @size(at) == size
          and @depths.get(size) >= 0
          and roots[prefix(size, 0)] != nowhere
          and @is_child(child(region, at, 0), size, 0)
          and @is_child(child(region, at, 1), size, 1)
      }
    })
    and every a in 0..max_region_size {
      every b in 0..max_region_size {
        depth = @depths.get(a)
        if a != b
            and @is_in_tree(a)
            and @is_in_tree(b)
            and @depths.get(b) >= depth
            and prefix(a, depth) == prefix(b, depth) {
          @depths.get(b) > depth and child(region, @firsts.get(a), turn(b, depth)) != nowhere
        }
      }
    }
}

// All that's under a node, apart from the node, is under the child that its path leads to.
proof fn split_at_node(model: Model, region: Region, roots: [u32; bin_count], at: Int) {
  require model.has_trees(region, roots), model.is_node(at)

  spec (depth, low, high) = (model.depth(at), child(region, at, 0), child(region, at, 1))
  claim depth >= 0
    and model.is_child(low, model.size(at), 0)
    and model.is_child(high, model.size(at), 1)
  claim every size in 0..max_region_size {
    (model.is_under(size, at) and size != model.size(at))
      == (model.is_under(size, low) or model.is_under(size, high))
  }

  claim every size in 0..max_region_size {
    if model.is_under(size, low) { turn(size, depth) == 0 }
  }

  claim every size in 0..max_region_size {
    if model.is_under(size, high) { turn(size, depth) == 1 }
  }
}

proof fn one_step_down(depth: Int) {
  require depth >= 0
  claim every size in 0..max_region_size {
    prefix(size, depth + 1) == 2 * prefix(size, depth) + turn(size, depth)
  }
}

// What has a lower prefix than a size is smaller, and what has a higher one is larger.
proof fn ordered_around(pivot: Int, depth: Int) {
  require is_large(pivot), depth >= 0
  claim every size in min_large_size..max_region_size {
    if size <= pivot {
      prefix(size, depth) <= prefix(pivot, depth)
    } else {
      prefix(size, depth) >= prefix(pivot, depth)
    }
  } by {
    bins.prefixes_follow_sizes(min(size, pivot), max(size, pivot), depth)
  }
}

proof fn all_under_root(model: Model, region: Region, roots: [u32; bin_count], bin: Bin) {
  require model.has_trees(region, roots), bin >= small_bins
  claim roots[bin] == nowhere
    or model.is_node(roots[bin])
      and model.depth(roots[bin]) == 0
      and prefix(model.size(roots[bin]), 0) == bin
  claim every size in 0..max_region_size {
    model.is_under(size, roots[bin]) == (model.is_in_tree(size) and prefix(size, 0) == bin)
  }
}

spec fn leftmost_child(region: Region, at: Int) -> Int {
  if child(region, at, 0) != nowhere { child(region, at, 0) } else { child(region, at, 1) }
}

// A node's other descendants are all larger than its leftmost child.
proof fn leftmost_is_smaller(model: Model, region: Region, roots: [u32; bin_count], at: Int) {
  require model.has_trees(region, roots), model.is_node(at)

  spec below = leftmost_child(region, at)
  claim below == nowhere or model.is_node(below)
  claim every size in 0..max_region_size {
    if model.is_under(size, below) { model.is_under(size, at) }
  }

  claim every size in 0..max_region_size {
    if model.is_under(size, at) and size != model.size(at) {
      below != nowhere and (model.is_under(size, below) or model.size(below) < size)
    }
  }

  if below != nowhere { ordered_around(model.size(below), model.depth(at) + 1) }
}

proof fn every_hole_is_binned(holes: Holes, region: Region) {
  require holes.is_valid(region)
  claim every at in 0..max_region_size {
    size = holes.size_at(at)
    if size != 0 {
      0 < size < max_region_size
        and size % word_size == 0
        and if is_large(size) {
          holes.model.is_in_tree(size) and holes.occupied.has(prefix(size, 0))
        } else {
          holes.occupied.has(size / word_size)
        }
    }
  }
}
