// Why adding and removing holes keeps their links right.

part of holes

// Writing

spec fn Model.is_ring_link(self, link: Int) -> Bool {
  @size(link - next) != 0 or @size(link - previous) != 0
}

spec fn Model.is_tree_link(self, link: Int) -> Bool {
  is_large(@size(link - left)) or is_large(@size(link - right))
}

spec fn Model.is_link(self, link: Int) -> Bool { @is_ring_link(link) or @is_tree_link(link) }

// The hole at `at` keeps a size or a link in this byte, or may do.
spec fn Model.uses(self, at: Int, byte: Int) -> Bool {
  end = at + @size(at)
  at <= byte < end and (byte < at + right + word_size or byte >= end - word_size)
}

spec fn Model.is_spare(self, byte: Int) -> Bool {
  opaque

  every at in 0..max_region_size { not @uses(at, byte) }
}

spec fn Model.spares(self, now: Region, was: Region) -> Bool {
  now.bytes.size == was.bytes.size and every byte in 0..was.bytes.size {
    if @is_spare(byte) { now.bytes[byte] == was.bytes[byte] }
  }
}

spec fn Model.only_links_differ(self, now: Region, was: Region) -> Bool {
  @is_laid_out(now) and @spares(now, was)
}

spec fn Model.can_set(self, region: Region, link: Int) -> Bool {
  @is_laid_out(region) and @is_link(link)
}

spec fn Model.is_set(self, now: Region, was: Region, link: Int, hole: Int) -> Bool {
  @only_links_differ(now, was) and word(now, link) == hole and every other in 0..max_region_size {
    if @is_link(other) and other != link { word(now, other) == word(was, other) }
  }
}

proof fn link_written(model: Model, now: Region, was: Region, link: Int) {
  require model.can_set(was, link), block.same_outside(now, was, link, link + word_size)
  claim model.only_links_differ(now, was)
  claim every other in 0..max_region_size {
    if model.is_link(other) and other != link { word(now, other) == word(was, other) }
  }
}

spec fn Model.same_ring_links(self, now: Region, was: Region) -> Bool {
  every at in 0..max_region_size {
    if @size(at) != 0 {
      word(now, at + next) == word(was, at + next)
        and word(now, at + previous) == word(was, at + previous)
    }
  }
}

spec fn Model.same_children(self, now: Region, was: Region) -> Bool {
  every at in 0..max_region_size {
    if is_large(@size(at)) {
      child(now, at, 0) == child(was, at, 0) and child(now, at, 1) == child(was, at, 1)
    }
  }
}

// No two links share an address.
proof fn links_are_apart(model: Model, region: Region) {
  require model.is_laid_out(region)
  claim every at in 0..max_region_size {
    if model.size(at) != 0 {
      model.size(at + word_size) == 0
        and model.size(at - word_size) == 0
        and not model.is_tree_link(at + next)
        and not model.is_tree_link(at + previous)
        and at + model.size(at) <= max_region_size
        and model.size(at) >= block.min_size
    }
  }
}

// Whatever is written clear of the holes leaves them as they were.
pub proof fn valid_beside(holes: Holes, now: Region, was: Region, from: Int, to: Int) {
  require holes.is_valid(was), holes.is_clear(from, to), block.same_outside(now, was, from, to)
  claim holes.is_valid(now)

  block.words_outside(now, was, from, to)
  rings_kept(holes.model, now, holes.model, was)
  trees_kept(holes.model, now, holes.roots, holes.model, was, holes.roots)
}

// Rings don't depend on the trees.
proof fn rings_kept(model: Model, now: Region, earlier: Model, was: Region) {
  require model.sizes == earlier.sizes, model.firsts == earlier.firsts, model.ages == earlier.ages
  require earlier.has_rings(was), earlier.has_firsts(), earlier.same_ring_links(now, was)
  claim model.has_rings(now) and model.has_firsts()
}

// Trees don't depend on small holes, or on any that isn't first in its ring.
proof fn trees_kept(
  model: Model,
  now: Region,
  roots: [u32; bin_count],
  earlier: Model,
  was: Region,
  old_roots: [u32; bin_count],
) {
  require earlier.has_trees(was, old_roots)
  require every bin in small_bins..bin_count { roots[bin] == old_roots[bin] }
  require every size in min_large_size..max_region_size {
    at = earlier.firsts.get(size)
    model.firsts.get(size) == at
      and if at != nowhere {
        model.size(at) == earlier.size(at)
          and model.depths.get(size) == earlier.depths.get(size)
          and child(now, at, 0) == child(was, at, 0)
          and child(now, at, 1) == child(was, at, 1)
      }
  }

  claim model.has_trees(now, roots)
}

// Adding

// Its sizes have been written, but it isn't linked yet.
spec fn Holes.is_new_hole(self, region: Region, at: Int, size: Int) -> Bool {
  @has_room(region, at, size)
    and word(region, at) == 2 * size + 1
    and word(region, at + size - word_size) == size
}

// A hole that goes second takes the first one's age, and that gets a lower one.
spec fn Model.with_hole(self, at: Int, size: Int, depth: Int) -> Model {
  first = @firsts.get(size)
  if first == nowhere {
    return Model {
      ..self,
      sizes: @sizes.set(at, size),
      firsts: @firsts.set(size, at),
      depths: @depths.set(size, depth),
    }
  }

  ages = @ages.set(at, @ages.get(first)).set(first, @ages.get(first) - 1)
  Model { ..self, sizes: @sizes.set(at, size), ages }
}

proof fn marks_are_owned(model: Model, now: Region, marked: Region, was: Region, at: Int) {
  require model.spares(now, marked),
    model.size(at) >= block.min_size,
    marked.bytes.size == was.bytes.size
  require every byte in 0..was.bytes.size {
    model.uses(at, byte) or marked.bytes[byte] == was.bytes[byte]
  }

  claim model.spares(now, was)
}

spec fn second_after(region: Region, first: Int, at: Int) -> Int {
  if first == at { at } else { word(region, first + next) }
}

spec fn Model.can_join(self, region: Region, first: Int, at: Int) -> Bool {
  @is_laid_out(region)
    and @size(first) != 0
    and @size(at) != 0
    and @size(second_after(region, first, at)) != 0
}

spec fn Model.is_joined(self, now: Region, was: Region, first: Int, at: Int) -> Bool {
  second = second_after(was, first, at)
  @only_links_differ(now, was) and every link in 0..max_region_size {
    if @is_link(link) {
      word(now, link)
        == if link == second + previous or link == first + next {
          at
        } else if link == at + previous {
          first
        } else if link == at + next {
          second
        } else {
          word(was, link)
        }
    }
  }
}

proof fn ready_to_join(holes: Holes, region: Region, at: Int, size: Int, depth: Int) {
  require holes.is_valid(region), holes.is_new_hole(region, at, size)

  spec model = holes.model.with_hole(at, size, depth)
  claim holes.size_at(at) == 0 and model.has_firsts()
  claim model.can_join(region, model.firsts.get(size), at)

  links_are_apart(holes.model, region)
}

proof fn ring_joined(holes: Holes, now: Region, was: Region, at: Int, size: Int, depth: Int) {
  require holes.is_valid(was), holes.is_new_hole(was, at, size)
  require holes.model.with_hole(at, size, depth)
    .is_joined(now, was, holes.model.with_hole(at, size, depth).firsts.get(size), at)

  spec model = holes.model.with_hole(at, size, depth)
  claim model.has_rings(now)
  claim model.same_children(now, was)

  ready_to_join(holes, was, at, size, depth)
  links_are_apart(model, was)
  first = model.firsts.get(size)
  second = second_after(was, first, at)
  prove every other in 0..max_region_size {
    if model.size(other) != 0 {
      word(now, other + next)
          == (if other == first {
            at
          } else if other == at {
            second
          } else {
            word(was, other + next)
          })
        and word(now, other + previous)
          == (if other == second {
            at
          } else if other == at {
            first
          } else {
            word(was, other + previous)
          })
    }
  }

  prove every other in 0..max_region_size {
    if model.size(other) != 0 { model.is_in_ring(now, other) }
  }
}

spec fn Model.depth_below(self, above: Int) -> Int {
  if above == nowhere { 0 } else { @depth(above) + 1 }
}

// The size's path goes from the hole `above`, or from the bin, through the link `parent` to
// `first`.
spec fn Model.leads_to(
  self,
  region: Region,
  roots: [u32; bin_count],
  above: Int,
  parent: Int,
  first: Int,
  size: Int,
) -> Bool {
  is_large(size)
    and (first == nowhere or @is_on_path(first, size, @depth_below(above)))
    and if above == nowhere {
      parent == nowhere and first == roots[prefix(size, 0)]
    } else {
      @is_on_path(above, size, @depth(above))
        and @depth(above) >= 0
        and parent == above + left + turn(size, @depth(above)) * word_size
        and first == word(region, parent)
    }
}

spec fn Model.is_position(
  self,
  region: Region,
  roots: [u32; bin_count],
  position: Position,
  size: Int,
) -> Bool {
  position.bin == prefix(size, 0)
    and @leads_to(region, roots, position.above, position.parent, position.first, size)
}

// Only the position's link has changed, apart from the children of the hole that it now leads to.
spec fn Model.is_attached(
  self,
  now: Region,
  roots: [u32; bin_count],
  was: Region,
  old_roots: [u32; bin_count],
  parent: Int,
  size: Int,
  hole: Int,
) -> Bool {
  (every bin in small_bins..bin_count {
    roots[bin]
      == if parent == nowhere and bin == prefix(size, 0) { hole } else { Int(old_roots[bin]) }
  })
    and every at in 0..max_region_size {
      if @is_node(at) and at != hole {
        child(now, at, 0) == (if at + left == parent { hole } else { child(was, at, 0) })
          and child(now, at, 1) == (if at + right == parent { hole } else { child(was, at, 1) })
      }
    }
}

proof fn leaf_added(
  model: Model,
  now: Region,
  roots: [u32; bin_count],
  holes: Holes,
  was: Region,
  position: Position,
  at: Int,
  size: Int,
) {
  require holes.is_valid(was),
    holes.is_new_hole(was, at, size),
    holes.model.is_position(was, holes.roots, position, size)
  require position.first == nowhere, holes.model.firsts.get(size) == nowhere
  require model == holes.model.with_hole(at, size, holes.model.depth_below(position.above))
  require holes.model.is_attached(now, roots, was, holes.roots, position.parent, size, at)
  require child(now, at, 0) == nowhere, child(now, at, 1) == nowhere
  claim model.has_trees(now, roots)

  earlier = holes.model
  above = position.above
  links_are_apart(earlier, was)
  prove earlier.size(at) == 0
  depth = earlier.depth_below(above)
  if above != nowhere {
    bins.same_way_down(size, earlier.size(above), depth - 1)
    one_step_down(depth - 1)
  }

  // Nothing was below the new leaf, and all that's above it leads there.
  prove every other in 0..max_region_size {
    if earlier.is_in_tree(other) and earlier.depths.get(other) >= depth {
      prefix(other, depth) != prefix(size, depth)
    }
  }

  prove every other in 0..max_region_size {
    own = earlier.depths.get(other)
    if earlier.is_in_tree(other) and own < depth and prefix(other, own) == prefix(size, own) {
      child(now, earlier.firsts.get(other), turn(size, own)) != nowhere
    }
  }
}

// Removing

// `after` is the next hole in its ring.
spec fn Model.without_hole(self, at: Int, after: Int) -> Model {
  first = @firsts.get(@size(at))
  heir = if after == at { nowhere } else { after }
  Model {
    ..self,
    sizes: @sizes.set(at, 0),
    firsts: @firsts.set(@size(at), if first == at { heir } else { first }),
  }
}

spec fn Model.with_depth(self, size: Int, depth: Int) -> Model {
  Model { ..self, depths: @depths.set(size, depth) }
}

// These two only describe a tree partway through a change, and have no rings to match.
spec fn Model.without_node(self, at: Int) -> Model {
  Model { ..self, firsts: @firsts.set(@size(at), nowhere) }
}

spec fn Model.with_heir(self, at: Int, heir: Int) -> Model {
  Model {
    ..self,
    firsts: @firsts.set(@size(at), nowhere).set(@size(heir), heir),
    depths: @depths.set(@size(heir), @depth(at)),
  }
}

proof fn layout_kept(model: Model, earlier: Model, region: Region) {
  require earlier.is_laid_out(region)
  require every at in 0..max_region_size {
    model.size(at) == 0 or model.size(at) == earlier.size(at)
  }

  claim model.is_laid_out(region)
}

spec fn Model.can_leave(self, region: Region, at: Int) -> Bool {
  @is_laid_out(region)
    and @size(word(region, at + previous)) != 0
    and @size(word(region, at + next)) != 0
}

spec fn Model.has_left(self, now: Region, was: Region, at: Int) -> Bool {
  (before, after) = (word(was, at + previous), word(was, at + next))
  @only_links_differ(now, was) and every link in 0..max_region_size {
    if @is_link(link) {
      word(now, link)
        == if link == after + previous {
          before
        } else if link == before + next {
          after
        } else {
          word(was, link)
        }
    }
  }
}

proof fn ready_to_leave(holes: Holes, region: Region, at: Int) {
  require holes.is_valid(region), holes.size_at(at) != 0
  claim holes.model.can_leave(region, at) and holes.model.is_in_ring(region, at)
  claim holes.size_at(at) % word_size == 0 and holes.model.firsts.get(holes.size_at(at)) != nowhere
  claim if word(region, at + next) == at { holes.model.firsts.get(holes.size_at(at)) == at }
}

proof fn ring_left(holes: Holes, now: Region, was: Region, at: Int) {
  require holes.is_valid(was), holes.size_at(at) != 0, holes.model.has_left(now, was, at)

  spec model = holes.model.without_hole(at, word(was, at + next))
  claim model.is_laid_out(now) and model.has_firsts()
  claim model.has_rings(now)
  claim holes.model.same_children(now, was)

  ready_to_leave(holes, was, at)
  links_are_apart(holes.model, was)
  layout_kept(model, holes.model, now)
  (before, after) = (word(was, at + previous), word(was, at + next))
  prove every other in 0..max_region_size {
    if model.size(other) != 0 {
      word(now, other + next) == (if other == before { after } else { word(was, other + next) })
        and word(now, other + previous)
          == (if other == after { before } else { word(was, other + previous) })
    }
  }

  prove every other in 0..max_region_size {
    if model.size(other) != 0 { model.is_in_ring(now, other) }
  }
}

// The leaf was under `root`, and only the link that led to it has changed.
spec fn Model.is_detached(
  self,
  now: Region,
  was: Region,
  roots: [u32; bin_count],
  leaf: Int,
  root: Int,
) -> Bool {
  @is_node(leaf)
    and leaf != root
    and @is_under(@size(leaf), root)
    and @depth(leaf) > @depth(root)
    and @only_links_differ(now, was)
    and @without_node(leaf).has_trees(now, roots)
    and every link in 0..max_region_size {
      if @is_link(link) and word(now, link) != word(was, link) {
        @is_tree_link(link) and word(was, link) == leaf
      }
    }
}

proof fn goes_down(
  model: Model,
  region: Region,
  roots: [u32; bin_count],
  root: Int,
  above: Int,
  at: Int,
) {
  require model.has_trees(region, roots),
    model.is_node(above),
    model.is_under(model.size(above), root)
  require at != nowhere, at == leftmost_child(region, above)

  spec parent = above + if child(region, above, 0) == nowhere { right } else { left }
  claim model.is_node(at)
    and model.is_under(model.size(at), root)
    and model.depth(at) > model.depth(root)
  claim model.leads_to(region, roots, above, parent, at, model.size(at))

  bins.same_way_down(model.size(at), model.size(above), model.depth(above))
}

proof fn leaf_removed(
  model: Model,
  now: Region,
  roots: [u32; bin_count],
  was: Region,
  old_roots: [u32; bin_count],
  above: Int,
  parent: Int,
  at: Int,
) {
  require model.is_laid_out(was), model.has_trees(was, old_roots), model.is_node(at)
  require model.leads_to(was, old_roots, above, parent, at, model.size(at)),
    leftmost_child(was, at) == nowhere
  require model.is_attached(now, roots, was, old_roots, parent, model.size(at), nowhere)
  claim model.without_node(at).has_trees(now, roots)

  links_are_apart(model, was)
  split_at_node(model, was, old_roots, at)
  if above != nowhere { one_step_down(model.depth(above)) }
}

// No other link leads to a node.
proof fn only_parent(
  model: Model,
  region: Region,
  roots: [u32; bin_count],
  above: Int,
  parent: Int,
  at: Int,
) {
  require model.has_trees(region, roots), model.is_node(at)
  require model.leads_to(region, roots, above, parent, at, model.size(at))
  claim every other in 0..max_region_size {
    if model.is_node(other) {
      (child(region, other, 0) != at or other + left == parent)
        and (child(region, other, 1) != at or other + right == parent)
    }
  }

  claim every bin in small_bins..bin_count {
    roots[bin] != at or (parent == nowhere and bin == prefix(model.size(at), 0))
  }
}

proof fn heir_attached(
  model: Model,
  now: Region,
  roots: [u32; bin_count],
  was: Region,
  old_roots: [u32; bin_count],
  position: Position,
  at: Int,
  heir: Int,
) {
  require model.is_laid_out(was), model.has_trees(was, old_roots), model.is_node(at)
  require position.first == at, model.is_position(was, old_roots, position, model.size(at))
  require heir != at,
    is_large(model.size(heir)),
    model.size(heir) == model.size(at) or not model.is_in_tree(model.size(heir))
  require prefix(model.size(heir), model.depth(at)) == prefix(model.size(at), model.depth(at))
  require model.is_attached(now, roots, was, old_roots, position.parent, model.size(at), heir)
  require child(now, heir, 0) == child(was, at, 0), child(now, heir, 1) == child(was, at, 1)
  claim model.with_heir(at, heir).has_trees(now, roots)

  links_are_apart(model, was)
  only_parent(model, was, old_roots, position.above, position.parent, at)
  bins.same_way_down(model.size(heir), model.size(at), model.depth(at))
}

// What this means for the rest of the region

// Whatever is written outside the holes leaves them as they were.
pub proof fn valid_kept(holes: Holes, now: Region, was: Region) {
  require holes.is_valid(was), now.bytes.size == was.bytes.size
  require every at in 0..max_region_size {
    if holes.size_at(at) != 0 { block.same_inside(now, was, at, at + holes.size_at(at)) }
  }

  claim holes.is_valid(now)

  prove every at in 0..max_region_size {
    size = holes.size_at(at)
    if size != 0 {
      word(now, at) == word(was, at)
        and word(now, at + size - word_size) == word(was, at + size - word_size)
        and word(now, at + next) == word(was, at + next)
        and word(now, at + previous) == word(was, at + previous)
        and (not is_large(size)
          or child(now, at, 0) == child(was, at, 0) and child(now, at, 1) == child(was, at, 1))
    }
  }

  rings_kept(holes.model, now, holes.model, was)
}

pub proof fn spared_between(holes: Holes, now: Region, was: Region, from: Int, to: Int) {
  require holes.spares(now, was)
  require every at in 0..max_region_size {
    end = at + holes.size_at(at)
    end == at
      or end <= from
      or to <= at
      or (at + right + word_size <= from and to <= end - word_size)
  }

  claim block.same_inside(now, was, from, to)
}

pub proof fn holes_are_marked(holes: Holes, region: Region) {
  require holes.is_valid(region)
  claim every at in 0..max_region_size {
    size = holes.size_at(at)
    if size != 0 {
      word(region, at) == 2 * size + 1 and word(region, at + size - word_size) == size
    }
  }
}
