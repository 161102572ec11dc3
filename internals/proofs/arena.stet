// Why records and holes tile the arena, and never overwrite each other.

part of arena

spec fn Arena.is_around(self, region: Region) -> Bool {
  region.is_sound()
    and region.records.is_numbered()
    and region.records.start == @start
    and 0 < @start <= @packed_end <= @end <= region.bytes.size <= max_region_size
    and @start % word_size == 0
    and @end % word_size == 0
}

// The size of the block that starts here, or 0 if none does.
spec fn Arena.block_size(self, region: Region, at: Int) -> Int {
  if region.records.has(at) { block_end(region, at) - at } else { @hole_size(at) }
}

spec fn Arena.is_boundary(self, region: Region, at: Int) -> Bool {
  at == @end or region.records.has(at) or @hole_size(at) != 0
}

// Blocks cover all of the arena from here on, and don't overlap.
spec fn Arena.is_tiled(self, region: Region, from: Int) -> Bool {
  opaque

  from <= @end
    and @is_boundary(region, from)
    and (every at in from..max_region_size {
      size = @block_size(region, at)
      if region.records.has(at) or @hole_size(at) != 0 {
        size >= min_size
          and size % word_size == 0
          and at % word_size == 0
          and at + size <= @end
          and @is_boundary(region, at + size)
          and (not region.records.has(at) or (@hole_size(at) == 0 and region.slacks.get(at) >= 0))
      }
    })
    and every a in from..max_region_size {
      every b in from..max_region_size {
        if a < b and @block_size(region, a) != 0 and @block_size(region, b) != 0 {
          a + @block_size(region, a) <= b
        }
      }
    }
}

// A hole is followed by a record that knows of it, and none is in the part that's packed.
spec fn Arena.is_merged(self, region: Region) -> Bool {
  opaque

  @is_boundary(region, @packed_end)
    and (every at in 0..max_region_size {
      end = at + @hole_size(at)
      if end != at {
        at >= @packed_end
          and (end == @end
            or region.records.has(end) and region.follows.get(end) and @hole_starts.get(end) == at)
      }
    })
    and every at in 0..max_region_size {
      if region.records.has(at) {
        hole = @hole_starts.get(at)
        at >= @start
          and (at >= @packed_end or region.slacks.get(at) == 0)
          and (not region.follows.get(at) or (hole < at and hole + @hole_size(hole) == at))
      }
    }
}

// Every stretch that's clear of records is inside one hole, since no two holes touch.
proof fn no_room_from(arena: Arena, region: Region, size: Int, at: Int) {
  require arena.is_valid(region),
    size > 0,
    arena.start <= at <= arena.end,
    arena.is_boundary(region, at)
  require every hole in 0..max_region_size { arena.hole_size(hole) < size }
  decreases arena.end - at
  claim every from in at..=arena.end - size { not is_free(region, from, from + size) }

  if at < arena.end {
    end = at + arena.block_size(region, at)
    no_room_from(arena, region, size, end)
  }
}

// What holds partway through a change, when the blocks may leave a gap.
spec fn is_clear_of_holes(index: Holes, region: Region) -> Bool {
  index.is_valid(region) and region.is_sound() and avoids(index, region.records)
}

spec fn avoids(index: Holes, records: block.Records) -> Bool {
  index.is_clear(0, records.start) and every at in 0..max_region_size {
    if records.has(at) { index.is_clear(at, records.end_of(at)) }
  }
}

spec fn is_body_kept(now: Region, was: Region, at: Int) -> Bool {
  block.same_inside(now, was, at + header_size, was.records.end_of(at))
}

proof fn read_header(index: Holes, region: Region, at: Int) {
  require index.is_valid(region), region.is_sound()
  claim if region.records.has(at) { word(region, at) % 2 == 0 }
  claim if index.size_at(at) != 0 { word(region, at) == 2 * index.size_at(at) + 1 }
}

proof fn read_block(arena: Arena, region: Region, at: Int) {
  require arena.is_valid(region), region.records.has(at) or arena.hole_size(at) != 0

  spec (end, hole) = (at + arena.block_size(region, at), arena.hole_starts.get(at))
  claim is_clear_of_holes(arena.holes, region)
  claim arena.start <= at
    and at + min_size <= end <= arena.end
    and arena.is_boundary(region, end)
    and (end - at) % word_size == 0
  claim every other in 0..max_region_size {
    size = arena.block_size(region, other)
    if other != at and size != 0 { other + size <= at or end <= other }
  }

  claim if arena.hole_size(at) != 0 {
    not region.records.has(at)
      and word(region, at) == 2 * arena.hole_size(at) + 1
      and (end == arena.end or region.records.has(end))
      and is_free(region, at, end)
  }

  claim if region.records.has(at) and region.follows.get(at) {
    arena.start <= hole < at
      and hole + arena.hole_size(hole) == at
      and word(region, at - word_size) == at - hole
  }

  holes.holes_are_marked(arena.holes, region)
}

proof fn records_spared(index: Holes, now: Region, was: Region) {
  require was.is_sound(),
    avoids(index, was.records),
    index.spares(now, was),
    now.has_same_model(was)
  claim now.is_sound() and now.heap() == was.heap()
  claim every at in 0..max_region_size {
    if was.records.has(at) { block.same_inside(now, was, at, was.records.end_of(at)) }
  }

  prove every at in 0..max_region_size {
    if was.records.has(at) { block.same_inside(now, was, at, was.records.end_of(at)) }
  } by {
    holes.spared_between(index, now, was, at, was.records.end_of(at))
  }
}

spec fn can_write(index: Holes, region: Region, at: Int, end: Int) -> Bool {
  region.records.is_numbered()
    and region.records.start <= at
    and end <= region.bytes.size
    and index.is_clear(at, end)
    and every other in 0..max_region_size {
      if region.records.has(other) { region.records.end_of(other) <= at or end <= other }
    }
}

proof fn record_written(index: Holes, now: Region, was: Region, at: Int, entry: Entry, slack: Int) {
  require is_clear_of_holes(index, was),
    can_write(index, was, at, at + block.room_for(entry.bytes.size))
  require block.same_outside(now, was, at, at + block.room_for(entry.bytes.size)),
    block.holds(now, at, entry.bytes)
  require block.tag_at(now, at)
      == block.Tag { link: block.nowhere, slack: block.tag_at(now, at).slack, follows_hole: false },
    block.tag_at(now, at).slack == slack
  require now.records == was.records.with_record(at, entry),
    now.links == was.links.set(at, block.nowhere)
  require now.slacks == was.slacks.set(at, slack), now.follows == was.follows.set(at, false)
  claim is_clear_of_holes(index, now) and now.heap() == was.heap()

  end = at + block.room_for(entry.bytes.size)
  record_added(was.records, at, entry)
  holes.valid_beside(index, now, was, at, end)
  block.words_outside(now, was, at, end)
  prove every other in 0..max_region_size {
    if now.records.has(other) { now.is_stored(other) }
  } by {
    if other != at {
      block.record_kept(now, was, other, was.records.at(other).bytes)
    }
  }

  prove now.records.are_apart()
  block.same_area(now, was, 0, was.records.start)
}

pub proof fn record_added(records: block.Records, at: Int, entry: Entry) {
  require records.is_numbered(), 0 < at < max_region_size, not records.has(at)

  spec added = records.with_record(at, entry)
  claim added.is_numbered() and added.has(at) and added.at(at) == entry
  claim every other in 0..max_region_size {
    if records.has(other) { added.has(other) and added.at(other) == records.at(other) }
  }
}

proof fn forgotten(index: Holes, now: Region, was: Region, at: Int) {
  require is_clear_of_holes(index, was),
    now.bytes == was.bytes,
    now.records == was.records.without_record(at)
  require now.links == was.links, now.slacks == was.slacks, now.follows == was.follows
  claim is_clear_of_holes(index, now) and now.heap() == was.heap()

  holes.valid_kept(index, now, was)
  block.words_inside(now, was, 0, was.bytes.size)
  prove every other in 0..max_region_size {
    if now.records.has(other) { now.is_stored(other) }
  }
}

spec fn Arena.has_same_ends(self, earlier: Arena) -> Bool {
  @start == earlier.start and @end == earlier.end
}

// A record has been put at the start of a hole, with this much slack.
spec fn is_placed(now: Region, was: Region, at: Int, slack: Int) -> Bool {
  now.records == was.records.with_record(at, now.records.entries.get(was.records.count + 1))
    and now.slacks == was.slacks.set(at, slack)
}

proof fn split(arena: Arena, now: Region, earlier: Arena, was: Region, at: Int) {
  require earlier.is_valid(was),
    earlier.hole_size(at) != 0,
    arena.has_same_ends(earlier),
    arena.packed_end == earlier.packed_end
  require is_placed(now, was, at, 0), now.follows == was.follows.set(at, false)
  require now.records.end_of(at) + min_size <= at + earlier.hole_size(at)
  require arena.hole_starts
    == earlier.hole_starts.set(at + earlier.hole_size(at), now.records.end_of(at))
  require every other in 1..max_region_size {
    arena.hole_size(other)
      == if other == now.records.end_of(at) {
        at + earlier.hole_size(at) - other
      } else if other == at {
        0
      } else {
        earlier.hole_size(other)
      }
  }

  claim now.records.is_numbered() and arena.is_tiled(now, arena.start)
  claim arena.is_merged(now)
  claim avoids(arena.holes, now.records)

  read_block(earlier, was, at)
  record_added(was.records, at, now.records.at(at))
  rest = now.records.end_of(at)
  prove every other in 0..max_region_size {
    if other != at and other != rest {
      arena.block_size(now, other) == earlier.block_size(was, other)
    }
  }
}

proof fn filled(arena: Arena, now: Region, earlier: Arena, was: Region, at: Int) {
  require earlier.is_valid(was),
    earlier.hole_size(at) != 0,
    arena.has_same_ends(earlier),
    arena.packed_end == earlier.packed_end
  require is_placed(now, was, at, at + earlier.hole_size(at) - now.records.end_of(at)),
    now.slacks.get(at) >= 0
  require arena.hole_starts == earlier.hole_starts, arena.holes.is_resized(earlier.holes, at, 0)
  require every other in 0..max_region_size {
    if now.records.has(other) {
      now.follows.get(other)
        == (other != at and other != at + earlier.hole_size(at) and was.follows.get(other))
    }
  }

  claim now.records.is_numbered() and arena.is_tiled(now, arena.start)
  claim arena.is_merged(now)

  read_block(earlier, was, at)
  record_added(was.records, at, now.records.at(at))
  prove every other in 0..max_region_size {
    arena.block_size(now, other) == earlier.block_size(was, other)
  }
}

proof fn freed(
  arena: Arena,
  now: Region,
  earlier: Arena,
  was: Region,
  at: Int,
  start: Int,
  end: Int,
) {
  require earlier.is_valid(was),
    was.records.has(at),
    arena.has_same_ends(earlier),
    arena.packed_end == min(earlier.packed_end, at)
  require now.records == was.records.without_record(at), now.slacks == was.slacks
  require start == if was.follows.get(at) { earlier.hole_starts.get(at) } else { at }
  require end == block_end(was, at) + earlier.hole_size(block_end(was, at))
  require arena.hole_starts == earlier.hole_starts.set(end, start)
  require every other in 1..max_region_size {
    arena.hole_size(other)
      == if other == start {
        end - start
      } else if other == block_end(was, at) {
        0
      } else {
        earlier.hole_size(other)
      }
  }

  require every other in 0..max_region_size {
    if now.records.has(other) {
      now.follows.get(other) == (other == end or was.follows.get(other))
    }
  }

  claim now.records.is_numbered() and arena.is_tiled(now, arena.start)
  claim arena.is_merged(now)
  claim avoids(arena.holes, now.records)

  read_block(earlier, was, at)
  next = block_end(was, at)
  if start != at { read_block(earlier, was, start) }
  if end != next { read_block(earlier, was, next) }
  prove every other in 0..max_region_size {
    arena.block_size(now, other)
      == if other == start {
        end - start
      } else if start < other < end {
        0
      } else {
        earlier.block_size(was, other)
      }
  }
}

// Compaction

// Records fill all that's below `to`, and there's none from there to `at`.
spec fn Arena.is_packed(self, region: Region, to: Int, at: Int) -> Bool {
  opaque

  to % word_size == 0 and (to == @start or region.records.has(@start)) and every other in 0..at {
    end = region.records.end_of(other)
    if region.records.has(other) {
      @start <= other
        and other % word_size == 0
        and end <= to
        and (end == to or region.records.has(end))
        and region.slacks.get(other) == 0
        and not region.follows.get(other)
    }
  }
}

spec fn Arena.has_hole_marks(self, region: Region, from: Int) -> Bool {
  opaque

  every at in from..max_region_size {
    if @hole_size(at) != 0 { word(region, at) == 2 * @hole_size(at) + 1 }
  }
}

proof fn hole_passed(arena: Arena, region: Region, to: Int, at: Int) {
  require region.is_sound(),
    arena.end <= max_region_size,
    arena.start <= to <= at < arena.end,
    arena.start > 0
  require arena.is_packed(region, to, at),
    arena.is_tiled(region, at),
    arena.has_hole_marks(region, at)

  spec end = at + arena.hole_size(at)
  claim region.records.has(at) == (word(region, at) % 2 == 0)
  claim if region.records.has(at) {
    region.is_stored(at) and region.slacks.get(at) >= 0
  } else {
    at < end
      and word(region, at) == 2 * (end - at) + 1
      and arena.is_tiled(region, end)
      and arena.has_hole_marks(region, end)
      and arena.is_packed(region, to, end)
  }
}

// The same records are held, and those below `to` haven't moved. One more now runs from there to
// `end`.
pub spec fn is_slid(now: Region, was: Region, to: Int, end: Int) -> Bool {
  now.records.has_same_contents(was.records)
    and to < end
    and now.records.has(to)
    and now.links.get(to) == block.nowhere
    and (every at in to + 1..end { not now.records.has(at) })
    and every at in 0..to {
      now.records.numbers.get(at) == was.records.numbers.get(at)
        and now.links.get(at) == was.links.get(at)
    }
}

proof fn record_slid(arena: Arena, now: Region, was: Region, at: Int, to: Int) {
  require arena.is_around(was), arena.start <= to <= at, was.records.has(at)
  require arena.is_packed(was, to, at), arena.is_tiled(was, at), arena.has_hole_marks(was, at)
  require block.holds(now, to, was.records.at(at).bytes)
  require block.same_outside(
    now,
    was,
    to,
    max(at, to + header_size + was.records.at(at).bytes.size),
  )
  require block.tag_at(now, to) == block.Tag { link: block.nowhere, slack: 0, follows_hole: false }
  require now.records == was.records.with_move(at, to),
    now.links == was.links.set(to, block.nowhere)
  require now.slacks == was.slacks.set(to, 0), now.follows == was.follows.set(to, false)

  spec (next, end) = (block_end(was, at), now.records.end_of(to))
  claim now.records.at(to) == was.records.at(at) and end <= next
  claim now.records.is_numbered() and is_slid(now, was, to, end)
  claim now.is_sound() and now.heap() == was.heap()
  claim arena.is_packed(now, end, next)
  claim arena.is_tiled(now, next) and arena.has_hole_marks(now, next)

  prove was.records.end_of(at) <= next <= arena.end
  prove every other in to..next { other == at or not was.records.has(other) }

  prove every other in 0..max_region_size {
    if other != to {
      now.records.has(other) == (other != at and was.records.has(other))
        and (not now.records.has(other) or now.records.at(other) == was.records.at(other))
    }
  }

  block.words_outside(now, was, to, next)
  prove every other in 0..max_region_size {
    if now.records.has(other) { now.is_stored(other) }
  } by {
    if other != to {
      block.record_kept(now, was, other, was.records.at(other).bytes)
    }
  }

  prove now.records.are_apart()
  prove every other in next..max_region_size {
    arena.block_size(now, other) == arena.block_size(was, other)
  }
}

proof fn sweep_finished(arena: Arena, now: Region, earlier: Arena, was: Region, sweep: Sweep) {
  require earlier.is_sweeping(was, sweep),
    earlier.is_swept(sweep),
    arena.has_same_ends(earlier),
    now.has_same_model(was)
  require arena.packed_end == sweep.to, sweep.to + min_size <= arena.end
  require every at in 1..max_region_size {
    arena.hole_size(at) == if at == sweep.to { arena.end - at } else { 0 }
  }

  claim every at in sweep.to..max_region_size { not now.records.has(at) }
  claim arena.is_tiled(now, arena.start) and avoids(arena.holes, now.records)
  claim arena.is_merged(now)
}

// The queue's writes

pub proof fn valid_after_relinking(arena: Arena, now: Region, was: Region) {
  require arena.is_valid(was), now.is_relinked(was)
  claim arena.is_valid(now)

  holes_not_relinked(arena, now, was, arena.start)
  holes.valid_kept(arena.holes, now, was)
}

pub proof fn sweeping_after_relinking(arena: Arena, now: Region, was: Region, sweep: Sweep) {
  require arena.is_sweeping(was, sweep), now.is_relinked(was)
  claim arena.is_sweeping(now, sweep)

  holes_not_relinked(arena, now, was, sweep.at)
  prove every at in sweep.at..max_region_size {
    if arena.hole_size(at) != 0 { word(now, at) == word(was, at) }
  }
}

proof fn holes_not_relinked(arena: Arena, now: Region, was: Region, from: Int) {
  require now.is_relinked(was), arena.is_tiled(was, from), 0 < was.records.start <= from
  require every at in 0..from {
    if was.records.has(at) { at + header_size <= from }
  }

  claim arena.is_tiled(now, from)
  claim every at in from..max_region_size {
    if arena.hole_size(at) != 0 { block.same_inside(now, was, at, at + arena.hole_size(at)) }
  }
}
