// Places records by best fit in the part of the region from `start` to `end`. Blocks cover all of
// that part, and no two holes are ever next to each other.

import ./block { Address, Region }
import ./holes { Holes }

pub type Arena {
  pub readonly start: Address,
  pub readonly end: Address,
  pub readonly hole_bytes: Int,
  pub readonly absorbed_bytes: Int = 0,
  // The blocks before this are records that the last compaction packed, so the next won't move
  // them.
  pub readonly packed_end: Address,
  holes: Holes,
}

pub fn Arena.new(edit region: Region, start: Int, end: Int) -> Arena {
  require block.nowhere < start, start + block.min_size <= end, end <= region.bytes.size
  require start % block.word_size == 0, end % block.word_size == 0

  var holes = Holes.new()
  holes.add(edit region, start, end - start)
  Arena { start, end, hole_bytes: end - start, packed_end: start, holes }
}

pub fn Arena.size(self) -> Int { @end - @start }

// Returns the hole that fits a record of this length best, if any is large enough.
pub inline fn Arena.find_hole(self, region: Region, length: Size) -> Address? {
  @holes.best_fit(region, block.size_for(length))
}

// Copies a record to the start of a hole that `find_hole` returned. What's left of the hole stays a
// hole, unless it's too small to be one.
pub inline fn Arena.place(edit self, edit region: Region, hole: Address, record: [u8]) {
  require block.size_for(record.size) <= block.hole_size(region, hole)

  needed = block.size_for(record.size)
  hole_size = block.hole_size(region, hole)
  leftover = hole_size - needed
  @holes.remove(edit region, hole, hole_size)
  @holes.prefetch(region, hole_size)
  if leftover >= block.min_size {
    block.write_record(edit region, hole, record, slack: 0)
    @holes.add(edit region, hole + needed, leftover)
    @hole_bytes -= needed
  } else {
    block.write_record(edit region, hole, record, slack: leftover)
    if hole + hole_size < @end { block.set_follows_hole(edit region, hole + hole_size, false) }
    @hole_bytes -= hole_size
    @absorbed_bytes += leftover
  }
}

// Turns a record's block into a hole, which merges with those on either side of it.
pub inline fn Arena.free(edit self, edit region: Region, at: Address) {
  var start = at, end = at + block.size(region, at)
  @hole_bytes += end - start
  @packed_end = min(@packed_end, at)
  @absorbed_bytes -= block.slack(region, at)
  if block.follows_hole(region, at) {
    size = block.hole_size_before(region, at)
    start -= size
    @holes.remove(edit region, start, size)
  }

  if end < @end {
    if block.is_hole(region, end) {
      size = block.hole_size(region, end)
      @holes.remove(edit region, end, size)
      end += size
    } else {
      block.set_follows_hole(edit region, end, true)
    }
  }

  @holes.add(edit region, start, end - start)
}

// Slides all the records together, which leaves one hole at the end, and returns how many of their
// bytes moved. Each record from `from` on loses its link, and `settled` is told where it now is.
pub fn Arena.compact(
  edit self,
  edit region: Region,
  from: Address,
  settled: fn(edit Region, Address),
) -> Int {
  require @hole_bytes > 0, from == @start or from == @packed_end

  var at = from, to = from, moved_bytes = 0
  while at < @end {
    if block.is_hole(region, at) {
      at += block.hole_size(region, at)
      continue
    }

    length = block.length(region, at)
    next = at + block.size(region, at)
    region.bytes.prefetch(next)
    if to != at { moved_bytes += length }
    block.slide_record(edit region, at, to)
    settled(edit region, to)
    at = next
    to += block.size_for(length)
  }

  @holes = Holes.new()
  @holes.add(edit region, to, @end - to)
  @hole_bytes = @end - to
  @absorbed_bytes = 0
  @packed_end = to
  moved_bytes
}
