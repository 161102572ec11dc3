// Places records by best fit in the part of the region from `start` to `end`. Blocks cover all of
// that part, and no two holes are ever next to each other.

part proofs/arena

import ./block { Address, Entry, Region, header_size, max_region_size, min_size, word, word_size }
import ./holes { Holes }
import ./proofs/table { Numbers }

pub type Arena {
  pub readonly start: Address,
  pub readonly end: Address,
  pub readonly hole_bytes: Int,
  pub readonly absorbed_bytes: Int = 0,
  // The blocks before this are records that the last compaction packed, so the next won't move
  // them.
  pub readonly packed_end: Address,
  holes: Holes,
  hole_starts: ProofOnly<Numbers>,  // By the address where each hole ends.
}

// The region holds its records, and the rest of the arena is holes that the index has.
pub spec fn Arena.is_valid(self, region: Region) -> Bool {
  @is_around(region)
    and @holes.is_valid(region)
    and @is_tiled(region, @start)
    and @is_merged(region)
}

// Some stretch of this size is clear of every record's block.
pub spec fn Arena.has_room(self, region: Region, size: Int) -> Bool {
  any from in @start..=@end - size { is_free(region, from, from + size) }
}

pub spec fn is_free(region: Region, from: Int, to: Int) -> Bool {
  every at in 0..max_region_size {
    if region.records.has(at) { block_end(region, at) <= from or to <= at }
  }
}

pub spec fn block_end(region: Region, at: Int) -> Int {
  region.records.end_of(at) + region.slacks.get(at)
}

pub spec fn Arena.hole_size(self, at: Int) -> Int { @holes.size_at(at) }

pub fn Arena.new(edit region: Region, start: Int, end: Int) -> Arena {
  require block.nowhere < start, start + min_size <= end, end <= region.bytes.size
  require start % word_size == 0, end % word_size == 0
  claim region.records == block.no_records(start)
  claim if region.bytes.size <= max_region_size { result.is_valid(region) }

  region.records = proof_only(block.no_records(start))
  var holes = Holes.new()
  holes.add(edit region, start, end - start)
  Arena {
    start,
    end,
    hole_bytes: end - start,
    packed_end: start,
    holes,
    hole_starts: proof_only(:filled(start)),
  }
}

pub fn Arena.size(self) -> Int { @end - @start }

// The size of the hole that a compaction would leave.
pub fn Arena.spare_bytes(self) -> Int { @hole_bytes + @absorbed_bytes }

// Returns the hole that fits a record of this length best, if any is large enough.
pub inline fn Arena.find_hole(self, region: Region, length: Size) -> Address? {
  spec needed = block.room_for(length)
  claim if @is_valid(region) {
    if result is some(hole) {
      @hole_size(hole) >= needed
        and every at in 0..max_region_size { not (needed <= @hole_size(at) < @hole_size(hole)) }
    } else {
      not @has_room(region, needed)
    }
  }

  best = @holes.best_fit(region, block.size_for(length))
  proof if @is_valid(region) and best is none { no_room_from(self, region, needed, @start) }
  best
}

// Copies a record to the start of a hole that `find_hole` returned. What's left of the hole stays a
// hole, unless it's too small to be one.
pub inline fn Arena.place(
  edit self,
  edit region: Region,
  hole: Address,
  record: [u8],
  entry: ProofOnly<Entry>,
) {
  require block.size_for(record.size) <= block.hole_size(region, hole)
  spec is_sound =
    (old self).is_valid(old region) and (old self).hole_size(hole) != 0 and entry.bytes == record
  claim if is_sound {
    @is_valid(region)
      and region.heap() == (old region).heap()
      and not (old region).records.has(hole)
  }

  claim region.records == (old region).records.with_record(hole, entry)
  claim region.links == (old region).links.set(hole, block.nowhere)

  proof if is_sound { read_block(self, region, hole) }
  needed = block.size_for(record.size)
  hole_size = block.hole_size(region, hole)
  leftover = hole_size - needed
  @holes.remove(edit region, hole, hole_size)
  @holes.prefetch(region, hole_size)
  proof if is_sound { records_spared((old self).holes, region, old region) }
  prove if is_sound {
    is_clear_of_holes(@holes, region) and can_write(@holes, region, hole, hole + needed)
  }

  if leftover >= min_size {
    @write(edit region, hole, record, entry, slack: 0)
    spec written = region
    prove if is_sound { @holes.has_room(region, hole + needed, leftover) }
    @holes.add(edit region, hole + needed, leftover)
    @hole_bytes -= needed
    @hole_starts = proof_only(@hole_starts.set(hole + hole_size, hole + needed))
    proof if is_sound {
      split(self, region, old self, old region, hole)
      records_spared(@holes, region, written)
    }
  } else {
    @write(edit region, hole, record, entry, slack: leftover)
    if hole + hole_size < @end { @flag(edit region, hole + hole_size, follows_hole: false) }
    @hole_bytes -= hole_size
    @absorbed_bytes += leftover
    proof if is_sound { filled(self, region, old self, old region, hole) }
  }
}

// Turns a record's block into a hole, which merges with those on either side of it.
pub inline fn Arena.free(edit self, edit region: Region, at: Address) {
  spec is_sound = (old self).is_valid(old region) and (old region).records.has(at)
  claim if is_sound { @is_valid(region) and region.heap() == (old region).heap() }
  claim region.records == (old region).records.without_record(at)

  // All of the record is still there, apart from what its remains have saved.
  claim if is_sound {
    block.same_inside(
      region,
      old region,
      at + block.hole_start_size,
      (old region).records.end_of(at) - word_size,
    )
  }

  proof if is_sound { read_block(self, region, at) }
  var start = at, end = at + block.size(region, at)
  @hole_bytes += end - start
  @packed_end = min(@packed_end, at)
  @absorbed_bytes -= block.slack(region, at)
  if block.follows_hole(region, at) {
    size = block.hole_size_before(region, at)
    start -= size
    @take_hole(edit region, start, size, proof_only(at))
  }

  prove if is_sound {
    is_clear_of_holes(@holes, region) and is_body_kept(region, old region, at)
  }

  if end < @end {
    proof if is_sound { read_header(@holes, region, end) }
    if block.is_hole(region, end) {
      size = block.hole_size(region, end)
      @take_hole(edit region, end, size, proof_only(at))
      end += size
    } else {
      @flag(edit region, end, follows_hole: true)
    }
  }

  prove if is_sound {
    is_clear_of_holes(@holes, region) and is_body_kept(region, old region, at)
  }

  spec merged = region
  region.records = proof_only(region.records.without_record(at))
  proof if is_sound { forgotten(@holes, region, merged, at) }
  spec forgot = region
  prove if is_sound { @holes.has_room(region, start, end - start) }
  @holes.add(edit region, start, end - start)
  @hole_starts = proof_only(@hole_starts.set(end, start))
  proof if is_sound {
    freed(self, region, old self, old region, at, start, end)
    records_spared(@holes, region, forgot)
    holes.spared_between(
      @holes,
      region,
      forgot,
      at + block.hole_start_size,
      (old region).records.end_of(at) - word_size,
    )
  }
}

inline fn Arena.write(
  self,
  edit region: Region,
  at: Address,
  record: [u8],
  entry: ProofOnly<Entry>,
  slack: Int,
) {
  spec end = at + block.room_for(record.size)
  claim region.records == (old region).records.with_record(at, entry)
  claim region.links == (old region).links.set(at, block.nowhere)
  claim region.slacks == (old region).slacks.set(at, slack)
  claim region.follows == (old region).follows.set(at, false)
  claim if is_clear_of_holes(@holes, old region)
      and entry.bytes == record
      and can_write(@holes, old region, at, end) {
    is_clear_of_holes(@holes, region) and region.heap() == (old region).heap()
  }

  block.write_record(edit region, at, record, slack)
  region.records = proof_only(region.records.with_record(at, entry))
  region.links = proof_only(region.links.set(at, block.nowhere))
  region.slacks = proof_only(region.slacks.set(at, slack))
  region.follows = proof_only(region.follows.set(at, false))
  proof if is_clear_of_holes(@holes, old region)
      and entry.bytes == record
      and can_write(@holes, old region, at, end) {
    record_written(@holes, region, old region, at, entry, slack)
  }
}

inline fn Arena.flag(self, edit region: Region, at: Address, follows_hole: Bool) {
  claim region.follows == (old region).follows.set(at, follows_hole)
  claim block.same_outside(region, old region, at + word_size, at + header_size)
  claim if is_clear_of_holes(@holes, old region) and region.records.has(at) {
    is_clear_of_holes(@holes, region) and region.heap() == (old region).heap()
  }

  block.set_follows_hole(edit region, at, follows_hole)
  proof if is_clear_of_holes(@holes, old region) and region.records.has(at) {
    holes.valid_beside(@holes, region, old region, at + word_size, at + header_size)
  }
}

// Removes a hole that's next to a record which is being freed.
inline fn Arena.take_hole(
  edit self,
  edit region: Region,
  at: Address,
  size: block.BlockSize,
  record: ProofOnly<Address>,
) {
  spec is_sound = is_clear_of_holes(old @holes, old region)
    and size > 0
    and (old self).hole_size(at) == size
    and (old region).records.has(record)
  claim @holes.is_resized(old @holes, at, 0)
  claim if is_sound {
    is_clear_of_holes(@holes, region)
      and region.heap() == (old region).heap()
      and is_body_kept(region, old region, record)
  }

  @holes.remove(edit region, at, size)
  proof if is_sound { records_spared(old @holes, region, old region) }
}

// A compaction slides all the records together, which leaves one hole at the end. It has packed
// those below `to`, and hasn't yet reached those from `at` on.
pub type Sweep { at: Address, pub readonly to: Address, pub readonly moved_bytes: Int = 0 }

pub spec fn Arena.is_sweeping(self, region: Region, sweep: Sweep) -> Bool {
  @is_around(region)
    and @start <= sweep.to <= sweep.at
    and @is_packed(region, sweep.to, sweep.at)
    and @is_tiled(region, sweep.at)
    and @has_hole_marks(region, sweep.at)
}

// Until `finish_sweep`, nothing else may be asked of the arena.
pub fn Arena.start_sweep(self, region: Region, from: Address) -> Sweep {
  require @spare_bytes() >= min_size, from == @start or from == @packed_end
  claim result.to == from and if @is_valid(region) { @is_sweeping(region, result) }

  Sweep { at: from, to: from }
}

// Slides the next record, which loses its link, and returns where it now is.
pub inline fn Arena.slide_next(self, edit region: Region, edit sweep: Sweep) -> Address? {
  spec is_sound = @is_sweeping(old region, old sweep)
  claim if is_sound {
    @is_sweeping(region, sweep) and region.heap() == (old region).heap()
  }

  claim if result is some(to) {
    to == old sweep.to and if is_sound { is_slid(region, old region, to, sweep.to) }
  } else {
    region == old region and sweep.to == old sweep.to and @is_swept(sweep)
  }

  var at = sweep.at
  while at < @end and block.is_hole(region, at) {
    proof if is_sound { hole_passed(self, region, sweep.to, at) }
    at += block.hole_size(region, at)
  }

  sweep.at = at
  if at >= @end { return none }
  proof if is_sound { hole_passed(self, region, sweep.to, at) }
  (to, length) = (sweep.to, block.length(region, at))
  sweep.at += block.size(region, at)
  sweep.to += block.size_for(length)
  region.bytes.prefetch(sweep.at)
  if to != at { sweep.moved_bytes += length }
  block.slide_record(edit region, at, to)
  spec bare = region
  region.records = proof_only(region.records.with_move(at, to))
  region.links = proof_only(region.links.set(to, block.nowhere))
  region.slacks = proof_only(region.slacks.set(to, 0))
  region.follows = proof_only(region.follows.set(to, false))
  proof if is_sound {
    block.record_kept(region, bare, to, (old region).records.at(at).bytes)
    record_slid(self, region, old region, at, to)
  }

  to
}

pub spec fn Arena.is_swept(self, sweep: Sweep) -> Bool { sweep.at >= @end }

pub fn Arena.finish_sweep(edit self, edit region: Region, sweep: Sweep) {
  require sweep.to + min_size <= @end
  spec is_sound = (old self).is_sweeping(old region, sweep) and (old self).is_swept(sweep)
  claim if is_sound {
    @is_valid(region)
      and region.heap() == (old region).heap()
      and every at in sweep.to..max_region_size { not region.records.has(at) }
  }

  @holes = Holes.new()
  @holes.add(edit region, sweep.to, @end - sweep.to)
  @hole_bytes = @end - sweep.to
  @absorbed_bytes = 0
  @packed_end = sweep.to
  @hole_starts = proof_only(:filled(sweep.to))
  proof if is_sound {
    sweep_finished(self, region, old self, old region, sweep)
    records_spared(@holes, region, old region)
  }
}
