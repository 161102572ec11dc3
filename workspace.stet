// Presorts records of uneven lengths into long runs, by replacement selection in one region of
// memory.
//
// Push each record, and then drain the workspace. Both calls pass outgoing records to an `emit`
// function, with the number of their run. Runs are numbered from 0, and each is complete before the
// next begins.

pub module

import ./internals/arena { Arena }
import ./internals/block { Region }
import ./internals/order { Order }
import ./internals/queue { Queue }
import ./internals/stats

pub type Space = stats.Space
pub type Stats = stats.Stats

// The size of the region in bytes, from the least that holds a record up to the 2 GiB that links
// can reach.
pub type Capacity = Int where 64 <= it <= block.max_region_size

// It's unique because a copy would emit every held record a second time.
pub unique type Workspace {
  region: Region,
  queue: Queue,
  arena: Arena,
  run: Int,
  pub readonly stats: Stats,
}

// A record that wouldn't fit even if the workspace were empty.
pub data TooLarge { size: Size, max_size: Int }

TooLarge is Shown {
  fn text(self) -> Text {
    "a record of {@size} bytes is too large for this workspace, whose limit is {@max_size}"
  }
}

// Makes a workspace that compares whole records, byte by byte.
pub fn Workspace.new(capacity: Capacity) -> Workspace {
  Workspace.by_key(capacity, order.whole_record)
}

// Makes a workspace that compares only the part of each record that `key_of` returns. Records with
// equal keys come out in no particular order.
pub fn Workspace.by_key(capacity: Capacity, take key_of: fn([u8]) -> [u8]) -> Workspace {
  claim result.region.bytes.size == capacity

  // The limit leaves out only the heaps, one header and any odd bytes at the region's end.
  claim result.max_record_size() >= max(8, capacity - 6 * capacity.isqrt() - 11)

  var region = Region { bytes: List.filled(capacity, u8(0)) }
  arena = Arena.new(edit region, queue.size_for(capacity), capacity - capacity % block.word_size)
  waiting = Queue.new(edit region, arena.start, Order.new(key_of))
  Workspace { region, queue: waiting, arena, run: 0, stats: stats.start(capacity) }
}

// The length of the longest record that `push` accepts.
pub fn Workspace.max_record_size(self) -> Int { @arena.size() - block.header_size }

pub fn Workspace.space(self) -> Space {
  record_bytes = @stats.held_bytes()
  absorbed_bytes = @arena.absorbed_bytes
  heap_bytes = @arena.start
  hole_bytes = @arena.hole_bytes
  overhead_bytes = @region.bytes.size - record_bytes - absorbed_bytes - heap_bytes - hole_bytes
  Space { record_bytes, overhead_bytes, absorbed_bytes, heap_bytes, hole_bytes }
}

// Copies a record into the workspace, first emitting as many held records as it takes to make room.
//
// If `emit` fails, the record that it was given is still held and the newcomer hasn't been
// accepted, so the same call can be made again.
pub simd fn Workspace.push<E>(edit self, record: [u8], emit: fn(Int, [u8]) fails E)
    fails TooLarge | E {
  // A record that's too large is refused at once, and only the statistics change. Any other is
  // accepted, unless `emit` fails.
  claim if record.size > (old self).max_record_size() {
    fails TooLarge { .. }
      and Workspace.emit_first never called
      and identical(self, Workspace { ..old self, stats: @stats })
  } else {
    succeeds or Workspace.emit_first failed
  }

  // Nothing is emitted unless the latest search found no hole for the newcomer.
  claim before Workspace.emit_first { last Arena.find_hole(length: record.size) returned none }

  // The newcomer is only counted as accepted if the call succeeds, so a retry doesn't count it
  // twice.
  claim @stats.accepted == old @stats.accepted + Int(succeeds)

  // A failure of `emit` is passed on, and nothing more is emitted after it.
  claim if succeeds { hand_over never failed }
  claim before hand_over { hand_over never failed }

  // The region never grows, and the limit never changes.
  claim @region.bytes.size == old @region.bytes.size
    and @max_record_size() == (old self).max_record_size()

  if record.size > @max_record_size() {
    stats.count_refused(edit @stats)
    fail TooLarge { size: record.size, max_size: @max_record_size() }
  }

  hole = @make_room(record.size, emit)
  @queue.settle(edit @region)
  ranked = @queue.rank(record)
  @arena.place(
    edit @region,
    hole,
    record,
    proof_only(block.Entry { bytes: record, key: [], run: 0 }),
  )
  @queue.add(edit @region, hole, ranked)
  stats.count_accepted(edit @stats, record.size)
}

// Emits every record that's still held, for when the input has ended. If `emit` fails, calling this
// again carries on from the record that failed.
pub fn Workspace.drain<E>(edit self, emit: fn(Int, [u8]) fails E) fails E {
  claim fails == hand_over failed
  claim before hand_over { hand_over never failed }
  claim if succeeds { @queue.first(@region) is none }

  while @queue.first(@region) is some(first) { @emit_first(first, emit) }
}

// Returns the best hole for a record of this length, as soon as there is one.
inline fn Workspace.make_room<E>(
  edit self,
  length: Size,
  emit: fn(Int, [u8]) fails E,
) -> block.Address fails E {
  loop {
    if @arena.find_hole(@region, length) is some(hole) { return hole }
    if is_worth_compacting(@arena.size(), @arena.hole_bytes, block.size_for(length)) {
      @compact()
    } else {
      first =
        @queue.first(@region) else panic("an empty workspace has room for any accepted record")
      (record_bytes, hole_bytes) = (@stats.held_bytes(), @arena.hole_bytes)
      @emit_first(first, emit)
      stats.sample(edit @stats, record_bytes, hole_bytes)
    }
  }
}

// Records leave in the order of their keys, and so from all over the region. A long newcomer among
// short records could empty nearly all of it before enough neighboring holes had merged. So the
// records are slid together instead, but only if that leaves a third of the arena free after the
// newcomer is in. That much has to arrive before it can happen again, so at most two bytes move
// for each that's taken up.
fn is_worth_compacting(arena_size: Int, hole_bytes: Int, needed: Int) -> Bool {
  3 * (hole_bytes - needed) >= arena_size
}

// Adding the records to the queue afresh is simpler than finding the link that leads to each one,
// and reads the region in order. But records that wait for long, as those that arrive late in a
// sorted stream do, end up packed at the start. If there are enough to pay for picking them out,
// they stay in the queue.
fn Workspace.compact(edit self) {
  @queue.settle(edit @region)
  var from = @arena.packed_end
  if 128 * (from - @arena.start) > @arena.size() {
    @queue.forget_from(edit @region, from)
  } else {
    @queue.clear(edit @region)
    from = @arena.start
  }

  var sweep = @arena.start_sweep(@region, from)
  while @arena.slide_next(edit @region, edit sweep) is some(at) {
    @queue.add(edit @region, at, @queue.rank(block.record(@region, at)))
  }

  @arena.finish_sweep(edit @region, sweep)
  stats.count_compaction(edit @stats, sweep.moved_bytes)
}

fn Workspace.emit_first<E>(edit self, first: queue.First, emit: fn(Int, [u8]) fails E) fails E {
  // `emit` is given the record once. If it fails, nothing has changed, so nothing is lost. If not,
  // the record is counted, and its run is the current one.
  claim hand_over.calls.size == 1 and fails == hand_over failed
  claim before hand_over(run, record) {
    run == old @run + Int(first.starts_run) and record == block.record(old @region, first.at)
  }

  claim if fails {
    identical(self, old self)
  } else {
    @stats.held() == (old @stats).held() - 1
      and @run == old @run + Int(first.starts_run)
      and @stats.runs == @run + 1
  }

  run = @run + Int(first.starts_run)
  hand_over(run, block.record(@region, first.at), emit)
  @run = run
  @queue.remove(edit @region, first)
  length = block.length(@region, first.at)
  stats.count_emitted(edit @stats, run, length, first.key_size)
  @arena.free(edit @region, first.at)
}

// Nothing else may call `emit`, since claims can only follow its calls through this function.
inline fn hand_over<E>(run: Int, record: [u8], emit: fn(Int, [u8]) fails E) fails E {
  emit(run, record)
}
