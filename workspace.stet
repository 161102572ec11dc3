// Presorts records of uneven lengths into long runs, by replacement selection in one region of
// memory.
//
// Push each record, and then drain the workspace. Both calls pass outgoing records to an `emit`
// function, with the number of their run. Runs are numbered from 0, and each is complete before the
// next begins.

pub module

part internals/proofs/workspace

import ./internals/arena { Arena }
import ./internals/block { Region, max_region_size }
import ./internals/order { Order }
import ./internals/queue { Queue }
import ./internals/stats

pub type Space = stats.Space
pub type Stats = stats.Stats

// The size of the region in bytes, from the least that holds a record up to the 2 GiB that links
// can reach.
pub type Capacity = Int where 64 <= it <= block.max_region_size

// It's unique because a copy would emit every held record a second time.
pub unique type Workspace {
  region: Region,
  queue: Queue,
  arena: Arena,
  run: Int,
  pub readonly stats: Stats,
  output: ProofOnly<Output>,
}
  // Each record that was accepted is either still held, or has come out exactly once.
  claim every number in 1..=@stats.accepted { @times_emitted(number) + Int(@is_held(number)) == 1 }

  // What came out is what was accepted, byte for byte.
  claim every out in @emitted() {
    1 <= out.number <= @stats.accepted and out.bytes == @accepted(out.number)
  }

  // Each run is sorted. Runs are numbered from 0, and the next begins just where a key is smaller.
  claim are_sorted_runs(@emitted(), @queue.order)

  // The statistics count them, and the bytes of the region bear all of this out.
  claim @stats.emitted == @emitted().size and @is_consistent()

// Records are numbered from 1 as they're accepted. Only proofs keep their numbers, and what came
// out.
pub spec data Emitted { number: Int, run: Int, bytes: List<u8> }
internal spec data Output { records: List<Emitted> }

spec fn are_sorted_runs(records: [Emitted], keys: Order) -> Bool {
  opaque

  every i, out in records {
    out.run
      == if i == 0 {
        0
      } else {
        records[i - 1].run + Int(keys.key_for(out.bytes).less(keys.key_for(records[i - 1].bytes)))
      }
  }
}

pub spec fn Workspace.accepted(self, number: Int) -> [u8] {
  @region.records.entries.get(number).bytes
}

pub spec fn Workspace.is_held(self, number: Int) -> Bool { @region.records.is_held(number) }
pub spec fn Workspace.emitted(self) -> [Emitted] { @output.records }

pub spec fn Workspace.times_emitted(self, number: Int) -> Int {
  @emitted().count(out => out.number == number)
}

pub spec fn Workspace.key(self, record: [u8]) -> [u8] { @queue.order.key_for(record) }

// It can extend the current run.
pub spec fn Workspace.is_eligible(self, record: [u8]) -> Bool {
  if @emitted().last() is some(last) { not @key(record).less(@key(last.bytes)) } else { true }
}

// It's the smallest held record that's eligible, or if none is, the smallest of all.
spec fn Workspace.is_due(self, number: Int) -> Bool {
  record = @accepted(number)
  @is_held(number) and every other in 1..=@stats.accepted {
    rival = @accepted(other)
    if @is_held(other) {
      if @is_eligible(rival) == @is_eligible(record) {
        not @key(rival).less(@key(record))
      } else {
        @is_eligible(record)
      }
    }
  }
}

// All that it has emitted is in order, and all that it holds can follow.
internal spec fn Workspace.has_one_run(self) -> Bool {
  opaque

  (every i in 1..@emitted().size {
    not @key(@emitted()[i].bytes).less(@key(@emitted()[i - 1].bytes))
  })
    and every number in 1..=@stats.accepted {
      if @is_held(number) { @is_eligible(@accepted(number)) }
    }
}

internal spec fn Workspace.has_keys(self, keys: Order) -> Bool { @queue.order.has_same_keys(keys) }

// It has the same size and keys, and nothing that had been accepted or emitted has changed.
pub spec fn Workspace.follows(self, earlier: Workspace) -> Bool {
  @region.bytes.size == earlier.region.bytes.size
    and @arena.start == earlier.arena.start
    and @arena.end == earlier.arena.end
    and @queue.order.has_same_keys(earlier.queue.order)
    and earlier.emitted().is_prefix_of(@emitted())
    and every number in 1..=earlier.stats.accepted { @accepted(number) == earlier.accepted(number) }
}

// A record that wouldn't fit even if the workspace were empty.
pub data TooLarge { size: Size, max_size: Int }

TooLarge is Shown {
  fn text(self) -> Text {
    "a record of {@size} bytes is too large for this workspace, whose limit is {@max_size}"
  }
}

// Makes a workspace that compares whole records, byte by byte.
pub fn Workspace.new(capacity: Capacity) -> Workspace {
  claim result.region.bytes.size == capacity
  claim every record: List<u8> {
    if record.size < max_region_size { result.key(record) == record }
  }

  Workspace.by_key(capacity, order.whole_record)
}

// Makes a workspace that compares only the part of each record that `key_of` returns. Records with
// equal keys come out in no particular order.
pub fn Workspace.by_key(capacity: Capacity, take key_of: fn([u8]) -> [u8]) -> Workspace {
  claim result.region.bytes.size == capacity

  // Records are sorted by the key that the caller chose.
  claim every record: List<u8> {
    if record.size < max_region_size { result.key(record) == (old key_of)(record) }
  }

  // A record is within the limit just if there's room for it in the empty workspace.
  claim every length: Size {
    (length <= result.max_record_size()) == (block.room_for(length) <= result.arena.size())
  }

  // The limit leaves out only the heaps, one header and any odd bytes at the region's end.
  claim result.max_record_size() >= max(8, capacity - 6 * capacity.isqrt() - 11)

  claim result.stats.accepted == 0 and result.emitted().is_empty()

  var region = Region { bytes: List.filled(capacity, u8(0)) }
  blocks = Arena.new(edit region, queue.size_for(capacity), capacity - capacity % block.word_size)
  spec bare = region
  waiting = Queue.new(edit region, blocks.start, Order.new(key_of))
  proof arena.valid_after_relinking(blocks, region, bare)
  Workspace {
    region,
    queue: waiting,
    arena: blocks,
    run: 0,
    stats: stats.start(capacity),
    output: proof_only(Output { records: [] }),
  }
}

// The length of the longest record that `push` accepts.
pub fn Workspace.max_record_size(self) -> Int { @arena.size() - block.header_size }

// A sorter merges by the same keys.
internal fn Workspace.order(self) -> Order { @queue.order }

pub fn Workspace.space(self) -> Space {
  record_bytes = @stats.held_bytes()
  absorbed_bytes = @arena.absorbed_bytes
  heap_bytes = @arena.start
  hole_bytes = @arena.hole_bytes
  overhead_bytes = @region.bytes.size - record_bytes - absorbed_bytes - heap_bytes - hole_bytes
  Space { record_bytes, overhead_bytes, absorbed_bytes, heap_bytes, hole_bytes }
}

// Copies a record into the workspace, first emitting as many held records as it takes to make room.
//
// If `emit` fails, the record that it was given is still held and the newcomer hasn't been
// accepted, so the same call can be made again.
pub simd fn Workspace.push<E>(edit self, record: [u8], emit: fn(Int, [u8]) fails E)
    fails TooLarge | E {
  // A record that's too large is refused at once, and only the statistics change. Any other is
  // accepted, unless `emit` fails.
  claim if record.size > (old self).max_record_size() {
    fails TooLarge { .. }
      and Workspace.emit_first never called
      and identical(self, Workspace { ..old self, stats: @stats })
  } else {
    succeeds or Workspace.emit_first failed
  }

  // Nothing is emitted unless the latest search found no hole for the newcomer. `displace_first`
  // requires that there really is no room for it.
  claim before Workspace.emit_first { last Arena.find_hole(length: record.size) returned none }
  claim before Workspace.displace_first(_, length) { length == record.size }
  claim never uses hand_over except [Workspace.displace_first]

  // The newcomer is only counted as accepted if the call succeeds, so a retry doesn't count it
  // twice.
  claim @stats.accepted == old @stats.accepted + Int(succeeds)

  claim @follows(old self) and if succeeds { @accepted(@stats.accepted) == record }

  // A failure of `emit` is passed on, and nothing more is emitted after it.
  claim if succeeds { hand_over never failed }
  claim before hand_over { hand_over never failed }

  // The region never grows, and the limit never changes.
  claim @region.bytes.size == old @region.bytes.size
    and @max_record_size() == (old self).max_record_size()

  if record.size > @max_record_size() {
    stats.count_refused(edit @stats)
    fail TooLarge { size: record.size, max_size: @max_record_size() }
  }

  hole = @make_room(record.size, emit)
  @accept(hole, record)
}

// Emits every record that's still held, for when the input has ended. If `emit` fails, calling this
// again carries on from the record that failed.
pub fn Workspace.drain<E>(edit self, emit: fn(Int, [u8]) fails E) fails E {
  claim fails == hand_over failed
  claim before hand_over { hand_over never failed }

  // Once it has succeeded, every record that was ever accepted has come out exactly once.
  claim @follows(old self) and @stats.accepted == old @stats.accepted
  claim if succeeds {
    every number in 1..=@stats.accepted { @times_emitted(number) == 1 }
  }

  claim if (old self).has_one_run() { @has_one_run() }

  while @queue.first(@region) is some(first) {
    proof first_is_due(self, first)
    spec before = self
    @emit_first(first, emit)
    proof still_one_run(self, before)
  }

  proof none_is_held(self)
}

// Returns the best hole for a record of this length, as soon as there is one.
inline fn Workspace.make_room<E>(
  edit self,
  length: Size,
  emit: fn(Int, [u8]) fails E,
) -> block.Address fails E {
  claim @follows(old self) and @stats.accepted == old @stats.accepted
  claim if succeeds { @arena.hole_size(result) != 0 }
  claim fails == hand_over failed and fails == Workspace.emit_first failed
  claim before hand_over { hand_over never failed }

  loop {
    invariant @follows(old self) and @stats.accepted == old @stats.accepted
    invariant hand_over never failed and Workspace.emit_first never failed

    if @arena.find_hole(@region, length) is some(hole) { return hole }
    if is_worth_compacting(@arena.size(), @arena.spare_bytes(), block.size_for(length)) {
      @compact()
    } else {
      @displace_first(length, emit)
    }
  }
}

inline fn Workspace.displace_first<E>(edit self, length: Size, emit: fn(Int, [u8]) fails E)
    fails E {
  // No stretch of the arena that's clear of records could take the newcomer and its index entry.
  proved require not @arena.has_room(@region, block.room_for(length))
  claim @follows(old self) and @stats.accepted == old @stats.accepted

  first = @queue.first(@region) else panic("an empty workspace has room for any accepted record")
  (record_bytes, hole_bytes) = (@stats.held_bytes(), @arena.hole_bytes)
  proof first_is_due(self, first)
  @emit_first(first, emit)
  stats.sample(edit @stats, record_bytes, hole_bytes)
}

inline fn Workspace.accept(edit self, hole: block.Address, record: [u8]) {
  proved require @arena.hole_size(hole) != 0
  claim @follows(old self)
    and @stats.accepted == old @stats.accepted + 1
    and @accepted(@stats.accepted) == record

  @queue.settle(edit @region)
  key = @queue.order.key_in(record)
  ranked = @queue.rank(key)
  spec entry = @queue.order.entry_for(record, key)
  @arena.place(edit @region, hole, record, proof_only(entry))
  spec placed = @region
  proof newcomer_placed(@queue, @region, old @region, hole, entry)
  @queue.add(edit @region, hole, ranked)
  proof arena.valid_after_relinking(@arena, @region, placed)

  // This keeps the search for this proof short.
  proof counted_never(@output.records, @region.records, old @region.records, hole, entry)
  stats.count_accepted(edit @stats, record.size)
}

// Records leave in the order of their keys, and so from all over the region. A long newcomer among
// short records could empty nearly all of it before enough neighboring holes had merged. So the
// records are slid together instead, but only if that leaves a third of the arena free after the
// newcomer is in. That much has to arrive before it can happen again, so at most two bytes move
// for each that's taken up.
//
// Absorbed leftovers count as spare, since records of one length pass them on to each other.
fn is_worth_compacting(arena_size: Int, spare_bytes: Int, needed: Int) -> Bool {
  3 * (spare_bytes - needed) >= arena_size
}

// Keeping the packed records in the queue means walking the links of every chain that has any
// other. That pays for the pile of late records in a sorted stream, whose time it can halve, but
// not for the few that random keys leave. The 128 only tells those two apart, and 16 or 1,024 does
// about as well.
fn is_worth_keeping_packed(arena_size: Int, packed_bytes: Int) -> Bool {
  128 * packed_bytes > arena_size
}

// Adding the records to the queue afresh is simpler than finding the link that leads to each one,
// and reads the region in order. But records that wait for long, as those that arrive late in a
// sorted stream do, end up packed at the start. If there are enough of them, they stay in the
// queue.
fn Workspace.compact(edit self) {
  claim @follows(old self) and @stats.accepted == old @stats.accepted

  @queue.settle(edit @region)
  var from = @arena.packed_end
  if is_worth_keeping_packed(@arena.size(), from - @arena.start) {
    @queue.forget_from(edit @region, from)
  } else {
    @queue.clear(edit @region)
    from = @arena.start
  }

  proof arena.valid_after_relinking(@arena, @region, old @region)
  var sweep = @arena.start_sweep(@region, from)
  loop {
    invariant @arena.is_sweeping(@region, sweep)
      and @queue.is_valid(@region)
      and @region.records.has_same_contents(old @region.records)
    invariant every at in 0..max_region_size {
      @queue.has(at) == (@region.records.has(at) and at < sweep.to)
    }

    spec before = @region
    at = @arena.slide_next(edit @region, edit sweep) else break
    spec slid = @region
    proof record_moved(@queue, @region, before, at, sweep.to)
    @queue.add(edit @region, at, @queue.rank(@queue.order.key(@region, at)))
    proof arena.sweeping_after_relinking(@arena, @region, slid, sweep)
  }

  spec swept = @region
  @arena.finish_sweep(edit @region, sweep)
  proof queue.queue_kept(@queue, @region, swept)
  stats.count_compaction(edit @stats, sweep.moved_bytes)
}

inline fn Workspace.emit_first<E>(edit self, first: queue.First, emit: fn(Int, [u8]) fails E)
    fails E {
  // It's the smallest eligible record, so a run never ends while a held one could extend it.
  proved require @queue.is_due(@region, first) and @is_due(@region.records.numbers.get(first.at))
  claim @follows(old self) and @stats.accepted == old @stats.accepted

  // `emit` is given the record once. If it fails, nothing has changed, so nothing is lost. If not,
  // the record is counted, and its run is the current one.
  claim hand_over.calls.size == 1 and fails == hand_over failed
  claim before hand_over(run, record) {
    run == old @run + Int(first.starts_run) and record == block.record(old @region, first.at)
  }

  claim if fails {
    identical(self, old self)
  } else {
    @stats.held() == (old @stats).held() - 1
      and @run == old @run + Int(first.starts_run)
      and @stats.runs == @run + 1
      and @emitted().last() is some(out)
      and out.number == old @region.records.numbers.get(first.at)
  }

  run = @run + Int(first.starts_run)
  proof run_is_right(self, first)
  hand_over(
    run,
    block.record(@region, first.at),
    emit,
    edit @output,
    proof_only(@region.records),
    first.at,
  )
  @run = run
  @queue.remove(edit @region, first)
  spec removed = @region
  proof arena.valid_after_relinking(@arena, @region, old @region)
  length = block.length(@region, first.at)
  stats.count_emitted(edit @stats, run, length, first.key_size)
  @arena.free(edit @region, first.at)
  proof {
    // The sorter's proofs follow a closure through here, and need the help.
    order.still_suits(@queue.order, @region.records, removed.records, first.at)
    queue.queue_kept(@queue, @region, removed)

    // The last key is still in the freed block, apart from the words that were saved.
    order.still_recoverable(@queue.order, @region, removed, first.at)
    counted_once(
      @output.records,
      @region.records,
      (old self).emitted(),
      old @region.records,
      first.at,
    )
    still_sorted(@output.records, @queue.order, (old self).emitted(), old @queue.order)
  }
}

// Nothing else may call `emit`, since claims can only follow its calls through this function.
// proved.stet has the claims on the call itself.
internal inline fn hand_over<E>(
  run: Int,
  record: [u8],
  emit: fn(Int, [u8]) fails E,
  edit output: ProofOnly<Output>,
  records: ProofOnly<block.Records>,
  at: block.Address,
) fails E {
  spec out = Emitted { number: records.numbers.get(at), run, bytes: record }
  claim output.records == if succeeds { (old output).records + [out] } else { (old output).records }

  emit(run, record)
  output = proof_only(Output { records: output.records + [out] })
}
