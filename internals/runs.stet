// Makes all of a sorter's calls to its store, and checks what's read back against what was written.
// Nothing is counted until the store's call has succeeded, so one that fails can be made again.
//
// Callers give a run by its `place` in `all`. The store and a `DamagedRun` know it by its `number`.
// Those are the same, unless the runs have been reordered.

import ../store { DamagedRun, Store }
import ./block { max_region_size }
import ./order { Order }

pub type Run {
  pub readonly number: Size,
  unread_records: Int = 0,
  unread_bytes: Int = 0,
  pub readonly longest: Size = 0,
  pub readonly is_stored: Bool = true,
  // The records that were written, less one from the front for each that has been read back.
  pub readonly unread: ProofOnly<List<List<u8>>> = proof_only([]),
}

pub type Runs {
  pub readonly order: Order,
  pub readonly all: List<Run> = [],
  pub readonly written_records: Int = 0,
  pub readonly written_bytes: Int = 0,
  pub readonly longest: Size = 0,
  // The store has moved past the record that was wrong, so reading on might find nothing amiss.
  pub readonly damage: DamagedRun? = none,
  // The first run that read back a record longer than any that was written to it. That only becomes
  // `damage` if a merge runs out of room.
  pub readonly stretched: DamagedRun? = none,
  // An `add` has failed, and the store hasn't since discarded what that left.
  pub readonly may_have_leftovers: Bool = false,
  // Every record that has passed the checks was the one that was written there.
  pub readonly is_faithful: ProofOnly<Bool> = proof_only(true),
  pub readonly written: ProofOnly<List<List<u8>>> = proof_only([]),
  // Nothing has been read or discarded yet.
  pub readonly is_only_written: ProofOnly<Bool> = proof_only(true),
  pub readonly read_below: ProofOnly<Int> = proof_only(0),  // No later run has been asked for.
}
  claim every run in @all { run.unread_records == run.unread.size }
  claim every run in @all {
    run.number < @all.size and @all.count(other => other.number == run.number) == 1
  }
  claim @longest < max_region_size and every run in @all { run.longest <= @longest }
  claim @longest == 0 or any record in @written { record.size == @longest }
  claim @written_records == @written.size and @written_bytes == @written.sum(record => record.size)
  claim if @is_only_written {
    @read_below == 0 and (every run in @all { run.is_stored }) and every record: List<u8> {
      @times_unread(record) == @written.count(other => other == record)
    }
  }

pub spec fn Runs.times_unread(self, record: [u8]) -> Int {
  @all.sum(run => run.unread.count(other => other == record))
}

// It has the same keys, its runs have the same numbers, and any that's stored still is.
pub spec fn Runs.follows(self, earlier: Runs) -> Bool {
  identical(@order, earlier.order) and @all.size >= earlier.all.size and every i, run in @all {
    run.is_stored == (i >= earlier.all.size or earlier.all[i].is_stored)
      and run.number == if i < earlier.all.size { earlier.all[i].number } else { i }
  }
}

pub spec fn is_in_order(keys: Order, first: [u8], second: [u8]) -> Bool {
  not keys.key_for(second).less(keys.key_for(first))
}

pub fn Runs.new(take order: Order) -> Runs { Runs { order } }

pub fn Runs.longests(self) -> List<Size> { @all.map(run => run.longest) }

pub fn Runs.put_longest_first(edit self) {
  proved require @is_only_written
  claim identical(self, Runs { ..old self, all: @all }) and is_permutation(@all, old @all)
  claim every other: List<u8> { @times_unread(other) == (old self).times_unread(other) }

  @all.sort_by_int(run => -run.longest)
}

// Adds a record to the newest run, or begins the next.
pub fn Runs.add<S: Store>(edit self, edit storage: S, place: Int, record: [u8]) fails S.Failure {
  require record.size < max_region_size
  claim if fails {
    identical(self, Runs { ..old self, may_have_leftovers: true })
  }

  claim @may_have_leftovers == (old @may_have_leftovers or fails)
  claim @follows(old self) and @is_faithful == old @is_faithful and @read_below == old @read_below
  claim if succeeds {
    @all.size == max(old @all.size, place + 1)
      and @longest == max(old @longest, record.size)
      and @all[place].longest == max((old @all).get(place)?.longest else 0, record.size)
      and @written == old @written + [record]
  }

  claim @stretched == old @stretched
  claim every i, was in old @all { i == place or identical(@all[i], was) }
  claim every other: List<u8> {
    @times_unread(other) == (old self).times_unread(other) + Int(succeeds and other == record)
  }

  number = @all.get(place)?.number else place  // A new run's number is its place.
  storage.add(number, record) catch e {
    @may_have_leftovers = true
    fail e
  }

  if place == @all.size { @all.push(Run { number: place }) }
  edit newest = @all[place]
  newest.unread_records += 1
  newest.unread_bytes += record.size
  newest.longest = max(newest.longest, record.size)
  newest.unread = proof_only(newest.unread + [record])
  @written = proof_only(@written + [record])
  @written_records += 1
  @written_bytes += record.size
  @longest = max(@longest, record.size)
}

// Returns the run's next record, which can't come before the `previous` one, or none at its end.
// The caller has `room` for it, unless the store has made records longer than they were.
pub fn Runs.read_next<S: Store>(
  edit self,
  edit storage: S,
  place: Int,
  previous: [u8]?,
  room: Int,
) -> List<u8>? fails DamagedRun | S.Failure {
  // The first spares the body its guards, and the second has each caller prove that it holds.
  require place < @all.size
  proved require place < @all.size
  proved require if previous is some(other) { other.size <= @longest }
  claim @follows(old self) and @all.size == old @all.size and @longest == old @longest
  claim if fails { identical(@all, old @all) }
  claim @read_below <= max(old @read_below, place + 1)
  claim every i, was in old @all {
    @all[i].longest == was.longest and if was.unread.is_empty() { @all[i].unread.is_empty() }
  }

  // A run ends just where it should, and is in order.
  claim if succeeds { (result is none) == (old @all)[place].unread.is_empty() }
  claim if succeeds and result is some(record) {
    record.size <= @longest and if previous is some(other) { is_in_order(@order, other, record) }
  }

  claim if old @stretched is not none { @stretched == old @stretched }
  claim if succeeds and result is some(record) {
    record.size <= if @stretched is none { @all[place].longest } else { room }
  }

  // Once a run has been found damaged, nothing more is read.
  claim if old @damage is some(damage) { fails and @damage == damage }

  claim if @is_faithful {
    old @is_faithful and every other: List<u8> {
      @times_unread(other) + Int(succeeds and result == other) == (old self).times_unread(other)
    }
  }

  if @damage is some(damage) { fail damage }
  (@is_only_written, @read_below) = (proof_only(false), proof_only(max(@read_below, place + 1)))
  number = @all[place].number
  next = storage.read_next(number)
  if next is some(record) and record.size > @all[place].longest and @stretched is none {
    @stretched = DamagedRun { run: number }
  }

  if @find_damage(@all[place], previous, next, room) is some(damage) {
    @damage = damage
    fail damage
  }

  if next is some(record) {
    @all[place].unread_records -= 1
    @all[place].unread_bytes -= record.size
    @is_faithful = proof_only(@is_faithful and record == @all[place].unread[0])
    @all[place].unread = proof_only(@all[place].unread[1..])
  }

  next
}

// Says which run is damaged, if what the store has just read from this one shows that any is.
inline fn Runs.find_damage(
  self,
  run: Run,
  previous: [u8]?,
  next: List<u8>?,
  room: Int,
) -> DamagedRun? {
  this_run = DamagedRun { run: run.number }
  record = next else return if run.unread_records == 0 { none } else { this_run }
  is_early = previous is some(other) and @order.key_in(record).less(@order.key_in(other))
  if is_early or record.size > @longest or not run.could_have_next(record.size) { return this_run }

  // The room was planned from what was written, so it's a stretched run that has used it up.
  if record.size > room { @stretched } else { none }
}

// Whether a record of this length agrees with the counts of what's unread.
fn Run.could_have_next(self, length: Size) -> Bool {
  match @unread_records {
    0 => false
    1 => length == @unread_bytes
    else => length <= @unread_bytes
  }
}

pub fn Runs.discard<S: Store>(edit self, edit storage: S, place: Int) fails S.Failure {
  claim if fails { identical(self, old self) }
  claim identical(self, Runs { ..old self, all: @all, is_only_written: @is_only_written })
    and @all.size == old @all.size
  claim every i, was in old @all {
    identical(@all[i], Run { ..was, is_stored: was.is_stored and not (succeeds and i == place) })
  }

  claim every other: List<u8> { @times_unread(other) == (old self).times_unread(other) }

  storage.discard(@all[place].number)
  @all[place].is_stored = false
  @is_only_written = proof_only(false)
}

pub fn Runs.discard_all<S: Store>(edit self, edit storage: S) fails S.Failure {
  claim if succeeds {
    every run in @all { not run.is_stored }
  }

  claim identical(self, Runs { ..old self, all: @all, is_only_written: @is_only_written })

  for place in 0..@all.size {
    if @all[place].is_stored { @discard(edit storage, place) }
  }
}

// This comes last, once every run has been discarded.
pub fn Runs.discard_leftovers<S: Store>(edit self, edit storage: S) fails S.Failure {
  claim identical(self, Runs { ..old self, may_have_leftovers: fails })

  if @may_have_leftovers { storage.discard_leftovers() }
  @may_have_leftovers = false
}
