// What a workspace reports about its use of space.

// How the region's bytes are being used at one moment. The parts add up to its capacity.
pub data Space {
  record_bytes: Int,    // The held records themselves.
  overhead_bytes: Int,  // Their headers and index entries, and padding.
  absorbed_bytes: Int,  // Leftovers that were too small to be holes.
  heap_bytes: Int,
  hole_bytes: Int,
}

// Totals since a workspace was made.
pub type Stats {
  pub readonly capacity: Int,
  pub readonly accepted: Int = 0,
  pub readonly refused: Int = 0,
  pub readonly emitted: Int = 0,
  pub readonly runs: Int = 0,
  pub readonly accepted_bytes: Int = 0,
  pub readonly emitted_bytes: Int = 0,
  pub readonly compactions: Int = 0,
  pub readonly moved_bytes: Int = 0,  // The bytes of records that compactions have moved.
  // The sizes of all the emitted keys, since each is kept until the next is emitted. That's the
  // most that's copied: of several that leave in a row, only the last has to be.
  pub readonly key_bytes_copied: Int = 0,

  // The space is sampled whenever a record is emitted to make room, so the first filling and the
  // final drain don't count.
  samples: Int = 0,
  sampled_record_bytes: i128 = 0,
  sampled_hole_bytes: i128 = 0,
}

pub fn Stats.held(self) -> Int { @accepted - @emitted }
pub fn Stats.held_bytes(self) -> Int { @accepted_bytes - @emitted_bytes }

// The mean share of the region, from 0 to 1, that wasn't holes when room had to be made. It's none
// if that never happened.
pub fn Stats.mean_occupancy(self) -> F64? { 1.0 - try @mean_share(@sampled_hole_bytes) }

// The same for the records' own bytes, without any of what it takes to hold them.
pub fn Stats.mean_payload(self) -> F64? { @mean_share(@sampled_record_bytes) }

fn Stats.mean_share(self, sampled_bytes: i128) -> F64? {
  if @samples == 0 { none } else { F64(sampled_bytes) / F64(@samples) / F64(@capacity) }
}

// Only the workspace can count.

pub fn start(capacity: Int) -> Stats { Stats { capacity } }
pub fn count_refused(edit stats: Stats) { stats.refused += 1 }

pub fn count_accepted(edit stats: Stats, length: Size) {
  stats.accepted += 1
  stats.accepted_bytes += length
}

pub inline fn count_emitted(edit stats: Stats, run: Int, length: Size, key_length: Size) {
  stats.runs = run + 1
  stats.emitted += 1
  stats.emitted_bytes += length
  stats.key_bytes_copied += key_length
}

pub fn count_compaction(edit stats: Stats, moved_bytes: Int) {
  stats.compactions += 1
  stats.moved_bytes += moved_bytes
}

pub fn sample(edit stats: Stats, record_bytes: Int, hole_bytes: Int) {
  stats.samples += 1
  stats.sampled_record_bytes += record_bytes
  stats.sampled_hole_bytes += hole_bytes
}
