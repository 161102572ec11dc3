// Decides which of two heads comes first: by their ranks, or by their keys if those tie.

part of chains

// The one of two leaves whose record comes first.
inline fn Chains.earlier(edit self, region: Region, order: Order, a: u64, b: u64) -> u64 {
  spec is_sound = (old self).can_play(region, order)
    and (old self).field().is_leaf(a)
    and (old self).field().is_leaf(b)
  claim if is_sound { @field().is_earlier(result, a, b) and @has_true_verdicts() }

  proof if is_sound and a != vacant and b != vacant {
    rank.grades_decide(@landmark, @field().entry(a), @field().entry(b), @entrants.run)
  }

  if is_tie(a, b) { @break_tie(region, order, a, b) } else { min(a, b) }
}

// Two records that are shorter than this in all are quick enough to compare again.
const long_tie_bytes = 2048

// A stream may be full of short ties, so this is kept small enough for the compiler to inline.
fn Chains.break_tie(edit self, region: Region, order: Order, a: u64, b: u64) -> u64 {
  claim if (old self).can_break_tie(region, order, a, b) { @has_broken_tie(result, a, b) }

  if a == vacant { return vacant }
  (record_a, record_b) = (@head_record(region, a), @head_record(region, b))
  if record_a.size + record_b.size >= long_tie_bytes { return @break_long_tie(region, order, a, b) }
  if @is_second_earlier(order, record_a, record_b) { b } else { a }
}

// The same, but it remembers the verdict.
fn Chains.break_long_tie(edit self, region: Region, order: Order, a: u64, b: u64) -> u64 {
  claim if (old self).can_break_tie(region, order, a, b) and a != vacant {
    @has_broken_tie(result, a, b)
  }

  if @verdicts.has_beaten(index_of(a), index_of(b)) { return a }
  if @verdicts.has_beaten(index_of(b), index_of(a)) { return b }
  (record_a, record_b) = (@head_record(region, a), @head_record(region, b))
  (winner, loser) = if @is_second_earlier(order, record_a, record_b) { (b, a) } else { (a, b) }
  @verdicts.note(index_of(winner), index_of(loser))
  winner
}

// Compares two heads by their keys, which counts toward moving the landmark.
inline fn Chains.is_second_earlier(edit self, order: Order, first: [u8], second: [u8]) -> Bool {
  @ties += 1
  order.key_in(second).less(order.key_in(first))
}

inline fn Chains.head_record(self, region: Region, leaf: u64) -> [u8] {
  block.record(region, @read_slot(region, index_of(leaf), head))
}
