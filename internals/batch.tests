import random

// These differ at the edges of a rank's words, and only in their length.
const rising: List<Text> = [
  "", "\0", "\0\0", "a", "a\0", "abcdefg", "abcdefgb", "abcdefgc", "abcdefgc\0", "abcdefgca",
  "abcdefgd", "b", "é",
]

// Each batch leaves the next one a landmark.
test "eligible records come first, and then keys decide" (seed: u64) {
  start = entry_size * index_count
  var rng = random.new(seed), order = Order.new(order.whole_record)
  var region = Region { bytes: List.filled(start + 32 * index_count, u8(0xff)) }
  var batch = Batch.new(0, index_count - 1)
  last = rng.below(rising.size)
  block.write_record(edit region, start, rising[last], 0)
  order.note_emitted(region, start)
  order.copy_last_key(edit region)
  batch.note_last_key(rising[last])

  for size in [rng.between(1, 20), rng.between(1, 20), rng.between(250, 260)] {
    picks = List.filled_by(size, _ => rng.below(rising.size))
    for i, pick in picks {
      block.write_record(edit region, start + 32 * i, rising[pick], 0)
      ranked = batch.rank(order, rising[pick])
      expect rank.is_waiting(ranked) == (pick < last)
      _ = batch.add(edit region, order, start + 32 * i, ranked)
    }

    var at = batch.first
    expect batch.link(edit region, order).length == size and batch.is_empty()
    for pick in picks.sorted_by(pick => (pick < last, pick)) {
      expect block.record(region, at) == rising[pick].bytes
      at = block.link(region, at)
    }

    expect at == nowhere
  }
}
