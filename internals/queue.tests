import random

// The queue is made for a far smaller region than it's given, so its chains fill the heap and merge
// often.
test "it agrees with a search for the smallest eligible record" (seed: u64) {
  nominal_size = each(64, 400, 6400)
  prefix = each("", "a long shared prefix", "too long for a landmark".repeat(3))
  steps = 300
  var rng = random.new(seed)
  var region = Region { bytes: List.filled(size_for(nominal_size) + 80 * steps, u8(0xff)) }
  var queue = Queue.new(edit region, size_for(nominal_size), Order.new(order.whole_record))
  var held = List<List<u8>>(), last = List<u8>()
  for step in 0..steps {
    // It tends to grow for a hundred steps, and then to shrink.
    if rng.chance(if step < 100 { 0.7 } else { 0.4 }) {
      at = size_for(nominal_size) + 80 * step
      record = concat([prefix, rng.bytes(rng.below(3))])
      queue.settle(edit region)
      block.write_record(edit region, at, record, 0)
      queue.add(edit region, at, queue.rank(record))
      held.push(record)
    } else if held.find_min_by(record => (record < last, record[..])) is some(i) {
      first = try queue.first(region)
      expect block.record(region, first.at) == held[i]
      expect first.starts_run == (held[i] < last) and first.key_size == held[i].size
      queue.remove(edit region, first)
      last = held.swap_remove(i)
    } else {
      expect queue.first(region) is none
    }
  }
}
