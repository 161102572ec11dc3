import random

data Held { at: Int, bytes: List<u8> }

// The queue is made for a far smaller region than it's given, so its chains fill the heap and merge
// often.
test "it agrees with a search for the smallest eligible record" (seed: u64) {
  nominal_size = each(64, 400, 6400)
  prefix = each("", "a long shared prefix", "too long for a landmark".repeat(3))
  steps = 300
  var rng = random.new(seed)
  var region = Region { bytes: List.filled(size_for(nominal_size) + 80 * steps, u8(0xff)) }
  var queue = Queue.new(edit region, size_for(nominal_size), Order.new(order.whole_record))
  var held = List<Held>(), last = List<u8>()
  for step in 0..steps {
    // It tends to grow for a hundred steps, and then to shrink.
    if rng.chance(0.02) {
      from = size_for(nominal_size) + 80 * rng.between(step / 2, step)
      queue.settle(edit region)
      queue.forget_from(edit region, from)
      held.retain(record => record.at < from)
    } else if rng.chance(if step < 100 { 0.7 } else { 0.4 }) {
      at = size_for(nominal_size) + 80 * step
      record = concat([prefix, rng.bytes(rng.below(3))])
      queue.settle(edit region)
      block.write_record(edit region, at, record, 0)
      queue.add(edit region, at, queue.rank(record))
      held.push(Held { at, bytes: record })
    } else if held.find_min_by(record => (record.bytes < last, record.bytes[..])) is some(i) {
      first = try queue.first(region)
      due = held[i].bytes
      expect block.record(region, first.at) == due
      expect first.starts_run == (due < last) and first.key_size == due.size
      queue.remove(edit region, first)
      last = held.swap_remove(
        held.find_where(record => record.at == first.at) else panic("not held")
      ).bytes
    } else {
      expect queue.first(region) is none
    }
  }
}
