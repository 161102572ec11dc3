import random

fn added(edit heads: Heads, record: [u8]) {
  heads.add(Order.new(order.whole_record), Box.of(Head { run: 0, rank: 0, record }))
}

// There are enough for several groups, which are split and then emptied. With a prefix, their ranks
// all tie.
test "the smallest of many heads is always the one that's removed" {
  (prefix, choices) = (each("", "/".repeat(64)), each(1, 5, 100_000))
  var rng = random.new(1), heads = Heads.new(), model = List<List<u8>>()
  for step in 0..5000 {
    if model.is_empty() or rng.chance(if step < 2000 { 0.8 } else { 0.25 }) {
      record = concat([prefix, "{rng.below(choices)}"])
      added(edit heads, record)
      model.insert(model.partition_point(other => other < record), record)
    } else {
      expect heads.smallest().record == model[0]
      expect heads.remove_smallest().record == model.remove(0)
    }

    expect heads.size == model.size
    if step == 2000 { expect heads.groups.size > 4 }
  }
}
