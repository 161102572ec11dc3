import random
import ../tests/write_limit { passes, runs_at_once }

test is_crowded {
  64, 96, []                    => false
  64, 96, [2, 2, 40, 2]         => false
  3, 96, [2, 2, 40, 2]          => false
  64, 96, [40, 8, 40, 8]        => false
  4, 96, [40, 8, 1, 40, 8]      => false
  5, 96, [40, 8, 1, 40, 8]      => true
  3, 96, [2, 40, 40, 2, 40]     => true
  2, 96, [90, 90, 90]           => false
  3, 96, [90, 90, 90]           => true
  32, 1 << 20, [32 << 10; 435]  => false
  33, 1 << 20, [32 << 10; 435]  => true
  Int.max_value(), 96, [0; 200] => false
}

// How many runs each merge takes.
fn merge_sizes(width: Width, longests: [Size]) -> List<Int> {
  ends = Plan.new(width, 96, longests).ends
  List.filled_by(ends.size, i => ends[i] - if i == 0 { 0 } else { ends[i - 1] })
}

test merge_sizes {
  2, [0]                              => [1]
  2, [0; 9]                           => [2, 2, 2, 2, 2, 2, 2, 2]
  3, [0; 9]                           => [3, 3, 3, 3]
  3, [0; 10]                          => [2, 3, 3, 3, 3]
  3, [0; 26]                          => [3, 3, 3, 3, 3, 3, 3, 3, 2, 3, 3, 3, 3]
  64, [0; 65]                         => [2, 64]
  Int.max_value(), [0; 1000]          => [1000]
  64, [40; 5]                         => [2, 2, 2, 2]
  64, [40, 40, 40, 2, 2, 2, 2, 2]     => [2, 7]
  64, [2, 2, 2, 2, 2, 2, 2, 2, 2, 95] => [9, 2]
}

// Follows a plan, and returns the most times that a record is written.
fn most_writes(width: Width, longests: [Size]) -> Int {
  var queue = longests.map(longest => (longest, 1))
  for size in merge_sizes(width, longests) {
    (lengths, writes) = (queue[..size].map(run => run.0), queue[..size].map(run => run.1))
    expect size <= width and (size <= 2 or lengths.sum() <= 96)
    if size == queue.size { return writes.sorted()[size - 1] }
    queue = queue[size..] + [(lengths.sorted()[size - 1], writes.sorted()[size - 1] + 1)]
  }

  panic("the last merge takes all that's left")
}

test "no run is written more often than the passes allow" {
  width = each(2..=7)
  for count in 1..=350 {
    expect most_writes(width, List.filled(count, 0)) <= passes(width, count)
  }
}

test "without long records, the first pass leaves a power of the width, and the others are full" {
  width = each(2..=7)
  for count in width + 1..=350 {
    goal = width.pow(passes(width, count) - 1)
    sizes = merge_sizes(width, List.filled(count, 0))
    later = (goal - 1) / (width - 1)
    expect sizes.last_items(later).all(size => size == width)
    expect sizes.size - later == (count - goal).ceil_div(width - 1)
  }
}

test "runs with long records keep to the limits on memory and writing" (seed: u64) {
  var rng = random.new(seed)
  (width, share) = (each(2, 3, 5, 64), each(0.02, 0.2, 0.9))
  longests: List<Size> =
    List.filled_by(rng.between(1, 300), _ => rng.below(if rng.chance(share) { 96 } else { 4 }))
  at_once = runs_at_once(width, 96, longests)
  expect most_writes(width, longests) <= passes(at_once, longests.size)
}
