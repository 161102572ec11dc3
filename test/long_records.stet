// Checks that long records don't slow down the short ones that pass by while they're held. A stream
// of both should take about as long as its two parts do alone.

import random { Rng }
import workspace { Workspace }

const capacity = 16 << 20
const long_bytes = 15 << 20
const short_count = 60_000

// The short records' keys. The first three often tie, each in its own way.
type Keys = long_prefix | repeated | long_middle | rising | random
type Order = whole | to_tab

fn Keys.key(self, edit rng: Rng, number: Int) -> Text {
  late = number + rng.below(1000)
  match self {
    :long_prefix => "/".repeat(64) + late.zero_pad(9)
    :repeated => (late / 20).zero_pad(9)
    :long_middle => "{(late / 2000).zero_pad(9)}/a/shared/path/{rng.below(1_000_000)}"
    :rising => late.zero_pad(9)
    :random => "{rng.below(1_000_000_000)}"
  }
}

fn up_to_tab(record: [u8]) -> [u8] { record[..record.find_or_end('\t')] }

// The long records are equal, have no tab and come last in order. They're pushed far enough apart
// to be in different chains.
fn time_taken(keys: Keys, order: Order, shorts: Int, longs: Int) -> Duration {
  var rng = random.new(1)
  var sorter = match order {
    :whole => Workspace.new(capacity)
    :to_tab => Workspace.by_key(capacity, up_to_tab)
  }

  long = List.filled(long_bytes, u8('z'))
  start = Clock.monotonic()
  for number in 0..short_count {
    if number % 1100 == 0 and number / 1100 < longs {
      sorter.push(long[..long_bytes / longs], (_, _) => {})
    }

    if number < shorts {
      sorter.push(keys.key(edit rng, number), (_, _) => {})
    }
  }

  sorter.drain((_, _) => {})
  Clock.monotonic() - start
}

fn is_slowed(keys: Keys, order: Order, longs: Int) -> Bool {
  apart = time_taken(keys, order, short_count, 0) + time_taken(keys, order, 0, longs)
  together = time_taken(keys, order, short_count, longs)
  Console.print("{keys.name}, {order.name}, {longs} long: {apart} apart, {together} together")
  together > apart * 5
}

fn main() -> u8 {
  var status = u8(0)
  for keys in Keys.all {
    for order in Order.all {
      for longs in [1, 2, 20] {
        // A busy machine can spoil any one timing.
        if [1, 2, 3].all(_ => is_slowed(keys, order, longs)) { status = 1 }
      }
    }
  }

  status
}
