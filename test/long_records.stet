// Checks that long records don't slow down the short ones that pass by while they're held.

import random
import workspace { Workspace }

const capacity = 16 << 20
const long_bytes = 15 << 20

// The long records come last in order, and are pushed far enough apart to be in different chains.
// The short ones are nearly sorted, and their keys start alike.
fn time_taken(long_count: Int) -> Duration {
  var sorter = Workspace.new(capacity), rng = random.new(1)
  prefix = "/".repeat(64)
  start = Clock.monotonic()
  for number in 0..200_000 {
    if number % 1100 == 0 and number / 1100 < long_count {
      sorter.push("z".repeat(long_bytes / long_count), (_, _) => {})
    }

    sorter.push("{prefix}{(number + rng.below(1000)).zero_pad(9)}", (_, _) => {})
  }

  sorter.drain((_, _) => {})
  Clock.monotonic() - start
}

fn main() -> u8 {
  (alone, together) = (time_taken(0), time_taken(2))
  Console.print("{alone} alone, and {together} with long records")
  u8(Int(together > alone * 10))
}
