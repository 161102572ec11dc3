// Checks that long records don't slow down the short ones that pass by while they're held. A stream
// of both should take about as long as its two parts do alone.

import random { Rng }
import workspace { Workspace }

const capacity = 16 << 20
const short_count = 60_000

// The short records' keys. The first three often tie, each in its own way.
type Keys = long_prefix | repeated | long_middle | rising | falling | random
type Order = whole | to_tab | from_tab

// Where the long records sort among the short ones, and the letter that their keys are made of.
table Place | letter: Str {
  first     | "#"
  middle    | "m"
  last      | "z"
}

// The long records leave `spare` bytes of the capacity.
data Stream { keys: Keys, order: Order, place: Place, longs: Int, spare: Int }

fn Keys.key(self, edit rng: Rng, number: Int) -> Text {
  late = number + rng.below(1000)
  match self {
    :long_prefix => "/".repeat(64) + late.zero_pad(9)
    :repeated => (late / 20).zero_pad(9)
    :long_middle => "{(late / 2000).zero_pad(9)}/a/shared/path/{rng.below(1_000_000)}"
    :rising => late.zero_pad(9)
    :falling => (short_count - number).zero_pad(9)
    :random => "{rng.below(1_000_000_000)}"
  }
}

fn up_to_tab(record: [u8]) -> [u8] { record[..record.find_or_end('\t')] }
fn after_tab(record: [u8]) -> [u8] { record.cut('\t').1 else record }

// The long records are equal, and have their tab near the end. A few short ones start like them,
// and have the same key as what's after it. All of those are pushed far enough apart to be in
// different chains.
fn Stream.time_taken(self, shorts: Int, longs: Int) -> Duration {
  var rng = random.new(1)
  var presorter = match @order {
    :whole => Workspace.new(capacity)
    :to_tab => Workspace.by_key(capacity, up_to_tab)
    :from_tab => Workspace.by_key(capacity, after_tab)
  }

  twin = @place.letter.repeat(64)
  var long = List.filled((capacity - @spare) / @longs - twin.size - 1, twin[0])
  long.extend("\t{twin}")
  start = Clock.monotonic()
  for number in 0..short_count {
    if number % 1100 == 0 and number / 1100 < longs {
      presorter.push(long, (_, _) => {})
    } else if number % 1100 == 0 and number / 1100 < longs + 3 {
      presorter.push(twin, (_, _) => {})
    }

    if number < shorts {
      side = if @place is :middle and rng.chance(0.5) { "y" } else { "" }
      presorter.push(side + @keys.key(edit rng, number), (_, _) => {})
    }
  }

  presorter.drain((_, _) => {})
  Clock.monotonic() - start
}

fn Stream.is_slowed(self, shorts_alone: Duration) -> Bool {
  apart = shorts_alone + @time_taken(0, @longs)
  together = @time_taken(short_count, @longs)
  Console.print("{self}: {apart} apart, {together} together")
  together > apart * 5
}

fn main() -> u8 {
  var status = u8(0)
  for keys in Keys.all {
    for order in Order.all {
      for place in Place.all {
        shorts_alone = Stream { keys, order, place, longs: 1, spare: 0 }.time_taken(short_count, 0)
        for longs in [1, 2, 20] {
          // The second leaves room for the heap and a few hundred short records.
          for spare in [1 << 20, 32 << 10] {
            stream = Stream { keys, order, place, longs, spare }

            // A busy machine can spoil any one timing.
            if [1, 2, 3].all(_ => stream.is_slowed(shorts_alone)) { status = 1 }
          }
        }
      }
    }
  }

  status
}
