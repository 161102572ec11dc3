import random

test bin_of {
  16            => 4
  124           => 31
  128           => 32
  252           => 32
  256           => 33
  2_147_483_644 => 55
}

test "the smallest hole that's large enough is chosen" {
  var region = Region { bytes: List.filled(4000, u8(0)) }, holes = Holes.new()
  expect holes.best_fit(region, 16) is none
  for (at, size) in [(4, 40), (100, 1000), (1200, 600), (2000, 24), (2100, 800)] {
    holes.add(edit region, at, size)
  }

  expect holes.best_fit(region, 16) == 2000
  expect holes.best_fit(region, 40) == 4
  expect holes.best_fit(region, 44) == 1200
  expect holes.best_fit(region, 604) == 2100
  expect holes.best_fit(region, 1004) is none
}

// Each of the cells holds at most one hole. A narrow range of sizes makes long lists, and a wide
// one makes deep trees.
test "it agrees with a search of every hole" (seed: u64) {
  cells = 60
  cell_size = each(32, 160, 1100)
  var rng = random.new(seed), holes = Holes.new(), sizes = Map<Int, Int>()
  var region = Region { bytes: List.filled(word_size + cells * cell_size, u8(0xff)) }
  for _ in 0..300 {
    at = word_size + rng.below(cells) * cell_size
    if sizes.swap_remove(at) is not none {
      holes.remove(edit region, at)
    } else {
      size = rng.between(4, cell_size / word_size) * word_size
      holes.add(edit region, at, size)
      sizes[at] = size
    }

    wanted = rng.between(4, cell_size / word_size) * word_size
    found = holes.best_fit(region, wanted).map(hole => sizes.get(hole) else 0)
    expect found == sizes.values().filter(size => size >= wanted).min()
  }
}
