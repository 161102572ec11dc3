import random

test "the smallest hole that's large enough is chosen" {
  var region = Region { bytes: List.filled(4000, u8(0)) }, holes = Holes.new()
  expect holes.best_fit(region, 16) is none
  for (at, size) in [(4, 40), (100, 1000), (1200, 600), (2000, 24), (2100, 800)] {
    holes.add(edit region, at, size)
  }

  expect holes.best_fit(region, 16) == 2000
  expect holes.best_fit(region, 40) == 4
  expect holes.best_fit(region, 44) == 1200
  expect holes.best_fit(region, 604) == 2100
  expect holes.best_fit(region, 1004) is none
}

// Each of the cells holds at most one hole. A narrow range of sizes makes long rings if they're
// small, and deep trees if they're large.
test "it agrees with a search of every hole" (seed: u64) {
  cells = 60
  (least, cell_size) = each((16, 32), (16, 160), (16, 1100), (2000, 2200), (16, 9000))
  var rng = random.new(seed), holes = Holes.new(), sizes = Map<Int, Int>()
  var region = Region { bytes: List.filled(word_size + cells * cell_size, u8(0xff)) }
  for _ in 0..300 {
    at = word_size + rng.below(cells) * cell_size
    if sizes.swap_remove(at) is some(size) {
      holes.remove(edit region, at, size)
    } else {
      size = rng.between(least / word_size, cell_size / word_size) * word_size
      holes.add(edit region, at, size)
      sizes[at] = size
    }

    wanted = rng.between(least / word_size, cell_size / word_size) * word_size
    found = holes.best_fit(region, wanted).map(hole => sizes.get(hole) else 0)
    expect found == sizes.values().filter(size => size >= wanted).min()
  }
}
