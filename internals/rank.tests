import random { Rng }

// A key that parts from this one at any bit, or only in its length.
fn near(edit rng: Rng, key: [u8]) -> List<u8> {
  var other = copy key[..rng.between(0, key.size)]
  if not other.is_empty() and rng.chance(0.7) { other[other.size - 1] ^= u8(1) << rng.below(8) }
  other + List.filled(rng.below(10), [u8(0), 1, 0xff][rng.below(3)])
}

test "ranks never disagree with their keys, whatever the landmark" (seed: u64) {
  var rng = random.new(seed)
  start = rng.bytes(rng.below(70))
  landmark = Landmark.of(near(edit rng, start))
  keys = List.filled_by(40, _ => near(edit rng, start))
  ranks = keys.sorted().map(key => landmark.rank(key))
  expect ranks.is_sorted()
  expect ranks.all(rank => index_of(rank) == 0 and not is_waiting(rank))
}

test "the largest rank doesn't tie with a vacancy" {
  expect not is_tie(Landmark.of("").rank(List.filled(16, u8(0xff))) | waiting_bit, vacant)
}

test "keys that start like the landmark don't tie" {
  prefix = "x".repeat(each(0..=50))
  landmark = Landmark.of("{prefix}55555")
  expect not is_tie(landmark.rank("{prefix}12345"), landmark.rank("{prefix}12346"))
}
