import random

fn Arena.insert(edit self, edit region: Region, record: [u8]) -> Int? {
  hole = try @find_hole(region, record.size)
  @place(edit region, hole, record, proof_only(Entry { bytes: record, key: [], run: 0 }))
  hole
}

test "a freed record merges with the holes on both sides" {
  var region = Region { bytes: List.filled(64, u8(0)) }, arena = Arena.new(edit region, 4, 64)
  for at in [4, 24, 44] { expect arena.insert(edit region, "twelve bytes") == at }
  expect arena.insert(edit region, "") is none

  arena.free(edit region, 4)
  arena.free(edit region, 44)
  expect arena.hole_bytes == 40 and arena.find_hole(region, 13) is none
  arena.free(edit region, 24)
  expect arena.find_hole(region, 52) == 4
}

test "a leftover is absorbed if it's too small to be a hole, and is given back later" {
  var region = Region { bytes: List.filled(64, u8(0)) }, arena = Arena.new(edit region, 4, 64)
  (length, left) = each((36, 16), (37, 0), (52, 0))
  expect arena.insert(edit region, List.filled(length, u8(7))) == 4
  expect arena.hole_bytes == left
  arena.free(edit region, 4)
  expect arena.hole_bytes == 60
}

test "compacting slides the records together, and gives back what they absorbed" {
  var region = Region { bytes: List.filled(80, u8(0)) }, arena = Arena.new(edit region, 4, 80)
  for (word, at) in [("stays", 4), ("leaves", 20), ("moves", 36), ("absorbs", 52)] {
    expect arena.insert(edit region, word) == at
  }

  block.set_link(edit region, 4, 36)
  arena.free(edit region, 20)
  expect arena.hole_bytes == 16 and arena.absorbed_bytes == 12

  var settled = List<Text>(), sweep = arena.start_sweep(region, 4)
  while arena.slide_next(edit region, edit sweep) is some(at) {
    expect block.link(region, at) == block.nowhere and not block.follows_hole(region, at)
    settled.push("{block.record(region, at).utf8_lossy()} at {at}")
  }

  arena.finish_sweep(edit region, sweep)
  expect settled == ["stays at 4", "moves at 20", "absorbs at 36"] and sweep.moved_bytes == 12
  expect arena.hole_bytes == 28 and arena.absorbed_bytes == 0
  expect arena.find_hole(region, 0) == 52 and arena.find_hole(region, 20) == 52
}

// The model keeps no holes. It works them out as the gaps between its records, so they're always
// merged.
data Placed { at: Int, size: Int, bytes: List<u8> }

fn gaps_between(records: [Placed], start: Int, end: Int) -> Map<Int, Int> {
  var gaps = Map<Int, Int>(), at = start
  for record in records.sorted_by(record => record.at) {
    if record.at > at { gaps[at] = record.at - at }
    at = record.at + record.size
  }

  if end > at { gaps[at] = end - at }
  gaps
}

test "each record goes in a smallest gap that holds it, and stays intact" (seed: u64) {
  longest = each(30, 500)
  var rng = random.new(seed), placed = List<Placed>()
  var region = Region { bytes: List.filled(longest * 12, u8(0xff)) }
  var arena = Arena.new(edit region, 8, region.bytes.size)
  for _ in 0..150 {
    gaps = gaps_between(placed, 8, region.bytes.size)
    expect arena.hole_bytes == gaps.values().sum()

    bytes = rng.bytes(rng.below(longest))
    needed = max(16, 8 + bytes.size.round_up(4))
    best = gaps.values().filter(size => size >= needed).min()
    if arena.insert(edit region, bytes) is some(at) {
      gap = try gaps.get(at)
      expect best == gap
      placed.push(Placed { at, size: if gap - needed < 16 { gap } else { needed }, bytes })
    } else {
      expect best is none
      for _ in 0..rng.between(1, min(4, placed.size)) {
        record = placed.swap_remove(rng.below(placed.size))
        expect block.record(region, record.at) == record.bytes
        arena.free(edit region, record.at)
      }
    }
  }

  expect placed.all(record => block.record(region, record.at) == record.bytes)
  expect region.bytes[..8].all(byte => byte == 0xff)
}

test "a freed record can still be read, and its hole is none the worse" {
  (length, gap) = (each(0..40), each(0, 4, 12, 16, 5000))
  record = List.filled_by(length, i => u8(i + 1))
  end = 4 + block.size_for(length) + gap
  var region = Region { bytes: List.filled(end, u8(0)) }, arena = Arena.new(edit region, 4, end)
  expect arena.insert(edit region, record) == 4
  remains = block.remains(region, 4)
  arena.free(edit region, 4)

  var seen = List<u8>()
  before = copy region.bytes
  block.read_remains(edit region, remains, bytes => seen.extend(bytes))
  expect seen == record and region.bytes == before
}
