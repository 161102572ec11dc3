import random { Rng }
import ./tests/fixtures { three_records }

fn add_to_run(edit runs: List<List<Text>>, run: Int, record: [u8]) {
  if run == runs.size { runs.push([]) }
  runs[run].push(record.utf8_lossy())
}

// Presorts the words of a text, and shows the runs with bars between them.
fn presort(take workspace: Workspace, words: Str) -> Text {
  var runs = List<List<Text>>()
  for word in words.words() {
    workspace.push(word, (run, record) => add_to_run(edit runs, run, record))
  }

  workspace.drain((run, record) => add_to_run(edit runs, run, record))
  runs.map(run => run.join(" ")).join(" | ")
}

fn presort_by_threes(words: Str) -> Text { presort(Workspace.new(three_records), words) }

test presort_by_threes {
  ""                  => ""
  "c a b"             => "a b c"
  "a b c d e f g"     => "a b c d e f g"
  "g f e d c b a"     => "e f g | b c d | a"
  "d f b e a g c h"   => "b d e f g h | a c"
  "a a a a a a a"     => "a a a a a a a"
  "abc ab b a abd ab" => "ab abc abd b | a ab"
}

fn column(record: [u8], index: Int) -> [u8] { record.split(',').get(index) else "" }

test "records can be ordered by a key inside them" {
  workspace = Workspace.by_key(three_records, column(_, 1))
  expect presort(workspace, "a,5 b,3 c,4 d,1 e,6 f g,2") == "b,3 c,4 a,5 e,6 | f d,1 g,2"
}

test "a newcomer that needs no room can still join the current run" {
  // The long record leaves room for both b and m, and m is smaller than anything that's still held.
  expect presort_by_threes("kkkkkkkkkkkkkkkkkkkkkkkk z b m") == "kkkkkkkkkkkkkkkkkkkkkkkk m z | b"
}

test "a long newcomer waits for neighboring holes to merge" {
  var workspace = Workspace.new(three_records), emitted = List<Text>()
  (words, expected) = each(("a b c", "a b"), ("a c b", "a b c"))
  for word in words.words() { workspace.push(word, (_, _) => panic("there was room")) }
  workspace.push("more than eight", (_, record) => emitted.push(record.utf8_lossy()))
  expect emitted.join(" ") == expected
}

test "a long newcomer doesn't empty a workspace whose holes are scattered" {
  // There's room for twelve short records, and these leave from every other block.
  var workspace = Workspace.new(288), emitted = List<Text>()
  for word in "a z b y c x d w e v f u".words() {
    workspace.push(word, (_, _) => panic("there was room"))
  }

  workspace.push("more than eight", (_, record) => emitted.push(record.utf8_lossy()))
  expect emitted.join(" ") == "a b c d e f"
  expect workspace.stats.compactions == 1 and workspace.stats.moved_bytes == 6
  expect presort(workspace, "a") == "more than eight u v w x y z | a"
}

test "records that get a little shorter don't keep the old ones' room for good" {
  // Each of the shorter records needs 16 bytes, and absorbs the other 12 of a longer one's block.
  var workspace = Workspace.new(4096)
  for number in 0..2000 {
    filler = if number < 200 { 12 } else { 0 }
    workspace.push(number.zero_pad(8) + "x".repeat(filler), (_, _) => {})
  }

  // They're slid together while 28 longer ones are left, so only those blocks are still passed on.
  expect workspace.stats.compactions == 1 and workspace.space().absorbed_bytes == 28 * 12
  expect workspace.stats.held() == (workspace.arena.size() - 28 * 12) / 16
}

test "a record that's too large is refused at once, and the held ones stay" {
  var workspace = Workspace.new(three_records)
  workspace.push("held", (_, _) => panic("there was room"))
  expect workspace.push(
    "x".repeat(41),
    (_, _) => panic("nothing should be emitted"),
  ) fails TooLarge { size: 41, max_size: 40 }
  expect presort(workspace, "") == "held"
}

test "the longest record is accepted, at any capacity" {
  var workspace = Workspace.new(each(64..300)), sizes = List<Int>()
  longest = workspace.max_record_size()
  for size in [0, longest, longest, 1] {
    workspace.push(List.filled(size, u8(1)), (_, record) => sizes.push(record.size))
  }

  workspace.drain((_, record) => sizes.push(record.size))
  expect longest >= 8 and sizes == [0, longest, longest, 1]
}

data DiskFull {}

test "a failed emit loses nothing, and doesn't use up a run's number" {
  var workspace = Workspace.new(64), runs = List<List<Text>>()
  for word in ["b", "a", "c"] {
    workspace.push(word, (_, _) => fail DiskFull {}) catch DiskFull {
      workspace.push(word, (run, record) => add_to_run(edit runs, run, record))
    }
  }

  expect workspace.drain((_, _) => fail DiskFull {}) fails DiskFull {}
  workspace.drain((run, record) => add_to_run(edit runs, run, record))
  expect runs == [["b"], ["a", "c"]]
}

test "a drained workspace carries on from where it was" {
  var workspace = Workspace.new(three_records), runs = List<List<Text>>()
  for word in ["b", "c", "a"] {
    workspace.push(word, (_, _) => panic("there was room"))
    workspace.drain((run, record) => add_to_run(edit runs, run, record))
  }

  expect runs == [["b", "c"], ["a"]]
}

test "the statistics follow a short stream" {
  var workspace = Workspace.new(three_records + 2)
  for word in ["mmmmmmmmmm", "nnn"] { workspace.push(word, (_, _) => panic("there was room")) }
  workspace.push("x".repeat(41), (_, _) => {}) catch TooLarge {}

  // The blocks need 20 and 16 bytes, and the second absorbs the 12 that are left.
  expect workspace.space() == Space {
    record_bytes: 13,
    overhead_bytes: 25,
    absorbed_bytes: 12,
    heap_bytes: 48,
    hole_bytes: 0,
  }

  expect workspace.stats.runs == 0 and workspace.stats.mean_occupancy() is none

  // This displaces both, so the space is sampled with no holes, and then with one of 20 bytes.
  workspace.push("a".repeat(20), (_, _) => {})
  expect workspace.stats.held() == 1 and workspace.stats.held_bytes() == 20
  workspace.drain((_, _) => {})

  totals = workspace.stats
  expect (totals.accepted, totals.refused, totals.emitted, totals.runs) == (3, 1, 3, 2)
  expect (totals.accepted_bytes, totals.emitted_bytes, totals.key_bytes_copied) == (33, 33, 33)
  expect totals.mean_occupancy() == 1.0 - 10.0 / 98.0 and totals.mean_payload() == 8.0 / 98.0
  expect workspace.space() == Space {
    record_bytes: 0,
    overhead_bytes: 2,
    absorbed_bytes: 0,
    heap_bytes: 48,
    hole_bytes: 48,
  }
}

test "empty records fill the region, though they have no bytes" {
  var workspace = Workspace.new(three_records), runs = List<Int>()
  for _ in 0..10 { workspace.push("", (run, _) => runs.push(run)) }
  expect runs == [0; 7]
  workspace.drain((run, _) => runs.push(run))
  expect runs == [0; 10] and workspace.stats.accepted_bytes == 0
  expect workspace.stats.mean_occupancy() == 1.0 and workspace.stats.mean_payload() == 0.0
}

// Replacement selection done plainly. It knows which record is due, but nothing about space.
type Model {
  key_of: fn([u8]) -> [u8] = all_bytes,
  held: List<List<u8>> = [],
  last_key: List<u8> = [],
  run: Int = 0,
}

fn all_bytes(record: [u8]) -> [u8] { record }
fn second_half(record: [u8]) -> [u8] { record[record.size / 2..] }

fn Model.is_eligible(self, record: [u8]) -> Bool { @key_of(record) >= @last_key }

fn Model.expect_next(edit self, run: Int, record: [u8]) {
  if not @held.any(held => @is_eligible(held)) {
    @run += 1
    @last_key = []
  }

  expect run == @run and @is_eligible(record)
  expect not @held.any(held => @is_eligible(held) and @key_of(held) < @key_of(record))
  _ = @held.swap_remove(@held.find_where(held => held == record) else panic("it wasn't held"))
  @last_key = @key_of(record)
}

fn room_for(length: Int) -> Int { max(16, 8 + length.round_up(4)) }

// Walks the blocks without asking the hole index, checks them against what the workspace reports,
// and returns the sizes of the holes.
fn Workspace.audit(self) -> List<Int> {
  var holes = List<Int>(), at = @arena.start, follows_hole = false
  var record_bytes = 0, overhead_bytes = @region.bytes.size % 4, absorbed_bytes = 0
  while at < @arena.end {
    is_hole = block.is_hole(@region, at)
    size = if is_hole { block.hole_size(@region, at) } else { block.size(@region, at) }
    if is_hole {
      expect not follows_hole
      holes.push(size)
    } else {
      length = block.length(@region, at)
      record_bytes += length
      overhead_bytes += room_for(length) - length
      absorbed_bytes += size - room_for(length)
    }

    follows_hole = is_hole
    at += size
  }

  expect at == @arena.end and @region.bytes.size == @stats.capacity
  (heap_bytes, hole_bytes) = (@arena.start, holes.sum())
  expect @space() == Space { record_bytes, overhead_bytes, absorbed_bytes, heap_bytes, hole_bytes }
  holes
}

// Pushes a record with an `emit` that fails the first time that it's given each outgoing record.
// That shows the region as it was when the workspace chose to emit.
fn Workspace.push_in_steps(edit self, edit model: Model, record: [u8]) {
  var may_emit = false
  loop {
    @push(record, (run, outgoing) => {
      if not may_emit { fail DiskFull {} }
      may_emit = false
      model.expect_next(run, outgoing)
    }) catch DiskFull {
      expect @audit().all(size => size < room_for(record.size))

      // However the rest is wasted, the held records and the newcomer need two thirds of the room.
      needed = model.held.sum(held => room_for(held.size)) + room_for(record.size)
      expect 3 * needed > 2 * @arena.size()
      may_emit = true
      continue
    }

    model.held.push(record)
    return
  }
}

// Most records are short, and a few are near the limit or past it. They're made of few different
// bytes, so that many tie or start alike.
fn uneven_record(edit rng: Rng, limit: Int) -> List<u8> {
  length = match rng.below(100) {
    0 => limit + rng.between(-4, 4)
    1..=8 => rng.below(limit / 3)
    else => rng.below(24)
  }

  var record = List.filled(length, u8(0))
  for _ in 0..min(length, 4) {
    record[rng.below(length)] = [u8(0), 1, 0x80, 0xff][rng.below(4)]
  }

  record
}

test "each record comes out once, in its turn, and only when room is needed" (seed: u64) {
  var rng = random.new(seed), model = Model {}, taken_up = 0
  if each(false, true) { model.key_of = second_half }
  var workspace = Workspace.by_key(rng.between(64, each(300, 2500)), model.key_of)
  limit = workspace.space().hole_bytes - 8
  for _ in 0..250 {
    record = uneven_record(edit rng, limit)
    if record.size > limit {
      expect workspace.push(record, (_, _) => panic("it should be refused")) fails TooLarge { .. }
    } else {
      workspace.push_in_steps(edit model, record)
      taken_up += room_for(record.size)
    }

    expect workspace.stats.held() == model.held.size
    expect workspace.stats.moved_bytes <= 2 * taken_up
  }

  workspace.drain((run, record) => model.expect_next(run, record))
  expect model.held.is_empty() and workspace.stats.runs == model.run + 1
  expect workspace.audit() == [room_for(limit)]
}

test "the region stays well filled when records change from one length to another" (seed: u64) {
  var rng = random.new(seed), model = Model {}
  var workspace = Workspace.new(rng.between(200, 1000))
  for _ in 0..5 {
    length = rng.below(40)
    for _ in 0..60 { workspace.push_in_steps(edit model, rng.bytes(length)) }
  }
}

test "failures of emit don't change what comes out" (seed: u64) {
  var rng = random.new(seed), steady = Workspace.new(1000), faltering = Workspace.new(1000)
  var steady_model = Model {}, faltering_model = Model {}
  for _ in 0..150 {
    record = uneven_record(edit rng, 500)
    steady.push(record, (run, outgoing) => steady_model.expect_next(run, outgoing))
    steady_model.held.push(record)
    faltering.push_in_steps(edit faltering_model, record)
    expect steady_model == faltering_model and steady.stats == faltering.stats
  }
}

// What comes out is proved, but not that the calls return or that their statistics are right. The
// plain workspace can't check those for keys that tie.
test "streams full of ties end, with true statistics and little copying" (seed: u64) {
  set_time_limit(120s)
  var rng = random.new(seed), sizes = List<Int>(), key_bytes = 0, taken_up = 0
  var workspace = Workspace.by_key(rng.between(2000, 30_000), column(_, 0))
  prefix = "/".repeat(each(0, 50, 70))
  (choices, drift) = ([1, 3, 1000][rng.below(3)], rng.between(-1, 1))
  limit = workspace.max_record_size()
  for number in 0..1200 {
    // A key that's cut short is late, and waits for the next run.
    key = "{prefix}{5000 + drift * number / 8 + rng.below(choices)}"
    filler = if rng.below(50) == 0 { rng.below(limit - key.size) } else { rng.below(20) }
    record = concat([key.first_bytes(key.size - Int(rng.chance(0.05))), ",", "x".repeat(filler)])
    workspace.push(record, (_, outgoing) => sizes.push(outgoing.size))
    key_bytes += column(record, 0).size
    taken_up += room_for(record.size)
    expect workspace.stats.moved_bytes <= 2 * taken_up
    if rng.below(40) == 0 { _ = workspace.audit() }
  }

  workspace.drain((_, outgoing) => sizes.push(outgoing.size))
  totals = workspace.stats
  expect sizes.size == 1200 and totals.key_bytes_copied == key_bytes
  expect totals.accepted_bytes == sizes.sum() and totals.emitted_bytes == sizes.sum()
  expect workspace.audit() == [room_for(limit)]
}

// All the ranks tie, so the heap keeps a verdict whenever one of two records is long.
test "long records that start alike come out in their turn" (seed: u64) {
  var rng = random.new(seed), model = Model {}
  var workspace = Workspace.new(rng.between(5000, 30_000))
  for _ in 0..60 {
    filler = [0, 0, 2048, 3000][rng.below(4)]
    record = concat(["/".repeat(64), "{rng.below(20)}", List.filled(filler, u8(rng.below(2)))])
    workspace.push(record, (run, outgoing) => model.expect_next(run, outgoing))
    model.held.push(record)
  }

  workspace.drain((run, record) => model.expect_next(run, record))
  expect model.held.is_empty()
}
