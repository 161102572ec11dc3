// A plain workspace, which searches every record and every hole. It says exactly what the real one
// has to emit and when, so long as no two keys are equal.

import random { Rng }
import workspace { Space, Workspace }

data Span { at: Int, size: Int }
data Held { span: Span, record: List<u8>, key: List<u8>, run: Int }

type Plain {
  capacity: Int,
  key_of: fn([u8]) -> [u8],
  held: List<Held> = [],
  holes: List<Span> = [],  // The first of several that are the same size is the one that's used.
  last_key: List<u8> = [],
  run: Int = 0,
  compactions: Int = 0,
  moved_bytes: Int = 0,
  key_bytes: Int = 0,
}

type Output = List<(Int, List<u8>)>

fn room_for(length: Int) -> Int { max(16, 8 + length.round_up(4)) }

fn Plain.new(capacity: Int, take key_of: fn([u8]) -> [u8]) -> Plain {
  var plain = Plain { capacity, key_of }
  plain.add_hole(plain.start(), plain.end())
  plain
}

fn Plain.start(self) -> Int { 24 * max(2, (@capacity / 16).isqrt()) }
fn Plain.end(self) -> Int { @capacity / 4 * 4 }
fn Plain.hole_bytes(self) -> Int { @holes.sum(hole => hole.size) }

// A hole goes second among those of its size.
fn Plain.add_hole(edit self, at: Int, end: Int) {
  first = @holes.find_where(hole => hole.size == end - at)
  @holes.insert(first.map(i => i + 1) else 0, Span { at, size: end - at })
}

fn Plain.push(edit self, record: [u8], edit output: Output) {
  needed = room_for(record.size)
  while not @holes.any(hole => hole.size >= needed) {
    packed = @held.sum(held => room_for(held.record.size)) + needed
    if 3 * packed <= 2 * (@end() - @start()) { @compact() } else { @emit(edit output) }
  }

  best = @holes.find_min_by(hole => (hole.size < needed, hole.size)) else panic("one fits")
  var span = @holes.remove(best)
  if span.size - needed >= 16 {
    @add_hole(span.at + needed, span.at + span.size)
    span.size = needed
  }

  key = @key_of(record)
  @held.push(Held { span, record, key, run: @run + Int(key < @last_key) })
}

fn Plain.emit(edit self, edit output: Output) {
  first = @held.find_min_by(held => (held.run, held.key[..])) else panic("nothing is held")
  Held { span, record, key, run } = @held.swap_remove(first)
  output.push((run, record))
  @key_bytes += key.size
  @run = run
  @last_key = key

  var at = span.at, end = span.at + span.size
  if @holes.find_where(hole => hole.at + hole.size == at) is some(i) { at = @holes.remove(i).at }
  if @holes.find_where(hole => hole.at == end) is some(i) { end += @holes.remove(i).size }
  @add_hole(at, end)
}

fn Plain.compact(edit self) {
  var at = @start()
  @held.sort_by(held => held.span.at)
  for edit held in @held {
    if held.span.at != at { @moved_bytes += held.record.size }
    held.span = Span { at, size: room_for(held.record.size) }
    at += held.span.size
  }

  @holes.clear()
  @add_hole(at, @end())
  @compactions += 1
}

fn Plain.space(self) -> Space {
  Space {
    record_bytes: @held.sum(held => held.record.size),
    overhead_bytes: @capacity % 4
      + @held.sum(held => room_for(held.record.size) - held.record.size),
    absorbed_bytes: @held.sum(held => held.span.size - room_for(held.record.size)),
    heap_bytes: @start(),
    hole_bytes: @hole_bytes(),
  }
}

type Keys = random | customers | timestamps | falling | long_prefix

// Each key ends with its number, so no two are equal.
fn Keys.key(self, edit rng: Rng, number: Int) -> Text {
  start = match self {
    :random => "{rng.below(1_000_000)}"
    :customers => "customer-{rng.below(500).zero_pad(8)}"
    :timestamps => "2027-01-08T{(9900 + number + rng.below(20)).zero_pad(6)}.000000"
    :falling => (9999 - number).zero_pad(4)
    :long_prefix => "/".repeat(rng.between(54, 70))
  }

  "{if rng.below(20) == 0 { start.first_bytes(2) } else { start }} {number}"
}

fn all_bytes(record: [u8]) -> [u8] { record }
fn up_to_tab(record: [u8]) -> [u8] { record[..record.find_or_end('\t')] }

fn compare(edit rng: Rng, capacity: Int, keys: Keys, records: Int, longest: Int) {
  var plain = Plain.new(capacity, all_bytes), real = Workspace.new(capacity)
  if rng.chance(0.5) {
    plain = Plain.new(capacity, up_to_tab)
    real = Workspace.by_key(capacity, up_to_tab)
  }

  for number in 0..records {
    filler = rng.below(if rng.below(30) == 0 { longest } else { longest / 30 })
    record = concat([keys.key(edit rng, number), "\t", List.filled(filler, u8.wrap(number))])
    var expected = Output(), output = Output()
    plain.push(record, edit expected)
    real.push(record, (run, outgoing) => output.push((run, outgoing)))
    if number == records - 1 or rng.below(records) == 0 {
      expect real.space() == plain.space()
      while not plain.held.is_empty() { plain.emit(edit expected) }
      real.drain((run, outgoing) => output.push((run, outgoing)))
    }

    expect output == expected and real.space().hole_bytes == plain.hole_bytes()
  }

  expect real.stats.compactions == plain.compactions and real.stats.moved_bytes == plain.moved_bytes
  expect real.stats.key_bytes_copied == plain.key_bytes
}

test "a workspace emits what the plain one does, at the same moments" (seed: u64, keys: Keys) {
  var rng = random.new(seed)
  capacity = rng.between(250, 4000)
  compare(edit rng, capacity, keys, records: 200, longest: capacity / 4)
}

test "so does one that holds hundreds of records, some of them kilobytes long" {
  set_time_limit(120s)
  var rng = random.new(1)
  compare(edit rng, 65_536, each(Keys.all), records: 2500, longest: each(300, 6000))
}
