import random { Rng }
import ./tests/fixtures { as_words, countdown, records_in, six_words, three_records }
import ./tests/memory_store { Faltered, MemoryStore }
import ./tests/sorting { finished, retried }
import ./tests/write_limit { passes, runs_at_once }

type TestSorter = Sorter<MemoryStore>

fn sorter_of(records: [List<u8>], width: Width = default_width) -> TestSorter {
  var sorter = Sorter.new(three_records, MemoryStore {}, width)
  for record in records { sorter.push(record) }
  sorter
}

// This also expects the store to end up empty, and the statistics to agree with what it was given.
fn finished_cleanly(edit sorter: TestSorter) -> List<List<u8>> {
  emitted = finished(edit sorter)
  expect sorter.store.unread.is_empty()
  expect sorter.stats().written_records == sorter.store.given.size
  expect sorter.stats().written_bytes == sorter.store.given.sum(record => record.size)
  emitted
}

test "records that all fit are sorted without the store" {
  (words, expected) = each(("pear fig plum", "fig pear plum"), ("", ""))
  var sorter = sorter_of(records_in(words))
  expect as_words(finished_cleanly(edit sorter)) == expected
  sorter.give_up()
  expect sorter.store.calls == 0
}

test "two runs are merged with one write of each record" {
  var sorter = sorter_of(six_words())
  expect as_words(finished_cleanly(edit sorter)) == "apple fig kiwi pear plum quince"
  expect sorter.stats().workspace.runs == 2 and sorter.store.most_writes() == 1
}

test "nine runs are merged within the width" {
  (width, read_at_once, writes) = each((3, 3, 2), (2, 2, 4), (64, 9, 1))
  var sorter = sorter_of(countdown(), width)
  expect finished_cleanly(edit sorter) == countdown().reversed()
  expect sorter.stats().workspace.runs == 9
  expect sorter.store.most_read_at_once == read_at_once and sorter.store.most_writes() == writes
}

test "nine runs of short records are written once" {
  var sorter = sorter_of(countdown())
  expect finished_cleanly(edit sorter) == countdown().reversed()
  expect (sorter.stats().written_records, sorter.stats().written_bytes) == (27, 54)
}

fn giant() -> List<u8> { "z".repeat(40).into_bytes() }

// These make ten runs, and the first has just the giant.
fn giant_and_countdown() -> List<List<u8>> { [giant()] + countdown() }

test "one giant doesn't narrow the merge" {
  (records, run_count) = each((giant_and_countdown(), 10), (countdown() + [giant()], 9))
  var sorter = sorter_of(records, each(64, 10))
  expect finished_cleanly(edit sorter) == countdown().reversed() + [giant()]
  expect sorter.stats().workspace.runs == run_count and sorter.store.most_read_at_once == run_count
  expect (sorter.stats().written_records, sorter.stats().written_bytes) == (28, 94)
}

test "ten runs with a giant take as few passes as the width allows" {
  (width, writes) = each((9, 2), (4, 2), (3, 3), (2, 4))
  var sorter = sorter_of(giant_and_countdown(), width)
  expect finished_cleanly(edit sorter) == countdown().reversed() + [giant()]
  expect sorter.store.most_read_at_once == width and sorter.store.most_writes() == writes
}

test "a giant among a hundred thousand short records" {
  set_time_limit(120s)
  (width, writes) = each((64, 1), (8, 2))
  long = "z".repeat(30_000).into_bytes()
  numbers = List.filled_by(100_000, i => (i + 1).zero_pad(6).into_bytes())
  var sorter = Sorter.new(65536, MemoryStore {}, width)
  for record in [long] + numbers.reversed() { sorter.push(record) }
  expect finished_cleanly(edit sorter) == numbers + [long]
  expect sorter.stats().workspace.runs == 26 and sorter.store.most_writes() == writes
  if width == 64 {
    expect (sorter.stats().written_records, sorter.stats().written_bytes) == (100_001, 630_000)
  }
}

fn after_comma(record: [u8]) -> [u8] { record.cut(',').1 else "" }

test "records can be sorted by a key inside them" {
  var sorter = Sorter.by_key(three_records, after_comma, MemoryStore {})
  for word in "1,d 2,b 3,e 4,a 5,c 6, 4,a".words() { sorter.push(word) }
  expect as_words(finished_cleanly(edit sorter)) == "6, 4,a 4,a 2,b 5,c 1,d 3,e"
}

test "a giant whose key is at its end waits among the other runs' records" {
  var sorter = Sorter.by_key(three_records, after_comma, MemoryStore {})
  records = records_in("{"z".repeat(38)},5 a,9 b,8 c,7 d,6 e,5 f,4 g,3 h,2 i,1")
  for record in records { sorter.push(record) }
  emitted = finished_cleanly(edit sorter)
  expect as_words(emitted.map(record => copy after_comma(record))) == "1 2 3 4 5 5 6 7 8 9"
  expect emitted.sorted() == records.sorted() and sorter.stats().workspace.runs == 3
  expect (sorter.stats().written_records, sorter.stats().written_bytes) == (10, 67)
}

// Three of them wouldn't fit in the capacity, and that limit outranks the width.
test "the longest records are merged two at a time, and a longer one is refused" {
  var sorter = sorter_of([])
  for letter in ["e", "d"] { sorter.push(letter.repeat(40)) }
  calls = sorter.store.calls
  expect sorter.push("x".repeat(41)) fails TooLarge { size: 41, max_size: 40 }
  expect sorter.store.calls == calls and sorter.max_record_size() == 40
  for letter in ["c", "b", "a"] { sorter.push(letter.repeat(40)) }
  expect finished_cleanly(edit sorter) == "abcde".bytes.map(letter => List.filled(40, letter))
  expect (sorter.stats().workspace.runs, sorter.stats().workspace.refused) == (5, 1)
  expect sorter.store.most_read_at_once == 2 and sorter.store.most_writes() == 3
}

// Descending records of three bytes, with a giant at the start, in the middle and near the end.
fn three_giants(short_runs: Int) -> List<List<u8>> {
  var records = List.filled_by(3 * short_runs, i => (900 - i).zero_pad(3).into_bytes())
  for at in [short_runs - 1, short_runs / 2, 0] {
    records.insert(3 * at, "{900 - 3 * at}".pad_end(40, 'z').into_bytes())
  }

  records
}

test "giants that can't all be held are merged with each other first" {
  (width, short_runs) = each((4, 9), (8, 4), (8, 30))
  records = three_giants(short_runs)
  var sorter = sorter_of(records, width)
  expect finished_cleanly(edit sorter) == records.sorted()
  expect sorter.store.most_writes() == 2 and sorter.store.most_held <= three_records
  expect sorter.store.most_read_at_once == min(width, sorter.stats().workspace.runs - 1)
}

test "a damaged run keeps its number when the giants' runs go first" {
  var sorter = sorter_of(three_giants(9), 4)
  run = each(0..sorter.store.run_count - 1)
  sorter.store.damage(run, [])
  for _ in 0..2 {
    expect finished_cleanly(edit sorter) fails DamagedRun { run }
  }

  sorter.store.may_discard_unread = true
  sorter.give_up()
  expect sorter.store.unread.is_empty()
}

test "a damaged run fails the finish, and every retry" {
  var sorter = sorter_of(countdown(), each(3, 64)), emitted = List<List<u8>>()
  sorter.store.damage(0, records_in(each("25 26", "26 25 27", "25 26 27 27", "25 26 277", "")))
  for _ in 0..3 {
    expect sorter.finish(record => emitted.push(record)) fails DamagedRun { run: 0 }
  }

  expect emitted.is_sorted() and sorter.store.unread.has(0)
  sorter.store.may_discard_unread = true
  sorter.give_up()
  expect sorter.store.unread.is_empty()
}

test "a damaged run is named in a merge with a giant" {
  var sorter = sorter_of(giant_and_countdown()), emitted = List<List<u8>>()
  expect as_words(sorter.store.unread[1]) == "25 26 27"
  sorter.store.damage(1, records_in("25 26"))
  for _ in 0..2 {
    expect sorter.finish(record => emitted.push(record)) fails DamagedRun { run: 1 }
  }

  expect emitted == countdown().reversed()[..26]
}

test "a change that keeps a run's order and size isn't caught" {
  words = each("25 26 28", "2 266 27")
  var sorter = sorter_of(giant_and_countdown())
  sorter.store.damage(1, records_in(words))
  expect finished_cleanly(edit sorter)
    == (countdown()[3..] + records_in(words) + [giant()]).sorted()
}

// The runs' longest records take 40 + 7 × 8 bytes, which leaves no room for one to grow. Whether
// it's read first or last, its own run is the one that's named.
test "a record that the store has lengthened can't take the merge past the capacity" {
  run = each(1..=6)
  var sorter = sorter_of([giant()] + countdown()[..21].map(record => record + "......".bytes))
  stored = records_in(as_words(sorter.store.unread[run]))
  sorter.store.damage(run, [stored[0] + ".".bytes, copy stored[1][..7], stored[2]])
  for _ in 0..2 {
    expect sorter.finish(_ => panic("nothing should be emitted")) fails DamagedRun { run }
  }
}

test "a record that's out of order in the last merge isn't emitted" {
  var sorter = sorter_of(records_in("f e d c b a")), emitted = List<List<u8>>()
  sorter.store.damage(0, records_in("e d f"))
  for _ in 0..2 {
    expect sorter.finish(record => emitted.push(record)) fails DamagedRun { run: 0 }
  }

  expect as_words(emitted) == "a b c e"
}

test "no push is accepted once finishing has begun" {
  records = countdown()[..each(3, 27)]
  var sorter = sorter_of(records)
  expect sorter.finish(_ => fail Faltered {}) fails Faltered {}
  expect sorter.push("00") fails Closed {}
  expect finished_cleanly(edit sorter) == records.reversed()
  expect sorter.push("99") fails Closed {}
  expect finished_cleanly(edit sorter).is_empty()
}

test "a sort that was given up can't go on, even if its runs couldn't all be discarded" {
  var sorter = sorter_of(countdown())
  sorter.store.may_discard_unread = true
  sorter.store.failing_calls = [sorter.store.calls + each(1..=8)]
  expect sorter.give_up() fails Faltered {}
  expect sorter.push("00") fails Closed {}
  expect sorter.finish(_ => panic("nothing should be emitted")) fails Closed {}
  sorter.give_up()
  expect sorter.store.unread.is_empty() and sorter.stats().workspace.accepted == 27
}

// The countdown with a width of 2 takes 87 adds, 103 reads and 16 discards, and then 27 emits.
const store_calls = 206

fn emit_unless_due(edit emitted: List<List<u8>>, edit calls_left: Int, record: [u8]) {
  calls_left -= 1
  if calls_left == 0 { fail Faltered {} }
  emitted.push(record)
}

test "whichever call fails, it can be made again" {
  // With the giant and a width of 64, it's 28 adds, 38 reads and 10 discards.
  (records, width, calls, writes) =
    each((countdown(), 2, store_calls, 87), (giant_and_countdown(), 64, 76, 28))
  for failing in 1..=calls + records.size {
    var sorter = Sorter.new(three_records, MemoryStore { failing_calls: [failing] }, width)
    var emitted = List<List<u8>>(), emits_left = failing - calls, failures = 0
    for record in records {
      sorter.push(record) catch Faltered {
        failures += 1
        sorter.push(record)
      }
    }

    sorter.finish(record => emit_unless_due(edit emitted, edit emits_left, record)) catch Faltered {
      failures += 1
      emitted.append(finished_cleanly(edit sorter))
    }

    expect failures == 1
      and emitted == records.sorted()
      and sorter.store.calls == calls + Int(failing <= calls)
    expect sorter.store.unread.is_empty() and sorter.stats().written_records == writes
  }
}

test "whichever call fails, giving up empties the store" {
  for failing in 1..=store_calls + 27 {
    var sorter = Sorter.new(three_records, MemoryStore { failing_calls: [failing] }, 2)
    var emitted = List<List<u8>>(), emits_left = failing - store_calls
    {
      for record in countdown() { sorter.push(record) }
      sorter.finish(record => emit_unless_due(edit emitted, edit emits_left, record))
    } catch Faltered {
      sorter.store.may_discard_unread = true
      sorter.give_up()
    }

    expect sorter.stage is :given_up(_) and sorter.store.unread.is_empty()
  }
}

// This store has no `discard_leftovers`, and refuses to discard a run that it never began.
test "a store isn't asked about a run whose first record it refused" {
  var sorter = Sorter.new(three_records, MemoryStore { failing_calls: [1] })
  for word in "c b a".words() { sorter.push(word) }
  expect sorter.push("d") fails Faltered {}
  if each(true, false) {
    sorter.give_up()
  } else {
    expect as_words(finished_cleanly(edit sorter)) == "a b c"
  }

  expect sorter.store.calls == 1
}

// A store that has a `discard_leftovers`, and notes all of its calls.
data NotingStore { runs: MemoryStore, calls: List<Text> = [] }

NotingStore is Store {
  fn add(edit self, run: Int, record: [u8]) fails Faltered {
    @calls.push("add {run}")
    @runs.add(run, record)
  }

  fn read_next(edit self, run: Int) -> List<u8>? fails Faltered {
    @calls.push("read_next {run}")
    @runs.read_next(run)
  }

  fn discard(edit self, run: Int) fails Faltered {
    @calls.push("discard {run}")
    @runs.discard(run)
  }

  fn discard_leftovers(edit self) fails Faltered { @calls.push("discard_leftovers") }
}

fn sort_six_words(does_first_add_fail: Bool) -> Sorter<NotingStore> {
  runs = MemoryStore { failing_calls: if does_first_add_fail { [1] } else { [] } }
  var sorter = Sorter.new(three_records, NotingStore { runs })
  for word in six_words() {
    if does_first_add_fail and word == "apple" { expect sorter.push(word) fails Faltered {} }
    sorter.push(word)
  }

  expect as_words(finished(edit sorter)) == "apple fig kiwi pear plum quince"
  sorter
}

test "leftovers are only discarded if an add failed, and then once, after the runs" {
  did_add_fail = each(false, true)
  calls = sort_six_words(did_add_fail).store.calls
  expect calls.has("discard 0") and calls.has("discard 1")
  expect calls.count(call => call == "discard_leftovers") == Int(did_add_fail)
  expect (calls.last() == "discard_leftovers") == did_add_fail
}

test "a finished sort can be finished again and given up, without calling the store" {
  var sorter = sort_six_words(does_first_add_fail: each(false, true))
  sorter.store.calls.clear()
  sorter.finish(_ => panic("nothing should be emitted"))
  sorter.give_up()
  expect sorter.finish(_ => panic("nothing should be emitted")) fails Closed {}
  expect sorter.store.calls.is_empty()
  totals = sorter.stats()
  expect (totals.workspace.accepted, totals.written_records, totals.written_bytes) == (6, 6, 26)
}

// They're made of few different bytes, so that many keys tie or start alike. Each record has its
// number before the comma, which tells its writes from any other's.
fn uneven_record(edit rng: Rng, number: Int, longest: Int) -> List<u8> {
  var key = List.filled(rng.below(if rng.chance(0.1) { longest } else { 4 }), u8(0))
  for _ in 0..min(key.size, 3) {
    key[rng.below(key.size)] = [u8(0), 1, 0x80, 0xff][rng.below(4)]
  }

  concat(["{number},", key])
}

// Notes the length of each run's longest record.
fn measure(edit longests: Map<Int, Size>, run: Int, record: [u8]) {
  longests[run] = max(longests.get(run) else 0, record.size)
}

test "any stream is sorted within the limits, however many calls fail" (seed: u64) {
  var rng = random.new(seed)
  (capacity, width) = (rng.between(64, 400), [2, 3, 4, 64][rng.below(4)])
  failing_calls = List.filled_by(rng.below(60), _ => rng.between(1, 600))
  var sorter = Sorter.by_key(capacity, after_comma, MemoryStore { failing_calls }, width)
  var alone = Workspace.by_key(capacity, after_comma), accepted = List<List<u8>>(), failures = 0
  var longests = Map<Int, Size>()
  longest = rng.between(1, alone.max_record_size() + 10)
  for number in 0..rng.below(each(12, 200)) {
    record = uneven_record(edit rng, number, longest)
    alone.push(record, (run, outgoing) => measure(edit longests, run, outgoing)) catch TooLarge {
      expect sorter.push(record) fails TooLarge { .. }
      continue
    }

    failures += retried(() => sorter.push(record))
    accepted.push(record)
  }

  all_fit = alone.stats.emitted == 0
  alone.drain((run, outgoing) => measure(edit longests, run, outgoing))
  var emitted = List<List<u8>>(), failed_emits = 0
  failures += retried(() => {
    // Each failure gives a look at what the merge holds.
    if sorter.stage is :merging(_, merger) {
      expect merger.heads.size <= 2
        or merger.heads.groups.flatten().sum(head => head.record.size) <= capacity
    }

    sorter.finish(record => {
      if rng.chance(0.2) {
        failed_emits += 1
        fail Faltered {}
      }

      emitted.push(record)
    })
  })

  expect emitted.sorted() == accepted.sorted()
  expect emitted.map(record => copy after_comma(record)).is_sorted()
  expect failures == failed_emits + Set.of(failing_calls).count(call => call <= sorter.store.calls)
  expect finished_cleanly(edit sorter).is_empty() and sorter.stats().workspace == alone.stats

  at_once = runs_at_once(width, capacity, longests.values())
  longest_accepted = accepted.map(record => record.size).max() else 0
  expect at_once >= min(width, capacity / (longest_accepted + 16))
  expect sorter.store.most_writes() <= passes(at_once, alone.stats.runs)
  expect all_fit or min(at_once, alone.stats.runs) <= sorter.store.most_read_at_once <= width
  expect (sorter.store.calls == 0) == all_fit and sorter.store.most_held <= capacity
}
