import ./tests/memory_store {
  Faltered, MemoryStore, as_words, countdown, records_in, three_records,
}

type TestSorter = Sorter<MemoryStore>

fn sorter_of(records: [List<u8>], width: Width = default_width) -> TestSorter {
  var sorter = Sorter.new(three_records, MemoryStore {}, width)
  for record in records { sorter.push(record) }
  sorter
}

fn finished(edit sorter: TestSorter) -> List<List<u8>> {
  var emitted = List<List<u8>>()
  sorter.finish(record => emitted.push(record))
  expect sorter.store.unread.is_empty()
  expect sorter.stats().written_records == sorter.store.given.size
  expect sorter.stats().written_bytes == sorter.store.given.sum(record => record.size)
  emitted
}

test "records that all fit are sorted without the store" {
  (words, expected) = each(("pear fig plum", "fig pear plum"), ("", ""))
  var sorter = sorter_of(records_in(words))
  expect as_words(finished(edit sorter)) == expected
  sorter.give_up()
  expect sorter.store.calls == 0
}

test "two runs are merged with one write of each record" {
  var sorter = sorter_of(records_in("pear fig plum apple quince kiwi"))
  expect as_words(finished(edit sorter)) == "apple fig kiwi pear plum quince"
  expect sorter.stats().workspace.runs == 2 and sorter.store.most_writes() == 1
}

test "nine runs are merged within the width" {
  (width, read_at_once, writes) = each((3, 3, 2), (2, 2, 4), (64, 5, 2))
  var sorter = sorter_of(countdown(), width)
  expect finished(edit sorter) == countdown().reversed()
  expect sorter.stats().workspace.runs == 9
  expect sorter.store.most_read_at_once == read_at_once and sorter.store.most_writes() == writes
}

fn after_comma(record: [u8]) -> [u8] { record.cut(',').1 else "" }

test "records can be sorted by a key inside them" {
  var sorter = Sorter.by_key(three_records, after_comma, MemoryStore {})
  for word in "1,d 2,b 3,e 4,a 5,c 6, 4,a".words() { sorter.push(word) }
  expect as_words(finished(edit sorter)) == "6, 4,a 4,a 2,b 5,c 1,d 3,e"
}

test "the longest records are merged two at a time, and a longer one is refused" {
  var sorter = sorter_of([])
  for letter in ["e", "d"] { sorter.push(letter.repeat(40)) }
  calls = sorter.store.calls
  expect sorter.push("x".repeat(41)) fails TooLarge { size: 41, max_size: 40 }
  expect sorter.store.calls == calls and sorter.max_record_size() == 40
  for letter in ["c", "b", "a"] { sorter.push(letter.repeat(40)) }
  expect finished(edit sorter) == "abcde".bytes.map(letter => List.filled(40, letter))
  expect (sorter.stats().workspace.runs, sorter.stats().workspace.refused) == (5, 1)
  expect sorter.store.most_read_at_once == 2 and sorter.store.most_writes() == 3
}

test "a damaged run fails the finish, and every retry" {
  var sorter = sorter_of(countdown(), each(3, 64)), emitted = List<List<u8>>()
  sorter.store.first_run_reads_as = each("25 26", "26 25 27", "25 26 27 27", "25 26 277", "")
  for _ in 0..3 {
    expect sorter.finish(record => emitted.push(record)) fails DamagedRun { run: 0 }
  }

  expect emitted.is_sorted() and sorter.store.unread.has(0)
  sorter.store.may_discard_unread = true
  sorter.give_up()
  expect sorter.store.unread.is_empty()
}

test "a record that's out of order in the last merge isn't emitted" {
  var sorter = sorter_of(records_in("f e d c b a")), emitted = List<List<u8>>()
  sorter.store.first_run_reads_as = "e d f"
  for _ in 0..2 {
    expect sorter.finish(record => emitted.push(record)) fails DamagedRun { run: 0 }
  }

  expect as_words(emitted) == "a b c e"
}

test "no push is accepted once finishing has begun" {
  records = countdown()[..each(3, 27)]
  var sorter = sorter_of(records)
  expect sorter.finish(_ => fail Faltered {}) fails Faltered {}
  expect sorter.push("00") fails Closed {}
  expect finished(edit sorter) == records.reversed()
  expect sorter.push("99") fails Closed {}
  expect finished(edit sorter).is_empty()
}

test "a sort that was given up can't go on, even if its runs couldn't all be discarded" {
  var sorter = sorter_of(countdown())
  sorter.store.may_discard_unread = true
  sorter.store.failing_calls = [sorter.store.calls + each(1..=8)]
  expect sorter.give_up() fails Faltered {}
  expect sorter.push("00") fails Closed {}
  expect sorter.finish(_ => panic("nothing should be emitted")) fails Closed {}
  sorter.give_up()
  expect sorter.store.unread.is_empty() and sorter.stats().workspace.accepted == 27
}

// The countdown with a width of 2 takes 87 adds, 103 reads and 16 discards, and then 27 emits.
const store_calls = 206

fn emit_unless_due(edit emitted: List<List<u8>>, edit calls_left: Int, record: [u8]) {
  calls_left -= 1
  if calls_left == 0 { fail Faltered {} }
  emitted.push(record)
}

test "whichever call fails, it can be made again" {
  for failing in 1..=store_calls + 27 {
    var sorter = Sorter.new(three_records, MemoryStore { failing_calls: [failing] }, 2)
    var emitted = List<List<u8>>(), emits_left = failing - store_calls, failures = 0
    for record in countdown() {
      sorter.push(record) catch Faltered {
        failures += 1
        sorter.push(record)
      }
    }

    sorter.finish(record => emit_unless_due(edit emitted, edit emits_left, record)) catch Faltered {
      failures += 1
      emitted.append(finished(edit sorter))
    }

    expect failures == 1 and emitted == countdown().reversed()
    expect sorter.store.unread.is_empty() and sorter.stats().written_records == 87
  }
}

test "whichever call fails, giving up empties the store" {
  for failing in 1..=store_calls + 27 {
    var sorter = Sorter.new(three_records, MemoryStore { failing_calls: [failing] }, 2)
    var emitted = List<List<u8>>(), emits_left = failing - store_calls
    {
      for record in countdown() { sorter.push(record) }
      sorter.finish(record => emit_unless_due(edit emitted, edit emits_left, record))
    } catch Faltered {
      sorter.store.may_discard_unread = true
      sorter.give_up()
    }

    expect sorter.stage is :given_up(_) and sorter.store.unread.is_empty()
  }
}
