import ../tests/fixtures { records_in }
import ../tests/memory_store { Faltered, MemoryStore }

// Writes one run, has the store read it back as other records, and shows those that get through.
fn read_back(written: Str, stored: Str) -> Text {
  var runs = Runs.new(Order.new(order.whole_record)), seen = List<Text>()
  var storage = MemoryStore {}
  for record in records_in(written) { runs.add(edit storage, 0, record) }
  storage.damage(0, records_in(stored))
  loop {
    next = runs.read_next(edit storage, 0, (seen.last() else "").bytes, 40) catch DamagedRun {
      expect runs.read_next(edit storage, 0, none, 40) fails DamagedRun { run: 0 }
      return "{seen.join(" ")}!"
    }

    record = next else return seen.join(" ")
    seen.push(record.utf8_lossy())
  }
}

test read_back {
  "25 26 27", "25 26 27"    => "25 26 27"
  "25 25 25", "25 25 25"    => "25 25 25"
  "25 26 27", ""            => "!"
  "25 26 27", "25 26"       => "25 26!"
  "25 26 27", "26 25 27"    => "26!"
  "25 26 27", "25 26 27 27" => "25 26 27!"
  "25 26 27", "25 26 277"   => "25 26!"
  "25 26 27", "25 26 3"     => "25 26!"
  "25 26 27", "25 266 3"    => "25!"
  "25 26 27", "25 24 26 27" => "25!"
  "aaa b c", "aaa bbb c"    => "aaa!"
  "aa b c", "aa bb"         => "aa bb!"
}

test "a call that the store fails isn't counted" {
  var runs = Runs.new(Order.new(order.whole_record))
  var storage = MemoryStore { failing_calls: [1, 3, 5] }
  expect runs.add(edit storage, 0, "longer") fails Faltered {}
  expect runs.all.is_empty()
  runs.add(edit storage, 0, "fig")
  expect (runs.written_records, runs.written_bytes, runs.longest) == (1, 3, 3)
  expect runs.read_next(edit storage, 0, none, 40) fails Faltered {}
  expect runs.read_next(edit storage, 0, none, 40) is some(record) and record == "fig"
  expect runs.discard_all(edit storage) fails Faltered {}
  runs.discard_all(edit storage)
  expect storage.unread.is_empty()
}
