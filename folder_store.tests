import random
import system { FakeDisk }
import tasks
import ./sorter { Sorter }
import ./tests/fixtures { as_words, countdown, six_words, three_records }
import ./tests/sorting { finished, retried }

fn disk_with_a_file() -> FakeDisk {
  var disk = FakeDisk.new()
  disk.files["runs/run-0"] = "someone else's"
  disk
}

with Fs, Disk, FileInfo, FileControl = disk_with_a_file()

fn new_store() -> FolderStore { FolderStore.new(grants.writable("runs")) }

fn is_as_found() -> Bool {
  io.list_names("runs").size == 1
    and io.read("runs/run-0") == "someone else's"
    and Fs.open_count() == 0
}

fn read_all(edit runs: FolderStore, run: Int) -> List<List<u8>> {
  var records = List<List<u8>>()
  while runs.read_next(run) is some(record) { records.push(record) }
  records
}

test "two sorters share a folder, and leave it as they found it" {
  var first = Sorter.new(three_records, new_store(), 2)
  var second = Sorter.new(three_records, new_store(), 2)
  odd: List<List<u8>> = ["z", [255], "a\nb", [0], [], "a"]
  for turn, record in countdown() {
    first.push(record)
    if odd.get(turn) is some(other) { second.push(other) }
  }

  expected: List<List<u8>> = [[], [0], "a", "a\nb", "z", [255]]
  expect finished(edit first) == countdown().reversed()
  expect finished(edit second) == expected
  expect is_as_found()
}

test "a push fails if the folder is missing, and can be made again once it's there" {
  var sorter = Sorter.new(three_records, FolderStore.new(grants.writable("later")))
  for word in six_words()[..3] { sorter.push(word) }
  var message = ""
  sorter.push("apple") catch io.Error(e) { message = "{e}" }
  expect message.contains("no such file or folder")

  io.make_folders("later")
  for word in six_words()[3..] { sorter.push(word) }
  expect as_words(finished(edit sorter)) == "apple fig kiwi pear plum quince"
  expect io.list_names("later").is_empty()
}

test "a task that's past its deadline can give up, but only as a cleanup" {
  var sorter = Sorter.new(three_records, new_store())
  _ = tasks.within(1s, () => {
    for word in six_words() { sorter.push(word) }
    expect tasks.sleep(2s) is :timed_out
    expect finished(edit sorter) fails io.Error { .. }
    if each(false, true) { expect sorter.give_up() fails io.Error { .. } }
    as_cleanup(() => sorter.give_up())
  })

  expect is_as_found()
}

test "a name that's taken is passed over" {
  var first = new_store(), second = new_store()
  for _ in 0..2 { Random.below.answer_next(7) }
  first.add(0, "first")
  second.add(0, "second")
  expect (first.files[0].tag, second.files[0].tag) == (7, 8)
  second.discard(0)
  expect read_all(edit first, 0) == [copy "first".bytes]
}

test "records of about a buffer's size read back, wherever they start" {
  var runs = new_store()
  sizes = [each(0, 1, buffer_size - 6), buffer_size + each(-9..=1), 0, 3 * buffer_size, 1]
  records = sizes.map(size => List.filled(size, u8.wrap(size)))
  for record in records { runs.add(0, record) }
  expect read_all(edit runs, 0) == records
}

test "a long record that doesn't fit on the disk leaves nothing of itself" {
  var runs = new_store()
  long = List.filled(2 * buffer_size, u8(1))
  Fs.free_bytes = each(0, 2, buffer_size)
  expect runs.add(0, long) fails io.Error { reason: :full, .. }
  expect is_as_found()

  Fs.free_bytes = 3 * buffer_size
  runs.add(0, long)
  before = copy Fs.files
  expect runs.add(0, long) fails io.Error { reason: :full, .. }
  expect Fs.files == before
  runs.add(0, "short")
  expect read_all(edit runs, 0) == [long, copy "short".bytes]
}

test "a sort that fills the disk can carry on once there's room, or be given up" {
  gives_up = each(false, true)
  for room in 0..27 * 6 {
    var sorter = Sorter.new(three_records, new_store(), 2), pushed = 0
    Fs.free_bytes = room
    {
      for record in countdown() {
        sorter.push(record)
        pushed += 1
      }

      sorter.finish(_ => panic("there's no room for the runs"))
    } catch io.Error { reason: :full, .. } {}

    if gives_up {
      sorter.give_up()
    } else {
      Fs.free_bytes = 1000
      for record in countdown()[pushed..] { sorter.push(record) }
      expect finished(edit sorter) == countdown().reversed()
    }

    expect is_as_found()
  }
}

test "whichever file call fails, a retry loses and repeats nothing" (seed: u64) {
  var rng = random.new(seed), sorter = Sorter.new(100_000, new_store(), 2)
  records = List.filled_by(12, i => List.filled([3, 40_000, 70_000][rng.below(3)], u8(20 - i)))
  Fs.failing_calls = List.filled_by(8, _ => rng.below(25))
  var pushed = 0, emitted = List<List<u8>>()
  for _ in 0..=8 {
    {
      while pushed < records.size {
        sorter.push(records[pushed])
        pushed += 1
      }

      sorter.finish(record => emitted.push(record))
    } catch io.Error {}
  }

  Fs.failing_calls = []  // Any that are left over would fail the look at the folder.
  expect emitted == records.reversed() and is_as_found()
}

test "a file that was cut, lengthened or given a wrong length fails the finish" {
  var sorter = Sorter.new(three_records, new_store(), 3)
  for record in countdown() { sorter.push(record) }
  path = "runs/{sorter.store.files[1].name()}"
  bytes = copy Fs.files[path]
  Fs.files[path] = each(bytes[..each(0..18)].list(), bytes + bytes, bytes + [0], [255] + bytes[1..])
  for _ in 0..2 { expect finished(edit sorter) fails DamagedRun { run: 1 } }
  sorter.give_up()
  expect is_as_found()
}

fn letters(letter: u8) -> List<u8> { List.filled(120_000, letter) }

test "a push that failed on a full disk can be skipped" {
  var sorter = Sorter.new(200_000, new_store())
  for letter in "na".bytes { sorter.push(letters(letter)) }
  Fs.free_bytes = 0
  expect sorter.push(letters('b')) fails io.Error { reason: :full, .. }
  Fs.free_bytes = 1_000_000
  sorter.push("z")
  expect finished(edit sorter) == [letters('a'), letters('n'), copy "z".bytes]
  expect is_as_found()
}

// Finishes or gives up, as often as it takes.
fn expect_to_end(edit sorter: Sorter<FolderStore>, accepted: [List<u8>], gives_up: Bool) {
  var emitted = List<List<u8>>()
  if gives_up {
    _ = retried(() => sorter.give_up())
  } else {
    _ = retried(() => sorter.finish(record => emitted.push(record)))
    expect emitted == accepted.sorted()
  }
}

// Lets some calls to the disk work, and then fails the next few.
fn outage(working: Int, failing: Int) -> List<Int> { [working] + List.filled(failing - 1, 0) }

test "wherever an outage begins, skipping the failed pushes loses no other, and leaves no file" {
  set_time_limit(120s)
  (capacity, records) =
    each((200_000, "nab".bytes.map(letters) + [copy "z".bytes]), (three_records, countdown()))
  (failing, gives_up) = (each(1..=4), each(false, true))
  var working = 0
  loop {
    var sorter = Sorter.new(capacity, new_store()), accepted = List<List<u8>>()
    Fs.failing_calls = outage(working, failing)
    for record in records {
      sorter.push(record) catch io.Error { continue }
      accepted.push(record)
    }

    expect_to_end(edit sorter, accepted, gives_up)
    did_outage_begin = Fs.failing_calls.size < failing
    Fs.failing_calls = []
    expect is_as_found()
    if not did_outage_begin { break }
    working += 1
  }
}

// Some records fill the workspace or the store's buffer, and others fit in what those leave.
test "whatever fails and whatever follows, no record is lost and no file is left" (seed: u64) {
  var rng = random.new(seed), accepted = List<List<u8>>()
  (capacity, sizes) = each((three_records, [1, 1, 24]), (100_000, [1, 40_000, 70_000]))
  var sorter = Sorter.new(capacity, new_store(), rng.between(2, 4))
  for _ in 0..rng.below(25) {
    record = List.filled(sizes[rng.below(3)], u8(rng.below(8)))
    Fs.failing_calls = if rng.chance(0.4) { outage(rng.below(10), rng.between(1, 4)) } else { [] }
    Fs.free_bytes = if rng.chance(0.2) { rng.below(capacity) } else { 1 << 30 }
    for _ in 0..rng.between(1, 2) {
      sorter.push(record) catch io.Error { continue }
      accepted.push(record)
      break
    }
  }

  Fs.free_bytes = 1 << 30
  Fs.failing_calls = [1, 2, 3].flat_map(_ => outage(rng.below(30), rng.between(1, 4)))
  expect_to_end(edit sorter, accepted, gives_up: rng.chance(0.2))
  Fs.failing_calls = []
  expect is_as_found()
}

test "a short outage during a push leaves no file" {
  var sorter = Sorter.new(100_000, new_store(), 2)
  twos = List.filled(70_000, u8(2))
  sorter.push(twos)
  Fs.failing_calls = outage(3, 3)
  expect sorter.push(List.filled(70_000, u8(1))) fails io.Error { .. }
  if each(true, false) { sorter.give_up() } else { expect finished(edit sorter) == [twos] }
  expect is_as_found()
}

test "a leftover file that can't be removed fails the call, until it can" {
  var sorter = Sorter.new(100_000, new_store()), emitted = List<List<u8>>()
  twos = List.filled(70_000, u8(2))
  sorter.push(twos)
  Fs.failing_calls = outage(3, 5)
  expect sorter.push(List.filled(70_000, u8(1))) fails io.Error { .. }
  if each(true, false) {
    for _ in 0..2 { expect sorter.give_up() fails io.Error { .. } }
    sorter.give_up()
  } else {
    for _ in 0..2 {
      expect sorter.finish(record => emitted.push(record)) fails io.Error { .. }
    }

    expect emitted == [twos] and finished(edit sorter).is_empty()
  }

  expect is_as_found()
}
