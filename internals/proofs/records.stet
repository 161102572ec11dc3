// What it means for a region's bytes to hold some records.

part of block

// A record as it was accepted, with the run that it belongs to.
pub spec data Entry { bytes: List<u8>, key: List<u8>, run: Int }

pub spec fn Entry.is_before(self, other: Entry) -> Bool {
  @run < other.run or (@run == other.run and @key.less(other.key))
}

// All the records that have been accepted, which are numbered from 1 to `count`. Those that are
// still held have a place, which is their address. The heap is all that's below `start`.
pub spec data Records {
  start: Int,
  count: Int,
  entries: Table<Entry>,
  places: Table<Int>,
  numbers: Table<Int>,
}

pub spec fn no_records(start: Int) -> Records {
  Records {
    start,
    count: 0,
    entries: :filled(Entry { bytes: [], key: [], run: 0 }),
    places: :filled(nowhere),
    numbers: :filled(0),
  }
}

pub spec fn Records.has(self, at: Int) -> Bool {
  0 < at < max_region_size and @numbers.get(at) != 0
}

pub spec fn Records.at(self, at: Int) -> Entry { @entries.get(@numbers.get(at)) }
pub spec fn Records.is_held(self, number: Int) -> Bool { @places.get(number) != nowhere }

// Where a record's block ends, not counting its slack.
pub spec fn Records.end_of(self, at: Int) -> Int { at + room_for(@at(at).bytes.size) }

pub spec fn room_for(length: Int) -> Int {
  max((header_size + length + word_size - 1) / word_size * word_size, min_size)
}

pub spec fn Records.with_record(self, at: Int, entry: Entry) -> Records {
  number = @count + 1
  Records {
    ..self,
    count: number,
    entries: @entries.set(number, entry),
    places: @places.set(number, at),
    numbers: @numbers.set(at, number),
  }
}

pub spec fn Records.without_record(self, at: Int) -> Records {
  Records { ..self, places: @places.set(@numbers.get(at), nowhere), numbers: @numbers.set(at, 0) }
}

pub spec fn Records.with_move(self, at: Int, to: Int) -> Records {
  number = @numbers.get(at)
  Records { ..self, places: @places.set(number, to), numbers: @numbers.set(at, 0).set(to, number) }
}

// No held record comes before this one.
pub spec fn Records.is_first(self, at: Int) -> Bool {
  @has(at)
    and every other in 0..max_region_size { not (@has(other) and @at(other).is_before(@at(at))) }
}

// The same records are held, though they may have moved.
pub spec fn Records.has_same_contents(self, was: Records) -> Bool {
  @start == was.start
    and @count == was.count
    and @entries == was.entries
    and every number in 1..=@count { @is_held(number) == was.is_held(number) }
}

// Each held record has exactly one place.
pub spec fn Records.is_numbered(self) -> Bool {
  opaque

  @count >= 0
    and (every at in 0..max_region_size {
      if @has(at) {
        1 <= @numbers.get(at) <= @count and @places.get(@numbers.get(at)) == at
      }
    })
    and every number in 1..=@count {
      if @is_held(number) {
        @has(@places.get(number)) and @numbers.get(@places.get(number)) == number
      }
    }
}

pub spec fn Records.are_apart(self) -> Bool {
  opaque

  every a in 0..max_region_size {
    every b in 0..max_region_size {
      if a < b and @has(a) and @has(b) { @end_of(a) <= b }
    }
  }
}

// The bytes have each held record, exactly as it was accepted.
pub spec fn Region.is_sound(self) -> Bool {
  opaque

  0 < @records.start <= @bytes.size <= max_region_size
    and @records.are_apart()
    and every at in 0..max_region_size {
      if @records.has(at) { @is_stored(at) }
    }
}

pub spec fn Region.is_stored(self, at: Int) -> Bool {
  tag = tag_at(self, at)
  at >= @records.start
    and @records.end_of(at) <= @bytes.size
    and holds(self, at, @records.at(at).bytes)
    and tag.link == @links.get(at)
    and tag.slack == @slacks.get(at)
    and tag.follows_hole == @follows.get(at)
}

pub spec fn Region.has(self, at: Int) -> Bool { @is_sound() and @records.has(at) }

pub spec fn tag_at(region: Region, at: Int) -> Tag { unpack(u32(word(region, at + word_size))) }

// Only the bytes from `from` to `to` may differ.
pub spec fn same_outside(now: Region, was: Region, from: Int, to: Int) -> Bool {
  now.bytes.size == was.bytes.size and every i in 0..was.bytes.size {
    if i < from or i >= to { now.bytes[i] == was.bytes[i] }
  }
}

pub spec fn word(region: Region, at: Int) -> Int {
  opaque

  claim 0 <= result < 1 << 32

  if 0 <= at <= region.bytes.size - word_size { Int(region.bytes.load_le32(at)) } else { 0 }
}

pub proof fn words_outside(now: Region, was: Region, from: Int, to: Int) {
  require same_outside(now, was, from, to)
  claim every at in 0..max_region_size {
    if at + word_size <= from or at >= to { word(now, at) == word(was, at) }
  }
}

// A record with exactly these bytes starts here.
pub spec fn holds(region: Region, at: Int, bytes: [u8]) -> Bool {
  opaque

  at >= 0
    and at + header_size + bytes.size <= region.bytes.size
    and word(region, at) == 2 * bytes.size
    and every i in 0..bytes.size { region.bytes[at + header_size + i] == bytes[i] }
}

pub spec fn same_inside(now: Region, was: Region, from: Int, to: Int) -> Bool {
  now.bytes.size == was.bytes.size and every i in 0..was.bytes.size {
    if from <= i < to { now.bytes[i] == was.bytes[i] }
  }
}

pub proof fn words_inside(now: Region, was: Region, from: Int, to: Int) {
  require same_inside(now, was, from, to)
  claim every at in 0..max_region_size {
    if from <= at <= to - word_size { word(now, at) == word(was, at) }
  }
}

pub proof fn record_kept(now: Region, was: Region, at: Int, bytes: [u8]) {
  require holds(was, at, bytes), same_inside(now, was, at, at + word_size)
  require same_inside(now, was, at + header_size, at + header_size + bytes.size)
  claim holds(now, at, bytes)
}

// Parts of the region are compared as wholes, so that a proof needn't follow each byte through a
// series of calls.

pub spec fn Region.area(self, from: Int, to: Int) -> [u8] {
  opaque

  if 0 <= from <= to <= @bytes.size { @bytes[from..to] } else { [] }
}

pub spec fn Region.heap(self) -> [u8] { @area(0, @records.start) }

pub proof fn same_area(now: Region, was: Region, from: Int, to: Int) {
  require now.bytes.size == was.bytes.size, 0 <= from <= to <= was.bytes.size
  claim (now.area(from, to) == was.area(from, to)) == same_inside(now, was, from, to)
}

// This byte is neither in the heap nor in a record's tag, so the queue never writes it.
pub spec fn Records.is_unlinked(self, byte: Int) -> Bool {
  opaque

  byte >= @start and every at in 0..max_region_size {
    not (@has(at) and at + word_size <= byte < at + header_size)
  }
}

pub spec fn Region.unlinked(self) -> [u8] {
  opaque

  claim result.size == @bytes.size

  range_list(0, @bytes.size)
    .map(i => if @records.is_unlinked(i) { @bytes.get(i) else 0 } else { 0 })
}

// Nothing has changed but the heap and the records' links.
pub spec fn Region.is_relinked(self, was: Region) -> Bool {
  @is_sound()
    and @bytes.size == was.bytes.size
    and @unlinked() == was.unlinked()
    and @records == was.records
    and @slacks == was.slacks
    and @follows == was.follows
}

proof fn tag_written(now: Region, was: Region, at: Int) {
  require was.has(at), same_outside(now, was, at + word_size, at + header_size)
  require now.records == was.records, now.slacks == was.slacks
  require now.links == was.links or now.links == was.links.set(at, now.links.get(at))
  require now.follows == was.follows or now.follows == was.follows.set(at, now.follows.get(at))
  require tag_at(now, at).link == now.links.get(at),
    tag_at(now, at).slack == now.slacks.get(at),
    tag_at(now, at).follows_hole == now.follows.get(at)
  claim now.is_sound() and now.unlinked() == was.unlinked() and now.heap() == was.heap()

  words_outside(now, was, at + word_size, at + header_size)
}

pub spec fn Region.has_same_model(self, was: Region) -> Bool {
  @records == was.records
    and @links == was.links
    and @slacks == was.slacks
    and @follows == was.follows
}

pub proof fn heap_written(now: Region, was: Region, from: Int, to: Int) {
  require was.is_sound(),
    now.has_same_model(was),
    same_outside(now, was, from, to),
    to <= was.records.start
  claim now.is_relinked(was)
}

pub spec fn long_word(region: Region, at: Int) -> u64 {
  opaque

  if 0 <= at <= region.bytes.size - 8 { region.bytes.load_le64(at) } else { 0 }
}

pub proof fn long_words_inside(now: Region, was: Region, from: Int, to: Int) {
  require same_inside(now, was, from, to)
  claim every at in 0..max_region_size {
    if from <= at <= to - 8 { long_word(now, at) == long_word(was, at) }
  }
}

// These records are in order, and each links to the next.
pub spec fn is_chain(links: Numbers, records: Records, items: [Int]) -> Bool {
  opaque

  is_sorted_list(records, items) and every i in 0..items.size {
    links.get(items[i]) == if i + 1 < items.size { items[i + 1] } else { nowhere }
  }
}

pub spec fn is_sorted_list(records: Records, items: [Int]) -> Bool {
  (every at in items { records.has(at) }) and every j in 0..items.size {
    every i in 0..j {
      items[i] != items[j] and not records.at(items[j]).is_before(records.at(items[i]))
    }
  }
}

pub proof fn heap_in_parts(now: Region, was: Region, middle: Int) {
  require now.bytes.size == was.bytes.size,
    now.records.start == was.records.start,
    0 <= middle <= was.records.start <= was.bytes.size
  claim (now.heap() == was.heap())
    == (now.area(0, middle) == was.area(0, middle)
      and now.area(middle, was.records.start) == was.area(middle, was.records.start))
}

pub proof fn same_body(now: Region, was: Region, at: Int) {
  require was.has(at), now.is_relinked(was)
  claim same_inside(now, was, at + header_size, was.records.end_of(at))
}
