// The order in which held records come out: those of the current run by key, and then those of the
// next.

import ./block { Address, Entry, Records, Region, Remains, max_region_size }

// A record that's smaller than the last one emitted has to wait for the next run, so no record
// needs to store its run. The last key is a copy, since its record's block has been given up.
//
// Records tend to leave many at a time, and only the last of them matters. So its key is left in
// the freed block, as `uncopied`, until `copy_last_key` is called.
pub type Order {
  key_of: fn([u8]) -> [u8],
  last_key: List<u8> = [],
  uncopied: Remains? = none,
  pub readonly last: ProofOnly<Entry> = proof_only(Entry { bytes: [], key: [], run: 0 }),
}

pub spec fn Order.key_for(self, record: [u8]) -> [u8] {
  opaque

  if record.size < max_region_size { @key_of(record) } else { [] }
}

pub spec fn Order.has_same_keys(self, earlier: Order) -> Bool { identical(@key_of, earlier.key_of) }

pub spec fn Order.is_key(self, entry: Entry) -> Bool {
  entry.bytes.size < max_region_size and entry.key == @key_for(entry.bytes)
}

pub spec fn Order.entry_for(self, record: [u8], key: [u8]) -> Entry {
  Entry { bytes: record, key, run: @run_for(key) }
}

// The run that a record with this key belongs to.
pub spec fn Order.run_for(self, key: [u8]) -> Int { @last.run + Int(key.less(@last.key)) }

// Every held record has its own key, and is in the run that its key calls for.
pub spec fn Order.suits(self, records: Records) -> Bool {
  opaque

  every at in 0..max_region_size {
    if records.has(at) {
      @is_key(records.at(at)) and records.at(at).run == @run_for(records.at(at).key)
    }
  }
}

pub proof fn still_suits(order: Order, now: Records, was: Records, at: Int) {
  require order.suits(was), now == was.without_record(at)
  claim order.suits(now)
}

pub spec fn Order.can_read(self, region: Region) -> Bool {
  region.is_sound() and @suits(region.records)
}

pub spec fn Order.has_last_key(self) -> Bool { @uncopied is not none or @last_key == @last.key }

pub spec fn Order.can_recover(self, region: Region) -> Bool {
  if @uncopied is some(remains) { remains.recover(region, @last.bytes) and @is_key(@last) }
}

pub fn whole_record(record: [u8]) -> [u8] { record }

pub fn Order.new(take key_of: fn([u8]) -> [u8]) -> Order { Order { key_of } }

pub inline fn Order.key_in(self, record: [u8]) -> [u8] {
  claim if record.size < max_region_size { result == @key_for(record) }

  @key_of(record)
}

pub inline fn Order.key(self, region: Region, at: Address) -> [u8] {
  claim if @can_read(region) and region.records.has(at) { result == region.records.at(at).key }

  @key_of(block.record(region, at))
}

pub fn Order.is_less(self, region: Region, a: Address, b: Address) -> Bool {
  claim if @can_read(region) and region.records.has(a) and region.records.has(b) {
    result == region.records.at(a).key.less(region.records.at(b).key)
  }

  @key(region, a).less(@key(region, b))
}

pub type Comparison = less | equal | greater

pub fn Order.compare(self, region: Region, a: Address, b: Address) -> Comparison {
  spec key_a = region.records.at(a).key
  spec key_b = region.records.at(b).key
  claim if @can_read(region) and region.records.has(a) and region.records.has(b) {
    (result is :equal) == (key_a == key_b) and (result is :less) == key_a.less(key_b)
  }

  (first, second) = (@key(region, a), @key(region, b))
  if first == second { :equal } else if first.less(second) { :less } else { :greater }
}

pub fn Order.last_key(self) -> [u8] {
  require @is_last_key_copied()
  claim if @has_last_key() { result == @last.key }

  @last_key
}

pub fn Order.must_wait(self, key: [u8]) -> Bool {
  claim if @has_last_key() { result == key.less(@last.key) }

  key.less(@last_key())
}

// Call this before the record's block is freed.
pub inline fn Order.note_emitted(edit self, region: Region, at: Address) {
  claim @last == region.records.at(at) and not @is_last_key_copied()
  claim if (old self).can_read(region) and region.records.is_first(at) {
    @can_read(region) and @was_left_at(region, at)
  }

  @uncopied = block.remains(region, at)
  @last = proof_only(region.records.at(at))
}

pub spec fn Order.was_left_at(self, region: Region, at: Int) -> Bool {
  @uncopied is some(remains) and remains.is_at(at) and @can_recover(region)
}

// The last key outlasts any change to the words that its remains have saved, or to other blocks.
pub proof fn still_recoverable(order: Order, now: Region, was: Region, at: Int) {
  require order.was_left_at(was, at)
  require block.same_inside(
    now,
    was,
    at + block.hole_start_size,
    at + block.room_for(order.last.bytes.size) - block.word_size,
  )
  claim order.was_left_at(now, at)
}

pub fn Order.is_last_key_copied(self) -> Bool { @uncopied is none }

// Call this before anything is placed or moved in the region.
pub fn Order.copy_last_key(edit self, edit region: Region) {
  claim @is_last_key_copied()
  claim if (old self).has_last_key() and (old self).can_recover(old region) { @has_last_key() }
  claim identical(region, old region)
  claim if (old self).suits(region.records) { @suits(region.records) }

  remains = @uncopied.take() else return
  block.read_remains(edit region, remains, record => {
    @last_key.clear()
    @last_key.extend(@key_of(record))
  })
}
