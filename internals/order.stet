// The order in which held records come out: those of the current run by key, and then those of the
// next.

import ./block { Address, Region, Remains }

// A record that's smaller than the last one emitted has to wait for the next run, so no record
// needs to store its run. The last key is a copy, since its record's block has been given up.
//
// Records tend to leave many at a time, and only the last of them matters. So its key is left in
// the freed block, as `uncopied`, until `copy_last_key` is called.
pub type Order { key_of: fn([u8]) -> [u8], last_key: List<u8> = [], uncopied: Remains? = none }

pub fn whole_record(record: [u8]) -> [u8] { record }

pub fn Order.new(take key_of: fn([u8]) -> [u8]) -> Order { Order { key_of } }

pub inline fn Order.key_in(self, record: [u8]) -> [u8] { @key_of(record) }

pub inline fn Order.key(self, region: Region, at: Address) -> [u8] {
  @key_of(block.record(region, at))
}

pub fn Order.is_less(self, region: Region, a: Address, b: Address) -> Bool {
  @key(region, a).less(@key(region, b))
}

pub type Comparison = less | equal | greater

pub fn Order.compare(self, region: Region, a: Address, b: Address) -> Comparison {
  (first, second) = (@key(region, a), @key(region, b))
  if first == second { :equal } else if first.less(second) { :less } else { :greater }
}

pub fn Order.last_key(self) -> [u8] {
  require @is_last_key_copied()

  @last_key
}

pub fn Order.must_wait(self, key: [u8]) -> Bool { key.less(@last_key()) }

// Call this before the record's block is freed.
pub inline fn Order.note_emitted(edit self, region: Region, at: Address) {
  @uncopied = block.remains(region, at)
}

pub fn Order.is_last_key_copied(self) -> Bool { @uncopied is none }

// Call this before anything is placed or moved in the region.
pub fn Order.copy_last_key(edit self, edit region: Region) {
  claim @is_last_key_copied()
  claim every record: List<u8> {
    if old @uncopied is some(remains) and remains.recover(old region, record) {
      @last_key == @key_of(record) and region == old region
    }
  }

  remains = @uncopied.take() else return
  block.read_remains(edit region, remains, record => {
    @last_key.clear()
    @last_key.extend(@key_of(record))
  })
}
