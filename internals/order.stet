// The order in which held records come out: those of the current run by key, and then those of the
// next.

import hint
import ./block { Address, Region }

// A record that's smaller than the last one emitted has to wait for the next run, so no record
// needs to store its run. The last key is a copy, since its record's block has been given up.
pub type Order { key_of: fn([u8]) -> [u8], pub readonly last_key: List<u8> }

pub fn whole_record(record: [u8]) -> [u8] { record }

pub fn Order.new(take key_of: fn([u8]) -> [u8]) -> Order { Order { key_of, last_key: [] } }

pub inline fn Order.key_in(self, record: [u8]) -> [u8] { @key_of(record) }

pub inline fn Order.key(self, region: Region, at: Address) -> [u8] {
  @key_of(block.record(region, at))
}

pub fn Order.is_less(self, region: Region, a: Address, b: Address) -> Bool {
  hint.no_inline()
  @key(region, a).less(@key(region, b))
}

pub fn Order.must_wait(self, key: [u8]) -> Bool { key.less(@last_key) }

pub fn Order.note_emitted(edit self, region: Region, at: Address) {
  key = @key_of(block.record(region, at))
  @last_key.clear()
  @last_key.extend(key)
}
