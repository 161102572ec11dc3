// The order in which held records come out: those of the current run by key, and then those of the
// next.

import ./block { Region }

// A record that's smaller than the last one emitted has to wait for the next run, so no record
// needs to store its run. The last key is a copy, since its record's block has been given up.
pub type Order { key_of: fn([u8]) -> [u8], last_key: List<u8> }

// A record's address, and a rank that settles most comparisons without reading the record. The
// rank's top bit is set if the record has to wait, and the rest are the leading bits of its key.
pub data Entry { rank: u64, at: u32 }

const waiting_bit: u64 = 1 << 63

pub fn Entry.is_waiting(self) -> Bool { @rank >= waiting_bit }

// The entry as it is once the run that it was waiting for has begun.
pub fn Entry.released(self) -> Entry { Entry { rank: @rank & ~waiting_bit, at: @at } }

pub fn whole_record(record: [u8]) -> [u8] { record }

pub fn Order.new(take key_of: fn([u8]) -> [u8]) -> Order { Order { key_of, last_key: [] } }

pub fn Order.entry(self, region: Region, at: Int) -> Entry {
  key = @key(region, at)
  bits = leading_bits(key)
  last_bits = leading_bits(@last_key)
  is_waiting = if bits == last_bits { key.less(@last_key) } else { bits < last_bits }
  Entry { rank: (u64(Int(is_waiting)) << 63) | bits, at: u32(at) }
}

pub inline fn Order.is_before(self, region: Region, a: Entry, b: Entry) -> Bool {
  if a.rank == b.rank { @key_is_less(region, a.at, b.at) } else { a.rank < b.rank }
}

fn Order.key_is_less(self, region: Region, a: Int, b: Int) -> Bool {
  @key(region, a).less(@key(region, b))
}

pub fn Order.last_key_size(self) -> Size { @last_key.size }

pub fn Order.note_emitted(edit self, region: Region, at: Int) {
  key = @key_of(block.record(region, at))
  @last_key.clear()
  @last_key.extend(key)
}

fn Order.key(self, region: Region, at: Int) -> [u8] { @key_of(block.record(region, at)) }

// The first 63 bits of a key, padded with zeros.
fn leading_bits(key: [u8]) -> u64 { key.load_le64_padded().swap_bytes() >> 1 }
