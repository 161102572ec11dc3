// The layout of the blocks that tile the region. Each is either a record or a hole.
//
//   record:  | length, 0 | link, slack, follows_hole | the record's bytes | padding | slack |
//   hole:    | size, 1   | the hole index's links ...                              | size  |
//
// The first two columns and a hole's last one are words of four bytes. The link is the record's
// index entry. It lives in the block, so one hole is all that a newcomer needs. A hole repeats its
// size at its end so that the record after it can find its start.

part proofs/records

import ./proofs/table { Numbers, Table }

// Only this package writes a region, so the sizes and links in it are trusted. It has a type of its
// own so that a caller's bytes can't be passed in its place. The other fields are only for
// proofs, and say which records the bytes are meant to hold, and what's in their tags.
pub data Region {
  bytes: List<u8>,
  records: ProofOnly<Records> = proof_only(no_records(0)),
  links: ProofOnly<Numbers> = proof_only(:filled(nowhere)),
  slacks: ProofOnly<Numbers> = proof_only(:filled(0)),
  follows: ProofOnly<Table<Bool>> = proof_only(:filled(false)),
}

// Addresses and lengths have 31 bits.
pub const max_region_size = 1 << 31

// Any word of the region is in this range, so reading an address takes no check.
pub type Address = Int where 0 <= it < 1 << 32
pub type BlockSize = Int where 0 <= it < max_region_size

pub const word_size = 4
pub const header_size = 2 * word_size

// A hole needs a word for each of its two sizes and two links, and any record may become a hole.
pub const min_size = 4 * word_size

// A large hole starts with its size and four links. Freeing a record may overwrite this much of the
// start of its block, and the block's last word, but nothing between them.
pub const hole_start_size = 5 * word_size

// No block starts at 0, so a link of 0 leads nowhere.
pub const nowhere = 0

// The size of the smallest block that holds a record of this length, with its index entry.
pub inline fn size_for(length: Size) -> Int {
  claim result >= header_size + length and result >= min_size and result % word_size == 0
  claim result == min_size or result - word_size < header_size + length

  max((header_size + length + word_size - 1) / word_size * word_size, min_size)
}

pub fn is_hole(region: Region, at: Address) -> Bool {
  claim result == (word(region, at) % 2 == 1)

  (region.bytes.load_le32(at) & 1) == 1
}

// Records

// The slack is a leftover that was too small to be a hole, and that the block has absorbed.
pub inline fn write_record(edit region: Region, at: Address, record: [u8], slack: Int) {
  require header_size + record.size <= region.bytes.size - at
  claim holds(region, at, record)
  claim tag_at(region, at) == Tag { link: nowhere, slack, follows_hole: false }
  claim same_outside(region, old region, at, at + header_size + record.size)

  region.bytes.store_le32(at, u32(record.size) << 1)
  region.bytes.store_le32(at + word_size, pack(Tag { link: nowhere, slack, follows_hole: false }))
  copy_record(edit region.bytes[at + header_size..at + header_size + record.size], record)
}

// A general copy branches on the length, which is hard to predict when records are uneven. Up to
// this many bytes, it's quicker to always copy the same number of pieces.
const short_size = 416
const piece_size = 32

inline fn copy_record(edit to: [u8], from: [u8]) {
  require to.size == from.size
  claim to == from

  if 2 * piece_size < from.size <= short_size {
    for piece in 0..short_size / piece_size {
      at = min(piece * piece_size, from.size - piece_size)
      to[at..at + piece_size].copy_from(from[at..at + piece_size])
    }
  } else {
    to.copy_from(from)
  }
}

// Moves a record to an address that isn't above its own. It loses its link and its slack, and the
// bytes between the two addresses are lost too.
pub inline fn slide_record(edit region: Region, at: Address, to: Address) {
  spec end = at + header_size + length(old region, at)
  spec is_record = to <= at and end <= (old region).bytes.size and not is_hole(old region, at)
  claim if is_record { holds(region, to, (old region).bytes[at + header_size..end]) }
  claim if is_record {
    same_outside(region, old region, to, max(at, end - (at - to)))
  }

  claim tag_at(region, to) == Tag { link: nowhere, slack: 0, follows_hole: false }

  size = header_size + length(region, at)
  if 2 * piece_size < size <= short_size
      and to + short_size <= at <= region.bytes.size - short_size {
    // What's copied past the record's end lands in the gap before `at`.
    for piece in 0..short_size / piece_size {
      invariant every i in to..to + piece * piece_size {
        region.bytes[i] == (old region).bytes[i + at - to]
      }

      region.bytes.copy32(at + piece * piece_size, to + piece * piece_size)
    }
  } else if to != at {
    region.bytes.copy_items(at, to, size)
  }

  cleared = Tag { link: nowhere, slack: 0, follows_hole: false }
  region.bytes.store_le32(to + word_size, pack(cleared))
}

pub inline fn record(region: Region, at: Address) -> [u8] {
  claim if region.has(at) { result == region.records.at(at).bytes }

  region.bytes[at + header_size..at + header_size + length(region, at)]
}

pub fn length(region: Region, at: Address) -> Size {
  claim if region.has(at) { result == region.records.at(at).bytes.size }

  Int(region.bytes.load_le32(at) >> 1)
}

pub fn slack(region: Region, at: Address) -> Int {
  claim if region.has(at) { result == region.slacks.get(at) }

  tag(region, at).slack
}

pub fn link(region: Region, at: Address) -> Address {
  claim if region.has(at) { result == region.links.get(at) }

  tag(region, at).link
}

pub fn follows_hole(region: Region, at: Address) -> Bool {
  claim if region.has(at) { result == region.follows.get(at) }

  tag(region, at).follows_hole
}

// Asks the cache for the first four lines of a record, whose length isn't known until they come.
pub inline fn prefetch_start(region: Region, at: Address) {
  for line in 0..4 { region.bytes.prefetch(at + 64 * line) }
}

// Asks for the rest of a short record, or some more of a long one, and for the header after it.
pub inline fn prefetch_rest(region: Region, at: Address) {
  end = at + header_size + length(region, at)
  for line in 4..=6 { region.bytes.prefetch(min(at + 64 * line, end)) }
  region.bytes.prefetch(end + 12)
}

// The size of a record's whole block.
pub inline fn size(region: Region, at: Address) -> Int {
  size_for(length(region, at)) + slack(region, at)
}

pub inline fn set_link(edit region: Region, at: Address, link: Address) {
  claim region.links == (old region).links.set(at, link)
  claim if (old region).has(at) {
    region.is_relinked(old region) and region.heap() == (old region).heap()
  }

  region.bytes.store_le32(at + word_size, pack(Tag { ..tag(region, at), link }))
  region.links = proof_only(region.links.set(at, link))
  proof if (old region).has(at) { tag_written(region, old region, at) }
}

pub inline fn set_follows_hole(edit region: Region, at: Address, follows_hole: Bool) {
  claim region.follows == (old region).follows.set(at, follows_hole)
  claim same_outside(region, old region, at + word_size, at + header_size)
  claim if (old region).has(at) { region.is_sound() }

  packed = region.bytes.load_le32(at + word_size)
  region.bytes.store_le32(at + word_size, (packed & ~1) | u32(Int(follows_hole)))
  region.follows = proof_only(region.follows.set(at, follows_hole))
  prove tag_at(region, at) == Tag { ..tag_at(old region, at), follows_hole }
  proof if (old region).has(at) { tag_written(region, old region, at) }
}

// A record's second word. The link and the slack are whole words, so their low bits aren't stored.
pub data Tag { link: Int, slack: Int, follows_hole: Bool }

fn tag(region: Region, at: Address) -> Tag {
  claim result == tag_at(region, at)

  unpack(region.bytes.load_le32(at + word_size))
}

fn pack(tag: Tag) -> u32 {
  require 0 <= tag.link < max_region_size, tag.link % word_size == 0
  require 0 <= tag.slack < min_size, tag.slack % word_size == 0
  claim unpack(result) == tag

  (u32(tag.link) << 1) | (u32(tag.slack) >> 1) | u32(Int(tag.follows_hole))
}

fn unpack(word: u32) -> Tag {
  Tag { link: Int(word >> 3) << 2, slack: Int(word & 6) << 1, follows_hole: (word & 1) == 1 }
}

// What it takes to read a record after its block has been freed. Holes only write to the first 12
// bytes of a record, and to the last word of its block. `rest` is the word after the first 8 bytes,
// or the last again if the block is too short for that.
pub type Remains { at: Address, length: Size, start: u64, rest: u32, end: Address, last: u32 }
  claim @end == @at + size_for(@length)

// Byte `i` of the record, from what was saved of it or else from the region.
spec fn Remains.byte(self, region: Region, i: Int) -> u8 {
  place = @at + header_size + i
  if @end - word_size <= place < @end { return u8.wrap(@last >> (8 * (place + word_size - @end))) }
  if 0 <= i < 8 { return u8.wrap(@start >> (8 * i)) }
  if 8 <= i < 12 { return u8.wrap(@rest >> (8 * (i - 8))) }
  region.bytes.get(place) else 0
}

pub spec fn Remains.is_at(self, at: Int) -> Bool { @at == at }

// With this region, these remains are those of a record with exactly these bytes.
pub spec fn Remains.recover(self, region: Region, bytes: [u8]) -> Bool {
  @length == bytes.size and every i in 0..bytes.size { @byte(region, i) == bytes[i] }
}

pub inline fn remains(region: Region, at: Address) -> Remains {
  claim result.at == at and result.recover(region, record(region, at))

  remains_of(region, at, length(region, at))
}

inline fn remains_of(region: Region, at: Address, length: Size) -> Remains {
  end = at + size_for(length)
  Remains {
    at,
    length,
    start: region.bytes.load_le64(at + header_size),
    rest: region.bytes.load_le32(min(at + header_size + 8, end - word_size)),
    end,
    last: region.bytes.load_le32(end - word_size),
  }
}

// Puts a freed record back for long enough to read it. No record may have been written since.
pub fn read_remains(edit region: Region, record: Remains, read: fn([u8])) {
  claim identical(region, old region)

  hole = remains_of(region, record.at, record.length)
  restore(edit region, record)
  read(region.bytes[record.at + header_size..record.at + header_size + record.length])
  restore(edit region, hole)
}

fn restore(edit region: Region, saved: Remains) {
  spec body = saved.at + header_size
  claim same_outside(region, old region, body, saved.end)
  claim every i in 0..saved.end - body { region.bytes[body + i] == saved.byte(old region, i) }

  region.bytes.store_le64(saved.at + header_size, saved.start)
  region.bytes.store_le32(min(saved.at + header_size + 8, saved.end - word_size), saved.rest)
  region.bytes.store_le32(saved.end - word_size, saved.last)
}

// Holes

pub inline fn write_hole(edit region: Region, at: Address, size: BlockSize) {
  claim if size >= min_size {
    word(region, at) == 2 * size + 1 and word(region, at + size - word_size) == size
  }

  claim region.bytes.size == old region.bytes.size and every i in 0..region.bytes.size {
    at <= i < at + word_size
      or at + size - word_size <= i < at + size
      or region.bytes[i] == (old region).bytes[i]
  }

  region.bytes.store_le32(at, (u32(size) << 1) | 1)
  region.bytes.store_le32(at + size - word_size, u32(size))
}

pub fn hole_size(region: Region, at: Address) -> BlockSize {
  claim result == word(region, at) / 2

  Int(region.bytes.load_le32(at) >> 1)
}

// The size of the hole that ends at this address.
pub fn hole_size_before(region: Region, end: Address) -> BlockSize {
  claim result == word(region, end - word_size)

  region.bytes.load_le32(end - word_size)
}
