// Keeps a merge's heads in order, with the smallest last. A heap would compare two long heads again
// for each record that passed them, but here only a newcomer is ever compared.
//
// They're boxed and kept in groups, so that a newcomer has few bytes to move aside, however wide
// the merge is.

part proofs/heads

import ./block { max_region_size }
import ./order { Order }
import ./rank { Landmark }
import ./runs

// A run's smallest record that hasn't been passed on. Its rank settles most comparisons, so a long
// record isn't searched for its key whenever a short one passes it.
pub data Head { run: Size, rank: u64, record: List<u8> }

// A group is split in two when it reaches this size.
const full_group = 256

pub type Heads {
  pub readonly groups: List<List<Box<Head>>>,
  pub readonly size: Size = 0,
  landmark: Landmark,
}
  claim @size == @all().size
  claim @groups.size == 1 or (@groups.size > 1 and every group in @groups { not group.is_empty() })
  claim every group in @groups { group.size < full_group }

pub spec fn Heads.all(self) -> [Box<Head>] { joined(@groups) }
pub spec fn Heads.is_in_order(self, keys: Order) -> Bool { are_in_order(@all(), @landmark, keys) }

// It has the earlier heads, and one more with this one's run and record.
pub spec fn Heads.has_gained(self, earlier: Heads, new: Head) -> Bool {
  (now, was) = (@all(), earlier.all())
  @size == earlier.size + 1
    and (every head in now {
      was.has(head) or (head.run == new.run and head.record == new.record)
    })
    and now.sum(head => head.record.size) == was.sum(head => head.record.size) + new.record.size
    and (every run: Int {
      now.count(head => head.run == run) == was.count(head => head.run == run) + Int(run == new.run)
    })
    and every record: List<u8> {
      now.count(head => head.record == record)
        == was.count(head => head.record == record) + Int(record == new.record)
    }
}

pub fn Heads.new() -> Heads {
  claim result.all().is_empty()

  Heads { groups: [[]], landmark: Landmark.of("") }
}

pub fn Heads.is_empty(self) -> Bool { @size == 0 }

pub inline fn Heads.smallest(self) -> read Box<Head> {
  require not @is_empty()
  claim result == @all()[@size - 1]

  last_of(@groups[@groups.size - 1])
}

pub inline fn Heads.remove_smallest(edit self) -> Box<Head> {
  require not @is_empty()
  claim (old self).all() == @all() + [result]

  last = @groups.size - 1
  proof around(@groups, last)
  smallest = @groups[last].remove(@groups[last].size - 1)
  proof around(@groups, last)
  if last > 0 and @groups[last].is_empty() { @groups.truncate(last) }
  @size -= 1
  smallest
}

// Ranks a head, and puts it in its place.
pub inline fn Heads.add(edit self, keys: Order, take new: Box<Head>) {
  proved require @is_in_order(keys), new.record.size < max_region_size
  claim @is_in_order(keys) and @has_gained(old self, old new)

  key = keys.key_in(new.record)
  if @is_empty() { @landmark = Landmark.of(key) }
  ranked = @landmark.rank(key)
  index =
    @groups[..@groups.size - 1].partition_point(group => last_of(group).is_after(ranked, key, keys))
  at = @groups[index].partition_point(head => head.is_after(ranked, key, keys))
  new.rank = ranked
  spec place = joined(@groups[..index]).size + at
  proof around(@groups, index)
  @insert(index, at, new)
  proof still_in_order(@all(), (old self).all(), place, @landmark, keys)
}

inline fn Heads.insert(edit self, index: Size, at: Size, take new: Box<Head>) {
  require index < @groups.size, at <= @groups[index].size
  spec was = (old self).all()
  spec place = joined((old @groups)[..index]).size + at
  claim place <= was.size and @all() == was[..place] + [old new] + was[place..]

  proof around(@groups, index)
  @groups[index].insert(at, new)
  proof around(@groups, index)
  @size += 1
  if @groups[index].size == full_group {
    rest = @groups[index].split_off(full_group / 2)
    @groups.insert(index + 1, rest)
    proof {
      around(@groups, index)
      around(@groups[index + 1..], 0)
    }
  }
}

fn last_of(group: [Box<Head>]) -> read Box<Head> { group[group.size - 1] }

// A newcomer leaves ahead of its equals, so a run's equal records are read one after another.
inline fn Head.is_after(self, ranked: u64, key: [u8], keys: Order) -> Bool {
  if @rank == ranked { not keys.key_in(@record).less(key) } else { ranked < @rank }
}
