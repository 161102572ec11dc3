// Why a merge's heads stay in order.

part of heads

spec fn are_in_order(heads: [Box<Head>], landmark: Landmark, keys: Order) -> Bool {
  (every head in heads {
    head.record.size < max_region_size
      and head.rank == rank.rank_of(landmark, keys.key_for(head.record))
  })
    and every j in 0..heads.size {
      every i in 0..j { runs.is_in_order(keys, heads[j].record, heads[i].record) }
    }
}

spec fn Head.is_no_later(self, other: Head, keys: Order) -> Bool {
  @rank < other.rank or (@rank == other.rank and runs.is_in_order(keys, @record, other.record))
}

proof fn still_in_order(
  now: [Box<Head>],
  was: [Box<Head>],
  at: Int,
  landmark: Landmark,
  keys: Order,
) {
  require are_in_order(was, landmark, keys), 0 <= at <= was.size, now.size == was.size + 1
  require now == was[..at] + [now[at]] + was[at..], are_in_order([now[at]], landmark, keys)
  require at == 0 or now[at].is_no_later(was[at - 1], keys)
  require at == was.size or not now[at].is_no_later(was[at], keys)
  claim are_in_order(now, landmark, keys)

  key = keys.key_for(now[at].record)
  if at > 0 {
    rank.keys_decide(landmark, key, keys.key_for(was[at - 1].record))
  }

  if at < was.size {
    rank.keys_decide(landmark, key, keys.key_for(was[at].record))
  }

  prove every i in 0..at { runs.is_in_order(keys, now[at].record, was[i].record) }
  prove every i in at..was.size { runs.is_in_order(keys, was[i].record, now[at].record) }
}

spec fn joined(groups: [List<Box<Head>>]) -> [Box<Head>] { groups.flat_map(group => group) }

// A group's heads lie between those of the groups on either side of it.
proof fn around(groups: [List<Box<Head>>], index: Int) {
  require 0 <= index < groups.size
  claim joined(groups) == joined(groups[..index]) + groups[index] + joined(groups[index + 1..])
  claim if index > 0 {
    joined(groups[..index]) == joined(groups[..index - 1]) + groups[index - 1]
  }
}
