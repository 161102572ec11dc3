// Why a batch comes out in order, with each of its records once.

part of batch

spec fn Batch.has_entries(self, region: Region) -> Bool {
  @members.size == @entries and every i, at in @members {
    region.records.has(at) and block.word(region, @start + i * entry_size + 8) == at
  }
}

spec fn Batch.has_ranks(self, region: Region, run: Int) -> Bool {
  every i, at in @members {
    block.long_word(region, @start + i * entry_size)
      == index_count * grade_of(@landmark, region.records.at(at), run)
  }
}

spec fn Batch.can_sort(self, region: Region, order: Order) -> Bool {
  order.can_read(region) and @has_entries(region)
}

spec fn Batch.has_first(self, region: Region, run: Int) -> Bool {
  if @is_empty() { return @members.is_empty() }
  first = region.records.at(@first)
  region.records.has(@first)
    and region.links.get(@first) == nowhere
    and @is_ranked(@first_rank, first, run)
    and (every at in @members {
      at != @first
        and region.links.get(at) == nowhere
        and not region.records.at(at).is_before(first)
    })
    and every j in 0..@members.size {
      every i in 0..j { @members[i] != @members[j] }
    }
}

pub spec fn Batch.can_add(self, region: Region, at: Int, ranked: u64, run: Int) -> Bool {
  region.records.has(at)
    and region.links.get(at) == nowhere
    and not @has(at)
    and @is_ranked(ranked, region.records.at(at), run)
    and (@is_empty() or not @is_full())
}

proof fn compared_with_first(batch: Batch, region: Region, order: Order, at: Int) {
  require batch.is_valid(region, order.last.run), order.can_read(region), region.records.has(at)

  spec newcomer = region.records.at(at)
  spec first = region.records.at(batch.first)
  spec ranked = index_count * grade_of(batch.landmark, newcomer, order.last.run)
  claim if not batch.is_empty() {
    if ranked == batch.first_rank {
      newcomer.run == first.run
    } else if ranked < batch.first_rank {
      newcomer.is_before(first)
    } else {
      first.is_before(newcomer)
    }
  }

  if not batch.is_empty() {
    rank.grades_decide(batch.landmark, newcomer, first, order.last.run)
  }
}

spec fn Batch.is_appended(
  self,
  now: Region,
  was: Region,
  index: Int,
  at: Int,
  ranked: u64,
) -> Bool {
  block.long_word(now, @start + index * entry_size) == ranked
    and block.word(now, @start + index * entry_size + 8) == at
    and every i in 0..index {
      entry = @start + i * entry_size
      block.long_word(now, entry) == block.long_word(was, entry)
        and block.word(now, entry + 8) == block.word(was, entry + 8)
    }
}

proof fn entries_kept(batch: Batch, now: Region, was: Region) {
  require batch.has_entries(was), now.is_relinked(was), now.heap() == was.heap()
  require batch.start + batch.entries * entry_size <= was.records.start
  claim batch.has_entries(now)
}

// A batch only depends on its own part of the heap, and its own records.
pub proof fn batch_kept(batch: Batch, now: Region, was: Region, run: Int) {
  require batch.is_valid(was, run),
    was.is_sound(),
    now.bytes.size == was.bytes.size,
    now.records.start == was.records.start
  require now.area(batch.start, was.records.start) == was.area(batch.start, was.records.start)
  require every at in 0..max_region_size {
    if batch.has(at) {
      now.records.has(at)
        and now.records.at(at) == was.records.at(at)
        and now.links.get(at) == was.links.get(at)
    }
  }

  claim batch.is_valid(now, run)

  block.long_words_inside(now, was, batch.start, was.records.start)
}

pub proof fn members_of(batch: Batch, region: Region, run: Int) {
  require batch.is_valid(region, run)
  claim batch.is_empty() or batch.has(batch.first)
  claim every at in 0..max_region_size {
    if batch.has(at) {
      not batch.is_empty()
        and region.records.has(at)
        and region.links.get(at) == nowhere
        and not region.records.at(at).is_before(region.records.at(batch.first))
    }
  }

  claim batch.start <= region.records.start and batch.first < max_region_size
}

// An empty batch is valid in any run.
pub proof fn emptied(
  batch: Batch,
  now: Region,
  run: Int,
  earlier: Batch,
  was: Region,
  earlier_run: Int,
) {
  require earlier.is_valid(was, earlier_run), now.records.start == was.records.start
  require batch.is_empty(), batch.start == earlier.start, batch.capacity == earlier.capacity
  require identical(batch, earlier) or (batch.entries == 0 and batch.members.is_empty())
  claim batch.is_valid(now, run) and every at in 0..max_region_size { not batch.has(at) }
}

// Linking

// The batch's records are now a chain that starts with its first, and no other link has changed.
pub spec fn Batch.is_linked(self, now: Region, was: Region, items: [Int]) -> Bool {
  block.is_chain(now.links, now.records, items)
    and items.size > 0
    and items[0] == @first
    and every at in 0..max_region_size {
      items.has(at) == @has(at) and (@has(at) or now.links.get(at) == was.links.get(at))
    }
}

spec fn Batch.listed(self, ranks: [u64]) -> [Int] {
  [Int(@first)] + indexes(ranks).map(index => @members.get(index) else nowhere)
}

proof fn listed_in_order(batch: Batch, region: Region, run: Int, ranks: [u64]) {
  require batch.is_valid(region, run), not batch.is_empty(), ranks.size == batch.members.size
  require is_in_order(batch.pool(region), ranks),
    is_permutation(indexes(ranks), range_list(0, ranks.size))

  spec items = batch.listed(ranks)
  claim every i, ranked in ranks {
    ranked % index_count < ranks.size and items[i + 1] == batch.members[ranked % index_count]
  }

  claim every at in 0..max_region_size { items.has(at) == batch.has(at) }
  claim every at in items { region.links.get(at) == nowhere }
  claim block.is_sorted_list(region.records, items)

  order = indexes(ranks)

  prove every i in 0..order.size {
    items[i + 1] == batch.members[order[i]]
      and region.records.at(items[i + 1]) == entry_of(batch.pool(region), ranks[i])
  }

  prove every index in 0..ranks.size { items.has(batch.members[index]) }
}

// Sorting

// The entries' records, by index.
spec fn Batch.pool(self, region: Region) -> [Entry] { @members.map(at => region.records.at(at)) }

spec fn entry_of(pool: [Entry], ranked: u64) -> Entry {
  pool.get(ranked % index_count) else Entry { bytes: [], key: [], run: 0 }
}

spec fn indexes(ranks: [u64]) -> [Int] { ranks.map(ranked => Int(ranked) % index_count) }

spec fn has_same_items(now: [u64], was: [u64]) -> Bool {
  is_permutation(indexes(now), indexes(was))
}

spec fn is_in_order(pool: [Entry], ranks: [u64]) -> Bool {
  every j in 0..ranks.size {
    every i in 0..j {
      not entry_of(pool, ranks[j]).is_before(entry_of(pool, ranks[i]))
    }
  }
}

// They're all in one run, so their keys decide.
spec fn are_tied(pool: [Entry], ranks: [u64]) -> Bool {
  every ranked in ranks {
    ranked % index_count < pool.size and entry_of(pool, ranked).run == entry_of(pool, ranks[0]).run
  }
}

// All is in order, apart from any stretches that tie from `from` on.
spec fn is_settled(pool: [Entry], ranks: [u64], from: Int) -> Bool {
  (every ranked in ranks { ranked % index_count < pool.size }) and every j in 0..ranks.size {
    every i in 0..j {
      (first, second) = (entry_of(pool, ranks[i]), entry_of(pool, ranks[j]))
      (i < from or grade(ranks[i]) <= grade(ranks[j]))
        and if i >= from and grade(ranks[i]) == grade(ranks[j]) {
          first.run == second.run
        } else {
          not second.is_before(first)
        }
    }
  }
}

spec fn has_no_ties(ranks: [u64], from: Int, to: Int) -> Bool {
  every i in 0..ranks.size - 1 {
    if from <= i < to { grade(ranks[i]) != grade(ranks[i + 1]) }
  }
}

spec fn is_next_tie(ranks: [u64], from: Int, start: Int, end: Int) -> Bool {
  0 <= from <= start < end <= ranks.size
    and has_no_ties(ranks, from, start)
    and (every i in start..end { grade(ranks[i]) == grade(ranks[start]) })
    and (end == ranks.size or grade(ranks[end]) != grade(ranks[start]))
}

proof fn all_settled(pool: [Entry], ranks: [u64], from: Int) {
  require is_settled(pool, ranks, from), has_no_ties(ranks, from, ranks.size - 1)
  claim is_in_order(pool, ranks)
}

proof fn tie_settled(pool: [Entry], now: [u64], was: [u64], from: Int, start: Int, end: Int) {
  require is_settled(pool, was, from), is_next_tie(was, from, start, end), now.size == was.size
  require every i in 0..was.size { start <= i < end or now[i] == was[i] }
  require if are_tied(pool, was[start..end]) {
    is_in_order(pool, now[start..end]) and has_same_items(now[start..end], was[start..end])
  }

  claim is_settled(pool, now, end)
  claim has_same_items(now, was)

  prove indexes(now) == indexes(was[..start]) + indexes(now[start..end]) + indexes(was[end..])
  prove indexes(was) == indexes(was[..start]) + indexes(was[start..end]) + indexes(was[end..])

  prove every i in start..end {
    now[i] % index_count < pool.size
      and (every j in 0..start { not entry_of(pool, now[i]).is_before(entry_of(pool, was[j])) })
      and every j in end..was.size { not entry_of(pool, was[j]).is_before(entry_of(pool, now[i])) }
  }
}

spec fn is_sort_of(now: [u64], was: [u64]) -> Bool {
  is_permutation(now, was) and every j in 0..now.size {
    every i in 0..j { now[i] <= now[j] }
  }
}

proof fn sorted_by_first_ranks(batch: Batch, region: Region, order: Order, now: [u64], was: [u64]) {
  require batch.can_sort(region, order), is_sort_of(now, was), was.size == batch.members.size
  require every i in 0..was.size {
    was[i] == index_count * grade_of(batch.landmark, batch.pool(region)[i], order.last.run) + i
  }

  claim is_settled(batch.pool(region), now, 0) and has_same_items(now, was)
  claim indexes(was) == range_list(0, was.size)

  (pool, run) = (batch.pool(region), order.last.run)
  prove every i in 0..was.size {
    was[i] % index_count == i
      and run <= pool[i].run <= run + 1
      and grade(was[i]) == grade_of(batch.landmark, pool[i], run)
  }

  prove every i in 0..was.size {
    every j in 0..was.size {
      if grade(was[i]) == grade(was[j]) {
        pool[i].run == pool[j].run
      } else {
        grade(was[i]) > grade(was[j]) or pool[i].is_before(pool[j])
      }
    }
  } by {
    rank.grades_decide(batch.landmark, pool[i], pool[j], run)
  }
}

spec fn start_alike(pool: [Entry], ranks: [u64], size: Int) -> Bool {
  size >= 0
    and (every ranked in ranks { entry_of(pool, ranked).key.size >= size })
    and every ranked in ranks {
      entry_of(pool, ranked).key[..size] == entry_of(pool, ranks[0]).key[..size]
    }
}

spec fn reranked(pool: [Entry], landmark: Landmark, ranked: u64, skip: Int) -> Int {
  key = entry_of(pool, ranked).key
  Int(rank.rank_of(landmark, key[skip.clamp(0, key.size)..])) + Int(ranked) % index_count
}

proof fn sorted_by_new_ranks(
  pool: [Entry],
  landmark: Landmark,
  now: [u64],
  unsorted: [u64],
  was: [u64],
  skip: Int,
) {
  require are_tied(pool, was),
    start_alike(pool, was, skip),
    is_sort_of(now, unsorted),
    unsorted.size == was.size
  require every i in 0..was.size { unsorted[i] == reranked(pool, landmark, was[i], skip) }
  claim is_settled(pool, now, 0) and has_same_items(now, was)

  prove indexes(unsorted) == indexes(was)
  prove every i in 0..was.size {
    every j in 0..was.size {
      if grade(unsorted[i]) < grade(unsorted[j]) {
        entry_of(pool, was[i]).key.less(entry_of(pool, was[j]).key)
      }
    }
  } by {
    (a, b) = (entry_of(pool, was[i]).key, entry_of(pool, was[j]).key)
    rank.keys_decide(landmark, a[skip..], b[skip..])
    less_past(a, b, skip)
  }
}

proof fn sorted_by_keys(batch: Batch, region: Region, order: Order, now: [u64], was: [u64]) {
  require batch.can_sort(region, order), are_tied(batch.pool(region), was), is_permutation(now, was)
  require now.sorted((a, b) => batch.is_less(region, order, a, b))
  claim is_in_order(batch.pool(region), now) and has_same_items(now, was)

  pool = batch.pool(region)
  prove every i in 0..now.size { was.has(now[i]) }
  prove every i in 0..now.size {
    now[i] % index_count < pool.size and entry_of(pool, now[i]).run == entry_of(pool, was[0]).run
  }

  prove every j in 0..now.size {
    every i in 0..j {
      not entry_of(pool, now[j]).key.less(entry_of(pool, now[i]).key)
    }
  } by {
    prove not batch.is_less(region, order, now[j], now[i])
  }
}
