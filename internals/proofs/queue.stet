// Why the batch and the chains together have each record once, and know which is first.

part of queue

spec fn Queue.has_parts(self, region: Region, run: Int) -> Bool {
  @chains.is_valid(region)
    and @chains.run() == run
    and @batch.is_valid(region, run)
    and @batch.start == @chains.end()
    and @order.suits(region.records)
    and @batch.knows(@order)
}

// The batch's first record stands for it among the chains, and no other is in both.
spec fn Queue.has_batch_slot(self) -> Bool {
  (if @batch.is_empty() {
    @batch_slot == no_slot
  } else {
    0 <= @batch_slot < rank.index_count and @chains.items(@batch_slot) == [Int(@batch.first)]
  })
    and every at in 0..max_region_size {
      (@batch.has(at) and @chains.has(at)) == (at == @batch.first and at != block.nowhere)
    }
}

spec fn Queue.is_joined(self, region: Region) -> Bool {
  @has_parts(region, @order.last.run) and @has_batch_slot()
}

pub spec fn Queue.has_all(self, region: Region) -> Bool {
  every at in 0..max_region_size { @has(at) == region.records.has(at) }
}

pub spec fn Queue.has_same_records(self, earlier: Queue) -> Bool {
  every at in 0..max_region_size { @has(at) == earlier.has(at) }
}

pub spec fn Queue.is_ranked(self, ranked: u64, entry: Entry) -> Bool {
  @batch.is_ranked(ranked, entry, @order.last.run)
}

pub spec fn Queue.can_add(self, region: Region, at: Int, ranked: u64) -> Bool {
  region.records.has(at)
    and region.links.get(at) == block.nowhere
    and not @has(at)
    and @is_ranked(ranked, region.records.at(at))
}

// The batch has a new first record, and its slot, if it has one, still has the one before.
spec fn Queue.has_new_first(self, region: Region, at: Int, ranked: u64) -> Bool {
  @has_parts(region, @order.last.run)
    and @batch.first == at
    and at != block.nowhere
    and not @chains.has(at)
    and @is_ranked(ranked, region.records.at(at))
    and if @batch_slot == no_slot {
      every other in 0..max_region_size { not (@batch.has(other) and @chains.has(other)) }
    } else {
      items = @chains.items(@batch_slot)
      0 <= @batch_slot < rank.index_count
        and items.size == 1
        and every other in 0..max_region_size {
          (@batch.has(other) and @chains.has(other)) == (other == items[0])
        }
    }
}

// No record in the queue comes before this one.
pub spec fn Queue.is_due(self, region: Region, first: First) -> Bool {
  not @chains.is_empty()
    and first.at == @chains.first_head()
    and @is_least(region, first.at)
    and region.records.at(first.at).run == @order.last.run + Int(first.starts_run)
}

spec fn Queue.is_least(self, region: Region, at: Int) -> Bool {
  @has(at) and region.records.has(at) and every other in 0..max_region_size {
    not (@has(other) and region.records.at(other).is_before(region.records.at(at)))
  }
}

spec fn Queue.are_all_waiting(self, region: Region) -> Bool {
  not @chains.is_empty() and every at in 0..max_region_size {
    if @has(at) { region.records.at(at).run == @order.last.run + 1 }
  }
}

proof fn first_is_least(queue: Queue, region: Region) {
  require queue.is_joined(region)

  spec first = queue.chains.first_head()
  claim if queue.chains.is_empty() {
    every at in 0..max_region_size { not queue.has(at) }
  } else {
    queue.is_least(region, first)
      and region.records.at(first).run
        == queue.order.last.run + Int(queue.chains.first_is_waiting())
  }

  claim every at in 0..max_region_size {
    if queue.has(at) {
      region.records.has(at)
        and queue.order.last.run <= region.records.at(at).run <= queue.order.last.run + 1
    }
  }

  chains.winner_is_first(queue.chains, region)
  batch.members_of(queue.batch, region, queue.order.last.run)
}

// The record's run has begun, and it heads a chain that isn't the batch.
spec fn Queue.is_ready_for(self, region: Region, at: Int) -> Bool {
  @has_parts(region, region.records.at(at).run)
    and @has_batch_slot()
    and not @chains.is_empty()
    and @chains.first_head() == at
    and @chains.first_slot() != @batch_slot
}

proof fn first_is_chained(queue: Queue, region: Region, at: Int) {
  require queue.is_ready_for(region, at)
  claim not queue.batch.has(at) and 0 < at < max_region_size

  chains.winner_is_first(queue.chains, region)
}

// A queue only depends on the heap, and on its own records.
pub proof fn queue_kept(queue: Queue, now: Region, was: Region) {
  require queue.is_valid(was), now.is_sound(), queue.order.suits(now.records)
  require now.bytes.size == was.bytes.size,
    now.records.start == was.records.start,
    now.heap() == was.heap()
  require every at in 0..max_region_size {
    if queue.has(at) and was.records.has(at) {
      now.records.has(at)
        and now.records.at(at) == was.records.at(at)
        and now.links.get(at) == was.links.get(at)
    }
  }

  claim queue.is_valid(now)

  chains.chains_kept(queue.chains, now, was, no_slot)
  batch.batch_kept(queue.batch, now, was, queue.order.last.run)
}
