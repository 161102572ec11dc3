// How the arena, the queue and the output agree.

part of workspace

spec fn Workspace.is_consistent(self) -> Bool {
  last = @queue.order.last
  @arena.is_valid(@region)
    and @queue.is_valid(@region)
    and @queue.has_all(@region)
    and @queue.order.can_recover(@region)
    and @stats.accepted == @region.records.count
    and @run == last.run
    and if @emitted().last() is some(out) {
      last.run == out.run and last.key == @key(out.bytes)
    } else {
      last.run == 0 and last.key.is_empty()
    }
}

proof fn first_is_due(presorter: Workspace, first: queue.First) {
  require presorter.queue.is_due(presorter.region, first)
  claim presorter.is_due(presorter.region.records.numbers.get(first.at))

  records = presorter.region.records
  prove every number in 1..=records.count {
    if records.is_held(number) {
      entry = records.entries.get(number)
      presorter.queue.order.is_key(entry)
        and entry.run == presorter.queue.order.run_for(entry.key)
        and not entry.is_before(records.at(first.at))
    }
  } by {
    prove records.has(records.places.get(number))
      and records.at(records.places.get(number)) == records.entries.get(number)
  }
}

proof fn newcomer_placed(waiting: Queue, now: Region, was: Region, at: Int, entry: block.Entry) {
  require waiting.is_valid(was),
    was.records.is_numbered(),
    0 < at < max_region_size,
    not was.records.has(at)
  require now.is_sound(), now.bytes.size == was.bytes.size, now.heap() == was.heap()
  require now.records == was.records.with_record(at, entry),
    now.links == was.links.set(at, block.nowhere)
  require waiting.order.is_key(entry), entry.run == waiting.order.run_for(entry.key)
  claim waiting.is_valid(now) and now.records.has(at) and now.records.at(at) == entry

  queue.queue_kept(waiting, now, was)
}

proof fn record_moved(waiting: Queue, now: Region, was: Region, to: Int, end: Int) {
  require waiting.is_valid(was),
    was.records.is_numbered(),
    now.records.is_numbered(),
    arena.is_slid(now, was, to, end)
  require now.is_sound(), now.bytes.size == was.bytes.size, now.heap() == was.heap()
  require every at in to..max_region_size { not waiting.has(at) }
  claim waiting.is_valid(now)
    and now.records.at(to).run == waiting.order.run_for(now.records.at(to).key)

  prove every at in 0..max_region_size {
    if now.records.has(at) {
      waiting.order.is_key(now.records.at(at))
        and now.records.at(at).run == waiting.order.run_for(now.records.at(at).key)
    }
  } by {
    source = was.records.places.get(now.records.numbers.get(at))
    prove was.records.has(source) and was.records.at(source) == now.records.at(at)
  }

  queue.queue_kept(waiting, now, was)
}

proof fn still_sorted(now: [Emitted], keys: Order, was: [Emitted], earlier: Order) {
  require are_sorted_runs(was, earlier),
    keys.has_same_keys(earlier),
    now.size == was.size + 1,
    was.is_prefix_of(now)
  require now[was.size].run
    == if was.last() is some(out) {
      out.run + Int(earlier.key_for(now[was.size].bytes).less(earlier.key_for(out.bytes)))
    } else {
      0
    }

  claim are_sorted_runs(now, keys)
}

proof fn run_is_right(presorter: Workspace, first: queue.First) {
  require presorter.queue.is_due(presorter.region, first)

  spec entry = presorter.region.records.at(first.at)
  claim entry.key == presorter.key(entry.bytes)
    and entry.run == presorter.run + Int(first.starts_run)
  claim entry.run
    == if presorter.emitted().last() is some(out) {
      out.run + Int(entry.key.less(presorter.key(out.bytes)))
    } else {
      0
    }
}

proof fn counted_once(
  now: [Emitted],
  records: block.Records,
  was: [Emitted],
  earlier: block.Records,
  at: Int,
) {
  require earlier.is_numbered(), earlier.has(at), records == earlier.without_record(at)
  require now.size == was.size + 1,
    now == was + [now[was.size]],
    now[was.size].number == earlier.numbers.get(at)
  claim every number in 1..=earlier.count {
    now.count(out => out.number == number) + Int(records.is_held(number))
      == was.count(out => out.number == number) + Int(earlier.is_held(number))
  }
}

proof fn counted_never(
  emitted: [Emitted],
  records: block.Records,
  earlier: block.Records,
  at: Int,
  entry: block.Entry,
) {
  require records == earlier.with_record(at, entry),
    at != block.nowhere,
    every out in emitted { out.number <= earlier.count }
  require every number in 1..=earlier.count {
    emitted.count(out => out.number == number) + Int(earlier.is_held(number)) == 1
  }

  claim every number in 1..=records.count {
    emitted.count(out => out.number == number) + Int(records.is_held(number)) == 1
  }

  prove emitted.count(out => out.number == records.count) == 0
}

proof fn still_one_run(now: Workspace, was: Workspace) {
  require now.follows(was), now.stats.accepted == was.stats.accepted
  require now.emitted().size == was.emitted().size + 1,
    was.is_due(now.emitted()[was.emitted().size].number)
  claim if was.has_one_run() { now.has_one_run() }

  out = now.emitted()[was.emitted().size]
  prove now.emitted() == was.emitted() + [out]

  prove every number in 1..=now.stats.accepted {
    now.key(now.accepted(number)) == was.key(was.accepted(number))
  }
}

proof fn none_is_held(presorter: Workspace) {
  require every at in 0..max_region_size { not presorter.queue.has(at) }
  claim every number in 1..=presorter.stats.accepted { not presorter.is_held(number) } by {
    prove not presorter.region.records.has(presorter.region.records.places.get(number))
  }
}
