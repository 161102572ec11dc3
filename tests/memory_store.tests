import ../store { Store }

pub data Faltered {}

// Keeps runs in memory, notes how it's used, and expects to be called as `Store` says it will be.
pub data MemoryStore {
  unread: Map<Int, List<List<u8>>> = Map(),  // What's left of each run that's stored.
  run_count: Int = 0,
  given: List<List<u8>> = [],
  being_read: Map<Int, Int> = Map(),  // The length of the record that each last gave.
  most_read_at_once: Int = 0,
  most_held: Int = 0,  // The most that those have added up to, when there were more than two.
  calls: Int = 0,
  failing_calls: List<Int> = [],  // These count from 1.
  may_discard_unread: Bool = false,
}

pub fn MemoryStore.most_writes(self) -> Int {
  var writes = Map<List<u8>, Int>()
  for record in @given { writes.increment(record) }
  writes.values().max() else 0
}

// Has a run read back as other records. Call it once the run is complete, and before it's read.
pub fn MemoryStore.damage(edit self, run: Int, take records: List<List<u8>>) {
  expect @unread.has(run) and not @being_read.has(run)
  @unread[run] = records
}

fn MemoryStore.count_call(edit self) fails Faltered {
  @calls += 1
  if @failing_calls.has(@calls) { fail Faltered {} }
}

pub MemoryStore is Store {
  fn add(edit self, run: Int, record: [u8]) fails Faltered {
    @count_call()
    if run == @run_count {
      @unread[run] = []
      @run_count += 1
    }

    expect run == @run_count - 1 and not @being_read.has(run)
    @unread[run].push(record)
    @given.push(record)
  }

  fn read_next(edit self, run: Int) -> List<u8>? fails Faltered {
    @count_call()
    next: List<u8>? = if @unread[run].is_empty() { none } else { @unread[run].remove(0) }
    @being_read[run] = next?.size else 0
    @most_read_at_once = max(@most_read_at_once, @being_read.size)
    if @being_read.size > 2 { @most_held = max(@most_held, @being_read.values().sum()) }
    next
  }

  fn discard(edit self, run: Int) fails Faltered {
    @count_call()
    expect @unread.swap_remove(run) is some(left) and (left.is_empty() or @may_discard_unread)
    @being_read.swap_remove(run)
  }
}
