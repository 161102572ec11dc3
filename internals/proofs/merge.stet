// How a merge, its runs and what it has emitted agree.

part of merge

pub spec fn Merge.is_valid(self, stored: Runs, log: RecordLog) -> Bool {
  @is_on_course(stored)
    and @tracks(stored)
    and @is_within_capacity(stored)
    and @heads.is_in_order(stored.order)
    and log.is_sorted(stored.order)
    and @can_extend(log, stored)
}

// The present merge is one of the plan's, and the runs are those that it has made so far.
spec fn Merge.is_on_course(self, stored: Runs) -> Bool {
  @start <= @opened <= @end <= stored.all.size <= @plan.longests.size
    and stored.read_below <= @end
    and @heads.size + Int(@chore is not :nothing) <= @opened - @start
    and @plan.is_sound()
    and @begun <= @plan.ends.size
    and @end == plan.start_of(@plan.ends, @begun)
    and plan.has_room(@plan.width, @plan.capacity, @plan.longests[@start..@end])
    and if @output is some(run) {
      0 < @begun < @plan.ends.size
        and run == @plan.presorted() + @begun - 1
        and plan.is_merge(@plan.longests, @plan.writes, @start, @end, run)
        and (stored.all.size == run + 1
          or (stored.all.size == run and (@opened < @end or not @heads.is_empty())))
    } else if @begun == 0 {
      stored.all.size == @plan.presorted() and not @plan.ends.is_empty()
    } else {
      @end == @plan.longests.size
    }
}

// The plan has the lengths of the workspace's runs. Unless the store has lengthened a record, no
// head or later run is longer than it allows for.
spec fn Merge.is_within_capacity(self, stored: Runs) -> Bool {
  @held == @heads.all().sum(head => head.record.size)
    and (@heads.size <= 2 or @held <= @plan.capacity)
    and (every i, run in stored.all {
      if i < @plan.presorted() {
        run.longest == @planned_longest(i)
      } else {
        stored.stretched is not none or run.longest <= @planned_longest(i)
      }
    })
    and if stored.stretched is none {
      every head in @heads.all() { head.record.size <= @planned_longest(head.run) }
    }
}

spec fn Merge.planned_longest(self, run: Int) -> Int { @plan.longests.get(run) else 0 }

// Heads of different runs are no longer in all than those runs' longest records.
proof fn heads_fit(heads: [Box<Head>], longests: [Size], start: Int, end: Int) {
  require 0 <= start <= end <= longests.size
  require every head in heads {
    start <= head.run < end and head.record.size <= longests[head.run]
  }

  require every run in start..end { heads.count(head => head.run == run) <= 1 }
  decreases end
  claim heads.sum(head => head.record.size) <= longests[start..end].sum()

  if start < end {
    if heads.find_where(head => head.run == end - 1) is some(at) {
      heads_fit(heads.without(at), longests, start, end - 1)
    } else {
      heads_fit(heads, longests, start, end - 1)
    }
  }
}

// A run that has been opened has one head or the chore, until all of it has been passed on and it's
// discarded.
spec fn Merge.tracks(self, stored: Runs) -> Bool {
  (every head in @heads.all() {
    @start <= head.run < @opened and head.record.size <= stored.longest
  })
    and (every i, run in stored.all {
      @heads_of(i) + Int(@chore.is_for(i)) == Int(i < @opened and run.is_stored)
        and (run.is_stored or (i < @opened and run.unread.is_empty()))
    })
    and match @chore {
      :nothing => true
      :replace(spent) => @start <= spent.run < @opened and spent.record.size <= stored.longest
      :discard(i) =>
        @start <= i < @opened and stored.all.get(i) is some(run) and run.unread.is_empty()
    }
}

spec fn Chore.is_for(self, run: Int) -> Bool {
  match self {
    :nothing => false
    :replace(spent) => spent.run == run
    :discard(ended) => ended == run
  }
}

pub spec fn Merge.heads_of(self, run: Int) -> Int { @heads.all().count(head => head.run == run) }

pub spec fn RecordLog.is_sorted(self, keys: Order) -> Bool {
  every i in 1..@records.size { runs.is_in_order(keys, @records[i - 1], @records[i]) }
}

// Only the last merge emits, and nothing that it has yet to emit is smaller than what it has.
spec fn Merge.can_extend(self, log: RecordLog, stored: Runs) -> Bool {
  last = log.records.last() else return true
  @output is none
    and @opened == stored.all.size
    and (every head in @heads.all() { runs.is_in_order(stored.order, last, head.record) })
    and if @chore is :replace(spent) { spent.record == last }
}

pub spec fn RecordLog.times(self, record: [u8]) -> Int { @records.count(other => other == record) }

pub spec fn Merge.times_held(self, record: [u8]) -> Int {
  @heads.all().count(head => head.record == record)
}

// Unless the store has changed a record, each has only moved between the runs, the heads and the
// log.
pub spec fn Merge.keeps_records(
  self,
  stored: Runs,
  log: RecordLog,
  earlier: Merge,
  earlier_runs: Runs,
  earlier_log: RecordLog,
) -> Bool {
  identical(stored.order, earlier_runs.order)
    and stored.longest == earlier_runs.longest
    and identical(@plan, earlier.plan)
    and if stored.is_faithful {
      earlier_runs.is_faithful and every record: List<u8> {
        stored.times_unread(record) + @times_held(record) + log.times(record)
          == earlier_runs.times_unread(record)
            + earlier.times_held(record)
            + earlier_log.times(record)
      }
    }
}
