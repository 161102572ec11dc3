// Merges the stored runs, from the first on, into longer ones, until one merge can emit them all.
//
// It works in steps that each make one call to the store or to `emit`. A step whose call fails
// changes nothing, so it can be taken again.
//
// A merge knows each run by its place in `Runs.all`, and never by its number in the store.

part proofs/merge

import ../store { DamagedRun, Store }
import ./block { max_region_size }
import ./heads { Head, Heads }
import ./order { Order }
import ./plan { Plan }
import ./runs { Runs }

// What has to be done for the run whose head was just passed on.
type Chore = nothing | replace(Box<Head>) | discard(Size)

pub type Merge {
  pub readonly plan: Plan,
  begun: Size = 0,  // How many of the plan's merges have begun.
  // The runs below `opened` have been read from, and the present merge takes those below `end`.
  opened: Size = 0,
  end: Size = 0,
  output: Size? = none,  // The last merge has no run of its own, and emits.
  pub readonly heads: Heads = Heads.new(),
  held: Size = 0,  // The length of all the heads' records.
  chore: Chore = :nothing,
  start: ProofOnly<Size> = proof_only(0),  // The present merge's first run.
}

// What has been emitted. Only proofs keep it.
pub spec data RecordLog { records: List<List<u8>> }

pub fn Merge.new(take planned: Plan) -> Merge { Merge { plan: planned } }

// Emits all the stored records in order, and discards their runs.
pub fn Merge.finish<S: Store, E>(
  edit self,
  edit stored: Runs,
  edit storage: S,
  emit: fn([u8]) fails E,
  edit log: ProofOnly<RecordLog>,
) fails DamagedRun | S.Failure | E {
  proved require @is_valid(stored, log)
  claim @is_valid(stored, log)
  claim @keeps_records(stored, log, old self, old stored, old log)
  claim if succeeds {
    @heads.is_empty() and every run in stored.all { not run.is_stored }
  }

  claim if succeeds {
    every record: List<u8> { stored.times_unread(record) == 0 }
  }

  loop {
    invariant @is_valid(stored, log) and @keeps_records(stored, log, old self, old stored, old log)

    if @chore is not :nothing {
      @do_chore(edit stored, edit storage, log)
    } else if @opened < @end {
      @open_next(edit stored, edit storage, log)
    } else if not @heads.is_empty() {
      @pass_on(edit stored, edit storage, emit, edit log)
    } else if @end < stored.all.size {
      @begin_next(stored, log)
    } else {
      return
    }
  }
}

fn Merge.begin_next(edit self, stored: Runs, log: ProofOnly<RecordLog>) {
  proved require @is_valid(stored, log), @chore is :nothing, @opened == @end, @heads.is_empty()
  proved require @end < stored.all.size
  claim @is_valid(stored, log) and identical(@plan, old @plan)

  @start = proof_only(@end)
  @end = @plan.ends[@begun]
  @begun += 1
  @output = if @end < stored.all.size { stored.all.size } else { none }
}

fn Merge.open_next<S: Store>(
  edit self,
  edit stored: Runs,
  edit storage: S,
  log: ProofOnly<RecordLog>,
) fails DamagedRun | S.Failure {
  proved require @is_valid(stored, log), @chore is :nothing, @opened < @end
  claim @is_valid(stored, log)
  claim @keeps_records(stored, log, old self, old stored, log)

  record =
    stored.read_next(edit storage, @opened, none, @room()) else panic("every run has a record")
  @add_head(stored.order, Box.of(Head { run: @opened, rank: 0, record }))
  @opened += 1
  proof if stored.stretched is none { heads_fit(@heads.all(), @plan.longests, @start, @end) }
}

fn Merge.pass_on<S: Store, E>(
  edit self,
  edit stored: Runs,
  edit storage: S,
  emit: fn([u8]) fails E,
  edit log: ProofOnly<RecordLog>,
) fails S.Failure | E {
  proved require @is_valid(stored, log), @chore is :nothing, @opened == @end
  claim @is_valid(stored, log)
  claim @keeps_records(stored, log, old self, old stored, old log)

  record = @heads.smallest().record
  if @output is some(run) {
    stored.add(edit storage, run, record)
  } else {
    hand_over(record, emit, edit log)
  }

  @held -= record.size
  @chore = :replace(@heads.remove_smallest())
}

fn Merge.do_chore<S: Store>(
  edit self,
  edit stored: Runs,
  edit storage: S,
  log: ProofOnly<RecordLog>,
) fails DamagedRun | S.Failure {
  proved require @is_valid(stored, log)
  claim @is_valid(stored, log)
  claim @keeps_records(stored, log, old self, old stored, log)

  match @chore {
    :nothing => {}
    :replace(spent) => {
      run = spent.run
      match take stored.read_next(edit storage, run, spent.record, @room()) {
        some(record) => {
          // Reusing the box saves an allocation for each record.
          :replace(reused) = replace(edit @chore, :nothing) else panic("the chore hasn't changed")
          var head = reused
          head.record = record
          @add_head(stored.order, head)
          proof if stored.stretched is none {
            heads_fit(@heads.all(), @plan.longests, @start, @end)
          }
        }
        none => @chore = :discard(run)
      }
    }
    :discard(run) => {
      stored.discard(edit storage, run)
      @chore = :nothing
    }
  }
}

// How long another head may be.
fn Merge.room(self) -> Int {
  if @heads.size < 2 { max_region_size } else { @plan.capacity - @held }
}

fn Merge.add_head(edit self, keys: Order, take new: Box<Head>) {
  proved require @heads.is_in_order(keys), new.record.size < max_region_size
  claim @heads.is_in_order(keys) and @heads.has_gained(old @heads, old new)
  claim @held == old @held + (old new).record.size

  @held += new.record.size
  @heads.add(keys, new)
}

// Nothing else may call a sorter's `emit`, since claims can only follow its calls through this
// function. proved.stet has the claims on the call itself.
pub inline fn hand_over<E>(record: [u8], emit: fn([u8]) fails E, edit log: ProofOnly<RecordLog>)
    fails E {
  claim log.records == if succeeds { (old log).records + [record] } else { (old log).records }

  emit(record)
  log = proof_only(RecordLog { records: log.records + [record] })
}
