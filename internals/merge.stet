// Merges the stored runs, from the first on, into longer ones, until one merge can emit them all.
//
// It works in steps that each make one call to the store or to `emit`. A step whose call fails
// changes nothing, so it can be taken again.

part proofs/merge

import ../store { DamagedRun, Store }
import ./block { max_region_size }
import ./order { Order }
import ./plan { Plan }
import ./rank { Landmark }
import ./runs { Runs }

// A run's smallest record that hasn't been passed on. Its rank settles most comparisons, so a long
// record isn't searched for its key whenever a short one passes it.
pub data Head { run: Size, rank: u64, record: List<u8> }

// What has to be done for the run whose head was just passed on.
type Chore = nothing | replace(Box<Head>) | discard(Size)

pub type Merge {
  pub readonly plan: Plan,
  begun: Size = 0,  // How many of the plan's merges have begun.
  // The runs below `opened` have been read from, and the present merge takes those below `end`.
  opened: Size = 0,
  end: Size = 0,
  output: Size? = none,  // The last merge has no run of its own, and emits.
  // The smallest is last. A heap would compare two long heads again for each record that passed
  // them, but here only a newcomer is ever compared. They're boxed so that it has few bytes to move
  // aside, even among thousands.
  pub readonly heads: List<Box<Head>> = [],
  held: Size = 0,  // The length of all the heads' records.
  landmark: Landmark,
  chore: Chore = :nothing,
  start: ProofOnly<Size> = proof_only(0),  // The present merge's first run.
}

// What has been emitted. Only proofs keep it.
pub spec data RecordLog { records: List<List<u8>> }

pub fn Merge.new(take planned: Plan) -> Merge { Merge { plan: planned, landmark: Landmark.of("") } }

// Emits all the stored records in order, and discards their runs.
pub fn Merge.finish<S: Store, E>(
  edit self,
  edit stored: Runs,
  edit storage: S,
  emit: fn([u8]) fails E,
  edit log: ProofOnly<RecordLog>,
) fails DamagedRun | S.Failure | E {
  proved require @is_valid(stored, log)
  claim @is_valid(stored, log)
  claim @keeps_records(stored, log, old self, old stored, old log)
  claim if succeeds {
    @heads.is_empty() and every run in stored.all { not run.is_stored }
  }

  claim if succeeds {
    every record: List<u8> { stored.times_unread(record) == 0 }
  }

  loop {
    invariant @is_valid(stored, log) and @keeps_records(stored, log, old self, old stored, old log)

    if @chore is not :nothing {
      @do_chore(edit stored, edit storage, log)
    } else if @opened < @end {
      @open_next(edit stored, edit storage, log)
    } else if not @heads.is_empty() {
      @pass_on(edit stored, edit storage, emit, edit log)
    } else if @end < stored.all.size {
      @begin_next(stored, log)
    } else {
      return
    }
  }
}

fn Merge.begin_next(edit self, stored: Runs, log: ProofOnly<RecordLog>) {
  proved require @is_valid(stored, log), @chore is :nothing, @opened == @end, @heads.is_empty()
  proved require @end < stored.all.size
  claim @is_valid(stored, log) and identical(@plan, old @plan)

  @start = proof_only(@end)
  @end = @plan.ends[@begun]
  @begun += 1
  @output = if @end < stored.all.size { stored.all.size } else { none }
}

fn Merge.open_next<S: Store>(
  edit self,
  edit stored: Runs,
  edit storage: S,
  log: ProofOnly<RecordLog>,
) fails DamagedRun | S.Failure {
  proved require @is_valid(stored, log), @chore is :nothing, @opened < @end
  claim @is_valid(stored, log)
  claim @keeps_records(stored, log, old self, old stored, log)

  record =
    stored.read_next(edit storage, @opened, none, @room()) else panic("every run has a record")
  @add_head(stored.order, Box.of(Head { run: @opened, rank: 0, record }))
  @opened += 1
  proof if stored.stretched is none { heads_fit(@heads, @plan.longests, @start, @end) }
}

fn Merge.pass_on<S: Store, E>(
  edit self,
  edit stored: Runs,
  edit storage: S,
  emit: fn([u8]) fails E,
  edit log: ProofOnly<RecordLog>,
) fails S.Failure | E {
  proved require @is_valid(stored, log), @chore is :nothing, @opened == @end
  claim @is_valid(stored, log)
  claim @keeps_records(stored, log, old self, old stored, old log)

  last = @heads.size - 1
  if @output is some(run) {
    stored.add(edit storage, run, @heads[last].record)
  } else {
    hand_over(@heads[last].record, emit, edit log)
  }

  @held -= @heads[last].record.size
  @chore = :replace(@heads.remove(last))
}

fn Merge.do_chore<S: Store>(
  edit self,
  edit stored: Runs,
  edit storage: S,
  log: ProofOnly<RecordLog>,
) fails DamagedRun | S.Failure {
  proved require @is_valid(stored, log)
  claim @is_valid(stored, log)
  claim @keeps_records(stored, log, old self, old stored, log)

  match @chore {
    :nothing => {}
    :replace(spent) => {
      run = spent.run
      match take stored.read_next(edit storage, run, spent.record, @room()) {
        some(record) => {
          // Reusing the box saves an allocation for each record.
          :replace(reused) = replace(edit @chore, :nothing) else panic("the chore hasn't changed")
          var head = reused
          head.record = record
          @add_head(stored.order, head)
          proof if stored.stretched is none { heads_fit(@heads, @plan.longests, @start, @end) }
        }
        none => @chore = :discard(run)
      }
    }
    :discard(run) => {
      stored.discard(edit storage, run)
      @chore = :nothing
    }
  }
}

// How long another head may be.
fn Merge.room(self) -> Int {
  if @heads.size < 2 { max_region_size } else { @plan.capacity - @held }
}

// Ranks a head, and puts it in its place.
fn Merge.add_head(edit self, keys: Order, take new: Box<Head>) {
  proved require are_in_order(@heads, @landmark, keys), new.record.size < max_region_size
  claim are_in_order(@heads, @landmark, keys)
  claim every head in @heads {
    (old @heads).has(head) or (head.run == (old new).run and head.record == (old new).record)
  }

  claim @heads.size == old @heads.size + 1 and @held == old @held + (old new).record.size
  claim @heads.sum(head => head.record.size)
    == (old @heads).sum(head => head.record.size) + (old new).record.size
  claim every other: Int {
    @heads_of(other) == (old self).heads_of(other) + Int(other == (old new).run)
  }

  claim every other: List<u8> {
    @times_held(other) == (old self).times_held(other) + Int(other == (old new).record)
  }

  key = keys.key_in(new.record)
  if @heads.is_empty() { @landmark = Landmark.of(key) }
  ranked = @landmark.rank(key)
  at = @heads.partition_point(head => {
    if head.rank == ranked { key.less(keys.key_in(head.record)) } else { ranked < head.rank }
  })

  new.rank = ranked
  @held += new.record.size
  @heads.insert(at, new)
  proof still_in_order(@heads, old @heads, at, @landmark, keys)
}

// Nothing else may call a sorter's `emit`, since claims can only follow its calls through this
// function. proved.stet has the claims on the call itself.
pub inline fn hand_over<E>(record: [u8], emit: fn([u8]) fails E, edit log: ProofOnly<RecordLog>)
    fails E {
  claim log.records == if succeeds { (old log).records + [record] } else { (old log).records }

  emit(record)
  log = proof_only(RecordLog { records: log.records + [record] })
}
