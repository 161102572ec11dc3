// Merges the stored runs, the oldest first, into longer ones, until one merge can emit them all.
//
// It works in steps that each make one call to the store or to `emit`. A step whose call fails
// changes nothing, so it can be taken again.

import ../store { DamagedRun, Store }
import ./order { Order }
import ./plan { Width }
import ./rank { Landmark }
import ./runs { Runs }

// A run's smallest record that hasn't been passed on. Its rank settles most comparisons, so a long
// record isn't searched for its key whenever a short one passes it.
pub data Head { run: Size, rank: u64, record: List<u8> }

// What has to be done for the run whose head was just passed on.
type Chore = nothing | replace(Head) | discard(Size)

pub type Merge {
  pub readonly width: Width,
  // The runs below `opened` have been read from, and the present merge takes those below `end`.
  opened: Size = 0,
  end: Size = 0,
  output: Size? = none,  // The last merge has no run of its own, and emits.
  // The smallest is last. A heap would compare two long heads again for each record that passed
  // them, but here only a newcomer is ever compared.
  pub readonly heads: List<Head> = [],
  landmark: Landmark,
  chore: Chore = :nothing,
}

pub fn Merge.new(width: Width) -> Merge { Merge { width, landmark: Landmark.of("") } }

// Emits all the stored records in order, and discards their runs.
pub fn Merge.finish<S: Store, E>(
  edit self,
  edit stored: Runs,
  edit storage: S,
  emit: fn([u8]) fails E,
) fails DamagedRun | S.Failure | E {
  loop {
    if @chore is not :nothing {
      @do_chore(edit stored, edit storage)
    } else if @opened < @end {
      @open_next(edit stored, edit storage)
    } else if not @heads.is_empty() {
      @pass_on(edit stored, edit storage, emit)
    } else if @end < stored.all.size {
      @begin_next(stored)
    } else {
      return
    }
  }
}

fn Merge.begin_next(edit self, stored: Runs) {
  @end += plan.merge_size(stored.all.size - @end, @width)
  @output = if @end < stored.all.size { stored.all.size } else { none }
}

fn Merge.open_next<S: Store>(edit self, edit stored: Runs, edit storage: S)
    fails DamagedRun | S.Failure {
  record = stored.read_next(edit storage, @opened, none) else panic("every run has a record")
  @add_head(stored.order, @opened, record)
  @opened += 1
}

fn Merge.pass_on<S: Store, E>(edit self, edit stored: Runs, edit storage: S, emit: fn([u8]) fails E)
    fails S.Failure | E {
  last = @heads.size - 1
  if @output is some(run) {
    stored.add(edit storage, run, @heads[last].record)
  } else {
    emit(@heads[last].record)
  }

  @chore = :replace(@heads.remove(last))
}

fn Merge.do_chore<S: Store>(edit self, edit stored: Runs, edit storage: S)
    fails DamagedRun | S.Failure {
  match @chore {
    :nothing => {}
    :replace(spent) => {
      run = spent.run
      match take stored.read_next(edit storage, run, spent.record) {
        some(record) => {
          @add_head(stored.order, run, record)
          @chore = :nothing
        }
        none => @chore = :discard(run)
      }
    }
    :discard(run) => {
      stored.discard(edit storage, run)
      @chore = :nothing
    }
  }
}

fn Merge.add_head(edit self, keys: Order, run: Size, take record: List<u8>) {
  key = keys.key_in(record)
  if @heads.is_empty() { @landmark = Landmark.of(key) }
  ranked = @landmark.rank(key)
  at = @heads.partition_point(head => {
    if head.rank == ranked { key.less(keys.key_in(head.record)) } else { ranked < head.rank }
  })

  @heads.insert(at, Head { run, rank: ranked, record })
}
