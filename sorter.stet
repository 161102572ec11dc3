// Sorts a stream of records of uneven lengths in little memory. A workspace presorts them into
// runs, which go to a store, and are merged when the input ends.
//
// Push each record, and then finish. If the store or `emit` fails, the failure is passed on, and
// the same call can be made again with nothing lost or repeated.

pub module

import ./internals/merge { Merge }
import ./internals/order { Order }
import ./internals/plan
import ./internals/runs { Runs }
import ./store { DamagedRun, Store }
import ./workspace { Capacity, TooLarge, Workspace }

// The most runs that are read at once.
pub type Width = plan.Width

pub const default_width: Width = 64

pub unique type Sorter<S: Store> {
  pub store: S,
  width: Width,
  max_record_size: Int,
  stage: Stage,
  runs: Runs,
  is_closed: Bool = false,
}

// A merge takes the place of the workspace's region, so only its statistics are kept.
type Stage = presorting(Workspace) | merging(workspace.Stats, Merge) | given_up(workspace.Stats)

pub data Stats { workspace: workspace.Stats, written_records: Int, written_bytes: Int }

// A push came after finishing had begun, or a push or a finish came after giving up.
pub data Closed {}

Closed is Shown {
  fn text(self) -> Text { "this sort has begun to finish, or has been given up" }
}

// Makes a sorter that compares whole records, byte by byte.
pub fn Sorter.new(capacity: Capacity, take store: S, width: Width = default_width) -> Sorter<S> {
  Sorter.by_key(capacity, order.whole_record, store, width)
}

// Makes a sorter that compares only the part of each record that `key_of` returns. Records with
// equal keys come out in no particular order.
pub fn Sorter.by_key(
  capacity: Capacity,
  take key_of: fn([u8]) -> [u8],
  take store: S,
  width: Width = default_width,
) -> Sorter<S> {
  presorter = Workspace.by_key(capacity, key_of)
  Sorter {
    store,
    width,
    max_record_size: presorter.max_record_size(),
    stage: :presorting(presorter),
    runs: Runs.new(Order.new(key_of)),
  }
}

// The length of the longest record that `push` accepts.
pub fn Sorter.max_record_size(self) -> Int { @max_record_size }

pub fn Sorter.stats(self) -> Stats {
  Stats {
    workspace: @stage.stats(),
    written_records: @runs.written_records,
    written_bytes: @runs.written_bytes,
  }
}

fn Stage.stats(self) -> workspace.Stats {
  match self {
    :presorting(presorter) => presorter.stats
    :merging(stats, _) | :given_up(stats) => stats
  }
}

// Copies a record in, first storing as many held records as it takes to make room. If the call
// fails, the record hasn't been accepted.
pub fn Sorter.push(edit self, record: [u8]) fails TooLarge | Closed | S.Failure {
  if @is_closed { fail Closed {} }
  :presorting(presorter) = edit @stage else panic("a sorter has its workspace until it's closed")
  presorter.push(record, (run, outgoing) => @runs.add(edit @store, run, outgoing))
}

// Emits every accepted record in order, and leaves no run stored.
pub fn Sorter.finish<S: Store, E>(edit self, emit: fn([u8]) fails E)
    fails DamagedRun | Closed | S.Failure | E {
  @is_closed = true
  if edit @stage is :presorting(presorter) {
    if @runs.all.is_empty() {
      // Nothing has left the workspace for the store, so all of its records are in one run.
      presorter.drain((_, record) => emit(record))
    } else {
      presorter.drain((run, record) => @runs.add(edit @store, run, record))
    }

    stats = presorter.stats
    @stage = :merging(stats, Merge.new(plan.usable_width(@width, stats.capacity, @runs.longest)))
  }

  :merging(_, merger) = edit @stage else fail Closed {}
  merger.finish(edit @runs, edit @store, emit)
}

// Ends the sort, and discards its runs. Even if the store fails, the sort can't be taken up again,
// but calling this again discards the rest.
pub fn Sorter.give_up(edit self) fails S.Failure {
  @is_closed = true
  @stage = :given_up(@stage.stats())
  @runs.discard_all(edit @store)
}
