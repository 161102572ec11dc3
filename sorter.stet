// Sorts a stream of records of uneven lengths in little memory. A workspace presorts them into
// runs, which go to a store, and are merged when the input ends.
//
// Push each record, and then finish. If the store or `emit` fails, the failure is passed on, and
// the same call can be made again with nothing lost or repeated. A failed push can also be skipped.

pub module

part internals/proofs/sorter

import ./internals/block { max_region_size }
import ./internals/merge { Merge, RecordLog }
import ./internals/order { Order }
import ./internals/plan { Plan }
import ./internals/runs { Runs }
import ./store { DamagedRun, Store }
import ./workspace { Capacity, TooLarge, Workspace }

// The most runs that are read at once.
pub type Width = plan.Width

pub const default_width: Width = 64

pub unique type Sorter<S: Store> {
  pub store: S,
  width: Width,
  max_record_size: Int,
  stage: Stage,
  runs: Runs,
  is_closed: Bool = false,
  did_all_fit: Bool = false,  // The workspace had emitted nothing when finishing began.
  // Only proofs keep what was accepted and what was emitted.
  input: ProofOnly<RecordLog> = proof_only(RecordLog { records: [] }),
  output: ProofOnly<RecordLog> = proof_only(RecordLog { records: [] }),
  // The runs were given just what the workspace emitted. That this stays true is only tested, since
  // the prover can't follow a closure's edits through `Workspace.push`.
  was_all_stored: ProofOnly<Bool> = proof_only(true),
}
  // Nothing is ever emitted out of order, whatever the store returns.
  claim @output.is_sorted(@runs.order)

  // During a merge, each accepted record is in one place: a run, the merge, or what has come out.
  // That's unless the store has slipped a changed one past the checks.
  claim if @stage is :merging(_, merger) and @runs.is_faithful and @was_all_stored {
    every record: List<u8> {
      @runs.times_unread(record) + merger.times_held(record) + @output.times(record)
        == @input.times(record)
    }
  }

  // No run is discarded until all of its records have been read, and passed on.
  claim @stage is :given_up(_) or every i, run in @runs.all {
    run.is_stored
      or (run.unread.is_empty() and @stage is :merging(_, merger) and merger.heads_of(i) == 0)
  }

  // A run is only read once all those that are a width or more before it have been discarded.
  claim @stage is :given_up(_)
    or every i, run in @runs.all { not run.is_stored or @runs.read_below - i <= @width }

  // A merge keeps to the limit on writing: that of the width, unless the runs' longest records
  // wouldn't fit together, and never more than if every run had the longest of all.
  claim if @stage is :merging(stats, Merge { plan: planned, .. }) {
    planned.is_within_limit(plan.sure_width(@width, stats.capacity, planned.presorted_longests()))
      and planned.is_within_limit(min(@width, max(2, stats.capacity / (@runs.longest + 16))))
  }

  // It holds records of at most the capacity in all, or two records.
  claim if @stage is :merging(stats, merger) {
    merger.heads.size <= @width
      and (merger.heads.size <= 2
        or merger.heads.all().sum(head => head.record.size) <= stats.capacity)
      and every head in merger.heads.all() { head.record.size <= @runs.longest }
  }

  // Its parts agree.
  claim match @stage {
    :presorting(presorter) => presorter.has_keys(@runs.order)
      and has_accepted(presorter, @input)
      and @runs.is_only_written
      and if @did_all_fit {
        @is_closed and has_logged(@output, presorter.emitted()) and presorter.has_one_run()
      } else {
        @output.records.is_empty()
      }
    :merging(stats, merger) => @is_closed
      and merger.is_valid(@runs, @output)
      and (merger.plan.width, merger.plan.capacity) == (@width, stats.capacity)
    :given_up(_) => @is_closed
  }

// A merge takes the place of the workspace's region, so only its statistics are kept.
type Stage = presorting(Workspace) | merging(workspace.Stats, Merge) | given_up(workspace.Stats)

pub data Stats { workspace: workspace.Stats, written_records: Int, written_bytes: Int }

// A push came after finishing had begun, or a push or a finish came after giving up.
pub data Closed {}

Closed is Shown {
  fn text(self) -> Text { "this sort has begun to finish, or has been given up" }
}

// Makes a sorter that compares whole records, byte by byte.
pub fn Sorter.new(capacity: Capacity, take store: S, width: Width = default_width) -> Sorter<S> {
  claim every record: List<u8> {
    if record.size < max_region_size { result.runs.order.key_for(record) == record }
  }

  claim result.width == width and result.input.records.is_empty()

  Sorter.around(Workspace.new(capacity), store, width)
}

// Makes a sorter that compares only the part of each record that `key_of` returns. Records with
// equal keys come out in no particular order.
pub fn Sorter.by_key(
  capacity: Capacity,
  take key_of: fn([u8]) -> [u8],
  take store: S,
  width: Width = default_width,
) -> Sorter<S> {
  claim every record: List<u8> {
    if record.size < max_region_size { result.runs.order.key_for(record) == (old key_of)(record) }
  }

  claim result.width == width and result.input.records.is_empty()

  Sorter.around(Workspace.by_key(capacity, key_of), store, width)
}

fn Sorter.around(take presorter: Workspace, take store: S, width: Width) -> Sorter<S> {
  proved require presorter.stats.accepted == 0

  Sorter {
    store,
    width,
    max_record_size: presorter.max_record_size(),
    runs: Runs.new(presorter.order()),
    stage: :presorting(presorter),
  }
}

// The length of the longest record that `push` accepts.
pub fn Sorter.max_record_size(self) -> Int { @max_record_size }

pub fn Sorter.stats(self) -> Stats {
  Stats {
    workspace: @stage.stats(),
    written_records: @runs.written_records,
    written_bytes: @runs.written_bytes,
  }
}

fn Stage.stats(self) -> workspace.Stats {
  match self {
    :presorting(presorter) => presorter.stats
    :merging(stats, _) | :given_up(stats) => stats
  }
}

// Copies a record in, first storing as many held records as it takes to make room. If the call
// fails, the record hasn't been accepted.
pub fn Sorter.push(edit self, record: [u8]) fails TooLarge | Closed | S.Failure {
  claim @input.records
    == if succeeds { (old @input).records + [record] } else { (old @input).records }
  claim if old @is_closed { fails Closed {} }
  claim identical(@runs.order, old @runs.order) and @width == old @width

  if @is_closed { fail Closed {} }
  :presorting(presorter) = edit @stage else panic("a sorter has its workspace until it's closed")
  presorter.push(record, (run, outgoing) => @runs.add(edit @store, run, outgoing))
  @input = proof_only(RecordLog { records: @input.records + [record] })
}

// Emits every accepted record in order, and leaves no run stored.
pub fn Sorter.finish<S: Store, E>(edit self, emit: fn([u8]) fails E)
    fails DamagedRun | Closed | S.Failure | E {
  claim @is_closed and @input == old @input and @width == old @width
  claim identical(@runs.order, old @runs.order)

  // Once it has succeeded, every accepted record has come out exactly once.
  claim if succeeds and @runs.is_faithful and @was_all_stored {
    every record: List<u8> { @output.times(record) == @input.times(record) }
  }

  claim if succeeds and not @did_all_fit {
    every run in @runs.all { not run.is_stored }
  }

  claim if succeeds { not @runs.may_have_leftovers }

  if not @is_closed {
    (@is_closed, @did_all_fit) = (true, @stage.stats().emitted == 0)
  }

  if not @did_all_fit { @begin_merging() }
  match edit @stage {
    :presorting(presorter) => {
      emit_all(edit presorter, emit, edit @output, proof_only(@runs.order))
      proof all_came_out(presorter, @input)
    }
    :merging(_, merger) => merger.finish(edit @runs, edit @store, emit, edit @output)
    :given_up(_) => fail Closed {}
  }

  @runs.discard_leftovers(edit @store)
}

// If nothing has had to leave the workspace, all of its records are in one run.
fn emit_all<E>(
  edit presorter: Workspace,
  emit: fn([u8]) fails E,
  edit output: ProofOnly<RecordLog>,
  keys: ProofOnly<Order>,
) fails E {
  proved require presorter.has_keys(keys)
  proved require has_logged(output, presorter.emitted()), presorter.has_one_run()
  claim has_logged(output, presorter.emitted()) and presorter.has_one_run()
  claim output.is_sorted(keys) by { one_run_is_sorted(presorter, output, keys) }
  claim presorter.follows(old presorter)
    and presorter.stats.accepted == old presorter.stats.accepted
  claim if succeeds {
    every number in 1..=presorter.stats.accepted { presorter.times_emitted(number) == 1 }
  }

  presorter.drain((_, record) => {
    // The two logs grow in step.
    invariant has_logged(output, presorter.emitted())

    merge.hand_over(record, emit, edit output)
  })
}

// Stores what's left in the workspace, if that's still to do, and puts a merge in its place.
fn Sorter.begin_merging(edit self) fails S.Failure {
  proved require @is_closed and not @did_all_fit
  claim if succeeds { @stage is not :presorting(_) }

  :presorting(presorter) = edit @stage else return
  presorter.drain((run, record) => @runs.add(edit @store, run, record))
  @was_all_stored = proof_only(@runs.written == presorter.emitted().map(out => out.bytes))
  proof all_came_out(presorter, @input)
  stats = presorter.stats

  // Runs whose longest records can't all be held together are merged first, and with each other.
  // That leaves fewer such runs, so the later merges can be wider.
  if plan.is_crowded(@width, stats.capacity, @runs.longests()) { @runs.put_longest_first() }
  longests = @runs.longests()
  planned = Plan.new(@width, stats.capacity, longests)
  proof plan.is_no_worse(planned, @width, stats.capacity, longests, @runs.longest)
  @stage = :merging(stats, Merge.new(planned))
}

// Ends the sort, and discards its runs. Even if the store fails, the sort can't be taken up again,
// but calling this again discards the rest.
pub fn Sorter.give_up(edit self) fails S.Failure {
  claim @stage is :given_up(_)
  claim if succeeds {
    not @runs.may_have_leftovers and every run in @runs.all { not run.is_stored }
  }

  @is_closed = true
  @stage = :given_up(@stage.stats())
  @runs.discard_all(edit @store)
  @runs.discard_leftovers(edit @store)
}
