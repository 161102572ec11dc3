// Uses a workspace and a sorter as a caller might, so that their claims are proved for any key, and
// for an `emit` and a store that can fail. This file has no `pub module` line, so the package's
// users can't import it.

import ./internals/block
import ./internals/merge { RecordLog }
import ./internals/runs { Runs }
import ./sorter { Sorter, Width }
import ./store { Store }
import ./workspace { Capacity, Workspace }

// Nothing is known of an output. It may accept or refuse any record.
pub port Output {
  accepts(run: Int, record: [u8]) -> Bool
}

pub data Refused {}

fn write(run: Int, record: [u8]) fails Refused {
  if not Output.accepts(run, record) { fail Refused {} }
}

// Nothing is known of the keys either. Each record's may be any part of it.
pub data Key { record: List<u8>, from: Size, to: Size }

fn look_up(record: [u8], keys: [Key]) -> [u8] {
  key = keys.first_where(key => key.record == record) else return record
  record.slice(key.from, key.to) else record
}

pub fn by_key(capacity: Capacity, keys: [Key]) -> Workspace {
  Workspace.by_key(capacity, look_up(_, keys))
}

// The workspace's claims are about what `hand_over` passes on, and nothing gets out another way.
spec fn is_all_handed_over() -> Bool { Output.accepts.calls.size == workspace.hand_over.calls.size }

// The caller is given just what the log records, and a refusal isn't hidden.
pub fn hand_over(
  run: Int,
  record: [u8],
  edit output: ProofOnly<workspace.Output>,
  records: ProofOnly<block.Records>,
  at: block.Address,
) {
  claim Output.accepts.calls.size == 1
  claim before Output.accepts(given_run, given) { given_run == run and given == record }
  claim fails == Output.accepts returned false

  workspace.hand_over(run, record, write, edit output, records, at)
}

pub fn push(edit presorter: Workspace, record: [u8]) {
  claim if succeeds { is_all_handed_over() }
  claim if fails { is_all_handed_over() }

  presorter.push(record, write)
}

pub fn drain(edit presorter: Workspace) {
  claim if succeeds { is_all_handed_over() }
  claim if fails { is_all_handed_over() }

  presorter.drain(write)
}

// Nothing is known of a store. It may refuse any call, and read back anything.
pub port Storage {
  adds(run: Int, record: [u8]) -> Bool
  reads(run: Int) -> next(List<u8>?) | refused
  discards(run: Int) -> Bool
  discards_leftovers() -> Bool
}

pub data AnyStore {}

pub AnyStore is Store {
  fn add(edit self, run: Int, record: [u8]) fails Refused {
    if not Storage.adds(run, record) { fail Refused {} }
  }

  fn read_next(edit self, run: Int) -> List<u8>? fails Refused {
    :next(record) = Storage.reads(run) else fail Refused {}
    record
  }

  fn discard(edit self, run: Int) fails Refused {
    if not Storage.discards(run) { fail Refused {} }
  }

  fn discard_leftovers(edit self) fails Refused {
    if not Storage.discards_leftovers() { fail Refused {} }
  }
}

pub fn sorter_by_key(capacity: Capacity, keys: [Key], width: Width) -> Sorter<AnyStore> {
  Sorter.by_key(capacity, look_up(_, keys), AnyStore {}, width)
}

// The sorter's claims are about what `Runs` and its log record. The store and `emit` are given just
// that, and their refusals aren't hidden.
pub fn add(edit stored: Runs, edit storage: AnyStore, place: Int, record: [u8]) {
  spec number = (old stored).all.get(place)?.number else place

  claim Storage.adds.calls.size == 1 and fails == Storage.adds returned false
  claim before Storage.adds(given_number, given) { given_number == number and given == record }

  stored.add(edit storage, place, record)
}

pub fn read_next(
  edit stored: Runs,
  edit storage: AnyStore,
  place: Int,
  previous: [u8]?,
  room: Int,
) -> List<u8>? {
  require place < stored.all.size, if previous is some(other) { other.size <= stored.longest }
  claim Storage.reads.calls.size <= 1
  claim before Storage.reads(given_number) { given_number == (old stored).all[place].number }
  claim if succeeds {
    any Storage.reads(_) returned answer { answer is :next(record) and record == result }
  }

  stored.read_next(edit storage, place, previous, room)
}

pub fn discard(edit stored: Runs, edit storage: AnyStore, place: Int) {
  claim Storage.discards.calls.size == 1 and fails == Storage.discards returned false
  claim before Storage.discards(given_number) { given_number == (old stored).all[place].number }

  stored.discard(edit storage, place)
}

pub fn discard_leftovers(edit stored: Runs, edit storage: AnyStore) {
  claim Storage.discards_leftovers.calls.size == Int(old stored.may_have_leftovers)
  claim fails == Storage.discards_leftovers returned false

  stored.discard_leftovers(edit storage)
}

pub fn emit_sorted(record: [u8], edit log: ProofOnly<RecordLog>) {
  claim Output.accepts.calls.size == 1 and fails == Output.accepts returned false
  claim before Output.accepts(_, given) { given == record }

  merge.hand_over(record, given => write(0, given), edit log)
}

pub fn push_to_sorter(edit sort: Sorter<AnyStore>, record: [u8]) {
  claim if succeeds { Storage.adds.calls.size == Runs.add.calls.size }
  claim Storage.reads never called and Storage.discards never called

  sort.push(record)
}

pub fn finish(edit sort: Sorter<AnyStore>) { sort.finish(record => write(0, record)) }
pub fn give_up(edit sort: Sorter<AnyStore>) { sort.give_up() }
