// Uses a workspace as a caller might, so that its claims are proved for any key, and for an `emit`
// that can fail. This file has no `pub module` line, so the package's users
// can't import it.

import ./internals/block
import ./workspace { Capacity, Workspace }

// Nothing is known of an output. It may accept or refuse any record.
pub port Output {
  accepts(run: Int, record: [u8]) -> Bool
}

pub data Refused {}

fn write(run: Int, record: [u8]) fails Refused {
  if not Output.accepts(run, record) { fail Refused {} }
}

// Nothing is known of the keys either. Each record's may be any part of it.
pub data Key { record: List<u8>, from: Size, to: Size }

fn look_up(record: [u8], keys: [Key]) -> [u8] {
  key = keys.first_where(key => key.record == record) else return record
  record.slice(key.from, key.to) else record
}

pub fn by_key(capacity: Capacity, keys: [Key]) -> Workspace {
  Workspace.by_key(capacity, look_up(_, keys))
}

// The workspace's claims are about what `hand_over` passes on, and nothing gets out another way.
spec fn is_all_handed_over() -> Bool { Output.accepts.calls.size == workspace.hand_over.calls.size }

// The caller is given just what the log records, and a refusal isn't hidden.
pub fn hand_over(
  run: Int,
  record: [u8],
  edit output: ProofOnly<workspace.Output>,
  records: ProofOnly<block.Records>,
  at: block.Address,
) {
  claim Output.accepts.calls.size == 1
  claim before Output.accepts(given_run, given) { given_run == run and given == record }
  claim fails == Output.accepts returned false

  workspace.hand_over(run, record, write, edit output, records, at)
}

pub fn push(edit sorter: Workspace, record: [u8]) {
  claim if succeeds { is_all_handed_over() }
  claim if fails { is_all_handed_over() }

  sorter.push(record, write)
}

pub fn drain(edit sorter: Workspace) {
  claim if succeeds { is_all_handed_over() }
  claim if fails { is_all_handed_over() }

  sorter.drain(write)
}
