// Uses a workspace as a caller might, so that its claims are proved for an `emit` that can fail.
// This file has no `pub module` line, so the package's users can't import it.

import ./workspace { Workspace }

// Nothing is known of an output. It may accept or refuse any record.
pub port Output {
  accepts(run: Int, record: [u8]) -> Bool
}

pub data Refused {}

fn write(run: Int, record: [u8]) fails Refused {
  if not Output.accepts(run, record) { fail Refused {} }
}

pub fn push(edit sorter: Workspace, record: [u8]) { sorter.push(record, write) }
pub fn drain(edit sorter: Workspace) { sorter.drain(write) }
