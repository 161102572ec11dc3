// How a sorter's logs agree with its workspace's.

part of sorter

spec fn times_in(emitted: [workspace.Emitted], record: [u8]) -> Int {
  emitted.count(out => out.bytes == record)
}

spec fn has_accepted(presorter: Workspace, input: RecordLog) -> Bool {
  presorter.stats.accepted == input.records.size and every number in 1..=input.records.size {
    presorter.accepted(number) == input.records[number - 1]
  }
}

// All that the workspace has emitted went straight to the caller.
spec fn has_logged(output: RecordLog, emitted: [workspace.Emitted]) -> Bool {
  output.records == emitted.map(out => out.bytes)
}

proof fn one_run_is_sorted(presorter: Workspace, output: RecordLog, keys: Order) {
  require presorter.has_one_run(), presorter.has_keys(keys), has_logged(output, presorter.emitted())
  claim output.is_sorted(keys)

  prove every out in presorter.emitted() { presorter.key(out.bytes) == keys.key_for(out.bytes) }
}

// The workspace counts records by their numbers, and the sorter by their bytes.
proof fn all_came_out(presorter: Workspace, input: RecordLog) {
  require has_accepted(presorter, input)
  require every number in 1..=input.records.size { presorter.times_emitted(number) == 1 }
  claim every record: List<u8> {
    presorter.emitted().map(out => out.bytes).count(other => other == record) == input.times(record)
  } by {
    same_count(presorter.emitted(), input.records, record)
  }
}

proof fn same_count(emitted: [workspace.Emitted], accepted: [List<u8>], record: [u8]) {
  require every out in emitted {
    1 <= out.number <= accepted.size and out.bytes == accepted[out.number - 1]
  }

  require every number in 1..=accepted.size { emitted.count(out => out.number == number) == 1 }
  decreases accepted.size
  claim times_in(emitted, record) == accepted.count(other => other == record)

  if emitted.find_where(out => out.number == accepted.size) is some(at) {
    rest = emitted.without(at)
    same_count(rest, accepted[..accepted.size - 1], record)
  }
}
