// Passes the longest record through the largest region. No other test has a size in the last bin,
// or a short record at the highest address.

import workspace { TooLarge, Workspace }

fn first_byte(record: [u8]) -> [u8] { record.first_items(1) }

fn describe(run: Int, record: [u8]) -> Text {
  "{run}: {record.size} from {record[0]} to {record[record.size - 1]}"
}

fn main() -> u8 {
  var presorter = Workspace.by_key(1 << 31, first_byte), seen = List<Text>()
  limit = presorter.max_record_size()
  var bytes = List.filled(limit + 1, u8(5))
  bytes[limit - 1] = 6
  presorter.push(bytes, (run, outgoing) => seen.push(describe(run, outgoing))) catch TooLarge {
    seen.push("refused")
  }

  // The second and third take the last 32 bytes, and the fourth needs all of the region.
  for record in [bytes[..limit - 32], "c".bytes, "b".bytes, bytes[..limit]] {
    presorter.push(record, (run, outgoing) => seen.push(describe(run, outgoing)))
  }

  presorter.drain((run, outgoing) => seen.push(describe(run, outgoing)))
  expected: List<Text> = [
    "refused",
    "0: {limit - 32} from 5 to 5",
    "0: 1 from 98 to 98",
    "0: 1 from 99 to 99",
    "1: {limit} from 5 to 6",
  ]

  for line in seen { Console.print(line) }
  u8(Int(seen != expected))
}
