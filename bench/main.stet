// Presorts made-up streams, checks what comes out, and prints a line of measurements for each.
//
// Usage: bench CAPACITY FILLS [STREAM...], where each stream is long enough to fill the region
// FILLS times.

import random { Rng }
import workspace { Capacity, Workspace }

type Stream = tiny | uniform | uneven | rare_giants | shifting | log_lines

const longest = 16_384

// `progress` goes from 0 to 1 over the stream.
fn Stream.next_length(self, edit rng: Rng, progress: F64) -> Int {
  match self {
    :tiny => rng.between(4, 16)
    :uniform | :log_lines => rng.between(20, 400)
    :uneven => rng.between(4, 4 << rng.between(1, 12))
    :rare_giants => if rng.below(20_000) == 0 { longest } else { rng.between(8, 64) }
    :shifting => if (progress * 6.0).floor() % 2.0 == 0.0 {
      rng.between(2000, 8000)
    } else {
      rng.between(8, 40)
    }
  }
}

// Ranks skip what a key shares with a nearby one, so these should be as quick as `uniform`'s.
fn Stream.shared_prefix(self) -> Str {
  if self is :log_lines { "2027-01-07T" } else { "" }
}

// Looks at a few bytes of each record, which keeps the check from taking longer than the sort.
type Checker { run: Int = 0, last_start: List<u8> = [], count: Int = 0, checksum: u64 = 0 }

fn fingerprint(record: [u8]) -> u64 {
  (record.load_le64_padded() +% u64(record.size)) *% (record.last_items(8).load_le64_padded() | 1)
}

fn Checker.see(edit self, run: Int, record: [u8]) {
  start = record.first_items(24)
  if run == @run and start.less(@last_start) { panic("a run isn't sorted") }
  @run = run
  @last_start.clear()
  @last_start.extend(start)
  @count += 1
  @checksum = @checksum +% fingerprint(record)
}

fn measure(stream: Stream, capacity: Capacity, fills: Int) {
  var rng = random.new(1), record = rng.bytes(longest), checker = Checker {}, checksum = u64(0)
  var presorter = Workspace.new(capacity)
  prefix = stream.shared_prefix()
  record[..prefix.size].copy_from(prefix)
  total = capacity * fills

  start = Clock.monotonic()
  while presorter.stats.accepted_bytes < total {
    length = stream.next_length(edit rng, F64(presorter.stats.accepted_bytes) / F64(total))
    record.store_le64(prefix.size, rng.next())
    presorter.push(record[..length], (run, bytes) => checker.see(run, bytes))
    checksum = checksum +% fingerprint(record[..length])
  }

  presorter.drain((run, bytes) => checker.see(run, bytes))
  seconds = (Clock.monotonic() - start).float_seconds()
  stats = presorter.stats
  if checker.count != stats.accepted or checker.checksum != checksum {
    panic("the records that came out aren't those that went in")
  }

  print_row(stream.name, [
    "{stats.accepted}",
    (seconds * 1e9 / F64(stats.accepted)).to_fixed(0),
    (F64(total) / seconds / 1e6).to_fixed(0),
    percent(stats.mean_occupancy()),
    percent(stats.mean_payload()),
    (F64(stats.moved_bytes) / F64(stats.accepted_bytes)).to_fixed(2),
    (F64(fills) / F64(stats.runs)).to_fixed(2),
  ])
}

fn percent(share: F64?) -> Text { share.map(value => (100.0 * value).to_fixed(1)) else "-" }

fn print_row(name: Str, cells: [Text]) {
  Console.print(name.pad_end(12) + cells.map(cell => cell.pad_start(12)).join(""))
}

fn usage() -> u8 {
  Log.line("usage: bench CAPACITY FILLS [STREAM...]")
  2
}

fn main() -> u8 {
  args = Env.args()
  [capacity_arg, fills_arg, ..] = args else return usage()
  capacity = Capacity.of(capacity_arg.to_int() else return usage()) else return usage()
  fills = fills_arg.to_int() else return usage()
  streams = args[2..].filter_map(name => Stream.from_name(name))
  if fills < 1 or capacity.checked_mul(fills) is none or streams.size < args.size - 2 {
    return usage()
  }

  print_row("stream", [
    "records", "ns/record", "MB/s", "occupancy%", "payload%", "moved/byte", "run/region",
  ])
  for stream in Stream.all {
    if streams.is_empty() or streams.has(stream) { measure(stream, capacity, fills) }
  }

  0
}
