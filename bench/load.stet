// Times a caller that pushes streams of uneven records, drains them, and reads all that comes out.
//
// Usage: load RECORDS CAPACITY..., which prints a line for each capacity, stream and order.

import random { Rng }
import workspace { Capacity, Workspace }

type Keys = random | customers | timestamps
type Order = whole | to_tab

const longest = 32 * 1024

fn up_to_tab(record: [u8]) -> [u8] { record[..record.find_or_end('\t')] }

fn next_length(edit rng: Rng) -> Int {
  match rng.below(100) {
    0 => rng.between(2 * 1024, longest)
    1..=5 => rng.between(2, 8)
    else => rng.between(20, 400)
  }
}

fn write_digits(edit out: [u8], number: Int) {
  var rest = u64(number)
  for at in reverse 0..out.size {
    out[at] = '0' + u8(rest % 10)
    rest /= 10
  }
}

// A record is the start of this line, so one of only a few bytes has its key cut short.
fn Keys.first_line(self, edit rng: Rng) -> List<u8> {
  key = match self {
    :random => "aaaaaaaaaaaaaaaa\t"
    :customers => "customer-00000000\t"
    :timestamps => "2027-01-08T00:00:00.000000\t"
  }

  concat([key, List.filled_by(longest, _ => u8(rng.between('a', 'z')))])
}

fn Keys.write_next(self, edit line: [u8], edit rng: Rng, number: Int) {
  match self {
    :random => for at in 0..16 by 8 {
      line.store_le64(at, (rng.next() & 0x1f1f_1f1f_1f1f_1f1f) | 0x4040_4040_4040_4040)
    }
    :customers => write_digits(edit line[9..17], rng.below(10_000_000))
    :timestamps => {
      // There's one each millisecond, and it can be a tenth of a second early.
      micros = 1000 * number + rng.below(100_000)
      seconds = micros / 1_000_000
      write_digits(edit line[11..13], seconds / 3600)
      write_digits(edit line[14..16], seconds / 60 % 60)
      write_digits(edit line[17..19], seconds % 60)
      write_digits(edit line[20..26], micros % 1_000_000)
    }
  }
}

// Adds up every byte of every record, so the sum doesn't depend on their order.
type Reader { count: Int = 0, sum: u64 = 0 }

fn Reader.read(edit self, record: [u8]) {
  words = record.size / 8
  var sum = record[8 * words..].load_le64_padded()
  for i in 0..words { sum = sum +% record.load_le64(8 * i) }
  @sum = @sum +% sum
  @count += 1
}

// What a reader has to have seen by the end. It's worked out apart, so that it isn't timed.
fn read_unsorted(records: Int, keys: Keys) -> Reader {
  var rng = random.new(1), line = keys.first_line(edit rng), reader = Reader {}
  for number in 0..records {
    keys.write_next(edit line, edit rng, number)
    reader.read(line[..next_length(edit rng)])
  }

  reader
}

fn measure(records: Int, capacity: Capacity, keys: Keys, order: Order) {
  var rng = random.new(1), line = keys.first_line(edit rng), reader = Reader {}
  start = Clock.monotonic()
  var presorter = match order {
    :whole => Workspace.new(capacity)
    :to_tab => Workspace.by_key(capacity, up_to_tab)
  }

  for number in 0..records {
    keys.write_next(edit line, edit rng, number)
    presorter.push(line[..next_length(edit rng)], (_, record) => reader.read(record))
  }

  presorter.drain((_, record) => reader.read(record))
  seconds = (Clock.monotonic() - start).float_seconds()
  if reader != read_unsorted(records, keys) {
    panic("the records that came out aren't those that went in")
  }

  stats = presorter.stats
  print_row([
    "{capacity}",
    keys.name,
    order.name,
    (seconds * 1e9 / F64(records)).to_fixed(0),
    "{stats.runs}",
    stats.mean_occupancy().map(share => (100.0 * share).to_fixed(1)) else "-",
    "{stats.compactions}",
    (F64(stats.moved_bytes) / F64(stats.accepted_bytes)).to_fixed(2),
    u32.wrap(reader.sum).hex(8),
  ])
}

fn print_row(cells: [Text]) {
  Console.print(cells.map(cell => cell.pad_start(12)).join(""))
}

fn usage() -> u8 {
  Log.line("usage: load RECORDS CAPACITY...")
  2
}

fn main() -> u8 {
  args = Env.args()
  [records_arg, _, ..] = args else return usage()
  records = records_arg.to_int() else return usage()
  capacities = args[1..].filter_map(arg => Capacity.of(try arg.to_int()))
  if records < 1 or capacities.size < args.size - 1 { return usage() }

  print_row([
    "capacity", "keys", "order", "ns/record", "runs", "occupancy%", "compactions", "moved/byte",
    "sum",
  ])
  for capacity in capacities {
    for keys in Keys.all {
      for order in Order.all { measure(records, capacity, keys, order) }
    }
  }

  0
}
