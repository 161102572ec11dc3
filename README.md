# workspace

A Stet package that presorts a stream of records of uneven lengths into long sorted runs, by
replacement selection in one region of memory. When a newcomer needs room, the smallest record that
can still extend the current run is emitted. On random input, a run is about twice as long as what
the region holds.

Add it to your program with `stet add PATH/TO/THIS/FOLDER local/workspace`.

```stet
import local/workspace { Workspace }

fn show(run: Int, record: [u8]) { Console.print("{run} {record.utf8_lossy()}") }

fn main() {
  var sorter = Workspace.new(96)  // This has room for three short records.
  for word in "pear fig plum apple quince kiwi".words() { sorter.push(word, show) }
  sorter.drain(show)
}
```

That prints fig, pear, plum and quince as run 0, and then apple and kiwi as run 1.

| Call | What it does |
|-|-|
| `Workspace.new(capacity)` | Makes a region of 64 bytes to 2 GiB. Records are compared byte by byte. |
| `Workspace.by_key(capacity, key_of)` | The same, but compares only the part that `key_of(record)` returns. That's called several times for each record, so keep it quick. |
| `push(record, emit)` | Copies a record in, first calling `emit(run, record)` for each one that has to leave. Fails with `TooLarge` if it's longer than `max_record_size()`. |
| `drain(emit)` | Emits all that's still held. Call it when the input ends. |
| `space()` | Says how many bytes are now records, overhead, absorbed leftovers, heap and holes. |
| `stats` | Counts records, runs and bytes copied, and has `mean_occupancy()` and `mean_payload()`. |

`emit` reads the record straight from the region. If it fails, its failure is passed on, nothing is
lost, and you can make the same call again.

demo/main.stet presorts the lines of its input:

```sh
stet build demo/main.stet -o tmp/presort
seq 100000 | shuf | tmp/presort --capacity 65536 > tmp/runs.tsv
```

## How it works
- A record takes its own length plus 8 bytes for its header and index entry, rounded up to a
  multiple of 4, and at least 16. It goes in the smallest hole that fits. A leftover of under 16
  bytes is absorbed, and a freed block merges with the holes beside it.
- Newcomers collect in a batch, which is then sorted into a chain that takes one slot of a heap, a
  tournament tree. Both are in the region, and take about 6 × √capacity bytes: 0.6% of 1 MiB.
- Most comparisons are between two numbers, which say where each key parts from a nearby one and how
  it goes on. So keys that start alike, for up to 56 bytes, are about as quick as random ones.
- Records move only when no hole fits, although the holes add up to the newcomer plus a third of the
  space for records. Then they're slid together, so that one long newcomer needn't empty the region.
- Outside the region there are about 4 KiB of fixed state, mostly the roots of the index of holes,
  and a copy of the last key that was emitted. Sorting a batch briefly takes scratch space for its
  1,023 numbers at most.

## Measurements
All of these are on one core of a shared machine, where a time can vary by a factor of two.

bench/load.stet pushes ten million records, and reads every byte that comes out. Most are 20 to 400
bytes long, 5% are a few bytes, and 1% are 2 to 32 KiB. The times are in ns a record, and include
30 to 40 for the caller's own work. Peak memory is the region and about 0.4 MiB.

```sh
stet build bench/load.stet -o tmp/load
tmp/load 10000000 1048576 67108864
```

| Keys | 1 MiB, whole record | 1 MiB, key up to a tab | 64 MiB, whole record | 64 MiB, key up to a tab |
|-|-:|-:|-:|-:|
| Random | 230 | 230 | 250 | 250 |
| Like customer-00123456 | 250 | 260 | 300 | 290 |
| Timestamps, slightly out of order | 220 | 200 | 350 | 390 |

This load copies more than any below, since its long records seldom find a hole. In 1 MiB, 0.93
bytes move for each that's accepted, at 84% occupancy. With timestamps it's 0.29, at 86%.

bench/main.stet measures the use of space. These are for 100 MiB through a region of 1 MiB:

```sh
stet build bench/main.stet -o tmp/bench
tmp/bench 1048576 100
```

| Records | ns a record | Occupancy | Payload | Bytes moved for each accepted | Run length, in regions |
|-|-:|-:|-:|-:|-:|
| 4 to 16 bytes | 190 | 100.0% | 49.5% | 0.00 | 0.98 |
| 20 to 400 bytes | 150 | 97.4% | 91.9% | 0.00 | 1.79 |
| 4 bytes to 16 KiB | 260 | 84.0% | 82.8% | 0.48 | 1.59 |
| 8 to 64 bytes, and rarely 16 KiB | 210 | 95.0% | 74.6% | 0.42 | 1.45 |
| Long and short in phases | 190 | 99.3% | 69.9% | 0.03 | 1.54 |
| 20 to 400 bytes that start alike | 150 | 97.4% | 91.9% | 0.00 | 1.79 |

Occupancy is the share of the region that isn't holes, and payload is the records' own share. Both
are averaged over the moments when a record is emitted to make room. Cache misses make larger
regions slower, up to about 1.5 µs a record at 2 GiB.

## What's proved, and what isn't
Proved, for calls that don't panic:
- A record longer than `max_record_size()` is refused with nothing emitted, and changes only the
  statistics. Any other push succeeds, unless `emit` fails.
- That limit is at least the capacity less 6 × √capacity + 11 bytes. A push changes neither the limit
  nor the size of the region.
- A push emits a record only if its latest search found no hole for the newcomer. That the search
  never misses a hole is only tested.
- An attempt to emit a record changes nothing if `emit` fails. That a retry then gives the same
  output is only tested.

Only tested, against plain models and through the built demo and benchmark:
- Every accepted record comes out exactly once and unchanged, each run is sorted, and what's emitted
  is always the smallest eligible record.
- When no two keys are equal, every emit, every compaction and the use of space are exactly those of
  a plain workspace that searches all its records and holes (tests/plain.tests).
- The best hole is chosen, holes merge, and the space statistics agree with the region.
- Occupancy, copying and the length of runs, on the benchmark's streams.

Indexes and sums that aren't proved safe are checked at run time.
