# workspace

This Stet package sorts more records than fit in memory, even if they range from a few bytes to many
megabytes. You say how much memory it may use, and push the records in one at a time. It has two
parts:

- A **workspace** presorts the records into long sorted stretches, which are called runs. It holds as
  many records as it can in one region of memory. When a newcomer needs room, it emits the smallest
  record that can still extend the current run. That method is called replacement selection, and on
  random input it makes runs that are about twice as long as what the region holds.
- A **sorter** does the whole sort. It keeps a workspace's runs in a store, such as a folder of files,
  and merges them into one order when you finish.

The main promises are proved: a workspace emits each record once and sorts each run, and a sorter
never emits a record out of order. Speed, occupancy and the handling of files are only tested.
[What's proved, and what isn't](#whats-proved-and-what-isnt) has the details.

## Trying it
The demo works on the lines of its input. Run these commands in this folder. The second prints each
line after its run's number, and the third sorts the lines completely.

```sh
stet build demo/main.stet -o tmp/presort
seq 100000 | shuf | tmp/presort --capacity 65536 > tmp/runs.tsv
seq 100000 | shuf | tmp/presort --sort --capacity 65536 > tmp/sorted.txt
```

With `--sort` it also takes `--width N`, the most runs to merge at once, and `--temp FOLDER`, where
it keeps them. It removes its files when it ends or fails, but leaves them behind when a signal stops
it. With or without `--sort`, its memory doesn't depend on how long a line it has to refuse.

## Presorting with a workspace
Make a program, and add the package to it:

```sh
stet new words tool empty
cd words
stet add PATH/TO/THIS/FOLDER local/workspace
```

Put this in src/main.stet, and run it with `stet run`:

```stet
import local/workspace { Workspace }

fn show(run: Int, record: [u8]) { Console.print("{run} {record.utf8_lossy()}") }

fn main() {
  var presorter = Workspace.new(96)  // This has room for three short records.
  for word in "pear fig plum apple quince kiwi".words() { presorter.push(word, show) }
  presorter.drain(show)
}
```

That prints fig, pear, plum and quince as run 0, and then apple and kiwi as run 1.

| Call | What it does |
|-|-|
| `Workspace.new(capacity)` | Makes a region of 64 bytes to 2 GiB. Records are compared byte by byte. |
| `Workspace.by_key(capacity, key_of)` | Does the same, but compares only the part that `key_of(record)` returns, which [has to be quick](#limits). |
| `push(record, emit)` | Copies a record in, first calling `emit(run, record)` for each one that has to leave. Fails with `TooLarge` if it's longer than `max_record_size()`. |
| `drain(emit)` | Emits all that's still held. Call it when the input ends. |
| `space()` | Says how many bytes are now records, overhead, absorbed leftovers, heap and holes. |
| `stats` | Counts records, runs and bytes moved, and has [`mean_occupancy()` and `mean_payload()`](#measurements). `key_bytes_copied` is an upper bound. |

`emit` reads the record straight from the region. If it fails, its failure is passed on, nothing is
lost, and you can make the same call again.

Records only come out through `emit`, and those that are held when a workspace is dropped never do.
So drain a workspace even if you stop at a `TooLarge`, as demo/main.stet does.

## Sorting with a sorter
This sorter keeps its runs as files in the folder `runs`. Put it in the same program's src/main.stet:

```stet
import grants
import local/workspace/folder_store { FolderStore }
import local/workspace/sorter { Sorter }

fn print_sorted(edit words: Sorter<FolderStore>) {
  for word in "pear fig plum apple quince kiwi".words() { words.push(word) }
  words.finish(word => Console.print(word.utf8_lossy()))
}

fn main() {
  var words = Sorter.new(96, FolderStore.new(grants.writable("runs")))
  print_sorted(edit words) catch e {
    // A sorter that's just dropped leaves its runs behind.
    as_cleanup(() => words.give_up()) catch left { Log.line("couldn't remove a run: {left}") }
    fail e
  }
}
```

It needs three things before it can run. The package needs the grant `may use Random, files` below
its entry in package.stet, which is that file's last line in a new program. Your program needs
`may edit runs` in its own limits, which `stet needs --fix` adds. And the folder has to exist, since
the store doesn't create it.

```sh
echo "  may use Random, files" >> package.stet
stet needs --fix
mkdir runs
stet run
```

That prints apple, fig, kiwi, pear, plum and quince, and leaves the folder empty.

| Call | What it does |
|-|-|
| `Sorter.new(capacity, store, width)` | Makes a sorter that merges `width` runs at once, [memory allowing](#how-many-runs-are-merged-at-once). That's at least 2, and 64 if you leave it out. |
| `Sorter.by_key(capacity, key_of, store, width)` | Does the same, with a key as for a workspace. |
| `push(record)` | Copies a record in. Fails with `TooLarge` if it's longer than `max_record_size()`, and with `Closed` once you've begun to finish or given up. |
| `finish(emit)` | Calls `emit(record)` for each record in order, and leaves no run stored. Fails with `DamagedRun { run }` if one reads back out of order, or with the wrong number of records or bytes. |
| `give_up()` | Ends the sort at any time, and discards its runs. |
| `stats()` | Has the `workspace`'s statistics, and `written_records` and `written_bytes`. |
| `store` | Holds the store, in case it has to be mended before a retry. |

### When a call fails
If the store or `emit` fails, its failure is passed on, and you can make the same call again with
nothing lost or repeated. A push that fails hasn't accepted its record. After one, you may make it
again, push any other record, finish or give up.

Once finishing or giving up has succeeded, none of the sort's files is left, whatever failed before.
If one can't be removed, the call fails, and making it again removes it.

### Stores
If all the records fit in the workspace, the store is never called. The folder store takes records of
any bytes, and can share its folder with other files and other sorters.

A store of your own needs no grant. Give it `add`, `read_next` and `discard`, as store.stet describes
and test/no_files.sh shows. If a failed `add` can leave something behind, give it `discard_leftovers`
too, and if it wraps the folder store, pass that call on.

### How many runs are merged at once
A merge takes as many runs as the width, even with a giant among the records. So if the workspace
makes no more runs than the width, each record is written to the store once. With more, none is
written more than P times, the least number for which the width to the power P is at least the number
of runs.

The exception is for memory. A merge holds a record from each of its runs, and never more than the
capacity in all, or two records if that's more. So it takes fewer runs if their longest records, one
from each, would add up to more than the capacity. P is then counted with W in place of the width,
where W is the most runs whose longest records always fit together, and at least 2. That's never
less than the capacity divided by (the longest record's length + 16).

| Capacity | Runs, with a width of 64 | Merged at once |
|-|-|-|
| 16 MiB | 30 with records of up to 32 KiB, and one or two records of 6 MB | All 30 |
| 16 MiB | The same, with a record of 6 MB in three of them | Two of those three, and then all that's left |
| 1 MiB | 435 with records of up to 32 KiB | About 32 |

## Limits
- **A plain `give_up()` fails in a task that's canceled or past its deadline,** and leaves the folder
  store's files. Call it inside `as_cleanup`, as the example does.
- **Keep `key_of` quick, even on a long record.** It's usually called several times for each record,
  but any number of times for one that waits among keys like its own, in a workspace or in a merge.
  One record of 6 MB, with its key at its end and like the others', took a finish from 0.3 to 31
  seconds.
- **The process's memory can exceed what a merge holds.** With long records of many sizes, it was
  about 40% more in one review. The width counts too: the demo took 100 MB to merge 10,000 runs at a
  capacity of 16 KiB.
- **Runs carry no checksum.** A store that changes a record and keeps its run's order and size isn't
  caught, unless it makes records too long: longer than any that was stored, or than a merge can hold.

## What's proved, and what isn't
### The workspace
These are proved for any capacity and any series of calls, with an `emit` that may fail at any time
and a key that's any part of its record. They're about calls that return or fail, and don't rule out
a panic or a call that never ends.
- Every accepted record is either still held or has come out exactly once, with the bytes that it
  had. After a drain that succeeds, they've all come out.
- Each run is sorted, by the key that you chose. Runs are numbered from 0, and a new one begins just
  where a key is smaller than the one before.
- What's emitted is the smallest held record that can extend the run, if there is one, and otherwise
  the smallest of all.
- A push only emits a record while no one stretch of free space is large enough for the newcomer and
  its index entry. The heap and the leftovers that records have absorbed don't count as free.
- A record longer than `max_record_size()` is refused with nothing emitted, and changes only the
  statistics. No other push fails unless `emit` does.
- That limit is the longest record that the empty workspace has room for, and is within
  6 × √capacity + 11 bytes of the capacity. A push changes neither the limit nor the size of the
  region, and every held record is inside the region.
- If `emit` fails, the call stops and passes the failure on. That record is still held, and the
  newcomer hasn't been accepted.
- `stats.accepted` and `stats.emitted` are the true counts.
- No two holes are left side by side, and the search finds a smallest hole that fits.

These are only tested, against plain models and through the built demo and benchmarks.
- Calls end without a panic, up to the longest record in a region of 2 GiB. Indexes and sums that
  aren't proved safe are checked at run time.
- `space()` and the other statistics agree with the region.
- Records are only slid together when that's worth it, so at most two bytes move for each byte of
  space that's taken up.
- The region stays well filled, little is copied, and runs are long. test/occupancy.sh allows half a
  byte moved for each accepted on bench/main.stet's streams, and test/load.sh allows one on
  bench/load.stet's.
- Nothing is emitted while the held records and the newcomer would leave a third of the room spare.
- Long records don't slow down short ones whose keys start differently, wherever the long ones sort
  (test/long_records.stet and test/speed.sh).
- A retry after a failed `emit` gives the same output as if there had been no failure.
- When no two keys are equal, every emit, every compaction and the use of space are exactly those of
  a plain workspace that searches all its records and holes (tests/plain.tests).

### The sorter
These are proved on the same terms, with a store that may fail at any call and read back anything.
- Nothing is ever emitted out of order.
- After a finish that succeeds, every accepted record has come out exactly once, unchanged, however
  many calls failed. If the store was used, that assumes two things. The sorter gave it just what the
  workspace emitted, which is only tested. And it read back no changed record that the checks on a
  run's order and size missed.
- Unless you give up, a run is only discarded once as many records as were written to it have been
  read back and passed on.
- After a `give_up` that succeeds, or a finish that succeeds in merging, the store has discarded
  every run that it accepted a record for. Removing what a failed `add` left is only tested.
- No more runs are being read at once than the width.
- The records that wait in a merge add up to at most the capacity, or there are at most two. None is
  longer than the longest that was stored. If the store reads back a record longer than any in its
  run, that sum is checked on every read from then on.
- The merges are planned so that no record is written more than the P times given
  [above](#how-many-runs-are-merged-at-once). P comes from the width only where memory allows.
- No push is accepted once finishing has begun.

These are only tested.
- A finish ends, and succeeds if the store and `emit` do. A damaged run fails it, and every retry.
- The store is given each record that the workspace emits, and is never called if they all fit.
- A finish reaches the store and `emit` only through the functions that the claims follow.
- Until finishing begins, a push refuses a record that's too long, and accepts any other unless the
  store fails.
- The capacity that a merge keeps to is the one that you gave. The proofs take it from the statistics.
- The statistics are right, and a store sees no record more often than the plan allows.
- The first pass is no longer than it needs to be, and runs that crowd a merge are merged first.
- Wide merges take about as long as narrow ones (test/speed.sh, and slow/wide_merges.sh by hand).
- The folder store loses no record and leaves no file, on a simulated disk that fills up and fails,
  whether failed pushes are made again or skipped. Nothing about the folder store is proved.
- Only the folder store needs a grant (test/no_files.sh).
- The demo prints the right lines, keeps to limits on its peak memory, and removes its files (the
  scripts in test/). The demo's commands and the two programs above run as shown (test/readme.sh).
- The longest records in a region of 2 GiB are sorted (slow/largest_sort.stet, by hand).

## Measurements
All of these are on one core of a shared machine, where a time can vary by a factor of two.

bench/load.stet pushes ten million records, and reads every byte that comes out. Most are 20 to 400
bytes long, 5% are a few bytes, and 1% are 2 to 32 KiB. The times are in ns a record, and include
30 to 40 for the caller's own work. Peak memory is the region and about 0.4 MiB.

```sh
stet build bench/load.stet -o tmp/load
tmp/load 10000000 1048576 67108864
```

| Keys | 1 MiB, whole record | 1 MiB, key up to a tab | 64 MiB, whole record | 64 MiB, key up to a tab |
|-|-:|-:|-:|-:|
| Random | 230 | 230 | 250 | 250 |
| Like customer-00123456 | 250 | 260 | 300 | 290 |
| Timestamps, slightly out of order | 220 | 200 | 350 | 390 |

This load copies more than any below, since its long records seldom find a hole. In 1 MiB, 0.93
bytes move for each that's accepted, at 84% occupancy. With timestamps it's 0.27, at 86%.

bench/main.stet measures the use of space. These are for 100 MiB through a region of 1 MiB:

```sh
stet build bench/main.stet -o tmp/bench
tmp/bench 1048576 100
```

| Records | ns a record | Occupancy | Payload | Bytes moved for each accepted | Run length, in regions |
|-|-:|-:|-:|-:|-:|
| 4 to 16 bytes | 190 | 100.0% | 49.5% | 0.00 | 0.98 |
| 20 to 400 bytes | 150 | 97.4% | 91.9% | 0.00 | 1.79 |
| 4 bytes to 16 KiB | 260 | 84.1% | 82.9% | 0.50 | 1.61 |
| 8 to 64 bytes, and rarely 16 KiB | 210 | 95.1% | 74.7% | 0.43 | 1.47 |
| Long and short in phases | 190 | 99.3% | 70.0% | 0.03 | 1.54 |
| 20 to 400 bytes that start alike | 150 | 97.4% | 91.9% | 0.00 | 1.79 |

Occupancy is the share of the region that isn't holes, so absorbed leftovers count as occupied.
Payload is the records' own share. Both are averaged over the moments when a record is emitted to
make room. Cache misses make larger regions slower, up to about 1.5 µs a record at 2 GiB.

The demo's `--sort` takes 2 to 3 seconds on two million lines like the first load's, or 765 MB, with
its files in the system's cache. Its peak memory is 3.2 MiB with a capacity of 1 MiB, and 65 MiB with
64 MiB. With a line of 6 MB among them and a capacity of 16 MiB, it writes each line once, takes no
longer, and peaks at 29 MiB.

## How it works
- A record takes its own length plus 8 bytes for its header and index entry, rounded up to a
  multiple of 4, and at least 16. It goes in the smallest hole that fits. A leftover of under 16
  bytes is absorbed, and a freed block merges with the holes beside it.
- Newcomers collect in a batch, which is then sorted into a chain that takes one slot of a heap, a
  tournament tree. Both are in the region, and take about 6 × √capacity bytes: 0.6% of 1 MiB.
- Most comparisons are between two numbers, which say where each key parts from a nearby one and how
  it goes on. So keys that start alike, for up to 56 bytes, are about as quick as random ones.
- If those numbers tie and a record is long, the heap remembers which came first, so it doesn't read
  the two again whenever another passes by.
- Records move only when no hole fits, although the holes and the absorbed leftovers add up to the
  newcomer plus a third of the space for records. Then they're slid together, so that one long
  newcomer needn't empty the region.
- Outside the region there are about 4 KiB of fixed state, mostly the roots of the index of holes,
  and a copy of the last key that was emitted. Sorting a batch briefly takes scratch space for its
  1,023 numbers at most. Once long records have tied, their verdicts take a few numbers for each of
  the heap's slots, of which there are 1,024 at most.
- A sorter frees the region before it merges. It then holds one record from each run that it reads,
  and the one that it last passed on. The folder store adds 64 KiB for each run that's in use.
- A merge keeps its records sorted in groups of under 256, so each costs little more at a width of
  10,000 than at 64.
- The merges are planned beforehand, from the length of each run's longest record. If one merge can't
  take all the runs, the first pass merges just enough for the rest to need no more passes than if it
  had merged them all. The last pass goes straight to `emit`.
- If the runs' longest records could crowd a merge, the runs with the longest go first, so that they
  are merged with each other and leave room in later merges.

## Working on the package
Users import the four modules that begin with `pub module`: workspace.stet, sorter.stet, store.stet
and folder_store.stet. The rest is in internals/, and NOTES.md lists the rules that must always hold.

Each module's tests are beside it, and tests/ has the helpers and plain models that they share. The
scripts in test/ run built programs, and the shell scripts among them share test/helpers.sh. Those in
slow/ are run by hand. A change has to pass `stet prove --thorough`, and then
`stet test --thorough --scripts`.

### Reading the proofs
The rules are the claims in workspace.stet and sorter.stet. They're about logs of what was accepted,
stored and emitted, which only proofs keep, so they cost nothing at run time. A proof only covers the
functions that it's given, so proved.stet gives it the most general ones: a key that's looked up in
any table, and an `emit` and a store that may refuse any call. It also shows that those are given
what the logs record, that their failures aren't hidden there, and that a workspace only calls `emit`
where its log sees it.

Each module in internals/ says what it means to be valid, and each of its functions claims to keep
that. The definitions and lemmas are in internals/proofs/. To read a module without them, run
`stet doc internals/chains.stet --code`.
