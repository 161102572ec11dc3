# Reviews
The four bugs below have since been fixed, and so has the demo's memory on a line that it refuses.

## 2027-01-08, of c8b3fb5
Two bugs were found: minutes of work for what should take a second, and a file that's left behind.
No record was ever lost, repeated or out of order, unless its run's file had been overwritten.

### Bugs
**1. The same long line twice makes a sort of two million short lines take seven minutes.**

```sh
long() { printf "$1"; head -c 6000000 /dev/zero | tr '\0' x; echo; }
{ long '#a'; seq -w 2000000 -1 1450001; long '#a'; seq -w 1450000 -1 1; } > lines
time tmp/presort --sort --capacity 67108864 < lines > sorted
```

- Right: under a second, which is what it takes (0.43 s) if the second long line starts with `#b`.
  The input is 26 MB, and all fits in the region. README.md says that long records don't slow down
  short ones whose keys start differently, and these start with `#` and with a digit.
- Seen: the right output, after 430 s. Without `--sort` it's 428 s, so a plain workspace has it too.
- With the long lines at four other pairs of places it took 8 to 195 s. With lines of 3 MB, 270,000
  lines apart, and a capacity of 16 MiB, it took 27 s in place of 0.6. At that size there was no
  such delay with the short lines rising or shuffled, or with long lines that sort last.

**2. After a disk fails for a moment, giving up or finishing succeeds and leaves a run's file.** This
goes in folder_store.tests, where the folder starts with one file of someone else's:

```stet
test "a short outage leaves no file" {
  var sorter = Sorter.new(100_000, new_store(), 2)
  sorter.push(List.filled(70_000, u8(2)))
  Fs.failing_calls = [3, 0, 0]  // Three calls in a row fail, and then the disk works again.
  expect sorter.push(List.filled(70_000, u8(1))) fails io.Error { .. }
  if each(true, false) { sorter.give_up() } else { expect finished(edit sorter).size == 1 }
  expect io.list_names("runs").size == 1
}
```

- Right: only the other file is there. By rule 8 of NOTES.md, finishing or giving up leaves no run
  stored once it succeeds, and by rule 13 a call of the folder store that fails has done nothing.
- Seen: both calls succeed, and the folder has two files. The sort's `run-0-…` stays for good. No
  record is lost, and this was only seen on the simulated disk.

### Known gaps, for the owner to decide
- **Several giants, or one that nearly fills the region, still narrow the merge,** though the ticket
  asks for the full width. This is the open question in NOTES.md. These are for two million lines
  like the ticket's (757 MB), with 16 MiB and a width of 64, which make 29 to 32 runs:

  | Giants | None | One or two of 6 MB | Three of 6 MB | Ten of 6 MB | One of 16.7 MB |
  |-|-|-|-|-|-|
  | Bytes written for each accepted | 1 | 1 | 1.07 | 3.14 | 2.00 |

- **One giant can make a sort by key 90 times slower to finish.** README.md warns that `key_of` may
  be called any number of times, but the ticket's own case 4 has such a key: what follows the comma.
  Take 16 MiB, and two million lines of 60 `a`s, a comma and `https://example.com/item/` with seven
  digits that count down, one line having an empty key instead. The finish takes 0.5 s. With 6 MB of
  `z`s and `,https://example.com/item/9999999` pushed next to last, it takes 43 s, or 13 s if the
  numbers are random.
- **The demo reads a whole line before it refuses it.** 2 GB with no newline took 3.9 GB of memory,
  at a capacity of 1 MiB. So the wrong file as input could use up a machine's memory.

The two gaps that the owner has settled are as described. Copying one run's file over another of the
same size gave wrong lines and exit code 0, and a signal left the demo's files behind.

### What else was tried, and was right
- 1,652 generated inputs through the demo, with and without `--sort`, against Python's sort. They had
  capacities of 64 bytes to 1 MiB, widths of 2 to 2^63 - 1, many ties, long shared prefixes, NUL, CR
  and 0xFF, empty lines, lines at the limit and around 64 KiB, and rising and falling order.
- One run of 5 GB, and the longest records in a region of 2 GiB (slow/largest_sort.stet).
- A run's file cut short, lengthened, removed, or replaced by a link out of the folder, during a
  sort. Each failed with the run's name, printed nothing out of order, and left no file.
- The demo piped into itself, with both sharing a folder through a link. Input that's a folder,
  closed, partly read, or a file in /proc.

## 2027-01-08, a second review, of 6cba9dd
This looked where the first didn't, and found two more bugs: a panic that loses a whole sort, and
wide merges that have become slower. The code hasn't changed, so the first review's two are open too.

### Bugs
**1. After a push fails on a full disk, pushing a different record makes the sorter panic.** This goes
in folder_store.tests:

```stet
test "a push may follow a different one that failed" {
  var sorter = Sorter.new(200_000, new_store())
  sorter.push(List.filled(120_000, u8('n')))
  sorter.push(List.filled(120_000, u8('a')))
  Fs.free_bytes = 0
  expect sorter.push(List.filled(120_000, u8('b'))) fails io.Error { reason: :full, .. }
  Fs.free_bytes = 1_000_000
  sorter.push("z")
  expect finished(edit sorter).size == 3
}
```

- Right: the `a`s, the `n`s and `z` come out. All three were accepted, so rule 7 of NOTES.md covers
  them, and by rule 13 the call that failed has done nothing. README.md says that a failed push can be
  made again, and not that it must be. A caller may well skip that record, or put it off.
- Seen: `z` is accepted, and the finish panics at folder_store.stet:43, with "a run is complete before
  it's read". Nothing is emitted. If the `b`s are pushed again before `z`, all is well.
- It happens on a real disk too, with 150,000 `a`s and a built caller under `prlimit --fsize=130000`.
  That exits with 101 before its `catch` can give up, so run 0's file stays.
- The records needn't be long. A capacity of 96, with `m` and then 24 bytes of each letter, panics in
  the same way if the disk has no room to create run 1's file.

**2. A wide merge of short lines with many ties takes 2.5 times as long as before the last ticket.**

```sh
shuf -r -i 10-99 -n 20000000 > lines
time tmp/presort --sort --capacity 16384 --width 10000 < lines > sorted
```

- Right: at most 11.5 s, which is what 283f1a4 takes. There's no giant, and the ticket says that such
  sorts must not get slower.
- Seen: the right output, after 28 s, and 30 s on a second try. It makes 10,133 runs. A width of 2,000
  takes 11 s, and the default 9 s, so this only hurts those who ask for many thousands.
- With 100 million such lines and a capacity of 65536, a width of 100,000 takes 239 s, where the
  default takes 37 s. That one is no worse than before the ticket (280 s).

### For the owner to decide
- **With long records of many sizes, a merge takes about 40% more memory than rule 11 suggests.** A
  caller with one buffer pushed 600 records of 100 KB to 30 MB, spread evenly on a log scale, with a
  capacity of 64 MiB. Its peak grew by 94 MiB while pushing, and by 131 MiB once it had finished, where
  the rule allows about 95. With 3,000 of 65 KB to 2 MB and 16 MiB it was 25 MiB, and not 19. That's
  the process's resident memory, and not what the merge holds. It matters under a hard limit.
- **README.md's way of cleaning up doesn't work in a task that's canceled or past its deadline.** Its
  example calls `give_up()` in a `catch`. Inside `tasks.within`, that failed with "it was stopped" and
  left 105 files, until it was called again outside. The demo uses `as_cleanup`, which README.md
  doesn't mention.

### What else was tried, and was right
- 4,000 generated sorts on a store in memory, skipping each push that failed, with keys that are the
  whole record, its end, empty, or not part of it. The statistics agreed with the store.
- Bursts of failing calls on the simulated disk, with each call retried. On a real disk, sorts that
  a deadline cut off up to 140 times, and that were taken up again each time.
- The demo with input or output that stalls for 130 s, pipes that don't block, a full or closed output,
  and its output sent to its own input file. Limits of 4 to 10 open files, and one on a file's size.
  A `--temp` that's missing, a file, or not UTF-8. Each sorted, or failed with a message, and left no
  file.
- Times for 20 million lines with few distinct values, mostly blank, in a sawtooth, falling, or from two
  interleaved sources, and for 100 million of four kinds in 1 GiB. None took over 0.5 µs a line.
- Eleven other sorts without a giant, timed against 283f1a4. None was slower beyond the noise.
