# Reviews

## 2027-01-08, of c8b3fb5
Two bugs were found: minutes of work for what should take a second, and a file that's left behind.
No record was ever lost, repeated or out of order, unless its run's file had been overwritten.

### Bugs
**1. The same long line twice makes a sort of two million short lines take seven minutes.**

```sh
long() { printf "$1"; head -c 6000000 /dev/zero | tr '\0' x; echo; }
{ long '#a'; seq -w 2000000 -1 1450001; long '#a'; seq -w 1450000 -1 1; } > lines
time tmp/presort --sort --capacity 67108864 < lines > sorted
```

- Right: under a second, which is what it takes (0.43 s) if the second long line starts with `#b`.
  The input is 26 MB, and all fits in the region. README.md says that long records don't slow down
  short ones whose keys start differently, and these start with `#` and with a digit.
- Seen: the right output, after 430 s. Without `--sort` it's 428 s, so a plain workspace has it too.
- With the long lines at four other pairs of places it took 8 to 195 s. With lines of 3 MB, 270,000
  lines apart, and a capacity of 16 MiB, it took 27 s in place of 0.6. At that size there was no
  such delay with the short lines rising or shuffled, or with long lines that sort last.

**2. After a disk fails for a moment, giving up or finishing succeeds and leaves a run's file.** This
goes in folder_store.tests, where the folder starts with one file of someone else's:

```stet
test "a short outage leaves no file" {
  var sorter = Sorter.new(100_000, new_store(), 2)
  sorter.push(List.filled(70_000, u8(2)))
  Fs.failing_calls = [3, 0, 0]  // Three calls in a row fail, and then the disk works again.
  expect sorter.push(List.filled(70_000, u8(1))) fails io.Error { .. }
  if each(true, false) { sorter.give_up() } else { expect finished(edit sorter).size == 1 }
  expect io.list_names("runs").size == 1
}
```

- Right: only the other file is there. By rule 8 of NOTES.md, finishing or giving up leaves no run
  stored once it succeeds, and by rule 13 a call of the folder store that fails has done nothing.
- Seen: both calls succeed, and the folder has two files. The sort's `run-0-…` stays for good. No
  record is lost, and this was only seen on the simulated disk.

### Known gaps, for the owner to decide
- **Several giants, or one that nearly fills the region, still narrow the merge,** though the ticket
  asks for the full width. This is the open question in NOTES.md. These are for two million lines
  like the ticket's (757 MB), with 16 MiB and a width of 64, which make 29 to 32 runs:

  | Giants | None | One or two of 6 MB | Three of 6 MB | Ten of 6 MB | One of 16.7 MB |
  |-|-|-|-|-|-|
  | Bytes written for each accepted | 1 | 1 | 1.07 | 3.14 | 2.00 |

- **One giant can make a sort by key 90 times slower to finish.** README.md warns that `key_of` may
  be called any number of times, but the ticket's own case 4 has such a key: what follows the comma.
  Take 16 MiB, and two million lines of 60 `a`s, a comma and `https://example.com/item/` with seven
  digits that count down, one line having an empty key instead. The finish takes 0.5 s. With 6 MB of
  `z`s and `,https://example.com/item/9999999` pushed next to last, it takes 43 s, or 13 s if the
  numbers are random.
- **The demo reads a whole line before it refuses it.** 2 GB with no newline took 3.9 GB of memory,
  at a capacity of 1 MiB. So the wrong file as input could use up a machine's memory.

The two gaps that the owner has settled are as described. Copying one run's file over another of the
same size gave wrong lines and exit code 0, and a signal left the demo's files behind.

### What else was tried, and was right
- 1,652 generated inputs through the demo, with and without `--sort`, against Python's sort. They had
  capacities of 64 bytes to 1 MiB, widths of 2 to 2^63 - 1, many ties, long shared prefixes, NUL, CR
  and 0xFF, empty lines, lines at the limit and around 64 KiB, and rising and falling order.
- One run of 5 GB, and the longest records in a region of 2 GiB (slow/largest_sort.stet).
- A run's file cut short, lengthened, removed, or replaced by a link out of the folder, during a
  sort. Each failed with the run's name, printed nothing out of order, and left no file.
- The demo piped into itself, with both sharing a folder through a link. Input that's a folder,
  closed, partly read, or a file in /proc.
