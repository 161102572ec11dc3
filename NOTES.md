# Notes

## Open questions about the spec
None.

## Rules that must always hold
A workspace:
1. Every record that was accepted comes out exactly once, and unchanged.
2. Each run is sorted.
3. What comes out is the smallest eligible record, so a run never ends while a held record could
   still extend it.
4. While input remains, nothing is emitted if the newcomer and its index entry already fit.
5. A record that's too large for the empty workspace is refused at once, with nothing emitted, and no
   other record is ever refused.
6. The records and their ordering heap stay inside the one region, which stays well filled with
   little copying. Long records don't slow down short ones whose keys start differently, wherever
   the long ones sort.

A sorter:

7. A finished sort has emitted every accepted record exactly once, unchanged and in order, whichever
   calls failed, and whether or not a failed push was made again. Nothing is ever emitted out of
   order, whatever the store does.
8. Unless the caller gives up, no run is discarded until all its records have been emitted or stored
   in another. Finishing or giving up, once it succeeds, leaves no run stored and none of the sort's
   files, whatever failed before. If one can't be removed, the call fails, and can be made again.
9. No more runs are read at once than the width.
10. If a workspace would have emitted nothing before its drain, the store is never called. Otherwise
    no record is written more than P times, the least number from 1 up for which W to the power P is
    at least the workspace's number of runs. W is the width, unless the longest records of some runs,
    no more of them than the width, add up to more than the capacity. Then it's the most runs for
    which they never do, but at least 2. So it's never less than the earlier limit's W, which was the
    capacity divided by (the longest accepted record's length + 16), from 2 up to the width.
11. A merge holds records of at most the capacity in all, or two records if that's more, in place of
    the region, and never more in order to reach the width. Beyond that it has one record's copy, a
    few numbers for each run, and 64 KiB for each open file.
12. A run that reads back out of order, or with more or fewer records or bytes than were written,
    fails the finish with an error that names it, and so does every retry.
13. The folder store touches no file but its own, and a call of it that fails has done nothing, even
    on a full disk, apart from what it couldn't undo and leaves for rule 8. A program that doesn't
    use it needs no access to files.

## Other rules
- A newcomer fits if one hole is large enough for it and its index entry. Free bytes that are
  scattered over several holes don't count.
- Occupancy is high enough if, whenever a record is emitted for a newcomer, the held records and the
  newcomer need over two thirds of the records' space. Absorbed leftovers count as occupied in
  `mean_occupancy()`, and may stay for good while they're under the other third.
- Copying is little enough if at most two bytes move for each byte of space that's taken up.
- Keys compare byte by byte, and a key comes before any longer one that starts with it. Records with
  equal keys come out in no particular order.
- The last key emitted may live outside the region, however long it is.
- Nobody is forced to drain. Records that are held when a workspace is dropped are never emitted.
- `stats.key_bytes_copied` is an upper bound: the sizes of all the emitted keys.
- Records don't store where their key is.
- Runs are numbered from 0 with no gaps, and each is complete before the next begins.
- A newcomer whose key equals the last one emitted joins the current run.
- A workspace can be used again after a drain, and carries on with the same run where it can.
- A merge takes as many runs as the width, unless fewer are needed, or their longest records, one
  from each, would add up to more than the capacity. If any runs' could, those with the longest are
  merged first. That plan is a good one, but isn't always the best that memory allows.
- A wide merge takes about as long for each record as a narrow one, however many keys tie.
- A sorter's merged runs take the numbers after its workspace's, and a `DamagedRun` may name one.
- A run is also damaged if it reads back a record that's longer than any that was stored.
- Runs carry no checksum, so a store that changes a record and keeps its run's order and size isn't
  caught. But if records that it has lengthened would break rule 11, the finish fails, and names the
  first run that read back a record longer than any that was written to it.
- Finishing again after a success emits nothing. After giving up, a push or a finish fails with
  `Closed`, even if the store failed to discard a run. Giving up again discards the rest.
- What a failed push left in the store is discarded last, so a finish that fails over it has already
  emitted every record.
- The folder store doesn't create its folder. Its files are private to the user, and are named
  `run-`, the run's number, a dash and a random tag.
- The demo reads a refused line to its end, so that the message has its true length.
- With `--sort` the demo prints no statistics, and exits quietly with 141 if its output is closed.
  It refuses `--width` and `--temp` without `--sort`.
- The demo leaves its files behind when a signal stops it.
