# Notes

## Open questions about the spec
None.

## Rules that must always hold
A workspace:
1. Every record that was accepted comes out exactly once, and unchanged.
2. Each run is sorted.
3. What comes out is the smallest eligible record, so a run never ends while a held record could
   still extend it.
4. While input remains, nothing is emitted if the newcomer and its index entry already fit in one
   hole. Free bytes that are scattered over several holes don't count.
5. A record that's too large for the empty workspace is refused at once, with nothing emitted, and no
   other record is ever refused.
6. The records and their ordering heap stay inside the one region, which stays well filled with
   little copying. Whenever a record is emitted for a newcomer, the held records and the newcomer
   need over two thirds of the records' space, and absorbed leftovers may stay for good in the rest.
   At most two bytes move for each byte of space that's taken up.
7. Long records don't slow down short ones whose keys start differently, wherever the long ones sort.

A sorter:

8. A finished sort has emitted every accepted record exactly once, unchanged and in order, whichever
   calls failed, and whether or not a failed push was made again. Nothing is ever emitted out of
   order, whatever the store does.
9. Unless the caller gives up, no run is discarded until all its records have been emitted or stored
   in another. Finishing or giving up, once it succeeds, leaves no run stored and none of the sort's
   files, whatever failed before. If one can't be removed, the call fails, and can be made again.
10. No more runs are read at once than the width. A merge takes that many, unless fewer are needed,
    or their longest records, one from each, would add up to more than the capacity. If any runs'
    could, those with the longest are merged first, which isn't always the best plan that memory
    allows. However many keys tie, a wide merge takes about as long for each record as a narrow one.
11. If a workspace would have emitted nothing before its drain, the store is never called. Otherwise
    no record is written more than P times, the least number from 1 up for which W to the power P is
    at least the workspace's number of runs. W is the most runs, from 2 up to the width, whose
    longest records never add up to more than the capacity. It's at least the capacity divided by
    (the longest accepted record's length + 16), if the width allows that many.
12. A merge holds records of at most the capacity in all, or two records if that's more, in place of
    the region, and never more in order to reach the width. Beyond that it has one record's copy, a
    few numbers for each run, and 64 KiB for each open file.
13. A damaged run fails the finish with an error that names it, and so does every retry. A run is
    damaged if it reads back out of order, with more or fewer records or bytes than were written, or
    with a record longer than any that was stored. If lengthened records would break rule 12, the
    damaged run is the first that read back a record longer than any that was written to it. Runs
    carry no checksum, so no other change is caught.
14. The folder store touches no file but its own, and a call of it that fails has done nothing, even
    on a full disk, apart from what it couldn't undo and leaves for rule 9. A program that doesn't
    use it needs no access to files.

## Other rules
- A key comes before any longer one that starts with it. Records with equal keys come out in no
  particular order.
- Records don't store where their key is.
- Each run is complete before the next begins.
- A workspace can be used again after a drain, and carries on with the same run where it can.
- `stats.key_bytes_copied` adds up the sizes of all the emitted keys.
- A sorter's merged runs take the numbers after its workspace's, and a `DamagedRun` may name one.
- Finishing again after a success emits nothing. After giving up, a push or a finish fails with
  `Closed`, even if the store failed to discard a run. Giving up again discards the rest.
- What a failed push left in the store is discarded last, so a finish that fails over it has already
  emitted every record.
- The folder store's files are private to the user, and are named `run-`, the run's number, a dash
  and a random tag.
- The demo reads a refused line to its end, so that the message has its true length.
- With `--sort` the demo prints no statistics, and exits quietly with 141 if its output is closed.
  It refuses `--width` and `--temp` without `--sort`.
