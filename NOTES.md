# Notes

## Open questions about the spec
- **What does "fit" mean?** Here a newcomer fits if one hole is large enough for it and its index
  entry. Free bytes that are scattered over several holes don't count, since using every one of them
  would mean moving records for nearly every newcomer, and the spec asks for little copying. But
  once the holes and the absorbed leftovers add up to the newcomer plus a third of the records'
  space, the records are slid together and no more are emitted.
- **How much copying is "little"?** The spec gives no number. The design allows two bytes moved for
  each byte of space that's taken up. Short records with one in a hundred of 2 to 32 KiB move 0.93
  for each byte accepted, at 84% occupancy in 1 MiB. Sliding at a half in place of a third would
  move 0.38, but at 76%, with 12% more runs. Long runs are the purpose, so it stays at a third.
- **How are records ordered?** The spec doesn't say, so they're compared byte by byte, and a record
  comes before any longer one that starts with it. A caller can choose the part that's compared.
  Records with equal keys come out in no particular order.
- **May anything live outside the region?** A newcomer's run depends on the last key emitted, whose
  block has been freed. So that key is copied to one buffer outside the region, which grows
  to hold the longest. Keeping it inside would take room that a newcomer could use. The roots of
  the index of holes are outside too, and so is the scratch space for sorting a batch of newcomers.

## Rules that must always hold
1. Every record that was accepted comes out exactly once, and unchanged.
2. Each run is sorted.
3. What comes out is the smallest eligible record, so a run never ends while a held record could
   still extend it.
4. While input remains, nothing is emitted if the newcomer and its index entry already fit.
5. A record that's too large for the empty workspace is refused at once, with nothing emitted, and no
   other record is ever refused.
6. The records and their ordering heap stay inside the one region, which stays well filled with
   little copying.

## Other rules
- Runs are numbered from 0 with no gaps, and each is complete before the next begins.
- A newcomer whose key equals the last one emitted joins the current run.
- A workspace can be used again after a drain, and carries on with the same run where it can.
- `stats.key_bytes_copied` adds up the sizes of all the emitted keys. That's the most that's copied,
  since of several records that leave in a row, only the last has its key copied.
- Records that are still held when a workspace is dropped are never emitted.
