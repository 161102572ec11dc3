# Notes

## Open questions about the spec
- **What does "fit" mean?** Here a newcomer fits if one hole is large enough for it and its index
  entry. Free bytes that are scattered over several holes don't count, since using every one of them
  would mean moving records for nearly every newcomer, and the spec asks for little copying. But
  once the holes and the absorbed leftovers add up to the newcomer plus a third of the records'
  space, the records are slid together and no more are emitted. Counting every spare byte would give
  bench/load.stet 18% fewer runs in 1 MiB, but move 500 bytes for each accepted.
- **How much occupancy is "high"?** The spec gives no number. Whenever a record is emitted for a
  newcomer, the held records and the newcomer need over two thirds of the records' space. So
  bench/load.stet's mean of 84% in 1 MiB falls to 75% in 64 KiB, which its longest records half fill.
  Absorbed leftovers count as occupied in `mean_occupancy()`, though not in `mean_payload()`, and
  can stay for good while they're under that third.
- **How much copying is "little"?** The spec gives no number. The design allows two bytes moved for
  each byte of space that's taken up. Short records with one in a hundred of 2 to 32 KiB move 0.93
  for each byte accepted, at 84% occupancy in 1 MiB. Sliding at a half in place of a third would
  move 0.38, but at 76%, with 12% more runs. Long runs are the purpose, so it stays at a third.
- **How are records ordered?** The spec doesn't say, so they're compared byte by byte, and a record
  comes before any longer one that starts with it. A caller can choose the part that's compared.
  Records with equal keys come out in no particular order.
- **May anything live outside the region?** A newcomer's run depends on the last key emitted, whose
  block has been freed. So that key is copied to one buffer outside the region, which grows
  to hold the longest, so a key as long as the region doubles the memory. Keeping it inside would
  take room that a newcomer could use. The roots of the index of holes are outside too, and so is
  the scratch space for sorting a batch of newcomers.
- **Should a caller be made to drain?** Records that are still held when a workspace is dropped are
  never emitted. Declaring it `must finish` would make that an error, but every caller would then
  have to finish it on each path that fails.
- **Should `stats.key_bytes_copied` count real copies?** It adds up the sizes of all the emitted
  keys. That's only the most that's copied, since of several records that leave in a row, just the
  last has its key copied. Counting the copies would change the number that callers see.
- **Should a record remember where its key is?** `key_of` is called again whenever two keys are too
  alike for their ranks. If it searches megabytes of a held record whose key starts like the others,
  each of those pays for that search. Storing the key's place would add 8 bytes to every record.

## Rules that must always hold
1. Every record that was accepted comes out exactly once, and unchanged.
2. Each run is sorted.
3. What comes out is the smallest eligible record, so a run never ends while a held record could
   still extend it.
4. While input remains, nothing is emitted if the newcomer and its index entry already fit.
5. A record that's too large for the empty workspace is refused at once, with nothing emitted, and no
   other record is ever refused.
6. The records and their ordering heap stay inside the one region, which stays well filled with
   little copying.

## Other rules
- Runs are numbered from 0 with no gaps, and each is complete before the next begins.
- A newcomer whose key equals the last one emitted joins the current run.
- A workspace can be used again after a drain, and carries on with the same run where it can.
