# Reviews

## 2027-01-07, at e7e2a47
**No bug found.** These were tried from a separate program that adds the package, as a user would:
- 3,700 random runs beside a new plain model, 700 of them in `tasks.isolated`, comparing every item,
  range, version and result of `publish`. They used seven item types (one empty, one of 200 bytes),
  blocks of 1 to 2^30 items, sizes of 0 to 5 million, and skipping on and off. Writes and changes of
  size were aimed at the edges of words and sections.
- Two real threads with a changing size, with either side, both or neither isolated, and with one
  side stopped by a CPU limit while the other carries on. No torn version, lost write or leak.
- Publishing from `tasks.all`, `tasks.each_index`, `cores.map` and a task past its deadline.
- A write across byte 2^32 of a 4 GiB state, items of 64 KiB, and a reader that stalls for 300,000
  versions, which didn't slow the writer.
- Bad positions, sizes, block sizes and ports, each of which panics, but for gap 6.
- README.md's three examples, on four cores and on one, a release of one of them, and the demo.

### For the owner to decide
Each of these follows from README.md or NOTES.md, and none gives a wrong state.
1. **With skipping on, a state that shrinks and then rests keeps two large copies.** Resize 1 GiB to
   4,096 bytes, then publish and refresh 600 times: 2,058 MiB is still in use. Two more versions
   free it. Should a paused simulation get that memory back?
2. **Spare capacity in the first list stays.** Cut a list of 1 GiB to 4,096 bytes and pass it to
   `new`: 1,024 MiB is still in use after 600 versions. Should `new` give it back?
3. **An isolated publish reports a patch, but copies the whole state.** After one write to 256 MiB
   it takes 230 ms, against 5 µs from `main`, and nothing in its result says so. README.md says the
   same of a request and a worker. Is that warning enough?
4. **A size that swings by more than four times moves a copy at every publish.** Between 1 MiB and
   256 KiB less one byte, each pair of versions allocates 1 MiB, against 6 KiB with one byte more.
   At 64 MiB, the swings take 2.3 times as long. That's rule 7 winning over rule 8. Is that wanted?
5. **With skipping on, a shrink with no write makes a version,** which is a patch of 0 with no
   ranges. The ticket's words would skip it. This is the open question in NOTES.md.
6. **A skipped publish accepts another buffer's port.** The panic comes at the first publish that
   isn't skipped, which may be long after the program starts.
