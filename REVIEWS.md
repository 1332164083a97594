# Reviews

## 2027-01-07, at e7e2a47
**No bug found.** These were tried from a separate program that adds the package, as a user would:
- 3,700 random runs beside a new plain model, 700 of them in `tasks.isolated`, comparing every item,
  range, version and result of `publish`. They used seven item types (one empty, one of 200 bytes),
  blocks of 1 to 2^30 items, sizes of 0 to 5 million, and skipping on and off. Writes and changes of
  size were aimed at the edges of words and sections.
- Two real threads with a changing size, with either side, both or neither isolated, and with one
  side stopped by a CPU limit while the other carries on. No torn version, lost write or leak.
- Publishing from `tasks.all`, `tasks.each_index`, `cores.map` and a task past its deadline.
- A write across byte 2^32 of a 4 GiB state, items of 64 KiB, and a reader that stalls for 300,000
  versions, which didn't slow the writer.
- Bad positions, sizes, block sizes and ports, each of which panics, but for gap 6.
- README.md's three examples, on four cores and on one, a release of one of them, and the demo.

### For the owner to decide
Each of these follows from README.md or NOTES.md, and none gives a wrong state.
1. **With skipping on, a state that shrinks and then rests keeps two large copies.** Resize 1 GiB to
   4,096 bytes, then publish and refresh 600 times: 2,058 MiB is still in use. Two more versions
   free it. Should a paused simulation get that memory back?
2. **Spare capacity in the first list stays.** Cut a list of 1 GiB to 4,096 bytes and pass it to
   `new`: 1,024 MiB is still in use after 600 versions. Should `new` give it back?
3. **An isolated publish reports a patch, but copies the whole state.** After one write to 256 MiB
   it takes 230 ms, against 5 µs from `main`, and nothing in its result says so. README.md says the
   same of a request and a worker. Is that warning enough?
4. **A size that swings by more than four times moves a copy at every publish.** Between 1 MiB and
   256 KiB less one byte, each pair of versions allocates 1 MiB, against 6 KiB with one byte more.
   At 64 MiB, the swings take 2.3 times as long. That's rule 7 winning over rule 8. Is that wanted?
5. **With skipping on, a shrink with no write makes a version,** which is a patch of 0 with no
   ranges. The ticket's words would skip it. This is the open question in NOTES.md.
6. **A skipped publish accepts another buffer's port.** The panic comes at the first publish that
   isn't skipped, which may be long after the program starts.

## 2027-01-07, a second review, at f185b64
**No bug found.** This one looked where the first didn't, again from programs that add the package:
- A real server, with the writer on its own thread and the reader handed from request to request.
  About 69,000 requests from three clients saw no torn or older version, and no wrong range. No
  publish took over 0.1 ms.
- Builds for JavaScript, Wasm, Go and Python, each of which gave the right picture.
- Two buffers in a chain with a changing size, where one thread reads the first and writes the
  second. The same at a steady size, in a user's own simulated test.
- 400 random runs with variants, optionals, ranged numbers and arrays as items, mostly with a wrong
  `item_bytes`. Negative zero, NaN and the smallest float as fillers.
- A writer that runs out of memory while it grows the state, at 60 different limits. A reader that
  was opened afterward always got a whole version.
- Whether one side holds the other up. A reader that spins, or runs long parallel loops of its own,
  didn't make a publish wait for it, on four, two or one CPU. While publishes of 512 MiB took up to
  385 ms, no refresh took over 1.1 ms, with either side isolated or not.
- The choice between a patch and a full copy, for six patterns of writes and blocks of 1 to 4,096
  bytes. The worst patch was of nearly the whole state, in blocks of 1 and on one core. It took 1.0
  to 1.7 times as long as a full copy.
- Passing the writer its own items, keeping the reader's across a refresh, and filling a lent slice
  on several cores. The compiler refuses a borrow that would go stale, and the rest is right.
- `stet prove deps` and a release in the server's project, and `stet publish` of the package.

### For the owner to decide
None of these gives a wrong state. The numbers go on from the first review's.

7. **A simulation in a server's `router.background` copies the whole state at every publish.** After
   one write to 64 MiB it takes 82 ms, against 2 µs on a thread of `cores.each` in the same server,
   and it holds up that core's requests. README.md's list of slow places doesn't name a background
   job, which is where a server's author would put one. Should it?
8. **So does a build for JavaScript or Go.** A small version of 64 MiB takes about 78 ms in
   JavaScript and 29 ms in Go. Wasm and Python have no such cost. Rule 5 makes no exception for
   these targets, and README.md doesn't mention them. Are they meant to be supported?
9. **One panic in a restartable job ends its side for good.** The server restarts a background job
   that has panicked, but `Writer.open` then fails with `AlreadyOpen` each time. Requests go on
   getting the last version, and the reader can't tell that from a pause. NOTES.md has the rule.
   Should a dropped side be able to open again, or the other side be told?
10. **A reader can't be refreshed inside a `locked` value,** which is the usual way for requests to
    share one. The compiler refuses it, since one lock would be taken under another. Each request
    has to take the reader out and put it back. Should README.md show how?
11. **One burst of scattered writes leaves the reader's list of ranges large.** With `block_size: 1`,
    write every other byte of 64 MiB once. After 600 versions of one write each, 765 MiB is in use,
    against 252 MiB before. The list only shrinks with the state. With the default blocks, it keeps
    just 8 MiB. Should it also shrink once the ranges are few?
