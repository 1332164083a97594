# Notes

## Open questions about the spec
- The spec speaks of bytes, but a simulation's state is usually numbers or records, and Stet can't
  view bytes as another type. So the state is a list of any plain type, and a range counts items.
  With `u8`, an item is a byte.
- The spec doesn't say what a reader's first look reports. It has seen nothing, so that reports the
  whole state.
- Does the writer have to work well inside a server's request, a pool's worker or `tasks.isolated`?
  Stet copies the state there on every publish, which breaks rule 5, so the README says to publish
  from a plain thread. The alternative is to keep the draft in a shared value, which would make each
  write a port call, and rule out `range_to_edit`.

## Rules that must always hold
1. The reader sees one complete published version, byte for byte: never a mix of two, and never a
   write that hasn't been published.
2. The reader gets the newest version, and never an older one than before.
3. The ranges that the reader is given cover every byte that changed since its last look, including
   changes in versions that it skipped.
4. The writer never loses a write: after it publishes, it carries on from exactly what it published.
5. A recycled copy is sent only the ranges that it missed, unless a full copy is cheaper.
6. Neither side holds the other up: the lock is held only to swap two pointers, and to give the
   reader one of them.

## Other rules
- An item counts as changed once it's written or passed to `range_to_edit`, even if its value stays
  the same.
- Publishing with no writes still makes a new version, which has no changed ranges.
- A full copy doesn't widen the ranges that the reader is given.
- Before its first `refresh`, the reader shows version 0 and no ranges.
- A side that's dropped can't be opened again. A dropped writer's unpublished writes are lost, and
  the other side carries on either way. A dropped reader's copy is freed with the buffer.
