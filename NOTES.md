# Notes

## Rules that must always hold
1. The reader sees one complete published version, byte for byte, and its size too: never a mix of
   two, and never a write that hasn't been published. A dropped item never shows again when the
   state grows back.
2. The reader gets the newest version, and never an older one than before.
3. The ranges that the reader is given cover every byte that changed since its last look, including
   changes in versions that it never saw. So a display that cuts or pads its picture to the reader's
   size, and copies in the ranges, has exactly the reader's state.
4. The writer never loses a write: after it publishes, it carries on from exactly what it published.
5. A recycled copy is sent only the ranges that it missed, cut off at the new size, unless a full
   copy is cheaper. A change of size doesn't itself call for one. Inside a server's request or
   background job, a worker or `tasks.isolated`, a publish must be right, but may copy the whole
   state. So may one in a build for JavaScript, such as a script, or for Go.
6. Neither side holds the other up: the lock is held only to swap two pointers, and to give the
   reader one of them. No copy is grown, shrunk or moved while it's held. For a reader on a plain
   thread, nothing is allocated or freed under it.
7. Memory follows the size. Once the state is under a quarter of a copy's room, that copy gives the
   excess back by the time it's next recycled. While a state rests, and both sides go on publishing
   and refreshing, memory comes back to what that state needs, with skipping on or off. Overwriting
   never allocates.
8. A copy seldom moves: many small appends cost, in all, in proportion to what they add, and going
   back and forth across one size doesn't keep moving it.
9. A skipped publish changes nothing for either side, takes no lock and copies nothing. The first
   publish after a write is never skipped, even if what was written has been dropped. With skipping
   on, a resting state soon stops making versions: three rounds of publish and refresh are enough.

## Other rules
- Dropping an item doesn't undo a write to it: what's left of its block is still reported.
- Publishing an empty state reports a full copy, since no patch is cheaper, unless it's skipped.
- A full copy doesn't widen the ranges that the reader is given.
- The reader's list of ranges counts as having room for twice the most ranges that it has had since
  it last gave memory back. That's the room of which a refresh has to fill a quarter.
- A dropped writer's unpublished writes are lost. A dropped reader's copy is freed with the buffer.
