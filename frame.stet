// One of the three copies of the state, with its record of what has been written.
//
// When version n is published, one of the other two copies has version n - 1. The third has an
// older version, the "base", which stays the same for as long as the reader holds on to it. Those
// are the only two versions that anyone can ask for the changes since. So two sets of ranges are
// all the history that's needed, however far behind the reader falls.
//
// The copies may differ in size, and each records only the blocks that it has. That loses nothing,
// since a block that was dropped can only come back by being written.

part catch_up, proofs/frame

import ./changes { BlockShift, Changes, Range, are_tidy, blocks_in, covers, is_marked, touches }
import ./copier { Plan, Source, Transfer, costs_a_full_copy, have_followed }
import ./prefetch { ItemBytes, LineItems, Prefetcher }
import ./room { Storage, has_excess }
import ./section { Keep, Since, section_blocks }

// What a draft knows of another copy.
pub data Peer { version: Int, room: Size }

// The fields that a write uses come first. Past 128 bytes, they'd take longer instructions to
// reach, and a loop of writes was then about a tenth slower.
pub type Frame<T: Plain> {
  storage: Storage<T>,
  pub readonly changes: Changes,
  // The latest writes, each of which began where the one before it ended. They only go into
  // `changes` when the run ends, so a loop over neighbors costs one comparison for each.
  run_start: Size = 0,
  run_end: Size = 0,
  prefetcher: Prefetcher,
  // In the writer's draft, this is the version that it will be published as.
  pub readonly version: Int,
  // The other two copies. Only a draft's version and room change, so these stay true for as long as
  // this frame is the draft, and the writer needs no lock to know them.
  pub readonly previous: Peer,
  pub readonly base: Peer,
}
  claim @changes.is_valid() and @changes.limit == @items().size
  claim @run_start <= @run_end <= @items().size
  claim @version == 0 or @previous.version == @version - 1

pub inline fn Frame.items(self) -> [T] { @storage.items }

pub inline fn Frame.room(self) -> Size { @storage.room }

pub spec fn Frame.has_block(self, block: Int) -> Bool {
  0 <= block < blocks_in(@items().size, @changes.shift)
}

// Whether the frame has a record that a block was written, in its marks or in its pending run.
pub spec fn Frame.records(self, since: Since, block: Int) -> Bool {
  is_marked(@changes.sections, since, block) or touches(@run_start, @run_end, @changes.shift, block)
}

// Whether it records a write to a block since one of the two versions that it remembers.
pub spec fn Frame.records_after(self, version: Int, block: Int) -> Bool {
  version < @version and @records(if version == @base.version { :base } else { :previous }, block)
}

// Whether all that it records is in its marks, which is where the other copies look.
pub spec fn Frame.is_finished(self) -> Bool { @run_start == @run_end }

// Whether it records just what `before` does, and the blocks that have a position in `start..end`.
pub spec fn Frame.extends(self, before: Frame<T>, start: Int, end: Int) -> Bool {
  @version == before.version
    and @base.version == before.base.version
    and @changes.shift == before.changes.shift
    and every since: Since {
      every block: Int {
        @records(since, block)
          == (before.records(since, block) or touches(start, end, @changes.shift, block))
      }
    }
}

// The same after a change of size, which forgets the blocks that the frame no longer has.
pub spec fn Frame.extends_resized(self, before: Frame<T>, start: Int, end: Int) -> Bool {
  @version == before.version
    and @base.version == before.base.version
    and @changes.shift == before.changes.shift
    and every since: Since {
      every block: Int {
        was_written = before.records(since, block) or touches(start, end, @changes.shift, block)
        @records(since, block) == (@has_block(block) and was_written)
      }
    }
}

// Returns version 0.
pub fn Frame.new(take items: List<T>, shift: BlockShift, line_items: LineItems) -> Frame<T> {
  claim identical(result.items(), items) and result.changes.shift == shift
  claim result.version == 0 and result.base.version == 0 and result.is_finished()
  claim every since: Since {
    every block: Int { not result.records(since, block) }
  }

  changes = Changes.new(items.size, shift)
  first = Peer { version: 0, room: items.size }
  Frame {
    storage: Storage.new(items),
    version: 0,
    previous: first,
    base: first,
    changes,
    prefetcher: Prefetcher.new(line_items),
  }
}

// Returns a frame with no items, to stand in for one that's being swapped.
pub fn Frame.empty() -> Frame<T> { Frame.new([], 0, 1) }

// Returns a draft of version 1.
pub fn Frame.first_draft(
  take items: List<T>,
  shift: BlockShift,
  line_items: LineItems,
) -> Frame<T> {
  var draft = Frame.new(items, shift, line_items)
  draft.version = 1
  draft
}

// This is the writer's only way to overwrite a draft's items, so no change goes unrecorded.
pub inline fn Frame.range_to_edit(edit self, start: Size, end: Size) -> edit [T] {
  require start <= end <= @items().size

  @record(start, end)
  @storage.range_to_edit(start, end)
}

// Adds copies of `filler`, which count as written.
pub fn Frame.grow_to(edit self, size: Size, filler: T) {
  require size >= @items().size

  claim @items().size == size and @extends_resized(old self, (old self).items().size, size)
  claim every at, item in @items() {
    identical(item, if at < (old self).items().size { (old self).items()[at] } else { filler })
  }

  start = @items().size
  @storage.grow_to(size, filler)
  @changes.resize(size)
  @record(start, size)
}

// Adds items, which count as written.
pub fn Frame.append(edit self, items: [T]) {
  claim identical(@items(), (old self).items() + items)
  claim @extends_resized(old self, (old self).items().size, @items().size)

  start = @items().size
  end = start + items.size
  @storage.append(items)
  @changes.resize(end)
  @record(start, end)
}

// Drops the items from `size` on. Their room is kept at least until the copy is recycled.
pub fn Frame.truncate(edit self, size: Size) {
  require size <= @items().size

  claim identical(@items(), (old self).items()[..size]) and @room() == (old self).room()
  claim @extends_resized(old self, 0, 0) and if (old self).is_finished() { @is_finished() }

  // The run is marked, and not cut short, since a dropped item's block may still be partly there.
  if @run_end > size { @finish() }
  @storage.truncate(size)
  @changes.resize(size)
}

inline fn Frame.record(edit self, start: Size, end: Size) {
  proved require start <= end <= @items().size
  claim @extends(old self, start, end) and identical(@items(), (old self).items())

  if start != @run_end {
    @end_run(start)
    @run_start = start
  }

  @run_end = end
}

// Marks the current run, before another begins at `start`. It's inline because a call makes the
// caller's loop save its registers, and those stores crowd scattered writes out of the processor's
// queue.
inline fn Frame.end_run(edit self, start: Size) {
  claim @extends(old self, 0, 0) and identical(@items(), (old self).items())
  claim every since: Since {
    every block: Int {
      is_marked(@changes.sections, since, block) == @records(since, block)
    }
  }

  // The write comes at once, but without this, scattered writes wait for memory one after another,
  // and take three times as long.
  @items().prefetch(start)

  // Single items get a short path, so that the processor can overlap more of them.
  if @run_end - @run_start == 1 {
    @changes.add_one(@run_start)
  } else {
    @prefetcher.guess_rows(@storage.items, @run_start, @run_end, next_start: start)
    @changes.add(@run_start, @run_end)
  }
}

// Whether any block that a draft still has was written since the previous version. It looks at
// what's recorded anyway, so that a write has no flag to set.
pub fn Frame.has_writes(self) -> Bool {
  claim result == any block: Int { @records(:previous, block) }
  claim never allocates

  prove if @run_start < @run_end { @records(:previous, @run_start >> @changes.shift) }
  proof if @changes.sections.find_where(section => section.has_recent()) is some(index) {
    section_mark_is_recorded(self, index)
  }

  @run_start < @run_end or @changes.sections.any(section => section.has_recent())
}

// Whether a draft, or one of the other two copies, has room that recycling it would give back.
pub fn Frame.finds_excess_room(self) -> Bool {
  has_excess(max(@room(), max(@previous.room, @base.room)), @items().size)
}

// Makes a draft ready to be published.
pub fn Frame.finish(edit self) {
  claim @extends(old self, 0, 0) and identical(@items(), (old self).items()) and @is_finished()

  @changes.add(@run_start, @run_end)
  (@run_start, @run_end) = (0, 0)
}

// Lists what has changed between one of the other two copies and this finished frame.
pub fn Frame.list_changes_since(self, version: Int, edit ranges: List<Range>) {
  claim are_tidy(ranges, @items().size)
  claim every at: Int { covers(ranges, at) == @changes.has(@since(version), at) }

  @changes.list_into(@since(version), edit ranges)
}

fn Frame.since(self, version: Int) -> Since {
  require version == @version - 1 or version == @base.version

  if version == @version - 1 { :previous } else { :base }
}
