// A triple buffer for large shared state. One thread writes and publishes versions, while another
// reads the newest one at its own pace.
//
//     locked port World = TripleBuffer<u8>
//
//     with World = TripleBuffer.new(List.filled(1 << 20, u8(0)), item_bytes: 1) {
//       cores.each(2, core => if core == 0 { simulate() } else { display() })
//     }
//
//     var writer = Writer.open(World)       var reader = Reader.open(World)
//     writer.set(at, 7)                     reader.refresh(World)
//     writer.publish(World)                 for range in reader.changes() { … }
//
// The writer has one copy of the state, the reader has one, and the third is spare. Each side takes
// the lock only to swap its copy for the spare one. All copying happens outside the lock.

pub module

part proofs/triplebuffer

import parallel
import ./changes
import ./copier
import ./frame { Frame }
import ./prefetch { items_per_line }
import ./report { Report }

// The positions from `start` up to, but not including, `end`.
pub type Range = changes.Range

// A number of items. Changes are tracked in blocks of this size, so 1 gives exact ranges.
pub type BlockSize = Size where it.is_power_of_two()

// The size of one item in memory, such as 1 for a u8 or 4 for an F32.
pub type ItemBytes = prefetch.ItemBytes

// How a recycled copy was brought up to date: `:patched(item_count)` or `:copied_whole`. It's
// `:skipped` if the publish made no version, and so recycled nothing.
pub type Transfer = copier.Transfer

// A buffer has only one writer and one reader.
pub type AlreadyOpen = writer | reader

AlreadyOpen is Shown {
  fn text(self) -> Text { "the triple buffer's {@name} has already been opened" }
}

// What the two sides share. Make a `locked port` from it.
pub port type TripleBuffer<T: Plain> {
  // This tells a writer or a reader that it has been passed some other buffer's port.
  id: Int,
  spare: Frozen<Frame<T>>,
  // The reader's copy. Between refreshes, the reader has a second reference to it.
  held: Frozen<Frame<T>>,
  unopened_writer: Writer<T>?,
  unopened_reader: Reader<T>?,
}

// Returns a buffer whose version 0 is `initial`. By default, a block is as many items as fit in a
// cache line. Besides that, `item_bytes` decides when a full copy is cheaper than a patch, and so
// which of them `publish` makes and reports. With `skip_idle_publishes`, a publish makes a version
// only if an item was written or dropped, or a copy has room to give back.
pub fn TripleBuffer.new(
  take initial: List<T>,
  item_bytes: ItemBytes,
  block_size: BlockSize? = none,
  skip_idle_publishes: Bool = false,
) -> TripleBuffer<T> uses Random {
  line_items = items_per_line(item_bytes)

  // A default that isn't a power of two is rounded down to one.
  shift = (block_size else line_items).bit_width() - 1
  id = Random.below(Int.max_value())

  // A list doesn't say if it has spare capacity, so it's always replaced. `shrink_to_fit` would do
  // that on one core. This comes first, so that there are never four copies.
  initial = parallel.map(initial, item => item)

  // Cores that fill the same list wait for the same new pages, so these two are filled side by
  // side.
  (draft_items, held_items) = parallel.both_complete(
    () => parallel.map(initial, item => item),
    () => parallel.map(initial, item => item),
  )

  draft = Frame.first_draft(draft_items, shift, line_items)
  held = Frozen.of(Frame.new(held_items, shift, line_items))
  reader = Reader { buffer_id: id, frame: held, placeholder: Frozen.of(Frame<T>.empty()) }
  spare = Frozen.of(Frame.new(initial, shift, line_items))
  writer = Writer { buffer_id: id, draft, item_bytes, skip_idle_publishes }
  TripleBuffer { id, spare, held, unopened_writer: writer, unopened_reader: reader }
}

internal fn TripleBuffer.take_writer(edit self) -> Writer<T>? { @unopened_writer.take() }

internal fn TripleBuffer.take_reader(edit self) -> Reader<T>? { @unopened_reader.take() }

// The writer's swap. It returns false if the caller belongs to another buffer.
internal fn TripleBuffer.swap_for_spare(edit self, id: Int, edit frame: Frozen<Frame<T>>) -> Bool {
  claim result == (id == old @id)
  claim identical(@spare, if result { old frame } else { old @spare })
  claim identical(frame, if result { old @spare } else { old frame })
  claim never panics
  claim never allocates
  claim never frees

  if id != @id { return false }
  swap(edit @spare, edit frame)
  true
}

// Returns the copy for the reader to show, or none if the caller belongs to another buffer.
// Stet may use the heap to count an isolated task's references, so only the swap claims not to.
// For a reader on a plain thread, proved.stet and triplebuffer.tests check the whole call.
internal fn TripleBuffer.hold_newest(edit self, id: Int) -> Frozen<Frame<T>>? {
  claim if id == old @id {
    identical(result, some(@held))
  } else {
    result is none and identical(self, old self)
  }

  claim never panics

  if id != @id { return none }
  @swap_if_newer()
  @held
}

// The reader's swap.
fn TripleBuffer.swap_if_newer(edit self) {
  spec swaps = old @spare.version > old @held.version

  claim identical(@spare, if swaps { old @held } else { old @spare })
  claim identical(@held, if swaps { old @spare } else { old @held })

  // The reader never goes back, and never leaves a newer version behind.
  claim @held.version >= old @held.version and @held.version >= @spare.version
  claim never allocates
  claim never frees

  if @spare.version > @held.version { swap(edit @spare, edit @held) }
}

// The side that changes the state. The reader sees nothing of a change until it's published.
pub unique type Writer<T: Plain> {
  buffer_id: Int,
  draft: Frame<T>,
  item_bytes: ItemBytes,
  skip_idle_publishes: Bool,
  // Whether an item was dropped since the last version. The draft can't tell, since items that are
  // added and dropped again may leave it with the same size, and no marks.
  has_dropped: Bool = false,
}

pub fn Writer.open(buffer: port TripleBuffer<T>) -> Writer<T> fails AlreadyOpen {
  buffer.take_writer() else fail AlreadyOpen.writer
}

// Returns the state, with all the writes so far, published or not.
pub fn Writer.items(self) -> [T] { @draft.items() }

// Returns the items in `start..end` to change in place, and counts them all as changed.
pub inline fn Writer.range_to_edit(edit self, start: Size, end: Size) -> edit [T] {
  require start <= end <= @items().size

  @draft.range_to_edit(start, end)
}

// `at` is an Int, since checking that it's a Size would add two tests to the caller's inner loop.
pub inline fn Writer.set(edit self, at: Int, item: T) {
  require 0 <= at < @items().size

  claim identical(@items(), (old self).items().with_item_at(at, item))
  claim @draft.extends(old @draft, at, at + 1)
  claim never allocates

  @range_to_edit(at, at + 1)[0] = item
}

// Overwrites the items from `start` on.
pub inline fn Writer.write(edit self, start: Size, items: [T]) {
  require start + items.size <= @items().size

  spec before = (old self).items()

  claim identical(@items(), before[..start] + items + before[start + items.size..])
  claim @draft.extends(old @draft, start, start + items.size)

  // Callers may rely on this, so even a huge write isn't shared with other cores.
  claim never allocates

  @range_to_edit(start, start + items.size).copy_from(items)
}

// Drops items from the end, or adds copies of `filler` there, which count as written.
pub fn Writer.resize(edit self, size: Size, filler: T) {
  if size > @items().size { @draft.grow_to(size, filler) } else { @truncate(size) }
}

// Adds items at the end, which count as written.
pub fn Writer.append(edit self, items: [T]) { @draft.append(items) }

// Removes an item and returns it. The last item moves into the gap, which counts as a write there.
pub fn Writer.remove(edit self, at: Int) -> ignorable T {
  require 0 <= at < @items().size

  removed = @items()[at]
  last = @items().size - 1
  if at < last { @set(at, @items()[last]) }
  @truncate(last)
  removed
}

inline fn Writer.truncate(edit self, size: Size) {
  if size < @items().size { @has_dropped = true }
  @draft.truncate(size)
}

// Makes the state so far the newest version, and brings a recycled copy up to date to carry on in.
// If the buffer skips idle publishes, no item was written or dropped since the last version, and no
// copy has room for more than four times the state, it only returns `:skipped`.
pub fn Writer.publish(edit self, buffer: port TripleBuffer<T>) -> ignorable Transfer {
  if @skip_idle_publishes and @is_idle() { return :skipped }
  @has_dropped = false
  @draft.finish()

  // Freezing moves the draft, and lets both sides read it at once. This side's reference is gone
  // before the frame can come back to be recycled, so thawing is a move too.
  newest = Frozen.of(replace(edit @draft, Frame.empty()))
  var recycled = copy newest
  if not buffer.swap_for_spare(@buffer_id, edit recycled) {
    panic("the writer belongs to another triple buffer")
  }

  @draft = recycled.into_owned()
  @draft.catch_up(newest, @item_bytes)
}

// Whether a publish would have no change to show, and no copy is waiting to give back its room.
inline fn Writer.is_idle(self) -> Bool {
  not @has_dropped and not @draft.finds_excess_room() and not @draft.has_writes()
}

// The side that looks at the state. What it shows stays the same until the next `refresh`.
pub unique type Reader<T: Plain> {
  buffer_id: Int,
  frame: Frozen<Frame<T>>,
  // An empty frame, which stands in during a swap. It's kept so that a swap needn't allocate one.
  placeholder: Frozen<Frame<T>>,
  has_looked: Bool = false,
  report: Report = Report.new(),
}

pub fn Reader.open(buffer: port TripleBuffer<T>) -> Reader<T> fails AlreadyOpen {
  buffer.take_reader() else fail AlreadyOpen.reader
}

// Moves on to the newest published version. It doesn't wait for one.
pub fn Reader.refresh(edit self, buffer: port TripleBuffer<T>) {
  seen_version = @frame.version

  // The writer may recycle this frame as soon as it's swapped, and would have to copy all of it if
  // this side still had a reference. Passing it to the swap wouldn't do, since a call from
  // `tasks.isolated` or a worker keeps its arguments until after the lock is released.
  @frame = @placeholder
  @frame = buffer.hold_newest(@buffer_id) else panic("the reader belongs to another triple buffer")

  @report.refill(@frame, seen_version, is_first_look: not @has_looked)
  @has_looked = true
}

// Returns ranges that cover everything written between the last two calls of `refresh`, even in
// versions that the reader never saw, cut off at the size of `items`. They're in order, and don't
// touch. After the first call, they cover the whole state.
pub fn Reader.changes(self) -> [Range] { @report.ranges }

pub fn Reader.items(self) -> [T] { @frame.items() }

// Returns the number of the version that `items` shows. The initial state is 0, and each publish
// that isn't skipped adds 1.
pub fn Reader.version(self) -> Int { @frame.version }
