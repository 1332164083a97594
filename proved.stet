// Proves the package's promises, for a writer and a reader that make their calls in any order.
// This file is only here for its proofs, and the package's users can't import it.
//
// A Session makes the real calls, and keeps a plain history beside them. Its port has no lock, so
// each call runs whole. That stands for two threads, since `publish` and `refresh` each use the
// port just once, and all else that they touch is their own or frozen.

part proofs/proved

import ./changes { BlockShift, are_tidy, covers, touches }
import ./frame { Frame }
import ./section { Since }
import ./triplebuffer { AlreadyOpen, BlockSize, ItemBytes, Reader, Transfer, TripleBuffer, Writer }

// A write of the positions in `start..end`, which is or will be part of a version.
pub spec data Write { version: Int, start: Int, end: Int }

pub type Session {
  host: Host,
  writer: Writer<u8>,
  reader: Reader<u8>,
  // What the writer's state was at each `publish`, after the initial state.
  published: ProofOnly<List<List<u8>>>,
  writes: ProofOnly<List<Write>>,
}
  claim @is_in_step()
  claim every method {
    @shift() == (old self).shift() and @writer.item_size() == (old @writer).item_size()
  }
  claim every method { @writer.skips_idle() == (old @writer).skips_idle() }
  // Rule 1: the reader always shows one published version, byte for byte, at that version's size.
  claim 0 <= @reader.version() < @published.size
    and @reader.items() == @published[@reader.version()]

// Whether a version after `seen`, up to `latest`, wrote to the block that a position is in.
spec fn Session.was_written(self, seen: Int, latest: Int, at: Int) -> Bool {
  has_write(@writes, seen, latest, @shift(), at >> @shift())
}

// Whether the spare copy has missed a write to a position's block, counting the unpublished ones.
spec fn Session.spare_lacks(self, at: Int) -> Bool {
  0 <= at < @writer.items().size
    and @was_written(@host.buffer.spare_frame().version, @published.size, at)
}

// Whether a write had any items, and came after the newest version.
spec fn Session.is_unpublished(self, write: Write) -> Bool {
  write.version == @published.size and write.start < write.end
}

spec fn Session.has_unpublished_write(self) -> Bool {
  any write in @writes { @is_unpublished(write) }
}

spec fn Session.newest(self) -> [u8] { @published.last() else [] }

// Whether any of the three copies has room for more than four times the state.
spec fn Session.has_excess_room(self) -> Bool {
  most = 4 * @writer.items().size
  @writer.frame().room() > most
    or @host.buffer.spare_frame().room() > most
    or @reader.frame().room() > most
}

spec fn has_write(writes: [Write], seen: Int, latest: Int, shift: BlockShift, block: Int) -> Bool {
  any write in writes {
    seen < write.version <= latest and touches(write.start, write.end, shift, block)
  }
}

spec fn with_write(writes: [Write], version: Int, start: Int, end: Int) -> [Write] {
  writes + [Write { version, start, end }]
}

// A block has `1 << shift` items.
spec fn Session.shift(self) -> BlockShift { @writer.frame().changes.shift }

// Whether a block is the largest that fits in a cache line, or is one item that doesn't fit.
spec fn is_default_block(block_size: Int, item_bytes: ItemBytes) -> Bool {
  (block_size == 1 or block_size * item_bytes <= 64) and 2 * block_size * item_bytes > 64
}

pub fn Session.new(
  initial: [u8],
  item_bytes: ItemBytes,
  block_size: BlockSize?,
  skips_idle: Bool,
) -> Session {
  claim succeeds and result.published == [initial] and result.writes.is_empty()
  claim succeeds and result.writer.items() == initial and not result.reader.has_refreshed()
  claim succeeds and result.writer.item_size() == item_bytes
  claim succeeds and result.writer.skips_idle() == skips_idle
  claim succeeds and result.reader.version() == 0 and result.reader.changes().is_empty()
  claim succeeds
    and if block_size is some(size) {
      1 << result.shift() == size
    } else {
      is_default_block(1 << result.shift(), item_bytes)
    }

  var host = Host { buffer: TripleBuffer.new(initial, item_bytes, block_size, skips_idle) }
  (writer, reader) = with World = edit host { (Writer.open(World), Reader.open(World)) }
  Session { host, writer, reader, published: proof_only([initial]), writes: proof_only([]) }
}

// A second writer or reader would break every rule, so no sequence of calls may lead to one.
pub fn Session.open_second_writer(edit self) {
  claim fails AlreadyOpen.writer and identical(self, old self)

  _ = with World = edit @host { Writer.open(World) }
}

pub fn Session.open_second_reader(edit self) {
  claim fails AlreadyOpen.reader and identical(self, old self)

  _ = with World = edit @host { Reader.open(World) }
}

pub fn Session.set(edit self, at: Int, item: u8) {
  require 0 <= at < @writer.items().size

  claim @has_written(old self, at, [item])
  claim never panics

  spec before = self
  @writer.set(at, item)
  proof write_keeps_step(before, @writer.frame(), at, at + 1)
  @writes = proof_only(with_write(@writes, @published.size, at, at + 1))
}

pub fn Session.write(edit self, start: Size, items: [u8]) {
  require start + items.size <= @writer.items().size

  claim @has_written(old self, start, items)
  claim never panics

  spec before = self
  @writer.write(start, items)
  proof write_keeps_step(before, @writer.frame(), start, start + items.size)
  @writes = proof_only(with_write(@writes, @published.size, start, start + items.size))
}

// Whatever a caller does with the slice that it's lent, `items` is what it leaves there.
pub fn Session.edit_range(edit self, start: Size, items: [u8]) {
  require start + items.size <= @writer.items().size

  claim @has_written(old self, start, items)
  claim never panics

  spec before = self
  @writer.range_to_edit(start, start + items.size).copy_from(items)
  proof write_keeps_step(before, @writer.frame(), start, start + items.size)
  @writes = proof_only(with_write(@writes, @published.size, start, start + items.size))
}

// The slice starts with the items that were there, so a caller can read them, or change just some.
pub fn read_lent_range(edit writer: Writer<u8>, start: Size, end: Size) -> List<u8> {
  require start <= end <= writer.items().size

  claim result == (old writer).items()[start..end] and writer.items() == (old writer).items()

  copy writer.range_to_edit(start, end)
}

// Whether these items have replaced those from `start` on, for the writer alone.
spec fn Session.has_written(self, before: Session, start: Int, items: [u8]) -> Bool {
  was = before.writer.items()
  end = start + items.size
  0 <= start <= end <= was.size
    and @writer.items() == was[..start] + items + was[end..]
    and @has_logged(before, start, end)
}

// Whether the history has gained just a write of `start..end`, which the reader knows nothing of.
spec fn Session.has_logged(self, before: Session, start: Int, end: Int) -> Bool {
  @writes == with_write(before.writes, before.published.size, start, end)
    and @published == before.published
    and identical(@reader, before.reader)
}

pub fn Session.resize(edit self, size: Size, filler: u8) {
  spec was = (old @writer).items()

  proved require size <= Size.max_items()

  // Shrinking isn't a write, since `was.size..size` then has no positions.
  claim @writer.items().size == size and @has_logged(old self, was.size, size)

  // Whatever was once dropped from a position, it's the filler that shows there.
  claim every at, item in @writer.items() {
    item == if at < was.size { was[at] } else { filler }
  }

  claim never panics

  spec before = self
  @writer.resize(size, filler)
  proof resize_keeps_step(before, @writer.frame(), was.size, size)
  @writes = proof_only(with_write(@writes, @published.size, was.size, size))
}

pub fn Session.append(edit self, items: [u8]) {
  spec was = (old @writer).items()
  spec end = was.size + items.size

  proved require @writer.items().size + items.size <= Size.max_items()
  claim @writer.items() == was + items and @has_logged(old self, was.size, end)
  claim never panics

  spec before = self
  @writer.append(items)
  proof resize_keeps_step(before, @writer.frame(), was.size, end)
  @writes = proof_only(with_write(@writes, @published.size, was.size, end))
}

pub fn Session.remove(edit self, at: Int) -> u8 {
  require 0 <= at < @writer.items().size

  spec was = (old @writer).items()
  spec last = was.size - 1
  spec end = if at == last { at } else { at + 1 }  // Removing the last item writes nothing.

  claim result == was[at] and @writer.items() == was.with_item_at(at, was[last])[..last]
  claim @has_logged(old self, at, end)
  claim never panics

  spec before = self
  removed = @writer.remove(at)
  proof resize_keeps_step(before, @writer.frame(), at, end)
  @writes = proof_only(with_write(@writes, @published.size, at, end))
  removed
}

pub fn Session.publish(edit self) -> Transfer {
  spec size = (old @writer).items().size
  spec item_bytes = (old @writer).item_size()
  spec missed = range_list(0, size).count(at => (old self).spare_lacks(at))
  spec ranges = range_list(0, size)
    .count(at => (old self).spare_lacks(at) and not (old self).spare_lacks(at - 1))

  proved require @published.size < 1 << 62  // A version's number is an Int.
  claim never panics

  claim (result is :skipped)
    == (@writer.skips_idle()
      and not (old self).has_unpublished_write()
      and size == (old self).newest().size
      and not (old self).has_excess_room())

  // Rule 9: a skipped publish changes nothing for either side.
  claim if result is :skipped { identical(self, old self) }

  // Rule 9: no write is left waiting for a later publish.
  claim not @has_unpublished_write()

  // Rule 4: the writer carries on from exactly what it published, even after a skip.
  claim if result is not :skipped { @published == old @published + [(old @writer).items()] }
  claim @writer.items() == (old @writer).items() and @writer.items() == @newest()
  claim @writes == old @writes and identical(@reader, old @reader)

  // Rule 5: the recycled copy is sent as many items as it missed, unless a full copy is cheaper.
  // Frame.catch_up claims that they're the very items that it missed.
  claim (result is :copied_whole)
    == (result is not :skipped and size * item_bytes <= missed * item_bytes + ranges * 128)
  claim if result is :patched(count) { count == missed }

  // Rule 7: the draft is swapped for the spare copy, which gives back any excess room.
  claim if result is not :skipped {
    @host.buffer.spare_frame().room() == (old @writer).frame().room()
      and @host.buffer.spare_frame().version > @reader.version()
      and @writer.frame().room() <= 4 * size
  }

  spec before = self
  proof unfold are_in_step(@writer.frame(), @host.buffer.spare_frame(), @reader.frame(), @writes)
  proof writer_knows_idleness(before)
  transfer = with World = edit @host { @writer.publish(World) }
  if transfer is :skipped { return transfer }
  @published = proof_only(@published + [before.writer.items()])
  proof marks_are_missed(@host.buffer.spare_frame(), before.host.buffer.spare_frame(), @writes)
  proof counts_agree(before, @host.buffer.spare_frame())
  proof publish_keeps_step(before, @host.buffer.spare_frame(), @writer.frame())
  transfer
}

pub fn Session.refresh(edit self) {
  spec seen = (old @reader).version()
  spec spare = (old @host).buffer.spare_frame()
  spec held = (old @reader).frame()

  // Rule 2: the reader gets the newest version, and never an older one than before.
  claim @reader.version() == @published.size - 1 and @reader.version() >= seen

  // Rule 3: every byte that's new, or differs from its last look, is in one of its ranges.
  claim every at, item in @reader.items() {
    at < (old @reader).items().size and item == (old @reader).items()[at]
      or covers(@reader.changes(), at)
  }

  claim are_tidy(@reader.changes(), @reader.items().size) and @reader.has_refreshed()
  claim every at in 0..@reader.items().size {
    covers(@reader.changes(), at)
      == (not (old @reader).has_refreshed() or @was_written(seen, @reader.version(), at))
  }

  claim never panics
  claim @published == old @published and @writes == old @writes and identical(@writer, old @writer)

  // The two finished copies keep their room, and trade places if the spare one is newer.
  claim (@reader.frame().room(), @host.buffer.spare_frame().room())
    == if held.version < spare.version {
      (spare.room(), held.room())
    } else {
      (held.room(), spare.room())
    }

  proof if held.version < spare.version { marks_are_missed(spare, held, @writes) }
  with World = edit @host { @reader.refresh(World) }
}

// Rule 7: whatever came before, three rounds with no writes bring every copy's room down, with
// skipping on or off.
pub fn rest(edit session: Session) {
  proved require session.published.size < (1 << 62) - 3

  claim not session.has_excess_room() and session.writer.items() == (old session).writer.items()
  claim not session.has_unpublished_write() and session.writer.items() == session.newest()
  claim session.published.size <= (old session).published.size + 3

  _ = session.publish()
  session.refresh()
  _ = session.publish()
  session.refresh()
  _ = session.publish()
  session.refresh()
}

// Rule 9: with skipping on, the state then makes no more versions.
pub fn publish_after_rest(edit session: Session) -> Transfer {
  proved require session.published.size < (1 << 62) - 3

  claim (result is :skipped) == session.writer.skips_idle()

  rest(edit session)
  session.publish()
}

// Each side takes the lock just once in a call, so to the other side that call happens all at once.
// A skipped publish doesn't take it at all.
pub fn publish_locks_once(edit writer: Writer<u8>) -> Transfer {
  claim World.swap_for_spare.calls.size == if result is :skipped { 0 } else { 1 }
  claim never uses World except [World.swap_for_spare]

  writer.publish(World)
}

pub fn refresh_locks_once(edit reader: Reader<u8>) {
  claim World.hold_newest.calls.size == 1
  claim never uses World except [World.hold_newest]

  reader.refresh(World)
}

// This is all that a refresh does under the lock. Stet only grants these claims in a program with
// one thread and no isolated task, like this file, so they can't go on `hold_newest` itself.
pub fn refresh_under_lock(edit buffer: TripleBuffer<u8>, id: Int) -> Frozen<Frame<u8>>? {
  claim never allocates
  claim never frees

  buffer.hold_newest(id)
}

port World = TripleBuffer<u8>

// Passes the port's calls on to a buffer that the proofs can see.
type Host { buffer: TripleBuffer<u8> }

Host is World {
  fn take_writer(edit self) -> Writer<u8>? { @buffer.take_writer() }

  fn take_reader(edit self) -> Reader<u8>? { @buffer.take_reader() }

  fn swap_for_spare(edit self, id: Int, edit frame: Frozen<Frame<u8>>) -> Bool {
    @buffer.swap_for_spare(id, edit frame)
  }

  fn hold_newest(edit self, id: Int) -> Frozen<Frame<u8>>? { @buffer.hold_newest(id) }
}
