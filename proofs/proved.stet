part of proved

// What stays true from each call to the next.
spec fn Session.is_in_step(self) -> Bool {
  spare = @host.buffer.spare_frame()
  @host.buffer.serves(@writer, @reader)
    and @writer.frame().version == @published.size
    and is_version(spare, @published)
    and is_version(@reader.frame(), @published)
    and are_in_step(@writer.frame(), spare, @reader.frame(), @writes)
    and @tracks_drops()
    and knows_room(@writer.frame(), spare)
    and knows_room(@writer.frame(), @reader.frame())
}

// Whether the draft has the right room for one of the other two copies.
spec fn knows_room(draft: Frame<u8>, other: Frame<u8>) -> Bool {
  (if other.version == draft.version - 1 { other.room() == draft.previous.room })
    and if other.version == draft.base.version { other.room() == draft.base.room }
}

// After a drop, there's something to publish. Before one, the draft has all that was written.
spec fn Session.tracks_drops(self) -> Bool {
  size = @writer.items().size
  if @writer.knows_of_drop() {
    @has_unpublished_write() or size < @newest().size
  } else if @has_unpublished_write() {
    every write in @writes {
      if @is_unpublished(write) { 0 <= write.start < size }
    }
  } else {
    size == @newest().size
  }
}

// Of the two finished copies, one has the version before the draft, and the other has its base.
// Each copy knows what it would have to tell an older one.
spec fn are_in_step(draft: Frame<u8>, spare: Frame<u8>, held: Frame<u8>, writes: [Write]) -> Bool {
  opaque

  (every write in writes { write.version <= draft.version })
    and max(spare.version, held.version) == draft.version - 1
    and min(spare.version, held.version) == draft.base.version
    and matches(draft, writes)
    and matches(spare, writes)
    and matches(held, writes)
    and differ_by(spare, draft, writes)
    and differ_by(held, draft, writes)
    and if held.version < spare.version {
      differ_by(held, spare, writes)
        and (held.version == spare.version - 1 or held.version == spare.base.version)
    }
}

spec fn is_version(frame: Frame<u8>, published: [List<u8>]) -> Bool {
  frame.is_finished()
    and 0 <= frame.version < published.size
    and frame.items() == published[frame.version]
}

// Whether a frame records exactly those of its blocks that were written since the two versions that
// it remembers.
spec fn matches(frame: Frame<u8>, writes: [Write]) -> Bool {
  shift = frame.changes.shift
  every block: Int {
    frame.records(:previous, block)
        == (frame.has_block(block)
          and has_write(writes, frame.version - 1, frame.version, shift, block))
      and frame.records(:base, block)
        == (frame.has_block(block)
          and has_write(writes, frame.base.version, frame.version, shift, block))
  }
}

// Whether a frame has an older one's items, but for the blocks written between their versions.
spec fn differ_by(older: Frame<u8>, newer: Frame<u8>, writes: [Write]) -> Bool {
  shift = newer.changes.shift
  older.changes.shift == shift and every at in 0..newer.items().size {
    at < older.items().size and older.items()[at] == newer.items()[at]
      or has_write(writes, older.version, newer.version, shift, at >> shift)
  }
}

// A write keeps the copies in step, if it's recorded and changes nothing outside `start..end`.
proof fn write_keeps_step(before: Session, draft: Frame<u8>, start: Int, end: Int) {
  spec was = before.writer.frame()
  spec writes = with_write(before.writes, was.version, start, end)

  require draft.extends(was, start, end) and draft.items().size == was.items().size
  require every at in 0..was.items().size {
    start <= at < end or draft.items()[at] == was.items()[at]
  }

  claim are_in_step(draft, before.host.buffer.spare_frame(), before.reader.frame(), writes)

  prove every at in 0..was.items().size {
    if start <= at < end {
      touches(start, end, was.changes.shift, at >> was.changes.shift)
    }
  }
}

// So does a change of size, if every item outside `start..end` was there before.
proof fn resize_keeps_step(before: Session, draft: Frame<u8>, start: Int, end: Int) {
  spec was = before.writer.frame()
  spec shift = was.changes.shift
  spec writes = with_write(before.writes, was.version, start, end)

  require draft.extends_resized(was, start, end)
  require draft.items().size <= was.items().size
    or start == was.items().size and end == draft.items().size
  require every at in 0..draft.items().size {
    start <= at < end or at < was.items().size and draft.items()[at] == was.items()[at]
  }

  claim are_in_step(draft, before.host.buffer.spare_frame(), before.reader.frame(), writes)

  prove every at in 0..draft.items().size {
    if start <= at < end { touches(start, end, shift, at >> shift) }
  }

  // A block can only come back by being written, so it doesn't matter that its marks were dropped.
  prove every block: Int {
    if draft.has_block(block) { was.has_block(block) or touches(start, end, shift, block) }
  }
}

// A block that an older frame is too short for has been written since.
proof fn added_block_was_written(older: Frame<u8>, newer: Frame<u8>, writes: [Write], block: Int) {
  spec shift = newer.changes.shift

  require differ_by(older, newer, writes) and newer.has_block(block) and not older.has_block(block)

  claim has_write(writes, older.version, newer.version, shift, block)

  spec at = block << shift
  prove older.items().size <= at < newer.items().size and at >> shift == block
}

spec fn since_for(newest: Frame<u8>, older: Frame<u8>) -> Since {
  if older.version == newest.version - 1 { :previous } else { :base }
}

// A finished frame's marks say what one of the other two copies lacks, and it lacks nothing else.
proof fn marks_are_missed(newest: Frame<u8>, older: Frame<u8>, writes: [Write]) {
  spec since = since_for(newest, older)
  spec shift = newest.changes.shift

  require newest.is_finished() and matches(newest, writes) and differ_by(older, newest, writes)
  require older.version == newest.version - 1 or older.version == newest.base.version

  claim every at in 0..newest.items().size {
    newest.changes.has(since, at)
      == has_write(writes, older.version, newest.version, shift, at >> shift)
  }

  claim every at in 0..newest.items().size {
    at < older.items().size and older.items()[at] == newest.items()[at]
      or newest.changes.has(since, at)
  }
}

// What the writer looks at to skip a publish agrees with the history.
proof fn writer_knows_idleness(session: Session) {
  spec draft = session.writer.frame()
  spec is_idle = not session.has_unpublished_write() and draft.items().size == session.newest().size

  claim is_idle
    == not (session.writer.knows_of_drop() or any block: Int { draft.records(:previous, block) })
  claim if is_idle { draft.items() == session.newest() }

  unfold are_in_step(
    draft,
    session.host.buffer.spare_frame(),
    session.reader.frame(),
    session.writes,
  )
  prove every write in session.writes {
    if session.is_unpublished(write) and not session.writer.knows_of_drop() {
      draft.records(:previous, write.start >> draft.changes.shift)
    }
  }
}

proof fn publish_keeps_step(before: Session, newest: Frame<u8>, draft: Frame<u8>) {
  spec was = before.writer.frame()
  spec spare = before.host.buffer.spare_frame()
  spec held = before.reader.frame()

  require newest.extends(was, 0, 0) and newest.is_finished() and newest.items() == was.items()
  require draft.items() == was.items() and draft.changes.shift == was.changes.shift
  require draft.version == was.version + 1 and draft.base.version == held.version
  require every block: Int {
    not draft.records(:previous, block)
      and draft.records(:base, block)
        == (newest.records(:previous, block)
          or draft.has_block(block) and spare.records_after(held.version, block))
  }

  claim are_in_step(draft, newest, held, before.writes)

  unfold are_in_step(was, spare, held, before.writes)

  // The recycled copy knows all that the reader's lacks, apart from the version just published.
  prove every block: Int {
    spare.records_after(held.version, block)
      == (spare.has_block(block)
        and has_write(before.writes, held.version, was.version - 1, was.changes.shift, block))
  }

  prove every block: Int {
    if was.has_block(block) and not spare.has_block(block) {
      has_write(before.writes, spare.version, was.version, was.changes.shift, block)
    }
  } by {
    added_block_was_written(spare, was, before.writes, block)
  }
}

proof fn counts_agree(before: Session, newest: Frame<u8>) {
  spec since = since_for(newest, before.host.buffer.spare_frame())
  spec size = newest.items().size

  require every at: Int { newest.changes.has(since, at) == before.spare_lacks(at) }

  claim newest.changes.position_count(since, 0, size)
    == range_list(0, size).count(at => before.spare_lacks(at))
  claim newest.changes.range_count(since, 0, size)
    == range_list(0, size).count(at => before.spare_lacks(at) and not before.spare_lacks(at - 1))
}
