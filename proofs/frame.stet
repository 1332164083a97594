part of frame

proof fn all_followed(now: Changes, before: Changes, newest: Changes, keep: Keep) {
  require have_followed(now.sections, before.sections, newest.sections, keep, now.sections.size)
  require keep.recent or not keep.earlier
  require before.is_valid() and newest.is_valid()
  require now.limit == before.limit == newest.limit and now.shift == before.shift == newest.shift
  claim now.is_valid()
  claim every block: Int {
    is_kept = keep.recent
      and is_marked(before.sections, if keep.earlier { :base } else { :previous }, block)
    not is_marked(now.sections, :previous, block)
      and is_marked(now.sections, :base, block)
        == (is_marked(newest.sections, :previous, block) or is_kept)
  }

  prove every block: Int {
    if is_marked(now.sections, :base, block) {
      is_marked(before.sections, :base, block) or is_marked(newest.sections, :base, block)
    }
  }
}

// A recent mark in one of a frame's sections is a record of a write.
proof fn section_mark_is_recorded<T: Plain>(frame: Frame<T>, index: Int) {
  require 0 <= index < frame.changes.sections.size
  require not frame.changes.sections[index].is_clean(:previous, 0, section_blocks)

  claim any block: Int { frame.records(:previous, block) }

  prove any block in 0..section_blocks { frame.records(:previous, index * section_blocks + block) }
}
