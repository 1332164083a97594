part of frame

// Whether the first `done` sections have followed `newest`'s, and the rest are as they were.
spec fn have_followed(
  now: [Section],
  before: [Section],
  newest: [Section],
  keep: Keep,
  done: Int,
) -> Bool {
  now.size == before.size == newest.size and every index in 0..now.size {
    if index < done {
      now[index].follows(before[index], newest[index], keep)
    } else {
      now[index] == before[index]
    }
  }
}

proof fn all_followed(now: Changes, before: Changes, newest: Changes, keep: Keep) {
  require have_followed(now.sections, before.sections, newest.sections, keep, now.sections.size)
  require keep.recent or not keep.earlier
  require before.is_valid() and newest.is_valid()
  require now.limit == before.limit == newest.limit and now.shift == before.shift == newest.shift
  claim now.is_valid()
  claim every block: Int {
    is_kept = keep.recent
      and is_marked(before.sections, if keep.earlier { :base } else { :previous }, block)
    not is_marked(now.sections, :previous, block)
      and is_marked(now.sections, :base, block)
        == (is_marked(newest.sections, :previous, block) or is_kept)
  }

  prove every block: Int {
    if is_marked(now.sections, :base, block) {
      is_marked(before.sections, :base, block) or is_marked(newest.sections, :base, block)
    }
  }
}

// A recent mark in one of a frame's sections is a record of a write.
proof fn section_mark_is_recorded<T: Plain>(frame: Frame<T>, index: Int) {
  require 0 <= index < frame.changes.sections.size
  require not frame.changes.sections[index].is_clean(:previous, 0, section_blocks)

  claim any block: Int { frame.records(:previous, block) }

  prove any block in 0..section_blocks { frame.records(:previous, index * section_blocks + block) }
}

spec fn Frame.sends(self, since: Since, plan: Plan, at: Int) -> Bool {
  plan.is_whole or @changes.has(since, at)
}

// Whether an older copy has been sent what the plan says below `done`, and nothing else.
spec fn Frame.has_sent(self, now: [T], before: [T], since: Since, plan: Plan, done: Int) -> Bool {
  now.size == before.size == @items.size and every at in 0..now.size {
    identical(now[at], if at < done and @sends(since, plan, at) { @items[at] } else { before[at] })
  }
}

spec fn Frame.sent_count(self, since: Since, plan: Plan, start: Int, end: Int) -> Int {
  if plan.is_whole { end - start } else { @changes.position_count(since, start, end) }
}
