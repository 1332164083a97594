part of copier

// Whether the first `done` sections have followed `newest`'s, and the rest are as they were.
pub spec fn have_followed(
  now: [Section],
  before: [Section],
  newest: [Section],
  keep: Keep,
  done: Int,
) -> Bool {
  now.size == before.size == newest.size and every index in 0..now.size {
    if index < done {
      now[index].follows(before[index], newest[index], keep)
    } else {
      now[index] == before[index]
    }
  }
}

spec fn Source.sends(self, at: Int) -> Bool { @plan.is_whole or @changes.has(@since, at) }

// Whether an older copy has been sent what the plan says below `done`, and nothing else.
spec fn Source.has_sent(self, now: [T], before: [T], done: Int) -> Bool {
  now.size == before.size == @items.size and every at in 0..now.size {
    identical(now[at], if at < done and @sends(at) { @items[at] } else { before[at] })
  }
}

spec fn Source.sent_count(self, start: Int, end: Int) -> Int {
  if @plan.is_whole { end - start } else { @changes.position_count(@since, start, end) }
}
