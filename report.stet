// The ranges that the reader is given at each look. Their list is reused from one look to the next.
//
// Like a copy of the state, the list gives its memory back once it needs under a quarter of it.
// There are two signs of that. A state that has shrunk can't have as many ranges as before, so that
// counts at once. A look with few ranges may just be a pause, so that counts only when it has gone
// on for a while. Otherwise a display that's faster than the writer would grow it for each version.

import ./changes { Range }
import ./frame { Frame }
import ./room { has_excess }

const max_sparse_looks = 100

pub type Report {
  pub readonly ranges: List<Range> = [],
  // The size of the largest state whose ranges the list may still have room for.
  largest_size: Size = 0,
  // The most ranges that it has had since it last gave memory back.
  most_ranges: Size = 0,
  // How many looks in a row have filled under a quarter of its room.
  sparse_looks: Int where 0 <= it < max_sparse_looks = 0,
}

pub fn Report.new() -> Report { Report {} }

// Lists what has changed in `frame` since the version that the reader last saw, if it saw one.
pub inline fn Report.refill<T: Plain>(edit self, frame: Frame<T>, seen_version: Int?) {
  size = frame.items().size
  if has_excess(@largest_size, size) { self = Report {} } else { @ranges.clear() }
  match seen_version {
    none => if size > 0 { @ranges.push(Range { start: 0, end: size }) }
    some(seen) => if frame.version > seen { frame.list_changes_since(seen, edit @ranges) }
  }

  @largest_size = max(@largest_size, size)
  @most_ranges = max(@most_ranges, @ranges.size)
  if not has_excess(@room(), @ranges.size) {
    @sparse_looks = 0
  } else if @sparse_looks + 1 < max_sparse_looks {
    @sparse_looks += 1
  } else {
    @ranges.shrink_to_fit()
    (@most_ranges, @sparse_looks) = (@ranges.size, 0)
  }
}

// How many ranges the list may have room for. A List doesn't say, but it doubles when it's full.
inline fn Report.room(self) -> Int { 2 * @most_ranges }
