// The ranges that the reader is given at each look. Their list is reused from one look to the next.
//
// Like a copy of the state, the list gives its memory back once it needs under a quarter of it.
// There are two signs of that. A state that has shrunk can't have as many ranges as before, so that
// counts at once. A look with few ranges may just be a pause, so that counts only when it has gone
// on for a while. Otherwise a display that's faster than the writer would grow it for each version.

import ./changes { Range }
import ./frame { Frame }
import ./room { has_excess }

const max_sparse_looks = 100

// The largest state, and the most ranges, that the list may still have room for.
data Peak { state_size: Size, range_count: Size }

pub type Report {
  pub readonly ranges: List<Range> = [],
  peak: Peak = Peak { state_size: 0, range_count: 0 },
  // How many looks in a row have filled under a quarter of its room.
  sparse_looks: Int where 0 <= it < max_sparse_looks = 0,
}

pub fn Report.new() -> Report { Report {} }

// Lists what has changed in `frame` since `seen_version`, or all of it at the first look.
pub inline fn Report.refill<T: Plain>(
  edit self,
  frame: Frame<T>,
  seen_version: Int,
  is_first_look: Bool,
) {
  size = frame.items().size
  if has_excess(@peak.state_size, size) {
    @ranges = []
    @peak = Peak { state_size: size, range_count: 0 }
  } else {
    @ranges.clear()
    @peak.state_size = max(@peak.state_size, size)
  }

  if is_first_look {
    if size > 0 { @ranges.push(Range { start: 0, end: size }) }
  } else if frame.version > seen_version {
    frame.list_changes_since(seen_version, edit @ranges)
  }

  if not has_excess(@room(), @ranges.size) {
    (@peak.range_count, @sparse_looks) = (max(@peak.range_count, @ranges.size), 0)
  } else if @sparse_looks + 1 < max_sparse_looks {
    @sparse_looks += 1
  } else {
    @ranges.shrink_to_fit()
    (@peak.range_count, @sparse_looks) = (@ranges.size, 0)
  }
}

// How many ranges the list may have room for. A List doesn't say, but it doubles when it's full.
inline fn Report.room(self) -> Int { 2 * @peak.range_count }
