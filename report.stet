// The ranges that the reader is given at each look. Their list is reused from one look to the next.
//
// Like a copy of the state, the list gives its memory back once it needs under a quarter of it.
// There are two signs of that. A state that has shrunk can't have as many ranges as before, so that
// counts at once. A look with few ranges may just be a pause, so that counts only when it has gone
// on for a while. Otherwise a display that's faster than the writer would grow it for each version.

import ./changes { Range }
import ./room { has_excess }

const max_sparse_looks = 100

pub type Report {
  pub readonly ranges: List<Range> = [],
  // The size of the largest state whose ranges the list may still have room for.
  largest_size: Size = 0,
  // The most ranges that it has had since it last gave memory back.
  most_ranges: Size = 0,
  // How many looks in a row have filled under a quarter of its room.
  sparse_looks: Int where 0 <= it < max_sparse_looks = 0,
}

pub fn Report.new() -> Report { Report {} }

// Replaces the ranges with those that `fill` adds to an empty list, for a state of `size` items.
pub inline fn Report.refill(edit self, size: Size, fill: fn(edit List<Range>)) {
  if has_excess(@largest_size, size) { self = Report {} } else { @ranges.clear() }
  fill(edit @ranges)
  @largest_size = max(@largest_size, size)
  @most_ranges = max(@most_ranges, @ranges.size)

  if not has_excess(@room(), @ranges.size) {
    @sparse_looks = 0
  } else if @sparse_looks + 1 < max_sparse_looks {
    @sparse_looks += 1
  } else {
    @ranges.shrink_to_fit()
    (@most_ranges, @sparse_looks) = (@ranges.size, 0)
  }
}

// How many ranges the list may have room for. A List doesn't say, but it doubles when it's full.
inline fn Report.room(self) -> Int { 2 * @most_ranges }
