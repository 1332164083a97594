// Asks the processor for items before they're needed. Nothing here changes any answer.

// The size of one item in memory.
pub type ItemBytes = Size where it >= 1

// The number of items in a cache line, or 1 if they're larger than that.
pub type LineItems = Int where 1 <= it <= cache_line_bytes

const cache_line_bytes = 64

// The processor fetches the rest of a longer range by itself, once it sees it used in order.
const max_lines = 8

// When the writer steps through the rows of a grid, this is how many rows ahead are fetched.
const rows_ahead = 4

pub fn items_per_line(item_bytes: ItemBytes) -> LineItems { max(cache_line_bytes / item_bytes, 1) }

// Asks for the first few cache lines of `start..end`, which needn't be inside `items`.
pub inline fn prefetch_range<T: Plain>(items: [T], start: Int, end: Int, line_items: LineItems) {
  for at in start..min(end, start + max_lines * line_items) by line_items { items.prefetch(at) }
}

// Watches where the writer's runs of items begin, to fetch the ones that it's likely to write next.
pub type Prefetcher {
  pub readonly line_items: LineItems,
  // How far apart the last two runs began.
  stride: Int = 0,
}

pub fn Prefetcher.new(line_items: LineItems) -> Prefetcher { Prefetcher { line_items } }

// Notes that the run `start..end` is over. Runs that are evenly spaced are probably the rows of a
// grid, and are too far apart for the processor to see that itself.
pub inline fn Prefetcher.guess_rows<T: Plain>(
  edit self,
  items: [T],
  start: Size,
  end: Size,
  next_start: Size,
) {
  stride = next_start - start
  if stride == @stride {
    ahead = (1 + rows_ahead) * stride
    prefetch_range(items, start + ahead, end + ahead, @line_items)
    items.prefetch(end - 1 + ahead)
  }

  @stride = stride
}
