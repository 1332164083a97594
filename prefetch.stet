// Asks the processor for items before they're needed. Nothing here changes any answer.

// The size of one item in memory.
pub type ItemBytes = Size where it >= 1

// The number of items in a cache line, or 1 if they're larger than that.
pub type LineItems = Int where 1 <= it <= cache_line_bytes

const cache_line_bytes = 64

// The processor fetches the rest of a longer range by itself, once it sees it used in order.
const max_lines = 8

pub fn items_per_line(item_bytes: ItemBytes) -> LineItems { max(cache_line_bytes / item_bytes, 1) }

// Asks for the first few cache lines of `start..end`, which needn't be inside `items`.
pub inline fn prefetch_range<T: Plain>(items: [T], start: Int, end: Int, line_items: LineItems) {
  for at in start..min(end, start + max_lines * line_items) by line_items { items.prefetch(at) }
}
