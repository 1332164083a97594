// Brings a stale list up to date, by patching the ranges that it missed or by copying all of it.

import ./prefetch { ItemBytes }
import ./range_set { Extent, Range, RangeSet }

// `patched` holds the number of items that were copied.
pub type Transfer = patched(Size) | copied_whole

// Finding a range and starting to copy it takes about as long as copying this many more bytes.
// That was measured with scattered cache lines, on states of 16 MiB and 512 MiB.
const range_cost_bytes = 128

// Each scattered range begins with a cache miss in both lists. Asking for them this many ranges
// ahead makes a sparse patch about 1.5 times as fast.
const prefetch_distance = 16

// `ranges` is only scratch space, which is kept so that each transfer needn't allocate.
pub type Copier { item_bytes: ItemBytes, ranges: List<Range> }

pub fn Copier.new(item_bytes: ItemBytes) -> Copier { Copier { item_bytes, ranges: [] } }

// Makes `stale` equal to `newest`, as long as they differ only within `missed`.
pub fn Copier.transfer<T: Plain>(
  edit self,
  edit stale: [T],
  newest: [T],
  missed: RangeSet,
) -> Transfer {
  require stale.size == newest.size

  extent = missed.extent()
  if is_full_copy_cheaper(extent, newest.size, @item_bytes) {
    stale.copy_from(newest)
    return :copied_whole
  }

  missed.list_into(edit @ranges)
  patch(edit stale, newest, @ranges)
  :patched(extent.positions)
}

fn is_full_copy_cheaper(missed: Extent, size: Size, item_bytes: ItemBytes) -> Bool {
  spec patch_cost = missed.positions * item_bytes + missed.ranges * range_cost_bytes

  claim result == (size * item_bytes <= patch_cost)

  // Dividing, where the claim multiplies, keeps a huge `item_bytes` from overflowing.
  size - missed.positions <= missed.ranges * range_cost_bytes / item_bytes
}

fn patch<T: Plain>(edit stale: [T], newest: [T], ranges: [Range]) {
  require stale.size == newest.size

  claim every range in ranges {
    every at in range.start..range.end { identical(stale[at], newest[at]) }
  }

  claim every at in 0..stale.size {
    identical(stale[at], (old stale)[at]) or any range in ranges { range.start <= at < range.end }
  }

  for index, range in ranges {
    if ranges.get(index + prefetch_distance) is some(ahead) {
      stale.prefetch(ahead.start)
      newest.prefetch(ahead.start)
    }

    stale[range.start..range.end].copy_from(newest[range.start..range.end])
  }
}
