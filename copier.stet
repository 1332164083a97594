// Brings a stale list up to date, by patching the ranges that it missed or by copying all of it.

part proofs/copier

import parallel
import ./changes {
  Changes, Extent, Range, covers, next_range_counts, run_is_next_range, section_bounds,
}
import ./prefetch { ItemBytes, LineItems, prefetch_range }
import ./section { Keep, Section, Since, progress, section_blocks }

// `patched` holds the number of items that were copied. A `skipped` publish recycles no copy.
pub type Transfer = patched(Size) | copied_whole | skipped

// Finding a range and starting to copy it takes about as long as copying this many more bytes.
// That was measured with scattered cache lines, on states of 16 MiB and 512 MiB.
const range_cost_bytes = 128

// Each scattered range begins with a cache miss in both lists. Asking for them this many ranges
// ahead makes a sparse patch about 1.5 times as fast.
const prefetch_distance = 16

// Other cores take some 20 us to wake, so they're only asked to help with a job that may cost as
// much as copying this many bytes.
const min_shared_bytes = 2 << 20

pub data Plan { is_whole: Bool, is_worth_sharing: Bool }

// The cost rule: whether a patch would take at least as long as copying the whole list.
pub spec fn costs_a_full_copy(missed: Changes, since: Since, item_bytes: ItemBytes) -> Bool {
  missed_bytes = missed.position_count(since, 0, missed.limit) * item_bytes
  missed_bytes + missed.range_count(since, 0, missed.limit) * 128 >= missed.limit * item_bytes
}

// Decides how to update a list of `size` items that lacks these changes.
internal fn Plan.new(missed: Changes, since: Since, size: Size, item_bytes: ItemBytes) -> Plan {
  proved require missed.is_valid() and size == missed.limit and size <= 1 << 48
  claim result.is_whole == costs_a_full_copy(missed, since, item_bytes)
  claim never panics

  // The bound settles most cases, and is much quicker to find than the extent.
  bound = missed.extent_bound(since)
  is_whole = is_full_copy_cheaper(bound, size, item_bytes)
    and is_full_copy_cheaper(missed.extent(since), size, item_bytes)
  cost = if is_whole {
    size
  } else {
    bound.positions + bound.ranges * range_cost_bytes / item_bytes
  }

  Plan { is_whole, is_worth_sharing: cost > min_shared_bytes / item_bytes }
}

// The newest version, as it's to be sent to a copy that lacks its changes since `since`.
pub data Source<T: Plain> {
  items: [T],
  changes: read Changes,
  since: Since,
  plan: Plan,
  line_items: LineItems,
}

// Updates an older copy's items and marks, which already have the right size.
internal inline fn Source.send(
  self,
  edit items: [T],
  edit sections: [Section],
  keep: Keep,
) -> Transfer {
  proved require @changes.is_valid() and @changes.limit == @items.size
  proved require items.size == @items.size and sections.size == @changes.sections.size
  claim have_followed(sections, old sections, @changes.sections, keep, sections.size)
  claim @has_sent(items, old items, items.size)
  claim result == if @plan.is_whole { :copied_whole } else { :patched(@sent_count(0, items.size)) }
  claim never panics

  // The two loops do the same work, but the parallel one won't do for a small job. It can't be told
  // to leave the other cores asleep, and waking them takes longer than the job. Its calls can't add
  // to one total either, so it has to allocate a list of counts.
  section_size = @changes.section_size()
  var item_count = 0
  if @plan.is_worth_sharing {
    // The time goes on waiting for memory, and each core can only wait for so much at once.
    var item_counts = List<Size>.filled(sections.size, 0)
    parallel.each_index(sections.size, index => {
      invariant have_followed(sections, old sections, @changes.sections, keep, index)
      invariant item_counts[..index].sum() == @sent_count(0, @changes.section_start(index))
      invariant @has_sent(items, old items, @changes.section_start(index))

      proof section_bounds(@changes, index)
      item_counts[index] = @send_section(index, edit items.chunk_up_to(index, section_size))
      sections[index].follow(@changes.sections[index], keep)
    })

    item_count = item_counts.sum()
  } else {
    for index in 0..sections.size {
      invariant have_followed(sections, old sections, @changes.sections, keep, index)
      invariant item_count == @sent_count(0, @changes.section_start(index))
      invariant @has_sent(items, old items, @changes.section_start(index))

      proof section_bounds(@changes, index)
      item_count += @send_section(index, edit items.chunk_up_to(index, section_size))
      sections[index].follow(@changes.sections[index], keep)
    }
  }

  if @plan.is_whole { :copied_whole } else { :patched(item_count) }
}

// Updates one section of an older copy's items, and returns how many were copied.
inline fn Source.send_section(self, index: Size, edit stale: [T]) -> Size {
  spec offset = @changes.section_start(index)

  proved require @changes.is_valid() and @changes.limit == @items.size
  proved require index < @changes.sections.size
  proved require stale.size == @changes.section_start(index + 1) - offset
  claim never panics
  claim result == @sent_count(offset, offset + stale.size)
  claim every at in 0..stale.size {
    identical(stale[at], if @sends(offset + at) { @items[offset + at] } else { (old stale)[at] })
  }

  proof section_bounds(@changes, index)
  fresh = @items.chunk_up_to(index, @changes.section_size())
  if @plan.is_whole {
    stale.copy_from(fresh)
    return fresh.size
  }

  patch_section(edit stale, fresh, @changes, index, @since, @line_items)
}

// Patches the items of one section, and returns how many were copied.
simd fn patch_section<T: Plain>(
  edit stale: [T],
  newest: [T],
  missed: Changes,
  index: Size,
  since: Since,
  line_items: LineItems,
) -> Size {
  require stale.size == newest.size

  spec offset = missed.section_start(index)

  proved require missed.is_valid() and index < missed.sections.size
  proved require stale.size == missed.section_start(index + 1) - offset

  claim never panics
  claim result == missed.position_count(since, offset, offset + stale.size)
  claim every at in 0..stale.size {
    identical(stale[at], if missed.has(since, offset + at) { newest[at] } else { (old stale)[at] })
  }

  word_count = missed.sections[index].word_count(since)
  if word_count == 0 {
    proof run_is_next_range(missed, index, since, 0, section_blocks, section_blocks)
    return 0
  }

  var ranges = List<Range>(), item_count = 0
  ranges.reserve(2 * word_count)
  var done = progress(0)
  missed.each_range(index, since, edit done, range => {
    invariant item_count == missed.position_count(since, offset, offset + done)
    invariant every at in 0..stale.size {
      covers(ranges, at) == (at < done and missed.has(since, offset + at))
    }

    proof next_range_counts(
      missed,
      since,
      offset,
      offset + done,
      offset + range.start,
      offset + range.end,
    )

    // `patch` only looks ahead, so its first ranges are fetched here.
    if ranges.size < prefetch_distance { prefetch_both(stale, newest, range, line_items) }
    ranges.push(range)
    item_count += range.end - range.start
  })

  proof next_range_counts(
    missed,
    since,
    offset,
    offset + done,
    offset + stale.size,
    offset + stale.size,
  )
  patch(edit stale, newest, ranges, line_items)
  item_count
}

fn is_full_copy_cheaper(missed: Extent, size: Size, item_bytes: ItemBytes) -> Bool {
  spec patch_cost = missed.positions * item_bytes + missed.ranges * range_cost_bytes

  proved require missed.ranges <= 1 << 50
  claim never panics
  claim result == (size * item_bytes <= patch_cost)

  // Dividing, where the claim multiplies, keeps a huge `item_bytes` from overflowing.
  size - missed.positions <= missed.ranges * range_cost_bytes / item_bytes
}

fn patch<T: Plain>(edit stale: [T], newest: [T], ranges: [Range], line_items: LineItems) {
  require stale.size == newest.size

  proved require every range in ranges { range.start <= range.end <= stale.size }
  claim never panics
  claim every range in ranges {
    every at in range.start..range.end { identical(stale[at], newest[at]) }
  }

  claim every at in 0..stale.size {
    identical(stale[at], (old stale)[at]) or any range in ranges { range.start <= at < range.end }
  }

  for index, range in ranges {
    if ranges.get(index + prefetch_distance) is some(ahead) {
      prefetch_both(stale, newest, ahead, line_items)
    }

    stale[range.start..range.end].copy_from(newest[range.start..range.end])
  }
}

inline fn prefetch_both<T: Plain>(stale: [T], newest: [T], range: Range, line_items: LineItems) {
  prefetch_range(stale, range.start, range.end, line_items)
  prefetch_range(newest, range.start, range.end, line_items)
}
