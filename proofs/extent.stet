part of changes

// The code counts blocks, a word at a time. These lemmas turn that into counts of positions.

spec fn Changes.starts_run(self, since: Since, block: Int) -> Bool {
  is_marked(@sections, since, block) and not is_marked(@sections, since, block - 1)
}

spec fn Changes.blocks_below(self, since: Since, end: Int) -> Int {
  claim 0 <= result <= max(end, 0)

  if end <= 0 {
    0
  } else {
    @blocks_below(since, end - 1) + Int(is_marked(@sections, since, end - 1))
  }
}

spec fn Changes.runs_below(self, since: Since, end: Int) -> Int {
  claim result >= 0

  if end <= 0 {
    0
  } else {
    @runs_below(since, end - 1) + Int(@starts_run(since, end - 1))
  }
}

// Whether `extent`'s three variables are right for the blocks below `done`.
spec fn Changes.is_tally(
  self,
  since: Since,
  done: Int,
  ranges: Int,
  blocks: Int,
  end_block: Int,
) -> Bool {
  ranges == @runs_below(since, done)
    and blocks == @blocks_below(since, done)
    and end_block <= done
    and (end_block == -1 or is_marked(@sections, since, end_block - 1))
    and every block in end_block..done { not is_marked(@sections, since, block) }
}

proof fn clean_blocks_add_nothing(changes: Changes, since: Since, start: Int, end: Int) {
  require 0 <= start <= end
    and every block in start..end { not is_marked(changes.sections, since, block) }
  claim changes.blocks_below(since, end) == changes.blocks_below(since, start)
  claim changes.runs_below(since, end) == changes.runs_below(since, start)

  if start < end { clean_blocks_add_nothing(changes, since, start, end - 1) }
}

proof fn tally_skips(
  changes: Changes,
  since: Since,
  index: Int,
  from: Int,
  to: Int,
  ranges: Int,
  blocks: Int,
  end_block: Int,
) {
  spec base = index * section_blocks

  require 0 <= index < changes.sections.size and 0 <= from <= to <= section_words
  require changes.sections[index].is_clean(since, from * 64, to * 64)
  require changes.is_tally(since, base + from * 64, ranges, blocks, end_block)

  claim changes.is_tally(since, base + to * 64, ranges, blocks, end_block)
}

proof fn tally_adds(
  changes: Changes,
  since: Since,
  index: Int,
  at: Int,
  ranges: Int,
  blocks: Int,
  end_block: Int,
) {
  require 0 <= index < changes.sections.size and 0 <= at < section_words

  spec first = index * section_blocks + at * 64
  spec bits = changes.sections[index].word(since, at)
  spec starts = bits & ~((bits <<% 1) | u64(end_block == first))

  require bits != 0 and changes.is_tally(since, first, ranges, blocks, end_block)

  claim changes.is_tally(
    since,
    first + 64,
    ranges + starts.count_ones(),
    blocks + bits.count_ones(),
    first + bits.bit_width(),
  )

  word_shape(bits, end_block == first)
  word_counts(changes, since, first, bits, starts, 64)
  counts_ones(bits)
  counts_ones(starts)
  prove every block in first + bits.bit_width()..first + 64 {
    not has_bit(bits, block - first) and not is_marked(changes.sections, since, block)
  }
}

proof fn word_shape(bits: u64, carry: Bool) {
  require bits != 0
  claim every k in 0..64 {
    has_bit(bits & ~((bits <<% 1) | u64(carry)), k)
      == (has_bit(bits, k) and not (if k == 0 { carry } else { has_bit(bits, k - 1) }))
  }

  claim has_bit(bits, bits.bit_width() - 1)
  claim every k in 0..64 { k < bits.bit_width() or not has_bit(bits, k) }
}

proof fn word_counts(changes: Changes, since: Since, first: Int, bits: u64, starts: u64, end: Int) {
  require first >= 0 and 0 <= end <= 64
  require every k in 0..64 {
    has_bit(bits, k) == is_marked(changes.sections, since, first + k)
  }

  require every k in 0..64 { has_bit(starts, k) == changes.starts_run(since, first + k) }
  claim changes.blocks_below(since, first + end)
    == changes.blocks_below(since, first) + ones_below(bits, end)
  claim changes.runs_below(since, first + end)
    == changes.runs_below(since, first) + ones_below(starts, end)

  if end > 0 { word_counts(changes, since, first, bits, starts, end - 1) }
}

// Counting on through positions that have all changed, or none of which has.
proof fn stretch_counts(
  changes: Changes,
  since: Since,
  from: Int,
  start: Int,
  end: Int,
  is_changed: Bool,
) {
  require from <= start <= end and every at in start..end { changes.has(since, at) == is_changed }
  decreases end - start
  claim changes.position_count(since, from, end)
    == changes.position_count(since, from, start) + if is_changed { end - start } else { 0 }
  claim changes.range_count(since, from, end)
    == changes.range_count(since, from, start)
      + Int(is_changed and start < end and not changes.has(since, start - 1))

  if start < end {
    stretch_counts(changes, since, from, start, end - 1, is_changed)
  }
}

pub proof fn next_range_counts(
  changes: Changes,
  since: Since,
  origin: Int,
  from: Int,
  start: Int,
  end: Int,
) {
  require origin <= from and changes.is_next_range(since, from, start, end)
  claim changes.position_count(since, origin, end)
    == changes.position_count(since, origin, from) + end - start

  stretch_counts(changes, since, origin, from, start, false)
  stretch_counts(changes, since, origin, start, end, true)
}

// Every block below `end` is whole, except perhaps the last one.
proof fn blocks_give_positions(changes: Changes, since: Since, end: Int) {
  require 0 <= end <= blocks_in(changes.limit, changes.shift)

  spec limit = changes.block_start(end)
  spec shortfall = if is_marked(changes.sections, since, end - 1) {
    (end << changes.shift) - limit
  } else {
    0
  }

  claim changes.range_count(since, 0, limit) == changes.runs_below(since, end)
  claim changes.position_count(since, 0, limit)
    == (changes.blocks_below(since, end) << changes.shift) - shortfall

  if end > 0 {
    spec start = changes.block_start(end - 1)
    blocks_give_positions(changes, since, end - 1)
    prove start == (end - 1) << changes.shift and start < limit
    stretch_counts(changes, since, 0, start, limit, is_marked(changes.sections, since, end - 1))
  }
}

proof fn all_blocks_counted(changes: Changes, since: Since) {
  require changes.is_valid()

  spec end = changes.sections.size * section_blocks
  spec count = blocks_in(changes.limit, changes.shift)
  spec shortfall = if is_marked(changes.sections, since, count - 1) {
    (count << changes.shift) - changes.limit
  } else {
    0
  }

  claim changes.range_count(since, 0, changes.limit) == changes.runs_below(since, end)
  claim changes.position_count(since, 0, changes.limit)
    == (changes.blocks_below(since, end) << changes.shift) - shortfall
  claim changes.blocks_below(since, end) <= count and shortfall >= 0

  clean_blocks_add_nothing(changes, since, count, end)
  blocks_give_positions(changes, since, count)
}

proof fn tally_gives_extent(
  changes: Changes,
  since: Since,
  ranges: Int,
  blocks: Int,
  end_block: Int,
) {
  require changes.is_valid()
  require changes.is_tally(since, changes.sections.size * section_blocks, ranges, blocks, end_block)
  claim 0 <= blocks << changes.shift <= 1 << 57 and max(end_block, 0) << changes.shift <= 1 << 57
  claim changes.range_count(since, 0, changes.limit) == ranges
  claim changes.position_count(since, 0, changes.limit)
    == (blocks << changes.shift) - max((max(end_block, 0) << changes.shift) - changes.limit, 0)

  all_blocks_counted(changes, since)
  spec count = blocks_in(changes.limit, changes.shift)
  prove end_block <= count and (end_block == count) == is_marked(changes.sections, since, count - 1)
}

// No two runs begin in neighboring blocks.
proof fn pairs_bound_runs(changes: Changes, since: Since, start: Int, pairs: Int) {
  require start >= 0 and pairs >= 0
  claim changes.blocks_below(since, start + 2 * pairs)
    <= changes.blocks_below(since, start) + 2 * pairs
  claim changes.runs_below(since, start + 2 * pairs) <= changes.runs_below(since, start) + pairs

  if pairs > 0 { pairs_bound_runs(changes, since, start, pairs - 1) }
}

proof fn words_bound_blocks(changes: Changes, since: Since, index: Int, end: Int) {
  require 0 <= index < changes.sections.size and 0 <= end <= section_words

  spec base = index * section_blocks
  spec words = changes.sections[index].words_below(since, end)

  claim changes.blocks_below(since, base + end * 64)
    <= changes.blocks_below(since, base) + words * 64
  claim changes.runs_below(since, base + end * 64) <= changes.runs_below(since, base) + words * 32

  if end > 0 {
    spec first = base + (end - 1) * 64
    words_bound_blocks(changes, since, index, end - 1)
    if changes.sections[index].word(since, end - 1) == 0 {
      clean_blocks_add_nothing(changes, since, first, first + 64)
    } else {
      pairs_bound_runs(changes, since, first, 32)
    }
  }
}

proof fn blocks_bound_extent(changes: Changes, since: Since, most: Int) {
  spec end = changes.sections.size * section_blocks

  require changes.is_valid() and changes.blocks_below(since, end) <= most

  claim changes.range_count(since, 0, changes.limit) == changes.runs_below(since, end)
  claim changes.position_count(since, 0, changes.limit)
    <= min(min(most, blocks_in(changes.limit, changes.shift)) << changes.shift, changes.limit)

  all_blocks_counted(changes, since)
}
