// Remembers which parts of a long list have changed, in blocks of items.

part proofs/changes, proofs/extent

import ./section {
  Progress, Section, Since, counts_ones, ones_below, progress, section_blocks, section_words,
}

// The positions from `start` up to, but not including, `end`.
pub data Range { start: Size, end: Size }

pub spec fn covers(ranges: [Range], at: Int) -> Bool {
  any range in ranges { range.start <= at < range.end }
}

// Whether the ranges are in order and below `limit`, and none is empty or touches another.
pub spec fn are_tidy(ranges: [Range], limit: Int) -> Bool {
  (every range in ranges { range.start < range.end <= limit })
    and every i in 1..ranges.size { ranges[i - 1].end < ranges[i].start }
}

pub data Extent { ranges: Size, positions: Size }

// A block has `1 << shift` items.
pub type BlockShift = Int where 0 <= it <= 56

pub type Changes {
  pub readonly limit: Size,
  pub readonly shift: BlockShift,
  pub sections: List<Section>,
}

// There are just enough sections, and no block past the end is marked. This is a claim of Frame's,
// since a frame edits the sections itself.
pub spec fn Changes.is_valid(self) -> Bool {
  block_count = blocks_in(@limit, @shift)
  @sections.size == block_count.ceil_div(section_blocks) and every block: Int {
    if is_marked(@sections, :base, block) { block < block_count }
  }
}

// Whether a position is in a block that's marked as changed.
pub spec fn Changes.has(self, since: Since, at: Int) -> Bool {
  0 <= at < @limit and is_marked(@sections, since, at >> @shift)
}

// How many of the positions in `start..end` have changed.
pub spec fn Changes.position_count(self, since: Since, start: Int, end: Int) -> Int {
  range_list(start, end).count(at => @has(since, at))
}

// How many stretches of changed positions begin in `start..end`.
pub spec fn Changes.range_count(self, since: Since, start: Int, end: Int) -> Int {
  range_list(start, end).count(at => @has(since, at) and not @has(since, at - 1))
}

pub spec fn is_marked(sections: [Section], since: Since, block: Int) -> Bool {
  0 <= block < sections.size * section_blocks
    and sections[block / section_blocks].has(since, block % section_blocks)
}

pub spec fn blocks_in(limit: Size, shift: BlockShift) -> Int { (limit + (1 << shift) - 1) >> shift }

// The first position of a block, or the limit if it has none.
pub spec fn Changes.block_start(self, block: Int) -> Int {
  opaque

  require block >= 0

  claim 0 <= result <= @limit and (result < @limit) == (block < blocks_in(@limit, @shift))
  claim every at in 0..@limit { (result <= at) == (block <= at >> @shift) }

  min(block << @shift, @limit)
}

pub spec fn Changes.section_start(self, index: Int) -> Int {
  require index >= 0

  @block_start(index * section_blocks)
}

// Whether the positions in `start..end` have changed, and those in `from..start` haven't.
pub spec fn Changes.is_next_range(self, since: Since, from: Int, start: Int, end: Int) -> Bool {
  from <= start <= end and every at in from..end { @has(since, at) == (at >= start) }
}

// Whether a block has a position in `start..end`.
pub spec fn touches(start: Int, end: Int, shift: BlockShift, block: Int) -> Bool {
  start < end and start >> shift <= block <= (end - 1) >> shift
}

const all_bits = u64.max_value()

// Returns a record of no changes, which can hold the positions below `limit`.
pub fn Changes.new(limit: Size, shift: BlockShift) -> Changes {
  claim result.is_valid() and result.limit == limit and result.shift == shift
  claim every since: Since {
    every block: Int { not is_marked(result.sections, since, block) }
  }

  section_count = limit.ceil_div(1 << shift).ceil_div(section_blocks)
  Changes { limit, shift, sections: List.filled_by(section_count, _ => Section.new()) }
}

fn Changes.block_count(self) -> Size { (@limit + (1 << @shift) - 1) >> @shift }

// Moves the limit. Blocks that are wholly past it lose their marks, and new blocks have none.
internal fn Changes.resize(edit self, limit: Size) {
  proved require @is_valid()
  claim @is_valid() and @limit == limit and @shift == old @shift
  claim every since: Since {
    every block: Int {
      is_marked(@sections, since, block)
        == (is_marked(old @sections, since, block) and block < blocks_in(limit, @shift))
    }
  }

  claim never panics

  old_end = @block_count()
  @limit = limit
  end = @block_count()
  section_count = end.ceil_div(section_blocks)
  if section_count > @sections.size {
    @sections.grow_to(section_count, Section.new())
  } else if end < old_end {
    proof if end > 0 { clean_past_limit(old self, section_count - 1) }
    @sections.truncate(section_count)
    kept = end % section_blocks
    if kept > 0 {
      @sections[section_count - 1].unmark_from(kept, min(kept + old_end - end, section_blocks))
    }
  }
}

// Returns how many positions each section covers. The last one may have fewer.
internal fn Changes.section_size(self) -> Size {
  proved require @is_valid()
  claim never panics

  if @sections.size > 1 { section_blocks << @shift } else { @limit }
}

// Records that this version changed every block that has a position in `start..end`.
pub inline fn Changes.add(edit self, start: Size, end: Size) {
  require start <= end <= @limit

  claim every since: Since {
    every block: Int {
      is_marked(@sections, since, block)
        == (is_marked(old @sections, since, block) or touches(start, end, @shift, block))
    }
  }

  if start == end { return }
  first = start >> @shift
  last = (end - 1) >> @shift
  var bits = all_bits <<% (first & 63)
  for word in first >> 6..last >> 6 {
    invariant bits == if word == first >> 6 { all_bits <<% (first & 63) } else { all_bits }
    invariant every since: Since {
      every block: Int {
        is_marked(@sections, since, block)
          == (is_marked(old @sections, since, block) or first <= block < word * 64)
      }
    }

    @mark(word, bits)
    bits = all_bits
  }

  bits &= all_bits >> (63 - (last & 63))
  prove every k in 0..64 { has_bit(bits, k) == (first <= (last >> 6) * 64 + k <= last) }
  prove has_bit(bits, last & 63)
  @mark(last >> 6, bits)
}

// The same, for one position.
pub inline fn Changes.add_one(edit self, at: Size) {
  require at < @limit

  claim every since: Since {
    every block: Int {
      is_marked(@sections, since, block)
        == (is_marked(old @sections, since, block) or block == at >> @shift)
    }
  }

  block = at >> @shift
  @mark(block >> 6, u64(1) << (block & 63))
}

inline fn Changes.mark(edit self, word: Size, bits: u64) {
  proved require bits != 0

  claim every since: Since {
    every block: Int {
      is_marked(@sections, since, block)
        == (is_marked(old @sections, since, block) or has_bit(bits, block - word * 64))
    }
  }

  @sections[word / section_words].mark(word % section_words, bits)
}

// Returns numbers that are no less than those of `extent`, from the summaries alone.
internal simd fn Changes.extent_bound(self, since: Since) -> Extent {
  proved require @is_valid()
  claim @range_count(since, 0, @limit) <= result.ranges <= @limit + section_blocks
  claim @position_count(since, 0, @limit) <= result.positions <= @limit

  var words = 0
  for index, section in @sections {
    invariant words <= index * section_words

    // A word with a mark has at most 32 runs and 64 blocks, and the others have none.
    invariant @runs_below(since, index * section_blocks) <= words * 32
      and @blocks_below(since, index * section_blocks) <= words * 64

    proof words_bound_blocks(self, since, index, section_words)
    words += section.word_count(since)
  }

  proof blocks_bound_extent(self, since, words * 64)
  Extent { ranges: words * 32, positions: min(min(words * 64, @block_count()) << @shift, @limit) }
}

// Returns how many ranges have changed and how many positions they hold, without listing them.
internal simd fn Changes.extent(self, since: Since) -> Extent {
  proved require @is_valid()
  claim result.ranges == @range_count(since, 0, @limit)
  claim result.positions == @position_count(since, 0, @limit)
  claim never panics

  var ranges = 0, blocks = 0, end_block = -1
  for index, section in @sections {
    // The counts are right for the sections before this one.
    invariant @is_tally(since, index * section_blocks, ranges, blocks, end_block)

    var next_word = progress(0)
    section.each_word(since, edit next_word, (at, bits) => {
      // The counts are right up to the end of the last word that was visited.
      invariant next_word >= 0
        and @is_tally(since, index * section_blocks + next_word * 64, ranges, blocks, end_block)

      first_block = index * section_blocks + at * 64
      proof tally_skips(self, since, index, next_word, at, ranges, blocks, end_block)
      proof tally_adds(self, since, index, at, ranges, blocks, end_block)
      ranges += (bits & ~((bits <<% 1) | u64(end_block == first_block))).count_ones()
      blocks += bits.count_ones()
      end_block = first_block + bits.bit_width()
    })

    proof tally_skips(self, since, index, next_word, section_words, ranges, blocks, end_block)
  }

  proof tally_gives_extent(self, since, ranges, blocks, end_block)

  // The last block may be short, and has been counted as a whole one.
  Extent { ranges, positions: (blocks << @shift) - max((max(end_block, 0) << @shift) - @limit, 0) }
}

// Calls `visit` with the changed ranges of one section, in order. They're counted from the start of
// the section, and are split at the edge of each word. `done` is where the last one ended.
internal inline fn Changes.each_range(
  self,
  index: Size,
  since: Since,
  edit done: Progress,
  visit: fn(Range),
) {
  proved require @is_valid() and index < @sections.size and done == 0

  limit = @limit - index * @section_size()
  spec offset = @section_start(index)
  var done_blocks = progress(0)
  proof section_bounds(self, index)
  @sections[index].each_run(since, edit done_blocks, (first, end_block) => {
    invariant done_blocks >= 0 and done >= 0
    invariant offset + done == @block_start(index * section_blocks + done_blocks)

    proof run_is_next_range(self, index, since, done_blocks, first, end_block)
    end = min(end_block << @shift, limit)  // The last block may be short.
    visit(Range { start: first << @shift, end })
    done = progress(end)
  })

  proof run_is_next_range(self, index, since, done_blocks, section_blocks, section_blocks)
}

// Replaces the contents of `ranges` with the changed ranges, in order. No two of them touch.
internal simd fn Changes.list_into(self, since: Since, edit ranges: List<Range>) {
  proved require @is_valid()
  claim are_tidy(ranges, @limit)
  claim every at: Int { covers(ranges, at) == @has(since, at) }

  ranges.clear()
  for index in 0..@sections.size {
    invariant @is_listed(since, ranges, @section_start(index))

    offset = index * @section_size()
    var done = progress(0)
    @each_range(index, since, edit done, range => {
      invariant @is_listed(since, ranges, offset + done)

      prove @is_next_range(since, offset + done, offset + range.start, offset + range.end)
      prove range.start < range.end and offset + range.end <= @limit
      append_range(edit ranges, offset + range.start, offset + range.end)
    })

    spec end = @section_start(index + 1)

    // The rest of the section has no changes.
    prove @is_next_range(since, offset + done, end, end)
  }
}

// Adds a range after the others, and joins it to the last of them if they touch.
inline fn append_range(edit ranges: List<Range>, start: Size, end: Size) {
  proved require are_tidy(ranges, start) and start < end
  claim are_tidy(ranges, end)
  claim every at: Int {
    covers(ranges, at) == (covers(old ranges, at) or start <= at < end)
  }

  if edit ranges.last() is some(last) and last.end == start {
    last.end = end
  } else {
    ranges.push(Range { start, end })
  }
}
