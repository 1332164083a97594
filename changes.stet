// Remembers which parts of a long list have changed, in blocks of items.

import ./section { Section, Since, section_blocks, section_words }

// The positions from `start` up to, but not including, `end`.
pub data Range { start: Size, end: Size }

pub data Extent { ranges: Size, positions: Size }

// A block has `1 << shift` items.
pub type BlockShift = Int where 0 <= it <= 56

pub type Changes {
  pub readonly limit: Size,
  pub readonly shift: BlockShift,
  pub sections: List<Section>,
}

// There are just enough sections, and no block past the end is marked. This is a claim of Frame's,
// since a frame edits the sections itself.
pub spec fn Changes.is_valid(self) -> Bool {
  block_count = blocks_in(@limit, @shift)
  @sections.size == block_count.ceil_div(section_blocks) and every block: Int {
    if is_marked(@sections, :base, block) { block < block_count }
  }
}

// Whether a position is in a block that's marked as changed.
pub spec fn Changes.has(self, since: Since, at: Int) -> Bool {
  0 <= at < @limit and is_marked(@sections, since, at >> @shift)
}

pub spec fn is_marked(sections: [Section], since: Since, block: Int) -> Bool {
  0 <= block < sections.size * section_blocks
    and sections[block / section_blocks].has(since, block % section_blocks)
}

pub spec fn blocks_in(limit: Size, shift: BlockShift) -> Int { (limit + (1 << shift) - 1) >> shift }

// Whether a block has a position in `start..end`.
pub spec fn touches(start: Int, end: Int, shift: BlockShift, block: Int) -> Bool {
  start < end and start >> shift <= block <= (end - 1) >> shift
}

const all_bits = u64.max_value()

// Returns a record of no changes, which can hold the positions below `limit`.
pub fn Changes.new(limit: Size, shift: BlockShift) -> Changes {
  claim result.is_valid() and result.limit == limit and result.shift == shift
  claim every since: Since {
    every block: Int { not is_marked(result.sections, since, block) }
  }

  section_count = limit.ceil_div(1 << shift).ceil_div(section_blocks)
  Changes { limit, shift, sections: List.filled_by(section_count, _ => Section.new()) }
}

fn Changes.block_count(self) -> Size { (@limit + (1 << @shift) - 1) >> @shift }

// Returns how many positions each section covers. The last one may have fewer.
pub fn Changes.section_size(self) -> Size {
  if @sections.size > 1 { section_blocks << @shift } else { @limit }
}

// Records that this version changed every block that has a position in `start..end`.
pub inline fn Changes.add(edit self, start: Size, end: Size) {
  require start <= end <= @limit

  claim every since: Since {
    every block: Int {
      is_marked(@sections, since, block)
        == (is_marked(old @sections, since, block) or touches(start, end, @shift, block))
    }
  }

  if start == end { return }
  first = start >> @shift
  last = (end - 1) >> @shift
  var bits = all_bits <<% (first & 63)
  for word in first >> 6..last >> 6 {
    invariant bits == if word == first >> 6 { all_bits <<% (first & 63) } else { all_bits }
    invariant every since: Since {
      every block: Int {
        is_marked(@sections, since, block)
          == (is_marked(old @sections, since, block) or first <= block < word * 64)
      }
    }

    prove every k in 0..64 { has_bit(bits, k) == (first <= word * 64 + k) }
    @mark(word, bits)
    bits = all_bits
  }

  bits &= all_bits >> (63 - (last & 63))
  prove every k in 0..64 { has_bit(bits, k) == (first <= (last >> 6) * 64 + k <= last) }
  prove has_bit(bits, last & 63)
  @mark(last >> 6, bits)
}

// The same, for one position.
pub inline fn Changes.add_one(edit self, at: Size) {
  require at < @limit

  claim every since: Since {
    every block: Int {
      is_marked(@sections, since, block)
        == (is_marked(old @sections, since, block) or block == at >> @shift)
    }
  }

  block = at >> @shift
  @mark(block >> 6, u64(1) << (block & 63))
}

inline fn Changes.mark(edit self, word: Size, bits: u64) {
  proved require bits != 0

  claim every since: Since {
    every block: Int {
      is_marked(@sections, since, block)
        == (is_marked(old @sections, since, block) or has_bit(bits, block - word * 64))
    }
  }

  @sections[word / section_words].mark(word % section_words, bits)
}

// Returns numbers that are no less than those of `extent`, from the summaries alone.
pub simd fn Changes.extent_bound(self, since: Since) -> Extent {
  var words = 0
  for section in @sections { words += section.word_count(since) }
  Extent { ranges: words * 32, positions: min(min(words * 64, @block_count()) << @shift, @limit) }
}

// Returns how many ranges have changed and how many positions they hold, without listing them.
pub simd fn Changes.extent(self, since: Since) -> Extent {
  var ranges = 0, blocks = 0, end_block = -1
  for index, section in @sections {
    section.each_word(since, (at, bits) => {
      first_block = index * section_blocks + at * 64
      ranges += (bits & ~((bits <<% 1) | u64(end_block == first_block))).count_ones()
      blocks += bits.count_ones()
      end_block = first_block + bits.bit_width()
    })
  }

  // The last block may be short, and has been counted as a whole one.
  Extent { ranges, positions: (blocks << @shift) - max((max(end_block, 0) << @shift) - @limit, 0) }
}

// Calls `visit` with the changed ranges of one section, in order. They're counted from the start of
// the section, and are split at the edge of each word.
pub inline fn Changes.each_range(self, index: Size, since: Since, visit: fn(Range)) {
  limit = @limit - index * @section_size()
  @sections[index].each_word(since, (at, bits) => {
    var firsts = bits & ~(bits <<% 1), lasts = bits & ~(bits >> 1)
    while lasts != 0 {
      start = (at * 64 + firsts.trailing_zeros()) << @shift
      end = (at * 64 + lasts.trailing_zeros() + 1) << @shift
      visit(Range { start, end: min(end, limit) })  // The last block may be short.
      firsts &= firsts - 1
      lasts &= lasts - 1
    }
  })
}

// Replaces the contents of `ranges` with the changed ranges, in order. No two of them touch.
pub simd fn Changes.list_into(self, since: Since, edit ranges: List<Range>) {
  ranges.clear()
  for index in 0..@sections.size {
    offset = index * @section_size()
    @each_range(index, since, range => {
      if edit ranges.last() is some(last) and last.end == offset + range.start {
        last.end = offset + range.end
      } else {
        ranges.push(Range { start: offset + range.start, end: offset + range.end })
      }
    })
  }
}
