// Remembers which parts of a long list have changed, as one bit for each block of items.
//
// Unlike a list of ranges, it has a fixed size, and never needs sorting or merging. A second bitmap
// has a bit for each word of the first, so that a scan passes over 4,096 clean blocks at a time.

// The positions from `start` up to, but not including, `end`.
pub data Range { start: Size, end: Size }

pub data Extent { ranges: Size, positions: Size }

// A block has `1 << shift` items.
pub type BlockShift = Int where 0 <= it <= 56

// Bit n of `summary` is set exactly when `words[n]` isn't 0.
pub type RangeSet { limit: Size, shift: BlockShift, words: List<u64>, summary: List<u64> }

const all_bits = u64.max_value()

// Returns an empty set, which can hold the positions below `limit`.
pub fn RangeSet.new(limit: Size, shift: BlockShift) -> RangeSet {
  word_count = limit.ceil_div(1 << shift).ceil_div(64)
  RangeSet {
    limit,
    shift,
    words: List.filled(word_count, u64(0)),
    summary: List.filled(word_count.ceil_div(64), u64(0)),
  }
}

// Adds every block that has a position in `start..end`.
pub inline fn RangeSet.add(edit self, start: Size, end: Size) {
  require start <= end <= @limit

  if start == end { return }
  first = start >> @shift
  last = (end - 1) >> @shift
  set_bits(edit @words, first, last)
  set_bits(edit @summary, first >> 6, last >> 6)
}

// Adds every block of a set that was made with the same limit and shift.
pub fn RangeSet.add_all(edit self, other: RangeSet) {
  require other.limit == @limit, other.shift == @shift

  each_set_bit(other.summary, at => { @words[at] |= other.words[at] })
  for at, bits in other.summary { @summary[at] |= bits }
}

pub fn RangeSet.clear(edit self) {
  each_set_bit(@summary, at => { @words[at] = 0 })
  @summary.fill(0)
}

// Returns how many ranges the set has and how many positions they hold, without listing them.
pub fn RangeSet.extent(self) -> Extent {
  var ranges = 0, blocks = 0
  each_set_bit(@summary, at => {
    ranges += @run_starts(at).count_ones()
    blocks += @words[at].count_ones()
  })

  // If the last block is short and is in the set, it has been counted as a whole one.
  var positions = blocks << @shift
  last_block = @limit >> @shift
  if @words.get(last_block >> 6) is some(word) and ((word >> (last_block & 63)) & 1) == 1 {
    positions -= ((last_block + 1) << @shift) - @limit
  }

  Extent { ranges, positions }
}

// Replaces the contents of `ranges` with the set's ranges, in order. No two of them touch.
pub fn RangeSet.list_into(self, edit ranges: List<Range>) {
  ranges.clear()
  var start: Size = 0
  each_set_bit(@summary, at => {
    var starts = @run_starts(at), lasts = @run_lasts(at)
    while lasts != 0 {
      // Only a word's first run can have begun in an earlier word.
      if starts.trailing_zeros() <= lasts.trailing_zeros() {
        start = (at * 64 + starts.trailing_zeros()) << @shift
        starts &= starts - 1
      }

      end = (at * 64 + lasts.trailing_zeros() + 1) << @shift
      ranges.push(Range { start, end: min(end, @limit) })  // The last block may be short.
      lasts &= lasts - 1
    }

    if starts != 0 { start = (at * 64 + starts.trailing_zeros()) << @shift }
  })
}

// The bits of `words[at]` that begin a run of blocks.
inline fn RangeSet.run_starts(self, at: Size) -> u64 {
  before: u64 = if at > 0 { @words[at - 1] >> 63 } else { 0 }
  @words[at] & ~((@words[at] <<% 1) | before)
}

// The bits of `words[at]` that are the last of a run of blocks.
inline fn RangeSet.run_lasts(self, at: Size) -> u64 {
  after: u64 = if at + 1 < @words.size { @words[at + 1] <<% 63 } else { 0 }
  @words[at] & ~((@words[at] >> 1) | after)
}

// Sets the bits from `first` to `last`, both included.
inline fn set_bits(edit words: [u64], first: Size, last: Size) {
  from_first = all_bits <<% (first & 63)
  up_to_last = all_bits >> (63 - (last & 63))
  if first >> 6 == last >> 6 {
    words[first >> 6] |= from_first & up_to_last
  } else {
    words[first >> 6] |= from_first
    words[(first >> 6) + 1..last >> 6].fill(all_bits)
    words[last >> 6] |= up_to_last
  }
}

// Calls `visit` with the number of each bit that's set, in ascending order.
inline fn each_set_bit(words: [u64], visit: fn(Size)) {
  for at, word in words {
    var bits = word
    while bits != 0 {
      visit(at * 64 + bits.trailing_zeros())
      bits &= bits - 1
    }
  }
}
