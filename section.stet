// The record of which blocks have changed, for one stretch of the state. Each block has two bits.
//
// Unlike a list of ranges, it has a fixed size, and never needs sorting or merging. A summary has a
// bit for each word, so that a scan passes over 4,096 clean blocks at a time.

// Which older version the changes are counted from. frame.stet explains the two.
pub type Since = previous | base

// Which of a section's marks are still needed when its copy of the state is recycled.
pub data Keep { recent: Bool, earlier: Bool }

pub const section_blocks = section_words * 64
pub const section_words = group_count * 64
const group_count = 8

// `recent` marks what this version changed, and `earlier` what was changed from the base to the
// previous version. They're side by side, so that using both costs only one cache miss.
type Marks { recent: u64, earlier: u64 }

// In each of the two kinds of mark, bit n of `summary` is set exactly when `words[n]` isn't 0.
pub type Section { summary: [Marks; group_count], words: [Marks; section_words] }

inline fn Marks.since(self, since: Since) -> u64 {
  match since {
    :previous => @recent
    :base => @recent | @earlier
  }
}

// Returns the marks that are kept, as earlier ones.
inline fn Marks.aged(self, keep: Keep) -> Marks {
  earlier = (if keep.recent { @recent } else { 0 }) | (if keep.earlier { @earlier } else { 0 })
  Marks { recent: 0, earlier }
}

pub fn Section.new() -> Section {
  unmarked = Marks { recent: 0, earlier: 0 }
  Section { summary: [unmarked; group_count], words: [unmarked; section_words] }
}

// Records that this version changed some of the 64 blocks of one word. `bits` mustn't be 0.
pub inline fn Section.mark(edit self, at: Size, bits: u64) {
  @words[at].recent |= bits
  @summary[at >> 6].recent |= u64(1) << (at & 63)
}

// Starts the version after `newest`'s, whose recent marks join those that are kept from this one.
pub simd fn Section.follow(edit self, newest: Section, keep: Keep) {
  for group in 0..group_count {
    // While the reader is stalled, the earlier marks aren't visited, so the cost doesn't grow.
    outdated = @summary[group].since(if keep.earlier { :previous } else { :base })
    added = newest.summary[group].recent
    if (outdated | added) == 0 { continue }

    each_set_bit(outdated, group, at => { @words[at] = @words[at].aged(keep) })
    @summary[group] = @summary[group].aged(keep)
    each_set_bit(added, group, at => { @words[at].earlier |= newest.words[at].recent })
    @summary[group].earlier |= added
  }
}

// Calls `visit` with the index and the bits of each word that has a change, in order.
pub inline fn Section.each_word(self, since: Since, visit: fn(Size, u64)) {
  for group in 0..group_count {
    each_set_bit(@summary[group].since(since), group, at => visit(at, @words[at].since(since)))
  }
}

// Returns how many words `each_word` would visit.
pub inline fn Section.word_count(self, since: Since) -> Size {
  var count = 0
  for marks in @summary { count += marks.since(since).count_ones() }
  count
}

// Calls `visit` with the number of each bit that's set, counting 64 for each group before this one.
inline fn each_set_bit(word: u64, group: Size, visit: fn(Size)) {
  var bits = word
  while bits != 0 {
    visit(group * 64 + bits.trailing_zeros())
    bits &= bits - 1
  }
}
