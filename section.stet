// The record of which blocks have changed, for one stretch of the state. Each block has two bits.
//
// Unlike a list of ranges, it has a fixed size, and never needs sorting or merging. A summary has a
// bit for each word, so that a scan passes over 4,096 clean blocks at a time.

// Which older version the changes are counted from. frame.stet explains the two.
pub type Since = previous | base

// Which of a section's marks are still needed when its copy of the state is recycled.
pub data Keep { recent: Bool, earlier: Bool }

pub const section_blocks = section_words * 64
pub const section_words = group_count * 64
const group_count = 8

// `recent` marks what this version changed, and `earlier` what was changed from the base to the
// previous version. They're side by side, so that using both costs only one cache miss.
type Marks { recent: u64, earlier: u64 }

pub type Section { summary: [Marks; group_count], words: [Marks; section_words] }
  // In each of the two kinds of mark, bit n of `summary` is set exactly when `words[n]` isn't 0.
  claim every at in 0..section_words { is_summed_up(@summary[at / 64], at % 64, @words[at]) }

spec fn is_summed_up(summary: Marks, bit: Int, word: Marks) -> Bool {
  has_bit(summary.recent, bit) == (word.recent != 0)
    and has_bit(summary.earlier, bit) == (word.earlier != 0)
}

// Whether a block is marked as changed.
pub spec fn Section.has(self, since: Since, block: Int) -> Bool {
  has_bit(@word(since, block / 64), block % 64)
}

// Whether a block has a mark of a kind that's to be kept.
pub spec fn Section.keeps(self, keep: Keep, block: Int) -> Bool {
  is_earlier = 0 <= block < section_blocks and has_bit(@words[block / 64].earlier, block % 64)
  keep.recent and @has(:previous, block) or keep.earlier and is_earlier
}

// The marks of the 64 blocks from `at * 64` on.
pub spec fn Section.word(self, since: Since, at: Int) -> u64 {
  if 0 <= at < section_words { @words[at].since(since) } else { 0 }
}

inline fn Marks.since(self, since: Since) -> u64 {
  match since {
    :previous => @recent
    :base => @recent | @earlier
  }
}

// Returns the marks that are kept, as earlier ones.
inline fn Marks.aged(self, keep: Keep) -> Marks {
  earlier = (if keep.recent { @recent } else { 0 }) | (if keep.earlier { @earlier } else { 0 })
  Marks { recent: 0, earlier }
}

spec fn Marks.followed(self, newest: Marks, keep: Keep) -> Marks {
  Marks { recent: 0, earlier: @aged(keep).earlier | newest.recent }
}

pub fn Section.new() -> Section {
  claim every since: Since {
    every block: Int { not result.has(since, block) }
  }

  unmarked = Marks { recent: 0, earlier: 0 }
  Section { summary: [unmarked; group_count], words: [unmarked; section_words] }
}

// Records that this version changed some of the 64 blocks of one word.
pub inline fn Section.mark(edit self, at: Size, bits: u64) {
  proved require bits != 0
  claim every since: Since {
    every block: Int {
      @has(since, block) == ((old self).has(since, block) or has_bit(bits, block - at * 64))
    }
  }

  @words[at].recent |= bits
  @summary[at >> 6].recent |= u64(1) << (at & 63)
}

// Starts the version after `newest`'s, whose recent marks join those that are kept from this one.
pub simd fn Section.follow(edit self, newest: Section, keep: Keep) {
  claim every block: Int { not @has(:previous, block) }
  claim every block: Int {
    @has(:base, block) == (newest.has(:previous, block) or (old self).keeps(keep, block))
  }

  for group in 0..group_count {
    invariant every at in 0..section_words {
      @words[at]
        == if at < group * 64 {
          (old @words)[at].followed(newest.words[at], keep)
        } else {
          (old @words)[at]
        }
    }

    invariant every at in 0..section_words { is_summed_up(@summary[at / 64], at % 64, @words[at]) }

    // While the reader is stalled, the earlier marks aren't visited, so the cost doesn't grow.
    outdated = @summary[group].since(if keep.earlier { :previous } else { :base })
    added = newest.summary[group].recent
    if (outdated | added) == 0 { continue }

    spec before = @words
    each_set_bit(outdated, group, at => {
      invariant every other in 0..section_words {
        @words[other]
          == if group * 64 <= other < at { before[other].aged(keep) } else { before[other] }
      }

      @words[at] = @words[at].aged(keep)
    })

    @summary[group] = @summary[group].aged(keep)
    spec aged = @words
    each_set_bit(added, group, at => {
      invariant every other in 0..section_words {
        @words[other]
          == if group * 64 <= other < at {
            before[other].followed(newest.words[other], keep)
          } else {
            aged[other]
          }
      }

      @words[at].earlier |= newest.words[at].recent
    })

    @summary[group].earlier |= added
  }
}

// Calls `visit` with the index and the bits of each word that has a change, in order.
pub inline fn Section.each_word(self, since: Since, visit: fn(Int, u64)) {
  for group in 0..group_count {
    each_set_bit(@summary[group].since(since), group, at => visit(at, @words[at].since(since)))
  }
}

// Returns how many words `each_word` would visit.
pub inline fn Section.word_count(self, since: Since) -> Size {
  var count = 0
  for marks in @summary { count += marks.since(since).count_ones() }
  count
}

// Calls `visit` with the number of each bit that's set, counting 64 for each group before this one.
inline fn each_set_bit(word: u64, group: Size, visit: fn(Int)) {
  var bits = word
  while bits != 0 {
    invariant every k in 0..64 {
      has_bit(bits, k) == (has_bit(word, k) and k >= bits.trailing_zeros())
    }

    visit(group * 64 + bits.trailing_zeros())
    bits &= bits - 1
  }
}
