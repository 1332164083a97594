// The record of which blocks have changed, for one stretch of the state. Each block has two bits.
//
// Unlike a list of ranges, it has a fixed size, and never needs sorting or merging. A summary has a
// bit for each word, so that a scan passes over 4,096 clean blocks at a time.

part proofs/section

// Which older version the changes are counted from. frame.stet explains the two.
pub type Since = previous | base

// Which of a section's marks are still needed when its copy of the state is recycled.
pub data Keep { recent: Bool, earlier: Bool }

// How far a scan has got. It's for the invariants of the scan's caller, and isn't compiled.
pub type Progress = ProofOnly<Int>

pub inline fn progress(at: Int) -> Progress { proof_only(at) }

pub const section_blocks = section_words * 64
pub const section_words = group_count * 64
const group_count = 8

// `recent` marks what this version changed, and `earlier` what was changed from the base to the
// previous version. They're side by side, so that using both costs only one cache miss.
type Marks { recent: u64, earlier: u64 }

pub type Section { summary: [Marks; group_count], words: [Marks; section_words] }
  // In each of the two kinds of mark, bit n of `summary` is set exactly when `words[n]` isn't 0.
  claim every at in 0..section_words { is_summed_up(@summary[at / 64], at % 64, @words[at]) }

spec fn is_summed_up(summary: Marks, bit: Int, word: Marks) -> Bool {
  has_bit(summary.recent, bit) == (word.recent != 0)
    and has_bit(summary.earlier, bit) == (word.earlier != 0)
}

// Whether a block is marked as changed.
pub spec fn Section.has(self, since: Since, block: Int) -> Bool {
  has_bit(@word(since, block / 64), block % 64)
}

pub spec fn Section.is_clean(self, since: Since, start: Int, end: Int) -> Bool {
  every block in start..end { not @has(since, block) }
}

// Whether the blocks in `start..end` are marked, and those in `from..start` aren't.
pub spec fn Section.is_next_run(self, since: Since, from: Int, start: Int, end: Int) -> Bool {
  0 <= from <= start <= end <= section_blocks
    and every block in from..end { @has(since, block) == (block >= start) }
}

// Whether a block has a mark of a kind that's to be kept.
pub spec fn Section.keeps(self, keep: Keep, block: Int) -> Bool {
  is_earlier = 0 <= block < section_blocks and has_bit(@words[block / 64].earlier, block % 64)
  keep.recent and @has(:previous, block) or keep.earlier and is_earlier
}

// Whether it has no recent marks, and its others are `newest`'s recent ones and those kept from
// before.
pub spec fn Section.follows(self, before: Section, newest: Section, keep: Keep) -> Bool {
  every block: Int {
    not @has(:previous, block)
      and @has(:base, block) == (newest.has(:previous, block) or before.keeps(keep, block))
  }
}

// The marks of the 64 blocks from `at * 64` on.
pub spec fn Section.word(self, since: Since, at: Int) -> u64 {
  if 0 <= at < section_words { @words[at].since(since) } else { 0 }
}

// How many of the words below `end` have a mark.
pub spec fn Section.words_below(self, since: Since, end: Int) -> Int {
  claim 0 <= result <= max(end, 0)

  if end <= 0 {
    0
  } else {
    @words_below(since, end - 1) + Int(@word(since, end - 1) != 0)
  }
}

inline fn Marks.since(self, since: Since) -> u64 {
  match since {
    :previous => @recent
    :base => @recent | @earlier
  }
}

// Returns the marks that are kept, as earlier ones.
inline fn Marks.aged(self, keep: Keep) -> Marks {
  earlier = (if keep.recent { @recent } else { 0 }) | (if keep.earlier { @earlier } else { 0 })
  Marks { recent: 0, earlier }
}

pub fn Section.new() -> Section {
  claim every since: Since {
    every block: Int { not result.has(since, block) }
  }

  unmarked = Marks { recent: 0, earlier: 0 }
  Section { summary: [unmarked; group_count], words: [unmarked; section_words] }
}

// Records that this version changed some of the 64 blocks of one word.
internal inline fn Section.mark(edit self, at: Size, bits: u64) {
  proved require bits != 0
  claim every since: Since {
    every block: Int {
      @has(since, block) == ((old self).has(since, block) or has_bit(bits, block - at * 64))
    }
  }

  @words[at].recent |= bits
  @summary[at >> 6].recent |= u64(1) << (at & 63)
}

// Forgets both kinds of mark for the blocks from `first` on. There are none from `end` on.
internal fn Section.unmark_from(edit self, first: Size, end: Size) {
  proved require first < end <= section_blocks and @is_clean(:base, end, section_blocks)
  claim every since: Since {
    every block: Int {
      @has(since, block) == ((old self).has(since, block) and block < first)
    }
  }

  @keep_only(first / 64, ~(u64.max_value() <<% (first % 64)))
  for at in first / 64 + 1..end.ceil_div(64) { @keep_only(at, 0) }
}

// Forgets the marks of one word's blocks, apart from those in `bits`.
inline fn Section.keep_only(edit self, at: Size, bits: u64) {
  kept = Marks { recent: @words[at].recent & bits, earlier: @words[at].earlier & bits }
  @words[at] = kept
  if kept.recent == 0 { @summary[at >> 6].recent &= ~(u64(1) << (at & 63)) }
  if kept.earlier == 0 { @summary[at >> 6].earlier &= ~(u64(1) << (at & 63)) }
}

// Starts the version after `newest`'s, whose recent marks join those that are kept from this one.
pub simd fn Section.follow(edit self, newest: Section, keep: Keep) {
  claim @follows(old self, newest, keep)

  for group in 0..group_count {
    invariant every at in 0..section_words {
      @words[at]
        == if at < group * 64 {
          (old @words)[at].followed(newest.words[at], keep)
        } else {
          (old @words)[at]
        }
    }

    invariant every at in 0..section_words { is_summed_up(@summary[at / 64], at % 64, @words[at]) }

    // While the reader is stalled, the earlier marks aren't visited, so the cost doesn't grow.
    outdated = @summary[group].since(if keep.earlier { :previous } else { :base })
    added = newest.summary[group].recent
    if (outdated | added) == 0 { continue }

    spec before = @words
    each_set_bit(outdated, group, at => {
      invariant every other in 0..section_words {
        @words[other]
          == if group * 64 <= other < at { before[other].aged(keep) } else { before[other] }
      }

      @words[at] = @words[at].aged(keep)
    })

    @summary[group] = @summary[group].aged(keep)
    spec aged = @words
    each_set_bit(added, group, at => {
      invariant every other in 0..section_words {
        @words[other]
          == if group * 64 <= other < at {
            before[other].followed(newest.words[other], keep)
          } else {
            aged[other]
          }
      }

      @words[at].earlier |= newest.words[at].recent
    })

    @summary[group].earlier |= added
  }
}

// Calls `visit` with the index and the bits of each word that has a change, in order. `next_word`
// is the word after the last one that was visited.
internal inline fn Section.each_word(
  self,
  since: Since,
  edit next_word: Progress,
  visit: fn(Int, u64),
) {
  proved require next_word == 0

  for group in 0..group_count {
    invariant 0 <= next_word <= group * 64 and @is_clean(since, next_word * 64, group * 64 * 64)

    var left = @summary[group].since(since)
    proof finding_first_word(self, since, group, next_word)
    while left != 0 {
      invariant is_rest_of(@summary[group].since(since), left)
      invariant 0 <= next_word <= group * 64 + left.trailing_zeros()
      invariant @is_clean(since, next_word * 64, (group * 64 + left.trailing_zeros()) * 64)

      at = group * 64 + left.trailing_zeros()
      proof finding_next_word(self, since, group, left)
      visit(at, @words[at].since(since))
      next_word = progress(at + 1)
      left &= left - 1
    }
  }
}

// Calls `visit` with the start and the end of each run of changed blocks, in order. Runs are split
// at the edge of each word. `done` is where the last one ended.
internal inline fn Section.each_run(self, since: Since, edit done: Progress, visit: fn(Int, Int)) {
  proved require done == 0

  var next_word = progress(0)
  @each_word(since, edit next_word, (at, bits) => {
    invariant 0 <= done <= next_word * 64 and @is_clean(since, done, next_word * 64)

    var firsts = bits & ~(bits <<% 1), lasts = bits & ~(bits >> 1)
    spec var rest = bits
    while lasts != 0 {
      invariant firsts == rest & ~(rest <<% 1) and lasts == rest & ~(rest >> 1)
      invariant @is_unvisited(since, done, at, rest)

      start = at * 64 + firsts.trailing_zeros()
      end = at * 64 + lasts.trailing_zeros() + 1
      proof visiting_lowest_run(self, since, done, at, rest, firsts, lasts)
      visit(start, end)
      done = progress(end)
      firsts &= firsts - 1
      lasts &= lasts - 1
      spec rest = without_lowest_run(rest)
    }

    prove rest == 0
  })

  prove @is_clean(since, done, section_blocks)
}

// Whether this version has changed any block.
pub inline fn Section.has_recent(self) -> Bool {
  claim result == not @is_clean(:previous, 0, section_blocks)

  proof if @summary.find_where(marks => marks.recent != 0) is some(group) {
    summary_leads_to_block(self, group)
  }

  @summary.any(marks => marks.recent != 0)
}

// Returns how many words `each_word` would visit.
pub inline fn Section.word_count(self, since: Since) -> Size {
  claim result == @words_below(since, section_words)
  claim if result == 0 { @is_clean(since, 0, section_blocks) }

  var count = 0
  for group, marks in @summary {
    invariant count == @words_below(since, group * 64)
    invariant count >= 0 and if count == 0 { @is_clean(since, 0, group * 64 * 64) }

    proof summary_counts_words(self, since, group, 64)
    proof counts_ones(marks.since(since))
    count += marks.since(since).count_ones()
  }

  count
}

// Calls `visit` with the number of each bit that's set, counting 64 for each group before this one.
inline fn each_set_bit(word: u64, group: Size, visit: fn(Int)) {
  var bits = word
  while bits != 0 {
    invariant is_rest_of(word, bits)

    visit(group * 64 + bits.trailing_zeros())
    bits &= bits - 1
  }
}
