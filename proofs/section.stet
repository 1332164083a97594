part of section

// What `follow` leaves in one word.
spec fn Marks.followed(self, newest: Marks, keep: Keep) -> Marks {
  Marks { recent: 0, earlier: @aged(keep).earlier | newest.recent }
}

// Whether `rest` is `word` without some of its lowest bits.
spec fn is_rest_of(word: u64, rest: u64) -> Bool {
  every k in 0..64 {
    has_bit(rest, k) == (has_bit(word, k) and k >= rest.trailing_zeros())
  }
}

proof fn clearing_lowest_bit(word: u64, rest: u64) {
  require rest != 0 and is_rest_of(word, rest)
  claim is_rest_of(word, rest & (rest - 1))
  claim has_bit(word, rest.trailing_zeros())
  claim rest.trailing_zeros() < (rest & (rest - 1)).trailing_zeros()
  claim every k in 0..64 {
    if rest.trailing_zeros() < k < (rest & (rest - 1)).trailing_zeros() { not has_bit(word, k) }
  }
}

// A group whose summary has a recent mark has a block with one.
proof fn summary_leads_to_block(section: Section, group: Int) {
  require 0 <= group < group_count and section.summary[group].recent != 0

  spec at = group * 64 + section.summary[group].recent.trailing_zeros()
  spec block = at * 64 + section.word(:previous, at).trailing_zeros()

  claim 0 <= block < section_blocks and section.has(:previous, block)
}

// The summary's lowest bit leads to the group's first word that has a mark.
proof fn finding_first_word(section: Section, since: Since, group: Int, from: Int) {
  require 0 <= group < group_count and section.is_clean(since, from * 64, group * 64 * 64)

  spec summary = section.summary[group].since(since)
  spec first = group * 64 + summary.trailing_zeros()

  claim is_rest_of(summary, summary) and section.is_clean(since, from * 64, first * 64)
}

// Clearing that bit leads to the next such word.
proof fn finding_next_word(section: Section, since: Since, group: Int, left: u64) {
  require 0 <= group < group_count and left != 0
  require is_rest_of(section.summary[group].since(since), left)

  spec at = group * 64 + left.trailing_zeros()
  spec next = group * 64 + (left & (left - 1)).trailing_zeros()

  claim is_rest_of(section.summary[group].since(since), left & (left - 1))
  claim at < next and section.word(since, at) != 0
  claim section.is_clean(since, (at + 1) * 64, next * 64)

  clearing_lowest_bit(section.summary[group].since(since), left)
  prove every other in at + 1..next { section.word(since, other) == 0 }
}

spec fn without_lowest_run(word: u64) -> u64 { word & ((word | (word -% 1)) +% 1) }

// The lowest of a word's `firsts` and `lasts` are the two ends of its lowest run of ones.
proof fn lowest_run(word: u64, firsts: u64, lasts: u64) {
  require firsts == word & ~(word <<% 1) and lasts == word & ~(word >> 1) and lasts != 0

  spec rest = without_lowest_run(word)

  claim firsts != 0 and firsts.trailing_zeros() <= lasts.trailing_zeros() < 64
  claim has_bit(word, firsts.trailing_zeros())
  claim every k in 0..64 {
    if k <= lasts.trailing_zeros() { has_bit(word, k) == (k >= firsts.trailing_zeros()) }
  }

  claim every k in 0..64 {
    has_bit(rest, k) == (has_bit(word, k) and k > lasts.trailing_zeros())
  }

  claim firsts & (firsts - 1) == rest & ~(rest <<% 1), lasts & (lasts - 1) == rest & ~(rest >> 1)
}

// Whether the marks from block `done` to the end of word `at` are just the bits of `rest`.
spec fn Section.is_unvisited(self, since: Since, done: Int, at: Int, rest: u64) -> Bool {
  0 <= at < section_words
    and 0 <= done <= at * 64 + 64
    and @is_clean(since, done, at * 64)
    and every k in 0..64 {
      has_bit(rest, k) == (has_bit(@word(since, at), k) and at * 64 + k >= done)
    }
}

proof fn visiting_lowest_run(
  section: Section,
  since: Since,
  done: Int,
  at: Int,
  rest: u64,
  firsts: u64,
  lasts: u64,
) {
  require section.is_unvisited(since, done, at, rest)
  require firsts == rest & ~(rest <<% 1) and lasts == rest & ~(rest >> 1) and lasts != 0

  spec start = at * 64 + firsts.trailing_zeros()
  spec end = at * 64 + lasts.trailing_zeros() + 1
  spec next = without_lowest_run(rest)

  claim start < end and section.is_next_run(since, done, start, end)
  claim section.is_unvisited(since, end, at, next)
  claim firsts != 0
  claim firsts & (firsts - 1) == next & ~(next <<% 1), lasts & (lasts - 1) == next & ~(next >> 1)

  lowest_run(rest, firsts, lasts)
}

pub spec fn ones_below(word: u64, end: Int) -> Int {
  if end <= 0 { 0 } else { ones_below(word, end - 1) + Int(has_bit(word, end - 1)) }
}

pub proof fn counts_ones(word: u64) { claim word.count_ones() == ones_below(word, 64) }

proof fn summary_counts_words(section: Section, since: Since, group: Int, end: Int) {
  require 0 <= group < group_count and 0 <= end <= 64
  claim section.words_below(since, group * 64 + end)
    == section.words_below(since, group * 64) + ones_below(section.summary[group].since(since), end)

  if end > 0 { summary_counts_words(section, since, group, end - 1) }
}
