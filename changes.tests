import ./section { Keep }

// Lists the ranges, and checks that `extent` and its bound agree with them.
fn Changes.pairs(self, since: Since = :previous) -> List<(Int, Int)> {
  var ranges: List<Range> = [Range { start: 7, end: 7 }]  // This has to be replaced.
  @list_into(since, edit ranges)
  positions = ranges.sum(range => range.end - range.start)
  expect @extent(since) == Extent { ranges: ranges.size, positions }
  bound = @extent_bound(since)
  expect bound.ranges >= ranges.size and bound.positions >= positions
  ranges.map(range => (Int(range.start), Int(range.end)))
}

fn set_of(limit: Size, shift: BlockShift, pairs: [(Int, Int)]) -> Changes {
  var set = Changes.new(limit, shift)
  for (start, end) in pairs { set.add(start, end) }
  set
}

test "ranges come out in order, and are joined if they touch or overlap" {
  set = set_of(100, 0, [(50, 60), (3, 5), (5, 9), (55, 70), (20, 20)])
  expect set.pairs() == [(3, 9), (50, 70)]
}

test "a range grows to whole blocks, but not past the limit" {
  expect set_of(100, 4, [(17, 18), (99, 100)]).pairs() == [(16, 32), (96, 100)]
}

test "a set with no room is empty" { expect set_of(0, 6, [(0, 0)]).pairs().is_empty() }

test "a block can be far larger than the list" {
  expect set_of(100, each(7, 41, 56), [(17, 18)]).pairs() == [(0, 100)]
}

test "the bound holds for the most ranges that a word can have" {
  expect set_of(64, 0, List.filled_by(32, n => (2 * n, 2 * n + 1))).pairs().size == 32
}

// A word ends at each multiple of 64, a word of the summary at each multiple of 4,096, and a
// section at each multiple of 32,768.
const edges = [
  0, 1, 62, 63, 64, 65, 127, 128, 129, 4095, 4096, 4097, 8191, 8192, 12_287, 12_288, 32_700, 32_767,
  32_768, 32_769, 65_535, 65_536,
]

test "a range can start and end on either side of a word's edge" {
  for start in edges {
    for end in edges {
      if start < end {
        expect set_of(65_536, 0, [(start, end)]).pairs() == [(start, end)]
      }
    }
  }
}

// The plain version has a Bool for each block.
fn plain_pairs(limit: Size, block_size: Size, pairs: [(Int, Int)]) -> List<(Int, Int)> {
  var is_marked = List.filled(limit.ceil_div(block_size), false)
  for (start, end) in pairs {
    for position in start..end { is_marked[position / block_size] = true }
  }

  var found = List<(Int, Int)>()
  for block, marked in is_marked {
    if not marked { continue }
    if block == 0 or not is_marked[block - 1] { found.push((block * block_size, 0)) }
    found[found.size - 1].1 = min((block + 1) * block_size, limit)
  }

  found
}

const drawn_limit = 65_645

// Starts are drawn near the edges of words, where runs are hardest to join and split.
type Span { edge: u8, offset: u8, length: u8 }
type Spans = List<Span> where it.size <= 12
type SmallShift = Int where 0 <= it <= 3

fn Span.pair(self) -> (Int, Int) {
  start = min(edges[Int(@edge) % edges.size] + Int(@offset), drawn_limit)
  (start, min(start + Int(@length), drawn_limit))
}

fn Changes.follow(edit self, newest: Changes, keep: Keep) {
  for index, edit section in @sections { section.follow(newest.sections[index], keep) }
}

test "it agrees with a Bool for each block" (ours: Spans, theirs: Spans, shift: SmallShift) {
  our_pairs = ours.map(span => span.pair())
  their_pairs = theirs.map(span => span.pair())
  var set = set_of(drawn_limit, shift, our_pairs)
  expect set.pairs() == plain_pairs(drawn_limit, 1 << shift, our_pairs)

  set.follow(set_of(drawn_limit, shift, their_pairs), Keep { recent: true, earlier: true })
  expect set.pairs().is_empty()
  expect set.pairs(:base) == plain_pairs(drawn_limit, 1 << shift, our_pairs + their_pairs)

  set.follow(Changes.new(drawn_limit, shift), Keep { recent: false, earlier: false })
  expect set == Changes.new(drawn_limit, shift)
}

test "a recycled record keeps just the marks that it's told to" {
  (keep, kept) = each(
    (Keep { recent: true, earlier: true }, [(1, 3), (7, 8), (100, 101)][..]),
    (Keep { recent: true, earlier: false }, [(2, 3), (7, 8)][..]),
    (Keep { recent: false, earlier: false }, [(7, 8)][..]),
  )

  var set = set_of(200, 0, [])
  set.follow(set_of(200, 0, [(1, 2), (100, 101)]), Keep { recent: false, earlier: false })
  set.add_one(2)
  expect set.pairs() == [(2, 3)] and set.pairs(:base) == [(1, 3), (100, 101)]

  set.follow(set_of(200, 0, [(7, 8)]), keep)
  expect set.pairs().is_empty() and set.pairs(:base) == kept
}

test "a lower limit forgets both kinds of mark past it, and a higher one doesn't bring them back" {
  for limit in edges {
    var set = set_of(65_536, 0, [])
    set.follow(set_of(65_536, 0, [(0, 65_536)]), Keep { recent: false, earlier: false })
    set.add(63, 65_536)
    for new_limit in [limit, 100_000] {
      set.resize(new_limit)
      expect set.pairs() == if limit > 63 { [(63, limit)] } else { [] }
      expect set.pairs(:base) == if limit > 0 { [(0, limit)] } else { [] }
    }

    set.resize(0)
    expect set == Changes.new(0, 0)
  }
}

test "a block that the limit cuts through keeps its mark" {
  var set = set_of(100, 4, [(30, 40)])
  set.resize(17)
  expect set.pairs() == [(16, 17)]
  set.resize(16)
  expect set == Changes.new(16, 4)
}
