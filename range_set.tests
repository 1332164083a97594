// Lists the ranges, and checks that `extent` agrees with them.
fn RangeSet.pairs(self) -> List<(Int, Int)> {
  var ranges: List<Range> = [Range { start: 7, end: 7 }]  // This has to be replaced.
  @list_into(edit ranges)
  positions = ranges.sum(range => range.end - range.start)
  expect @extent() == Extent { ranges: ranges.size, positions }
  ranges.map(range => (Int(range.start), Int(range.end)))
}

fn set_of(limit: Size, shift: BlockShift, pairs: [(Int, Int)]) -> RangeSet {
  var set = RangeSet.new(limit, shift)
  for (start, end) in pairs { set.add(start, end) }
  set
}

test "ranges come out in order, and are joined if they touch or overlap" {
  set = set_of(100, 0, [(50, 60), (3, 5), (5, 9), (55, 70), (20, 20)])
  expect set.pairs() == [(3, 9), (50, 70)]
}

test "a range grows to whole blocks, but not past the limit" {
  expect set_of(100, 4, [(17, 18), (99, 100)]).pairs() == [(16, 32), (96, 100)]
}

test "a set with no room is empty" { expect set_of(0, 6, [(0, 0)]).pairs().is_empty() }

// A word ends at each multiple of 64, and a word of the summary at each multiple of 4,096.
const edges = [0, 1, 62, 63, 64, 65, 127, 128, 129, 4095, 4096, 4097, 8191, 8192, 12_287, 12_288]

test "a range can start and end on either side of a word's edge" {
  for start in edges {
    for end in edges {
      if start < end {
        expect set_of(12_288, 0, [(start, end)]).pairs() == [(start, end)]
      }
    }
  }
}

// The plain version has a Bool for each block.
fn plain_pairs(limit: Size, block_size: Size, pairs: [(Int, Int)]) -> List<(Int, Int)> {
  var is_marked = List.filled(limit.ceil_div(block_size), false)
  for (start, end) in pairs {
    for position in start..end { is_marked[position / block_size] = true }
  }

  var found = List<(Int, Int)>()
  for block, marked in is_marked {
    if not marked { continue }
    if block == 0 or not is_marked[block - 1] { found.push((block * block_size, 0)) }
    found[found.size - 1].1 = min((block + 1) * block_size, limit)
  }

  found
}

const drawn_limit = 8301

// Starts are drawn near the edges of words, where runs are hardest to join and split.
type Span { edge: u8, offset: u8, length: u8 }
type Spans = List<Span> where it.size <= 12
type SmallShift = Int where 0 <= it <= 3

fn Span.pair(self) -> (Int, Int) {
  start = min(edges[Int(@edge) % edges.size] + Int(@offset), drawn_limit)
  (start, min(start + Int(@length), drawn_limit))
}

test "it agrees with a Bool for each block" (ours: Spans, theirs: Spans, shift: SmallShift) {
  our_pairs = ours.map(span => span.pair())
  their_pairs = theirs.map(span => span.pair())
  var set = set_of(drawn_limit, shift, our_pairs)
  expect set.pairs() == plain_pairs(drawn_limit, 1 << shift, our_pairs)

  set.add_all(set_of(drawn_limit, shift, their_pairs))
  expect set.pairs() == plain_pairs(drawn_limit, 1 << shift, our_pairs + their_pairs)

  set.clear()
  expect set == RangeSet.new(drawn_limit, shift)
}
