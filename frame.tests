const size = 20

// With items this large, patching is always cheaper than a full copy.
const item_bytes = 4096

fn positions_since(frame: Frame<Int>, version: Int) -> List<Int> {
  var ranges = List<Range>(), found = List<Int>()
  frame.list_changes_since(version, edit ranges)
  for range in ranges {
    for position in range.start..range.end { found.push(position) }
  }

  found
}

// Version n writes n at position n, so the changes since version v are exactly v + 1 to n.
test "every pattern of skipped versions leaves each copy with exactly what it missed" {
  zeros = List.filled(size, 0)
  for pattern in 0..1 << 8 {
    var draft = Frame.first_draft(zeros, 0, 1)
    var spare = Frame.new(zeros, 0, 1)
    var held = Frame.new(zeros, 0, 1)
    for version in 1..=8 {
      draft.range_to_edit(version, version + 1)[0] = version
      draft.finish()
      for other in [spare.version, held.version] {
        missed = List.filled_by(version - other, n => other + 1 + n)
        expect positions_since(draft, other) == missed
      }

      swap(edit draft, edit spare)
      missed_count = version - draft.version
      expect draft.catch_up(spare, item_bytes) == :patched(missed_count)
      expect draft.items == List.filled_by(size, n => if n <= version { n } else { 0 })
      expect draft.version == version + 1

      reader_looks = ((pattern >> (version - 1)) & 1) == 1
      if reader_looks { swap(edit held, edit spare) }
    }
  }
}

test "catching up leaves alone what the copy didn't miss" {
  var newest = Frame.first_draft([1, 1, 1, 1], 0, 1), stale = Frame.new([7, 7, 7, 7], 0, 1)
  newest.range_to_edit(1, 3).fill(2)
  newest.finish()
  expect stale.catch_up(newest, item_bytes) == :patched(2)
  expect stale.items == [7, 2, 2, 7]
}
