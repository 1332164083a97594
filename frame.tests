import runtime
import tasks

const size = 20

// With items this large, patching is always cheaper than a full copy.
const item_bytes = 4096

fn positions_since(frame: Frame<Int>, version: Int) -> List<Int> {
  var ranges = List<Range>(), found = List<Int>()
  frame.list_changes_since(version, edit ranges)
  for range in ranges {
    for position in range.start..range.end { found.push(position) }
  }

  found
}

// Version n writes n at position n, so the changes since version v are exactly v + 1 to n.
test "every pattern of unseen versions leaves each copy with exactly what it missed" {
  zeros = List.filled(size, 0)
  for pattern in 0..1 << 8 {
    var draft = Frame.first_draft(zeros, 0, 1)
    var spare = Frame.new(zeros, 0, 1)
    var held = Frame.new(zeros, 0, 1)
    for version in 1..=8 {
      draft.range_to_edit(version, version + 1)[0] = version
      draft.finish()
      for other in [spare.version, held.version] {
        missed = List.filled_by(version - other, n => other + 1 + n)
        expect positions_since(draft, other) == missed
      }

      swap(edit draft, edit spare)
      missed_count = version - draft.version
      expect draft.catch_up(spare, item_bytes) == :patched(missed_count)
      expect draft.items() == List.filled_by(size, n => if n <= version { n } else { 0 })
      expect draft.version == version + 1

      reader_looks = ((pattern >> (version - 1)) & 1) == 1
      if reader_looks { swap(edit held, edit spare) }
    }
  }
}

test "catching up leaves alone what the copy didn't miss" {
  var newest = Frame.first_draft([1, 1, 1, 1], 0, 1), stale = Frame.new([7, 7, 7, 7], 0, 1)
  newest.range_to_edit(1, 3).fill(2)
  newest.finish()
  expect stale.catch_up(newest, item_bytes) == :patched(2)
  expect stale.items() == [7, 2, 2, 7]
}

test "a draft finds a write in its pending run or in any section, but not an earlier version's" {
  zeros = List.filled(70_000, u8(0))
  at = each(0, 4095, 4096, 32_767, 32_768, 69_999)
  var draft = Frame.first_draft(zeros, 0, 1), recycled = Frame.new(zeros, 0, 1)
  draft.range_to_edit(at, at).fill(1)
  expect not draft.has_writes()
  draft.range_to_edit(at, at + 1).fill(1)
  expect draft.has_writes()
  draft.finish()
  expect draft.has_writes()
  expect recycled.catch_up(draft, item_bytes) == :patched(1)
  expect not recycled.has_writes()
}

fn memory_left() -> Int {
  runtime.read(:memory_left) else panic("there's no limit on memory")
}

// Returns how many bytes a copy holds once it has been recycled for a state of another size.
fn bytes_held(first_size: Size, new_size: Size) -> Int {
  tasks.isolated(limits: tasks.Limits { memory: 1 << 30 }, () => {
    newest = Frame.first_draft(List.filled(new_size, u8(1)), 0, 1)
    at_start = memory_left()
    var stale = Frame.new(List.filled(first_size, u8(1)), 0, 1)
    _ = stale.catch_up(newest, 1)
    held = at_start - memory_left()
    expect stale.items() == newest.items()
    held
  })
}

test "a recycled copy gives back the room for items and for marks, just when it's under a quarter" {
  quarter = 1 << 18
  expect bytes_held(4 * quarter, quarter) == bytes_held(4 * quarter, 4 * quarter)
  for small in [quarter - 1, 4096, 0] {
    expect bytes_held(4 * quarter, small) <= bytes_held(small, small)
  }
}
