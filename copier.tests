import ./frame { Frame }

const size = 1 << 14

// Transfers `length` items out of every `stride`, from a list of ones to a list of zeros. The lists
// differ everywhere, so the result shows just what was copied.
fn transfer_stripes(length: Size, stride: Size, item_bytes: ItemBytes = 1) -> Transfer {
  var newest = Frame.first_draft(List.filled(size, u8(1)), 0, 1)
  var stale = Frame.new(List.filled(size, u8(0)), 0, 1)
  for start in 0..size by stride { newest.range_to_edit(start, start + length).fill(1) }
  newest.finish()
  transfer = stale.catch_up(newest, item_bytes)
  expect stale.items
    == List.filled_by(size, at => u8(transfer is :copied_whole or at % stride < length))
  transfer
}

test "a copy that missed nothing is sent nothing" {
  expect transfer_stripes(0, size) == :patched(0)
}

test "sparse ranges are patched, and so is one long range" {
  expect transfer_stripes(8, 256) == :patched(512)
  expect transfer_stripes(15_000, size) == :patched(15_000)
}

test "a copy that missed nearly everything is copied whole" {
  expect transfer_stripes(size, size) == :copied_whole
  expect transfer_stripes(size - 128, size) == :copied_whole
  expect transfer_stripes(size - 129, size) == :patched(size - 129)
}

test "many tiny ranges cost more than a full copy, unless the items are large" {
  expect transfer_stripes(1, 64) == :copied_whole
  expect transfer_stripes(1, 64, item_bytes: 8) == :patched(256)
}
