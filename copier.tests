import ./frame { Frame }

const size = 1 << 14

// Transfers `length` items out of every `stride`, from a list of ones to a list of zeros. The lists
// differ everywhere, so the result shows just what was copied.
fn transfer_stripes(length: Size, stride: Size, item_bytes: ItemBytes = 1) -> Transfer {
  var newest = Frame.first_draft(List.filled(size, u8(1)), 0, 1)
  var stale = Frame.new(List.filled(size, u8(0)), 0, 1)
  for start in 0..size by stride { newest.range_to_edit(start, start + length).fill(1) }
  newest.finish()
  transfer = stale.catch_up(newest, item_bytes)
  expect stale.items()
    == List.filled_by(size, at => u8(transfer is :copied_whole or at % stride < length))
  transfer
}

test "a copy that missed nothing is sent nothing" {
  expect transfer_stripes(0, size) == :patched(0)
}

test "sparse ranges are patched, and so is one long range" {
  expect transfer_stripes(8, 256) == :patched(512)
  expect transfer_stripes(15_000, size) == :patched(15_000)
}

test "a copy that missed nearly everything is copied whole" {
  expect transfer_stripes(size, size) == :copied_whole
  expect transfer_stripes(size - 128, size) == :copied_whole
  expect transfer_stripes(size - 129, size) == :patched(size - 129)
}

test "many tiny ranges cost more than a full copy, unless the items are large" {
  expect transfer_stripes(1, 64) == :copied_whole
  expect transfer_stripes(1, 64, item_bytes: 8) == :patched(256)
}

// Either way gives the same answers, so no proof would notice if this choice went wrong.
test "other cores are asked to help only with a job of more than 2 MiB" {
  (written, is_shared) = each((0, false), (1 << 10, false), (1 << 20, false), (4 << 20, true))
  var missed = Changes.new(64 << 20, 6)
  missed.add(0, written)
  expect Plan.new(missed, :previous, 64 << 20, 1)
    == Plan { is_whole: false, is_worth_sharing: is_shared }
}

test "a full copy is shared only if the state is larger than 2 MiB" {
  (limit, is_shared) = each((2 << 20, false), ((2 << 20) + 1, true))
  var missed = Changes.new(limit, 6)
  missed.add(0, limit)
  expect Plan.new(missed, :previous, limit, 1)
    == Plan { is_whole: true, is_worth_sharing: is_shared }
}
