// Compares the package with a plain version, which keeps a whole copy of every published version.
import random
import triplebuffer { BlockSize, Reader, Transfer, TripleBuffer, Writer }
import ./display { redraw }

locked port World = TripleBuffer<u8>

type Step =
  | write(u16, u8, u8)
  | set(u16, u8)
  | set_rows(u16, u8, i8, u8)
  | resize(u16, u8)
  | resize_by(i8, u8)
  | append(u8, u8)
  | remove(u16)
  | publish
  | refresh

// `is_written` is as long as the state has ever been, since dropping an item doesn't undo a write.
type Version { items: List<u8>, is_written: List<Bool> }

// How many items each of the three copies has room for.
data Rooms { draft: Size, spare: Size, held: Size }

type Model {
  draft: Version,
  published: List<Version>,
  rooms: Rooms,
  seen: Int? = none,
  spare: Int = 0,
}

fn Model.new(items: [u8]) -> Model {
  first = Version { items, is_written: List.filled(items.size, false) }
  rooms = Rooms { draft: items.size, spare: items.size, held: items.size }
  Model { draft: first, published: [first], rooms }
}

fn Model.make_room(edit self, size: Size) {
  if size > @rooms.draft { @rooms.draft = max(size, 2 * @rooms.draft) }
}

fn Model.published_size(self) -> Size { @published[@published.size - 1].items.size }

fn Model.write(edit self, start: Int, end: Int, value: u8) {
  @draft.items[start..end].fill(value)
  @draft.is_written[start..end].fill(true)
}

fn Model.resize(edit self, size: Size, filler: u8) {
  start = @draft.items.size
  @make_room(size)
  @draft.items.truncate(size)
  @draft.items.grow_to(size, filler)
  @draft.is_written.grow_to(size, false)
  if size > start { @write(start, size, filler) }
}

fn Model.remove(edit self, at: Size) -> u8 {
  removed = @draft.items.swap_remove(at)
  if at < @draft.items.size { @draft.is_written[at] = true }
  removed
}

// Returns which positions are in a block that a later version than `known` wrote to.
fn Model.missed_by(self, known: Int, block_size: Size) -> List<Bool> {
  var is_due = List.filled(@draft.is_written.size.ceil_div(block_size), false)
  for version in @published[known + 1..] {
    for at, is_written in version.is_written {
      if is_written { is_due[at / block_size] = true }
    }
  }

  List.filled_by(@published_size(), at => is_due[at / block_size])
}

// Whether nothing was written since the last version, and the state is still that version.
fn Model.is_idle(self) -> Bool {
  not @draft.is_written.has(true) and @draft.items == @published[@published.size - 1].items
}

// Publishes the draft, and returns how the spare copy has to be brought up to date.
fn Model.publish(edit self, block_size: Size, item_bytes: Int, skips_idle: Bool) -> Transfer {
  size = @draft.items.size
  has_excess_room = [@rooms.draft, @rooms.spare, @rooms.held].any(room => room > 4 * size)
  if skips_idle and @is_idle() and not has_excess_room { return :skipped }
  swap(edit @rooms.draft, edit @rooms.spare)
  @make_room(size)
  if @rooms.draft > 4 * size { @rooms.draft = size }

  @published.push(@draft)
  @draft.is_written.fill(false)
  missed = @missed_by(@spare, block_size)
  @spare = @published.size - 1

  var positions = 0, ranges = 0
  for at, is_missed in missed {
    if is_missed { positions += 1 }
    if is_missed and (at == 0 or not missed[at - 1]) { ranges += 1 }
  }

  patch_cost = positions * item_bytes + ranges * 128
  if missed.size * item_bytes <= patch_cost { :copied_whole } else { :patched(positions) }
}

// Moves the reader to the newest version, and returns which positions it has to be told about.
fn Model.refresh(edit self, block_size: Size) -> List<Bool> {
  is_due = if @seen is some(seen) {
    @missed_by(seen, block_size)
  } else {
    List.filled(@published_size(), true)
  }

  held = @seen else 0
  if @spare > held {
    @spare = held
    swap(edit @rooms.spare, edit @rooms.held)
  }

  @seen = @published.size - 1
  is_due
}

// Which positions the reader's ranges cover. It also checks that they're in order and don't touch.
fn covered(reader: Reader<u8>) -> List<Bool> {
  var is_covered = List.filled(reader.items().size, false), previous_end = -1
  for range in reader.changes() {
    expect previous_end < range.start < range.end
    is_covered[range.start..range.end].fill(true)
    previous_end = range.end
  }

  is_covered
}

fn compare(first_size: Size, block_size: BlockSize, steps: [Step], skips_idle: Bool = false) {
  initial = List.filled_by(first_size, at => u8(at % 251))

  // On a small state, the true item size mostly leads to full copies, which would hide a bad patch.
  // The false one leads to patches.
  item_bytes = each(1, 1 << 20)
  with World = TripleBuffer.new(initial, item_bytes, block_size, skips_idle) {
    var writer = Writer.open(World), reader = Reader.open(World), model = Model.new(initial)

    // A display that starts blank, and only ever redraws the ranges that it's given.
    var screen = List<u8>()
    for step in steps {
      size = model.draft.items.size
      match step {
        // An empty state has no position to name.
        :write(_, _, _) | :set(_, _) | :set_rows(_, _, _, _) | :remove(_) if size == 0 => {}
        :write(position, length, value) => {
          start = Int(position) % size
          end = min(start + Int(length), size)
          writer.write(start, List.filled(end - start, value))
          model.write(start, end, value)
        }
        :set(position, value) => {
          at = Int(position) % size
          writer.set(at, value)
          model.write(at, at + 1, value)
        }
        :set_rows(position, width, stride, value) => {
          for row in 0..4 {
            for column in 0..Int(width) % 8 {
              at = (Int(position) + row * Int(stride) + column).floor_mod(size)
              writer.set(at, value)
              model.write(at, at + 1, value)
            }
          }
        }
        :resize(drawn, filler) => {
          new_size = Int(drawn) % (2 * first_size + 10)
          writer.resize(new_size, filler)
          model.resize(new_size, filler)
        }
        :resize_by(added, filler) => {
          new_size = max(size + Int(added), 0)
          writer.resize(new_size, filler)
          model.resize(new_size, filler)
        }
        :append(count, first) => {
          items = List.filled_by(count, n => first +% u8(n))
          writer.append(items)
          model.make_room(size + items.size)
          for n, item in items { model.resize(size + n + 1, item) }
        }
        :remove(from_end) => {
          at = size - 1 - Int(from_end) % size
          expect writer.remove(at) == model.remove(at)
        }
        :publish => {
          expect writer.publish(World) == model.publish(block_size, item_bytes, skips_idle)
        }
        :refresh => {
          reader.refresh(World)
          expect covered(reader) == model.refresh(block_size)
          redraw(edit screen, reader, blank: 255)
          expect screen == reader.items()
        }
      }

      seen = model.seen else 0
      expect writer.items() == model.draft.items
      expect reader.version() == seen and reader.items() == model.published[seen].items
    }
  }
}

type SmallSize = Int where 0 <= it <= 700
type Shift = Int where 0 <= it <= 7

test "it agrees with a list of every version" (size: SmallSize, shift: Shift, steps: List<Step>) {
  compare(size, 1 << shift, steps, skips_idle: each(false, true))
}

test "it agrees over long runs, with a reader that's eager, slow or nearly stalled" {
  refresh_one_in = each(2, 8, 60)
  var rng = random.new(u64(refresh_one_in))
  steps = List.filled_by(400, _ => {
    if rng.below(refresh_one_in) == 0 { return Step.refresh }
    position = u16(rng.below(1 << 16))
    value = u8(rng.below(256))
    match rng.below(3) {
      0 => Step.publish
      1 => Step.set(position, value)
      else => Step.write(position, u8(rng.below(256)), value)
    }
  })

  compare(4500, each(1, 16), steps)
}

// Changes are recorded in sections of 32,768 blocks, so these writes are near a section's edge.
test "it agrees on a state of several sections" {
  set_time_limit(120s)
  (size, block_size) = each((32_768, 1), (65_600, 1), (65_601, 2))
  var rng = random.new(u64(size))
  steps = List.filled_by(60, _ => {
    position = u16.wrap(32_768 * rng.below(3) + rng.below(200) - 100)
    value = u8(rng.below(256))
    match rng.below(6) {
      0 => Step.refresh
      1 | 2 => Step.publish
      3 => Step.set(position, value)
      4 => Step.set_rows(position, u8(rng.below(8)), i8(rng.below(41) - 20), value)
      else => Step.write(position, u8(rng.below(256)), value)
    }
  })

  compare(size, block_size, steps)
}

test "it agrees when a block is far larger than the state" (steps: List<Step>) {
  compare(100, 1 << each(20, 41, 56), steps)
}

// Returns a step for the writer, which often changes the size.
fn sizing_step(edit rng: random.Rng, position: u16) -> Step {
  value = u8(rng.below(256))
  match rng.below(8) {
    0 | 1 => :publish
    2 => :set(position, value)
    3 => :write(position, u8(rng.below(256)), value)
    4 => :resize(position, value)
    5 => :append(u8(rng.below(256)), value)
    6 => :remove(if rng.below(2) == 0 { 0 } else { position })
    else => :resize_by(i8(rng.below(255) - 127), value)
  }
}

test "it agrees over long runs in which the size keeps changing" {
  refresh_one_in = each(2, 8, 60)
  var rng = random.new(u64(refresh_one_in))
  steps = List.filled_by(600, _ => {
    if rng.below(refresh_one_in) == 0 { return Step.refresh }
    position = u16(rng.below(1 << 16))
    sizing_step(edit rng, position)
  })

  compare(each(0, 1000), each(1, 16), steps)
}

test "it agrees when the size goes back and forth across the edges of sections" {
  set_time_limit(120s)
  block_size = each(1, 2)
  var rng = random.new(u64(block_size))
  steps = List.filled_by(100, _ => {
    if rng.below(6) == 0 { return Step.refresh }
    position = u16.wrap(32_768 * rng.below(3) + rng.below(200) - 100)
    sizing_step(edit rng, position)
  })

  compare(65_601, block_size, steps)
}

// Most versions here have one small step or none, so a single step often decides about a skip.
test "it agrees over long runs that are mostly idle, and skip those publishes" {
  refresh_one_in = each(2, 8, 60)
  var rng = random.new(u64(refresh_one_in))
  steps = List.filled_by(600, _ => {
    if rng.below(refresh_one_in) == 0 { return Step.refresh }
    value = u8(rng.below(256))
    match rng.below(8) {
      0 => Step.write(u16(rng.below(1 << 16)), u8(rng.below(2)), value)
      1 => Step.append(u8(rng.below(2)), value)
      2 => Step.resize_by(i8(rng.below(3) - 1), value)
      3 => Step.remove(u16(rng.below(2)))
      else => Step.publish
    }
  })

  compare(each(0, 300), each(1, 16), steps, skips_idle: true)
}

// The sizes are far apart, so a copy that isn't recycled often has too much room.
test "it agrees when a state keeps shrinking and resting, and skips idle publishes" {
  refresh_one_in = each(2, 8, 60)
  var rng = random.new(u64(refresh_one_in))
  steps = List.filled_by(600, _ => {
    if rng.below(refresh_one_in) == 0 { return Step.refresh }
    if rng.below(4) == 0 { Step.resize(u16(512 >> rng.below(11)), 1) } else { Step.publish }
  })

  compare(512, each(1, 16), steps, skips_idle: true)
}
