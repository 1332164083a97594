// The rules about room, which is how many items a list has memory for.
//
// A list doubles its room when it's full, and gives the excess back when it fills under a quarter.
// The gap between the two keeps a size that goes back and forth from moving the list each time.

import parallel

const max_room_per_item = 4

// Whether a list of `size` items has room to give back.
//
// A resting state only comes to rest because `Frame.finds_excess_room` and `give_back_excess` both
// ask this. The writer makes versions while it finds an excess, so they'd never end if it found one
// that recycling leaves alone. And if it missed one, that memory would never come back.
pub inline fn has_excess(room: Int, size: Size) -> Bool { room > max_room_per_item * size }

// One copy's items, with a count of their room, which a List doesn't say.
pub type Storage<T: Plain> { pub readonly items: List<T>, pub readonly room: Size }
  claim @items.size <= @room

// The list should have no spare capacity, since that wouldn't be counted.
pub fn Storage.new(take items: List<T>) -> Storage<T> {
  room = items.size
  Storage { items, room }
}

pub inline fn Storage.range_to_edit(edit self, start: Size, end: Size) -> edit [T] {
  @items[start..end]
}

pub inline fn Storage.grow_to(edit self, size: Size, filler: T) {
  @make_room(size)
  @items.grow_to(size, filler)
}

pub inline fn Storage.append(edit self, items: [T]) {
  @make_room(@items.size + items.size)
  @items.extend(items)
}

// Adds the items of `longer` that this list is too short for. It may take the others too.
pub inline fn Storage.lengthen(edit self, longer: [T], is_worth_sharing: Bool) {
  require longer.size > @items.size

  // Only one core can lengthen a list. So a large one that has to move, and will fill its new room,
  // is made afresh on all of them.
  if is_worth_sharing and longer.size >= 2 * @room {
    @items = []  // This frees the old room first.
    @items = parallel.map(longer, item => item)
    @room = longer.size
  } else {
    @append(longer[@items.size..])
  }
}

// The room at least doubles, so that many small appends cost in proportion to what they add.
inline fn Storage.make_room(edit self, size: Size) {
  if size <= @room { return }
  @room = max(size, 2 * @room)
  @items.reserve_exact(@room - @items.size)
}

// Drops the items from `size` on, and keeps their room.
pub inline fn Storage.truncate(edit self, size: Size) { @items.truncate(size) }

// Cuts the room to fit if there's an excess, and returns whether it did.
pub inline fn Storage.give_back_excess(edit self) -> Bool {
  if not has_excess(@room, @items.size) { return false }
  @items.shrink_to_fit()
  @room = @items.size
  true
}
