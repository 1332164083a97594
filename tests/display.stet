// The display that the tests and the scripts check a reader's ranges with.
import triplebuffer { Reader }

// Cuts or pads a picture to the reader's size, and copies in only the ranges that it was given. So
// a change that wasn't reported leaves the picture wrong.
pub fn redraw<T: Plain>(edit screen: List<T>, reader: Reader<T>, blank: T) {
  screen.truncate(reader.items().size)
  screen.grow_to(reader.items().size, blank)
  for range in reader.changes() {
    screen[range.start..range.end].copy_from(reader.items()[range.start..range.end])
  }
}
