// Shorthand for the tests that give examples of what a reader is told.
import triplebuffer { Reader, TripleBuffer }

// Returns a reader that has taken its first look.
pub fn open_reader<T: Plain>(buffer: port TripleBuffer<T>) -> Reader<T> {
  var reader = Reader.open(buffer)
  reader.refresh(buffer)
  reader
}

// Refreshes the reader, and returns the start and the end of each of its ranges.
pub fn look<T: Plain>(edit reader: Reader<T>, buffer: port TripleBuffer<T>) -> List<(Int, Int)> {
  reader.refresh(buffer)
  reader.changes().map(range => (Int(range.start), Int(range.end)))
}
