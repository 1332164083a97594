// Checks the time and the memory of a state that grows large and shrinks again. Every answer would
// still be right if the copies kept moving, or never gave their room back.
import triplebuffer { Range, Reader, TripleBuffer, Writer }
import ./helpers/checks { Broken, memory_in_use, mib, settled_memory }

locked port World = TripleBuffer<u8>

const batch_size = 4096

fn append_batches(edit writer: Writer<u8>, edit reader: Reader<u8>) {
  began = Clock.monotonic()
  for count in 0..16_384 {
    batch = List.filled(batch_size, u8.wrap(count))
    writer.append(batch)
    transfer = writer.publish(World)
    reader.refresh(World)

    start = count * batch_size
    if reader.items()[start..] != batch { fail Broken { rule: "a batch didn't arrive" } }
    if reader.changes() != [Range { start, end: start + batch_size }] {
      fail Broken { rule: "the range isn't the batch" }
    }

    if count >= 2 and transfer != :patched(2 * batch_size) {
      fail Broken { rule: "the patch isn't two batches" }
    }
  }

  if Clock.monotonic() - began > 5s { fail Broken { rule: "the appends were slow" } }
}

// The reader gets a list of half a million ranges, which takes 8 MiB.
fn write_scattered(edit writer: Writer<u8>, edit reader: Reader<u8>) {
  writer.resize(64 * mib, 1)
  for _ in 0..2 {
    for at in 0..64 * mib by 128 { writer.set(at, 2) }
    writer.publish(World)
    reader.refresh(World)
  }
}

type Growth = batches | scattered | unpublished

// Returns the memory in use once the state has grown, and again once it has shrunk.
fn grow_and_shrink(first_size: Size, growth: Growth) -> (Int, Int) {
  with World = TripleBuffer.new(List.filled(first_size, u8(1)), item_bytes: 1) {
    var writer = Writer.open(World), reader = Reader.open(World)
    reader.refresh(World)
    match growth {
      :batches => append_batches(edit writer, edit reader)
      :scattered => write_scattered(edit writer, edit reader)
      :unpublished => writer.resize(64 * mib, 1)
    }

    grown = memory_in_use()
    writer.resize(batch_size, 0)
    for _ in 0..4 {
      writer.publish(World)
      reader.refresh(World)
    }

    shrunk = settled_memory()
    if reader.items() != writer.items() { fail Broken { rule: "a move lost items" } }
    (grown, shrunk)
  }
}

fn check_that_memory_comes_back(first_size: Size, growth: Growth) {
  (grown, shrunk) = grow_and_shrink(first_size, growth)

  // What the buffer held is measured by what dropping it has freed.
  dropped = settled_memory()
  if grown - dropped < 63 * mib { fail Broken { rule: "the state wasn't measured" } }
  if shrunk - dropped >= mib { fail Broken { rule: "{growth}: memory wasn't given back" } }
}

fn main() {
  check_that_memory_comes_back(0, :batches)
  check_that_memory_comes_back(64 * mib, :scattered)
  check_that_memory_comes_back(batch_size, :unpublished)
}
