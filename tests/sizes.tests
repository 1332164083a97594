// Examples of a state that grows and shrinks.
import sim
import tasks
import triplebuffer { BlockSize, Reader, TripleBuffer, Writer }
import ./helpers { look, open_reader }

locked port World = TripleBuffer<u8>

fn bytes_of(count: Size, value: u8) -> List<u8> { List.filled(count, value) }

fn buffer_of(initial: [u8], block_size: BlockSize = 64) -> TripleBuffer<u8> {
  TripleBuffer.new(initial, item_bytes: 1, block_size: block_size)
}

test "the reader's size changes only at a refresh that follows a publish" {
  with World = buffer_of([1, 2, 3], block_size: 1) {
    var writer = Writer.open(World), reader = open_reader(World)
    writer.append([4, 5])
    expect writer.items() == [1, 2, 3, 4, 5]
    expect look(edit reader, World).is_empty() and reader.items() == [1, 2, 3]
    writer.publish(World)
    expect reader.items() == [1, 2, 3]
    expect look(edit reader, World) == [(3, 5)] and reader.items() == [1, 2, 3, 4, 5]
  }
}

test "removing moves the last item into the gap, and removing the last writes nothing" {
  with World = buffer_of([10, 20, 30, 40, 50], block_size: 1) {
    var writer = Writer.open(World), reader = open_reader(World)
    expect writer.remove(1) == 20
    writer.publish(World)
    expect look(edit reader, World) == [(1, 2)] and reader.items() == [10, 50, 30, 40]
    expect writer.remove(3) == 40
    writer.publish(World)
    expect look(edit reader, World).is_empty() and reader.items() == [10, 50, 30]
  }
}

test "appended items are patched and reported in whole blocks" {
  with World = buffer_of(bytes_of(4096, 7)) {
    var writer = Writer.open(World), reader = open_reader(World)
    writer.append(bytes_of(100, 1))
    expect writer.publish(World) == :patched(100)
    expect look(edit reader, World) == [(4096, 4196)]
    writer.append(bytes_of(100, 2))
    expect writer.publish(World) == :patched(200)
    expect look(edit reader, World) == [(4160, 4296)]
  }
}

test "dropped items don't show again when the state grows back, in two versions or in one" {
  version_count = each(2, 1)
  with World = buffer_of(bytes_of(4096, 7)) {
    var writer = Writer.open(World), reader = open_reader(World)
    writer.resize(1000, 1)
    if version_count == 2 { expect writer.publish(World) == :patched(0) }
    writer.resize(4096, 0)
    expect writer.publish(World) == :patched(3136)
    expect look(edit reader, World) == [(960, 4096)] and reader.version() == version_count
    expect reader.items() == bytes_of(1000, 7) + bytes_of(3096, 0)
    expect writer.items() == reader.items()
  }
}

test "a write to an item that's dropped later still counts for what's left of its block" {
  with World = buffer_of(bytes_of(4096, 7)) {
    var writer = Writer.open(World), reader = open_reader(World)
    for at in [10, 2010, 4000] { writer.set(at, 1) }
    expect writer.publish(World) == :patched(192)
    writer.resize(2000, 0)
    expect writer.publish(World) == :patched(0)
    expect look(edit reader, World) == [(0, 64), (1984, 2000)] and reader.items().size == 2000
    expect writer.publish(World) == :patched(80)

    // Here the write is dropped before it's published.
    writer.set(1999, 1)
    writer.resize(1990, 0)
    writer.publish(World)
    expect look(edit reader, World) == [(1984, 1990)]
  }
}

test "a state can start empty, and end empty" {
  with World = buffer_of([]) {
    var writer = Writer.open(World), reader = open_reader(World)
    writer.resize(100_000, 9)
    expect writer.publish(World) == :copied_whole
    expect look(edit reader, World) == [(0, 100_000)] and reader.items() == bytes_of(100_000, 9)
    writer.resize(0, 9)
    writer.publish(World)
    expect look(edit reader, World).is_empty()
      and reader.items().is_empty()
      and reader.version() == 2
  }
}

test "the first look covers the state at its size then" {
  size = each(3, 300)
  with World = buffer_of(bytes_of(100, 7)) {
    var writer = Writer.open(World), reader = Reader.open(World)
    writer.resize(size, 0)
    writer.publish(World)
    expect reader.items().size == 100
    expect look(edit reader, World) == [(0, size)]
  }
}

test "a call that leaves the size as it is changes nothing" {
  with World = buffer_of(bytes_of(1000, 7)) {
    var writer = Writer.open(World), reader = open_reader(World)
    writer.resize(1000, 0)
    writer.append([])
    expect writer.publish(World) == :patched(0)
    expect look(edit reader, World).is_empty() and reader.items() == bytes_of(1000, 7)
  }
}

// Whether a call panics, on a state of ten items that has been resized.
fn panics_at_size(size: Size, call: concurrent fn(edit Writer<u8>)) -> Bool {
  with World = buffer_of(bytes_of(10, 7)) {
    tasks.isolated(() => {
      var writer = Writer.open(World)
      writer.resize(size, 0)
      call(edit writer)
      false
    }) catch tasks.StopReport(_) {
      true
    }
  }
}

test "a position is checked against the current size" {
  sim.allow_panics(7)
  expect not panics_at_size(5, (edit writer) => writer.set(4, 1))
  expect not panics_at_size(20, (edit writer) => writer.set(19, 1))
  expect panics_at_size(5, (edit writer) => writer.set(5, 1))
  expect panics_at_size(20, (edit writer) => writer.set(20, 1))
  expect panics_at_size(5, (edit writer) => writer.write(4, [1, 2]))
  expect panics_at_size(5, (edit writer) => writer.range_to_edit(0, 6).fill(1))
  expect not panics_at_size(5, (edit writer) => { writer.remove(4) })
  expect panics_at_size(5, (edit writer) => { writer.remove(5) })
  expect panics_at_size(5, (edit writer) => { writer.remove(-1) })
  expect panics_at_size(0, (edit writer) => { writer.remove(0) })
}

test "a large growth, which other cores help with, is reported like any other" {
  set_time_limit(120s)
  (kept, size) = (each(1 << 10, 3 << 20), 11 << 19)
  with World = buffer_of(bytes_of(kept, 7)) {
    var writer = Writer.open(World), reader = open_reader(World)
    writer.resize(size, 9)
    for _ in 0..2 {
      expect writer.publish(World) == :patched(size - kept)
      expect writer.items() == bytes_of(kept, 7) + bytes_of(size - kept, 9)
      reader.refresh(World)
    }
  }
}

test "the size can change inside tasks.isolated, where a publish copies the state" {
  with World = buffer_of(bytes_of(1000, 7), block_size: 1) {
    var reader = open_reader(World)
    transfers = tasks.isolated(() => {
      var writer = Writer.open(World)
      [1010, 200, 300].map(size => {
        writer.resize(size, 9)
        writer.publish(World)
      })
    })

    expect transfers == [:patched(10), :patched(0), :patched(100)]
    expect look(edit reader, World) == [(200, 300)]
    expect reader.items() == bytes_of(200, 7) + bytes_of(100, 9)
  }
}
