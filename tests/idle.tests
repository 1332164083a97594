// Examples of a buffer that skips idle publishes.
import sim
import tasks
import triplebuffer { Reader, Transfer, TripleBuffer, Writer }
import ./helpers { look, open_reader }

locked port World = TripleBuffer<u8>
locked port OtherWorld = TripleBuffer<u8>

fn sevens(count: Size = 4096) -> List<u8> { List.filled(count, u8(7)) }

fn skipping_buffer(size: Size = 4096) -> TripleBuffer<u8> {
  TripleBuffer.new(sevens(size), item_bytes: 1, block_size: 64, skip_idle_publishes: true)
}

test "every publish before the first write is skipped, even of an empty state" {
  with World = skipping_buffer(each(4096, 0)) {
    var writer = Writer.open(World), reader = open_reader(World)
    for _ in 0..3 { expect writer.publish(World) == :skipped }
    expect look(edit reader, World).is_empty() and reader.version() == 0
  }
}

test "skipped publishes don't hide a version that the reader hasn't seen" {
  with World = skipping_buffer() {
    var writer = Writer.open(World), reader = open_reader(World)
    writer.set(10, 1)
    expect writer.publish(World) == :patched(64)
    for _ in 0..2 { expect writer.publish(World) == :skipped }
    expect look(edit reader, World) == [(0, 64)] and reader.version() == 1
    expect writer.publish(World) == :skipped
    expect look(edit reader, World).is_empty() and reader.version() == 1
  }
}

test "after a skipped publish, the next still sends the recycled copy all that it missed" {
  with World = skipping_buffer() {
    var writer = Writer.open(World), reader = open_reader(World)
    writer.set(10, 1)
    expect writer.publish(World) == :patched(64)
    reader.refresh(World)
    expect writer.publish(World) == :skipped
    writer.set(2010, 2)
    expect writer.publish(World) == :patched(128)
    expect look(edit reader, World) == [(1984, 2048)] and reader.version() == 2
    expect reader.items() == sevens(10) + [1] + sevens(1999) + [2] + sevens(2085)
    expect writer.items() == reader.items()
  }
}

test "a write counts even if it changes no value, or a write of no items follows it" {
  with World = skipping_buffer() {
    var writer = Writer.open(World), reader = open_reader(World)
    match each(0, 1, 2) {
      0 => writer.set(10, 7)
      1 => writer.write(10, [7])
      else => _ = writer.range_to_edit(10, 11)
    }

    if each(false, true) { writer.write(each(0, 10, 11, 100), []) }
    expect writer.publish(World) == :patched(64)
    expect look(edit reader, World) == [(0, 64)] and reader.version() == 1
  }
}

test "calls that write and drop no items don't count, and appended items do" {
  with World = skipping_buffer() {
    var writer = Writer.open(World), reader = open_reader(World)
    writer.write(100, [])
    writer.append([])
    expect writer.publish(World) == :skipped
    writer.append(sevens(100))
    expect writer.publish(World) == :patched(100)
    expect writer.publish(World) == :skipped
    expect look(edit reader, World) == [(4096, 4196)]
    expect reader.version() == 1 and reader.items().size == 4196

    writer.range_to_edit(200, 200).fill(1)
    writer.resize(4196, 1)
    expect writer.publish(World) == :skipped
  }
}

test "the first look covers everything after a skipped publish" {
  with World = skipping_buffer() {
    var writer = Writer.open(World), reader = Reader.open(World)
    expect writer.publish(World) == :skipped
    expect look(edit reader, World) == [(0, 4096)] and reader.version() == 0
  }
}

test "a buffer that wasn't asked to skip makes a version for every publish" {
  with World = TripleBuffer.new(sevens(), item_bytes: 1, block_size: 64) {
    var writer = Writer.open(World), reader = open_reader(World)
    for _ in 0..3 { expect writer.publish(World) == :patched(0) }
    expect look(edit reader, World).is_empty() and reader.version() == 3
  }
}

test "a state that has only shrunk is published, though nothing was written" {
  with World = skipping_buffer() {
    var writer = Writer.open(World), reader = open_reader(World)
    for index, size in [4095, 2000] {
      if size == 4095 { writer.remove(size) } else { writer.resize(size, 0) }
      expect writer.publish(World) == :patched(0)
      expect writer.publish(World) == :skipped
      expect look(edit reader, World).is_empty() and reader.items() == sevens(size)
      expect reader.version() == index + 1
    }
  }
}

test "the first publish after a write isn't skipped, even if the written items were dropped" {
  with World = skipping_buffer() {
    var writer = Writer.open(World), reader = open_reader(World)
    writer.append([1])
    if each(false, true) { writer.remove(4096) } else { writer.resize(4096, 0) }
    writer.resize(4096, 0)  // This drops nothing, and mustn't undo the drop before it.
    expect writer.publish(World) == :patched(0)
    expect writer.publish(World) == :skipped
    expect look(edit reader, World).is_empty()
      and reader.version() == 1
      and reader.items() == sevens()
  }
}

test "a skipped publish allocates nothing, even inside tasks.isolated" {
  with World = skipping_buffer() {
    tasks.isolated(() => {
      var writer = Writer.open(World)
      writer.set(10, 1)
      expect writer.publish(World) == :patched(64)
      var transfer = Transfer.copied_whole
      expect sim.bytes_allocated(() => { transfer = writer.publish(World) }) == 0
      expect transfer == :skipped
    })
  }
}

test "a state that has shrunk to under a quarter makes versions until all three copies follow" {
  sizes: List<Size> = each([1000, 0], [0])
  with World = skipping_buffer() {
    var writer = Writer.open(World), reader = open_reader(World)
    for index, size in sizes {
      writer.resize(size, 0)
      for round in 1..=3 {
        expect writer.publish(World) == if size == 0 { :copied_whole } else { :patched(0) }

        // The last copy has just followed, so the skip needn't wait for the reader.
        if round == 3 { expect writer.publish(World) == :skipped }
        expect look(edit reader, World).is_empty()
        expect reader.version() == 3 * index + round and reader.items() == sevens(size)
      }

      expect writer.publish(World) == :skipped
      expect look(edit reader, World).is_empty() and reader.version() == 3 * index + 3
    }
  }
}

test "a state that has shrunk to exactly a quarter makes just one version" {
  with World = skipping_buffer() {
    var writer = Writer.open(World), reader = open_reader(World)
    writer.resize(1024, 0)
    expect writer.publish(World) == :patched(0)
    expect look(edit reader, World).is_empty() and reader.version() == 1
    for _ in 0..2 { expect writer.publish(World) == :skipped }
  }
}

test "no publish is skipped until the reader hands back its large copy" {
  with World = skipping_buffer() {
    var writer = Writer.open(World), reader = open_reader(World)
    writer.resize(1000, 0)
    for _ in 0..5 { expect writer.publish(World) == :patched(0) }
    expect look(edit reader, World).is_empty() and reader.version() == 5
    expect writer.publish(World) == :patched(0)
    expect writer.publish(World) == :skipped
    expect look(edit reader, World).is_empty() and reader.version() == 6
  }
}

test "room that the draft took and never published is given back too" {
  with World = skipping_buffer() {
    var writer = Writer.open(World), reader = open_reader(World)
    writer.resize(20_000, 0)
    writer.resize(4096, 0)
    for _ in 0..2 { expect writer.publish(World) == :patched(0) }
    expect writer.publish(World) == :skipped
    expect look(edit reader, World).is_empty() and reader.version() == 2
    expect writer.publish(World) == :skipped
  }
}

test "removing the last item and appending it again is published, though nothing differs" {
  with World = skipping_buffer() {
    var writer = Writer.open(World), reader = open_reader(World)
    writer.remove(4095)
    writer.append([7])
    expect writer.publish(World) == :patched(64)
    expect writer.publish(World) == :skipped
    expect look(edit reader, World) == [(4032, 4096)] and reader.version() == 1
  }
}

test "no publish is skipped while the large copy belongs to a reader that isn't open yet" {
  with World = skipping_buffer() {
    var writer = Writer.open(World)
    writer.resize(1000, 0)
    for _ in 0..10 { expect writer.publish(World) == :patched(0) }
    var reader = Reader.open(World)
    expect look(edit reader, World) == [(0, 1000)] and reader.version() == 10
    expect writer.publish(World) == :patched(0)
    expect writer.publish(World) == :skipped
  }
}

test "a state that grows back to a quarter of the room has no more to give back" {
  with World = skipping_buffer() {
    var writer = Writer.open(World), reader = open_reader(World)
    writer.resize(1000, 0)
    writer.publish(World)
    reader.refresh(World)
    writer.resize(1024, 0)
    expect writer.publish(World) == :patched(64)
    expect writer.publish(World) == :skipped
    expect look(edit reader, World) == [(960, 1024)] and reader.version() == 2
  }
}

test "a version with a write counts as one of the three that give back room" {
  with World = skipping_buffer() {
    var writer = Writer.open(World), reader = open_reader(World)
    writer.resize(1000, 0)
    writer.publish(World)
    reader.refresh(World)
    writer.set(10, 1)
    expect writer.publish(World) == :patched(64)
    expect look(edit reader, World) == [(0, 64)] and reader.version() == 2
    expect writer.publish(World) == :patched(64)
    expect look(edit reader, World).is_empty() and reader.version() == 3
    expect writer.publish(World) == :skipped
  }
}

test "room for even one item is too much for an empty state" {
  with World = skipping_buffer(0) {
    var writer = Writer.open(World), reader = open_reader(World)
    writer.append([1])
    expect writer.publish(World) == :copied_whole
    expect writer.publish(World) == :skipped
    expect look(edit reader, World) == [(0, 1)] and reader.version() == 1
    writer.remove(0)
    for _ in 0..3 {
      expect writer.publish(World) == :copied_whole
      reader.refresh(World)
    }

    expect reader.version() == 4 and reader.items().is_empty()
    expect writer.publish(World) == :skipped
  }
}

test "another buffer's port is only noticed by a publish that isn't skipped" {
  sim.allow_panics(1)
  has_write = each(false, true)
  with World = skipping_buffer(), OtherWorld = skipping_buffer() {
    _ = open_reader(World)
    has_panicked = tasks.isolated(() => {
      var writer = Writer.open(World)
      expect writer.publish(OtherWorld) == :skipped
      if has_write { writer.set(0, 1) }
      writer.publish(OtherWorld)
      false
    }) catch tasks.StopReport(_) {
      true
    }

    expect has_panicked == has_write
  }
}
