import cores
import sim
import tasks
import ./tests/helpers { look }

locked port World = TripleBuffer<u8>
locked port OtherWorld = TripleBuffer<u8>

fn zeros(size: Size, block_size: BlockSize = 1) -> TripleBuffer<u8> {
  TripleBuffer.new(List.filled(size, u8(0)), item_bytes: 1, block_size: block_size)
}

test "the reader sees a write only once it's published and the reader has refreshed" {
  with World = zeros(3) {
    var writer = Writer.open(World), reader = Reader.open(World)
    writer.set(1, 7)
    reader.refresh(World)
    expect writer.items() == [0, 7, 0] and reader.items() == [0, 0, 0] and reader.version() == 0

    writer.publish(World)
    expect reader.items() == [0, 0, 0]
    reader.refresh(World)
    expect reader.items() == [0, 7, 0] and reader.version() == 1
  }
}

test "the reader goes straight to the newest version, and stays there" {
  with World = zeros(5) {
    var writer = Writer.open(World), reader = Reader.open(World)
    for at in 0..4 {
      writer.write(at, [1, 2])
      writer.publish(World)
    }

    for _ in 0..3 {
      reader.refresh(World)
      expect reader.items() == [1, 1, 1, 1, 2] and reader.version() == 4
    }
  }
}

test "each side can be opened only once" {
  with World = zeros(1) {
    _ = Writer.open(World)
    _ = Reader.open(World)
    expect Writer.open(World) fails :writer
    expect Reader.open(World) fails :reader
  }

  expect "{AlreadyOpen.reader}" == "the triple buffer's reader has already been opened"
}

test "using another buffer's port panics, and leaves that buffer as it was" {
  sim.allow_panics(2)
  with World = zeros(1), OtherWorld = zeros(1) {
    var other_writer = Writer.open(OtherWorld), other_reader = Reader.open(OtherWorld)
    other_writer.set(0, 9)
    other_writer.publish(OtherWorld)

    expect tasks.isolated(() => {
      var writer = Writer.open(World)
      writer.publish(OtherWorld)
    }) fails tasks.StopReport(_)

    expect tasks.isolated(() => {
      var reader = Reader.open(World)
      reader.refresh(OtherWorld)
    }) fails tasks.StopReport(_)

    other_reader.refresh(OtherWorld)
    expect other_reader.items() == [9]
  }
}

test "the first look reports everything, and a look with nothing new reports nothing" {
  with World = zeros(8) {
    var writer = Writer.open(World), reader = Reader.open(World)
    for _ in 0..each(0, 1, 2) {
      writer.set(3, 1)
      writer.publish(World)
    }

    expect look(edit reader, World) == [(0, 8)]
    reader.refresh(World)
    expect reader.changes().is_empty()
  }
}

test "a reader that stalls for thousands of versions is told of just what they changed" {
  with World = zeros(10_000) {
    var writer = Writer.open(World), reader = Reader.open(World)
    writer.set(0, 1)
    writer.publish(World)
    reader.refresh(World)
    for at in 2000..7000 {
      writer.set(at, 1)
      writer.publish(World)
    }

    expect look(edit reader, World) == [(2000, 7000)] and reader.items() == writer.items()
  }
}

test "a run of writes that goes on after a publish is split between the two versions" {
  with World = zeros(9) {
    var writer = Writer.open(World), reader = Reader.open(World)
    reader.refresh(World)
    for start in [0, 3, 6, 0] {
      for at in start..start + 3 { writer.set(at, 1) }
      expect writer.range_to_edit(start + 3, start + 3).is_empty()
      writer.publish(World)
      expect look(edit reader, World) == [(start, start + 3)]
    }
  }
}

test "an empty state has versions, and no ranges" {
  with World = zeros(0) {
    var writer = Writer.open(World), reader = Reader.open(World)
    for version in 1..=3 {
      writer.write(0, [])
      writer.publish(World)
      reader.refresh(World)
      expect reader.version() == version and reader.changes().is_empty()
    }
  }
}

test "a buffer works with the smallest and the largest sizes of item and block" {
  initial = List.filled(each(0, 1, 65), u8(7))
  with World = TripleBuffer.new(initial, each(1, 1 << 56), 1 << each(0, 56)) {
    var writer = Writer.open(World), reader = Reader.open(World)
    for edit item in writer.range_to_edit(0, initial.size) { item += 1 }
    writer.publish(World)
    reader.refresh(World)
    expect reader.items() == List.filled(initial.size, u8(8)) and writer.items() == reader.items()
  }
}

data Particle { x: F32, y: F32, z: F32 }
locked port Particles = TripleBuffer<Particle>

test "a block is by default the largest power of two of items that fits in a cache line" {
  (item_bytes, block) = each((1, (64, 128)), (12, (68, 72)), (64, (70, 71)), (500, (70, 71)))
  still = Particle { x: 0.0, y: 0.0, z: 0.0 }
  with Particles = TripleBuffer.new(List.filled(200, still), item_bytes) {
    var writer = Writer.open(Particles), reader = Reader.open(Particles)
    reader.refresh(Particles)
    writer.range_to_edit(70, 71)[0].y = 1.5
    writer.publish(Particles)
    expect look(edit reader, Particles) == [block] and reader.items()[70].y == 1.5
  }
}

test "a recycled copy is sent what it missed, until a full copy is cheaper" {
  with World = zeros(10_000) {
    var writer = Writer.open(World), reader = Reader.open(World)
    writer.set(0, 1)
    expect writer.publish(World) == :patched(1)
    writer.range_to_edit(100, 110).fill(2)
    expect writer.publish(World) == :patched(10)

    // The reader hands back version 0, which has missed all three.
    reader.refresh(World)
    writer.range_to_edit(200, 300).fill(3)
    expect writer.publish(World) == :patched(111)

    // Half of the state is untouched, and a full copy doesn't make the reader redraw it.
    reader.refresh(World)
    for at in 0..10_000 by 2 { writer.set(at, 4) }
    expect writer.publish(World) == :copied_whole
    reader.refresh(World)
    expect reader.changes().size == 5000 and reader.items() == writer.items()
  }
}

test "a write outside the state panics, even within the last block" {
  sim.allow_panics(1)
  call = each(0, 1, 2, 3)
  with World = zeros(10, block_size: 64) {
    expect tasks.isolated(() => {
      var writer = Writer.open(World)
      match call {
        0 => writer.set(10, 1)
        1 => writer.write(9, [1, 2])
        2 => writer.set(-1, 1)
        else => writer.range_to_edit(5, 11).fill(1)
      }
    }) fails tasks.StopReport(_)
  }
}

test "a dropped writer's unpublished writes are lost, and the reader carries on" {
  with World = zeros(3) {
    var reader = Reader.open(World)
    reader.refresh(World)
    publish_one_write_of_two()
    expect look(edit reader, World) == [(0, 1)] and reader.items() == [1, 0, 0]
    reader.refresh(World)
    expect reader.items() == [1, 0, 0] and reader.version() == 1
  }
}

fn publish_one_write_of_two() {
  var writer = Writer.open(World)
  writer.set(0, 1)
  writer.publish(World)
  writer.set(2, 9)
}

test "the writer carries on after the reader is dropped" {
  with World = zeros(1000) {
    var writer = Writer.open(World)
    writer.set(0, 1)
    writer.publish(World)
    look_once()

    // The first of these recycles version 0, which the reader handed back.
    for at in 1..4 {
      writer.set(at, 1)
      expect writer.publish(World) == :patched(if at == 1 { 2 } else { 1 })
    }

    expect writer.items() == List.filled_by(1000, at => u8(at < 4))
  }
}

fn look_once() {
  var reader = Reader.open(World)
  reader.refresh(World)
}

test "the results are the same inside tasks.isolated, where a publish copies the state" {
  with World = zeros(1000) {
    var reader = Reader.open(World)
    reader.refresh(World)
    transfers = tasks.isolated(() => {
      var writer = Writer.open(World), done = List<Transfer>()
      for at in 0..3 {
        writer.set(at * 2, 1)
        done.push(writer.publish(World))
      }

      done
    })

    expect transfers == [:patched(1), :patched(1), :patched(1)]
    expect look(edit reader, World) == [(0, 1), (2, 3), (4, 5)]
    expect reader.items() == List.filled_by(1000, at => u8(at is 0 | 2 | 4))
  }
}

const nan_bits: u32 = 0x7fc0_0000  // Stet has only this one NaN.

// The promises are proved for bytes, where equal items have the same bits. Floats needn't.
test "floats arrive bit for bit, even a NaN and the sign of a zero" {
  item_bytes = each(12, 1 << 20)  // One leads to full copies, and the other to patches.
  bits: [u32; 4] = [nan_bits, 0x8000_0000, 0xff80_0000, 1]
  initial = List.filled(5, Particle { x: 0.0, y: F32.from_bits(nan_bits), z: 0.0 })
  with Particles = TripleBuffer.new(initial, item_bytes, block_size: 1) {
    var writer = Writer.open(Particles), reader = Reader.open(Particles)
    reader.refresh(Particles)
    for at, pattern in bits {
      writer.range_to_edit(at, at + 1)[0].x = F32.from_bits(pattern)
      expect (writer.publish(Particles) is :copied_whole) == (item_bytes == 12)
      expect look(edit reader, Particles) == [(at, at + 1)]
      for index, particle in reader.items() {
        expect particle.x.bits() == if index <= at { bits[index] } else { 0 }
        expect particle.y.bits() == nan_bits
      }
    }
  }
}

// Nothing can be measured inside a lock, so this makes the call that a refresh makes there.
test "what a refresh does under the lock allocates nothing on a plain thread, whatever the size" {
  _ = cores.map([0, 10, 1000], size => {
    var buffer = zeros(100)
    id = buffer.id
    var newer = Frozen.of(Frame.first_draft(List.filled(size, u8(1)), 0, 1))
    expect buffer.swap_for_spare(id, edit newer)

    // The first call swaps, and the second finds nothing new.
    for _ in 0..2 {
      var held: Frozen<Frame<u8>>? = none
      expect sim.bytes_allocated(() => { held = buffer.hold_newest(id) }) == 0
      expect held is some(frame) and frame.items().size == size
    }

    size
  })
}
