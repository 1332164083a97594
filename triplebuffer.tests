import sim
import tasks

locked port World = TripleBuffer<u8>
locked port OtherWorld = TripleBuffer<u8>

fn zeros(size: Size, block_size: BlockSize = 1) -> TripleBuffer<u8> {
  TripleBuffer.new(List.filled(size, u8(0)), item_bytes: 1, block_size: block_size)
}

test "the reader sees a write only once it's published and the reader has refreshed" {
  with World = zeros(3) {
    var writer = Writer.open(World), reader = Reader.open(World)
    writer.set(1, 7)
    reader.refresh(World)
    expect writer.items() == [0, 7, 0] and reader.items() == [0, 0, 0] and reader.version() == 0

    writer.publish(World)
    expect reader.items() == [0, 0, 0]
    reader.refresh(World)
    expect reader.items() == [0, 7, 0] and reader.version() == 1
  }
}

test "the reader skips to the newest version, and stays there" {
  with World = zeros(5) {
    var writer = Writer.open(World), reader = Reader.open(World)
    for at in 0..4 {
      writer.write(at, [1, 2])
      writer.publish(World)
    }

    for _ in 0..3 {
      reader.refresh(World)
      expect reader.items() == [1, 1, 1, 1, 2] and reader.version() == 4
    }
  }
}

test "each side can be opened only once" {
  with World = zeros(1) {
    _ = Writer.open(World)
    _ = Reader.open(World)
    expect Writer.open(World) fails :writer
    expect Reader.open(World) fails :reader
  }

  expect "{AlreadyOpen.reader}" == "the triple buffer's reader has already been opened"
}

test "using another buffer's port panics, and leaves that buffer as it was" {
  sim.allow_panics(2)
  with World = zeros(1), OtherWorld = zeros(1) {
    var other_writer = Writer.open(OtherWorld), other_reader = Reader.open(OtherWorld)
    other_writer.set(0, 9)
    other_writer.publish(OtherWorld)

    expect tasks.isolated(() => {
      var writer = Writer.open(World)
      writer.publish(OtherWorld)
    }) fails tasks.StopReport(_)

    expect tasks.isolated(() => {
      var reader = Reader.open(World)
      reader.refresh(OtherWorld)
    }) fails tasks.StopReport(_)

    other_reader.refresh(OtherWorld)
    expect other_reader.items() == [9]
  }
}
