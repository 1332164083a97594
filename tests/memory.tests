// No proof can tell whether a frame was moved or copied, so this counts what each call allocates.
import sim
import triplebuffer { Reader, TripleBuffer, Writer }

locked port World = TripleBuffer<u8>

const size = 1 << 14

type Step = set(u8) | fill | publish | refresh

test "no call makes a new copy of the state, in any order of calls" (steps: List<Step>) {
  with World = TripleBuffer.new(List.filled(size, u8(0)), item_bytes: 1) {
    var writer = Writer.open(World), reader = Reader.open(World)
    for step in steps {
      allocated = sim.bytes_allocated(() => match step {
        :set(block) => writer.set(Int(block) * 64, 1)
        :fill => writer.range_to_edit(0, size).fill(2)
        :publish => _ = writer.publish(World)
        :refresh => reader.refresh(World)
      })

      expect allocated < size
    }
  }
}

fn show(edit writer: Writer<u8>, edit reader: Reader<u8>) {
  writer.publish(World)
  reader.refresh(World)
}

test "many small appends allocate in proportion to what they add" {
  with World = TripleBuffer.new(List<u8>(), item_bytes: 1) {
    var writer = Writer.open(World)
    writer.append([1])  // This makes the record of changes.
    allocated = List.filled_by(size - 1, _ => sim.bytes_allocated(() => writer.append([1])))
    expect allocated.sum() <= 2 * size

    // A move is only charged for the room that it adds, so the moves are counted too.
    expect allocated.count(byte_count => byte_count > 0) <= size.bit_width()
  }
}

// The sizes are about a room's edge and a quarter of it, or as far apart as a room allows.
test "going back and forth between two sizes doesn't keep moving a copy" {
  large = 8 * size
  (one, other) = each((large, large + 1), (large / 4 - 1, large / 4), (large / 4, large))
  with World = TripleBuffer.new(List.filled(large, u8(0)), item_bytes: 1) {
    var writer = Writer.open(World), reader = Reader.open(World)
    for round in 0..24 {
      allocated = sim.bytes_allocated(() => {
        writer.resize(if round % 2 == 0 { one } else { other }, 1)
        show(edit writer, edit reader)
      })

      // By then, each of the three copies has been recycled at both sizes.
      if round >= 6 { expect allocated < size }
    }
  }
}

test "emptying the state and filling it again within a version moves nothing" {
  with World = TripleBuffer.new(List.filled(size, u8(0)), item_bytes: 1) {
    var writer = Writer.open(World), reader = Reader.open(World)
    allocated = sim.bytes_allocated(() => {
      writer.resize(0, 1)
      writer.resize(size, 1)
      show(edit writer, edit reader)
    })

    expect allocated < size
  }
}
