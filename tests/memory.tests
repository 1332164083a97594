// No proof can tell whether a frame was moved or copied, so this counts what each call allocates.
import sim
import triplebuffer { Reader, TripleBuffer, Writer }

locked port World = TripleBuffer<u8>

const size = 1 << 14

type Step = set(u8) | fill | publish | refresh

test "no call makes a new copy of the state, in any order of calls" (steps: List<Step>) {
  with World = TripleBuffer.new(List.filled(size, u8(0)), item_bytes: 1) {
    var writer = Writer.open(World), reader = Reader.open(World)
    for step in steps {
      allocated = sim.bytes_allocated(() => match step {
        :set(block) => writer.set(Int(block) * 64, 1)
        :fill => writer.range_to_edit(0, size).fill(2)
        :publish => _ = writer.publish(World)
        :refresh => reader.refresh(World)
      })

      expect allocated < size
    }
  }
}
