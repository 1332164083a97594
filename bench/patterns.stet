// Times ways of writing that the grid benchmark doesn't use, so that tuning for it can't slow them
// unnoticed. Each time is for one write, with its share of a publish and a refresh.
import clock { FineClock }
import random
import triplebuffer { BlockSize, Reader, TripleBuffer, Writer }

locked port World = TripleBuffer<F32>

const size = 1 << 24

data Shape { size: Size, block_size: BlockSize, write_count: Size }

fn time(name: Str, shape: Shape, write: fn(edit Writer<F32>, Int)) {
  with World = TripleBuffer.new(List.filled(shape.size, F32(1)), 4, shape.block_size) {
    var writer = Writer.open(World), reader = Reader.open(World)
    version_count = max(100_000 / shape.write_count, 2)
    rounds = List.filled_by(11, _ => {
      start = FineClock.nanos()
      for _ in 0..version_count {
        for n in 0..shape.write_count { write(edit writer, n) }
        writer.publish(World)
        reader.refresh(World)
      }

      F64(FineClock.nanos() - start) / F64(version_count * shape.write_count)
    })

    Console.print("  {name.pad_end(16)}{rounds.sorted_by(nanos => nanos)[5].to_fixed(1)} ns")
  }
}

fn main() {
  large = Shape { size, block_size: 16, write_count: 1 << 18 }
  sparse = Shape { ..large, write_count: 2000 }
  var rng = random.new(1)
  time(
    "tiny_state",
    Shape { size: 10, block_size: 16, write_count: 1 },
    (edit writer, n) => writer.set(n, 2.0),
  )
  time(
    "few_writes",
    Shape { ..large, write_count: 10 },
    (edit writer, _) => writer.set(rng.below(size), 2.0),
  )
  time("backward", large, (edit writer, n) => writer.set(size - 1 - n, 2.0))
  time("two_runs", large, (edit writer, n) => writer.set(n / 2 + n % 2 * (size / 2), 2.0))
  time("same_item", large, (edit writer, n) => writer.set(7, F32(n)))
  time("columns", large, (edit writer, n) => writer.set(n % 4096 * 4096 + n / 4096, 2.0))
  time("pairs", sparse, (edit writer, _) => writer.write(rng.below(size - 1), [2.0, 3.0]))
  time(
    "exact",
    Shape { ..sparse, block_size: 1 },
    (edit writer, _) => writer.set(rng.below(size), 2.0),
  )
  time(
    "big_blocks",
    Shape { ..sparse, block_size: 1024 },
    (edit writer, _) => writer.set(rng.below(size), 2.0),
  )
}
