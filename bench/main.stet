// Times each call on bytes, beside the full copy that a plain triple buffer makes for each version.
import clock { FineClock }
import random
import triplebuffer { Reader, TripleBuffer, Writer }

locked port World = TripleBuffer<u8>

const rounds = 15

fn nanos_of(work: fn()) -> Int {
  start = FineClock.nanos()
  work()
  FineClock.nanos() - start
}

fn median_micros(nanos: [Int]) -> Text {
  (F64(nanos.sorted()[nanos.size / 2]) / 1000.0).to_fixed(1).pad_start(12)
}

// Each version has `write_count` scattered writes of 8 bytes. The reader looks at every version, so
// each recycled copy has missed two.
fn time_writes(edit writer: Writer<u8>, edit reader: Reader<u8>, write_count: Size) {
  var rng = random.new(u64(write_count))
  var writes = List<Int>(), publishes = List<Int>(), refreshes = List<Int>(), how = ""
  for round in 0..rounds {
    starts = List.filled_by(write_count, _ => rng.below(writer.items().size / 8) * 8)
    writes.push(nanos_of(() => {
      for start in starts { writer.write(start, u64(round).le_bytes()) }
    }))

    publishes.push(nanos_of(() => { how = "{writer.publish(World)}" }))
    refreshes.push(nanos_of(() => reader.refresh(World)))
  }

  times = median_micros(writes) + median_micros(publishes) + median_micros(refreshes)
  Console.print("{write_count.with_commas().pad_start(12)}{times}  {how}")
}

fn time_full_copy(size: Size) -> Text {
  var to = List.filled(size, u8(1)), from = List.filled(size, u8(2))
  median_micros(List.filled_by(rounds, round => {
    from[round] = to[size - 1 - round]
    nanos_of(() => to.copy_from(from))
  }))
}

fn main() {
  for size in [1 << 20, 64 << 20, 1 << 30] {
    Console.print("{size >> 20} MiB, of which a full copy takes {time_full_copy(size).trim()} us")
    Console.print("      writes  writing us  publish us  refresh us")
    with World = TripleBuffer.new(List.filled(size, u8(1)), item_bytes: 1) {
      var writer = Writer.open(World), reader = Reader.open(World)
      for write_count in [1, 100, size >> 12, size >> 9, size >> 7] {
        time_writes(edit writer, edit reader, write_count)
      }
    }
  }
}
