// Checks that the memory for the reader's ranges follows their number, and seldom moves.
import runtime
import sim
import tasks
import triplebuffer { Range, Reader, TripleBuffer, Writer }

locked port World = TripleBuffer<u8>

const size = 2048
const range_bytes = 16

// Scaling a drawn number down makes looks that are far apart in size as likely as close ones.
data Look { most: Int where 0 <= it <= size / 2, halvings: Int where 0 <= it <= 10 }

fn Look.range_count(self) -> Size { @most >> @halvings }

fn exact_buffer() -> TripleBuffer<u8> {
  TripleBuffer.new(List.filled(size, u8(0)), item_bytes: 1, block_size: 1)
}

// With no ranges to show, it publishes nothing, so the next refresh finds no new version.
fn publish_ranges(edit writer: Writer<u8>, count: Size) {
  for n in 0..count { writer.set(2 * n, 1) }
  if count > 0 { writer.publish(World) }
}

fn show_ranges(edit writer: Writer<u8>, edit reader: Reader<u8>, count: Size) {
  publish_ranges(edit writer, count)
  reader.refresh(World)
  expect reader.changes() == List.filled_by(count, n => Range { start: 2 * n, end: 2 * n + 1 })
}

// Returns how many bytes a buffer holds after some looks, and then 100 with `last_count` ranges.
fn bytes_held(looks: [Look], last_count: Size) -> Int {
  with World = exact_buffer() {
    tasks.isolated(limits: tasks.Limits { memory: 1 << 30 }, () => {
      var writer = Writer.open(World), reader = Reader.open(World)
      reader.refresh(World)

      // A copy only counts toward this task's memory once it has been recycled here.
      for _ in 0..3 { show_ranges(edit writer, edit reader, 1) }
      for look in looks { show_ranges(edit writer, edit reader, look.range_count()) }
      for _ in 0..100 { show_ranges(edit writer, edit reader, last_count) }
      left = runtime.read(:memory_left) else panic("there's no limit on memory")
      expect reader.items() == writer.items()
      (1 << 30) - left
    })
  }
}

test "after 100 looks, the reader has room for at most four times their ranges" (
  looks: List<Look>,
  last: Look,
) {
  count = last.range_count()
  expect bytes_held(looks, count) - bytes_held([], 0) <= 4 * count * range_bytes
}

test "looks that alternate between many ranges and none don't keep moving the list" {
  (many, idle_looks) = (each(513, 1024), each(1, 99))
  with World = exact_buffer() {
    var writer = Writer.open(World), reader = Reader.open(World), allocated = List<Int>()
    reader.refresh(World)
    for _ in 0..300 / (1 + idle_looks) {
      publish_ranges(edit writer, many)
      for _ in 0..=idle_looks {
        allocated.push(sim.bytes_allocated(() => reader.refresh(World)))
      }
    }

    // Only the first look has to grow the list.
    expect allocated[0] > many and allocated[1..].all(bytes => bytes < many)
  }
}
