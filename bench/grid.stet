// Times a simulation on a grid of 8,192 by 8,192 floats. One thread publishes 5,000 versions as
// fast as it can, while another copies the changes to its own picture about 60 times a second.
import clock { FineClock }
import cores
import random
import tasks
import triplebuffer { Reader, TripleBuffer, Writer }

locked port Grid = TripleBuffer<F32>

const side = 8192
const cell_count = side * side
const square_side = 64
const run_length = 4096
const last_version = 5000

type Phase =
  | scattered_cells
  | squares_by_cell
  | squares_by_row
  | runs
  | grid_as_range
  | grid_by_cell
  | publish
  | refresh
  | redraw

// The nanoseconds that one thread has spent in each phase.
type Times { nanos: List<Int> = List.filled(Phase.all.size, 0) }

fn Times.add(edit self, phase: Phase, work: fn()) {
  start = FineClock.nanos()
  work()
  @nanos[Int(phase)] += FineClock.nanos() - start
}

fn Times.print(self) {
  for phase in Phase.all {
    nanos = @nanos[Int(phase)]
    if nanos > 0 {
      Console.print("  {phase.name.pad_end(16)}{nanos / 1_000_000} ms")
    }
  }
}

fn set_scattered_cells(edit writer: Writer<F32>, edit rng: random.Rng, count: Size, value: F32) {
  for _ in 0..count { writer.set(rng.below(cell_count), value) }
}

fn any_corner(edit rng: random.Rng) -> Size {
  rng.below(side - square_side + 1) * side + rng.below(side - square_side + 1)
}

fn update_square_by_cell(edit writer: Writer<F32>, corner: Size) {
  for y in 0..square_side {
    for x in 0..square_side {
      at = corner + y * side + x
      writer.set(at, writer.items()[at] * 0.5 + 1.0)
    }
  }
}

fn update_square_by_row(edit writer: Writer<F32>, corner: Size) {
  for y in 0..square_side {
    start = corner + y * side
    for edit cell in writer.range_to_edit(start, start + square_side) { cell = cell * 0.5 + 2.0 }
  }
}

fn write_version(edit writer: Writer<F32>, edit rng: random.Rng, edit times: Times, version: Int) {
  value = F32(version)
  if version % 1000 == 500 {
    times.add(:grid_as_range, () => writer.range_to_edit(0, cell_count).fill(value))
  } else if version % 1000 == 0 {
    times.add(:grid_by_cell, () => {
      for at in 0..cell_count { writer.set(at, value + F32(at % side)) }
    })
  } else if version % 10 == 0 {
    times.add(:scattered_cells, () => set_scattered_cells(edit writer, edit rng, 10, value))
  } else {
    times.add(:scattered_cells, () => set_scattered_cells(edit writer, edit rng, 5000, value))
    times.add(:squares_by_cell, () => {
      for _ in 0..10 { update_square_by_cell(edit writer, any_corner(edit rng)) }
    })

    times.add(:squares_by_row, () => {
      for _ in 0..10 { update_square_by_row(edit writer, any_corner(edit rng)) }
    })

    times.add(:runs, () => {
      run = List.filled(run_length, value)
      for _ in 0..10 { writer.write(rng.below(cell_count - run_length + 1), run) }
    })
  }
}

fn simulate_grid() {
  var writer = Writer.open(Grid), rng = random.new(1), times = Times {}
  start = Clock.monotonic()
  for version in 1..=last_version {
    write_version(edit writer, edit rng, edit times, version)
    times.add(:publish, () => writer.publish(Grid))
  }

  Console.print("published {last_version} versions in {(Clock.monotonic() - start).ms()} ms")
  times.print()
}

fn display() {
  var reader = Reader.open(Grid), picture = List.filled(cell_count, F32(0))
  var times = Times {}, looks = 0, next_look = Clock.monotonic()
  while reader.version() < last_version {
    next_look = max(next_look + 16_667us, Clock.monotonic())
    if tasks.sleep(next_look - Clock.monotonic()) is not :woke { return }
    times.add(:refresh, () => reader.refresh(Grid))
    times.add(:redraw, () => {
      for range in reader.changes() {
        picture[range.start..range.end].copy_from(reader.items()[range.start..range.end])
      }
    })

    looks += 1
  }

  Console.print("looked {looks} times")
  times.print()
  if picture != reader.items() { panic("the picture isn't the last version") }
}

fn main() {
  start = Clock.monotonic()
  with Grid = TripleBuffer.new(List.filled(cell_count, F32(0)), item_bytes: 4) {
    Console.print("made the buffer in {(Clock.monotonic() - start).ms()} ms")
    cores.each(2, core => if core == 0 { simulate_grid() } else { display() })
  }
}
