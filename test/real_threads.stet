// Runs the writer and the reader flat out on real threads: from a small state, where they contend
// for the lock, to a large one, where the reader skips hundreds of versions at a time.
import cores
import random
import triplebuffer { Reader, TripleBuffer, Writer }
import ./helpers/checks { Broken }
import ./helpers/display { redraw }

locked port World = TripleBuffer<u8>

data Run {
  size: Size,
  last_version: Int,
  max_writes: Int = 20,
  is_resized: Bool = false,
  // Whether each step is followed by an idle publish, in a buffer that skips those.
  skips_idle: Bool = false,
}

// Where idle publishes are tried, each step has two versions, and the second changes nothing.
fn Run.step_of(self, version: Int) -> Int {
  if @skips_idle { version.ceil_div(2) } else { version }
}

// If the size changes, it wavers from each step to the next, and jumps at every 100th.
fn Run.size_at(self, step: Int) -> Size {
  if not @is_resized { return @size }
  var jumps = random.new(u64(step / 100))
  (@size >> jumps.below(8)) + step * 37 % 300
}

fn resize(edit items: List<u8>, size: Size, filler: u8) {
  items.truncate(size)
  items.grow_to(size, filler)
}

// The writes of each step follow from its number, so the reader can work them out for itself. Every
// 500th step overwrites the whole state.
fn each_write(step: Int, run: Run, write: fn(Size, Size, u8)) {
  size = run.size_at(step)
  var rng = random.new(u64(step))
  if step % 500 == 0 { write(0, size, u8(rng.below(256))) }
  for _ in 0..rng.below(run.max_writes) {
    start = rng.below(size)
    write(start, min(start + rng.below(200), size), u8(rng.below(256)))
  }
}

fn write_versions(run: Run) {
  var writer = Writer.open(World)
  for step in 1..=run.step_of(run.last_version) {
    writer.resize(run.size_at(step), u8.wrap(step))
    each_write(step, run, (start, end, value) => writer.range_to_edit(start, end).fill(value))

    // These panic, since after a failure the reader would go on waiting for the last version.
    if writer.publish(World) is :skipped { panic("a change was skipped") }
    if run.skips_idle { publish_idly(edit writer, run) }
  }
}

// Makes one version with no change. Whether that takes a write depends on the reader's copy.
fn publish_idly(edit writer: Writer<u8>, run: Run) {
  most_room = 2 * (run.size + 300)
  if writer.publish(World) is :skipped {
    writer.set(0, writer.items()[0])
    if writer.publish(World) is :skipped { panic("a write was skipped") }
  } else if 4 * writer.items().size >= most_room {
    panic("an idle publish was made")
  }
}

fn read_versions(run: Run) {
  var reader = Reader.open(World), looks = 0
  var expected = List.filled(run.size, u8(0)), screen = List.filled(run.size, u8(255))
  while reader.version() < run.last_version {
    seen_version = reader.version()
    reader.refresh(World)
    if reader.version() < seen_version { fail Broken { rule: "the version went back" } }
    if reader.changes().is_empty() and reader.version() == seen_version { continue }

    for step in run.step_of(seen_version) + 1..=run.step_of(reader.version()) {
      resize(edit expected, run.size_at(step), u8.wrap(step))
      each_write(step, run, (start, end, value) => expected[start..end].fill(value))
    }

    redraw(edit screen, reader, blank: 255)
    if reader.items() != expected { fail Broken { rule: "the state isn't the published one" } }
    if screen != expected { fail Broken { rule: "a change wasn't reported" } }
    looks += 1
  }

  Console.print("{run.size} bytes: checked {looks} of {run.last_version} versions")
}

fn zeros(size: Size, skips_idle: Bool = false) -> TripleBuffer<u8> {
  TripleBuffer.new(List.filled(size, u8(0)), item_bytes: 1, skip_idle_publishes: skips_idle)
}

fn main() {
  for run in [
    Run { size: 20_001, last_version: 200_000 },
    Run { size: 4 << 20, last_version: 50_000 },
    Run { size: 256 << 20, last_version: 3000 },
    // These patches are large enough for other cores to help with.
    Run { size: (64 << 20) + 77, last_version: 1200, max_writes: 10_000 },
    Run { size: 20_001, last_version: 200_000, is_resized: true },
    Run { size: 64 << 20, last_version: 5000, is_resized: true },
    // These are resized, so that even a step with no writes has a change to publish.
    Run { size: 20_001, last_version: 400_000, is_resized: true, skips_idle: true },
    Run { size: 256 << 20, last_version: 4000, is_resized: true, skips_idle: true },
  ] {
    with World = zeros(run.size, run.skips_idle) {
      cores.each(2, core => if core == 0 { write_versions(run) } else { read_versions(run) })
    }
  }
}
