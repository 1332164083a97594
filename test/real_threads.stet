// Runs the writer and the reader flat out on real threads: from a small state, where they contend
// for the lock, to a large one, where the reader misses hundreds of versions at a time.
import cores
import random
import triplebuffer { Reader, TripleBuffer, Writer }
import ./helpers/checks { Broken }
import ../tests/display { redraw }

locked port World = TripleBuffer<u8>

data Run {
  size: Size,
  last_version: Int,
  max_writes: Int = 20,
  // Without this, some versions have no writes, or only empty ones.
  always_writes: Bool = false,
  is_resized: Bool = false,
  skips_idle: Bool = false,
}

const max_waver = 300

// If the size changes, it wavers from each version to the next, and jumps at every 100th.
fn Run.size_at(self, version: Int) -> Size {
  if not @is_resized { return @size }
  var jumps = random.new(u64(version / 100))
  (@size >> jumps.below(8)) + version * 37 % max_waver
}

// The most room that a copy can have. One that grows may take up to twice what it needs.
fn Run.most_room(self) -> Size {
  if @is_resized { 2 * (@size + max_waver) } else { @size }
}

// Whether an idle publish has to be skipped, whichever copy the reader holds. At a steady size, it
// always does. idle_threads.stet covers the sizes at which it depends on the reader.
fn Run.must_skip_after(self, version: Int) -> Bool {
  @skips_idle and @most_room() <= 4 * @size_at(version)
}

// The writes of each version follow from its number, so the reader can work them out for itself.
// Every 500th version overwrites the whole state.
fn each_write(version: Int, run: Run, write: fn(Size, Size, u8)) {
  size = run.size_at(version)
  least = Int(run.always_writes)
  var rng = random.new(u64(version))
  if version % 500 == 0 { write(0, size, u8(rng.below(256))) }
  for _ in 0..least + rng.below(run.max_writes) {
    start = rng.below(size)
    write(start, min(start + least + rng.below(200), size), u8(rng.below(256)))
  }
}

fn write_versions(run: Run) {
  var writer = Writer.open(World)
  for version in 1..=run.last_version {
    writer.resize(run.size_at(version), u8.wrap(version))
    each_write(version, run, (start, end, value) => writer.range_to_edit(start, end).fill(value))

    // These panic, since after a failure the reader would go on waiting for the last version.
    if writer.publish(World) is :skipped { panic("a change was skipped") }
    if run.must_skip_after(version) and writer.publish(World) is not :skipped {
      panic("an idle publish made a version")
    }
  }
}

fn read_versions(run: Run) {
  var reader = Reader.open(World), looks = 0
  var expected = List.filled(run.size, u8(0)), screen = List.filled(run.size, u8(255))
  while reader.version() < run.last_version {
    seen_version = reader.version()
    reader.refresh(World)
    if reader.version() < seen_version { fail Broken { rule: "the version went back" } }
    if reader.changes().is_empty() and reader.version() == seen_version { continue }

    for version in seen_version + 1..=reader.version() {
      expected.truncate(run.size_at(version))
      expected.grow_to(run.size_at(version), u8.wrap(version))
      each_write(version, run, (start, end, value) => expected[start..end].fill(value))
    }

    redraw(edit screen, reader, blank: 255)
    if reader.items() != expected { fail Broken { rule: "the state isn't the published one" } }
    if screen != expected { fail Broken { rule: "a change wasn't reported" } }
    looks += 1
  }

  if reader.version() > run.last_version { fail Broken { rule: "there were too many versions" } }
  Console.print("{run.size} bytes: checked {looks} of {run.last_version} versions")
}

fn main() {
  for run in [
    Run { size: 20_001, last_version: 200_000 },
    Run { size: 4 << 20, last_version: 50_000 },
    Run { size: 256 << 20, last_version: 3000 },
    // These patches are large enough for other cores to help with.
    Run { size: (64 << 20) + 77, last_version: 1200, max_writes: 10_000 },
    Run { size: 20_001, last_version: 200_000, is_resized: true },
    Run { size: 64 << 20, last_version: 5000, is_resized: true },
    // With skipping on, each version needs a write or a new size.
    Run { size: 20_001, last_version: 200_000, always_writes: true, skips_idle: true },
    Run { size: 20_001, last_version: 200_000, is_resized: true, skips_idle: true },
    Run { size: 256 << 20, last_version: 2000, is_resized: true, skips_idle: true },
  ] {
    zeros = List.filled(run.size, u8(0))
    with World = TripleBuffer.new(zeros, item_bytes: 1, skip_idle_publishes: run.skips_idle) {
      cores.each(2, core => if core == 0 { write_versions(run) } else { read_versions(run) })
    }
  }
}
