// Checks that a small publish is quick, and that a large one doesn't hold the reader up.
import cores
import triplebuffer { Reader, TripleBuffer, Writer }
import ./helpers/checks { Broken }

locked port World = TripleBuffer<u8>

fn time(work: fn()) -> Duration {
  start = Clock.monotonic()
  work()
  Clock.monotonic() - start
}

// If freezing, swapping or thawing ever copied the state, every answer would still be right. Only
// the time would show it. A small publish normally takes under a thousandth of a full copy's.
fn check_that_small_publishes_are_quick() {
  var writer = Writer.open(World), reader = Reader.open(World)
  writer.range_to_edit(0, writer.items().size).fill(1)
  full_copy = time(() => writer.publish(World))

  var times = List<Duration>()
  for at in 0..21 {
    writer.set(at, 2)
    times.push(time(() => {
      writer.publish(World)
      reader.refresh(World)
    }))
  }

  if times.sorted()[10] * 20 > full_copy { fail Broken { rule: "a small publish was slow" } }
}

const whole_versions = 25

fn publish_whole_versions() {
  var writer = Writer.open(World)
  for version in 1..=whole_versions {
    writer.range_to_edit(0, writer.items().size).fill(u8(version))
    writer.publish(World)
  }
}

// No claim limits the time under the lock. If either side went through the state there, each
// refresh that finds a new version would be slow. A busy machine only slows some of them.
fn check_that_the_reader_is_not_held_up() {
  var reader = Reader.open(World), times = List<Duration>()
  while reader.version() < whole_versions {
    seen_version = reader.version()
    taken = time(() => reader.refresh(World))
    if reader.version() > seen_version { times.push(taken) }
  }

  if times.all(taken => taken > 500us) { fail Broken { rule: "a publish held the reader up" } }
}

fn main() {
  with World = TripleBuffer.new(List.filled(256 << 20, u8(0)), item_bytes: 1) {
    cores.each(2, core => if core == 1 { check_that_small_publishes_are_quick() })
  }

  // The blocks are large, so that listing the changes takes the reader next to no time.
  with World = TripleBuffer.new(List.filled(128 << 20, u8(0)), item_bytes: 1, block_size: 1 << 16) {
    cores.each(2, core => if core == 0 {
      publish_whole_versions()
    } else {
      check_that_the_reader_is_not_held_up()
    })
  }
}
