// Runs the writer and the reader on two cores, in many orders.
import cores
import triplebuffer { AlreadyOpen, Reader, TripleBuffer, Writer }
import ./display { redraw }

locked port World = TripleBuffer<Int>

const size = 12
const last_version = 6

// Version n writes n in two places, so a mix of two versions isn't any version.
fn state_at(version: Int) -> List<Int> {
  var items = List.filled(size, 0)
  for earlier in 1..=version {
    items[earlier] = earlier
    items[size - 1 - earlier % 2] = earlier
  }

  items
}

fn write_versions() {
  var writer = Writer.open(World)
  for version in 1..=last_version {
    writer.set(version, version)
    writer.set(size - 1 - version % 2, version)
    writer.publish(World)
    expect writer.items() == state_at(version)
  }
}

fn read_versions(expected_at: fn(Int) -> List<Int>) {
  var reader = Reader.open(World), screen = List<Int>()
  for _ in 0..last_version {
    seen_version = reader.version()
    reader.refresh(World)
    expect reader.version() >= seen_version
    expect reader.items() == expected_at(reader.version())
    redraw(edit screen, reader, blank: -1)
    expect screen == reader.items()
  }
}

// Runs `write` on one core, while a reader on another checks each version that it sees.
fn interleave(
  write: concurrent fn() fails AlreadyOpen,
  expected_at: concurrent fn(Int) -> List<Int>,
) {
  simulate(only: [], () => {
    _ = cores.map([true, false], is_writer => if is_writer {
      write()
    } else {
      read_versions(expected_at)
    })
  })
}

test "the reader sees whole versions in order, however the two sides interleave" {
  item_bytes = each(8, 1 << 20)  // One leads to full copies, and the other to patches.
  with World = TripleBuffer.new(state_at(0), item_bytes, block_size: 1) {
    interleave(write_versions, state_at)
  }
}

fn write_versions_with_pauses() {
  var writer = Writer.open(World)
  for version in 1..=last_version {
    expect writer.publish(World) == :skipped
    writer.set(version, version)
    writer.set(size - 1 - version % 2, version)
    expect writer.publish(World) != :skipped
    expect writer.items() == state_at(version)
  }
}

test "skipped publishes use up no versions, however the two sides interleave" {
  with World = TripleBuffer.new(state_at(0), each(8, 1 << 20), 1, skip_idle_publishes: true) {
    interleave(write_versions_with_pauses, state_at)
  }
}

test "when several cores try to open the writer, just one gets it" {
  with World = TripleBuffer.new(state_at(0), item_bytes: 8) {
    simulate(only: [], () => {
      opened = cores.map([0, 1, 2], _ => {
        _ = Writer.open(World) catch :writer { return false }
        true
      })

      expect opened.count(has_writer => has_writer) == 1
    })
  }
}

// Each version has its own size, and what it adds has its own value.
fn resized_state_at(version: Int) -> List<Int> {
  match version {
    0 => [0, 0, 0]
    1 => [0, 0, 0, 1, 11]
    2 => [0]
    3 => [0, 3, 3, 3, 3, 3, 3]
    4 => [3, 3, 3, 3, 3, 3]
    5 => []
    else => [6, 6]
  }
}

fn write_resized_versions() {
  var writer = Writer.open(World)
  for version in 1..=last_version {
    match version {
      1 => writer.append([1, 11])
      4 => _ = writer.remove(0)
      else => writer.resize(resized_state_at(version).size, version)
    }

    writer.publish(World)
    expect writer.items() == resized_state_at(version)
  }
}

test "the reader sees each version at its own size, however the two sides interleave" {
  with World = TripleBuffer.new(resized_state_at(0), each(8, 1 << 20), block_size: each(1, 2)) {
    interleave(write_resized_versions, resized_state_at)
  }
}

fn shrunk_state_at(version: Int) -> List<Int> {
  List.filled(if version == 0 { size } else { 2 }, 7)
}

// Shrinks the state to under a quarter, and then only publishes.
fn shrink_and_rest() {
  var writer = Writer.open(World), has_skipped = false
  writer.resize(2, 0)
  for round in 0..last_version {
    is_skipped = writer.publish(World) is :skipped

    // Each of the three copies needs a publish to recycle it, and then none has room to give back.
    expect if is_skipped { round >= 3 } else { not has_skipped }
    has_skipped = is_skipped
  }
}

test "a shrunk state rests only once all copies follow, however the two sides interleave" {
  with World = TripleBuffer.new(shrunk_state_at(0), item_bytes: 8, skip_idle_publishes: true) {
    interleave(shrink_and_rest, shrunk_state_at)
  }
}
