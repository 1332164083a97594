// Checks that real memory comes back to what a resting state needs. Every answer would still be
// right if it didn't.
import random
import triplebuffer { Range, Reader, TripleBuffer, Writer }
import ./helpers/checks { Broken, mib, settled_memory }

locked port World = TripleBuffer<u8>

fn check_memory_is_under(limit: Int, what: Str) {
  in_use = settled_memory(enough: limit)
  if in_use >= limit { fail Broken { rule: "{what} holds {in_use / mib} MiB" } }
}

fn rest(edit writer: Writer<u8>, edit reader: Reader<u8>, rounds: Size) {
  for _ in 0..rounds {
    writer.publish(World)
    reader.refresh(World)
  }
}

fn check_a_state_that_shrinks() {
  with World = TripleBuffer.new(List.filled(256 * mib, u8(7)), 1, skip_idle_publishes: true) {
    var writer = Writer.open(World), reader = Reader.open(World)
    reader.refresh(World)
    writer.resize(4096, 0)
    rest(edit writer, edit reader, 600)
    check_memory_is_under(2 * mib, "a state that has shrunk")
    if reader.version() != 3 {
      fail Broken { rule: "it rests at version {reader.version()}" }
    }

    if reader.items() != writer.items() { fail Broken { rule: "a move lost items" } }
  }
}

fn cut_list(first_size: Size, size: Size) -> List<u8> {
  var items = List.filled(first_size, u8(7))
  items.truncate(size)
  items
}

fn check_a_list_with_spare_capacity() {
  with World = TripleBuffer.new(cut_list(256 * mib, 4096), 1, skip_idle_publishes: true) {
    check_memory_is_under(2 * mib, "a buffer made from a cut list")
    var writer = Writer.open(World), reader = Reader.open(World)
    if writer.publish(World) is not :skipped { fail Broken { rule: "a new buffer isn't idle" } }
    reader.refresh(World)
    if reader.changes() != [Range { start: 0, end: 4096 }]
        or reader.items() != List.filled(4096, u8(7)) {
      fail Broken { rule: "the first look isn't the whole list" }
    }
  }
}

fn write_every_other_byte(edit writer: Writer<u8>, edit reader: Reader<u8>) {
  for at in 0..writer.items().size by 2 { writer.set(at, 1) }
  writer.publish(World)
  reader.refresh(World)
  if reader.changes().size != 33_554_432 { fail Broken { rule: "a burst lost ranges" } }
}

fn check_a_burst_of_ranges() {
  with World = TripleBuffer.new(List.filled(64 * mib, u8(7)), item_bytes: 1, block_size: 1) {
    var writer = Writer.open(World), reader = Reader.open(World)
    reader.refresh(World)
    before = settled_memory()
    write_every_other_byte(edit writer, edit reader)
    for _ in 0..100 {
      reader.refresh(World)
      if not reader.changes().is_empty() { fail Broken { rule: "an idle look has ranges" } }
    }

    check_memory_is_under(before + 2 * mib, "a buffer that had a burst")
    write_every_other_byte(edit writer, edit reader)
  }
}

// Returns a size from 4 KiB to 32 MiB.
fn draw_size(edit rng: random.Rng) -> Size { (32 * mib) >> rng.below(14) }

fn check_a_drawn_history(seed: u64, skip_idle_publishes: Bool) {
  var rng = random.new(seed)
  size = draw_size(edit rng)
  initial = cut_list(max(size, draw_size(edit rng)), size)
  with World = TripleBuffer.new(initial, 1, skip_idle_publishes: skip_idle_publishes) {
    check_memory_is_under(3 * size + 2 * mib, "the new buffer of history {seed}")
    var writer = Writer.open(World), reader = Reader.open(World)
    for _ in 0..rng.below(12) {
      match rng.below(3) {
        0 => writer.resize(draw_size(edit rng), 1)
        1 => _ = writer.publish(World)
        else => reader.refresh(World)
      }
    }

    // Each of the three copies may keep room for four times the state.
    rest(edit writer, edit reader, 3)
    check_memory_is_under(12 * writer.items().size + 2 * mib, "history {seed}")
    if (writer.publish(World) is :skipped) != skip_idle_publishes {
      fail Broken { rule: "history {seed} didn't come to rest" }
    }

    if reader.items() != writer.items() { fail Broken { rule: "history {seed} lost items" } }
  }
}

fn main() {
  for seed in 0..100 {
    check_a_drawn_history(u64(seed), skip_idle_publishes: seed % 2 == 0)
  }

  check_a_state_that_shrinks()
  check_a_list_with_spare_capacity()
  check_a_burst_of_ranges()
}
