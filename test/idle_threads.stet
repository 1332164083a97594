// Changes a state's size and lets it rest, over and over, on real threads. After a shrink, whether
// an idle publish is skipped depends on the reader's copy, so the versions aren't known beforehand.
// Instead, each round fills the state with a stamp that says what the reader should see.
//
// Both sides panic, since after a failure the other would go on waiting.
import cores
import random
import triplebuffer { Reader, TripleBuffer, Writer }
import ../tests/display { redraw }

data Stamp { round: Int = 0, first_version: Int = 0 }

locked port World = TripleBuffer<Stamp>

data Run { size: Size, last_round: Int }

// The last round has the full size, so it makes just one version and doesn't wait for the reader.
fn Run.size_at(self, round: Int) -> Size {
  if round == 0 or round == @last_round { return @size }
  var rng = random.new(u64(round))
  @size >> rng.below(8)
}

fn write_rounds(run: Run) {
  var writer = Writer.open(World), version = 0
  for round in 1..=run.last_round {
    version += 1
    stamp = Stamp { round, first_version: version }
    writer.resize(run.size_at(round), stamp)
    writer.range_to_edit(0, run.size_at(round)).fill(stamp)
    if writer.publish(World) is :skipped { panic("a change was skipped") }

    deadline = Clock.monotonic() + 60s
    while writer.publish(World) is not :skipped {
      version += 1
      if Clock.monotonic() > deadline { panic("round {round} didn't come to rest") }
    }
  }
}

fn read_rounds(run: Run) {
  var reader = Reader.open(World), screen = List<Stamp>(), stamp = Stamp {}
  while stamp.round < run.last_round {
    (seen_version, seen_round) = (reader.version(), stamp.round)
    reader.refresh(World)
    stamp = reader.items()[0]
    if reader.version() < seen_version or stamp.round < seen_round { panic("the reader went back") }
    if reader.changes().is_empty() and reader.version() == seen_version { continue }

    if reader.items().size != run.size_at(stamp.round)
        or reader.items().any(item => item != stamp)
        or reader.version() < stamp.first_version {
      panic("the state isn't the published one")
    }

    redraw(edit screen, reader, blank: Stamp { round: -1 })
    if screen != reader.items() { panic("a change wasn't reported") }
  }

  if reader.version() != stamp.first_version { panic("a skipped publish made a version") }
  Console.print("{run.size} items: {run.last_round} rounds made {reader.version()} versions")
}

fn main() {
  for run in [Run { size: 1251, last_round: 2000 }, Run { size: 16 << 20, last_round: 20 }] {
    blank = List.filled(run.size, Stamp {})
    with World = TripleBuffer.new(blank, item_bytes: 16, skip_idle_publishes: true) {
      cores.each(2, core => if core == 0 { write_rounds(run) } else { read_rounds(run) })
    }
  }
}
