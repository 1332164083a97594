// Checks that a publish never makes a fourth copy of the state, wherever the reader runs. Every
// answer would still be right if it did, so this looks at the process's peak memory. It needs real
// threads, since a simulation doesn't switch between the end of a lock and the end of its call.
import cores
import tasks
import triplebuffer { Reader, TripleBuffer, Writer }
import unix { Process }

locked port World = TripleBuffer<u8>

const size = 32 << 20
const last_version = 500_000

type ReaderPlace = thread | isolated | pool_worker

data ExtraCopy { place: ReaderPlace, extra_mib: Int }

fn write_versions() {
  var writer = Writer.open(World)
  for version in 1..=last_version {
    writer.set(version, 2)
    writer.publish(World)
  }
}

fn read_versions() {
  var reader = Reader.open(World)
  while reader.version() < last_version { reader.refresh(World) }
}

fn read_in(place: ReaderPlace) {
  match place {
    :thread => read_versions()
    :isolated => tasks.isolated(read_versions)
    :pool_worker => tasks.workers<Int>(
      max_tasks: 1,
      () => {
        read_versions()
        :done
      },
      _ => {},
    )
  }
}

fn peak_bytes() -> Int {
  :ok(_, _, peak) = Process.resource_usage() else panic("the peak memory can't be read")
  peak
}

fn main() {
  at_start = peak_bytes()  // A process may inherit its parent's peak.
  for place in ReaderPlace.all {
    // The state is ones, since zeros have no memory until they're written to.
    with World = TripleBuffer.new(List.filled(size, u8(1)), item_bytes: 1) {
      cores.each(2, core => if core == 0 { write_versions() } else { read_in(place) })
    }

    extra = peak_bytes() - max(at_start, 3 * size)
    if extra > size / 2 { fail ExtraCopy { place, extra_mib: extra >> 20 } }
  }
}
