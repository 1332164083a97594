// Checks that a small publish never makes a fourth copy of the state. Every answer would still be
// right if it did, so this looks at the process's peak memory.
import cores
import tasks
import triplebuffer { Reader, TripleBuffer, Writer }
import unix { Process }

locked port World = TripleBuffer<u8>

const size = 32 << 20
const last_version = 500_000

data ExtraCopy { extra_mib: Int }

fn write_versions() {
  var writer = Writer.open(World)
  for version in 1..=last_version {
    writer.set(version, 2)
    writer.publish(World)
  }
}

fn read_versions() {
  var reader = Reader.open(World)
  while reader.version() < last_version { reader.refresh(World) }
}

fn peak_bytes() -> Int {
  :ok(_, _, peak) = Process.resource_usage() else panic("the peak memory can't be read")
  peak
}

fn main() {
  // The state is ones, since zeros have no memory until they're written to.
  with World = TripleBuffer.new(List.filled(size, u8(1)), item_bytes: 1) {
    three_copies = peak_bytes()
    cores.each(2, core => if core == 0 { write_versions() } else { tasks.isolated(read_versions) })
    extra = peak_bytes() - three_copies
    if extra > size / 2 { fail ExtraCopy { extra_mib: extra >> 20 } }
  }
}
