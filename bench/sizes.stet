// Times the calls that change the size, and compares a state that has grown large with one that
// started large. CPU time beyond the elapsed time shows that other cores helped.
import cores
import random
import triplebuffer { Reader, TripleBuffer, Writer }
import unix { Process }

locked port World = TripleBuffer<u8>

const size = 256 << 20
const call_count = 10_000_000

fn cpu_micros() -> Int {
  :ok(user, system, _) = Process.resource_usage() else panic("the CPU time can't be read")
  user + system
}

fn time(name: Str, work: fn()) {
  (began, cpu_before) = (Clock.monotonic(), cpu_micros())
  work()
  cpu_ms = (cpu_micros() - cpu_before) / 1000
  Console.print("  {name.pad_end(24)}{(Clock.monotonic() - began).ms()} ms, {cpu_ms} ms of CPU")
}

fn time_calls() {
  var writer = Writer.open(World), reader = Reader.open(World), rng = random.new(1)
  time("resize to 256 MiB", () => writer.resize(size, 1))
  for _ in 0..2 {
    time("publish", () => writer.publish(World))
    reader.refresh(World)
  }

  writer.range_to_edit(0, size).fill(2)
  time("publish a full copy", () => writer.publish(World))
  time("10 million appends", () => {
    for _ in 0..call_count { writer.append([3]) }
  })

  time("10 million removes", () => {
    for _ in 0..call_count { writer.remove(rng.below(1 << 16)) }
  })
}

fn main() {
  for first_size in [0, size] {
    Console.print("starting with {first_size >> 20} MiB")
    with World = TripleBuffer.new(List.filled(first_size, u8(1)), item_bytes: 1) {
      cores.each(2, core => if core == 1 { time_calls() })
    }
  }
}
