// How a script reports a broken rule, and measures the process's memory.
import runtime
import tasks

pub data Broken { rule: Text }

pub const mib = 1 << 20

pub fn memory_in_use() -> Int {
  _ = tasks.sleep(30ms)  // The runtime's sample may be 10 ms old.
  runtime.read(:memory) else panic("the memory in use can't be read")
}

// The runtime also counts the freed blocks that it keeps for reuse, which can come to over 1 MiB.
// It lets go of them once a second, so this watches for 3 s, or until a reading is under `enough`.
pub fn settled_memory(enough: Int = 0) -> Int {
  for _ in 0..100 {
    in_use = memory_in_use()
    if in_use < enough { return in_use }
  }

  memory_in_use()
}
