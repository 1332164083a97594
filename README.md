# triplebuffer
A triple buffer for large shared state. One thread updates the state and publishes versions, while
another reads the newest version at its own pace. They rotate three copies, and each holds the lock
only to swap two pointers. A recycled copy is patched with just the ranges that it missed, or copied
whole if that's cheaper. The reader is told which ranges changed since its last look. The state can
grow and shrink.

## Using it
Add it with `stet add PATH/TO/triplebuffer local/triplebuffer`, and put `may use Random` below its
entry in package.stet. It draws one number for each buffer, to notice a mix-up between two of them.

```stet
import cores
import tasks
import local/triplebuffer { Reader, TripleBuffer, Writer }

locked port World = TripleBuffer<F32>

fn simulate_world() {
  var writer = Writer.open(World)
  for step in 0..100 {
    writer.set(step * 1000, F32(step))
    writer.publish(World)
    if tasks.sleep(1ms) is not :woke { return }
  }
}

fn display() {
  var reader = Reader.open(World), screen = List.filled(1_000_000, F32(0))
  while reader.version() < 100 and tasks.sleep(16ms) is :woke {
    reader.refresh(World)
    for range in reader.changes() {
      screen[range.start..range.end].copy_from(reader.items()[range.start..range.end])
    }
  }

  Console.print("{screen[99_000]}")  // 99
}

fn main() {
  with World = TripleBuffer.new(List.filled(1_000_000, F32(0)), item_bytes: 4) {
    cores.each(2, core => if core == 0 { simulate_world() } else { display() })
  }
}
```

The state is a list of any plain type, such as bytes, floats or records of those, and may be empty.
Positions count items.

| Call | What it does |
|-|-|
| `TripleBuffer.new(initial, item_bytes)` | Makes a buffer whose version 0 is `initial`. `item_bytes` is the size of one item, and affects only speed and the default block size. |
| `Writer.open(port)`, `Reader.open(port)` | Returns that side. A second call fails with `AlreadyOpen`. |
| `writer.items()` | The state, with every write so far. |
| `writer.set(at, item)`, `writer.write(start, items)` | Overwrites items. |
| `writer.range_to_edit(start, end)` | Returns a slice to change in place, as in `writer.range_to_edit(0, 64).fill(0)`. |
| `writer.resize(size, filler)` | Drops items from the end, or adds copies of `filler` there. |
| `writer.append(items)` | Adds items at the end. |
| `writer.remove(at)` | Removes an item and returns it. The last item moves into the gap, as in a list's `swap_remove`. |
| `writer.publish(port)` | Makes the next version. Returns `:patched(item_count)` or `:copied_whole`, which you may ignore. In a buffer that skips idle publishes, it may return `:skipped` instead. |
| `reader.refresh(port)` | Moves to the newest version, without waiting for one. |
| `reader.items()`, `reader.version()` | That version, which stays the same until the next `refresh`. |
| `reader.changes()` | The ranges written between the last two refreshes, in order and merged, and cut off at the reader's size. After the first refresh, it's the whole state. |

Changes are tracked in blocks, which are a 64-byte cache line by default, so a range may include
some neighbors of what was written. Pass `block_size: 1` to `new` for exact ranges, or any other
power of two. Small blocks cost time: with 256 million of them, even a tiny publish takes 0.4 ms.

**Publish from `main` or a thread of `cores.each`.** Inside a server's request, **a server's
background job** (`router.background`), a pool's worker or `tasks.isolated`, Stet copies a value
that's handed to other threads. The results are the same there, but every `publish` that isn't
skipped copies the whole state twice, even if it reports a patch. For 64 MiB that's about 75 ms, in
place of microseconds. The reader can run in any of those at no such cost.
[In a server](#in-a-server) shows where to put a simulation.

**In JavaScript and Go, every `publish` that isn't skipped copies the whole state,** wherever it's
called, and whatever it reports. That's a program built as a script (`--js`), a web page, and a
library built with `--lib js` or `--lib go`. Stet can't tell there that a shared value has only one
owner left. For 64 MiB it takes about 55 ms in JavaScript, and 10 to 30 ms in Go. Wasm has no such
cost, so JavaScript can call a library that's built with `--lib wasm`.

demo/main.stet is a larger example, which walks Langton's ant over 16 million cells. To run it:

    stet build demo/main.stet -o tmp/demo && tmp/demo

## In a server
Give the simulation a thread of its own, **beside `http.serve` and not in `router.background`.**
This one drops a grain of sand on 64 MiB of cells for each version:

```stet
import cores
import settings
import tasks
import local/triplebuffer { Reader, TripleBuffer, Writer }
import server/auth
import server/http { Anyone }
import server/mailbox
import server/verbs { Verbs }

locked port Sand = TripleBuffer<u32>
locked port Looks = mailbox.Mailbox<(), Text>

fn drop_grains() {
  var writer = Writer.open(Sand)
  while tasks.sleep(1ms) is :woke and not http.is_stopping() {
    at = Random.below(writer.items().size)
    writer.set(at, writer.items()[at] + 1)
    writer.publish(Sand)
  }
}

// There's only one reader, so this task keeps it, and each request asks it to look.
fn answer_looks() {
  var reader = Reader.open(Sand) catch e { panic("{e}") }
  mailbox.serve(Looks, _ => {
    reader.refresh(Sand)
    "version {reader.version()} has {reader.items().sum(grains => Int(grains))} grains"
  })
}

fn serve() {
  port = settings.port("PORT") else 8080
  http.serve("127.0.0.1", port, http.Config {}, auth.no_sign_in, http.json_errors, router => {
    router.read("GET /", (_: Anyone) => http.text(200, mailbox.call(Looks, (), is_read_only: true)))
  })
}

fn main() {
  cells = List.filled(16 << 20, u32(0))
  with Sand = TripleBuffer.new(cells, item_bytes: 4), Looks = mailbox.new() {
    cores.each(2, core => if core == 0 {
      tasks.cancel_when(serve, answer_looks)
    } else {
      drop_grains()
    })
  }
}
```

`curl localhost:8080` then prints a line such as `version 1830 has 1830 grains`. The server doesn't
restart this thread as it would a background job, so a panic there ends the process.

## Changing the size
The size is part of a version, so the reader's changes only at a `refresh`. An added item counts as
written, and so does the gap that `remove` fills. Dropping an item isn't a write, so a state can
shrink with no ranges. A display first cuts or pads its picture, and then copies in the ranges:

```stet
import cores
import tasks
import local/triplebuffer { Reader, TripleBuffer, Writer }

data Spark { height: F32 = 0.0, age: i32 = 0 }

locked port Sparks = TripleBuffer<Spark>

fn simulate_sparks() {
  var writer = Writer.open(Sparks)
  for step in 0..100 {
    for at in reverse 0..writer.items().size {
      Spark { height, age } = writer.items()[at]
      writer.set(at, Spark { height: height + 0.5, age: age + 1 })
      if age + 1 == 30 { writer.remove(at) }
    }

    if step < 80 { writer.append([Spark {}, Spark { height: 1.0 }]) }
    writer.publish(Sparks)
    if tasks.sleep(1ms) is not :woke { return }
  }
}

fn display() {
  var reader = Reader.open(Sparks), picture = List<Spark>()
  while reader.version() < 100 and tasks.sleep(16ms) is :woke {
    reader.refresh(Sparks)
    picture.truncate(reader.items().size)
    picture.grow_to(reader.items().size, Spark {})
    for range in reader.changes() {
      picture[range.start..range.end].copy_from(reader.items()[range.start..range.end])
    }
  }

  Console.print("{picture.size}")  // 20
}

fn main() {
  with Sparks = TripleBuffer.new(List<Spark>(), item_bytes: 8) {
    cores.each(2, core => if core == 0 { simulate_sparks() } else { display() })
  }
}
```

**Each copy may keep room for up to four times the state.**
- A copy that runs out of room at least doubles it, and may move to do so. That isn't reported.
- If the state is under a quarter of a copy's room when a `publish` recycles that copy, its room is
  cut to fit. Until then it keeps what it had. So all three have followed after three versions with
  refreshes between them, but a reader that stops refreshing keeps its copy however large it is.
- The reader's list of ranges gives its room back in the same way, at a `refresh`. At any size, it's
  also cut to fit by the 100th refresh in a row that fills under a quarter of it. Refreshes that
  find no new version count.
- `new` makes three copies that just fit, and frees the list that you pass, with any spare capacity.
  It does that after the first copy, so it never holds four.

## Skipping idle publishes
By default every `publish` makes a version, so a program can count its ticks by them. If a paused
simulation shouldn't make the display redraw, pass `skip_idle_publishes: true` to `new`. Then a
publish is skipped if no item has been written or dropped since the last version, and no copy has
room for more than four times the state:

```stet
import local/triplebuffer { TripleBuffer, Writer }

locked port World = TripleBuffer<u8>

fn main() {
  sevens = List.filled(4096, u8(7))
  with World = TripleBuffer.new(sevens, item_bytes: 1, skip_idle_publishes: true) {
    var writer = Writer.open(World)
    writer.set(10, 1)
    Console.print("{writer.publish(World)}")  // patched(64)
    Console.print("{writer.publish(World)}")  // skipped
  }
}
```

- A skipped publish makes no version, uses up no number, takes no lock and copies nothing. The
  reader and later publishes get just what they would have got without it.
- Writing the value that's already there counts, and so does adding items and dropping them again.
  Writing or appending no items doesn't, and nor does resizing to the same size.
- A state that has only shrunk is published, so that the reader gets its new size.
- A copy only gives its room back when a publish recycles it. So while any of the three has room for
  more than four times the state, an idle publish is an ordinary one, and makes a version with no
  ranges. Three rounds of `publish` and `refresh` are enough to end that.
- **A reader that holds such a copy and never refreshes keeps every publish from being skipped.** So
  does one that was dropped with it, or was never opened.

## Speed
These are from bench/main.stet on four Xeon cores, with scattered 8-byte writes and a reader that
looks at every version. A triple buffer without catch-up pays for a full copy on every version.

| State | Full copy | `publish` after 100 writes | after one write per 4 KiB | after one per 128 bytes |
|-|-|-|-|-|
| 1 MiB | 50 µs | 5 µs | 9 µs | 70 µs, copied whole |
| 64 MiB | 9 ms | 11 µs | 0.25 ms | 3.2 ms, copied whole |
| 1 GiB | 138 ms | 39 µs | 4.8 ms | 63 ms, copied whole |

bench/grid.stet is a simulation on 8,192 by 8,192 floats, with a display at 60 frames a second. It
publishes 5,000 versions in about 3.3 s, or 4.7 s on two cores, and peaks at 1,038 MiB, of which the
three copies and the display's picture are 1,024. bench/patterns.stet times other ways of writing.

- **A large publish borrows idle cores,** and so does `TripleBuffer.new`. That takes more CPU time
  in all. To limit it, set `STET_CORES` or call `cores.at_most`. Each core of a publish takes 32,768
  blocks at a time, so a state with no more than that is copied by one.
- **Write in ascending order where you can.** A write that begins where the last one ended costs
  one comparison to record, so `set` in a loop takes about 1 ns an item.
- **A state that has grown large publishes like one that started large.** The growth itself costs
  more than a write: a recycled copy is lengthened first and then patched, and one core does the
  lengthening unless the state is twice that copy's room or more. Appending or removing one byte
  takes about 5 ns. bench/sizes.stet times these.
- **Skipping adds no work to a write,** since `publish` looks at the record of changes that's kept
  anyway. Only dropping items sets a flag. A skipped publish takes about 3 µs for each GiB of state,
  with the default blocks.

It keeps three copies of the state, six bits for each block (and at least 25 KB), and the reader's
list of ranges. However many versions the reader skips, no history piles up.

## What's proved and what's tested
**Proved,** for a state of bytes of any size, with any block size. proved.stet opens both sides, and
then makes the real calls in any order. Those include `resize`, `append` and `remove`, so **every
promise in this list holds across changes of size.** They're all proved **both with
`skip_idle_publishes` on and with it off.**
- The reader always shows one published version, byte for byte, at that version's size. Writing,
  changing the size and publishing don't change what it shows.
- `refresh` gives it the newest version, and never an older one than before.
- Its ranges cover every byte that's new or differs from its last look, which is all that a display
  needs. They're exactly the blocks written since then, even in versions that it never saw, cut off
  at its size, in order and merged. The first look covers everything.
- `resize`, `append` and `remove` do just what the table says. A position that comes back holds what
  was just added, and never what was dropped.
- A write changes just the bytes that it names, and `range_to_edit` lends them as they were. After
  `publish`, the writer carries on from exactly what it published. Even after a skipped one, the
  newest version is exactly the writer's state.
- A publish is skipped exactly when skipping is on, nothing was written since the last version, the
  size is still that version's, and no copy has room for more than four times the state. So the
  first publish after a write is never skipped.
- A skipped publish changes nothing in the writer, the reader or the buffer, and takes no lock. Any
  other publish makes one version.
- Once both sides are open, neither can be opened again. A new reader shows version 0 and no ranges.
- The default block is the largest power of two of items that fits in 64 bytes, or else one item.
- Unless it's skipped, `publish` reports a full copy exactly when the bytes that the recycled copy
  missed, plus 128 for each missed range, come to the state's size or more. Otherwise it reports how
  many items are in the missed blocks, up to the new size.
- A patch changes no other items, on one core or several, unless the copy has to move to grow.
- A copy that has just been recycled has room for at most four times the state. Its room is left
  alone if the state fits and fills at least a quarter of it, and at least doubles if it's too
  small. This is the room that the package counts, and not measured memory.
- Whatever came before, three rounds of `publish` and `refresh` with no writes leave no copy with
  room for more than four times the state. With skipping on, the next publish is then skipped.
- `refresh`, and a `publish` that isn't skipped, each take the lock once, for a swap that neither
  allocates nor frees. Neither swaps through another buffer's port, unless the two buffers drew the
  same random number.
- No valid write, `remove`, `resize`, `append`, `publish` or `refresh` panics, up to 2^48 items and
  2^62 versions. `set` and `write` never allocate.

**Where the proofs stop**
- They take one whole call at a time. Two threads should get the same answers, since all that a call
  shares is read-only, apart from its one swap under Stet's lock. That's an argument, not a proof.
- The promises are proved for `u8` alone, though the code never looks inside an item. To list their
  claims, run `stet prove proved.stet --list-claims`.
- They say nothing of running out of memory, or of how long a call or a swap takes. The 128 is an
  estimate, from measurements.
- They cover what `publish` reports, and not the copies that Stet may make when a value is handed
  between threads. It's only tested that, in a native program at a steady size, a `publish` from
  `main` or `cores.each` makes no such copy, wherever the reader runs.
- Besides its swap, `refresh` takes a reference to its copy under the lock. That's proved not to
  allocate or free only in a program with one thread and no isolated task. With several plain
  threads, a test shows that it doesn't allocate, and nothing checks that it doesn't free. For an
  isolated reader, it may do either.

**Only tested**
- Two threads at once: in simulated orders, and on real threads with up to 256 MiB of state.
- The server above, whose requests see whole versions while no publish copies the state.
- Using one side, or opening it twice, before the other is open, and dropping a side.
- Other item types, publishing inside `tasks.isolated`, and that `TripleBuffer.new` doesn't panic.
- That real memory follows the size, and that small appends don't keep moving a copy. Nor does going
  back and forth between two sizes, if the larger is at most four times the smaller. A wider swing
  can move a copy at every publish.
- That real memory comes back while a state rests, that `new` frees a list's spare capacity and
  never holds four copies, and that the memory for the reader's ranges follows their number.
- That a skipped publish allocates nothing, even inside `tasks.isolated`.
- That a large publish doesn't keep the reader waiting for the lock.
- When a publish asks other cores for help, and that a small publish and its refresh are quick.

The tests also compare the package with a plain model that keeps every version.

**Checked at run time:** a position outside the state's current size panics, as does passing another
buffer's port. A skipped publish doesn't use its port, so it can't notice that.
