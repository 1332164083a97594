# triplebuffer
This is a triple buffer for large shared state. One thread updates the state and publishes versions
of it, while another reads the newest version at its own pace, as a simulation and its display do.
They rotate three copies, and each side holds the lock only to swap two pointers.

A plain triple buffer copies the whole state for every version. This one sends a recycled copy just
the ranges that it missed, and tells the reader which ranges changed since its last look. So it wins
when the state is large and each version changes a small part of it. When the changes are too many
to patch, it makes a full copy too, and a plain triple buffer would spare you the record keeping.

These times are from bench/main.stet, on four shared Xeon cores, and can vary twofold between runs.
The writes are of 8 scattered bytes, and the reader looks at every version.

| State | A plain full copy | `publish` after 100 writes | After one per 4 KiB | After one per 128 bytes |
|-|-|-|-|-|
| 1 MiB | 65 µs | 8 µs | 18 µs | 95 µs, copied whole |
| 64 MiB | 14 ms | 18 µs | 0.45 ms | 5 ms, copied whole |
| 1 GiB | 230 ms | 60 µs | 7 ms | 75 ms, copied whole |

## Running it
In an empty folder, make a tool's project and add the package. The last line lets it draw one random
number for each buffer, which is how it notices a mix-up between two of them.

```sh
stet new . tool empty
stet add PATH/TO/triplebuffer local/triplebuffer
echo '  may use Random' >> package.stet
```

Replace src/main.stet with this program. One thread publishes 100 versions of a million floats, and
the other keeps a screen up to date by copying only what changed.

```stet
import cores
import tasks
import local/triplebuffer { Reader, TripleBuffer, Writer }

locked port World = TripleBuffer<F32>

fn simulate_world() {
  var writer = Writer.open(World)
  for step in 0..100 {
    writer.set(step * 1000, F32(step))
    writer.publish(World)
    if tasks.sleep(1ms) is not :woke { return }
  }
}

fn display() {
  var reader = Reader.open(World), screen = List.filled(1_000_000, F32(0))
  while reader.version() < 100 and tasks.sleep(16ms) is :woke {
    reader.refresh(World)
    for range in reader.changes() {
      screen[range.start..range.end].copy_from(reader.items()[range.start..range.end])
    }
  }

  Console.print("{screen[99_000]}")
}

fn main() {
  with World = TripleBuffer.new(List.filled(1_000_000, F32(0)), item_bytes: 4) {
    cores.each(2, core => if core == 0 { simulate_world() } else { display() })
  }
}
```

Run it with `stet run`. It prints:

```text
99
```

demo/main.stet is a larger example, which walks Langton's ant over 16 million cells. To see it, run
`stet build demo/main.stet -o tmp/demo && tmp/demo` in this package's folder.

### In a server
This example listens on a port, which a tool's project doesn't allow. So set up its folder as above,
but with `stet new . server empty` as the first command.

The simulation needs a thread of its own beside `http.serve`, and shouldn't go in
`router.background`, for a reason that's under [Limits](#limits). This one drops a grain of sand on
64 MiB of cells for each version.

```stet
import cores
import settings
import tasks
import local/triplebuffer { Reader, TripleBuffer, Writer }
import server/auth
import server/http { Anyone }
import server/mailbox
import server/verbs { Verbs }

locked port Sand = TripleBuffer<u32>
locked port Looks = mailbox.Mailbox<(), Text>

fn drop_grains() {
  var writer = Writer.open(Sand)
  while tasks.sleep(1ms) is :woke and not http.is_stopping() {
    at = Random.below(writer.items().size)
    writer.set(at, writer.items()[at] + 1)
    writer.publish(Sand)
  }
}

// There's only one reader, so this task keeps it, and each request asks it to look.
fn answer_looks() {
  var reader = Reader.open(Sand) catch e { panic("{e}") }
  mailbox.serve(Looks, _ => {
    reader.refresh(Sand)
    "version {reader.version()} has {reader.items().sum(grains => Int(grains))} grains"
  })
}

fn serve() {
  port = settings.port("PORT") else 8080
  http.serve("127.0.0.1", port, http.Config {}, auth.no_sign_in, http.json_errors, router => {
    router.read("GET /", (_: Anyone) => http.text(200, mailbox.call(Looks, (), is_read_only: true)))
  })
}

fn main() {
  cells = List.filled(16 << 20, u32(0))
  with Sand = TripleBuffer.new(cells, item_bytes: 4), Looks = mailbox.new() {
    cores.each(2, core => if core == 0 {
      tasks.cancel_when(serve, answer_looks)
    } else {
      drop_grains()
    })
  }
}
```

Start it with `stet run`, and `curl localhost:8080` then prints a line such as
`version 1830 has 1830 grains`. The server doesn't restart the simulation's thread as it would a
background job, so a panic there ends the process.

## Calls and options
The state is a list of any plain type, such as bytes, floats or records of those, and may be empty.
Positions count items.

| Call | What it does |
|-|-|
| `TripleBuffer.new(initial, item_bytes)` | Makes a buffer whose version 0 is `initial`. |
| `Writer.open(port)`, `Reader.open(port)` | Returns that side. A second call fails with `AlreadyOpen`. |
| `writer.items()` | Returns the state, with every write so far. |
| `writer.set(at, item)`, `writer.write(start, items)` | Overwrites items. |
| `writer.range_to_edit(start, end)` | Returns a slice to change in place, as in `writer.range_to_edit(0, 64).fill(0)`. |
| `writer.resize(size, filler)` | Drops items from the end, or adds copies of `filler` there. |
| `writer.append(items)` | Adds items at the end. |
| `writer.remove(at)` | Removes an item and returns it. The last item moves into the gap, as in a list's `swap_remove`. |
| `writer.publish(port)` | Makes the next version, and brings a recycled copy up to date. It returns `:patched(item_count)`, `:copied_whole` or `:skipped`, which you may ignore. |
| `reader.refresh(port)` | Moves to the newest version, without waiting for one. |
| `reader.items()`, `reader.version()` | Returns that version's items or its number, which stay the same until the next `refresh`. |
| `reader.changes()` | Returns the ranges written between the last two refreshes, in order and merged, and cut off at the reader's size. After the first refresh, that's the whole state. |

| Argument of `new` | What it does |
|-|-|
| `item_bytes` | Gives the size of one item in memory. It sets the default block size, and decides when a full copy is cheaper than a patch, and so what `publish` reports. |
| `block_size` | Sets how many items are tracked together, which has to be a power of two. A range may include the rest of a written block, so pass 1 for exact ranges. By default, a block fits in a 64-byte cache line. |
| `skip_idle_publishes` | Lets a publish with nothing to show make no version. By default it's off, and every publish makes a version, so a program can count its ticks by them. |

A position outside the state's current size panics. So does passing another buffer's port, except in
a skipped publish, which doesn't use its port.

### What counts as written
An item counts as written once it's overwritten, added or lent by `range_to_edit`, even if its value
stays the same. So does the gap that `remove` fills. Writing or appending no items doesn't count,
and nor does resizing to the same size.

Write in ascending order where you can. A write that begins where the last one ended costs one
comparison to record, so `set` in a loop takes about 1.5 ns an item.

### Changing the size
The size is part of a version. Dropping an item isn't a write, so a state can shrink with no ranges.
A display should first cut or pad its picture to the reader's size, and then copy in the ranges.

```stet
import cores
import tasks
import local/triplebuffer { Reader, TripleBuffer, Writer }

data Spark { height: F32 = 0.0, age: i32 = 0 }

locked port Sparks = TripleBuffer<Spark>

fn simulate_sparks() {
  var writer = Writer.open(Sparks)
  for step in 0..100 {
    for at in reverse 0..writer.items().size {
      Spark { height, age } = writer.items()[at]
      writer.set(at, Spark { height: height + 0.5, age: age + 1 })
      if age + 1 == 30 { writer.remove(at) }
    }

    if step < 80 { writer.append([Spark {}, Spark { height: 1.0 }]) }
    writer.publish(Sparks)
    if tasks.sleep(1ms) is not :woke { return }
  }
}

fn display() {
  var reader = Reader.open(Sparks), picture = List<Spark>()
  while reader.version() < 100 and tasks.sleep(16ms) is :woke {
    reader.refresh(Sparks)
    picture.truncate(reader.items().size)
    picture.grow_to(reader.items().size, Spark {})
    for range in reader.changes() {
      picture[range.start..range.end].copy_from(reader.items()[range.start..range.end])
    }
  }

  Console.print("{picture.size}")
}

fn main() {
  with Sparks = TripleBuffer.new(List<Spark>(), item_bytes: 8) {
    cores.each(2, core => if core == 0 { simulate_sparks() } else { display() })
  }
}
```

It prints:

```text
20
```

### Skipping idle publishes
Turn this on if a paused simulation shouldn't make the display redraw. A publish is then skipped if
no item has been written or dropped since the last version, and no copy has too much room, as
[Memory and cores](#memory-and-cores) defines that.

```stet
import local/triplebuffer { TripleBuffer, Writer }

locked port World = TripleBuffer<u8>

fn main() {
  sevens = List.filled(4096, u8(7))
  with World = TripleBuffer.new(sevens, item_bytes: 1, skip_idle_publishes: true) {
    var writer = Writer.open(World)
    writer.set(10, 1)
    Console.print("{writer.publish(World)}")
    Console.print("{writer.publish(World)}")
  }
}
```

It prints:

```text
patched(64)
skipped
```

A skipped publish makes no version, uses up no number, takes no lock and copies nothing. The reader
and later publishes get just what they would have got without it. While a copy has too much room, an
idle publish makes a version with no ranges, so that the copy can be recycled.

### Memory and cores
The buffer keeps three copies of the state, six bits for each block (and at least 25 KB), and the
reader's list of ranges. However far the reader falls behind, no history piles up.
- A copy that runs out of room at least doubles it, and may move to do so, which isn't reported.
- A copy has too much room if that's more than four times the state. It's then cut to fit when a
  publish recycles it. Three rounds of `publish` and `refresh` are enough to recycle all three.
- The reader's list of ranges gives its room back at the `refresh` that finds the state under a
  quarter of its largest size. It's also cut to fit by the 100th refresh in a row that fills under a
  quarter of it, counting those that find no new version.

A large publish borrows idle cores, and so does `new`. That takes more CPU time in all, which you
can limit by setting `STET_CORES` or calling `cores.at_most`. Each core of a publish takes 32,768
blocks at a time, so a state with no more than that is copied by one.

## Limits
- **In some places, every publish that isn't skipped copies the whole state,** even if it reports a
  patch. The results are still right.
  - That happens inside a server's request or background job (`router.background`), a pool's worker
    or `tasks.isolated`, where Stet copies a value that's handed to other threads. The state is
    copied twice, which takes about 45 ms for 64 MiB. So publish from `main` or a thread of
    `cores.each`. The reader can run in any of those places at no such cost.
  - It also happens anywhere in a build for JavaScript or Go, where Stet can't tell that a shared
    value has only one owner left. That's a script (`--js`), a web page, and a library that's built
    with `--lib js` or `--lib go`. Wasm has no such cost, so JavaScript can call a library that's
    built with `--lib wasm`.
- **A buffer has one writer and one reader.** For several tasks to share the reader, have one of
  them keep it, as the server above does.
- **A side that's dropped, or whose task panics, can't be opened again.** The other side carries on,
  and isn't told.
- **`new` copies the list three times.** Each copy just fits. It frees the list that you pass, with
  any spare capacity, after the first copy, so it never holds four.
- **A reader that doesn't refresh keeps its copy, however large that is.** If the copy has too much
  room, no publish is skipped meanwhile. That includes a reader that was dropped or never opened.
- **Small blocks cost time.** With 256 million of them, even a tiny publish takes about 0.5 ms.

## What's proved and what's tested
These promises are proved for a state of bytes of any size, with any block size, and with
`skip_idle_publishes` both on and off. proved.stet opens both sides, and then makes the real calls
in any order. Those include `resize`, `append` and `remove`, so every promise holds across changes
of size.
- The reader always shows one published version, byte for byte, at that version's size. Writing,
  changing the size and publishing don't change what it shows.
- `refresh` gives it the newest version, and never an older one than before.
- Its ranges cover every byte that's new or differs from its last look, which is all that a display
  needs. They're exactly the blocks written since then, even in versions that it never saw, cut off
  at its size, in order and merged. The first look covers everything.
- `resize`, `append` and `remove` do just what the table of calls says. A position that comes back
  holds what was just added, and never what was dropped.
- A write changes just the bytes that it names, and `range_to_edit` lends them as they were. After
  `publish`, the writer carries on from exactly what it published. Even after a skipped one, the
  newest version is exactly the writer's state.
- A publish is skipped exactly when skipping is on, nothing was written since the last version, the
  size is still that version's, and no copy has room for more than four times the state. So the
  first publish after a write is never skipped.
- A skipped publish changes nothing in the writer, the reader or the buffer, and takes no lock. Any
  other publish makes one version.
- Once both sides are open, neither can be opened again. A new reader shows version 0 and no ranges.
- The default block is the largest power of two of items that fits in 64 bytes, or else one item.
- Unless it's skipped, `publish` reports a full copy exactly when the bytes that the recycled copy
  missed, plus 128 for each missed range, come to the state's size or more. Otherwise it reports how
  many items are in the missed blocks, up to the new size.
- A patch changes no other items, on one core or several, unless the copy has to move to grow.
- A copy that has just been recycled has room for at most four times the state. Its room is left
  alone if the state fits and fills at least a quarter of it, and at least doubles if it's too
  small. This is the room that the package counts, and not measured memory.
- Whatever came before, three rounds of `publish` and `refresh` with no writes leave no copy with
  room for more than four times the state. With skipping on, the next publish is then skipped.
- `refresh`, and a `publish` that isn't skipped, each take the lock once, for a swap that neither
  allocates nor frees. Neither swaps through another buffer's port, unless the two buffers drew the
  same random number.
- No valid write, `remove`, `resize`, `append`, `publish` or `refresh` panics, up to 2^48 items and
  2^62 versions. `set` and `write` never allocate.

### Where the proofs stop
- They take one whole call at a time. Two threads should get the same answers, since all that a call
  shares is read-only, apart from its one swap under Stet's lock. That's an argument, not a proof.
- The promises are proved for `u8` alone, though the code never looks inside an item. To list their
  claims, run `stet prove proved.stet --list-claims`.
- They say nothing of running out of memory, or of how long a call or a swap takes. The 128 is an
  estimate, from measurements.
- They cover what `publish` reports, and not the copies that Stet may make when a value is handed
  between threads. It's only tested that, in a native program at a steady size, a `publish` from
  `main` or `cores.each` makes no such copy, wherever the reader runs.
- Besides its swap, `refresh` takes a reference to its copy under the lock. That's proved not to
  allocate or free only in a program with one thread and no isolated task. With several plain
  threads, a test shows that it doesn't allocate, and nothing checks that it doesn't free. For an
  isolated reader, it may do either.

### What's only tested
- Two threads run at once, in simulated orders, and on real threads with up to 256 MiB of state.
- Each example above prints what it's said to. The server's requests see whole versions, while no
  publish copies the state.
- One side can be used, and can't be opened twice, before the other is open. A side can be dropped.
- Other item types work, as does publishing inside `tasks.isolated`, and `new` doesn't panic.
- Real memory follows the size, and small appends don't keep moving a copy. Nor does going back and
  forth between two sizes, if the larger is at most four times the smaller. A wider swing can move a
  copy at every publish.
- Real memory comes back while a state rests. `new` frees a list's spare capacity and never holds
  four copies, and the memory for the reader's ranges follows their number.
- A skipped publish allocates nothing, even inside `tasks.isolated`.
- A large publish doesn't keep the reader waiting for the lock.
- A publish asks other cores for help only with a large job, and a small publish and its refresh are
  quick.

The tests also compare the package with a plain model that keeps every version. The panics for a bad
position and for another buffer's port are checks that are made at run time.
