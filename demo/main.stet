// One thread walks Langton's ant over a large grid. Another keeps a picture of the grid at its own,
// slower pace, and redraws only the cells that it's told have changed.
import cores
import tasks
import triplebuffer { Reader, TripleBuffer, Writer }

locked port Grid = TripleBuffer<Bool>

const side = 4096
const middle = side / 2
const last_version = 110
const steps_per_version = 100

fn walk_ant() {
  var writer = Writer.open(Grid)
  var x = middle, y = middle, heading = (0, -1)
  for _ in 0..last_version {
    for _ in 0..steps_per_version {
      cell = y * side + x
      is_black = writer.items()[cell]
      writer.set(cell, not is_black)
      heading = if is_black { (heading.1, -heading.0) } else { (-heading.1, heading.0) }
      x += heading.0
      y += heading.1
    }

    writer.publish(Grid)
    if tasks.sleep(2ms) is not :woke { return }
  }
}

fn display() {
  var reader = Reader.open(Grid)
  var picture = List.filled(side * side, false)
  while reader.version() < last_version and tasks.sleep(33ms) is :woke {
    reader.refresh(Grid)
    for range in reader.changes() {
      picture[range.start..range.end].copy_from(reader.items()[range.start..range.end])
    }

    redrawn = reader.changes().sum(range => range.end - range.start)
    Console.print("version {reader.version()}: redrew {redrawn.with_commas()} cells")
  }

  print_middle(picture)
}

// Each character shows two cells, one above the other.
fn print_middle(picture: [Bool]) {
  for y in middle - 24..middle + 32 by 2 {
    var line = ""
    for x in middle - 40..middle + 32 {
      line.add(half_blocks(picture[y * side + x], picture[(y + 1) * side + x]))
    }

    Console.print(line.trim_end())
  }
}

table half_blocks(upper: Bool, lower: Bool) -> Str {
  false | false => " "
  true  | false => "▀"
  false | true  => "▄"
  true  | true  => "█"
}

fn main() {
  with Grid = TripleBuffer.new(List.filled(side * side, false), item_bytes: 1) {
    cores.each(2, core => if core == 0 { walk_ant() } else { display() })
  }
}
