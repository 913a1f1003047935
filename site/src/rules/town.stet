// A town is a grid of corners, some of them joined by streets. Booths stand on corners.
import ./booth { Booth }

pub data Corner { column: Int, row: Int }

pub table Heading | across: Int | down: Int {
  north           | 0           | -1
  east            | 1           | 0
  south           | 0           | 1
  west            | -1          | 0
}

pub fn Corner.toward(self, heading: Heading) -> Corner {
  Corner { column: @column + heading.across, row: @row + heading.down }
}

pub fn Corner.is_beside(self, other: Corner) -> Bool {
  (@column - other.column).abs() + (@row - other.row).abs() == 1
}

pub data Town {
  columns: Int,
  rows: Int,
  start: Corner,
  cake: Corner,
  booths: Map<Corner, Booth>,
  streets: List<(Corner, Corner)>,
}

pub fn Town.has_street(self, a: Corner, b: Corner) -> Bool {
  claim result
    == (a.is_beside(b) and any street in @streets { street == (a, b) or street == (b, a) })

  a.is_beside(b) and (@streets.has((a, b)) or @streets.has((b, a)))
}

// In a plan, a corner takes three characters, and the street to its east takes five.
const sign_width = 3
const block_width = 8

// Reads a plan like those in eight_towns.stet, where @ is the start and # is the cake.
pub fn Town.parse(plan: Str) -> Town {
  lines = plan.lines()
  rows = (lines.size + 1) / 2
  columns = lines[0].size.ceil_div(block_width)
  var start: Corner? = none, cake: Corner? = none
  var booths = Map<Corner, Booth>(), streets = List<(Corner, Corner)>()
  for row in 0..rows {
    for column in 0..columns {
      corner = Corner { column, row }
      (line, at) = (row * 2, column * block_width)
      match read_mark(lines, line, at) {
        "." => {}
        "@" => start = corner
        "#" => cake = corner
        sign => booths[corner] = Booth.parse(sign) else panic("a plan has an unknown sign")
      }

      if read_mark(lines, line, at + 4) == "===" { streets.push((corner, corner.toward(:east))) }
      if read_mark(lines, line + 1, at) == "|" { streets.push((corner, corner.toward(:south))) }
    }
  }

  (some(first), some(last)) = (start, cake) else panic("a plan needs a start and a cake")
  Town { columns, rows, start: first, cake: last, booths, streets }
}

fn read_mark(lines: [Str], line: Int, at: Int) -> Text {
  padded = (lines.get(line) else "").pad_end(at + sign_width)
  padded[at..at + sign_width].trim()
}
