import ../rules/parties { parties }
import ../rules/town { Corner, Town }

// This is over twice the width of the crayon.
const clear_paper = 40.0

// The points in a street's paths, for both coats and both directions. A curve stays among them.
fn points_drawn(town: Town, a: Corner, b: Corner) -> List<Point> {
  ends = [position(town, a), position(town, b)]
  paths = [ends[..], ends.reversed()[..]].map(way => "{first_coat(way)} {second_coat(way)}")
  numbers = paths.join(" ").words().list().filter_map(word => word.to_float())
  List.filled_by(numbers.size / 2, i => Point { x: numbers[i * 2], y: numbers[i * 2 + 1] })
}

fn is_left_of_or_above(these: [Point], those: [Point]) -> Bool {
  these.all(a => those.all(b => a.x + clear_paper < b.x))
    or these.all(a => those.all(b => a.y + clear_paper < b.y))
}

// road.stet proves this on the grid, and here it's tried with the crayon's wobble.
test "as they're drawn, two streets stay well apart unless they share a corner" {
  town = parties[each(0..parties.size)].town
  drawn = town.streets.map(((a, b)) => points_drawn(town, a, b))
  for i, (a, b) in town.streets {
    expect drawn[i].size == 12
    for j, (c, d) in town.streets[..i] {
      if [a, b].has(c) or [a, b].has(d) { continue }
      expect is_left_of_or_above(drawn[i], drawn[j]) or is_left_of_or_above(drawn[j], drawn[i])
    }
  }
}
