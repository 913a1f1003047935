// Lays some booths out as a town that looks like the ones that were drawn by hand.
import random { Rng }
import /site/src/rules/booth { Booth }
import /site/src/rules/town { Corner, Heading, Town }

// One road from the left edge to the right passes `in_order`, and the others stand anywhere else.
// Most tries box themselves in, and return none.
pub fn draft(edit rng: Rng, columns: Int, rows: Int, in_order: [Booth], others: [Booth]) -> Town? {
  start = Corner { column: 0, row: rng.below(rows) }
  var town = Town { columns, rows, start, cake: start, booths: Map(), streets: [] }
  var road: List<Corner> = [start]

  // The cake wanders off from the start, and leaves booths behind it.
  loop {
    town.cake = try rng.choice(neighbors(town, town.cake).filter(next => not road.has(next)))
    road.push(town.cake)
    if in_order.get(town.booths.size) is some(booth) {
      if has_room(edit rng, town, town.cake) { town.booths[town.cake] = booth }
    } else if town.cake.column == columns - 1 {
      break
    }
  }

  for booth in others {
    free = corners(town).filter(it => not road.has(it) and has_room(edit rng, town, it))
    town.booths[try rng.choice(free)] = booth
  }

  lay_streets(edit rng, edit town, road)
  crowded = town.streets.count(((a, b)) => town.booths.has(a) and town.booths.has(b))
  if crowded > 2 { none } else { town }
}

// The marchers would hide a booth just east of the start, and booths look best apart.
fn has_room(edit rng: Rng, town: Town, corner: Corner) -> Bool {
  if corner == town.start.toward(:east) or town.booths.has(corner) { return false }
  rng.chance(if neighbors(town, corner).any(it => town.booths.has(it)) { 0.08 } else { 0.9 })
}

// About one street in six is left out, but never so as to make a dead end.
fn lay_streets(edit rng: Rng, edit town: Town, road: [Corner]) {
  for corner in corners(town) {
    for next in [corner.toward(:east), corner.toward(:south)] {
      if is_inside(town, next) { town.streets.push((corner, next)) }
    }
  }

  wanted = town.streets.size * 5 / 6 + rng.between(-1, 2)
  for (a, b) in rng.sample(town.streets, town.streets.size) {
    is_on_road = road.find(a) is some(i) and road.find(b) is some(j) and (i - j).abs() == 1
    if town.streets.size == wanted { return }
    if is_on_road or [a, b].all(end => town.booths.has(end)) { continue }
    if [a, b].all(end => town.streets.count(((from, to)) => from == end or to == end) > 2) {
      town.streets.retain(street => street != (a, b))
    }
  }
}

fn corners(town: Town) -> List<Corner> {
  List.filled_by(town.columns * town.rows, i => {
    Corner { column: i % town.columns, row: i / town.columns }
  })
}

fn neighbors(town: Town, corner: Corner) -> List<Corner> {
  Heading.all.map(heading => corner.toward(heading)).filter(next => is_inside(town, next))
}

fn is_inside(town: Town, corner: Corner) -> Bool {
  0 <= corner.column < town.columns and 0 <= corner.row < town.rows
}

// How many streets from the start each corner is, if a road can get there at all.
pub fn distances(town: Town) -> Map<Corner, Int> {
  var found = Map<Corner, Int>(), waiting = Deque<(Corner, Int)>()
  waiting.push_back((town.start, 0))
  while waiting.pop_front() is some((corner, distance)) {
    if found.has(corner) { continue }
    found[corner] = distance
    for next in neighbors(town, corner) {
      if corner != town.cake and town.has_street(corner, next) {
        waiting.push_back((next, distance + 1))
      }
    }
  }

  found
}

// The lines that Town.parse would read as this town.
pub fn plan_of(town: Town) -> List<Text> {
  var lines = List<Text>()
  for row in corners(town).chunks(town.columns) {
    var across = "", down = ""
    for corner in row {
      across.add(mark_at(town, corner))
      across.add(if town.has_street(corner, corner.toward(:east)) { " === " } else { "     " })
      down.add(if town.has_street(corner, corner.toward(:south)) { " |      " } else { "        " })
    }

    lines.extend([across.trim_end(), down.trim_end()])
  }

  lines[..lines.size - 1]
}

fn mark_at(town: Town, corner: Corner) -> Text {
  match town.booths.get(corner) {
    some(:add_first(letter)) => " {letter}+"
    some(:add_last(letter)) => " +{letter}"
    some(:add_after(anchor, letter)) => "{anchor}+{letter}"
    some(:drop(letter)) => " -{letter}"
    some(:swap(from, to)) => "{from}>{to}"
    none if corner == town.start => " @ "
    none if corner == town.cake => " # "
    none => " . "
  }
}
