// These draw in a Sketchbook, to see what road a hand makes and what Undo then brings back.
import ../rules/parties { parties }
import ../rules/town { Corner, Heading, Town }
import ../sketchbook { Sketchbook }
import ./layout { position }

fn press(edit book: Sketchbook, at: Point) { book.begin_stroke(1, Hand.pressing(book.road, at)) }

// Points all over the crayon, as it's drawn while it waits at the end of this road.
fn points_on_crayon(road: Road) -> List<Point> {
  drop = if road.town.booths.has(road.end()) { 30.0 } else { 6.0 }
  tip = position(road.town, road.end()) + Point { y: drop }
  var points: List<Point> = [tip]
  for along in [20.0, 40.0, 60.0, 80.0] {
    for across in [-9.0, 0.0, 9.0] {
      points.push(
        tip + sketch.on_circle(32.0 / 360.0, along) + sketch.on_circle(122.0 / 360.0, across)
      )
    }
  }

  points
}

test "wherever the crayon is held, it draws only as far as the hand moves" {
  index = each(0..parties.size)
  wanted = parties[index].hinted_road()
  var book = Sketchbook(index)
  for next in wanted.corners[1..] {
    street = position(wanted.town, next) - position(wanted.town, book.road.end())
    resting = copy book
    for pressed in points_on_crayon(resting.road) {
      book = copy resting
      press(edit book, pressed)
      book.move_stroke(pressed + Point { x: 3.0, y: 3.0 })
      expect book.road.corners == resting.road.corners and book.refusal is none
      book.move_stroke(pressed + street)
      book.end_stroke()
      expect book.road.corners == resting.road.corners + [next] and book.refusal is none
    }
  }
}

// Roads that between them show an arrow on the town's streets, in each direction that they come to.
fn wander(road: Road, edit tried: Set<(Corner, Heading)>, edit found: List<(Road, Heading)>) {
  for heading in Heading.all {
    if tried.has((road.end(), heading)) { continue }
    var longer = copy road
    if longer.extend(road.end().toward(heading)) is not none { continue }
    tried.add((road.end(), heading))
    found.push((road, heading))
    wander(longer, edit tried, edit found)
  }
}

fn arrows_in(town: Town) -> List<(Road, Heading)> {
  var tried = Set<(Corner, Heading)>(), found = List<(Road, Heading)>()
  wander(Road(town), edit tried, edit found)
  found
}

// The middle of an arrow as it's drawn, and then the outer edge of its point and of its two tails.
fn points_on_arrow(road: Road, heading: Heading) -> List<Point> {
  middle = position(road.town, road.end())
    .part_way_to(position(road.town, road.end().toward(heading)), 0.48)
  ahead = Point { x: F64(heading.across), y: F64(heading.down) }
  aside = Point { x: ahead.y, y: ahead.x }
  [
    middle,
    middle + ahead * 8.5,
    middle - ahead * 7.0 + aside * 11.0,
    middle - ahead * 7.0 - aside * 11.0,
  ]
}

// This is four pixels on the narrowest phone.
const slip = 12.5

test "in every town, a press on any part of an arrow draws just its street, however the hand slips" {
  set_time_limit(120s)
  index = each(0..parties.size)
  for (road, heading) in arrows_in(parties[index].town) {
    var book = Sketchbook(index, saved: road.directions())
    wanted = road.corners + [road.end().toward(heading)]
    for pressed in points_on_arrow(road, heading) {
      press(edit book, pressed)
      expect book.road.corners == wanted
      for eighth in 0..8 {
        book.move_stroke(pressed + sketch.on_circle(F64(eighth) / 8.0, slip))
        expect book.road.corners == wanted and book.refusal is none
      }

      book.take_back()
      expect book.road.corners == road.corners
    }
  }
}

test "in every town, a drag from an arrow draws on to any next corner, and going back rubs it out" {
  set_time_limit(120s)
  index = each(0..parties.size)
  town = parties[index].town
  for (road, heading) in arrows_in(town) {
    var book = Sketchbook(index, saved: road.directions())
    (pressed, next) = (points_on_arrow(road, heading)[0], road.end().toward(heading))
    var longer = copy road
    _ = longer.extend(next)
    var goals: List<List<Corner>> = [road.corners, longer.corners]
    for onward in Heading.all.filter(it => longer.refusal(next.toward(it)) is none) {
      goals.push(longer.corners + [next.toward(onward)])
    }

    for wanted in goals {
      press(edit book, pressed)
      for tenth in 1..=10 {
        book.move_stroke(
          pressed.part_way_to(position(town, wanted[wanted.size - 1]), F64(tenth) / 10.0)
        )
      }

      expect book.road.corners == wanted
      book.take_back()
      expect book.road.corners == road.corners
    }
  }
}

test "in every town, a press at the road's end is never taken for one on an arrow" {
  set_time_limit(120s)
  index = each(0..parties.size)
  for (road, _) in arrows_in(parties[index].town) {
    var book = Sketchbook(index, saved: road.directions())
    for eighth in 0..8 {
      press(edit book, position(road.town, road.end()) + sketch.on_circle(F64(eighth) / 8.0, 35.0))
      expect book.road.corners == road.corners
    }
  }
}

test "a drag sideways from an arrow keeps its street, and goes on from the next corner" {
  var book = Sketchbook(1)
  pressed = points_on_arrow(book.road, :south)[each(0..4)]
  press(edit book, pressed)
  book.move_stroke(pressed + Point { x: 330.0 })
  expect book.road.directions() == "SEE"
}
