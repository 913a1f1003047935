import ./art/layout { position }
import ./art/sketch
import ./rules/town { Corner, Town }

// With only three towns, generated moves often come back to one.
type TownNumber = Int where 0 <= it < 3
type Move = steps(List<Heading>) | rub_out | take_back | open_party(TownNumber) | add_candle

// The three towns' first cakes, and the biggest blasts that they allow.
const first_candles = [4, 5, 6]
const most_candles = [4, 7, 7]

test "drawing, Undo, candles and changing towns agree with a plain model" (moves: List<Move>) {
  var book = Sketchbook(0), open = 0, candles = 4, earlier = List<List<Corner>>()
  var drawn: List<List<Corner>> = parties.map(party => List.filled(1, party.town.start))
  for move in moves {
    town = parties[open].town
    match move {
      :steps(headings) => for heading in headings {
        book.step(heading)
        before = copy drawn[open]
        end = before[before.size - 1]
        next = end.toward(heading)
        if before.get(before.size - 2) == next {
          _ = drawn[open].pop()
        } else if town.has_street(end, next) and not before.has(next) and end != town.cake {
          drawn[open].push(next)
        }

        if drawn[open] != before { earlier.push(before) }
      }
      :rub_out => {
        book.rub_out()
        if drawn[open].size > 1 { earlier.push(drawn[open]) }
        drawn[open] = [town.start]
      }
      :take_back => {
        book.take_back()
        if earlier.pop() is some(corners) { drawn[open] = corners }
      }
      :open_party(number) => {
        book.open_party(number)
        open = number
        candles = first_candles[number]
        earlier.clear()
      }
      :add_candle => if candles < most_candles[open] {
        book.add_candle()
        candles += 1
      }
    }

    expect book.party_number == open and book.road.corners == drawn[open]
    expect book.can_undo() == not earlier.is_empty()
    expect book.party().birthday.candles == candles
    expect book.can_add_candle() == (candles < most_candles[open])
  }
}

test "Undo goes back a hundred steps, and forgets the ones before" {
  var book = Sketchbook(0)
  book.step(:north)
  for i in 0..100 {
    book.step(if i % 2 == 0 { :east } else { :west })
  }

  for _ in 0..99 { book.take_back() }
  expect book.can_undo()
  book.take_back()
  expect not book.can_undo() and book.road == Road.following(parties[0].town, "N")
}

test "changing towns in the middle of a drag leaves the drag behind" {
  var book = Sketchbook(0)
  book.begin_stroke(1, Point { x: 88.0, y: 481.0 })
  book.open_party(1)
  book.move_stroke(Point { x: 88.0, y: 301.0 })
  book.take_back()
  expect book.road == Road(parties[1].town)
  book.open_party(0)
  expect book.road == Road.following(parties[0].town, "S")
}

// Points all over the crayon, as it's drawn while it waits at the end of this road.
fn points_on_crayon(road: Road) -> List<Point> {
  drop = if road.town.booths.has(road.end()) { 30.0 } else { 6.0 }
  tip = position(road.town, road.end()) + Point { y: drop }
  var points: List<Point> = [tip]
  for along in [20.0, 40.0, 60.0, 80.0] {
    for across in [-9.0, 0.0, 9.0] {
      points.push(
        tip + sketch.on_circle(32.0 / 360.0, along) + sketch.on_circle(122.0 / 360.0, across)
      )
    }
  }

  points
}

test "wherever the crayon is held, it draws only as far as the hand moves" {
  number = each(0..parties.size)
  wanted = parties[number].winning_road()
  var book = Sketchbook(number)
  for next in wanted.corners[1..] {
    street = position(wanted.town, next) - position(wanted.town, book.road.end())
    resting = copy book
    for hand in points_on_crayon(resting.road) {
      book = copy resting
      book.begin_stroke(1, hand)
      book.move_stroke(hand + Point { x: 3.0, y: 3.0 })
      expect book.road.corners == resting.road.corners and book.refusal is none
      book.move_stroke(hand + street)
      book.end_stroke()
      expect book.road.corners == resting.road.corners + [next] and book.refusal is none
    }
  }
}

// Roads that between them show an arrow on the town's streets, in each direction that they come to.
fn wander(road: Road, edit tried: Set<(Corner, Heading)>, edit found: List<(Road, Heading)>) {
  for heading in Heading.all {
    if tried.has((road.end(), heading)) { continue }
    var longer = copy road
    if longer.extend(road.end().toward(heading)) is not none { continue }
    tried.add((road.end(), heading))
    found.push((road, heading))
    wander(longer, edit tried, edit found)
  }
}

fn arrows_in(town: Town) -> List<(Road, Heading)> {
  var tried = Set<(Corner, Heading)>(), found = List<(Road, Heading)>()
  wander(Road(town), edit tried, edit found)
  found
}

// The middle of an arrow as it's drawn, and then the outer edge of its point and of its two tails.
fn points_on_arrow(road: Road, heading: Heading) -> List<Point> {
  middle = position(road.town, road.end())
    .part_way_to(position(road.town, road.end().toward(heading)), 0.48)
  ahead = Point { x: F64(heading.across), y: F64(heading.down) }
  aside = Point { x: ahead.y, y: ahead.x }
  [
    middle,
    middle + ahead * 8.5,
    middle - ahead * 7.0 + aside * 11.0,
    middle - ahead * 7.0 - aside * 11.0,
  ]
}

// This is four pixels on the narrowest phone.
const slip = 12.5

test "in every town, a press on any part of an arrow draws just its street, however the hand slips" {
  set_time_limit(120s)
  number = each(0..parties.size)
  for (road, heading) in arrows_in(parties[number].town) {
    var book = Sketchbook(number, saved: road.directions())
    wanted = road.corners + [road.end().toward(heading)]
    for hand in points_on_arrow(road, heading) {
      book.begin_stroke(1, hand)
      expect book.road.corners == wanted
      for eighth in 0..8 {
        book.move_stroke(hand + sketch.on_circle(F64(eighth) / 8.0, slip))
        expect book.road.corners == wanted and book.refusal is none
      }

      book.take_back()
      expect book.road.corners == road.corners
    }
  }
}

test "in every town, a drag from an arrow draws on to any next corner, and going back rubs it out" {
  set_time_limit(120s)
  number = each(0..parties.size)
  town = parties[number].town
  for (road, heading) in arrows_in(town) {
    var book = Sketchbook(number, saved: road.directions())
    (hand, next) = (points_on_arrow(road, heading)[0], road.end().toward(heading))
    var longer = copy road
    _ = longer.extend(next)
    var goals: List<List<Corner>> = [road.corners, longer.corners]
    for onward in Heading.all.filter(it => longer.refusal(next.toward(it)) is none) {
      goals.push(longer.corners + [next.toward(onward)])
    }

    for wanted in goals {
      book.begin_stroke(1, hand)
      for tenth in 1..=10 {
        book.move_stroke(
          hand.part_way_to(position(town, wanted[wanted.size - 1]), F64(tenth) / 10.0)
        )
      }

      expect book.road.corners == wanted
      book.take_back()
      expect book.road.corners == road.corners
    }
  }
}

test "in every town, a press at the road's end is never taken for one on an arrow" {
  set_time_limit(120s)
  number = each(0..parties.size)
  for (road, _) in arrows_in(parties[number].town) {
    var book = Sketchbook(number, saved: road.directions())
    for eighth in 0..8 {
      book.begin_stroke(
        1,
        position(road.town, road.end()) + sketch.on_circle(F64(eighth) / 8.0, 35.0),
      )
      expect book.road.corners == road.corners
    }
  }
}

test "a drag sideways from an arrow keeps its street, and goes on from the next corner" {
  var book = Sketchbook(1)
  hand = points_on_arrow(book.road, :south)[each(0..4)]
  book.begin_stroke(1, hand)
  book.move_stroke(hand + Point { x: 330.0 })
  expect book.road.directions() == "SEE"
}
