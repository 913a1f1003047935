import ./rules/town { Corner }

// With only three towns, generated moves often come back to one.
type TownIndex = Int where 0 <= it < 3
type Move = steps(List<Heading>) | rub_out | take_back | open_party(TownIndex) | add_candle

// The three towns' first cakes, and the biggest blasts that they allow.
const first_candles = [4, 5, 6]
const most_candles = [4, 7, 7]

test "drawing, Undo, candles and changing towns agree with a plain model" (moves: List<Move>) {
  var book = Sketchbook(0), open = 0, candles = 4, earlier = List<List<Corner>>()
  var drawn: List<List<Corner>> = parties.map(party => List.filled(1, party.town.start))
  for move in moves {
    town = parties[open].town
    match move {
      :steps(headings) => for heading in headings {
        book.step(heading)
        before = copy drawn[open]
        end = before[before.size - 1]
        next = end.toward(heading)
        if before.get(before.size - 2) == next {
          _ = drawn[open].pop()
        } else if town.has_street(end, next) and not before.has(next) and end != town.cake {
          drawn[open].push(next)
        }

        if drawn[open] != before { earlier.push(before) }
      }
      :rub_out => {
        book.rub_out()
        if drawn[open].size > 1 { earlier.push(drawn[open]) }
        drawn[open] = [town.start]
      }
      :take_back => {
        book.take_back()
        if earlier.pop() is some(corners) { drawn[open] = corners }
      }
      :open_party(index) => {
        book.open_party(index)
        open = index
        candles = first_candles[index]
        earlier.clear()
      }
      :add_candle => if candles < most_candles[open] {
        book.add_candle()
        candles += 1
      }
    }

    expect book.party_index == open and book.road.corners == drawn[open]
    expect book.can_undo() == not earlier.is_empty()
    expect book.party().birthday.candles == candles
    expect book.can_add_candle() == (candles < most_candles[open])
  }
}

test "Undo goes back a hundred steps, and forgets the ones before" {
  var book = Sketchbook(0)
  book.step(:north)
  for i in 0..100 {
    book.step(if i % 2 == 0 { :east } else { :west })
  }

  for _ in 0..99 { book.take_back() }
  expect book.can_undo()
  book.take_back()
  expect not book.can_undo() and book.road == Road.following(parties[0].town, "N")
}

test "changing towns in the middle of a drag leaves the drag behind" {
  var book = Sketchbook(0)
  book.begin_stroke(1, Hand.pressing(book.road, Point { x: 88.0, y: 481.0 }))
  book.open_party(1)
  book.move_stroke(Point { x: 88.0, y: 301.0 })
  book.take_back()
  expect book.road == Road(parties[1].town)
  book.open_party(0)
  expect book.road == Road.following(parties[0].town, "S")
}
