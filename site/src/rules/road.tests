const village = Town.parse("""
   @  === E>W ===  .
   |       |       |
   .  ===  .  ===  -N
   |               |
   .  ===  .  ===  #
  """)

fn road_along(directions: Str) -> Road {
  Road.following(village, directions) else panic("the road can't go that way")
}

fn refusal_after(directions: Str, heading: Heading) -> Refusal? {
  var road = road_along(directions)
  road.extend(road.end().toward(heading))
}

test "a step that's refused gives its reason" {
  expect refusal_after("ESW", :north) == :crossing
  expect refusal_after("EESW", :north) == :booth_used
  expect refusal_after("ES", :south) == :no_street
  expect refusal_after("", :west) == :no_street
  expect refusal_after("EESS", :west) == :past_the_cake
  expect refusal_after("EES", :south) is none
}

test "a road can't jump" { expect Road(village).refusal(village.cake) == :no_street }

test "directions that break a rule give no road, even if the rest could be followed" {
  expect Road.following(village, each("WE", "ESWN", "EWS", "EESSW", "EXE")) is none
}

test "a corner that's rubbed out can be used again" {
  var road = road_along("EESS")
  road.cut_back_to(village.start)
  expect not road.is_begun() and road.before_end() is none
  expect road.extend(village.start.toward(:east)) is none
  expect road.before_end() == village.start
}

test "booths are visited in the road's order" {
  expect road_along("SEENW").visits()
    == [Visit { distance: 3, booth: :drop('N') }, Visit { distance: 5, booth: :swap('E', 'W') }]
}

test "any road can be drawn again from its directions" (headings: List<Heading>) {
  var road = Road(village)
  for heading in headings { _ = road.extend(road.end().toward(heading)) }
  expect Road.following(village, road.directions()) == road
}

expect road_along("SEENW").directions() == "SEENW"
