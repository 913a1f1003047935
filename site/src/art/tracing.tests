import ../rules/parties { parties }

test "a shaky hand can trace each town's hinted road, and rub it out by going back" (seed: u8) {
  for party in parties {
    wanted = party.hinted_road()
    points = List.filled_by(wanted.corners.size, i => {
      layout.position(party.town, wanted.corners[i]) + sketch.jitter(Int(seed) * 40 + i, 50.0)
    })

    var road = Road(party.town)
    for i in 1..points.size { expect drag(edit road, points[i - 1], points[i]) is none }
    expect road == wanted

    for i in reverse 1..points.size { expect drag(edit road, points[i], points[i - 1]) is none }
    expect not road.is_begun()
  }
}

test "a drag far off the picture keeps to the town's edge" {
  var road = Road(parties[0].town)
  _ = drag(edit road, Point { x: 88.0, y: 301.0 }, Point { x: -3000.0, y: 3000.0 })
  expect road == Road.following(parties[0].town, "SS")
}
