test "a plan gives a town its size, its booths and its streets" {
  town = Town.parse("""
     @  === E>W ===  .
     |               |
     -N      .  ===  #
    """)

  expect (town.columns, town.rows) == (3, 2)
  expect town.start == Corner { column: 0, row: 0 } and town.cake == Corner { column: 2, row: 1 }
  expect town.booths.keys() == [Corner { column: 1, row: 0 }, Corner { column: 0, row: 1 }]
  expect town.booths.values() == [Booth.swap('E', 'W'), Booth.drop('N')]
  expect town.streets.size == 5

  east = town.start.toward(:east)
  expect town.has_street(town.start, east) and town.has_street(east, town.start)
  expect not town.has_street(east, east.toward(:south))
}
