import random
import test_tabs { BrowserTab, css, open_tab, role }
import ./helpers { caption, draw, map, path_of, point_at_corner, road_drawn }
import ./rules/parties { parties }

with test_tabs

test "a quick drag takes in every corner that it passes, and going back rubs them out" {
  tab = open_tab("/")
  point_at_corner(tab, 0, 1)
  tab.pointer_down()
  point_at_corner(tab, 0, 0)
  point_at_corner(tab, 4, 0)
  expect road_drawn(tab) == "NEEEE" and tab.count(css(".on-road")) == 2
  point_at_corner(tab, 2, 0)
  tab.pointer_up()
  point_at_corner(tab, 2, 1)
  expect road_drawn(tab) == "NEE" and tab.count(css(".on-road")) == 1
  tab.click("Undo")
  expect road_drawn(tab) == "" and tab.is_disabled("Undo")
}

test "a press goes on to the next corner or cuts the road back, but can't jump" {
  tab = open_tab("/")
  draw(tab, "NE")
  for (column, row, road) in [(2, 0, "NEE"), (0, 0, "N"), (3, 2, "N")] {
    point_at_corner(tab, column, row)
    tab.pointer_down()
    tab.pointer_up()
    expect road_drawn(tab) == road
  }

  expect caption(tab) == "The road keeps to the streets. Follow a red arrow."
  tab.click("Undo")
  expect road_drawn(tab) == "NEE"
}

test "the page says why a road can't cross itself or go back to a booth" {
  tab = open_tab("/")
  draw(tab, "NESW")
  expect road_drawn(tab) == "NES" and caption(tab) == "The road can't cross itself."
  expect tab.count(css(".opening")) == 1
  draw(tab, "SENN")
  expect caption(tab) == "Keep the K silent until the last booth."
  draw(tab, "W")
  expect caption(tab) == "The road can't use a booth twice."
}

test "the road stops at the cake, and a refused step isn't one to undo" {
  tab = open_tab("/")
  draw(tab, "SSEEEEN")
  expect caption(tab) == "The road ends at the cake."
  tab.click("Undo")
  expect road_drawn(tab) == "SSEEE"
}

test "rubbing out can be undone, however often it's pressed" {
  tab = open_tab("/")
  draw(tab, "SSEEW")
  tab.click("Rub out")
  tab.press("r")
  expect road_drawn(tab) == "" and tab.is_disabled("Rub out")
  tab.press("ctrl+z")
  expect road_drawn(tab) == "SSE"
}

test "a second finger draws nothing, and an interrupted touch keeps what it drew" {
  tab = open_tab("/")
  tab.finger_down(map, 88.0, 301.0)
  tab.finger_move(map, 88.0, 481.0)
  tab.finger_down(map, 294.0, 481.0, finger: 2)
  tab.finger_move(map, 500.0, 481.0, finger: 2)
  tab.finger_up(finger: 2)
  expect road_drawn(tab) == "S"
  tab.finger_move(map, 88.0, 660.0)
  tab.cancel_touch()
  expect road_drawn(tab) == "SS"
  tab.finger_down(map, 294.0, 660.0)
  tab.finger_up()
  expect road_drawn(tab) == "SSE"
}

test "a key in the middle of a drag ends the drag" {
  tab = open_tab("/")
  point_at_corner(tab, 0, 2)
  tab.pointer_down()
  tab.press("r")
  point_at_corner(tab, 0, 3)
  tab.pointer_up()
  expect road_drawn(tab) == ""
}

test "picking the crayon up by its far end rubs nothing out" {
  tab = open_tab("/")
  tab.click(role(:tab, "Whistle Stop"))
  draw(tab, "SESSSEENWNN")
  road = path_of(tab, ".road")
  tab.point_at(map, 478.0, 327.0)
  tab.pointer_down()
  expect path_of(tab, ".road") == road
}

test "a road outlasts a reload" {
  tab = open_tab("/")
  draw(tab, "NEE")
  tab.reload()
  expect road_drawn(tab) == "NEE"
}

type Move = east | south | west | rub_out | take_back | open_party(Int) | reload

// With only three towns, random moves often come back to one.
const moves: List<Move> = [
  :east, :east, :south, :south, :west, :rub_out, :take_back, :reload,
  :open_party(0), :open_party(1), :open_party(2),
]

test "a town's road is always as it was left, whatever has happened since" {
  set_time_limit(120s)
  tab = open_tab("/")
  var open = 0, left = Map<Int, Text>()
  var rng = random.new(each(1, 2, 3))
  for _ in 0..120 {
    move = moves[rng.below(moves.size)]
    match move {
      :east => draw(tab, "E")
      :south => draw(tab, "S")
      :west => draw(tab, "W")
      :rub_out => tab.press("r")
      :take_back => tab.press("ctrl+z")
      :open_party(number) => {
        tab.click(role(:tab, parties[number].place))
        open = number
      }
      :reload => {
        tab.reload()
        open = 0
      }
    }

    if move is :open_party(_) | :reload and left.get(open) is some(road) {
      expect path_of(tab, ".road") == road
    }

    left[open] = path_of(tab, ".road")
  }
}

test "a road outlasts a reload even while the crayon is held" {
  (column, road) = each((0, "N"), (2, "NEE"))
  tab = open_tab("/")
  point_at_corner(tab, 0, 0)
  tab.pointer_down()
  if column > 0 { point_at_corner(tab, column, 0) }
  tab.reload()
  expect road_drawn(tab) == road
}
