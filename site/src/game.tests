import random
import test_tabs { css, open_tab, role }
import ./helpers { caption, draw, path_of, point_at_corner, road_drawn }
import ./rules/parties { parties }

with test_tabs

test "the page says why a road can't cross itself or go back to a booth" {
  tab = open_tab("/")
  draw(tab, "NESW")
  expect road_drawn(tab) == "NES" and caption(tab) == "The road can't cross itself."
  expect tab.count(css(".arrow")) == 1
  draw(tab, "SENN")
  expect caption(tab) == "Keep the K silent until the last booth."
  draw(tab, "W")
  expect caption(tab) == "The road can't use a booth twice."
}

test "the road stops at the cake, and a refused step isn't one to undo" {
  tab = open_tab("/")
  draw(tab, "SSEEEEN")
  expect caption(tab) == "The road ends at the cake."
  tab.click("Undo")
  expect road_drawn(tab) == "SSEEE"
}

test "rubbing out can be undone, however often it's pressed" {
  tab = open_tab("/")
  draw(tab, "SSEEW")
  tab.click("Rub out")
  tab.press("r")
  expect road_drawn(tab) == "" and tab.is_disabled("Rub out")
  tab.press("ctrl+z")
  expect road_drawn(tab) == "SSE"
}

test "a road outlasts a reload" {
  tab = open_tab("/")
  draw(tab, "NEE")
  tab.reload()
  expect road_drawn(tab) == "NEE"
}

type Move = east | south | west | rub_out | take_back | open_party(Int) | reload

// With only three towns, random moves often come back to one.
const moves: List<Move> = [
  :east, :east, :south, :south, :west, :rub_out, :take_back, :reload,
  :open_party(0), :open_party(1), :open_party(2),
]

test "a town's road is always as it was left, whatever has happened since" {
  set_time_limit(120s)
  tab = open_tab("/")
  var open = 0, left = Map<Int, Text>()
  var rng = random.new(each(1, 2, 3))
  for _ in 0..120 {
    move = moves[rng.below(moves.size)]
    match move {
      :east => draw(tab, "E")
      :south => draw(tab, "S")
      :west => draw(tab, "W")
      :rub_out => tab.press("r")
      :take_back => tab.press("ctrl+z")
      :open_party(index) => {
        tab.click(role(:tab, parties[index].place))
        open = index
      }
      :reload => {
        tab.reload()
        open = 0
      }
    }

    if move is :open_party(_) | :reload and left.get(open) is some(path) {
      expect path_of(tab, ".road") == path
    }

    left[open] = path_of(tab, ".road")
  }
}

test "a road outlasts a reload even while the crayon is held" {
  (column, directions) = each((0, "N"), (2, "NEE"))
  tab = open_tab("/")
  point_at_corner(tab, 0, 0)
  tab.pointer_down()
  if column > 0 { point_at_corner(tab, column, 0) }
  tab.reload()
  expect road_drawn(tab) == directions
}
