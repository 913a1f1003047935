// A press on a red arrow draws its street.
import test_tabs { BrowserTab, css, open_tab, role }
import ./art/sketch { Point }
import ./helpers {
  caption, draw, long_road_in_113, map, march_to_end, ninth_flag, open_touch_screen, position_of,
  road_drawn, to_kit,
}

with test_tabs

// The middle of the arrow that's drawn for this direction.
fn arrow(tab: BrowserTab, initial: Char) -> Point {
  degrees = ("NESW".char_list().find(initial) else panic("that's no direction")) * 90
  position_of(tab, ".opening[transform$='rotate({degrees})']")
}

// Presses at the first point, drags through any others, and lets go.
fn stroke(tab: BrowserTab, points: [Point]) {
  for i, point in points {
    tab.point_at(map, point.x, point.y)
    if i == 0 { tab.pointer_down() }
  }

  tab.pointer_up()
}

test "a click on each arrow along the winning road adds its one street" {
  tab = open_tab("/")
  for i, initial in to_kit.char_list() {
    stroke(tab, [arrow(tab, initial)])
    expect road_drawn(tab) == to_kit[..i + 1]
  }

  expect caption(tab) == "The road reaches the cake. Ready to march!"
  tab.click("Undo")
  expect road_drawn(tab) == "NEEEESSWWSE"
}

test "a finger that slips two pixels on each arrow still draws the whole road" {
  set_time_limit(120s)
  tab = open_touch_screen(390, 800)
  for target in [role(:tab, ninth_flag), "Choose a party", css("#choice-113")] { tab.tap(target) }

  for i, initial in long_road_in_113.char_list() {
    pressed = arrow(tab, initial)
    slipped = pressed + sketch.on_circle(F64(i) * 3.0 / 8.0, 2.0 * 1000.0 / 390.0)
    tab.finger_down(map, pressed.x, pressed.y)
    tab.finger_move(map, slipped.x, slipped.y)
    tab.finger_up()
    expect road_drawn(tab) == long_road_in_113[..i + 1]
  }
}

test "a drag from an arrow draws on, a press on a corner goes there, and one on the crayon draws nothing" {
  tab = open_tab("/")
  tab.click(role(:tab, "Crumb Common"))
  below_start = Point { x: 88.0, y: 301.0 }
  end_of_two = Point { x: 88.0, y: 481.0 }
  bottom_left = Point { x: 88.0, y: 660.0 }
  stroke(tab, [arrow(tab, 'S'), bottom_left])
  expect road_drawn(tab) == "SSS"
  tab.click("Undo")
  expect road_drawn(tab) == "" and tab.is_disabled("Undo")

  draw(tab, "SS")
  on_crayon = end_of_two + Point { x: 42.0, y: 32.0 }
  for (point, road) in [
    (end_of_two, "SS"),
    (on_crayon, "SS"),
    (bottom_left, "SSS"),
    (below_start, "S"),
  ] {
    stroke(tab, [point])
    expect road_drawn(tab) == road
  }
}

test "after a parade no arrows show, so a press where one would be draws nothing" {
  tab = open_tab("/")
  tab.click(role(:tab, "Crumb Common"))
  draw(tab, "S")
  just_short = arrow(tab, 'S') - Point { y: 8.0 }
  march_to_end(tab, "")
  expect tab.count(css(".opening")) == 0
  stroke(tab, [just_short])
  expect road_drawn(tab) == "S" and tab.count(css(".opening")) == 2
  stroke(tab, [just_short])
  expect road_drawn(tab) == "SS"
}
