// What's pressed is what the player gets, by finger or by mouse, in any window.
import test_tabs { BrowserTab, css, open_tab, role, wait }
import ./art/layout
import ./art/sketch { Point }
import ./helpers {
  caption, draw, long_road_in_113, map, march_to_end, ninth_flag, open_surprise, open_touch_screen,
  path_of, point_at_corner, position_of, road_drawn, seven_breaths, to_kit,
}
import ./rules/eight_towns { eight_towns }
import ./rules/parties { surprises }
import ./rules/party { Party }
import ./rules/road { Road }

with test_tabs

const crumb_common: Party = eight_towns[1]
const party_113: Party = surprises[112]

// The middle of the arrow that's drawn for this direction.
fn arrow(tab: BrowserTab, initial: Char) -> Point {
  degrees = ("NESW".char_list().find(initial) else panic("that's no direction")) * 90
  position_of(tab, ".arrow[transform$='rotate({degrees})']")
}

// Presses at the first point, drags through any others, and lets go.
fn stroke(tab: BrowserTab, points: [Point]) {
  for i, point in points {
    tab.point_at(map, point.x, point.y)
    if i == 0 { tab.pointer_down() }
  }

  tab.pointer_up()
}

// Where in the picture these directions lead to.
fn corner_after(party: Party, directions: Str) -> Point {
  road = Road.following(party.town, directions) else panic("there's no such road")
  layout.position(party.town, road.end())
}

// One pixel of the screen, in the picture's units.
fn pixel(tab: BrowserTab) -> F64 { layout.width / tab.bounding_box(map).width }

// Pointing at the map itself would first scroll all of it into view, so this goes by the page.
fn point_mouse(tab: BrowserTab, at: Point) {
  (picture, page) = (tab.bounding_box(map), tab.bounding_box(css("main")))
  on_page = Point { x: picture.x - page.x, y: picture.y - page.y } + at / pixel(tab)
  tab.point_at(css("main"), on_page.x, on_page.y)
}

// A finger and a mouse take the same steps, so that one test can try both.
type Pointer = finger | mouse

fn Pointer.press(self, tab: BrowserTab, at: Point) {
  if self == :finger { return tab.finger_down(map, at.x, at.y) }
  point_mouse(tab, at)
  tab.pointer_down()
}

fn Pointer.move(self, tab: BrowserTab, to: Point) {
  if self == :finger { tab.finger_move(map, to.x, to.y) } else { point_mouse(tab, to) }
}

fn Pointer.let_go(self, tab: BrowserTab) {
  if self == :finger { tab.finger_up() } else { tab.pointer_up() }
}

fn scroll_to_foot(tab: BrowserTab) { tab.scroll_by(css(".controls"), 0.0, 5000.0) }

// Corners and the crayon.

test "a quick drag takes in every corner that it passes, and going back rubs them out" {
  tab = open_tab("/")
  point_at_corner(tab, 0, 1)
  tab.pointer_down()
  point_at_corner(tab, 0, 0)
  point_at_corner(tab, 4, 0)
  expect road_drawn(tab) == "NEEEE" and tab.count(css(".on-road")) == 2
  point_at_corner(tab, 2, 0)
  tab.pointer_up()
  point_at_corner(tab, 2, 1)
  expect road_drawn(tab) == "NEE" and tab.count(css(".on-road")) == 1
  tab.click("Undo")
  expect road_drawn(tab) == "" and tab.is_disabled("Undo")
}

test "a press goes on to the next corner or cuts the road back, but can't jump" {
  tab = open_tab("/")
  draw(tab, "NE")
  for (column, row, road) in [(2, 0, "NEE"), (0, 0, "N"), (3, 2, "N")] {
    point_at_corner(tab, column, row)
    tab.pointer_down()
    tab.pointer_up()
    expect road_drawn(tab) == road
  }

  expect caption(tab) == "The road keeps to the streets. Follow a red arrow."
  tab.click("Undo")
  expect road_drawn(tab) == "NEE"
}

test "only the left mouse button presses the map" {
  tab = open_tab("/")
  draw(tab, "NEESSS")
  tab.right_click(map)
  expect road_drawn(tab) == "NEESSS"
  tab.click(map)
  expect road_drawn(tab) == "NEES"
}

test "a second finger draws nothing, and an interrupted touch keeps what it drew" {
  tab = open_tab("/")
  tab.finger_down(map, 88.0, 301.0)
  tab.finger_move(map, 88.0, 481.0)
  tab.finger_down(map, 294.0, 481.0, finger: 2)
  tab.finger_move(map, 500.0, 481.0, finger: 2)
  tab.finger_up(finger: 2)
  expect road_drawn(tab) == "S"
  tab.finger_move(map, 88.0, 660.0)
  tab.cancel_touch()
  expect road_drawn(tab) == "SS"
  tab.finger_down(map, 294.0, 660.0)
  tab.finger_up()
  expect road_drawn(tab) == "SSE"
}

test "a key in the middle of a drag ends the drag" {
  tab = open_tab("/")
  point_at_corner(tab, 0, 2)
  tab.pointer_down()
  tab.press("r")
  point_at_corner(tab, 0, 3)
  tab.pointer_up()
  expect road_drawn(tab) == ""
}

test "picking the crayon up by its far end rubs nothing out" {
  tab = open_tab("/")
  tab.click(role(:tab, "Whistle Stop"))
  draw(tab, "SESSSEENWNN")
  road = path_of(tab, ".road")
  tab.point_at(map, 478.0, 327.0)
  tab.pointer_down()
  expect path_of(tab, ".road") == road
}

// The red arrows.

test "a click on each arrow along the winning road adds its one street" {
  tab = open_tab("/")
  for i, initial in to_kit.char_list() {
    stroke(tab, [arrow(tab, initial)])
    expect road_drawn(tab) == to_kit[..i + 1]
  }

  expect caption(tab) == "The road reaches the cake. Ready to march!"
  tab.click("Undo")
  expect road_drawn(tab) == "NEEEESSWWSE"
}

test "a finger that slips two pixels on each arrow still draws the whole road" {
  set_time_limit(120s)
  tab = open_touch_screen(390, 800)
  for target in [role(:tab, ninth_flag), "Choose a party", css("#choice-113")] { tab.tap(target) }

  for i, initial in long_road_in_113.char_list() {
    pressed = arrow(tab, initial)
    slipped = pressed + sketch.on_circle(F64(i) * 3.0 / 8.0, 2.0 * 1000.0 / 390.0)
    tab.finger_down(map, pressed.x, pressed.y)
    tab.finger_move(map, slipped.x, slipped.y)
    tab.finger_up()
    expect road_drawn(tab) == long_road_in_113[..i + 1]
  }
}

test "a drag from an arrow draws on, a press on a corner goes there, and one on the crayon draws nothing" {
  tab = open_tab("/")
  tab.click(role(:tab, "Crumb Common"))
  below_start = Point { x: 88.0, y: 301.0 }
  end_of_two = Point { x: 88.0, y: 481.0 }
  bottom_left = Point { x: 88.0, y: 660.0 }
  stroke(tab, [arrow(tab, 'S'), bottom_left])
  expect road_drawn(tab) == "SSS"
  tab.click("Undo")
  expect road_drawn(tab) == "" and tab.is_disabled("Undo")

  draw(tab, "SS")
  on_crayon = end_of_two + Point { x: 42.0, y: 32.0 }
  for (point, road) in [
    (end_of_two, "SS"),
    (on_crayon, "SS"),
    (bottom_left, "SSS"),
    (below_start, "S"),
  ] {
    stroke(tab, [point])
    expect road_drawn(tab) == road
  }
}

test "a second click where an arrow just was is a press on the nearest corner" {
  (initial, road, after_undo) = each(('S', "", "S"), ('E', "E", ""))
  tab = open_tab("/")
  tab.click(role(:tab, "Crumb Common"))
  Point { x, y } = arrow(tab, initial)
  tab.point_at(map, x, y)
  tab.double_click(map)
  expect road_drawn(tab) == road
  tab.click("Undo")
  expect road_drawn(tab) == after_undo
}

test "after a parade no arrows show, so a press where one would be draws nothing" {
  tab = open_tab("/")
  tab.click(role(:tab, "Crumb Common"))
  draw(tab, "S")
  just_short = arrow(tab, 'S') - Point { y: 8.0 }
  march_to_end(tab, "")
  expect tab.count(css(".arrow")) == 0
  stroke(tab, [just_short])
  expect road_drawn(tab) == "S" and tab.count(css(".arrow")) == 2
  stroke(tab, [just_short])
  expect road_drawn(tab) == "SS"
}

// The page round the map.

test "a tap on any control does all that a click does, and leaves the keys doing the same" {
  set_time_limit(240s)
  (width, height) = each((320, 568), (844, 390), (1024, 768))
  (by_finger, by_mouse) = (open_touch_screen(width, height), open_tab("/", browser: "desk"))
  by_mouse.resize(width, height)
  for tab in [by_finger, by_mouse] { tab.set_frame_rate(5) }

  // Each control comes with what the arrow keys then try to draw.
  var tour: List<(Text, Text)> = [
    (role(:tab, ninth_flag), "E"),
    ("Choose a party", ""), ("Close", ""), ("Choose a party", ""), (css("#choice-84"), "E"),
    ("How to play", ""), ("To the party", ""), ("Mute", ""),
  ]

  for party in eight_towns { tour.push((role(:tab, party.place), "E")) }
  tour += [
    (role(:tab, "Crumb Common"), "S"),
    ("Hint", "S"),
    ("Undo", ""),
    ("Rub out", eight_towns[1].hint_directions),
    ("March!", ""),
    ("Stop", ""),
  ]

  for closing in ["Change the road", "Next party"] {
    tour += [("March!", ""), ("Skip ahead", ""), (closing, "")]
  }

  for (control, directions) in tour {
    // Any sooner, and a tap on the button that took another's place is dropped as a double tap.
    wait(600ms)
    by_finger.tap(control)
    by_mouse.click(control)
    for tab in [by_finger, by_mouse] { draw(tab, directions) }
    expect by_finger.texts(css("h2")) == by_mouse.texts(css("h2"))
    expect by_finger.texts(css("button")) == by_mouse.texts(css("button"))
    expect by_finger.stored(:local, "roads") == by_mouse.stored(:local, "roads")
  }
}

test "at the foot of the page, a finger goes back to a corner and draws on from it" {
  set_time_limit(120s)
  road = each("SSS", "SSSENN")
  tab = open_touch_screen(390, 800)
  tab.tap(role(:tab, "Crumb Common"))
  draw(tab, seven_breaths)
  scroll_to_foot(tab)
  (before, corner) = (tab.bounding_box(map), corner_after(crumb_common, "SSS"))
  tab.finger_down(map, corner.x, corner.y)
  tab.finger_move(map, corner.x + pixel(tab), corner.y)
  expect tab.bounding_box(map) == before
  for streets in 4..=road.size {
    next = corner_after(crumb_common, road[..streets])
    tab.finger_move(map, next.x, next.y)
    expect tab.bounding_box(map) == before
  }

  tab.finger_up()
  expect road_drawn(tab) == road
  tab.reload()
  tab.tap(role(:tab, "Crumb Common"))
  expect road_drawn(tab) == road
}

test "at the foot of the page, a mouse goes back to a corner and adds no street" {
  set_time_limit(120s)
  tab = open_surprise(113)
  tab.resize(1366, 650)
  draw(tab, long_road_in_113)
  scroll_to_foot(tab)
  (before, corner) = (tab.bounding_box(map), corner_after(party_113, "SEESE"))
  Pointer.mouse.press(tab, corner)
  Pointer.mouse.move(tab, corner + Point { x: pixel(tab) })
  expect tab.bounding_box(map) == before
  tab.pointer_up()
  expect road_drawn(tab) == "SEESE"
  tab.click("Undo")
  expect road_drawn(tab) == long_road_in_113
}

const windows: List<(Pointer, Int, Int)> = [
  (:finger, 320, 568), (:finger, 390, 800), (:finger, 1024, 600),
  (:mouse, 700, 900), (:mouse, 960, 600), (:mouse, 1366, 650),
]

// The notebook, the caption, the buttons and a notice can each change as the map is pressed.
type Scene = drawing | after_a_parade | storage_full

test "whatever a drag changes on the page, the map stays still, and the road follows the hand" {
  set_time_limit(240s)
  (pointer, width, height) = windows[each(0..windows.size)]
  tab = open_surprise(113)
  tab.resize(width, height)
  draw(tab, long_road_in_113[..22])
  for scene in Scene.all {
    if scene == :after_a_parade { march_to_end(tab, "") }
    tab.set_storage_full(scene == :storage_full)

    // Pointing scrolls back from the foot only as far as it takes to show the map.
    scroll_to_foot(tab)
    corner = corner_after(party_113, "SEES")
    tab.point_at(map, corner.x, corner.y)
    before = tab.bounding_box(map)
    pointer.press(tab, corner)
    for road in ["SEES", "SEE", "SEES", "SEESEEEE"] {
      pointer.move(tab, corner_after(party_113, road) + Point { x: 3.0 })
      expect tab.bounding_box(map) == before and road_drawn(tab) == road
    }

    // The next press is aimed at the map as it is now.
    pointer.let_go(tab)
    expect tab.bounding_box(map) == before
    tab.press("ctrl+z")
  }
}

test "at the foot of the page, Undo and Rub out stay where they are, to be pressed again" {
  set_time_limit(120s)
  (width, height) = each((390, 800), (1366, 650))
  tab = open_surprise(113)
  tab.resize(width, height)
  draw(tab, long_road_in_113[..22])
  scroll_to_foot(tab)
  before = tab.bounding_box("Undo")
  for button in ["Undo", "Undo", "Undo", "Rub out"] {
    tab.click(button)
    expect tab.bounding_box("Undo") == before
  }
}

test "the next party's page is only as long as it needs to be" {
  set_time_limit(120s)
  tab = open_touch_screen(390, 800)
  march_to_end(tab, eight_towns[0].hint_directions)
  scroll_to_foot(tab)
  tab.tap("Next party")
  notebook = tab.bounding_box(css(".notebook"))
  expect tab.texts(css("h2")) == ["Crumb Common"] and notebook.y + notebook.height > 780.0
}
