// Steps and questions that the page tests share.
import test_tabs { BrowserTab, css, open_blank_tab }
import ./art/sketch { Point }
import ./rules/parties { parties }
import ./rules/town { Corner, Heading, Town }

pub const map: Text = css("#map")

fn town_on_map(tab: BrowserTab) -> Town {
  place = tab.name_of(map).trim_prefix("Map of ")
  parties.first_where(party => party.place == place)?.town else panic("there's no such town")
}

// Where a corner should be, give or take a wobble. This doesn't ask art/layout, which it checks.
fn grid_point(town: Town, corner: Corner) -> Point {
  Point {
    x: 88.0 + 824.0 * F64(corner.column) / F64(town.columns - 1),
    y: 122.0 + 538.0 * F64(corner.row) / F64(town.rows - 1),
  }
}

fn is_on_corner(point: Point, town: Town, corner: Corner) -> Bool {
  Point { x, y } = grid_point(town, corner)
  point.x.is_near(x, 8.0) and point.y.is_near(y, 8.0)
}

pub fn point_at_corner(tab: BrowserTab, column: Int, row: Int) {
  Point { x, y } = grid_point(town_on_map(tab), Corner { column, row })
  tab.point_at(map, x, y)
}

fn last_point_in(numbers: Str) -> Point {
  [.., x, y] = numbers.words().list().filter_map(it => it.to_float()) else panic("there's no point")
  Point { x, y }
}

// Where an element stands in the picture. Its transform begins "translate(X Y)".
pub fn position_of(tab: BrowserTab, selector: Str) -> Point {
  transform = tab.attribute(css(selector), "transform") else panic("there's no transform")
  last_point_in(transform.trim_prefix("translate(").cut(')').0)
}

pub fn stands_on(tab: BrowserTab, selector: Str, column: Int, row: Int) -> Bool {
  is_on_corner(position_of(tab, selector), town_on_map(tab), Corner { column, row })
}

// A line just as it's drawn, with every wobble. It's "M x y", and then "Q x y x y" for each street.
pub fn path_of(tab: BrowserTab, selector: Str) -> Text {
  tab.attribute(css(selector), "d") else panic("there's no path")
}

// The compass directions of the road that's drawn, which has to go from the town's start, and
// through one corner after another.
pub fn road_drawn(tab: BrowserTab, selector: Str = ".road") -> Text {
  town = town_on_map(tab)
  points = path_of(tab, selector).split('Q').list().map(piece => last_point_in(piece))
  expect is_on_corner(points[0], town, town.start)

  var corner = town.start, directions = ""
  for point in points[1..] {
    heading = Heading.all.first_where(it => is_on_corner(point, town, corner.toward(it)))
      else panic("the road misses the next corner")
    corner = corner.toward(heading)
    directions.add(heading.name[..1].upper_ascii())
  }

  directions
}

// Draws with the arrow keys, from compass directions such as "NEES".
pub fn draw(tab: BrowserTab, directions: Str) {
  for initial in directions.chars {
    tab.press(match initial {
      'N' => "up"
      'E' => "right"
      'S' => "down"
      else => "left"
    })
  }
}

pub fn caption(tab: BrowserTab) -> Text { tab.texts(css("#caption")).join("") }

// Roads in Little Knocking. The first wins, and the second speaks too early.
pub const to_kit = "NEEEESSWWSEE"
pub const to_keel = "SEESEE"

// Roads in Crumb Common, whose first cake has 5 candles.
pub const five_breaths = "EESSSENNNEESWSSEN"
pub const six_breaths = "EESWWSSENESENNNEESWSSEN"
pub const seven_breaths = "SSSENNNESSSENNNEESWSSEN"

// This earns the star in surprise party 113, and makes the notebook very long.
pub const long_road_in_113 = "SEESEEEENWWWNNWWNEEESENES"

pub fn march_to_end(tab: BrowserTab, directions: Str) {
  draw(tab, directions)
  tab.click("March!")
  tab.click("Skip ahead")
}

pub const ninth_flag = "Surprise parties"

// Opens the page at this surprise party, as if an earlier visit had left off there.
pub fn open_surprise(number: Int) -> BrowserTab {
  tab = open_blank_tab()
  tab.store(:local, "last_surprise", "{number}")
  tab.visit("/")
  tab.click(ninth_flag)
  tab
}

// The number on the invitation.
pub fn surprise_shown(tab: BrowserTab) -> Int? {
  (try (try tab.texts(css("#surprise")).first()).strip_prefix("Number ")).to_int()
}

pub fn choose(tab: BrowserTab, number: Int) {
  tab.click("Choose a party")
  tab.click(css("#choice-{number}"))
}

pub fn tally(tab: BrowserTab) -> Text {
  tab.click("Choose a party")
  counted = tab.texts(css("#tally")).join("")
  tab.click("Close")
  counted
}

// Asks for one hint after another, and draws as far as each one's dots.
pub fn win_by_hints(tab: BrowserTab, directions: Str) {
  while tab.is_enabled("Hint") {
    tab.press("h")
    draw(tab, directions[road_drawn(tab).size..road_drawn(tab, selector: ".hint").size])
    expect path_of(tab, ".road") == path_of(tab, ".hint")
  }

  march_to_end(tab, "")
}

pub fn open_touch_screen(width: Int, height: Int) -> BrowserTab {
  tab = open_blank_tab()
  tab.add_touch_screen()
  tab.resize(width, height)
  tab.visit("/")
  tab
}

// Whether all that matches is wholly inside a window of this size.
pub fn is_in_window(tab: BrowserTab, target: Str, width: Int, height: Int) -> Bool {
  tab.bounding_boxes(target).all(box => {
    0.0 <= box.x <= F64(width) - box.width and 0.0 <= box.y <= F64(height) - box.height
  })
}
