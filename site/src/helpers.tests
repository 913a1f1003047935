// Steps and questions that the page tests share.
import test_tabs { BrowserTab, css, open_blank_tab }
import ./art/sketch { Point }

// The first town has five columns and four rows. These are where they are, give or take a wobble.
const columns = [88.0, 294.0, 500.0, 706.0, 912.0]
const rows = [122.0, 301.0, 481.0, 660.0]

pub fn point_at_corner(tab: BrowserTab, column: Int, row: Int) {
  tab.point_at(css("#map"), columns[column], rows[row])
}

// Names a corner of the first town as "column,row".
pub fn corner_at(x: Str, y: Str) -> Text {
  column = columns.find_where(it => it.is_near(x.to_float() else 0.0, 8.0))
  row = rows.find_where(it => it.is_near(y.to_float() else 0.0, 8.0))
  "{column else -1},{row else -1}"
}

// The corners that the road is drawn through. Its path is "M x y", and then "Q x y x y" for each.
pub fn drawn_road(tab: BrowserTab, selector: Str = ".road") -> Text {
  path = tab.attribute(css(selector), "d") else panic("the road has no path")
  path.split('Q')
    .list()
    .map(piece => {
      [.., x, y] = piece.words().list() else panic("the path has another form")
      corner_at(x, y)
    })
    .join(" ")
}

// Draws with the arrow keys, from compass directions such as "NEES".
pub fn draw(tab: BrowserTab, directions: Str) {
  for initial in directions.chars {
    tab.press(match initial {
      'N' => "up"
      'E' => "right"
      'S' => "down"
      else => "left"
    })
  }
}

pub fn caption(tab: BrowserTab) -> Text { tab.texts(css("#caption")).join("") }

// Routes in the first town.
pub const to_kit = "NEEEESSWWSEE"
pub const to_keel = "SEESEE"

pub fn march_to_end(tab: BrowserTab, directions: Str) {
  draw(tab, directions)
  tab.click("March!")
  tab.click("Skip ahead")
}

// The corner that an element stands on. Its transform begins "translate(X Y)".
pub fn corner_of(tab: BrowserTab, selector: Str) -> Text {
  transform = tab.attribute(css(selector), "transform") else panic("there's no transform")
  (numbers, _) = transform.trim_prefix("translate(").cut(')')
  [x, y] = numbers.words().list() else panic("the transform has another form")
  corner_at(x, y)
}

pub const ninth_flag = "Surprise parties"

// Opens the page at this surprise party, as if an earlier visit had left off there.
pub fn open_surprise(number: Int) -> BrowserTab {
  tab = open_blank_tab()
  tab.store(:local, "last_surprise", "{number}")
  tab.visit("/")
  tab.click(ninth_flag)
  tab
}

// The number on the invitation.
pub fn surprise_shown(tab: BrowserTab) -> Int? {
  (try (try tab.texts(css("#surprise")).first()).strip_prefix("Number ")).to_int()
}

pub fn choose(tab: BrowserTab, number: Int) {
  tab.click("Choose a party")
  tab.click(css("#choice-{number}"))
}

pub fn tally(tab: BrowserTab) -> Text {
  tab.click("Choose a party")
  counted = tab.texts(css("#tally")).join("")
  tab.click("Close")
  counted
}

pub fn streets_drawn(tab: BrowserTab) -> Int {
  (tab.attribute(css(".road"), "d") else panic("the road has no path")).count("Q")
}

// Asks for one hint after another, and draws as far as each one's dots.
pub fn win_by_hints(tab: BrowserTab, directions: Str) {
  while tab.is_enabled("Hint") {
    tab.press("h")
    dots = tab.attribute(css(".hint"), "d") else panic("the hint has no path")
    draw(tab, directions[streets_drawn(tab)..dots.count("Q")])
    expect tab.attribute(css(".road"), "d") == dots
  }

  march_to_end(tab, "")
}

pub fn open_touch_screen(width: Int, height: Int) -> BrowserTab {
  tab = open_blank_tab()
  tab.add_touch_screen()
  tab.resize(width, height)
  tab.visit("/")
  tab
}

// The compass directions of the road that's drawn, in any town.
pub fn directions_drawn(tab: BrowserTab) -> Text {
  path = tab.attribute(css(".road"), "d") else panic("the road has no path")
  points = path.split('Q').list().map(piece => {
    [.., x, y] =
      piece.words().list().filter_map(it => it.to_float()) else panic("the path has another form")
    Point { x, y }
  })

  var initials = ""
  for i in 1..points.size {
    Point { x, y } = points[i] - points[i - 1]
    initials.add(
      if x.abs() > y.abs() {
        if x > 0.0 { "E" } else { "W" }
      } else if y > 0.0 {
        "S"
      } else {
        "N"
      }
    )
  }

  initials
}
