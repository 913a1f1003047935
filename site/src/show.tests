import test_tabs { BrowserTab, becomes_true, css, open_tab, role, wait }
import ./helpers {
  caption, draw, map, march_to_end, point_at_corner, road_drawn, stands_on, to_keel, to_kit,
}

with test_tabs

fn marchers(tab: BrowserTab) -> Text { tab.name_of(css(".marchers")) }

// How many times the size of its outline the K's coloring is. Its style is "scale: N".
fn swelling(tab: BrowserTab) -> F64 {
  style = tab.attribute(css(".swelling"), "style") else panic("there's no style")
  style.trim_prefix("scale:").trim_suffix(";").trim().to_float() else panic("there's no scale")
}

test "the word changes at each booth in turn, and the K swells" {
  set_time_limit(120s)
  tab = open_tab("/")
  expect tab.is_disabled("March!")
  draw(tab, to_kit)
  tab.click("March!")
  expect marchers(tab) == "KNEE, walking" and caption(tab) == "KNEE sets off, holding hands."
  expect swelling(tab) == 1.0
  for (word, column, row, size) in [
    ("KNEW", 1, 0, 1.55), ("KNOW", 3, 0, 1.86), ("KNIT", 3, 2, 2.35),
  ] {
    expect becomes_true(5s, () => marchers(tab) == "{word}, standing")
    expect stands_on(tab, "#procession", column, row) and swelling(tab).is_near(size, 0.01)
    expect caption(tab) == "{word}. Not a peep, so the K takes a breath."
  }

  wait(12s)
  expect caption(tab) == "KIT! With 4 breaths, the K blows out all 4 candles. A star!"
}

test "the marchers sit down at the booth that made nonsense" {
  set_time_limit(120s)
  tab = open_tab("/")
  draw(tab, "SSEEEE")
  tab.click("March!")
  if each(true, false) { tab.click("Skip ahead") } else { wait(5s) }
  expect marchers(tab) == "KEE, sitting" and stands_on(tab, "#procession", 2, 3)
  expect caption(tab) == "Nobody here has heard of KEE. The marchers sit down in the road."
}

test "an unfinished road can be tried, and then drawn on" {
  tab = open_tab("/")
  march_to_end(tab, "NEES")
  expect caption(tab) == "KNEW has run out of road. Draw on to the cake."
  expect stands_on(tab, "#procession", 2, 1)
  draw(tab, "E")
  expect marchers(tab) == "KNEE, standing" and road_drawn(tab) == "NEESE"
}

test "every way of changing the road sends the last parade back to the start" {
  tab = open_tab("/")
  march_to_end(tab, "NE")
  expect marchers(tab) == "KNEW, standing"
  match each("left", "r", "ctrl+z", "pointer") {
    "pointer" => {
      point_at_corner(tab, 0, 0)
      tab.pointer_down()
    }
    key => tab.press(key)
  }

  expect marchers(tab) == "KNEE, standing" and tab.is_visible("0 of 4 breaths")
}

test "nobody marches before there's a road" {
  tab = open_tab("/")
  tab.press("m")
  expect caption(tab) == "Drag the crayon along the streets, through some booths, to the cake."
}

test "a word that comes round again is told that it earns nothing" {
  set_time_limit(120s)
  tab = open_tab("/")
  tab.click("Mute")
  tab.click(role(:tab, "Wren's Wreck"))
  draw(tab, "NESEEEE")
  tab.press("m")
  expect becomes_true(9s, () => caption(tab) == "WRITE again. Only a new word earns a breath.")
  expect tab.is_visible("2 of 6 breaths")
}

test "a booth that can't work on the word says so" {
  set_time_limit(120s)
  tab = open_tab("/")
  draw(tab, "NEESES")
  tab.press("m")
  expect becomes_true(5s, () => caption(tab) == "Still KNEW. That booth had nothing to work on.")
}

test "the road can't be changed under the marchers, and Stop really stops them" {
  set_time_limit(120s)
  tab = open_tab("/")
  draw(tab, to_keel)
  road = road_drawn(tab)
  tab.press("m")
  wait(1s)
  for key in ["r", "left", "ctrl+z", "m"] { tab.press(key) }
  tab.click(map)
  expect road_drawn(tab) == road and marchers(tab) == "KNEEL, standing"
  tab.click("Stop")
  wait(20s)
  expect marchers(tab) == "KNEE, standing"
  expect caption(tab) == "The road reaches the cake. Ready to march!"
}

test "a double click on March doesn't skip the parade" {
  tab = open_tab("/")
  draw(tab, to_kit)
  _ = tab.bounding_box("March!")  // This moves the test to a browser that has a layout.
  tab.double_click("March!")
  expect marchers(tab) == "KNEE, walking"
}

test "a letter that's heard before the last booth speaks there, and walks no further" {
  set_time_limit(120s)
  tab = open_tab("/")
  draw(tab, to_keel)
  tab.press("m")
  expect becomes_true(5s, () => marchers(tab) == "KEEL, standing")
  expect becomes_true(2s, () => marchers(tab) == "KEEL, walking")
  tab.click("Stop")

  // This road goes on to one more booth.
  draw(tab, "WN")
  tab.press("m")
  expect becomes_true(5s, () => marchers(tab) == "KEEL, standing")
  wait(1200ms)
  expect caption(tab) == "A hush falls."
}
