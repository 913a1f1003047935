import test_tabs { BrowserTab, becomes_true, css, open_tab, wait }
import ./helpers { caption, corner_at, draw, drawn_road, march_to_end, to_keel, to_kit }

with test_tabs

fn marchers(tab: BrowserTab) -> Text { tab.name_of(css(".marchers")) }

// Their transform begins "translate(X Y)".
fn marchers_corner(tab: BrowserTab) -> Text {
  transform = tab.attribute(css("#procession"), "transform") else panic("there's no transform")
  [x, y] = transform.trim_prefix("translate(").cut(')').0.words().list() else panic("it's changed")
  corner_at(x, y)
}

test "the word changes at each booth in turn" {
  tab = open_tab("/")
  expect tab.is_disabled("March!")
  draw(tab, to_kit)
  tab.click("March!")
  expect marchers(tab) == "KNEE, walking" and caption(tab) == "KNEE sets off, holding hands."
  for (word, corner) in [("KNEW", "1,0"), ("KNOW", "3,0"), ("KNIT", "3,2")] {
    expect becomes_true(5s, () => marchers(tab) == "{word}, standing")
    expect marchers_corner(tab) == corner
    expect caption(tab) == "{word}. Not a peep, so the K takes a breath."
  }

  wait(12s)
  expect caption(tab) == "KIT! With 4 breaths, the K blows out all 4 candles. A star!"
}

test "the marchers sit down at the booth that made nonsense" {
  tab = open_tab("/")
  draw(tab, "SSEEEE")
  tab.click("March!")
  if each(true, false) { tab.click("Skip ahead") } else { wait(5s) }
  expect marchers(tab) == "KEE, sitting" and marchers_corner(tab) == "2,3"
  expect caption(tab) == "Nobody here has heard of KEE. The marchers sit down in the road."
}

test "an unfinished road can be tried, and then drawn on" {
  tab = open_tab("/")
  march_to_end(tab, "NEES")
  expect caption(tab) == "KNEW has run out of road. Draw on to the cake."
  expect marchers_corner(tab) == "2,1"
  draw(tab, "E")
  expect marchers(tab) == "KNEE, standing" and drawn_road(tab) == "0,1 0,0 1,0 2,0 2,1 3,1"
}

test "a booth that can't work on the word says so" {
  tab = open_tab("/")
  draw(tab, "NEESES")
  tab.press("m")
  expect becomes_true(5s, () => caption(tab) == "Still KNEW. That booth had nothing to work on.")
}

test "the road can't be changed under the marchers, and Stop really stops them" {
  tab = open_tab("/")
  draw(tab, to_keel)
  road = drawn_road(tab)
  tab.press("m")
  wait(1s)
  for key in ["r", "left", "ctrl+z", "m"] { tab.press(key) }
  tab.click(css("#map"))
  expect drawn_road(tab) == road and marchers(tab) == "KNEEL, standing"
  tab.click("Stop")
  wait(20s)
  expect marchers(tab) == "KNEE, standing"
  expect caption(tab) == "The road reaches the cake. Ready to march!"
}

test "a double click on March doesn't skip the parade" {
  tab = open_tab("/")
  draw(tab, to_kit)
  _ = tab.bounding_box("March!")  // This moves the test to a browser that has a layout.
  tab.double_click("March!")
  expect marchers(tab) == "KNEE, walking"
}
