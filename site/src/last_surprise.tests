import test_tabs { css, open_blank_tab, open_tab, role }
import ./helpers { draw, ninth_flag, open_surprise, surprise_shown }

with test_tabs

test "at first the ninth flag opens number 1" {
  tab = open_tab("/")
  expect tab.count(role(:tab)) == 9 and surprise_shown(tab) is none
  tab.click(ninth_flag)
  expect surprise_shown(tab) == 1 and tab.texts(css("h2")) == ["Knotty End"]
  expect tab.is_visible("The K in KNOT has been tongue-tied for long enough.")
  expect tab.count(css(".flame")) == 4 and tab.attribute(ninth_flag, "aria-selected") == "true"
}

test "the arrow keys go on to the ninth flag and back, and draw nothing" {
  tab = open_surprise(57)
  tab.focus(ninth_flag)
  draw(tab, "W")
  expect tab.texts(css("h2")) == ["Great Knocking"]
  draw(tab, "E")
  expect surprise_shown(tab) == 57 and tab.stored(:local, "roads") is none
}

test "a saved number that isn't a party's counts as number 1" {
  tab = open_blank_tab()
  tab.store(:local, "last_surprise", each("0", "121", "-8", "1.5", "["))
  tab.visit("/")
  tab.click(ninth_flag)
  expect surprise_shown(tab) == 1
}
