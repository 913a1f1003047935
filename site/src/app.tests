import test_tabs { css, open_tab, role }

with test_tabs

test "the first town has its six booths, and a cake with four candles" {
  tab = open_tab("/")
  expect tab.count(css(".booth")) == 6 and tab.count(css("#map .flame")) == 4
  expect tab.is_visible(role(:img, "Swaps the last E for W"))
  expect tab.is_visible(role(:img, "Adds L at the end"))
  expect tab.is_visible(role(:img, "Drops the last N"))
}

test "KNEE waits at the start" {
  tab = open_tab("/")
  expect tab.is_visible(role(:img, "KNEE, standing")) and tab.count(css("#map .marcher")) == 4
}
