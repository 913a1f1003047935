import test_tabs { BrowserTab, css, open_tab, role }
import ../helpers { open_touch_screen, road_drawn, surprise_shown }

with test_tabs

fn place(tab: BrowserTab) -> Text { tab.texts(css("h2")).join("") }

test "on a short touch screen, one tap on a flag opens its town" {
  set_time_limit(120s)
  (width, height) = each((375, 553), (320, 568), (360, 640), (900, 700), (844, 390))
  tab = open_touch_screen(width, height)
  tab.tap(role(:tab, "Crumb Common"))
  expect place(tab) == "Crumb Common"
  tab.tap(role(:tab, helpers.ninth_flag))
  expect surprise_shown(tab) == 1
  for target in [role(:button, "Choose a party"), css("#choice-5")] { tab.tap(target) }
  expect surprise_shown(tab) == 5
  tab.tap(role(:tab, "Gnome Green"))
  expect place(tab) == "Gnome Green"
}

test "after a tap on a flag, the arrow keys draw in its town" {
  tab = open_touch_screen(1024, 768)
  tab.tap(role(:tab, "Crumb Common"))
  tab.press("right")
  expect place(tab) == "Crumb Common" and road_drawn(tab) == "E"
}

test "by the keyboard alone, the arrow keys go along the flags, even after Enter or Space" {
  tab = open_tab("/")
  tab.press("tab")
  expect tab.is_focused(role(:tab, "Little Knocking"))
  for key in ["right", "right"] { tab.press(key) }
  expect place(tab) == "Gnome Green" and road_drawn(tab) == ""
  for key in ["enter", "right", "space", "right"] { tab.press(key) }
  expect place(tab) == "Biscuit Bay" and tab.stored(:local, "roads") is none
}
