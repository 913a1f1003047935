// The notice that a save has failed. test/legibility.mjs looks at its colors.
import test_tabs { BrowserTab, css, open_tab, role }
import ./helpers { caption, draw, is_in_window, long_road_in_113, open_surprise }

with test_tabs

const notice: Text = css("#notices")
const message = "Your changes couldn't be saved on this device."

fn covers_the_game(tab: BrowserTab) -> Bool {
  box = tab.bounding_box(notice)
  tab.bounding_boxes(css("#stage, #caption, .controls button")).any(it => it.overlaps(box))
}

test "the notice is in view and clear of the game, which goes on until it's dismissed" {
  set_time_limit(120s)
  (width, height) = each((1366, 768), (390, 800))
  tab = open_tab("/")
  tab.resize(width, height)
  tab.click(role(:tab, "Crumb Common"))
  tab.set_storage_full(true)
  draw(tab, "E")
  expect tab.is_visible(message) and is_in_window(tab, notice, width, height)
  expect not covers_the_game(tab)
  tab.click("March!")
  expect caption(tab) == "LAMB sets off, holding hands." and tab.is_visible(message)
  tab.click("Dismiss")
  expect not tab.is_visible(message)
}

test "however the page is scrolled, the notice covers none of the game, and shows with the map" {
  set_time_limit(120s)
  (width, height) = each(
    (320, 568),
    (375, 553),
    (390, 800),
    (700, 900),
    (844, 390),
    (900, 700),
    (960, 600),
    (1920, 1080),
  )

  tab = open_surprise(113)
  tab.resize(width, height)
  tab.set_storage_full(true)
  draw(tab, long_road_in_113)
  for step in List.filled(8, -90.0) + List.filled(12, 70.0) {
    tab.scroll_by(css("html"), 0.0, step)
    expect not covers_the_game(tab)

    // At 900 by 700 the whole map fills the window, and leaves no room.
    if is_in_window(tab, css("#stage"), width, height) and (width, height) != (900, 700) {
      expect is_in_window(tab, notice, width, height)
    }
  }
}
