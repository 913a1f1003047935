// The notice that a save has failed. test/legibility.mjs looks at its colors.
import test_tabs { BrowserTab, css, open_tab, role }
import ./helpers { caption, draw }

with test_tabs

const notice: Text = css("#notices")
const message = "Your changes couldn't be saved on this device."

fn is_in_window(tab: BrowserTab, target: Str, width: Int, height: Int) -> Bool {
  box = tab.bounding_box(target)
  box.x >= 0.0
    and box.x + box.width <= F64(width)
    and box.y >= 0.0
    and box.y + box.height <= F64(height)
}

fn covers_the_game(tab: BrowserTab) -> Bool {
  box = tab.bounding_box(notice)
  tab.bounding_boxes(css("#stage, #caption, .controls button")).any(it => it.overlaps(box))
}

test "the notice is in view and clear of the game, which goes on until it's dismissed" {
  set_time_limit(120s)
  (width, height) = each((1366, 768), (390, 800))
  tab = open_tab("/")
  tab.resize(width, height)
  tab.click(role(:tab, "Crumb Common"))
  tab.set_storage_full(true)
  draw(tab, "E")
  expect tab.is_visible(message) and is_in_window(tab, notice, width, height)
  expect not covers_the_game(tab)
  tab.click("March!")
  expect caption(tab) == "LAMB sets off, holding hands." and tab.is_visible(message)
  tab.click("Dismiss")
  expect not tab.is_visible(message)
}
